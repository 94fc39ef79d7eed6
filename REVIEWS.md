# Reviews

## 2027-01-07, at 3f9b56a, after "Let a key be renamed"
No bug found.

### What was tried
Each caller imported the package as README.md says. None is committed.
- 2.8 million calls in 600 random histories, compared with a separate model in Python. They had
  ties, repeated and unknown keys, names that were taken or reused, partitions that emptied, subsets
  of up to thousands of keys, and names that were empty, long, accented or held a NUL. All agreed.
- 16.8 million keys, split by each of their bits and then all renamed. A million separators were
  each the lowest bit in which the two keys differed. It took 13 s and 1.4 GB.
- 20 million renames among 1 to a million keys took 0.3 to 3 s, and at most 50 MB. Listing was about
  as fast after two million blocks had ended as after a hundred.
- The real limit of 4,294,967,295 keys ever added, reached by adding and removing. The last keys
  were accepted and one more was refused whole. Renaming, refining, listing and removing still gave
  the right answers. That many keys present at once wasn't tried, for lack of memory.
- Strict releases that use every call, with 15 types of key and a range of labels, and others that
  only rename, have just one `must` line, or keep the partition in a record. Also tree keys under
  `must only panic explicitly`, and a constant partition that four tasks copy and change.
- Four slips put into a copy of `add`, its helpers and `rename`. The prover stopped at each.

### Known gaps, for the owner to decide
README.md allows each of these, so none is counted as a bug.
1. **Keys that have left still use memory.** With only 1,000 keys present, 20 million arrivals and
   leavings peaked at 79 MB, or 774 MB if each newcomer was in a subset of its own. Reaching the
   limit above took 17 GB, with at most 66 keys present. No call gives that back, which could hurt a
   service that runs for long.
2. **An identifier from another partition gives a wrong answer without warning,** even from a copy.
   Start with Ann, Bo, Cy, and copy it. Present {Ann} to the first and {Bo} to the copy. Given the
   identifier of Ann's block in the first, the copy's `keys_in` lists Bo.
3. **A removal can reorder the other keys of its block.** Start with Ann, Bo, Cy, and remove Cy:
   `keys_in` now lists Bo, Ann. Rule 9 in NOTES.md says that "the order … of any two others" never
   changes. I take that as the order of their blocks, since `keys_in` promises none of its own.
4. **A very deep key ends the program.** A tree nested a million deep worked, and one nested three
   million deep ran out of stack. Few users could have one.
