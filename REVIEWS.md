# Reviews

## 2027-01-07, at 3f9b56a, after "Let a key be renamed"
No bug found.

### What was tried
Each caller imported the package as README.md says. None is committed.
- 2.8 million calls in 600 random histories, compared with a separate model in Python. They had
  ties, repeated and unknown keys, names that were taken or reused, partitions that emptied, subsets
  of up to thousands of keys, and names that were empty, long, accented or held a NUL. All agreed.
- 16.8 million keys, split by each of their bits and then all renamed. A million separators were
  each the lowest bit in which the two keys differed. It took 13 s and 1.4 GB.
- 20 million renames among 1 to a million keys took 0.3 to 3 s, and at most 50 MB. Listing was about
  as fast after two million blocks had ended as after a hundred.
- The real limit of 4,294,967,295 keys ever added, reached by adding and removing. The last keys
  were accepted and one more was refused whole. Renaming, refining, listing and removing still gave
  the right answers. That many keys present at once wasn't tried, for lack of memory.
- Strict releases that use every call, with 15 types of key and a range of labels, and others that
  only rename, have just one `must` line, or keep the partition in a record. Also tree keys under
  `must only panic explicitly`, and a constant partition that four tasks copy and change.
- Four slips put into a copy of `add`, its helpers and `rename`. The prover stopped at each.

### Known gaps, for the owner to decide
README.md allows each of these, so none is counted as a bug.
1. **Keys that have left still use memory.** With only 1,000 keys present, 20 million arrivals and
   leavings peaked at 79 MB, or 774 MB if each newcomer was in a subset of its own. Reaching the
   limit above took 17 GB, with at most 66 keys present. No call gives that back, which could hurt a
   service that runs for long.
2. **An identifier from another partition gives a wrong answer without warning,** even from a copy.
   Start with Ann, Bo, Cy, and copy it. Present {Ann} to the first and {Bo} to the copy. Given the
   identifier of Ann's block in the first, the copy's `keys_in` lists Bo.
3. **A removal can reorder the other keys of its block.** Start with Ann, Bo, Cy, and remove Cy:
   `keys_in` now lists Bo, Ann. Rule 9 in NOTES.md says that "the order … of any two others" never
   changes. I take that as the order of their blocks, since `keys_in` promises none of its own.
4. **A very deep key ends the program.** A tree nested a million deep worked, and one nested three
   million deep ran out of stack. Few users could have one.

## 2027-01-08, at 96ee2e5, a second look at the same code
One bug found, which stops a release. No call gave a wrong answer.

### Bug: a program whose labels are functions can't be released
**Input.** In a new project, add the package as README.md says, and run `stet release` on this. It
labels a subset with the test that chose it.

```stet
import vendor/refinable { Partition }

fn is_even(n: Int) -> Bool { n % 2 == 0 }

fn main() {
  var numbers = Partition<Int, fn(Int) -> Bool>.new([1, 2, 3])
  _ = numbers.refine(is_even, [2])
  Console.print("{numbers.block_count()}")
}
```

**The right answer** is a release, which prints 2. Rule 8 in NOTES.md says that a program that
imports the package can be released, and README.md lets you choose the labels' type. The only
exception in either is a key of a recursive type, under `must not panic`.

**What it did.** `stet build` works, and the program prints 2. But `stet release` ends with
"release: FAILED: the claim at deps/vendor.refinable/refinable.stet:432 isn't proved."
- It fails with no `must` line, with `must not panic`, `must terminate` or both, with
  `must only panic explicitly`, and with `--thorough`.
- It also fails with Text keys, and with labels of `data Rule { holds: fn(Int) -> Bool }`.
- It's released if that record has a `name: Text` too, or if the function is in an optional, a list,
  a variant or a tuple with a Text.
- It's older than renaming, as the same program fails at 7680339.
- A strict program that uses every call with keys of type `()` is refused too, at refinable.stet:193
  and internal/layout.stet:234. That also breaks rule 8, though few users could want such keys.

### What else was tried
Each caller imported the package as README.md says. None is committed.
- About 75 other releases, with some 35 types of label and 15 of key. A third were strict, including
  one with three types of partition, one with partitions in a Map, and one with trees as labels.
  All passed, as did releases of a library for Python and for JavaScript.
- Labels that were none, NaN, `()` or of a unique type, a key that was none, and a partition's own
  answers passed back to it while it changed.
- JavaScript and WebAssembly builds, each with 120,000 random calls against a separate model, and
  with the renames of the ticket's large case. All agreed.
- Large subsets from inside `parallel.map`, tasks and cores, four cores that refine one locked
  partition, 40 tasks stopped by a CPU limit, and Python's threads and `fork`.
- 25 patterns of key that might defeat a hash, such as multiples of 2^43 and texts with a long shared
  start. Also renames, additions and removals at 1,500 sizes, chosen to catch a table as it grows.
  None was slow. `new` kept no memory for repeats, given five million of them.
- demo/machines.stet on machines of up to a million states whose smallest form is known. Each count
  was right, within 2 s.
- Both benchmarks give the same answers as before renaming was added, and are as fast.

### Another gap, for the owner to decide
README.md takes a hash lookup as constant, and doesn't mention JavaScript, so this isn't counted as
a bug.

5. **In a JavaScript build, long text keys of equal length take quadratic time.** With 4,000 keys of
   16,383 characters, `new` took 0.2 s and a rename 0.02 ms. With one more character each, they took
   33 s and 14 ms. Node's own Set is slow on those keys too. A WebAssembly build isn't affected.
