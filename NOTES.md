# Notes

## Open questions about the spec
None.

## Rules that must always hold
1. Two keys share a block exactly when every subset so far has included both or neither. A key only
   counts as included in subsets that were presented since it last arrived, under the name that it
   had at the time.
2. Every key that's present is in exactly one block, and no listed block is empty.
3. When a block is split, the larger part keeps its identifier, and the call reports the split and
   which part is smaller. No other key's identifier changes. Only keys that are present count.
4. Blocks never change places. A split puts two blocks where there was one, and a block that's made
   for new keys goes last.
5. The subset that's named for two keys is the first that included one and not the other, even if it
   split nothing at the time.
6. A refinement takes time in proportion to its subset. It touches only the keys it was given and
   their blocks' boundaries. For each key it may also read one position a little past the boundary,
   within the same block, to fill the cache.
7. A call that's refused changes nothing.
8. A program that imports the package can be released, even under `must not panic` and
   `must terminate`, whatever the types of its keys and labels. Only keys of a recursive type rule
   out the first, as they would in any Set.
9. Adding or removing keys never changes any other key's identifier, the order of the blocks, or the
   separator of any two other keys. A block's own keys have no promised order.
10. An identifier is never given out twice, even after its block has ended.
11. Adding and removing take amortized time in proportion to their list. However the calls are
    interleaved, listing takes time by what it lists, and a separator by the log of the keys ever
    added. Memory may grow with the keys ever added, but not with the subsets.
12. Under its new name, a key has the same block, and the same separator from each other key, as it
    had under the old.
13. A rename takes constant time, amortized, however large the key's block is, and memory doesn't
    grow with the number of renames.
14. A rename to a name that another key has is refused with `NameTaken`, and changes nothing. If the
    key to be renamed is unknown too, that's the failure that's reported.

## Other rules
- If a split's parts are the same size, the one outside the subset keeps the identifier, and the one
  inside is reported as the smaller.
- A split's two parts take the old block's place, with the part inside the subset first.
- A subset or a removal that names an unknown key is refused whole, since skipping the key would
  hide a misspelling. If there are several, the failure names the first.
- One refinement's splits are reported in the order that its subset first names their blocks, and so
  are the blocks that one removal ends.
- Labels don't have to be unique. They're never compared.
- An identifier from another partition isn't detected. That includes one that a copy gave out after
  it was made.
- Adding a key that's present leaves it as it is. A new key joins the block whose keys have been in
  no subset, or if there's none, the new keys make one with the next unused identifier.
- A removed key is unknown to every call. If it's added again, it's a new key with no past.
- A block that has ended has size 0 and no keys. Asking about an identifier that was never given out
  is a panic.
- At most 4,294,967,295 keys can ever be added, counting the first ones and each return of a removed
  one. An addition that would pass that is refused whole.
- After a rename, the old name is unknown to every call. If it's added later, it's a new key with no
  past. The new name may be one that was removed, and nothing of that key's past comes back.
- Renaming an unknown key is refused as an unknown key at position 0, even to the same name.
  Renaming a key that's present to the name it has succeeds, and changes nothing.
- A rename doesn't count toward the limit on keys ever added, and gives out no identifier.
