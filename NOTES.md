# Notes

## Open questions about the spec
None.

## Rules that must always hold
1. Two keys share a block exactly when every subset so far has included both or neither. Otherwise
   their separator is the first subset that included just one, even if it split nothing at the time.
   A key only counts as included in subsets that were presented since it last arrived, under the
   name that it had then.
2. Every key that's present is in exactly one block, and no listed block is empty.
3. When a block is split, the part with more keys keeps its identifier, and the call reports the
   split and which part is smaller. No other key's identifier changes. An identifier is never given
   out twice, even after its block has ended.
4. Blocks never change places. A split puts two blocks where there was one, and a block that's made
   for new keys goes last. A block's own keys have no promised order.
5. Adding, removing or renaming keys never changes any other key's identifier, or the separator of
   two other keys. Under its new name, a key has the block and the separators that it had under the
   old.
6. A call that's refused changes nothing. A rename to a name that another key has is always refused,
   with `NameTaken`, or with `UnknownKey` if the key to be renamed is unknown too.
7. However the calls are interleaved, refining, adding and removing take amortized time in
   proportion to their list, and a rename takes amortized constant time. Listing takes time by what
   it lists, and a separator by the log of the keys ever added.
8. A refinement touches only the keys it was given and their blocks' boundaries. For each key it may
   also read one position a little past the boundary, within the same block, to fill the cache.
9. Memory may grow with the keys ever added, but not with the subsets or the renames.
10. A program that imports the package can be released, even under `must not panic` and
    `must terminate`, whatever the types of its keys and labels. Only keys of a recursive type rule
    out the first, as they would in any Set.

## Other rules
- Labels don't have to be unique. They're never compared.
