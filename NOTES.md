# Notes

## Open questions about the spec
- **Which part keeps the identifier when both are the same size?** The part outside the subset does,
  and the part inside is reported as the smaller.
- **What order are the blocks in?** The two parts take the old block's place, with the part inside
  the subset first.
- **What if a subset names a key that was never supplied?** The whole subset is refused, since
  skipping the key would hide a misspelling.
- **May a refinement read past a boundary?** The spec says that it touches only its keys and their
  blocks' boundaries. For each key, it also reads one position a little past the boundary, within
  the same block, to fill the cache. That changes no answer, and `Layout.mark` could do without it.

## Rules that must always hold
1. Two keys share a block exactly when every subset so far has included both or neither.
2. Every key is in exactly one block, and no block is empty.
3. When a block is split, the larger part keeps its identifier, and the call reports the split and
   which part is smaller. No other key's identifier changes.
4. Blocks never change places: a split only puts two blocks where there was one.
5. The subset that's named for two keys is the first that included one and not the other.
6. A refinement takes time in proportion to its subset. It touches only the keys it was given and
   their blocks' boundaries.
7. A subset that's refused changes nothing.
8. A program that imports the package can be released, even under `must not panic` and
   `must terminate`. Only keys of a recursive type rule out the first, as they would in any Set.

## Other rules
- One refinement's splits are reported in the order that its subset first names their blocks.
- If a call has several unknown keys, the failure names the first.
- Labels don't have to be unique. They're never compared.
- The keys are fixed when the partition is made. None can be added or removed later.
