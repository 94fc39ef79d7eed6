# refinable
Keys grouped into ordered blocks that split whenever a subset tells them apart, with a record of
what separated any two. Use it to group customers with identical purchases, or a machine's states
with identical behavior, as the evidence arrives.

Add it to a Stet project with `stet add PATH/TO/THIS/FOLDER vendor/refinable`.

```stet
import vendor/refinable { Partition }

fn main() {
  var customers = Partition<Text>.new(["Ann", "Bo", "Cy", "Di", "Ed"])
  _ = customers.refine("tea", ["Ann", "Bo", "Cy"])
  for split in customers.refine("jam", ["Bo", "Di", "Ed"]) {
    Console.print("{customers.keys_in(split.smaller)}")  // ["Bo"]
  }

  groups = customers.blocks().map(block => customers.keys_in(block).sorted())
  Console.print("{groups}")  // [["Bo"], ["Ann", "Cy"], ["Di", "Ed"]]
  Console.print(customers.separator("Ann", "Bo") else "nothing")  // jam

  // Flo signs up. She has bought nothing, and everyone else has, so she starts a new block.
  if customers.add(["Flo"]).block is some(block) {
    Console.print("{customers.keys_in(block)}")  // ["Flo"]
  }

  Console.print(customers.separator("Flo", "Di") else "nothing")  // jam

  // Bo and Cy leave. Bo was alone in his block, so it ends.
  for block in customers.remove(["Bo", "Cy"]) {
    Console.print("block {block} has ended")  // block 2 has ended
  }
}
```

A `Partition<K, Label>` takes keys of any type that a Set can own and copy. Labels are Text unless
you choose another type, which may be a function, such as the test that chose each subset.

| Call | What it does | Time |
|-|-|-|
| `Partition<K>.new(keys)` | Puts all of the keys in block 0. With no keys, there are no blocks. | The keys |
| `refine(label, subset)` | Splits each block that the subset cuts, and returns a `Split` for each. | The subset |
| `add(keys)` | Adds the keys that aren't present, and returns an `Addition`. | The list |
| `remove(keys)` | Removes the keys, and returns the blocks that ended. | The list |
| `rename(key, new_name)` | Gives a key a new name. It keeps its block and its past. | Constant |
| `block_of(key)` | Returns the key's `BlockId`, or none if the key is unknown. | Constant |
| `blocks()` | Lists the blocks in order. | The blocks |
| `keys_in(block)` | Lists a block's keys, in no particular order. | The block |
| `size_of(block)`, `block_count()`, `key_count()` | Count what's present now. | Constant |
| `id_count()` | Returns how many identifiers have been given out. | Constant |
| `separator(a, b)` | Returns the label of the first subset that had just one of two keys, or none if they share a block. | log of the keys ever added |

Those times take a hash lookup as constant, and those of `refine`, `add`, `remove` and `rename` are
amortized. Memory may grow with the keys ever added, including those that have left, but not with
the subsets or the renames. In a JavaScript build, text keys of equal length take quadratic time
once they have 16,384 characters or more, as they do in a plain set there.

- A `Split` has the `larger` part, which keeps the old identifier, the `smaller` part, which gets
  the next unused one, and `smaller_side`, which is `:inside` or `:outside` the subset. In a tie the
  inside part counts as the smaller.
- The two parts take the old block's place in the order, with the inside part first.
- A key that's listed twice counts once.
- `refine`, `remove`, `rename` and `separator` fail with `UnknownKey { index }` for a key that isn't
  present, and change nothing. The index is its position among the keys that you passed.
- Identifiers count up from 0, so `Int(block)` can index a list of your own that has `id_count()`
  items. Use one only with the partition that it came from. `keys_in` and `size_of` panic if that
  never gave out its number. Otherwise one from another partition isn't detected, and that includes
  one that a copy gave out after it was made.

Keys can arrive and leave at any time. That never changes another key's block, the order of the
blocks, or the separator of two other keys. A block's own keys have no promised order, and a removal
can change it.

- `add` leaves a key that's present as it is, so you can add a subset's keys and then present it.
- A new key has been in no subset. It joins the block whose keys have been in none, or else the new
  keys make one, last in the order. The first subset that included an older key separates the two,
  even if it split nothing at the time.
- An `Addition` has the number of `new_keys`, their `block` if there were any, and `is_new_block`.
- A removed key is unknown to every call. If it's added again, it's a new key with no past.
- A block that loses its last key ends, and is no longer listed or counted. `remove` returns those
  in the order that its list first names them. Their identifiers are never given out again, and if
  you ask about one, it has size 0 and no keys.
- At most 4,294,967,295 keys can ever be added, which is `max_keys_ever`. The first keys count, and
  so does each return of a removed one. An addition that would pass that fails with `TooManyKeys`,
  and changes nothing.

A key can be renamed, as when a customer changes address.

```stet
import vendor/refinable { Partition }

fn main() {
  var customers = Partition<Text>.new(["ann@old.example", "bo@mail.example", "cy@mail.example"])
  _ = customers.refine("tea", ["ann@old.example", "bo@mail.example"])

  // Ann has a new address, and is still among those who have bought tea.
  customers.rename("ann@old.example", "ann@new.example")
  if customers.block_of("ann@new.example") is some(block) {
    Console.print("{customers.keys_in(block).sorted()}")  // ["ann@new.example", "bo@mail.example"]
  }

  Console.print(customers.separator("ann@new.example", "cy@mail.example") else "nothing")  // tea
  Console.print("{customers.block_of("ann@old.example") is none}")  // true
}
```

- The key stays in its block, and each subset that included it under an earlier name still counts.
- The old name is unknown to every call. If it's added later, it's a new key with no past.
- The new name may be one that was removed. Nothing of the removed key's past comes back with it.
- If the key is known but another key has the new name, `rename` fails with `NameTaken`, and changes
  nothing. To replace that other key, remove it first. An unknown key is reported as `UnknownKey`,
  even if the new name is taken.
- Renaming a key to the name it has succeeds, and changes nothing.
- A rename doesn't count toward `max_keys_ever`, and gives out no identifier.

demo/customers.stet is much like the first program above. demo/machines.stet minimizes a state
machine by Hopcroft's algorithm, and uses the separators to find an input that tells two states
apart.

## In a strict program
A program that imports the package can be released, whatever the types of its keys and labels, and
even under `must not panic` and `must terminate`. With or without those, its first release spends up
to a minute on the package's proofs, for its own types.

The exception is a key of a recursive type, such as a tree. `must not panic` refuses one here, as it
does in any Set, since comparing two could run out of stack. Number your trees and use the numbers
as keys, or write `must only panic explicitly`.

Under `must not panic`, your code has to show that an identifier was given out before it calls
`keys_in` or `size_of`. That needs no help for one that's straight from `blocks`, `block_of`,
`refine`, `add` or `remove`. For one that you've stored, test `Int(block) < partition.id_count()`.
In a program that never calls `remove`, `block_count()` does as well, and no block is empty. If a
release says that this package's calls may panic, mend the unproved guards in your own code first,
as one of those can be enough to have them all listed.

## What's proved
- Two keys share a block exactly when every subset so far has included both or neither. Otherwise
  `separator` names the first subset that included just one. A key only counts as included in the
  subsets since it last arrived, under the name that it had at the time.
- `keys_in` lists exactly the keys that `block_of` puts in a block, once each, and is only empty for
  a block that has ended. A name has a block exactly when it's been supplied or given by a rename,
  and not since removed or renamed. `key_count` says how many such names there are.
- `refine` reports every split, and which part is the smaller. The larger part keeps the block's
  identifier, and `block_of` only changes for the keys of a smaller part.
- `blocks` lists each block that hasn't ended, once, and `block_count` says how many that is. Keys
  in different blocks never change order, and when a block is split its inside part goes first.
- Adding or removing keys never changes another key's block, the order of the blocks, or the
  separator of two other keys. A block that has ended never gets keys again.
- `add` reports how many keys were new, and their block, which is last in the order. They get a new
  block, with the next unused identifier, exactly when every other key has been in a subset.
- `remove` reports just the blocks that ended, once each.
- Under its new name, a key has the same block, and the same separator from each other key, as it
  had under the old. The old name has no block. No other key's block or separators change, nor do
  the blocks' order, the identifiers or the count of keys ever added.
- A rename is refused exactly when its key is unknown or another key has the new name, and the
  failure says which. A refused rename changes nothing, and nor does renaming a key to its own name.
- A subset or a removal is refused exactly when it has an unknown key, and then nothing changes. The
  failure names the first such key, as it does for `separator`. An addition is refused exactly when
  it would pass `max_keys_ever`, and then nothing changes either.
- No call panics, apart from being given an identifier that was never given out, and `refine`,
  `add`, `remove`, `rename`, `separator` and `blocks` always end.

Where the proofs stop:
- They're checked for keys of Int, Text and one record type, with Int labels. test/types.stet also
  has each call's rules checked for labels that are functions, and for keys that are `()`, hold it,
  or are a variant with one case. An importer's release proves what it relies on for its own types.
- Each rule is proved for one call, whatever came before it. proved.stet also proves the first rule,
  and which names have a block, for any history of subsets, additions, removals and renames.
- The times in the table and the bounds on memory aren't proved. One piece is: `blocks` only scans
  the whole partition when there's at least one block for every 128 keys ever added.
- A refinement touches only the keys it was given and their blocks' boundaries, but just part of
  that is proved: in the stored list of keys, it only moves another key to put one from the subset
  in its place. What it reads is only tested.
- They don't cover keys of a recursive type. A call can run out of stack and panic on one that's
  nested millions of levels deep.
- They assume that memory doesn't run out, and that looking up a large subset's keys on several
  cores gives the same answers as on one.

## What's checked at run time
`keys_in` and `size_of` test that their identifier was given out, but can't tell if it came from
another partition. About 75 other guards stay in the compiled code, and are proved never to fail.

## What's only tested
- The order of the splits, or of the ended blocks, that one call returns. That, and the proved
  answers too, are compared with a plain model in tests/model.tests. tests/plain.tests compares the
  answers on larger inputs with a plain version of the algorithm, whose keys are fixed.
- That the keys which a refinement moves out of its way are those at a block's boundary, that a
  subset is only stored if it splits something or is the first to include some key, and that a copy
  of a partition is independent of it.
- The parallel lookups on real threads. test/threads.stet runs them with numbers, texts and records.
- How much work a call does. test/work.py counts it, reads included, and allows a quarter more with
  32 times the keys, or after 40,000 more subsets, 20,000 ended blocks or 200,000 renames. It also
  checks that `new`, `refine`, `add` and `remove` grow in proportion to their input, and `separator`
  with the log of the keys, and that 200,000 renames take no more memory than one.
- Real time. test/growth.stet times each call but `new`, `add`, `remove` and `rename` among 4,096
  text keys and among a million, and allows a factor of 8. test/scale.stet runs a million keys
  through those calls, and test/turnover.stet adds, removes and renames as many.
- That a program which imports the package can be released. test/importer.sh releases the examples
  above, and a strict program that has records as its keys. test/importer_changes.sh releases one
  that adds and removes, and one that renames. The other test/importer_*.sh release programs whose
  labels are functions, or whose keys are or hold `()`.

## Speed
`refine` looks up the keys of a large subset on several cores, with the same answers as on one. That
adds Stet's thread runtime to a program, which is about 1 MB, and 0.3 ms at startup. `STET_CORES=1`
keeps it to one core.

These are the times of one round on a virtual machine with four cores, including the caller's own
work. Most of it is spent waiting for memory, in the lookups of keys.

| Benchmark | Part | Time |
|-|-|-|
| bench/customers.stet | `new`, with a million text keys | 0.13 s |
| | 50,000 subsets, with 5.7 million keys in all | 0.55 s, or 1.1 s on one core |
| | Listing every block's keys | 0.11 s |
| | A million calls of `block_of` | 0.27 s |
| | A million calls of `separator` | 0.54 s |
| bench/machine.stet | Hopcroft's algorithm on a million states, with 2 million subsets | 0.94 s |

To run one, use `stet build bench/machine.stet -o tmp/machine && tmp/machine`.
