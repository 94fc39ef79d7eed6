# refinable
This Stet package groups things that nothing has told apart yet, such as customers with identical
purchases, or a machine's states with identical behavior.

You give it some *keys*, which all start in one *block*. As evidence arrives, you present labeled
*subsets* of the keys, such as the customers who bought tea. Each block that has keys both inside
and outside a subset is split in two. At any time you can list the blocks, or ask for two keys'
*separator*, which is the label of the first subset that told them apart.

## Grouping keys
Add the package to your project with `stet add PATH/TO/THIS/FOLDER vendor/refinable`. Then put this
in src/main.stet, and run it with `stet run src/main.stet`. The comment at the end of a line shows
what it prints.

```stet
import vendor/refinable { Partition }

fn main() {
  var customers = Partition<Text>.new(["Ann", "Bo", "Cy", "Di", "Ed"])
  _ = customers.refine("tea", ["Ann", "Bo", "Cy"])

  // Jam splits Bo from the other tea buyers. Di and Ed both bought it, so they stay together.
  for split in customers.refine("jam", ["Bo", "Di", "Ed"]) {
    Console.print("{customers.keys_in(split.smaller)}")  // ["Bo"]
  }

  groups = customers.blocks().map(block => customers.keys_in(block).sorted())
  Console.print("{groups}")  // [["Bo"], ["Ann", "Cy"], ["Di", "Ed"]]
  Console.print(customers.separator("Ann", "Bo") else "nothing")  // jam
  Console.print(customers.separator("Ann", "Cy") else "nothing")  // nothing
}
```

A `Partition<K, Label>` takes keys of any type that a Set can own and copy. Labels are Text unless
you choose another type, which may be a function, such as the test that chose each subset.

`refine` returns a `Split` for each block that it cuts, in the order that the subset first names
them. The `larger` part keeps the block's identifier, and the `smaller` part gets the next unused
one. `smaller_side` says whether that part is `:inside` or `:outside` the subset, and in a tie it's
the inside one. The two parts take the old block's place in the order, with the inside part first.

Identifiers count up from 0, so `Int(block)` can index a list of your own that has `id_count()`
items. Use one only with the partition that it came from. `keys_in` and `size_of` panic if that
never gave out its number. Otherwise one from another partition isn't detected, and that includes
one that a copy gave out after it was made.

For a larger example, read demo/machines.stet. It minimizes a state machine by Hopcroft's algorithm,
and uses the separators to find an input that tells two states apart.

## The calls
| Call | What it does | Time grows with |
|-|-|-|
| `Partition<K>.new(keys)` | Puts all of the keys in block 0. With no keys, there are no blocks. | The keys |
| `refine(label, subset)` | Splits each block that the subset cuts, and returns a `Split` for each. | The subset |
| `separator(a, b)` | Returns the label of the first subset that had just one of two keys, or none if they share a block. | The log of the keys ever added |
| `block_of(key)` | Returns the key's `BlockId`, or none if the key is unknown. | Nothing |
| `blocks()` | Lists the blocks in order. | The blocks |
| `keys_in(block)` | Lists a block's keys, in no particular order. | The block |
| `size_of(block)`, `block_count()`, `key_count()` | Count what's present now. | Nothing |
| `id_count()` | Returns how many identifiers have been given out. | Nothing |
| `add(keys)` | Adds the keys that aren't present, and returns an `Addition`. | The list |
| `remove(keys)` | Removes the keys, and returns the blocks that ended. | The list |
| `rename(key, new_name)` | Gives a key a new name. | Nothing |

A key that's listed twice counts once. If you give `refine`, `separator`, `remove` or `rename` a key
that isn't present, it fails with `UnknownKey { index }`. The index says where the first such key is
among those that you passed. A call that fails changes nothing.

## Adding and removing keys
Keys can arrive and leave at any time. That never changes another key's block, the order of the
blocks, or the separator of two other keys, though a removal can reorder the keys within a block.

```stet
import vendor/refinable { Partition }

fn main() {
  var customers = Partition<Text>.new(["Ann", "Bo", "Cy", "Di", "Ed"])
  _ = customers.refine("tea", ["Ann", "Bo", "Cy"])
  _ = customers.refine("jam", ["Bo", "Di", "Ed"])

  // Flo signs up. She has bought nothing, and everyone else has, so she starts a new block.
  if customers.add(["Flo"]).block is some(block) {
    Console.print("{customers.keys_in(block)}")  // ["Flo"]
  }

  Console.print(customers.separator("Flo", "Di") else "nothing")  // jam

  // Bo and Cy leave. Bo was alone in his block, so it ends.
  for block in customers.remove(["Bo", "Cy"]) {
    Console.print("block {block} has ended")  // block 2 has ended
  }
}
```

A new key has been in no subset. It joins the block whose keys have been in none, or else the new
keys make one, last in the order. The first subset that included an older key separates the two,
even if it split nothing at the time. `add` leaves a key that's present as it is, so you can add a
subset's keys and then present it. Its `Addition` has the number of `new_keys`, their `block` if
there were any, and `is_new_block`.

A removed key is unknown to every call, and if it's added again, it's a new key with no past. A
block that loses its last key ends, and is no longer listed or counted. `remove` returns those
blocks in the order that its list first names them. Their identifiers are never given out again, and
if you ask about one, it has size 0 and no keys.

## Renaming a key
A renamed key stays in its block, and each subset that included it under an earlier name still
counts. No identifier is given out.

```stet
import vendor/refinable { Partition }

fn main() {
  var customers = Partition<Text>.new(["ann@old.example", "bo@mail.example", "cy@mail.example"])
  _ = customers.refine("tea", ["ann@old.example", "bo@mail.example"])

  // Ann has a new address, and is still among those who have bought tea.
  customers.rename("ann@old.example", "ann@new.example")
  if customers.block_of("ann@new.example") is some(block) {
    Console.print("{customers.keys_in(block).sorted()}")  // ["ann@new.example", "bo@mail.example"]
  }

  Console.print(customers.separator("ann@new.example", "cy@mail.example") else "nothing")  // tea
  Console.print("{customers.block_of("ann@old.example") is none}")  // true
}
```

The old name becomes unknown, as a removed key does. The new name may be one that was removed, and
nothing of that key's past comes back with it. Renaming a key to the name it has succeeds, and
changes nothing.

If another key has the new name, `rename` fails with `NameTaken`. To replace that key, remove it
first. An unknown key is reported as `UnknownKey`, whatever the new name is.

## Limits
- At most 4,294,967,295 keys can ever be added, which is `max_keys_ever`. The first keys count, and
  so does each return of a removed one, but a rename doesn't. An addition that would pass the limit
  fails with `TooManyKeys`.
- Memory may grow with the keys ever added, including those that have left, but not with the subsets
  or the renames.
- The times in the table take a hash lookup as constant, and those of `refine`, `add`, `remove` and
  `rename` are amortized.
- In a JavaScript build, text keys of equal length take quadratic time once they have 16,384
  characters or more, as they do in a plain set there.
- A call can run out of stack and panic on a key that's nested millions of levels deep.

## Releasing your program
A program that imports the package can be released whatever the types of its keys and labels, and
even under `must not panic` and `must terminate`. That's tested, and not proved, because Stet proves
the package again for each program's own types. Your first release spends up to a minute on that,
with or without those lines. The tests release the examples above, and programs whose keys are
records or `()`, whose labels are functions, or that have claims of their own. Such claims can use
the public spec functions in parts/rules.stet.

The exception is a key of a recursive type, such as a tree. `must not panic` refuses one here, as it
does in any Set, since comparing two could run out of stack. Number your trees and use the numbers
as keys, or write `must only panic explicitly`.

Under `must not panic`, your code has to show that an identifier was given out before it calls
`keys_in` or `size_of`. That needs no help for one that's straight from `blocks`, `block_of`,
`refine`, `add` or `remove`. For one that you've stored, test `Int(block) < partition.id_count()`.
In a program that never calls `remove`, `block_count()` does as well, and no block is empty. If a
release says that this package's calls may panic, mend the unproved guards in your own code first,
as one of those can be enough to have them all listed.

## What's proved
- Two keys share a block exactly when every subset so far has included both or neither. Otherwise
  `separator` names the first subset that included just one. A key only counts as included in the
  subsets since it last arrived, under the name that it had at the time.
- `keys_in` lists exactly the keys that `block_of` puts in a block, once each, and is only empty for
  a block that has ended. A name has a block exactly when it's been supplied or given by a rename,
  and not since removed or renamed. `key_count` says how many such names there are.
- `refine` reports every split, and which part is the smaller. The larger part keeps the block's
  identifier, and `block_of` only changes for the keys of a smaller part.
- `blocks` lists each block that hasn't ended, once, and `block_count` says how many that is. Keys
  in different blocks never change order, and when a block is split its inside part goes first.
- Adding, removing or renaming keys never changes another key's block, the order of the blocks, or
  the separator of two other keys.
- `add` reports how many keys were new, and their block, which is last. They get a new block, with
  the next unused identifier, exactly when every other key has been in a subset.
- `remove` reports just the blocks that ended, once each, and those never get keys again.
- A renamed key has the same block and separators as it had under its old name. A rename gives out
  no identifier, doesn't count toward the limit, and changes nothing if the name is the same.
- A call fails exactly when this page says that it does, with the failure that's given here, and
  then it changes nothing.
- No call panics, apart from being given an identifier that was never given out, and `refine`,
  `add`, `remove`, `rename`, `separator` and `blocks` always end.

Each of those rules is proved for one call, whatever came before it. proved.stet also proves the
first rule, and which names have a block, for any history of subsets, additions, removals and
renames.

The proofs are checked for keys of Int, Text and one record type, with Int labels. Each call's rules
are also checked for labels that are functions, and for keys that are `()`, hold it, or are a
variant with one case. They don't cover keys of a recursive type. They assume that memory doesn't
run out, and that looking up keys on several cores gives the same answers as on one.

Whether an identifier was given out is checked on every call of `keys_in` and `size_of`. About 75
other checks stay in the compiled code, and are proved never to fail.

## What's only tested
- The order of the splits, or of the ended blocks, that one call returns is tested against a slow
  model.
- The times in the table and the bounds on memory are tested, by counting each call's work, by
  timing it among a million keys, and by checking what's stored after many subsets and renames. Just
  one piece is proved: `blocks` only scans the whole partition when there's at least one block for
  every 128 keys ever added.
- A refinement touches only the keys it was given and their blocks' boundaries. It's proved that it
  only moves another key to put one from the subset in its place. That those keys are at a boundary
  is only tested, and so is how much it reads.
- Tests show that a copy of a partition is independent of it, and that the parallel lookups work on
  real threads.
- That a program of any types can be released is only tested, as described above.

## Speed
`refine` looks up the keys of a large subset on several cores. That adds Stet's thread runtime to a
program, which is about 1 MB, and 0.3 ms at startup. `STET_CORES=1` keeps it to one core.

These are the times of one round on a virtual machine with four cores, including the caller's own
work. Most of it is spent waiting for memory, in the lookups of keys.

| Benchmark | Part | Time |
|-|-|-|
| bench/customers.stet | `new`, with a million text keys | 0.13 s |
| | 50,000 subsets, with 5.7 million keys in all | 0.55 s, or 1.1 s on one core |
| | Listing every block's keys | 0.11 s |
| | A million calls of `block_of` | 0.27 s |
| | A million calls of `separator` | 0.54 s |
| bench/machine.stet | Hopcroft's algorithm on a million states, with 2 million subsets | 0.94 s |

To run one, use `stet build bench/machine.stet -o tmp/machine && tmp/machine`.
