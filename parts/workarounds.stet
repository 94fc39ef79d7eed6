// Definitions that are only here for the prover's sake. Importers' releases depend on them, so run
// `stet prove` and the test/release_*.sh scripts before you simplify one.

part of refinable

// Says whether a partition may have had keys removed.
//
// Until one has, `block_count` equals `id_count`, and a strict program that never removes may rely
// on that. So the flag is one of two functions, and not a Bool. A proof only has to allow for the
// functions that its program stores, and nothing but `remove` stores the second.
type RemovalFlag = fn() -> Removals

type Removals = ruled_out | possible

fn removals_ruled_out() -> Removals { :ruled_out }

fn removals_possible() -> Removals { :possible }

// If `remove_one` named the function itself, `stet prove` would lose its way in the programs here
// that never call it.
fn allow_removals() -> RemovalFlag {
  claim result() is :possible

  removals_possible
}

// Looking up an entry's key gives that entry's number, and so does looking up any equal key.
// That's true of every Map, but the prover has to be told if part of a key has only one value.
spec fn is_numbering<K: Key + Copy + Owned>(keys: Map<K, PrefetchTarget>) -> Bool {
  (every key, _ in keys { keys.position(key) is not none })
    and (every number in 0..keys.size { keys.position(keys.key_at(number)) == number })
    and every a: K {
      every b: K {
        if a == b { keys.position(a) == keys.position(b) }
      }
    }
}

proof fn maps_are_numberings<K: Key + Copy + Owned>(keys: Map<K, PrefetchTarget>) {
  claim is_numbering(keys)
}

// This isn't `all_distinct(key => key)`, as a proof can't get past a function that returns `()`.
spec fn has_no_repeats<K: Key + Copy + Owned>(keys: [K]) -> Bool {
  every j in 0..keys.size {
    every i in 0..j { keys[j] != keys[i] }
  }
}

// Claims read the labels through this, and compare their slots. If the labels are functions and
// a program only has one, the prover can't tell that two reads of the same item are identical.
spec fn label_at<Label: Owned>(labels: List<Label>, slot: Int) -> Label? {
  opaque
  labels.get(slot)
}

// A spec function returns a key in this, as a proof can't get past a function that returns `()`.
spec data Named<K: Owned> { name: K }
