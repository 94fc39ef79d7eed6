// Has every claim proved for the types of key and label that the prover finds hardest.
//
// This is a program, and not part of proved.stet, since a proof knows which functions a program
// stores. The hard case is a type that has just one, so don't store a second here.
import ./shared/every_call { make_every_call }

type Lone = lone
type Either = left(()) | right(())

fn is_even(n: Int) -> Bool { n % 2 == 0 }

fn main() {
  make_every_call<Int, fn(Int) -> Bool>(1, is_even)

  // Keys that have only one value, or hold something that does.
  make_every_call<(), ()>((), ())
  make_every_call<Lone, fn(Int) -> Bool>(:lone, is_even)
  make_every_call<(Int, ()), fn(Int) -> Bool>((1, ()), is_even)
  make_every_call<Either, Text>(:left(()), "tea")
}
