// Groups customers who bought exactly the same things, and says what sets two of them apart.
import refinable { Partition }

fn main() {
  var customers = Partition<Text>.new(["Ann", "Bo", "Cy", "Di", "Ed"])
  _ = customers.refine("tea", ["Ann", "Bo", "Cy"])
  for split in customers.refine("jam", ["Bo", "Di", "Ed"]) {
    Console.print("jam split off {customers.keys_in(split.smaller).join(", ")}")
  }

  for block in customers.blocks() {
    Console.print("block {block}: {customers.keys_in(block).sorted().join(", ")}")
  }

  if customers.separator("Ann", "Bo") is some(product) {
    Console.print("Ann and Bo first differed on {product}")
  }
}
