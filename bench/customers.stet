// Groups a million customers by their purchases of 50,000 products, and then asks about them.
import random
import refinable { Partition }
import ./timer { Digest, Timer }

const customer_count = 1_000_000
const product_count = 50_000
const lookup_count = 1_000_000

data Product { name: Text, buyers: List<Text> }

fn main() {
  var rng = random.new(1)
  customers = List.filled_by(customer_count, n => "customer-{10_000_000 + 89 * n}")
  products = List.filled_by(product_count, n => Product {
    name: "product-{n + 1}",
    buyers: List.filled_by(customer_count / 2 / (n + 1), _ => customers[rng.below(customer_count)]),
  })

  rounds = timer.rounds()
  var times = Timer(), digest = Digest()
  for _ in 0..rounds {
    var groups = Partition<Text>.new(customers)
    times.charge("new")

    for product in products {
      for split in groups.refine(product.name, product.buyers) { digest.add(Int(split.larger)) }
    }

    times.charge("refine")

    for block in groups.blocks() {
      for key in groups.keys_in(block) { digest.add(key[key.size - 1]) }
    }

    times.charge("list")

    for _ in 0..lookup_count {
      block = groups.block_of(customers[rng.below(customer_count)]) else panic("it's a customer")
      digest.add(Int(block))
    }

    times.charge("block_of")

    for _ in 0..lookup_count {
      a = customers[rng.below(customer_count)]
      b = customers[rng.below(customer_count)]
      if groups.separator(a, b) is some(name) { digest.add(name[name.size - 1]) }
    }

    times.charge("separator")
  }

  times.log(rounds)
  Console.print("{digest.value}")
}
