#!/bin/sh
# Releases and runs strict programs that prove claims of their own from the package's.
. test/shared/project.sh

cat > src/main.stet <<'END'
must not panic
must terminate

import vendor/refinable { Partition }

fn single_out(edit people: Partition<Text>, a: Text, b: Text) -> Text? {
  claim if succeeds and a != b { people.block_of(a) != people.block_of(b) }
  claim if succeeds { people.first_subset(a) is not none }

  _ = people.refine("tea", [a])
  people.separator(a, b)
}

fn main() {
  var people = Partition<Text>.new(["Ann", "Bo"])
  Console.print(single_out(edit people, "Ann", "Bo") else "nothing")
}
END
echo tea | expect_release_to_print

# This one names every public spec function.
cat > src/main.stet <<'END'
must not panic
must terminate

import vendor/refinable { Addition, Partition, Split }

fn sell_tea(edit people: Partition<Text>, buyers: [Text]) -> List<Split> {
  claim if succeeds { people.is_refinement(old people, buyers) }
  claim if succeeds { people.is_reported_by(result, old people, buyers) }
  claim if succeeds { people.records_subset(old people, buyers, "tea") }
  claim people.keys_ever() == (old people).keys_ever()

  people.refine("tea", buyers)
}

fn welcome(edit people: Partition<Text>, names: [Text]) -> Addition {
  claim if succeeds { people.is_addition(result, old people, names) }
  claim if succeeds { result.new_keys == (old people).absent_count(names) }
  claim if succeeds and result.block is some(block) {
    people.has_block(block) and not people.comes_before(block, block)
  }

  people.add(names)
}

fn forget(edit people: Partition<Text>, names: [Text]) {
  claim people.keeps_others(old people), people.never_reuses_ids(old people)
  claim if succeeds { people.is_removal(old people, names) }
  claim if succeeds {
    every name in names { people.first_subset(name) is none }
  }

  _ = people.remove(names)
}

fn correct(edit people: Partition<Text>, wrong: Text, right: Text) {
  claim if succeeds { people.is_renaming(old people, wrong, right) }
  claim if succeeds { people.block_of(right) == (old people).block_of(wrong) }

  people.rename(wrong, right)
}

fn main() {
  var people = Partition<Text>.new(["An", "Bo"])
  Console.print("{sell_tea(edit people, ["An"]).size} split")
  Console.print("{welcome(edit people, ["Bo", "Cy"]).new_keys} new")
  forget(edit people, ["Bo"])
  correct(edit people, "An", "Ann")
  Console.print(people.separator("Ann", "Cy") else "nothing")
}
END
expect_release_to_print <<'END'
1 split
1 new
tea
END
