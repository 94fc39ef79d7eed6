#!/usr/bin/env python3
# Counts the work of single calls with `stet eval --cost`, and compares it between partitions. The
# count includes reads, and is the same on every run, so this allows far less than test/growth.stet.
import re
import subprocess
import sys

# `stet eval` is given these ahead of the calls. They make the partitions that are compared.
DEFINITIONS = """
fn numbers(start: Int, count: Size) -> List<Int> { List.filled_by(count, n => start + n) }

// The first 16 keys are in blocks of two. Then `history` more keys are split off the end, one at a
// time, and the rest stay in block 0.
fn make(keys: Size, history: Size) -> Partition<Int, Int> {
  var made = Partition<Int, Int>.new(numbers(0, keys))
  for pair in 0..8 { _ = made.refine(0, numbers(2 * pair, 2)) }
  for n in 1..=history { _ = made.refine(n, [keys - n]) }
  made
}

// Makes the deepest lineage that 2^bits keys can have, by splitting on each of their bits. First it
// uses up the separator's shortcut, on some negative keys.
fn halve(bits: Size) -> Partition<Int, Int> {
  keys = numbers(0, 1 << bits)
  spare = numbers(-early_subsets.capacity, early_subsets.capacity)
  var made = Partition<Int, Int>.new(keys + spare)
  for key in spare { _ = made.refine(key, [key]) }
  for bit in 0..bits { _ = made.refine(bit, keys.filter(key => (key >> bit) & 1 == 1)) }
  made
}

// This is `make` after `history` blocks have been made for new keys and have ended. It leaves a
// block of new keys, and room in every list.
fn churn(keys: Size, history: Size) -> Partition<Int, Int> {
  var made = make(keys, 0)
  _ = made.refine(0, numbers(0, keys))
  for n in 1..=history {
    _ = made.add([-2])
    _ = made.refine(n, [-2])
    _ = made.remove([-2])
  }

  _ = made.add([-2])
  made
}

// Each block is the smaller part of the one before, which had just been given new keys.
fn chain(links: Size) -> Partition<Int, Int> {
  var made = Partition<Int, Int>.new([0])
  for n in 1..=links {
    _ = made.add(numbers(3 * n - 2, 3))
    _ = made.refine(n, numbers(3 * n - 3, 3))
  }

  made
}

// Renames the keys of `make` in turn, from 700 on, each time to a name that was never used.
fn rotate(keys: Size, renames: Size) -> Partition<Int, Int> {
  var made = make(keys, 0)
  for n in 0..renames { made.rename(700 + n, keys + n) }
  made
}
"""

# In each call, `p` is the partition.
CALLS = [
    "p.refine(1, [20]).size",
    "p.refine(1, [0, 2, 20]).size",
    "p.refine(1, [0, 1]).size",
    "p.refine(1, numbers(20, 100)).size",
    "p.refine(1, numbers(20, 600)).size",
    "p.refine(1, [20, -1]).size catch _ { 0 }",
    "p.keys_in(BlockId(1)).size",
    "p.size_of(BlockId(0))",
    "p.block_of(20)",
    "p.separator(0, 20)",
    "p.separator(20, 21)",
]

CHANGES = [
    "p.add([20]).new_keys",
    "p.add([-3]).new_keys",
    "p.add(numbers(-100, 100)).new_keys",
    "p.remove([20]).size",
    "p.remove([0, 1, -2]).size",
    "p.remove(numbers(20, 100)).size",
    "p.remove([20, -1]).size catch _ { 0 }",
    "p.blocks().size",
    "p.separator(20, -2)",
]

# Key 20 is in block 0, with nearly all of the others. A hundred renames even out the hash probes.
RENAMES = [
    "for n in 20..120 { p.rename(n, -n) }; 0",
    "for n in 20..120 { p.rename(n, n) }; 0",
    "for n in 20..120 { p.rename(n, n + 1) catch _ {} }; 0",
]

# This leaves room for a few more probes in a hash lookup.
TOLERANCE = 1.25


def costs(lines, unit):
    """Returns what each line costs, in "units of work" or "bytes of heap"."""
    printed = subprocess.run(
        ["stet", "eval", "refinable.stet", "--cost"],
        input=DEFINITIONS + "\n".join(lines) + "\n",
        stdout=subprocess.PIPE,
        text=True,
        check=True,
    ).stdout

    counts = [int(count) for count in re.findall(rf"(\d+) {unit}", printed)]
    if len(counts) != len(lines) or "PANIC" in printed:
        sys.exit(f"expected a count for each line, but got:\n{printed}")
    return counts


def work(partition, calls):
    """Returns the work of each call, on its own copy of a partition."""
    counts = costs([f"var p = {partition}; 0"] + [f"  {call}" for call in calls], "units of work")

    # An indented line's count includes that of the line above it.
    return [count - counts[0] for count in counts[1:]]


def expect_within(what, found, expected):
    print(f"{what}: {found} units, against {expected}")
    if not 0 < found <= TOLERANCE * expected:
        sys.exit(f"too much work, or none: {what}")


def expect_same_work(difference, calls, small, large):
    for call, expected, found in zip(calls, work(small, calls), work(large, calls)):
        expect_within(f"{call}, with {difference}", found, expected)


def expect_linear_work(call, partition):
    """Compares the work of a call for two sizes of its list, which go in place of its {}."""
    small, large = work(partition, [call.format(1 << 11), call.format(1 << 16)])
    expect_within(f"{call.format('n')}, with n 32 times as large", large, 32 * small)


def check_more_keys_add_no_work():
    calls = CALLS + ["p.blocks().size"]
    expect_same_work("more keys", calls, "make(4096, 0)", "make(1 << 17, 0)")
    expect_same_work("more keys", CHANGES, "churn(5000, 40)", "churn(160_000, 40)")
    expect_same_work("more keys", RENAMES, "rotate(5000, 1)", "rotate(160_000, 1)")


def check_earlier_subsets_add_no_work():
    # The latest subset split this key off, and it's too late for the separator's shortcut.
    calls = CALLS + ["p.separator(20, p.key_count() - (p.block_count() - 9))"]

    # Neither history fills a list, so no call here has to grow one.
    expect_same_work("a longer history", calls, "make(1 << 17, 64)", "make(1 << 17, 40_000)")


def check_earlier_arrivals_add_no_work():
    # The first of these keys is just past the separator's shortcut, and the other is the latest.
    calls = ["p.separator(120, p.key_count() - 1)"]
    expect_same_work("a longer chain", calls, "chain(64)", "chain(20_000)")


def check_ended_blocks_add_no_work():
    expect_same_work("more ended blocks", CALLS + CHANGES, "churn(5000, 40)", "churn(5000, 20_000)")


def check_earlier_renames_add_no_work():
    expect_same_work("more renames", CALLS + RENAMES, "rotate(5000, 1)", "rotate(5000, 200_000)")


def check_work_is_linear_in_the_list():
    expect_linear_work("Partition<Int>.new(numbers(0, {})).key_count()", "make(1 << 17, 0)")
    expect_linear_work("p.refine(1, numbers(20, {})).size", "make(1 << 17, 0)")
    expect_linear_work("p.add(numbers(1 << 20, {})).new_keys", "churn(160_000, 40)")
    expect_linear_work("p.remove(numbers(20, {})).size", "churn(160_000, 40)")


def check_a_separator_is_logarithmic():
    # The last two keys parted at the first halving, and were in the smaller part of each later one.
    deepest = "p.separator((1 << {0}) - 1, (1 << {0}) - 2)"
    [shallow], [deep] = (work(f"halve({bits})", [deepest.format(bits)]) for bits in (8, 16))
    expect_within("the deepest separator, with the square of the keys", deep, 2 * shallow)


def check_renames_add_no_memory():
    lines = [f"rotate(5000, {count}).key_count()" for count in (1, 200_000)]
    few, many = costs(lines, "bytes of heap")
    print(f"the most memory held: {many} bytes after 200,000 renames, against {few} after one")
    if not 0 < many <= few:
        sys.exit("memory grows with the renames")


check_more_keys_add_no_work()
check_earlier_subsets_add_no_work()
check_earlier_arrivals_add_no_work()
check_ended_blocks_add_no_work()
check_earlier_renames_add_no_work()
check_work_is_linear_in_the_list()
check_a_separator_is_logarithmic()
check_renames_add_no_memory()
