// A choice of sections from one short list, with a bit for each position. A large round ranks
// millions of these.
import ./preferences { max_short_list }

pub type Position = Int where 0 <= it < max_short_list
pub data Picks { bits: u16 }

// A score or a price for each position. The range keeps their totals from overflowing.
pub type Amount = Int where -(1 << 31) <= it < (1 << 31)
pub type Amounts = [Amount; max_short_list]

pub fn Picks.has(self, position: Position) -> Bool { (@bits >> position) & 1 == 1 }
pub fn Picks.size(self) -> Int { @bits.count_ones() }

pub fn Picks.has_all(self, other: Picks) -> Bool {
  claim result == every position in 0..16 { @has(position) or not other.has(position) } by bits

  @bits & other.bits == other.bits
}

pub fn Picks.has_any(self, other: Picks) -> Bool {
  claim result == any position in 0..16 { @has(position) and other.has(position) } by bits

  @bits & other.bits != 0
}

fn Picks.plus(self, added: Position) -> Picks {
  claim every position in 0..16 {
    result.has(position) == (@has(position) or position == added)
  } by bits

  Picks { bits: @bits | (u16(1) << added) }
}

pub fn Picks.of_two(first: Position, second: Position) -> Picks {
  claim every other: Picks {
    other.has_all(result) == (other.has(first) and other.has(second))
  }

  Picks { bits: 0 }.plus(first).plus(second)
}

// Picks the positions of the items that pass a test.
pub fn picks_where<T>(items: [T], is_picked: pure fn(T) -> Bool) -> Picks {
  require items.size <= max_short_list
  claim every position, item in items { result.has(position) == is_picked(item) }
  claim result.is_within(items.size)

  var picks = Picks { bits: 0 }
  for position, item in items {
    invariant every other in 0..16 {
      picks.has(other) == (other < position and is_picked(items[other]))
    }

    if is_picked(item) { picks = picks.plus(position) }
  }

  picks
}

pub spec fn Picks.sum(self, amounts: [Int]) -> Int {
  range_list(0, amounts.size).sum(position => @part(amounts, position))
}

pub spec fn Picks.part(self, amounts: [Int], position: Int) -> Int {
  if 0 <= position < min(amounts.size, 16) and @has(position) { amounts[position] } else { 0 }
}

pub spec fn Picks.is_within(self, size: Int) -> Bool {
  every position in 0..16 { position < size or not @has(position) }
}

pub proof fn small_bits_are_within(picks: Picks, size: Int) {
  require 0 <= size <= 16
  claim picks.is_within(size) == (Int(picks.bits) < (1 << size)) by bits
}

pub proof fn size_counts_picks(picks: Picks) { claim picks.size() == picks.sum([1; 16]) }

pub proof fn fewer_picks_are_smaller(fewer: Picks, picks: Picks) {
  claim if every position in 0..16 { picks.has(position) or not fewer.has(position) } {
    fewer.size() <= picks.size()
  } by bits
}

pub proof fn same_positions_are_equal(a: Picks, b: Picks) {
  claim if every position in 0..16 { a.has(position) == b.has(position) } {
    a.bits == b.bits
  } by bits
}

proof fn drops_lowest_pick(bits: u16, amounts: [Int]) {
  require bits != 0, amounts.size == 16

  spec lowest = bits.trailing_zeros()
  spec all = Picks { bits }
  spec rest = Picks { bits: bits & (bits -% 1) }
  claim 0 <= lowest < 16 and all.sum(amounts) == rest.sum(amounts) + amounts[lowest]

  sum_differs_at(
    range_list(0, 16),
    lowest,
    at => all.part(amounts, at),
    at => rest.part(amounts, at),
  )
}

// Adds up the amounts at the picked positions. This is the price search's inner loop.
pub fn Picks.total(self, amounts: Amounts) -> Int {
  claim never panics
  claim terminates
  claim result == @sum(amounts)

  var total = 0, rest = @bits
  while rest != 0 {
    invariant total.abs() <= (Int(@bits) - Int(rest)) * (1 << 31) and rest <= @bits
    decreases rest
    invariant total + Picks { bits: rest }.sum(amounts) == @sum(amounts)

    proof drops_lowest_pick(rest, amounts)
    total += amounts[rest.trailing_zeros()]
    rest &= rest - 1
  }

  total
}

test "a total has each picked amount once" (picks: Picks, amounts: [i32; max_short_list]) {
  var expected = 0, widened: Amounts = [0; max_short_list]
  for position, amount in amounts {
    widened[position] = amount
    if picks.has(position) { expected += amount }
  }

  expect picks.total(widened) == expected
}
