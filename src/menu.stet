// Every timetable that one student could be given, ranked by their preferences.
part proofs/menu

import ./catalog { Catalog, Code, Timetable, cost }
import ./picks {
  Amounts, Picks, fewer_picks_are_smaller, picks_where, same_positions_are_equal, size_counts_picks,
  small_bits_are_within,
}
import ./preferences { Adjustment, Pair, Preferences, Wish, max_short_list }

// A section on the short list. `index` is its place in the catalog.
data Listed { index: Int, code: Text, score: Int }
type Listing = List<Listed> where it.size <= max_short_list
data MarkedPair { both: Picks, adjustment: Adjustment }

// `ranked` has the best timetable first.
pub type Menu { listed: Listing, pairs: List<MarkedPair>, ranked: List<Picks> }
  claim @listed.all_distinct(each => each.index)
  claim is_best_first(@ranked, @listed, @pairs)
  claim has_every_part(@ranked)
  claim every picks in @ranked { picks.is_within(@listed.size) }

// The menu has every timetable that this student may have, and no others. It values each as they
// do.
pub spec fn Menu.suits(self, catalog: Catalog, completed: [Code], wanted: Preferences) -> Bool {
  every timetable: Timetable {
    @offers(timetable) == wanted.allows(catalog, completed, timetable)
      and if @offers(timetable) { @value(timetable) == wanted.value(catalog, timetable) }
  }
}

// `listed` has just the sections of the short list that the student may take.
spec fn is_listing(
  listed: [Listed],
  catalog: Catalog,
  completed: [Code],
  wanted: Preferences,
) -> Bool {
  (every each in listed {
    catalog.admits(completed, each.index)
      and each.code == catalog.sections[each.index].code
      and wanted.lists(each.code)
  })
    and every index, section in catalog.sections {
      if catalog.admits(completed, index) and wanted.lists(section.code) {
        any each in listed { each.index == index }
      }
    }
}

spec fn is_possible(picks: Picks, catalog: Catalog, listed: [Listed], max_sections: Int) -> Bool {
  picks.is_within(listed.size)
    and picks.size() <= max_sections
    and has_no_conflict(catalog, listed, picks)
}

spec fn has_no_conflict(catalog: Catalog, listed: [Listed], picks: Picks) -> Bool {
  listed.size <= max_short_list and every i, first in listed {
    every j, second in listed {
      if picks.has(i) and picks.has(j) { catalog.can_combine(first.index, second.index) }
    }
  }
}

pub fn Menu.new(catalog: Catalog, completed: [Code], wanted: Preferences) -> Menu {
  claim result.suits(catalog, completed, wanted)

  listed = available_wishes(catalog, completed, wanted)
  pairs = wanted.pairs.filter_map(pair => marked(listed, pair))
  ranked = best_first(possible_picks(catalog, listed, wanted.max_sections), listed, pairs)
  proof parts_are_possible(ranked, catalog, listed, wanted.max_sections)
  menu = Menu { listed, pairs, ranked }
  proof menu_suits(menu, catalog, completed, wanted)
  menu
}

fn available_wishes(catalog: Catalog, completed: [Code], wanted: Preferences) -> Listing {
  claim is_listing(result, catalog, completed, wanted)
  claim result.all_distinct(each => each.index)

  proof indexes_are_distinct(catalog, completed, wanted.short_list)
  wanted.short_list.filter_map(wish => available(catalog, completed, wish))
}

// Staff may have dropped a section, or corrected a transcript, since the student submitted.
fn available(catalog: Catalog, completed: [Code], wish: Wish) -> Listed? {
  index = try catalog.find_section(wish.section)
  if not catalog.is_qualified(completed, catalog.sections[index]) { return none }
  Listed { index, code: wish.section, score: wish.score }
}

// A pair drops out if either of its sections did.
fn marked(listed: Listing, pair: Pair) -> MarkedPair? {
  first = try listed.find_where(each => each.code == pair.first)
  second = try listed.find_where(each => each.code == pair.second)
  MarkedPair { both: Picks.of_two(first, second), adjustment: pair.adjustment }
}

fn possible_picks(catalog: Catalog, listed: [Listed], max_sections: Int) -> List<Picks> {
  require listed.size <= max_short_list
  proved require every each in listed { 0 <= each.index < catalog.sections.size }
  claim every picks: Picks {
    result.has(picks) == is_possible(picks, catalog, listed, max_sections)
  }

  conflicts = listed.map(each => conflicts_of(catalog, listed, each.index))
  var possible = List<Picks>()
  for bits in 0..(1 << listed.size) {
    invariant every other: Picks {
      possible.has(other)
        == (other.bits < bits and is_possible(other, catalog, listed, max_sections))
    }

    picks = Picks { bits: u16(bits) }
    proof small_bits_are_within(picks, listed.size)
    prove avoids(picks, conflicts) == has_no_conflict(catalog, listed, picks)
    if picks.size() <= max_sections and avoids(picks, conflicts) { possible.push(picks) }
  }

  prove every other: Picks {
    if other.is_within(listed.size) { Int(other.bits) < (1 << listed.size) }
  } by {
    small_bits_are_within(other, listed.size)
  }

  possible
}

// Returns the positions that can't be taken along with a section.
fn conflicts_of(catalog: Catalog, listed: [Listed], index: Int) -> Picks {
  require listed.size <= max_short_list, 0 <= index < catalog.sections.size
  proved require every each in listed { 0 <= each.index < catalog.sections.size }
  claim every position, other in listed {
    result.has(position) != catalog.can_combine(index, other.index)
  }

  claim result.is_within(listed.size)

  section = catalog.sections[index]
  picks_where(listed, other => {
    other.index != index and section.conflicts_with(catalog.sections[other.index])
  })
}

fn avoids(picks: Picks, conflicts: [Picks]) -> Bool {
  every position, others in conflicts { not (picks.has(position) and picks.has_any(others)) }
}

// Any part of a ranked timetable is ranked too.
spec fn has_every_part(ranked: [Picks]) -> Bool {
  opaque
  every picks in ranked {
    every fewer: Picks {
      if picks.has_all(fewer) { ranked.has(fewer) }
    }
  }
}

spec fn is_best_first(ranked: [Picks], listed: [Listed], pairs: [MarkedPair]) -> Bool {
  every later in 0..ranked.size {
    every earlier in 0..later {
      exact_worth(ranked[earlier], listed, pairs) >= exact_worth(ranked[later], listed, pairs)
    }
  }
}

// The sort is stable, so a tie goes to the timetable that does without the later-listed section.
fn best_first(take possible: List<Picks>, listed: Listing, pairs: [MarkedPair]) -> List<Picks> {
  claim is_best_first(result, listed, pairs)
  claim every picks: Picks { result.has(picks) == (old possible).has(picks) }

  scores = by_position(listed, each => each.score)
  possible.sort_by_int(picks => -worth(picks, scores, pairs))
  prove every picks in possible {
    worth(picks, scores, pairs) == exact_worth(picks, listed, pairs)
  }

  possible
}

fn by_position(listed: [Listed], amount: pure fn(Listed) -> Int) -> Amounts {
  claim every position in 0..max_short_list {
    result[position] == if position < listed.size { amount(listed[position]) } else { 0 }
  }

  var amounts: Amounts = [0; max_short_list]
  for position, each in listed { amounts[position] = amount(each) }
  amounts
}

fn worth(picks: Picks, scores: Amounts, pairs: [MarkedPair]) -> Int {
  claim never panics
  claim result.abs() < 1 << 62
  claim result == picks.sum(scores) + pairs.sum(pair => pair.value(picks))

  picks.total(scores)
    + pairs.sum(pair => if picks.has_all(pair.both) { pair.adjustment } else { 0 })
}

spec fn scores_of(listed: [Listed]) -> [Int] {
  range_list(0, max_short_list).map(position => listed.get(position)?.score else 0)
}

spec fn MarkedPair.value(self, picks: Picks) -> Int {
  if picks.has_all(@both) { @adjustment } else { 0 }
}

spec fn exact_worth(picks: Picks, listed: [Listed], pairs: [MarkedPair]) -> Int {
  opaque
  picks.sum(scores_of(listed)) + pairs.sum(pair => pair.value(picks))
}

pub spec fn Menu.value(self, timetable: Timetable) -> Int {
  opaque
  exact_worth(@picks_of(timetable), @listed, @pairs)
}

// Returns the sections of the short list that the student may take.
pub fn Menu.sections(self) -> Set<Int> { Set.of(@listed.map(each => each.index)) }

// Returns what a timetable is worth to the student.
pub fn Menu.score(self, timetable: Timetable) -> Int {
  claim result == @value(timetable)

  worth(@picks_of(timetable), by_position(@listed, each => each.score), @pairs)
}

fn Menu.picks_of(self, timetable: Timetable) -> Picks {
  claim never panics
  claim result.is_within(@listed.size)
  claim every position, each in @listed { result.has(position) == timetable.has(each.index) }

  picks_where(@listed, each => timetable.has(each.index))
}

// This falls whenever a student moves up their menu, so they can't do that forever.
pub spec fn Menu.shortfall(self, timetable: Timetable) -> Int {
  opaque

  claim result >= 0

  max((1 << 63) - @value(timetable), 0) * (1 << 16) + @picks_of(timetable).bits
}

// Returns true if `first` is ranked above `second`. Ties are broken as they are in `ranked`.
pub fn Menu.prefers(self, first: Timetable, second: Timetable) -> Bool {
  claim if result { @value(first) >= @value(second) } else { @value(first) <= @value(second) }
  claim if result { @shortfall(first) < @shortfall(second) }

  (-@score(first), @picks_of(first).bits) < (-@score(second), @picks_of(second).bits)
}

spec fn Menu.is_made_from(self, picks: Picks, timetable: Timetable) -> Bool {
  every index in timetable {
    any position, each in @listed { picks.has(position) and each.index == index }
  }
}

// The timetable is on the menu, or is part of one that is.
pub spec fn Menu.offers(self, timetable: Timetable) -> Bool {
  any picks in @ranked { @is_made_from(picks, timetable) }
}

// The timetable has just the sections at the picked positions.
spec fn Menu.matches(self, picks: Picks, timetable: Timetable) -> Bool {
  @is_made_from(picks, timetable)
    and every position, each in @listed { picks.has(position) == timetable.has(each.index) }
}

fn Menu.timetable(self, picks: Picks) -> Timetable {
  claim @matches(picks, result)

  var timetable = Timetable()
  for position, each in @listed {
    if picks.has(position) { timetable.add(each.index) }
  }

  timetable
}

pub spec fn Menu.is_best_buy(self, bought: Timetable, prices: [Int], budget: Int) -> Bool {
  @offers(bought) and cost(bought, prices) <= budget and every other: Timetable {
    if @offers(other) and cost(other, prices) <= budget { @value(other) <= @value(bought) }
  }
}

// `prices` has one for each section of the catalog.
pub fn Menu.best_affordable(self, prices: [Int], budget: Int) -> Timetable {
  claim @is_best_buy(result, prices, budget)

  listed_prices = by_position(@listed, each => prices[each.index])
  rank = @ranked.find_where(picks => picks.total(listed_prices) <= budget)
    else panic("the empty timetable costs nothing")
  best = @timetable(@ranked[rank])
  proof first_affordable_is_best(self, rank, best, listed_prices, prices, budget)
  best
}

// Returns the best timetable whose sections all pass a test.
pub fn Menu.best_among(self, is_available: pure fn(Int) -> Bool) -> Timetable {
  claim @offers(result)
  claim every index in result { is_available(index) }
  claim every other: Timetable {
    if @offers(other) and every index in other { is_available(index) } {
      @value(other) <= @value(result)
    }
  }

  unavailable = picks_where(@listed, each => not is_available(each.index))
  rank = @ranked.find_where(picks => not picks.has_any(unavailable))
    else panic("the empty timetable is always available")
  best = @timetable(@ranked[rank])
  prove every other: Timetable {
    if @offers(other) and every index in other { is_available(index) } {
      @value(other) <= @value(best)
    }
  } by {
    better_is_earlier(self, rank, best, other)
  }

  best
}
