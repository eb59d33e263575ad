// Every timetable that one student could be given, ranked by their preferences.
part proofs/menu

import ./catalog { Catalog, Code, Timetable, cost }
import ./picks {
  Picks, fewer_picks_are_smaller, picks_where, size_counts_picks, small_bits_are_within,
}
import ./preferences { Preferences, max_short_list }

// A section on the short list. `index` is its place in the catalog.
data Listed { index: Int, code: Text, score: Int }
data MarkedPair { both: Picks, adjustment: Int }

// `ranked` has the best timetable first.
pub type Menu { listed: List<Listed>, pairs: List<MarkedPair>, ranked: List<Picks> }
  where listed.size <= max_short_list
  claim @listed.all_distinct(each => each.index)
  claim every picks in @ranked { picks.is_within(@listed.size) }

// The menu has every timetable that this student may have, and no others.
pub spec fn Menu.suits(self, catalog: Catalog, completed: [Code], wanted: Preferences) -> Bool {
  every timetable: Timetable {
    @offers(timetable) == wanted.allows(catalog, completed, timetable)
  }
}

// `listed` has just the sections of the short list that the student may take.
spec fn is_listing(
  listed: [Listed],
  catalog: Catalog,
  completed: [Code],
  wanted: Preferences,
) -> Bool {
  (every each in listed {
    catalog.admits(completed, each.index)
      and each.code == catalog.sections[each.index].code
      and wanted.lists(each.code)
  })
    and every index, section in catalog.sections {
      if catalog.admits(completed, index) and wanted.lists(section.code) {
        any each in listed { each.index == index }
      }
    }
}

spec fn is_possible(picks: Picks, catalog: Catalog, listed: [Listed], max_sections: Int) -> Bool {
  picks.is_within(listed.size)
    and picks.size() <= max_sections
    and has_no_conflict(catalog, listed, picks)
}

spec fn has_no_conflict(catalog: Catalog, listed: [Listed], picks: Picks) -> Bool {
  listed.size <= max_short_list and every i, first in listed {
    every j, second in listed {
      if picks.has(i) and picks.has(j) { catalog.can_combine(first.index, second.index) }
    }
  }
}

pub fn Menu.new(catalog: Catalog, completed: [Code], wanted: Preferences) -> Menu {
  claim result.suits(catalog, completed, wanted)

  listed = available_wishes(catalog, completed, wanted)

  // A pair drops out if either of its sections did.
  pairs = wanted.pairs.filter_map(pair => {
    both = picks_where(listed, each => each.code == pair.first or each.code == pair.second)
    if both.size() == 2 { MarkedPair { both, adjustment: pair.adjustment } } else { none }
  })

  // The sort is stable, so a tie goes to the timetable that does without the later-listed section.
  scores = by_position(listed, each => each.score)
  var ranked = possible_picks(catalog, listed, wanted.max_sections)
  ranked.sort_by_int(picks => -worth(picks, scores, pairs))
  menu = Menu { listed, pairs, ranked }
  prove every timetable: Timetable {
    menu.offers(timetable) == wanted.allows(catalog, completed, timetable)
  } by {
    offers_what_is_allowed(menu, catalog, completed, wanted, timetable)
  }

  menu
}

// Staff may have dropped a section, or corrected a transcript, since the student submitted.
fn available_wishes(catalog: Catalog, completed: [Code], wanted: Preferences) -> List<Listed> {
  claim result.size <= max_short_list
  claim is_listing(result, catalog, completed, wanted)
  claim result.all_distinct(each => each.index)

  wanted.short_list.filter_map(wish => {
    index = try catalog.find_section(wish.section)
    if not catalog.is_qualified(completed, catalog.sections[index]) { return none }
    Listed { index, code: wish.section, score: wish.score }
  })
}

fn possible_picks(catalog: Catalog, listed: [Listed], max_sections: Int) -> List<Picks> {
  require listed.size <= max_short_list
  proved require every each in listed { 0 <= each.index < catalog.sections.size }
  claim every picks: Picks {
    result.has(picks) == is_possible(picks, catalog, listed, max_sections)
  }

  conflicts = listed.map(each => conflicts_of(catalog, listed, each.index))
  var possible = List<Picks>()
  for bits in 0..(1 << listed.size) {
    invariant every other: Picks {
      possible.has(other)
        == (other.bits < bits and is_possible(other, catalog, listed, max_sections))
    }

    picks = Picks { bits: u16(bits) }
    proof small_bits_are_within(picks, listed.size)
    prove avoids(picks, conflicts) == has_no_conflict(catalog, listed, picks)
    if picks.size() <= max_sections and avoids(picks, conflicts) { possible.push(picks) }
  }

  prove every other: Picks {
    if other.is_within(listed.size) { Int(other.bits) < (1 << listed.size) }
  } by {
    small_bits_are_within(other, listed.size)
  }

  possible
}

// Returns the positions that can't be taken along with a section.
fn conflicts_of(catalog: Catalog, listed: [Listed], index: Int) -> Picks {
  require listed.size <= max_short_list, 0 <= index < catalog.sections.size
  proved require every each in listed { 0 <= each.index < catalog.sections.size }
  claim every position, other in listed {
    result.has(position) != catalog.can_combine(index, other.index)
  }

  claim result.is_within(listed.size)

  section = catalog.sections[index]
  picks_where(listed, other => {
    other.index != index and section.conflicts_with(catalog.sections[other.index])
  })
}

fn avoids(picks: Picks, conflicts: [Picks]) -> Bool {
  every position, others in conflicts { not (picks.has(position) and picks.has_any(others)) }
}

fn by_position(listed: [Listed], amount: pure fn(Listed) -> Int) -> [Int; max_short_list] {
  claim every position in 0..max_short_list {
    result[position] == if position < listed.size { amount(listed[position]) } else { 0 }
  }

  var amounts = [0; max_short_list]
  for position, each in listed { amounts[position] = amount(each) }
  amounts
}

fn worth(picks: Picks, scores: [Int; max_short_list], pairs: [MarkedPair]) -> Int {
  picks.total(scores)
    + pairs.sum(pair => if picks.has_all(pair.both) { pair.adjustment } else { 0 })
}

// Returns what a timetable is worth to the student.
pub fn Menu.score(self, timetable: Timetable) -> Int {
  worth(@picks_of(timetable), by_position(@listed, each => each.score), @pairs)
}

fn Menu.picks_of(self, timetable: Timetable) -> Picks {
  claim never panics
  claim result.is_within(@listed.size)
  claim every position, each in @listed { result.has(position) == timetable.has(each.index) }

  picks_where(@listed, each => timetable.has(each.index))
}

// Returns true if `first` is ranked above `second`. Ties are broken as they are in `ranked`.
pub fn Menu.prefers(self, first: Timetable, second: Timetable) -> Bool {
  claim if result { @score(first) >= @score(second) }

  (-@score(first), @picks_of(first).bits) < (-@score(second), @picks_of(second).bits)
}

spec fn Menu.is_made_from(self, picks: Picks, timetable: Timetable) -> Bool {
  every index in timetable {
    any position, each in @listed { picks.has(position) and each.index == index }
  }
}

// The timetable is on the menu, or is part of one that is.
pub spec fn Menu.offers(self, timetable: Timetable) -> Bool {
  any picks in @ranked { @is_made_from(picks, timetable) }
}

// The timetable has just the sections at the picked positions.
spec fn Menu.matches(self, picks: Picks, timetable: Timetable) -> Bool {
  @is_made_from(picks, timetable)
    and every position, each in @listed { picks.has(position) == timetable.has(each.index) }
}

fn Menu.timetable(self, picks: Picks) -> Timetable {
  claim @matches(picks, result)

  var timetable = Timetable()
  for position, each in @listed {
    if picks.has(position) { timetable.add(each.index) }
  }

  timetable
}

// `prices` has one for each section of the catalog.
pub fn Menu.best_affordable(self, prices: [Int], budget: Int) -> Timetable {
  claim @offers(result)
  claim cost(result, prices) <= budget

  listed_prices = by_position(@listed, each => prices[each.index])
  best = @ranked.first_where(picks => picks.total(listed_prices) <= budget)
    else panic("the empty timetable costs nothing")
  timetable = @timetable(best)
  proof sums_agree(self, best, timetable, listed_prices, index => prices.get(index) else 0)
  timetable
}

// Returns the best timetable whose sections all pass a test.
pub fn Menu.best_among(self, is_available: pure fn(Int) -> Bool) -> Timetable {
  claim @offers(result)
  claim every index in result { is_available(index) }

  unavailable = picks_where(@listed, each => not is_available(each.index))
  best = @ranked.first_where(picks => not picks.has_any(unavailable))
  @timetable(best else panic("the empty timetable is always available"))
}
