import random
import ./catalog { Benches, Catalog, Code }
import ./preferences { Pair, Preferences, Wish }
import ./samples { Groups, chemistry, wanting }

test "budgets all differ, and the lottery decides who gets which" {
  var rng = random.new(1)
  students = each(0, 1, 2, 5_000)
  budgets = draw_budgets(students, edit rng)
  expect Set.of(budgets).size == students
  if students > 2 { expect budgets != draw_budgets(students, edit rng) }
}

fn search(
  offered: Catalog,
  wanted: [Preferences],
  budgets: [Budget],
) -> (List<Price>, List<Timetable>) {
  menus = wanted.map(each => Menu(offered, ["GEN"], each))
  prices = find_prices(menus, budgets, offered.sections.map(section => Size(section.benches)))
  (prices, choices(menus, budgets, prices))
}

test "sections with room for everyone are free" {
  wanted = wanting(2, [("PHYS-A", 50), ("BIO-A", 50)])
  expect search(chemistry(), [wanted, wanted], [100_000, 101_000]).0 == [0, 0, 0, 0]
}

test "a price lands between two budgets that are one point apart" {
  wanted = wanting(1, [("ORG-A", 50)])
  (prices, timetables) = search(chemistry(), [wanted, wanted], [102_000, 102_001])
  expect prices == [102_001, 0, 0, 0]
  expect timetables.map(timetable => timetable.size) == [0, 1]
}

test "the luckiest student can't take both of two scarce places" {
  var offered = chemistry()
  offered.sections[3].benches = 1
  wanted = wanting(2, [("ORG-A", 60), ("BIO-A", 50)])
  (_, timetables) = search(offered, [wanted, wanted], [105_000, 100_000])
  expect timetables.map(timetable => offered.codes(timetable)) == [["ORG-A"], ["BIO-A"]]
}

test "prices nearly clear a crowded term" {
  set_time_limit(120s)
  var rng = random.new(each(0..3))
  offered = samples.term_catalog(edit rng, sections: 20, benches: 15)
  wanted = List.filled_by(200, _ => samples.term_wishes(edit rng, offered, listed: 8))
  (prices, timetables) = search(offered, wanted, draw_budgets(200, edit rng))

  counts = count_by_section(timetables, 20)
  expect prices.count(price => price > 0) >= 15
  expect List.filled_by(20, index => excess(counts[index], 15, prices[index]).abs()).sum() <= 4
}

test "prices clear even if everyone wants the same" {
  var rng = random.new(1), offered = chemistry()
  for edit section in offered.sections { section.benches = 20 }
  wanted = wanting(3, [("ORG-A", 90), ("ORG-B", 70), ("PHYS-A", 50), ("BIO-A", 30)])
  (_, timetables) = search(offered, List.filled(60, wanted), draw_budgets(60, edit rng))
  expect count_by_section(timetables, 4) == [20, 20, 20, 20]
}

test "prices clear four courses that are each a tenth short, when everyone ranks them alike" {
  var rng = random.new(1)
  offered = samples.separate_sections(List.filled(4, Benches(270)))
  wanted = List.filled(300, samples.wanting_all(offered, 4, drop: 10))
  budgets = draw_budgets(300, edit rng)

  // Such prices exist.
  menus = wanted.map(each => Menu(offered, [], each))
  expect count_by_section(choices(menus, budgets, [99_000, 1_500, 1_000, 500]), 4)
    == [270, 270, 270, 270]
  expect count_by_section(search(offered, wanted, budgets).1, 4) == [270, 270, 270, 270]
}

// Counts the places that are overbooked, and the benches that have a price but no buyer.
fn misfits(offered: Catalog, prices: [Price], timetables: [Timetable]) -> Int {
  List
    .filled_by(prices.size, index => {
      gap = timetables.count(timetable => timetable.has(index)) - offered.sections[index].benches
      if gap > 0 or prices[index] > 0 { gap.abs() } else { 0 }
    })
    .sum()
}

// Such students all switch at nearly the same prices, which is the hardest case for a search. No
// search is sure to succeed, so the seeds are fixed.
test "prices nearly clear crowds of students who think alike" {
  set_time_limit(5m)
  percents_off = List.filled_by(100, seed => {
    var rng = random.new(seed)
    (offered, wanted) = samples.like_minded_crowd(edit rng)
    (prices, timetables) = search(offered, wanted, draw_budgets(wanted.size, edit rng))
    (100 * misfits(offered, prices, timetables)).ceil_div(offered.benches().sum())
  })

  expect percents_off.filter(percent => percent > 5).is_empty()
  expect percents_off.count(percent => percent <= 2) >= 90
}

// ## What one part of a round may do to another

fn random_part(edit rng: Rng) -> (Catalog, List<Preferences>) {
  match rng.below(3) {
    0 => samples.ring_of_pairs(edit rng)
    1 => Groups { size: rng.between(1, 6), big: rng.below(60), others: rng.below(60) }.round()
    else => {
      offered = samples.separate_sections(List.filled_by(5, _ => Benches(rng.below(5))))
      (offered, List.filled_by(rng.below(12), _ => samples.random_wishes(edit rng, offered)))
    }
  }
}

// Returns the same wishes for a catalog in which this part's sections begin at `first`.
fn moved(wanted: Preferences, part: Catalog, first: Int) -> Preferences {
  Preferences {
    max_sections: wanted.max_sections,
    short_list: wanted.short_list.map(wish => {
      Wish { ..wish, section: moved_code(wish.section, part, first) }
    }),
    pairs: wanted.pairs.map(pair => Pair {
      ..pair,
      first: moved_code(pair.first, part, first),
      second: moved_code(pair.second, part, first),
    }),
  }
}

fn moved_code(code: Str, part: Catalog, first: Int) -> Code {
  "S{first + (part.find_section(code) else panic("it's in the catalog"))}"
}

// The catalog begins with a section that has room for everyone.
test "students who don't compete for any bench make no difference to each other's prices" (
  seed: u32,
) {
  set_time_limit(5m)
  var rng = random.new(seed), benches: List<Benches> = [1_000]
  var parts = List<(Int, Int, List<Preferences>)>()
  for _ in 0..2 {
    (part, wishes) = random_part(edit rng)
    var wanted = wishes.map(each => moved(each, part, benches.size))
    if rng.chance(0.5) {
      for edit each in wanted { each.short_list.push(Wish { section: "S0", score: 1 }) }
    }

    parts.push((benches.size, benches.size + part.sections.size, wanted))
    benches.append(part.sections.map(section => section.benches))
  }

  offered = samples.separate_sections(benches)
  everyone = parts[0].2 + parts[1].2
  budgets = draw_budgets(everyone.size, edit rng)
  together = search(offered, everyone, budgets).0
  for at, (first, end, wanted) in parts {
    alone = search(offered, wanted, budgets[at * parts[0].2.size..][..wanted.size]).0
    expect together[first..end] == alone[first..end]
  }
}

// Here the group does compete with the crowd, through students who list sections of both.
test "prices clear a small group's sections, whatever the size of a crowd that it's linked to" {
  set_time_limit(5m)
  misses = List.filled_by(40, seed => {
    var rng = random.new(seed)
    others = rng.between(100, 600)
    groups = Groups {
      size: rng.between(8, 15),
      benches: rng.between(1, 2),
      big: rng.between(1, others - 1),
      others,
    }

    var (offered, wanted) = groups.round()
    if rng.chance(0.5) {
      wanted.push(wanting(1, [("S{groups.size}", 100), ("S0", 50)]))
    } else {
      for edit each in wanted[..groups.members()] {
        each.short_list.push(Wish { section: "S{groups.size}", score: 1 })
      }
    }

    (prices, timetables) = search(offered, wanted, draw_budgets(wanted.size, edit rng))
    misfits(offered, prices[..groups.size], timetables)
  })

  expect misses.count(places => places == 0) >= 34 and misses.all(places => places <= 4)
}

// Three more students each want two of three one-bench sections, which no prices can fill. They
// also list one of the group's.
test "a few students whose sections can't clear don't spoil a group that they're linked to" {
  set_time_limit(5m)
  var (offered, wanted) = Groups { others: 0 }.round(more: [1, 1, 1])
  for (a, b) in [("S17", "S18"), ("S18", "S19"), ("S19", "S17")] {
    wanted.push(wanting(2, [(a, 0), (b, 0), ("S0", 0)], [(a, b, 100)]))
  }

  misses = List.filled_by(10, seed => {
    var rng = random.new(seed)
    (prices, timetables) = search(offered, wanted, draw_budgets(wanted.size, edit rng))
    misfits(offered, prices[..16], timetables)
  })

  expect misses.count(places => places == 0) >= 9
}
