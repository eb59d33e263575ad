import random
import ./catalog { Benches, Catalog }
import ./preferences { Preferences }
import ./samples { chemistry, wanting }

test "budgets all differ, and the lottery decides who gets which" {
  var rng = random.new(1)
  students = each(0, 1, 2, 5_000)
  budgets = draw_budgets(students, edit rng)
  expect Set.of(budgets).size == students
  if students > 2 { expect budgets != draw_budgets(students, edit rng) }
}

fn search(
  offered: Catalog,
  wanted: [Preferences],
  budgets: [Budget],
) -> (List<Price>, List<Timetable>) {
  menus = wanted.map(each => Menu(offered, ["GEN"], each))
  prices = find_prices(menus, budgets, offered.sections.map(section => Size(section.benches)))
  (prices, choices(menus, budgets, prices))
}

test "sections with room for everyone are free" {
  wanted = wanting(2, [("PHYS-A", 50), ("BIO-A", 50)])
  expect search(chemistry(), [wanted, wanted], [100_000, 101_000]).0 == [0, 0, 0, 0]
}

test "a price lands between two budgets that are one point apart" {
  wanted = wanting(1, [("ORG-A", 50)])
  (prices, timetables) = search(chemistry(), [wanted, wanted], [102_000, 102_001])
  expect prices == [102_001, 0, 0, 0]
  expect timetables.map(timetable => timetable.size) == [0, 1]
}

test "the luckiest student can't take both of two scarce places" {
  var offered = chemistry()
  offered.sections[3].benches = 1
  wanted = wanting(2, [("ORG-A", 60), ("BIO-A", 50)])
  (_, timetables) = search(offered, [wanted, wanted], [105_000, 100_000])
  expect timetables.map(timetable => offered.codes(timetable)) == [["ORG-A"], ["BIO-A"]]
}

test "prices nearly clear a crowded term" {
  set_time_limit(120s)
  var rng = random.new(each(0..3))
  offered = samples.term_catalog(edit rng, sections: 20, benches: 15)
  wanted = List.filled_by(200, _ => samples.term_wishes(edit rng, offered, listed: 8))
  (prices, timetables) = search(offered, wanted, draw_budgets(200, edit rng))

  counts = demand(timetables, 20)
  expect prices.count(price => price > 0) >= 15
  expect List.filled_by(20, index => excess(counts[index], 15, prices[index]).abs()).sum() <= 4
}

test "prices clear even if everyone wants the same" {
  var rng = random.new(1), offered = chemistry()
  for edit section in offered.sections { section.benches = 20 }
  wanted = wanting(3, [("ORG-A", 90), ("ORG-B", 70), ("PHYS-A", 50), ("BIO-A", 30)])
  (_, timetables) = search(offered, List.filled(60, wanted), draw_budgets(60, edit rng))
  expect demand(timetables, 4) == [20, 20, 20, 20]
}

test "prices clear four courses that are each a tenth short, when everyone ranks them alike" {
  var rng = random.new(1)
  offered = samples.separate_sections(List.filled(4, Benches(270)))
  wanted = List.filled(300, samples.wanting_all(offered, 4, drop: 10))
  budgets = draw_budgets(300, edit rng)

  // Such prices exist.
  menus = wanted.map(each => Menu(offered, [], each))
  expect demand(choices(menus, budgets, [99_000, 1_500, 1_000, 500]), 4) == [270, 270, 270, 270]
  expect demand(search(offered, wanted, budgets).1, 4) == [270, 270, 270, 270]
}

// Counts the places that are overbooked, and the benches that have a price but no buyer.
fn misfits(offered: Catalog, prices: [Price], timetables: [Timetable]) -> Int {
  List
    .filled_by(prices.size, index => {
      gap = timetables.count(timetable => timetable.has(index)) - offered.sections[index].benches
      if gap > 0 or prices[index] > 0 { gap.abs() } else { 0 }
    })
    .sum()
}

// Such students all switch at nearly the same prices, which is the hardest case for a search. No
// search is sure to succeed, so the seeds are fixed.
test "prices nearly clear crowds of students who think alike" {
  set_time_limit(5m)
  percents_off = List.filled_by(100, seed => {
    var rng = random.new(seed)
    (offered, wanted) = samples.like_minded_crowd(edit rng)
    (prices, timetables) = search(offered, wanted, draw_budgets(wanted.size, edit rng))
    (100 * misfits(offered, prices, timetables)).ceil_div(offered.benches().sum())
  })

  expect percents_off.filter(percent => percent > 5).is_empty()
  expect percents_off.count(percent => percent <= 2) >= 90
}
