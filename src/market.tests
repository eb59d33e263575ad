import random
import ./catalog { Catalog }
import ./preferences { Preferences }
import ./samples { chemistry, wanting }

test "budgets all differ, and the lottery decides who gets which" {
  var rng = random.new(1)
  students = each(0, 1, 2, 5_000)
  budgets = draw_budgets(students, edit rng)
  expect Set.of(budgets).size == students
  if students > 2 { expect budgets != draw_budgets(students, edit rng) }
}

// Returns the prices that are found, and what each student buys at them.
pub fn search(
  offered: Catalog,
  wanted: [Preferences],
  budgets: [Budget],
) -> (List<Price>, List<Timetable>) {
  menus = wanted.map(each => Menu(offered, ["GEN"], each))
  prices = find_prices(menus, budgets, offered.sections.map(section => Size(section.benches)))
  (prices, choices(menus, budgets, prices))
}

test "sections with room for everyone are free" {
  wanted = wanting(2, [("PHYS-A", 50), ("BIO-A", 50)])
  expect search(chemistry(), [wanted, wanted], [100_000, 101_000]).0 == [0, 0, 0, 0]
}

test "a price lands between two budgets that are one point apart" {
  wanted = wanting(1, [("ORG-A", 50)])
  (prices, timetables) = search(chemistry(), [wanted, wanted], [102_000, 102_001])
  expect prices == [102_001, 0, 0, 0]
  expect timetables.map(timetable => timetable.size) == [0, 1]
}

test "the luckiest student can't take both of two scarce places" {
  var offered = chemistry()
  offered.sections[3].benches = 1
  wanted = wanting(2, [("ORG-A", 60), ("BIO-A", 50)])
  (_, timetables) = search(offered, [wanted, wanted], [105_000, 100_000])
  expect timetables.map(timetable => offered.codes(timetable)) == [["ORG-A"], ["BIO-A"]]
}
