import random
import ./samples { chemistry, wanting }

test "those who lost a place come first, then the worst off, then the smallest budget" {
  standings = [
    Standing { has_lost_place: false, share: 0.5, budget: 100_001 },
    Standing { has_lost_place: false, share: 0.0, budget: 105_000 },
    Standing { has_lost_place: true, share: 0.9, budget: 100_002 },
    Standing { has_lost_place: false, share: 0.5, budget: 100_000 },
    Standing { has_lost_place: true, share: 0.8, budget: 100_003 },
  ]
  expect queue(standings) == [4, 2, 1, 3, 0]
}

test "a share doesn't depend on the scale of a student's scores" {
  scale = each(1, 20)
  menu = Menu(chemistry(), ["GEN"], wanting(1, [("ORG-A", 4 * scale), ("BIO-A", scale)]))
  expect share_of_ideal(menu, Set.of([3]), chemistry().benches()) == 0.25
  expect share_of_ideal(Menu(chemistry(), [], wanting(1, [])), Timetable(), chemistry().benches())
    == 1.0
}

test "the ideal leaves out sections with no benches, and their pairs" {
  offered = samples.separate_sections([2, 1, 0])
  wanted = each(
    wanting(3, [("S0", 60), ("S1", 20), ("S2", 100)]),
    wanting(3, [("S0", 60), ("S1", 20), ("S2", 0)], [("S0", "S2", 200)]),
    wanting(2, [("S0", 60), ("S1", 20), ("S2", 100)]),
  )
  expect share_of_ideal(Menu(offered, [], wanted), Set.of([0]), offered.benches()) == 0.75
}

test "a student who only wants a section with no benches has a share of 1" {
  offered = samples.separate_sections([1, 0])
  menu = Menu(offered, [], wanting(2, [("S0", 0), ("S1", 100)], [("S0", "S1", 50)]))
  expect share_of_ideal(menu, Timetable(), offered.benches()) == 1.0
}

// Each section has one bench, and students are offered places in the order that they're listed.
fn after_offers(students: [(Preferences, List<Int>)]) -> List<List<Code>> {
  menus = students.map(((wanted, _)) => Menu(chemistry(), ["GEN"], wanted))
  kept = students.map(((_, held)) => Set.of(held))
  order = List.filled_by(students.size, student => student)
  offer(menus, kept, [1, 1, 1, 1], order).map(timetable => chemistry().codes(timetable))
}

test "a spare place goes to the first student who wants it and can attend" {
  has_clash = (wanting(2, [("ORG-A", 90), ("PHYS-A", 80)]), List.filled(1, 0))
  mild = (wanting(1, [("PHYS-A", 1)]), List<Int>())
  keen = (wanting(1, [("PHYS-A", 100)]), List<Int>())
  expect after_offers([has_clash, mild, keen]) == [["ORG-A"], ["PHYS-A"], []]
}

test "a bench that's given up goes back to the front of the queue" {
  waiting = (wanting(1, [("ORG-A", 50)]), List<Int>())
  trading_up = (wanting(1, [("ORG-A", 10), ("ORG-B", 20)]), List.filled(1, 0))
  expect after_offers([waiting, trading_up, waiting]) == [["ORG-A"], ["ORG-B"], []]
}

// Priority is first refusal.
test "a bench isn't held for someone who could only use it with another that's still taken" {
  needs_both = (wanting(2, [("ORG-A", 0), ("BIO-A", 0)], [("ORG-A", "BIO-A", 50)]), List<Int>())
  behind = (wanting(1, [("BIO-A", 50)]), List<Int>())
  trading_up = (wanting(1, [("ORG-A", 10), ("ORG-B", 20)]), List.filled(1, 0))
  expect after_offers([needs_both, behind, trading_up]) == [[], ["BIO-A"], ["ORG-B"]]
  expect after_offers([needs_both, trading_up, behind]) == [["ORG-A", "BIO-A"], ["ORG-B"], []]
}

test "every offer goes to the first in the queue who can gain from it" (seed: u32) {
  var rng = random.new(seed)
  offered = samples.random_catalog(edit rng)
  benches = offered.sections.map(section => Size(section.benches))
  menus =
    List.filled_by(6, _ => Menu(offered, ["GEN", "C0"], samples.random_wishes(edit rng, offered)))
  var order = List.filled_by(6, student => student)
  rng.shuffle(edit order)

  // Start from arbitrary places that fit, so that there's a lot to trade.
  var kept = List<Timetable>()
  for menu in menus {
    is_free = List.filled_by(benches.size, index => {
      rng.chance(0.4) and kept.count(other => other.has(index)) < benches[index]
    })

    kept.push(menu.best_among(index => is_free[index]))
  }

  // The plain way is to ask everyone again, from the front, after every change.
  var expected = copy kept
  loop {
    bests = List.filled_by(6, student => menus[student].best_among(index => {
      expected[student].has(index) or expected.count(other => other.has(index)) < benches[index]
    }))

    first = order.first_where(i => bests[i] != expected[i]) else break
    expected[first] = bests[first]
  }

  expect offer(menus, kept, benches, order) == expected
}
