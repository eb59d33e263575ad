import ./catalog { Benches }
import ./plain
import ./samples { chemistry, wanting }

test "a round with no students, or no sections, is allocated" {
  expect allocate(chemistry(), [], 1).sections.all(outcome => outcome.price == 0)
  applicant = Applicant { completed: [], wanted: wanting(1, [("ORG-A", 1)]) }
  placements = allocate(Catalog { courses: [], sections: [] }, [applicant], 1).placements
  expect placements[0].timetable.is_empty()
}

test "the lottery doesn't favor a position in the list, and a seed repeats" {
  applicant = Applicant { completed: ["GEN"], wanted: wanting(1, [("ORG-A", 50)]) }
  outcomes = List.filled_by(100, seed => allocate(chemistry(), [applicant, applicant], seed))
  expect 35 <= outcomes.count(outcome => outcome.placements[0].timetable.has(0)) <= 65
  expect allocate(chemistry(), [applicant, applicant], 7) == outcomes[7]
}

fn plainly_repaired(
  offered: Catalog,
  applicants: [Applicant],
  placements: [Placement],
) -> List<plain.Student> {
  plain.repaired(offered, List.filled_by(applicants.size, i => plain.Student {
    completed: applicants[i].completed,
    wanted: applicants[i].wanted,
    budget: placements[i].budget,
    held: placements[i].bought,
  }))
}

// Checks an allocation against the spec's words.
fn expect_fair(offered: Catalog, applicants: [Applicant], prices: [Int], placements: [Placement]) {
  repaired = plainly_repaired(offered, applicants, placements)
  expect placements.map(each => each.kept) == repaired.map(student => student.held)
  expect placements.map(each => each.timetable) == plain.after_offers(offered, repaired)

  filled = List.filled_by(prices.size, index => placements.count(each => each.timetable.has(index)))
  for index, section in offered.sections {
    overbooking = max(placements.count(each => each.bought.has(index)) - section.benches, 0)
    expect filled[index] <= section.benches
    expect placements.count(each => each.lost().has(index)) == overbooking
  }

  for student, Applicant { completed, wanted } in applicants {
    Placement { budget, bought, kept, timetable } = placements[student]
    possible = plain.timetables(offered, completed, wanted)
    expect possible.has(bought) and possible.has(timetable)
    expect plain.cost(bought, prices) <= budget
    expect plain.score(offered, wanted, timetable) >= plain.score(offered, wanted, kept)
    for other in possible {
      score = plain.score(offered, wanted, other)
      if score > plain.score(offered, wanted, bought) { expect plain.cost(other, prices) > budget }

      // No bench stands empty that would make a better timetable.
      if score > plain.score(offered, wanted, timetable) {
        expect other.any(i => not timetable.has(i) and filled[i] == offered.sections[i].benches)
      }

      // Nobody holds a bench that they'd do as well without.
      if other != timetable and timetable.has_all(other) {
        expect score < plain.score(offered, wanted, timetable)
      }
    }
  }
}

fn random_applicants(edit rng: random.Rng, offered: Catalog) -> List<Applicant> {
  List.filled_by(rng.between(1, 8), _ => Applicant {
    completed: samples.random_transcript(edit rng),
    wanted: samples.random_wishes(edit rng, offered),
  })
}

fn checked_allocation(offered: Catalog, applicants: [Applicant], seed: Int) -> List<Placement> {
  Allocation { sections, placements } = allocate(offered, applicants, seed)
  expect_fair(offered, applicants, sections.map(outcome => Int(outcome.price)), placements)
  for index, outcome in sections {
    expect outcome.demand == placements.count(each => each.bought.has(index))
    expect outcome.filled == placements.count(each => each.timetable.has(index))
  }

  placements
}

test "every allocation keeps the rules" (seed: u32) {
  set_time_limit(120s)
  var rng = random.new(seed)
  offered = samples.random_catalog(edit rng)
  _ = checked_allocation(offered, random_applicants(edit rng, offered), seed)
}

fn checked_round_of_pairs(seed: Int) -> List<Placement> {
  var rng = random.new(seed)
  (offered, wanted) = samples.ring_of_pairs(edit rng)
  checked_allocation(offered, wanted.map(each => Applicant { completed: [], wanted: each }), seed)
}

test "the rules hold when students want pairs that are worth little apart" (seed: u32) {
  set_time_limit(120s)
  _ = checked_round_of_pairs(seed)
}

// If a better search makes this fail, draw harder rounds.
test "the rounds of pairs do reach the repair and the spare places" {
  set_time_limit(120s)
  placements = List.filled_by(60, seed => seed).flat_map(checked_round_of_pairs)
  expect placements.count(each => not each.lost().is_empty()) >= 20
  expect placements.count(each => not each.kept.has_all(each.timetable)) >= 10
}

// The search seldom leaves anything to repair, so this makes up prices. It returns the students as
// the repair left them.
fn checked_round_at_bad_prices(seed: Int) -> (Catalog, List<plain.Student>) {
  var rng = random.new(seed)
  offered = samples.random_catalog(edit rng)
  applicants = random_applicants(edit rng, offered)
  menus = applicants.map(applicant => Menu(offered, applicant.completed, applicant.wanted))
  benches = offered.sections.map(section => Size(section.benches))
  prices = benches.map(_ => Price(35_000 * rng.below(4)))

  placements = place(menus, market.draw_budgets(menus.size, edit rng), benches, prices)
  expect_fair(offered, applicants, prices, placements)
  (offered, plainly_repaired(offered, applicants, placements))
}

test "the rules hold however bad the prices are" (seed: u32) {
  set_time_limit(120s)
  _ = checked_round_at_bad_prices(seed)
}

test "at bad prices, having lost a place does decide who gets a spare one" {
  set_time_limit(120s)
  decided = List.filled_by(1_000, seed => seed).count(seed => {
    (offered, students) = checked_round_at_bad_prices(seed)
    without_priority = students.map(student => plain.Student { ..student, losses: 0 })
    plain.after_offers(offered, students) != plain.after_offers(offered, without_priority)
  })

  expect decided >= 15
}

test "a student who lost a place gets a spare one ahead of someone who has less" {
  priced_out = wanting(1, [("ORG-B", 50)])
  greedy = wanting(3, [("PHYS-A", 50), ("BIO-A", 90), ("ORG-B", 1)])
  rival = wanting(1, [("PHYS-A", 50)])
  menus = [priced_out, greedy, rival].map(wanted => Menu(chemistry(), ["GEN"], wanted))

  // PHYS-A is overbooked, and nobody can afford ORG-B.
  placements = place(menus, [100_000, 102_000, 101_000], [1, 1, 1, 1], [0, 105_001, 0, 0])
  expect placements.map(each => chemistry().codes(each.lost())) == [[], ["PHYS-A"], []]
  expect placements.map(each => chemistry().codes(each.timetable))
    == [[], ["ORG-B", "BIO-A"], ["PHYS-A"]]
}

test "half of a pair that's useless alone is given back" {
  (offered, wanted) = samples.no_clearing_prices()
  applicants = wanted.map(each => Applicant { completed: [], wanted: each })
  placements = allocate(offered, applicants, each(0..4)).placements
  expect placements.count(placement => placement.lost().size == 1) == 1
  expect placements.map(placement => placement.timetable.size).sorted() == [0, 0, 2]
}

test "twelve students who want the same share sixteen benches evenly" {
  offered = samples.separate_sections(List.filled(16, Benches(1)))
  applicant = Applicant { completed: [], wanted: samples.wanting_all(offered, 4, drop: 0) }
  placements = allocate(offered, List.filled(12, applicant), 1).placements
  expect placements.map(placement => placement.timetable.size).sorted()
    == [1, 1, 1, 1, 1, 1, 1, 1, 2, 2, 2, 2]
}

// Everyone buys S0, nobody can afford the one bench of S1, and S2 has no benches.
test "a section with no benches doesn't move a student up the queue" {
  offered = samples.separate_sections([2, 1, 0])
  ann = each(
    wanting(3, [("S0", 60), ("S1", 20), ("S2", 100)]),
    wanting(3, [("S0", 60), ("S1", 20), ("S2", 0)], [("S0", "S2", 200)]),
  )
  bob = wanting(3, [("S0", 50), ("S1", 50)])
  budgets: List<Budget> = each([100_000, 105_000], [105_000, 100_000])
  menus = [ann, bob].map(wanted => Menu(offered, [], wanted))
  placements = place(menus, budgets, offered.benches(), [0, 105_001, 105_001])
  expect placements.all(each => each.lost().is_empty() and offered.codes(each.kept) == ["S0"])
  expect placements.map(each => offered.codes(each.timetable)) == [["S0"], ["S0", "S1"]]
}

// Gives each section with no benches a new score, and each of its pairs a new adjustment.
fn rescored(edit rng: random.Rng, offered: Catalog, take wanted: Preferences) -> Preferences {
  benchless = offered.sections.filter(each => each.benches == 0).map(each => each.code)
  var Preferences { max_sections, short_list, pairs } = take wanted
  for edit wish in short_list {
    if benchless.has(wish.section) { wish.score = rng.between(0, 100) }
  }

  for edit pair in pairs {
    if benchless.has(pair.first) or benchless.has(pair.second) {
      pair.adjustment = rng.between(-200, 200)
    }
  }

  Preferences { max_sections, short_list, pairs }
}

test "scores for a section that has no benches, and that nobody can afford, change nobody's places" {
  set_time_limit(120s)
  changed = List.filled_by(1_000, seed => seed).filter(seed => {
    var rng = random.new(seed)
    offered = samples.random_catalog(edit rng)
    applicants = random_applicants(edit rng, offered)
    (benches, budgets) = (offered.benches(), market.draw_budgets(applicants.size, edit rng))
    prices = benches.map(limit => Price(if limit == 0 { 105_001 } else { 35_000 * rng.below(4) }))
    honest = applicants.map(each => Menu(offered, each.completed, each.wanted))
    sly = applicants.map(
      each => Menu(offered, each.completed, rescored(edit rng, offered, each.wanted))
    )
    place(honest, budgets, benches, prices) != place(sly, budgets, benches, prices)
  })

  expect changed == []
}
