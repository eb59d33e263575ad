// The whole allocation: budgets, prices, the repair and then spare places.
part proofs/allocation

import random
import ./catalog { Catalog, Completed, Timetable, cost }
import ./market { Budget, Price }
import ./menu { Menu }
import ./moves { Move, is_open_to, is_reached }
import ./preferences { Preferences }
import ./repair
import ./spare_places { Standing, is_best_for, is_content, is_in_turn }

pub data Applicant { completed: Completed, wanted: Preferences }

// One student's sections after each stage: `bought` at the final prices, `kept` after the repair,
// and `timetable` after the spare places.
pub data Placement { budget: Budget, bought: Timetable, kept: Timetable, timetable: Timetable }

// The places that the repair took away.
pub fn Placement.lost(self) -> Timetable {
  claim every index: Int {
    result.has(index) == (@bought.has(index) and not @kept.has(index))
  }

  @bought.difference(@kept)
}

// `demand` is how many students bought the section at this price.
pub data SectionOutcome { price: Price, demand: Int, filled: Int }

// These are in the order of the catalog's sections, and of the applicants.
pub data Allocation { sections: List<SectionOutcome>, placements: List<Placement> }

// The same inputs always give the same allocation. `seed` decides the lottery for budgets.
pub fn allocate(catalog: Catalog, applicants: [Applicant], seed: Int) -> Allocation {
  claim result.placements.size == applicants.size
  claim every index, section in catalog.sections {
    result.placements.count(placement => placement.timetable.has(index)) <= section.benches
  }

  claim every student, applicant in applicants {
    catalog.permits(applicant.completed, result.placements[student].timetable)
  }

  // Nobody is given a section that they didn't list, or more sections than they asked for.
  claim every student, applicant in applicants {
    applicant.wanted.allows(catalog, applicant.completed, result.placements[student].timetable)
  }

  claim records_the_repair(result.placements, catalog.benches())

  claim result.sections.size == catalog.sections.size
  claim every index, outcome in result.sections {
    outcome.demand == result.placements.count(placement => placement.bought.has(index))
      and outcome.filled == result.placements.count(placement => placement.timetable.has(index))
  }

  spec shown_prices = result.sections.map(outcome => Int(outcome.price))
  claim every student, placement in result.placements {
    applicants[student].has_bought_best(catalog, placement, shown_prices)
  }

  // Nobody buys a section that has no benches, so nobody gets priority by losing one.
  claim every index, section in catalog.sections {
    if section.benches == 0 {
      result.sections[index].price == 105_001
        and every placement in result.placements { not placement.bought.has(index) }
    }
  }

  // In the end, no empty bench would improve anyone's timetable.
  spec finals = result.placements.map(placement => placement.timetable)
  claim every student in 0..applicants.size {
    has_no_use_for_spares(student, catalog, applicants, finals)
  }

  // On the way there, someone who lost no place moves only when those who did have nothing to gain.
  spec kept = result.placements.map(placement => placement.kept)
  claim is_reached(
    kept,
    finals,
    move => respects_priority(move, catalog, applicants, result.placements),
  )

  var rng = random.new(seed)
  menus = applicants.map(applicant => Menu(catalog, applicant.completed, applicant.wanted))
  benches = catalog.benches()
  budgets = market.draw_budgets(applicants.size, edit rng)

  prices = market.find_prices(menus, budgets, benches)
  placements = place(menus, budgets, benches, prices)
  proof offers_suit_applicants(catalog, applicants, menus, placements)
  proof each_place_was_affordable(placements, prices)

  demand = market.count_by_section(placements.map(placement => placement.bought), benches.size)
  filled = market.count_by_section(placements.map(placement => placement.timetable), benches.size)
  sections = List.filled_by(benches.size, index => {
    SectionOutcome { price: prices[index], demand: demand[index], filled: filled[index] }
  })

  Allocation { sections, placements }
}

// The student could afford what they bought, and couldn't afford anything that they value more.
spec fn Applicant.has_bought_best(
  self,
  catalog: Catalog,
  placement: Placement,
  prices: [Int],
) -> Bool {
  @wanted.allows(catalog, @completed, placement.bought)
    and cost(placement.bought, prices) <= placement.budget
    and every other: Timetable {
      if @would_rather_have(catalog, other, placement.bought) {
        cost(other, prices) > placement.budget
      }
    }
}

spec fn Applicant.would_rather_have(
  self,
  catalog: Catalog,
  other: Timetable,
  held: Timetable,
) -> Bool {
  @wanted.allows(catalog, @completed, other)
    and @wanted.value(catalog, other) > @wanted.value(catalog, held)
}

// The student may have `choice`, and can't beat it with their own places and the empty benches.
spec fn cannot_beat(
  student: Int,
  choice: Timetable,
  catalog: Catalog,
  applicants: [Applicant],
  timetables: [Timetable],
) -> Bool {
  opaque
  applicants.get(student) is some(applicant)
    and applicant.wanted.allows(catalog, applicant.completed, choice)
    and every other: Timetable {
      if applicant.would_rather_have(catalog, other, choice) {
        not is_open_to(student, other, timetables, catalog.benches())
      }
    }
}

spec fn has_no_use_for_spares(
  student: Int,
  catalog: Catalog,
  applicants: [Applicant],
  timetables: [Timetable],
) -> Bool {
  timetables.get(student) is some(held)
    and cannot_beat(student, held, catalog, applicants, timetables)
}

// The student takes the best that's open to them. Unless they lost a place, nobody who did has
// anything to gain at that moment.
spec fn respects_priority(
  move: Move,
  catalog: Catalog,
  applicants: [Applicant],
  placements: [Placement],
) -> Bool {
  losers_are_content = every student in 0..placements.size {
    if has_lost(student, placements) {
      has_no_use_for_spares(student, catalog, applicants, move.before)
    }
  }

  is_open_to(move.student, move.timetable, move.before, catalog.benches())
    and cannot_beat(move.student, move.timetable, catalog, applicants, move.before)
    and (has_lost(move.student, placements) or losers_are_content)
}

spec fn has_lost(student: Int, placements: [Placement]) -> Bool {
  placements.get(student) is some(placement)
    and is_missing_a_place(placement.bought, placement.kept)
}

// What the placements call lost is just what each section was overbooked by.
spec fn records_the_repair(placements: [Placement], benches: [Size]) -> Bool {
  repair.removes_just_the_overbooking(
    placements.map(placement => placement.bought),
    placements.map(placement => placement.kept),
    benches,
  )
}

// The claims hold at any prices, so the search for them is free to change.
fn place(menus: [Menu], budgets: [Budget], benches: [Size], prices: [Price]) -> List<Placement> {
  claim result.size == menus.size
  claim every student, menu in menus { menu.offers(result[student].timetable) }
  claim every index, limit in benches {
    result.count(placement => placement.timetable.has(index)) <= limit
  }

  claim every student, placement in result {
    menus[student].is_best_buy(placement.bought, prices, placement.budget)
  }

  claim records_the_repair(result, benches)
  claim were_offered_fairly(result, menus, benches)

  // The placements record what went into the repair, and what came out.
  spec chosen = market.choices(menus, budgets, prices)
  spec repaired = repair.remove_overbooking(chosen, budgets, benches)
  claim every student, placement in result {
    identical(placement.bought, chosen[student]) and identical(placement.kept, repaired[student])
  }

  bought = market.choices(menus, budgets, prices)
  kept = repair.remove_overbooking(bought, budgets, benches)
  prove every student, menu in menus { menu.offers(kept[student]) }
  order = offer_order(menus, budgets, benches, bought, kept)
  timetables = spare_places.offer(menus, kept, benches, order)
  placements = List.filled_by(menus.size, i => {
    Placement { budget: budgets[i], bought: bought[i], kept: kept[i], timetable: timetables[i] }
  })

  proof queue_gives_priority(placements, menus, benches, order)
  placements
}

spec fn is_missing_a_place(bought: Timetable, kept: Timetable) -> Bool {
  any index in bought { not kept.has(index) }
}

fn offer_order(
  menus: [Menu],
  budgets: [Budget],
  benches: [Size],
  bought: [Timetable],
  kept: [Timetable],
) -> List<Int> {
  require bought.size == menus.size, kept.size == menus.size

  claim every student in result { 0 <= student < menus.size }

  // Everyone has a turn, and nobody who lost a place waits behind someone who didn't.
  claim every student in 0..menus.size { result.has(student) }
  claim every later, behind in result {
    every ahead in result[..later] {
      if is_missing_a_place(bought[behind], kept[behind]) {
        is_missing_a_place(bought[ahead], kept[ahead])
      }
    }
  }

  spare_places.queue(List.filled_by(menus.size, student => Standing {
    has_lost_place: not kept[student].has_all(bought[student]),
    share: spare_places.share_of_ideal(menus[student], kept[student], benches),
    budget: budgets[student],
  }))
}
