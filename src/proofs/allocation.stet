// Lemmas that carry the claims about offers from the queue to the placements, and then from the
// menus to the students' own preferences. The last one is about prices.
part of allocation

// This is what `allocate` claims of the offers, in terms of menus.
spec fn were_offered_fairly(placements: [Placement], menus: [Menu], benches: [Size]) -> Bool {
  opaque
  kept = placements.map(placement => placement.kept)
  finals = placements.map(placement => placement.timetable)
  is_reached(kept, finals, move => waits_for_losers(move, placements, menus, benches))
    and every student in 0..menus.size { is_content(student, menus, finals, benches) }
}

spec fn waits_for_losers(
  move: Move,
  placements: [Placement],
  menus: [Menu],
  benches: [Size],
) -> Bool {
  losers_are_content = every student in 0..placements.size {
    if has_lost(student, placements) { is_content(student, menus, move.before, benches) }
  }

  is_open_to(move.student, move.timetable, move.before, benches)
    and is_best_for(move.student, move.timetable, menus, move.before, benches)
    and (has_lost(move.student, placements) or losers_are_content)
}

proof fn queue_gives_priority(
  placements: [Placement],
  menus: [Menu],
  benches: [Size],
  order: [Int],
) {
  spec kept = placements.map(placement => placement.kept)
  spec finals = placements.map(placement => placement.timetable)

  require placements.size == menus.size, every student in 0..menus.size { order.has(student) }
  require every later, behind in order {
    every ahead in order[..later] {
      if has_lost(behind, placements) { has_lost(ahead, placements) }
    }
  }

  require is_reached(kept, finals, move => is_in_turn(move, menus, benches, order))
  require every student in order { is_content(student, menus, finals, benches) }

  claim were_offered_fairly(placements, menus, benches)
}

proof fn offers_suit_applicants(
  catalog: Catalog,
  applicants: [Applicant],
  menus: [Menu],
  placements: [Placement],
) {
  spec kept = placements.map(placement => placement.kept)
  spec finals = placements.map(placement => placement.timetable)

  require are_menus_of(menus, catalog, applicants)
  require were_offered_fairly(placements, menus, catalog.benches())

  claim every student in 0..applicants.size {
    has_no_use_for_spares(student, catalog, applicants, finals)
  }

  claim is_reached(kept, finals, move => respects_priority(move, catalog, applicants, placements))

  prove every move: Move {
    if waits_for_losers(move, placements, menus, catalog.benches()) {
      respects_priority(move, catalog, applicants, placements)
    }
  } by {
    menus_agree_on_the_best(catalog, applicants, menus, move.before)
  }
}

spec fn are_menus_of(menus: [Menu], catalog: Catalog, applicants: [Applicant]) -> Bool {
  menus.size == applicants.size and every student, applicant in applicants {
    menus[student].suits(catalog, applicant.completed, applicant.wanted)
  }
}

proof fn menus_agree_on_the_best(
  catalog: Catalog,
  applicants: [Applicant],
  menus: [Menu],
  timetables: [Timetable],
) {
  require are_menus_of(menus, catalog, applicants)
  claim every student: Int {
    every choice: Timetable {
      if is_best_for(student, choice, menus, timetables, catalog.benches()) {
        cannot_beat(student, choice, catalog, applicants, timetables)
      }
    }
  }

  claim every student: Int {
    if is_content(student, menus, timetables, catalog.benches()) {
      has_no_use_for_spares(student, catalog, applicants, timetables)
    }
  }
}

proof fn each_place_was_affordable(placements: [Placement], prices: [Int]) {
  require every price in prices { price >= 0 }
  require every placement in placements { cost(placement.bought, prices) <= placement.budget }
  claim every placement in placements {
    every index, price in prices {
      if placement.bought.has(index) { price <= placement.budget }
    }
  }
}
