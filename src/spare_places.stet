// Offers the benches that are still empty, at no charge, to those who fared worst.
part proofs/spare_places

import ./catalog { Catalog, Code, Timetable }
import ./market { Budget, count_by_section, holders }
import ./menu { Menu }
import ./moves { Move, is_open_to, is_reached, leads }
import ./preferences { Preferences }

// How one student has fared after the repair. `share` is how much they got of the score of their
// ideal timetable.
pub data Standing { has_lost_place: Bool, share: F64, budget: Budget }

pub fn share_of_ideal(menu: Menu, timetable: Timetable, benches: [Size]) -> F64 {
  ideal = ideal_score(menu, benches)
  if ideal == 0 { 1.0 } else { F64(menu.score(timetable)) / F64(ideal) }
}

// This leaves out sections with no benches, which a student could score highly at no risk.
fn ideal_score(menu: Menu, benches: [Size]) -> Int {
  claim any ideal: Timetable {
    menu.offers(ideal)
      and menu.value(ideal) == result
      and every index in ideal { benches.get(index) != 0 }
  }

  claim every other: Timetable {
    if menu.offers(other) and has_benches(other, benches) { menu.value(other) <= result }
  }

  menu.score(menu.best_among(index => benches[index] > 0))
}

spec fn has_benches(timetable: Timetable, benches: [Size]) -> Bool {
  every index in timetable { 0 <= index < benches.size and benches[index] > 0 }
}

// `held` stands for what the repair left the student, which never has a section with no benches.
pub proof fn benchless_sections_change_no_share(
  catalog: Catalog,
  completed: [Code],
  wanted: Preferences,
  menu: Menu,
  rescored: Preferences,
  rescored_menu: Menu,
  held: Timetable,
) {
  spec benches = catalog.benches()

  require menu.suits(catalog, completed, wanted)
  require rescored_menu.suits(catalog, completed, rescored)
  require wanted.agrees_where_there_are_benches(rescored, catalog)
  require menu.offers(held) and has_benches(held, benches)

  claim if share_of_ideal(menu, held, benches) returns share
      and share_of_ideal(rescored_menu, held, benches) returns other {
    identical(share, other)
  }

  prove every timetable: Timetable {
    if has_benches(timetable, benches) {
      menu.offers(timetable) == rescored_menu.offers(timetable)
        and if menu.offers(timetable) { menu.value(timetable) == rescored_menu.value(timetable) }
    }
  } by {
    agree_on_timetable(catalog, completed, wanted, rescored, timetable)
  }
}

// Returns the students in the order that they're offered places. Those who lost one in the repair
// come first. Within each group, the smallest share comes first, and then the smallest budget.
pub fn queue(standings: [Standing]) -> List<Int> {
  claim every student in result { 0 <= student < standings.size }
  claim every student in 0..standings.size { result.has(student) }
  claim every later in 0..result.size {
    every earlier in 0..later {
      if standings[result[later]].has_lost_place { standings[result[earlier]].has_lost_place }
    }
  }

  claim every later, behind in result {
    every ahead in result[..later] {
      if standings[ahead].has_lost_place == standings[behind].has_lost_place {
        not (standings[behind].share < standings[ahead].share)
      }
    }
  }

  students = List.filled_by(standings.size, student => student)
  worst_first = students.sorted_by(student => (standings[student].share, standings[student].budget))
  worst_first.filter(student => standings[student].has_lost_place)
    + worst_first.filter(student => not standings[student].has_lost_place)
}

pub spec fn fits(timetables: [Timetable], benches: [Size]) -> Bool {
  every index, limit in benches { holders(timetables, index) <= limit }
}

// Each student has what they had, or something from their menu that scores at least as well.
pub spec fn only_improves(menus: [Menu], before: [Timetable], after: [Timetable]) -> Bool {
  before.size == menus.size and after.size == menus.size and every student, menu in menus {
    identical(after[student], before[student])
      or (menu.offers(after[student]) and menu.value(after[student]) >= menu.value(before[student]))
  }
}

// Nothing that's open to the student is worth more to them than `choice`.
pub spec fn is_best_for(
  student: Int,
  choice: Timetable,
  menus: [Menu],
  timetables: [Timetable],
  benches: [Size],
) -> Bool {
  0 <= student < menus.size and menus[student].offers(choice) and every other: Timetable {
    if menus[student].offers(other) and is_open_to(student, other, timetables, benches) {
      menus[student].value(other) <= menus[student].value(choice)
    }
  }
}

pub spec fn is_content(
  student: Int,
  menus: [Menu],
  timetables: [Timetable],
  benches: [Size],
) -> Bool {
  opaque
  0 <= student < timetables.size
    and is_best_for(student, timetables[student], menus, timetables, benches)
}

// The student takes the best that's open to them, and nobody ahead of them had anything to gain.
pub spec fn is_in_turn(move: Move, menus: [Menu], benches: [Size], order: [Int]) -> Bool {
  opaque
  is_open_to(move.student, move.timetable, move.before, benches)
    and is_best_for(move.student, move.timetable, menus, move.before, benches)
    and any turn, student in order {
      student == move.student
        and every ahead in order[..turn] { is_content(ahead, menus, move.before, benches) }
    }
}

// `taken` is how many of the timetables have each section.
fn best_for(
  student: Int,
  menus: [Menu],
  timetables: [Timetable],
  benches: [Size],
  taken: [Int],
) -> Timetable {
  proved require taken.size == benches.size
  proved require every index, count in taken { count == holders(timetables, index) }
  claim is_open_to(student, result, timetables, benches)
  claim is_best_for(student, result, menus, timetables, benches)

  held = timetables[student]
  menus[student].best_among(
    index => held.has(index) or (0 <= index < benches.size and taken[index] < benches[index])
  )
}

// Gives each student in turn their best timetable from their own places and the empty benches,
// until nobody can do better. That comes to an end, since every change moves a student up their
// menu.
pub fn offer(menus: [Menu], kept: [Timetable], benches: [Size], order: [Int]) -> List<Timetable> {
  require kept.size == menus.size
  proved require fits(kept, benches)
  proved require every student, menu in menus { menu.offers(kept[student]) }
  claim terminates
  claim fits(result, benches)
  claim only_improves(menus, kept, result)
  claim is_reached(kept, result, move => is_in_turn(move, menus, benches, order))
  claim every student in order { is_content(student, menus, result, benches) }

  spec var made: List<Move> = []
  var timetables = copy kept, taken = count_by_section(kept, benches.size), turn = 0
  while turn < order.size {
    invariant fits(timetables, benches) and only_improves(menus, kept, timetables)

    // Each pass either moves a student up their menu or goes on to the next in the queue.
    decreases (total_shortfall(menus, timetables), order.size - turn)

    // Those who have had their turn still have nothing to gain, so the next move is in turn too.
    invariant every ahead in order[..turn] { is_content(ahead, menus, timetables, benches) }
    invariant leads(made, kept, timetables)
    invariant every move in made { is_in_turn(move, menus, benches, order) }

    student = order[turn]
    turn += 1
    (menu, held) = (menus[student], timetables[student])
    best = best_for(student, menus, timetables, benches, taken)
    if not menu.prefers(best, held) { continue }

    spec latest = Move { before: timetables, student, timetable: best }
    spec made = made + [latest]

    // A bench that's given up in a full section goes to the front of the queue first.
    frees_a_bench = held.any(index => not best.has(index) and taken[index] == benches[index])
    timetables[student] = best
    proof sum_differs_at(
      range_list(0, menus.size),
      student,
      each => shortfall(each, menus, latest.before),
      each => shortfall(each, menus, timetables),
    )
    proof effects_of_move(latest, timetables, menus, benches)
    if frees_a_bench {
      turn = 0
    } else {
      prove opens_nothing(latest, benches)
    }

    taken = count_by_section(timetables, benches.size)
  }

  timetables
}
