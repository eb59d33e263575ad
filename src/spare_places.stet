// Offers the benches that are still empty, at no charge, to those who fared worst.
import ./catalog { Timetable }
import ./market { Budget, demand, holders }
import ./menu { Menu }

// How one student has fared after the repair. `share` is how much they got of the score of their
// ideal timetable.
pub data Standing { has_lost_place: Bool, share: F64, budget: Budget }

pub fn share_of_ideal(menu: Menu, timetable: Timetable) -> F64 {
  ideal = menu.score(menu.best_among(_ => true))
  if ideal == 0 { 1.0 } else { F64(menu.score(timetable)) / F64(ideal) }
}

// Returns the students in the order that they're offered places. Those who lost one in the repair
// come first. Within each group, the smallest share comes first, and then the smallest budget.
pub fn queue(standings: [Standing]) -> List<Int> {
  claim every student in result { 0 <= student < standings.size }
  claim every student in 0..standings.size { result.has(student) }
  claim every later in 0..result.size {
    every earlier in 0..later {
      if standings[result[later]].has_lost_place { standings[result[earlier]].has_lost_place }
    }
  }

  students = List.filled_by(standings.size, student => student)
  worst_first = students.sorted_by(student => (standings[student].share, standings[student].budget))
  worst_first.filter(student => standings[student].has_lost_place)
    + worst_first.filter(student => not standings[student].has_lost_place)
}

pub spec fn fits(timetables: [Timetable], benches: [Size]) -> Bool {
  every index, limit in benches { holders(timetables, index) <= limit }
}

// Each student has what they had, or something from their menu that scores at least as well.
pub spec fn only_improves(menus: [Menu], before: [Timetable], after: [Timetable]) -> Bool {
  before.size == menus.size and after.size == menus.size and every student, menu in menus {
    identical(after[student], before[student])
      or (menu.offers(after[student]) and menu.value(after[student]) >= menu.value(before[student]))
  }
}

// Gives each student in turn their best timetable from their own places and the empty benches,
// until nobody can do better. That comes to an end, since every change moves a student up their
// menu.
pub fn offer(menus: [Menu], kept: [Timetable], benches: [Size], order: [Int]) -> List<Timetable> {
  require kept.size == menus.size
  proved require fits(kept, benches)
  claim fits(result, benches)
  claim only_improves(menus, kept, result)

  var timetables = copy kept, taken = demand(kept, benches.size), turn = 0
  while turn < order.size {
    invariant fits(timetables, benches) and only_improves(menus, kept, timetables)
    invariant taken.size == benches.size
    invariant every index, count in taken { count == holders(timetables, index) }

    student = order[turn]
    turn += 1
    (menu, held) = (menus[student], timetables[student])
    best = menu.best_among(index => held.has(index) or taken[index] < benches[index])
    if not menu.prefers(best, held) { continue }

    // A bench that's given up in a full section goes to the front of the queue first.
    if held.any(index => not best.has(index) and taken[index] == benches[index]) { turn = 0 }
    timetables[student] = best
    taken = demand(timetables, benches.size)
  }

  timetables
}
