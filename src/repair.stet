// The final repair, which removes whatever overbooking the prices left.
import ./catalog { Timetable }
import ./market { Budget, count_by_section, holders }

// Returns what each student keeps. This is never given the scores, so exaggerating one can't
// protect a place.
pub fn remove_overbooking(
  bought: [Timetable],
  budgets: [Budget],
  benches: [Size],
) -> List<Timetable> {
  claim removes_just_the_overbooking(bought, result, benches)

  wanted = count_by_section(bought, benches.size)
  var kept = copy bought
  for index, limit in benches {
    invariant every other, other_limit in benches {
      holders(kept, other)
        == if other < index { min(wanted[other], other_limit) } else { wanted[other] }
    }

    spec before = kept
    for removed in 0..max(wanted[index] - limit, 0) {
      invariant only_removes(bought, kept)
      invariant every other in 0..benches.size {
        holders(kept, other) == holders(before, other) - if other == index { removed } else { 0 }
      }

      remove_place(edit kept, next_to_lose(index, bought, kept, budgets), index)
    }
  }

  kept
}

// No more students are removed from a section than have to be.
pub spec fn removes_just_the_overbooking(
  bought: [Timetable],
  kept: [Timetable],
  benches: [Size],
) -> Bool {
  only_removes(bought, kept)
    and every index, limit in benches { holders(kept, index) == min(holders(bought, index), limit) }
}

spec fn only_removes(bought: [Timetable], kept: [Timetable]) -> Bool {
  kept.size == bought.size and every student, timetable in kept {
    every index in timetable { bought[student].has(index) }
  }
}

// The loss falls on whoever has lost the fewest places so far, then on whoever holds the most, and
// then on the smallest budget.
fn next_to_lose(index: Int, bought: [Timetable], kept: [Timetable], budgets: [Budget]) -> Int {
  claim 0 <= result < kept.size and kept[result].has(index)

  candidates =
    List.filled_by(kept.size, student => student).filter(student => kept[student].has(index))
  loser = candidates.min_by(student => {
    (bought[student].size - kept[student].size, -kept[student].size, budgets[student])
  })

  loser else panic("an overbooked section has a student")
}

fn remove_place(edit kept: List<Timetable>, student: Int, index: Int) {
  proved require 0 <= student < kept.size and kept[student].has(index)
  claim only_removes(old kept, kept)
  claim every other: Int {
    holders(kept, other) == holders(old kept, other) - Int(other == index)
  }

  _ = kept[student].swap_remove(index)
}
