// Terms for claims about how spare places change hands. Final timetables alone can't show who was
// asked first, so those claims speak of the moves that led to them.
import ./catalog { Timetable }
import ./market { holders }

// One student changes to `timetable`, when everyone has the timetables in `before`.
pub data Move { before: List<Timetable>, student: Int, timetable: Timetable }
  where 0 <= student < before.size

spec data History { moves: List<Move> }

pub spec fn leads(moves: [Move], start: [Timetable], end: [Timetable]) -> Bool {
  last = moves.last() else return identical(start, end)
  identical(end, last.before.with_item_at(last.student, last.timetable))
    and leads(moves[..moves.size - 1], start, last.before)
}

// `start` can become `end` by fair moves alone.
pub spec fn is_reached(start: [Timetable], end: [Timetable], is_fair: fn(Move) -> Bool) -> Bool {
  any history: History {
    leads(history.moves, start, end) and every move in history.moves { is_fair(move) }
  }
}

// The student could make `wanted` from their own places and the empty benches.
pub spec fn is_open_to(
  student: Int,
  wanted: Timetable,
  timetables: [Timetable],
  benches: [Size],
) -> Bool {
  0 <= student < timetables.size and every index in wanted {
    timetables[student].has(index) or holders(timetables, index) < (benches.get(index) else 0)
  }
}
