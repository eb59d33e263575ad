// What one student holds after publishing.
import ./allocation { Placement }
import ./catalog { Timetable }

pub data Schedule { has_lost_place: Bool, places: Timetable }

// A latecomer has no placement.
pub fn Schedule.as_published(placement: Placement?) -> Schedule {
  own = placement else return Schedule { has_lost_place: false, places: Timetable() }
  Schedule { has_lost_place: not own.lost().is_empty(), places: own.timetable }
}
