// The one order in which a round's requests stand.
import ./schedule { Request, Schedule }

// The smallest is first in line.
type Rank = (Bool, Int, Int)

fn rank(schedule: Schedule, request: Request) -> Rank {
  (not schedule.has_lost_place, schedule.places.size, request.serial)
}

// Counts from 1 among the requests for the same section.
pub fn position(schedules: [Frozen<Schedule>], own: Schedule, request: Request) -> Int {
  1 + schedules.count(other => other.requests.any(rival => {
    rival.section == request.section and rank(other, rival) < rank(own, request)
  }))
}

// Returns how many requests there are for each section.
pub fn waiting(schedules: [Frozen<Schedule>], sections: Size) -> List<Int> {
  var counts = List.filled(sections, 0)
  for schedule in schedules {
    for request in schedule.requests { counts[request.section] += 1 }
  }

  counts
}
