// The one order in which a round's requests stand, and how they're granted.
import ./catalog { Catalog }
import ./schedule { Request, Schedule }

// The smallest is first in line.
type Rank = (Bool, Int, Int)

fn rank(schedule: Schedule, request: Request) -> Rank {
  (not schedule.has_lost_place, schedule.places.size, request.serial)
}

// Counts from 1 among the requests for the same section.
pub fn position(schedules: [Frozen<Schedule>], own: Schedule, request: Request) -> Int {
  1 + schedules.count(other => other.requests.any(rival => {
    rival.section == request.section and rank(other, rival) < rank(own, request)
  }))
}

// Returns how many requests there are for each section.
pub fn waiting(schedules: [Frozen<Schedule>], sections: Size) -> List<Int> {
  var counts = List.filled(sections, 0)
  for schedule in schedules {
    for request in schedule.requests { counts[request.section] += 1 }
  }

  counts
}

// Returns how many students hold each section.
pub fn filled(schedules: [Frozen<Schedule>], sections: Size) -> List<Int> {
  var counts = List.filled(sections, 0)
  for schedule in schedules {
    for index in schedule.places { counts[index] += 1 }
  }

  counts
}

// Grants the first request whose section has an empty bench, again and again, until there's none.
pub fn serve(catalog: Catalog, benches: [Size], edit schedules: List<Frozen<Schedule>>) {
  var taken = filled(schedules, benches.size)
  var lines = List.filled_by(benches.size, _ => Heap<Entry>())
  for student, schedule in schedules { join(edit lines, student, schedule) }

  while next_to_serve(edit lines, schedules, benches, taken) is some(first) {
    request = schedules[first.student].requests[first.at]
    granted = schedules[first.student].after_grant(catalog, request)
    taken[request.section] += 1
    if request.give_up is some(released) { taken[released] -= 1 }
    join(edit lines, first.student, granted)
    schedules[first.student] = Frozen.of(granted)
  }
}

// ## Finding the first in line
// A start may grant 20,000 of 80,000 requests, so each section's line is a heap. A student who is
// granted one joins their other lines afresh, and their earlier entries are skipped as they come
// up.

// `at` is the request's place among the student's.
data Entry { rank: Rank, student: Int, at: Int }

fn is_ahead(a: Entry, b: Entry) -> Bool { a.rank < b.rank }

fn join(edit lines: List<Heap<Entry>>, student: Int, schedule: Schedule) {
  for at, request in schedule.requests {
    lines[request.section].push(Entry { rank: rank(schedule, request), student, at }, is_ahead)
  }
}

fn Entry.is_current(self, schedules: [Frozen<Schedule>], section: Int) -> Bool {
  request = schedules[@student].requests.get(@at) else return false
  request.section == section and rank(schedules[@student], request) == @rank
}

fn first_in(edit line: Heap<Entry>, schedules: [Frozen<Schedule>], section: Int) -> Entry? {
  loop {
    first: Entry = try line.peek()
    if first.is_current(schedules, section) { return first }
    line.pop(is_ahead)
  }
}

fn next_to_serve(
  edit lines: List<Heap<Entry>>,
  schedules: [Frozen<Schedule>],
  benches: [Size],
  taken: [Int],
) -> Entry? {
  var best: Entry? = none
  for section, limit in benches {
    if taken[section] >= limit { continue }
    first = first_in(edit lines[section], schedules, section) else continue
    if best is some(earlier) and not is_ahead(first, earlier) { continue }
    best = first
  }

  best
}
