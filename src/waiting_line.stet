// The one order in which a round's requests stand, and how they're granted.
part proofs/waiting_line

import ./catalog { Catalog, Code, Timetable }
import ./schedule { Request, Schedule }

// A student's quota is how many places they have priority for: as many as they bought if they lost
// one in the repair, and otherwise none. `quotas` is always in the order of `schedules`.

// The smallest is first in line.
type Rank = (Bool, Int, Int)

fn rank(schedule: Schedule, quota: Int, request: Request) -> Rank {
  places_after = schedule.places.size + Int(request.give_up is none)
  (places_after > quota, schedule.places.size, request.serial)
}

// Counts from 1 among the requests for the same section. One that's on hold has no position.
pub fn position(
  schedules: [Frozen<Schedule>],
  quotas: [Int],
  own: Schedule,
  quota: Int,
  request: Request,
) -> Int? {
  require quotas.size == schedules.size
  claim (result is none) == request.is_on_hold
  claim if result is some(found) {
    found
      == 1 + range_list(0, schedules.size).count(student => {
        schedules.get(student) is some(other)
          and quotas.get(student) is some(other_quota)
          and any rival in other.requests {
            rival.section == request.section
              and not rival.is_on_hold
              and goes_before(other, other_quota, rival, own, quota, request)
          }
      })
  }

  if request.is_on_hold { return none }
  var ahead = 0
  for student, other in schedules {
    ahead += Int(other.requests.any(rival => {
      rival.section == request.section
        and not rival.is_on_hold
        and rank(other, quotas[student], rival) < rank(own, quota, request)
    }))
  }

  1 + ahead
}

// Returns how many students hold each section.
fn filled(schedules: [Frozen<Schedule>], sections: Size) -> List<Int> {
  claim result.size == sections
  claim every index, count in result { count == holders(schedules, index) }

  var counts = List.filled(sections, 0)
  for schedule in schedules { add_places(edit counts, schedule.places, 1) }
  counts
}

pub fn add_places(edit counts: List<Int>, places: Timetable, amount: Int) {
  claim counts.size == old counts.size
  claim every index, count in counts {
    count == (old counts)[index] + if places.has(index) { amount } else { 0 }
  }

  for place in places {
    invariant every index, count in counts {
      count
        == (old counts)[index] + if places.has(index) and not _rest.has(index) { amount } else { 0 }
    }

    counts[place] += amount
  }
}

// Grants the first request in line whose section has an empty bench, until there's none.
pub fn serve(
  catalog: Catalog,
  benches: [Size],
  quotas: [Int],
  edit schedules: List<Frozen<Schedule>>,
) {
  require quotas.size == schedules.size
  claim terminates
  claim schedules.size == old schedules.size
  claim every index, limit in benches {
    holders(schedules, index) <= max(limit, holders(old schedules, index))
  }

  claim every own in schedules {
    every request in own.requests { not can_be_granted(request, schedules, benches) }
  }

  claim every student, was in old schedules { is_fair_outcome(catalog, was, schedules[student]) }

  var taken = filled(schedules, benches.size)
  var lines = List.filled_by(benches.size, _ => Heap<Entry>())
  for student, schedule in schedules {
    invariant lines.size == benches.size and are_heaps(lines)

    join(edit lines, student, schedule, quotas[student])
  }

  loop {
    decreases schedules.sum(own => own.requests.size)
    invariant lines.size == benches.size
      and are_heaps(lines)
      and all_stand_in(lines, schedules, quotas)
    invariant every index, count in taken { count == holders(schedules, index) }

    Entry { student, at, .. } =
      next_to_serve(edit lines, schedules, quotas, benches, taken) else return
    add_places(edit taken, schedules[student].places, -1)
    spec before = schedules[student]
    grant(catalog, benches, quotas, edit schedules, student, at)
    proof stays_fair(
      catalog,
      (old schedules)[student],
      before,
      before.requests[at],
      schedules[student],
    )
    add_places(edit taken, schedules[student].places, 1)
    join(edit lines, student, schedules[student], quotas[student])
  }
}

fn grant(
  catalog: Catalog,
  benches: [Size],
  quotas: [Int],
  edit schedules: List<Frozen<Schedule>>,
  student: Int,
  at: Int,
) {
  proved require is_next(student, at, schedules, quotas, benches)

  own = schedules[student]
  schedules[student] = Frozen.of(own.after_grant(catalog, own.requests[at]))
}

// ## Finding the first in line
// A start may grant 20,000 of 80,000 requests, so each section's line is a heap. A student who is
// granted one joins their other lines afresh, and their earlier entries are skipped as they come
// up.

// `at` is the request's place among the student's.
data Entry { rank: Rank, student: Int, at: Int }

fn is_ahead(a: Entry, b: Entry) -> Bool { a.rank < b.rank }

fn join(edit lines: List<Heap<Entry>>, student: Int, schedule: Schedule, quota: Int) {
  proved require are_heaps(lines)
  claim are_heaps(lines)
    and only_grew(old lines, lines)
    and stands_in(lines, student, schedule, quota)

  for at, request in schedule.requests {
    invariant every earlier in 0..at { has_entry(lines, student, schedule, quota, earlier) }

    if request.is_on_hold { continue }
    lines[request.section].push(
      Entry { rank: rank(schedule, quota, request), student, at },
      is_ahead,
    )
  }
}

fn Entry.is_current(self, schedules: [Frozen<Schedule>], quotas: [Int], section: Int) -> Bool {
  claim result == @stands_for_request(schedules, quotas, section)

  request = schedules[@student].requests.get(@at) else return false
  request.section == section
    and not request.is_on_hold
    and rank(schedules[@student], quotas[@student], request) == @rank
}

fn first_in(
  edit line: Heap<Entry>,
  schedules: [Frozen<Schedule>],
  quotas: [Int],
  section: Int,
) -> Entry? {
  proved require is_heap(line.items(), is_ahead)
  claim is_heap(line.items(), is_ahead)
  claim if result is some(first) { first.stands_for_request(schedules, quotas, section) }
  claim every entry in (old line).items() {
    if entry.stands_for_request(schedules, quotas, section) {
      line.items().has(entry) and result is some(first) and not is_ahead(entry, first)
    }
  }

  loop {
    invariant every entry in (old line).items() {
      if entry.stands_for_request(schedules, quotas, section) { line.items().has(entry) }
    }

    first: Entry = try line.peek()
    if first.is_current(schedules, quotas, section) { return first }
    line.pop(is_ahead)
  }
}

fn next_to_serve(
  edit lines: List<Heap<Entry>>,
  schedules: [Frozen<Schedule>],
  quotas: [Int],
  benches: [Size],
  taken: [Int],
) -> Entry? {
  proved require lines.size == benches.size
    and are_heaps(lines)
    and all_stand_in(lines, schedules, quotas)
  proved require taken.size == benches.size
  proved require every index, count in taken { count == holders(schedules, index) }
  claim lines.size == benches.size and are_heaps(lines) and all_stand_in(lines, schedules, quotas)
  claim if result is some(first) {
    is_next(first.student, first.at, schedules, quotas, benches)
  } else {
    every own in schedules {
      every request in own.requests { not can_be_granted(request, schedules, benches) }
    }
  }

  var best: Entry? = none
  for section, limit in benches {
    invariant if best is some(found) {
      any index in 0..section {
        taken[index] < benches[index] and found.stands_for_request(schedules, quotas, index)
      }
    }

    invariant every student, own in schedules {
      every request in own.requests {
        if 0 <= request.section < section
            and not request.is_on_hold
            and taken[request.section] < benches[request.section] {
          best is some(found) and not (rank(own, quotas[student], request) < found.rank)
        }
      }
    }

    if taken[section] >= limit { continue }
    first = first_in(edit lines[section], schedules, quotas, section) else continue
    if best is some(earlier) and not is_ahead(first, earlier) { continue }
    best = first
  }

  best
}

// ## The ticket's rules for the line
// Claims use these, which share no code with the functions above.

spec fn holders(schedules: [Frozen<Schedule>], section: Int) -> Int {
  schedules.count(own => own.places.has(section))
}

// The request isn't on hold, and its section has an empty bench.
spec fn can_be_granted(request: Request, schedules: [Frozen<Schedule>], benches: [Size]) -> Bool {
  not request.is_on_hold
    and 0 <= request.section < benches.size
    and holders(schedules, request.section) < benches[request.section]
}

// Granting the request would leave the student with no more places than their quota.
spec fn has_priority(own: Schedule, quota: Int, request: Request) -> Bool {
  own.places.size + 1 - (if request.give_up is none { 0 } else { 1 }) <= quota
}

spec fn goes_before(
  a: Schedule,
  a_quota: Int,
  a_request: Request,
  b: Schedule,
  b_quota: Int,
  b_request: Request,
) -> Bool {
  a_has_priority = has_priority(a, a_quota, a_request)
  if a_has_priority != has_priority(b, b_quota, b_request) { return a_has_priority }
  if a.places.size != b.places.size { return a.places.size < b.places.size }
  a_request.serial < b_request.serial
}

// This request can be granted, and that's true of no request ahead of it.
spec fn is_next(
  student: Int,
  at: Int,
  schedules: [Frozen<Schedule>],
  quotas: [Int],
  benches: [Size],
) -> Bool {
  quotas.size == schedules.size
    and schedules.get(student) is some(own)
    and own.requests.get(at) is some(request)
    and can_be_granted(request, schedules, benches)
    and every who, other in schedules {
      every rival in other.requests {
        not (can_be_granted(rival, schedules, benches)
          and goes_before(other, quotas[who], rival, own, quotas[student], request))
      }
    }
}

// A valid schedule stays valid, gains only what was asked for, and loses only what was offered for
// something that it now has.
spec fn is_fair_outcome(catalog: Catalog, was: Schedule, own: Schedule) -> Bool {
  opaque
  every completed: List<Code> {
    if was.is_valid(catalog, completed) {
      own.is_valid(catalog, completed)
        and (every request in own.requests { was.requests.has(request) })
        and (every place in own.places {
          was.places.has(place) or any request in was.requests { request.section == place }
        })
        and every place in was.places {
          own.places.has(place) or any request in was.requests {
            request.give_up == place and own.places.has(request.section)
          }
        }
    }
  }
}
