// The one order in which a round's requests stand, and how they're granted.
part proofs/waiting_line

import ./catalog { Catalog, Code, Timetable }
import ./schedule { Request, Schedule }

// A student in the line. `quota` is how many places they have priority for.
pub data Contender { schedule: Frozen<Schedule>, quota: Int }

// Ranks are compared field by field, and the smallest is first in line.
data Rank is Ordered { lacks_priority: Bool, places_held: Int, serial: Int }

fn rank(own: Contender, request: Request) -> Rank {
  places_held = own.schedule.places.size
  places_after = places_held + Int(request.give_up is none)
  Rank { lacks_priority: places_after > own.quota, places_held, serial: request.serial }
}

// Counts from 1 among the requests for the same section. One that's on hold has no position.
pub fn position(contenders: [Contender], own: Contender, request: Request) -> Int? {
  claim (result is none) == request.is_on_hold
  claim if result is some(found) {
    found
      == 1 + contenders.count(other => {
        any rival in other.schedule.requests {
          rival.section == request.section
            and not rival.is_on_hold
            and goes_before(other, rival, own, request)
        }
      })
  }

  if request.is_on_hold { return none }
  var ahead = 0
  for other in contenders {
    ahead += Int(other.schedule.requests.any(rival => {
      rival.section == request.section
        and not rival.is_on_hold
        and rank(other, rival) < rank(own, request)
    }))
  }

  1 + ahead
}

// Returns how many students hold each section.
fn filled(contenders: [Contender], sections: Size) -> List<Int> {
  claim result.size == sections
  claim every index, count in result { count == holders(contenders, index) }

  var counts = List.filled(sections, 0)
  for own in contenders { add_places(edit counts, own.schedule.places, 1) }
  counts
}

pub fn add_places(edit counts: List<Int>, places: Timetable, amount: Int) {
  claim counts.size == old counts.size
  claim every index, count in counts {
    count == (old counts)[index] + if places.has(index) { amount } else { 0 }
  }

  for place in places {
    invariant every index, count in counts {
      count
        == (old counts)[index] + if places.has(index) and not _rest.has(index) { amount } else { 0 }
    }

    counts[place] += amount
  }
}

// Grants the first request in line whose section has an empty bench, until there's none.
pub fn serve(catalog: Catalog, benches: [Size], edit contenders: List<Contender>) {
  claim terminates
  claim contenders.size == old contenders.size
  claim every index, limit in benches {
    holders(contenders, index) <= max(limit, holders(old contenders, index))
  }

  claim every own in contenders {
    every request in own.schedule.requests { not can_be_granted(request, contenders, benches) }
  }

  claim every student, was in old contenders {
    is_fair_outcome(catalog, was.schedule, contenders[student].schedule)
  }

  claim every student, was in old contenders { contenders[student].quota == was.quota }

  var taken = filled(contenders, benches.size)
  var lines = List.filled_by(benches.size, _ => Heap<Entry>())
  for student, own in contenders {
    invariant lines.size == benches.size and are_heaps(lines)

    join(edit lines, student, own)
  }

  loop {
    // Each grant uses up a request. Between grants, the heaps and the counts are up to date.
    decreases contenders.sum(own => own.schedule.requests.size)
    invariant lines.size == benches.size and are_heaps(lines) and all_stand_in(lines, contenders)
    invariant every index, count in taken { count == holders(contenders, index) }

    Entry { student, at, .. } = next_to_serve(edit lines, contenders, benches, taken) else return
    add_places(edit taken, contenders[student].schedule.places, -1)
    spec before = contenders[student].schedule
    grant(catalog, benches, edit contenders, student, at)
    proof stays_fair(
      catalog,
      (old contenders)[student].schedule,
      before,
      before.requests[at],
      contenders[student].schedule,
    )
    add_places(edit taken, contenders[student].schedule.places, 1)
    join(edit lines, student, contenders[student])
  }
}

fn grant(
  catalog: Catalog,
  benches: [Size],
  edit contenders: List<Contender>,
  student: Int,
  at: Int,
) {
  proved require is_next(student, at, contenders, benches)

  was = contenders[student].schedule
  contenders[student].schedule = Frozen.of(was.after_grant(catalog, was.requests[at]))
}

// ## Finding the first in line
// A start may grant 20,000 of 80,000 requests, so each section's line is a heap. A student who is
// granted one joins their other lines afresh, and their earlier entries are skipped as they come
// up.

// `at` is the request's place among the student's.
data Entry { rank: Rank, student: Int, at: Int }

fn is_ahead(a: Entry, b: Entry) -> Bool { a.rank < b.rank }

fn join(edit lines: List<Heap<Entry>>, student: Int, own: Contender) {
  proved require are_heaps(lines)
  claim are_heaps(lines) and only_grew(old lines, lines) and stands_in(lines, student, own)

  for at, request in own.schedule.requests {
    if request.is_on_hold { continue }
    lines[request.section].push(Entry { rank: rank(own, request), student, at }, is_ahead)
  }
}

fn Entry.is_current(self, contenders: [Contender], section: Int) -> Bool {
  claim result == @stands_for_request(contenders, section)

  request = contenders[@student].schedule.requests.get(@at) else return false
  request.section == section
    and not request.is_on_hold
    and rank(contenders[@student], request) == @rank
}

fn first_in(edit line: Heap<Entry>, contenders: [Contender], section: Int) -> Entry? {
  proved require is_heap(line.items(), is_ahead)
  claim is_heap(line.items(), is_ahead)
  claim if result is some(first) { first.stands_for_request(contenders, section) }
  claim every entry in (old line).items() {
    if entry.stands_for_request(contenders, section) {
      line.items().has(entry) and result is some(first) and not is_ahead(entry, first)
    }
  }

  loop {
    invariant every entry in (old line).items() {
      if entry.stands_for_request(contenders, section) { line.items().has(entry) }
    }

    first: Entry = try line.peek()
    if first.is_current(contenders, section) { return first }
    line.pop(is_ahead)
  }
}

fn next_to_serve(
  edit lines: List<Heap<Entry>>,
  contenders: [Contender],
  benches: [Size],
  taken: [Int],
) -> Entry? {
  proved require lines.size == benches.size and are_heaps(lines) and all_stand_in(lines, contenders)
  proved require taken.size == benches.size
  proved require every index, count in taken { count == holders(contenders, index) }
  claim lines.size == benches.size and are_heaps(lines) and all_stand_in(lines, contenders)
  claim if result is some(first) {
    is_next(first.student, first.at, contenders, benches)
  } else {
    every own in contenders {
      every request in own.schedule.requests { not can_be_granted(request, contenders, benches) }
    }
  }

  var best: Entry? = none
  for section, limit in benches {
    invariant if best is some(found) {
      any index in 0..section {
        taken[index] < benches[index] and found.stands_for_request(contenders, index)
      }
    }

    invariant every own in contenders {
      every request in own.schedule.requests {
        if 0 <= request.section < section
            and not request.is_on_hold
            and taken[request.section] < benches[request.section] {
          best is some(found) and not (rank(own, request) < found.rank)
        }
      }
    }

    if taken[section] >= limit { continue }
    first = first_in(edit lines[section], contenders, section) else continue
    if best is some(earlier) and not is_ahead(first, earlier) { continue }
    best = first
  }

  best
}

// ## Who is next in line, and what a grant may do
// Claims use these, which share no code with the functions above.

spec fn holders(contenders: [Contender], section: Int) -> Int {
  contenders.count(own => own.schedule.places.has(section))
}

// The request isn't on hold, and its section has an empty bench.
spec fn can_be_granted(request: Request, contenders: [Contender], benches: [Size]) -> Bool {
  not request.is_on_hold
    and 0 <= request.section < benches.size
    and holders(contenders, request.section) < benches[request.section]
}

// Granting the request would leave the student with no more places than their quota.
spec fn has_priority(own: Contender, request: Request) -> Bool {
  own.schedule.places.size + 1 - (if request.give_up is none { 0 } else { 1 }) <= own.quota
}

spec fn goes_before(a: Contender, a_request: Request, b: Contender, b_request: Request) -> Bool {
  a_has_priority = has_priority(a, a_request)
  if a_has_priority != has_priority(b, b_request) { return a_has_priority }
  if a.schedule.places.size != b.schedule.places.size {
    return a.schedule.places.size < b.schedule.places.size
  }

  a_request.serial < b_request.serial
}

// This request can be granted, and that's true of no request ahead of it.
spec fn is_next(student: Int, at: Int, contenders: [Contender], benches: [Size]) -> Bool {
  contenders.get(student) is some(own)
    and own.schedule.requests.get(at) is some(request)
    and can_be_granted(request, contenders, benches)
    and every other in contenders {
      every rival in other.schedule.requests {
        not (can_be_granted(rival, contenders, benches) and goes_before(other, rival, own, request))
      }
    }
}

// A valid schedule stays valid, gains only what was asked for, and loses only what was offered for
// something that it now has.
spec fn is_fair_outcome(catalog: Catalog, was: Schedule, own: Schedule) -> Bool {
  opaque
  every completed: List<Code> {
    if was.is_valid(catalog, completed) {
      own.is_valid(catalog, completed)
        and (every request in own.requests { was.requests.has(request) })
        and (every place in own.places {
          was.places.has(place) or any request in was.requests { request.section == place }
        })
        and every place in was.places {
          own.places.has(place) or any request in was.requests {
            request.give_up == place and own.places.has(request.section)
          }
        }
    }
  }
}
