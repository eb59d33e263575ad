import random { Rng }
import ./catalog { Benches, Timetable }
import ./plain { Desk, Person, Wait }
import ./samples

// One round, as both the real code and the plain version have it.
data BothVersions { contenders: List<Contender>, desk: Desk }

// Everyone is given what they ask for at first, while there are benches. Then they ask for more.
fn random_line(edit rng: Rng) -> BothVersions {
  offered = if rng.chance(0.5) {
    samples.random_catalog(edit rng)
  } else {
    samples.separate_sections(List.filled_by(rng.between(1, 20), _ => Benches(rng.below(4))))
  }

  people = List.filled_by(rng.between(1, 8), _ => Person {
    completed: samples.random_transcript(edit rng),
    has_lost_place: rng.chance(0.3),
    bought: rng.between(1, 4),
    held: Timetable(),
  })

  var desk = Desk { catalog: offered, benches: offered.benches().map(each => Int(each)), people }
  sections = offered.sections.size
  for _ in 0..rng.below(2 * sections + 1) {
    _ = desk.ask(Wait { who: rng.below(people.size), section: rng.below(sections), give_up: none })
    desk.serve()
  }

  desk.waits.clear()
  var schedules = desk.people.map(each => Schedule { places: each.held })
  for serial in 0..rng.below(10 * sections + 1) {
    (who, section) = (rng.below(people.size), rng.below(sections))
    give_up = rng.choice([rng.below(sections)] + desk.people[who].held.keys())
    wait = Wait { who, section, give_up: if rng.chance(0.5) { give_up } else { none } }
    var refusal: Text? = none
    code = wait.give_up.map(index => offered.sections[index].code)
    schedules[who].ask(offered, people[who].completed, section, code, serial) catch e {
      refusal = "{e.status} {e.code}"
    }

    expect refusal == desk.ask(wait)
  }

  // Some are then corrected, which may release places and put requests on hold.
  for who in 0..people.size {
    if rng.chance(0.5) { continue }
    (completed, release) = (samples.random_transcript(edit rng), rng.chance(0.5))
    var refusal: Text? = none
    schedules[who] = schedules[who].after_correction(offered, completed, release) catch e {
      refusal = "{e.status} {e.code}"
      schedules[who]
    }

    expect refusal == desk.perform(:enroll(who, completed, release))
  }

  BothVersions {
    contenders: List.filled_by(people.size, who => contender(people[who], schedules[who])),
    desk,
  }
}

fn contender(person: Person, own: Schedule) -> Contender {
  Contender {
    schedule: Frozen.of(own),
    quota: if person.has_lost_place { person.bought } else { 0 },
  }
}

fn BothVersions.expect_agreement(self) {
  for who, own in @contenders {
    waits = @desk.waits.filter(wait => wait.who == who)
    expect own.schedule.places == @desk.people[who].held
    expect own.schedule.requests.map(
      each => (each.section, each.give_up, position(@contenders, own, each))
    ) == waits.map(wait => (wait.section, wait.give_up, @desk.position(wait)))
  }
}

test "requests are refused, held, ranked, granted and lapsed as in the plain version" (seed: u32) {
  var rng = random.new(seed)
  for _ in 0..10 {
    var both = random_line(edit rng)
    both.expect_agreement()
    serve(both.desk.catalog, both.desk.catalog.benches(), edit both.contenders)
    both.desk.serve()
    both.expect_agreement()
  }
}

// Everyone holds nothing at first, and asks for every section.
test "nobody ends with more than they bought while a student with nothing waits for the same" (
  seed: u32,
) {
  var rng = random.new(seed)
  offered = samples.separate_sections(List.filled_by(rng.between(1, 6), _ => Benches(rng.below(3))))
  people = List.filled_by(rng.between(2, 6), who => Person {
    completed: [],
    has_lost_place: who >= 2,
    bought: rng.between(1, 4),
    held: Timetable(),
  })

  var contenders = List.filled_by(people.size, who => contender(people[who], Schedule {
    places: Timetable(),
    requests: List.filled_by(offered.sections.size, section => {
      Request { section, give_up: none, serial: 10 * who + section }
    }),
  }))

  serve(offered, offered.benches(), edit contenders)
  if contenders.any(own => own.schedule.places.is_empty()) {
    for who, own in contenders { expect own.schedule.places.size <= people[who].bought }
  }
}

// Each student is the places that they hold, and requests that are each a serial, a section and
// what it gives up. Each section has one bench.
fn places_after_serving(students: [(List<Int>, List<(Int, Int, Int?)>)]) -> List<List<Int>> {
  offered = samples.separate_sections(List.filled(6, Benches(1)))
  var contenders = students.map(((places, asked)) => {
    requests = asked.map(((serial, section, give_up)) => Request { section, give_up, serial })
    Contender { schedule: Frozen.of(Schedule { places: Set.of(places), requests }), quota: 0 }
  })

  serve(offered, offered.benches(), edit contenders)
  contenders.map(own => own.schedule.places.keys().sorted())
}

test "the order is worked out again after each grant" {
  expect places_after_serving([([], [(1, 0, none), (2, 1, none)]), ([], [(3, 1, none)])])
    == [[0], [1]]
}

test "a bench that's given up goes back to the front of the line" {
  expect places_after_serving([([], [(1, 0, none)]), ([0], [(2, 1, 0)]), ([], [(3, 0, none)])])
    == [[0], [1], []]
}

test "students who want each other's full sections both wait" {
  expect places_after_serving([([0], [(1, 1, 0)]), ([1], [(2, 0, 1)])]) == [[0], [1]]
}

test "a place is only given up once, and a fourth place leaves only the exchanges" {
  expect places_after_serving([([0], [(1, 1, 0), (2, 2, 0)])]) == [[1]]
  expect places_after_serving([([0, 1, 2], [(1, 3, none), (2, 4, none), (3, 5, 0)])])
    == [[1, 2, 3, 5]]
}
