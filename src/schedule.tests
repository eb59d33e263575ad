import ./catalog { Benches }
import ./samples

fn holding(places: [Int]) -> Schedule { Schedule { places: Set.of(places) } }

// Returns the refusal's code, or "" if there's none.
fn Schedule.try_asking(edit self, offered: Catalog, section: Int, give_up: Code? = none) -> Text {
  @ask(offered, ["GEN"], section, give_up, serial: @requests.size) catch e { return "{e.code}" }
  ""
}

fn twenty_sections() -> Catalog { samples.separate_sections(List.filled(20, Benches(1))) }

test "a fifth place is refused, unless one is given up" {
  var own = holding([0, 1, 2, 3])
  expect own.try_asking(twenty_sections(), 4) == "too_many"
  expect own.try_asking(twenty_sections(), 4, "S0") == ""
  expect own.try_asking(twenty_sections(), 4) == "too_many"
  expect own.requests == [Request { section: 4, give_up: 0, serial: 0 }]
}

test "a seventeenth request is refused, and asking again isn't one" {
  var own = holding([19])
  for section in 0..16 { expect own.try_asking(twenty_sections(), section) == "" }
  expect own.try_asking(twenty_sections(), 16, each(none, "S19")) == "too_many"
  expect own.try_asking(twenty_sections(), 3, "S19") == ""
  expect own.requests.size == 16
    and own.requests[3] == Request { section: 3, give_up: 19, serial: 3 }
}

test "the first refusal that applies is the one that's given" {
  var offered = twenty_sections(), own = holding([0, 1, 2, 3])
  offered.sections[4].meetings = offered.sections[0].meetings
  expect own.try_asking(offered, 4) == "clash"
  expect own.try_asking(offered, 4, each("S4", "S5", "NOPE")) == "not_held"
  expect own.try_asking(offered, 0, each("S0", "S5")) == "already_held"
  offered.courses[0].prerequisites = ["SAFE"]
  expect own.try_asking(offered, 0, "S5") == "missing_prerequisite"
}

test "an older round's section that clashes with itself can be kept, but not asked for" {
  var offered = twenty_sections(), holder = holding([0]), other = holding([])
  offered.sections[0].meetings = List.filled(2, samples.meeting(:sunday, 9, 10))
  expect other.try_asking(offered, 0) == "clash" and holder.try_asking(offered, 1) == ""
}

test "a correction is refused if a place needs what it leaves out, even one that's on offer" {
  var offered = twenty_sections(), own = holding([0, 1])
  offered.courses[1].prerequisites = ["GEN", "SAFE"]
  if each(false, true) { expect own.try_asking(offered, 2, "S1") == "" }
  completed: List<Code> = each([], ["GEN"], ["SAFE", "SAFE"])
  expect own.after_correction(offered, completed) fails error.Error { status: 409, .. }
  expect own.after_correction(offered, ["SAFE", "MATH", "GEN"]) == own
}

test "a release takes just the places that lack a prerequisite, as if they were dropped" {
  var offered = twenty_sections(), own = holding([0, 1, 2])
  for course in [0, 2] { offered.courses[course].prerequisites = ["GEN"] }
  for (section, give_up) in [(3, "S0"), (4, "S1"), (5, "S2")] {
    expect own.try_asking(offered, section, give_up) == ""
  }

  expect own.after_correction(offered, ["GEN"], release: true) == own
  released = own.after_correction(offered, [], release: true)
  expect released.places == Set.of([1])
  expect released.requests.map(request => request.give_up) == [none, 1, none]
}

test "a correction puts just the requests that lack a prerequisite on hold, until it's undone" {
  var offered = twenty_sections(), own = holding([0])
  for course in [1, 3] { offered.courses[course].prerequisites = ["GEN"] }
  for section in [4, 3, 2, 1] { expect own.try_asking(offered, section, "S0") == "" }
  expect own.after_correction(offered, ["GEN"]) == own
  corrected = own.after_correction(offered, [])
  expect corrected.requests.map(request => request.is_on_hold) == [false, true, false, true]
  expect corrected.after_correction(offered, ["GEN"]) == own
}

test "a request on hold counts toward sixteen, and is cancelled, cleared or lapses like any other" {
  var offered = twenty_sections(), own = holding([18, 19])
  for course in 0..4 { offered.courses[course].prerequisites = ["GEN"] }
  offered.sections[3].meetings = offered.sections[4].meetings
  for section in 0..16 {
    expect own.try_asking(offered, section, if section == 1 { "S19" } else { none }) == ""
  }

  own = own.after_correction(offered, [])
  expect own.try_asking(offered, 16) == "too_many"
  own.cancel(0)
  own.drop(19)
  expect own.requests[0] == Request { section: 1, give_up: none, serial: 1, is_on_hold: true }
  expect own.sections_on_hold() == [1, 2, 3]
  expect own.after_grant(offered, own.requests[3]).sections_on_hold() == [1, 2]
}
