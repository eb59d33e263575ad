// These tests break each rule on purpose. The routes never do, so nothing else
// would notice if a rule were weakened or removed.
import ./samples

const closing_time = Moment.epoch() + 24h

fn sample_round() -> Round {
  Round { title: "Spring", closes_at: closing_time, catalog: samples.chemistry() }
}

// Ann is enrolled in the round "r", which is open.
fn open_state() -> State {
  var state = State {}
  state.rounds.put("r", sample_round())
  add_student(edit state, "ann")
  state
}

fn add_student(edit state: State, id: Str) {
  state.enrollments.put(("r", id), Enrollment { name: id, completed: [] })
}

// Returns whether the rules let this user make this edit. The user "staff" has the staff role.
fn is_allowed(
  before: State,
  user_id: Str,
  make_edit: fn(edit State),
  now: Moment = Moment.epoch(),
) -> Bool {
  role = if user_id == "staff" { staff_role } else { 0 }
  var after = copy before, tx = saved_state.fake_tx(user_id, now, role)
  make_edit(edit after)
  saved_state.run_rules(before, after, edit tx)
  tx.broken_rule is none
}

test "only staff set up a round" {
  expect is_allowed(State {}, "staff", state => state.rounds.put("r", sample_round()))
  expect not is_allowed(State {}, "ann", state => state.rounds.put("r", sample_round()))
}

test "no section that staff save clashes with itself, but an older one can be closed or corrected" {
  var clashing = sample_round()
  clashing.catalog.sections[3].meetings.push(samples.meeting(:friday, 15, 18))
  closed = Round { ..clashing, stage: :allocating(1) }
  expect not is_allowed(State {}, "staff", state => state.rounds.put("r", clashing))
  expect not is_allowed(open_state(), "staff", state => state.rounds.put("r", clashing))
  expect not is_allowed(open_state(), "staff", state => state.rounds.put("r", closed))

  var older = State {}
  older.rounds.put("r", clashing)
  expect is_allowed(older, "staff", state => state.rounds.put("r", closed))
  expect is_allowed(older, "staff", state => state.rounds.put("r", sample_round()))
  expect not is_allowed(older, "staff", state => {
    state.rounds.put("r", Round { ..clashing, title: "Autumn" })
  })
}

test "only staff enroll students, and only before closing" {
  expect is_allowed(open_state(), "staff", state => add_student(edit state, "bo"))
  expect not is_allowed(open_state(), "bo", state => add_student(edit state, "bo"))
  expect not is_allowed(open_state(), "staff", state => add_student(edit state, "bo"), closing_time)
  expect not is_allowed(open_state(), "ann", state => {
    state.enrollments.put(("r", "ann"), Enrollment { name: "ann", completed: ["GEN"] })
  })
}

fn set_preferences(edit state: State, id: Str) {
  state.preferences.put(("r", id), samples.wanting(1, [("BIO-A", 50)]))
}

test "only a student sets their preferences, and only before closing" {
  var before = open_state()
  expect is_allowed(before, "ann", state => set_preferences(edit state, "ann"))
  expect not is_allowed(
    before,
    each("bo", "staff", ""),
    state => set_preferences(edit state, "ann"),
  )
  expect not is_allowed(before, "ann", state => set_preferences(edit state, "ann"), closing_time)

  set_preferences(edit before, "ann")
  expect not is_allowed(before, "staff", state => state.preferences.remove(("r", "ann")))
}

fn set_stage(edit state: State, stage: Stage) {
  state.rounds.put("r", Round { ..sample_round(), stage })
}

fn allocating_state() -> State {
  var state = open_state()
  set_stage(edit state, :allocating(1))
  state
}

// Publishes the round, with these sections for each student.
fn publish_with(edit state: State, timetables: [(Str, List<Int>)]) {
  set_stage(edit state, :published([]))
  for (id, sections) in timetables {
    timetable = Set.of(sections)
    placement = Placement { budget: 100_000, bought: timetable, kept: timetable, timetable }
    state.placements.put(("r", id), placement)
  }
}

test "only staff close a round early, and a closed round only moves forward" {
  expect is_allowed(open_state(), "staff", state => set_stage(edit state, :allocating(1)))
  expect not is_allowed(open_state(), "", state => set_stage(edit state, :allocating(1)))
  expect is_allowed(open_state(), "", state => set_stage(edit state, :allocating(1)), closing_time)
  expect not is_allowed(open_state(), "staff", state => publish_with(edit state, [("ann", [])]))
  expect not is_allowed(open_state(), "staff", state => state.rounds.remove("r"))

  stage: Stage = each(:collecting, :allocating(2))
  expect not is_allowed(allocating_state(), "staff", state => set_stage(edit state, stage))
  expect not is_allowed(allocating_state(), "ann", state => set_preferences(edit state, "ann"))
  expect not is_allowed(allocating_state(), "", state => {
    publish_with(edit state, [("ann", [])])
    _ = state.rounds.update("r", round => { round.catalog.sections[0].benches = 9 })
  })
}

test "results are saved once, as their round is published" {
  var before = allocating_state()
  expect is_allowed(before, "", state => publish_with(edit state, [("ann", [3])]))
  publish_with(edit before, [("ann", [3])])
  expect not is_allowed(before, "staff", state => publish_with(edit state, [("ann", [2])]))
  expect not is_allowed(before, "staff", state => state.placements.remove(("r", "ann")))
}

test "everyone has a valid timetable, and no section is overbooked" {
  var before = allocating_state()
  for id in ["ann", "bo"] {
    before.enrollments.put(("r", id), Enrollment { name: id, completed: ["GEN"] })
  }

  add_student(edit before, "cy")
  expect is_allowed(before, "", state => publish_with(edit state, [
    ("ann", [0, 3]),
    ("bo", [1, 2]),
    ("cy", [2, 3]),
  ]))

  wrong: List<(Str, List<Int>)> = each(
    [("ann", [0]), ("bo", [0]), ("cy", [])],    // two students at one bench
    [("ann", [0, 2]), ("bo", []), ("cy", [])],  // a clash
    [("ann", [0, 1]), ("bo", []), ("cy", [])],  // two sections of one course
    [("ann", []), ("bo", []), ("cy", [0])],     // a missing prerequisite
    [("ann", [4]), ("bo", []), ("cy", [])],     // no such section
    [("ann", []), ("bo", []), ("dee", [])],     // the wrong student
    [("ann", []), ("bo", []), ("cy", []), ("dee", [])],
  )
  expect not is_allowed(before, "", state => publish_with(edit state, wrong))
}

// ## Add/drop

// Ann holds ORG-A, and Bo, who has completed nothing, holds BIO-A.
fn published_state() -> State {
  var state = allocating_state()
  state.enrollments.put(("r", "ann"), Enrollment { name: "ann", completed: ["GEN"] })
  add_student(edit state, "bo")
  publish_with(edit state, [("ann", [0]), ("bo", [3])])
  state
}

fn start_add_drop(edit state: State) {
  state.add_drops.put("r", AddDrop { ends_at: closing_time, benches: [1, 1, 2, 2] })
  set_schedule(edit state, "ann", [0])
  set_schedule(edit state, "bo", [3])
}

test "only staff set add/drop's end and benches, and only after publishing" {
  var before = published_state()
  expect is_allowed(before, "staff", state => start_add_drop(edit state))
  expect not is_allowed(before, "ann", state => start_add_drop(edit state))
  expect not is_allowed(allocating_state(), "staff", state => start_add_drop(edit state))
  start_add_drop(edit before)
  expect not is_allowed(before, "staff", state => state.add_drops.remove("r"))
}

// Gives the student these places, and requests that are each a section and what it gives up.
fn set_schedule(edit state: State, id: Str, places: [Int], asked: [(Int, Int?)] = []) {
  requests = asked.map(((section, give_up)) => schedule.Request { section, give_up, serial: 1 })
  own = Schedule { places: Set.of(places), requests }
  state.schedules.put(("r", id), Frozen.of(own))
}

test "only a student makes their requests, and only after publishing" {
  user = each("ann", "bo", "staff")
  expect is_allowed(
    published_state(),
    user,
    state => set_schedule(edit state, "ann", [0], [(1, 0)]),
  ) == (user == "ann")
  expect not is_allowed(
    open_state(),
    user,
    state => set_schedule(edit state, "ann", [], [(3, none)]),
  )
}

fn running_state() -> State {
  var state = published_state()
  start_add_drop(edit state)
  state
}

test "places only change during add/drop and are never taken away, unless they're released" {
  var before = running_state()
  expect is_allowed(before, "ann", state => set_schedule(edit state, "ann", []))
  expect not is_allowed(before, "ann", state => set_schedule(edit state, "ann", []), closing_time)
  expect not is_allowed(published_state(), "ann", state => set_schedule(edit state, "ann", []))
  expect not is_allowed(before, each("bo", "staff"), state => set_schedule(edit state, "ann", []))

  set_schedule(edit before, "ann", [0], [(1, 0), (3, none)])
  expect is_allowed(before, "bo", state => set_schedule(edit state, "ann", [1]))
  expect not is_allowed(before, "bo", state => set_schedule(edit state, "ann", [3]))
}

test "a request keeps its age, until its student cancels it, gets a place or is withdrawn" {
  var before = running_state()
  set_schedule(edit before, "ann", [0], [(1, 0), (2, 0)])
  _ = before.add_drops.update("r", add_drop => { add_drop.benches = [1, 0, 0, 2] })
  user = each("ann", "bo", "staff")
  expect is_allowed(before, user, state => set_schedule(edit state, "ann", [0], [(1, 0)]))
    == (user == "ann")
  expect not is_allowed(before, user, state => {
    var own: Schedule = copy state.schedule(("r", "ann"))
    own.requests[1].serial = 2
    state.schedules.put(("r", "ann"), Frozen.of(own))
  })

  _ = before.add_drops.update("r", add_drop => { add_drop.benches[1] = 1 })
  expect is_allowed(before, user, state => set_schedule(edit state, "ann", [1]))
}

test "add/drop leaves every timetable valid" {
  expect is_allowed(running_state(), "ann", state => set_schedule(edit state, "ann", [0, 3]))
  (id, places): (Str, List<Int>) = each(("ann", [0, 1]), ("ann", [0, 2]), ("bo", [1, 3]))
  expect not is_allowed(running_state(), id, state => set_schedule(edit state, id, places))
  expect not is_allowed(running_state(), "bo", state => {
    set_schedule(edit state, "bo", [3], [(0, none)])
  })
}

test "no section is overbooked, or has a bench that's waited for" {
  var before = running_state()
  expect not is_allowed(before, "ann", state => set_schedule(edit state, "ann", [0], [(3, none)]))
  _ = before.add_drops.update("r", add_drop => { add_drop.benches[3] = 1 })
  expect not is_allowed(before, "ann", state => set_schedule(edit state, "ann", [0, 3]))
  expect is_allowed(before, "ann", state => set_schedule(edit state, "ann", [0], [(3, none)]))

  set_schedule(edit before, "ann", [0], [(3, none)])
  benches: Size = each(0, 2)
  expect not is_allowed(before, "staff", state => {
    _ = state.add_drops.update("r", add_drop => { add_drop.benches[3] = benches })
  })
}

test "during add/drop staff enroll and withdraw students" {
  user = each("staff", "cy")
  expect is_allowed(running_state(), user, state => add_student(edit state, "cy"))
    == (user == "staff")
  expect not is_allowed(published_state(), user, state => add_student(edit state, "cy"))
  expect not is_allowed(running_state(), user, state => add_student(edit state, "cy"), closing_time)
}

test "a withdrawn student keeps the transcript behind their result, and no places" {
  (keeps_transcript, frees_places) = (each(false, true), each(false, true))
  expect (keeps_transcript and frees_places) == is_allowed(running_state(), "staff", state => {
    state.enrollments.remove(("r", "ann"))
    if keeps_transcript { state.closing_transcripts.put(("r", "ann"), ["GEN"]) }
    if frees_places { set_schedule(edit state, "ann", []) }
  })

  expect not is_allowed(running_state(), "staff", state => {
    state.closing_transcripts.put(("r", "ann"), [])
  })
}

// ## Corrections

// Replaces the student's transcript, and keeps the one that they had at closing.
fn set_transcript(edit state: State, id: Str, completed: Completed) {
  key: (Text, Text) = ("r", id)
  state.closing_transcripts.put(key, state.closing_transcript(key) else panic("not enrolled"))
  state.enrollments.put(key, Enrollment { name: id, completed })
}

test "only staff correct a transcript, from publishing until add/drop ends" {
  user = each("staff", "bo", "ann", "")
  for before in [published_state(), running_state()] {
    expect is_allowed(before, user, state => set_transcript(edit state, "bo", ["GEN"]))
      == (user == "staff")
  }

  for before in [open_state(), allocating_state(), running_state()] {
    expect not is_allowed(
      before,
      user,
      state => set_transcript(edit state, "ann", ["GEN", "MATH"]),
      closing_time,
    )
  }
}

test "a correction keeps the transcript behind a result" {
  expect not is_allowed(running_state(), "staff", state => {
    state.enrollments.put(("r", "bo"), Enrollment { name: "bo", completed: ["GEN"] })
  })
}

// Bo has completed GEN, and waits for ORG-A.
fn with_request(take state: State) -> State {
  set_transcript(edit state, "bo", ["GEN"])
  set_schedule(edit state, "bo", [3], [(0, none)])
  state
}

fn set_hold(edit state: State, is_on_hold: Bool) {
  var own: Schedule = copy state.schedule(("r", "bo"))
  own.requests[0].is_on_hold = is_on_hold
  state.schedules.put(("r", "bo"), Frozen.of(own))
}

test "a transcript covers its student's places, and just the requests that aren't on hold" {
  var before = with_request(each(published_state(), running_state()))
  expect not is_allowed(before, "staff", state => set_transcript(edit state, "ann", []))

  (changes_transcript, changes_hold) = (each(false, true), each(false, true))
  for is_on_hold in [true, false] {
    completed: Completed = if is_on_hold { [] } else { ["GEN"] }
    expect (changes_transcript == changes_hold) == is_allowed(before, "staff", state => {
      if changes_transcript { set_transcript(edit state, "bo", completed) }
      if changes_hold { set_hold(edit state, is_on_hold) }
    })

    set_transcript(edit before, "bo", completed)
    set_hold(edit before, is_on_hold)
  }
}

test "a request on hold may leave a bench empty, and can't be granted" {
  var before = with_request(running_state())
  set_transcript(edit before, "bo", [])
  set_hold(edit before, true)
  is_granted = each(false, true)
  expect is_granted != is_allowed(before, "ann", state => {
    set_schedule(edit state, "ann", [])
    if is_granted { set_schedule(edit state, "bo", [0, 3]) }
  })
}

test "staff release just the places that a correction leaves without a prerequisite" {
  var before = each(published_state(), running_state())
  set_schedule(edit before, "ann", [0, 3])
  (completed, places): (Completed, List<Int>) = (each([], ["GEN"]), each([3], []))
  expect (completed.is_empty() and places == [3]) == is_allowed(before, "staff", state => {
    set_transcript(edit state, "ann", completed)
    set_schedule(edit state, "ann", places)
  })
}

test "a release before the start gives nobody a place" {
  expect not is_allowed(with_request(published_state()), "staff", state => {
    set_transcript(edit state, "ann", [])
    set_schedule(edit state, "ann", [])
    set_schedule(edit state, "bo", [0, 3])
  })
}
