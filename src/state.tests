// These tests break each rule in `State.rules` on purpose. The routes never do, so nothing else
// would notice if a rule were weakened or removed.
import ./samples

const closing_time = Moment.epoch() + 24h

fn sample_round() -> Round {
  Round { title: "Spring", closes_at: closing_time, catalog: samples.chemistry() }
}

// Ann is enrolled in the round "r", which is open.
fn open_state() -> State {
  var state = State {}
  state.rounds.put("r", sample_round())
  add_student(edit state, "ann")
  state
}

fn add_student(edit state: State, id: Str) {
  state.enrollments.put(("r", id), Enrollment { name: id, completed: [] })
}

// Returns whether the rules let this user make this edit. The user "staff" has the staff role.
fn is_allowed(
  before: State,
  user_id: Str,
  make_edit: fn(edit State),
  now: Moment = Moment.epoch(),
) -> Bool {
  role = if user_id == "staff" { staff_role } else { 0 }
  var after = copy before, tx = saved_state.fake_tx(user_id, now, role)
  make_edit(edit after)
  saved_state.run_rules(before, after, edit tx)
  tx.broken_rule is none
}

test "only staff set up a round" {
  expect is_allowed(State {}, "staff", state => state.rounds.put("r", sample_round()))
  expect not is_allowed(State {}, "ann", state => state.rounds.put("r", sample_round()))
}

test "only staff enroll students, and only before closing" {
  expect is_allowed(open_state(), "staff", state => add_student(edit state, "bo"))
  expect not is_allowed(open_state(), "bo", state => add_student(edit state, "bo"))
  expect not is_allowed(open_state(), "staff", state => add_student(edit state, "bo"), closing_time)
  expect not is_allowed(open_state(), "ann", state => {
    state.enrollments.put(("r", "ann"), Enrollment { name: "ann", completed: ["GEN"] })
  })
}

fn set_preferences(edit state: State, id: Str) {
  state.preferences.put(("r", id), samples.wanting(1, [("BIO-A", 50)]))
}

test "only a student sets their preferences, and only before closing" {
  var before = open_state()
  expect is_allowed(before, "ann", state => set_preferences(edit state, "ann"))
  expect not is_allowed(
    before,
    each("bo", "staff", ""),
    state => set_preferences(edit state, "ann"),
  )
  expect not is_allowed(before, "ann", state => set_preferences(edit state, "ann"), closing_time)

  set_preferences(edit before, "ann")
  expect not is_allowed(before, "staff", state => state.preferences.remove(("r", "ann")))
}
