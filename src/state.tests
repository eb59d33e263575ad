// These tests break each rule in `State.rules` on purpose. The routes never do, so nothing else
// would notice if a rule were weakened or removed.
import ./samples

const closing_time = Moment.epoch() + 24h

fn sample_round() -> Round {
  Round { title: "Spring", closes_at: closing_time, catalog: samples.chemistry() }
}

// Returns whether the rules let this user make this edit. The user "staff" has the staff role.
fn is_allowed(
  before: State,
  user_id: Str,
  make_edit: fn(edit State),
  now: Moment = Moment.epoch(),
) -> Bool {
  role = if user_id == "staff" { staff_role } else { 0 }
  var after = copy before, tx = saved_state.fake_tx(user_id, now, role)
  make_edit(edit after)
  saved_state.run_rules(before, after, edit tx)
  tx.broken_rule is none
}

test "only staff set up a round" {
  expect is_allowed(State {}, "staff", state => state.rounds.put("r", sample_round()))
  expect not is_allowed(State {}, "ann", state => state.rounds.put("r", sample_round()))
}
