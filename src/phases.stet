// What may happen when. Changes ask `State.check_time`. The rules name the phases themselves, so
// that they don't share a slip in the table.
part of state

// A round passes through these in order, except that staff can move add/drop's end after it's over.
type Phase = open | allocating | before_add_drop | during_add_drop | after_add_drop

// Returns none if there's no such round.
fn State.phase(self, round_id: Str, now: Moment) -> Phase? {
  @rounds.read(round_id, round => {
    if round.is_open(now) { return Phase.open }
    if round.stage is not :published(_) { return :allocating }
    ends_at = @add_drops.read(round_id, add_drop => add_drop.ends_at) else return :before_add_drop
    if now < ends_at { :during_add_drop } else { :after_add_drop }
  })
}

// This is for where the time makes no difference. `get` would copy the whole catalog.
fn State.is_published(self, round_id: Str) -> Bool {
  @rounds.read(round_id, round => round.stage is :published(_)) == true
}

type Action = revise | submit | enroll | withdraw | correct | ask | cancel | drop | set_benches

table is_in_time(action: Action, phase: Phase) -> Bool {
  :revise or :submit    | :open                                => true
  :enroll or :withdraw  | :open or :during_add_drop            => true
  :correct              | :open or :before_add_drop or :during_add_drop => true
  :ask                  | :before_add_drop or :during_add_drop => true
  :cancel               | :before_add_drop or :during_add_drop or :after_add_drop => true
  :drop or :set_benches | :during_add_drop                     => true
  _                     | _                                    => false
}

// Refuses the action unless there's such a round, and its phase allows it.
fn State.check_time(self, action: Action, round_id: Str, now: Moment) {
  if is_in_time(action, error.found(@phase(round_id, now))) { return }
  fail match action {
    :revise | :submit | :enroll | :withdraw | :correct => already_closed()
    :ask | :cancel | :drop | :set_benches =>
      error.conflict("add/drop isn't running", code: "closed")
  }
}

fn already_closed() -> error.Error { error.conflict("the round has closed", code: "closed") }
