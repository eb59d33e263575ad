// Every way in which the stored data changes. Each method refuses what State.rules would, with a
// reason that the caller can act on.
part of state

// Returns the new round's id.
pub fn State.add_round(edit self, edit tx: Tx, _staff: Staff<Text>, take round: Round) -> Text {
  check_is_open(round, tx.now)
  check_meetings(round.catalog)
  id = tx.new_id()
  @rounds.insert(id, round)
  id
}

// Preferences are kept, even for a section that's gone. Closing ignores whatever no longer applies.
pub fn State.revise_round(
  edit self,
  tx: Tx,
  _staff: Staff<Text>,
  round_id: Str,
  take round: Round,
) {
  @check_time(:revise, round_id, tx.now)
  check_is_open(round, tx.now)
  check_meetings(round.catalog)
  @rounds.put(round_id, round)
}

fn check_is_open(round: Round, now: Moment) {
  error.check(round.is_open(now), "closes_at must be in the future", code: "closes_in_past")
}

fn check_meetings(offered: Catalog) {
  claim succeeds == every section in offered.sections { section.can_be_attended() }

  index = offered.sections.find_where(section => section.clashes_with_itself()) else return
  refusal = error.bad_request("must not overlap each other")
  fail error.with_field(refusal, "catalog.sections[{index}].meetings")
}

// Staff check with the student whose account it is, so an unconfirmed email address is as good as
// any other name.
fn account_named(tx: Tx, name: Str) -> Member? { tx.members.any_by_name(name) }

// Enrolls the account that has this name, or corrects it if it's enrolled already.
pub fn State.enroll_or_correct(
  edit self,
  tx: Tx,
  _staff: Staff<Text>,
  round_id: Str,
  name: Str,
  completed: Completed,
  release: Bool,
) -> Enrollment {
  account = account_named(tx, name)
  if account is some(member) and @enrollments.has((round_id, member.id)) {
    @correct((round_id, member.id), completed, release, tx.now)
  } else {
    @enroll(round_id, account, completed, tx.now)
  }
}

fn State.enroll(
  edit self,
  round_id: Str,
  account: Member?,
  completed: Completed,
  now: Moment,
) -> Enrollment {
  @check_time(:enroll, round_id, now)
  member =
    account else fail error.new(404, "nobody has joined by that name", code: "no_such_account")
  if @enrollments.count_under(round_id) >= max_students {
    fail error.conflict("the round has as many students as it can take", code: "round_full")
  }

  enrollment = Enrollment { name: member.name, completed }
  @enrollments.insert((round_id, member.id), enrollment)
  enrollment
}

// Replaces an enrolled student's transcript. With `release`, it takes any places that the new list
// lacks a prerequisite for.
fn State.correct(
  edit self,
  key: (Text, Text),
  completed: Completed,
  release: Bool,
  now: Moment,
) -> Enrollment {
  claim if succeeds { @enrollments.row(key)?.completed == completed }
  claim if fails { identical(self, old self) }

  @check_time(:correct, key.0, now)
  was = error.found(@enrollments.get(key))
  if @is_published(key.0) {
    @correct_schedule(key, completed, release, now)
    @keep_closing_transcript(key, was.completed)
  }

  enrollment = Enrollment { ..was, completed }
  @enrollments.put(key, enrollment)
  enrollment
}

fn State.correct_schedule(
  edit self,
  key: (Text, Text),
  completed: Completed,
  release: Bool,
  now: Moment,
) {
  offered = @published(key.0).catalog
  own = @schedule(key)
  corrected = Frozen.of(own.after_correction(offered, completed, release))
  if corrected == own { return }
  @schedules.put(key, corrected)
  @serve_line(key.0, offered, now)
}

// A result depends on the transcript at closing, so the first to be replaced or removed is saved.
fn State.keep_closing_transcript(edit self, key: (Text, Text), completed: Completed) {
  if @placements.has(key) and not @closing_transcripts.has(key) {
    @closing_transcripts.insert(key, completed)
  }
}

pub fn State.withdraw(edit self, tx: Tx, _staff: Staff<Text>, round_id: Str, name: Str) {
  @check_time(:withdraw, round_id, tx.now)
  key: (Text, Text) = (round_id, error.found(account_named(tx, name)).id)
  completed = error.found(@enrollments.get(key)).completed
  @enrollments.remove(key)
  if not @is_published(round_id) { return @preferences.remove(key) }

  // Their result and preferences stay, for if they're enrolled again.
  @keep_closing_transcript(key, completed)
  @schedules.put(key, Frozen.of(Schedule { places: Timetable() }))
  @serve_line(round_id, @published(round_id).catalog, tx.now)
}

// Saves the caller's preferences, in place of any earlier ones.
pub fn State.submit(edit self, tx: Tx, round_id: Str, wanted: Preferences) {
  // It's accepted from any enrolled student, in time, who may take each section that they list.
  claim succeeds
    == ((old @enrollments).row((round_id, tx.user_id)) is some(own)
      and (old @rounds).row(round_id) is some(saved)
      and saved.stage is :collecting
      and tx.now < saved.closes_at
      and wanted.is_admissible(saved.catalog, own.completed))
  claim if succeeds { @preferences.row((round_id, tx.user_id)) == wanted }

  enrollment = error.found(@enrollments.get((round_id, tx.user_id)))
  @check_time(:submit, round_id, tx.now)
  round = error.found(@rounds.get(round_id))
  wanted.check_against(round.catalog, enrollment.completed)
  @preferences.put((round_id, tx.user_id), wanted)
}

pub fn State.closing_times(self) -> store.Times<Text> { @rounds.times(it => it.closes) }

pub fn State.close(edit self, tx: Tx, round_id: Str, seed: Int) {
  var round = error.found(@rounds.get(round_id))
  if round.stage is not :collecting { fail already_closed() }
  if round.is_open(tx.now) and tx.role < staff_role { fail error.forbidden() }
  round.closes_at = min(round.closes_at, tx.now)
  round.stage = :allocating(seed)
  @rounds.put(round_id, round)
}

// Everyone's result is saved in one change, so nobody sees part of an allocation.
pub fn State.publish(edit self, round_id: Str, student_ids: [Text], outcome: Allocation) {
  claim @rounds.row(round_id) is some(saved) and saved.stage == :published(outcome.sections)
  claim every student, id in student_ids {
    identical(@placements.row((round_id, id)), outcome.placements.get(student))
  }

  var round = @rounds.get(round_id) else panic("a round is never removed")
  if round.stage is not :allocating(_) { panic("a round has one job, which finishes once") }
  round.stage = :published(outcome.sections)
  @rounds.put(round_id, round)
  for student, id in student_ids {
    @placements.insert((round_id, id), outcome.placements[student])
  }
}

// ## Add/drop

// Starts add/drop, or moves its end.
pub fn State.set_end_of_add_drop(
  edit self,
  tx: Tx,
  _staff: Staff<Text>,
  round_id: Str,
  ends_at: Moment,
) -> Occupancy {
  round = @published(round_id)
  if not @add_drops.update(round_id, add_drop => { add_drop.ends_at = ends_at }) {
    @start_add_drop(round_id, AddDrop { ends_at, benches: round.catalog.benches() })
  }

  @serve_line(round_id, round.catalog, tx.now)
  @occupancy_of(round_id, round)
}

pub fn State.set_benches(
  edit self,
  tx: Tx,
  _staff: Staff<Text>,
  round_id: Str,
  code: Str,
  benches: Benches,
) -> Occupancy {
  round = @published(round_id)
  section = error.found(round.catalog.find_section(code))
  @check_time(:set_benches, round_id, tx.now)
  if benches < @headcounts(round_id, round.catalog.sections.size).filled[section] {
    fail error.conflict("more benches than that are filled", code: "overbooked")
  }

  _ = @add_drops.update(round_id, add_drop => { add_drop.benches[section] = benches })
  @serve_line(round_id, round.catalog, tx.now)
  @occupancy_of(round_id, round)
}

// Every change to a schedule, a bench or the end of add/drop finishes with this.
fn State.serve_line(edit self, round_id: Str, offered: Catalog, now: Moment) {
  if @phase(round_id, now) is not some(:during_add_drop) { return }
  benches = @add_drops.get(round_id)?.benches else panic("add/drop has started")
  line = @line(round_id)
  var served = line.map(((_, own)) => own)
  waiting_line.serve(offered, benches, edit served)
  for student, (id, was) in line {
    if served[student] != was { @schedules.put((round_id, id), served[student].schedule) }
  }
}

// Asks for a place for the caller.
pub fn State.ask(edit self, tx: Tx, round_id: Str, code: Str, give_up: Code?) -> OwnTimetable {
  @requests_made += 1
  serial = @requests_made
  @edit_own_schedule(tx, :ask, round_id, code, (own, target) => {
    own.ask(target.catalog, target.completed, target.section, give_up, serial)
  })
}

// Cancels one of the caller's requests.
pub fn State.cancel(edit self, tx: Tx, round_id: Str, code: Str) -> OwnTimetable {
  @edit_own_schedule(tx, :cancel, round_id, code, (own, target) => own.cancel(target.section))
}

// Drops one of the caller's places.
pub fn State.drop(edit self, tx: Tx, round_id: Str, code: Str) -> OwnTimetable {
  @edit_own_schedule(tx, :drop, round_id, code, (own, target) => own.drop(target.section))
}

// The section that a student has named, and what's needed to judge whether they may have it.
data Target { catalog: Catalog, section: Int, completed: Completed }

// The order of the lookups is the order of their refusals.
fn State.edit_own_schedule(
  edit self,
  tx: Tx,
  action: Action,
  round_id: Str,
  code: Str,
  make_edit: fn(edit Schedule, Target) fails error.Error,
) -> OwnTimetable {
  key: (Text, Text) = (round_id, tx.user_id)
  completed = error.found(@enrollments.get(key)).completed
  offered = @published(round_id).catalog
  section = error.found(offered.find_section(code))
  @check_time(action, round_id, tx.now)

  target = Target { catalog: offered, section, completed }
  var own: Schedule = copy @schedule(key)
  make_edit(edit own, target)
  @schedules.put(key, Frozen.of(own))
  @serve_line(round_id, target.catalog, tx.now)
  @timetable_of(key, target.catalog)
}
