// The stored data, and the rules that every change has to follow. The tables are private, so routes
// reach them only through the methods in access.stet and changes.stet.
part access, changes, privacy

import error
import server/http { MaybeStaff, SignedIn, Staff }
import server/members { Member }
import server/saved_state { Tx }
import server/store
import ./allocation { Allocation, Applicant, Placement, SectionOutcome }
import ./catalog { Benches, Catalog, Code, Completed, Timetable }
import ./preferences { Preferences }
import ./ruled_out { RuledOut }
import ./schedule { Schedule }
import ./waiting_line

pub const staff_role = 1
pub const max_students = 5_000  // in one round

pub type Title = Text where not it.is_blank() and it.size <= 200, "must be 1 to 200 bytes of text"

// `allocating` holds the seed of the lottery, which is drawn once, at closing. `published` has an
// outcome for each section of the catalog.
pub type Stage = collecting | allocating(Int) | published(List<SectionOutcome>)

// One allocation of places, such as a term's.
pub data Round { title: Title, closes_at: Moment, catalog: Catalog, stage: Stage = :collecting }

// The deadline holds even if the step that closes the round is late.
pub fn Round.is_open(self, now: Moment) -> Bool { @stage is :collecting and now < @closes_at }

data RoundIndexes { closes: store.Due }

RoundIndexes is store.Indexes<Text, Round> {
  fn add_keys(edit self, _id: Text, round: Round) {
    if round.stage is :collecting { @closes.add(round.closes_at) }
  }
}

// Staff say what a student has completed, so that nobody can vouch for their own prerequisites.
pub data Enrollment { name: Text, completed: Completed }

data EnrollmentIndexes { student: store.Index<Text> }

EnrollmentIndexes is store.Indexes<(Text, Text), Enrollment> {
  fn add_keys(edit self, key: (Text, Text), _enrollment: Enrollment) { @student.add(key.1) }
}

// A published round has this once staff have started add/drop. `benches` is in the catalog's order,
// and takes over from the catalog's own, which stay as published.
data AddDrop { ends_at: Moment, benches: List<Size> }

// A student's rows are keyed by the round's id and then their own.
pub type State {
  rounds: store.Table<Text, Round, store.InMemory, RoundIndexes> = store.Table(),
  enrollments: store.Table<(Text, Text), Enrollment, store.InMemory, EnrollmentIndexes> =
    store.Table(),
  preferences: store.Table<(Text, Text), Preferences> = store.Table(),
  placements: store.Table<(Text, Text), Placement> = store.Table(),
  add_drops: store.Table<Text, AddDrop> = store.Table(),

  // A student without one holds what was published. From the start of add/drop, everyone who holds
  // a place has one. They're Frozen so that a walk over a whole round copies nothing.
  schedules: store.Table<(Text, Text), Frozen<Schedule>> = store.Table(),
  requests_made: Int = 0,

  // What a student had completed at closing, if they've been corrected or withdrawn since. Their
  // result depends on it.
  closing_transcripts: store.Table<(Text, Text), Completed> = store.Table(),
}

pub State is store.Tables

pub const database = saved_state.Database<State>.new()

pub State is saved_state.Stored {
  keeps_members = true
  keeps_jobs = true

  fn rules(before: State, after: State, edit tx: Tx) {
    // A new table won't compile until it's listed here.
    State {
      rounds,
      enrollments,
      preferences,
      placements,
      add_drops,
      schedules,
      requests_made: _,
      closing_transcripts,
    } = after

    is_staff = tx.role >= staff_role

    rounds_move_forward = rounds.all_changes(before.rounds, (_, old_round, new_round) => {
      new_round is some(round) and may_become(old_round, round, is_staff, tx.now)
    })

    kept_rounds_move_forward = tx.keeps_rule(
      "staff set up a round, and once closed it only moves forward",
      rounds_move_forward,
    )
    proved require kept_rounds_move_forward

    // A round that's older than this rule may break it, and can still be closed as it is.
    no_self_clash = rounds.all_changes(before.rounds, (_, old_round, new_round) => {
      round = new_round else return true
      is_closing = round.stage is not :collecting and old_round?.catalog == round.catalog
      is_closing or not round.catalog.sections.any(section => section.clashes_with_itself())
    })

    kept_no_self_clash =
      tx.keeps_rule("no section that staff save clashes with itself", no_self_clash)
    proved require kept_no_self_clash

    only_staff_enroll = enrollments.all_changes(before.enrollments, ((round_id, _), was, own) => {
      is_late = if was is none or own is none {
        before.is_add_drop_running(round_id, tx.now)
      } else {
        before.takes_requests(round_id, tx.now)
      }

      is_staff and (before.is_open(round_id, tx.now) or is_late)
    })

    kept_only_staff_enroll = tx.keeps_rule(
      "only staff enroll or correct students, before closing or in time for add/drop",
      only_staff_enroll,
    )
    proved require kept_only_staff_enroll

    // Before closing, a withdrawn student's preferences go with their enrollment.
    stay_sealed = preferences.all_changes(before.preferences, (key, _, submitted) => {
      (round_id, student_id) = key
      is_withdrawal = submitted is none and not enrollments.has(key)
      before.is_open(round_id, tx.now) and (student_id == tx.user_id or is_withdrawal)
    })

    kept_stay_sealed =
      tx.keeps_rule("only a student sets their preferences, and only before closing", stay_sealed)
    proved require kept_stay_sealed

    results_are_final = placements.all_changes(before.placements, ((round_id, _), _, _) => {
      not before.is_published(round_id) and after.is_published(round_id)
    })

    kept_results_are_final =
      tx.keeps_rule("results are saved once, as their round is published", results_are_final)
    proved require kept_results_are_final

    transcripts_are_kept = enrollments.all_changes(before.enrollments, (key, _, _) => {
      before.is_open(key.0, tx.now) or keeps_closing_transcript(before, after, key)
    })
      and closing_transcripts.all_changes(before.closing_transcripts, (key, _, _) => {
        keeps_closing_transcript(before, after, key)
      })

    kept_transcripts_are_kept =
      tx.keeps_rule("the transcript behind a result never changes", transcripts_are_kept)
    proved require kept_transcripts_are_kept

    // `allocate` is proved to keep these rules. It runs outside the change that saves its results,
    // so this checks the way from there to the saved rows.
    results_are_valid = rounds.all_changes(before.rounds, (round_id, _, _) => {
      not after.is_published(round_id) or after.has_valid_results(round_id)
    })

    tx.guard_rule("everyone has a valid timetable, and no section is overbooked", results_are_valid)

    only_staff_run_add_drop = add_drops.all_changes(before.add_drops, (round_id, _, add_drop) => {
      is_staff and before.is_published(round_id) and add_drop is not none
    })

    kept_only_staff_run_add_drop = tx.keeps_rule(
      "only staff set add/drop's end and benches, and only after publishing",
      only_staff_run_add_drop,
    )
    proved require kept_only_staff_run_add_drop

    requests_are_own = schedules.all_changes(before.schedules, (key, _, _) => {
      (round_id, student_id) = key
      was = before.schedule(key)
      is_asking = after.schedule(key).requests.any(request => {
        not was.requests.any(earlier => earlier.section == request.section)
      })

      before.is_published(round_id) and (student_id == tx.user_id or not is_asking)
    })

    tx.guard_rule(
      "only a student makes their requests, and only after publishing",
      requests_are_own,
    )

    // A grant may make a student's other requests lapse.
    requests_are_kept = schedules.all_changes(before.schedules, (key, _, _) => {
      (was, own) = (before.schedule(key), after.schedule(key))
      may_end =
        key.1 == tx.user_id or not enrollments.has(key) or not was.places.has_all(own.places)
      was.requests.all(earlier => {
        serial = own.requests.first_where(request => request.section == earlier.section)?.serial
        serial == earlier.serial or (serial is none and may_end)
      })
    })

    tx.guard_rule(
      "a request keeps its age, until its student cancels it, gets a place or is withdrawn",
      requests_are_kept,
    )

    // Staff release a place by saving a transcript that lacks one of its prerequisites.
    places_are_kept = schedules.all_changes(before.schedules, (key, _, _) => {
      (round_id, student_id) = key
      (was, own) = (before.schedule(key), after.schedule(key))
      gone = was.places.filter(place => {
        not own.places.has(place) and not (is_staff and after.lacks_prerequisite(key, place))
      })

      if not after.is_add_drop_running(round_id, tx.now) {
        return gone.is_empty() and was.places.has_all(own.places)
      }

      student_id == tx.user_id
        or not enrollments.has(key)
        or gone.all(place => was.has_exchanged(place, own.places))
    })

    tx.guard_rule(
      "places only change during add/drop and are never taken away, unless they're released",
      places_are_kept,
    )

    leavers_hold_nothing = enrollments.all_changes(before.enrollments, (key, _, own) => {
      left = after.schedule(key)
      own is not none or (left.places.is_empty() and left.requests.is_empty())
    })

    tx.guard_rule("a withdrawn student has no places or requests", leavers_hold_nothing)

    stay_valid = schedules.all_changes(before.schedules, (key, _, _) => {
      after.has_valid_schedule(key, before.schedule(key))
    })

    tx.guard_rule("add/drop leaves every timetable valid", stay_valid)

    stay_qualified = enrollments.all_changes(before.enrollments, (key, _, own) => {
      completed = own?.completed else return true
      planned = after.schedule(key)
      after.agrees_with(key.0, completed, planned.sections_in_force(), planned.sections_on_hold())
    })

    tx.guard_rule(
      "a transcript covers its student's places, and just the requests that aren't on hold",
      stay_qualified,
    )

    benches_are_used = changed_add_drops(before, after)
      .all(round_id => { after.makes_good_use_of_benches(round_id, tx.now) })

    tx.guard_rule("no section is overbooked, or has a bench that's waited for", benches_are_used)
  }
}

fn State.has_valid_results(self, round_id: Str) -> Bool {
  offered = @rounds.get(round_id)?.catalog else return false
  if @placements.count_under(round_id) != @enrollments.count_under(round_id) { return false }

  var filled = List.filled(offered.sections.size, 0)
  for row in @enrollments.all().under(round_id) {
    placement = @placements.get(row.key()) else return false
    if not offered.is_valid_timetable(row.value().completed, placement.timetable) { return false }
    for index in placement.timetable { filled[index] += 1 }
  }

  every index, section in offered.sections { filled[index] <= section.benches }
}

fn keeps_closing_transcript(before: State, after: State, key: (Text, Text)) -> Bool {
  was = before.closing_transcript(key) else return true
  not before.placements.has(key) or after.closing_transcript(key) == was
}

// Until closing, this is the transcript as it stands.
fn State.closing_transcript(self, key: (Text, Text)) -> Completed? {
  @closing_transcripts.get(key) else @enrollments.get(key)?.completed
}

// The transcript has the prerequisites of each section in `met`, and of none in `unmet`.
fn State.agrees_with(
  self,
  round_id: Str,
  completed: [Code],
  met: Set<Int>,
  unmet: Set<Int>,
) -> Bool {
  @rounds.read(round_id, round => {
    offered = round.catalog
    met.all(index => offered.is_qualified(completed, offered.sections[index]))
      and not unmet.any(index => offered.is_qualified(completed, offered.sections[index]))
  }) == true
}

fn State.lacks_prerequisite(self, key: (Text, Text), section: Int) -> Bool {
  @enrollments.get(key) is some(student)
    and @agrees_with(key.0, student.completed, met: Set(), unmet: Set.of([section]))
}

// A prerequisite is looked at here only when the section is asked for, or goes on or off hold,
// which keeps the start of a large add/drop quick. The rule on transcripts looks again whenever one
// changes.
fn State.has_valid_schedule(self, key: (Text, Text), was: Schedule) -> Bool {
  own = @schedule(key)
  added = own.sections_in_force().difference(was.sections_in_force())
  put_on_hold = own.sections_on_hold().difference(was.sections_on_hold())
  fits = @rounds.read(key.0, round => {
    own.places.size <= schedule.max_places
      and round.catalog.is_free_of_conflicts(own.places)
      and not added.any(index => round.catalog.sections[index].clashes_with_itself())
  })

  if fits != true { return false }
  if added.is_empty() and put_on_hold.is_empty() { return true }
  @enrollments.get(key) is some(student)
    and @agrees_with(key.0, student.completed, added, put_on_hold)
}

// Returns the rounds in which a schedule, a bench or the end of add/drop has changed.
fn changed_add_drops(before: State, after: State) -> Set<Text> {
  var round_ids = Set<Text>()
  _ = after.add_drops.all_changes(before.add_drops, (round_id, _, _) => {
    round_ids.add(round_id)
    true
  })

  _ = after.schedules.all_changes(before.schedules, ((round_id, _), _, _) => {
    round_ids.add(round_id)
    true
  })

  round_ids
}

fn State.makes_good_use_of_benches(self, round_id: Str, now: Moment) -> Bool {
  AddDrop { ends_at, benches } = @add_drops.get(round_id) else return true
  schedules = @schedules.all().under(round_id).values()
  filled = waiting_line.filled(schedules, benches.size)
  nobody_waits_in_vain = schedules.all(own => own.requests.all(request => {
    request.is_on_hold or filled[request.section] == benches[request.section]
  }))

  (now >= ends_at or nobody_waits_in_vain)
    and every index, limit in benches { filled[index] <= limit }
}

fn may_become(old_round: Round?, round: Round, is_staff: Bool, now: Moment) -> Bool {
  was = old_round else return is_staff and round.stage is :collecting
  if was.is_open(now) { return is_staff and round.stage is not :published(_) }
  is_next_stage =
    (was.stage, round.stage) is (:collecting, :allocating(_)) | (:allocating(_), :published(_))
  is_next_stage and round == Round { ..was, stage: round.stage }
}

// The rules ask this for every student's row, and `get` would copy the whole catalog each time.
fn State.is_published(self, round_id: Str) -> Bool {
  @rounds.read(round_id, round => round.stage is :published(_)) == true
}

fn State.is_open(self, round_id: Str, now: Moment) -> Bool {
  @rounds.read(round_id, round => round.is_open(now)) == true
}

fn State.is_add_drop_running(self, round_id: Str, now: Moment) -> Bool {
  @add_drops.read(round_id, add_drop => now < add_drop.ends_at) == true
}

fn State.has_add_drop_ended(self, round_id: Str, now: Moment) -> Bool {
  @add_drops.read(round_id, add_drop => now >= add_drop.ends_at) == true
}

// That's from publishing until add/drop ends, even before it has started.
fn State.takes_requests(self, round_id: Str, now: Moment) -> Bool {
  @add_drops.read(round_id, add_drop => now < add_drop.ends_at) else @is_published(round_id)
}

fn State.schedule(self, key: (Text, Text)) -> Frozen<Schedule> {
  @schedules.get(key) else Frozen.of(Schedule.as_published(@placements.get(key)))
}

// Returns how many places the student has priority for in add/drop's line.
fn State.quota(self, key: (Text, Text), own: Schedule) -> Int {
  claim result == if own.has_lost_place { @placements.row(key)?.bought.size else 0 } else { 0 }

  if not own.has_lost_place { return 0 }
  @placements.read(key, placement => placement.bought.size) else panic("a result is never removed")
}
