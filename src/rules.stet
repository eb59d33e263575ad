// The rules that every change to the stored data has to follow, each in a function of its own,
// in the order that `State.rules` names them. A change that breaks one is refused, and the log has
// its name. Where a rule has `keeps_rule`, it's also proved that no route or job could break it.
part of state

pub State is saved_state.Stored {
  keeps_members = true
  keeps_jobs = true

  fn rules(before: State, after: State, edit tx: Tx) {
    // A new table won't compile until it's listed here, as a reminder to give it a rule.
    State {
      rounds: _,
      enrollments: _,
      preferences: _,
      placements: _,
      add_drops: _,
      schedules: _,
      requests_made: _,
      closing_transcripts: _,
    } = after

    kept_rounds = tx.keeps_rule(
      "staff set up a round, and once closed it only moves forward",
      rounds_move_forward(before, after, tx),
    )
    proved require kept_rounds

    kept_meetings = tx.keeps_rule(
      "no section that staff save clashes with itself",
      no_section_clashes_with_itself(before, after),
    )
    proved require kept_meetings

    kept_enrollments = tx.keeps_rule(
      "only staff enroll or correct students, before closing or in time for add/drop",
      only_staff_enroll(before, after, tx),
    )
    proved require kept_enrollments

    tx.guard_rule(
      "a withdrawn student has no places or requests",
      leavers_hold_nothing(before, after),
    )

    kept_preferences = tx.keeps_rule(
      "only a student sets their preferences, and only before closing",
      preferences_stay_sealed(before, after, tx),
    )
    proved require kept_preferences

    tx.guard_rule(
      "everyone has a valid timetable, and no section is overbooked",
      results_are_valid(before, after),
    )

    kept_results = tx.keeps_rule(
      "results are saved once, as their round is published",
      results_are_final(before, after),
    )
    proved require kept_results

    kept_transcripts = tx.keeps_rule(
      "the transcript behind a result never changes",
      closing_transcripts_are_final(before, after, tx),
    )
    proved require kept_transcripts

    kept_add_drops = tx.keeps_rule(
      "only staff set add/drop's end and benches, and only after publishing",
      only_staff_run_add_drop(before, after, tx),
    )
    proved require kept_add_drops

    tx.guard_rule(
      "no section is overbooked, or has a bench that's waited for",
      benches_are_well_used(before, after, tx),
    )

    tx.guard_rule(
      "add/drop gives nobody a clash, two sections of a course or a fifth place",
      timetables_fit_together(before, after),
    )

    tx.guard_rule(
      "a transcript covers its student's places, and just the requests that aren't on hold",
      prerequisites_are_met(before, after),
    )

    tx.guard_rule(
      "places only change during add/drop and are never taken away, unless they're released",
      places_are_kept(before, after, tx),
    )

    tx.guard_rule(
      "only a student makes their requests, and only after publishing",
      requests_are_own(before, after, tx),
    )

    tx.guard_rule(
      "a request keeps its age, until its student cancels it, gets a place or is withdrawn",
      requests_are_kept(before, after, tx),
    )
  }
}

fn is_by_staff(tx: Tx) -> Bool { tx.role >= staff_role }

// ## Rounds

fn rounds_move_forward(before: State, after: State, tx: Tx) -> Bool {
  after.rounds.all_changes(before.rounds, (_, old_round, new_round) => {
    new_round is some(round) and may_become(old_round, round, is_by_staff(tx), tx.now)
  })
}

fn may_become(old_round: Round?, round: Round, is_staff: Bool, now: Moment) -> Bool {
  was = old_round else return is_staff and round.stage is :collecting
  if was.is_open(now) { return is_staff and round.stage is not :published(_) }
  is_next_stage =
    (was.stage, round.stage) is (:collecting, :allocating(_)) | (:allocating(_), :published(_))
  is_next_stage and round == Round { ..was, stage: round.stage }
}

// A round that's older than this rule may break it, and can still be closed as it is.
fn no_section_clashes_with_itself(before: State, after: State) -> Bool {
  after.rounds.all_changes(before.rounds, (_, old_round, new_round) => {
    round = new_round else return true
    is_closing = round.stage is not :collecting and old_round?.catalog == round.catalog
    is_closing or not round.catalog.sections.any(section => section.clashes_with_itself())
  })
}

// ## Students

fn only_staff_enroll(before: State, after: State, tx: Tx) -> Bool {
  after.enrollments.all_changes(before.enrollments, ((round_id, _), was, own) => {
    is_correction = was is not none and own is not none
    is_by_staff(tx) and match before.phase(round_id, tx.now) {
      some(:open) | some(:during_add_drop) => true
      some(:before_add_drop) => is_correction
      some(:allocating) | some(:after_add_drop) | none => false
    }
  })
}

fn leavers_hold_nothing(before: State, after: State) -> Bool {
  after.enrollments.all_changes(before.enrollments, (key, _, own) => {
    left = after.schedule(key)
    own is not none or (left.places.is_empty() and left.requests.is_empty())
  })
}

// Before closing, a withdrawn student's preferences go with their enrollment.
fn preferences_stay_sealed(before: State, after: State, tx: Tx) -> Bool {
  after.preferences.all_changes(before.preferences, (key, _, submitted) => {
    (round_id, student_id) = key
    is_withdrawal = submitted is none and not after.enrollments.has(key)
    before.phase(round_id, tx.now) is some(:open) and (student_id == tx.user_id or is_withdrawal)
  })
}

// ## Results

// `allocate` is proved to keep this rule. It runs outside the change that saves its results, so
// this checks the way from there to the saved rows.
fn results_are_valid(before: State, after: State) -> Bool {
  after.rounds.all_changes(before.rounds, (round_id, _, _) => {
    not after.is_published(round_id) or after.has_valid_results(round_id)
  })
}

fn State.has_valid_results(self, round_id: Str) -> Bool {
  offered = @rounds.get(round_id)?.catalog else return false
  if @placements.count_under(round_id) != @enrollments.count_under(round_id) { return false }

  var filled = List.filled(offered.sections.size, 0)
  for row in @enrollments.all().under(round_id) {
    placement = @placements.get(row.key()) else return false
    if not offered.is_valid_timetable(row.value().completed, placement.timetable) { return false }
    for index in placement.timetable { filled[index] += 1 }
  }

  every index, section in offered.sections { filled[index] <= section.benches }
}

fn results_are_final(before: State, after: State) -> Bool {
  after.placements.all_changes(before.placements, ((round_id, _), _, _) => {
    not before.is_published(round_id) and after.is_published(round_id)
  })
}

fn closing_transcripts_are_final(before: State, after: State, tx: Tx) -> Bool {
  after.enrollments.all_changes(before.enrollments, (key, _, _) => {
    before.phase(key.0, tx.now) is some(:open) or keeps_closing_transcript(before, after, key)
  })
    and after.closing_transcripts.all_changes(before.closing_transcripts, (key, _, _) => {
      keeps_closing_transcript(before, after, key)
    })
}

fn keeps_closing_transcript(before: State, after: State, key: (Text, Text)) -> Bool {
  was = before.closing_transcript(key) else return true
  not before.placements.has(key) or after.closing_transcript(key) == was
}

// ## Add/drop's end and benches

fn only_staff_run_add_drop(before: State, after: State, tx: Tx) -> Bool {
  after.add_drops.all_changes(before.add_drops, (round_id, _, add_drop) => {
    is_by_staff(tx) and before.is_published(round_id) and add_drop is not none
  })
}

// A round is looked at once if a schedule, a bench or the end of add/drop has changed in it.
fn benches_are_well_used(before: State, after: State, tx: Tx) -> Bool {
  var round_ids = Set<Text>()
  _ = after.add_drops.all_changes(before.add_drops, (round_id, _, _) => {
    round_ids.add(round_id)
    true
  })

  _ = after.schedules.all_changes(before.schedules, ((round_id, _), _, _) => {
    round_ids.add(round_id)
    true
  })

  round_ids.all(round_id => after.makes_good_use_of_benches(round_id, tx.now))
}

fn State.makes_good_use_of_benches(self, round_id: Str, now: Moment) -> Bool {
  AddDrop { ends_at, benches } = @add_drops.get(round_id) else return true
  Headcounts { filled, in_line, .. } = @headcounts(round_id, benches.size)
  every index, limit in benches {
    is_waited_for = now < ends_at and in_line[index] > 0
    if is_waited_for { filled[index] == limit } else { filled[index] <= limit }
  }
}

// ## Places after publishing

// An older round may have a section that clashes with itself, which only its holders may keep.
fn timetables_fit_together(before: State, after: State) -> Bool {
  all_schedule_changes(before, after, (key, was, own) => {
    added = added_to(was.sections_in_force(), own.sections_in_force())
    after.rounds.read(key.0, round => {
      own.places.size <= schedule.max_places
        and round.catalog.is_free_of_conflicts(own.places)
        and not added.any(index => round.catalog.sections[index].clashes_with_itself())
    }) == true
  })
}

fn added_to(before: [Int], after: [Int]) -> List<Int> {
  after.filter(index => not before.has(index))
}

// Nobody holds a place, or stands in line for one, without its prerequisites. A request is only on
// hold while it lacks one. Either a transcript or a schedule can change so as to break that.
fn prerequisites_are_met(before: State, after: State) -> Bool {
  transcripts_fit = after.enrollments.all_changes(before.enrollments, (key, _, student) => {
    own = after.schedule(key)
    student is none or after.transcript_fits(key, own.sections_in_force(), own.sections_on_hold())
  })

  // Only what's new in a schedule is looked at, which keeps the start of a large add/drop quick.
  schedules_fit = all_schedule_changes(before, after, (key, was, own) => {
    after.transcript_fits(
      key,
      in_force: added_to(was.sections_in_force(), own.sections_in_force()),
      on_hold: added_to(was.sections_on_hold(), own.sections_on_hold()),
    )
  })

  transcripts_fit and schedules_fit
}

// The student qualifies for each section that's in force, and for none that's on hold.
fn State.transcript_fits(self, key: (Text, Text), in_force: [Int], on_hold: [Int]) -> Bool {
  if in_force.is_empty() and on_hold.is_empty() { return true }
  student = @enrollments.get(key) else return false
  @rounds.read(key.0, round => {
    offered = round.catalog
    in_force.all(index => offered.is_qualified(student.completed, offered.sections[index]))
      and not on_hold.any(index => offered.is_qualified(student.completed, offered.sections[index]))
  }) == true
}

fn places_are_kept(before: State, after: State, tx: Tx) -> Bool {
  all_schedule_changes(before, after, (key, was, own) => {
    (round_id, student_id) = key
    gone = was.places.filter(place => {
      not own.places.has(place) and not after.is_released(tx, key, place)
    })

    if after.phase(round_id, tx.now) is not some(:during_add_drop) {
      return gone.is_empty() and was.places.has_all(own.places)
    }

    student_id == tx.user_id
      or not after.enrollments.has(key)
      or gone.all(place => was.has_exchanged(place, own.places))
  })
}

// Staff release a place by saving a transcript that lacks one of its prerequisites.
fn State.is_released(self, tx: Tx, key: (Text, Text), place: Int) -> Bool {
  is_by_staff(tx)
    and @enrollments.get(key) is some(student)
    and @rounds.read(key.0, round => {
      not round.catalog.is_qualified(student.completed, round.catalog.sections[place])
    }) == true
}

// ## Requests

fn requests_are_own(before: State, after: State, tx: Tx) -> Bool {
  all_schedule_changes(before, after, (key, was, own) => {
    (round_id, student_id) = key
    is_asking = own.requests.any(request => {
      not was.requests.any(earlier => earlier.section == request.section)
    })

    before.is_published(round_id) and (student_id == tx.user_id or not is_asking)
  })
}

// A grant may make a student's other requests lapse.
fn requests_are_kept(before: State, after: State, tx: Tx) -> Bool {
  all_schedule_changes(before, after, (key, was, own) => {
    may_end =
      key.1 == tx.user_id or not after.enrollments.has(key) or not was.places.has_all(own.places)
    was.requests.all(earlier => {
      serial = own.requests.first_where(request => request.section == earlier.section)?.serial
      serial == earlier.serial or (serial is none and may_end)
    })
  })
}
