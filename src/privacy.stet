// Proves that no read gives away another student's preferences. Nothing calls this code.
part of state

// Every method by which a route reads the private tables. Add a case for each new one.
pub type Read =
  | round
  | rounds_page(cursor: Text)
  | enrollment
  | preferences
  | ruled_out
  | own_result
  | roster
  | timetables
  | occupancy
  | own_timetable

type Answer =
  | round(Round)
  | rounds_page(store.Page<(Text, Round)>)
  | enrollment(Enrollment)
  | preferences(Preferences)
  | ruled_out(List<RuledOut>)
  | own_result(OwnResult)
  | roster(List<RosterEntry>)
  | timetables((Occupancy, List<(Text, Timetable)>))
  | occupancy(Occupancy)
  | own_timetable(OwnTimetable)
  | refused(error.Error)

fn State.answer(self, viewer: MaybeStaff<Text>, round_id: Str, asked: Read) -> Answer {
  match asked {
    :round => :round(@round(viewer, round_id))
    :rounds_page(cursor) => :rounds_page(@rounds_page(viewer, cursor))
    :enrollment => :enrollment(@own_enrollment(@student(viewer.caller, round_id)))
    :preferences => :preferences(@own_preferences(@student(viewer.caller, round_id)))
    :ruled_out => :ruled_out(@own_ruled_out(@student(viewer.caller, round_id)))
    :own_result => :own_result(@own_result(@student(viewer.caller, round_id)))
    :roster => :roster(@roster(viewer.staff else fail error.forbidden(), round_id))
    :timetables => :timetables(@timetables(viewer.staff else fail error.forbidden(), round_id))
    :occupancy => :occupancy(@occupancy(viewer, round_id))
    :own_timetable => :own_timetable(@own_timetable(@student(viewer.caller, round_id)))
  }
}

fn State.answer_or_refusal(self, viewer: MaybeStaff<Text>, round_id: Str, asked: Read) -> Answer {
  @answer(viewer, round_id, asked) catch refusal { :refused(refusal) }
}

// Replacing what a student submitted makes no difference to what anyone else reads, or to how
// they're refused. The saved results stay as they are, so this says nothing of what the allocation
// itself reveals.
pub fn preferences_change_no_read(
  edit state: State,
  viewer: MaybeStaff<Text>,
  round_id: Str,
  asked: Read,
  key: (Text, Text),
  other_preferences: Preferences,
) -> ProofOnly<Bool> fails nothing {
  claim result

  if key.1 == viewer.caller.id or not state.preferences.has(key) { return proof_only(true) }
  before = state.answer_or_refusal(viewer, round_id, asked)
  state.preferences.put(key, other_preferences)
  after = state.answer_or_refusal(viewer, round_id, asked)
  proof_only(identical(before, after))
}
