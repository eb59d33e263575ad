// Who may see what. State's tables are private, so routes get their rows from these methods.
part of state

// Shows that the caller is enrolled in a round. Only this module can make one.
pub check Student { pub readonly round_id: Text, pub readonly id: Text }

// To anyone who isn't enrolled, the round doesn't seem to exist.
pub fn State.student(self, caller: SignedIn<Text>, round_id: Str) -> Student {
  claim if succeeds { result.id == caller.id and result.round_id == round_id }
  claim succeeds == @enrollments.has((round_id, caller.id))

  if not @enrollments.has((round_id, caller.id)) { fail error.not_found() }
  Student { round_id, id: caller.id }
}

pub fn State.round(self, viewer: MaybeStaff<Text>, round_id: Str) -> Round {
  if viewer.staff is none { _ = @student(viewer.caller, round_id) }
  error.found(@rounds.get(round_id))
}

// Returns a page of the rounds that the viewer may see, newest first.
pub fn State.rounds_page(self, viewer: MaybeStaff<Text>, cursor: Str) -> store.Page<(Text, Round)> {
  if viewer.staff is not none {
    return @rounds.all().reversed().page(cursor, page_size, (id, round) => (id, round))
  }

  own = @enrollments.all_with_key(it => it.student, viewer.caller.id)
  own.reversed().page(cursor, page_size, ((round_id, _), _) => {
    (round_id, @rounds.get(round_id) else panic("a round is never removed"))
  })
}

const page_size = 50

pub fn State.own_enrollment(self, student: Student) -> Enrollment {
  error.found(@enrollments.get((student.round_id, student.id)))
}

pub fn State.own_preferences(self, student: Student) -> Preferences {
  error.found(@preferences.get((student.round_id, student.id)))
}

// This shows part of a sealed short list. It's fixed from closing on, since all that it reads is.
pub fn State.own_ruled_out(self, student: Student) -> List<RuledOut> {
  claim succeeds == @enrollments.has((student.round_id, student.id))
  claim if succeeds and not @preferences.has((student.round_id, student.id)) { result.is_empty() }
  claim if succeeds and @preferences.row((student.round_id, student.id)) is some(saved) {
    @rounds.row(student.round_id) is some(round)
      and @enrollments.row((student.round_id, student.id)) is some(own)
      and ruled_out.explains(
        result,
        saved,
        round.catalog,
        @closing_transcripts.row((student.round_id, student.id)) else own.completed,
      )
  }

  key = (student.round_id, student.id)
  if not @enrollments.has(key) { fail error.not_found() }
  completed = error.found(@closing_transcript(key))
  wanted = @preferences.get(key) else return []
  @rounds.read(student.round_id, round => ruled_out.among(wanted, round.catalog, completed))
    else panic("a round is never removed")
}

// Until closing, this is the transcript as it stands.
fn State.closing_transcript(self, key: (Text, Text)) -> Completed? {
  @closing_transcripts.get(key) else @enrollments.get(key)?.completed
}

// Staff may know whether a student has submitted, so as to remind them, but not what.
pub data RosterEntry { enrollment: Enrollment, has_submitted: Bool }

pub fn State.roster(self, _staff: Staff<Text>, round_id: Str) -> List<RosterEntry> {
  if not @rounds.has(round_id) { fail error.not_found() }
  @enrollments.all().under(round_id).to_list().map(((key, enrollment)) => {
    RosterEntry { enrollment, has_submitted: @preferences.has(key) }
  })
}

pub data Published { catalog: Catalog, sections: List<SectionOutcome> }

pub fn Round.published(take self) -> Published {
  :published(sections) =
    @stage else fail error.conflict("the results aren't ready", code: "not_published")
  Published { catalog: @catalog, sections }
}

fn State.published(self, round_id: Str) -> Published {
  error.found(@rounds.get(round_id)).published()
}

// `short_list` has the places in the catalog of the sections that the student asked for.
pub data OwnResult { round: Published, placement: Placement, short_list: List<Int> }

pub fn State.own_result(self, student: Student) -> OwnResult {
  claim succeeds
    == (@rounds.row(student.round_id)?.stage is some(:published(_))
      and @placements.has((student.round_id, student.id)))
  claim if succeeds {
    @placements.row((student.round_id, student.id)) is some(saved)
      and identical(result.placement, saved)
  }

  claim if succeeds and @rounds.row(student.round_id) is some(saved) {
    identical(result.round.catalog, saved.catalog)
      and saved.stage == :published(result.round.sections)
  }

  // The student is shown the price of every section that they listed, if it's still on offer.
  claim if succeeds and @preferences.row((student.round_id, student.id)) is some(saved) {
    every section in result.round.catalog.sections {
      if saved.lists(section.code) {
        any index in result.short_list {
          result.round.catalog.sections.get(index)?.code == section.code
        }
      }
    }
  }

  key = (student.round_id, student.id)
  round = @published(student.round_id)
  wanted = @preferences.get(key) else Preferences.nothing()
  OwnResult {
    round,
    placement: error.found(@placements.get(key)),  // A latecomer has none.
    short_list: wanted.short_list.filter_map(wish => round.catalog.find_section(wish.section)),
  }
}

// Staff see each student's name and current places, but not how they came by them.
pub fn State.timetables(
  self,
  _staff: Staff<Text>,
  round_id: Str,
) -> (Occupancy, List<(Text, Timetable)>) {
  occupancy = @occupancy_of(round_id, @published(round_id))
  timetables = @enrollments.all()
    .under(round_id)
    .to_list()
    .map(((key, enrollment)) => { (enrollment.name, @schedule(key).places) })

  (occupancy, timetables)
}

// How full each section is now. The lists are in the catalog's order. `waiting` includes the
// requests on hold, or a correction would show staff whose they are.
pub data Occupancy {
  catalog: Catalog,
  ends_at: Moment?,
  benches: List<Size>,
  filled: List<Int>,
  waiting: List<Int>,
}

pub fn State.occupancy(self, viewer: MaybeStaff<Text>, round_id: Str) -> Occupancy {
  @occupancy_of(round_id, @round(viewer, round_id).published())
}

fn State.occupancy_of(self, round_id: Str, take round: Published) -> Occupancy {
  add_drop = @add_drops.get(round_id)
  Headcounts { filled, in_line, on_hold } = @headcounts(round_id, round.catalog.sections.size)
  Occupancy {
    ends_at: add_drop?.ends_at,
    benches: add_drop?.benches else round.catalog.benches(),
    filled,
    waiting: List.filled_by(in_line.size, index => in_line[index] + on_hold[index]),
    catalog: round.catalog,
  }
}

// `positions` is in the order of the schedule's requests.
pub data OwnTimetable { catalog: Catalog, schedule: Frozen<Schedule>, positions: List<Int?> }

pub fn State.own_timetable(self, student: Student) -> OwnTimetable {
  @timetable_of((student.round_id, student.id), @published(student.round_id).catalog)
}

fn State.timetable_of(self, key: (Text, Text), take catalog: Catalog) -> OwnTimetable {
  own = @schedule(key)
  if own.requests.is_empty() {
    return OwnTimetable { catalog, schedule: own, positions: [] }
  }

  line = @line(key.0)
  (_, contender) =
    line.first_where(((id, _)) => id == key.1) else panic("all who wait are in the line")
  contenders = line.map(((_, each)) => each)
  positions = own.requests.map(request => waiting_line.position(contenders, contender, request))
  OwnTimetable { catalog, schedule: own, positions }
}

// All that an allocation is worked out from. The two lists are in the same order.
pub data Entries {
  catalog: Catalog,
  seed: Int,
  student_ids: List<Text>,
  applicants: List<Applicant>,
}

// This is the only way to read other people's preferences, and package.stet keeps it to the job
// that allocates.
pub fn State.unseal(self, round_id: Str) -> Entries {
  claim @rounds.row(round_id) is some(saved)
    and identical(result.catalog, saved.catalog)
    and saved.stage == :allocating(result.seed)
  claim every id: Text {
    result.student_ids.has(id) == @enrollments.has((round_id, id))
  }

  // Each student takes part with their own transcript and preferences.
  claim result.applicants.size == result.student_ids.size
  claim every student, id in result.student_ids {
    result.applicants[student].wanted
        == (@preferences.row((round_id, id)) else Preferences.nothing())
      and @enrollments.row((round_id, id))?.completed == result.applicants[student].completed
  }

  round = @rounds.get(round_id) else panic("a round is never removed")
  :allocating(seed) = round.stage else panic("preferences are only unsealed to allocate")
  enrolled = @enrollments.all().under(round_id).to_list()
  applicants = enrolled.map(((key, enrollment)) => Applicant {
    completed: enrollment.completed,
    wanted: @preferences.get(key) else Preferences.nothing(),
  })

  Entries {
    catalog: round.catalog,
    seed,
    student_ids: enrolled.map((((_, id), _)) => id),
    applicants,
  }
}
