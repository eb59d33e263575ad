// The stored data. The tables are private, so routes reach them only through the methods in
// access.stet and changes.stet. Every change has to follow the rules in rules.stet.
part access, changes, holdings, phases, privacy, rules

import error
import server/http { MaybeStaff, SignedIn, Staff }
import server/members { Member }
import server/saved_state { Tx }
import server/store
import ./allocation { Allocation, Applicant, Placement, SectionOutcome }
import ./catalog { Benches, Catalog, Code, Completed, Timetable }
import ./preferences { Preferences }
import ./ruled_out { RuledOut }
import ./schedule { Request, Schedule }
import ./waiting_line { Contender }

pub const staff_role = 1
pub const max_students = 5_000  // in one round

pub type Title = Text where not it.is_blank() and it.size <= 200, "must be 1 to 200 bytes of text"

// `allocating` holds the seed of the lottery, which is drawn once, at closing. `published` has an
// outcome for each section of the catalog.
pub type Stage = collecting | allocating(Int) | published(List<SectionOutcome>)

// One allocation of places, such as a term's.
pub data Round { title: Title, closes_at: Moment, catalog: Catalog, stage: Stage = :collecting }

// The deadline holds even if the step that closes the round is late.
pub fn Round.is_open(self, now: Moment) -> Bool { @stage is :collecting and now < @closes_at }

data RoundIndexes { closes: store.Due }

RoundIndexes is store.Indexes<Text, Round> {
  fn add_keys(edit self, _id: Text, round: Round) {
    if round.stage is :collecting { @closes.add(round.closes_at) }
  }
}

// Staff say what a student has completed, so that nobody can vouch for their own prerequisites.
pub data Enrollment { name: Text, completed: Completed }

data EnrollmentIndexes { student: store.Index<Text> }

EnrollmentIndexes is store.Indexes<(Text, Text), Enrollment> {
  fn add_keys(edit self, key: (Text, Text), _enrollment: Enrollment) { @student.add(key.1) }
}

// This finds the few students who have priority in add/drop, without a walk over every result.
data PlacementIndexes { losers_by_round: store.Index<Text> }

PlacementIndexes is store.Indexes<(Text, Text), Placement> {
  fn add_keys(edit self, key: (Text, Text), placement: Placement) {
    if not placement.kept.has_all(placement.bought) { @losers_by_round.add(key.0) }
  }
}

// A published round has this once staff have started add/drop. `benches` is in the catalog's order,
// and takes over from the catalog's own, which stay as published.
data AddDrop { ends_at: Moment, benches: List<Size> }

// A student's rows are keyed by the round's id and then their own.
pub type State {
  rounds: store.Table<Text, Round, store.InMemory, RoundIndexes> = store.Table(),
  enrollments: store.Table<(Text, Text), Enrollment, store.InMemory, EnrollmentIndexes> =
    store.Table(),
  preferences: store.Table<(Text, Text), Preferences> = store.Table(),
  placements: store.Table<(Text, Text), Placement, store.InMemory, PlacementIndexes> =
    store.Table(),
  add_drops: store.Table<Text, AddDrop> = store.Table(),

  // Not every student has one, so read these by the methods in holdings.stet. They're Frozen so
  // that a walk over a whole round copies nothing.
  schedules: store.Table<(Text, Text), Frozen<Schedule>> = store.Table(),
  requests_made: Int = 0,

  // What a student had completed at closing, if they've been corrected or withdrawn since. Their
  // result depends on it.
  closing_transcripts: store.Table<(Text, Text), Completed> = store.Table(),
}

pub State is store.Tables

pub const database = saved_state.Database<State>.new()
