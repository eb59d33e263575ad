// The courses and sections that a department offers in one round.
import json { Json }
import time { TimeOfDay }

// Lower case is refused, so that one course can't have two spellings.
pub type Code = Text
  where 1 <= it.size <= 32 and it.bytes.all(c => c is 'A'..='Z' | '0'..='9' | '-'),
    "must be 1 to 32 capital letters, digits or hyphens"

pub type Weekday = monday | tuesday | wednesday | thursday | friday | saturday | sunday

// A weekly meeting. It includes its start but not its end.
pub data Meeting { day: Weekday, start: TimeOfDay, end: TimeOfDay }
  where start < end, "must start before it ends"

pub type Benches = Int where 0 <= it <= 10_000
pub type Meetings = List<Meeting> where 1 <= it.size <= 14, "must have 1 to 14 meetings"
pub data Section { code: Code, course: Code, benches: Benches, meetings: Meetings }

pub type Prerequisites = List<Code> where it.size <= 20, "must have at most 20 courses"
pub data Course { code: Code, prerequisites: Prerequisites = [] }

// The courses that a student has already passed.
pub type Completed = List<Code> where it.size <= 200, "must have at most 200 courses"

pub type Courses = List<Course>
  where it.size <= 500 and are_distinct(it.map(course => course.code)),
    "must be at most 500 courses, each with its own code"

pub type Sections = List<Section>
  where it.size <= 500 and are_distinct(it.map(section => section.code)),
    "must be at most 500 sections, each with its own code"

pub data Catalog is Json { courses: Courses, sections: Sections }
  where sections.all(section => courses.any(course => course.code == section.course)),
    "must list the course of every section"

pub fn are_distinct(codes: [Code]) -> Bool { Set.of(codes).size == codes.size }

pub fn Catalog.find_section(self, code: Str) -> Int? {
  @sections.find_where(section => section.code == code)
}

pub fn Catalog.benches(self) -> List<Size> {
  claim result.size == @sections.size
  claim every index, section in @sections { result[index] == section.benches }

  @sections.map(section => Size(section.benches))
}

// A prerequisite has to be completed already. Taking it in the same round doesn't count.
pub fn Catalog.is_qualified(self, completed: [Code], section: Section) -> Bool {
  @courses.all(course => {
    course.code != section.course or course.prerequisites.all(needed => completed.has(needed))
  })
}

// Names each once, in the order that the section's course lists them.
pub fn Catalog.missing_prerequisites(self, completed: [Code], section: Section) -> List<Code> {
  claim result.all_distinct(code => code)
  claim every code: Code {
    result.has(code) == (@requires(section, code) and not completed.has(code))
  }

  course = @courses.first_where(each => each.code == section.course)
    else panic("a catalog lists the course of every section")
  var missing = List<Code>()
  for needed in course.prerequisites {
    if not completed.has(needed) { missing.push_unique(needed) }
  }

  missing
}

// One meeting may start at the moment that another ends.
fn Meeting.overlaps(self, other: Meeting) -> Bool {
  @day == other.day and @start < other.end and other.start < @end
}

// This can't be a `where` on Meetings, since rounds that were saved with such a section have to
// load.
pub fn Section.clashes_with_itself(self) -> Bool {
  claim result != @can_be_attended()

  for later, meeting in @meetings {
    if @meetings[..later].any(earlier => earlier.overlaps(meeting)) { return true }
  }

  false
}

// Returns true if no student may have both sections.
pub fn Section.conflicts_with(self, other: Section) -> Bool {
  claim result == not are_compatible(self, other)

  @course == other.course
    or @meetings.any(mine => other.meetings.any(theirs => mine.overlaps(theirs)))
}

// One student's sections, by their places in the catalog.
pub type Timetable = Set<Int>

// Returns the sections' codes, in the catalog's order.
pub fn Catalog.codes(self, timetable: Timetable) -> List<Code> {
  claim @names(result, timetable)

  indexes = timetable.keys().sorted()
  codes = indexes.map(index => @sections[index].code)
  prove every at, index in indexes { codes[at] == @sections[index].code }
  codes
}

pub fn Catalog.is_valid_timetable(self, completed: [Code], timetable: Timetable) -> Bool {
  claim result == @permits(completed, timetable)

  timetable.all(index => 0 <= index < @sections.size)
    and timetable.all(index => @is_qualified(completed, @sections[index]))
    and @is_free_of_conflicts(timetable)
}

pub fn Catalog.is_free_of_conflicts(self, timetable: Timetable) -> Bool {
  timetable.all(first => {
    timetable.all(
      second => first == second or not @sections[first].conflicts_with(@sections[second])
    )
  })
}

// ## The spec's rule for a timetable
// Claims use these, which share no code with the functions above.

pub spec fn Catalog.permits(self, completed: [Code], timetable: Timetable) -> Bool {
  every first in timetable {
    @admits(completed, first) and every second in timetable { @can_combine(first, second) }
  }
}

// The timetable has the section with this code.
pub spec fn Catalog.holds(self, timetable: Timetable, code: Str) -> Bool {
  any index, section in @sections { section.code == code and timetable.has(index) }
}

pub spec fn Catalog.has_benches_in(self, code: Str) -> Bool {
  any section in @sections { section.code == code and section.benches > 0 }
}

// These are the codes of all the timetable's sections, and of no others.
pub spec fn Catalog.names(self, codes: [Text], timetable: Timetable) -> Bool {
  (every code in codes { @holds(timetable, code) }) and every index, section in @sections {
    if timetable.has(index) { codes.has(section.code) }
  }
}

// `prices` has one for each section of the catalog.
pub spec fn cost(timetable: Timetable, prices: [Int]) -> Int {
  timetable.keys().sum(index => prices.get(index) else 0)
}

// The section exists, and none of its prerequisites is missing.
pub spec fn Catalog.admits(self, completed: [Code], index: Int) -> Bool {
  0 <= index < @sections.size and every course in @courses {
    if course.code == @sections[index].course {
      every needed in course.prerequisites { completed.has(needed) }
    }
  }
}

pub spec fn Catalog.requires(self, section: Section, needed: Str) -> Bool {
  any course in @courses {
    course.code == section.course and course.prerequisites.has(needed)
  }
}

pub spec fn Catalog.can_combine(self, first: Int, second: Int) -> Bool {
  0 <= first < @sections.size
    and 0 <= second < @sections.size
    and (first == second or are_compatible(@sections[first], @sections[second]))
}

// No two of the section's own meetings overlap.
pub spec fn Section.can_be_attended(self) -> Bool {
  every i, a in @meetings {
    every j, b in @meetings { i == j or are_apart(a, b) }
  }
}

pub spec fn are_compatible(first: Section, second: Section) -> Bool {
  first.course != second.course and every a in first.meetings {
    every b in second.meetings { are_apart(a, b) }
  }
}

// They're on different days, or one is over before the other begins.
spec fn are_apart(a: Meeting, b: Meeting) -> Bool {
  a.day != b.day or a.end <= b.start or b.end <= a.start
}
