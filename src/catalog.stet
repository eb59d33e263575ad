// The courses and sections that a department offers in one round.
import json { Json }
import time { TimeOfDay }

// Lower case is refused, so that one course can't have two spellings.
pub type Code = Text
  where 1 <= it.size <= 32 and it.bytes.all(c => c is 'A'..='Z' | '0'..='9' | '-'),
    "must be 1 to 32 capital letters, digits or hyphens"

pub type Weekday = monday | tuesday | wednesday | thursday | friday | saturday | sunday

// A weekly meeting. It includes its start but not its end.
pub data Meeting { day: Weekday, start: TimeOfDay, end: TimeOfDay }
  where start < end, "must start before it ends"

pub type Benches = Int where 0 <= it <= 10_000
pub type Meetings = List<Meeting> where 1 <= it.size <= 14, "must have 1 to 14 meetings"
pub data Section { code: Code, course: Code, benches: Benches, meetings: Meetings }

pub type Prerequisites = List<Code> where it.size <= 20, "must have at most 20 courses"
pub data Course { code: Code, prerequisites: Prerequisites = [] }

// The courses that a student has already passed.
pub type Completed = List<Code> where it.size <= 200, "must have at most 200 courses"

pub type Courses = List<Course>
  where it.size <= 500 and are_distinct(it.map(course => course.code)),
    "must be at most 500 courses, each with its own code"

pub type Sections = List<Section>
  where it.size <= 500 and are_distinct(it.map(section => section.code)),
    "must be at most 500 sections, each with its own code"

pub data Catalog is Json { courses: Courses, sections: Sections }
  where sections.all(section => courses.any(course => course.code == section.course)),
    "must list the course of every section"

pub fn are_distinct(codes: [Code]) -> Bool { Set.of(codes).size == codes.size }

pub fn Catalog.find_section(self, code: Str) -> Int? {
  @sections.find_where(section => section.code == code)
}

// A prerequisite has to be completed already. Taking it in the same round doesn't count.
pub fn Catalog.is_qualified(self, completed: [Code], section: Section) -> Bool {
  @courses.all(course => {
    course.code != section.course or course.prerequisites.all(needed => completed.has(needed))
  })
}
