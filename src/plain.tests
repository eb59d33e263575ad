// A slow and obvious version of the spec's words, for tests to compare the real code with. It
// mustn't call that code.
import ./catalog { Catalog, Code, Meeting, Timetable }
import ./preferences { Preferences }

// Samples meet on whole hours.
fn hours(meetings: [Meeting]) -> Set<(Text, Int)> {
  var taken = Set<(Text, Int)>()
  for meeting in meetings {
    for hour in Int(meeting.start.hour)..Int(meeting.end.hour) {
      taken.add((meeting.day.name, hour))
    }
  }

  taken
}

pub fn is_valid(catalog: Catalog, completed: [Code], timetable: Timetable) -> Bool {
  var courses = Set<Text>(), busy = Set<(Text, Int)>()
  for index in timetable {
    section = catalog.sections[index]
    course = catalog.courses.first_where(each => each.code == section.course) else panic("listed")
    if course.prerequisites.any(needed => not completed.has(needed)) { return false }
    if courses.has(section.course) or busy.has_any(hours(section.meetings)) { return false }
    courses.add(section.course)
    busy.add_all(hours(section.meetings))
  }

  true
}

// Every valid timetable that can be made from a short list.
pub fn timetables(catalog: Catalog, completed: [Code], wanted: Preferences) -> List<Timetable> {
  var found: List<Timetable> = [Timetable()]
  for index, section in catalog.sections {
    if not wanted.short_list.any(wish => wish.section == section.code) { continue }
    longer = found.map(timetable => timetable.union(Set.of([index])))
    found.append(longer.filter(timetable => {
      timetable.size <= wanted.max_sections and is_valid(catalog, completed, timetable)
    }))
  }

  found
}

pub fn score(catalog: Catalog, wanted: Preferences, timetable: Timetable) -> Int {
  codes = timetable.map(index => catalog.sections[index].code)
  liked = wanted.short_list.filter(wish => codes.has(wish.section))
  paired = wanted.pairs.filter(pair => codes.has(pair.first) and codes.has(pair.second))
  liked.sum(wish => Int(wish.score)) + paired.sum(pair => Int(pair.adjustment))
}

pub fn cost(timetable: Timetable, prices: [Int]) -> Int {
  timetable.map(index => prices[index]).sum()
}
