// A slow and obvious version of the spec's words, for tests to compare the real code with. It
// mustn't call that code.
import json { Json }
import ./catalog { Catalog, Code, Meeting, Timetable }
import ./preferences { Preferences }

// Samples meet on whole hours.
fn hours(meetings: [Meeting]) -> Set<(Text, Int)> {
  var taken = Set<(Text, Int)>()
  for meeting in meetings {
    for hour in Int(meeting.start.hour)..Int(meeting.end.hour) {
      taken.add((meeting.day.name, hour))
    }
  }

  taken
}

pub fn is_valid(catalog: Catalog, completed: [Code], timetable: Timetable) -> Bool {
  var courses = Set<Text>(), busy = Set<(Text, Int)>()
  for index in timetable {
    section = catalog.sections[index]
    course = catalog.courses.first_where(each => each.code == section.course) else panic("listed")
    if course.prerequisites.any(needed => not completed.has(needed)) { return false }
    if courses.has(section.course) or busy.has_any(hours(section.meetings)) { return false }
    courses.add(section.course)
    busy.add_all(hours(section.meetings))
  }

  true
}

// Every valid timetable that can be made from a short list.
pub fn timetables(catalog: Catalog, completed: [Code], wanted: Preferences) -> List<Timetable> {
  var found: List<Timetable> = [Timetable()]
  for index, section in catalog.sections {
    if not wanted.short_list.any(wish => wish.section == section.code) { continue }
    longer = found.map(timetable => timetable.union(Set.of([index])))
    found.append(longer.filter(timetable => {
      timetable.size <= wanted.max_sections and is_valid(catalog, completed, timetable)
    }))
  }

  found
}

pub fn score(catalog: Catalog, wanted: Preferences, timetable: Timetable) -> Int {
  codes = timetable.map(index => catalog.sections[index].code)
  liked = wanted.short_list.filter(wish => codes.has(wish.section))
  paired = wanted.pairs.filter(pair => codes.has(pair.first) and codes.has(pair.second))
  liked.sum(wish => Int(wish.score)) + paired.sum(pair => Int(pair.adjustment))
}

pub fn cost(timetable: Timetable, prices: [Int]) -> Int {
  timetable.map(index => prices[index]).sum()
}

pub data Explanation is Json { section: Text, reason: Text, missing: List<Text> }

pub fn ruled_out(catalog: Catalog, completed: [Code], wanted: Preferences) -> List<Explanation> {
  var told = List<Explanation>()
  for wish in wanted.short_list {
    section = catalog.sections.first_where(each => each.code == wish.section) else {
      told.push(Explanation { section: wish.section, reason: "dropped", missing: [] })
      continue
    }

    course = catalog.courses.first_where(each => each.code == section.course) else panic("listed")
    missing = Set.of(course.prerequisites).keys().filter(needed => not completed.has(needed))
    if not missing.is_empty() {
      told.push(Explanation { section: wish.section, reason: "missing_prerequisite", missing })
    }
  }

  told
}

// ## What happens after buying, as README.md and NOTES.md tell it

pub data Student {
  completed: List<Code>,
  wanted: Preferences,
  budget: Int,
  held: Timetable,
  losses: Int = 0,
}

fn empty_benches(catalog: Catalog, students: [Student], index: Int) -> Int {
  catalog.sections[index].benches - students.count(student => student.held.has(index))
}

pub fn repaired(catalog: Catalog, buyers: [Student]) -> List<Student> {
  var students = copy buyers
  for index in 0..catalog.sections.size {
    while empty_benches(catalog, students, index) < 0 {
      loser = students.find_min_by(each => {
        (not each.held.has(index), each.losses, -each.held.size, each.budget)
      }) else panic("somebody holds it")

      _ = students[loser].held.swap_remove(index)
      students[loser].losses += 1
    }
  }

  students
}

// A tie goes to the timetable that does without the later-listed section.
pub fn Student.best(self, catalog: Catalog, is_available: fn(Timetable) -> Bool) -> Timetable {
  possible = timetables(catalog, @completed, @wanted).filter(is_available)
  possible.min_by(timetable => {
    codes = timetable.map(index => catalog.sections[index].code)
    from_last = @wanted.short_list.reversed().map(wish => codes.has(wish.section))
    (-score(catalog, @wanted, timetable), from_last)
  }) else panic("the empty timetable is possible")
}

fn Student.share(self, catalog: Catalog) -> F64 {
  with_benches =
    @best(catalog, timetable => timetable.all(index => catalog.sections[index].benches > 0))
  ideal = score(catalog, @wanted, with_benches)
  if ideal == 0 { 1.0 } else { F64(score(catalog, @wanted, @held)) / F64(ideal) }
}

// Asks everyone again, from the front of the queue, after every change.
pub fn after_offers(catalog: Catalog, repaired_students: [Student]) -> List<Timetable> {
  var students = copy repaired_students
  queue = List.filled_by(students.size, i => i).sorted_by(i => {
    (students[i].losses == 0, students[i].share(catalog), students[i].budget)
  })

  loop {
    bests = students.map(student => student.best(catalog, timetable => {
      timetable.all(index => student.held.has(index) or empty_benches(catalog, students, index) > 0)
    }))

    first = queue.first_where(i => bests[i] != students[i].held) else return bests
    students[first].held = bests[first]
  }
}

// ## Add/drop, as README.md tells it

pub data Person {
  completed: List<Code>,
  has_lost_place: Bool,
  bought: Int,
  held: Timetable,
  is_enrolled: Bool = true,
}

pub data Wait { who: Int, section: Int, give_up: Int? }

pub type Period = not_started | running | ended

// `waits` is oldest first.
pub data Desk {
  catalog: Catalog,
  benches: List<Int>,
  people: List<Person>,
  waits: List<Wait> = [],
  period: Period = :not_started,
}

pub fn Desk.filled(self, section: Int) -> Int { @people.count(each => each.held.has(section)) }

fn Desk.held_after(self, wait: Wait) -> Timetable {
  Set.of(@people[wait.who].held.keys().filter(index => wait.give_up != index) + [wait.section])
}

fn Desk.is_qualified(self, who: Int, section: Int) -> Bool {
  is_valid(@catalog, @people[who].completed, Set.of([section]))
}

// Returns any reason to refuse a request, other than a missing prerequisite.
fn Desk.other_refusal(self, wait: Wait) -> Text? {
  held = @people[wait.who].held
  everything = @catalog.courses.flat_map(course => course.prerequisites)
  others = @waits.count(each => each.who == wait.who and each.section != wait.section)
  if held.has(wait.section) { return "409 already_held" }
  if wait.give_up is some(index) and not held.has(index) { return "409 not_held" }
  if not is_valid(@catalog, everything, @held_after(wait)) { return "409 clash" }
  if overlaps_itself(@catalog.sections[wait.section].meetings) { return "409 clash" }
  if @held_after(wait).size == 5 or others == 16 { return "409 too_many" }
  none
}

fn overlaps_itself(meetings: [Meeting]) -> Bool {
  hours(meetings).size < meetings.sum(meeting => hours([meeting]).size)
}

// Returns the refusal, if there is one.
pub fn Desk.ask(edit self, wait: Wait) -> Text? {
  if not @is_qualified(wait.who, wait.section) { return "400 missing_prerequisite" }
  if @other_refusal(wait) is some(reason) { return reason }
  match @waits.find_where(each => (each.who, each.section) == (wait.who, wait.section)) {
    some(at) => @waits[at] = wait
    none => @waits.push(wait)
  }

  none
}

fn Desk.has_priority(self, wait: Wait) -> Bool {
  @people[wait.who].has_lost_place and @held_after(wait).size <= @people[wait.who].bought
}

// A request without its prerequisites is on hold. The sort is stable, so the oldest stays first
// among equals.
fn Desk.line(self) -> List<Wait> {
  @waits
    .filter(wait => @is_qualified(wait.who, wait.section))
    .sorted_by(wait => (not @has_priority(wait), @people[wait.who].held.size))
}

pub fn Desk.position(self, wait: Wait) -> Int? {
  1 + (try @line().filter(each => each.section == wait.section).find(wait))
}

pub fn Desk.serve(edit self) {
  loop {
    line = @line()
    first = line.first_where(wait => @filled(wait.section) < @benches[wait.section]) else return
    @people[first.who].held = @held_after(first)
    @waits = @waits.filter(wait => wait.who != first.who or @other_refusal(wait) is none)
  }
}

// Returns the places that these courses don't qualify the student for.
pub fn Desk.in_the_way(self, who: Int, completed: [Code]) -> Timetable {
  @people[who].held.filter(index => not is_valid(@catalog, completed, Set.of([index])))
}

fn Desk.correct(edit self, who: Int, completed: [Code], release: Bool) -> Text? {
  for section in @in_the_way(who, completed) {
    if not release { return "409 prerequisite_in_use" }
    @drop(who, section)
  }

  @people[who].completed = completed
  none
}

fn Desk.drop(edit self, who: Int, section: Int) {
  _ = @people[who].held.swap_remove(section)
  for edit each in @waits {
    if each.who == who and each.give_up == section { each.give_up = none }
  }
}

pub type Step =
  | ask(Wait)
  | cancel(who: Int, section: Int)
  | drop(who: Int, section: Int)
  | set_benches(section: Int, benches: Int)
  | enroll(who: Int, completed: List<Code>, release: Bool)
  | withdraw(who: Int)
  | set_end(is_past: Bool)

// Returns the refusal, if there is one.
pub fn Desk.perform(edit self, step: Step) -> Text? {
  refusal = @apply(step)
  if @period is :running { @serve() }
  refusal
}

fn Desk.apply(edit self, step: Step) -> Text? {
  (not_found, closed) = ("404 not_found", "409 closed")
  if step is :ask(Wait { who, .. }) | :cancel(who, _) | :drop(who, _)
      and not @people[who].is_enrolled {
    return not_found
  }

  if step is :enroll(who, completed, release) and @people[who].is_enrolled {
    return if @period is :ended { closed } else { @correct(who, completed, release) }
  }

  if step is not :ask(_) | :cancel(_, _) | :set_end(_) and @period is not :running { return closed }
  match step {
    :ask(wait) => return if @period is :ended { closed } else { @ask(wait) }
    :cancel(who, section) => {
      at = @waits.find_where(each => (each.who, each.section) == (who, section))
        else return not_found
      _ = @waits.remove(at)
    }
    :drop(who, section) => {
      if not @people[who].held.has(section) { return not_found }
      @drop(who, section)
    }
    :set_benches(section, benches) => {
      if benches < @filled(section) { return "409 overbooked" }
      @benches[section] = benches
    }
    :enroll(who, completed, _) => @people[who] = Person {
      ..@people[who],
      completed,
      is_enrolled: true,
    }
    :withdraw(who) => {
      if not @people[who].is_enrolled { return not_found }
      @people[who] = Person { ..@people[who], held: Timetable(), is_enrolled: false }
      @waits.retain(each => each.who != who)
    }
    :set_end(is_past) => @period = if is_past { :ended } else { :running }
  }

  none
}
