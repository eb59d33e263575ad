// What one student holds after publishing, and what they're waiting for.
import error
import ./allocation { Placement }
import ./catalog { Catalog, Code, Timetable }

pub const max_places = 4
pub const max_requests = 16

// Sections are given by their places in the catalog. An older request has a smaller `serial`.
pub data Request { section: Int, give_up: Int?, serial: Int }

// `requests` is oldest first.
pub data Schedule { has_lost_place: Bool, places: Timetable, requests: List<Request> = [] }

// A latecomer has no placement.
pub fn Schedule.as_published(placement: Placement?) -> Schedule {
  own = placement else return Schedule { has_lost_place: false, places: Timetable() }
  Schedule { has_lost_place: not own.lost().is_empty(), places: own.timetable }
}

// Adds a request, or replaces what an earlier one for this section gives up.
pub fn Schedule.ask(
  edit self,
  catalog: Catalog,
  completed: [Code],
  section: Int,
  give_up: Code?,
  serial: Int,
) {
  wanted = catalog.sections[section]
  if not catalog.is_qualified(completed, wanted) {
    fail error.bad_request("you lack a prerequisite", code: "missing_prerequisite")
  }

  if @places.has(section) {
    fail error.conflict("you have this place", code: "already_held")
  }

  request = Request { section, give_up: @offered_place(catalog, give_up), serial }

  // An older round may have a section that clashes with itself.
  if wanted.clashes_with_itself() or @places.any(held => request.conflicts_with(catalog, held)) {
    fail error.conflict("it would clash, or be a second section of one course", code: "clash")
  }

  if not @has_room_for(request) {
    fail error.conflict("you can hold at most {max_places} places", code: "too_many")
  }

  if @requests.find_where(earlier => earlier.section == section) is some(at) {
    @requests[at].give_up = request.give_up
  } else if @requests.size < max_requests {
    @requests.push(request)
  } else {
    fail error.conflict("you can wait for at most {max_requests} sections", code: "too_many")
  }
}

fn Schedule.offered_place(self, catalog: Catalog, give_up: Code?) -> Int? {
  code = try give_up
  if catalog.find_section(code) is some(index) and @places.has(index) { return index }
  fail error.conflict("you don't have the place that you'd give up", code: "not_held")
}

fn Request.conflicts_with(self, catalog: Catalog, held: Int) -> Bool {
  @give_up != held and catalog.sections[@section].conflicts_with(catalog.sections[held])
}

fn Schedule.has_room_for(self, request: Request) -> Bool {
  @places.size - Int(request.give_up is not none) < max_places
}

pub fn Schedule.cancel(edit self, section: Int) {
  at = error.found(@requests.find_where(request => request.section == section))
  _ = @requests.remove(at)
}

// A request that offered this place was judged without it, so it still stands.
pub fn Schedule.drop(edit self, section: Int) {
  if not @places.has(section) { fail error.not_found() }
  _ = @places.swap_remove(section)
  for edit request in @requests {
    if request.give_up == section { request.give_up = none }
  }
}

// Returns the schedule once this request is granted. The others lapse if they'd now be refused.
// None was refused before, so only what has just changed is looked at.
pub fn Schedule.after_grant(self, catalog: Catalog, granted: Request) -> Schedule {
  var after = Schedule { has_lost_place: @has_lost_place, places: @places }
  if granted.give_up is some(released) { _ = after.places.swap_remove(released) }
  after.places.add(granted.section)
  after.requests = @requests.filter(other => {
    other.section != granted.section
      and (other.give_up is none or other.give_up != granted.give_up)
      and after.has_room_for(other)
      and not other.conflicts_with(catalog, granted.section)
  })

  after
}

// The sections that the student holds or waits for.
pub fn Schedule.sections(self) -> Set<Int> {
  @places.union(Set.of(@requests.map(request => request.section)))
}

// Returns true if `later` has a section that the student offered this place for.
pub fn Schedule.has_exchanged(self, place: Int, later: Timetable) -> Bool {
  @requests.any(request => request.give_up == place and later.has(request.section))
}
