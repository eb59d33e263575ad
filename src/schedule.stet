// What one student holds after publishing, and what they're waiting for.
import error
import server/store
import ./catalog { Catalog, Code, Timetable }

pub const max_places = 4
pub const max_requests = 16

// Sections are given by their places in the catalog. An older request has a smaller `serial`. A
// request is on hold, and out of the line, while its student lacks one of its prerequisites.
pub data Request { section: Int, give_up: Int?, serial: Int, is_on_hold: Bool = false }

// `requests` is oldest first.
pub data Schedule { places: Timetable, requests: List<Request> = [] }

// Older rows have this field, which repeated what the student's result says.
pub Schedule is store.Row { removed = ["has_lost_place"] }

// Adds a request, or replaces what an earlier one for this section gives up.
pub fn Schedule.ask(
  edit self,
  catalog: Catalog,
  completed: [Code],
  section: Int,
  give_up: Code?,
  serial: Int,
) {
  claim identical(@places, old @places)
  claim if (old self).is_valid(catalog, completed) { @is_valid(catalog, completed) }
  claim if fails { @requests == old @requests }

  // Nothing is refused that could be granted and that there's room to wait for.
  spec asked = Request { section, give_up: catalog.find_section(give_up else ""), serial }
  claim if (old self).may_ask(catalog, completed, asked)
      and (asked.give_up is none) == (give_up is none)
      and (old @requests).size < 16 {
    succeeds and any request in @requests {
      request.section == section and request.give_up == asked.give_up
    }
  }

  wanted = catalog.sections[section]
  if not catalog.is_qualified(completed, wanted) {
    fail error.bad_request("you lack a prerequisite", code: "missing_prerequisite")
  }

  if @places.has(section) {
    fail error.conflict("you have this place", code: "already_held")
  }

  request = Request { section, give_up: @offered_place(catalog, give_up), serial }

  // An older round may have a section that clashes with itself.
  if wanted.clashes_with_itself() or @places.any(held => request.conflicts_with(catalog, held)) {
    fail error.conflict("it would clash, or be a second section of one course", code: "clash")
  }

  if not @has_room_for(request) {
    fail error.conflict("you can hold at most {max_places} places", code: "too_many")
  }

  if @requests.find_where(earlier => earlier.section == section) is some(at) {
    @requests[at].give_up = request.give_up
  } else if @requests.size < max_requests {
    @requests.push(request)
  } else {
    fail error.conflict("you can wait for at most {max_requests} sections", code: "too_many")
  }
}

fn Schedule.offered_place(self, catalog: Catalog, give_up: Code?) -> Int? {
  code = try give_up
  if catalog.find_section(code) is some(index) and @places.has(index) { return index }
  fail error.conflict("you don't have the place that you'd give up", code: "not_held")
}

fn Request.conflicts_with(self, catalog: Catalog, held: Int) -> Bool {
  @give_up != held and catalog.sections[@section].conflicts_with(catalog.sections[held])
}

fn Schedule.has_room_for(self, request: Request) -> Bool {
  @places.size - Int(request.give_up is not none) < max_places
}

pub fn Schedule.cancel(edit self, section: Int) {
  claim identical(@places, old @places)
  claim every request in @requests { (old @requests).has(request) }

  at = error.found(@requests.find_where(request => request.section == section))
  _ = @requests.remove(at)
}

// A request that offered this place was judged without it, so it still stands.
pub fn Schedule.drop(edit self, section: Int) {
  claim succeeds == (old @places).has(section)
  claim @keeps_requests_of(old self)
  claim every index: Int {
    @places.has(index) == ((old @places).has(index) and index != section)
  }

  claim every catalog: Catalog {
    every completed: List<Code> {
      if (old self).is_valid(catalog, completed) { @is_valid(catalog, completed) }
    }
  }

  if not @places.has(section) { fail error.not_found() }
  _ = @places.swap_remove(section)
  for edit request in @requests {
    if request.give_up == section { request.give_up = none }
  }
}

// Returns the schedule under a corrected transcript. A place can't be held without its
// prerequisites, so that correction is refused unless staff release the place. A request goes on
// hold instead, since a refusal would tell staff whose it is.
pub fn Schedule.after_correction(
  self,
  catalog: Catalog,
  completed: [Code],
  release: Bool = false,
) -> Schedule {
  claim succeeds == (release or every place in @places { catalog.admits(completed, place) })
  claim if succeeds {
    every index: Int {
      result.places.has(index) == (@places.has(index) and catalog.admits(completed, index))
    }
  }

  // No correction costs a request its age.
  claim if succeeds {
    result.keeps_requests_of(self) and every request in result.requests {
      request.is_on_hold != catalog.admits(completed, request.section)
    }
  }

  // Whatever the transcript was, nothing is left that the new one doesn't allow.
  claim every earlier: List<Code> {
    if succeeds and @is_valid(catalog, earlier) { result.is_valid(catalog, completed) }
  }

  in_the_way = @places_lacking_prerequisites(catalog, completed)
  if not release and not in_the_way.is_empty() {
    fail error.with_sentence(
      error.conflict(code: "prerequisite_in_use"),
      `the student holds {sections}, for which this list lacks a prerequisite`,
      [("sections", catalog.codes(in_the_way).join(", "))],
    )
  }

  @after_dropping(in_the_way).with_holds(catalog, completed)
}

fn Schedule.places_lacking_prerequisites(self, catalog: Catalog, completed: [Code]) -> Timetable {
  claim every index: Int {
    result.has(index) == (@places.has(index) and not catalog.admits(completed, index))
  }

  var lacking = Timetable()
  for index in @places {
    if not catalog.is_qualified(completed, catalog.sections[index]) { lacking.add(index) }
  }

  lacking
}

fn Schedule.after_dropping(self, dropped: Timetable) -> Schedule {
  claim succeeds or not @places.has_all(dropped)
  claim if succeeds {
    result.keeps_requests_of(self) and every index: Int {
      result.places.has(index) == (@places.has(index) and not dropped.has(index))
    }
  }

  claim every catalog: Catalog {
    every completed: List<Code> {
      if succeeds and @is_valid(catalog, completed) { result.is_valid(catalog, completed) }
    }
  }

  var after = copy self
  for place in dropped {
    invariant every index: Int {
      after.places.has(index)
        == (@places.has(index) and (_rest.has(index) or not dropped.has(index)))
    }

    after.drop(place)
  }

  after
}

fn Schedule.with_holds(self, catalog: Catalog, completed: [Code]) -> Schedule {
  claim every request in result.requests {
    request.is_on_hold != catalog.admits(completed, request.section)
  }

  claim every earlier: List<Code> {
    if @is_valid(catalog, earlier) and every place in @places { catalog.admits(completed, place) } {
      result.is_valid(catalog, completed)
    }
  }

  requests = @requests.map(request => Request {
    ..request,
    is_on_hold: not catalog.is_qualified(completed, catalog.sections[request.section]),
  })

  Schedule { ..self, requests }
}

// Returns the schedule once this request is granted. The others lapse if they no longer fit, even
// those on hold. They all did before, so only what has just changed is looked at.
pub fn Schedule.after_grant(self, catalog: Catalog, granted: Request) -> Schedule {
  claim every index: Int {
    result.places.has(index)
      == (index == granted.section or (@places.has(index) and granted.give_up != index))
  }

  claim every request in result.requests { @requests.has(request) }
  claim result.requests.size < @requests.size or not @requests.has(granted)
  claim every completed: List<Code> {
    if @is_valid(catalog, completed) and @requests.has(granted) and not granted.is_on_hold {
      result.is_valid(catalog, completed) and every request in @requests {
        result.requests.has(request) == result.can_fit(catalog, request)
      }
    }
  }

  var after = Schedule { places: @places }
  if granted.give_up is some(released) { _ = after.places.swap_remove(released) }
  after.places.add(granted.section)
  after.requests = @requests.filter(other => {
    other.section != granted.section
      and (other.give_up is none or other.give_up != granted.give_up)
      and after.has_room_for(other)
      and not other.conflicts_with(catalog, granted.section)
  })

  after
}

// The sections that the student holds or stands in line for.
pub fn Schedule.sections_in_force(self) -> List<Int> {
  var sections = @places.keys()
  for request in @requests {
    if not request.is_on_hold { sections.push(request.section) }
  }

  sections
}

pub fn Schedule.sections_on_hold(self) -> List<Int> {
  @requests.filter(each => each.is_on_hold).map(each => each.section)
}

// Returns true if `later` has a section that the student offered this place for.
pub fn Schedule.has_exchanged(self, place: Int, later: Timetable) -> Bool {
  @requests.any(request => request.give_up == place and later.has(request.section))
}

// ## What makes a request valid
// Claims use these, which share no code with the functions above.

// The timetable is valid, and would still be if any one request in the line were granted. Just
// those that lack a prerequisite are on hold.
pub spec fn Schedule.is_valid(self, catalog: Catalog, completed: [Code]) -> Bool {
  catalog.permits(completed, @places) and @places.size <= 4 and every request in @requests {
    @can_fit(catalog, request) and request.is_on_hold != catalog.admits(completed, request.section)
  }
}

// Each request is still there at its age, and gives up the same place unless that has gone.
spec fn Schedule.keeps_requests_of(self, was: Schedule) -> Bool {
  @requests.size == was.requests.size and every at, earlier in was.requests {
    has_gone = earlier.give_up is some(place) and was.places.has(place) and not @places.has(place)
    @requests[at].section == earlier.section
      and @requests[at].serial == earlier.serial
      and @requests[at].give_up == if has_gone { none } else { earlier.give_up }
  }
}

pub spec fn Schedule.may_ask(self, catalog: Catalog, completed: [Code], request: Request) -> Bool {
  catalog.admits(completed, request.section) and @can_fit(catalog, request)
}

// There's no reason to refuse the request, apart from any missing prerequisite.
pub spec fn Schedule.can_fit(self, catalog: Catalog, request: Request) -> Bool {
  0 <= request.section < catalog.sections.size
    and catalog.sections[request.section].can_be_attended()
    and not @places.has(request.section)
    and (if request.give_up is some(index) { @places.has(index) })
    and @places.size < (if request.give_up is none { 4 } else { 5 })
    and every held in @places {
      request.give_up == held or catalog.can_combine(request.section, held)
    }
}
