// Who holds and waits for what, after publishing. A student who has no row in `schedules` holds
// what was published and waits for nothing. So other code reads that table only by these methods.
part of state

fn State.schedule(self, key: (Text, Text)) -> Frozen<Schedule> {
  claim if not @schedules.has(key) {
    result.requests.is_empty()
      and result.places == (@placements.row(key)?.timetable else Timetable())
  }

  if @schedules.get(key) is some(own) { return own }
  published = @placements.read(key, placement => placement.timetable)  // A latecomer has none.
  Frozen.of(Schedule { places: published else Timetable() })
}

// Visits the places and requests of everyone in the round, whether or not they have a row.
fn State.visit_schedules(self, round_id: Str, visit: fn(Timetable, [Request])) {
  for row in @schedules.all().under(round_id) { visit(row.value().places, row.value().requests) }
  if @add_drops.has(round_id) { return }  // `start_add_drop` has given everyone a row.
  for row in @placements.all().under(round_id) {
    if not @schedules.has(row.key()) { visit(row.value().timetable, []) }
  }
}

// Everyone who has a result is given a row, so that no later change has to search for the others.
fn State.start_add_drop(edit self, round_id: Str, add_drop: AddDrop) {
  @add_drops.insert(round_id, add_drop)
  for key in @placements.all().under(round_id).keys() {
    if not @schedules.has(key) { @schedules.insert(key, @schedule(key)) }
  }
}

// Tests each schedule whose row has changed, as it was and as it is.
fn all_schedule_changes(
  before: State,
  after: State,
  rule: fn((Text, Text), Schedule, Schedule) -> Bool,
) -> Bool {
  after.schedules.all_changes(before.schedules, (key, was, own) => {
    rule(key, was else before.schedule(key), own else after.schedule(key))
  })
}

// How many students hold each section, stand in line for it, or have a request for it on hold.
data Headcounts { filled: List<Int>, in_line: List<Int>, on_hold: List<Int> }

fn State.headcounts(self, round_id: Str, sections: Size) -> Headcounts {
  zeros = List.filled(sections, 0)
  var counts = Headcounts { filled: zeros, in_line: zeros, on_hold: zeros }
  @visit_schedules(round_id, (places, requests) => {
    waiting_line.add_places(edit counts.filled, places, 1)
    for request in requests {
      edit tally = if request.is_on_hold { counts.on_hold } else { counts.in_line }
      tally[request.section] += 1
    }
  })

  counts
}

// Returns everyone who has a request, with their ids, which is all that a position depends on.
// While add/drop runs it also has everyone who holds a place, as granting needs.
fn State.line(self, round_id: Str) -> List<(Text, Contender)> {
  claim every (id, own) in result { own.quota == @quota_of((round_id, id)) }

  quotas = @quotas(round_id)
  @schedules.all().under(round_id).map(row => {
    (_, id) = row.key()
    (id, Contender { schedule: row.value(), quota: quotas.get(id) else 0 })
  })
}

// Returns the quota of each student who lost a place in the repair, by their id.
fn State.quotas(self, round_id: Str) -> Map<Text, Int> {
  claim every id: Text { (result.get(id) else 0) == @quota_of((round_id, id)) }

  losers = @placements.all_with_key(it => it.losers_by_round, round_id).to_list()
  prove every (key, placement) in losers {
    key.0 == round_id and placement.bought.size == @quota_of(key)
  }

  prove every id: Text {
    if @quota_of((round_id, id)) != 0 {
      any (key, _) in losers { key.1 == id }
    }
  }

  Map.of(losers, ((key, placement)) => (key.1, placement.bought.size))
}

// A student who lost a place in the repair has priority for as many places as they bought.
spec fn State.quota_of(self, key: (Text, Text)) -> Int {
  saved = @placements.row(key) else return 0
  if any index in saved.bought { not saved.kept.has(index) } { saved.bought.size } else { 0 }
}
