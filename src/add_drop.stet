// The routes by which places change hands after publishing.
import json { Json }
import server/http { MaybeStaff, Request, Response, SignedIn, Staff }
import server/verbs { Verbs }
import ./catalog { Benches, Code, Meeting }
import ./state { database, Occupancy, OwnTimetable }

pub fn add_routes(edit router: http.Router<Text>) {
  router.read("GET /rounds/:round/benches", show_benches)
  router.write("PUT /rounds/:round/benches/:section", set_benches)
  router.read("GET /rounds/:round/timetable", show_timetable)
  router.write("DELETE /rounds/:round/places/:section", drop)
  router.write("PUT /rounds/:round/requests/:section", ask)
  router.write("DELETE /rounds/:round/requests/:section", cancel)

  // The largest start takes 0.3 s, which is too near a change's usual limit of 1 s.
  router.with(http.Options { cpu: 10s }, group => {
    group.write("PUT /rounds/:round/add-drop", set_end)
  })
}

// ## Staff

data EndForm is Json { ends_at: Moment }
data BenchesForm is Json { benches: Benches }
data SectionView { section: Text, benches: Int, filled: Int, waiting: Int }
data BenchesView { ends_at: Moment?, sections: List<SectionView> }
BenchesView is Json { writes_null = true }

fn benches_view(occupancy: Occupancy) -> BenchesView {
  sections = List.filled_by(occupancy.catalog.sections.size, index => SectionView {
    section: occupancy.catalog.sections[index].code,
    benches: occupancy.benches[index],
    filled: occupancy.filled[index],
    waiting: occupancy.waiting[index],
  })

  BenchesView { ends_at: occupancy.ends_at, sections }
}

fn show_benches(viewer: MaybeStaff<Text>, request: Request, round: Str) -> BenchesView {
  database.read(request, state => benches_view(state.occupancy(viewer, round)))
}

fn set_end(staff: Staff<Text>, request: Request, round: Str, form: EndForm) -> Response {
  database.write(request, staff, (state, tx) => {
    http.json_of(200, benches_view(state.set_end_of_add_drop(tx, staff, round, form.ends_at)))
  })
}

fn set_benches(
  staff: Staff<Text>,
  request: Request,
  round: Str,
  section: Str,
  form: BenchesForm,
) -> Response {
  database.write(request, staff, (state, tx) => {
    http.json_of(200, benches_view(state.set_benches(tx, staff, round, section, form.benches)))
  })
}

// ## Students

data RequestForm is Json { give_up: Code? }
data PlaceView { section: Text, course: Text, meetings: List<Meeting> }
data RequestView { section: Text, give_up: Text?, position: Int? }
RequestView is Json { writes_null = true }
data TimetableView is Json { places: List<PlaceView>, waiting: List<RequestView> }

fn timetable_view(own: OwnTimetable) -> TimetableView {
  places = own.schedule.places.keys().sorted().map(index => {
    section = own.catalog.sections[index]
    PlaceView { section: section.code, course: section.course, meetings: section.meetings }
  })

  waiting = List.filled_by(own.positions.size, at => {
    request = own.schedule.requests[at]
    RequestView {
      section: own.catalog.sections[request.section].code,
      give_up: request.give_up.map(index => own.catalog.sections[index].code),
      position: own.positions[at],
    }
  })

  TimetableView { places, waiting }
}

fn show_timetable(caller: SignedIn<Text>, request: Request, round: Str) -> TimetableView {
  database.read(request, state => timetable_view(state.own_timetable(state.student(caller, round))))
}

fn drop(caller: SignedIn<Text>, request: Request, round: Str, section: Str) -> Response {
  database.write(request, caller, (state, tx) => {
    http.json_of(200, timetable_view(state.drop(tx, round, section)))
  })
}

fn ask(
  caller: SignedIn<Text>,
  request: Request,
  round: Str,
  section: Str,
  form: RequestForm,
) -> Response {
  database.write(request, caller, (state, tx) => {
    http.json_of(200, timetable_view(state.ask(tx, round, section, form.give_up)))
  })
}

fn cancel(caller: SignedIn<Text>, request: Request, round: Str, section: Str) -> Response {
  database.write(request, caller, (state, tx) => {
    http.json_of(200, timetable_view(state.cancel(tx, round, section)))
  })
}
