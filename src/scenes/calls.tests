// The scenes in this folder run the real server on a simulated network, disk and clock. These are
// the calls that they share, and the ways in which they read its replies.
import json { Json }
import server/scenarios { Reply, TestClient, anonymous, as_user, becomes_true, day }
import ../catalog { Catalog, Code, Timetable }
import ../main
import ../preferences { Preferences }
import ../samples

pub fn with_server(scenario: fn()) {
  scenarios.run(
    main.main,
    settings: ["ADMIN_NAME=staff", "ADMIN_PASSWORD=staff password"],
    scenario,
  )
}

pub fn sign_up(name: Str) -> TestClient {
  as_user(name).with_login(anonymous().post("/join", "name={name}&password={name}+password", :form))
}

pub fn log_in(name: Str) -> TestClient {
  as_user(name)
    .with_login(anonymous().post("/login", "name={name}&password={name}+password", :form))
}

// ## Up to publishing

pub fn round_form(
  title: Str = "Spring",
  closes_in: Duration = day,
  offered: Catalog = samples.chemistry(),
) -> Text {
  json.object()
    .put("title", title)
    .put("closes_at", Clock.now() + closes_in)
    .put("catalog", offered)
    .finish()
}

// Returns the new round's path.
pub fn open_round(
  staff: TestClient,
  offered: Catalog = samples.chemistry(),
  title: Str = "Spring",
) -> Text {
  "/rounds/{staff.post("/rounds", round_form(title, offered: offered)).text_at("id")}"
}

data StudentForm is Json { completed: List<Code>, release: Bool? }

// Enrolls an account, or corrects a student who's enrolled. `release` is only sent if it's given.
pub fn put_student(
  staff: TestClient,
  round: Str,
  name: Str,
  completed: [Code],
  release: Bool? = none,
) -> Reply {
  staff.put("{round}/students/{name}", json.encode(StudentForm { completed, release }))
}

// Signs a student up, and has staff enroll them.
pub fn enrolled(
  staff: TestClient,
  round: Str,
  name: Str,
  completed: [Code] = ["GEN"],
) -> TestClient {
  student = sign_up(name)
  expect put_student(staff, round, name, completed).status() == 200
  student
}

pub fn submit(student: TestClient, round: Str, wanted: Preferences) -> Reply {
  student.put("{round}/preferences", json.encode(wanted))
}

pub fn await_results(staff: TestClient, round: Str) {
  expect becomes_true(10m, () => staff.get(round).text_at("status") == "published")
}

pub fn close_and_await(staff: TestClient, round: Str) {
  expect staff.post("{round}/close", "").status() == 202
  await_results(staff, round)
}

// ## Add/drop

pub fn end_in(staff: TestClient, round: Str, time_left: Duration) -> Reply {
  staff.put("{round}/add-drop", json.object().put("ends_at", Clock.now() + time_left).finish())
}

pub fn set_benches(staff: TestClient, round: Str, section: Str, benches: Int) -> Reply {
  staff.put("{round}/benches/{section}", json.object().put("benches", benches).finish())
}

pub fn ask(student: TestClient, round: Str, section: Str, give_up: Str? = none) -> Reply {
  form = if give_up is some(code) { json.object().put("give_up", code).finish() } else { "\{}" }
  student.put("{round}/requests/{section}", form)
}

pub fn cancel(student: TestClient, round: Str, section: Str) -> Reply {
  student.delete("{round}/requests/{section}")
}

pub fn drop(student: TestClient, round: Str, section: Str) -> Reply {
  student.delete("{round}/places/{section}")
}

// ## Reading replies

pub fn refusal_of(reply: Reply) -> Text { "{reply.status()} {reply.text_at("error")}" }

pub fn transcript_of(student: TestClient, round: Str) -> Text {
  student.get("{round}/enrollment").json_at("completed")
}

pub fn ruled_out(student: TestClient, page: Str) -> Text { student.get(page).json_at("ruled_out") }

// Returns the sections in one of a result's lists. `field` is the path to an item's code.
pub fn sections_in(
  shown: Reply,
  offered: Catalog,
  list: Str,
  field: Str = ".section",
) -> Timetable {
  Set.of(List.filled_by(shown.int_at("{list}.size"), at => {
    offered.find_section(shown.text_at("{list}.{at}{field}")) else panic("it's in the catalog")
  }))
}

pub fn places_in_result(student: TestClient, round: Str) -> List<Text> {
  shown = student.get("{round}/result")
  List.filled_by(shown.int_at("timetable.size"), at => shown.text_at("timetable.{at}.section"))
}

// Puts a timetable in a few words, as in "ORG-A | ORG-B for ORG-A at 2, BIO-A on hold".
pub fn summary(shown: Reply) -> Text {
  places = List.filled_by(shown.int_at("places.size"), at => shown.text_at("places.{at}.section"))
  waiting = List.filled_by(shown.int_at("waiting.size"), at => {
    offer = if shown.json_at("waiting.{at}.give_up") == "null" {
      ""
    } else {
      " for {shown.text_at("waiting.{at}.give_up")}"
    }

    position = shown.json_at("waiting.{at}.position")
    turn = if position == "null" { "on hold" } else { "at {position}" }
    "{shown.text_at("waiting.{at}.section")}{offer} {turn}"
  })

  "{places.join(", ")} | {waiting.join(", ")}".trim()
}

pub fn summaries(students: [TestClient], round: Str) -> List<Text> {
  students.map(student => summary(student.get("{round}/timetable")))
}
