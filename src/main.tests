// These tests run the real server on a simulated network, disk and clock.
import json
import server/scenarios { TestClient, anonymous, as_user, day, kill, start, wait }
import ./samples

fn with_server(scenario: fn()) {
  scenarios.run(main, settings: ["ADMIN_NAME=staff", "ADMIN_PASSWORD=staff password"], scenario)
}

fn sign_up(name: Str) -> TestClient {
  as_user(name).with_login(anonymous().post("/join", "name={name}&password={name}+password", :form))
}

fn log_in(name: Str) -> TestClient {
  as_user(name)
    .with_login(anonymous().post("/login", "name={name}&password={name}+password", :form))
}

// A round of the sample catalog.
fn round_form(title: Str = "Spring", closes_in: Duration = day) -> Text {
  json.object()
    .put("title", title)
    .put("closes_at", Clock.now() + closes_in)
    .put("catalog", samples.chemistry())
    .finish()
}

// Returns the new round's path.
fn open_round(staff: TestClient, title: Str = "Spring") -> Text {
  "/rounds/{staff.post("/rounds", round_form(title)).text_at("id")}"
}

// Signs a student up, and has staff enroll them.
fn enrolled(staff: TestClient, round: Str, name: Str, completed: [Str] = ["GEN"]) -> TestClient {
  student = sign_up(name)
  form = json.object().put("completed", completed.map(code => "{code}")).finish()
  expect staff.put("{round}/students/{name}", form).status() == 200
  student
}

// ## Rounds

test "only staff can open a round" with scenarios {
  with_server(() => {
    expect anonymous().post("/rounds", round_form()).status() == 401
    expect sign_up("ann").post("/rounds", round_form()).status() == 403
    created = log_in("staff").post("/rounds", round_form())
    expect created.status() == 201 and created.int_at("catalog.sections.size") == 4
  })
}

test "a round that makes no sense is refused" with scenarios {
  with_server(() => {
    staff = log_in("staff")
    expect staff.post("/rounds", round_form(closes_in: -1s)).text_at("error") == "closes_in_past"
    mistakes = [
      ("ORG-B", "ORG-A"),                    // two sections with one code
      (`"course":"BIO"`, `"course":"ART"`),  // a section of no course
      ("BIO", "PHYS"),                       // two courses with one code
      ("GEN", "gen"),
      ("17:00", "14:00"),
      (`"benches":1`, `"benches":-1`),
      ("monday", "someday"),
    ]
    for (right, wrong) in mistakes {
      expect staff.post("/rounds", round_form().replace(right, wrong)).status() == 400
    }
  })
}

// ## Enrollment

test "a student sees a round only while they're enrolled in it" with scenarios {
  with_server(() => {
    staff = log_in("staff")
    (spring, autumn) = (open_round(staff), open_round(staff, "Autumn"))
    ann = enrolled(staff, spring, "ann")

    kill()
    start([])
    expect staff.get("/rounds").text_at("rounds.0.title") == "Autumn"
    expect ann.get("/rounds").int_at("rounds.size") == 1
    expect ann.get(spring).text_at("title") == "Spring" and ann.get(autumn).status() == 404
    expect ann.get("{spring}/enrollment").text_at("completed.0") == "GEN"
    expect staff.get("{spring}/students").text_at("students.0.name") == "ann"

    expect staff.delete("{spring}/students/ann").status() == 204
    expect ann.get(spring).status() == 404
    expect staff.delete("{spring}/students/ann").status() == 404
  })
}

test "staff enroll an account once, however its name is spelled, and only before closing"
    with scenarios {
  with_server(() => {
    staff = log_in("staff")
    round = open_round(staff)
    ann = enrolled(staff, round, "ann")
    form = `{"completed":[]}`
    expect ann.put("{round}/students/ann", form).status() == 403
    expect staff.put("{round}/students/nobody", form).text_at("error") == "no_such_account"
    expect staff.put("{round}/students/ANN", form).text_at("name") == "ann"
    expect staff.get("{round}/students").int_at("students.size") == 1

    wait(day)
    expect staff.put("{round}/students/ann", form).text_at("error") == "closed"
    expect staff.delete("{round}/students/ann").text_at("error") == "closed"
  })
}
