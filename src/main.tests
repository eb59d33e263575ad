// These tests run the real server on a simulated network, disk and clock.
import json
import server/scenarios { TestClient, anonymous, as_user, day, kill, start, wait }
import ./samples

fn with_server(scenario: fn()) {
  scenarios.run(main, settings: ["ADMIN_NAME=staff", "ADMIN_PASSWORD=staff password"], scenario)
}

fn sign_up(name: Str) -> TestClient {
  as_user(name).with_login(anonymous().post("/join", "name={name}&password={name}+password", :form))
}

fn log_in(name: Str) -> TestClient {
  as_user(name)
    .with_login(anonymous().post("/login", "name={name}&password={name}+password", :form))
}

// A round of the sample catalog.
fn round_form(title: Str = "Spring", closes_in: Duration = day) -> Text {
  json.object()
    .put("title", title)
    .put("closes_at", Clock.now() + closes_in)
    .put("catalog", samples.chemistry())
    .finish()
}

// ## Rounds

test "only staff can open a round" with scenarios {
  with_server(() => {
    expect anonymous().post("/rounds", round_form()).status() == 401
    expect sign_up("ann").post("/rounds", round_form()).status() == 403
    created = log_in("staff").post("/rounds", round_form())
    expect created.status() == 201 and created.int_at("catalog.sections.size") == 4
  })
}

test "a round that makes no sense is refused" with scenarios {
  with_server(() => {
    staff = log_in("staff")
    expect staff.post("/rounds", round_form(closes_in: -1s)).text_at("error") == "closes_in_past"
    mistakes = [
      ("ORG-B", "ORG-A"),                    // two sections with one code
      (`"course":"BIO"`, `"course":"ART"`),  // a section of no course
      ("BIO", "PHYS"),                       // two courses with one code
      ("GEN", "gen"),
      ("17:00", "14:00"),
      (`"benches":1`, `"benches":-1`),
      ("monday", "someday"),
    ]
    for (right, wrong) in mistakes {
      expect staff.post("/rounds", round_form().replace(right, wrong)).status() == 400
    }
  })
}
