// Staff open a round and enroll students, who submit their preferences.
import json
import time { TimeOfDay }
import server/scenarios { Reply, anonymous, day, kill, start, wait }
import ../catalog { Meeting, Weekday }
import ../samples { wanting }
import ./calls {
  enrolled, log_in, open_round, put_student, round_form, sign_up, submit, with_server,
}
import ./setups { Term, open_roomy_term }

// PHYS-A, the second section, has these meetings. Each is a day, a start and an end.
fn form_with_meetings(times: [(Weekday, Str, Str)]) -> Text {
  var offered = samples.roomy_term()
  offered.sections[1].meetings = times.map(((day_of_week, start_time, end_time)) => Meeting {
    day: day_of_week,
    start: TimeOfDay.parse(start_time) else panic("not a time"),
    end: TimeOfDay.parse(end_time) else panic("not a time"),
  })

  round_form(offered: offered)
}

fn titles(page: Reply) -> List<Text> {
  List.filled_by(page.int_at("rounds.size"), at => page.text_at("rounds.{at}.title"))
}

// ## Rounds

test "only staff can open a round" with scenarios {
  with_server(() => {
    expect anonymous().post("/rounds", round_form()).status() == 401
    expect sign_up("ann").post("/rounds", round_form()).status() == 403
    created = log_in("staff").post("/rounds", round_form())
    expect created.status() == 201 and created.int_at("catalog.sections.size") == 4
  })
}

test "a round that makes no sense is refused" with scenarios {
  with_server(() => {
    staff = log_in("staff")
    expect staff.post("/rounds", round_form(closes_in: -1s)).text_at("error") == "closes_in_past"
    mistakes = [
      ("ORG-B", "ORG-A"),                    // two sections with one code
      (`"course":"BIO"`, `"course":"ART"`),  // a section of no course
      ("BIO", "PHYS"),                       // two courses with one code
      ("GEN", "gen"),
      ("17:00", "14:00"),
      (`"benches":1`, `"benches":-1`),
      ("monday", "someday"),
    ]
    for (right, wrong) in mistakes {
      expect staff.post("/rounds", round_form().replace(right, wrong)).status() == 400
    }
  })
}

test "a section whose own meetings overlap is refused, and nothing is saved" with scenarios {
  with_server(() => {
    Term { staff, round, .. } = open_roomy_term()
    saved = staff.get(round).body
    morning: (Weekday, Str, Str) = (:friday, "09:00", "12:00")
    clashing = [
      form_with_meetings([morning, (:monday, "09:00", "10:00"), (:friday, "11:59", "13:00")]),
      form_with_meetings([morning, morning]),
    ]
    for form in clashing {
      for refusal in [staff.put(round, form), staff.post("/rounds", form)] {
        expect refusal.status() == 400 and refusal.text_at("error") == "bad_request"
        expect refusal.text_at("field") == "catalog.sections[1].meetings"
      }
    }

    expect staff.get(round).body == saved and staff.get("/rounds").int_at("rounds.size") == 1

    back_to_back = form_with_meetings([morning, (:friday, "12:00", "13:00")])
    expect staff.put(round, back_to_back).status() == 200
    expect staff.post("/rounds", back_to_back).status() == 201
  })
}

test "a refusal points to the first section that clashes with itself" with scenarios {
  with_server(() => {
    var offered = samples.chemistry()
    for index in [2, 3] {
      offered.sections[index].meetings = List.filled(2, samples.meeting(:sunday, 9, 10))
    }

    refusal = log_in("staff").post("/rounds", round_form(offered: offered))
    expect refusal.text_at("field") == "catalog.sections[2].meetings"
  })
}

test "rounds are listed newest first, fifty to a page" with scenarios {
  with_server(() => {
    staff = log_in("staff")
    rounds = List.filled_by(51, i => open_round(staff, title: "R{i + 1}"))
    ann = enrolled(staff, rounds[0], "ann")
    expect put_student(staff, rounds[50], "ann", []).status() == 200

    first = staff.get("/rounds")
    expect titles(first) == List.filled_by(50, i => "R{51 - i}")
    second = staff.get("/rounds?from={first.text_at("next")}")
    expect titles(second) == ["R1"] and second.json_at("next") == "null"
    own = ann.get("/rounds")
    expect titles(own) == ["R51", "R1"] and own.json_at("next") == "null"
  })
}

// ## Enrollment

test "a student sees a round only while they're enrolled in it" with scenarios {
  with_server(() => {
    staff = log_in("staff")
    (spring, autumn) = (open_round(staff), open_round(staff, title: "Autumn"))
    ann = enrolled(staff, spring, "ann")

    kill()
    start([])
    expect staff.get("/rounds").text_at("rounds.0.title") == "Autumn"
    expect ann.get("/rounds").int_at("rounds.size") == 1
    expect ann.get(spring).text_at("title") == "Spring" and ann.get(autumn).status() == 404
    expect ann.get("{spring}/enrollment").text_at("completed.0") == "GEN"
    expect staff.get("{spring}/students").text_at("students.0.name") == "ann"

    expect staff.delete("{spring}/students/ann").status() == 204
    expect ann.get(spring).status() == 404
    expect staff.delete("{spring}/students/ann").status() == 404
  })
}

test "staff enroll an account once, however its name is spelled, and not once it's too late"
    with scenarios {
  with_server(() => {
    staff = log_in("staff")
    round = open_round(staff)
    ann = enrolled(staff, round, "ann")
    expect put_student(ann, round, "ann", []).status() == 403
    expect put_student(staff, round, "nobody", []).text_at("error") == "no_such_account"
    expect put_student(staff, round, "ANN", []).text_at("name") == "ann"
    expect staff.get("{round}/students").int_at("students.size") == 1

    wait(day)
    for name in ["staff", "nobody"] {
      expect put_student(staff, round, name, []).text_at("error") == "closed"
    }

    expect staff.delete("{round}/students/ann").text_at("error") == "closed"
  })
}

test "a student who joined under their email address can be enrolled and withdrawn" with scenarios {
  with_server(() => {
    staff = log_in("staff")
    round = open_round(staff)
    ann = enrolled(staff, round, "ann@example.edu")
    expect submit(ann, round, wanting(1, [("ORG-A", 50)])).status() == 204
    expect staff.delete("{round}/students/ann@example.edu").status() == 204
    expect ann.get(round).status() == 404
  })
}

// ## Preferences

test "a student can replace their preferences until closing" with scenarios {
  with_server(() => {
    staff = log_in("staff")
    round = open_round(staff)
    ann = enrolled(staff, round, "ann")
    expect ann.get("{round}/preferences").status() == 404
    expect staff.get("{round}/students").json_at("students.0.has_submitted") == "false"

    second = wanting(2, [("ORG-B", 90), ("BIO-A", 10)], [("BIO-A", "ORG-B", -5)])
    expect submit(ann, round, wanting(1, [("ORG-A", 50)])).status() == 204
    expect submit(ann, round, second).status() == 204
    expect submit(sign_up("bo"), round, second).status() == 404
    expect staff.get("{round}/students").json_at("students.0.has_submitted") == "true"

    wait(day)
    expect submit(ann, round, wanting(1, [])).text_at("error") == "closed"
    expect ann.get("{round}/preferences").body == json.encode(second)
  })
}

test "preferences that make no sense are refused" with scenarios {
  with_server(() => {
    staff = log_in("staff")
    round = open_round(staff)
    ann = enrolled(staff, round, "ann", completed: [])
    expect submit(ann, round, wanting(1, [("ART-A", 1)])).text_at("error") == "unknown_section"
    unqualified = submit(ann, round, wanting(1, [("BIO-A", 1), ("ORG-A", 1)]))
    expect unqualified.text_at("error") == "missing_prerequisite"
    expect unqualified.text_at("field") == "short_list[1].section"

    form = json.encode(wanting(2, [("BIO-A", 70), ("PHYS-A", 30)], [("BIO-A", "PHYS-A", 20)]))
    mistakes = [
      (`"score":70`, `"score":101`),
      (`"score":70`, `"score":-1`),
      (`"adjustment":20`, `"adjustment":201`),
      (`"max_sections":2`, `"max_sections":5`),
      (`"second":"PHYS-A"`, `"second":"BIO-A"`),
      (`"second":"PHYS-A"`, `"second":"ORG-A"`),
      (`"short_list":[`, `"short_list":[{"section":"BIO-A","score":1},`),
      (`"pairs":[`, `"pairs":[{"first":"PHYS-A","second":"BIO-A","adjustment":1},`),
    ]
    for (right, wrong) in mistakes {
      expect ann.put("{round}/preferences", form.replace(right, wrong)).status() == 400
    }

    expect ann.put("{round}/preferences", form).status() == 204
  })
}

test "withdrawing a student deletes their preferences" with scenarios {
  with_server(() => {
    staff = log_in("staff")
    round = open_round(staff)
    ann = enrolled(staff, round, "ann")
    expect submit(ann, round, wanting(1, [("ORG-A", 50)])).status() == 204
    expect staff.delete("{round}/students/ann").status() == 204
    expect put_student(staff, round, "ann", []).status() == 200
    expect ann.get("{round}/preferences").status() == 404
  })
}
