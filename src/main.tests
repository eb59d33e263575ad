// These tests run the real server on a simulated network, disk and clock.
import json { Json }
import random
import tasks
import time { TimeOfDay }
import server/access_test { Customer }
import server/request_search
import server/scenarios {
  Reply, TestClient, anonymous, as_user, becomes_true, day, kill, power_loss, start, wait,
}
import server/two_worlds
import ./catalog { Benches, Catalog, Code, Course, Meeting, Timetable, Weekday }
import ./plain
import ./preferences { Adjustment, Preferences, Wish }
import ./samples { wanting }
import ./scenes/calls {
  ask, await_results, cancel, close_and_await, drop, end_in, enrolled, log_in, open_round,
  places_in_result, put_student, refusal_of, round_form, ruled_out, sections_in, set_benches,
  sign_up, submit, summaries, summary, transcript_of, with_server,
}
import ./scenes/setups { Class, Term, all_three, open_roomy_term, published_class }

// ## Rounds

test "only staff can open a round" with scenarios {
  with_server(() => {
    expect anonymous().post("/rounds", round_form()).status() == 401
    expect sign_up("ann").post("/rounds", round_form()).status() == 403
    created = log_in("staff").post("/rounds", round_form())
    expect created.status() == 201 and created.int_at("catalog.sections.size") == 4
  })
}

test "a round that makes no sense is refused" with scenarios {
  with_server(() => {
    staff = log_in("staff")
    expect staff.post("/rounds", round_form(closes_in: -1s)).text_at("error") == "closes_in_past"
    mistakes = [
      ("ORG-B", "ORG-A"),                    // two sections with one code
      (`"course":"BIO"`, `"course":"ART"`),  // a section of no course
      ("BIO", "PHYS"),                       // two courses with one code
      ("GEN", "gen"),
      ("17:00", "14:00"),
      (`"benches":1`, `"benches":-1`),
      ("monday", "someday"),
    ]
    for (right, wrong) in mistakes {
      expect staff.post("/rounds", round_form().replace(right, wrong)).status() == 400
    }
  })
}

// PHYS-A, the second section, has these meetings. Each is a day, a start and an end.
fn form_with_meetings(times: [(Weekday, Str, Str)]) -> Text {
  var offered = samples.roomy_term()
  offered.sections[1].meetings = times.map(((day_of_week, start_time, end_time)) => Meeting {
    day: day_of_week,
    start: TimeOfDay.parse(start_time) else panic("not a time"),
    end: TimeOfDay.parse(end_time) else panic("not a time"),
  })

  round_form(offered: offered)
}

test "a section whose own meetings overlap is refused, and nothing is saved" with scenarios {
  with_server(() => {
    Term { staff, round, .. } = open_roomy_term()
    saved = staff.get(round).body
    morning: (Weekday, Str, Str) = (:friday, "09:00", "12:00")
    clashing = [
      form_with_meetings([morning, (:monday, "09:00", "10:00"), (:friday, "11:59", "13:00")]),
      form_with_meetings([morning, morning]),
    ]
    for form in clashing {
      for refusal in [staff.put(round, form), staff.post("/rounds", form)] {
        expect refusal.status() == 400 and refusal.text_at("error") == "bad_request"
        expect refusal.text_at("field") == "catalog.sections[1].meetings"
      }
    }

    expect staff.get(round).body == saved and staff.get("/rounds").int_at("rounds.size") == 1

    back_to_back = form_with_meetings([morning, (:friday, "12:00", "13:00")])
    expect staff.put(round, back_to_back).status() == 200
    expect staff.post("/rounds", back_to_back).status() == 201
  })
}

test "a refusal points to the first section that clashes with itself" with scenarios {
  with_server(() => {
    var offered = samples.chemistry()
    for index in [2, 3] {
      offered.sections[index].meetings = List.filled(2, samples.meeting(:sunday, 9, 10))
    }

    refusal = log_in("staff").post("/rounds", round_form(offered: offered))
    expect refusal.text_at("field") == "catalog.sections[2].meetings"
  })
}

// ## Enrollment

test "a student sees a round only while they're enrolled in it" with scenarios {
  with_server(() => {
    staff = log_in("staff")
    (spring, autumn) = (open_round(staff), open_round(staff, title: "Autumn"))
    ann = enrolled(staff, spring, "ann")

    kill()
    start([])
    expect staff.get("/rounds").text_at("rounds.0.title") == "Autumn"
    expect ann.get("/rounds").int_at("rounds.size") == 1
    expect ann.get(spring).text_at("title") == "Spring" and ann.get(autumn).status() == 404
    expect ann.get("{spring}/enrollment").text_at("completed.0") == "GEN"
    expect staff.get("{spring}/students").text_at("students.0.name") == "ann"

    expect staff.delete("{spring}/students/ann").status() == 204
    expect ann.get(spring).status() == 404
    expect staff.delete("{spring}/students/ann").status() == 404
  })
}

test "staff enroll an account once, however its name is spelled, and not once it's too late"
    with scenarios {
  with_server(() => {
    staff = log_in("staff")
    round = open_round(staff)
    ann = enrolled(staff, round, "ann")
    expect put_student(ann, round, "ann", []).status() == 403
    expect put_student(staff, round, "nobody", []).text_at("error") == "no_such_account"
    expect put_student(staff, round, "ANN", []).text_at("name") == "ann"
    expect staff.get("{round}/students").int_at("students.size") == 1

    wait(day)
    for name in ["staff", "nobody"] {
      expect put_student(staff, round, name, []).text_at("error") == "closed"
    }

    expect staff.delete("{round}/students/ann").text_at("error") == "closed"
  })
}

test "a student who joined under their email address can be enrolled and withdrawn" with scenarios {
  with_server(() => {
    staff = log_in("staff")
    round = open_round(staff)
    ann = enrolled(staff, round, "ann@example.edu")
    expect submit(ann, round, wanting(1, [("ORG-A", 50)])).status() == 204
    expect staff.delete("{round}/students/ann@example.edu").status() == 204
    expect ann.get(round).status() == 404
  })
}

// ## Preferences

test "a student can replace their preferences until closing" with scenarios {
  with_server(() => {
    staff = log_in("staff")
    round = open_round(staff)
    ann = enrolled(staff, round, "ann")
    expect ann.get("{round}/preferences").status() == 404
    expect staff.get("{round}/students").json_at("students.0.has_submitted") == "false"

    second = wanting(2, [("ORG-B", 90), ("BIO-A", 10)], [("BIO-A", "ORG-B", -5)])
    expect submit(ann, round, wanting(1, [("ORG-A", 50)])).status() == 204
    expect submit(ann, round, second).status() == 204
    expect submit(sign_up("bo"), round, second).status() == 404
    expect staff.get("{round}/students").json_at("students.0.has_submitted") == "true"

    wait(day)
    expect submit(ann, round, wanting(1, [])).text_at("error") == "closed"
    expect ann.get("{round}/preferences").body == json.encode(second)
  })
}

test "preferences that make no sense are refused" with scenarios {
  with_server(() => {
    staff = log_in("staff")
    round = open_round(staff)
    ann = enrolled(staff, round, "ann", completed: [])
    expect submit(ann, round, wanting(1, [("ART-A", 1)])).text_at("error") == "unknown_section"
    unqualified = submit(ann, round, wanting(1, [("BIO-A", 1), ("ORG-A", 1)]))
    expect unqualified.text_at("error") == "missing_prerequisite"
    expect unqualified.text_at("field") == "short_list[1].section"

    form = json.encode(wanting(2, [("BIO-A", 70), ("PHYS-A", 30)], [("BIO-A", "PHYS-A", 20)]))
    mistakes = [
      (`"score":70`, `"score":101`),
      (`"score":70`, `"score":-1`),
      (`"adjustment":20`, `"adjustment":201`),
      (`"max_sections":2`, `"max_sections":5`),
      (`"second":"PHYS-A"`, `"second":"BIO-A"`),
      (`"second":"PHYS-A"`, `"second":"ORG-A"`),
      (`"short_list":[`, `"short_list":[{"section":"BIO-A","score":1},`),
      (`"pairs":[`, `"pairs":[{"first":"PHYS-A","second":"BIO-A","adjustment":1},`),
    ]
    for (right, wrong) in mistakes {
      expect ann.put("{round}/preferences", form.replace(right, wrong)).status() == 400
    }

    expect ann.put("{round}/preferences", form).status() == 204
  })
}

test "withdrawing a student deletes their preferences" with scenarios {
  with_server(() => {
    staff = log_in("staff")
    round = open_round(staff)
    ann = enrolled(staff, round, "ann")
    expect submit(ann, round, wanting(1, [("ORG-A", 50)])).status() == 204
    expect staff.delete("{round}/students/ann").status() == 204
    expect put_student(staff, round, "ann", []).status() == 200
    expect ann.get("{round}/preferences").status() == 404
  })
}

// ## Closing

test "a round closes by itself, even if the server was down at the time" with scenarios {
  with_server(() => {
    staff = log_in("staff")
    round = open_round(staff)
    wait(day - 1m)
    expect staff.get(round).text_at("status") == "open"
    kill()
    wait(1h)
    start([])
    await_results(staff, round)
  })
}

test "staff can close a round early, once" with scenarios {
  with_server(() => {
    staff = log_in("staff")
    round = open_round(staff)
    ann = enrolled(staff, round, "ann")
    expect ann.post("{round}/close", "").status() == 403
    close_and_await(staff, round)
    expect staff.post("{round}/close", "").text_at("error") == "closed"
    expect submit(ann, round, wanting(1, [("ORG-A", 50)])).text_at("error") == "closed"
  })
}

test "staff can move the deadline until it passes" with scenarios {
  with_server(() => {
    staff = log_in("staff")
    round = open_round(staff)
    expect staff.put(round, round_form(closes_in: -1s)).text_at("error") == "closes_in_past"
    expect staff.put(round, round_form(closes_in: day * 2 + 500us)).status() == 200
    wait(day * 2 - 1m)
    expect staff.get(round).text_at("status") == "open"
    wait(1m + 500ms)
    expect staff.put(round, round_form()).text_at("error") == "closed"
    expect staff.get(round).text_at("status") == "published"
  })
}

test "closing uses the catalog and transcripts as staff last left them" with scenarios {
  with_server(() => {
    staff = log_in("staff")
    round = open_round(staff)
    ann = enrolled(staff, round, "ann")
    _ = submit(ann, round, wanting(1, [("ORG-B", 90), ("PHYS-A", 80), ("BIO-A", 10)]))

    var revised = samples.chemistry()
    _ = revised.sections.remove(2)  // PHYS-A
    expect staff.put(round, round_form(offered: revised)).status() == 200
    expect put_student(staff, round, "ann", []).status() == 200
    close_and_await(staff, round)
    expect ann.get("{round}/result").json_at("bought") == `["BIO-A"]`
  })
}

// ## Results

test "two rivals see the price that settled it, and staff see the class lists" with scenarios {
  with_server(() => {
    staff = log_in("staff")
    round = open_round(staff)
    rivals = ["ann", "bo"].map(name => enrolled(staff, round, name))
    silent = enrolled(staff, round, "cy")
    for rival in rivals {
      _ = submit(rival, round, wanting(1, [("ORG-A", 90), ("ORG-B", 40)]))
    }

    expect silent.get("{round}/result").text_at("error") == "not_published"
    expect silent.get("{round}/prices").text_at("error") == "not_published"
    expect staff.get("{round}/class-lists").text_at("error") == "not_published"

    close_and_await(staff, round)
    outcomes = rivals.map(rival => (rival.name, rival.get("{round}/result")))
    [(unlucky_name, unlucky), (lucky_name, lucky)] =
      outcomes.sorted_by(each => each.1.int_at("budget")) else panic("two")
    price = silent.get("{round}/prices").int_at("prices.0.price")
    expect unlucky.int_at("budget") < price <= lucky.int_at("budget")
    expect lucky.text_at("timetable.0.section") == "ORG-A" and lucky.int_at("spent") == price
    expect unlucky.text_at("timetable.0.section") == "ORG-B"
    expect unlucky.int_at("prices.0.price") == price
    expect silent.get("{round}/result").int_at("timetable.size") == 0

    lists = staff.get("{round}/class-lists")
    expect lists.json_at("sections.0.students") == json.encode([lucky_name])
    expect lists.json_at("sections.1.students") == json.encode([unlucky_name])
    expect silent.get("{round}/class-lists").status() == 403

    stranger = sign_up("dee")
    for page in ["prices", "result"] { expect stranger.get("{round}/{page}").status() == 404 }
  })
}

test "a student who loses a place in the repair is told so" with scenarios {
  with_server(() => {
    staff = log_in("staff")
    (offered, wanted) = samples.no_clearing_prices()
    round = open_round(staff, offered)
    class = ["ann", "bo", "cy"].map(name => enrolled(staff, round, name))
    for i, student in class { _ = submit(student, round, wanted[i]) }

    close_and_await(staff, round)
    told =
      class.map(each => each.get("{round}/result")).filter(each => each.int_at("lost.size") > 0)
    expect told.size == 1 and told[0].text_at("lost.0.notice").contains("you lost your place")
  })
}

// This covers the job and the routes that join the proved parts.
test "what each student is shown follows from their own preferences" (seed: u32) with scenarios {
  set_time_limit(5m)
  var rng = random.new(seed)
  (offered, wanted) = samples.ring_of_pairs(edit rng)
  with_server(() => {
    staff = log_in("staff")
    round = open_round(staff, offered)
    class = List.filled_by(wanted.size, i => enrolled(staff, round, "student{i}", completed: []))
    for i, student in class { expect submit(student, round, wanted[i]).status() == 204 }

    close_and_await(staff, round)
    board = staff.get("{round}/prices")
    prices = List.filled_by(offered.sections.size, index => board.int_at("prices.{index}.price"))
    shown = class.map(student => student.get("{round}/result"))
    buyers = List.filled_by(class.size, i => plain.Student {
      completed: [],
      wanted: wanted[i],
      budget: shown[i].int_at("budget"),
      held: sections_in(shown[i], offered, "bought", field: ""),
    })

    repaired = plain.repaired(offered, buyers)
    finals = plain.after_offers(offered, repaired)
    for i, buyer in buyers {
      expect buyer.held == buyer.best(offered, each => plain.cost(each, prices) <= buyer.budget)
      expect sections_in(shown[i], offered, "lost") == buyer.held.difference(repaired[i].held)
      expect sections_in(shown[i], offered, "timetable") == finals[i]
    }
  })
}

test "preferences that race with closing count exactly if they were accepted" with scenarios {
  with_server(() => {
    staff = log_in("staff")
    round = open_round(staff)
    class = ["ann", "bo"].map(name => enrolled(staff, round, name))
    replies = simulate(only: [], () => tasks.map_index(4, i => {
      if i % 2 == 0 {
        staff.post("{round}/close", "")
      } else {
        submit(class[i / 2], round, wanting(1, [("BIO-A", 50)]))
      }
    }))

    expect [replies[0].status(), replies[2].status()].sorted() == [202, 409]
    await_results(staff, round)
    for i, student in class {
      was_accepted = replies[2 * i + 1].status() == 204
      expect student.get("{round}/result").int_at("timetable.size") == Int(was_accepted)
    }
  })
}

test "whatever fails during closing, one allocation is published and then stays" with scenarios {
  set_time_limit(5m)
  with_server(() => {
    staff = log_in("staff")
    round = open_round(staff)
    class = ["ann", "bo"].map(name => enrolled(staff, round, name))
    for student in class { _ = submit(student, round, wanting(1, [("ORG-A", 50)])) }

    (closed, glimpse) = simulate(() => {
      reply = staff.post("{round}/close", "")
      wait(2s)
      (reply, class[0].get("{round}/result"))
    })

    if closed.end is not :status(202) { _ = staff.post("{round}/close", "") }
    await_results(staff, round)
    power_loss()
    start([])
    finals = class.map(student => student.get("{round}/result"))
    expect finals.sum(each => each.int_at("timetable.size")) == 1
    if glimpse.end is :status(200) { expect finals[0].body == glimpse.body }
  })
}

// ## Sections that are ruled out

test "nothing is ruled out while a short list still applies, or if there's none" with scenarios {
  with_server(() => {
    Term { staff, round, ann, bob } = open_roomy_term()
    for student in [ann, bob] { expect ruled_out(student, "{round}/enrollment") == "[]" }
    close_and_await(staff, round)
    for student in [ann, bob] { expect ruled_out(student, "{round}/result") == "[]" }
    expect places_in_result(ann, round) == ["ORG-A", "PHYS-A", "BIO-A"]
  })
}

test "a student is told which sections were ruled out and why, before and after closing"
    with scenarios {
  with_server(() => {
    Term { staff, round, ann, bob } = open_roomy_term()
    var revised = samples.roomy_term()
    _ = revised.sections.remove(2)  // BIO-A
    expect put_student(staff, round, "ann", []).status() == 200
    expect staff.put(round, round_form(offered: revised)).status() == 200

    told = `[{"section":"BIO-A","reason":"dropped","missing":[]},`
      + `{"section":"ORG-A","reason":"missing_prerequisite","missing":["GEN","SAFE"]}]`
    expect ruled_out(ann, "{round}/enrollment") == told
    expect ann.get("{round}/preferences").body == json.encode(all_three())

    close_and_await(staff, round)
    for _ in 0..2 {
      for page in ["enrollment", "result"] {
        expect ruled_out(ann, "{round}/{page}") == told and ruled_out(bob, "{round}/{page}") == "[]"
      }

      expect places_in_result(ann, round) == ["PHYS-A"]
      kill()
      start([])
    }
  })
}

test "what's ruled out follows the transcript, and staff aren't shown it" with scenarios {
  with_server(() => {
    Term { staff, round, ann, .. } = open_roomy_term()
    expect put_student(staff, round, "ann", ["GEN"]).body == `{"name":"ann","completed":["GEN"]}`
    expect staff.get("{round}/students").json_at("students.0")
      == `{"name":"ann","completed":["GEN"],"has_submitted":true}`
    expect ruled_out(ann, "{round}/enrollment")
      == `[{"section":"ORG-A","reason":"missing_prerequisite","missing":["SAFE"]}]`

    expect put_student(staff, round, "ann", ["GEN", "SAFE"]).status() == 200
    expect ruled_out(ann, "{round}/enrollment") == "[]"
    close_and_await(staff, round)
    expect places_in_result(ann, round) == ["ORG-A", "PHYS-A", "BIO-A"]
  })
}

test "what's ruled out follows the catalog and the short list, but not the benches" with scenarios {
  with_server(() => {
    Term { staff, round, ann, .. } = open_roomy_term()
    var revised = samples.roomy_term()
    revised.courses[1].prerequisites = ["MATH"]
    revised.sections[2].benches = 0
    expect staff.put(round, round_form(offered: revised)).status() == 200
    expect ruled_out(ann, "{round}/enrollment")
      == `[{"section":"PHYS-A","reason":"missing_prerequisite","missing":["MATH"]}]`

    expect submit(ann, round, wanting(3, [("BIO-A", 30), ("ORG-A", 90)])).status() == 204
    expect ruled_out(ann, "{round}/enrollment") == "[]"
  })
}

test "whatever staff change, each student hears of just their own sections that no longer apply" (
  seed: u32,
) with scenarios {
  set_time_limit(5m)
  var rng = random.new(seed)
  original = samples.separate_sections(List.filled(8, Benches(2)))
  wanted = List.filled_by(2, _ => samples.random_wishes(edit rng, original))
  revised = samples.random_revision(edit rng, original)
  transcripts = wanted.map(_ => samples.random_transcript(edit rng))
  with_server(() => {
    staff = log_in("staff")
    round = open_round(staff, original)
    class = ["ann", "bo"].map(name => enrolled(staff, round, name, ["GEN", "C0", "SAFE"]))
    for i, student in class {
      expect submit(student, round, wanted[i]).status() == 204
      expect put_student(staff, round, student.name, transcripts[i]).status() == 200
    }

    expect staff.put(round, round_form(offered: revised)).status() == 200
    warnings = class.map(student => ruled_out(student, "{round}/enrollment"))
    close_and_await(staff, round)
    for i, student in class {
      expect warnings[i] == json.encode(plain.ruled_out(revised, transcripts[i], wanted[i]))
      expect ruled_out(student, "{round}/result") == warnings[i]

      // There's room for both, so only a warning can explain getting less than was hoped for.
      hoped_for = plain.timetables(revised, ["GEN", "C0", "SAFE"], wanted[i]).filter(timetable => {
        revised.codes(timetable).all(code => not warnings[i].contains(code))
      })

      held = sections_in(student.get("{round}/result"), revised, "timetable")
      expect hoped_for.map(each => plain.score(revised, wanted[i], each)).max()
        == plain.score(revised, wanted[i], held)
    }
  })
}

// ## Add/drop

test "places and benches begin as published" with scenarios {
  with_server(() => {
    Class { staff, round, ann, dan, .. } = published_class(:some_empty, has_started: false)
    expect ann.get("{round}/timetable").json_at("places")
      == `[{"section":"ORG-A","course":"ORG",`
        + `"meetings":[{"day":"monday","start":"14:00:00","end":"17:00:00"}]}]`
    expect dan.get("{round}/timetable").body == `{"places":[],"waiting":[]}`

    benches = dan.get("{round}/benches")
    expect benches.body == staff.get("{round}/benches").body
    expect benches.json_at("ends_at") == "null"
    expect benches.json_at("sections.0") == `{"section":"ORG-A","benches":1,"filled":1,"waiting":0}`
    expect benches.json_at("sections.3") == `{"section":"BIO-A","benches":2,"filled":0,"waiting":0}`

    stranger = sign_up("eve")
    for page in ["timetable", "benches"] { expect stranger.get("{round}/{page}").status() == 404 }
  })
}

test "staff set the end of add/drop, and can move it either way" with scenarios {
  with_server(() => {
    Class { staff, round, ann, .. } = published_class(:some_empty, has_started: false)
    expect end_in(ann, round, day).status() == 403
    for year in ["2040", "2001", "9999"] {
      ends_at = "{year}-01-15T17:00:00.000Z"
      reply = staff.put("{round}/add-drop", json.object().put("ends_at", ends_at).finish())
      expect reply.text_at("ends_at") == ends_at and reply.body == ann.get("{round}/benches").body
    }
  })
}

test "there's no add/drop before publishing" with scenarios {
  with_server(() => {
    Term { staff, round, ann, .. } = open_roomy_term()
    replies = [
      end_in(staff, round, day),
      ann.get("{round}/benches"),
      ann.get("{round}/timetable"),
      set_benches(staff, round, "BIO-A", 3),
      drop(ann, round, "BIO-A"),
      ask(ann, round, "BIO-A"),
      cancel(ann, round, "NOPE"),
    ]
    for reply in replies { expect refusal_of(reply) == "409 not_published" }
  })
}

test "asking again keeps a request's age, and cancelling it doesn't" with scenarios {
  with_server(() => {
    Class { round, ann, bob, .. } = published_class(:some_empty, has_started: false)
    _ = ask(ann, round, "BIO-A")
    _ = ask(ann, round, "ORG-B", "ORG-A")
    expect summary(ask(bob, round, "BIO-A")) == "ORG-B | BIO-A at 2"
    expect summary(ask(ann, round, "BIO-A", "ORG-A"))
      == "ORG-A | BIO-A for ORG-A at 1, ORG-B for ORG-A at 1"
    expect ann.get("{round}/benches").int_at("sections.3.waiting") == 2

    expect summary(cancel(ann, round, "BIO-A")) == "ORG-A | ORG-B for ORG-A at 1"
    expect cancel(ann, round, "BIO-A").status() == 404
    expect ann.put("{round}/requests/BIO-A", `{"give_up":null}`).status() == 200
    expect summaries([ann, bob], round)
      == ["ORG-A | ORG-B for ORG-A at 1, BIO-A at 2", "ORG-B | BIO-A at 1"]
  })
}

test "requests wait for the start, and those who hold the fewest places go first" with scenarios {
  with_server(() => {
    Class { staff, round, ann, bob, cat, .. } = published_class(:some_empty, has_started: false)
    for student in [ann, bob, cat] { expect ask(student, round, "BIO-A").status() == 200 }
    expect summaries([ann, bob, cat], round)
      == ["ORG-A | BIO-A at 2", "ORG-B | BIO-A at 3", "| BIO-A at 1"]
    expect refusal_of(drop(ann, round, "ORG-A")) == "409 closed"
    expect refusal_of(set_benches(staff, round, "BIO-A", 3)) == "409 closed"
    expect refusal_of(staff.delete("{round}/students/ann")) == "409 closed"

    expect end_in(staff, round, day).json_at("sections.3")
      == `{"section":"BIO-A","benches":2,"filled":2,"waiting":1}`
    expect summaries([ann, bob, cat], round) == ["ORG-A, BIO-A |", "ORG-B | BIO-A at 1", "BIO-A |"]
    expect staff.get("{round}/class-lists").json_at("sections.3.students") == `["ann","cat"]`
  })
}

test "if the first end that staff set is past, nothing is granted until it's moved" with scenarios {
  with_server(() => {
    Class { staff, round, cat, .. } = published_class(:some_empty, has_started: false)
    _ = ask(cat, round, "BIO-A")
    expect end_in(staff, round, -1s).int_at("sections.3.waiting") == 1
    expect refusal_of(ask(cat, round, "BIO-A")) == "409 closed"
    expect end_in(staff, round, 1h).int_at("sections.3.filled") == 1
  })
}

test "a refused request changes nothing, and one for an empty bench is granted" with scenarios {
  with_server(() => {
    Class { round, ann, dan, .. } = published_class(:some_empty)
    benches = ann.get("{round}/benches").body
    expect refusal_of(ask(ann, round, "ORG-A")) == "409 already_held"
    for section in ["ORG-B", "PHYS-A"] {
      expect refusal_of(ask(ann, round, section)) == "409 clash"
    }

    expect refusal_of(ask(ann, round, "BIO-A", "ORG-B")) == "409 not_held"
    expect ask(ann, round, "NOPE").status() == 404 and drop(ann, round, "BIO-A").status() == 404
    expect refusal_of(ask(dan, round, "ORG-A")) == "400 missing_prerequisite"
    expect summaries([ann, dan], round) == ["ORG-A |", "|"]
    expect ann.get("{round}/benches").body == benches

    expect summary(ask(ann, round, "PHYS-A", "ORG-A")) == "PHYS-A |"
  })
}

test "one drop can move several students, and results and prices stay as published" with scenarios {
  with_server(() => {
    Class { staff, round, ann, bob, cat, dan } = published_class(:some_empty, has_started: false)
    results = [ann, bob, cat, dan].map(student => student.get("{round}/result").body)
    prices = staff.get("{round}/prices").body
    _ = end_in(staff, round, day)
    expect summary(ask(cat, round, "ORG-A")) == "| ORG-A at 1"
    expect summary(ask(ann, round, "ORG-B", "ORG-A")) == "ORG-A | ORG-B for ORG-A at 1"
    expect summary(drop(bob, round, "ORG-B")) == "|"

    for _ in 0..2 {
      expect summaries([ann, bob, cat], round) == ["ORG-B |", "|", "ORG-A |"]
      lists = staff.get("{round}/class-lists")
      expect lists.json_at("sections.0.students") == `["cat"]`
      expect lists.json_at("sections.1.students") == `["ann"]`
      expect [ann, bob, cat, dan].map(student => student.get("{round}/result").body) == results
      expect staff.get("{round}/prices").body == prices
      kill()
      start([])
    }
  })
}

test "a grant makes other requests lapse, but a drop only clears what they give up" with scenarios {
  with_server(() => {
    Class { round, ann, bob, cat, .. } = published_class(:some_empty)
    for section in ["ORG-A", "ORG-B"] { _ = ask(cat, round, section) }
    expect summary(ask(bob, round, "ORG-A", "ORG-B")) == "ORG-B | ORG-A for ORG-B at 2"
    _ = drop(ann, round, "ORG-A")
    expect summaries([cat], round) == ["ORG-A |"]
    expect drop(bob, round, "ORG-B").body
      == `{"places":[],"waiting":[{"section":"ORG-A","give_up":null,"position":1}]}`
    expect bob.get("{round}/benches").int_at("sections.1.filled") == 0
  })
}

test "one more bench lets two students exchange sections" with scenarios {
  with_server(() => {
    Class { staff, round, ann, bob, .. } = published_class(:some_empty)
    catalog_before = staff.get(round).body
    expect summary(ask(ann, round, "ORG-B", "ORG-A")) == "ORG-A | ORG-B for ORG-A at 1"
    expect summary(ask(bob, round, "ORG-A", "ORG-B")) == "ORG-B | ORG-A for ORG-B at 1"
    expect set_benches(staff, round, "ORG-B", 2).json_at("sections.1")
      == `{"section":"ORG-B","benches":2,"filled":1,"waiting":0}`
    expect summaries([ann, bob], round) == ["ORG-B |", "ORG-A |"]

    expect refusal_of(set_benches(staff, round, "ORG-B", 0)) == "409 overbooked"
    for benches in [-1, 10_001] {
      expect set_benches(staff, round, "ORG-B", benches).status() == 400
    }

    expect set_benches(staff, round, "NOPE", 1).status() == 404
    expect staff.get("{round}/class-lists").int_at("sections.1.benches") == 2
    expect staff.get("{round}/prices").int_at("prices.1.benches") == 1
    expect staff.get(round).body == catalog_before
  })
}

test "nobody can afford a section with no benches, but it can be given some later" with scenarios {
  with_server(() => {
    staff = log_in("staff")
    round = open_round(staff, samples.separate_sections([0, 0]))
    eve = enrolled(staff, round, "eve")
    expect submit(eve, round, wanting(1, [("S0", 100)])).status() == 204
    close_and_await(staff, round)
    shown = eve.get("{round}/result")
    expect shown.json_at("bought") == "[]" and shown.json_at("lost") == "[]"

    _ = end_in(staff, round, day)
    _ = set_benches(staff, round, "S0", 1)
    expect summary(ask(eve, round, "S0")) == "S0 |"
    for index in 0..2 {
      expect eve.get("{round}/prices").json_at("prices.{index}")
        == `{"section":"S` + "{index}" + `","price":105001,"benches":0,"demand":0,"filled":0}`
    }
  })
}

// Three students who can't all have their pairs also get Y-1, and one of them loses a place.
test "a student who lost a place is ahead of one who holds fewer and asked first" with scenarios {
  var (offered, wanted) = samples.no_clearing_prices()
  offered = Catalog {
    courses: offered.courses + [Course { code: "X" }, Course { code: "Y" }],
    sections: offered.sections
      + [samples.section("X-1", 1, :saturday), samples.section("Y-1", 3, :sunday)],
  }

  for edit each in wanted {
    each.max_sections = 3
    each.short_list.push(Wish { section: "Y-1", score: 1 })
  }

  with_server(() => {
    staff = log_in("staff")
    round = open_round(staff, offered)
    class = ["ann", "bo", "cy"].map(name => enrolled(staff, round, name))
    for i, student in class { _ = submit(student, round, wanted[i]) }
    _ = submit(enrolled(staff, round, "hal"), round, wanting(1, [("X-1", 50)]))
    gus = enrolled(staff, round, "gus")
    close_and_await(staff, round)
    fay = class.first_where(each => each.get("{round}/result").int_at("lost.size") > 0)
      else panic("nobody lost a place")

    _ = end_in(staff, round, day)
    for student in [gus, fay] { _ = ask(student, round, "X-1") }
    expect summaries([fay, gus], round) == ["Y-1 | X-1 at 1", "| X-1 at 2"]
    expect put_student(staff, round, fay.name, ["MATH"]).status() == 200
    expect summaries([fay, gus], round) == ["Y-1 | X-1 at 1", "| X-1 at 2"]
    expect set_benches(staff, round, "X-1", 2).json_at("sections.3")
      == `{"section":"X-1","benches":2,"filled":2,"waiting":1}`
    expect summaries([fay, gus], round) == ["X-1, Y-1 |", "| X-1 at 1"]

    expect staff.delete("{round}/students/hal").status() == 204
    expect staff.delete("{round}/students/{fay.name}").status() == 204
    expect put_student(staff, round, fay.name, []).status() == 200
    _ = set_benches(staff, round, "X-1", 1)
    _ = ask(enrolled(staff, round, "ivy"), round, "X-1")
    expect summary(ask(fay, round, "X-1")) == "| X-1 at 1"
  })
}

// Ann is whichever of three students loses half of her pair. She bought two places, and ends with
// just P-1.
test "a lost place gives priority for no more places than were bought" with scenarios {
  var (offered, wanted) = samples.no_clearing_prices()
  added = [
    samples.section("P-1", 3, :wednesday),
    samples.section("W-1", 0, :thursday),
    samples.section("X-1", 0, :saturday),
    samples.section("Y-1", 0, :sunday),
  ]
  offered = Catalog {
    courses: offered.courses + added.map(section => Course { code: section.course }),
    sections: offered.sections + added,
  }

  for edit each in wanted { each.short_list.push(Wish { section: "P-1", score: 1 }) }
  with_server(() => {
    staff = log_in("staff")
    round = open_round(staff, offered)
    class = ["al", "bo", "cy"].map(name => enrolled(staff, round, name))
    for i, student in class { _ = submit(student, round, wanted[i]) }
    dan = enrolled(staff, round, "dan")
    close_and_await(staff, round)
    ann = class.first_where(each => each.get("{round}/result").int_at("lost.size") == 1)
      else panic("nobody lost a place")
    expect ann.get("{round}/result").int_at("bought.size") == 2

    _ = end_in(staff, round, day)
    for student in [dan, ann] {
      for section in ["W-1", "X-1", "Y-1"] { _ = ask(student, round, section) }
    }

    expect summaries([ann], round) == ["P-1 | W-1 at 1, X-1 at 1, Y-1 at 1"]
    _ = set_benches(staff, round, "W-1", 1)
    expect summaries([ann], round) == ["P-1, W-1 | X-1 at 2, Y-1 at 2"]
    _ = set_benches(staff, round, "X-1", 1)
    expect summary(ask(ann, round, "Y-1", "W-1")) == "P-1, W-1 | X-1 at 1, Y-1 for W-1 at 1"
    _ = set_benches(staff, round, "Y-1", 1)
    expect summaries([ann, dan], round) == ["P-1, Y-1 | X-1 at 1", "W-1, X-1 | Y-1 at 1"]
  })
}

test "a latecomer gets a withdrawn student's place, whose result waits for them" with scenarios {
  with_server(() => {
    Class { staff, round, ann, .. } = published_class(:some_empty)
    pages = ["result", "preferences"]
    published = pages.map(page => ann.get("{round}/{page}").body)
    eve = enrolled(staff, round, "eve")
    expect eve.get("{round}/timetable").body == `{"places":[],"waiting":[]}`
    expect eve.get("{round}/result").status() == 404
    expect summary(ask(eve, round, "ORG-A")) == "| ORG-A at 1"
    expect refusal_of(put_student(staff, round, "ann", [])) == "409 prerequisite_in_use"

    _ = ask(ann, round, "ORG-B", "ORG-A")
    for _ in 0..2 {
      expect staff.delete("{round}/students/ann").status() == 204
      expect not staff.get("{round}/students").body.contains(`"ann"`)
      expect ann.get("{round}/timetable").status() == 404
        and ask(ann, round, "BIO-A").status() == 404
      expect staff.get("{round}/class-lists").json_at("sections.0.students") == `["eve"]`

      expect put_student(staff, round, "ann", []).status() == 200
      expect summaries([ann, eve], round) == ["|", "ORG-A |"]
      expect pages.map(page => ann.get("{round}/{page}").body) == published
      for page in ["enrollment", "result"] { expect ruled_out(ann, "{round}/{page}") == "[]" }
      expect refusal_of(ask(ann, round, "ORG-B")) == "400 missing_prerequisite"
    }
  })
}

test "after the end, requests stay and can be cancelled, and nothing else changes" with scenarios {
  is_ended_early = each(false, true)
  with_server(() => {
    Class { staff, round, ann, bob, cat, dan } = published_class(:some_empty)
    _ = sign_up("eve")
    for student in [cat, dan, bob] { _ = ask(student, round, "PHYS-A") }
    expect summaries([cat, dan, bob], round) == ["PHYS-A |", "| PHYS-A at 1", "ORG-B | PHYS-A at 2"]

    if is_ended_early { _ = end_in(staff, round, -1h) } else { wait(day) }
    replies = [
      drop(cat, round, "PHYS-A"),
      ask(ann, round, "BIO-A"),
      put_student(staff, round, "eve", []),
      staff.delete("{round}/students/cat"),
      set_benches(staff, round, "PHYS-A", 2),
    ]
    for reply in replies { expect refusal_of(reply) == "409 closed" }
    expect summary(cancel(dan, round, "PHYS-A")) == "|"
    expect summaries([bob], round) == ["ORG-B | PHYS-A at 1"]

    _ = end_in(staff, round, day)
    _ = drop(cat, round, "PHYS-A")
    expect summaries([bob], round) == ["ORG-B, PHYS-A |"]
  })
}

// Most steps name a place that the student holds, where that matters.
fn random_step(edit rng: random.Rng, desk: plain.Desk) -> plain.Step {
  (who, section) = (rng.below(desk.people.size), rng.below(desk.benches.size))
  held = rng.choice(desk.people[who].held.keys()) else rng.below(desk.benches.size)
  match rng.below(22) {
    0..=5 => :ask(plain.Wait { who, section, give_up: none })
    6..=9 => :ask(plain.Wait { who, section, give_up: held })
    10 => :cancel(who, section)
    11..=12 => :drop(who, held)
    13..=14 => :set_benches(section, rng.below(4))
    15..=18 => :enroll(who, samples.random_transcript(edit rng), release: rng.chance(0.5))
    19 => :withdraw(who)
    else => :set_end(is_past: rng.chance(0.25))
  }
}

fn send(
  step: plain.Step,
  staff: TestClient,
  class: [TestClient],
  round: Str,
  codes: [Text],
) -> Reply {
  match step {
    :ask(asked) =>
      ask(class[asked.who], round, codes[asked.section], asked.give_up.map(i => codes[i]))
    :cancel(who, section) => cancel(class[who], round, codes[section])
    :drop(who, section) => drop(class[who], round, codes[section])
    :set_benches(section, benches) => set_benches(staff, round, codes[section], benches)
    :enroll(who, completed, release) =>
      put_student(staff, round, class[who].name, completed, release)
    :withdraw(who) => staff.delete("{round}/students/{class[who].name}")
    :set_end(is_past) => end_in(staff, round, if is_past { -1s } else { day })
  }
}

fn expect_shown(desk: plain.Desk, staff: TestClient, class: [TestClient], round: Str) {
  (benches, lists) = (staff.get("{round}/benches"), staff.get("{round}/class-lists"))
  for index, limit in desk.benches {
    holders = List.filled_by(class.size, who => who).filter(who => desk.people[who].held.has(index))
    expect lists.json_at("sections.{index}.students")
      == json.encode(holders.map(who => class[who].name))
    expect ["benches", "filled", "waiting"].map(field => benches.int_at("sections.{index}.{field}"))
      == [limit, holders.size, desk.waits.count(each => each.section == index)]
  }

  for who, person in desk.people {
    if not person.is_enrolled { continue }
    waiting = desk.waits.filter(each => each.who == who).map(each => {
      offer = each.give_up.map(index => " for {desk.catalog.sections[index].code}") else ""
      turn = desk.position(each).map(position => "at {position}") else "on hold"
      "{desk.catalog.sections[each.section].code}{offer} {turn}"
    })

    expect summary(class[who].get("{round}/timetable"))
      == "{desk.catalog.codes(person.held).join(", ")} | {waiting.join(", ")}".trim()
  }
}

test "add/drop follows the plain version, and changes no result" (seed: u32) with scenarios {
  set_time_limit(5m)
  var rng = random.new(seed)
  var (offered, wanted) = samples.ring_of_pairs(edit rng)
  offered.sections[1].meetings = offered.sections[rng.below(2)].meetings
  for course in [2, rng.below(3)] { offered.courses[course].prerequisites = ["GEN"] }
  with_server(() => {
    staff = log_in("staff")
    round = open_round(staff, offered)
    var class = List.filled_by(wanted.size, i => enrolled(staff, round, "student{i}"))
    for i, student in class { expect submit(student, round, wanted[i]).status() == 204 }
    close_and_await(staff, round)
    results = class.map(student => student.get("{round}/result"))
    var people = results.map(shown => plain.Person {
      completed: ["GEN"],
      has_lost_place: shown.int_at("lost.size") > 0,
      bought: shown.int_at("bought.size"),
      held: sections_in(shown, offered, "timetable"),
    })

    class.push(sign_up("student{class.size}"))
    people.push(plain.Person {
      completed: [],
      has_lost_place: false,
      bought: 0,
      held: Timetable(),
      is_enrolled: false,
    })

    var desk = plain.Desk { catalog: offered, benches: offered.sections.map(_ => 1), people }
    for count in 1..=80 {
      step = random_step(edit rng, desk)
      reply = send(step, staff, class, round, offered.sections.map(section => section.code))
      expect desk.perform(step) == if reply.status() < 300 { none } else { some(refusal_of(reply)) }
      if step is :enroll(who, completed, _) and reply.contains("prerequisite_in_use") {
        named = offered.sections.filter(section => reply.text_at("message").contains(section.code))
        expect named.map(section => section.code) == offered.codes(desk.in_the_way(who, completed))
      }

      if count % 10 == 0 { expect_shown(desk, staff, class, round) }
    }

    for who, published in results {
      if desk.people[who].is_enrolled {
        expect class[who].get("{round}/result").body == published.body
      }
    }
  })
}

test "when a drop, a withdrawal and requests race, each bench goes to one student" with scenarios {
  with_server(() => {
    Class { staff, round, ann, bob, cat, dan } = published_class(:some_empty)
    _ = ask(cat, round, "ORG-A")
    _ = set_benches(staff, round, "BIO-A", 1)
    replies = simulate(only: [], () => tasks.map_index(5, i => match i {
      0 => drop(ann, round, "ORG-A")
      1 => ask(bob, round, "ORG-A", "ORG-B")
      2 => ask(dan, round, "BIO-A")
      3 => ask(bob, round, "BIO-A")
      else => staff.delete("{round}/students/dan")
    }))

    expect [0, 1, 3, 4].map(i => replies[i].status()) == [200, 200, 200, 204]
    expect summaries([ann, bob, cat], round)
      == ["|", "ORG-B, BIO-A | ORG-A for ORG-B at 1", "ORG-A |"]
  })
}

test "whatever fails during a drop, all that follows from it is saved or none is" with scenarios {
  set_time_limit(5m)
  with_server(() => {
    Class { round, ann, bob, cat, .. } = published_class(:some_empty)
    _ = ask(cat, round, "ORG-A")
    _ = ask(ann, round, "ORG-B", "ORG-A")
    before = summaries([ann, bob, cat], round)
    reply = simulate(() => drop(bob, round, "ORG-B"))
    power_loss()
    start([])
    after = summaries([ann, bob, cat], round)
    expect after == ["ORG-B |", "|", "ORG-A |"]
      or (reply.end is not :status(200) and after == before)
  })
}

// ## Corrections after publishing

test "a student who's corrected can ask for what they now qualify for" with scenarios {
  with_server(() => {
    Class { staff, round, ann, dan, .. } = published_class(:some_empty)
    expect refusal_of(ask(dan, round, "ORG-A")) == "400 missing_prerequisite"
    reply = put_student(staff, round, "dan", ["GEN"])
    expect reply.status() == 200 and reply.body == `{"name":"dan","completed":["GEN"]}`
    for _ in 0..2 {
      expect staff.get("{round}/students").json_at("students.3.completed") == `["GEN"]`
      expect transcript_of(dan, round) == `["GEN"]`
      kill()
      start([])
    }

    expect summary(ask(dan, round, "ORG-A")) == "| ORG-A at 1"
    _ = drop(ann, round, "ORG-A")
    expect summaries([dan], round) == ["ORG-A |"]
  })
}

test "a student who's corrected keeps their places and their turn" with scenarios {
  with_server(() => {
    Class { staff, round, bob, cat, dan, .. } = published_class(:some_empty)
    expect summary(ask(cat, round, "PHYS-A")) == "PHYS-A |"
    expect summary(ask(dan, round, "BIO-A")) == "BIO-A |"
    expect summary(ask(dan, round, "PHYS-A")) == "BIO-A | PHYS-A at 1"
    expect summary(ask(bob, round, "PHYS-A")) == "ORG-B | PHYS-A at 2"
    expect put_student(staff, round, "dan", ["GEN"]).status() == 200
    expect summaries([dan, bob], round) == ["BIO-A | PHYS-A at 1", "ORG-B | PHYS-A at 2"]
    _ = drop(cat, round, "PHYS-A")
    expect summaries([dan, bob], round) == ["PHYS-A, BIO-A |", "ORG-B | PHYS-A at 1"]
  })
}

test "a correction replaces the whole list" with scenarios {
  with_server(() => {
    Class { staff, round, cat, .. } = published_class(:some_empty)
    expect put_student(staff, round, "cat", ["MATH"]).status() == 200
    expect transcript_of(cat, round) == `["MATH"]`
    expect refusal_of(ask(cat, round, "ORG-B")) == "400 missing_prerequisite"
    expect summary(ask(cat, round, "BIO-A")) == "BIO-A |"
  })
}

test "a latecomer can be corrected, and still has no result" with scenarios {
  with_server(() => {
    Class { staff, round, .. } = published_class(:some_empty)
    eve = enrolled(staff, round, "eve", completed: [])
    for _ in 0..2 {
      expect put_student(staff, round, "eve", ["GEN", "MATH"]).status() == 200
    }

    expect staff.get("{round}/students").int_at("students.size") == 5
    expect summary(ask(eve, round, "ORG-B")) == "| ORG-B at 1"
    expect eve.get("{round}/result").status() == 404
  })
}

test "staff can correct a student before add/drop starts, but not after it ends" with scenarios {
  with_server(() => {
    Class { staff, round, dan, .. } = published_class(:some_empty, has_started: false)
    _ = sign_up("eve")
    expect put_student(staff, round, "dan", ["GEN"]).status() == 200
    expect refusal_of(put_student(staff, round, "eve", [])) == "409 closed"
    expect summary(ask(dan, round, "ORG-A")) == "| ORG-A at 1"

    _ = end_in(staff, round, -1h)
    expect refusal_of(put_student(staff, round, "dan", ["GEN", "MATH"])) == "409 closed"
    expect transcript_of(dan, round) == `["GEN"]`
    _ = end_in(staff, round, day)
    expect put_student(staff, round, "dan", ["GEN", "MATH"]).status() == 200
    wait(day)
    expect refusal_of(put_student(staff, round, "dan", ["GEN"])) == "409 closed"
  })
}

test "a correction is refused while the round is allocating" with scenarios {
  with_server(() => {
    Term { staff, round, bob, .. } = open_roomy_term()

    // A simulated allocation takes no time, so the correction has to be right behind the closing.
    replies = tasks.map_index(2, i => {
      if i == 0 {
        staff.post("{round}/close", "")
      } else {
        put_student(staff, round, "bob", ["GEN"])
      }
    })

    expect replies[0].status() == 202 and refusal_of(replies[1]) == "409 closed"
    expect transcript_of(bob, round) == "[]"
  })
}

test "a student can't correct their own record, and a malformed list changes nothing"
    with scenarios {
  with_server(() => {
    Class { staff, round, dan, .. } = published_class(:some_empty)
    expect put_student(dan, round, "dan", ["GEN"]).status() == 403
    expect staff.put("{round}/students/dan", `{"completed":["gen"]}`).status() == 400
    expect transcript_of(dan, round) == "[]"
    expect refusal_of(ask(dan, round, "ORG-A")) == "400 missing_prerequisite"
  })
}

test "a correction that a held place stands in the way of is refused, and changes nothing"
    with scenarios {
  has_started = each(false, true)
  with_server(() => {
    Class { staff, round, ann, .. } = published_class(:some_empty, has_started)
    _ = ask(ann, round, "ORG-B", "ORG-A")
    expect refusal_of(put_student(staff, round, "ann", ["MATH"])) == "409 prerequisite_in_use"
    expect transcript_of(ann, round) == `["GEN"]`
    expect summaries([ann], round) == ["ORG-A | ORG-B for ORG-A at 1"]

    _ = end_in(staff, round, day)
    _ = drop(ann, round, "ORG-A")
    expect put_student(staff, round, "ann", ["MATH"]).status() == 200
    expect summaries([ann], round) == ["| ORG-B on hold"]
  })
}

test "a request that's left without its prerequisite is on hold, and the line moves up"
    with scenarios {
  has_started = each(false, true)
  with_server(() => {
    Class { staff, round, ann, bob, cat, .. } = published_class(:some_empty, has_started)
    _ = ask(cat, round, "ORG-A")
    expect summary(ask(bob, round, "ORG-A", "ORG-B")) == "ORG-B | ORG-A for ORG-B at 2"
    expect put_student(staff, round, "cat", []).body == `{"name":"cat","completed":[]}`
    expect summaries([bob, cat], round) == ["ORG-B | ORG-A for ORG-B at 1", "| ORG-A on hold"]

    expect put_student(staff, round, "cat", ["GEN"]).status() == 200
    _ = end_in(staff, round, day)
    _ = drop(ann, round, "ORG-A")
    expect summaries([bob, cat], round) == ["ORG-B | ORG-A for ORG-B at 1", "ORG-A |"]
  })
}

test "a mistyped correction puts a request on hold, and mending it restores its turn"
    with scenarios {
  with_server(() => {
    Class { staff, round, ann, cat, dan, .. } = published_class(:all_full)
    for student in [cat, dan] { _ = ask(student, round, "ORG-A") }
    expect put_student(staff, round, "cat", []).status() == 200
    for _ in 0..2 {
      expect cat.get("{round}/timetable").json_at("waiting")
        == `[{"section":"ORG-A","give_up":null,"position":null}]`
      expect summaries([dan], round) == ["| ORG-A at 1"]
      expect staff.get("{round}/benches").int_at("sections.0.waiting") == 2
      kill()
      start([])
    }

    expect refusal_of(ask(cat, round, "ORG-A")) == "400 missing_prerequisite"
    expect summaries([cat], round) == ["| ORG-A on hold"]
    expect put_student(staff, round, "cat", ["GEN"]).status() == 200
    expect summaries([cat, dan], round) == ["| ORG-A at 1", "| ORG-A at 2"]
    _ = drop(ann, round, "ORG-A")
    expect summaries([cat, dan], round) == ["ORG-A |", "| ORG-A at 1"]
  })
}

test "a request on hold is passed over, and may be granted as soon as it's restored"
    with scenarios {
  with_server(() => {
    Class { staff, round, ann, bob, cat, dan } = published_class(:all_full)
    for section in ["ORG-A", "ORG-B"] { _ = ask(cat, round, section) }
    _ = ask(dan, round, "ORG-A")
    expect put_student(staff, round, "cat", []).status() == 200
    _ = drop(ann, round, "ORG-A")
    expect summaries([cat, dan], round) == ["| ORG-A on hold, ORG-B on hold", "ORG-A |"]
    _ = drop(bob, round, "ORG-B")
    expect staff.get("{round}/benches").json_at("sections.1")
      == `{"section":"ORG-B","benches":1,"filled":0,"waiting":1}`

    expect put_student(staff, round, "cat", ["GEN"]).status() == 200
    expect summaries([cat], round) == ["ORG-B |"]
  })
}

test "staff are told which place is in a correction's way, and can release it" with scenarios {
  with_server(() => {
    Class { staff, round, ann, bob, cat, .. } = published_class(:all_full)
    published = ann.get("{round}/result").body
    _ = ask(cat, round, "ORG-A")
    _ = ask(ann, round, "ORG-B", "ORG-A")
    for form in [`{"completed":["MATH"]}`, `{"completed":["MATH"],"release":false}`] {
      refusal = staff.put("{round}/students/ann", form)
      expect refusal_of(refusal) == "409 prerequisite_in_use"
      expect refusal.text_at("message").contains("ORG-A") and not refusal.contains("BIO-A")
      expect transcript_of(ann, round) == `["GEN"]`
      expect summaries([ann, cat], round) == ["ORG-A, BIO-A | ORG-B for ORG-A at 1", "| ORG-A at 1"]
    }

    reply = put_student(staff, round, "ann", ["MATH"], release: true)
    expect reply.status() == 200 and reply.body == `{"name":"ann","completed":["MATH"]}`
    expect summaries([ann, cat], round) == ["BIO-A | ORG-B on hold", "ORG-A |"]
    expect ann.get("{round}/result").body == published
    _ = drop(bob, round, "ORG-B")
    expect staff.get("{round}/benches").int_at("sections.1.filled") == 0
  })
}

test "a bench that's released before add/drop starts waits for the start" with scenarios {
  with_server(() => {
    Class { staff, round, ann, bob, cat, .. } = published_class(:all_full, has_started: false)
    prices = staff.get("{round}/prices").body
    _ = ask(cat, round, "ORG-A")
    expect put_student(ann, round, "ann", [], release: true).status() == 403
    expect put_student(staff, round, "ann", [], release: true).status() == 200
    for _ in 0..2 {
      expect summaries([ann, cat], round) == ["BIO-A |", "| ORG-A at 1"]
      expect staff.get("{round}/class-lists").json_at("sections.0.students") == "[]"
      benches = staff.get("{round}/benches")
      expect [0, 1, 2].map(index => benches.int_at("sections.{index}.filled")) == [0, 1, 1]
      expect staff.get("{round}/prices").body == prices
      kill()
      start([])
    }

    expect put_student(staff, round, "bob", ["GEN"], release: true).status() == 200
    _ = end_in(staff, round, day)
    expect summaries([ann, bob, cat], round) == ["BIO-A |", "ORG-B |", "ORG-A |"]
  })
}

test "a refusal names each place in the way, and a release works whenever a correction does"
    with scenarios {
  var offered = samples.roomy_term()
  offered.courses[2].prerequisites = ["SAFE"]
  with_server(() => {
    Term { staff, round, ann, .. } = open_roomy_term()
    _ = staff.put(round, round_form(offered: offered))
    expect put_student(staff, round, "ann", ["SAFE", "GEN"], release: true).status() == 200
    close_and_await(staff, round)
    expect put_student(staff, round, "ann", ["GEN"]).text_at("message")
      == "the student holds ORG-A, BIO-A, for which this list lacks a prerequisite"

    _ = end_in(staff, round, -1s)
    expect refusal_of(put_student(staff, round, "ann", ["GEN"], release: true)) == "409 closed"
    _ = end_in(staff, round, day)
    expect put_student(staff, round, "ann", ["GEN"], release: true).status() == 200
    expect summaries([ann], round) == ["PHYS-A |"]
  })
}

test "when a release races with requests, the bench goes to someone who qualifies" with scenarios {
  with_server(() => {
    Class { staff, round, ann, bob, cat, dan } = published_class(:all_full)
    for student in [cat, dan] { _ = ask(student, round, "ORG-A") }
    _ = ask(ann, round, "ORG-B", "ORG-A")
    replies = simulate(only: [], () => tasks.map_index(3, i => match i {
      0 => put_student(staff, round, "ann", [], release: true)
      1 => put_student(staff, round, "cat", [], release: true)
      else => drop(bob, round, "ORG-B")
    }))

    expect replies.all(reply => reply.status() == 200)
    [of_ann, of_cat, of_dan] = summaries([ann, cat, dan], round) else panic("three")
    expect of_ann is "BIO-A |" | "BIO-A | ORG-B on hold"
    expect of_cat is "|" | "| ORG-A on hold"
    expect of_dan == "ORG-A |"
  })
}

test "whatever fails during a release, all that follows from it is saved or none is"
    with scenarios {
  set_time_limit(5m)
  with_server(() => {
    Class { staff, round, ann, cat, .. } = published_class(:all_full)
    _ = ask(cat, round, "ORG-A")
    reply = simulate(() => put_student(staff, round, "ann", [], release: true))
    power_loss()
    start([])
    after = [transcript_of(ann, round)] + summaries([ann, cat], round)
    expect after == ["[]", "BIO-A |", "ORG-A |"]
      or (reply.end is not :status(200) and after == [`["GEN"]`, "ORG-A, BIO-A |", "| ORG-A at 1"])
  })
}

test "corrections change neither a result nor what was ruled out" with scenarios {
  with_server(() => {
    Term { staff, round, ann, bob } = open_roomy_term()
    _ = put_student(staff, round, "bob", ["GEN", "SAFE"])
    _ = submit(bob, round, all_three())
    _ = put_student(staff, round, "bob", ["GEN"])
    close_and_await(staff, round)
    class = [ann, bob]
    results = class.map(student => student.get("{round}/result"))
    expect results.map(shown => shown.int_at("ruled_out.size")) == [0, 1]

    _ = end_in(staff, round, day)
    _ = drop(ann, round, "ORG-A")
    transcripts: List<List<Code>> = [[], ["GEN", "SAFE"], ["SAFE"]]
    for count, completed in transcripts {
      for i, student in class {
        if count == 2 {
          expect staff.delete("{round}/students/{student.name}").status() == 204
        }

        expect put_student(staff, round, student.name, completed).status() == 200
        expect student.get("{round}/result").body == results[i].body
        expect ruled_out(student, "{round}/enrollment") == results[i].json_at("ruled_out")
      }

      kill()
      start([])
    }
  })
}

test "when a correction races with a drop, nobody gets a place that they don't qualify for"
    with scenarios {
  with_server(() => {
    Class { staff, round, ann, cat, dan, .. } = published_class(:some_empty)
    _ = ask(cat, round, "ORG-A")
    replies = simulate(only: [], () => tasks.map_index(4, i => match i {
      0 => put_student(staff, round, "cat", [])
      1 => drop(ann, round, "ORG-A")
      2 => put_student(staff, round, "dan", ["GEN"])
      else => ask(dan, round, "ORG-A")
    }))

    expect replies[1].status() == 200 and replies[2].status() == 200
    is_dan_in_time = replies[3].status() == 200
    if not is_dan_in_time { expect refusal_of(replies[3]) == "400 missing_prerequisite" }
    if replies[0].status() == 200 {
      expect transcript_of(cat, round) == "[]"
      expect summaries([cat, dan], round)
        == ["| ORG-A on hold", if is_dan_in_time { "ORG-A |" } else { "|" }]
    } else {
      expect refusal_of(replies[0]) == "409 prerequisite_in_use"
      expect transcript_of(cat, round) == `["GEN"]`
      expect summaries([cat, dan], round)
        == ["ORG-A |", if is_dan_in_time { "| ORG-A at 1" } else { "|" }]
    }
  })
}

test "whatever fails during a correction, all of it is saved or none is" with scenarios {
  set_time_limit(5m)
  with_server(() => {
    Class { staff, round, cat, .. } = published_class(:some_empty)
    _ = ask(cat, round, "ORG-A")
    reply = simulate(() => put_student(staff, round, "cat", []))
    power_loss()
    start([])
    after = [transcript_of(cat, round)] + summaries([cat], round)
    expect after == ["[]", "| ORG-A on hold"]
      or (reply.end is not :status(200) and after == [`["GEN"]`, "| ORG-A at 1"])
  })
}

// ## Who may see and do what

// Each customer is a student with two rounds of their own, of which one is published.
fn set_up_customer(name: Str) -> Customer {
  staff = log_in("staff")
  round = open_round(staff, title: "Term of {name}")
  _ = staff.put(round, round_form("Next term of {name}"))
  student = enrolled(staff, round, name)
  pairs: List<(Str, Str, Adjustment)> = [("ORG-A", "BIO-A", 5), ("ORG-B", "BIO-A", -5)]
  _ = submit(student, round, wanting(2, [("ORG-A", 50), ("ORG-B", 40), ("BIO-A", 20)], pairs))
  past = open_round(staff, title: "Last term of {name}")
  _ = put_student(staff, past, name, [])
  _ = submit(student, past, wanting(1, [("BIO-A", 20)]))
  close_and_await(staff, past)
  _ = ask(student, past, "PHYS-A")
  _ = cancel(student, past, "PHYS-A")
  _ = ask(student, past, "PHYS-A", "BIO-A")
  _ = end_in(staff, past, day)
  _ = set_benches(staff, past, "BIO-A", 0)
  _ = ask(student, past, "BIO-A")
  _ = drop(student, past, "PHYS-A")
  _ = ask(student, past, "PHYS-A")

  spare = log_in(name)
  Customer {
    people: [student],
    staff: [staff],
    staff_only: [
      "POST /rounds", "PUT /rounds/:round", "/rounds/:round/close", "/rounds/:round/class-lists",
      "/rounds/:round/students/*", "/rounds/:round/add-drop", "/rounds/:round/benches/:section",
    ],
    leavers: [(spare, spare.new_request("POST", "/logout", ""))],
  }
}

test "each route keeps students apart" with scenarios {
  set_time_limit(5m)
  access_test.run(with_server, set_up_customer)
}

test "no sequence of requests breaks a rule" (seed: request_search.Seed) with scenarios {
  set_time_limit(5m)
  request_search.run(with_server, seed, set_up_customer)
}

// Once a round is published, these show how it was allocated, as its prices and class lists do.
const show_what_is_filled: [Str] = [
  "PUT /rounds/:round/add-drop",
  "PUT /rounds/:round/benches/:section",
]

test "neither staff nor a classmate can tell what a student asked for" with scenarios {
  set_time_limit(5m)
  two_worlds.run(with_server, worlds => {
    staff = log_in("staff")
    round = open_round(staff)
    (ann, bo) = (enrolled(staff, round, "ann"), enrolled(staff, round, "bo"))
    _ = worlds.secretly_either(
      owner: ann,
      outsiders: [bo, staff, anonymous()],
      () => submit(ann, round, wanting(1, [("ORG-A", 90)])),
      () => submit(ann, round, wanting(2, [("BIO-A", 10), ("PHYS-A", 20)])),
    )

    _ = end_in(staff, round, day)
    _ = set_benches(staff, round, "ORG-A", 0)
    try_add_drop([bo, staff, anonymous()], round, samples.chemistry())
  }, except: show_what_is_filled)
}

test "neither staff nor a classmate can tell that a student's sections were ruled out"
    with scenarios {
  set_time_limit(5m)
  closes = each(false, true)
  two_worlds.run(with_server, worlds => {
    Term { staff, round, ann, bob } = open_roomy_term()
    _ = worlds.secretly_either(
      owner: ann,
      outsiders: [bob, staff, anonymous()],
      () => submit(ann, round, all_three()),
      () => submit(ann, round, wanting(3, [("PHYS-A", 40)])),
    )

    var revised = samples.roomy_term()
    _ = revised.sections.remove(2)  // BIO-A
    expect staff.put(round, round_form(offered: revised)).status() == 200
    expect put_student(staff, round, "ann", []).status() == 200
    if closes {
      close_and_await(staff, round)
      try_late_changes([bob, staff, anonymous()], round, revised)
    } else {
      try_add_drop([bob, staff, anonymous()], round, revised)
    }
  })
}

// two_worlds can't make these calls up, and their refusals might give something away.
fn try_late_changes(outsiders: [TestClient], round: Str, offered: Catalog) {
  for outsider in outsiders {
    _ = outsider.put(round, round_form())
    _ = outsider.delete("{round}/students/ann")
  }

  try_add_drop(outsiders, round, offered)
}

fn try_add_drop(outsiders: [TestClient], round: Str, offered: Catalog) {
  for outsider in outsiders {
    for section in offered.sections {
      _ = ask(outsider, round, section.code)
      _ = cancel(outsider, round, section.code)
      _ = drop(outsider, round, section.code)
    }
  }
}

// Ann's two submissions differ in every score, in their pairs and in a section that she has no use
// for. Both lead her to buy the same at any prices, so the allocation is the same.
test "a published round tells others nothing about scores that made no difference" with scenarios {
  set_time_limit(5m)
  two_worlds.run(with_server, worlds => {
    staff = log_in("staff")
    round = open_round(staff)
    (ann, bo) = (enrolled(staff, round, "ann"), enrolled(staff, round, "bo"))
    _ = submit(bo, round, wanting(1, [("ORG-A", 70), ("PHYS-A", 30)]))
    keen = wanting(2, [("ORG-A", 90), ("BIO-A", 40)])
    mild = wanting(3, [("ORG-B", 0), ("BIO-A", 2), ("ORG-A", 3)], [("ORG-A", "BIO-A", 7)])
    _ = worlds.secretly_either(
      owner: ann,
      outsiders: [bo, staff, anonymous()],
      () => submit(ann, round, keen),
      () => submit(ann, round, mild),
    )

    close_and_await(staff, round)
    expect bo.get("{round}/prices").int_at("prices.0.price") > 0
    expect bo.get("{round}/result").int_at("timetable.size") == 1
    expect staff.get("{round}/class-lists").json_at("sections.3.students") == `["ann"]`
    try_late_changes([bo, staff, anonymous()], round, samples.chemistry())
  })
}

test "a round with a repair tells others nothing about the scale of a student's scores"
    with scenarios {
  set_time_limit(5m)
  two_worlds.run(with_server, worlds => {
    staff = log_in("staff")
    (offered, wanted) = samples.no_clearing_prices()
    round = open_round(staff, offered)
    class = ["ann", "bo", "cy"].map(name => enrolled(staff, round, name))
    for i in 1..3 { _ = submit(class[i], round, wanted[i]) }
    var milder = copy wanted[0]
    milder.pairs[0].adjustment = 1
    _ = worlds.secretly_either(
      owner: class[0],
      outsiders: [class[1], class[2], staff],
      () => submit(class[0], round, wanted[0]),
      () => submit(class[0], round, milder),
    )

    close_and_await(staff, round)
    expect class.sum(student => student.get("{round}/result").int_at("lost.size")) == 1
    try_late_changes([class[1], class[2], staff], round, offered)
  })
}

// With these staff can have a request granted, and then the class lists show whose it was.
const free_a_bench: [Str] = [
  "PUT /rounds/:round/benches/:section",
  "PUT /rounds/:round/students/:name",
  "DELETE /rounds/:round/students/:name",
]

// Cat and Eve stand alike in the line, so only who is waiting differs.
test "neither staff nor a classmate can tell whose request is waiting" with scenarios {
  set_time_limit(5m)
  two_worlds.run(with_server, worlds => {
    Class { staff, round, bob, cat, .. } = published_class(:some_empty)
    eve = enrolled(staff, round, "eve")
    _ = worlds.secretly_either(
      owner: cat,
      outsiders: [bob, staff, anonymous()],
      () => ask(cat, round, "ORG-A"),
      () => ask(eve, round, "ORG-A"),
    )

    expect summary(ask(bob, round, "ORG-A", "ORG-B")) == "ORG-B | ORG-A for ORG-B at 2"
    _ = set_benches(staff, round, "ORG-A", 1)
    _ = end_in(staff, round, -1s)
    try_late_changes([bob, staff, anonymous()], round, samples.chemistry())
  }, except: free_a_bench)
}

test "neither a correction's reply nor the counts tell staff that a request went on hold"
    with scenarios {
  with_server(() => {
    Class { staff, round, cat, .. } = published_class(:some_empty)
    without_request = put_student(staff, round, "cat", [])
    _ = put_student(staff, round, "cat", ["GEN"])
    expect summary(ask(cat, round, "ORG-A")) == "| ORG-A at 1"
    benches = staff.get("{round}/benches").body
    with_request = put_student(staff, round, "cat", [])
    expect with_request.status() == 200 and with_request.body == without_request.body
    expect staff.get("{round}/benches").body == benches
  })
}
