// After publishing, students ask for places, wait in line for them and drop them.
import json
import tasks
import server/scenarios { day, kill, power_loss, start, wait }
import ../catalog { Catalog, Course }
import ../preferences { Wish }
import ../samples { wanting }
import ./calls {
  ask, cancel, close_and_await, drop, end_in, enrolled, log_in, open_round, put_student, refusal_of,
  ruled_out, set_benches, sign_up, submit, summaries, summary, with_server,
}
import ./setups { Class, Term, open_roomy_term, published_class }

test "places and benches begin as published" with scenarios {
  with_server(() => {
    Class { staff, round, ann, dan, .. } = published_class(:some_empty, has_started: false)
    expect ann.get("{round}/timetable").json_at("places")
      == `[{"section":"ORG-A","course":"ORG",`
        + `"meetings":[{"day":"monday","start":"14:00:00","end":"17:00:00"}]}]`
    expect dan.get("{round}/timetable").body == `{"places":[],"waiting":[]}`

    benches = dan.get("{round}/benches")
    expect benches.body == staff.get("{round}/benches").body
    expect benches.json_at("ends_at") == "null"
    expect benches.json_at("sections.0") == `{"section":"ORG-A","benches":1,"filled":1,"waiting":0}`
    expect benches.json_at("sections.3") == `{"section":"BIO-A","benches":2,"filled":0,"waiting":0}`

    stranger = sign_up("eve")
    for page in ["timetable", "benches"] { expect stranger.get("{round}/{page}").status() == 404 }
  })
}

test "staff set the end of add/drop, and can move it either way" with scenarios {
  with_server(() => {
    Class { staff, round, ann, .. } = published_class(:some_empty, has_started: false)
    expect end_in(ann, round, day).status() == 403
    for year in ["2040", "2001", "9999"] {
      ends_at = "{year}-01-15T17:00:00.000Z"
      reply = staff.put("{round}/add-drop", json.object().put("ends_at", ends_at).finish())
      expect reply.text_at("ends_at") == ends_at and reply.body == ann.get("{round}/benches").body
    }
  })
}

test "there's no add/drop before publishing" with scenarios {
  with_server(() => {
    Term { staff, round, ann, .. } = open_roomy_term()
    replies = [
      end_in(staff, round, day),
      ann.get("{round}/benches"),
      ann.get("{round}/timetable"),
      set_benches(staff, round, "BIO-A", 3),
      drop(ann, round, "BIO-A"),
      ask(ann, round, "BIO-A"),
      cancel(ann, round, "NOPE"),
    ]
    for reply in replies { expect refusal_of(reply) == "409 not_published" }
  })
}

test "asking again keeps a request's age, and cancelling it doesn't" with scenarios {
  with_server(() => {
    Class { round, ann, bob, .. } = published_class(:some_empty, has_started: false)
    _ = ask(ann, round, "BIO-A")
    _ = ask(ann, round, "ORG-B", "ORG-A")
    expect summary(ask(bob, round, "BIO-A")) == "ORG-B | BIO-A at 2"
    expect summary(ask(ann, round, "BIO-A", "ORG-A"))
      == "ORG-A | BIO-A for ORG-A at 1, ORG-B for ORG-A at 1"
    expect ann.get("{round}/benches").int_at("sections.3.waiting") == 2

    expect summary(cancel(ann, round, "BIO-A")) == "ORG-A | ORG-B for ORG-A at 1"
    expect cancel(ann, round, "BIO-A").status() == 404
    expect ann.put("{round}/requests/BIO-A", `{"give_up":null}`).status() == 200
    expect summaries([ann, bob], round)
      == ["ORG-A | ORG-B for ORG-A at 1, BIO-A at 2", "ORG-B | BIO-A at 1"]
  })
}

test "requests wait for the start, and those who hold the fewest places go first" with scenarios {
  with_server(() => {
    Class { staff, round, ann, bob, cat, .. } = published_class(:some_empty, has_started: false)
    for student in [ann, bob, cat] { expect ask(student, round, "BIO-A").status() == 200 }
    expect summaries([ann, bob, cat], round)
      == ["ORG-A | BIO-A at 2", "ORG-B | BIO-A at 3", "| BIO-A at 1"]
    expect refusal_of(drop(ann, round, "ORG-A")) == "409 closed"
    expect refusal_of(set_benches(staff, round, "BIO-A", 3)) == "409 closed"
    expect refusal_of(staff.delete("{round}/students/ann")) == "409 closed"

    expect end_in(staff, round, day).json_at("sections.3")
      == `{"section":"BIO-A","benches":2,"filled":2,"waiting":1}`
    expect summaries([ann, bob, cat], round) == ["ORG-A, BIO-A |", "ORG-B | BIO-A at 1", "BIO-A |"]
    expect staff.get("{round}/class-lists").json_at("sections.3.students") == `["ann","cat"]`
  })
}

test "if the first end that staff set is past, nothing is granted until it's moved" with scenarios {
  with_server(() => {
    Class { staff, round, cat, .. } = published_class(:some_empty, has_started: false)
    _ = ask(cat, round, "BIO-A")
    expect end_in(staff, round, -1s).int_at("sections.3.waiting") == 1
    expect refusal_of(ask(cat, round, "BIO-A")) == "409 closed"
    expect end_in(staff, round, 1h).int_at("sections.3.filled") == 1
  })
}

test "a refused request changes nothing, and one for an empty bench is granted" with scenarios {
  with_server(() => {
    Class { round, ann, dan, .. } = published_class(:some_empty)
    benches = ann.get("{round}/benches").body
    expect refusal_of(ask(ann, round, "ORG-A")) == "409 already_held"
    for section in ["ORG-B", "PHYS-A"] {
      expect refusal_of(ask(ann, round, section)) == "409 clash"
    }

    expect refusal_of(ask(ann, round, "BIO-A", "ORG-B")) == "409 not_held"
    expect ask(ann, round, "NOPE").status() == 404 and drop(ann, round, "BIO-A").status() == 404
    expect refusal_of(ask(dan, round, "ORG-A")) == "400 missing_prerequisite"
    expect summaries([ann, dan], round) == ["ORG-A |", "|"]
    expect ann.get("{round}/benches").body == benches

    expect summary(ask(ann, round, "PHYS-A", "ORG-A")) == "PHYS-A |"
  })
}

test "one drop can move several students, and results and prices stay as published" with scenarios {
  with_server(() => {
    Class { staff, round, ann, bob, cat, dan } = published_class(:some_empty, has_started: false)
    results = [ann, bob, cat, dan].map(student => student.get("{round}/result").body)
    prices = staff.get("{round}/prices").body
    _ = end_in(staff, round, day)
    expect summary(ask(cat, round, "ORG-A")) == "| ORG-A at 1"
    expect summary(ask(ann, round, "ORG-B", "ORG-A")) == "ORG-A | ORG-B for ORG-A at 1"
    expect summary(drop(bob, round, "ORG-B")) == "|"

    for _ in 0..2 {
      expect summaries([ann, bob, cat], round) == ["ORG-B |", "|", "ORG-A |"]
      lists = staff.get("{round}/class-lists")
      expect lists.json_at("sections.0.students") == `["cat"]`
      expect lists.json_at("sections.1.students") == `["ann"]`
      expect [ann, bob, cat, dan].map(student => student.get("{round}/result").body) == results
      expect staff.get("{round}/prices").body == prices
      kill()
      start([])
    }
  })
}

test "a grant makes other requests lapse, but a drop only clears what they give up" with scenarios {
  with_server(() => {
    Class { round, ann, bob, cat, .. } = published_class(:some_empty)
    for section in ["ORG-A", "ORG-B"] { _ = ask(cat, round, section) }
    expect summary(ask(bob, round, "ORG-A", "ORG-B")) == "ORG-B | ORG-A for ORG-B at 2"
    _ = drop(ann, round, "ORG-A")
    expect summaries([cat], round) == ["ORG-A |"]
    expect drop(bob, round, "ORG-B").body
      == `{"places":[],"waiting":[{"section":"ORG-A","give_up":null,"position":1}]}`
    expect bob.get("{round}/benches").int_at("sections.1.filled") == 0
  })
}

test "one more bench lets two students exchange sections" with scenarios {
  with_server(() => {
    Class { staff, round, ann, bob, .. } = published_class(:some_empty)
    catalog_before = staff.get(round).body
    expect summary(ask(ann, round, "ORG-B", "ORG-A")) == "ORG-A | ORG-B for ORG-A at 1"
    expect summary(ask(bob, round, "ORG-A", "ORG-B")) == "ORG-B | ORG-A for ORG-B at 1"
    expect set_benches(staff, round, "ORG-B", 2).json_at("sections.1")
      == `{"section":"ORG-B","benches":2,"filled":1,"waiting":0}`
    expect summaries([ann, bob], round) == ["ORG-B |", "ORG-A |"]

    expect refusal_of(set_benches(staff, round, "ORG-B", 0)) == "409 overbooked"
    for benches in [-1, 10_001] {
      expect set_benches(staff, round, "ORG-B", benches).status() == 400
    }

    expect set_benches(staff, round, "NOPE", 1).status() == 404
    expect staff.get("{round}/class-lists").int_at("sections.1.benches") == 2
    expect staff.get("{round}/prices").int_at("prices.1.benches") == 1
    expect staff.get(round).body == catalog_before
  })
}

test "nobody can afford a section with no benches, but it can be given some later" with scenarios {
  with_server(() => {
    staff = log_in("staff")
    round = open_round(staff, samples.separate_sections([0, 0]))
    eve = enrolled(staff, round, "eve")
    expect submit(eve, round, wanting(1, [("S0", 100)])).status() == 204
    close_and_await(staff, round)
    shown = eve.get("{round}/result")
    expect shown.json_at("bought") == "[]" and shown.json_at("lost") == "[]"

    _ = end_in(staff, round, day)
    _ = set_benches(staff, round, "S0", 1)
    expect summary(ask(eve, round, "S0")) == "S0 |"
    for index in 0..2 {
      expect eve.get("{round}/prices").json_at("prices.{index}")
        == `{"section":"S` + "{index}" + `","price":105001,"benches":0,"demand":0,"filled":0}`
    }
  })
}

// Three students who can't all have their pairs also get Y-1, and one of them loses a place.
test "a student who lost a place is ahead of one who holds fewer and asked first" with scenarios {
  var (offered, wanted) = samples.no_clearing_prices()
  offered = Catalog {
    courses: offered.courses + [Course { code: "X" }, Course { code: "Y" }],
    sections: offered.sections
      + [samples.section("X-1", 1, :saturday), samples.section("Y-1", 3, :sunday)],
  }

  for edit each in wanted {
    each.max_sections = 3
    each.short_list.push(Wish { section: "Y-1", score: 1 })
  }

  with_server(() => {
    staff = log_in("staff")
    round = open_round(staff, offered)
    class = ["ann", "bo", "cy"].map(name => enrolled(staff, round, name))
    for i, student in class { _ = submit(student, round, wanted[i]) }
    _ = submit(enrolled(staff, round, "hal"), round, wanting(1, [("X-1", 50)]))
    gus = enrolled(staff, round, "gus")
    close_and_await(staff, round)
    fay = class.first_where(each => each.get("{round}/result").int_at("lost.size") > 0)
      else panic("nobody lost a place")

    _ = end_in(staff, round, day)
    for student in [gus, fay] { _ = ask(student, round, "X-1") }
    expect summaries([fay, gus], round) == ["Y-1 | X-1 at 1", "| X-1 at 2"]
    expect put_student(staff, round, fay.name, ["MATH"]).status() == 200
    expect summaries([fay, gus], round) == ["Y-1 | X-1 at 1", "| X-1 at 2"]
    expect set_benches(staff, round, "X-1", 2).json_at("sections.3")
      == `{"section":"X-1","benches":2,"filled":2,"waiting":1}`
    expect summaries([fay, gus], round) == ["X-1, Y-1 |", "| X-1 at 1"]

    expect staff.delete("{round}/students/hal").status() == 204
    expect staff.delete("{round}/students/{fay.name}").status() == 204
    expect put_student(staff, round, fay.name, []).status() == 200
    _ = set_benches(staff, round, "X-1", 1)
    _ = ask(enrolled(staff, round, "ivy"), round, "X-1")
    expect summary(ask(fay, round, "X-1")) == "| X-1 at 1"
  })
}

// Ann is whichever of three students loses half of her pair. She bought two places, and ends with
// just P-1.
test "a lost place gives priority for no more places than were bought" with scenarios {
  var (offered, wanted) = samples.no_clearing_prices()
  added = [
    samples.section("P-1", 3, :wednesday),
    samples.section("W-1", 0, :thursday),
    samples.section("X-1", 0, :saturday),
    samples.section("Y-1", 0, :sunday),
  ]
  offered = Catalog {
    courses: offered.courses + added.map(section => Course { code: section.course }),
    sections: offered.sections + added,
  }

  for edit each in wanted { each.short_list.push(Wish { section: "P-1", score: 1 }) }
  with_server(() => {
    staff = log_in("staff")
    round = open_round(staff, offered)
    class = ["al", "bo", "cy"].map(name => enrolled(staff, round, name))
    for i, student in class { _ = submit(student, round, wanted[i]) }
    dan = enrolled(staff, round, "dan")
    close_and_await(staff, round)
    ann = class.first_where(each => each.get("{round}/result").int_at("lost.size") == 1)
      else panic("nobody lost a place")
    expect ann.get("{round}/result").int_at("bought.size") == 2

    _ = end_in(staff, round, day)
    for student in [dan, ann] {
      for section in ["W-1", "X-1", "Y-1"] { _ = ask(student, round, section) }
    }

    expect summaries([ann], round) == ["P-1 | W-1 at 1, X-1 at 1, Y-1 at 1"]
    _ = set_benches(staff, round, "W-1", 1)
    expect summaries([ann], round) == ["P-1, W-1 | X-1 at 2, Y-1 at 2"]
    _ = set_benches(staff, round, "X-1", 1)
    expect summary(ask(ann, round, "Y-1", "W-1")) == "P-1, W-1 | X-1 at 1, Y-1 for W-1 at 1"
    _ = set_benches(staff, round, "Y-1", 1)
    expect summaries([ann, dan], round) == ["P-1, Y-1 | X-1 at 1", "W-1, X-1 | Y-1 at 1"]
  })
}

test "a latecomer gets a withdrawn student's place, whose result waits for them" with scenarios {
  with_server(() => {
    Class { staff, round, ann, .. } = published_class(:some_empty)
    pages = ["result", "preferences"]
    published = pages.map(page => ann.get("{round}/{page}").body)
    eve = enrolled(staff, round, "eve")
    expect eve.get("{round}/timetable").body == `{"places":[],"waiting":[]}`
    expect eve.get("{round}/result").status() == 404
    expect summary(ask(eve, round, "ORG-A")) == "| ORG-A at 1"
    expect refusal_of(put_student(staff, round, "ann", [])) == "409 prerequisite_in_use"

    _ = ask(ann, round, "ORG-B", "ORG-A")
    for _ in 0..2 {
      expect staff.delete("{round}/students/ann").status() == 204
      expect not staff.get("{round}/students").body.contains(`"ann"`)
      expect ann.get("{round}/timetable").status() == 404
        and ask(ann, round, "BIO-A").status() == 404
      expect staff.get("{round}/class-lists").json_at("sections.0.students") == `["eve"]`

      expect put_student(staff, round, "ann", []).status() == 200
      expect summaries([ann, eve], round) == ["|", "ORG-A |"]
      expect pages.map(page => ann.get("{round}/{page}").body) == published
      for page in ["enrollment", "result"] { expect ruled_out(ann, "{round}/{page}") == "[]" }
      expect refusal_of(ask(ann, round, "ORG-B")) == "400 missing_prerequisite"
    }
  })
}

test "after the end, requests stay and can be cancelled, and nothing else changes" with scenarios {
  is_ended_early = each(false, true)
  with_server(() => {
    Class { staff, round, ann, bob, cat, dan } = published_class(:some_empty)
    _ = sign_up("eve")
    for student in [cat, dan, bob] { _ = ask(student, round, "PHYS-A") }
    expect summaries([cat, dan, bob], round) == ["PHYS-A |", "| PHYS-A at 1", "ORG-B | PHYS-A at 2"]

    if is_ended_early { _ = end_in(staff, round, -1h) } else { wait(day) }
    replies = [
      drop(cat, round, "PHYS-A"),
      ask(ann, round, "BIO-A"),
      put_student(staff, round, "eve", []),
      staff.delete("{round}/students/cat"),
      set_benches(staff, round, "PHYS-A", 2),
    ]
    for reply in replies { expect refusal_of(reply) == "409 closed" }
    expect summary(cancel(dan, round, "PHYS-A")) == "|"
    expect summaries([bob], round) == ["ORG-B | PHYS-A at 1"]

    _ = end_in(staff, round, day)
    _ = drop(cat, round, "PHYS-A")
    expect summaries([bob], round) == ["ORG-B, PHYS-A |"]
  })
}

test "before the start and after the end, each call is refused in its own words" with scenarios {
  with_server(() => {
    Class { staff, round, ann, cat, .. } = published_class(:all_full, has_started: false)
    eve = sign_up("eve")
    not_running = `{"error":"closed","message":"add/drop isn't running"}`
    closed = `{"error":"closed","message":"the round has closed"}`
    for has_ended in [false, true] {
      if has_ended { expect end_in(staff, round, -1h).status() == 200 }
      for reply in [drop(ann, round, "ORG-A"), set_benches(staff, round, "ORG-A", 2)] {
        expect reply.status() == 409 and reply.body == not_running
      }

      for reply in [put_student(staff, round, "eve", []), staff.delete("{round}/students/ann")] {
        expect reply.status() == 409 and reply.body == closed
      }

      for reply in [
        drop(ann, round, "NOPE"),
        set_benches(staff, round, "NOPE", 2),
        drop(eve, round, "ORG-A"),
      ] {
        expect reply.status() == 404
      }

      (request, correction) = (ask(cat, round, "ORG-A"), put_student(staff, round, "dan", []))
      for reply in [request, correction] {
        expect reply.status() == if has_ended { 409 } else { 200 }
      }

      if has_ended {
        expect request.body == not_running and correction.body == closed
      }
    }
  })
}

test "a drop that's sent again under its key gets the first reply, and drops nothing"
    with scenarios {
  with_server(() => {
    Class { round, ann, .. } = published_class(:all_full)
    with_key = ann.with_header("idempotency-key", "first-drop")
    first = drop(with_key, round, "BIO-A")
    expect summary(first) == "ORG-A |"
    expect summary(ask(ann, round, "BIO-A")) == "ORG-A, BIO-A |"

    repeat = drop(with_key, round, "BIO-A")
    expect repeat.status() == 200 and repeat.body == first.body
    expect summaries([ann], round) == ["ORG-A, BIO-A |"]
  })
}

test "when a drop, a withdrawal and requests race, each bench goes to one student" with scenarios {
  with_server(() => {
    Class { staff, round, ann, bob, cat, dan } = published_class(:some_empty)
    _ = ask(cat, round, "ORG-A")
    _ = set_benches(staff, round, "BIO-A", 1)
    replies = simulate(only: [], () => tasks.map_index(5, i => match i {
      0 => drop(ann, round, "ORG-A")
      1 => ask(bob, round, "ORG-A", "ORG-B")
      2 => ask(dan, round, "BIO-A")
      3 => ask(bob, round, "BIO-A")
      else => staff.delete("{round}/students/dan")
    }))

    expect [0, 1, 3, 4].map(i => replies[i].status()) == [200, 200, 200, 204]
    expect summaries([ann, bob, cat], round)
      == ["|", "ORG-B, BIO-A | ORG-A for ORG-B at 1", "ORG-A |"]
  })
}

test "whatever fails during a drop, all that follows from it is saved or none is" with scenarios {
  set_time_limit(5m)
  with_server(() => {
    Class { round, ann, bob, cat, .. } = published_class(:some_empty)
    _ = ask(cat, round, "ORG-A")
    _ = ask(ann, round, "ORG-B", "ORG-A")
    before = summaries([ann, bob, cat], round)
    reply = simulate(() => drop(bob, round, "ORG-B"))
    power_loss()
    start([])
    after = summaries([ann, bob, cat], round)
    expect after == ["ORG-B |", "|", "ORG-A |"]
      or (reply.end is not :status(200) and after == before)
  })
}
