// Staff correct a student's completed courses after publishing, which may put requests on hold or
// release places.
import tasks
import server/scenarios { day, kill, power_loss, start, wait }
import ../catalog { Code }
import ../samples
import ./calls {
  ask, cancel, close_and_await, drop, end_in, enrolled, put_student, refusal_of, round_form,
  ruled_out, sign_up, submit, summaries, summary, transcript_of, with_server,
}
import ./setups { Class, Term, all_three, open_roomy_term, publish_round, published_class }

test "a student who's corrected can ask for what they now qualify for" with scenarios {
  with_server(() => {
    Class { staff, round, ann, dan, .. } = published_class(:some_empty)
    expect refusal_of(ask(dan, round, "ORG-A")) == "400 missing_prerequisite"
    reply = put_student(staff, round, "dan", ["GEN"])
    expect reply.status() == 200 and reply.body == `{"name":"dan","completed":["GEN"]}`
    for _ in 0..2 {
      expect staff.get("{round}/students").json_at("students.3.completed") == `["GEN"]`
      expect transcript_of(dan, round) == `["GEN"]`
      kill()
      start([])
    }

    expect summary(ask(dan, round, "ORG-A")) == "| ORG-A at 1"
    _ = drop(ann, round, "ORG-A")
    expect summaries([dan], round) == ["ORG-A |"]
  })
}

test "a student who's corrected keeps their places and their turn" with scenarios {
  with_server(() => {
    Class { staff, round, bob, cat, dan, .. } = published_class(:some_empty)
    expect summary(ask(cat, round, "PHYS-A")) == "PHYS-A |"
    expect summary(ask(dan, round, "BIO-A")) == "BIO-A |"
    expect summary(ask(dan, round, "PHYS-A")) == "BIO-A | PHYS-A at 1"
    expect summary(ask(bob, round, "PHYS-A")) == "ORG-B | PHYS-A at 2"
    expect put_student(staff, round, "dan", ["GEN"]).status() == 200
    expect summaries([dan, bob], round) == ["BIO-A | PHYS-A at 1", "ORG-B | PHYS-A at 2"]
    _ = drop(cat, round, "PHYS-A")
    expect summaries([dan, bob], round) == ["PHYS-A, BIO-A |", "ORG-B | PHYS-A at 1"]
  })
}

test "a correction replaces the whole list" with scenarios {
  with_server(() => {
    Class { staff, round, cat, .. } = published_class(:some_empty)
    expect put_student(staff, round, "cat", ["MATH"]).status() == 200
    expect transcript_of(cat, round) == `["MATH"]`
    expect refusal_of(ask(cat, round, "ORG-B")) == "400 missing_prerequisite"
    expect summary(ask(cat, round, "BIO-A")) == "BIO-A |"
  })
}

test "a latecomer can be corrected, and still has no result" with scenarios {
  with_server(() => {
    Class { staff, round, .. } = published_class(:some_empty)
    eve = enrolled(staff, round, "eve", completed: [])
    for _ in 0..2 {
      expect put_student(staff, round, "eve", ["GEN", "MATH"]).status() == 200
    }

    expect staff.get("{round}/students").int_at("students.size") == 5
    expect summary(ask(eve, round, "ORG-B")) == "| ORG-B at 1"
    expect eve.get("{round}/result").status() == 404
  })
}

test "staff can correct a student before add/drop starts, but not after it ends" with scenarios {
  with_server(() => {
    Class { staff, round, dan, .. } = published_class(:some_empty, has_started: false)
    _ = sign_up("eve")
    expect put_student(staff, round, "dan", ["GEN"]).status() == 200
    expect refusal_of(put_student(staff, round, "eve", [])) == "409 closed"
    expect summary(ask(dan, round, "ORG-A")) == "| ORG-A at 1"

    _ = end_in(staff, round, -1h)
    expect refusal_of(put_student(staff, round, "dan", ["GEN", "MATH"])) == "409 closed"
    expect transcript_of(dan, round) == `["GEN"]`
    _ = end_in(staff, round, day)
    expect put_student(staff, round, "dan", ["GEN", "MATH"]).status() == 200
    wait(day)
    expect refusal_of(put_student(staff, round, "dan", ["GEN"])) == "409 closed"
  })
}

test "a correction is refused while the round is allocating" with scenarios {
  with_server(() => {
    Term { staff, round, bob, .. } = open_roomy_term()

    // A simulated allocation takes no time, so the correction has to be right behind the closing.
    replies = tasks.map_index(2, i => {
      if i == 0 {
        staff.post("{round}/close", "")
      } else {
        put_student(staff, round, "bob", ["GEN"])
      }
    })

    expect replies[0].status() == 202 and refusal_of(replies[1]) == "409 closed"
    expect transcript_of(bob, round) == "[]"
  })
}

test "a student can't correct their own record, and a malformed list changes nothing"
    with scenarios {
  with_server(() => {
    Class { staff, round, dan, .. } = published_class(:some_empty)
    expect put_student(dan, round, "dan", ["GEN"]).status() == 403
    expect staff.put("{round}/students/dan", `{"completed":["gen"]}`).status() == 400
    expect transcript_of(dan, round) == "[]"
    expect refusal_of(ask(dan, round, "ORG-A")) == "400 missing_prerequisite"
  })
}

test "a correction that a held place stands in the way of is refused, and changes nothing"
    with scenarios {
  has_started = each(false, true)
  with_server(() => {
    Class { staff, round, ann, .. } = published_class(:some_empty, has_started)
    _ = ask(ann, round, "ORG-B", "ORG-A")
    expect refusal_of(put_student(staff, round, "ann", ["MATH"])) == "409 prerequisite_in_use"
    expect transcript_of(ann, round) == `["GEN"]`
    expect summaries([ann], round) == ["ORG-A | ORG-B for ORG-A at 1"]

    _ = end_in(staff, round, day)
    _ = drop(ann, round, "ORG-A")
    expect put_student(staff, round, "ann", ["MATH"]).status() == 200
    expect summaries([ann], round) == ["| ORG-B on hold"]
  })
}

test "a request that's left without its prerequisite is on hold, and the line moves up"
    with scenarios {
  has_started = each(false, true)
  with_server(() => {
    Class { staff, round, ann, bob, cat, .. } = published_class(:some_empty, has_started)
    _ = ask(cat, round, "ORG-A")
    expect summary(ask(bob, round, "ORG-A", "ORG-B")) == "ORG-B | ORG-A for ORG-B at 2"
    expect put_student(staff, round, "cat", []).body == `{"name":"cat","completed":[]}`
    expect summaries([bob, cat], round) == ["ORG-B | ORG-A for ORG-B at 1", "| ORG-A on hold"]

    expect put_student(staff, round, "cat", ["GEN"]).status() == 200
    _ = end_in(staff, round, day)
    _ = drop(ann, round, "ORG-A")
    expect summaries([bob, cat], round) == ["ORG-B | ORG-A for ORG-B at 1", "ORG-A |"]
  })
}

test "a mistyped correction puts a request on hold, and mending it restores its turn"
    with scenarios {
  with_server(() => {
    Class { staff, round, ann, cat, dan, .. } = published_class(:all_full)
    for student in [cat, dan] { _ = ask(student, round, "ORG-A") }
    expect put_student(staff, round, "cat", []).status() == 200
    for _ in 0..2 {
      expect cat.get("{round}/timetable").json_at("waiting")
        == `[{"section":"ORG-A","give_up":null,"position":null}]`
      expect summaries([dan], round) == ["| ORG-A at 1"]
      expect staff.get("{round}/benches").int_at("sections.0.waiting") == 2
      kill()
      start([])
    }

    expect refusal_of(ask(cat, round, "ORG-A")) == "400 missing_prerequisite"
    expect summaries([cat], round) == ["| ORG-A on hold"]
    expect put_student(staff, round, "cat", ["GEN"]).status() == 200
    expect summaries([cat, dan], round) == ["| ORG-A at 1", "| ORG-A at 2"]
    _ = drop(ann, round, "ORG-A")
    expect summaries([cat, dan], round) == ["ORG-A |", "| ORG-A at 1"]
  })
}

test "a request on hold is passed over, and may be granted as soon as it's restored"
    with scenarios {
  with_server(() => {
    Class { staff, round, ann, bob, cat, dan } = published_class(:all_full)
    for section in ["ORG-A", "ORG-B"] { _ = ask(cat, round, section) }
    _ = ask(dan, round, "ORG-A")
    expect put_student(staff, round, "cat", []).status() == 200
    _ = drop(ann, round, "ORG-A")
    expect summaries([cat, dan], round) == ["| ORG-A on hold, ORG-B on hold", "ORG-A |"]
    _ = drop(bob, round, "ORG-B")
    expect staff.get("{round}/benches").json_at("sections.1")
      == `{"section":"ORG-B","benches":1,"filled":0,"waiting":1}`

    expect put_student(staff, round, "cat", ["GEN"]).status() == 200
    expect summaries([cat], round) == ["ORG-B |"]
  })
}

test "a request on hold ends with a withdrawal, and can be cancelled after the end" with scenarios {
  with_server(() => {
    Class { staff, round, cat, dan, .. } = published_class(:all_full)
    for student in [cat, dan] { expect ask(student, round, "ORG-A").status() == 200 }
    for name in ["cat", "dan"] { expect put_student(staff, round, name, []).status() == 200 }
    expect staff.delete("{round}/students/dan").status() == 204
    expect put_student(staff, round, "dan", ["GEN"]).status() == 200
    expect summaries([dan], round) == ["|"]
    expect staff.get("{round}/benches").int_at("sections.0.waiting") == 1

    expect end_in(staff, round, -1h).status() == 200
    expect summaries([cat], round) == ["| ORG-A on hold"]
    expect cancel(cat, round, "ORG-A").status() == 200
    expect staff.get("{round}/benches").int_at("sections.0.waiting") == 0
  })
}

test "staff are told which place is in a correction's way, and can release it" with scenarios {
  with_server(() => {
    Class { staff, round, ann, bob, cat, .. } = published_class(:all_full)
    published = ann.get("{round}/result").body
    _ = ask(cat, round, "ORG-A")
    _ = ask(ann, round, "ORG-B", "ORG-A")
    for form in [`{"completed":["MATH"]}`, `{"completed":["MATH"],"release":false}`] {
      refusal = staff.put("{round}/students/ann", form)
      expect refusal_of(refusal) == "409 prerequisite_in_use"
      expect refusal.text_at("message").contains("ORG-A") and not refusal.contains("BIO-A")
      expect transcript_of(ann, round) == `["GEN"]`
      expect summaries([ann, cat], round) == ["ORG-A, BIO-A | ORG-B for ORG-A at 1", "| ORG-A at 1"]
    }

    reply = put_student(staff, round, "ann", ["MATH"], release: true)
    expect reply.status() == 200 and reply.body == `{"name":"ann","completed":["MATH"]}`
    expect summaries([ann, cat], round) == ["BIO-A | ORG-B on hold", "ORG-A |"]
    expect ann.get("{round}/result").body == published
    _ = drop(bob, round, "ORG-B")
    expect staff.get("{round}/benches").int_at("sections.1.filled") == 0
  })
}

test "a bench that's released before add/drop starts waits for the start" with scenarios {
  with_server(() => {
    Class { staff, round, ann, bob, cat, .. } = published_class(:all_full, has_started: false)
    prices = staff.get("{round}/prices").body
    _ = ask(cat, round, "ORG-A")
    expect put_student(ann, round, "ann", [], release: true).status() == 403
    expect put_student(staff, round, "ann", [], release: true).status() == 200
    for _ in 0..2 {
      expect summaries([ann, cat], round) == ["BIO-A |", "| ORG-A at 1"]
      expect staff.get("{round}/class-lists").json_at("sections.0.students") == "[]"
      benches = staff.get("{round}/benches")
      expect [0, 1, 2].map(index => benches.int_at("sections.{index}.filled")) == [0, 1, 1]
      expect staff.get("{round}/prices").body == prices
      kill()
      start([])
    }

    expect put_student(staff, round, "bob", ["GEN"], release: true).status() == 200
    _ = end_in(staff, round, day)
    expect summaries([ann, bob, cat], round) == ["BIO-A |", "ORG-B |", "ORG-A |"]
  })
}

test "a refusal names each place in the way, and a release works whenever a correction does"
    with scenarios {
  var offered = samples.roomy_term()
  offered.courses[2].prerequisites = ["SAFE"]
  with_server(() => {
    Term { staff, round, ann, .. } = open_roomy_term()
    _ = staff.put(round, round_form(offered: offered))
    expect put_student(staff, round, "ann", ["SAFE", "GEN"], release: true).status() == 200
    close_and_await(staff, round)
    expect put_student(staff, round, "ann", ["GEN"]).text_at("message")
      == "the student holds ORG-A, BIO-A, for which this list lacks a prerequisite"

    _ = end_in(staff, round, -1s)
    expect refusal_of(put_student(staff, round, "ann", ["GEN"], release: true)) == "409 closed"
    _ = end_in(staff, round, day)
    expect put_student(staff, round, "ann", ["GEN"], release: true).status() == 200
    expect summaries([ann], round) == ["PHYS-A |"]
  })
}

test "a release in one round changes nothing in another" with scenarios {
  with_server(() => {
    Class { staff, round, ann, bob, cat, dan } = published_class(:all_full)
    other = publish_round(staff, [ann, bob, cat, dan], :all_full)
    expect summary(ask(cat, other, "ORG-A")) == "| ORG-A at 1"
    expect summary(ask(dan, round, "ORG-A")) == "| ORG-A at 1"
    expect summary(ask(cat, round, "ORG-A")) == "| ORG-A at 2"

    expect put_student(staff, round, "ann", [], release: true).status() == 200
    expect summaries([ann, cat, dan], round) == ["BIO-A |", "| ORG-A at 1", "ORG-A |"]
    expect summaries([ann, cat, dan], other) == ["ORG-A, BIO-A |", "| ORG-A at 1", "|"]
  })
}

test "a release takes a true, isn't undone by a correction, and may come with an enrollment"
    with scenarios {
  with_server(() => {
    Class { staff, round, ann, .. } = published_class(:all_full)
    refusal = staff.put("{round}/students/ann", `{"completed":[],"release":"yes"}`)
    expect refusal.status() == 400 and refusal.text_at("field") == "release"
    expect summaries([ann], round) == ["ORG-A, BIO-A |"]

    expect put_student(staff, round, "ann", [], release: true).status() == 200
    expect put_student(staff, round, "ann", ["GEN"]).status() == 200
    expect summaries([ann], round) == ["BIO-A |"]
    expect summary(ask(ann, round, "ORG-A")) == "ORG-A, BIO-A |"

    eve = sign_up("eve")
    expect put_student(staff, round, "eve", [], release: true).status() == 200
    expect summaries([eve], round) == ["|"]
  })
}

test "when a release races with requests, the bench goes to someone who qualifies" with scenarios {
  with_server(() => {
    Class { staff, round, ann, bob, cat, dan } = published_class(:all_full)
    for student in [cat, dan] { _ = ask(student, round, "ORG-A") }
    _ = ask(ann, round, "ORG-B", "ORG-A")
    replies = simulate(only: [], () => tasks.map_index(3, i => match i {
      0 => put_student(staff, round, "ann", [], release: true)
      1 => put_student(staff, round, "cat", [], release: true)
      else => drop(bob, round, "ORG-B")
    }))

    expect replies.all(reply => reply.status() == 200)
    [of_ann, of_cat, of_dan] = summaries([ann, cat, dan], round) else panic("three")
    expect of_ann is "BIO-A |" | "BIO-A | ORG-B on hold"
    expect of_cat is "|" | "| ORG-A on hold"
    expect of_dan == "ORG-A |"
  })
}

test "whatever fails during a release, all that follows from it is saved or none is"
    with scenarios {
  set_time_limit(5m)
  with_server(() => {
    Class { staff, round, ann, cat, .. } = published_class(:all_full)
    _ = ask(cat, round, "ORG-A")
    reply = simulate(() => put_student(staff, round, "ann", [], release: true))
    power_loss()
    start([])
    after = [transcript_of(ann, round)] + summaries([ann, cat], round)
    expect after == ["[]", "BIO-A |", "ORG-A |"]
      or (reply.end is not :status(200) and after == [`["GEN"]`, "ORG-A, BIO-A |", "| ORG-A at 1"])
  })
}

test "corrections change neither a result nor what was ruled out" with scenarios {
  with_server(() => {
    Term { staff, round, ann, bob } = open_roomy_term()
    _ = put_student(staff, round, "bob", ["GEN", "SAFE"])
    _ = submit(bob, round, all_three())
    _ = put_student(staff, round, "bob", ["GEN"])
    close_and_await(staff, round)
    class = [ann, bob]
    results = class.map(student => student.get("{round}/result"))
    expect results.map(shown => shown.int_at("ruled_out.size")) == [0, 1]

    _ = end_in(staff, round, day)
    _ = drop(ann, round, "ORG-A")
    transcripts: List<List<Code>> = [[], ["GEN", "SAFE"], ["SAFE"]]
    for count, completed in transcripts {
      for i, student in class {
        if count == 2 {
          expect staff.delete("{round}/students/{student.name}").status() == 204
        }

        expect put_student(staff, round, student.name, completed).status() == 200
        expect student.get("{round}/result").body == results[i].body
        expect ruled_out(student, "{round}/enrollment") == results[i].json_at("ruled_out")
      }

      kill()
      start([])
    }
  })
}

test "when a correction races with a drop, nobody gets a place that they don't qualify for"
    with scenarios {
  with_server(() => {
    Class { staff, round, ann, cat, dan, .. } = published_class(:some_empty)
    _ = ask(cat, round, "ORG-A")
    replies = simulate(only: [], () => tasks.map_index(4, i => match i {
      0 => put_student(staff, round, "cat", [])
      1 => drop(ann, round, "ORG-A")
      2 => put_student(staff, round, "dan", ["GEN"])
      else => ask(dan, round, "ORG-A")
    }))

    expect replies[1].status() == 200 and replies[2].status() == 200
    is_dan_in_time = replies[3].status() == 200
    if not is_dan_in_time { expect refusal_of(replies[3]) == "400 missing_prerequisite" }
    if replies[0].status() == 200 {
      expect transcript_of(cat, round) == "[]"
      expect summaries([cat, dan], round)
        == ["| ORG-A on hold", if is_dan_in_time { "ORG-A |" } else { "|" }]
    } else {
      expect refusal_of(replies[0]) == "409 prerequisite_in_use"
      expect transcript_of(cat, round) == `["GEN"]`
      expect summaries([cat, dan], round)
        == ["ORG-A |", if is_dan_in_time { "| ORG-A at 1" } else { "|" }]
    }
  })
}

test "whatever fails during a correction, all of it is saved or none is" with scenarios {
  set_time_limit(5m)
  with_server(() => {
    Class { staff, round, cat, .. } = published_class(:some_empty)
    _ = ask(cat, round, "ORG-A")
    reply = simulate(() => put_student(staff, round, "cat", []))
    power_loss()
    start([])
    after = [transcript_of(cat, round)] + summaries([cat], round)
    expect after == ["[]", "| ORG-A on hold"]
      or (reply.end is not :status(200) and after == [`["GEN"]`, "| ORG-A at 1"])
  })
}
