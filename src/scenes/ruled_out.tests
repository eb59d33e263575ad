// A student is told which sections of their short list no longer apply, and why.
import json
import random
import server/scenarios { kill, start }
import ../catalog { Benches }
import ../plain
import ../samples { wanting }
import ./calls {
  close_and_await, enrolled, log_in, open_round, places_in_result, put_student, round_form,
  ruled_out, sections_in, submit, with_server,
}
import ./setups { Term, all_three, open_roomy_term }

test "nothing is ruled out while a short list still applies, or if there's none" with scenarios {
  with_server(() => {
    Term { staff, round, ann, bob } = open_roomy_term()
    for student in [ann, bob] { expect ruled_out(student, "{round}/enrollment") == "[]" }
    close_and_await(staff, round)
    for student in [ann, bob] { expect ruled_out(student, "{round}/result") == "[]" }
    expect places_in_result(ann, round) == ["ORG-A", "PHYS-A", "BIO-A"]
  })
}

test "a student is told which sections were ruled out and why, before and after closing"
    with scenarios {
  with_server(() => {
    Term { staff, round, ann, bob } = open_roomy_term()
    var revised = samples.roomy_term()
    _ = revised.sections.remove(2)  // BIO-A
    expect put_student(staff, round, "ann", []).status() == 200
    expect staff.put(round, round_form(offered: revised)).status() == 200

    told = `[{"section":"BIO-A","reason":"dropped","missing":[]},`
      + `{"section":"ORG-A","reason":"missing_prerequisite","missing":["GEN","SAFE"]}]`
    expect ruled_out(ann, "{round}/enrollment") == told
    expect ann.get("{round}/preferences").body == json.encode(all_three())

    close_and_await(staff, round)
    for _ in 0..2 {
      for page in ["enrollment", "result"] {
        expect ruled_out(ann, "{round}/{page}") == told and ruled_out(bob, "{round}/{page}") == "[]"
      }

      expect places_in_result(ann, round) == ["PHYS-A"]
      kill()
      start([])
    }
  })
}

test "what's ruled out follows the transcript, and staff aren't shown it" with scenarios {
  with_server(() => {
    Term { staff, round, ann, .. } = open_roomy_term()
    expect put_student(staff, round, "ann", ["GEN"]).body == `{"name":"ann","completed":["GEN"]}`
    expect staff.get("{round}/students").json_at("students.0")
      == `{"name":"ann","completed":["GEN"],"has_submitted":true}`
    expect ruled_out(ann, "{round}/enrollment")
      == `[{"section":"ORG-A","reason":"missing_prerequisite","missing":["SAFE"]}]`

    expect put_student(staff, round, "ann", ["GEN", "SAFE"]).status() == 200
    expect ruled_out(ann, "{round}/enrollment") == "[]"
    close_and_await(staff, round)
    expect places_in_result(ann, round) == ["ORG-A", "PHYS-A", "BIO-A"]
  })
}

test "what's ruled out follows the catalog and the short list, but not the benches" with scenarios {
  with_server(() => {
    Term { staff, round, ann, .. } = open_roomy_term()
    var revised = samples.roomy_term()
    revised.courses[1].prerequisites = ["MATH"]
    revised.sections[2].benches = 0
    expect staff.put(round, round_form(offered: revised)).status() == 200
    expect ruled_out(ann, "{round}/enrollment")
      == `[{"section":"PHYS-A","reason":"missing_prerequisite","missing":["MATH"]}]`

    expect submit(ann, round, wanting(3, [("BIO-A", 30), ("ORG-A", 90)])).status() == 204
    expect ruled_out(ann, "{round}/enrollment") == "[]"
  })
}

test "whatever staff change, each student hears of just their own sections that no longer apply" (
  seed: u32,
) with scenarios {
  set_time_limit(5m)
  var rng = random.new(seed)
  original = samples.separate_sections(List.filled(8, Benches(2)))
  wanted = List.filled_by(2, _ => samples.random_wishes(edit rng, original))
  revised = samples.random_revision(edit rng, original)
  transcripts = wanted.map(_ => samples.random_transcript(edit rng))
  with_server(() => {
    staff = log_in("staff")
    round = open_round(staff, original)
    class = ["ann", "bo"].map(name => enrolled(staff, round, name, ["GEN", "C0", "SAFE"]))
    for i, student in class {
      expect submit(student, round, wanted[i]).status() == 204
      expect put_student(staff, round, student.name, transcripts[i]).status() == 200
    }

    expect staff.put(round, round_form(offered: revised)).status() == 200
    warnings = class.map(student => ruled_out(student, "{round}/enrollment"))
    close_and_await(staff, round)
    for i, student in class {
      expect warnings[i] == json.encode(plain.ruled_out(revised, transcripts[i], wanted[i]))
      expect ruled_out(student, "{round}/result") == warnings[i]

      // There's room for both, so only a warning can explain getting less than was hoped for.
      hoped_for = plain.timetables(revised, ["GEN", "C0", "SAFE"], wanted[i]).filter(timetable => {
        revised.codes(timetable).all(code => not warnings[i].contains(code))
      })

      held = sections_in(student.get("{round}/result"), revised, "timetable")
      expect hoped_for.map(each => plain.score(revised, wanted[i], each)).max()
        == plain.score(revised, wanted[i], held)
    }
  })
}
