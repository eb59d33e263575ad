// Random steps of add/drop are taken on both the server and the plain version.
import json
import random
import server/scenarios { Reply, TestClient, day }
import ../catalog { Timetable }
import ../plain
import ../samples
import ./calls {
  ask, cancel, close_and_await, drop, end_in, enrolled, log_in, open_round, put_student, refusal_of,
  sections_in, set_benches, sign_up, submit, summary, with_server,
}

// Most steps name a place that the student holds, where that matters.
fn random_step(edit rng: random.Rng, desk: plain.Desk) -> plain.Step {
  (who, section) = (rng.below(desk.people.size), rng.below(desk.benches.size))
  held = rng.choice(desk.people[who].held.keys()) else rng.below(desk.benches.size)
  match rng.below(22) {
    0..=5 => :ask(plain.Wait { who, section, give_up: none })
    6..=9 => :ask(plain.Wait { who, section, give_up: held })
    10 => :cancel(who, section)
    11..=12 => :drop(who, held)
    13..=14 => :set_benches(section, rng.below(4))
    15..=18 => :enroll(who, samples.random_transcript(edit rng), release: rng.chance(0.5))
    19 => :withdraw(who)
    else => :set_end(is_past: rng.chance(0.25))
  }
}

fn send(
  step: plain.Step,
  staff: TestClient,
  class: [TestClient],
  round: Str,
  codes: [Text],
) -> Reply {
  match step {
    :ask(asked) =>
      ask(class[asked.who], round, codes[asked.section], asked.give_up.map(i => codes[i]))
    :cancel(who, section) => cancel(class[who], round, codes[section])
    :drop(who, section) => drop(class[who], round, codes[section])
    :set_benches(section, benches) => set_benches(staff, round, codes[section], benches)
    :enroll(who, completed, release) =>
      put_student(staff, round, class[who].name, completed, release)
    :withdraw(who) => staff.delete("{round}/students/{class[who].name}")
    :set_end(is_past) => end_in(staff, round, if is_past { -1s } else { day })
  }
}

fn expect_shown(desk: plain.Desk, staff: TestClient, class: [TestClient], round: Str) {
  (benches, lists) = (staff.get("{round}/benches"), staff.get("{round}/class-lists"))
  for index, limit in desk.benches {
    holders = List.filled_by(class.size, who => who).filter(who => desk.people[who].held.has(index))
    expect lists.json_at("sections.{index}.students")
      == json.encode(holders.map(who => class[who].name))
    expect ["benches", "filled", "waiting"].map(field => benches.int_at("sections.{index}.{field}"))
      == [limit, holders.size, desk.waits.count(each => each.section == index)]
  }

  for who, person in desk.people {
    if not person.is_enrolled { continue }
    waiting = desk.waits.filter(each => each.who == who).map(each => {
      offer = each.give_up.map(index => " for {desk.catalog.sections[index].code}") else ""
      turn = desk.position(each).map(position => "at {position}") else "on hold"
      "{desk.catalog.sections[each.section].code}{offer} {turn}"
    })

    expect summary(class[who].get("{round}/timetable"))
      == "{desk.catalog.codes(person.held).join(", ")} | {waiting.join(", ")}".trim()
  }
}

test "add/drop follows the plain version, and changes no result" (seed: u32) with scenarios {
  set_time_limit(5m)
  var rng = random.new(seed)
  var (offered, wanted) = samples.ring_of_pairs(edit rng)
  offered.sections[1].meetings = offered.sections[rng.below(2)].meetings
  for course in [2, rng.below(3)] { offered.courses[course].prerequisites = ["GEN"] }
  with_server(() => {
    staff = log_in("staff")
    round = open_round(staff, offered)
    var class = List.filled_by(wanted.size, i => enrolled(staff, round, "student{i}"))
    for i, student in class { expect submit(student, round, wanted[i]).status() == 204 }
    close_and_await(staff, round)
    results = class.map(student => student.get("{round}/result"))
    var people = results.map(shown => plain.Person {
      completed: ["GEN"],
      has_lost_place: shown.int_at("lost.size") > 0,
      bought: shown.int_at("bought.size"),
      held: sections_in(shown, offered, "timetable"),
    })

    class.push(sign_up("student{class.size}"))
    people.push(plain.Person {
      completed: [],
      has_lost_place: false,
      bought: 0,
      held: Timetable(),
      is_enrolled: false,
    })

    var desk = plain.Desk { catalog: offered, benches: offered.sections.map(_ => 1), people }
    for count in 1..=80 {
      step = random_step(edit rng, desk)
      reply = send(step, staff, class, round, offered.sections.map(section => section.code))
      expect desk.perform(step) == if reply.status() < 300 { none } else { some(refusal_of(reply)) }
      if step is :enroll(who, completed, _) and reply.contains("prerequisite_in_use") {
        named = offered.sections.filter(section => reply.text_at("message").contains(section.code))
        expect named.map(section => section.code) == offered.codes(desk.in_the_way(who, completed))
      }

      if count % 10 == 0 { expect_shown(desk, staff, class, round) }
    }

    for who, published in results {
      if desk.people[who].is_enrolled {
        expect class[who].get("{round}/result").body == published.body
      }
    }
  })
}
