// A round closes, and its results are published.
import json
import random
import tasks
import server/scenarios { day, kill, power_loss, start, wait }
import ../plain
import ../samples { wanting }
import ./calls {
  await_results, close_and_await, enrolled, log_in, open_round, put_student, round_form,
  sections_in, sign_up, submit, with_server,
}

// ## Closing

test "a round closes by itself, even if the server was down at the time" with scenarios {
  with_server(() => {
    staff = log_in("staff")
    round = open_round(staff)
    wait(day - 1m)
    expect staff.get(round).text_at("status") == "open"
    kill()
    wait(1h)
    start([])
    await_results(staff, round)
  })
}

test "staff can close a round early, once" with scenarios {
  with_server(() => {
    staff = log_in("staff")
    round = open_round(staff)
    ann = enrolled(staff, round, "ann")
    expect ann.post("{round}/close", "").status() == 403
    close_and_await(staff, round)
    expect staff.post("{round}/close", "").text_at("error") == "closed"
    expect submit(ann, round, wanting(1, [("ORG-A", 50)])).text_at("error") == "closed"
  })
}

test "staff can move the deadline until it passes" with scenarios {
  with_server(() => {
    staff = log_in("staff")
    round = open_round(staff)
    expect staff.put(round, round_form(closes_in: -1s)).text_at("error") == "closes_in_past"
    expect staff.put(round, round_form(closes_in: day * 2 + 500us)).status() == 200
    wait(day * 2 - 1m)
    expect staff.get(round).text_at("status") == "open"
    wait(1m + 500ms)
    expect staff.put(round, round_form()).text_at("error") == "closed"
    expect staff.get(round).text_at("status") == "published"
  })
}

test "closing uses the catalog and transcripts as staff last left them" with scenarios {
  with_server(() => {
    staff = log_in("staff")
    round = open_round(staff)
    ann = enrolled(staff, round, "ann")
    _ = submit(ann, round, wanting(1, [("ORG-B", 90), ("PHYS-A", 80), ("BIO-A", 10)]))

    var revised = samples.chemistry()
    _ = revised.sections.remove(2)  // PHYS-A
    expect staff.put(round, round_form(offered: revised)).status() == 200
    expect put_student(staff, round, "ann", []).status() == 200
    close_and_await(staff, round)
    expect ann.get("{round}/result").json_at("bought") == `["BIO-A"]`
  })
}

// ## Results

test "two rivals see the price that settled it, and staff see the class lists" with scenarios {
  with_server(() => {
    staff = log_in("staff")
    round = open_round(staff)
    rivals = ["ann", "bo"].map(name => enrolled(staff, round, name))
    silent = enrolled(staff, round, "cy")
    for rival in rivals {
      _ = submit(rival, round, wanting(1, [("ORG-A", 90), ("ORG-B", 40)]))
    }

    expect silent.get("{round}/result").text_at("error") == "not_published"
    expect silent.get("{round}/prices").text_at("error") == "not_published"
    expect staff.get("{round}/class-lists").text_at("error") == "not_published"

    close_and_await(staff, round)
    outcomes = rivals.map(rival => (rival.name, rival.get("{round}/result")))
    [(unlucky_name, unlucky), (lucky_name, lucky)] =
      outcomes.sorted_by(each => each.1.int_at("budget")) else panic("two")
    price = silent.get("{round}/prices").int_at("prices.0.price")
    expect unlucky.int_at("budget") < price <= lucky.int_at("budget")
    expect lucky.text_at("timetable.0.section") == "ORG-A" and lucky.int_at("spent") == price
    expect unlucky.text_at("timetable.0.section") == "ORG-B"
    expect unlucky.int_at("prices.0.price") == price
    expect silent.get("{round}/result").int_at("timetable.size") == 0

    lists = staff.get("{round}/class-lists")
    expect lists.json_at("sections.0.students") == json.encode([lucky_name])
    expect lists.json_at("sections.1.students") == json.encode([unlucky_name])
    expect silent.get("{round}/class-lists").status() == 403

    stranger = sign_up("dee")
    for page in ["prices", "result"] { expect stranger.get("{round}/{page}").status() == 404 }
  })
}

test "a student who loses a place in the repair is told so" with scenarios {
  with_server(() => {
    staff = log_in("staff")
    (offered, wanted) = samples.no_clearing_prices()
    round = open_round(staff, offered)
    class = ["ann", "bo", "cy"].map(name => enrolled(staff, round, name))
    for i, student in class { _ = submit(student, round, wanted[i]) }

    close_and_await(staff, round)
    told =
      class.map(each => each.get("{round}/result")).filter(each => each.int_at("lost.size") > 0)
    expect told.size == 1 and told[0].text_at("lost.0.notice").contains("you lost your place")
  })
}

// This covers the job and the routes that join the proved parts.
test "what each student is shown follows from their own preferences" (seed: u32) with scenarios {
  set_time_limit(5m)
  var rng = random.new(seed)
  (offered, wanted) = samples.ring_of_pairs(edit rng)
  with_server(() => {
    staff = log_in("staff")
    round = open_round(staff, offered)
    class = List.filled_by(wanted.size, i => enrolled(staff, round, "student{i}", completed: []))
    for i, student in class { expect submit(student, round, wanted[i]).status() == 204 }

    close_and_await(staff, round)
    board = staff.get("{round}/prices")
    prices = List.filled_by(offered.sections.size, index => board.int_at("prices.{index}.price"))
    shown = class.map(student => student.get("{round}/result"))
    buyers = List.filled_by(class.size, i => plain.Student {
      completed: [],
      wanted: wanted[i],
      budget: shown[i].int_at("budget"),
      held: sections_in(shown[i], offered, "bought", field: ""),
    })

    repaired = plain.repaired(offered, buyers)
    finals = plain.after_offers(offered, repaired)
    for i, buyer in buyers {
      expect buyer.held == buyer.best(offered, each => plain.cost(each, prices) <= buyer.budget)
      expect sections_in(shown[i], offered, "lost") == buyer.held.difference(repaired[i].held)
      expect sections_in(shown[i], offered, "timetable") == finals[i]
    }
  })
}

test "preferences that race with closing count exactly if they were accepted" with scenarios {
  with_server(() => {
    staff = log_in("staff")
    round = open_round(staff)
    class = ["ann", "bo"].map(name => enrolled(staff, round, name))
    replies = simulate(only: [], () => tasks.map_index(4, i => {
      if i % 2 == 0 {
        staff.post("{round}/close", "")
      } else {
        submit(class[i / 2], round, wanting(1, [("BIO-A", 50)]))
      }
    }))

    expect [replies[0].status(), replies[2].status()].sorted() == [202, 409]
    await_results(staff, round)
    for i, student in class {
      was_accepted = replies[2 * i + 1].status() == 204
      expect student.get("{round}/result").int_at("timetable.size") == Int(was_accepted)
    }
  })
}

test "whatever fails during closing, one allocation is published and then stays" with scenarios {
  set_time_limit(5m)
  with_server(() => {
    staff = log_in("staff")
    round = open_round(staff)
    class = ["ann", "bo"].map(name => enrolled(staff, round, name))
    for student in class { _ = submit(student, round, wanting(1, [("ORG-A", 50)])) }

    (closed, glimpse) = simulate(() => {
      reply = staff.post("{round}/close", "")
      wait(2s)
      (reply, class[0].get("{round}/result"))
    })

    if closed.end is not :status(202) { _ = staff.post("{round}/close", "") }
    await_results(staff, round)
    power_loss()
    start([])
    finals = class.map(student => student.get("{round}/result"))
    expect finals.sum(each => each.int_at("timetable.size")) == 1
    if glimpse.end is :status(200) { expect finals[0].body == glimpse.body }
  })
}
