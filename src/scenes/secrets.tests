// Nobody can tell what another student submitted or asked for. `two_worlds` plays a scene twice,
// with a different secret each time, and compares what the outsiders are told.
import server/scenarios { TestClient, anonymous, day }
import server/two_worlds
import ../catalog { Catalog }
import ../samples { wanting }
import ./calls {
  ask, cancel, close_and_await, drop, end_in, enrolled, log_in, open_round, put_student, round_form,
  set_benches, submit, summary, with_server,
}
import ./setups { Class, Term, all_three, open_roomy_term, published_class }

// Once a round is published, these show how it was allocated, as its prices and class lists do.
const show_what_is_filled: [Str] = [
  "PUT /rounds/:round/add-drop",
  "PUT /rounds/:round/benches/:section",
]

// With these staff can have a request granted, and then the class lists show whose it was.
const free_a_bench: [Str] = [
  "PUT /rounds/:round/benches/:section",
  "PUT /rounds/:round/students/:name",
  "DELETE /rounds/:round/students/:name",
]

// two_worlds can't make these calls up, and their refusals might give something away.
fn try_late_changes(outsiders: [TestClient], round: Str, offered: Catalog) {
  for outsider in outsiders {
    _ = outsider.put(round, round_form())
    _ = outsider.delete("{round}/students/ann")
  }

  try_add_drop(outsiders, round, offered)
}

fn try_add_drop(outsiders: [TestClient], round: Str, offered: Catalog) {
  for outsider in outsiders {
    for section in offered.sections {
      _ = ask(outsider, round, section.code)
      _ = cancel(outsider, round, section.code)
      _ = drop(outsider, round, section.code)
    }
  }
}

test "neither staff nor a classmate can tell what a student asked for" with scenarios {
  set_time_limit(5m)
  two_worlds.run(with_server, worlds => {
    staff = log_in("staff")
    round = open_round(staff)
    (ann, bo) = (enrolled(staff, round, "ann"), enrolled(staff, round, "bo"))
    _ = worlds.secretly_either(
      owner: ann,
      outsiders: [bo, staff, anonymous()],
      () => submit(ann, round, wanting(1, [("ORG-A", 90)])),
      () => submit(ann, round, wanting(2, [("BIO-A", 10), ("PHYS-A", 20)])),
    )

    _ = end_in(staff, round, day)
    _ = set_benches(staff, round, "ORG-A", 0)
    try_add_drop([bo, staff, anonymous()], round, samples.chemistry())
  }, except: show_what_is_filled)
}

test "neither staff nor a classmate can tell that a student's sections were ruled out"
    with scenarios {
  set_time_limit(5m)
  closes = each(false, true)
  two_worlds.run(with_server, worlds => {
    Term { staff, round, ann, bob } = open_roomy_term()
    _ = worlds.secretly_either(
      owner: ann,
      outsiders: [bob, staff, anonymous()],
      () => submit(ann, round, all_three()),
      () => submit(ann, round, wanting(3, [("PHYS-A", 40)])),
    )

    var revised = samples.roomy_term()
    _ = revised.sections.remove(2)  // BIO-A
    expect staff.put(round, round_form(offered: revised)).status() == 200
    expect put_student(staff, round, "ann", []).status() == 200
    if closes {
      close_and_await(staff, round)
      try_late_changes([bob, staff, anonymous()], round, revised)
    } else {
      try_add_drop([bob, staff, anonymous()], round, revised)
    }
  })
}

// Ann's two submissions differ in every score, in their pairs and in a section that she has no use
// for. Both lead her to buy the same at any prices, so the allocation is the same.
test "a published round tells others nothing about scores that made no difference" with scenarios {
  set_time_limit(5m)
  two_worlds.run(with_server, worlds => {
    staff = log_in("staff")
    round = open_round(staff)
    (ann, bo) = (enrolled(staff, round, "ann"), enrolled(staff, round, "bo"))
    _ = submit(bo, round, wanting(1, [("ORG-A", 70), ("PHYS-A", 30)]))
    keen = wanting(2, [("ORG-A", 90), ("BIO-A", 40)])
    mild = wanting(3, [("ORG-B", 0), ("BIO-A", 2), ("ORG-A", 3)], [("ORG-A", "BIO-A", 7)])
    _ = worlds.secretly_either(
      owner: ann,
      outsiders: [bo, staff, anonymous()],
      () => submit(ann, round, keen),
      () => submit(ann, round, mild),
    )

    close_and_await(staff, round)
    expect bo.get("{round}/prices").int_at("prices.0.price") > 0
    expect bo.get("{round}/result").int_at("timetable.size") == 1
    expect staff.get("{round}/class-lists").json_at("sections.3.students") == `["ann"]`
    try_late_changes([bo, staff, anonymous()], round, samples.chemistry())
  })
}

test "a round with a repair tells others nothing about the scale of a student's scores"
    with scenarios {
  set_time_limit(5m)
  two_worlds.run(with_server, worlds => {
    staff = log_in("staff")
    (offered, wanted) = samples.no_clearing_prices()
    round = open_round(staff, offered)
    class = ["ann", "bo", "cy"].map(name => enrolled(staff, round, name))
    for i in 1..3 { _ = submit(class[i], round, wanted[i]) }
    var milder = copy wanted[0]
    milder.pairs[0].adjustment = 1
    _ = worlds.secretly_either(
      owner: class[0],
      outsiders: [class[1], class[2], staff],
      () => submit(class[0], round, wanted[0]),
      () => submit(class[0], round, milder),
    )

    close_and_await(staff, round)
    expect class.sum(student => student.get("{round}/result").int_at("lost.size")) == 1
    try_late_changes([class[1], class[2], staff], round, offered)
  })
}

// Cat and Eve stand alike in the line, so only who is waiting differs.
test "neither staff nor a classmate can tell whose request is waiting" with scenarios {
  set_time_limit(5m)
  two_worlds.run(with_server, worlds => {
    Class { staff, round, bob, cat, .. } = published_class(:some_empty)
    eve = enrolled(staff, round, "eve")
    _ = worlds.secretly_either(
      owner: cat,
      outsiders: [bob, staff, anonymous()],
      () => ask(cat, round, "ORG-A"),
      () => ask(eve, round, "ORG-A"),
    )

    expect summary(ask(bob, round, "ORG-A", "ORG-B")) == "ORG-B | ORG-A for ORG-B at 2"
    _ = set_benches(staff, round, "ORG-A", 1)
    _ = end_in(staff, round, -1s)
    try_late_changes([bob, staff, anonymous()], round, samples.chemistry())
  }, except: free_a_bench)
}

test "neither a correction's reply nor the counts tell staff that a request went on hold"
    with scenarios {
  with_server(() => {
    Class { staff, round, cat, .. } = published_class(:some_empty)
    without_request = put_student(staff, round, "cat", [])
    _ = put_student(staff, round, "cat", ["GEN"])
    expect summary(ask(cat, round, "ORG-A")) == "| ORG-A at 1"
    benches = staff.get("{round}/benches").body
    with_request = put_student(staff, round, "cat", [])
    expect with_request.status() == 200 and with_request.body == without_request.body
    expect staff.get("{round}/benches").body == benches
  })
}
