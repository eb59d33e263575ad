// Every route is called by every kind of caller, and in many orders.
import server/access_test { Customer }
import server/request_search
import server/scenarios { day }
import ../preferences { Adjustment }
import ../samples { wanting }
import ./calls {
  ask, cancel, close_and_await, drop, end_in, enrolled, log_in, open_round, put_student, round_form,
  set_benches, submit, with_server,
}

// Each customer is a student with two rounds of their own, of which one is published.
fn set_up_customer(name: Str) -> Customer {
  staff = log_in("staff")
  round = open_round(staff, title: "Term of {name}")
  _ = staff.put(round, round_form("Next term of {name}"))
  student = enrolled(staff, round, name)
  pairs: List<(Str, Str, Adjustment)> = [("ORG-A", "BIO-A", 5), ("ORG-B", "BIO-A", -5)]
  _ = submit(student, round, wanting(2, [("ORG-A", 50), ("ORG-B", 40), ("BIO-A", 20)], pairs))
  past = open_round(staff, title: "Last term of {name}")
  _ = put_student(staff, past, name, [])
  _ = submit(student, past, wanting(1, [("BIO-A", 20)]))
  close_and_await(staff, past)
  _ = ask(student, past, "PHYS-A")
  _ = cancel(student, past, "PHYS-A")
  _ = ask(student, past, "PHYS-A", "BIO-A")
  _ = end_in(staff, past, day)
  _ = set_benches(staff, past, "BIO-A", 0)
  _ = ask(student, past, "BIO-A")
  _ = drop(student, past, "PHYS-A")
  _ = ask(student, past, "PHYS-A")

  spare = log_in(name)
  Customer {
    people: [student],
    staff: [staff],
    staff_only: [
      "POST /rounds", "PUT /rounds/:round", "/rounds/:round/close", "/rounds/:round/class-lists",
      "/rounds/:round/students/*", "/rounds/:round/add-drop", "/rounds/:round/benches/:section",
    ],
    leavers: [(spare, spare.new_request("POST", "/logout", ""))],
  }
}

test "each route keeps students apart" with scenarios {
  set_time_limit(5m)
  access_test.run(with_server, set_up_customer)
}

test "no sequence of requests breaks a rule" (seed: request_search.Seed) with scenarios {
  set_time_limit(5m)
  request_search.run(with_server, seed, set_up_customer)
}
