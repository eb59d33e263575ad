// The rounds that many scenes begin with.
import server/scenarios { TestClient, day }
import ../catalog { Code }
import ../preferences { Preferences }
import ../samples { wanting }
import ./calls {
  close_and_await, end_in, enrolled, log_in, open_round, put_student, sign_up, submit,
}

// ## An open round

// Ann may take all three sections, and lists them. Bob has completed nothing, and submits nothing.
pub data Term { staff: TestClient, round: Text, ann: TestClient, bob: TestClient }

pub fn all_three() -> Preferences { wanting(3, [("BIO-A", 30), ("PHYS-A", 40), ("ORG-A", 90)]) }

pub fn open_roomy_term() -> Term {
  staff = log_in("staff")
  round = open_round(staff, samples.roomy_term())
  ann = enrolled(staff, round, "ann", ["GEN", "SAFE"])
  bob = enrolled(staff, round, "bob", [])
  expect submit(ann, round, all_three()).status() == 204
  Term { staff, round, ann, bob }
}

// ## A published round

pub data Class {
  staff: TestClient,
  round: Text,
  ann: TestClient,
  bob: TestClient,
  cat: TestClient,
  dan: TestClient,
}

// ORG-A and ORG-B have a bench each, and need GEN. Ann got ORG-A, Bob got ORG-B, and Cat and Dan
// submitted nothing.
// - With `some_empty`, nobody got the two benches of BIO-A, or the one of PHYS-A, which clashes
//   with ORG-A. Everyone but Dan has completed GEN.
// - With `all_full`, there's no PHYS-A, and Ann also got the one bench of BIO-A. Everyone has
//   completed GEN.
pub type Seating = some_empty | all_full

// If add/drop has started, it ends in a day.
pub fn published_class(seating: Seating, has_started: Bool = true) -> Class {
  staff = log_in("staff")
  students = ["ann", "bob", "cat", "dan"].map(sign_up)
  round = publish_round(staff, students, seating, has_started)
  [ann, bob, cat, dan] = students else panic("four")
  Class { staff, round, ann, bob, cat, dan }
}

// Returns the new round's path. `students` are Ann, Bob, Cat and Dan.
pub fn publish_round(
  staff: TestClient,
  students: [TestClient],
  seating: Seating,
  has_started: Bool = true,
) -> Text {
  var offered = samples.chemistry()
  (ann_wants, dan_completed): (Preferences, List<Code>) = match seating {
    :some_empty => {
      offered.sections[2].benches = 1
      offered.sections[2].meetings = [samples.meeting(:monday, 16, 19)]
      offered.sections[3].meetings = [samples.meeting(:friday, 9, 12)]
      (wanting(1, [("ORG-A", 50)]), [])
    }
    :all_full => {
      _ = offered.sections.remove(2)  // PHYS-A
      offered.sections[2].benches = 1
      (wanting(2, [("ORG-A", 50), ("BIO-A", 50)]), ["GEN"])
    }
  }

  round = open_round(staff, offered)
  [ann, bob, cat, dan] = students else panic("four")
  for student in [ann, bob, cat] {
    expect put_student(staff, round, student.name, ["GEN"]).status() == 200
  }

  expect put_student(staff, round, dan.name, dan_completed).status() == 200
  expect submit(ann, round, ann_wants).status() == 204
  expect submit(bob, round, wanting(1, [("ORG-B", 50)])).status() == 204
  close_and_await(staff, round)
  if has_started { expect end_in(staff, round, day).status() == 200 }
  round
}
