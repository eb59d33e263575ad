// The routes by which staff say who takes part in a round.
import json { Json }
import server/http { Request, Response, SignedIn, Staff }
import server/verbs { Verbs }
import ./catalog { Code, Completed }
import ./ruled_out { RuledOut }
import ./state { database, Enrollment, RosterEntry }

pub fn add_routes(edit router: http.Router<Text>) {
  router.read("GET /rounds/:round/students", list)
  router.write("PUT /rounds/:round/students/:name", enroll)
  router.write("DELETE /rounds/:round/students/:name", withdraw)
  router.read("GET /rounds/:round/enrollment", show_own)
}

data EnrollmentForm is Json { completed: Completed, release: Bool = false }
data EnrollmentView is Json { name: Text, completed: List<Code> }
data OwnEnrollmentView is Json { name: Text, completed: List<Code>, ruled_out: List<RuledOut> }
data StudentView { name: Text, completed: List<Code>, has_submitted: Bool }
data RosterView is Json { students: List<StudentView> }

fn view(enrollment: Enrollment) -> EnrollmentView {
  EnrollmentView { name: enrollment.name, completed: enrollment.completed }
}

fn list(staff: Staff<Text>, request: Request, round: Str) -> RosterView {
  database.read(request, state => {
    students = state.roster(staff, round).map((RosterEntry { enrollment, has_submitted }) => {
      StudentView { name: enrollment.name, completed: enrollment.completed, has_submitted }
    })

    RosterView { students: students.sorted_by(student => student.name[..]) }
  })
}

fn enroll(
  staff: Staff<Text>,
  request: Request,
  round: Str,
  name: Str,
  form: EnrollmentForm,
) -> Response {
  database.write(request, staff, (state, tx) => {
    enrollment = state.enroll_or_correct(tx, staff, round, name, form.completed, form.release)
    http.json_of(200, view(enrollment))
  })
}

fn withdraw(staff: Staff<Text>, request: Request, round: Str, name: Str) -> Response {
  database.write(request, staff, (state, tx) => {
    state.withdraw(tx, staff, round, name)
    http.empty(204)
  })
}

fn show_own(caller: SignedIn<Text>, request: Request, round: Str) -> OwnEnrollmentView {
  database.read(request, state => {
    student = state.student(caller, round)
    Enrollment { name, completed } = state.own_enrollment(student)
    OwnEnrollmentView { name, completed, ruled_out: state.own_ruled_out(student) }
  })
}
