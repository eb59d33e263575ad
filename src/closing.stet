// Closes each round when it's due, and then works out and publishes its allocation. The work is a
// saved job, so it begins again after a restart, with the same lottery.
import error
import tasks
import server/http { Request, Response, Staff }
import server/jobs
import server/saved_state { Tx }
import server/verbs { Verbs }
import ./allocation { Allocation }
import ./state { database, State }

// A job holds its round's id.
data Allocations {}
Allocations is jobs.Queue { name = "allocations" }

// The largest round takes about a minute.
const time_allowed = 30m

pub fn add_routes(edit router: http.Router<Text>) {
  router.write("POST /rounds/:round/close", close_early)
  router.background(() => jobs.when_due(database, state => state.closing_times(), close))
  router.background(() => {
    options = jobs.Options {
      give_up: :not_ever,
      max_concurrent: 1,
      try_timeout: time_allowed,
      limits: tasks.Limits { cpu: :total(time_allowed) },
    }

    Allocations {}.run(database, :exact, allocate, publish, options)
  })
}

fn close_early(staff: Staff<Text>, request: Request, round: Str) -> Response {
  database.write(request, staff, (state, tx) => {
    close(edit state, edit tx, round)
    http.empty(202)
  })
}

fn close(edit state: State, edit tx: Tx, round_id: Str) {
  state.close(tx, round_id, seed: Random.below(Int.max_value()))
  Allocations {}.add(edit tx, round_id, round_id)
}

// `student_ids` is in the order of the allocation's placements.
data Finished { student_ids: List<Text>, allocation: Allocation }

fn allocate(job: jobs.Job<Text>) -> Finished {
  saved = database.state()
  tasks.isolated_yielding(tasks.Limits { cpu: :total(time_allowed) }, time_allowed, () => {
    entries = saved.unseal(job.value)
    Finished {
      student_ids: entries.student_ids,
      allocation: allocation.allocate(entries.catalog, entries.applicants, entries.seed),
    }
  }) catch tasks.StopReport(report) {
    fail error.other("the allocation was stopped: {report}")
  }
}

fn publish(edit state: State, edit _tx: Tx, round_id: Text, finished: Finished) {
  state.publish(round_id, finished.student_ids, finished.allocation)
}
