// The routes that set up and show rounds.
import json { Json }
import server/http { Created, Reply, Request, Response, Staff }
import server/verbs { Verbs }
import ./catalog { Catalog }
import ./state { database, Round, Title }

pub fn add_routes(edit router: http.Router<Text>) {
  // This leaves room for the largest catalog.
  router.with(http.Options { max_body: 2_000_000 }, group => {
    group.write("POST /rounds", create)
  })
}

data RoundForm is Json { title: Title, closes_at: Moment, catalog: Catalog }
data RoundView is Json { id: Text, title: Text, closes_at: Moment, catalog: Catalog }

fn view(id: Str, round: Round) -> RoundView {
  RoundView { id, title: round.title, closes_at: round.closes_at, catalog: round.catalog }
}

fn create(staff: Staff<Text>, request: Request, form: RoundForm) -> Response {
  database.write(request, staff, (state, tx) => {
    round = Round { title: form.title, closes_at: form.closes_at, catalog: form.catalog }
    id = state.add_round(edit tx, staff, round)
    Created(view(id, round)).respond()
  })
}
