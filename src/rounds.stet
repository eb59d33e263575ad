// The routes that set up and show rounds.
import json { Json }
import server/http { Created, MaybeStaff, Reply, Request, Response, Staff }
import server/verbs { Verbs }
import ./catalog { Catalog }
import ./state { database, Round, Title }

pub fn add_routes(edit router: http.Router<Text>) {
  router.read("GET /rounds", list)
  router.read("GET /rounds/:round", show)

  // This leaves room for the largest catalog.
  router.with(http.Options { max_body: 2_000_000 }, group => {
    group.write("POST /rounds", create)
    group.write("PUT /rounds/:round", revise)
  })
}

data RoundForm is Json { title: Title, closes_at: Moment, catalog: Catalog }

fn RoundForm.to_round(self) -> Round {
  Round { title: @title, closes_at: @closes_at, catalog: @catalog }
}

type Status = open | allocating | published

data RoundView is Json {
  id: Text,
  title: Text,
  closes_at: Moment,
  status: Status,
  catalog: Catalog,
}

fn status(round: Round, now: Moment) -> Status {
  if round.is_open(now) {
    :open
  } else if round.stage is :published(_) {
    :published
  } else {
    :allocating
  }
}

fn view(id: Str, round: Round, now: Moment) -> RoundView {
  RoundView {
    id,
    title: round.title,
    closes_at: round.closes_at,
    status: status(round, now),
    catalog: round.catalog,
  }
}

fn create(staff: Staff<Text>, request: Request, form: RoundForm) -> Response {
  database.write(request, staff, (state, tx) => {
    round = form.to_round()
    id = state.add_round(edit tx, staff, round)
    Created(view(id, round, tx.now)).respond()
  })
}

fn revise(staff: Staff<Text>, request: Request, round: Str, form: RoundForm) -> Response {
  database.write(request, staff, (state, tx) => {
    revised = form.to_round()
    state.revise_round(tx, staff, round, revised)
    http.json_of(200, view(round, revised, tx.now))
  })
}

fn show(viewer: MaybeStaff<Text>, request: Request, round: Str) -> RoundView {
  now = Clock.now()
  database.read(request, state => view(round, state.round(viewer, round), now))
}

data Paging is http.Query { from: Text = "" }
data RoundSummary { id: Text, title: Text, closes_at: Moment, status: Status }
data RoundsView { rounds: List<RoundSummary>, next: Text? }
RoundsView is Json { writes_null = true }

fn list(viewer: MaybeStaff<Text>, request: Request, paging: Paging) -> RoundsView {
  now = Clock.now()
  database.read(request, state => {
    page = state.rounds_page(viewer, paging.from)
    rounds = page.items.map(((id, round)) => {
      RoundSummary {
        id,
        title: round.title,
        closes_at: round.closes_at,
        status: status(round, now),
      }
    })

    RoundsView { rounds, next: page.next }
  })
}
