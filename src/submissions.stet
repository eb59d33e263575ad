// The routes by which a student submits and rereads their sealed preferences.
import server/http { Request, Response, SignedIn }
import server/verbs { Verbs }
import ./preferences { Preferences }
import ./state { database }

pub fn add_routes(edit router: http.Router<Text>) {
  router.read("GET /rounds/:round/preferences", show)

  // allow(mass-assignment): every field of Preferences is the student's to choose.
  router.write("PUT /rounds/:round/preferences", submit)
}

fn show(caller: SignedIn<Text>, request: Request, round: Str) -> Preferences {
  database.read(request, state => state.own_preferences(state.student(caller, round)))
}

fn submit(caller: SignedIn<Text>, request: Request, round: Str, wanted: Preferences) -> Response {
  database.write(request, caller, (state, tx) => {
    state.submit(tx, round, wanted)
    http.empty(204)
  })
}
