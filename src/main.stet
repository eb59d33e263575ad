// A service that shares out laboratory benches by giving students nearly equal budgets and
// searching for prices. NOTES.md lists the rules that must always hold.

import cores
import error
import json
import settings
import system
import server/auth
import server/config
import server/http
import server/members
import server/saved_state
import ./accounts
import ./add_drop
import ./closing
import ./results
import ./rounds
import ./state { database, max_students, staff_role }
import ./students
import ./submissions

fn add_routes(edit router: http.Router<Text>) {
  accounts.add_routes(edit router)
  rounds.add_routes(edit router)
  students.add_routes(edit router)
  submissions.add_routes(edit router)
  closing.add_routes(edit router)
  results.add_routes(edit router)
  add_drop.add_routes(edit router)
  router.health("/healthz", () => true)
}

fn sign_in(request: http.SignInRequest) -> auth.SignIn<Text> {
  members.identify_caller(request, database.members())
}

// An error's own message is logged, so it can't have a section's code in it. A refused correction
// carries those apart, and they're filled in here.
fn errors(request: http.Request, failure: error.Error) -> http.Response {
  if failure.sentence() is some((sentence, [("sections", codes)])) {
    message = sentence.replace(`{sections}`, codes)
    body = json.object().put("error", failure.client_code()).put("message", message)
    return http.json(failure.status, body.finish())
  }

  http.coded_errors(request, failure)
}

fn main() {
  system.private_file_modes()  // so that this machine's other users can't read what it saves
  host = settings.host("HOST") else "127.0.0.1"
  port = settings.port("PORT") else 8080
  http_config = http.Config { max_body: 65_536, staff_role, logged_params: ["round"] }

  // A whole class may join from behind the campus's one address.
  accounts_options = members.Options { max_hourly_sign_ups_per_ip: max_students }

  // Check the settings first, since opening the data may upgrade it, and that can't be undone.
  http_config.validate(host)
  with saved_state.Store = database.open(saved_state.Options { members: accounts_options }) {
    members.add_admin_from_env("ADMIN_NAME", "ADMIN_PASSWORD", database, role: staff_role)
    cores.each(config.core_count(port), _ => {
      http.serve(host, port, http_config, sign_in, errors, add_routes, store: database.upkeep())
    })
  }
}
