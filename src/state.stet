// The stored data, and the rules that every change has to follow. The tables are private, so routes
// reach them only through the methods in changes.stet.
part changes

import error
import server/http { Staff }
import server/saved_state { Tx }
import server/store
import ./catalog { Catalog }

pub const staff_role = 1

pub type Title = Text where not it.is_blank() and it.size <= 200, "must be 1 to 200 bytes of text"

// One allocation of places, such as a term's.
pub data Round { title: Title, closes_at: Moment, catalog: Catalog }

pub type State { rounds: store.Table<Text, Round> = store.Table() }
pub State is store.Tables

pub const database = saved_state.Database<State>.new()

pub State is saved_state.Stored {
  keeps_members = true

  fn rules(before: State, after: State, edit tx: Tx) {
    State { rounds } = after  // A new table won't compile until it's listed here.
    is_staff = tx.role >= staff_role

    only_staff_set_rounds = rounds.all_changes(before.rounds, (_, _, _) => is_staff)
    tx.guard_rule("only staff set up a round", only_staff_set_rounds)
  }
}
