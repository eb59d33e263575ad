// Every way in which the stored data changes. Each method refuses what State.rules would, with a
// reason that the caller can act on.
part of state

// Returns the new round's id.
pub fn State.add_round(edit self, edit tx: Tx, _staff: Staff<Text>, take round: Round) -> Text {
  error.check(round.closes_at > tx.now, "closes_at must be in the future", code: "closes_in_past")
  id = tx.new_id()
  @rounds.insert(id, round)
  id
}
