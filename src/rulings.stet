// Ruling out a name that can't be used.
import calls
import server/backend { Tx }
import server/private_rows { Private }
import ./access
import ./state { Ruling, State }

pub type Reason = state.Reason

export mutation rule_out(edit db: State, edit tx: Tx, id: Text, name: Text, reason: Reason) {
  seat = access.organizer_seat(db, tx.user_id, id)
  access.check_has_results(db, seat)
  if access.running_final(db, seat) is not none {
    fail calls.invalid("No name can be ruled out until the final has ended.")
  }

  if not access.list(db, seat).any(entry => entry.name == name) {
    fail calls.invalid("That name isn't on the list.")
  }

  if access.rulings(db, seat).any(it => it.name == name) {
    fail calls.invalid("That name has already been ruled out.")
  }

  ruling_id = tx.new_id()
  db.rulings.insert((id, ruling_id), Private(seat.user_id, Ruling { name, reason }))
}
