// Ruling out a name that can't be used.
import calls
import server/backend { Tx }
import server/private_rows { Private }
import ./access
import ./entries
import ./facts
import ./secrets
import ./state { Ruling, State }

pub type Reason = state.Reason

export mutation rule_out(edit db: State, edit tx: Tx, id: Text, name: Text, reason: Reason) {
  // One ruling is added, for the name that was sent, which had none. Nothing else changes.
  claim if succeeds {
    any (key, row) in db.rulings.entries() {
      key.0 == id
        and facts.inside(row)?.name == name
        and not (old db).rulings.has(key)
        and db.rulings.differs_only_at((old db).rulings, key)
    }
  }

  claim if succeeds {
    every (key, row) in (old db).rulings.entries() {
      key.0 != id or facts.inside(row)?.name != name
    }
  }

  claim identical(db, State { ..old db, rulings: db.rulings })

  seat = access.organizer_seat(db, tx.user_id, id)
  access.check_has_results(db, seat)
  if access.running_final(db, seat) is not none {
    fail calls.invalid("No name can be ruled out until the final has ended.")
  }

  listed = secrets.list(db, seat).map(entry => entry.name)
  if not listed.has(name) { fail calls.invalid("That name isn't on the list.") }
  if secrets.rulings(db, seat, listed).any(it => it.name == name) {
    fail calls.invalid("That name has already been ruled out.")
  }

  key = (id, tx.new_id())
  spec added = key
  db.rulings.insert(key, Private(seat.user_id, Ruling { name, reason }))
  prove db.rulings.row(added) is some(row) and db.rulings.entries().has((added, row))
}
