// Suggesting names, and taking them back.
import calls
import unicode
import server/backend { Tx }
import server/private_rows { Private }
import ../share/limits { max_ideas }
import ../share/one_line
import ./access
import ./matching
import ./secrets
import ./state { Idea, State }

pub type Name = state.Name

// Someone else may have suggested the same name. That's accepted, since a refusal would give away
// what's on the list.
export mutation suggest(edit db: State, edit tx: Tx, id: Text, name: Name) {
  seat = access.seat(db, tx.user_id, id)
  access.check_gathering(seat)
  trimmed = unicode.trim(name)
  if trimmed.chars.any(one_line.is_control) {
    fail calls.invalid("A name can't have line breaks or control characters.", field: "name")
  }

  key = matching.key(name)

  // A key may have accents that aren't on any letter.
  if key.chars.all(c => unicode.mark_category(c) is not none) {
    fail calls.invalid("A name needs a letter or a digit.", field: "name")
  }

  mine = secrets.own_ideas(db, seat)
  if mine.first_where(it => matching.key(it.name) == key) is some(same) {
    fail calls.invalid("You've already suggested “{same.name}”.", field: "name")
  }

  if mine.size >= seat.contest.brief.ideas_each {
    fail calls.invalid("You've used all your suggestions. Take one back to make room.")
  }

  if db.ideas.count_under(id) >= max_ideas {
    fail calls.invalid("The list is full, with {max_ideas} suggestions.")
  }

  idea_id = tx.new_id()
  db.ideas.insert((id, seat.user_id, idea_id), Private(seat.user_id, Idea { name: trimmed }))
}

// It's harmless to take back an idea that has already gone.
export mutation take_back(edit db: State, edit tx: Tx, id: Text, idea_id: Text) {
  seat = access.seat(db, tx.user_id, id)
  access.check_gathering(seat)
  db.ideas.remove((id, seat.user_id, idea_id))
}
