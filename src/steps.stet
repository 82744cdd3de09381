// What a member is shown for their turn. Every name that leaves the server leaves in a Step.
import ./access { OwnIdea, Seat }
import ./entries
import ./state { State }
import ./turns

pub data Choice { key name: Text, is_mine: Bool }

pub type Step = suggest(List<OwnIdea>) | tick(List<Choice>) | wait(until: Moment) | missed_vote

pub fn current(db: State, seat: Seat, now: Moment) -> Step {
  match turns.turn_of(db, seat.key(), seat.phase(now)) {
    :suggest => :suggest(access.own_ideas(db, seat))
    :tick => :tick(choices(db, seat))
    :wait(until) => :wait(until)
    :missed_vote => :missed_vote
  }
}

fn choices(db: State, seat: Seat) -> List<Choice> {
  list = entries.shuffled_for(seat.user_id, access.list(db, seat))
  list.map(entry => Choice { name: entry.name, is_mine: entry.author_ids.has(seat.user_id) })
}
