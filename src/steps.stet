// What a member is shown for their turn. Every name that leaves the server leaves in a Step.
import ./access { OwnIdea, Seat }
import ./ballots { Recap }
import ./entries
import ./results { Results }
import ./state { State }

pub data Choice { key name: Text, is_mine: Bool }

pub type Step =
  | suggest(List<OwnIdea>)
  | tick(List<Choice>)
  | wait(until: Moment)
  | recall
  | recap(Recap)
  | missed_vote
  | results(Results)

pub fn current(db: State, seat: Seat, now: Moment) -> Step {
  match seat.turn(db, now) {
    :suggest => :suggest(access.own_ideas(db, seat))
    :tick => :tick(choices(db, seat))
    :wait(until) => :wait(until)
    :recall => :recall
    :finished(_) | :missed_vote => after_voting(db, seat, now)
  }
}

fn choices(db: State, seat: Seat) -> List<Choice> {
  list = entries.shuffled_for(seat.user_id, access.list(db, seat))
  list.map(entry => Choice { name: entry.name, is_mine: entry.author_ids.has(seat.user_id) })
}

fn after_voting(db: State, seat: Seat, now: Moment) -> Step {
  if seat.phase(now) is :closed { return :results(results.of(db, seat, now)) }
  ballot = access.own_ballot(db, seat) else return :missed_vote
  :recap(ballot.recap(access.list(db, seat)))
}
