// What a member is shown for their turn. A name only leaves the server in a Step or a Headline.
import ./access { Seat }
import ./ballots { Recap }
import ./decisions { Decision }
import ./entries
import ./facts
import ./recaps
import ./results { Results }
import ./secrets { OwnIdea }
import ./state { MemberKey, State }

pub data Choice { key name: Text, is_mine: Bool }

pub type Step =
  | suggest(List<OwnIdea>)
  | tick(List<Choice>)
  | wait(until: Moment)
  | recall
  | recap(Recap)
  | missed_vote
  | results(Results, Decision)

pub fn current(db: State, seat: Seat, now: Moment) -> Step {
  claim if succeeds { is_right(db, seat.key(), result) }

  match seat.turn(db, now) {
    :suggest => :suggest(secrets.own_ideas(db, seat))
    :tick => :tick(choices(db, seat))
    :wait(until) => :wait(until)
    :recall => :recall
    :finished(_) | :missed_vote => after_voting(db, seat)
  }
}

fn choices(db: State, seat: Seat) -> List<Choice> {
  claim if succeeds { are_right_choices(db, seat.key(), result) }

  list = secrets.list(db, seat)
  shuffled = entries.shuffled_for(seat.user_id, list)
  shown = shuffled.map(it => Choice { name: it.name, is_mine: it.author_ids.has(seat.user_id) })
  proof facts.order_is_ignored(db, seat.contest_id, list, shuffled)
  shown
}

fn after_voting(db: State, seat: Seat) -> Step {
  if seat.contest.schedule is :closed(_) {
    shown = results.of(db, seat)
    decision = decisions.of(db, seat, shown.ranking)
    return :results(shown, decision)
  }

  if not db.recalls.has(seat.key()) { return :missed_vote }
  recap = recaps.own(db, seat, secrets.list(db, seat)) else panic("ticks come before a recall")
  :recap(recap)
}

// Whether all that's in a step agrees with the saved rows.
pub spec fn is_right(db: State, member: MemberKey, step: Step) -> Bool {
  match step {
    :suggest(ideas) => every it in ideas {
      db.ideas.row((member.0, member.1, it.id)) is some(row) and facts.inside(row)?.name == it.name
    }
    :tick(shown) => are_right_choices(db, member, shown)
    :recap(recap) => recaps.is_right(db, member, recap)
    :results(shown, decision) => results.are_right(db, member.0, shown)
      and recaps.is_own(db, member, shown.recap)
      and decisions.is_right(db, member, shown.ranking, decision)
      and decisions.has_fit_winner(db, member.0, shown.ranking, decision.verdict)
    :wait(_) | :recall | :missed_vote => true
  }
}

spec fn are_right_choices(db: State, member: MemberKey, shown: [Choice]) -> Bool {
  opaque

  facts.are_the_names(db, member.0, shown.map(it => it.name)) and every it in shown {
    facts.key_of(it.name) is some(letters)
      and it.is_mine == facts.is_author(db, member.0, member.1, letters)
  }
}
