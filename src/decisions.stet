// What a member is shown of how a closed contest is being settled.
part proofs/decisions

import ./access { Seat }
import ./account
import ./entries
import ./facts
import ./results { RankedName }
import ./secrets { PastFinal }
import ./state { Final, FinalKey, MemberKey, State }
import ./steps { Choice }
import ./turns { FinalTurn }
import ./verdicts { Basis, Placing, RuledOut, Verdict }

// This has no totals. Its choices are in alphabetical order, and not the lot's.
pub data RunningFinal {
  id: Text,
  due: Moment,
  choices: List<Choice>,
  turn: FinalTurn,
  own_pick: Text?,
  picked: List<Text>,   // the members who have
  awaited: List<Text>,  // and those who still can
}

pub data EndedFinal { key id: Text, placings: List<Placing>, basis: Basis, own_pick: Text? }

pub data Decision {
  verdict: Verdict,
  rulings: List<RuledOut>,
  running: RunningFinal?,
  ended: List<EndedFinal>,  // the oldest first
}

pub fn of(db: State, seat: Seat, ranking: [RankedName]) -> Decision {
  claim succeeds == facts.may_see_results(db, seat)
  claim if succeeds { is_right(db, seat.key(), ranking, result) }
  claim if succeeds { has_fit_winner(db, seat.contest_id, ranking, result.verdict) }

  listed = ranking.map(row => row.name)
  rulings = secrets.rulings(db, seat, listed)
  past = secrets.past_finals(db, seat, listed)
  ended = with_totals(ranking, past)
  running = running_final(db, seat)
  verdict = verdicts.decide(ranking, rulings, ended.map(it => it.placings))
  proof winner_is_fit(db, seat.contest_id, ranking, rulings, ended.map(it => it.placings), verdict)
  Decision { verdict, rulings, running, ended }
}

pub fn running_final(db: State, seat: Seat) -> RunningFinal? {
  claim if facts.may_see_results(db, seat) { succeeds }
  claim if succeeds { is_the_running_final(db, seat.key(), result) }

  ((_, id), final) = try access.running_final(db, seat)
  list = secrets.list(db, seat)
  names = secrets.finalists(db, seat, final, list.map(entry => entry.name))
  choices = list
    .filter(it => names.has(it.name))
    .map(it => Choice { name: it.name, is_mine: it.author_ids.has(seat.user_id) })

  has_picked = final.member_ids.map(member => (member, db.picks.has((seat.contest_id, id, member))))
  picked = has_picked.filter(it => it.1)
  awaited = has_picked.filter(it => not it.1 and not final.choiceless_ids.has(it.0))
  RunningFinal {
    id,
    due: final.due,
    choices,
    turn: turns.final_turn_of(db, (seat.contest_id, id), final, seat.user_id),
    own_pick: secrets.own_pick(db, seat, id),
    picked: picked.map(it => account.name_of(db, it.0)),
    awaited: awaited.map(it => account.name_of(db, it.0)),
  }
}

fn with_totals(ranking: [RankedName], finals: [PastFinal]) -> List<EndedFinal> {
  claim result.size == finals.size
    and every i, it in result { shows_past_final(it, ranking, finals[i]) }

  finals.map(final => {
    placings = verdicts.placings(ranking, final.drawn, final.picks)
    EndedFinal {
      id: final.id,
      placings,
      basis: verdicts.basis_of(placings),
      own_pick: final.own_pick,
    }
  })
}

// ## What a decision has to be

pub spec fn is_right(db: State, member: MemberKey, ranking: [RankedName], shown: Decision) -> Bool {
  opaque

  facts.are_the_rulings(db, member.0, ranking.map(row => row.name), shown.rulings)
    and are_the_ended_finals(db, member, ranking, shown.ended)
    and is_the_running_final(db, member, shown.running)
    and verdicts.is_verdict(
      shown.verdict,
      ranking,
      shown.rulings,
      shown.ended.map(it => it.placings),
    )
}

spec fn are_the_ended_finals(
  db: State,
  member: MemberKey,
  ranking: [RankedName],
  shown: [EndedFinal],
) -> Bool {
  opaque

  is_complete = every (key, final) in db.finals.entries() {
    if key.0 == member.0 and final.has_ended {
      any it in shown { it.id == key.1 }
    }
  }

  is_complete and every it in shown {
    db.finals.row((member.0, it.id)) is some(final)
      and final.has_ended
      and is_right_in_the_end(db, member, ranking, final, it)
  }
}

spec fn is_the_running_final(db: State, member: MemberKey, running: RunningFinal?) -> Bool {
  opaque

  shown = running else return not facts.has_running_final(db, member.0)
  db.finals.row((member.0, shown.id)) is some(final)
    and not final.has_ended
    and shown.due == final.due
    and shown.own_pick == facts.pick_of(db, (member.0, shown.id), member.1)
    and every it in shown.choices { facts.matches_a_finalist(final, it.name) }
}

spec fn is_right_in_the_end(
  db: State,
  member: MemberKey,
  ranking: [RankedName],
  final: Final,
  shown: EndedFinal,
) -> Bool {
  opaque

  (key, listed) = ((member.0, shown.id), ranking.map(row => row.name))
  drawn = facts.finalists_in(final, listed) else return false
  verdicts.are_placings(shown.placings, ranking, drawn, facts.picks_in(db, key, final, listed))
    and verdicts.is_basis(shown.basis, shown.placings)
    and shown.own_pick == facts.pick_of(db, key, member.1)
}

// Whatever else is true, the winner isn't ruled out, and no name in the running scored higher.
pub spec fn has_fit_winner(
  db: State,
  contest_id: Str,
  ranking: [RankedName],
  verdict: Verdict,
) -> Bool {
  opaque

  :won(name, _) = verdict else return true
  listed = ranking.map(row => row.name)
  not facts.is_ruled_out(db, contest_id, listed, name) and any winner in ranking {
    winner.name == name and winner.score >= 1 and every other in ranking {
      other.score <= winner.score or facts.is_ruled_out(db, contest_id, listed, other.name)
    }
  }
}

// So the winner doesn't match any name that was ruled out.
pub proof fn no_ruled_out_spelling_wins(
  db: State,
  contest_id: Str,
  ranking: [RankedName],
  verdict: Verdict,
) {
  require facts.are_the_names(db, contest_id, ranking.map(row => row.name))
  require has_fit_winner(db, contest_id, ranking, verdict)

  claim every (key, row) in db.rulings.entries() {
    if key.0 == contest_id and facts.inside(row) is some(ruling) and verdict is :won(name, _) {
      facts.key_of(name) != facts.key_of(ruling.name)
    }
  }
}

// No ruling, final or pick changes any name's figures or rank. Nothing calls this.
pub fn figures_are_untouched(db: State, seat: Seat, other: State) -> ProofOnly<Bool> {
  claim if succeeds { result }

  changed = State {
    ..copy db,
    rulings: copy other.rulings,
    finals: copy other.finals,
    picks: copy other.picks,
  }

  (before, after) = (results.of(db, seat), results.of(changed, seat))
  proof_only(identical(before, after))
}
