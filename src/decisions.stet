// What a member is shown of how a closed contest is being settled.
import ./access { Seat }
import ./account
import ./entries { Entry }
import ./results { RankedName }
import ./state { Final, State }
import ./steps { Choice }
import ./turns { FinalTurn }
import ./verdicts { Basis, Placing, RuledOut, Verdict }

// This has no totals. Its choices are in alphabetical order, and not the lot's.
pub data RunningFinal {
  id: Text,
  due: Moment,
  choices: List<Choice>,
  turn: FinalTurn,
  own_pick: Text?,
  picked: List<Text>,   // the members who have
  awaited: List<Text>,  // and those who still can
}

pub data EndedFinal { key id: Text, placings: List<Placing>, basis: Basis, own_pick: Text? }

pub data Decision {
  verdict: Verdict,
  rulings: List<RuledOut>,
  running: RunningFinal?,
  ended: List<EndedFinal>,  // the oldest first
}

pub fn of(db: State, seat: Seat, list: [Entry], ranking: [RankedName]) -> Decision {
  rulings = access.rulings(db, seat)
  past = db.finals.all().under(seat.contest_id).to_list().filter(row => row.1.has_ended)
  ended = past.map(((key, final)) => ended_final(db, seat, ranking, key.1, final))
  running = access.running_final(db, seat)
    .map(((key, final)) => { running_final(db, seat, list, key.1, final) })

  verdict = verdicts.decide(ranking, rulings, ended.map(it => it.placings))
  Decision { verdict, rulings, running, ended }
}

fn running_final(db: State, seat: Seat, list: [Entry], id: Str, final: Final) -> RunningFinal {
  names = access.finalists(db, seat, final)
  choices = list
    .filter(it => names.has(it.name))
    .map(it => Choice { name: it.name, is_mine: it.author_ids.has(seat.user_id) })

  has_picked = final.member_ids.map(member => (member, db.picks.has((seat.contest_id, id, member))))
  picked = has_picked.filter(it => it.1)
  awaited = has_picked.filter(it => not it.1 and not final.choiceless_ids.has(it.0))
  RunningFinal {
    id,
    due: final.due,
    choices,
    turn: turns.final_turn_of(db, (seat.contest_id, id), final, seat.user_id),
    own_pick: access.own_pick(db, seat, id),
    picked: picked.map(it => account.name_of(db, it.0)),
    awaited: awaited.map(it => account.name_of(db, it.0)),
  }
}

fn ended_final(db: State, seat: Seat, ranking: [RankedName], id: Str, final: Final) -> EndedFinal {
  picks = access.counted_picks(db, seat, id)
  placings = verdicts.placings(ranking, access.finalists(db, seat, final), picks)
  EndedFinal {
    id,
    placings,
    basis: verdicts.basis_of(placings),
    own_pick: access.own_pick(db, seat, id),
  }
}
