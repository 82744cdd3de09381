// Rulings, finalists and picks.
part of secrets

// A ruling, a final or a pick is saved with the list's spelling at the time. A release that
// corrects the matching can merge that name into an earlier one, which then takes its place. So the
// functions that read them take the names that are `listed` now, and answer in those spellings.
fn spelling_in(listed: [Text], saved: Str) -> Text {
  claim result == facts.listed_as(listed, saved)

  if listed.has(saved) { return saved }  // This is usual, and takes no keys.
  letters = matching.key(saved)
  listed.first_where(name => matching.key(name) == letters) else saved
}

pub fn rulings(db: State, seat: Seat, listed: [Text]) -> List<RuledOut> {
  claim succeeds == facts.may_see_results(db, seat)
  claim if succeeds { facts.are_the_rulings(db, seat.contest_id, listed, result) }

  access.check_has_results(db, seat)
  saved_rulings(db, seat.contest_id)
    .map(it => RuledOut { name: spelling_in(listed, it.name), reason: it.reason })
}

fn saved_rulings(db: State, contest_id: Str) -> List<Ruling> {
  claim every (key, row) in db.rulings.entries() {
    if key.0 == contest_id {
      any it in result { facts.inside(row) == it }
    }
  }

  claim every it in result {
    any (key, row) in db.rulings.entries() { key.0 == contest_id and facts.inside(row) == it }
  }

  db.rulings.all().under(contest_id).values().map(row => unseal(row))
}

// They're in the order that the lot drew them, which isn't shown until the final has ended.
pub fn finalists(db: State, seat: Seat, final: Final, listed: [Text]) -> List<Text> {
  claim succeeds == facts.may_see_results(db, seat)
  claim if succeeds { facts.finalists_in(final, listed) == result }

  access.check_has_results(db, seat)
  finalists_in(final, listed)
}

fn finalists_in(final: Final, listed: [Text]) -> List<Text> {
  claim facts.finalists_in(final, listed) == result

  unseal(final.finalists).names.map(name => spelling_in(listed, name))
}

// This is only shown back to them, so it keeps the spelling that they picked.
pub fn own_pick(db: State, seat: Seat, final_id: Str) -> Text? {
  claim succeeds == facts.may_see_results(db, seat)
  claim if succeeds {
    result == facts.pick_of(db, (seat.contest_id, final_id), seat.user_id)
  }

  access.check_has_results(db, seat)
  pick_at(db, (seat.contest_id, final_id, seat.user_id))
}

// `drawn` is its finalists. `picks` has each member's, which is none if they didn't pick.
pub data PastFinal { id: Text, drawn: List<Text>, picks: List<Text?>, own_pick: Text? }

// The finals that have ended, with the oldest first.
pub fn past_finals(db: State, seat: Seat, listed: [Text]) -> List<PastFinal> {
  claim succeeds == facts.may_see_results(db, seat)
  claim if succeeds {
    every it in result { is_saved_final(db, seat.key(), listed, it) }
  }

  claim if succeeds {
    every (key, final) in db.finals.entries() {
      if key.0 == seat.contest_id and final.has_ended {
        any it in result { it.id == key.1 }
      }
    }
  }

  access.check_has_results(db, seat)
  ended_finals(db, seat.contest_id).map(((key, final)) => PastFinal {
    id: key.1,
    drawn: finalists_in(final, listed),
    picks: picks_in(db, key, final, listed),
    own_pick: pick_at(db, (key.0, key.1, seat.user_id)),
  })
}

fn ended_finals(db: State, contest_id: Str) -> List<(FinalKey, Final)> {
  claim every (key, final) in result {
    key.0 == contest_id and db.finals.row(key) == final and final.has_ended
  }

  claim every (key, final) in db.finals.entries() {
    if key.0 == contest_id and final.has_ended {
      any it in result { it.0 == key }
    }
  }

  db.finals.all().under(contest_id).to_list().filter(row => row.1.has_ended)
}

pub spec fn is_saved_final(db: State, member: MemberKey, listed: [Text], past: PastFinal) -> Bool {
  key = (member.0, past.id)
  db.finals.row(key) is some(final)
    and final.has_ended
    and facts.finalists_in(final, listed) == past.drawn
    and past.picks == facts.picks_in(db, key, final, listed)
    and past.own_pick == facts.pick_of(db, key, member.1)
}

fn picks_in(db: State, key: FinalKey, final: Final, listed: [Text]) -> List<Text?> {
  claim result == facts.picks_in(db, key, final, listed)

  final.member_ids.map(id => pick_at(db, (key.0, key.1, id)).map(name => spelling_in(listed, name)))
}

fn pick_at(db: State, key: PickKey) -> Text? { unseal(try db.picks.get(key)).name }
