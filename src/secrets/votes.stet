// What voters ticked and typed.
part of secrets

// A voter's own ticks are part of the list, so this is none until their recall is saved.
pub fn own_ballot(db: State, seat: Seat) -> Ballot? {
  claim (result is not none) == (db.ticks.has(seat.key()) and db.recalls.has(seat.key()))
  claim if result is some(ballot) { facts.is_saved_ballot(db, seat.key(), ballot) }

  ballot_at(db, seat.key())
}

// The ballots that were finished before the close.
pub fn counted_ballots(db: State, seat: Seat) -> List<Ballot> {
  claim succeeds == facts.may_see_results(db, seat)
  claim if succeeds { facts.are_counted_ballots(db, seat.contest_id, result) }

  access.check_may_see_list(db, seat)
  if seat.contest.schedule is not :closed(_) {
    fail calls.forbidden("The votes are hidden until the close.")
  }

  ballots_in(db, seat.contest_id)
}

fn ballots_in(db: State, contest_id: Str) -> List<Ballot> {
  claim facts.are_counted_ballots(db, contest_id, result)
  claim every i, voter in facts.counted_voters(db, contest_id) { ballot_at(db, voter) == result[i] }

  recallers = db.recalls.all().under(contest_id).keys()
  in_time = recallers.filter(key => db.ticks.has(key) and db.recalls.get(key)?.is_in_time == true)

  // These are the counted voters, since both lists are in key order and have the same members.
  spec voters = facts.counted_voters(db, contest_id)
  prove recallers.strictly_sorted((a, b) => a < b)
  prove db.recalls.entries().map(row => row.0).strictly_sorted((a, b) => a < b)
  prove in_time.strictly_sorted((a, b) => a < b)
  prove voters.strictly_sorted((a, b) => a < b)
  prove every it in recallers { it.0 == contest_id and db.recalls.has(it) }
  prove every it in recallers {
    any row in db.recalls.entries() { row.0 == it }
  }

  prove every it in recallers { db.recalls.entries().map(row => row.0).has(it) }
  prove every it in voters { in_time.has(it) }
  prove every it in in_time { voters.has(it) }
  proof same_members_sorted(in_time, voters, (a, b) => a < b)
  in_time.map(key => ballot_at(db, key) else panic("they've ticked and recalled"))
}

fn ballot_at(db: State, key: MemberKey) -> Ballot? {
  claim (result is not none) == (db.ticks.has(key) and db.recalls.has(key))
  claim if result is some(ballot) { facts.is_saved_ballot(db, key, ballot) }

  (ticks, recall) = (try db.ticks.get(key), try db.recalls.get(key))
  Ballot(key.1, unseal(ticks.liked).names, unseal(recall.typed).names)
}
