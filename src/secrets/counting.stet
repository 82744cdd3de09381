// A closed contest's figures, which counts.stet keeps sealed until a member may see them.
part of secrets

// The ranking that was kept, or else a fresh one.
pub fn standings(db: State, seat: Seat) -> List<Standing> {
  claim succeeds == facts.may_see_results(db, seat)
  claim if succeeds and counts.are_current(db) { is_count_of(db, seat.contest_id, result) }

  access.check_has_results(db, seat)
  unseal(db.counts.get(seat.contest_id) else sealed_count(db, seat.contest_id))
}

// Its owner is the contest, so no member can be mistaken for that.
pub fn sealed_count(db: State, contest_id: Str) -> Private<List<Standing>> {
  claim facts.inside(result) is some(it) and is_count_of(db, contest_id, it)

  fresh = count(db, contest_id)
  prove was_counted_in(db, db, contest_id, fresh)
  Private(contest_id, fresh)
}

fn count(db: State, contest_id: Str) -> List<Standing> {
  scoring.standings(entries.merge(suggestions(db.ideas, contest_id)), ballots_in(db, contest_id))
}

// Whether it was counted from the names and votes that the contest has now.
pub spec fn is_count_of(db: State, contest_id: Str, kept: [Standing]) -> Bool {
  opaque

  any earlier: State { was_counted_in(earlier, db, contest_id, kept) }
}

spec fn was_counted_in(earlier: State, db: State, contest_id: Str, kept: [Standing]) -> Bool {
  facts.have_same_votes(earlier, db, contest_id)
    and count(earlier, contest_id) returns _
    and count(earlier, contest_id) == kept
}
