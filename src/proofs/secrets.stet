// A contest's count depends only on its own names, and on the votes that were finished in time.
part of secrets

proof fn idea_rows_are_same(a: State, b: State, contest_id: Str) {
  require facts.have_same_votes(a, b, contest_id)

  claim if idea_rows(a.ideas, contest_id) returns xs and idea_rows(b.ideas, contest_id) returns ys {
    identical(xs, ys)
  }

  if idea_rows(a.ideas, contest_id) returns xs and idea_rows(b.ideas, contest_id) returns ys {
    prove xs.strictly_sorted((p, q) => p.0 < q.0)
    prove ys.strictly_sorted((p, q) => p.0 < q.0)
    prove every it in xs {
      it.0.0 == contest_id and identical(b.ideas.row(it.0), some(it.1))
    }

    prove every it in ys {
      it.0.0 == contest_id and identical(a.ideas.row(it.0), some(it.1))
    }

    prove every it in ys { xs.has(it) }
    same_members_sorted(xs, ys, (p, q) => p.0 < q.0)
  }
}

proof fn suggestions_are_same(a: State, b: State, contest_id: Str) {
  require facts.have_same_votes(a, b, contest_id)

  claim if suggestions(a.ideas, contest_id) returns x
      and suggestions(b.ideas, contest_id) returns y {
    identical(x, y)
  }

  idea_rows_are_same(a, b, contest_id)
}

proof fn voters_are_same(a: State, b: State, contest_id: Str) {
  require facts.have_same_votes(a, b, contest_id)

  claim facts.counted_voters(a, contest_id) == facts.counted_voters(b, contest_id)

  (xs, ys) = (facts.counted_voters(a, contest_id), facts.counted_voters(b, contest_id))
  prove a.recalls.entries().map(row => row.0).strictly_sorted((p, q) => p < q)
  prove b.recalls.entries().map(row => row.0).strictly_sorted((p, q) => p < q)
  prove xs.strictly_sorted((p, q) => p < q)
  prove ys.strictly_sorted((p, q) => p < q)

  same_members_sorted(xs, ys, (p, q) => p < q)
}

proof fn ballots_are_same(a: State, b: State, contest_id: Str) {
  require facts.have_same_votes(a, b, contest_id)

  claim if ballots_in(a, contest_id) returns x and ballots_in(b, contest_id) returns y {
    identical(x, y)
  }

  voters_are_same(a, b, contest_id)
}

// The results page would rank its list and ballots in the same way.
pub proof fn count_is_of_list(db: State, seat: Seat, kept: [Standing]) {
  require is_count_of(db, seat.contest_id, kept)

  claim if list(db, seat) returns names
      and counted_ballots(db, seat) returns cast
      and scoring.standings(names, cast) returns fresh {
    fresh == kept
  }

  prove every earlier: State {
    if was_counted_in(earlier, db, seat.contest_id, kept)
        and list(db, seat) returns names
        and counted_ballots(db, seat) returns cast
        and scoring.standings(names, cast) returns fresh {
      fresh == kept
    }
  } by {
    suggestions_are_same(earlier, db, seat.contest_id)
    ballots_are_same(earlier, db, seat.contest_id)
  }
}

pub proof fn count_stays_right(a: State, b: State, contest_id: Str, kept: [Standing]) {
  require facts.have_same_votes(a, b, contest_id) and is_count_of(a, contest_id, kept)

  claim is_count_of(b, contest_id, kept)
}
