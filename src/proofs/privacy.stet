// Each part of the results is the same in two states that differ only in a pick that's still
// secret.
part of privacy

spec fn differ_in_secret_pick(a: State, b: State, user_id: Str, key: PickKey) -> Bool {
  identical(b, State { ..a, picks: b.picks })
    and b.picks.differs_only_at(a.picks, key)
    and a.picks.has(key)
    and b.picks.has(key)
    and key.2 != user_id
    and a.finals.row((key.0, key.1))?.has_ended != true
}

proof fn past_finals_ignore_pick(a: State, b: State, seat: Seat, key: PickKey, listed: [Text]) {
  require differ_in_secret_pick(a, b, seat.user_id, key)

  claim if secrets.past_finals(a, seat, listed) returns x
      and secrets.past_finals(b, seat, listed) returns y {
    identical(x, y)
  }

  prove every (final_key, final) in a.finals.entries() {
    if final.has_ended {
      facts.picks_in(a, final_key, final, listed) == facts.picks_in(b, final_key, final, listed)
    }
  }
}

proof fn running_final_ignores_pick(a: State, b: State, seat: Seat, key: PickKey) {
  require differ_in_secret_pick(a, b, seat.user_id, key)

  claim if decisions.running_final(a, seat) returns x
      and decisions.running_final(b, seat) returns y {
    identical(x, y)
  }
}

proof fn decision_ignores_pick(
  a: State,
  b: State,
  seat: Seat,
  key: PickKey,
  ranking: [RankedName],
) {
  require differ_in_secret_pick(a, b, seat.user_id, key)

  claim if decisions.of(a, seat, ranking) returns x and decisions.of(b, seat, ranking) returns y {
    identical(x, y)
  }

  past_finals_ignore_pick(a, b, seat, key, ranking.map(row => row.name))
  running_final_ignores_pick(a, b, seat, key)
}

proof fn results_ignore_pick(a: State, b: State, seat: Seat, key: PickKey) {
  require differ_in_secret_pick(a, b, seat.user_id, key)

  claim if results.of(a, seat) returns shown
      and decisions.of(a, seat, shown.ranking) returns x
      and decisions.of(b, seat, shown.ranking) returns y {
    identical(x, y)
  }

  if results.of(a, seat) returns counted { decision_ignores_pick(a, b, seat, key, counted.ranking) }
}
