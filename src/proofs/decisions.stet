// What follows from a decision's being right.
part of decisions

spec fn shows_past_final(shown: EndedFinal, ranking: [RankedName], past: PastFinal) -> Bool {
  shown.id == past.id
    and shown.own_pick == past.own_pick
    and verdicts.are_placings(shown.placings, ranking, past.drawn, past.picks)
    and verdicts.is_basis(shown.basis, shown.placings)
}

proof fn winner_is_fit(
  db: State,
  contest_id: Str,
  ranking: [RankedName],
  rulings: [RuledOut],
  finals: [List<Placing>],
  verdict: Verdict,
) {
  require facts.are_the_rulings(db, contest_id, ranking.map(row => row.name), rulings)
  require verdicts.is_verdict(verdict, ranking, rulings, finals)

  claim has_fit_winner(db, contest_id, ranking, verdict)

  if verdict is :won(name, _) { prove verdicts.leading_names(ranking, rulings).has(name) }
}

pub proof fn tied_names_are_new(
  db: State,
  member: MemberKey,
  ranking: [RankedName],
  shown: Decision,
  key: FinalKey,
  name: Text,
) {
  require is_right(db, member, ranking, shown)
    and shown.verdict is :tied(leaders)
    and leaders.has(name)
  require key.0 == member.0 and db.finals.row(key)?.has_ended == true

  claim db.finals.row(key) is some(saved) and not facts.is_finalist(saved, name)

  final = db.finals.row(key) else return
  past = shown.ended.first_where(it => it.id == key.1) else return
  prove is_right_in_the_end(db, member, ranking, final, past)
  prove verdicts.leading_names(ranking, shown.rulings).has(name)
  prove not past.placings.map(it => it.name).has(name)
}
