// What follows from a decision's being right.
part of decisions

proof fn winner_is_fit(
  db: State,
  contest_id: Str,
  ranking: [RankedName],
  rulings: [RuledOut],
  finals: [List<Placing>],
  verdict: Verdict,
) {
  require are_the_rulings(db, contest_id, rulings)
  require verdicts.is_verdict(verdict, ranking, rulings, finals)

  claim has_fit_winner(db, contest_id, ranking, verdict)

  if verdict is :won(name, _) {
    prove verdicts.leading_names(ranking, rulings).has(name)
    prove any row in ranking {
      row.name == name and verdicts.is_leader(row, ranking, rulings)
    }
  }
}

pub proof fn tied_names_are_new(
  db: State,
  member: MemberKey,
  ranking: [RankedName],
  shown: Decision,
  key: FinalKey,
  name: Text,
) {
  require is_right(db, member, ranking, shown)
    and shown.verdict is :tied(leaders)
    and leaders.has(name)
  require key.0 == member.0 and db.finals.row(key)?.has_ended == true

  claim db.finals.row(key) is some(saved) and not facts.is_finalist(saved, name)

  final = db.finals.row(key) else return
  prove db.finals.entries().has((key, final))
  prove any it in shown.ended { it.id == key.1 }
  past = shown.ended.first_where(it => it.id == key.1) else return
  prove is_right_in_the_end(db, member, ranking, final, past)
  prove shown.ended.map(it => it.placings).has(past.placings)
  prove verdicts.leading_names(ranking, shown.rulings).has(name)
  prove every it in past.placings { it.name != name }
  prove not past.placings.map(it => it.name).has(name)
  prove any row in ranking { row.name == name }
}
