// From the results that an organizer sees to the final that they open.
part of finals

proof fn tie_makes_a_final(
  db: State,
  organizer: MemberKey,
  shown: Results,
  decision: Decision,
  final: Final,
) {
  require is_for_tie(db, organizer, shown, decision, final)
    and not facts.has_running_final(db, organizer.0)

  claim is_among_leaders(db, organizer, final)
  claim has_new_names(db, organizer.0, final)

  prove every (key, earlier) in db.finals.entries() {
    if key.0 == organizer.0 {
      every name: Text {
        not (facts.is_finalist(earlier, name) and facts.is_finalist(final, name))
      }
    }
  } by {
    prove every name: Text {
      if facts.is_finalist(final, name) { not facts.is_finalist(earlier, name) }
    } by {
      decisions.tied_names_are_new(db, organizer, shown.ranking, decision, key, name)
    }
  }
}
