// What a voter is told of their own vote, once their recall is saved.
import ./access { Seat }
import ./ballots { Ballot, Recap, RecapName }
import ./entries { Entry }
import ./facts
import ./secrets
import ./state { MemberKey, State }

pub fn own(db: State, seat: Seat, list: [Entry]) -> Recap? {
  proved require facts.are_the_names(db, seat.contest_id, list.map(it => it.name))
  proved require every entry in list { facts.is_saved_entry(db, seat.contest_id, entry) }
  claim is_own(db, seat.key(), result)

  ballot = try secrets.own_ballot(db, seat)
  recap = ballot.recap(list)
  proof recap_is_right(db, seat.key(), ballot, list, recap)
  recap
}

pub spec fn is_own(db: State, member: MemberKey, shown: Recap?) -> Bool {
  recap = shown else return not (db.ticks.has(member) and db.recalls.has(member))
  is_right(db, member, recap)
}

// Whether it has each of the contest's names, and says just what this voter ticked and typed.
pub spec fn is_right(db: State, voter: MemberKey, recap: Recap) -> Bool {
  opaque

  names = recap.names.map(it => it.name)
  has_misses = facts.typed(db, voter) is some(typed) and every name: Text {
    recap.misses.has(name)
      == (typed.names.has(name)
        and every it in recap.names { facts.key_of(name) != facts.key_of(it.name) })
  }

  facts.are_the_names(db, voter.0, names)
    and has_misses
    and every it in recap.names { has_right_outcome(db, voter, it) }
}

spec fn has_right_outcome(db: State, voter: MemberKey, shown: RecapName) -> Bool {
  letters = facts.key_of(shown.name) else return false
  if facts.is_author(db, voter.0, voter.1, letters) { return shown.outcome is :own }
  shown.outcome is not :own
    and (shown.outcome is :stuck | :only_liked) == facts.liked(db, voter, letters)
    and (shown.outcome is :stuck | :only_recalled) == facts.recalled(db, voter, letters)
}

proof fn recap_is_right(db: State, voter: MemberKey, ballot: Ballot, list: [Entry], recap: Recap) {
  require facts.is_saved_ballot(db, voter, ballot) and ballots.is_recap_of(recap, ballot, list)
  require facts.are_the_names(db, voter.0, list.map(it => it.name))
  require every entry in list { facts.is_saved_entry(db, voter.0, entry) }

  claim is_right(db, voter, recap)

  prove every it in recap.names { has_right_outcome(db, voter, it) }
  prove every i, entry in list { facts.key_of(recap.names[i].name) == entry.letters }
}
