// What the saved rows say, in the brief's words. Claims are stated in these terms, and no code runs
// them. Apart from `matching.key`, they use none of the code that they check, so keep it that way.
import server/private_rows { Private }
import ./access { Seat }
import ./ballots { Ballot }
import ./entries { Entry }
import ./matching
import ./state { Answer, Final, FinalKey, IdeaKey, MemberKey, Recall, State }
import ./verdicts { RuledOut }

pub spec fn inside<T: Copy + Owned>(row: Private<T>) -> T? {
  row.read(private_rows.read_as(row.owner))
}

// A proof has to allow for `matching.key` running out of memory (`stet doc PROVE-MORE.grows`).
pub spec fn key_of(name: Str) -> Text? {
  if matching.key(name) returns _ { matching.key(name) } else { none }
}

// ## Owing a recall

// A voter owes their recall from when their ticks are saved until their recall is. Meanwhile every
// name in that contest is hidden from them.
pub spec fn owes_recall(db: State, member: MemberKey) -> Bool {
  db.ticks.has(member) and not db.recalls.has(member)
}

// The results include the rulings, the finals and the line that says which name won.
pub spec fn may_see_results(db: State, seat: Seat) -> Bool {
  seat.contest.schedule is :closed(_) and not owes_recall(db, (seat.contest_id, seat.user_id))
}

// ## Names

pub spec fn is_author(db: State, contest_id: Str, user_id: Str, letters: Str) -> Bool {
  opaque

  any (key, row) in db.ideas.entries() {
    key.0 == contest_id
      and key.1 == user_id
      and inside(row) is some(idea)
      and key_of(idea.name) == letters
  }
}

spec fn was_suggested(db: State, contest_id: Str, name: Str) -> Bool {
  any (key, row) in db.ideas.entries() { key.0 == contest_id and inside(row)?.name == name }
}

// Whether these are just the names that were suggested in this contest, and no two of them match.
pub spec fn are_the_names(db: State, contest_id: Str, names: [Text]) -> Bool {
  opaque

  is_complete = every (key, row) in db.ideas.entries() {
    if key.0 == contest_id and inside(row) is some(idea) {
      any name in names { key_of(name) == key_of(idea.name) }
    }
  }

  has_no_others = every name in names { was_suggested(db, contest_id, name) }
  is_complete and has_no_others and names.all_distinct(name => key_of(name))
}

pub proof fn order_is_ignored(db: State, contest_id: Str, list: [Entry], reordered: [Entry]) {
  require are_the_names(db, contest_id, list.map(it => it.name)) and is_permutation(reordered, list)

  claim are_the_names(db, contest_id, reordered.map(it => it.name))

  permutation_map(reordered, list, it => it.name)
  permutation_distinct(reordered.map(it => it.name), list.map(it => it.name), name => key_of(name))
}

pub spec fn is_saved_entry(db: State, contest_id: Str, entry: Entry) -> Bool {
  key_of(entry.name) == entry.letters and every id: Text {
    entry.author_ids.has(id) == is_author(db, contest_id, id, entry.letters)
  }
}

// ## Votes

pub spec fn ticked(db: State, voter: MemberKey) -> Answer? {
  inside((try db.ticks.row(voter)).liked)
}

pub spec fn typed(db: State, voter: MemberKey) -> Answer? {
  inside((try db.recalls.row(voter)).typed)
}

pub spec fn liked(db: State, voter: MemberKey, letters: Str) -> Bool {
  opaque

  ticked(db, voter) is some(it) and any name in it.names { key_of(name) == letters }
}

pub spec fn recalled(db: State, voter: MemberKey, letters: Str) -> Bool {
  opaque

  typed(db, voter) is some(it) and any name in it.names { key_of(name) == letters }
}

pub spec fn is_saved_ballot(db: State, voter: MemberKey, ballot: Ballot) -> Bool {
  has_ticks = every letters: Text { ballot.liked.has(letters) == liked(db, voter, letters) }
  has_recall = every letters: Text { ballot.recalled.has(letters) == recalled(db, voter, letters) }
  ballot.voter_id == voter.1
    and has_ticks
    and has_recall
    and typed(db, voter)?.names == ballot.typed
}

// Those who ticked in this contest, and then recalled before its close.
pub spec fn counted_voters(db: State, contest_id: Str) -> List<MemberKey> {
  opaque

  db.recalls.entries().map(row => row.0).filter(voter => {
    voter.0 == contest_id and db.ticks.has(voter) and db.recalls.row(voter)?.is_in_time == true
  })
}

pub spec fn are_counted_ballots(db: State, contest_id: Str, cast: [Ballot]) -> Bool {
  voters = counted_voters(db, contest_id)
  cast.size == voters.size and every i, ballot in cast { is_saved_ballot(db, voters[i], ballot) }
}

// Whether two states agree on this contest's names and ticks, and on the recalls that count.
pub spec fn have_same_votes(a: State, b: State, contest_id: Str) -> Bool {
  has_same_ideas = every key: IdeaKey {
    if key.0 == contest_id { identical(a.ideas.row(key), b.ideas.row(key)) }
  }

  has_same_ideas and every voter: MemberKey {
    if voter.0 == contest_id {
      identical(a.ticks.row(voter), b.ticks.row(voter))
        and identical(timely_recall(a, voter), timely_recall(b, voter))
    }
  }
}

spec fn timely_recall(db: State, voter: MemberKey) -> Recall? {
  if db.recalls.row(voter)?.is_in_time == true { db.recalls.row(voter) } else { none }
}

// ## Rulings and finals

// A ruling, a final or a pick may have been saved in a spelling that has since left the list. This
// is the name that it stands for among those that are `listed` now.
pub spec fn listed_as(listed: [Text], saved: Str) -> Text {
  opaque

  claim key_of(result) == key_of(saved)
  claim if listed.has(saved) { result == saved }
  claim if any name in listed { key_of(name) == key_of(saved) } { listed.has(result) }

  if listed.has(saved) { return saved }
  listed.first_where(name => key_of(name) == key_of(saved)) else saved
}

pub spec fn is_ruled_out(db: State, contest_id: Str, listed: [Text], name: Str) -> Bool {
  opaque

  any (key, row) in db.rulings.entries() {
    key.0 == contest_id and inside(row) is some(ruling) and listed_as(listed, ruling.name) == name
  }
}

// Whether these are just the names that are ruled out, each with the reason that was given.
pub spec fn are_the_rulings(db: State, contest_id: Str, listed: [Text], shown: [RuledOut]) -> Bool {
  opaque

  is_complete = every (key, row) in db.rulings.entries() {
    if key.0 == contest_id and inside(row) is some(ruling) {
      any it in shown { it.name == listed_as(listed, ruling.name) }
    }
  }

  is_complete and every it in shown {
    any (key, row) in db.rulings.entries() {
      key.0 == contest_id
        and inside(row) is some(ruling)
        and listed_as(listed, ruling.name) == it.name
        and ruling.reason == it.reason
    }
  }
}

// They're in the order that the lot drew them.
pub spec fn finalists_in(final: Final, listed: [Text]) -> List<Text>? {
  (try inside(final.finalists)).names.map(name => listed_as(listed, name))
}

// Whether the final was saved with just this spelling.
pub spec fn is_finalist(final: Final, name: Str) -> Bool {
  inside(final.finalists) is some(it) and it.names.has(name)
}

pub spec fn matches_a_finalist(final: Final, name: Str) -> Bool {
  inside(final.finalists) is some(it) and any saved in it.names { key_of(saved) == key_of(name) }
}

pub spec fn pick_of(db: State, final: FinalKey, user_id: Str) -> Text? {
  inside(try db.picks.row((final.0, final.1, user_id)))?.name
}

// What each of a final's members picked, which is none if they didn't.
pub spec fn picks_in(db: State, key: FinalKey, final: Final, listed: [Text]) -> List<Text?> {
  opaque

  final.member_ids.map(id => pick_of(db, key, id).map(name => listed_as(listed, name)))
}

pub spec fn has_running_final(db: State, contest_id: Str) -> Bool {
  any (key, final) in db.finals.entries() { key.0 == contest_id and not final.has_ended }
}
