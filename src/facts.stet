// What the saved rows say, in the brief's words. Claims are stated in these terms, and no code runs
// them. Apart from `matching.key`, they use none of the code that they check, so keep it that way.
import server/private_rows { Private }
import ./ballots { Ballot }
import ./entries { Entry }
import ./matching
import ./state { Answer, MemberKey, State }

pub spec fn inside<T: Copy + Owned>(row: Private<T>) -> T? {
  row.read(private_rows.read_as(row.owner))
}

// ## Names

pub spec fn is_author(db: State, contest_id: Str, user_id: Str, letters: Str) -> Bool {
  any (key, row) in db.ideas.entries() {
    key.0 == contest_id
      and key.1 == user_id
      and inside(row) is some(idea)
      and matching.key(idea.name) == letters
  }
}

pub spec fn was_suggested(db: State, contest_id: Str, name: Str) -> Bool {
  any (key, row) in db.ideas.entries() { key.0 == contest_id and inside(row)?.name == name }
}

// Whether it has just the names that were suggested in this contest, once each, and their authors.
pub spec fn is_saved_list(db: State, contest_id: Str, list: [Entry]) -> Bool {
  is_complete = every (key, row) in db.ideas.entries() {
    if key.0 == contest_id and inside(row) is some(idea) {
      any entry in list { entry.letters == matching.key(idea.name) }
    }
  }

  has_no_others = every entry in list {
    entry.letters == matching.key(entry.name) and was_suggested(db, contest_id, entry.name)
  }

  has_authors = every entry in list {
    every id: Text {
      entry.author_ids.has(id) == is_author(db, contest_id, id, entry.letters)
    }
  }

  is_complete and has_no_others and has_authors and list.all_distinct(entry => entry.letters)
}

// ## Votes

pub spec fn ticked(db: State, voter: MemberKey) -> Answer? {
  inside((try db.ticks.row(voter)).liked)
}

pub spec fn typed(db: State, voter: MemberKey) -> Answer? {
  inside((try db.recalls.row(voter)).typed)
}

pub spec fn has_match(answer: Answer?, letters: Str) -> Bool {
  answer is some(it) and any name in it.names { matching.key(name) == letters }
}

pub spec fn is_saved_ballot(db: State, voter: MemberKey, ballot: Ballot) -> Bool {
  ballot.voter_id == voter.1 and typed(db, voter)?.names == ballot.typed and every letters: Text {
    ballot.liked.has(letters) == has_match(ticked(db, voter), letters)
      and ballot.recalled.has(letters) == has_match(typed(db, voter), letters)
  }
}

// Whether they ticked, and then recalled before the close.
pub spec fn is_counted(db: State, voter: MemberKey) -> Bool {
  db.ticks.has(voter) and db.recalls.row(voter)?.is_in_time == true
}

pub spec fn counted_voters(db: State, contest_id: Str) -> List<MemberKey> {
  claim every voter: MemberKey {
    result.has(voter) == (voter.0 == contest_id and is_counted(db, voter))
  }

  claim result.all_distinct(voter => voter)

  db.recalls.all().under(contest_id).keys().filter(voter => is_counted(db, voter))
}
