// A member's own ideas, and the list that people vote on.
part of secrets

pub data OwnIdea { key id: Text, name: Text }

pub fn own_ideas(db: State, seat: Seat) -> List<OwnIdea> {
  claim succeeds == (seat.contest.schedule is :gathering)
  claim if succeeds {
    every it in result {
      db.ideas.row((seat.contest_id, seat.user_id, it.id)) is some(row)
        and facts.inside(row)?.name == it.name
    }
  }

  access.check_gathering(seat)
  rows = db.ideas.all().under((seat.contest_id, seat.user_id)).to_list()
  rows.map(((key, idea)) => OwnIdea { id: key.2, name: unseal(idea).name })
}

pub fn list(db: State, seat: Seat) -> List<Entry> {
  claim fails == (facts.owes_recall(db, seat.key()) or seat.contest.schedule is :gathering)
  claim if succeeds { result.all_distinct(entry => entry.name) }
  claim if succeeds {
    facts.are_the_names(db, seat.contest_id, result.map(it => it.name))
  }

  claim if succeeds {
    every entry in result { facts.is_saved_entry(db, seat.contest_id, entry) }
  }

  access.check_may_see_list(db, seat)
  suggested = suggestions(db.ideas, seat.contest_id)
  merged = entries.merge(suggested)

  // What `merge` claims of the suggestions carries over to the rows that they came from.
  prove every entry in merged { facts.key_of(entry.name) == entry.letters }
  prove merged.map(it => it.name).all_distinct(name => facts.key_of(name))
  prove every entry in merged {
    every id in entry.author_ids { facts.is_author(db, seat.contest_id, id, entry.letters) }
  }

  merged
}

// Ideas' ids sort by time, so the oldest comes first.
fn suggestions(ideas: store.Table<IdeaKey, Private<Idea>>, contest_id: Str) -> List<Suggestion> {
  claim every (key, row) in ideas.entries() {
    if key.0 == contest_id {
      any it in result { it.author_id == key.1 and facts.inside(row)?.name == it.name }
    }
  }

  claim every it in result {
    any (key, row) in ideas.entries() {
      key.0 == contest_id and it.author_id == key.1 and facts.inside(row)?.name == it.name
    }
  }

  claim idea_rows(ideas, contest_id) returns _
    and result == oldest_first(idea_rows(ideas, contest_id))

  oldest_first(idea_rows(ideas, contest_id))
}

fn idea_rows(
  ideas: store.Table<IdeaKey, Private<Idea>>,
  contest_id: Str,
) -> List<(IdeaKey, Private<Idea>)> {
  ideas.all().under(contest_id).to_list()
}

fn oldest_first(rows: [(IdeaKey, Private<Idea>)]) -> List<Suggestion> {
  rows
    .sorted_by(((key, _)) => key.2)
    .map(((key, idea)) => Suggestion { name: unseal(idea).name, author_id: key.1 })
}
