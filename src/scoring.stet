// Counting the ballots, and ranking the names.
import ./ballots { Ballot }
import ./entries { Entry }

// How many voters liked a name, recalled it, and did both. The last of those is its score. They're
// `out_of` the voters who aren't its authors.
pub data Tally { liked: Int, recalled: Int, score: Int, out_of: Int }

pub fn tally(entry: Entry, cast: [Ballot]) -> Tally {
  claim is_tally_of(result, entry, cast)

  outcomes = cast.map(ballot => ballot.outcome(entry))
  Tally {
    liked: outcomes.count(it => it is :stuck | :only_liked),
    recalled: outcomes.count(it => it is :stuck | :only_recalled),
    score: outcomes.count(it => it is :stuck),
    out_of: outcomes.count(it => it is not :own),
  }
}

pub spec fn is_tally_of(figures: Tally, entry: Entry, cast: [Ballot]) -> Bool {
  figures.liked == cast.count(it => may_score(it, entry) and it.liked.has(entry.letters))
    and figures.recalled
      == cast.count(it => may_score(it, entry) and it.recalled.has(entry.letters))
    and figures.score == cast.count(
      it => may_score(it, entry) and it.liked.has(entry.letters) and it.recalled.has(entry.letters)
    )
    and figures.out_of == cast.count(it => may_score(it, entry))
}

spec fn may_score(ballot: Ballot, entry: Entry) -> Bool {
  not entry.author_ids.has(ballot.voter_id)
}

// Whatever an author ticks or types, their own name's figures stay as they were.
pub fn authors_change_nothing(entry: Entry, take cast: List<Ballot>, take theirs: Ballot) -> Bool {
  claim result

  if not entry.author_ids.has(theirs.voter_id) { return true }
  without = tally(entry, cast)
  cast.push(theirs)
  tally(entry, cast) == without
}

pub data Standing { entry: Entry, tally: Tally, rank: Int }

// The best comes first. Names with the same score share a rank, and are in alphabetical order.
pub fn standings(list: [Entry], cast: [Ballot]) -> List<Standing> {
  claim is_permutation(result.map(it => it.entry), list)
  claim every it in result { is_tally_of(it.tally, it.entry, cast) }
  claim every it in result {
    it.rank == 1 + result.count(other => other.tally.score > it.tally.score)
  }

  claim every i in 1..result.size { result[i - 1].tally.score >= result[i].tally.score }

  scores = list.map(entry => tally(entry, cast).score)
  var ranked = list.map(entry => {
    counted = tally(entry, cast)
    Standing { entry, tally: counted, rank: 1 + scores.count(score => score > counted.score) }
  })

  prove every it in ranked {
    it.rank == 1 + ranked.count(other => other.tally.score > it.tally.score)
  }

  ranked.sort_by(it => (-it.tally.score, it.entry.letters[..]))
  ranked
}
