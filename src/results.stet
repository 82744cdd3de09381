// What a contest's members see once it has closed.
part proofs/results

import ./access { Seat }
import ./account
import ./ballots { Ballot, Recap }
import ./entries { Entry }
import ./facts
import ./recaps
import ./scoring { Standing }
import ./secrets
import ./state { State }

pub data RankedName {
  rank: Int,
  key name: Text,
  authors: List<Text>,
  liked: Int,
  recalled: Int,
  score: Int,
  out_of: Int,  // the counted voters who could have scored for it, so not its authors
}

pub data Results {
  ranking: List<RankedName>,
  voter_count: Int,       // those who ticked and recalled before the close
  unfinished_count: Int,  // those who only ticked
  recap: Recap?,          // none for a member who didn't vote
}

pub fn of(db: State, seat: Seat) -> Results {
  claim if succeeds { are_right(db, seat.contest_id, result) }
  claim if succeeds { recaps.is_own(db, seat.key(), result.recap) }
  claim if succeeds { agrees_with_counts(db, seat.contest_id, result.ranking) }

  (list, cast) = (secrets.list(db, seat), secrets.counted_ballots(db, seat))
  standings = scoring.standings(list, cast)
  ranking = rows_for(db, standings)

  // The scoring's claims are about a list and ballots. These steps tie them to the saved rows.
  proof names_are_kept(db, seat.contest_id, list, standings, ranking)
  prove every it in standings { facts.is_saved_entry(db, seat.contest_id, it.entry) }
  prove every i, row in ranking {
    has_right_figures(db, seat.contest_id, row) and has_right_authors(db, seat.contest_id, row)
  } by {
    figures_count_saved_votes(db, seat.contest_id, cast, standings[i], row)
    authors_are_saved_authors(db, seat.contest_id, standings[i], row)
  }

  proof ranks_are_kept(db, standings, ranking)
  prove every kept: List<Standing> {
    if secrets.is_count_of(db, seat.contest_id, kept) { identical(standings, kept) }
  } by {
    secrets.count_is_of_list(db, seat, kept)
  }

  Results {
    ranking,
    voter_count: cast.size,
    unfinished_count: db.ticks.count_under(seat.contest_id) - cast.size,
    recap: recaps.own(db, seat, list),
  }
}

pub fn rows_for(db: State, standings: [Standing]) -> List<RankedName> {
  standings.map(standing => row_for(db, standing))
}

fn row_for(db: State, standing: Standing) -> RankedName {
  claim is_row_for(db, result, standing)

  RankedName {
    rank: standing.rank,
    name: standing.entry.name,
    authors: standing.entry.author_ids.map(id => account.name_of(db, id)),
    liked: standing.tally.liked,
    recalled: standing.tally.recalled,
    score: standing.tally.score,
    out_of: standing.tally.out_of,
  }
}

// ## What the results have to be

pub spec fn are_right(db: State, contest_id: Str, results: Results) -> Bool {
  opaque

  facts.are_the_names(db, contest_id, results.ranking.map(row => row.name))
    and (every row in results.ranking { has_right_figures(db, contest_id, row) })
    and (every row in results.ranking { has_right_authors(db, contest_id, row) })
    and is_ranked(results.ranking)
    and results.voter_count == facts.counted_voters(db, contest_id).size
    and results.voter_count + results.unfinished_count == db.ticks.count_under(contest_id)
}

// Whether a count that was kept would give the same ranking.
pub spec fn agrees_with_counts(db: State, contest_id: Str, ranking: [RankedName]) -> Bool {
  opaque

  every kept: List<Standing> {
    if secrets.is_count_of(db, contest_id, kept) { ranking == rows_for(db, kept) }
  }
}

spec fn has_right_figures(db: State, contest_id: Str, row: RankedName) -> Bool {
  opaque

  letters = facts.key_of(row.name) else return false
  row.liked == total(db, contest_id, letters, :liked)
    and row.recalled == total(db, contest_id, letters, :recalled)
    and row.score == total(db, contest_id, letters, :both)
    and row.out_of == total(db, contest_id, letters, :voted)
}

type Deed = liked | recalled | both | voted

// How many of the counted voters did this for a name that isn't their own.
spec fn total(db: State, contest_id: Str, letters: Str, deed: Deed) -> Int {
  opaque

  facts.counted_voters(db, contest_id).count(voter => {
    not facts.is_author(db, contest_id, voter.1, letters)
      and is_done(deed, facts.liked(db, voter, letters), facts.recalled(db, voter, letters))
  })
}

spec fn is_done(deed: Deed, is_liked: Bool, is_recalled: Bool) -> Bool {
  match deed {
    :liked => is_liked
    :recalled => is_recalled
    :both => is_liked and is_recalled
    :voted => true
  }
}

spec fn has_right_authors(db: State, contest_id: Str, row: RankedName) -> Bool {
  opaque

  letters = facts.key_of(row.name) else return false
  (every id: Text {
    if facts.is_author(db, contest_id, id, letters) { row.authors.has(db.names.row(id) else "") }
  })
    and every author in row.authors {
      any id: Text {
        facts.is_author(db, contest_id, id, letters) and author == (db.names.row(id) else "")
      }
    }
}

spec fn is_ranked(ranking: [RankedName]) -> Bool {
  (every row in ranking {
    row.rank == 1 + ranking.count(other => other.score > row.score)
  }) and every i in 1..ranking.size { ranking[i - 1].score >= ranking[i].score }
}
