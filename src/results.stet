// What a contest's members see once it has closed.
import ./access { Seat }
import ./account
import ./ballots { Recap }
import ./scoring
import ./state { State }

pub data RankedName {
  rank: Int,
  key name: Text,
  authors: List<Text>,
  liked: Int,
  recalled: Int,
  score: Int,
}

pub data Results {
  ranking: List<RankedName>,
  voter_count: Int,       // those who ticked and recalled before the close
  unfinished_count: Int,  // those who only ticked
  recap: Recap?,          // none for a member who didn't vote
}

pub fn of(db: State, seat: Seat, now: Moment) -> Results {
  (list, cast) = (access.list(db, seat), access.counted_ballots(db, seat, now))
  Results {
    ranking: scoring.standings(list, cast).map(standing => RankedName {
      rank: standing.rank,
      name: standing.entry.name,
      authors: standing.entry.author_ids.map(id => account.name_of(db, id)),
      liked: standing.tally.liked,
      recalled: standing.tally.recalled,
      score: standing.tally.score,
    }),
    voter_count: cast.size,
    unfinished_count: db.ticks.count_under(seat.contest_id) - cast.size,
    recap: access.own_ballot(db, seat).map(ballot => ballot.recap(list)),
  }
}
