// From the scoring's claims, which are about a list and ballots, to the saved rows.
part of results

spec fn is_row_for(db: State, row: RankedName, standing: Standing) -> Bool {
  Standing { entry, tally, rank } = standing
  row.rank == rank
    and row.name == entry.name
    and row.authors == entry.author_ids.map(id => db.names.row(id) else "")
    and row.liked == tally.liked
    and row.recalled == tally.recalled
    and row.score == tally.score
    and row.out_of == tally.out_of
}

proof fn names_are_kept(
  db: State,
  contest_id: Str,
  list: [Entry],
  standings: [Standing],
  ranking: [RankedName],
) {
  require facts.are_the_names(db, contest_id, list.map(it => it.name))
  require is_permutation(standings.map(it => it.entry), list)
  require ranking.size == standings.size
    and every i, row in ranking { is_row_for(db, row, standings[i]) }

  claim facts.are_the_names(db, contest_id, ranking.map(it => it.name))

  facts.order_is_ignored(db, contest_id, list, standings.map(it => it.entry))
}

proof fn figures_count_saved_votes(
  db: State,
  contest_id: Str,
  cast: [Ballot],
  standing: Standing,
  row: RankedName,
) {
  require facts.are_counted_ballots(db, contest_id, cast)
  require facts.is_saved_entry(db, contest_id, standing.entry)
  require scoring.is_tally_of(standing.tally, standing.entry, cast)
  require is_row_for(db, row, standing)

  claim has_right_figures(db, contest_id, row)

  ballots_give_total(db, contest_id, cast, standing.entry, :liked)
  ballots_give_total(db, contest_id, cast, standing.entry, :recalled)
  ballots_give_total(db, contest_id, cast, standing.entry, :both)
  ballots_give_total(db, contest_id, cast, standing.entry, :voted)
}

proof fn ballots_give_total(db: State, contest_id: Str, cast: [Ballot], entry: Entry, deed: Deed) {
  require facts.are_counted_ballots(db, contest_id, cast)
  require facts.is_saved_entry(db, contest_id, entry)

  claim cast.count(it => has_done(it, entry, deed)) == total(db, contest_id, entry.letters, deed)

  counts_agree(cast, it => has_done(it, entry, deed), facts.counted_voters(db, contest_id), it => {
    not facts.is_author(db, contest_id, it.1, entry.letters)
      and is_done(deed, facts.liked(db, it, entry.letters), facts.recalled(db, it, entry.letters))
  })
}

spec fn has_done(ballot: Ballot, entry: Entry, deed: Deed) -> Bool {
  not entry.author_ids.has(ballot.voter_id)
    and is_done(deed, ballot.liked.has(entry.letters), ballot.recalled.has(entry.letters))
}

proof fn counts_agree(
  cast: [Ballot],
  f: fn(Ballot) -> Bool,
  voters: [(Text, Text)],
  g: fn((Text, Text)) -> Bool,
) {
  require cast.size == voters.size and every i in 0..cast.size { f(cast[i]) == g(voters[i]) }

  claim cast.count(f) == voters.count(g)

  if cast.size > 0 { counts_agree(cast[1..], f, voters[1..], g) }
}

proof fn authors_are_saved_authors(
  db: State,
  contest_id: Str,
  standing: Standing,
  row: RankedName,
) {
  require facts.is_saved_entry(db, contest_id, standing.entry)
  require is_row_for(db, row, standing)

  claim has_right_authors(db, contest_id, row)
}

proof fn ranks_are_kept(db: State, standings: [Standing], ranking: [RankedName]) {
  require every it in standings {
    it.rank == 1 + standings.count(other => other.tally.score > it.tally.score)
  }

  require every i in 1..standings.size { standings[i - 1].tally.score >= standings[i].tally.score }
  require ranking.size == standings.size
    and every i, row in ranking { is_row_for(db, row, standings[i]) }

  claim is_ranked(ranking)
}
