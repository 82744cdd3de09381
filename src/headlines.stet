// The line that says which name won, for a contest's card and its emails.
import server/backend { Now, User }
import ../share/one_line
import ./access { Seat }
import ./counts
import ./decisions
import ./facts
import ./overview
import ./results { RankedName }
import ./secrets
import ./state { State }
import ./verdicts { Verdict }

pub data Headline { line: Text, has_winner: Bool }

// This is none until the close is saved, and for a voter who owes their recall.
pub fn of(db: State, seat: Seat) -> Headline? {
  claim (result is not none) == facts.may_see_results(db, seat)

  verdict = verdict_for(db, seat) catch _ { return none }
  Headline { line: line_for(verdict), has_winner: verdict is :won(_, _) }
}

fn verdict_for(db: State, seat: Seat) -> Verdict {
  claim succeeds == facts.may_see_results(db, seat)

  // This holds even if a count were wrong.
  claim if succeeds {
    every (key, row) in db.rulings.entries() {
      if key.0 == seat.contest_id and facts.inside(row) is some(ruling) {
        not names_in(result).has(ruling.name)
      }
    }
  }

  ranking = ranking_for(db, seat)
  decision = decisions.of(db, seat, ranking)
  prove facts.are_the_rulings(db, seat.contest_id, ranking.map(row => row.name), decision.rulings)
  prove every name in names_in(decision.verdict) {
    verdicts.leading_names(ranking, decision.rulings).has(name)
  }

  prove every name in names_in(decision.verdict) {
    ranking.map(row => row.name).has(name) and every it in decision.rulings { it.name != name }
  }

  decision.verdict
}

fn ranking_for(db: State, seat: Seat) -> List<RankedName> {
  results.rows_for(db, secrets.standings(db, seat))
}

fn line_for(verdict: Verdict) -> Text {
  match verdict {
    :no_winner => "No winner"
    :won(name, _) => "The name that stuck: {one_line.of(name)}"
    :tied(names) if names.size <= 3 => "Tied: {one_line.side_by_side(names).join(", ")}"
    :tied(names) => "Tied: {one_line.side_by_side(names[..3]).join(", ")} and {names.size - 3} more"
  }
}

// ## What a headline has to be

spec fn names_in(verdict: Verdict) -> [Text] {
  match verdict {
    :no_winner => []
    :won(name, _) => [name]
    :tied(names) => names
  }
}

// A member has a headline just if they have the results, and it gives their verdict.
pub proof fn agrees_with_results(db: State, user: User, now: Now, id: Text) {
  require counts.are_current(db)

  claim if access.seat(db, user.id, id) returns seat
      and of(db, seat) returns headline
      and overview.show(user, now, db, id) returns shown {
    if shown.step is :results(_, decision) {
      headline?.line == line_for(decision.verdict)
        and headline?.has_winner == (decision.verdict is :won(_, _))
    } else {
      headline is none
    }
  }
}
