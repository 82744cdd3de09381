// The line that says which name won, for a contest's card and its emails.
import ./access { Seat }
import ./decisions
import ./results
import ./state { State }
import ./verdicts { Verdict }

pub data Headline { line: Text, has_winner: Bool }

// This is none until the close is saved, and for a voter who owes their recall.
pub fn of(db: State, seat: Seat) -> Headline? {
  verdict = verdict_for(db, seat) catch _ { return none }
  Headline { line: line_for(verdict), has_winner: verdict is :won(_, _) }
}

fn verdict_for(db: State, seat: Seat) -> Verdict {
  ranking = access.standings(db, seat).map(standing => results.row_for(db, standing))
  decisions.of(db, seat, ranking).verdict
}

fn line_for(verdict: Verdict) -> Text {
  match verdict {
    :no_winner => "No winner"
    :won(name, _) => "The name that stuck: {name}"
    :tied(names) if names.size <= 3 => "Tied: {names.join(", ")}"
    :tied(names) => "Tied: {names[..3].join(", ")} and {names.size - 3} more"
  }
}
