// Which name wins, given the ranking and what has been ruled out.
import ./results { RankedName }

pub data RuledOut { name: Text, reason: Text }

pub type Verdict = no_winner | won(name: Text) | tied(List<Text>)

// The highest-scoring names that aren't ruled out, if they score at least 1.
pub fn leaders(ranking: [RankedName], rulings: [RuledOut]) -> List<Text> {
  running = ranking.filter(row => row.score >= 1 and not rulings.any(it => it.name == row.name))
  best = running.map(row => row.score).max() else return []
  running.filter(row => row.score == best).map(row => row.name)
}

pub fn decide(ranking: [RankedName], rulings: [RuledOut]) -> Verdict {
  leading = leaders(ranking, rulings)
  match leading {
    [] => :no_winner
    [name] => :won(name)
    else => :tied(leading)
  }
}
