// Which name wins, given the ranking, what has been ruled out, and the finals that have ended.
import ./results { RankedName }

pub data RuledOut { name: Text, reason: Text }

// How one finalist did. `lot` is 0 for the one that was drawn first.
pub data Placing { key name: Text, picks: Int, recalled: Int, lot: Int }

// What put a name ahead. The figures are its own, and then its nearest rival's.
pub type Basis = score | picks(Int, Int) | recall(Int, Int) | lot | last_finalist

pub type Verdict = no_winner | won(name: Text, by: Basis) | tied(List<Text>)

// The highest-scoring names that aren't ruled out, if they score at least 1.
pub fn leaders(ranking: [RankedName], rulings: [RuledOut]) -> List<Text> {
  running = ranking.filter(row => row.score >= 1 and not rulings.any(it => it.name == row.name))
  best = running.map(row => row.score).max() else return []
  running.filter(row => row.score == best).map(row => row.name)
}

// `drawn` is the finalists in the lot's order. The best comes first in the result.
pub fn placings(ranking: [RankedName], drawn: [Text], picks: [Text?]) -> List<Placing> {
  placed = ranking.filter(row => drawn.has(row.name)).map(row => Placing {
    name: row.name,
    picks: picks.count(pick => pick == row.name),
    recalled: row.recalled,
    lot: drawn.find(row.name) else panic("it's a finalist"),
  })

  placed.sorted_by(it => (-it.picks, -it.recalled, it.lot))
}

// Why the first of these comes before the rest.
pub fn basis_of(order: [Placing]) -> Basis {
  [first, second, ..] = order else return :last_finalist
  if first.picks != second.picks { return :picks(first.picks, second.picks) }
  if first.recalled != second.recalled { return :recall(first.recalled, second.recalled) }
  :lot
}

// `finals` has the placings of each one that has ended.
pub fn decide(ranking: [RankedName], rulings: [RuledOut], finals: [List<Placing>]) -> Verdict {
  leading = leaders(ranking, rulings)

  // A final is among all the leaders, so its names go on leading until each is ruled out.
  for order in finals {
    left = order.filter(it => leading.has(it.name))
    if left.first() is some(first) { return :won(first.name, basis_of(left)) }
  }

  match leading {
    [] => :no_winner
    [name] => :won(name, :score)
    else => :tied(leading)
  }
}
