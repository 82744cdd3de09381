// Which name wins, given the ranking, what has been ruled out, and the finals that have ended.
import ./results { RankedName }

pub data RuledOut { name: Text, reason: Text }

// How one finalist did. `lot` is 0 for the one that was drawn first.
pub data Placing { key name: Text, picks: Int, recalled: Int, lot: Int }

// What put a name ahead. The figures are its own, and then its nearest rival's.
pub type Basis = score | picks(Int, Int) | recall(Int, Int) | lot | last_finalist

pub type Verdict = no_winner | won(name: Text, by: Basis) | tied(List<Text>)

// The highest-scoring names that aren't ruled out, if they score at least 1.
pub fn leaders(ranking: [RankedName], rulings: [RuledOut]) -> List<Text> {
  claim result == leading_names(ranking, rulings)

  best = ranking.filter(row => can_win(row, rulings)).map(row => row.score).max() else 0
  prove every row in ranking {
    is_leader(row, ranking, rulings) == (can_win(row, rulings) and row.score == best)
  }

  ranking.filter(row => can_win(row, rulings) and row.score == best).map(row => row.name)
}

fn can_win(row: RankedName, rulings: [RuledOut]) -> Bool {
  row.score >= 1 and not rulings.any(it => it.name == row.name)
}

// `drawn` is the finalists in the lot's order. The best comes first in the result.
pub fn placings(ranking: [RankedName], drawn: [Text], picks: [Text?]) -> List<Placing> {
  claim are_placings(result, ranking, drawn, picks)

  placed = ranking.filter(row => drawn.has(row.name)).map(row => Placing {
    name: row.name,
    picks: picks.count(pick => pick == row.name),
    recalled: row.recalled,
    lot: drawn.find(row.name) else panic("it's a finalist"),
  })

  placed.sorted_by(it => (-it.picks, -it.recalled, it.lot))
}

// Why the first of these comes before the rest.
pub fn basis_of(order: [Placing]) -> Basis {
  claim is_basis(result, order)

  [first, second, ..] = order else return :last_finalist
  if first.picks != second.picks { return :picks(first.picks, second.picks) }
  if first.recalled != second.recalled { return :recall(first.recalled, second.recalled) }
  :lot
}

// `finals` has the placings of each one that has ended.
pub fn decide(ranking: [RankedName], rulings: [RuledOut], finals: [List<Placing>]) -> Verdict {
  claim is_verdict(result, ranking, rulings, finals)

  leading = leaders(ranking, rulings)

  // A final is among all the leaders, so its names go on leading until each is ruled out.
  if finals.first_where(it => it.any(placing => leading.has(placing.name))) is some(order) {
    left = order.filter(it => leading.has(it.name))
    return :won(left[0].name, basis_of(left))
  }

  match leading {
    [] => :no_winner
    [name] => :won(name, :score)
    else => :tied(leading)
  }
}

// ## What those have to be

pub spec fn is_leader(row: RankedName, ranking: [RankedName], rulings: [RuledOut]) -> Bool {
  row.score >= 1 and (every it in rulings { it.name != row.name }) and every other in ranking {
    other.score <= row.score or any it in rulings { it.name == other.name }
  }
}

pub spec fn leading_names(ranking: [RankedName], rulings: [RuledOut]) -> List<Text> {
  ranking.filter(row => is_leader(row, ranking, rulings)).map(row => row.name)
}

pub spec fn are_placings(
  order: [Placing],
  ranking: [RankedName],
  drawn: [Text],
  picks: [Text?],
) -> Bool {
  opaque

  is_permutation(
    order.map(it => it.name),
    ranking.filter(row => drawn.has(row.name)).map(row => row.name),
  )
    and (every it in order {
      it.picks == picks.count(pick => pick == it.name)
        and drawn.get(it.lot) == it.name
        and any row in ranking { row.name == it.name and row.recalled == it.recalled }
    })
    and every i in 1..order.size { may_precede(order[i - 1], order[i]) }
}

spec fn may_precede(a: Placing, b: Placing) -> Bool {
  if a.picks != b.picks { return a.picks > b.picks }
  if a.recalled != b.recalled { a.recalled > b.recalled } else { a.lot <= b.lot }
}

pub spec fn is_basis(basis: Basis, order: [Placing]) -> Bool {
  if order.size < 2 { return basis is :last_finalist }
  (first, second) = (order[0], order[1])
  match basis {
    :picks(own, rivals) => own == first.picks and rivals == second.picks and own != rivals
    :recall(own, rivals) => first.picks == second.picks
      and own == first.recalled
      and rivals == second.recalled
      and own != rivals
    :lot => first.picks == second.picks and first.recalled == second.recalled
    :score | :last_finalist => false
  }
}

pub spec fn is_verdict(
  verdict: Verdict,
  ranking: [RankedName],
  rulings: [RuledOut],
  finals: [List<Placing>],
) -> Bool {
  opaque

  leading = leading_names(ranking, rulings)
  had_final = any order in finals {
    any it in order { leading.has(it.name) }
  }

  match verdict {
    :no_winner => leading.is_empty()
    :tied(names) => names == leading and names.size > 1 and not had_final
    :won(name, basis) if had_final => leading.has(name) and any order in finals {
      left = order.filter(it => leading.has(it.name))
      left.size > 0 and left[0].name == name and is_basis(basis, left)
    }
    :won(name, basis) => leading.size == 1 and leading[0] == name and basis is :score
  }
}
