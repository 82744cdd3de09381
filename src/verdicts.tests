import ./results { RankedName }

fn row(name: Str, score: Int, recalled: Int = 9) -> RankedName {
  RankedName { rank: 1, name, authors: [], liked: 9, recalled, score, out_of: 9 }
}

fn ruled_out(names: [Text]) -> List<RuledOut> {
  names.map(name => RuledOut { name, reason: "Taken" })
}

test "there's no winner with no names, or none that scored" {
  expect decide([], [], []) == :no_winner
  expect decide([row("Auk", 0), row("Tern", 0)], [], []) == :no_winner
}

test "once a finalist is ruled out, what decides is what parts the next two" {
  ranking = [row("Auk", 2, recalled: 3), row("Puffin", 2, recalled: 2), row("Tern", 2, recalled: 4)]
  order = placings(ranking, ["Auk", "Tern", "Puffin"], [some("Puffin"), none])
  expect decide(ranking, [], [order]) == :won("Puffin", :picks(1, 0))
  expect decide(ranking, ruled_out(["Puffin"]), [order]) == :won("Tern", :recall(4, 3))
  expect decide(ranking, ruled_out(["Auk", "Puffin"]), [order]) == :won("Tern", :last_finalist)
}

// ## A plain model of rulings and finals

type Few = Int where 0 <= it <= 2

// `picks` and `luck` are what the name gets if it's ever in a final.
data Hopeful { score: Few, recalled: Few, picks: Few, luck: u8 }

type Move = rule_out_best | rule_out(u8) | hold_final

fn beats(names: [Hopeful], a: Int, b: Int) -> Bool {
  if names[a].picks != names[b].picks { return names[a].picks > names[b].picks }
  if names[a].recalled != names[b].recalled { return names[a].recalled > names[b].recalled }
  (names[a].luck, a) < (names[b].luck, b)
}

test "whatever the organizer does, the winner is the one that the model gives" (
  names: List<Hopeful>,
  moves: List<Move>,
) {
  ids = List.filled_by(names.size, i => Int(i))
  ranking = ids.map(i => row("{i}", names[i].score, recalled: names[i].recalled))
  var out = List<Int>(), latest = List<Int>(), finals = List<List<Placing>>()
  for move in moves {
    running = ids.filter(i => not out.has(i))
    leading = running.filter(i => {
      names[i].score >= 1 and running.all(other => names[other].score <= names[i].score)
    })

    left = latest.filter(i => not out.has(i))
    winner = left.first_where(i => left.all(other => other == i or beats(names, i, other)))
      else if leading.size == 1 { some(leading[0]) } else { none }

    match decide(ranking, ruled_out(out.map(i => Text("{i}"))), finals) {
      :no_winner => expect winner is none and leading.is_empty()
      :won(name, _) => expect winner is some(i) and name == "{i}"
      :tied(tied) => expect winner is none and tied == leading.map(i => Text("{i}"))
    }

    match move {
      :rule_out_best => if (winner else leading.first()) is some(i) { out.push(i) }
      :rule_out(i) => out.push(Int(i % 8))
      :hold_final => if winner is none and leading.size > 1 {
        drawn = leading.sorted_by(i => names[i].luck).map(i => Text("{i}"))
        picks = leading.flat_map(i => List.filled(names[i].picks, some(Text("{i}"))))
        finals.push(placings(ranking, drawn, picks))
        latest = leading
      }
    }
  }
}
