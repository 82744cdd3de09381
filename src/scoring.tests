import ./entries { Suggestion }

fn list_of(names: [Str], author_id: Str) -> List<Entry> {
  entries.merge(names.map(name => Suggestion { name, author_id }))
}

test "liking and recalling only score when the same person does both" {
  cast = [Ballot("ann", ["Puffin"], []), Ballot("bo", [], ["puffin"])]
  expect tally(list_of(["Puffin"], "zed")[0], cast)
    == Tally { liked: 1, recalled: 1, score: 0, out_of: 2 }
}

test "typing a name twice counts once" {
  cast = [Ballot("ann", ["Puffin"], ["puffin", "PUFFIN"])]
  expect tally(list_of(["Puffin"], "zed")[0], cast)
    == Tally { liked: 1, recalled: 1, score: 1, out_of: 1 }
}

test "the best-liked name loses to one that stuck, and ties share a rank" {
  cast = [
    Ballot("ann", ["Auk", "Tern", "Puffin"], ["tern", "puffin"]),
    Ballot("bo", ["Auk"], ["tern"]),
  ]
  ranked = standings(list_of(["Tern", "Auk", "Puffin"], "zed"), cast)
  expect ranked.map(it => Text("{it.rank} {it.entry.name}")) == ["1 Puffin", "1 Tern", "3 Auk"]
}

// What one person did about one name.
data Conduct { suggested: Bool, ticked: Bool, typed: Bool }

test "a name's figures agree with a plain count, however each person spelled it" (
  people: List<Conduct>,
) {
  var suggestions: List<Suggestion> = [Suggestion { name: "Red Herring", author_id: "zed" }]
  var cast = List<Ballot>(), expected = Tally { liked: 0, recalled: 0, score: 0, out_of: 0 }
  for id, did in people {
    if did.suggested {
      suggestions.push(Suggestion { name: "red-herring", author_id: "{id}" })
    }

    ticked: Text = if did.ticked { "Red Herring" } else { "Puffin" }
    typed: Text = if did.typed { "REDHERRING!" } else { "Red Hering" }
    cast.push(Ballot("{id}", [ticked], [typed]))

    if did.suggested { continue }
    expected.out_of += 1
    if did.ticked { expected.liked += 1 }
    if did.typed { expected.recalled += 1 }
    if did.ticked and did.typed { expected.score += 1 }
  }

  expect standings(entries.merge(suggestions), cast).map(it => it.tally) == [expected]
}
