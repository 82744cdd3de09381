test "a name that two people suggested is listed once, with both as its authors" {
  list = merge([
    Suggestion { name: "Red Herring", author_id: "bo" },
    Suggestion { name: "Puffin", author_id: "bo" },
    Suggestion { name: "red-herring", author_id: "cy" },
  ])
  expect list == [
    Entry { name: "Puffin", letters: "puffin", author_ids: ["bo"] },
    Entry { name: "Red Herring", letters: "redherring", author_ids: ["bo", "cy"] },
  ]
}

test "each name comes first for about as many voters as any other" {
  list = merge(["A", "B", "C", "D"].map(name => Suggestion { name, author_id: "bo" }))
  firsts = List.filled_by(400, i => shuffled_for("voter {i}", list)[0].name)
  for entry in list { expect 70 < firsts.count(name => name == entry.name) < 130 }
}
