const frame = Area { x: 0, y: 0, width: 476, height: 276 }

test "liking runs to the right and recall runs up, and equal names share a dot" {
  points = [
    Point { name: "Puffin", liked: 4, recalled: 1, score: 1 },
    Point { name: "Auk", liked: 0, recalled: 2, score: 0 },
    Point { name: "Tern", liked: 4, recalled: 1, score: 0 },
  ]
  placed = dots(points, Axes(points, frame))
  expect placed.map(dot => (dot.x, dot.y)) == [(438, 188), (38, 138)]
  expect placed.filter_map(dot => dot.label?.text) == ["Puffin +1", "Auk"]
}

test "the axes have marks with no votes, and only a few with many" {
  expect Axes([], frame).marks() == [0, 1]
  expect Axes { frame, top: 40 }.marks() == [0, 5, 10, 15, 20, 25, 30, 35, 40]
}

test "every name is drawn inside the frame, and no label covers another" (figures: List<(u8, u8)>) {
  points = figures.map(((liked, recalled)) => Point {
    name: "Name {liked}",
    liked,
    recalled,
    score: min(liked, recalled),
  })

  placed = dots(points, Axes(points, frame))
  expect placed.sum(dot => Int(dot.names.size)) == points.size
  expect placed.all(dot => frame.contains(dot.area()))

  labels = placed.filter_map(dot => dot.label?.area)
  for i, label in labels { expect not labels[..i].any(other => other.overlaps(label)) }
}
