const frame = Area { x: 0, y: 0, width: 484, height: 284 }

test "liking runs to the right and recall runs up, and equal names share a dot" {
  points = [
    Point { name: "Puffin", liked: 4, recalled: 1, score: 1 },
    Point { name: "Auk", liked: 0, recalled: 2, score: 0 },
    Point { name: "Tern", liked: 4, recalled: 1, score: 0 },
  ]
  placed = dots(points, Axes(points, frame))
  expect placed.map(dot => (dot.x, dot.y)) == [(442, 142), (42, 42)]
  expect placed.filter_map(dot => dot.label?.text) == ["Puffin +1", "Auk"]
}

test "the axes have marks with no votes, and only a few with many" {
  empty = Axes([], frame)
  expect marks(empty.most_liked) == [0, 1] and marks(empty.most_recalled) == [0, 1]
  expect marks(40) == [0, 4, 8, 12, 16, 20, 24, 28, 32, 36, 40]
}

test "the dots fill the chart, however far apart liking and recall are" {
  (liked, recalled) = each((60, 22), (2, 90))
  axes = Axes([Point { name: "Puffin", liked, recalled, score: 1 }], frame)
  expect (axes.x(0), axes.x(liked)) == (42, 442) and (axes.y(0), axes.y(recalled)) == (242, 42)
}

test "every name is drawn inside the frame, and no label covers another" (figures: List<(u8, u8)>) {
  points = figures.map(((liked, recalled)) => Point {
    name: "Name {liked}",
    liked,
    recalled,
    score: min(liked, recalled),
  })

  placed = dots(points, Axes(points, frame))
  expect placed.sum(dot => Int(dot.names.size)) == points.size
  expect placed.all(dot => frame.contains(dot.area()))

  labels = placed.filter_map(dot => dot.label?.area)
  for i, label in labels { expect not labels[..i].any(other => other.overlaps(label)) }
}

test "a winner at the edge is labeled even with a rival beside it" {
  points = [
    Point { name: "Ferry Godmother", liked: 9, recalled: 8, score: 8 },
    Point { name: "Puffin", liked: 8, recalled: 8, score: 6 },
  ]
  expect dots(points, Axes(points, frame)).all(dot => dot.label is not none)
}

test "a dot's size follows its score, and not its likes or its recalls" {
  points = [
    Point { name: "Puffin", liked: 3, recalled: 3, score: 3 },
    Point { name: "Auk", liked: 4, recalled: 4, score: 1 },
  ]
  placed = dots(points, Axes(points, frame))
  expect placed[0].radius > placed[1].radius
}

test "a dot that's shared with a name that's ruled out is labeled as the winner's" {
  points = [
    Point { name: "Puffin", liked: 3, recalled: 3, score: 3 },
    Point { name: "Auk", liked: 3, recalled: 3, score: 2, is_winner: true },
  ]
  expect dots(points, Axes(points, frame)).filter_map(dot => dot.label?.text) == ["Auk +1"]
}
