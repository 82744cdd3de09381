const frame = Area { x: 0, y: 0, width: 484, height: 284 }

fn texts(placed: [Dot]) -> List<Text> {
  placed.filter_map(dot => dot.label).flat_map(label => label.rows.map(row => row.text))
}

test "liking runs to the right and recall runs up, and equal names share a dot" {
  points = [
    Point { name: "Puffin", liked: 4, recalled: 1, score: 1 },
    Point { name: "Auk", liked: 0, recalled: 2, score: 0 },
    Point { name: "Tern", liked: 4, recalled: 1, score: 0 },
  ]
  placed = dots(points, Axes(points, frame))
  expect placed.map(dot => (dot.x, dot.y)) == [(442, 142), (42, 42)]
  expect texts(placed) == ["Puffin +1", "Auk"]
}

test "the axes have marks with no votes, and only a few with many" {
  empty = Axes([], frame)
  expect marks(empty.most_liked) == [0, 1] and marks(empty.most_recalled) == [0, 1]
  expect marks(40) == [0, 4, 8, 12, 16, 20, 24, 28, 32, 36, 40]
}

test "the dots fill the chart, however far apart liking and recall are" {
  (liked, recalled) = each((60, 22), (2, 90))
  axes = Axes([Point { name: "Puffin", liked, recalled, score: 1 }], frame)
  expect (axes.x(0), axes.x(liked)) == (42, 442) and (axes.y(0), axes.y(recalled)) == (242, 42)
}

test "every name is drawn inside the frame, and no label covers another" (figures: List<(u8, u8)>) {
  points = figures.map(((liked, recalled)) => Point {
    name: "Name {liked}",
    liked,
    recalled,
    score: min(liked, recalled),
  })

  placed = dots(points, Axes(points, frame))
  expect placed.sum(dot => Int(dot.names.size)) == points.size
  expect placed.all(dot => frame.contains(dot.area()))

  labels = placed.filter_map(dot => dot.label?.area)
  for i, label in labels { expect not labels[..i].any(other => other.overlaps(label)) }
}

test "a winner at the edge is labeled even with a rival beside it" {
  points = [
    Point { name: "Ferry Godmother", liked: 9, recalled: 8, score: 8 },
    Point { name: "Puffin", liked: 8, recalled: 8, score: 6 },
  ]
  expect dots(points, Axes(points, frame)).all(dot => dot.label is not none)
}

test "a dot's size follows its score, and not its likes or its recalls" {
  points = [
    Point { name: "Puffin", liked: 3, recalled: 3, score: 3 },
    Point { name: "Auk", liked: 4, recalled: 4, score: 1 },
  ]
  placed = dots(points, Axes(points, frame))
  expect placed[0].radius > placed[1].radius
}

test "a dot that's shared with a name that's ruled out is labeled as the winner's" {
  points = [
    Point { name: "Puffin", liked: 3, recalled: 3, score: 3 },
    Point { name: "Auk", liked: 3, recalled: 3, score: 2, is_winner: true },
  ]
  expect texts(dots(points, Axes(points, frame))) == ["Auk +1"]
}

test "leaders that share a dot are each named, up to eight of them" {
  (count, last) = each((2, "Name 1 +1"), (10, "Name 7 +3"))
  points = List.filled_by(count + 1, i => {
    Point { name: "Name {i}", liked: 3, recalled: 3, score: 3, is_winner: i < count }
  })

  shown = texts(dots(points, Axes(points, frame)))
  expect shown.size == min(count, 8) and shown[0] == "Name 0" and shown.last() == last
}

fn expect_clear(placed: [Dot]) {
  labels = placed.filter_map(dot => dot.label?.area)
  for i, label in labels {
    expect frame.x <= label.x and label.right() <= frame.right()
    expect not placed.any(dot => dot.area().overlaps(label))
    expect not labels[..i].any(other => other.overlaps(label))
  }

  // A winner's pointer runs from its own dot to its own label.
  for dot in placed.filter(it => it.best.is_winner) {
    label = dot.label else panic("a winner has no label")
    line = label.pointer else panic("a winner has no pointer")
    expect dot.area().contains(Area { x: line.x1, y: line.y1, width: 0, height: 0 })
    expect label.area.contains(Area { x: line.x2, y: line.y2, width: 0, height: 0 })
    expect label.rows[0].text.starts_with(dot.best.name)
  }
}

test "every winner is labeled, and no label covers a dot or a label" (
  names: List<(Text, u8, u8, Bool)>,
) {
  points = names.map(((name, liked, recalled, is_winner)) => {
    Point { name, liked, recalled, score: min(liked, recalled), is_winner }
  })

  expect_clear(dots(points, Axes(points, frame)))
}

test "with no room in the frame, the winners are labeled above it" {
  points = List.filled_by(200, i => {
    name = "W".repeat(37) + "{i}"
    (liked, recalled) = (i % 10, i / 10)
    Point { name, liked, recalled, score: min(liked, recalled), is_winner: i is 104 | 105 }
  })

  crowded = dots(points, Axes(points, Area { ..frame, height: 120 }))
  expect_clear(crowded)
  expect crowded[..2].all(dot => dot.label is some(label) and label.area.bottom() <= frame.y)
}

test "a line crosses an area only if it passes through it" {
  area = Area { x: 10, y: 10, width: 10, height: 10 }
  expect Line { x1: 0, y1: 0, x2: 30, y2: 30 }.crosses(area)
  expect Line { x1: 15, y1: 30, x2: 15, y2: 0 }.crosses(area)
  expect not Line { x1: 0, y1: 15, x2: 15, y2: 0 }.crosses(area)
  expect not Line { x1: 0, y1: 0, x2: 9, y2: 9 }.crosses(area)
}

test "the longest tie is labeled in full, with each name on a dot of its own" {
  points = List.filled_by(200, i => {
    Point { name: "Name {i}", liked: 1 + i % 20, recalled: 1 + i / 20, score: 1, is_winner: true }
  })

  expect_clear(dots(points, Axes(points, Area { ..frame, height: 400 })))
}
