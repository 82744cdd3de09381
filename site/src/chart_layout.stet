// Where each dot and label goes in the chart of liking against recall. Lengths are in the SVG's
// units.
import unicode

// Until a tie is settled, each of the leaders counts as a winner here.
pub data Point { name: Text, liked: Int, recalled: Int, score: Int, is_winner: Bool = false }

pub data Area { x: Int, y: Int, width: Int, height: Int }

pub fn Area.right(self) -> Int { @x + @width }
pub fn Area.bottom(self) -> Int { @y + @height }

fn Area.overlaps(self, other: Area) -> Bool {
  @x < other.right() and other.x < @right() and @y < other.bottom() and other.y < @bottom()
}

fn Area.contains(self, other: Area) -> Bool {
  @x <= other.x and other.right() <= @right() and @y <= other.y and other.bottom() <= @bottom()
}

fn Area.widened(self, by: Int) -> Area {
  Area { x: @x - by, y: @y - by, width: @width + 2 * by, height: @height + 2 * by }
}

pub data Line { x1: Int, y1: Int, x2: Int, y2: Int }

fn Line.length(self) -> Int {
  F64((@x2 - @x1).pow(2) + (@y2 - @y1).pow(2)).sqrt().to_int() else panic("that's a small number")
}

// It does if it comes that far, and has corners of the area on both of its sides.
fn Line.crosses(self, area: Area) -> Bool {
  (dx, dy) = (@x2 - @x1, @y2 - @y1)
  reach = Area { x: min(@x1, @x2), y: min(@y1, @y2), width: dx.abs(), height: dy.abs() }
  if not reach.overlaps(area) { return false }

  (left, right, top, bottom) = (area.x - @x1, area.right() - @x1, area.y - @y1, area.bottom() - @y1)
  sides = [
    dx * top - dy * left,
    dx * top - dy * right,
    dx * bottom - dy * left,
    dx * bottom - dy * right,
  ]
  sides.any(side => side < 0) and sides.any(side => side > 0)
}

// Each axis runs from 0 to its own highest figure. They stop short of the frame, to leave room for
// captions.
pub data Axes { frame: Area, most_liked: Int, most_recalled: Int }

const inset = 42
const caption_height = 18

pub fn Axes.new(points: [Point], frame: Area) -> Axes {
  Axes {
    frame,
    most_liked: max(points.map(point => point.liked).max() else 0, 1),
    most_recalled: max(points.map(point => point.recalled).max() else 0, 1),
  }
}

pub fn Axes.x(self, liked: Int) -> Int {
  @frame.x + inset + (@frame.width - 2 * inset) * liked / @most_liked
}

pub fn Axes.y(self, recalled: Int) -> Int {
  @frame.bottom() - inset - (@frame.height - 2 * inset) * recalled / @most_recalled
}

fn Axes.between_captions(self) -> Area {
  Area { ..@frame, y: @frame.y + caption_height, height: @frame.height - 2 * caption_height }
}

pub fn marks(top: Int) -> List<Int> {
  step = top.ceil_div(10)
  List.filled_by(top / step + 1, i => i * step)
}

pub const row_height = 16

// A longer list would hide the chart, and the page has them all above it.
const max_rows = 8

pub data Row { text: Text, width: Int }

// A winner's label may have to be some way off, so it has a `pointer` from the dot.
pub data Label { rows: List<Row>, area: Area, pointer: Line? = none }

// Names with the same two figures share a dot, which is sized by the best of their scores. Its
// `winners` come first among its `names`.
pub data Dot {
  best: Point,
  names: List<Text> = [],
  winners: List<Text> = [],
  x: Int,
  y: Int,
  radius: Int = 0,
  label: Label? = none,
}

fn Dot.area(self) -> Area { Area { x: @x, y: @y, width: 0, height: 0 }.widened(@radius) }

// `points` are best first, and get room for their labels in that order, after the winners. A winner
// is always labeled. Any other label is left out if there's no room beside its dot.
pub fn dots(points: [Point], axes: Axes) -> List<Dot> {
  var placed = unlabeled_dots(points, axes), labels = List<Label>()
  for i in 0..placed.size {
    found = if placed[i].best.is_winner {
      some(label_with_pointer(placed[i], placed, labels, axes))
    } else {
      label_beside(placed[i], placed, labels, axes)
    }

    if found is some(label) { labels.push(label) }
    placed[i].label = found
  }

  placed
}

fn unlabeled_dots(points: [Point], axes: Axes) -> List<Dot> {
  var by_spot = Map<(Int, Int), Dot>()
  for point in points.sorted_by(it => not it.is_winner) {
    fresh = Dot { best: point, x: axes.x(point.liked), y: axes.y(point.recalled) }
    edit dot = by_spot.get_or_insert((point.liked, point.recalled), fresh)
    dot.names.push(point.name)
    if point.is_winner { dot.winners.push(point.name) }
    dot.radius = max(dot.radius, 4 + 11 * point.score / max(axes.most_liked, axes.most_recalled))
  }

  by_spot.values()
}

// It keeps further from other dots than from its own, so that it isn't taken for theirs.
fn label_beside(dot: Dot, placed: [Dot], labels: [Label], axes: Axes) -> Label? {
  rows = rows_for(dot, [unicode.truncate(dot.best.name, 22)], axes)
  area = try places_beside(dot, rows[0].width).first_where(place => {
    axes.between_captions().contains(place) and is_free(place, labels) and placed.all(other => {
      margin = if other.best == dot.best { 0 } else if other.best.is_winner { 10 } else { 4 }
      not other.area().widened(margin).overlaps(place)
    })
  })

  Label { rows, area }
}

// Takes the free place whose pointer is shortest and clearest. If the frame has none, the label
// goes above everything else.
fn label_with_pointer(dot: Dot, placed: [Dot], labels: [Label], axes: Axes) -> Label {
  rows = rows_for(dot, dot.winners[..min(dot.winners.size, max_rows)], axes)
  (width, height) = (rows.map(row => row.width).max() else 0, row_height * rows.size)
  room = axes.between_captions()
  x = (dot.x - width / 2).clamp(room.x, room.right() - width)
  highest = min(labels.map(label => label.area.y).min() else axes.frame.y, axes.frame.y)
  overhead = Area { x, y: highest - height - 2, width, height }

  free = places_in(room, overhead).filter(place => {
    is_free(place, labels) and placed.all(other => {
      not other.area().widened(if other.best.is_winner { 10 } else { 4 }).overlaps(place)
    })
  })

  area = free.min_by(place => clutter(dot, place, placed, labels)) else overhead
  Label { rows, area, pointer: pointer_to(dot, area) }
}

fn is_free(place: Area, labels: [Label]) -> Bool {
  labels.all(label => {
    not label.area.widened(2).overlaps(place) and label.pointer?.crosses(place) != true
  })
}

// From the dot's rim to the nearest point of the area.
fn pointer_to(dot: Dot, area: Area) -> Line {
  (x2, y2) = (dot.x.clamp(area.x, area.right()), dot.y.clamp(area.y, area.bottom()))
  length = Line { x1: dot.x, y1: dot.y, x2, y2 }.length()
  (x1, y1) =
    (dot.x + (x2 - dot.x) * dot.radius / length, dot.y + (y2 - dot.y) * dot.radius / length)
  Line { x1, y1, x2, y2 }
}

// How hard the pointer to this place would be to follow, as a length. A label is best centered on
// it.
fn clutter(dot: Dot, place: Area, placed: [Dot], labels: [Label]) -> Int {
  pointer = pointer_to(dot, place)
  crossed = placed.filter(other => other.best != dot.best and pointer.crosses(other.area()))
  pointer.length()
    + (place.x + place.width / 2 - pointer.x2).abs() / 8
    + crossed.sum(other => if other.best.is_winner { 400 } else { 25 })
    + 400 * labels.count(label => pointer.crosses(label.area))
}

// The last row counts the dot's other names.
fn rows_for(dot: Dot, names: [Text], axes: Axes) -> List<Row> {
  unnamed = dot.names.size - names.size
  List.filled_by(names.size, i => {
    text: Text = if i == names.size - 1 and unnamed > 0 {
      "{names[i]} +{unnamed}"
    } else {
      names[i]
    }

    Row { text, width: min(text_width(text), axes.frame.width) }
  })
}

// Text can't be measured before it's drawn, so this is a guess. The label is then stretched or
// squeezed to just this width, whatever the reader's font.
fn text_width(text: Str) -> Int {
  var width = 0
  for c in text.chars { width += char_width(c) }
  max(width, 4)
}

fn char_width(c: Char) -> Int {
  match c {
    ' ' | 'i' | 'j' | 'l' | 'I' | '.' | ',' | '\'' | '!' => 4
    'f' | 'r' | 't' | '-' => 5
    'M' | 'W' | '…' => 13
    'm' | 'w' => 11
    _ if unicode.category(c) is :uppercase_letter => 10
    else => 7 * unicode.char_width(c)
  }
}

// A grid of places of the model's size, which has a column in line with it.
fn places_in(room: Area, model: Area) -> List<Area> {
  var places = List<Area>()
  for y in room.y..=room.bottom() - model.height by 6 {
    for x in room.x + (model.x - room.x) % 16..=room.right() - model.width by 16 {
      places.push(Area { ..model, x, y })
    }
  }

  places
}

fn places_beside(dot: Dot, width: Int) -> List<Area> {
  (height, gap) = (row_height, dot.radius + 3)
  (below, level, above) = (dot.y + gap, dot.y - height / 2, dot.y - gap - height)
  corners = [
    (dot.x - width / 2, below),
    (dot.x + gap, level),
    (dot.x - gap - width, level),
    (dot.x - width / 2, above),
    // These line up with one side of the dot, which suits one that's near an edge.
    (dot.x + gap - width, below),
    (dot.x + gap - width, above),
    (dot.x - gap, below),
    (dot.x - gap, above),
  ]
  corners.map(((x, y)) => Area { x, y, width, height })
}
