// Where each dot and label goes in the chart of liking against recall. Lengths are in the SVG's
// units.
import unicode

// Until a tie is settled, each of the leaders counts as a winner here.
pub data Point { name: Text, liked: Int, recalled: Int, score: Int, is_winner: Bool = false }

pub data Area { x: Int, y: Int, width: Int, height: Int }

pub fn Area.right(self) -> Int { @x + @width }
pub fn Area.bottom(self) -> Int { @y + @height }

fn Area.overlaps(self, other: Area) -> Bool {
  @x < other.right() and other.x < @right() and @y < other.bottom() and other.y < @bottom()
}

fn Area.contains(self, other: Area) -> Bool {
  @x <= other.x and other.right() <= @right() and @y <= other.y and other.bottom() <= @bottom()
}

// Each axis runs from 0 to its own highest figure. They stop short of the frame, to leave room for
// captions.
pub data Axes { frame: Area, most_liked: Int, most_recalled: Int }

const inset = 42
const caption_height = 18

pub fn Axes.new(points: [Point], frame: Area) -> Axes {
  Axes {
    frame,
    most_liked: max(points.map(point => point.liked).max() else 0, 1),
    most_recalled: max(points.map(point => point.recalled).max() else 0, 1),
  }
}

pub fn Axes.x(self, liked: Int) -> Int {
  @frame.x + inset + (@frame.width - 2 * inset) * liked / @most_liked
}

pub fn Axes.y(self, recalled: Int) -> Int {
  @frame.bottom() - inset - (@frame.height - 2 * inset) * recalled / @most_recalled
}

fn Axes.between_captions(self) -> Area {
  Area { ..@frame, y: @frame.y + caption_height, height: @frame.height - 2 * caption_height }
}

pub fn marks(top: Int) -> List<Int> {
  step = top.ceil_div(10)
  List.filled_by(top / step + 1, i => i * step)
}

pub data Label { text: Text, area: Area }

// Names with the same two figures share a dot, which is sized by the best of their scores.
pub data Dot { best: Point, names: List<Text>, x: Int, y: Int, radius: Int, label: Label? = none }

fn Dot.area(self) -> Area {
  Area { x: @x - @radius, y: @y - @radius, width: 2 * @radius, height: 2 * @radius }
}

// `points` are best first, and get room for their labels in that order, after the winners. A label
// that would cover another, or a dot, is left out.
pub fn dots(points: [Point], axes: Axes) -> List<Dot> {
  var placed = unlabeled_dots(points, axes)
  var taken = placed.map(dot => dot.area())
  for edit dot in placed {
    text = label_text(dot)
    area = places_beside(dot, text).first_where(place => {
      axes.between_captions().contains(place) and not taken.any(other => other.overlaps(place))
    }) else continue

    dot.label = Label { text, area }
    taken.push(area)
  }

  placed
}

fn unlabeled_dots(points: [Point], axes: Axes) -> List<Dot> {
  var by_spot = Map<(Int, Int), Dot>()
  for point in points.sorted_by(it => not it.is_winner) {
    radius = 4 + 11 * point.score / max(axes.most_liked, axes.most_recalled)
    fresh = Dot {
      best: point,
      names: [],
      x: axes.x(point.liked),
      y: axes.y(point.recalled),
      radius,
    }

    edit dot = by_spot.get_or_insert((point.liked, point.recalled), fresh)
    dot.names.push(point.name)
    dot.radius = max(dot.radius, radius)
  }

  by_spot.values()
}

fn label_text(dot: Dot) -> Text {
  name = unicode.truncate(dot.best.name, 22)
  if dot.names.size == 1 { name } else { "{name} +{dot.names.size - 1}" }
}

// Text can't be measured before it's drawn, so this is a guess. The label is then stretched or
// squeezed to just this width, whatever the reader's font.
fn text_width(text: Str) -> Int {
  var width = 0
  for c in text.chars { width += char_width(c) }
  max(width, 4)
}

fn char_width(c: Char) -> Int {
  match c {
    ' ' | 'i' | 'j' | 'l' | 'I' | '.' | ',' | '\'' | '!' => 4
    'f' | 'r' | 't' | '-' => 5
    'M' | 'W' | '…' => 13
    'm' | 'w' => 11
    _ if unicode.category(c) is :uppercase_letter => 10
    else => 7 * unicode.char_width(c)
  }
}

fn places_beside(dot: Dot, text: Str) -> List<Area> {
  (width, height, gap) = (text_width(text), 16, dot.radius + 3)
  (below, level, above) = (dot.y + gap, dot.y - height / 2, dot.y - gap - height)
  corners = [
    (dot.x - width / 2, below),
    (dot.x + gap, level),
    (dot.x - gap - width, level),
    (dot.x - width / 2, above),
    // These line up with one side of the dot, which suits one that's near an edge.
    (dot.x + gap - width, below),
    (dot.x + gap - width, above),
    (dot.x - gap, below),
    (dot.x - gap, above),
  ]
  corners.map(((x, y)) => Area { x, y, width, height })
}
