// The chart of liking against recall.
import locale
import ../../share/one_line
import ../../src/results { RankedName }
import ./chart_layout { Area, Axes, Dot, Label, Point, row_height }

// A phone gets a layout of its own, since the wide one's words would shrink too far.
pub view Chart(ranking: [RankedName], winners: [Text]) {
  live points = ranking.map(it => Point {
    name: one_line.of(it.name),
    liked: it.liked,
    recalled: it.recalled,
    score: it.score,
    is_winner: winners.has(it.name),
  })

  <figure>
    <div class="wide-only"><Plot points={@points} width={680} height={440}/></div>
    <div class="narrow-only"><Plot points={@points} width={360} height={400}/></div>
    <figcaption class="muted">
      "The bigger a dot, the more people both liked and remembered that name. Point at one for its names and figures."
    </figcaption>
  </figure>
}

view Plot(points: [Point], width: Int, height: Int) {
  live axes = Axes(points, Area { x: 44, y: 1, width: width - 45, height: height - 47 })
  live dots = chart_layout.dots(points, @axes)
  live top = min(@dots.filter_map(dot => dot.label?.area.y).min() else 0, 0)

  <svg viewBox="0 {@top} {width} {height - @top}" role="group" aria-label="Liking against recall">
    <Grid axes={@axes}/>
    <Captions frame={@axes.frame}/>
    // The winners are drawn last, so that no other dot hides them.
    for dot in @dots.sorted_by(it => it.best.is_winner) key dot.best.name { <NameDot dot={dot}/> }
    for dot in @dots key dot.best.name {
      if dot.label is some(label) { <DotLabel label={label} is_winner={dot.best.is_winner}/> }
    }
  </svg>
}

view Grid(axes: Axes) {
  live frame = axes.frame

  <rect class="frame" x={@frame.x} y={@frame.y} width={@frame.width} height={@frame.height} rx="6"/>
  for mark in chart_layout.marks(axes.most_liked) {
    <line x1={axes.x(mark)} x2={axes.x(mark)} y1={@frame.y} y2={@frame.bottom()}/>
    <text class="x-mark" x={axes.x(mark)} y={@frame.bottom() + 13} text-anchor="middle">
      "{mark}"
    </text>
  }
  for mark in chart_layout.marks(axes.most_recalled) {
    <line x1={@frame.x} x2={@frame.right()} y1={axes.y(mark)} y2={axes.y(mark)}/>
    <text class="y-mark" x={@frame.x - 7} y={axes.y(mark)} text-anchor="end">"{mark}"</text>
  }
}

view Captions(frame: Area) {
  <text class="axis" x={frame.x + frame.width / 2} y={frame.bottom() + 35}>
    "People who liked it"
  </text>
  <text class="axis" transform="rotate(-90)" x={-frame.y - frame.height / 2} y="9">
    "People who remembered it"
  </text>
  <text class="corner" x={frame.x + 8} y={frame.y + 12}>"Catchy, but unloved"</text>
  <text class="corner" x={frame.right() - 8} y={frame.y + 12} text-anchor="end">
    "Liked and remembered"
  </text>
  <text class="corner" x={frame.right() - 8} y={frame.bottom() - 9} text-anchor="end">
    "Liked, but forgotten"
  </text>
}

view NameDot(dot: Dot) {
  live names = locale.list(one_line.side_by_side(dot.names))
  live summary = "{@names}: liked by {dot.best.liked}, remembered by {dot.best.recalled}"

  <g class.winner={dot.best.is_winner}>
    <circle
      cx={dot.x}
      cy={dot.y}
      r={dot.radius}
      role="img"
      tabindex="0"
      aria-label={@summary}
      data-tip={@summary}
    />
  </g>
}

view DotLabel(label: Label, is_winner: Bool) {
  <g class.winner={is_winner} aria-hidden="true">
    if label.pointer is some(line) {
      <line class="pointer" x1={line.x1} y1={line.y1} x2={line.x2} y2={line.y2}/>
    }
    for i, row in label.rows key i {
      <text
        class="label"
        x={label.area.x + label.area.width / 2}
        y={label.area.y + i * row_height + row_height / 2}
        textLength={row.width}
        lengthAdjust="spacingAndGlyphs"
      >
        {row.text}
      </text>
    }
  </g>
}
