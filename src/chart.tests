// The chart as the page draws it. site/src/chart_layout.tests tries its layout by itself.
import test_tabs { BoundingBox, BrowserTab, css }
import server/scenarios { TestClient, wait }
import ./account { joined }
import ./contests { Brief }
import ./helpers { close_now, new_member, start_voting }
import ./ideas
import ./main { play, play_with_old_ideas }
import ./samples { Crew, close_with_tie, crew_after_votes, crew_with_ideas }
import ./voting

with scenarios

test "the chart puts each name above its likes and level with its recalls" with test_tabs {
  play(() => {
    (Crew { id, ann, .. }, _) = crew_after_votes()
    wait(26h)
    tab = ann.open_tab("/contests/{id}")
    expect tab.texts(css(".wide-only .label")) == ["Puffin", "Ferry Godmother", "Red Herring +1"]
    expect tab.texts(css(".wide-only .winner .label")) == ["Puffin"]
    expect_dot(tab, "Puffin", liked: 2, recalled: 3)
    expect_dot(tab, "Ferry Godmother", liked: 3, recalled: 1)
    expect_dot(tab, "Red Herring and Tide & Seek", liked: 1, recalled: 1)
  })
}

fn expect_dot(tab: BrowserTab, names: Str, liked: Int, recalled: Int) {
  dot = css(".wide-only [aria-label='{names}: liked by {liked}, remembered by {recalled}']")
  expect tab.attribute(dot, "cx") == tab.attribute(css(".wide-only .x-mark", text: "{liked}"), "x")
  expect tab.attribute(dot, "cy")
    == tab.attribute(css(".wide-only .y-mark", text: "{recalled}"), "y")
}

// This measures what a real browser draws.
fn expect_clear_labels(tab: BrowserTab, chart: Str) {
  labels = tab.bounding_boxes(css("{chart} .label"))
  dots = tab.bounding_boxes(css("{chart} circle"))
  for i, label in labels {
    expect not dots.any(dot => dot.overlaps(label))
    expect not labels[..i].any(other => other.overlaps(label))
  }
}

test "a label in wide letters stays off its dot" with test_tabs {
  wide = each("HOMEWARD MOONWALK", "ЖЖЖЩЩЩЮЮЮ ШШШ", "a⸻⸻⸻⸻⸻")
  play(() => {
    Crew { id, ann, bo, cy } = crew_with_ideas()
    ann.send(Server.ideas.suggest(id, wide))
    start_voting(ann, id)
    for voter in [bo, cy] { voter.send(Server.voting.tick(id, [wide, "Puffin"])) }
    wait(24h)
    bo.send(Server.voting.recall(id, [wide]))
    cy.send(Server.voting.recall(id, ["Puffin", wide]))
    close_now(ann, id)
    tab = ann.open_tab("/contests/{id}")
    for (chart, width) in [(".wide-only", 1280), (".narrow-only", 390)] {
      tab.resize(width, 900)
      expect tab.texts(css("{chart} .winner .label")) == [wide]
      expect_clear_labels(tab, chart)
    }
  })
}

data Reception { liked: Int, recalled: Int, score: Int }

// Names 0 and 1 tie for first, in the thick of the rest. Two others share the second one's dot.
fn reception(name: Int) -> Reception {
  match name {
    0 => Reception { liked: 33, recalled: 12, score: 11 }
    1 => Reception { liked: 35, recalled: 13, score: 11 }
    2 => Reception { liked: 60, recalled: 9, score: 8 }
    3 => Reception { liked: 21, recalled: 22, score: 7 }
    else => {
      recalled = 2 + name * 7 % 11 + name * 5 % 9
      Reception { liked: 12 + name * 13 % 23 + name * 11 % 19, recalled, score: recalled / 2 }
    }
  }
}

// A closed contest with 200 names and 100 voters, of whom the last 20 are the authors.
fn crowded_contest() -> (Text, TestClient) {
  ann = joined("ann")
  id = ann.send(Server.contests.start(Brief { title: "Our boat", description: "", ideas_each: 10 }))
  voters = List.filled_by(100, i => new_member(ann, id, "voter{i}"))
  numbers = List.filled_by(200, i => Int(i))
  names = numbers.map(i => Text(["HOMEWARD MOONWALK", "Puffin"].get(i) else "Gannet {i}"))
  for i, name in names { voters[80 + i / 10].send(Server.ideas.suggest(id, name)) }
  start_voting(ann, id)
  for v, voter in voters {
    voter.send(
      Server.voting.tick(id, numbers.filter(i => v < reception(i).liked).map(i => names[i]))
    )
  }

  wait(24h)
  for v, voter in voters {
    typed = numbers.filter(i => {
      Reception { liked, recalled, score } = reception(i)
      liked - score <= v < liked - score + recalled
    })

    voter.send(Server.voting.recall(id, typed.map(i => names[i])))
  }

  close_now(ann, id)
  (id, ann)
}

test "two leaders in a crowd are each labeled and pointed to, and the dots fill the chart"
    with test_tabs {
  set_time_limit(5m)
  play(() => {
    (id, ann) = crowded_contest()
    tab = ann.open_tab("/contests/{id}")
    for (chart, width) in [(".wide-only", 1280), (".narrow-only", 390)] {
      tab.resize(width, 900)
      expect tab.texts(css("{chart} .winner .label")) == ["HOMEWARD MOONWALK", "Puffin +2"]
      expect_clear_labels(tab, chart)

      pointers = tab.bounding_boxes(css("{chart} .pointer"))
      labels = tab.bounding_boxes(css("{chart} .winner .label"))
      for i, dot in tab.bounding_boxes(css("{chart} .winner circle")) {
        expect touches(pointers[i], dot) and touches(pointers[i], labels[i])
      }

      heights = tab.bounding_boxes(css("{chart} circle")).map(dot => dot.y)
      spread = (heights.max() else 0.0) - (heights.min() else 0.0)
      expect spread > 0.6 * tab.bounding_box(css("{chart} .frame")).height
    }
  })
}

fn touches(a: BoundingBox, b: BoundingBox) -> Bool {
  reach = BoundingBox { x: a.x - 2.0, y: a.y - 2.0, width: a.width + 4.0, height: a.height + 4.0 }
  reach.overlaps(b)
}

test "a saved name doesn't scramble those that share its dot in the chart" with test_tabs {
  play_with_old_ideas(() => {
    (id, bo) = close_with_tie(joined("ann"), ["Auk\u{202e}", "Lark\u{200f}", "Tern"], are_old: true)
    expect bo.open_tab("/contests/{id}").attribute(css(".wide-only circle"), "data-tip")
      == "Auk, Lark\u{200f}\u{200e}, and Tern: liked by 1, remembered by 1"
  })
}
