import calls { Seen }
import tasks
import test_tabs { BoundingBox, BrowserTab, css }
import server/scenarios { TestClient, becomes_true, kill, move_clock, start, wait }
import ./account { joined }
import ./contests { Brief }
import ./helpers {
  close_after_one_vote, close_now, new_member, recall_by_form, start_voting, started_by,
}
import ./ideas
import ./main { play }
import ./organizing
import ./overview
import ./samples { Crew, crew_after_votes, crew_voting, crew_with_ideas }
import ./voting

with scenarios

fn expect_ranking(tab: BrowserTab) {
  expect tab.texts(css("td:nth-child(1)")) == ["1", "2", "3", "3"]
  expect tab.texts(css("td .note-name"))
    == ["Puffin", "Ferry Godmother", "Red Herring", "Tide & Seek"]
  expect tab.texts(css("td small")) == ["ann", "bo", "bo and cy", "cy"]
  expect tab.texts(css("td:nth-child(3)")) == ["2", "3", "1", "1"]
  expect tab.texts(css("td:nth-child(4)")) == ["3", "1", "1", "1"]
  expect tab.texts(css("td .score")) == ["2", "1", "0", "0"]
  expect tab.has_text(
    css(".counted"),
    "the 4 voters who ticked and then recalled, and leaves out 1 who",
  )
}

test "the results appear at the close, and not before" with test_tabs {
  play(() => {
    (Crew { id, ann, .. }, _) = crew_after_votes()
    wait(25h + 59m)
    tab = ann.open_tab("/contests/{id}")
    expect tab.is_visible("Your vote is in") and tab.is_visible("4 of 5 finished voting")
    tab.click("Close now")
    expect tab.is_visible("The result will rest on 4 votes, and the contest can't be reopened.")
    tab.click("Keep it open")
    wait(2m)
    expect tab.texts(css(".winners .note-name")) == ["Puffin"]
    expect tab.is_visible("2 of 3 voters both liked and remembered it.")
    expect tab.count(css(".basis")) == 0 and not tab.is_visible("Hold a final")
    expect_ranking(tab)
    expect tab.attribute(css("tr:first-child .fill"), "style") is some(style)
      and style.contains("50%")
    expect tab.texts(css(".members .badge")).last() == "Only ticked"
    tab.click("Your recall")
    expect tab.texts(css(".misses li")) == ["Fairy Godmother"]
  })
}

test "a late voter has to recall before seeing the results, and doesn't change them"
    with test_tabs {
  play(() => {
    (crew, ed) = crew_after_votes()
    wait(26h)
    tab = ed.open_tab("/contests/{crew.id}")
    expect tab.is_visible(
      "The contest has closed, so this won't count. Save it to see the results."
    )
    expect not tab.received_text().contains("Puffin")
    recall_by_form(tab, "Ferry Godmother")
    expect_ranking(tab)
  })
}

test "an organizer who closes early is told who is left out, and still has to wait" with test_tabs {
  play(() => {
    Crew { id, ann, bo, .. } = crew_voting()
    ann.send(Server.voting.tick(id, ["Red Herring"]))
    tab = ann.open_tab("/contests/{id}")
    tab.click("Close now")
    expect tab.is_visible("1 voter has ticked but not yet recalled, and won't be counted.")
    tab.click("Close the contest")
    expect tab.is_visible("Now sleep on it") and not tab.is_visible("Close now")
    expect bo.open_tab("/contests/{id}").is_visible("Nothing stuck")
    expect bo.send(Server.voting.tick(id, [])) fails e and e.message.contains("too late")
  })
}

test "only the organizer can close, and not if someone has ticked since they looked" {
  play(() => {
    Crew { id, ann, bo, .. } = crew_voting()
    closing = Server.organizing.close(id, Seen.of(0))
    expect bo.send(closing) fails e and e.kind is :forbidden
    bo.send(Server.voting.tick(id, []))
    expect ann.send(closing) fails e and e.code == "changed_elsewhere"
    close_now(ann, id, unfinished: 1)
    expect ann.send(closing) fails e and e.message == "This contest has already closed."
  })
}

test "names that tie win together" with test_tabs {
  play(() => {
    Crew { id, ann, cy, .. } = crew_voting()
    close_after_one_vote(ann, id, ann, ["Red Herring", "Tide & Seek"])
    tab = cy.open_tab("/contests/{id}")
    expect tab.is_visible("2 names tied") and not tab.is_visible("Your recall")
    expect tab.texts(css(".winners .note-name")) == ["Red Herring", "Tide & Seek"]
  })
}

test "a name's voters leave out just those of its authors who were counted" with test_tabs {
  play(() => {
    Crew { id, ann, bo, cy } = crew_voting()
    names: List<Text> = ["Ferry Godmother", "Red Herring", "Tide & Seek"]
    ann.send(Server.voting.tick(id, names))
    for author in [bo, cy] { author.send(Server.voting.tick(id, [])) }
    wait(24h)
    ann.send(Server.voting.recall(id, names))
    bo.send(Server.voting.recall(id, []))
    close_now(ann, id, unfinished: 1)
    cy.send(Server.voting.recall(id, []))  // This is too late to count.
    expect ann.open_tab("/contests/{id}").texts(css(".support")) == [
      "1 of 1 voter both liked and remembered it.",
      "1 of 1 voter both liked and remembered it.",
      "1 of 2 voters both liked and remembered it.",
    ]
  })
}

test "the chart puts each name above its likes and level with its recalls" with test_tabs {
  play(() => {
    (Crew { id, ann, .. }, _) = crew_after_votes()
    wait(26h)
    tab = ann.open_tab("/contests/{id}")
    expect tab.texts(css(".wide-only .label")) == ["Puffin", "Ferry Godmother", "Red Herring +1"]
    expect tab.texts(css(".wide-only .winner .label")) == ["Puffin"]
    expect_dot(tab, "Puffin", liked: 2, recalled: 3)
    expect_dot(tab, "Ferry Godmother", liked: 3, recalled: 1)
    expect_dot(tab, "Red Herring and Tide & Seek", liked: 1, recalled: 1)
  })
}

fn expect_dot(tab: BrowserTab, names: Str, liked: Int, recalled: Int) {
  dot = css(".wide-only [aria-label='{names}: liked by {liked}, remembered by {recalled}']")
  expect tab.attribute(dot, "cx") == tab.attribute(css(".wide-only .x-mark", text: "{liked}"), "x")
  expect tab.attribute(dot, "cy")
    == tab.attribute(css(".wide-only .y-mark", text: "{recalled}"), "y")
}

// This measures what a real browser draws.
pub fn expect_clear_labels(tab: BrowserTab, chart: Str) {
  labels = tab.bounding_boxes(css("{chart} .label"))
  dots = tab.bounding_boxes(css("{chart} circle"))
  for i, label in labels {
    expect not dots.any(dot => dot.overlaps(label))
    expect not labels[..i].any(other => other.overlaps(label))
  }
}

test "a label in wide letters stays off its dot" with test_tabs {
  wide = each("HOMEWARD MOONWALK", "ЖЖЖЩЩЩЮЮЮ ШШШ", "a⸻⸻⸻⸻⸻")
  play(() => {
    Crew { id, ann, bo, cy } = crew_with_ideas()
    ann.send(Server.ideas.suggest(id, wide))
    start_voting(ann, id)
    for voter in [bo, cy] { voter.send(Server.voting.tick(id, [wide, "Puffin"])) }
    wait(24h)
    bo.send(Server.voting.recall(id, [wide]))
    cy.send(Server.voting.recall(id, ["Puffin", wide]))
    close_now(ann, id)
    tab = ann.open_tab("/contests/{id}")
    for (chart, width) in [(".wide-only", 1280), (".narrow-only", 390)] {
      tab.resize(width, 900)
      expect tab.texts(css("{chart} .winner .label")) == [wide]
      expect_clear_labels(tab, chart)
    }
  })
}

data Reception { liked: Int, recalled: Int, score: Int }

// Names 0 and 1 tie for first, in the thick of the rest. Two others share the second one's dot.
fn reception(name: Int) -> Reception {
  match name {
    0 => Reception { liked: 33, recalled: 12, score: 11 }
    1 => Reception { liked: 35, recalled: 13, score: 11 }
    2 => Reception { liked: 60, recalled: 9, score: 8 }
    3 => Reception { liked: 21, recalled: 22, score: 7 }
    else => {
      recalled = 2 + name * 7 % 11 + name * 5 % 9
      Reception { liked: 12 + name * 13 % 23 + name * 11 % 19, recalled, score: recalled / 2 }
    }
  }
}

// A closed contest with 200 names and 100 voters, of whom the last 20 are the authors.
pub fn crowded_contest() -> (Text, TestClient) {
  ann = joined("ann")
  id = ann.send(Server.contests.start(Brief { title: "Our boat", description: "", ideas_each: 10 }))
  voters = List.filled_by(100, i => new_member(ann, id, "voter{i}"))
  numbers = List.filled_by(200, i => Int(i))
  names = numbers.map(i => Text(["HOMEWARD MOONWALK", "Puffin"].get(i) else "Gannet {i}"))
  for i, name in names { voters[80 + i / 10].send(Server.ideas.suggest(id, name)) }
  start_voting(ann, id)
  for v, voter in voters {
    voter.send(
      Server.voting.tick(id, numbers.filter(i => v < reception(i).liked).map(i => names[i]))
    )
  }

  wait(24h)
  for v, voter in voters {
    typed = numbers.filter(i => {
      Reception { liked, recalled, score } = reception(i)
      liked - score <= v < liked - score + recalled
    })

    voter.send(Server.voting.recall(id, typed.map(i => names[i])))
  }

  close_now(ann, id)
  (id, ann)
}

test "two leaders in a crowd are each labeled and pointed to, and the dots fill the chart"
    with test_tabs {
  set_time_limit(5m)
  play(() => {
    (id, ann) = crowded_contest()
    tab = ann.open_tab("/contests/{id}")
    for (chart, width) in [(".wide-only", 1280), (".narrow-only", 390)] {
      tab.resize(width, 900)
      expect tab.texts(css("{chart} .winner .label")) == ["HOMEWARD MOONWALK", "Puffin +2"]
      expect_clear_labels(tab, chart)

      pointers = tab.bounding_boxes(css("{chart} .pointer"))
      labels = tab.bounding_boxes(css("{chart} .winner .label"))
      for i, dot in tab.bounding_boxes(css("{chart} .winner circle")) {
        expect touches(pointers[i], dot) and touches(pointers[i], labels[i])
      }

      heights = tab.bounding_boxes(css("{chart} circle")).map(dot => dot.y)
      spread = (heights.max() else 0.0) - (heights.min() else 0.0)
      expect spread > 0.6 * tab.bounding_box(css("{chart} .frame")).height
    }
  })
}

fn touches(a: BoundingBox, b: BoundingBox) -> Bool {
  BoundingBox { x: a.x - 2.0, y: a.y - 2.0, width: a.width + 4.0, height: a.height + 4.0 }.overlaps(
    b
  )
}

test "another contest's names and votes stay out of the results" with test_tabs {
  play(() => {
    (Crew { id, ann, .. }, _) = crew_after_votes()
    other = started_by(ann, "Our band")
    flo = new_member(ann, other, "flo")
    for name in ["Puffin", "The Gannets"] { ann.send(Server.ideas.suggest(other, name)) }
    start_voting(ann, other)
    flo.send(Server.voting.tick(other, ["Puffin"]))
    wait(26h)
    flo.send(Server.voting.recall(other, ["Puffin"]))
    expect_ranking(ann.open_tab("/contests/{id}"))
  })
}

// The store's own time stands still through a step of up to a minute, and follows a larger one.
test "nothing counts after the close, even if the server's clock is set back" {
  play(() => {
    (Crew { id, ann, .. }, ed) = crew_after_votes()
    wait(26h + 10s)
    before = ann.send(Server.overview.show(id)).step
    expect before is :results(_, _)
    move_clock(0s - each(40s, 1h))
    ed.send(Server.voting.recall(id, ["Ferry Godmother"]))
    expect ann.send(Server.organizing.extend(id, Clock.now() + 2h)) fails e
      and e.message == "This contest has already closed."
    wait(1m)
    expect ann.send(Server.overview.show(id)).step == before
  })
}

test "an organizer can't both see the results and put off the close" {
  play(() => {
    Crew { id, ann, .. } = crew_voting()
    close = ann.send(Server.overview.show(id)).schedule.closes_at() else panic("it's under way")
    wait(close - Clock.now() - 1ms * each(0..4))

    // She looks every millisecond while the extension is being saved.
    replies = tasks.map_index(10, i => {
      if i == 0 {
        return ann.post_call(Server.organizing.extend(id, close + 1h))
      }

      wait(1ms * i)
      ann.post_call(Server.overview.show(id))
    })

    is_extended = replies[0].status() == 200
    expect not (is_extended and replies.any(reply => reply.contains("ranking")))
    wait(5s)
    expect (ann.send(Server.overview.show(id)).step is :results(_, _)) != is_extended
  })
}

test "the results appear even if the server was down at the close" {
  play(() => {
    Crew { id, ann, .. } = crew_voting()
    kill()
    wait(60h)
    start([])
    expect becomes_true(2s, () => ann.send(Server.overview.show(id)).step is :results(_, _))
  })
}
