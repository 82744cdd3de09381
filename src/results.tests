import calls
import tasks
import test_tabs { BrowserTab, css }
import server/scenarios { wait }
import ./helpers {
  close_after_one_vote, close_now, new_member, recall_by_form, start_voting, started_by,
}
import ./ideas
import ./main { play }
import ./samples { Crew, crew_after_votes, crew_voting, crew_with_one_idea_each }
import ./voting

with scenarios

fn expect_ranking(tab: BrowserTab) {
  expect tab.texts(css("td:nth-child(1)")) == ["1", "2", "3", "3"]
  expect tab.texts(css("td .note-name"))
    == ["Puffin", "Ferry Godmother", "Red Herring", "Tide & Seek"]
  expect tab.texts(css("td small")) == ["ann", "bo", "bo and cy", "cy"]
  expect tab.texts(css("td:nth-child(3)")) == ["2", "3", "1", "1"]
  expect tab.texts(css("td:nth-child(4)")) == ["3", "1", "1", "1"]
  expect tab.texts(css("td .score")) == ["2", "1", "0", "0"]
  expect tab.has_text(
    css(".counted"),
    "the 4 voters who ticked and then recalled, and leaves out 1 who",
  )
}

test "the results appear at the close, and not before" with test_tabs {
  play(() => {
    (Crew { id, ann, .. }, _) = crew_after_votes()
    wait(25h + 59m)
    tab = ann.open_tab("/contests/{id}")
    expect tab.is_visible("Your vote is in") and tab.is_visible("4 of 5 finished voting")
    tab.click("Close now")
    expect tab.is_visible("The result will rest on 4 votes, and the contest can't be reopened.")
    tab.click("Keep it open")
    wait(2m)
    expect tab.texts(css(".winners .note-name")) == ["Puffin"]
    expect tab.is_visible("2 of 3 voters both liked and remembered it.")
    expect tab.count(css(".basis")) == 0 and not tab.is_visible("Hold a final")
    expect_ranking(tab)
    expect tab.attribute(css("tr:first-child .fill"), "style") is some(style)
      and style.contains("50%")
    expect tab.texts(css(".members .badge")).last() == "Only ticked"
    tab.click("Your recall")
    expect tab.texts(css(".misses li")) == ["Fairy Godmother"]
  })
}

test "a late voter has to recall before seeing the results, and doesn't change them"
    with test_tabs {
  play(() => {
    (crew, ed) = crew_after_votes()
    wait(26h)
    tab = ed.open_tab("/contests/{crew.id}")
    expect tab.is_visible(
      "The contest has closed, so this won't count. Save it to see the results."
    )
    expect not tab.received_text().contains("Puffin")
    recall_by_form(tab, "Ferry Godmother")
    expect_ranking(tab)
  })
}

test "a voter who was cut off by an early close still gets his recap" with test_tabs {
  play(() => {
    Crew { id, ann, bo, .. } = crew_with_one_idea_each()
    start_voting(ann, id)
    bo.send(Server.voting.tick(id, ["Puffin"]))
    close_now(ann, id, unfinished: 1)
    waiting = bo.open_tab("/contests/{id}")
    expect waiting.is_visible(
      "The organizer closed the contest early, so your vote won't count. You'll see the results once you've tried your recall."
    )
    waiting.close()

    wait(24h)
    tab = bo.open_tab("/contests/{id}")
    recall_by_form(tab, "Puffin")
    expect tab.is_visible("Nothing stuck") and tab.count(css("figure")) == 0
    expect tab.texts(css(".members .badge")) == ["Didn't vote", "Recalled late", "Didn't vote"]
    tab.click("Your recall")
    expect tab.texts(css(".group h3, .group li")) == [
      "You liked and remembered (1)",
      "Puffin",
      "These passed you by (1)",
      "Tide & Seek",
      "Your own, which you can't score for (1)",
      "Red Herring",
    ]
  })
}

test "names that tie are shown side by side, even to a member who didn't vote" with test_tabs {
  play(() => {
    Crew { id, ann, cy, .. } = crew_voting()
    close_after_one_vote(ann, id, ann, ["Red Herring", "Tide & Seek"])
    tab = cy.open_tab("/contests/{id}")
    expect tab.is_visible("2 names tied") and not tab.is_visible("Your recall")
    expect tab.texts(css(".winners .note-name")) == ["Red Herring", "Tide & Seek"]
  })
}

test "a name's voters leave out just those of its authors who were counted" with test_tabs {
  play(() => {
    Crew { id, ann, bo, cy } = crew_voting()
    names: List<Text> = ["Ferry Godmother", "Red Herring", "Tide & Seek"]
    ann.send(Server.voting.tick(id, names))
    for author in [bo, cy] { author.send(Server.voting.tick(id, [])) }
    wait(24h)
    ann.send(Server.voting.recall(id, names))
    bo.send(Server.voting.recall(id, []))
    close_now(ann, id, unfinished: 1)
    cy.send(Server.voting.recall(id, []))  // This is too late to count.
    expect ann.open_tab("/contests/{id}").texts(css(".support")) == [
      "1 of 1 voter both liked and remembered it.",
      "1 of 1 voter both liked and remembered it.",
      "1 of 2 voters both liked and remembered it.",
    ]
  })
}

test "another contest's names and votes stay out of the results" with test_tabs {
  play(() => {
    (Crew { id, ann, .. }, _) = crew_after_votes()
    other = started_by(ann, "Our band")
    flo = new_member(ann, other, "flo")
    for name in ["Puffin", "The Gannets"] { ann.send(Server.ideas.suggest(other, name)) }
    start_voting(ann, other)
    flo.send(Server.voting.tick(other, ["Puffin"]))
    wait(26h)
    flo.send(Server.voting.recall(other, ["Puffin"]))
    expect_ranking(ann.open_tab("/contests/{id}"))
  })
}
