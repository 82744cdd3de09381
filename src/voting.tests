import tasks
import test_tabs { css }
import server/scenarios { becomes_true, wait }
import ./account { joined }
import ./main { play }
import ./organizing { Crew, crew_voting, crew_with_ideas }

with scenarios

// ## Ticking

test "a voter reads each name once, and ticking hides the list on all their screens"
    with test_tabs {
  play(() => {
    Crew { id, cy, .. } = crew_voting()
    (tab, phone) = (cy.open_tab("/contests/{id}"), cy.open_tab("/contests/{id}", browser: "phone"))
    expect tab.is_visible("Ready to read 4 names?") and not tab.is_visible("Puffin")
    phone.click("Show me the list")
    tab.click("Show me the list")
    expect tab.texts(css("label.note")).sorted() == ["Ferry Godmother", "Puffin"]
    expect tab.texts(css("div.note .note-name")).sorted() == ["Red Herring", "Tide & Seek"]

    for name in ["Puffin", "Ferry Godmother", "Puffin"] { tab.click(name) }
    tab.click("Submit my ticks")
    expect tab.is_visible("Submit 1 tick?")
    tab.click("Submit and hide the list")
    expect tab.has_text(css(".notice"), "from Mar 2, 9:00 AM.")
    expect tab.texts(css(".members .badge")) == ["Yet to tick", "Yet to tick", "Ticked"]
    expect becomes_true(15s, () => phone.is_visible("Now sleep on it"))
    expect tab.count(css(".note-name")) == 0 and phone.count(css(".note-name")) == 0
  })
}

test "only other people's listed names can be ticked, and only by a member" {
  play(() => {
    Crew { id, cy, .. } = crew_voting()
    expect cy.send(Server.voting.tick(id, ["Red Herring"])) fails e
      and e.message == "You can't tick a name that you suggested."
    expect cy.send(Server.voting.tick(id, ["Puffin", each("Puffin", "Albatross")])) fails e
      and e.message == "Tick only names that are on the list, once each."
    expect joined("mal").send(Server.voting.tick(id, ["Puffin"])) fails e and e.kind is :not_found
  })
}

test "of several sets of ticks that a voter sends at once, one is saved" {
  play(() => {
    Crew { id, cy, .. } = crew_voting()
    replies = tasks.map_index(3, _ => cy.post_call(Server.voting.tick(id, ["Puffin"])))
    expect replies.count(reply => reply.status() < 300) == 1
    expect replies.count(reply => reply.contains("already submitted your ticks")) == 2
  })
}

test "nobody can tick before the voting opens, or after ticks are due" with test_tabs {
  play(() => {
    Crew { id, ann, bo, .. } = crew_with_ideas()
    ticking = Server.voting.tick(id, ["Puffin"])
    expect bo.send(ticking) fails e and e.message == "The voting hasn't opened yet."
    ann.send(Server.organizing.open_voting(id, Clock.now() + 1m))
    tab = bo.open_tab("/contests/{id}")
    wait(61s)
    expect bo.send(ticking) fails e and e.message == "It's too late to tick in this contest."
    expect tab.is_visible("The deadline for ticks has passed")
  })
}
