import test_tabs { css, open_blank_tab }
import server/scenarios { becomes_true, wait }
import ./account { sign_in_by_form }
import ./helpers { cards, close_now, own_ideas, start_voting, started_by, submit_ticks, vote }
import ./ideas
import ./main { play }
import ./samples { Crew, crew_voting, crew_with_ideas, crew_with_one_idea_each }
import ./voting

with scenarios

test "the organizer opens the voting in their own time zone, and extends it" with test_tabs {
  play(() => {
    Crew { id, bo, .. } = crew_with_ideas()
    tab = open_blank_tab()
    tab.set_time_zone("Asia/Tokyo")
    tab.visit("/contests/{id}")
    sign_in_by_form(tab, "ann", "a-password")
    tab.click("Open the voting")
    tab.type("Ticks are due on", "2027-02-28")
    tab.click("Open it")
    expect tab.is_visible("That time has already passed.")
    tab.type("Ticks are due on", "2027-03-03")
    tab.click("Open it")
    expect tab.texts(css(".timeline small"))
      == ["Finished", "By Mar 3, 5:00 PM", "A day after you tick", "Mar 5, 5:00 PM"]

    tab.click("Allow more time")
    tab.type("Ticks are due on", "2027-03-02")
    tab.click("Move the deadline")
    expect tab.is_visible("Choose a time that's later than the current deadline.")
    tab.type("Ticks are due on", "2027-03-08")
    tab.click("Move the deadline")
    expect bo.open_tab("/contests/{id}").is_visible("By Mar 8, 8:00 AM")
  })
}

test "each dialog for a deadline starts from a day that suits it" with test_tabs {
  play(() => {
    Crew { id, ann, .. } = crew_with_one_idea_each()
    tab = ann.open_tab("/contests/{id}")
    tab.click("Open the voting")
    expect tab.value("Ticks are due on") == "2027-03-04"
    for target in ["Open it", "Allow more time"] { tab.click(target) }
    expect tab.value("Ticks are due on") == "2027-03-05"
    tab.close()

    // Once the deadline has passed, it counts from today.
    vote(ann, id, ["Red Herring", "Tide & Seek"])
    wait(72h)
    later = ann.open_tab("/contests/{id}")
    later.click("Allow more time")
    expect later.value("Ticks are due on") == "2027-03-06"
    for target in ["Cancel", "Close now", "Close the contest", "Hold a final"] {
      later.click(target)
    }

    expect later.value("Picks are due on") == "2027-03-07"
  })
}

test "only the organizer sets the deadline, and only a sensible one" {
  play(() => {
    Crew { id, ann, bo, .. } = crew_with_ideas()
    soon = Clock.now() + 2h
    expect bo.send(Server.organizing.open_voting(id, soon)) fails e and e.kind is :forbidden
    expect ann.send(Server.organizing.extend(id, soon)) fails e
      and e.message.contains("hasn't opened")
    expect ann.send(Server.organizing.open_voting(id, soon + 9_000h)) fails e
      and e.message.contains("next year")
    expect ann.send(Server.organizing.open_voting(started_by(ann), soon)) fails e
      and e.message.contains("two ideas")

    ann.send(Server.organizing.open_voting(id, soon))
    expect ann.send(Server.organizing.open_voting(id, soon)) fails e
      and e.message.contains("already")
    expect bo.send(Server.organizing.extend(id, soon + 1h)) fails e and e.kind is :forbidden
  })
}

test "the list can't change once the voting is open" {
  play(() => {
    Crew { id, ann, bo, .. } = crew_with_ideas()
    take_back = Server.ideas.take_back(id, own_ideas(bo, id)[0].id)
    start_voting(ann, id)
    for call in [take_back, Server.ideas.suggest(id, "Latecomer")] {
      expect bo.send(call) fails e
        and e.message == "The voting has opened, so the list can't change."
    }
  })
}

test "an open screen follows the deadlines, and a closed contest can't be extended" with test_tabs {
  play(() => {
    Crew { id, ann, .. } = crew_voting()
    wait(49h + 58m)
    tab = ann.open_tab("/contests/{id}")
    expect tab.texts(css("[aria-current=step] strong")) == ["Recall"]
    wait(3m)
    expect tab.texts(css("[aria-current=step] strong")) == ["Results"]
    expect ann.send(Server.organizing.extend(id, Clock.now() + 2h)) fails e
      and e.message == "This contest has already closed."
  })
}

test "more time lets a member who missed the deadline tick, and puts off the close" with test_tabs {
  play(() => {
    Crew { id, ann, cy, .. } = crew_with_one_idea_each()
    start_voting(ann, id)
    opened = Clock.now()
    wait(3h)
    tab = cy.open_tab("/contests/{id}")
    expect tab.is_visible("The deadline for ticks has passed")
    ann.send(Server.organizing.extend(id, Clock.now() + 12h))
    expect becomes_true(5s, () => tab.is_visible("Ready to read 3 names?"))
    for target in ["Show me the list", "Puffin"] { tab.click(target) }
    submit_ticks(tab)
    tab.close()

    wait(24h)
    cy.send(Server.voting.recall(id, ["puffin"]))
    wait(opened + 62h - Clock.now())
    expect cards(cy) == ["Waiting for the close"]
    wait(2h)
    expect cards(cy) == ["The name that stuck: Puffin", "The results are in"]
  })
}

test "an organizer who closes early is told who is left out, and still has to wait" with test_tabs {
  play(() => {
    Crew { id, ann, bo, .. } = crew_voting()
    ann.send(Server.voting.tick(id, ["Red Herring"]))
    tab = ann.open_tab("/contests/{id}")
    tab.click("Close now")
    expect tab.is_visible("1 voter has ticked but not yet recalled, and won't be counted.")
    tab.click("Close the contest")
    expect tab.is_visible("Now sleep on it") and not tab.is_visible("Close now")
    expect bo.open_tab("/contests/{id}").is_visible("Nothing stuck")
    expect bo.send(Server.voting.tick(id, [])) fails e and e.message.contains("too late")
  })
}

test "only the organizer can close, and not if someone has ticked since they looked" {
  play(() => {
    Crew { id, ann, bo, .. } = crew_voting()
    closing = Server.organizing.close(id, Seen.of(0))
    expect bo.send(closing) fails e and e.kind is :forbidden
    bo.send(Server.voting.tick(id, []))
    expect ann.send(closing) fails e and e.code == "changed_elsewhere"
    close_now(ann, id, unfinished: 1)
    expect ann.send(closing) fails e and e.message == "This contest has already closed."
  })
}
