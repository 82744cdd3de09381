import calls
import tasks
import test_tabs { css, open_tab }
import server/scenarios { wait }
import ./account { join_by_form, joined }
import ./finals
import ./helpers { cards, close_after_one_vote, code_of, new_member, open_final, started_by }
import ./invitations
import ./main { play }
import ./samples { Crew, Team, crew_voting, tied_team }
import ./voting

with scenarios

test "a newcomer starts two contests, and sees the newest first" with test_tabs {
  play(() => {
    tab = open_tab("/")
    join_by_form(tab, "ann")
    expect tab.is_visible("No contests yet")
    for title in ["Our boat", "Our band"] {
      tab.click("Start a contest")
      tab.type("What needs a name?", title)
      tab.click("Start the contest")
      tab.visit("/")
    }

    expect tab.texts(css(".contest h2")) == ["Our band", "Our boat"]
    expect joined("bo").send(Server.contests.mine()).is_empty()
  })
}

test "a contest needs a title" with test_tabs {
  play(() => {
    tab = joined("ann").open_tab("/new")
    tab.type("What needs a name?", " ")
    tab.click("Start the contest")
    expect tab.is_visible("Say what needs a name, in up to 80 characters.")
  })
}

test "a person can start 50 contests a day, however many they ask for at once" {
  play(() => {
    (ann, bo) = (joined("ann"), joined("bo"))
    starting = Server.contests.start(Brief { title: "Our boat", description: "" })
    replies = tasks.map_index(55, _ => ann.post_call(starting))
    expect replies.count(reply => reply.status() == 200) == 50

    // Joining someone else's doesn't count.
    for contest in ann.send(Server.contests.mine()) {
      _ = bo.send(Server.invitations.accept(code_of(ann, contest.id)))
    }

    _ = bo.send(starting)
    wait(23h + 59m)
    expect ann.send(starting) fails e
      and e.message == "You can start up to 50 contests a day. Try again tomorrow."
    wait(1m)
    _ = ann.send(starting)
  })
}

test "the home screen says what each contest is waiting for" with test_tabs {
  play(() => {
    Crew { id, bo, .. } = crew_voting()
    _ = started_by(bo, "Our band")
    expect cards(bo) == ["Open for your ideas", "Your turn to tick"]
    bo.send(Server.voting.tick(id, []))
    expect cards(bo)[1] == "Come back Mar 2, 9:00 AM"
    wait(24h)
    expect cards(bo)[1] == "Your turn to recall"
    bo.send(Server.voting.recall(id, []))

    wait(25h + 59m)
    tab = bo.open_tab("/")
    expect tab.texts(css(".contest p"))
      == ["Organized by bo · 1 member", "Organized by ann · 3 members"]
    expect tab.is_visible("Waiting for the close")
    wait(2m)
    expect tab.is_visible("The results are in")
  })
}

test "the home screen says whose turn it is to pick" with test_tabs {
  play(() => {
    Team { id, ann, bo, ed, flo, .. } = tied_team()
    open_final(ann, id)
    gus = new_member(ann, id, "gus")
    bo.send(Server.finals.pick(id, "Puffin"))
    expect cards(flo) == ["Tied: Nimbus, Puffin", "Your turn to pick"]
    expect cards(ed) == ["Your turn to recall"]
    for member in [bo, gus] {
      expect cards(member) == ["Tied: Nimbus, Puffin", "Waiting for the final to end"]
    }

    ed.send(Server.voting.recall(id, []))
    expect cards(ed) == ["Tied: Nimbus, Puffin", "Your turn to pick"]
    wait(24h - 1m)
    tab = flo.open_tab("/")
    expect tab.texts(css(".badge.due")) == ["Your turn to pick"]
    wait(2m)
    expect tab.is_visible("The results are in")
  })
}

test "someone who suggested every finalist isn't asked to pick, or waited for" with test_tabs {
  play(() => {
    Crew { id, ann, cy, .. } = crew_voting()
    close_after_one_vote(ann, id, ann, ["Red Herring", "Tide & Seek"])
    open_final(ann, id)
    expect cards(cy) == ["Tied: Red Herring, Tide & Seek", "Waiting for the final to end"]
    tab = cy.open_tab("/contests/{id}")
    expect tab.is_visible("You suggested every finalist, so you have nothing to pick.")
    expect tab.is_visible("0 of 2 picked") and tab.is_visible("Yet to pick: ann and bo")

    // The list has Bo's spelling of this one.
    expect cy.send(Server.finals.pick(id, "Red Herring")) fails e
      and e.message == "You can't pick a name that you suggested."
  })
}
