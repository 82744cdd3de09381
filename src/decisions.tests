import calls
import test_tabs { css }
import server/scenarios { wait }
import ./finals
import ./helpers {
  cards, close_after_one_vote, end_final, new_member, open_final, pick_by_form, recall_by_form,
  refusal, rule_out_by_form, start_voting,
}
import ./main { play }
import ./rulings
import ./samples {
  Crew, Team, cast_picks, crew_voting, crew_with_one_idea_each, decision_for, tied_team,
}

with scenarios

test "a final is opened, picked in and won, on screens that follow it" with test_tabs {
  play(() => {
    Team { id, ann, bo, cy, di, flo, .. } = tied_team()
    tab = ann.open_tab("/contests/{id}")
    expect not bo.open_tab("/contests/{id}").is_visible("Hold a final")
    tab.click("Hold a final")
    tab.type("Picks are due on", "2027-03-01")
    tab.click("Open the final")
    expect tab.is_visible("That time has already passed.")
    tab.type("Picks are due on", "2027-03-02")
    tab.type("At", "09:10")
    tab.click("Open the final")
    expect tab.is_visible("It ends on Mar 2, 9:10 AM. The totals are hidden until then.")
    expect tab.is_visible("2 names tied")
      and tab.texts(css(".running .note small")) == ["Your idea"]
    for gone in ["Hold a final", "Pick Puffin", "Rule out Orbit"] {
      expect not tab.is_visible(gone)
    }

    for member in [cy, flo] { member.send(Server.finals.pick(id, "Nimbus")) }
    for member in [bo, di] { member.send(Server.finals.pick(id, "Puffin")) }
    pick_by_form(tab, "Nimbus")
    expect tab.is_visible("You picked “Nimbus”.") and not tab.is_visible("Pick Nimbus")
    expect tab.texts(css(".progress > *"))
      == ["5 of 6 picked", "Picked: ann, bo, cy, di, and flo", "Yet to pick: ed"]
    expect tab.count(css(".total")) == 0

    watching = new_member(ann, id, "gus").open_tab("/contests/{id}")
    expect watching.is_visible("You joined after this final opened, so you can only watch.")
    expect not watching.is_visible("Pick Nimbus") and not watching.is_visible("End now")

    wait(10m)
    for screen in [tab, watching] {
      expect screen.texts(css(".winners .note-name")) == ["Nimbus"]
      expect screen.is_visible("It wins on picks, 3 to 2.")
      expect screen.texts(css(".ended li span")) == ["Nimbus", "3 picks", "Puffin", "2 picks"]
      expect screen.texts(css(".wide-only .winner .label")) == ["Nimbus"]
    }

    expect tab.is_visible("You picked “Nimbus”.") and watching.count(css(".own-pick")) == 0
  })
}

test "the organizer ends a final early, and the page says that recall decided" with test_tabs {
  play(() => {
    Team { id, ann, bo, .. } = tied_team()
    open_final(ann, id)
    bo.send(Server.finals.pick(id, "Puffin"))
    tab = ann.open_tab("/contests/{id}")
    pick_by_form(tab, "Nimbus")
    tab.click("End now")
    tab.click("End the final")
    expect tab.texts(css(".winners .note-name")) == ["Puffin"]
    expect tab.is_visible("It wins on recall, 3 to 2, as the picks were level.")
    expect tab.texts(css(".total")) == ["1 pick", "1 pick"] and not tab.is_visible("Hold a final")
  })
}

test "a final in which everyone has picked runs until it's ended" with test_tabs {
  play(() => {
    Crew { id, ann, bo, cy } = crew_with_one_idea_each()
    start_voting(ann, id)
    close_after_one_vote(ann, id, ann, ["Red Herring", "Tide & Seek"])
    open_final(ann, id)
    picking = bo.open_tab("/contests/{id}")
    expect picking.texts(css(".running .note > *"))
      == ["Red Herring", "Your idea", "Tide & Seek", "Pick"]
    expect not picking.is_visible("Pick Red Herring")
    pick_by_form(picking, "Tide & Seek")
    picking.close()
    for member in [cy, ann] { member.send(Server.finals.pick(id, "Red Herring")) }

    wait(1h)
    expect cards(ann) == ["Tied: Red Herring, Tide & Seek", "Waiting for the final to end"]
    tab = ann.open_tab("/contests/{id}")
    expect tab.is_visible("3 of 3 picked")
    for target in ["End now", "End the final"] { tab.click(target) }
    expect tab.is_visible("It wins on picks, 2 to 1.")
    expect cards(ann) == ["The name that stuck: Red Herring", "The results are in"]
  })
}

test "an earlier final stays on show, and a lot's winner is the same after a reload"
    with test_tabs {
  play(() => {
    team = tied_team()
    Team { id, ann, .. } = team
    open_final(ann, id)
    cast_picks(team)
    end_final(ann, id)
    tab = ann.open_tab("/contests/{id}")
    rule_out_by_form(tab, "Nimbus", "Taken")
    expect tab.texts(css(".winners .note-name")) == ["Puffin"]
    expect tab.is_visible("It's the only finalist that hasn't been ruled out.")
    rule_out_by_form(tab, "Puffin", "Taken")
    expect tab.texts(css(".winners .note-name")) == ["Ember", "Lark"]

    for target in ["Hold a final", "Open the final", "End now", "End the final"] {
      tab.click(target)
    }

    expect tab.is_visible("It wins by lot, as the picks and the recall were level.")
    lucky = tab.texts(css(".winners .note-name"))
    tab.reload()
    expect lucky.size == 1 and tab.texts(css(".winners .note-name")) == lucky
    expect tab.texts(css(".ended h2")) == ["Final 2", "Final 1"]
    expect tab.texts(css(".total")) == ["0 picks", "0 picks", "3 picks", "2 picks"]
    expect tab.is_visible("“Nimbus” came first on picks, 3 to 2.")
    expect tab.texts(css(".ended small")) == ["Ruled out", "Ruled out"]
  })
}

test "a voter who owes his recall learns nothing of a final, and takes part once it's saved"
    with test_tabs {
  play(() => {
    Team { id, ann, ed, .. } = tied_team()
    ann.send(Server.rulings.rule_out(id, "Lark", "Too like Puffin"))
    open_final(ann, id)
    tab = ed.open_tab("/")
    tab.click("Our boat")
    expect tab.is_visible("Which names do you remember?") and not tab.screen().contains("final")
    for word in ["Puffin", "Nimbus", "Ember", "Lark", "Orbit", "Too like"] {
      expect not tab.received_text().contains(word)
    }

    for name in ["Puffin", "Zebra"] {
      expect refusal(() => ed.send(Server.finals.pick(id, name)))
        == "The list is hidden until you've saved your recall."
    }

    recall_by_form(tab, "Puffin")
    expect tab.is_visible("Ruled out: Too like Puffin")
    pick_by_form(tab, "Puffin")
    wait(24h - 1m)
    expect decision_for(ed, id).ended.is_empty()
    wait(2m)
    expect tab.texts(css(".winners .note-name")) == ["Puffin"]
    expect tab.is_visible("It wins on picks, 1 to 0.")
  })
}

test "after ruling out one of three leaders, the organizer holds a final of the other two"
    with test_tabs {
  play(() => {
    Crew { id, ann, .. } = crew_voting()
    names: List<Text> = ["Ferry Godmother", "Red Herring", "Tide & Seek"]
    close_after_one_vote(ann, id, ann, names)
    tab = ann.open_tab("/contests/{id}")
    expect tab.texts(css(".wide-only .winner .label")) == names
    rule_out_by_form(tab, "Red Herring", "Taken")
    expect tab.texts(css(".wide-only .winner .label")) == ["Ferry Godmother", "Tide & Seek +1"]
    tab.click("Hold a final")
    tab.click("Open the final")
    expect tab.texts(css(".running .note-name")) == ["Ferry Godmother", "Tide & Seek"]

    // A lost reply doesn't cost her the pick, or show as a refusal.
    tab.click("Pick Tide & Seek")
    tab.set_network(:lost_reply(1))
    tab.click("Save my pick")
    wait(45s)
    expect tab.is_visible("You picked “Tide & Seek”.") and not tab.screen().contains("already")
  })
}
