import calls
import json
import tasks
import test_tabs { css }
import server/scenarios { becomes_true }
import ./helpers { body, close_now, refusal, rule_out_by_form }
import ./main { play }
import ./samples { Crew, Team, crew_voting, decision_for, tied_team }
import ./verdicts { RuledOut }
import ./voting

with scenarios

test "as names are ruled out, the best of the rest lead, until none has scored" {
  play(() => {
    Team { id, ann, bo, .. } = tied_team()
    expect decision_for(bo, id).verdict == :tied(["Nimbus", "Puffin"])
    ann.send(Server.rulings.rule_out(id, "Puffin", "It's a trademark"))
    expect decision_for(bo, id).verdict == :won("Nimbus", :score)
    expect decision_for(bo, id).rulings == [RuledOut { name: "Puffin", reason: "It's a trademark" }]
    ann.send(Server.rulings.rule_out(id, "Nimbus", "Taken"))
    expect decision_for(bo, id).verdict == :tied(["Ember", "Lark"])
    for name in ["Ember", "Lark"] { ann.send(Server.rulings.rule_out(id, name, "Taken")) }
    expect decision_for(bo, id).verdict == :no_winner
  })
}

test "only the organizer rules out a name that's on the list, once, however often she asks" {
  play(() => {
    Team { id, ann, bo, .. } = tied_team()
    ruling = Server.rulings.rule_out(id, "Puffin", "It's a trademark")
    expect refusal(() => bo.send(ruling)) == "Only the organizer can do that."
    expect tasks.map_index(3, _ => ann.post_call(ruling)).count(it => it.status() < 300) == 1
    expect refusal(() => ann.send(ruling)) == "That name has already been ruled out."
    expect refusal(() => ann.send(Server.rulings.rule_out(id, "Zebra", "Taken")))
      == "That name isn't on the list."
    expect decision_for(bo, id).rulings.size == 1
  })
}

test "a reason has up to 200 characters, and isn't blank" {
  play(() => {
    Team { id, ann, .. } = tied_team()
    for reason in ["", " \u{a0}\n", "é".repeat(201)] {
      body = json.fill(`{"id": ?, "name": "Puffin", "reason": ?}`, id, reason)
      expect ann.post("/_calls/rulings/rule_out", body).contains("reason of up to 200 characters")
    }

    expect decision_for(ann, id).rulings.is_empty()
    ann.send(Server.rulings.rule_out(id, "Puffin", "é".repeat(200)))
  })
}

test "no name is ruled out before the close, or by an organizer who owes her recall" {
  name = each("Puffin", "Zebra")
  play(() => {
    Crew { id, ann, .. } = crew_voting()
    ruling = Server.rulings.rule_out(id, name, "Taken")
    expect refusal(() => ann.send(ruling)) == "This contest hasn't closed yet."
    ann.send(Server.voting.tick(id, []))
    close_now(ann, id, unfinished: 1)
    expect refusal(() => ann.send(ruling)) == "The list is hidden until you've saved your recall."
  })
}

test "the organizer confirms a ruling, and everyone sees the reason and the new winner"
    with test_tabs {
  play(() => {
    Team { id, ann, bo, .. } = tied_team()
    (tab, watching) = (ann.open_tab("/contests/{id}"), bo.open_tab("/contests/{id}"))
    expect watching.is_visible("2 names tied") and not watching.is_visible("Rule out Puffin")
    rule_out_by_form(tab, "Puffin", " ")
    expect tab.is_visible("Give a reason of up to 200 characters.")
    expect tab.has_text(css("dialog"), "This can't be undone.")
    tab.click("Keep it")
    expect decision_for(ann, id).rulings.is_empty()

    rule_out_by_form(tab, "Puffin", "It's a trademark")
    expect tab.count(css("dialog")) == 0 and not tab.is_visible("Rule out Puffin")
    expect becomes_true(15s, () => watching.is_visible("The name that stuck"))
    expect watching.texts(css(".winners .note-name")) == ["Nimbus"]
    expect watching.is_visible("2 of 3 voters both liked and remembered it.")
    expect watching.is_visible("It's the highest-scoring name that hasn't been ruled out.")
    expect watching.texts(css("tr:has(.ruled-out) td:first-child")) == ["1"]
    expect watching.texts(css(".ruled-out > *")) == ["Puffin", "ann", "Ruled out: It's a trademark"]
    expect watching.texts(css(".wide-only .winner .label")) == ["Nimbus"]
    expect watching.count(css(".wide-only .winner circle")) == 1

    for name in ["Nimbus", "Ember", "Lark"] { rule_out_by_form(tab, name, "Taken") }
    expect tab.is_visible("Every name that scored has been ruled out.")
    expect tab.count(css(".winner")) == 0
  })
}
