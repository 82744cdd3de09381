import calls { CallError, Seen }
import json
import tasks
import test_tabs { BrowserTab, css }
import server/scenarios { TestClient, becomes_true, wait }
import ./account { joined }
import ./contests { started_by }
import ./decisions { Decision }
import ./ideas
import ./invitations { new_member }
import ./main { play }
import ./organizing { Crew, crew_voting }
import ./overview
import ./results { Results }
import ./verdicts { RuledOut }
import ./voting

with scenarios

pub data Team {
  id: Text,
  ann: TestClient,
  bo: TestClient,
  cy: TestClient,
  di: TestClient,
  ed: TestClient,
  flo: TestClient,
}

// A contest that Ann has closed, in which Puffin and Nimbus tie, and so do Ember and Lark below
// them. Ed still owes his recall, and Flo didn't vote.
pub fn tied_team() -> Team {
  ann = joined("ann")
  id = started_by(ann)
  [bo, cy, di, ed, flo] = ["bo", "cy", "di", "ed", "flo"].map(name => new_member(ann, id, name))
    else panic("there are five")
  for (author, name) in [
    (ann, "Puffin"),
    (bo, "Nimbus"),
    (cy, "Ember"),
    (di, "Lark"),
    (ed, "Orbit"),
  ] {
    author.send(Server.ideas.suggest(id, name))
  }

  ann.send(Server.organizing.open_voting(id, Clock.now() + 2h))
  ann.send(Server.voting.tick(id, ["Nimbus", "Ember"]))
  bo.send(Server.voting.tick(id, ["Puffin", "Lark"]))
  cy.send(Server.voting.tick(id, ["Puffin", "Nimbus"]))
  di.send(Server.voting.tick(id, ["Orbit"]))
  ed.send(Server.voting.tick(id, ["Puffin"]))
  wait(24h)
  ann.send(Server.voting.recall(id, ["Nimbus", "Ember"]))
  bo.send(Server.voting.recall(id, ["Puffin", "Lark"]))
  cy.send(Server.voting.recall(id, ["Puffin", "Nimbus"]))
  di.send(Server.voting.recall(id, ["Puffin"]))
  ann.send(Server.organizing.close(id, Seen.of(1)))
  Team { id, ann, bo, cy, di, ed, flo }
}

pub fn results_for(member: TestClient, id: Str) -> (Results, Decision) {
  :results(shown, decision) =
    member.send(Server.overview.show(id)).step else panic("they have no results")
  (shown, decision)
}

// What one of the team is shown. Each look also tests that the ranking is as it was at the close.
pub fn decision_for(member: TestClient, id: Str) -> Decision {
  (shown, decision) = results_for(member, id)
  expect shown.ranking.map(it => Text("{it.name} {it.rank} {it.liked} {it.recalled} {it.score}"))
    == ["Nimbus 1 2 2 2", "Puffin 1 2 3 2", "Ember 3 1 1 1", "Lark 3 1 1 1", "Orbit 5 1 0 0"]
  decision
}

// The message that a call is refused with.
pub fn refusal(send: fn() fails CallError) -> Text {
  send() catch e { return e.message }
  panic("it was accepted")
}

test "as names are ruled out, the best of the rest lead, until none has scored" {
  play(() => {
    Team { id, ann, bo, .. } = tied_team()
    expect decision_for(bo, id).verdict == :tied(["Nimbus", "Puffin"])
    ann.send(Server.rulings.rule_out(id, "Puffin", "It's a trademark"))
    expect decision_for(bo, id).verdict == :won("Nimbus", :score)
    expect decision_for(bo, id).rulings == [RuledOut { name: "Puffin", reason: "It's a trademark" }]
    ann.send(Server.rulings.rule_out(id, "Nimbus", "Taken"))
    expect decision_for(bo, id).verdict == :tied(["Ember", "Lark"])
    for name in ["Ember", "Lark"] { ann.send(Server.rulings.rule_out(id, name, "Taken")) }
    expect decision_for(bo, id).verdict == :no_winner
  })
}

test "only the organizer rules out a name that's on the list, once, however often she asks" {
  play(() => {
    Team { id, ann, bo, .. } = tied_team()
    ruling = Server.rulings.rule_out(id, "Puffin", "It's a trademark")
    expect refusal(() => bo.send(ruling)) == "Only the organizer can do that."
    expect tasks.map_index(3, _ => ann.post_call(ruling)).count(it => it.status() < 300) == 1
    expect refusal(() => ann.send(ruling)) == "That name has already been ruled out."
    expect refusal(() => ann.send(Server.rulings.rule_out(id, "Zebra", "Taken")))
      == "That name isn't on the list."
    expect decision_for(bo, id).rulings.size == 1
  })
}

test "a reason has up to 200 characters, and isn't blank" {
  play(() => {
    Team { id, ann, .. } = tied_team()
    for reason in ["", " \u{a0}\n", "é".repeat(201)] {
      body = json.fill(`{"id": ?, "name": "Puffin", "reason": ?}`, id, reason)
      expect ann.post("/_calls/rulings/rule_out", body).contains("reason of up to 200 characters")
    }

    expect decision_for(ann, id).rulings.is_empty()
    ann.send(Server.rulings.rule_out(id, "Puffin", "é".repeat(200)))
  })
}

test "no name is ruled out before the close, or by an organizer who owes her recall" {
  name = each("Puffin", "Zebra")
  play(() => {
    Crew { id, ann, .. } = crew_voting()
    ruling = Server.rulings.rule_out(id, name, "Taken")
    expect refusal(() => ann.send(ruling)) == "This contest hasn't closed yet."
    ann.send(Server.voting.tick(id, []))
    ann.send(Server.organizing.close(id, Seen.of(1)))
    expect refusal(() => ann.send(ruling)) == "The list is hidden until you've saved your recall."
  })
}

pub fn rule_out_by_form(tab: BrowserTab, name: Str, reason: Str) {
  tab.click("Rule out {name}")
  tab.type("Reason, which the members will see", reason)
  tab.click("Rule it out")
}

test "the organizer confirms a ruling, and everyone sees the reason and the new winner"
    with test_tabs {
  play(() => {
    Team { id, ann, bo, .. } = tied_team()
    (tab, watching) = (ann.open_tab("/contests/{id}"), bo.open_tab("/contests/{id}"))
    expect watching.is_visible("2 names tied") and not watching.is_visible("Rule out Puffin")
    rule_out_by_form(tab, "Puffin", " ")
    expect tab.is_visible("Give a reason of up to 200 characters.")
    expect tab.has_text(css("dialog"), "This can't be undone.")
    tab.click("Keep it")
    expect decision_for(ann, id).rulings.is_empty()

    rule_out_by_form(tab, "Puffin", "It's a trademark")
    expect tab.count(css("dialog")) == 0 and not tab.is_visible("Rule out Puffin")
    expect becomes_true(15s, () => watching.is_visible("The name that stuck"))
    expect watching.texts(css(".winners .note-name")) == ["Nimbus"]
    expect watching.is_visible("2 of 3 voters both liked and remembered it.")
    expect watching.is_visible("It's the highest-scoring name that hasn't been ruled out.")
    expect watching.texts(css("tr:has(.ruled-out) td:first-child")) == ["1"]
    expect watching.texts(css(".ruled-out > *")) == ["Puffin", "ann", "Ruled out: It's a trademark"]
    expect watching.texts(css(".wide-only .winner .label")) == ["Nimbus"]
    expect watching.count(css(".wide-only .winner circle")) == 1

    for name in ["Nimbus", "Ember", "Lark"] { rule_out_by_form(tab, name, "Taken") }
    expect tab.is_visible("Every name that scored has been ruled out.")
    expect tab.count(css(".winner")) == 0
  })
}
