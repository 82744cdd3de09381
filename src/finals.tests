import calls { Seen }
import server/scenarios { TestClient, becomes_true, kill, start, wait }
import ./decisions { RunningFinal }
import ./main { play }
import ./organizing { Crew, crew_voting }
import ./rulings { Team, decision_for, refusal, results_for, tied_team }
import ./voting

with scenarios

// It's among whichever names are tied, and is due in a day.
pub fn open_final(organizer: TestClient, id: Str) {
  verdict = results_for(organizer, id).decision.verdict
  tied: List<Text> = if verdict is :tied(leaders) { leaders } else { [] }
  organizer.send(Server.finals.open(id, Clock.now() + 24h, Seen.of(tied)))
}

pub fn running_for(member: TestClient, id: Str) -> RunningFinal {
  results_for(member, id).decision.running else panic("no final is under way")
}

pub fn end_final(organizer: TestClient, id: Str) {
  organizer.send(Server.finals.end_early(id, running_for(organizer, id).id))
}

// ## Opening and ending

test "a final is among the tied leaders, and ends by itself at its deadline" {
  play(() => {
    Team { id, ann, bo, .. } = tied_team()
    open_final(ann, id)
    expect running_for(bo, id).choices.map(it => (it.name, it.is_mine))
      == [("Nimbus", true), ("Puffin", false)]
    wait(24h - 1s)
    expect decision_for(bo, id).verdict == :tied(["Nimbus", "Puffin"])
    wait(2s)
    expect decision_for(bo, id).verdict == :won("Puffin", :recall(3, 2))
    expect decision_for(bo, id).running is none
    expect refusal(() => open_final(ann, id)) == "There's no tie to settle."
  })
}

test "only the organizer opens a final, for the tie that she saw, with a sensible deadline" {
  play(() => {
    Team { id, ann, bo, .. } = tied_team()
    tied: List<Text> = ["Nimbus", "Puffin"]
    expect refusal(() => open_final(bo, id)) == "Only the organizer can do that."
    expect refusal(() => ann.send(Server.finals.open(id, Clock.now() - 1s, Seen.of(tied))))
      == "That time has already passed."
    expect refusal(() => ann.send(Server.finals.open(id, Clock.now() + 8_761h, Seen.of(tied))))
      == "Choose a time within the next year."

    opening = Server.finals.open(id, Clock.now() + 8_760h, Seen.of(tied))
    ann.send(Server.rulings.rule_out(id, "Puffin", "It's a trademark"))
    expect refusal(() => ann.send(opening)) == "There's no tie to settle."
    ann.send(Server.rulings.rule_out(id, "Nimbus", "Taken"))
    expect ann.send(opening) fails e and e.code == "changed_elsewhere"
  })
}

test "no final opens before the close, or for an organizer who owes her recall, tie or no tie" {
  typed: List<Text> = each(["Puffin"], ["Puffin", "Tide & Seek"])
  play(() => {
    Crew { id, ann, bo, .. } = crew_voting()
    opening = Server.finals.open(id, Clock.now() + 99h, Seen.of(["Puffin", "Tide & Seek"]))
    expect refusal(() => ann.send(opening)) == "This contest hasn't closed yet."
    ann.send(Server.voting.tick(id, []))
    bo.send(Server.voting.tick(id, ["Puffin", "Tide & Seek"]))
    wait(24h)
    bo.send(Server.voting.recall(id, typed))
    ann.send(Server.organizing.close(id, Seen.of(1)))
    for call in [opening, Server.finals.end_early(id, "any")] {
      expect refusal(() => ann.send(call)) == "The list is hidden until you've saved your recall."
    }

    ann.send(Server.voting.recall(id, []))
    expect (ann.post_call(opening).status() < 300) == (typed.size == 2)
  })
}

test "a late request to end one final doesn't end the next" {
  play(() => {
    Team { id, ann, .. } = tied_team()
    open_final(ann, id)
    ending = Server.finals.end_early(id, running_for(ann, id).id)
    ann.send(ending)
    for name in ["Puffin", "Nimbus"] { ann.send(Server.rulings.rule_out(id, name, "Taken")) }
    open_final(ann, id)
    expect refusal(() => ann.send(ending)) == "That final has already ended."
    expect running_for(ann, id).choices.map(it => it.name) == ["Ember", "Lark"]
  })
}
