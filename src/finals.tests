import calls { Seen }
import tasks
import server/scenarios { TestClient, becomes_true, kill, move_clock, start, wait }
import ./account { joined }
import ./helpers {
  close_now, code_of, end_final, new_member, open_final, refusal, results_for, rule_out,
  running_for, started_by, vote,
}
import ./ideas
import ./invitations
import ./main { play }
import ./organizing
import ./rulings
import ./samples { Crew, Team, cast_picks, crew_voting, decision_for, tied_team }
import ./voting

with scenarios

// ## Opening and ending

test "a final is among the tied leaders, and ends by itself at its deadline" {
  play(() => {
    Team { id, ann, bo, .. } = tied_team()
    open_final(ann, id)
    expect running_for(bo, id).choices.map(it => (it.name, it.is_mine))
      == [("Nimbus", true), ("Puffin", false)]
    wait(24h - 1s)
    expect decision_for(bo, id).verdict == :tied(["Nimbus", "Puffin"])
    wait(2s)
    expect decision_for(bo, id).verdict == :won("Puffin", :recall(3, 2))
    expect decision_for(bo, id).running is none
    expect refusal(() => open_final(ann, id)) == "There's no tie to settle."
  })
}

test "only the organizer opens a final, for the tie that she saw, with a sensible deadline" {
  play(() => {
    Team { id, ann, bo, .. } = tied_team()
    tied: List<Text> = ["Nimbus", "Puffin"]
    expect refusal(() => open_final(bo, id)) == "Only the organizer can do that."
    expect refusal(() => ann.send(Server.finals.open(id, Clock.now() - 1s, Seen.of(tied))))
      == "That time has already passed."
    expect refusal(() => ann.send(Server.finals.open(id, Clock.now() + 8_761h, Seen.of(tied))))
      == "Choose a time within the next year."

    opening = Server.finals.open(id, Clock.now() + 8_760h, Seen.of(tied))
    ann.send(Server.rulings.rule_out(id, "Puffin", "It's a trademark"))
    expect refusal(() => ann.send(opening)) == "There's no tie to settle."
    rule_out(ann, id, "Nimbus")
    expect ann.send(opening) fails e and e.code == "changed_elsewhere"
  })
}

test "no final opens before the close, or for an organizer who owes her recall, tie or no tie" {
  typed: List<Text> = each(["Puffin"], ["Puffin", "Tide & Seek"])
  play(() => {
    Crew { id, ann, bo, .. } = crew_voting()
    opening = Server.finals.open(id, Clock.now() + 99h, Seen.of(["Puffin", "Tide & Seek"]))
    expect refusal(() => ann.send(opening)) == "This contest hasn't closed yet."
    ann.send(Server.voting.tick(id, []))
    vote(bo, id, ["Puffin", "Tide & Seek"], typed: typed)
    close_now(ann, id, unfinished: 1)
    for call in [opening, Server.finals.end_early(id, "any")] {
      expect refusal(() => ann.send(call)) == "The list is hidden until you've saved your recall."
    }

    ann.send(Server.voting.recall(id, []))
    expect (ann.post_call(opening).status() < 300) == (typed.size == 2)
  })
}

test "a late request to end one final doesn't end the next" {
  play(() => {
    Team { id, ann, .. } = tied_team()
    open_final(ann, id)
    ending = Server.finals.end_early(id, running_for(ann, id).id)
    ann.send(ending)
    for name in ["Puffin", "Nimbus"] { rule_out(ann, id, name) }
    open_final(ann, id)
    expect refusal(() => ann.send(ending)) == "That final has already ended."
    expect running_for(ann, id).choices.map(it => it.name) == ["Ember", "Lark"]
  })
}

// ## Picking

fn totals(member: TestClient, id: Str) -> List<Text> {
  decision_for(member, id).ended.map(final => {
    final.placings.map(it => Text("{it.name} {it.picks}")).join(", ")
  })
}

test "the most picks win at the deadline, even if the server was down, and whatever the clock says" {
  is_down = each(false, true)
  play(() => {
    team = tied_team()
    Team { id, ann, ed, .. } = team
    open_final(ann, id)
    cast_picks(team)
    shown = running_for(ann, id)
    expect shown.picked.sorted() == ["ann", "bo", "cy", "di", "flo"] and shown.awaited == ["ed"]
    expect shown.own_pick == "Nimbus" and totals(ann, id).is_empty()

    if is_down { kill() }
    wait(24h + 10s)
    if is_down { start([]) }
    expect becomes_true(2s, () => decision_for(ann, id).verdict == :won("Nimbus", :picks(3, 2)))

    move_clock(0s - each(40s, 1h))
    ed.send(Server.voting.recall(id, []))
    expect refusal(() => ed.send(Server.finals.pick(id, "Puffin"))) == "No final is under way."
    expect totals(ed, id) == ["Nimbus 3, Puffin 2"]
  })
}

test "what isn't allowed during a final is refused, and changes nothing" {
  play(() => {
    Team { id, ann, bo, cy, di, .. } = tied_team()
    open_final(ann, id)
    di.send(Server.finals.pick(id, "Puffin"))
    gus = new_member(ann, id, "gus")
    before = [ann, bo, cy, di, gus].map(member => results_for(member, id))

    expect refusal(() => ann.send(Server.finals.pick(id, "Puffin")))
      == "You can't pick a name that you suggested."
    expect refusal(() => cy.send(Server.finals.pick(id, "Ember")))
      == "That name isn't in the final."
    expect refusal(() => di.send(Server.finals.pick(id, "Nimbus"))) == "You've already picked."
    expect refusal(() => gus.send(Server.finals.pick(id, "Nimbus")))
      == "You joined after this final opened, so you can only watch."
    expect refusal(() => end_final(bo, id)) == "Only the organizer can do that."
    expect refusal(() => ann.send(Server.rulings.rule_out(id, "Orbit", "Taken")))
      == "No name can be ruled out until the final has ended."
    expect refusal(() => open_final(ann, id)) == "A final is already under way."
    expect [ann, bo, cy, di, gus].map(member => results_for(member, id)) == before
  })
}

test "recall decides between equal picks, and nothing follows an early end" {
  play(() => {
    Team { id, ann, bo, cy, .. } = tied_team()
    open_final(ann, id)
    ann.send(Server.finals.pick(id, "Nimbus"))
    bo.send(Server.finals.pick(id, "Puffin"))
    end_final(ann, id)
    expect totals(cy, id) == ["Puffin 1, Nimbus 1"]
    expect decision_for(cy, id).verdict == :won("Puffin", :recall(3, 2))
    expect refusal(() => cy.send(Server.finals.pick(id, "Nimbus"))) == "No final is under way."
    expect refusal(() => open_final(ann, id)) == "There's no tie to settle."
  })
}

test "the next finalist wins in place of one that's ruled out, and then the next leaders draw lots" {
  play(() => {
    team = tied_team()
    Team { id, ann, bo, cy, di, flo, .. } = team
    open_final(ann, id)
    cast_picks(team)
    wait(25h)
    rule_out(ann, id, "Nimbus")
    expect decision_for(bo, id).verdict == :won("Puffin", :last_finalist)
    rule_out(ann, id, "Puffin")
    expect decision_for(bo, id).verdict == :tied(["Ember", "Lark"])

    open_final(ann, id)
    wait(25h)
    :won(lucky, :lot) = decision_for(ann, id).verdict else panic("the lot should decide")
    other = if lucky == "Ember" { "Lark" } else { "Ember" }
    kill()
    start([])
    for member in [ann, bo, cy, di, flo] {
      expect decision_for(member, id).verdict == :won(lucky, :lot)
      expect totals(member, id) == ["Nimbus 3, Puffin 2", "{lucky} 0, {other} 0"]
    }

    rule_out(ann, id, lucky)
    expect decision_for(bo, id).verdict == :won(other, :last_finalist)
    rule_out(ann, id, other)
    expect decision_for(bo, id).verdict == :no_winner
  })
}

test "when everyone picks twice as the final is ended, just the accepted picks are counted" {
  delay = 1ms * each(0..4)
  play(() => {
    Team { id, ann, cy, di, flo, .. } = tied_team()
    open_final(ann, id)
    ending = Server.finals.end_early(id, running_for(ann, id).id)
    (members, names) = ([cy, di, flo], ["Nimbus", "Puffin"])
    accepted = tasks.map_index(7, i => {
      wait(if i == 6 { delay } else { 1ms * (i / 2) })
      if i == 6 { return ann.post_call(ending).status() < 300 }
      members[i / 2].post_call(Server.finals.pick(id, names[i % 2])).status() < 300
    })

    expect accepted[6] and [0, 2, 4].all(i => not (accepted[i] and accepted[i + 1]))
    for placing in decision_for(ann, id).ended[0].placings {
      expect placing.picks
        == [0, 1, 2, 3, 4, 5].count(i => accepted[i] and names[i % 2] == placing.name)
    }
  })
}

// ## The lot

test "each order of the finalists is as likely as any other" {
  var counts = Map<Text, Int>()
  for seed in 0..6_000 {
    counts.get_or_insert(drawn_by_lot(["Auk", "Puffin", "Tern"], "{seed}").join(" "), 0) += 1
  }

  expect counts.size == 6 and counts.all((_, count) => 900 < count < 1_100)
}

test "each final draws its own lot, which its choices don't give away" {
  play(() => {
    (ann, bo) = (joined("ann"), joined("bo"))
    names: List<Text> = ["Auk", "Tern"]
    ids = List.filled_by(16, _ => started_by(ann))
    for id in ids {
      _ = bo.send(Server.invitations.accept(code_of(ann, id)))
      for name in names { ann.send(Server.ideas.suggest(id, name)) }
      ann.send(Server.organizing.open_voting(id, Clock.now() + 1h))
      bo.send(Server.voting.tick(id, names))
    }

    wait(24h)
    var winners = Set<Text>()
    for id in ids {
      bo.send(Server.voting.recall(id, names))
      close_now(ann, id)
      open_final(ann, id)
      expect running_for(bo, id).choices.map(it => it.name) == names
      end_final(ann, id)
      winners.add(results_for(bo, id).1.ended[0].placings[0].name)
    }

    expect winners.size == 2
  })
}
