import calls { Seen }
import server/scenarios { Checkpoint, checkpoint, kill, set_peer, start, wait }
import ./finals { end_final, open_final }
import ./invitations { new_member }
import ./main { play }
import ./organizing { Crew, crew_voting, crew_with_ideas }
import ./rulings { Team, tied_team }
import ./voting

with scenarios

fn subjects(since: Checkpoint, name: Str) -> List<Text> {
  emails = since.outgoing_calls("MAIL {name}@example.com").map(email => email.text).join("\n")
  emails.lines().filter_map(line => line.strip_prefix("Subject: ").map(subject => Text(subject)))
}

test "a voter is emailed when the voting opens, when their day is up, and at the close" {
  play(() => {
    Crew { id, ann, bo, .. } = crew_with_ideas()
    since = checkpoint()
    ann.send(Server.organizing.open_voting(id, Clock.now() + 2h))
    wait(1h)
    bo.send(Server.voting.tick(id, ["Puffin"]))
    kill()
    start([])
    wait(24h - 1m)
    expect subjects(since, "bo") == ["The voting is open"]
    wait(2m)
    expect subjects(since, "bo").size == 2
    wait(72h)
    expect subjects(since, "bo")
      == ["The voting is open", "Which names do you remember?", "The results are in"]
    expect subjects(since, "cy") == ["The voting is open", "The results are in"]
    for email in since.outgoing_calls("MAIL bo@example.com") {
      expect email.body.lines()
        == ["You're helping to name “Our boat”.", "", "https://app.example/contests/{id}"]
    }
  })
}

test "after an early close, a voter who is waiting isn't emailed until they can see the results" {
  play(() => {
    Crew { id, ann, bo, .. } = crew_voting()
    wait(1m)
    since = checkpoint()
    bo.send(Server.voting.tick(id, []))
    ann.send(Server.organizing.close(id, Seen.of(1)))
    wait(1m)
    expect subjects(since, "cy") == ["The results are in"] and subjects(since, "bo").is_empty()
    wait(24h)
    expect subjects(since, "bo") == ["The results are in"]
  })
}

test "the results aren't announced at a close that has been put off" {
  play(() => {
    Crew { id, ann, .. } = crew_voting()
    ann.send(Server.organizing.extend(id, Clock.now() + 12h))
    wait(1m)
    since = checkpoint()
    wait(59h)
    expect subjects(since, "cy").is_empty()
    wait(1h)
    expect subjects(since, "cy") == ["The results are in"]
  })
}

test "someone who joins during the vote hears of the results too" {
  play(() => {
    Crew { id, ann, .. } = crew_voting()
    _ = new_member(ann, id, "di")
    since = checkpoint()
    wait(51h)
    expect subjects(since, "di") == ["The results are in"]
  })
}

test "those who may pick are emailed when a final opens and when it ends, and told no name" {
  ends_early = each(false, true)
  play(() => {
    Team { id, ann, bo, .. } = tied_team()
    wait(1m)
    since = checkpoint()
    ann.send(Server.rulings.rule_out(id, "Lark", "Too like Puffin"))
    open_final(ann, id)
    bo.send(Server.finals.pick(id, "Puffin"))
    _ = new_member(ann, id, "gus")
    wait(1m)
    team = ["ann", "bo", "cy", "di", "ed", "flo"]
    for name in team { expect subjects(since, name) == ["The final is open"] }

    if ends_early { end_final(ann, id) } else { kill() }
    wait(25h)
    if not ends_early { start([]) }
    wait(1m)
    expect not subjects(since, "gus").any(subject => subject.contains("final"))
    for name in team {
      expect subjects(since, name) == ["The final is open", "The final has ended"]
      note = if name == "ed" { " You'll see the final once you've saved your recall." } else { "" }
      for email in since.outgoing_calls("MAIL {name}@example.com") {
        expect email.body.lines()
          == ["You're helping to name “Our boat”.{note}", "", "https://app.example/contests/{id}"]
      }
    }
  })
}

test "nobody is asked to a final that ended while the mail was down" {
  play(() => {
    Team { id, ann, .. } = tied_team()
    wait(1m)
    set_peer("smtp", :down)
    open_final(ann, id)
    wait(25h)
    since = checkpoint()
    set_peer("smtp", :ok)
    wait(1h)
    expect subjects(since, "bo") == ["The final has ended"]
  })
}
