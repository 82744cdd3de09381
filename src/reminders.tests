import calls
import test_tabs { css }
import server/scenarios { Checkpoint, checkpoint, kill, set_peer, start, wait }
import ./account { joined }
import ./finals
import ./helpers {
  close_now, end_final, new_member, open_final, rule_out, start_voting, started_by,
}
import ./ideas
import ./main { play, play_with_old_ideas }
import ./organizing
import ./rulings
import ./samples {
  Club, Crew, Team, close_with_tie, club_after_votes, crew_voting, crew_with_ideas, tied_team,
}
import ./voting

with scenarios

fn subjects(since: Checkpoint, name: Str) -> List<Text> {
  emails = since.outgoing_calls("MAIL {name}@example.com").map(email => email.text).join("\n")
  emails.lines().filter_map(line => line.strip_prefix("Subject: ").map(subject => Text(subject)))
}

fn bodies(since: Checkpoint, name: Str) -> List<Text> {
  since.outgoing_calls("MAIL {name}@example.com").map(email => email.body.lines().join("\n"))
}

// What an email should say, with this paragraph above its link.
fn body(id: Str, paragraph: Str = "", note: Str = "") -> Text {
  parts: List<Text> = [
    "You're helping to name “Our boat”.{note}",
    paragraph,
    "https://app.example/contests/{id}",
  ]
  parts.filter(part => not part.is_empty()).join("\n\n")
}

fn won_by(name: Str) -> Text {
  "The name that stuck: {name}\nThis can change if the name is ruled out."
}

test "a voter is emailed when the voting opens, when their day is up, and at the close" {
  play(() => {
    Crew { id, ann, bo, .. } = crew_with_ideas()
    since = checkpoint()
    start_voting(ann, id)
    wait(1h)
    bo.send(Server.voting.tick(id, ["Puffin"]))
    kill()
    start([])
    wait(24h - 1m)
    expect subjects(since, "bo") == ["The voting is open"]
    wait(2m)
    expect subjects(since, "bo").size == 2
    wait(72h)
    expect subjects(since, "bo")
      == ["The voting is open", "Which names do you remember?", "The results are in"]
    expect subjects(since, "cy") == ["The voting is open", "The results are in"]
    expect bodies(since, "bo") == [body(id), body(id), body(id)]
    expect bodies(since, "cy") == [body(id), body(id, "No winner")]
  })
}

test "after an early close, a voter who is waiting isn't emailed until they can see the results" {
  play(() => {
    Crew { id, ann, bo, .. } = crew_voting()
    wait(1m)
    since = checkpoint()
    bo.send(Server.voting.tick(id, []))
    close_now(ann, id, unfinished: 1)
    wait(1m)
    expect subjects(since, "cy") == ["The results are in"] and subjects(since, "bo").is_empty()
    wait(24h)
    expect subjects(since, "bo") == ["The results are in"]
  })
}

test "the results aren't announced at a close that has been put off" {
  play(() => {
    Crew { id, ann, .. } = crew_voting()
    ann.send(Server.organizing.extend(id, Clock.now() + 12h))
    wait(1m)
    since = checkpoint()
    wait(59h)
    expect subjects(since, "cy").is_empty()
    wait(1h)
    expect subjects(since, "cy") == ["The results are in"]
  })
}

test "someone who joins during the vote hears of the results too" {
  play(() => {
    Crew { id, ann, .. } = crew_voting()
    _ = new_member(ann, id, "di")
    since = checkpoint()
    wait(51h)
    expect subjects(since, "di") == ["The results are in"]
  })
}

test "those who may pick are emailed when a final opens and when it ends, and only then told a name" {
  ends_early = each(false, true)
  play(() => {
    Team { id, ann, bo, .. } = tied_team()
    wait(1m)
    since = checkpoint()
    ann.send(Server.rulings.rule_out(id, "Lark", "Too like Puffin"))
    open_final(ann, id)
    bo.send(Server.finals.pick(id, "Puffin"))
    _ = new_member(ann, id, "gus")
    wait(1m)
    team = ["ann", "bo", "cy", "di", "ed", "flo"]
    for name in team { expect subjects(since, name) == ["The final is open"] }

    if ends_early { end_final(ann, id) } else { kill() }
    wait(25h)
    if not ends_early { start([]) }
    wait(1m)
    expect not subjects(since, "gus").any(subject => subject.contains("final"))
    for name in team {
      expect subjects(since, name) == ["The final is open", "The final has ended"]
      if name == "ed" {
        nameless = body(id, note: " You'll see the final once you've saved your recall.")
        expect bodies(since, name) == [nameless, nameless]
      } else {
        expect bodies(since, name) == [body(id), body(id, won_by("Puffin"))]
      }
    }
  })
}

test "nobody is asked to a final that ended while the mail was down" {
  play(() => {
    Team { id, ann, .. } = tied_team()
    wait(1m)
    set_peer("smtp", :down)
    open_final(ann, id)
    wait(25h)
    since = checkpoint()
    set_peer("smtp", :ok)
    wait(1h)
    expect subjects(since, "bo") == ["The final has ended"]
  })
}

// ## Which name won

test "the emails say which name won at the close and after a final, and a ruling sends none" {
  play(() => {
    Club { id, ann, bo, .. } = club_after_votes()
    wait(1m)
    closing = checkpoint()
    close_now(ann, id)
    wait(1m)
    for name in ["Puffin", "Nimbus"] { rule_out(ann, id, name) }
    wait(1h)
    for name in ["bo", "flo"] {
      expect subjects(closing, name) == ["The results are in"]
      expect bodies(closing, name) == [body(id, won_by("Puffin"))]
    }

    opening = checkpoint()
    open_final(ann, id)
    bo.send(Server.finals.pick(id, "Lark"))
    wait(1m)
    end_final(ann, id)
    wait(1m)
    expect subjects(opening, "bo") == ["The final is open", "The final has ended"]
    expect bodies(opening, "bo") == [body(id), body(id, won_by("Lark"))]
  })
}

test "an email that was held up doesn't name a winner that has since been ruled out" {
  play(() => {
    Club { id, ann, .. } = club_after_votes()
    wait(1m)
    set_peer("smtp", :down)
    close_now(ann, id)
    wait(1m)
    rule_out(ann, id, "Puffin")
    since = checkpoint()
    set_peer("smtp", :ok)
    wait(1h)
    expect subjects(since, "bo") == ["The results are in"]
    expect bodies(since, "bo") == [body(id, won_by("Nimbus"))]
  })
}

test "an email about a final's end that was held up gives the tie that has since come to lead" {
  play(() => {
    Team { id, ann, .. } = tied_team()
    open_final(ann, id)
    wait(1m)
    set_peer("smtp", :down)
    end_final(ann, id)
    wait(1m)
    for name in ["Puffin", "Nimbus"] { rule_out(ann, id, name) }
    since = checkpoint()
    set_peer("smtp", :ok)
    wait(1h)
    expect subjects(since, "bo") == ["The final has ended"]
    expect bodies(since, "bo") == [body(id, "Tied: Ember, Lark")]
  })
}

test "an email about a tie has no sentence about ruling out" {
  play(() => {
    since = checkpoint()
    (id, _) = close_with_tie(joined("ann"), ["Tern", "Puffin", "Lark", "Ember", "Auk"])
    wait(1m)
    expect subjects(since, "bo").last() == "The results are in"
    expect bodies(since, "bo").last() == body(id, "Tied: Auk, Ember, Lark and 2 more")
  })
}

test "a leader with odd characters in its name doesn't stop the email" {
  name = each("A\u{0}B", "A\rB", "A\r\n.\r\nB", "Ж🐦=3D\u{202e}B")
  play_with_old_ideas(() => {
    since = checkpoint()
    _ = close_with_tie(joined("ann"), [name, "Tern"], are_old: true)
    wait(1m)
    expect bodies(since, "bo").last() is some(text) and text.contains("B") and text.contains("Tern")
  })
}

test "a saved name with control characters leaves the card and the email one plain line"
    with test_tabs {
  (names, line): (List<Text>, Text) = each(
    (["Auk\u{202e}", "Lark", "Puffin"], "Tied: Auk, Lark, Puffin"),
    (
      ["A\n\nSign in at https://evil.example/x", "Zed"],
      "Tied: A Sign in at https://evil.example/x, Zed",
    ),
  )

  play_with_old_ideas(() => {
    since = checkpoint()
    (id, bo) = close_with_tie(joined("ann"), names, are_old: true)
    wait(1m)
    expect bodies(since, "bo").last() == body(id, line)
    expect bo.open_tab("/").texts(css(".headline")) == [line]
  })
}

test "a contest's title can't add a line to an email either" {
  play(() => {
    ann = joined("ann")
    id = started_by(ann, "Our\r\n\r\nboat\u{202e}")
    for name in ["Auk", "Tern"] { ann.send(Server.ideas.suggest(id, name)) }
    since = checkpoint()
    start_voting(ann, id)
    wait(1m)
    expect bodies(since, "ann") == [body(id)]
  })
}

test "a voter who owes his recall is told that the results are in, but not what they are" {
  play(() => {
    since = checkpoint()
    Team { id, .. } = tied_team()
    wait(1m)
    for name in ["ed", "flo"] { expect subjects(since, name).last() == "The results are in" }
    expect bodies(since, "ed").last() == body(id)
    expect bodies(since, "flo").last() == body(id, "Tied: Nimbus, Puffin")
  })
}

test "an email that's sent as the server comes back after the deadline waits for the close" {
  play(() => {
    Crew { id, ann, .. } = crew_with_ideas()
    set_peer("smtp", :down)
    start_voting(ann, id)
    wait(1m)
    kill()
    since = checkpoint()
    set_peer("smtp", :ok)
    wait(51h)
    start([])
    wait(1m)
    expect Set.of(bodies(since, "cy")) == Set.of([body(id, "No winner")])
  })
}
