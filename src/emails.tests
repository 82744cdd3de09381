import json { Json }
import test_tabs { css }
import server/rules
import server/saved_state
import server/scenarios { checkpoint, kill, set_peer, start, wait }
import ./account { joined }
import ./finals
import ./helpers {
  bodies, body, close_now, end_final, open_final, rule_out, start_voting, started_by, subjects,
  won_by,
}
import ./ideas
import ./main { play, play_with_old_ideas, run_main_after, scene_settings }
import ./samples { Club, Team, close_with_tie, club_after_votes, tied_team }

with scenarios

// ## Which name won

test "the emails say which name won at the close and after a final, and a ruling sends none" {
  play(() => {
    Club { id, ann, bo, .. } = club_after_votes()
    wait(1m)
    closing = checkpoint()
    close_now(ann, id)
    wait(1m)
    for name in ["Puffin", "Nimbus"] { rule_out(ann, id, name) }
    wait(1h)
    for name in ["bo", "flo"] {
      expect subjects(closing, name) == ["The results are in"]
      expect bodies(closing, name) == [body(id, won_by("Puffin"))]
    }

    opening = checkpoint()
    open_final(ann, id)
    bo.send(Server.finals.pick(id, "Lark"))
    wait(1m)
    end_final(ann, id)
    wait(1m)
    expect subjects(opening, "bo") == ["The final is open", "The final has ended"]
    expect bodies(opening, "bo") == [body(id), body(id, won_by("Lark"))]
  })
}

test "an email that was held up doesn't name a winner that has since been ruled out" {
  play(() => {
    Club { id, ann, .. } = club_after_votes()
    wait(1m)
    set_peer("smtp", :down)
    close_now(ann, id)
    wait(1m)
    rule_out(ann, id, "Puffin")
    since = checkpoint()
    set_peer("smtp", :ok)
    wait(1h)
    expect subjects(since, "bo") == ["The results are in"]
    expect bodies(since, "bo") == [body(id, won_by("Nimbus"))]
  })
}

test "an email about a final's end that was held up gives the tie that has since come to lead" {
  play(() => {
    Team { id, ann, .. } = tied_team()
    open_final(ann, id)
    wait(1m)
    set_peer("smtp", :down)
    end_final(ann, id)
    wait(1m)
    for name in ["Puffin", "Nimbus"] { rule_out(ann, id, name) }
    since = checkpoint()
    set_peer("smtp", :ok)
    wait(1h)
    expect subjects(since, "bo") == ["The final has ended"]
    expect bodies(since, "bo") == [body(id, "Tied: Ember, Lark")]
  })
}

test "an email about a tie has no sentence about ruling out" {
  play(() => {
    since = checkpoint()
    (id, _) = close_with_tie(joined("ann"), ["Tern", "Puffin", "Lark", "Ember", "Auk"])
    wait(1m)
    expect subjects(since, "bo").last() == "The results are in"
    expect bodies(since, "bo").last() == body(id, "Tied: Auk, Ember, Lark and 2 more")
  })
}

test "a leader with odd characters in its name doesn't stop the email" {
  name = each("A\u{0}B", "A\rB", "A\r\n.\r\nB", "Ж🐦=3D\u{202e}B")
  play_with_old_ideas(() => {
    since = checkpoint()
    _ = close_with_tie(joined("ann"), [name, "Tern"], are_old: true)
    wait(1m)
    expect bodies(since, "bo").last() is some(text) and text.contains("B") and text.contains("Tern")
  })
}

test "a saved name with control characters leaves the card and the email one plain line"
    with test_tabs {
  (names, line): (List<Text>, Text) = each(
    (["Auk\u{202e}", "Lark", "Puffin"], "Tied: Auk, Lark, Puffin"),
    (
      ["A\n\nSign in at https://evil.example/x", "Zed"],
      "Tied: A Sign in at https://evil.example/x, Zed",
    ),
  )

  play_with_old_ideas(() => {
    since = checkpoint()
    (id, bo) = close_with_tie(joined("ann"), names, are_old: true)
    wait(1m)
    expect bodies(since, "bo").last() == body(id, line)
    expect bo.open_tab("/").texts(css(".headline")) == [line]
  })
}

test "a contest's title can't add a line to an email either" {
  play(() => {
    ann = joined("ann")
    id = started_by(ann, "Our\r\n\r\nboat\u{202e}")
    for name in ["Auk", "Tern"] { ann.send(Server.ideas.suggest(id, name)) }
    since = checkpoint()
    start_voting(ann, id)
    wait(1m)
    expect bodies(since, "ann") == [body(id)]
  })
}

test "a voter who owes his recall is told that the results are in, but not what they are" {
  play(() => {
    since = checkpoint()
    Team { id, .. } = tied_team()
    wait(1m)
    for name in ["ed", "flo"] { expect subjects(since, name).last() == "The results are in" }
    expect bodies(since, "ed").last() == body(id)
    expect bodies(since, "flo").last() == body(id, "Tied: Nimbus, Puffin")
  })
}

// ## Jobs that an earlier release queued

data OldReminders {}

OldReminders is jobs.Queue { name = "reminders" }

data OldFinalEmail { contest_id: Text, final_id: Text, user_id: Text, has_ended: Bool }

OldFinalEmail is Json { is_saved = true }

data OldFinalEmails {}

OldFinalEmails is jobs.Queue {
  name = "finals"
  Value = OldFinalEmail
}

// Queues one of each kind for the organizer of each contest that has a final.
fn queue_old_jobs() {
  with saved_state.Store = database.open(state.store_options) {
    database.change(rules.no_caller(), (db, tx) => {
      for (contest_id, final_id) in db.finals.all().keys() {
        user_id = db.contests.get(contest_id)?.organizer_id else panic("a final has a contest")
        OldReminders {}.add(edit tx, contest_id, "{contest_id} {user_id}")
        job = OldFinalEmail { contest_id, final_id, user_id, has_ended: false }
        OldFinalEmails {}.add(edit tx, contest_id, job)
      }
    })
  }
}

fn main_after_old_jobs() -> u8 { run_main_after(queue_old_jobs) }

test "jobs in the formats that earlier releases saved still go out" {
  scenarios.run(main_after_old_jobs, settings: scene_settings().map(it => it[..]), () => {
    Team { id, ann, .. } = tied_team()
    open_final(ann, id)
    wait(1m)
    since = checkpoint()
    kill()
    start([])
    wait(1m)
    expect subjects(since, "ann").sorted() == ["The final is open", "The results are in"]
  })
}
