import server/scenarios { checkpoint, kill, set_peer, start, wait }
import ./finals
import ./helpers { bodies, body, end_final, new_member, open_final, subjects, won_by }
import ./main { play }
import ./rulings
import ./samples { Team, tied_team }

with scenarios

test "those who may pick are emailed when a final opens and when it ends, and only then told a name" {
  ends_early = each(false, true)
  play(() => {
    Team { id, ann, bo, .. } = tied_team()
    wait(1m)
    since = checkpoint()
    ann.send(Server.rulings.rule_out(id, "Lark", "Too like Puffin"))
    open_final(ann, id)
    bo.send(Server.finals.pick(id, "Puffin"))
    _ = new_member(ann, id, "gus")
    wait(1m)
    team = ["ann", "bo", "cy", "di", "ed", "flo"]
    for name in team { expect subjects(since, name) == ["The final is open"] }

    if ends_early { end_final(ann, id) } else { kill() }
    wait(25h)
    if not ends_early { start([]) }
    wait(1m)
    expect not subjects(since, "gus").any(subject => subject.contains("final"))
    for name in team {
      expect subjects(since, name) == ["The final is open", "The final has ended"]
      if name == "ed" {
        nameless = body(id, note: " You'll see the final once you've saved your recall.")
        expect bodies(since, name) == [nameless, nameless]
      } else {
        expect bodies(since, name) == [body(id), body(id, won_by("Puffin"))]
      }
    }
  })
}

test "nobody is asked to a final that ended while the mail was down" {
  play(() => {
    Team { id, ann, .. } = tied_team()
    wait(1m)
    set_peer("smtp", :down)
    open_final(ann, id)
    wait(25h)
    since = checkpoint()
    set_peer("smtp", :ok)
    wait(1h)
    expect subjects(since, "bo") == ["The final has ended"]
  })
}
