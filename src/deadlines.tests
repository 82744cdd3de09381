// A close and a final's end come at their deadlines, whatever the clock, the server and its disk
// do.
import runtime
import tasks
import server/scenarios {
  Checkpoint, TestClient, becomes_true, checkpoint, kill, move_clock, set_disk_fault, start, wait,
}
import ./finals
import ./helpers { open_final, refusal, running_for, started_by }
import ./main { play }
import ./organizing
import ./overview
import ./samples { Crew, Team, cast_picks, crew_after_votes, crew_voting, decision_for, tied_team }
import ./voting

with scenarios

fn has_results(member: TestClient, id: Str) -> Bool {
  member.send(Server.overview.show(id)).step is :results(_, _)
}

fn was_told_of_end(since: Checkpoint) -> Bool {
  since.outgoing_calls("MAIL flo@example.com").any(email => email.contains("final has ended"))
}

// Returns a second before it closes.
fn about_to_close() -> Crew {
  crew = crew_voting()
  schedule = crew.ann.send(Server.overview.show(crew.id)).schedule
  wait((schedule.closes_at() else panic("it's under way")) - Clock.now() - 1s)
  crew
}

fn about_to_end() -> Team {
  team = tied_team()
  open_final(team.ann, team.id)
  cast_picks(team)
  wait(running_for(team.ann, team.id).due - Clock.now() - 1s)
  team
}

// ## The clock

// The store's own time stands still through a step of up to a minute, and follows a larger one.
test "nothing counts after the close, even if the server's clock is set back" {
  play(() => {
    (Crew { id, ann, .. }, ed) = crew_after_votes()
    wait(26h + 10s)
    before = ann.send(Server.overview.show(id)).step
    expect before is :results(_, _)
    move_clock(0s - each(40s, 1h))
    ed.send(Server.voting.recall(id, ["Ferry Godmother"]))
    expect ann.send(Server.organizing.extend(id, Clock.now() + 2h)) fails e
      and e.message == "This contest has already closed."
    wait(1m)
    expect ann.send(Server.overview.show(id)).step == before
  })
}

test "an organizer can't both see the results and put off the close" {
  play(() => {
    Crew { id, ann, .. } = crew_voting()
    close = ann.send(Server.overview.show(id)).schedule.closes_at() else panic("it's under way")
    wait(close - Clock.now() - 1ms * each(0..4))

    // She looks every millisecond while the extension is being saved.
    replies = tasks.map_index(10, i => {
      if i == 0 {
        return ann.post_call(Server.organizing.extend(id, close + 1h))
      }

      wait(1ms * i)
      ann.post_call(Server.overview.show(id))
    })

    is_extended = replies[0].status() == 200
    expect not (is_extended and replies.any(reply => reply.contains("ranking")))
    wait(5s)
    expect has_results(ann, id) != is_extended
  })
}

test "the results appear even if the server was down at the close" {
  play(() => {
    Crew { id, ann, .. } = crew_voting()
    kill()
    wait(60h)
    start([])
    expect becomes_true(2s, () => has_results(ann, id))
  })
}

// ## Crashes, and a server or a disk that's full

test "a close is saved and announced with its result whatever fails as it comes due" {
  set_time_limit(5m)
  play(() => {
    Crew { id, ann, .. } = about_to_close()
    since = checkpoint()
    simulate(() => wait(3s))
    expect becomes_true(2m, () => has_results(ann, id))
    expect becomes_true(30m, () => not since.outgoing_calls("MAIL cy@example.com").is_empty())
    expect since.outgoing_calls("MAIL cy@example.com").all(email => email.contains("No winner"))
  })
}

test "a final's end is saved and announced whatever fails as it comes due" {
  set_time_limit(5m)
  play(() => {
    Team { id, ann, .. } = about_to_end()
    since = checkpoint()
    simulate(() => wait(3s))
    expect becomes_true(2m, () => decision_for(ann, id).verdict == :won("Nimbus", :picks(3, 2)))
    expect becomes_true(30m, () => was_told_of_end(since))
  })
}

fn fill_server(member: TestClient) {
  runtime.simulate_memory_shortage(true)
  expect started_by(member) fails _
}

test "a close is saved even if the server has no room for new data" {
  play(() => {
    Crew { id, ann, .. } = about_to_close()
    fill_server(ann)
    expect becomes_true(5s, () => has_results(ann, id))
  })
}

test "a final's end is saved even if the server has no room for new data" {
  play(() => {
    Team { id, ann, .. } = about_to_end()
    since = checkpoint()
    fill_server(ann)
    expect becomes_true(5s, () => decision_for(ann, id).running is none)
    runtime.simulate_memory_shortage(false)
    expect becomes_true(2m, () => was_told_of_end(since))
  })
}

test "a close is saved once a disk that was failing works again" {
  play(() => {
    Crew { id, ann, .. } = about_to_close()
    set_disk_fault(each(:full, :error))
    wait(10m)
    set_disk_fault(:ok)
    expect becomes_true(2m, () => has_results(ann, id))
  })
}

test "no pick is accepted past the deadline, though a failing disk holds up the end" {
  play(() => {
    Team { id, ann, ed, .. } = tied_team()
    ed.send(Server.voting.recall(id, []))
    open_final(ann, id)
    wait(24h - 1s)
    set_disk_fault(:full)
    wait(10m)
    set_disk_fault(:ok)
    expect decision_for(ann, id).ended.is_empty()
    expect refusal(() => ed.send(Server.finals.pick(id, "Nimbus"))) == "No final is under way."
    expect becomes_true(2m, () => decision_for(ann, id).verdict == :won("Puffin", :recall(3, 2)))
  })
}
