import calls
import server/scenarios { checkpoint, kill, set_peer, start, wait }
import ./helpers { bodies, body, close_now, new_member, start_voting, subjects }
import ./main { play }
import ./organizing
import ./samples { Crew, crew_voting, crew_with_ideas }
import ./voting

with scenarios

test "a voter is emailed when the voting opens, when their day is up, and at the close" {
  play(() => {
    Crew { id, ann, bo, .. } = crew_with_ideas()
    since = checkpoint()
    start_voting(ann, id)
    wait(1h)
    bo.send(Server.voting.tick(id, ["Puffin"]))
    kill()
    start([])
    wait(24h - 1m)
    expect subjects(since, "bo") == ["The voting is open"]
    wait(2m)
    expect subjects(since, "bo").size == 2
    wait(72h)
    expect subjects(since, "bo")
      == ["The voting is open", "Which names do you remember?", "The results are in"]
    expect subjects(since, "cy") == ["The voting is open", "The results are in"]
    expect bodies(since, "bo") == [body(id), body(id), body(id)]
    expect bodies(since, "cy") == [body(id), body(id, "No winner")]
  })
}

test "after an early close, a voter who is waiting isn't emailed until they can see the results" {
  play(() => {
    Crew { id, ann, bo, .. } = crew_voting()
    wait(1m)
    since = checkpoint()
    bo.send(Server.voting.tick(id, []))
    close_now(ann, id, unfinished: 1)
    wait(1m)
    expect subjects(since, "cy") == ["The results are in"] and subjects(since, "bo").is_empty()
    wait(24h)
    expect subjects(since, "bo") == ["The results are in"]
  })
}

test "the results aren't announced at a close that has been put off" {
  play(() => {
    Crew { id, ann, .. } = crew_voting()
    ann.send(Server.organizing.extend(id, Clock.now() + 12h))
    wait(1m)
    since = checkpoint()
    wait(59h)
    expect subjects(since, "cy").is_empty()
    wait(1h)
    expect subjects(since, "cy") == ["The results are in"]
  })
}

test "someone who joins during the vote hears of the results too" {
  play(() => {
    Crew { id, ann, .. } = crew_voting()
    _ = new_member(ann, id, "di")
    since = checkpoint()
    wait(51h)
    expect subjects(since, "di") == ["The results are in"]
  })
}

test "an email that's sent as the server comes back after the deadline waits for the close" {
  play(() => {
    Crew { id, ann, .. } = crew_with_ideas()
    set_peer("smtp", :down)
    start_voting(ann, id)
    wait(1m)
    kill()
    since = checkpoint()
    set_peer("smtp", :ok)
    wait(51h)
    start([])
    wait(1m)
    expect Set.of(bodies(since, "cy")) == Set.of([body(id, "No winner")])
  })
}
