import runtime
import system
import server/saved_state
import server/scenarios { TestClient, kill, start, wait }
import ./contests
import ./entries { Entry }
import ./headlines
import ./helpers { started_by, vote }
import ./main { play }
import ./samples { Crew, Team, crew_voting, tied_team }
import ./scoring { Tally }
import ./state { Brief, Contest, Member }
import ./voting
import ../share/schedule { Schedule }

fn lines(member: TestClient) -> List<Text?> {
  member.send(Server.contests.mine()).map(contest => contest.headline)
}

test "a late recall changes no line, whether it comes before or after the count" with scenarios {
  play(() => {
    Team { id, ann, ed, .. } = tied_team()
    _ = started_by(ann)
    wait(1s)

    // He ticked Puffin, so this would have broken the tie.
    ed.send(Server.voting.recall(id, ["Puffin"]))
    expect lines(ann) == [none, "Tied: Nimbus, Puffin"]
    kill()
    start([])
    wait(1s)
    expect lines(ann) == [none, "Tied: Nimbus, Puffin"]
  })
}

test "a card has its line even if the server has no room to keep the count" with scenarios {
  play(() => {
    Crew { id, ann, bo, .. } = crew_voting()
    vote(bo, id, ["Puffin"])
    wait(26h - 1m)
    runtime.simulate_memory_shortage(true)
    wait(2m)
    expect lines(ann) == ["The name that stuck: Puffin"]
  })
}

// ## Whether it's kept and used, which a scene can't see

fn add_contest(edit db: State, id: Str, schedule: Schedule) {
  brief = Brief { title: "Our boat", description: "" }
  db.contests.insert(id, Contest { organizer_id: "ann", brief, invitation_code: id, schedule })
  db.members.insert((id, "ann"), Member { joined_at: Moment.epoch() })
}

fn save_contest(id: Str, schedule: Schedule) {
  database.change(rules.no_caller(), (db, tx) => {
    saved_state.act_as(edit tx, "ann")
    add_contest(edit db, id, schedule)
  })
}

test "each contest that has closed is counted, even if several close at once"
    with Fs, Disk, FileInfo, FileControl = system.FakeDisk.new() {
  with saved_state.Store = database.open(state.store_options) {
    save_contest("earlier", :closed(Clock.now()))
    save_contest("open", :voting(Clock.now() + 1h))
    tasks.each_index(4, i => {
      if i == 0 {
        _ = tasks.within(1m, () => keep_when_closed())
      } else {
        _ = tasks.sleep(1s)
        save_contest("later {i}", :closed(Clock.now()))
      }
    })

    expect database.state().counts.all().keys() == ["earlier", "later 1", "later 2", "later 3"]
  }
}

test "a line comes from the count that was kept, and the votes aren't added up again" {
  var db = State {}
  add_contest(edit db, "boat", :closed(Moment.epoch()))
  seat = access.seat(db, "ann", "boat")
  expect headlines.of(db, seat)?.line == "No winner"

  entry = Entry { name: "Puffin", letters: "puffin", author_ids: ["ann"] }
  tally = Tally { liked: 1, recalled: 1, score: 1, out_of: 1 }
  db.counts.put("boat", Private("boat", [Standing { entry, tally, rank: 1 }]))
  expect headlines.of(db, seat)?.line == "The name that stuck: Puffin"
}
