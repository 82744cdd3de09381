// Each of these plays a scene twice, changing only a secret. The outsiders then try every query and
// mutation, and the test fails if any reply differs.
import server/scenarios { wait }
import server/two_worlds
import ./account { signed_in }
import ./ideas
import ./main { play }
import ./organizing { Crew, crew_voting, crew_with_ideas }
import ./voting

with scenarios

test "a voter who owes their recall can't tell what's on the list, even by guessing" {
  set_time_limit(5m)
  waited = each(1h, 25h, 80h)  // too early to recall, in time, and after the close
  two_worlds.run(
    play,
    worlds => {
      Crew { id, ann, bo, .. } = crew_with_ideas()
      _ = worlds.secretly_either(
        owner: bo,
        outsiders: [ann, signed_in("admin")],
        () => bo.post_call(Server.ideas.suggest(id, "Albatross")),
        () => bo.post_call(Server.ideas.suggest(id, "Puffin")),
      )
      ann.send(Server.organizing.open_voting(id, Clock.now() + 30h))
      ann.send(Server.voting.tick(id, ["Red Herring"]))
      wait(waited)
      expect ann.send(Server.voting.tick(id, ["Albatross"])) fails _
      expect ann.send(Server.ideas.suggest(id, "Albatross")) fails _
    },
    except: ["POST /_calls/voting/recall"],  // Saving that is meant to show the list.
  )
}

test "before the close, nobody can tell who suggested which name" {
  set_time_limit(5m)
  two_worlds.run(play, worlds => {
    Crew { id, ann, bo, cy } = crew_with_ideas()
    _ = worlds.secretly_either(
      owner: bo,
      outsiders: [ann],
      () => {
        cy.send(Server.ideas.suggest(id, "Auk"))
        bo.post_call(Server.ideas.suggest(id, "Tern"))
      },
      () => {
        cy.send(Server.ideas.suggest(id, "Tern"))
        bo.post_call(Server.ideas.suggest(id, "Auk"))
      },
    )
    ann.send(Server.organizing.open_voting(id, Clock.now() + 48h))
    ann.send(Server.voting.tick(id, []))
    wait(24h)
    ann.send(Server.voting.recall(id, []))
  })
}

test "before the close, even the organizer can't tell what a voter ticked or typed" {
  set_time_limit(5m)
  two_worlds.run(play, worlds => {
    Crew { id, ann, bo, .. } = crew_voting()
    ann.send(Server.voting.tick(id, []))
    _ = worlds.secretly_either(
      owner: bo,
      outsiders: [ann],
      () => vote_for(bo, id, "Puffin"),
      () => vote_for(bo, id, "Tide & Seek"),
    )
    ann.send(Server.voting.recall(id, []))
  })
}

fn vote_for(voter: scenarios.TestClient, id: Str, name: Text) -> scenarios.Reply {
  voter.send(Server.voting.tick(id, [name]))
  wait(24h)
  voter.post_call(Server.voting.recall(id, [name]))
}
