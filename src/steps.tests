// Each of these plays a scene twice, changing only a secret. The outsiders then try every query and
// mutation, and the test fails if any reply differs.
import calls { Edit, Seen }
import server/scenarios { TestClient, wait }
import server/two_worlds
import ./account { signed_in }
import ./finals
import ./helpers {
  close_after_one_vote, close_now, end_final, new_member, open_final, own_ideas, results_for,
  rule_out, running_for, started_by, vote,
}
import ./ideas
import ./main { play }
import ./organizing
import ./overview { Overview }
import ./people { try_invitation_routes }
import ./preparing
import ./rulings
import ./samples { Crew, Team, crew_voting, crew_with_ideas, tied_team }
import ./voting

with scenarios

// Sends the calls whose arguments two_worlds can't make up. They leave this contest as it was.
fn try_other_routes(outsider: TestClient, name: Str, id: Str) {
  try_invitation_routes(outsider, name)
  expect outsider.send(Server.organizing.extend(id, Clock.now() - 1h)) fails _
  expect outsider.send(Server.organizing.close(id, Seen.of(99))) fails _
  expect outsider.send(Server.finals.open(id, Clock.now() + 1h, Seen.of([
    "Albatross", "Puffin",
  ]))) fails _
  expect outsider.send(Server.finals.pick(id, "Albatross")) fails _

  // Extending and closing only work for an organizer during the vote, so the outsider holds one of
  // their own.
  own = started_by(outsider, "Our band")
  for idea in ["Albatross", "Puffin"] { outsider.send(Server.ideas.suggest(own, idea)) }
  outsider.send(Server.organizing.open_voting(own, Clock.now() + 1h))
  outsider.send(Server.organizing.extend(own, Clock.now() + 100h))
  close_now(outsider, own)
}

// two_worlds also needs to see each outsider rule out, open a final and pick. This takes a day.
fn hold_own_final(outsider: TestClient, name: Str) {
  own = started_by(outsider, "Our shop")
  friend = new_member(outsider, own, "rival-of-{name}")
  ideas: List<Text> = ["Albatross", "Puffin"]
  for idea in ideas + ["Tern"] { friend.send(Server.ideas.suggest(own, idea)) }
  outsider.send(Server.organizing.open_voting(own, Clock.now() + 1h))
  close_after_one_vote(outsider, own, outsider, ideas)
  rule_out(outsider, own, "Tern")
  outsider.send(Server.finals.open(own, Clock.now() + 500h, Seen.of(ideas)))
  outsider.send(Server.finals.pick(own, "Albatross"))
}

test "a voter who owes their recall can't tell what's on the list, even by guessing" {
  set_time_limit(20m)

  // Too early to recall, in time, after the close, and after she has closed it herself.
  (waited, closes_early) = each((1h, false), (25h, false), (80h, false), (1h, true))
  two_worlds.run(
    play,
    worlds => {
      Crew { id, ann, bo, .. } = crew_with_ideas()
      admin = signed_in("admin")
      hold_own_final(ann, "ann")
      hold_own_final(admin, "admin")
      _ = worlds.secretly_either(
        owner: bo,
        outsiders: [ann, admin],
        () => bo.post_call(Server.ideas.suggest(id, "Albatross")),
        () => bo.post_call(Server.ideas.suggest(id, "Puffin")),
      )
      ann.send(Server.organizing.open_voting(id, Clock.now() + 20h))
      ann.send(Server.voting.tick(id, ["Red Herring"]))
      ann.send(Server.organizing.extend(id, Clock.now() + 30h))
      wait(waited)
      expect ann.send(Server.voting.tick(id, ["Albatross"])) fails _
      expect ann.send(Server.ideas.suggest(id, "Albatross")) fails _
      if closes_early { close_now(ann, id, unfinished: 1) }
      try_other_routes(ann, "ann", id)
      try_other_routes(admin, "admin", id)
    },
    except: ["POST /_calls/voting/recall"],  // Saving that is meant to show the list.
  )
}

test "before the close, nobody can tell who suggested which name" {
  set_time_limit(20m)
  two_worlds.run(play, worlds => {
    Crew { id, ann, bo, cy } = crew_with_ideas()
    _ = worlds.secretly_either(
      owner: bo,
      outsiders: [ann],
      () => {
        cy.send(Server.ideas.suggest(id, "Auk"))
        bo.post_call(Server.ideas.suggest(id, "Tern"))
      },
      () => {
        cy.send(Server.ideas.suggest(id, "Tern"))
        bo.post_call(Server.ideas.suggest(id, "Auk"))
      },
    )
    hold_own_final(ann, "ann")
    ann.send(Server.organizing.open_voting(id, Clock.now() + 48h))
    vote(ann, id, [])
    try_other_routes(ann, "ann", id)
  })
}

test "before the close, even the organizer can't tell what a voter ticked or typed" {
  set_time_limit(20m)
  two_worlds.run(
    play,
    worlds => {
      Crew { id, ann, bo, .. } = crew_voting()
      ann.send(Server.voting.tick(id, []))
      _ = worlds.secretly_either(
        owner: bo,
        outsiders: [ann],
        () => vote_for(bo, id, "Puffin"),
        () => vote_for(bo, id, "Tide & Seek"),
      )
      ann.send(Server.voting.recall(id, []))
      hold_own_final(ann, "ann")
      try_other_routes(ann, "ann", id)
    },
    except: ["POST /_calls/organizing/close"],  // That's meant to show which name won.
  )
}

fn vote_for(voter: TestClient, id: Str, name: Text) -> scenarios.Reply {
  voter.send(Server.voting.tick(id, [name]))
  wait(24h)
  voter.post_call(Server.voting.recall(id, [name]))
}

// ## After the close

// Members are shown the totals then, so these scenes keep those the same in both worlds.

data Vote { ticked: List<Text>, typed: List<Text> }

fn cast(id: Str, voters: [TestClient], votes: [Vote]) -> scenarios.Reply {
  for i, voter in voters { voter.send(Server.voting.tick(id, votes[i].ticked)) }
  wait(24h)
  for i, voter in voters { voter.send(Server.voting.recall(id, votes[i].typed)) }
  voters[0].post_call(Server.overview.show(id))
}

fn scores_shown_to(member: TestClient, id: Str) -> List<Int> {
  (shown, _) = results_for(member, id)
  shown.ranking.map(row => row.score)
}

test "after the close, nobody else can tell whose vote was which, or how it was typed" {
  set_time_limit(20m)
  first = [
    Vote { ticked: ["Puffin", "Red Herring"], typed: ["puffin", "tide seek", "Albatross"] },
    Vote { ticked: ["Ferry Godmother"], typed: ["Ferry Godmother"] },
  ]

  // The voters swap, and change their spellings, repeats, order and wrong guesses.
  second = [
    Vote { ticked: ["Ferry Godmother"], typed: ["Auk", "ferrygodmother", "Tern"] },
    Vote { ticked: ["Red Herring", "Puffin"], typed: ["Tide & Seek", "PUFFIN!", "Puffin"] },
  ]

  two_worlds.run(play, worlds => {
    Crew { id, ann, bo, .. } = crew_voting()
    voters = [new_member(ann, id, "di"), new_member(ann, id, "ed")]
    ann.send(Server.voting.tick(id, ["Red Herring"]))
    _ = worlds.secretly_either(
      owner: voters[0],
      outsiders: [ann, bo],  // the organizer, who votes too, and an author who doesn't
      () => cast(id, voters, first),
      () => cast(id, voters, second),
    )
    ann.send(Server.voting.recall(id, ["Albatross"]))
    wait(26h)
    expect scores_shown_to(ann, id) == [1, 1, 0, 0]
    hold_own_final(ann, "ann")
    try_other_routes(ann, "ann", id)
    hold_own_final(bo, "bo")
    try_other_routes(bo, "bo", id)
  })
}

test "after the close, nobody else can tell what was in a vote that doesn't count" {
  set_time_limit(20m)
  two_worlds.run(play, worlds => {
    Crew { id, ann, bo, cy } = crew_voting()
    _ = worlds.secretly_either(
      owner: bo,
      outsiders: [ann],
      () => vote_in_vain(id, late: bo, liked: "Puffin", author: cy, typed: "Tide & Seek"),
      () => vote_in_vain(id, late: bo, liked: "Tide & Seek", author: cy, typed: "Red Herring"),
    )
    expect scores_shown_to(ann, id) == [0, 0, 0, 0]
    hold_own_final(ann, "ann")
    try_other_routes(ann, "ann", id)
  })
}

// An author recalls only a name of their own, and another voter comes back after the close.
fn vote_in_vain(
  id: Str,
  late: TestClient,
  liked: Text,
  author: TestClient,
  typed: Text,
) -> scenarios.Reply {
  late.send(Server.voting.tick(id, [liked]))
  _ = cast(id, [author], [Vote { ticked: [], typed: [typed] }])
  wait(26h)
  late.post_call(Server.voting.recall(id, [liked]))
}

// ## Rulings and finals

test "until a final ends, nobody else can tell what a member picked" {
  set_time_limit(20m)
  two_worlds.run(
    play,
    worlds => {
      Team { id, ann, cy, di, .. } = tied_team()
      open_final(ann, id)
      _ = worlds.secretly_either(
        owner: di,
        outsiders: [ann, cy],  // the organizer, who has picked, and a member who hasn't
        () => di.post_call(Server.finals.pick(id, "Puffin")),
        () => di.post_call(Server.finals.pick(id, "Nimbus")),
      )
      ann.send(Server.finals.pick(id, "Nimbus"))
      try_other_routes(ann, "ann", id)
    },
    except: ["POST /_calls/finals/end_early"],  // That's meant to show the totals.
  )
}

test "after a final, nobody else can tell whose pick was which" {
  set_time_limit(20m)
  two_worlds.run(play, worlds => {
    Team { id, ann, di, flo, .. } = tied_team()
    open_final(ann, id)
    _ = worlds.secretly_either(
      owner: di,
      outsiders: [ann],
      () => {
        flo.send(Server.finals.pick(id, "Nimbus"))
        di.post_call(Server.finals.pick(id, "Puffin"))
      },
      () => {
        flo.send(Server.finals.pick(id, "Puffin"))
        di.post_call(Server.finals.pick(id, "Nimbus"))
      },
    )
    end_final(ann, id)
    try_other_routes(ann, "ann", id)
  })
}

test "a voter who owes their recall can't tell what's ruled out, or why, or what's in the final" {
  set_time_limit(20m)
  two_worlds.run(
    play,
    worlds => {
      Team { id, ann, ed, .. } = tied_team()
      _ = worlds.secretly_either(
        owner: ann,
        outsiders: [ed],
        () => rule_out_all(ann, id, ["Lark", "Orbit"], "Too like Puffin"),
        () => rule_out_all(ann, id, ["Puffin", "Nimbus"], "It's a trademark"),
      )
      open_final(ann, id)
      for name in ["Puffin", "Ember"] { expect ed.send(Server.finals.pick(id, name)) fails _ }
      expect ed.send(Server.finals.end_early(id, running_for(ann, id).id)) fails _
      try_other_routes(ed, "ed", id)
      prepare_own_contest(ed)
    },
    except: ["POST /_calls/voting/recall"],
  )
}

// Someone who has only joined a contest has no other way to make these calls work.
fn prepare_own_contest(outsider: TestClient) {
  own = started_by(outsider, "Our club")
  outsider.send(Server.ideas.suggest(own, "Puffin"))
  outsider.send(Server.ideas.take_back(own, own_ideas(outsider, own)[0].id))
  _ = new_member(outsider, own, "gus")
  Overview { brief, participants, .. } = outsider.send(Server.overview.show(own))
  _ = outsider.send(Server.preparing.edit_brief(own, Edit.of(brief, brief)))
  outsider.send(Server.preparing.remove_member(own, participants[1].id))
}

fn rule_out_all(organizer: TestClient, id: Str, names: [Str], reason: Str) -> scenarios.Reply {
  for name in names { organizer.send(Server.rulings.rule_out(id, name, reason)) }
  organizer.post_call(Server.overview.show(id))
}
