// Contests for scenes to start from. Ann organizes each of them.
import calls
import server/scenarios { TestClient, wait }
import ./account { joined }
import ./contests { Brief }
import ./decisions { Decision }
import ./finals
import ./helpers {
  close_after_one_vote, close_now, new_member, results_for, start_voting, started_by,
}
import ./ideas
import ./main { save_old_ideas }
import ./voting

with scenarios

// ## The crew, for each stage up to the close

pub data Crew { id: Text, ann: TestClient, bo: TestClient, cy: TestClient }

pub fn crew_with_one_idea_each() -> Crew {
  ann = joined("ann")
  id = started_by(ann)
  (bo, cy) = (new_member(ann, id, "bo"), new_member(ann, id, "cy"))
  ann.send(Server.ideas.suggest(id, "Puffin"))
  bo.send(Server.ideas.suggest(id, "Red Herring"))
  cy.send(Server.ideas.suggest(id, "Tide & Seek"))
  Crew { id, ann, bo, cy }
}

// There are five ideas but only four names, since Bo and Cy both thought of Red Herring.
pub fn crew_with_ideas() -> Crew {
  crew = crew_with_one_idea_each()
  crew.bo.send(Server.ideas.suggest(crew.id, "Ferry Godmother"))
  crew.cy.send(Server.ideas.suggest(crew.id, "red-herring"))
  crew
}

// Ticks are due in two hours, so it closes in 50.
pub fn crew_voting() -> Crew {
  crew = crew_with_ideas()
  start_voting(crew.ann, crew.id)
  crew
}

// Four people finish voting. Ed, who is returned too, only ticks. Without Ed and each name's
// authors:
//
//     Name             By      Liked by     Recalled by  Both
//     Puffin           Ann     Bo, Cy       Bo, Cy, Di   2
//     Ferry Godmother  Bo      Ann, Cy, Di  Di           1
//     Red Herring      Bo, Cy  Ann          Di           0
//     Tide & Seek      Cy      Bo           Ann          0
pub fn crew_after_votes() -> (Crew, TestClient) {
  crew = crew_voting()
  Crew { id, ann, bo, cy } = crew
  (di, ed) = (new_member(ann, id, "di"), new_member(ann, id, "ed"))
  ann.send(Server.voting.tick(id, ["Ferry Godmother", "Red Herring"]))
  bo.send(Server.voting.tick(id, ["Puffin", "Tide & Seek"]))
  cy.send(Server.voting.tick(id, ["Puffin", "Ferry Godmother"]))
  di.send(Server.voting.tick(id, ["Ferry Godmother"]))
  ed.send(Server.voting.tick(id, ["Ferry Godmother"]))
  wait(24h)
  ann.send(Server.voting.recall(id, ["Puffin", "tide seek", "Fairy Godmother"]))
  bo.send(Server.voting.recall(id, ["puffin", "Red Herring", "Ferry Godmother"]))
  cy.send(Server.voting.recall(id, ["PUFFIN", "Puffin!", "Red Herring"]))
  di.send(Server.voting.recall(id, ["Puffin", "ferrygodmother", "red herring"]))
  (crew, ed)
}

// ## The club, which has a clear winner

pub data Club { id: Text, ann: TestClient, bo: TestClient, flo: TestClient }

// A contest that Ann has yet to close, in which Puffin scores 3, Nimbus 2, and Ember and Lark 1
// each. Flo didn't vote.
pub fn club_after_votes() -> Club {
  ann = joined("ann")
  id = started_by(ann)
  [bo, cy, di, flo] =
    ["bo", "cy", "di", "flo"].map(name => new_member(ann, id, name)) else panic("there are four")
  voters = [ann, bo, cy, di]
  for i, name in ["Puffin", "Nimbus", "Ember", "Lark"] {
    voters[i].send(Server.ideas.suggest(id, name))
  }

  votes: List<List<Text>> = [
    ["Nimbus", "Ember"],
    ["Puffin", "Lark"],
    ["Puffin", "Nimbus"],
    ["Puffin"],
  ]
  start_voting(ann, id)
  for i, voter in voters { voter.send(Server.voting.tick(id, votes[i])) }
  wait(24h)
  for i, voter in voters { voter.send(Server.voting.recall(id, votes[i])) }
  Club { id, ann, bo, flo }
}

// ## The team, which has ties to settle

pub data Team {
  id: Text,
  ann: TestClient,
  bo: TestClient,
  cy: TestClient,
  di: TestClient,
  ed: TestClient,
  flo: TestClient,
}

// A contest that Ann has closed, in which Puffin and Nimbus tie, and so do Ember and Lark below
// them. Ed still owes his recall, and Flo didn't vote.
pub fn tied_team() -> Team {
  ann = joined("ann")
  id = started_by(ann)
  [bo, cy, di, ed, flo] = ["bo", "cy", "di", "ed", "flo"].map(name => new_member(ann, id, name))
    else panic("there are five")
  for (author, name) in [
    (ann, "Puffin"),
    (bo, "Nimbus"),
    (cy, "Ember"),
    (di, "Lark"),
    (ed, "Orbit"),
  ] {
    author.send(Server.ideas.suggest(id, name))
  }

  start_voting(ann, id)
  ann.send(Server.voting.tick(id, ["Nimbus", "Ember"]))
  bo.send(Server.voting.tick(id, ["Puffin", "Lark"]))
  cy.send(Server.voting.tick(id, ["Puffin", "Nimbus"]))
  di.send(Server.voting.tick(id, ["Orbit"]))
  ed.send(Server.voting.tick(id, ["Puffin"]))
  wait(24h)
  ann.send(Server.voting.recall(id, ["Nimbus", "Ember"]))
  bo.send(Server.voting.recall(id, ["Puffin", "Lark"]))
  cy.send(Server.voting.recall(id, ["Puffin", "Nimbus"]))
  di.send(Server.voting.recall(id, ["Puffin"]))
  close_now(ann, id, unfinished: 1)
  Team { id, ann, bo, cy, di, ed, flo }
}

// What one of the team is shown. Each look also tests that the ranking is as it was at the close.
pub fn decision_for(member: TestClient, id: Str) -> Decision {
  (shown, decision) = results_for(member, id)
  expect shown.ranking.map(it => Text("{it.name} {it.rank} {it.liked} {it.recalled} {it.score}"))
    == ["Nimbus 1 2 2 2", "Puffin 1 2 3 2", "Ember 3 1 1 1", "Lark 3 1 1 1", "Orbit 5 1 0 0"]
  decision
}

// Nimbus gets three picks, and Puffin two.
pub fn cast_picks(team: Team) {
  Team { id, ann, bo, cy, di, flo, .. } = team
  for member in [ann, cy, flo] { member.send(Server.finals.pick(id, "Nimbus")) }
  for member in [bo, di] { member.send(Server.finals.pick(id, "Puffin")) }
}

// ## A tie between any names

// Ann suggests these and closes the contest once Bo, the only voter, has ticked and recalled them
// all.
pub fn close_with_tie(
  ann: TestClient,
  names: List<Text>,
  are_old: Bool = false,
) -> (Text, TestClient) {
  id = ann.send(Server.contests.start(Brief { title: "Our boat", description: "", ideas_each: 5 }))
  bo = new_member(ann, id, "bo")
  if are_old {
    save_old_ideas(id, names)
  } else {
    for name in names { ann.send(Server.ideas.suggest(id, name)) }
  }

  start_voting(ann, id)
  close_after_one_vote(ann, id, bo, names)
  (id, bo)
}
