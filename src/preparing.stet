// What an organizer can put right before the voting opens. After that, every voter has to get the
// same brief, and nobody's vote can be thrown away.
import calls { Edit, Seen }
import server/backend { Tx }
import ./access
import ./contests { Brief }
import ./state { Contest, State }

// Lowering the number of ideas for each member doesn't remove any that are already in.
export mutation edit_brief(edit db: State, edit tx: Tx, id: Text, change: Edit<Brief>) -> Brief {
  contest = unopened_contest(db, tx.user_id, id)
  brief = change.over(contest.brief)
  db.contests.put(id, Contest { ..contest, brief })
  brief
}

// Their ideas go with them.
export mutation remove_member(edit db: State, edit tx: Tx, id: Text, member_id: Text) {
  contest = unopened_contest(db, tx.user_id, id)
  if member_id == contest.organizer_id { fail calls.invalid("A contest needs its organizer.") }
  _ = db.ideas.remove_range(:under((id, member_id)))
  db.members.remove((id, member_id))
}

// `idea_count` is how many ideas the organizer was told would be lost.
export mutation delete_contest(edit db: State, edit tx: Tx, id: Text, idea_count: Seen<Int>) {
  _ = unopened_contest(db, tx.user_id, id)
  idea_count.check_unchanged(db.ideas.count_under(id))
  _ = db.ideas.remove_range(:under(id))
  _ = db.members.remove_range(:under(id))
  db.contests.remove(id)
}

fn unopened_contest(db: State, user_id: Str, id: Str) -> Contest {
  contest = access.own_contest(db, user_id, id)
  if contest.schedule is not :gathering {
    fail calls.invalid("That can't be done once the voting has opened.")
  }

  contest
}
