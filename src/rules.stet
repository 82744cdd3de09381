// How saved rows may change. Each function compares the State before a change with the one after
// it, and `State.rules` refuses the change unless they're all true.
import ./state { State }

pub fn names_are_own(before: State, after: State, user_id: Str) -> Bool {
  after.names.all_changes(before.names, (id, _, _) => id == user_id)
}

pub fn contests_are_own(before: State, after: State, user_id: Str) -> Bool {
  after.contests.all_old_rows(before.contests, contest => contest.organizer_id == user_id)
    and after.contests.all_new_values(before.contests, it => it.organizer_id, id => id == user_id)
}

pub fn members_join_themselves(before: State, after: State, user_id: Str) -> Bool {
  after.members.all_changes(before.members, ((contest_id, member_id), was, _) => {
    was is none and member_id == user_id and after.contests.has(contest_id)
  })
}

pub fn ideas_are_own(before: State, after: State, user_id: Str) -> Bool {
  after.ideas.all_changes(before.ideas, ((contest_id, author_id, _), _, idea) => {
    author_id == user_id
      and before.members.has((contest_id, user_id))
      and (idea is none or idea?.owner == user_id)
  })
}
