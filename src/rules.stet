// How saved rows may change. Each function compares the State before a change with the one after
// it, and `State.rules` refuses the change unless they're all true.
import ../share/limits { max_daily_contests }
import ../share/schedule { Schedule }
import ./access
import ./state { Contest, Final, State }

pub fn names_are_own(before: State, after: State, user_id: Str) -> Bool {
  after.names.all_changes(before.names, (id, _, _) => id == user_id)
}

pub fn contests_are_own(before: State, after: State, user_id: Str, now: Moment) -> Bool {
  after.contests.all_changes(before.contests, (_, was, contest) => {
    if was is some(running) and contest is some(closed) and is_due_close(running, closed, now) {
      return true
    }

    (was is none or was?.organizer_id == user_id)
      and (contest is none or contest?.organizer_id == user_id)
  })
}

// Whether all that has changed is that a close whose time has come is now saved.
fn is_due_close(was: Contest, contest: Contest, now: Moment) -> Bool {
  at = was.schedule.closes_at() else return false
  now >= at and contest == Contest { ..was, schedule: :closed(at) }
}

pub fn new_contests_are_limited(before: State, after: State, now: Moment) -> Bool {
  after.contests.all_new_values(
    before.contests,
    it => it.organizer_id,
    id => {
      access.started_in_last_day(after, id, now) <= max_daily_contests
    },
  )
}

pub fn members_join_themselves(before: State, after: State, user_id: Str) -> Bool {
  after.members.all_changes(before.members, ((contest_id, member_id), was, member) => {
    if member is none { return is_preparing(before, contest_id, user_id) }
    was is none and member_id == user_id and after.contests.has(contest_id)
  })
}

pub fn ideas_are_own(before: State, after: State, user_id: Str) -> Bool {
  after.ideas.all_changes(before.ideas, ((contest_id, author_id, _), _, new_idea) => {
    idea = new_idea else return author_id == user_id or is_preparing(before, contest_id, user_id)
    author_id == user_id and idea.owner == user_id and before.members.has((contest_id, user_id))
  })
}

// Whether they organize this contest, and haven't opened its voting yet.
fn is_preparing(db: State, contest_id: Str, user_id: Str) -> Bool {
  contest = db.contests.get(contest_id) else return false
  contest.organizer_id == user_id and contest.schedule is :gathering
}

pub fn list_is_fixed(before: State, after: State) -> Bool {
  after.ideas.all_changes(before.ideas, (key, _, _) => {
    before.contests.get(key.0) is some(contest) and contest.schedule is :gathering
  })
}

// Once the voting is open, the brief is fixed, the deadline only moves later, and a close is final.
pub fn contests_go_forward(before: State, after: State, now: Moment) -> Bool {
  after.contests.all_changes(before.contests, (_, old_contest, new_contest) => {
    was = old_contest else return true
    if was.schedule is :gathering { return true }
    new_contest is some(contest)
      and contest.brief == was.brief
      and may_follow(was.schedule, contest.schedule, now)
  })
}

fn may_follow(was: Schedule, next: Schedule, now: Moment) -> Bool {
  has_closed = was.phase(now) is :closed
  next == was or match next {
    :gathering => false
    :voting(due) => not has_closed and was is :voting(old_due) and due > old_due
    :closed(at) => if has_closed { was.closes_at() == at } else { at == now }
  }
}

// A member saves their own ticks while ticking is open, and they're never edited or removed.
pub fn ticks_are_final(before: State, after: State, user_id: Str, now: Moment) -> Bool {
  after.ticks.all_changes(before.ticks, (key, was, ticks) => {
    was is none
      and ticks?.at == now
      and key.1 == user_id
      and before.members.has(key)
      and before.contests.get(key.0) is some(contest)
      and contest.schedule.phase(now) is :ticking
  })
}

// A voter saves their own recall a day or more after their ticks, and it's never edited or removed.
pub fn recalls_are_final(before: State, after: State, user_id: Str, now: Moment) -> Bool {
  after.recalls.all_changes(before.recalls, (key, was, _) => {
    was is none
      and key.1 == user_id
      and before.ticks.get(key) is some(ticks)
      and now >= ticks.at + 24h
  })
}

pub fn late_recalls_are_marked(before: State, after: State, now: Moment) -> Bool {
  after.recalls.all_changes(before.recalls, (key, _, recall) => {
    before.contests.get(key.0) is some(contest)
      and recall?.is_in_time == (contest.schedule.phase(now) != :closed)
  })
}

pub fn rulings_are_final(before: State, after: State, user_id: Str) -> Bool {
  after.rulings.all_changes(before.rulings, ((contest_id, _), was, _) => {
    was is none
      and may_settle(before, contest_id, user_id)
      and not has_running_final(before, contest_id)
  })
}

// A final is for the members that there are as it opens. Before its deadline, only the organizer
// can end it.
pub fn finals_only_end(before: State, after: State, user_id: Str, now: Moment) -> Bool {
  after.finals.all_changes(before.finals, ((contest_id, _), old_final, new_final) => {
    final = new_final else return false
    if old_final is some(was) {
      return final == Final { ..was, has_ended: true, is_announced: was.has_ended }
        and (was.has_ended or now >= was.due or may_settle(before, contest_id, user_id))
    }

    may_settle(before, contest_id, user_id)
      and not has_running_final(before, contest_id)
      and not final.has_ended
      and now < final.due <= now + 365 * 24h
      and final.member_ids == before.members.all().under(contest_id).keys().map(key => key.1)
  })
}

// A member saves their own pick while the final runs, and it's never edited or removed.
pub fn picks_are_final(before: State, after: State, user_id: Str, now: Moment) -> Bool {
  after.picks.all_changes(before.picks, ((contest_id, final_id, picker_id), was, _) => {
    was is none
      and picker_id == user_id
      and not owes_recall(before, contest_id, user_id)
      and before.finals.get((contest_id, final_id)) is some(final)
      and final.member_ids.has(user_id)
      and not final.has_ended
      and now < final.due
  })
}

pub fn counts_follow_the_close(before: State, after: State) -> Bool {
  after.counts.all_changes(before.counts, (contest_id, _, _) => {
    before.contests.get(contest_id)?.schedule is some(:closed(_))
  })
}

fn has_running_final(db: State, contest_id: Str) -> Bool {
  db.finals.find(it => it.running_in, contest_id) is not none
}

// Whether they organize this contest, and can see its results.
fn may_settle(db: State, contest_id: Str, user_id: Str) -> Bool {
  contest = db.contests.get(contest_id) else return false
  contest.organizer_id == user_id
    and contest.schedule is :closed(_)
    and not owes_recall(db, contest_id, user_id)
}

// This isn't `turns.owes_recall`, so that a slip in what the mutations use can't loosen a rule too.
fn owes_recall(db: State, contest_id: Str, user_id: Str) -> Bool {
  db.ticks.has((contest_id, user_id)) and not db.recalls.has((contest_id, user_id))
}
