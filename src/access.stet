// Who may do what. Queries and mutations call these functions, and don't test the user themselves.
// secrets.stet does too, before it reads a name or a vote.
import calls
import ../share/schedule { Phase, forgetting_time }
import ./facts
import ./state { Contest, Final, FinalKey, MemberKey, State }
import ./turns { FinalTurn, Turn }

// One member's place in one contest. Only this module can make a Seat, so code that takes one can't
// skip the test.
pub check Seat {
  pub readonly contest_id: Text,
  pub readonly user_id: Text,
  pub readonly contest: Contest,
}

// A stranger gets the same refusal whether or not the contest exists.
pub fn seat(db: State, user_id: Str, contest_id: Str) -> Seat {
  claim succeeds == (db.contests.has(contest_id) and db.members.has((contest_id, user_id)))
  claim if succeeds {
    result.key() == (contest_id, user_id) and db.contests.get(contest_id) == result.contest
  }

  if db.members.has((contest_id, user_id)) and db.contests.get(contest_id) is some(contest) {
    return Seat { contest_id, user_id, contest }
  }

  fail calls.not_found("That contest doesn't exist, or you aren't in it.")
}

// The newest contest comes first.
pub fn seats(db: State, user_id: Str) -> List<Seat> {
  keys = db.members.all_with_key(it => it.user, user_id).reversed().keys()
  keys.map(((contest_id, _)) => seat(db, user_id, contest_id))
}

pub fn Seat.key(self) -> MemberKey { (@contest_id, @user_id) }
pub fn Seat.phase(self, now: Moment) -> Phase { @contest.schedule.phase(now) }

pub fn Seat.turn(self, db: State, now: Moment) -> Turn {
  turns.turn_of(db, @key(), @contest.schedule, now)
}

pub fn Seat.is_organizer(self) -> Bool { @contest.organizer_id == @user_id }

pub fn own_contest(db: State, user_id: Str, contest_id: Str) -> Contest {
  organizer_seat(db, user_id, contest_id).contest
}

pub fn organizer_seat(db: State, user_id: Str, contest_id: Str) -> Seat {
  found = seat(db, user_id, contest_id)
  if not found.is_organizer() { fail calls.forbidden("Only the organizer can do that.") }
  found
}

// An organizer joins their contest as they start it.
pub fn started_in_last_day(db: State, user_id: Str, now: Moment) -> Int {
  db.members.all_with_key(it => it.user, user_id).to_list().count(((key, member)) => {
    member.joined_at + 24h > now and db.contests.get(key.0)?.organizer_id == user_id
  })
}

// Only the organizer decides who gets the link.
pub fn invitation_code(seat: Seat) -> Text? {
  if seat.is_organizer() { seat.contest.invitation_code } else { none }
}

pub fn invited_to(db: State, code: Str) -> (Text, Contest) {
  db.contests.find(it => it.invitation_code, code)
    else fail calls.not_found("That invitation doesn't work. Ask the organizer for a new link.")
}

// ## Suggesting and voting

pub fn check_gathering(seat: Seat) {
  if seat.contest.schedule is not :gathering {
    fail calls.invalid("The voting has opened, so the list can't change.")
  }
}

pub fn check_may_tick(db: State, seat: Seat, now: Moment) {
  claim succeeds
    == (not db.ticks.has(seat.key()) and seat.contest.schedule is :voting(due) and now < due)

  if db.ticks.has(seat.key()) { fail calls.invalid("You've already submitted your ticks.") }
  match seat.phase(now) {
    :suggesting => fail calls.invalid("The voting hasn't opened yet.")
    :ticking => {}
    :recalling | :closed => fail calls.invalid("It's too late to tick in this contest.")
  }
}

pub fn check_may_recall(db: State, seat: Seat, now: Moment) {
  claim succeeds
    == (not db.recalls.has(seat.key())
      and db.ticks.get(seat.key()) is some(saved)
      and now >= saved.at + 24h)

  if db.recalls.has(seat.key()) { fail calls.invalid("You've already had your one attempt.") }
  ticks = db.ticks.get(seat.key())
    else fail calls.invalid("You can only recall a day after submitting your ticks.")
  if now < ticks.at + forgetting_time {
    fail calls.invalid("It hasn't been a day since your ticks yet.")
  }
}

pub fn check_may_see_list(db: State, seat: Seat) {
  if seat.contest.schedule is :gathering { fail calls.forbidden("The voting hasn't opened yet.") }
  if turns.owes_recall(db, seat.key()) {
    fail calls.forbidden("The list is hidden until you've saved your recall.")
  }
}

// ## Settling on a name

// A mutation calls this before it looks at any name, so that a voter who owes their recall gets the
// same refusal whatever they ask.
pub fn check_has_results(db: State, seat: Seat) {
  claim succeeds == facts.may_see_results(db, seat)

  if seat.contest.schedule is not :closed(_) {
    fail calls.invalid("This contest hasn't closed yet.")
  }

  check_may_see_list(db, seat)
}

pub fn running_final(db: State, seat: Seat) -> (FinalKey, Final)? {
  claim (result is not none) == facts.has_running_final(db, seat.contest_id)
  claim if result is some((key, final)) {
    key.0 == seat.contest_id and db.finals.row(key) == final and not final.has_ended
  }

  db.finals.find(it => it.running_in, seat.contest_id)
}

// Returns the final that they may pick in now.
pub fn final_to_pick_in(db: State, seat: Seat, now: Moment) -> (FinalKey, Final) {
  check_has_results(db, seat)
  (key, final) = running_final(db, seat) else fail calls.invalid("No final is under way.")
  if now >= final.due { fail calls.invalid("No final is under way.") }
  if not final.member_ids.has(seat.user_id) {
    fail calls.forbidden("You joined after this final opened, so you can only watch.")
  }

  if db.picks.has((key.0, key.1, seat.user_id)) { fail calls.invalid("You've already picked.") }
  (key, final)
}

// This is none if no final is under way, or if they can't see it yet.
pub fn final_turn(db: State, seat: Seat) -> FinalTurn? {
  check_has_results(db, seat) catch _ { return none }
  (key, final) = try running_final(db, seat)
  turns.final_turn_of(db, key, final, seat.user_id)
}
