// Who may do what. Queries and mutations get their rows from these functions, and don't test the
// user themselves.
part proofs/access

import calls
import server/private_rows { Private }
import server/store
import ../share/schedule { Phase, forgetting_time }
import ./ballots { Ballot }
import ./counts
import ./entries { Entry, Suggestion }
import ./facts
import ./matching
import ./scoring { Standing }
import ./state { Contest, Final, FinalKey, Idea, IdeaKey, MemberKey, PickKey, Ruling, State }
import ./turns { FinalTurn, Turn }
import ./verdicts { RuledOut }

// One member's place in one contest. Only this module can make a Seat, so code that takes one can't
// skip the test.
pub check Seat {
  pub readonly contest_id: Text,
  pub readonly user_id: Text,
  pub readonly contest: Contest,
}

// A stranger gets the same refusal whether or not the contest exists.
pub fn seat(db: State, user_id: Str, contest_id: Str) -> Seat {
  claim succeeds == (db.contests.has(contest_id) and db.members.has((contest_id, user_id)))
  claim if succeeds {
    result.key() == (contest_id, user_id) and db.contests.get(contest_id) == result.contest
  }

  if db.members.has((contest_id, user_id)) and db.contests.get(contest_id) is some(contest) {
    return Seat { contest_id, user_id, contest }
  }

  fail calls.not_found("That contest doesn't exist, or you aren't in it.")
}

// The newest contest comes first.
pub fn seats(db: State, user_id: Str) -> List<Seat> {
  keys = db.members.all_with_key(it => it.user, user_id).reversed().keys()
  keys.map(((contest_id, _)) => seat(db, user_id, contest_id))
}

pub fn Seat.key(self) -> MemberKey { (@contest_id, @user_id) }
pub fn Seat.phase(self, now: Moment) -> Phase { @contest.schedule.phase(now) }

pub fn Seat.turn(self, db: State, now: Moment) -> Turn {
  turns.turn_of(db, @key(), @contest.schedule, now)
}

pub fn Seat.is_organizer(self) -> Bool { @contest.organizer_id == @user_id }

pub fn own_contest(db: State, user_id: Str, contest_id: Str) -> Contest {
  organizer_seat(db, user_id, contest_id).contest
}

pub fn organizer_seat(db: State, user_id: Str, contest_id: Str) -> Seat {
  found = seat(db, user_id, contest_id)
  if not found.is_organizer() { fail calls.forbidden("Only the organizer can do that.") }
  found
}

// An organizer joins their contest as they start it.
pub fn started_in_last_day(db: State, user_id: Str, now: Moment) -> Int {
  db.members.all_with_key(it => it.user, user_id).to_list().count(((key, member)) => {
    member.joined_at + 24h > now and db.contests.get(key.0)?.organizer_id == user_id
  })
}

// Only the organizer decides who gets the link.
pub fn invitation_code(seat: Seat) -> Text? {
  if seat.is_organizer() { seat.contest.invitation_code } else { none }
}

pub fn invited_to(db: State, code: Str) -> (Text, Contest) {
  db.contests.find(it => it.invitation_code, code)
    else fail calls.not_found("That invitation doesn't work. Ask the organizer for a new link.")
}

pub fn check_gathering(seat: Seat) {
  if seat.contest.schedule is not :gathering {
    fail calls.invalid("The voting has opened, so the list can't change.")
  }
}

pub fn check_may_tick(db: State, seat: Seat, now: Moment) {
  claim succeeds
    == (not db.ticks.has(seat.key()) and seat.contest.schedule is :voting(due) and now < due)

  if db.ticks.has(seat.key()) { fail calls.invalid("You've already submitted your ticks.") }
  match seat.phase(now) {
    :suggesting => fail calls.invalid("The voting hasn't opened yet.")
    :ticking => {}
    :recalling | :closed => fail calls.invalid("It's too late to tick in this contest.")
  }
}

pub fn check_may_recall(db: State, seat: Seat, now: Moment) {
  claim succeeds
    == (not db.recalls.has(seat.key())
      and db.ticks.get(seat.key()) is some(saved)
      and now >= saved.at + 24h)

  if db.recalls.has(seat.key()) { fail calls.invalid("You've already had your one attempt.") }
  ticks = db.ticks.get(seat.key())
    else fail calls.invalid("You can only recall a day after submitting your ticks.")
  if now < ticks.at + forgetting_time {
    fail calls.invalid("It hasn't been a day since your ticks yet.")
  }
}

// ## Names

// Every function that calls this has to test that its caller may see the row.
fn unseal<T: Copy + Owned>(row: Private<T>) -> T {
  row.read(private_rows.read_as(row.owner)) else panic("a row can be read as its owner")
}

pub data OwnIdea { key id: Text, name: Text }

pub fn own_ideas(db: State, seat: Seat) -> List<OwnIdea> {
  claim succeeds == (seat.contest.schedule is :gathering)
  claim if succeeds {
    every it in result {
      db.ideas.row((seat.contest_id, seat.user_id, it.id)) is some(row)
        and facts.inside(row)?.name == it.name
    }
  }

  check_gathering(seat)
  rows = db.ideas.all().under((seat.contest_id, seat.user_id)).to_list()
  rows.map(((key, idea)) => OwnIdea { id: key.2, name: unseal(idea).name })
}

pub fn list(db: State, seat: Seat) -> List<Entry> {
  claim fails == (facts.owes_recall(db, seat.key()) or seat.contest.schedule is :gathering)
  claim if succeeds { result.all_distinct(entry => entry.name) }
  claim if succeeds {
    facts.are_the_names(db, seat.contest_id, result.map(it => it.name))
  }

  claim if succeeds {
    every entry in result { facts.is_saved_entry(db, seat.contest_id, entry) }
  }

  check_may_see_list(db, seat)
  suggested = suggestions(db.ideas, seat.contest_id)
  merged = entries.merge(suggested)

  // What `merge` claims of the suggestions carries over to the rows that they came from.
  prove every entry in merged { facts.key_of(entry.name) == entry.letters }
  prove merged.map(it => it.name).all_distinct(name => facts.key_of(name))
  prove every entry in merged {
    every id in entry.author_ids { facts.is_author(db, seat.contest_id, id, entry.letters) }
  }

  merged
}

// Ideas' ids sort by time, so the oldest comes first.
fn suggestions(ideas: store.Table<IdeaKey, Private<Idea>>, contest_id: Str) -> List<Suggestion> {
  claim every (key, row) in ideas.entries() {
    if key.0 == contest_id {
      any it in result { it.author_id == key.1 and facts.inside(row)?.name == it.name }
    }
  }

  claim every it in result {
    any (key, row) in ideas.entries() {
      key.0 == contest_id and it.author_id == key.1 and facts.inside(row)?.name == it.name
    }
  }

  claim idea_rows(ideas, contest_id) returns _
    and result == oldest_first(idea_rows(ideas, contest_id))

  oldest_first(idea_rows(ideas, contest_id))
}

fn idea_rows(
  ideas: store.Table<IdeaKey, Private<Idea>>,
  contest_id: Str,
) -> List<(IdeaKey, Private<Idea>)> {
  ideas.all().under(contest_id).to_list()
}

fn oldest_first(rows: [(IdeaKey, Private<Idea>)]) -> List<Suggestion> {
  rows
    .sorted_by(((key, _)) => key.2)
    .map(((key, idea)) => Suggestion { name: unseal(idea).name, author_id: key.1 })
}

fn check_may_see_list(db: State, seat: Seat) {
  if seat.contest.schedule is :gathering { fail calls.forbidden("The voting hasn't opened yet.") }
  if turns.owes_recall(db, seat.key()) {
    fail calls.forbidden("The list is hidden until you've saved your recall.")
  }
}

// ## Votes

// A voter's own ticks are part of the list, so this is none until their recall is saved.
pub fn own_ballot(db: State, seat: Seat) -> Ballot? {
  claim (result is not none) == (db.ticks.has(seat.key()) and db.recalls.has(seat.key()))
  claim if result is some(ballot) { facts.is_saved_ballot(db, seat.key(), ballot) }

  ballot_at(db, seat.key())
}

// The ballots that were finished before the close.
pub fn counted_ballots(db: State, seat: Seat) -> List<Ballot> {
  claim succeeds == facts.may_see_results(db, seat)
  claim if succeeds { facts.are_counted_ballots(db, seat.contest_id, result) }

  check_may_see_list(db, seat)
  if seat.contest.schedule is not :closed(_) {
    fail calls.forbidden("The votes are hidden until the close.")
  }

  ballots_in(db, seat.contest_id)
}

fn ballots_in(db: State, contest_id: Str) -> List<Ballot> {
  claim facts.are_counted_ballots(db, contest_id, result)
  claim every i, voter in facts.counted_voters(db, contest_id) { ballot_at(db, voter) == result[i] }

  recallers = db.recalls.all().under(contest_id).keys()
  in_time = recallers.filter(key => db.ticks.has(key) and db.recalls.get(key)?.is_in_time == true)

  // These are the counted voters, since both lists are in key order and have the same members.
  spec voters = facts.counted_voters(db, contest_id)
  prove recallers.strictly_sorted((a, b) => a < b)
  prove db.recalls.entries().map(row => row.0).strictly_sorted((a, b) => a < b)
  prove in_time.strictly_sorted((a, b) => a < b)
  prove voters.strictly_sorted((a, b) => a < b)
  prove every it in recallers { it.0 == contest_id and db.recalls.has(it) }
  prove every it in recallers {
    any row in db.recalls.entries() { row.0 == it }
  }

  prove every it in recallers { db.recalls.entries().map(row => row.0).has(it) }
  prove every it in voters { in_time.has(it) }
  prove every it in in_time { voters.has(it) }
  proof same_members_sorted(in_time, voters, (a, b) => a < b)
  in_time.map(key => ballot_at(db, key) else panic("they've ticked and recalled"))
}

fn ballot_at(db: State, key: MemberKey) -> Ballot? {
  claim (result is not none) == (db.ticks.has(key) and db.recalls.has(key))
  claim if result is some(ballot) { facts.is_saved_ballot(db, key, ballot) }

  (ticks, recall) = (try db.ticks.get(key), try db.recalls.get(key))
  Ballot(key.1, unseal(ticks.liked).names, unseal(recall.typed).names)
}

// The ranking that was kept, or else a fresh one.
pub fn standings(db: State, seat: Seat) -> List<Standing> {
  claim succeeds == facts.may_see_results(db, seat)
  claim if succeeds and counts.are_current(db) { is_count_of(db, seat.contest_id, result) }

  check_has_results(db, seat)
  unseal(db.counts.get(seat.contest_id) else sealed_count(db, seat.contest_id))
}

// Its owner is the contest, so no member can be mistaken for that.
pub fn sealed_count(db: State, contest_id: Str) -> Private<List<Standing>> {
  claim facts.inside(result) is some(it) and is_count_of(db, contest_id, it)

  fresh = count(db, contest_id)
  prove was_counted_in(db, db, contest_id, fresh)
  Private(contest_id, fresh)
}

fn count(db: State, contest_id: Str) -> List<Standing> {
  scoring.standings(entries.merge(suggestions(db.ideas, contest_id)), ballots_in(db, contest_id))
}

// Whether it was counted from the names and votes that the contest has now.
pub spec fn is_count_of(db: State, contest_id: Str, kept: [Standing]) -> Bool {
  opaque

  any earlier: State { was_counted_in(earlier, db, contest_id, kept) }
}

spec fn was_counted_in(earlier: State, db: State, contest_id: Str, kept: [Standing]) -> Bool {
  facts.have_same_votes(earlier, db, contest_id)
    and count(earlier, contest_id) returns _
    and count(earlier, contest_id) == kept
}

// ## Settling on a name

// A mutation calls this before it looks at any name, so that a voter who owes their recall gets the
// same refusal whatever they ask.
pub fn check_has_results(db: State, seat: Seat) {
  claim succeeds == facts.may_see_results(db, seat)

  if seat.contest.schedule is not :closed(_) {
    fail calls.invalid("This contest hasn't closed yet.")
  }

  check_may_see_list(db, seat)
}

// A ruling, a final or a pick is saved with the list's spelling at the time. A release that
// corrects the matching can merge that name into an earlier one, which then takes its place. So the
// functions that read them take the names that are `listed` now, and answer in those spellings.
fn spelling_in(listed: [Text], saved: Str) -> Text {
  claim result == facts.listed_as(listed, saved)

  if listed.has(saved) { return saved }  // This is usual, and takes no keys.
  letters = matching.key(saved)
  listed.first_where(name => matching.key(name) == letters) else saved
}

pub fn rulings(db: State, seat: Seat, listed: [Text]) -> List<RuledOut> {
  claim succeeds == facts.may_see_results(db, seat)
  claim if succeeds { facts.are_the_rulings(db, seat.contest_id, listed, result) }

  check_has_results(db, seat)
  saved_rulings(db, seat.contest_id)
    .map(it => RuledOut { name: spelling_in(listed, it.name), reason: it.reason })
}

fn saved_rulings(db: State, contest_id: Str) -> List<Ruling> {
  claim every (key, row) in db.rulings.entries() {
    if key.0 == contest_id {
      any it in result { facts.inside(row) == it }
    }
  }

  claim every it in result {
    any (key, row) in db.rulings.entries() { key.0 == contest_id and facts.inside(row) == it }
  }

  db.rulings.all().under(contest_id).values().map(row => unseal(row))
}

pub fn running_final(db: State, seat: Seat) -> (FinalKey, Final)? {
  claim (result is not none) == facts.has_running_final(db, seat.contest_id)
  claim if result is some((key, final)) {
    key.0 == seat.contest_id and db.finals.row(key) == final and not final.has_ended
  }

  db.finals.find(it => it.running_in, seat.contest_id)
}

// They're in the order that the lot drew them, which isn't shown until the final has ended.
pub fn finalists(db: State, seat: Seat, final: Final, listed: [Text]) -> List<Text> {
  claim succeeds == facts.may_see_results(db, seat)
  claim if succeeds { facts.finalists_in(final, listed) == result }

  check_has_results(db, seat)
  finalists_in(final, listed)
}

fn finalists_in(final: Final, listed: [Text]) -> List<Text> {
  claim facts.finalists_in(final, listed) == result

  unseal(final.finalists).names.map(name => spelling_in(listed, name))
}

// Returns the final that they may pick in now.
pub fn final_to_pick_in(db: State, seat: Seat, now: Moment) -> (FinalKey, Final) {
  check_has_results(db, seat)
  (key, final) = running_final(db, seat) else fail calls.invalid("No final is under way.")
  if now >= final.due { fail calls.invalid("No final is under way.") }
  if not final.member_ids.has(seat.user_id) {
    fail calls.forbidden("You joined after this final opened, so you can only watch.")
  }

  if db.picks.has((key.0, key.1, seat.user_id)) { fail calls.invalid("You've already picked.") }
  (key, final)
}

// This is only shown back to them, so it keeps the spelling that they picked.
pub fn own_pick(db: State, seat: Seat, final_id: Str) -> Text? {
  claim succeeds == facts.may_see_results(db, seat)
  claim if succeeds {
    result == facts.pick_of(db, (seat.contest_id, final_id), seat.user_id)
  }

  check_has_results(db, seat)
  pick_at(db, (seat.contest_id, final_id, seat.user_id))
}

// `drawn` is its finalists. `picks` has each member's, which is none if they didn't pick.
pub data PastFinal { id: Text, drawn: List<Text>, picks: List<Text?>, own_pick: Text? }

// The finals that have ended, with the oldest first.
pub fn past_finals(db: State, seat: Seat, listed: [Text]) -> List<PastFinal> {
  claim succeeds == facts.may_see_results(db, seat)
  claim if succeeds {
    every it in result { is_saved_final(db, seat.key(), listed, it) }
  }

  claim if succeeds {
    every (key, final) in db.finals.entries() {
      if key.0 == seat.contest_id and final.has_ended {
        any it in result { it.id == key.1 }
      }
    }
  }

  check_has_results(db, seat)
  ended_finals(db, seat.contest_id).map(((key, final)) => PastFinal {
    id: key.1,
    drawn: finalists_in(final, listed),
    picks: picks_in(db, key, final, listed),
    own_pick: pick_at(db, (key.0, key.1, seat.user_id)),
  })
}

fn ended_finals(db: State, contest_id: Str) -> List<(FinalKey, Final)> {
  claim every (key, final) in result {
    key.0 == contest_id and db.finals.row(key) == final and final.has_ended
  }

  claim every (key, final) in db.finals.entries() {
    if key.0 == contest_id and final.has_ended {
      any it in result { it.0 == key }
    }
  }

  db.finals.all().under(contest_id).to_list().filter(row => row.1.has_ended)
}

pub spec fn is_saved_final(db: State, member: MemberKey, listed: [Text], past: PastFinal) -> Bool {
  key = (member.0, past.id)
  db.finals.row(key) is some(final)
    and final.has_ended
    and facts.finalists_in(final, listed) == past.drawn
    and past.picks == facts.picks_in(db, key, final, listed)
    and past.own_pick == facts.pick_of(db, key, member.1)
}

fn picks_in(db: State, key: FinalKey, final: Final, listed: [Text]) -> List<Text?> {
  claim result == facts.picks_in(db, key, final, listed)

  final.member_ids.map(id => pick_at(db, (key.0, key.1, id)).map(name => spelling_in(listed, name)))
}

fn pick_at(db: State, key: PickKey) -> Text? { unseal(try db.picks.get(key)).name }

// This is none if no final is under way, or if they can't see it yet.
pub fn final_turn(db: State, seat: Seat) -> FinalTurn? {
  check_has_results(db, seat) catch _ { return none }
  (key, final) = try running_final(db, seat)
  turns.final_turn_of(db, key, final, seat.user_id)
}
