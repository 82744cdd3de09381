// These tests break each rule on purpose. The mutations never do, so nothing else would notice if a
// rule were weakened or removed.
import server/private_rows { Private }
import server/saved_state
import ../share/schedule { Schedule }
import ./roles { Role }
import ./state { Answer, Brief, Contest, Final, Idea, Member, Pick, Recall, Ruling, Ticks }

fn organized_by(organizer_id: Str) -> Contest {
  brief = Brief { title: "Our boat", description: "" }
  Contest { organizer_id, brief, invitation_code: "new code" }
}

const member = Member { joined_at: Moment.epoch() }

fn add_idea(edit db: State, author_id: Str, name: Str) {
  db.ideas.put(("boat", author_id, name), Private(author_id, Idea { name }))
}

// Ann organizes the contest "boat". Bo and Di have joined it, and Bo has suggested Puffin.
fn sample() -> State {
  var db = State {}
  db.contests.insert("boat", Contest { ..organized_by("ann"), invitation_code: "code" })
  for id in ["ann", "bo", "di"] { db.members.insert(("boat", id), member) }
  add_idea(edit db, "bo", "Puffin")
  db
}

fn reschedule(edit db: State, schedule: Schedule) {
  _ = db.contests.update("boat", contest => { contest.schedule = schedule })
}

// Ticks are due at hour 100, so it closes at hour 148.
fn voting() -> State {
  var db = sample()
  reschedule(edit db, :voting(Moment.epoch() + 100h))
  db
}

fn allows(
  before: State,
  user_id: Str,
  role: Int = 0,
  at: Duration = 0s,
  make_edit: fn(edit State),
) -> Bool {
  var after = copy before, tx = saved_state.fake_tx(user_id, Moment.epoch() + at, role)
  make_edit(edit after)
  saved_state.run_rules(before, after, edit tx)
  tx.broken_rule is none
}

test "only staff can set someone else's name" {
  expect allows(sample(), "ann", db => db.names.put("ann", "Ann"))
  expect not allows(sample(), "bo", db => db.names.put("ann", "Ann"))
  expect allows(sample(), "bo", role: Role.staff.rank(), db => db.names.put("ann", "Ann"))
}

test "only its organizer can change a contest" {
  expect allows(sample(), "bo", db => db.contests.put("band", organized_by("bo")))
  expect not allows(sample(), "bo", db => db.contests.put("band", organized_by("ann")))
  expect not allows(sample(), "bo", db => db.contests.put("boat", organized_by("bo")))
  expect not allows(sample(), "bo", db => db.contests.remove("boat"))
}

fn add_contests(edit db: State, organizer_id: Str, count: Int) {
  for i in 0..count {
    db.contests.insert("{i}", Contest { ..organized_by(organizer_id), invitation_code: "{i}" })
    db.members.insert(("{i}", organizer_id), member)
  }
}

test "nobody starts more than 50 contests in a day" {
  expect allows(sample(), "bo", db => add_contests(edit db, "bo", 50))
  expect not allows(sample(), "ann", db => add_contests(edit db, "ann", 50))
}

test "the organizer can remove a member, but only before the voting" {
  expect allows(sample(), "ann", db => db.members.remove(("boat", "di")))
  expect not allows(voting(), "ann", db => db.members.remove(("boat", "di")))
}

test "people only join for themselves" {
  expect allows(sample(), "cy", db => db.members.put(("boat", "cy"), member))
  expect not allows(sample(), "ann", db => db.members.put(("boat", "cy"), member))
  expect not allows(sample(), "cy", db => db.members.put(("band", "cy"), member))
  expect not allows(sample(), "bo", db => db.members.remove(("boat", "ann")))
}

test "only its author adds an idea, and only they or the organizer remove it" {
  expect allows(sample(), "bo", db => add_idea(edit db, "bo", "Tern"))
  expect allows(sample(), "bo", db => db.ideas.remove(("boat", "bo", "Puffin")))
  expect not allows(sample(), "ann", db => add_idea(edit db, "bo", "Tern"))
  expect allows(sample(), "ann", db => db.ideas.remove(("boat", "bo", "Puffin")))
  expect not allows(sample(), "di", db => db.ideas.remove(("boat", "bo", "Puffin")))
  expect not allows(sample(), "mal", db => add_idea(edit db, "mal", "Spam"))
}

test "the list is fixed once the voting is open" {
  expect not allows(voting(), "bo", db => add_idea(edit db, "bo", "Tern"))
  expect not allows(voting(), "bo", db => db.ideas.remove(("boat", "bo", "Puffin")))
}

test "a contest never goes back" {
  later = Schedule.voting(Moment.epoch() + 200h)
  expect allows(voting(), "ann", at: 147h, db => reschedule(edit db, later))
  expect not allows(voting(), "ann", at: 148h, db => reschedule(edit db, later))
  expect not allows(voting(), "ann", db => reschedule(edit db, :gathering))
  expect not allows(voting(), "ann", db => db.contests.remove("boat"))
}

test "a deadline only moves later, and an early close isn't backdated" {
  expect not allows(voting(), "ann", db => reschedule(edit db, :voting(Moment.epoch() + 99h)))
  closed = Schedule.closed(Moment.epoch() + 5h)
  expect allows(voting(), "ann", at: 5h, db => reschedule(edit db, closed))
  expect not allows(voting(), "ann", at: each(4h, 6h), db => reschedule(edit db, closed))
}

fn retitle(edit db: State) {
  _ = db.contests.update("boat", contest => { contest.brief.title = "Our band" })
}

test "the brief is fixed once the voting is open" {
  expect allows(sample(), "ann", db => retitle(edit db))
  expect not allows(voting(), "ann", at: each(0s, 148h), db => retitle(edit db))
}

test "a close that's due can be saved with no caller, and nothing else can" {
  closed = Schedule.closed(Moment.epoch() + 148h)
  expect allows(voting(), "", at: each(148h, 500h), db => reschedule(edit db, closed))
  expect not allows(voting(), "", at: 148h - 1ms, db => reschedule(edit db, closed))
  expect not allows(sample(), "", at: 148h, db => reschedule(edit db, closed))
  expect not allows(
    voting(),
    each("", "ann"),
    at: 148h,
    db => reschedule(edit db, :closed(Moment.epoch())),
  )
  expect not allows(voting(), "", at: 148h, db => {
    db.contests.put("boat", Contest { ..organized_by("ann"), schedule: closed })
  })
}

test "a saved close holds at any time" {
  reopened = each(Schedule.gathering, Schedule.voting(Moment.epoch() + 100h))
  expect not allows(
    after_close(),
    "ann",
    at: each(0s, 147h, 149h),
    db => reschedule(edit db, reopened),
  )
}

fn add_ticks(edit db: State, voter_id: Str, at: Duration = 0s) {
  liked = Private(voter_id, Answer { names: ["Puffin"] })
  db.ticks.put(("boat", voter_id), Ticks { at: Moment.epoch() + at, liked })
}

// Ann ticked at hour 0.
fn ticked() -> State {
  var db = voting()
  add_ticks(edit db, "ann")
  db
}

test "a member ticks for themselves, while ticking is open" {
  expect allows(voting(), "ann", db => add_ticks(edit db, "ann"))
  expect not allows(voting(), "ann", db => add_ticks(edit db, "bo"))
  expect not allows(voting(), "mal", db => add_ticks(edit db, "mal"))
  expect not allows(sample(), "ann", db => add_ticks(edit db, "ann"))
  expect not allows(voting(), "ann", at: 100h, db => add_ticks(edit db, "ann", at: 100h))
}

test "ticks can't be backdated, replaced or removed" {
  expect not allows(voting(), "ann", at: 24h, db => add_ticks(edit db, "ann", at: 0s))
  expect not allows(ticked(), "ann", at: 1h, db => add_ticks(edit db, "ann", at: 1h))
  expect not allows(ticked(), "ann", db => db.ticks.remove(("boat", "ann")))
}

fn add_recall(edit db: State, voter_id: Str, name: Str = "Puffin", is_in_time: Bool = true) {
  typed = Private(voter_id, Answer { names: [name] })
  db.recalls.put(("boat", voter_id), Recall { is_in_time, typed })
}

test "a voter recalls for themselves, at least a day after ticking" {
  expect allows(ticked(), "ann", at: 24h, db => add_recall(edit db, "ann"))
  expect not allows(ticked(), "ann", at: 24h - 1ms, db => add_recall(edit db, "ann"))
  expect not allows(ticked(), "bo", at: 24h, db => add_recall(edit db, each("ann", "bo")))
}

test "a recall can't be replaced or removed" {
  var recalled = ticked()
  add_recall(edit recalled, "ann")
  expect not allows(recalled, "ann", at: 25h, db => add_recall(edit db, "ann", name: "Tern"))
  expect not allows(recalled, "ann", at: 25h, db => db.recalls.remove(("boat", "ann")))
}

test "a recall counts just if it's saved before the close" {
  expect allows(ticked(), "ann", at: 148h, db => add_recall(edit db, "ann", is_in_time: false))
  expect not allows(ticked(), "ann", at: 148h, db => add_recall(edit db, "ann"))
  expect not allows(ticked(), "ann", at: 147h, db => add_recall(edit db, "ann", is_in_time: false))
}

// It closed at hour 148. Bo ticked, and still owes his recall.
fn after_close() -> State {
  var db = sample()
  add_ticks(edit db, "bo")
  reschedule(edit db, :closed(Moment.epoch() + 148h))
  db
}

fn add_ruling(edit db: State, reason: Str = "It's taken") {
  db.rulings.put(("boat", "ruling"), Private("ann", Ruling { name: "Puffin", reason }))
}

test "only an organizer who can see the results rules a name out" {
  expect allows(after_close(), "ann", db => add_ruling(edit db))
  expect not allows(after_close(), each("di", ""), db => add_ruling(edit db))
  expect not allows(voting(), "ann", at: each(0s, 148h), db => add_ruling(edit db))

  var owing = after_close()
  add_ticks(edit owing, "ann")
  expect not allows(owing, "ann", db => add_ruling(edit db))
}

test "a ruling can't be reworded or removed" {
  var ruled = after_close()
  add_ruling(edit ruled)
  expect not allows(ruled, "ann", db => add_ruling(edit db, reason: "It's rude"))
  expect not allows(ruled, "ann", db => db.rulings.remove(("boat", "ruling")))
}

// It's due at hour 200.
fn a_final() -> Final {
  finalists = Private("ann", Answer { names: ["Puffin", "Tern"] })
  Final {
    due: Moment.epoch() + 200h,
    finalists,
    member_ids: ["ann", "bo", "di"],
    choiceless_ids: [],
  }
}

fn put_final(edit db: State, final: Final) { db.finals.put(("boat", "final"), final) }

fn in_final(has_ended: Bool = false) -> State {
  var db = after_close()
  put_final(edit db, Final { ..a_final(), has_ended })
  db
}

test "only an organizer who can see the results opens a final, for just the members" {
  expect allows(after_close(), "ann", db => put_final(edit db, a_final()))
  expect not allows(after_close(), each("di", ""), db => put_final(edit db, a_final()))
  expect not allows(voting(), "ann", at: 148h, db => put_final(edit db, a_final()))
  expect not allows(after_close(), "ann", at: 200h, db => put_final(edit db, a_final()))

  rigged = each(
    Final { ..a_final(), member_ids: ["ann", "bo"] },
    Final { ..a_final(), has_ended: true },
    Final { ..a_final(), due: Moment.epoch() + 365 * 24h + 1ms },
  )
  expect not allows(after_close(), "ann", db => put_final(edit db, rigged))

  var owing = after_close()
  add_ticks(edit owing, "ann")
  expect not allows(owing, "ann", db => put_final(edit db, a_final()))
}

test "a final is ended by the organizer, or by its deadline" {
  ended = Final { ..a_final(), has_ended: true }
  expect allows(in_final(), "ann", db => put_final(edit db, ended))
  expect allows(in_final(), "", at: 200h, db => put_final(edit db, ended))
  expect not allows(in_final(), each("di", ""), at: 200h - 1ms, db => put_final(edit db, ended))

  // Its emails can't be skipped.
  announced = Final { ..ended, is_announced: true }
  expect allows(in_final(has_ended: true), "", db => put_final(edit db, announced))
  expect not allows(in_final(), "ann", db => put_final(edit db, announced))
}

test "a final isn't extended, redrawn, canceled or reopened" {
  changed = each(
    Final { ..a_final(), due: Moment.epoch() + 201h },
    Final {
      ..a_final(),
      has_ended: true,
      finalists: Private("ann", Answer { names: ["Tern", "Puffin"] }),
    },
  )
  expect not allows(in_final(), "ann", db => put_final(edit db, changed))
  expect not allows(in_final(), "ann", db => db.finals.remove(("boat", "final")))
  expect not allows(in_final(has_ended: true), "ann", db => put_final(edit db, a_final()))
}

test "no name is ruled out while a final runs" {
  expect not allows(in_final(), "ann", db => add_ruling(edit db))
  expect allows(in_final(has_ended: true), "ann", db => add_ruling(edit db))
}

fn add_pick(edit db: State, picker_id: Str, name: Str = "Puffin") {
  db.picks.put(("boat", "final", picker_id), Private(picker_id, Pick { name }))
}

test "a member picks for themselves, while a final that they're in runs" {
  expect allows(in_final(), "di", at: 200h - 1ms, db => add_pick(edit db, "di"))
  expect not allows(in_final(), "di", at: 200h, db => add_pick(edit db, "di"))
  expect not allows(in_final(has_ended: true), "di", db => add_pick(edit db, "di"))
  expect not allows(after_close(), "di", db => add_pick(edit db, "di"))
  expect not allows(in_final(), "ann", db => add_pick(edit db, "di"))
  expect not allows(in_final(), "bo", db => add_pick(edit db, "bo"))  // He owes his recall.

  var joined = in_final()
  joined.members.put(("boat", "gus"), member)
  expect not allows(joined, "gus", db => add_pick(edit db, "gus"))
}

test "a pick can't be replaced or removed" {
  var picked = in_final()
  add_pick(edit picked, "di")
  expect not allows(picked, each("di", "ann"), db => add_pick(edit db, "di", name: "Tern"))
  expect not allows(picked, each("di", "ann"), db => db.picks.remove(("boat", "final", "di")))
}

test "a count is only kept for a contest that has closed" {
  expect allows(after_close(), "", db => db.counts.put("boat", Private("boat", [])))
  expect not allows(voting(), "", at: 149h, db => db.counts.put("boat", Private("boat", [])))
  expect not allows(after_close(), "", db => db.counts.put("band", Private("band", [])))
}
