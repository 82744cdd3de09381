// An earlier release listed "Info Desk" and "ℹ️ Info Desk" as two names, so a saved ruling, final
// or pick may have a spelling that's no longer on the list.
import calls { CallError }
import server/private_rows { Private }
import server/saved_state
import ./access
import ./decisions { Decision }
import ./finals
import ./headlines
import ./results
import ./rulings
import ./state { Answer, Brief, Contest, Final, Idea, Member, Pick, Recall, Ruling, State, Ticks }

const voters: List<Text> = ["bo", "cy", "di"]

// Ann suggested these, in this order. Everyone else ticked and recalled them all, so they tie.
fn closed_with(names: List<Text>) -> State {
  var db = State {}
  (at, brief) = (Moment.epoch(), Brief { title: "Our boat", description: "" })
  contest = Contest { organizer_id: "ann", brief, invitation_code: "code", schedule: :closed(at) }
  db.contests.insert("boat", contest)
  db.members.insert(("boat", "ann"), Member { joined_at: at })
  for i, name in names {
    db.ideas.insert(("boat", "ann", "{i}"), Private("ann", Idea { name }))
  }

  for id in voters {
    answer = Private(id, Answer { names })
    db.members.insert(("boat", id), Member { joined_at: at })
    db.ticks.insert(("boat", id), Ticks { at, liked: answer })
    db.recalls.insert(("boat", id), Recall { is_in_time: true, typed: answer })
  }

  db
}

fn add_ruling(edit db: State, name: Str) {
  id = "{db.rulings.size()}"
  db.rulings.insert(("boat", id), Private("ann", Ruling { name, reason: "Taken" }))
}

fn add_final(edit db: State, names: List<Text>, picks: List<Text>, has_ended: Bool) {
  db.finals.insert(("boat", "final"), Final {
    due: Moment.epoch() + 1h,
    finalists: Private("ann", Answer { names }),
    member_ids: voters,
    choiceless_ids: [],
    has_ended,
  })

  for i, name in picks {
    db.picks.insert(("boat", "final", voters[i]), Private(voters[i], Pick { name }))
  }
}

// Ann picks nothing.
fn decision_in(db: State, member_id: Str = "ann") -> Decision {
  seat = access.seat(db, member_id, "boat")
  decisions.of(db, seat, results.of(db, seat).ranking)
}

fn line_in(db: State) -> Text? { headlines.of(db, access.seat(db, "ann", "boat"))?.line }

test "a saved name that's only ℹ️ stays on the list, and two that now match are one" {
  expect line_in(closed_with(["ℹ️", "Info Desk", "ℹ️ Info Desk"])) == "Tied: ℹ️, Info Desk"
}

test "a name stays ruled out when its spelling leaves the list" {
  var db = closed_with(["Info Desk", "ℹ️ Info Desk", "Puffin"])
  add_ruling(edit db, "ℹ️ Info Desk")
  expect line_in(db) == "The name that stuck: Puffin"
  expect decision_in(db).rulings.map(it => it.name) == ["Info Desk"]

  var tx = saved_state.fake_tx("ann", Moment.epoch(), 0)
  expect rulings.rule_out(edit db, edit tx, "boat", "Info Desk", "Again") fails CallError(e)
    and e.message == "That name has already been ruled out."
}

test "a finalist keeps its place and its picks when its spelling leaves the list" {
  var db = closed_with(["Info Desk", "ℹ️ Info Desk", "Puffin"])
  add_final(edit db, ["Puffin", "ℹ️ Info Desk"], ["ℹ️ Info Desk", "Puffin"], false)
  expect decision_in(db).running?.choices.map(it => it.name) == ["Info Desk", "Puffin"]

  var tx = saved_state.fake_tx("di", Moment.epoch(), 0)
  finals.pick(edit db, edit tx, "boat", "Info Desk")
  _ = db.finals.update(("boat", "final"), final => { final.has_ended = true })
  expect decision_in(db).verdict == :won("Info Desk", :picks(2, 1))
}

test "two finalists that are now one name have the picks of both, and a pick keeps its spelling" {
  names: List<Text> = ["Info Desk", "ℹ️ Info Desk", "Puffin"]
  var db = closed_with(names)
  add_final(edit db, names, ["ℹ️ Info Desk", "Info Desk", "Puffin"], true)
  final = decision_in(db, "bo").ended[0]
  expect final.placings.map(it => (it.name, it.picks)) == [("Info Desk", 2), ("Puffin", 1)]
  expect final.own_pick == "ℹ️ Info Desk"
  expect line_in(db) == "The name that stuck: Info Desk"
}

test "a final's winner stays if a name that wasn't in it draws level, but not if that name passes it" {
  var db = closed_with(["ℹ️ Info Desk", "Lark", "Puffin"])
  add_final(edit db, ["Lark", "Puffin"], ["Puffin"], true)
  expect line_in(db) == "The name that stuck: Puffin"

  typed = Private("bo", Answer { names: ["Info Desk"] })
  db.recalls.put(("boat", "bo"), Recall { is_in_time: true, typed })
  expect line_in(db) == "The name that stuck: ℹ️ Info Desk"
}

// ## Whichever spelling was saved

// Each name's first spelling is the one that's listed.
const spellings: List<List<Text>> = [
  ["Info Desk", "ℹ️ Info Desk"],
  ["Puffin ℹ", "Puffin"],
  ["Lark", "La\u{2139}rk"],
]

type Which = Int where 0 <= it <= 2

data Mention { name: Which, is_listed: Bool }

fn settled(
  ruled_out: [Mention],
  finalists: [Mention],
  picks: [Mention],
  has_ended: Bool,
  spelling: fn(Mention) -> Text,
) -> State {
  var db = closed_with(spellings.flat_map(ways => ways))
  for it in ruled_out { add_ruling(edit db, spelling(it)) }
  picked = picks[..min(picks.size, voters.size)]
  add_final(edit db, finalists.map(spelling), picked.map(spelling), has_ended)
  db
}

test "it makes no difference which of a name's spellings a ruling, a final or a pick has" (
  ruled_out: List<Mention>,
  finalists: List<Mention>,
  picks: List<Mention>,
  has_ended: Bool,
) {
  listed = settled(ruled_out, finalists, picks, has_ended, it => spellings[it.name][0])
  mixed = settled(ruled_out, finalists, picks, has_ended, it => {
    spellings[it.name][if it.is_listed { 0 } else { 1 }]
  })

  expect decision_in(mixed) == decision_in(listed) and line_in(mixed) == line_in(listed)
}
