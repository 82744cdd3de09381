// A closed contest's figures never change, so they're added up once and kept in memory. Otherwise
// "Your contests" would count every vote in each of them, every two seconds.
import tasks
import server/private_rows { Private }
import server/rules
import ./access
import ./facts
import ./scoring { Standing }
import ./secrets
import ./state { State, database }

// Runs until the server stops. After a start, the contest that closed last is counted first.
pub fn keep_when_closed() {
  loop {
    for id in uncounted(database.state()) {
      database.change(rules.no_caller(), (db, _) => keep(edit db, id))

      // Other saves wait for a count, so this lets them through before the next.
      if tasks.sleep(10ms) is not :woke { return }
    }

    news = database.watch(db => db.counts.size() < db.contests.all_by(it => it.closed).count())
    if not news.key.wait_until(() => news.is_due()) { return }
  }
}

fn uncounted(db: State) -> List<Text> {
  db.contests.all_by(it => it.closed).reversed().keys().filter(id => not db.counts.has(id))
}

fn keep(edit db: State, id: Str) {
  db.counts.put(id, fresh(db, id) else panic("a contest never reopens"))
}

fn fresh(db: State, id: Str) -> Private<List<Standing>>? {
  if db.contests.get(id)?.schedule is not some(:closed(_)) { return none }
  secrets.sealed_count(db, id)
}

// ## Why a count is never out of date

// Whether each count is for a closed contest, and is of the names and votes that it has now.
pub spec fn are_current(db: State) -> Bool {
  opaque

  every id: Text {
    if db.counts.row(id) is some(row) { is_current(db, id, row) }
  }
}

spec fn is_current(db: State, id: Str, row: Private<List<Standing>>) -> Bool {
  is_closed(db, id) and facts.inside(row) is some(kept) and secrets.is_count_of(db, id, kept)
}

spec fn is_closed(db: State, id: Str) -> Bool { db.contests.row(id)?.schedule is some(:closed(_)) }

// `State.rules` proves these two of every change.
pub spec fn keeps_closed_votes(before: State, after: State) -> Bool {
  every id: Text {
    if is_closed(before, id) {
      is_closed(after, id) and facts.have_same_votes(before, after, id)
    }
  }
}

pub spec fn adds_only_fresh(before: State, after: State) -> Bool {
  every id: Text {
    if after.counts.row(id) is some(row) {
      identical(before.counts.row(id), some(row)) or identical(fresh(before, id), some(row))
    }
  }
}

// The table is empty after each start, whatever was saved.
pub proof fn start_out_current(db: State) {
  require db.counts.size() == 0

  claim are_current(db)
}

pub proof fn stay_current(before: State, after: State) {
  require are_current(before)
    and keeps_closed_votes(before, after)
    and adds_only_fresh(before, after)

  claim are_current(after)

  prove every id: Text {
    if after.counts.row(id) is some(row) { is_current(after, id, row) }
  } by {
    if after.counts.row(id) is some(row) and facts.inside(row) is some(kept) {
      secrets.count_stays_right(before, after, id, kept)
    }
  }
}
