// A closed contest's figures never change, so they're added up once and kept in memory. Otherwise
// "Your contests" would count every vote in each of them, every two seconds.
import server/rules
import ./access
import ./state { State, database }

// Runs until the server stops. After a start, the contest that closed last is counted first.
pub fn keep_when_closed() {
  loop {
    for id in uncounted(database.state()) {
      database.change(rules.no_caller(), (db, _) => keep(edit db, id))
    }

    news = database.watch(db => db.counts.size() < db.contests.all_by(it => it.closed).count())
    if not news.key.wait_until(() => news.is_due()) { return }
  }
}

fn uncounted(db: State) -> List<Text> {
  db.contests.all_by(it => it.closed).reversed().keys().filter(id => not db.counts.has(id))
}

fn keep(edit db: State, id: Str) {
  if db.contests.get(id)?.schedule is not some(:closed(_)) { panic("a contest never reopens") }
  db.counts.put(id, access.sealed_count(db, id))
}
