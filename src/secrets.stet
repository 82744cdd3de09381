// The only code that looks inside a private row. A public function that shows what's in one takes a
// member's Seat, and tests that they may see it. main.stet lists who may call each.
part secrets/names
part secrets/votes
part secrets/counting
part secrets/settling
part proofs/secrets

import calls
import server/private_rows { Private }
import server/store
import ./access { Seat }
import ./ballots { Ballot }
import ./counts
import ./entries { Entry, Suggestion }
import ./facts
import ./matching
import ./scoring { Standing }
import ./state { Final, FinalKey, Idea, IdeaKey, MemberKey, PickKey, Ruling, State }
import ./verdicts { RuledOut }

// Every function that calls this has to test that its caller may see the row.
fn unseal<T: Copy + Owned>(row: Private<T>) -> T {
  row.read(private_rows.read_as(row.owner)) else panic("a row can be read as its owner")
}
