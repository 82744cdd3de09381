// What the saved rows say, in the brief's words. Claims are stated in these terms, and no code runs
// them. Apart from `matching.key`, they use none of the code that they check, so keep it that way.
import server/private_rows { Private }
import ./matching
import ./state { MemberKey, State }

spec fn inside<T: Copy + Owned>(row: Private<T>) -> T? { row.read(private_rows.read_as(row.owner)) }

// ## Votes

pub spec fn ticked(db: State, voter: MemberKey) -> List<Text> {
  ticks = db.ticks.row(voter) else return []
  inside(ticks.liked)?.names else []
}

pub spec fn typed(db: State, voter: MemberKey) -> List<Text> {
  recall = db.recalls.row(voter) else return []
  inside(recall.typed)?.names else []
}

pub spec fn has_match(names: [Text], letters: Str) -> Bool {
  any name in names { matching.key(name) == letters }
}
