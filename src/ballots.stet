// What one voter ticked and typed, and what that says about each name on the list.
import ./entries { Entry }
import ./facts
import ./matching

// `liked` and `recalled` hold matching keys, and `typed` is the recall as it was written.
pub data Ballot { voter_id: Text, liked: List<Text>, recalled: List<Text>, typed: List<Text> }

pub fn Ballot.new(voter_id: Str, ticked: [Text], typed: [Text]) -> Ballot {
  claim result.voter_id == voter_id and result.typed == typed
  claim every letters: Text {
    result.liked.has(letters) == any name in ticked { matching.key(name) == letters }
  }

  claim every letters: Text {
    result.recalled.has(letters) == any name in typed { matching.key(name) == letters }
  }

  Ballot {
    voter_id,
    liked: ticked.map(name => matching.key(name)),
    recalled: typed.map(name => matching.key(name)),
    typed,
  }
}

// What became of one name for one voter. A name that "stuck" was both liked and recalled.
pub type Outcome = stuck | only_recalled | only_liked | neither | own

pub fn Ballot.outcome(self, entry: Entry) -> Outcome {
  claim (result is :own) == entry.author_ids.has(@voter_id)
  claim result is :own or (result is :stuck | :only_liked) == @liked.has(entry.letters)
  claim result is :own or (result is :stuck | :only_recalled) == @recalled.has(entry.letters)

  outcome_for(
    entry.author_ids.has(@voter_id),
    @liked.has(entry.letters),
    @recalled.has(entry.letters),
  )
}

table outcome_for(is_author: Bool, is_liked: Bool, is_recalled: Bool) -> Outcome {
  true  | _     | _     => :own
  false | true  | true  => :stuck
  false | false | true  => :only_recalled
  false | true  | false => :only_liked
  false | false | false => :neither
}

pub data RecapName { key name: Text, outcome: Outcome }

// What a voter is told once their recall is saved. `misses` are the names that matched nothing.
pub data Recap { names: List<RecapName>, misses: List<Text> }

pub fn Ballot.recap(self, list: [Entry]) -> Recap {
  claim is_recap_of(result, self, list)

  listed = list.map(entry => entry.letters)
  Recap {
    names: list.map(entry => RecapName { name: entry.name, outcome: @outcome(entry) }),
    misses: @typed.filter(name => not listed.has(matching.key(name))),
  }
}

pub spec fn is_recap_of(recap: Recap, ballot: Ballot, list: [Entry]) -> Bool {
  has_outcomes = recap.names.size == list.size and every i, it in recap.names {
    it.name == list[i].name and it.outcome == ballot.outcome(list[i])
  }

  has_outcomes and every name: Text {
    recap.misses.has(name)
      == (ballot.typed.has(name) and every entry in list { facts.key_of(name) != entry.letters })
  }
}
