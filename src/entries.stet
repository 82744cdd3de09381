// The list that people vote on, which has each name once however many of them suggested it.
import sha256
import ./matching

pub data Suggestion { name: Text, author_id: Text }

// `letters` is the name's key for matching.
pub data Entry { name: Text, letters: Text, author_ids: List<Text> }

// Each name keeps the spelling that comes first. The list is alphabetical, since members can watch
// each other's ideas arrive, and the order of arrival would tell them whose each name was.
pub fn merge(suggestions: [Suggestion]) -> List<Entry> {
  claim every it in suggestions {
    any entry in result { entry.letters == matching.key(it.name) }
  }

  // Whoever suggested a name is one of its authors, however they spelled it.
  claim every entry in result {
    every it in suggestions {
      if matching.key(it.name) == entry.letters { entry.author_ids.has(it.author_id) }
    }
  }

  // No name is listed twice, and the order depends on nothing but the names.
  claim result.all_distinct(entry => entry.letters) and result.all_distinct(entry => entry.name)
  claim every i in 1..result.size { result[i - 1].letters <= result[i].letters }

  // Each name was suggested, and is spelled as it was the first time.
  claim every entry in result {
    suggestions.first_where(it => matching.key(it.name) == entry.letters)?.name == entry.name
  }

  // Nobody else is its author, which would cost them their vote for it.
  claim every entry in result {
    every id in entry.author_ids {
      any it in suggestions {
        it.author_id == id and matching.key(it.name) == entry.letters
      }
    }
  }

  claim every it in suggestions { matching.key(it.name) returns _ }  // for its callers' proofs

  keyed = suggestions.map(it => (matching.key(it.name), it.author_id))
  var merged = List<Entry>()
  for suggestion in suggestions {
    letters = matching.key(suggestion.name)
    if merged.any(entry => entry.letters == letters) { continue }
    author_ids = keyed.filter(it => it.0 == letters).map(it => it.1)
    merged.push(Entry { name: suggestion.name, letters, author_ids })
  }

  merged.sort_by(entry => entry.letters[..])
  merged
}

// People best remember the start and the end of a list, so each voter gets an order of their own.
// It's the same each time that they look.
pub fn shuffled_for(voter_id: Str, list: [Entry]) -> List<Entry> {
  claim is_permutation(result, list)

  list.sorted_by(entry => sha256.sha256("{voter_id} {entry.letters}"))
}
