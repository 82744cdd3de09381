import calls
import test_tabs { css }
import server/scenarios { becomes_true, kill, start, wait }
import ../share/one_line { Part, built_from }
import ./account { joined }
import ./finals
import ./helpers {
  cards, close_after_one_vote, close_now, end_final, new_member, open_final, results_for, rule_out,
  start_voting, started_by,
}
import ./ideas
import ./main { play }
import ./samples { Club, Crew, Team, close_with_tie, club_after_votes, crew_voting, tied_team }
import ./voting

with scenarios

expect line_for(:tied(["Auk", "Ember", "Lark"])) == "Tied: Auk, Ember, Lark"
expect line_for(:tied(["Auk", "Ember", "Lark", "Tern"])) == "Tied: Auk, Ember, Lark and 1 more"
expect line_for(:tied(["1\u{5d0}", "7 Up", "a\u{5d0}"])) == "Tied: 1\u{5d0}\u{200e}, 7 Up, a\u{5d0}"

test "no kind of line has a name's control characters" (
  start: List<u8>,
  parts: List<Part>,
  end: List<u8>,
) {
  (saved, shown) = built_from(start, parts, end)
  expect line_for(:won(saved, :score)) == "The name that stuck: {shown}"
  expect line_for(:tied([saved, "Lark"])) == "Tied: {shown}, Lark"
  expect line_for(:tied(["Auk", saved, saved, saved])) == "Tied: Auk, {shown}, {shown} and 1 more"
}

test "a card says which name won once the contest closes, and follows rulings and a final"
    with test_tabs {
  play(() => {
    Club { id, ann, bo, flo } = club_after_votes()
    expect cards(bo) == ["Waiting for the close"]
    close_now(ann, id)
    for member in [bo, flo] {
      expect cards(member) == ["The name that stuck: Puffin", "The results are in"]
    }

    rule_out(ann, id, "Puffin")
    expect cards(bo) == ["The name that stuck: Nimbus", "The results are in"]
    rule_out(ann, id, "Nimbus")
    expect cards(bo) == ["Tied: Ember, Lark", "The results are in"]

    open_final(ann, id)
    expect cards(bo) == ["Tied: Ember, Lark", "Your turn to pick"]
    bo.send(Server.finals.pick(id, "Lark"))
    expect cards(bo) == ["Tied: Ember, Lark", "Waiting for the final to end"]
    end_final(ann, id)
    expect cards(bo) == ["The name that stuck: Lark", "The results are in"]

    rule_out(ann, id, "Lark")
    expect cards(bo) == ["The name that stuck: Ember", "The results are in"]
    rule_out(ann, id, "Ember")
    expect cards(bo) == ["No winner", "The results are in"]
    kill()
    start([])
    expect cards(bo) == ["No winner", "The results are in"]
  })
}

test "a card gives three tied names and counts the rest, and no other card gets them"
    with test_tabs {
  play(() => {
    ann = joined("ann")
    (id, bo) = close_with_tie(ann, ["Tern", "Puffin", "Lark", "Ember", "Auk"])
    expect cards(bo) == ["Tied: Auk, Ember, Lark and 2 more", "The results are in"]
    for name in ["Auk", "Ember"] { rule_out(ann, id, name) }
    _ = started_by(bo, "Our band")
    expect cards(bo) == ["Open for your ideas", "Tied: Lark, Puffin, Tern", "The results are in"]
  })
}

test "an open card says that there's no winner when a contest with no votes reaches its deadline"
    with test_tabs {
  play(() => {
    Crew { bo, .. } = crew_voting()
    wait(50h - 1m)
    tab = bo.open_tab("/")
    expect tab.count(css(".headline")) == 0
    wait(2m)
    expect tab.texts(css(".headline")) == ["No winner"]
  })
}

test "a card spells a name as the ranking does, and not as it was recalled" with test_tabs {
  play(() => {
    Crew { id, ann, cy, .. } = crew_voting()
    close_after_one_vote(ann, id, ann, ["Red Herring"], typed: ["REDHERRING"])
    expect cards(cy)[0] == "The name that stuck: Red Herring"
  })
}

test "names that are recalled without their emoji tie, whichever emoji they have" with test_tabs {
  play(() => {
    ann = joined("ann")
    id = started_by(ann)
    bo = new_member(ann, id, "bo")
    names: List<Text> = ["ℹ️ Info Desk", "🐧 Puffin"]
    for name in names { ann.send(Server.ideas.suggest(id, name)) }
    start_voting(ann, id)
    close_after_one_vote(ann, id, bo, names, typed: ["Info Desk", "Puffin"])
    expect cards(bo)[0] == "Tied: ℹ️ Info Desk, 🐧 Puffin"
    (shown, _) = results_for(bo, id)
    expect shown.ranking.map(row => row.score) == [1, 1]
  })
}

test "a voter who owes his recall has no line on his card until it's saved" with test_tabs {
  (ruled_out, line) =
    each((0, "Tied: Nimbus, Puffin"), (1, "The name that stuck: Nimbus"), (4, "No winner"))

  play(() => {
    Team { id, ann, ed, .. } = tied_team()
    names = ["Puffin", "Nimbus", "Ember", "Lark"]
    for name in names[..ruled_out] { rule_out(ann, id, name) }
    tab = ed.open_tab("/")
    expect tab.is_visible("Your turn to recall") and tab.count(css(".headline")) == 0
    expect not names.any(name => tab.received_text().contains(name))
    ed.send(Server.voting.recall(id, []))
    expect becomes_true(5s, () => tab.texts(css(".headline")) == [line])
  })
}

test "on a phone, the widest names wrap inside their card" with test_tabs {
  play(() => {
    names = ["M", "W", "Ж"].map(letter => letter.repeat(40))
    (_, bo) = close_with_tie(joined("ann"), names)
    tab = bo.open_tab("/")
    tab.resize(390, 800)
    expect tab.texts(css(".headline")) == ["Tied: {names.join(", ")}"]
    (card, line) = (tab.bounding_box(css(".contest")), tab.bounding_box(css(".headline")))
    expect card.x < line.x and line.x + line.width < card.x + card.width
    for part in [".headline", ".contest", "html"] {
      expect not tab.overflows_horizontally(css(part))
    }
  })
}
