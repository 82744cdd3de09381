import calls
import tasks
import test_tabs { BrowserTab, css, role }
import server/scenarios { becomes_true, kill, start, wait }
import ./account { joined }
import ./helpers { close_now, new_member, recall_by_form, start_voting, submit_ticks }
import ./ideas
import ./main { play }
import ./organizing
import ./overview
import ./samples { Crew, crew_voting, crew_with_ideas, crew_with_one_idea_each }

with scenarios

// ## Ticking

test "a voter reads each name once, and ticking hides the list on all their screens"
    with test_tabs {
  play(() => {
    Crew { id, cy, .. } = crew_voting()
    (tab, phone) = (cy.open_tab("/contests/{id}"), cy.open_tab("/contests/{id}", browser: "phone"))
    expect tab.is_visible("Ready to read 4 names?") and not tab.is_visible("Puffin")
    phone.click("Show me the list")
    tab.click("Show me the list")
    expect tab.texts(css("label.note")).sorted() == ["Ferry Godmother", "Puffin"]
    expect tab.texts(css("div.note .note-name")).sorted() == ["Red Herring", "Tide & Seek"]

    for name in ["Puffin", "Ferry Godmother", "Puffin"] { tab.click(name) }
    tab.click("Submit my ticks")
    expect tab.is_visible("Submit 1 tick?")
    tab.click("Submit and hide the list")
    expect tab.has_text(css(".notice"), "on Mar 2, 9:00 AM.")
    expect tab.texts(css("[aria-current=step] strong")) == ["Recall"]
    expect tab.texts(css(".members .badge")) == ["Yet to tick", "Yet to tick", "Ticked"]
    expect becomes_true(15s, () => phone.is_visible("Now sleep on it"))
    expect tab.count(css(".note-name")) == 0 and phone.count(css(".note-name")) == 0

    // The recap is the only place where a voter can see what was saved.
    tab.close()
    phone.close()
    wait(24h)
    cy.send(Server.voting.recall(id, []))
    expect cy.open_tab("/contests/{id}").texts(css(".outcome-only_liked li")) == ["Ferry Godmother"]
  })
}

test "going Back doesn't show the list again, even with no network" with test_tabs {
  play(() => {
    Crew { id, cy, .. } = crew_voting()
    tab = cy.open_tab("/contests/{id}")
    for target in ["Show me the list", "Your contests", "Our boat", "Show me the list", "Puffin"] {
      tab.click(target)
    }

    submit_ticks(tab)
    tab.back()
    tab.set_network(:offline)
    tab.back()
    expect not tab.is_visible("Puffin") and not tab.is_visible("Show me the list")
  })
}

test "voters get the list in different orders" {
  play(() => {
    Crew { id, ann, .. } = crew_voting()
    orders = ["di", "ed", "flo", "gus", "hal"].map(name => {
      :tick(choices) = new_member(ann, id, name).send(Server.overview.show(id)).step
        else panic("it's their turn to tick")
      choices.map(choice => choice.name)
    })

    expect Set.of(orders).size > 1
  })
}

test "a name that two people suggested is spelled as the first did, whoever joined first" {
  play(() => {
    Crew { id, ann, bo, cy } = crew_with_ideas()
    cy.send(Server.ideas.suggest(id, "Sea Biscuit"))
    bo.send(Server.ideas.suggest(id, "SEABISCUIT"))
    start_voting(ann, id)
    :tick(choices) = ann.send(Server.overview.show(id)).step else panic("it's her turn to tick")
    expect choices.map(choice => choice.name).sorted()
      == ["Ferry Godmother", "Puffin", "Red Herring", "Sea Biscuit", "Tide & Seek"]
  })
}

test "only other people's listed names can be ticked, and only by a member" {
  play(() => {
    Crew { id, cy, .. } = crew_voting()
    expect cy.send(Server.voting.tick(id, ["Red Herring"])) fails e
      and e.message == "You can't tick a name that you suggested."
    expect cy.send(Server.voting.tick(id, ["Puffin", each("Puffin", "Albatross")])) fails e
      and e.message == "Tick only names that are on the list, once each."
    expect joined("mal").send(Server.voting.tick(id, ["Puffin"])) fails e and e.kind is :not_found
  })
}

test "more ticks than any list has are refused without a search for each" {
  play(() => {
    Crew { id, cy, .. } = crew_voting()
    expect cy.send(Server.voting.tick(id, List.filled(201, Text("")))) fails e
      and e.message == "No list has more than 200 names."
    cy.send(Server.voting.tick(id, ["Puffin"]))
  })
}

test "of several sets of ticks that a voter sends at once, one is saved" {
  play(() => {
    Crew { id, cy, .. } = crew_voting()
    replies = tasks.map_index(3, _ => cy.post_call(Server.voting.tick(id, ["Puffin"])))
    expect replies.count(reply => reply.status() < 300) == 1
    expect replies.count(reply => reply.contains("already submitted your ticks")) == 2
  })
}

test "nobody can tick before the voting opens, or after ticks are due" with test_tabs {
  play(() => {
    Crew { id, ann, bo, .. } = crew_with_ideas()
    ticking = Server.voting.tick(id, ["Puffin"])
    expect bo.send(ticking) fails e and e.message == "The voting hasn't opened yet."
    ann.send(Server.organizing.open_voting(id, Clock.now() + 1m))
    tab = bo.open_tab("/contests/{id}")
    wait(61s)
    expect bo.send(ticking) fails e and e.message == "It's too late to tick in this contest."
    expect tab.is_visible("The deadline for ticks has passed")
  })
}

// ## Recalling

test "a voter is sent no name until their recall is saved, and then sees how they did"
    with test_tabs {
  play(() => {
    Crew { id, ann, .. } = crew_voting()
    ann.send(Server.voting.tick(id, ["Red Herring", "Ferry Godmother"]))
    wait(23h + 59m)
    tab = ann.open_tab("/contests/{id}")
    expect tab.is_visible("Now sleep on it")
    wait(61s)
    tab.type("One name on each line", "REDHERRING!\n\n tide-seek \nFairy Godmother\npuffin")
    tab.click("Save my recall")
    expect tab.is_visible("Save 4 names?")
    for word in ["Puffin", "Herring", "Ferry", "Seek"] {
      expect not tab.received_text().contains(word)
    }

    tab.click("Save and show the list")
    expect tab.texts(css(".outcome-stuck li")) == ["Red Herring"]
    expect tab.texts(css(".outcome-only_recalled li")) == ["Tide & Seek"]
    expect tab.texts(css(".outcome-only_liked li")) == ["Ferry Godmother"]
    expect tab.texts(css(".outcome-own li")) == ["Puffin"]
    expect tab.texts(css(".misses li")) == ["Fairy Godmother"]
    expect tab.texts(css(".members .badge")) == ["Recalled", "Didn't vote", "Didn't vote"]
  })
}

test "a recall needs ticks and a day's wait, and there's only one" {
  play(() => {
    Crew { id, bo, .. } = crew_voting()
    recalling = Server.voting.recall(id, [])
    expect bo.send(recalling) fails e and e.message.contains("after submitting your ticks")
    bo.send(Server.voting.tick(id, []))
    wait(24h - 1s)
    expect bo.send(recalling) fails e and e.message == "It hasn't been a day since your ticks yet."
    wait(1s)
    replies = tasks.map_index(3, i => bo.post_call(Server.voting.recall(id, ["Guess {i}"])))
    expect replies.count(reply => reply.status() < 300) == 1
    expect bo.send(recalling) fails e and e.message == "You've already had your one attempt."
  })
}

test "a recall that's refused for its size doesn't use up the attempt" {
  play(() => {
    Crew { id, bo, .. } = crew_voting()
    bo.send(Server.voting.tick(id, []))
    wait(24h)
    dictionary = List.filled_by(201, i => Text("word {i}"))
    expect bo.send(Server.voting.recall(id, dictionary)) fails e and e.message.contains("200 names")
    expect bo.send(Server.voting.recall(id, ["a".repeat(101)])) fails e
      and e.message.contains("too long")
    bo.send(Server.voting.recall(id, ["Puffin"]))
  })
}

test "a line that's too long is refused and stays in the form, and one of 100 letters is a miss"
    with test_tabs {
  play(() => {
    Crew { id, ann, bo, .. } = crew_with_one_idea_each()
    start_voting(ann, id)
    bo.send(Server.voting.tick(id, ["Puffin"]))
    wait(24h)
    tab = bo.open_tab("/contests/{id}")
    longest = "a".repeat(100)
    recall_by_form(tab, "Puffin\n{longest}a")
    expect tab.is_visible("One of those is too long to be a name. Put each on its own line.")
    expect tab.value("One name on each line") == "Puffin\n{longest}a"
    recall_by_form(tab, "Puffin\n{longest}")
    expect tab.texts(css(".outcome-stuck :is(h3, li)"))
      == ["You liked and remembered (1)", "Puffin"]
    expect tab.texts(css(".misses li")) == [longest]
  })
}

test "a lost reply doesn't cost a voter their attempt" with test_tabs {
  play(() => {
    Crew { id, bo, .. } = crew_voting()
    bo.send(Server.voting.tick(id, ["Puffin"]))
    wait(24h)
    tab = bo.open_tab("/contests/{id}")
    tab.type("One name on each line", "puffin, tern")
    expect tab.is_visible("A comma doesn't start a new name. Put each on its own line.")
    tab.type("One name on each line", "puffin")
    tab.click("Save my recall")
    tab.set_network(:lost_reply(1))
    tab.click("Save and show the list")
    wait(45s)
    expect tab.texts(css(".outcome-stuck li")) == ["Puffin"]
    expect not tab.screen().contains("already had")
  })
}

const numbers_warning = "Numbers count as part of a name. Don't number your list."
const comma_warning = "A comma doesn't start a new name. Put each on its own line."

// Bo's tab, a day after he ticked Puffin and Tide & Seek.
fn tab_at_recall() -> BrowserTab {
  Crew { id, bo, .. } = crew_voting()
  bo.send(Server.voting.tick(id, ["Puffin", "Tide & Seek"]))
  wait(24h)
  bo.open_tab("/contests/{id}")
}

// Checks that both the form and the dialog that confirms it have just these warnings.
fn check_warnings(tab: BrowserTab, typed: Str, expected: List<Text>) {
  tab.type("One name on each line", typed)
  expect (typed, tab.texts(css("form .warning"))) == (typed, expected)
  tab.click("Save my recall")
  warnings: List<Text> = [numbers_warning, comma_warning]
  repeated = warnings.filter(it => tab.has_text(role(:dialog), it))
  expect (typed, repeated) == (typed, expected)
  tab.click("Keep thinking")
}

test "a numbered recall is warned of twice, and counts once the numbers are out" with test_tabs {
  play(() => {
    tab = tab_at_recall()
    for typed in ["1. Puffin\n2. Tide & Seek", "1.Puffin", "  12) Puffin"] {
      check_warnings(tab, typed, [numbers_warning])
    }

    check_warnings(tab, "Puffin, Lark", [comma_warning])
    check_warnings(tab, "1. Puffin, 2. Lark", [numbers_warning, comma_warning])
    for typed in ["7 Up", "2.0 Labs", "Studio 54.", "Puffin\nTide & Seek"] {
      check_warnings(tab, typed, [])
    }

    for target in ["Save my recall", "Save and show the list"] { tab.click(target) }
    expect tab.texts(css(".outcome-stuck li")) == ["Puffin", "Tide & Seek"]
  })
}

test "any line is warned of just if it starts with a list's number" with test_tabs {
  set_time_limit(2m)
  (above, indent) = each(("", ""), ("Auk\n", "  "), ("7 Up\n\n", "\u{a0}\u{3000}"))
  play(() => {
    tab = tab_at_recall()
    for number in ["", "1", "120", "٣", "a", "a1", "1 "] {
      for mark in ["", ".", ")", ":"] {
        for rest in ["", " 4 Us", "Tern", "0 Labs"] {
          is_numbered = number is "1" | "120" | "٣" and mark is "." | ")" and rest != "0 Labs"
          expected: List<Text> = if is_numbered { [numbers_warning] } else { [] }
          check_warnings(tab, "{above}{indent}{number}{mark}{rest}\nLark", expected)
        }
      }
    }
  })
}

test "a numbered recall can still be saved, and its number counts" with test_tabs {
  play(() => {
    tab = tab_at_recall()
    recall_by_form(tab, "1. Puffin")
    expect tab.texts(css(".misses li")) == ["1. Puffin"] and tab.count(css(".outcome-stuck")) == 0
  })
}

type News = nothing | recall | newcomer | extension | close

test "a half-typed recall is still there after a reload or Back, whatever the others do"
    with test_tabs {
  play(() => {
    Crew { id, ann, bo, cy } = crew_voting()
    for voter in [bo, cy] { voter.send(Server.voting.tick(id, [])) }
    wait(24h)
    tab = cy.open_tab("/contests/{id}")
    tab.type("One name on each line", "puffin\nred herring")
    match each(News.all) {
      :nothing => {}
      :recall => bo.send(Server.voting.recall(id, []))
      :newcomer => _ = new_member(ann, id, "di")
      :extension => ann.send(Server.organizing.extend(id, Clock.now() + 2h))
      :close => close_now(ann, id, unfinished: 2)
    }

    wait(5s)
    if each(true, false) {
      tab.reload()
    } else {
      tab.click("Your contests")
      tab.back()
    }

    expect tab.value("One name on each line") == "puffin\nred herring"
  })
}

test "a restart neither shows the list again nor gives a second attempt" {
  play(() => {
    Crew { id, bo, .. } = crew_voting()
    bo.send(Server.voting.tick(id, ["Puffin"]))
    kill()
    start([])
    expect bo.send(Server.overview.show(id)).step is :wait(_)
    wait(24h)
    bo.send(Server.voting.recall(id, []))
    kill()
    start([])
    expect bo.send(Server.voting.recall(id, ["Puffin"])) fails e
      and e.message.contains("one attempt")
  })
}
