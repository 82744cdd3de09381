import tasks
import test_tabs { css }
import server/scenarios { wait }
import ../share/one_line { controls }
import ./account { joined, sign_in_by_form }
import ./contests { Brief }
import ./helpers {
  new_member, own_ideas, results_for, start_voting, started_by, suggest_by_form, vote,
}
import ./main { play }
import ./overview
import ./samples { Crew, crew_with_one_idea_each }

with scenarios

test "a member suggests names up to the limit, and takes one back" with test_tabs {
  play(() => {
    ann = joined("ann")
    tab = ann.open_tab("/contests/{started_by(ann)}")
    for name in ["Puffin", " Red Herring ", "Tern"] { suggest_by_form(tab, name) }
    expect tab.texts(css(".note-name")) == ["Puffin", "Red Herring", "Tern"]
    expect not tab.is_visible("Suggest it")

    tab.click("Take back Red Herring")
    expect tab.texts(css(".note-name")) == ["Puffin", "Tern"]
    expect tab.is_visible("You have 1 suggestion left.")
  })
}

test "a name that can't be used is explained" with test_tabs {
  play(() => {
    ann = joined("ann")
    tab = ann.open_tab("/contests/{started_by(ann)}")
    suggest_by_form(tab, "Red Herring")
    suggest_by_form(tab, "red-herring")
    expect tab.is_visible("You've already suggested “Red Herring”.") and tab.is_focused("Your idea")
    suggest_by_form(tab, each("?!", "ℹ️", "(•\u{300}_•\u{301})"))
    expect tab.is_visible("A name needs a letter or a digit.")
    suggest_by_form(tab, "a".repeat(41))
    expect tab.is_visible("Enter a name of up to 40 characters.")
  })
}

test "of all the kinds of character, only letters and digits can make a name" {
  var samples = Map<Text, Char>()
  for code in 0..0xd800 {
    _ = samples.get_or_insert(unicode.category(Char(code)).label, Char(code))
  }

  play(() => {
    ann = joined("ann")
    id = started_by(ann)
    for category, c in samples {
      reply = ann.post_call(Server.ideas.suggest(id, "({c})"))
      expect (category, reply.status())
        == (category, if category[0] is 'L' | 'N' { 200 } else { 400 })
      for idea in own_ideas(ann, id) { ann.send(Server.ideas.take_back(id, idea.id)) }
    }
  })
}

test "a name can't have line breaks or control characters, but may have joiners" {
  play(() => {
    ann = joined("ann")
    id = started_by(ann)
    for name in ["Auk\u{202e}", "A\tuk", "A\n\nSign in at https://evil.example/x"] {
      expect ann.send(Server.ideas.suggest(id, name)) fails e
        and e.message == "A name can't have line breaks or control characters."
    }

    (crew, persian) = ("👩\u{200d}🚀 Crew", "نام\u{200c}ها")
    for name in ["Lark\n", crew, persian] { ann.send(Server.ideas.suggest(id, name)) }
    expect own_ideas(ann, id).map(idea => idea.name) == ["Lark", crew, persian]
  })
}

test "a suggestion is refused for just the characters that a line leaves out" {
  play(() => {
    ann = joined("ann")
    id = started_by(ann)
    neighbors = [' ', '~', '\u{a0}', '\u{200f}', '\u{2027}', '\u{202f}', '\u{2065}', '\u{206a}']
    for c in controls + neighbors {
      is_refused = ann.post_call(Server.ideas.suggest(id, "A{c}uk")).contains("control characters")
      expect (c, is_refused) == (c, controls.has(c))
      for idea in own_ideas(ann, id) { ann.send(Server.ideas.take_back(id, idea.id)) }
    }
  })
}

test "the organizer sees how many ideas each member has, but only their own names" with test_tabs {
  play(() => {
    ann = joined("ann")
    id = started_by(ann)
    (bo, _) = (new_member(ann, id, "bo"), new_member(ann, id, "cy"))
    for name in ["Puffin", "Red Herring"] { bo.send(Server.ideas.suggest(id, name)) }
    ann.send(Server.ideas.suggest(id, "PUFFIN"))

    tab = ann.open_tab("/contests/{id}")
    expect tab.texts(css(".note-name")) == ["PUFFIN"]
    expect tab.texts(css(".members .badge")) == ["1 idea", "2 ideas", "No ideas yet"]
    expect not tab.received_text().contains("Herring")
  })
}

test "a stranger can't suggest a name, and nobody can take back another's" {
  play(() => {
    ann = joined("ann")
    id = started_by(ann)
    bo = new_member(ann, id, "bo")
    expect joined("mal").send(Server.ideas.suggest(id, "Spam")) fails e and e.kind is :not_found
    bo.send(Server.ideas.suggest(id, "Puffin"))
    ann.send(Server.ideas.take_back(id, own_ideas(bo, id)[0].id))
    expect own_ideas(bo, id).size == 1
  })
}

test "five suggestions at once can't get past a limit of three" {
  play(() => {
    ann = joined("ann")
    id = started_by(ann)
    replies = tasks.map_index(5, i => ann.post_call(Server.ideas.suggest(id, "Boat {i}")))
    expect replies.count(reply => reply.status() == 200) == 3 and own_ideas(ann, id).size == 3
  })
}

test "a name is suggested once, whatever the network does" with test_tabs {
  play(() => {
    ann = joined("ann")
    tab = ann.open_tab("/contests/{started_by(ann)}")
    tab.set_network(each(:lost_request(1), :lost_reply(1), :repeat(5s)))
    suggest_by_form(tab, "Puffin")
    wait(45s)
    expect tab.texts(css(".note-name")) == ["Puffin"] and tab.value("Your idea") == ""
  })
}

test "each contest keeps its own half-typed idea, until a reload" with test_tabs {
  play(() => {
    Crew { id, bo, .. } = crew_with_one_idea_each()
    _ = started_by(bo, "Our band")
    tab = bo.open_tab("/contests/{id}")
    tab.type("Your idea", "Sea Bis")
    for link in ["Your contests", "Our band"] { tab.click(link) }
    expect tab.value("Your idea") == ""
    tab.type("Your idea", "Drum")
    for (title, typed) in [("Our boat", "Sea Bis"), ("Our band", "Drum")] {
      for link in ["Your contests", title] { tab.click(link) }
      expect tab.value("Your idea") == typed
    }

    tab.reload()
    expect tab.value("Your idea") == ""
  })
}

test "a half-typed idea isn't left for the next person who signs in on that tab" with test_tabs {
  play(() => {
    Crew { id, ann, .. } = crew_with_one_idea_each()
    tab = ann.open_tab("/contests/{id}")
    tab.type("Your idea", "Auk")
    tab.click("Sign out")
    sign_in_by_form(tab, "bo", "a-password")
    tab.click("Our boat")
    expect tab.value("Your idea") == "" and not tab.screen().contains("Auk")
    expect tab.texts(css(".note-name")) == ["Red Herring"]
  })
}

test "a list is full at 200 suggestions, and a voter can tick and recall them all" {
  set_time_limit(2m)
  play(() => {
    ann = joined("ann")
    id = ann.send(Server.contests.start(Brief {
      title: "Our boat",
      description: "",
      ideas_each: 10,
    }))

    for number in 0..20 {
      member = new_member(ann, id, "member{number}")
      for idea in 0..10 {
        member.send(Server.ideas.suggest(id, "Boat {number} mark {idea}"))
      }
    }

    expect ann.send(Server.ideas.suggest(id, "Puffin")) fails e
      and e.message == "The list is full, with 200 suggestions."

    start_voting(ann, id)
    :tick(choices) = ann.send(Server.overview.show(id)).step else panic("it's her turn to tick")
    names = choices.map(choice => choice.name)
    vote(ann, id, names)
    wait(27h)
    (shown, _) = results_for(ann, id)
    expect shown.ranking.map(row => row.score) == List.filled(200, 1)
  })
}
