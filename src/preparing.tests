import test_tabs { css }
import server/scenarios { becomes_true }
import ./helpers { close_after_one_vote, code_of, start_voting }
import ./ideas
import ./main { play }
import ./overview
import ./samples { Crew, crew_voting, crew_with_ideas, crew_with_one_idea_each }

with scenarios

test "the organizer edits the brief, and a member's screen follows" with test_tabs {
  play(() => {
    Crew { id, ann, bo, .. } = crew_with_ideas()
    (tab, watching) = (ann.open_tab("/contests/{id}"), bo.open_tab("/contests/{id}"))
    tab.click("Manage")
    tab.click("Edit the brief")
    tab.type("What needs a name?", "Our ferry")
    tab.type("How many names can each person suggest?", "1")
    tab.click("Save")
    expect becomes_true(15s, () => watching.texts(css("h1")) == ["Our ferry"])
    expect watching.count(css(".note-name")) == 2
    expect not watching.is_visible("Suggest it") and not watching.is_visible("Manage")
  })
}

test "someone who is removed loses the contest, and their ideas go too" with test_tabs {
  play(() => {
    Crew { id, ann, bo, .. } = crew_with_ideas()
    tab = ann.open_tab("/contests/{id}")
    expect tab.is_visible("5 ideas so far") and not tab.is_visible("Remove ann")
    tab.click("Remove bo")
    tab.click("Remove them")
    expect tab.is_visible("3 ideas so far") and tab.texts(css(".member-name")) == ["ann", "cy"]
    expect bo.send(Server.overview.show(id)) fails e and e.kind is :not_found

    own_id = ann.send(Server.overview.show(id)).participants[0].id
    expect ann.send(Server.preparing.remove_member(id, own_id)) fails e and e.kind is :invalid
  })
}

test "someone who was removed can join again, as the author of nothing" with test_tabs {
  play(() => {
    Crew { id, ann, bo, .. } = crew_with_one_idea_each()
    bo.send(Server.ideas.suggest(id, "Puffin!"))
    link = "/join/{code_of(ann, id)}"
    bo_id = ann.send(Server.overview.show(id)).participants[1].id
    ann.send(Server.preparing.remove_member(id, bo_id))
    tab = bo.open_tab(link)
    tab.click("Join the contest")
    expect tab.is_visible("You have 3 suggestions left.")
    tab.close()

    start_voting(ann, id)
    close_after_one_vote(ann, id, bo, ["Puffin"])
    closed = bo.open_tab("/contests/{id}")
    expect closed.texts(css("td .note-name")) == ["Puffin", "Tide & Seek"]
    expect closed.texts(css(".winners .note > *")) == ["Puffin", "Suggested by ann"]
    expect closed.is_visible("1 of 1 voter both liked and remembered it.")
  })
}

test "a contest can be deleted, but not from a screen that's behind" with test_tabs {
  play(() => {
    Crew { id, ann, bo, .. } = crew_with_ideas()
    expect ann.send(Server.preparing.delete_contest(id, Seen.of(0))) fails e
      and e.code == "changed_elsewhere"
    tab = ann.open_tab("/contests/{id}")
    tab.click("Manage")
    tab.click("Delete the contest")
    tab.click("Delete it")
    expect tab.is_visible("No contests yet") and bo.send(Server.contests.mine()).is_empty()
  })
}

test "only the organizer can do these, and not once the voting has opened" {
  play(() => {
    Crew { id, ann, bo, .. } = crew_voting()
    seen = bo.send(Server.overview.show(id))
    edit_call =
      Server.preparing.edit_brief(id, Edit.of(seen.brief, Brief { ..seen.brief, title: "Mine" }))
    expect bo.send(edit_call) fails e and e.kind is :forbidden
    expect ann.send(edit_call) fails e and e.message.contains("once the voting has opened")
    for call in [
      Server.preparing.remove_member(id, seen.participants[2].id),
      Server.preparing.delete_contest(id, Seen.of(5)),
    ] {
      expect bo.send(call) fails e and e.kind is :forbidden
      expect ann.send(call) fails e and e.message.contains("once the voting has opened")
    }
  })
}
