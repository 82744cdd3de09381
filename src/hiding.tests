// The page shows a voter no name between their ticks and their recall, whatever it had loaded.
import sim { always }
import test_tabs { BrowserTab, css }
import server/scenarios { becomes_true, wait }
import ./helpers { recall_by_form, start_voting, submit_ticks }
import ./main { play }
import ./samples { Crew, crew_with_one_idea_each }
import ./voting

with scenarios, test_tabs

fn shows_no_name(tab: BrowserTab) -> Bool {
  screen = tab.screen()
  not ["Puffin", "Red Herring", "Tide & Seek"].any(name => screen.contains(name))
}

fn is_waiting(tab: BrowserTab) -> Bool { tab.screen().contains("Waiting for the server") }

// ## Coming back to a tab

test "tabs that were left before the ticks show no name, and wait for the server" {
  set_time_limit(2m)

  // After five minutes, Back no longer starts from the screen's last results.
  away = each(1s, 6m)
  play(() => {
    crew = crew_with_one_idea_each()
    Crew { id, bo, .. } = copy crew
    at_ideas = bo.open_tab("/contests/{id}")
    expect at_ideas.is_visible("Red Herring")
    at_ideas.hide()
    start_voting(crew.ann, crew.id)
    (at_list, at_home) = (bo.open_tab("/contests/{id}"), bo.open_tab("/contests/{id}"))
    at_list.click("Show me the list")
    expect at_list.is_visible("Puffin")
    at_list.hide()
    at_home.click("Your contests")
    at_home.hide()
    bo.send(Server.voting.tick(id, ["Puffin"]))
    wait(away)

    tabs = [at_ideas, at_list, at_home]
    always(
      () => tabs.all(shows_no_name),
      () => {
        at_list.set_network(:offline)
        for tab in tabs { tab.show() }
        at_home.back()
        if at_home.is_visible("Show me the list") { at_home.click("Show me the list") }
        wait(1m)
        expect tabs.all(is_waiting)
        at_list.set_network(:ok)
        expect becomes_true(10s, () => tabs.all(tab => tab.is_visible("Now sleep on it")))
      },
    )
  })
}

test "a tab shows no name while the server's answer is on its way" {
  goes_back = each(false, true)
  play(() => {
    crew = crew_with_one_idea_each()
    start_voting(crew.ann, crew.id)
    tab = crew.bo.open_tab("/contests/{crew.id}")
    tab.click(if goes_back { "Your contests" } else { "Show me the list" })
    tab.hide()
    crew.bo.send(Server.voting.tick(crew.id, ["Puffin"]))

    always(
      () => shows_no_name(tab),
      () => {
        tab.set_network(:late_reply(3s), only: "overview/show")
        tab.show()
        if goes_back { tab.back() }
        if tab.is_visible("Show me the list") { tab.click("Show me the list") }
        expect becomes_true(10s, () => tab.is_visible("Now sleep on it"))
      },
    )
  })
}

test "switching tabs loses no half-typed idea and no tick" {
  play(() => {
    crew = crew_with_one_idea_each()
    tab = crew.bo.open_tab("/contests/{crew.id}")
    tab.type("Your idea", "Sea Bis")
    tab.hide()
    tab.show()
    expect tab.value("Your idea") == "Sea Bis" and tab.is_focused("Your idea")
    expect tab.is_visible("Red Herring")

    start_voting(crew.ann, crew.id)
    wait(5s)
    tab.click("Show me the list")
    tab.click("Puffin")
    tab.hide()
    tab.show()
    expect tab.is_checked("Puffin") and not tab.is_checked("Tide & Seek")
  })
}

// ## Submitting

test "switching tabs while asked to confirm loses neither the dialog nor the ticks" {
  play(() => {
    Crew { id, ann, bo, .. } = crew_with_one_idea_each()
    start_voting(ann, id)
    tab = bo.open_tab("/contests/{id}")
    for target in ["Show me the list", "Puffin", "Submit my ticks"] { tab.click(target) }
    expect tab.is_visible("Submit 1 tick?")
    tab.hide()
    tab.show()
    expect tab.is_visible("Submit 1 tick?")
    tab.click("Not yet")
    expect tab.is_checked("Puffin")
    for target in ["Tide & Seek", "Submit my ticks"] { tab.click(target) }
    expect tab.is_visible("Submit 2 ticks?")
    tab.click("Submit and hide the list")

    tab.close()
    wait(24h)
    later = bo.open_tab("/contests/{id}")
    recall_by_form(later, "")
    expect later.texts(css(".outcome-only_liked :is(h3, li)"))
      == ["You liked, but forgot (2)", "Puffin", "Tide & Seek"]
  })
}

test "the list goes as the ticks are confirmed, and stays hidden if the reply is lost" {
  set_time_limit(2m)
  play(() => {
    crew = crew_with_one_idea_each()
    start_voting(crew.ann, crew.id)
    tab = crew.bo.open_tab("/contests/{crew.id}")
    for target in ["Show me the list", "Puffin"] { tab.click(target) }
    tab.set_network(:lost_reply(1))
    submit_ticks(tab)
    always(
      () => shows_no_name(tab),
      () => {
        tab.set_network(:offline)
        wait(10m)
        expect is_waiting(tab)
        tab.set_network(:ok)
        expect becomes_true(1m, () => tab.is_visible("Now sleep on it"))
      },
    )
  })
}

test "ticks that never reached the server come back with the list, once the server says so" {
  set_time_limit(2m)
  play(() => {
    crew = crew_with_one_idea_each()
    start_voting(crew.ann, crew.id)
    tab = crew.bo.open_tab("/contests/{crew.id}")
    for target in ["Show me the list", "Puffin"] { tab.click(target) }
    tab.set_network(:offline)
    submit_ticks(tab)
    always(() => shows_no_name(tab), () => wait(10m))
    tab.set_network(:ok)
    expect becomes_true(1m, () => tab.is_checked("Puffin"))
    submit_ticks(tab)
    expect tab.is_visible("Now sleep on it")
  })
}

// ## Ideas that were typed

type Leftover = left_behind | left_in_field | refused

test "an idea that wasn't sent, or was refused, isn't quoted after the ticks" {
  set_time_limit(2m)
  leftover = each(Leftover.all)
  play(() => {
    crew = crew_with_one_idea_each()
    tab = crew.bo.open_tab("/contests/{crew.id}")
    tab.type("Your idea", if leftover is :refused { "Red Herring" } else { "Puffin" })
    if leftover is :left_behind { tab.click("Your contests") }
    if leftover is :refused {
      tab.click("Suggest it")
      expect tab.is_visible("You've already suggested “Red Herring”.")
    }

    start_voting(crew.ann, crew.id)
    wait(5s)
    if leftover is :left_behind {
      crew.bo.send(Server.voting.tick(crew.id, ["Puffin"]))
      wait(5s)
      tab.click("Our boat")
    } else {
      for target in ["Show me the list", "Puffin"] { tab.click(target) }
      submit_ticks(tab)
    }

    for (later, heading) in [(1m, "Now sleep on it"), (24h, "Which names do you remember?")] {
      tab.hide()
      wait(later)
      tab.show()
      expect tab.is_visible(heading) and shows_no_name(tab)
      tab.click("Your contests")
      expect shows_no_name(tab)
      tab.click("Our boat")
    }
  })
}

// ## Whatever a voter does

type Move =
  | switch_away_and_back
  | follow_link
  | go_back
  | show_list
  | tick_puffin
  | go_offline
  | go_online
  | delay_an_answer
  | pause
  | type_an_idea
  | send_a_repeat
  | send_slowly_and_type_on

type Moves = List<Move> where it.size <= 6

// `links` is how many times Back can be pressed without leaving the site.
data Visit { tab: BrowserTab, links: Int = 0 }

fn Visit.click_if_there(self, target: Str) {
  if @tab.is_visible(target) { @tab.click(target) }
}

fn Visit.make(edit self, move: Move) {
  match move {
    :switch_away_and_back => {
      @tab.hide()
      @tab.show()
    }
    :follow_link => {
      from = @tab.address()
      @click_if_there(if from == "/" { css(".contest a") } else { css("hgroup a") })
      if @tab.address() != from { @links += 1 }
    }
    :go_back => if @links > 0 {
      @tab.back()
      @links -= 1
    }
    :show_list => @click_if_there("Show me the list")
    :tick_puffin => @click_if_there(css("label.note", text: "Puffin"))
    :go_offline => @tab.set_network(:offline, optional: true)
    :go_online => @tab.set_network(:ok)
    :delay_an_answer => @tab.set_network(:late_reply(3s), only: "overview/show", optional: true)
    :pause => wait(4s)
    :type_an_idea => if @can_type() { @tab.type("Your idea", "Tide & Seek") }
    :send_a_repeat => if @can_type() { @send_idea("Red Herring") }
    :send_slowly_and_type_on => {
      @tab.set_network(:late_reply(1800ms), only: "ideas/suggest", optional: true)
      if not @can_type() { return }
      @send_idea("Red Herring!")
      for key in "Puffin".chars { @tab.press("{key}") }
    }
  }
}

fn Visit.can_type(self) -> Bool {
  @tab.is_visible(css("form:not([aria-busy]) [aria-label='Your idea']"))
}

fn Visit.send_idea(self, name: Str) {
  @tab.type("Your idea", name)
  @tab.press("enter")
}

test "whatever a voter does in a tab, it shows no name from their ticks until their recall" (
  at_ideas: Moves,
  at_list: Moves,
  submits_here: Bool,
  afterwards: Moves,
) {
  set_time_limit(5m)
  play(() => {
    crew = crew_with_one_idea_each()
    tab = crew.bo.open_tab("/contests/{crew.id}")
    var visit = Visit { tab }
    for move in at_ideas { visit.make(move) }
    start_voting(crew.ann, crew.id)
    wait(3s)
    for move in [Move.show_list] + at_list { visit.make(move) }

    // A screen that stays in view while they tick elsewhere may keep its names.
    if submits_here and tab.is_visible("Submit my ticks") { submit_ticks(tab) } else { tab.hide() }
    _ = crew.bo.post_call(Server.voting.tick(crew.id, []))
    tab.show()
    always(
      () => shows_no_name(tab),
      () => {
        for move in afterwards { visit.make(move) }
        tab.set_network(:ok)
        wait(15s)
        if tab.address() == "/" { visit.make(:follow_link) }
        expect tab.is_visible("Now sleep on it")
      },
    )
  })
}
