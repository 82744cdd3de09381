import test_tabs { css, open_tab }
import server/scenarios { TestClient }
import ./account { join_by_form, joined }
import ./main { play }

with scenarios

// Starts a contest, and returns its id.
pub fn started_by(organizer: TestClient, title: Str = "Our boat") -> Text {
  organizer.send(Server.contests.start(Brief { title, description: "A small red ferry" }))
}

test "a newcomer starts two contests, and sees the newest first" with test_tabs {
  play(() => {
    tab = open_tab("/")
    join_by_form(tab, "ann")
    expect tab.is_visible("No contests yet")
    for title in ["Our boat", "Our band"] {
      tab.click("Start a contest")
      tab.type("What needs a name?", title)
      tab.click("Start the contest")
      tab.visit("/")
    }

    expect tab.texts(css(".contest h2")) == ["Our band", "Our boat"]
    expect joined("bo").send(Server.contests.mine()).is_empty()
  })
}

test "a contest needs a title" with test_tabs {
  play(() => {
    tab = joined("ann").open_tab("/new")
    tab.type("What needs a name?", " ")
    tab.click("Start the contest")
    expect tab.is_visible("Say what needs a name, in up to 80 characters.")
  })
}
