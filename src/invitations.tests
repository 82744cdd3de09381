import test_tabs { css, open_tab }
import server/scenarios { anonymous, becomes_true }
import ./account { join_by_form, joined, signed_in }
import ./helpers { code_of, new_member, started_by }
import ./main { play }
import ./overview

with scenarios

test "a newcomer follows the copied link, signs up and joins" with test_tabs {
  play(() => {
    ann = joined("ann")
    id = started_by(ann)
    organizing = ann.open_tab("/contests/{id}")
    organizing.click("Copy link")
    path = "/join/{code_of(ann, id)}"
    expect organizing.copied() is some(link) and link.starts_with("http") and link.ends_with(path)

    tab = open_tab(path, browser: "bo's phone")
    join_by_form(tab, "bo")
    expect tab.is_visible("ann would like your help naming")
    tab.click("Join the contest")
    expect tab.address() == "/contests/{id}" and not tab.is_visible("Copy link")
    expect becomes_true(15s, () => organizing.texts(css(".member-name")) == ["ann", "bo"])

    tab.visit(path)
    expect tab.is_visible("You've already joined.")
  })
}

test "a contest is hidden from strangers, and even from an admin" {
  play(() => {
    id = started_by(joined("ann"))
    expect anonymous().send(Server.overview.show(id)) fails e and e.kind is :signed_out
    for stranger in [joined("mal"), signed_in("admin")] {
      expect stranger.send(Server.overview.show(id)) fails e and e.kind is :not_found
      expect stranger.send(Server.invitations.accept(id)) fails e and e.kind is :not_found
    }
  })
}

test "only the organizer has the link, and replacing it ends the old one" with test_tabs {
  play(() => {
    ann = joined("ann")
    id = started_by(ann)
    (bo, old_code) = (new_member(ann, id, "bo"), code_of(ann, id))
    expect bo.send(Server.invitations.replace_link(id)) fails e and e.kind is :forbidden

    tab = ann.open_tab("/contests/{id}")
    tab.click("Replace link")
    tab.click("Replace it")
    expect joined("mal").send(Server.invitations.accept(old_code)) fails e and e.kind is :not_found
    _ = new_member(ann, id, "cy")
    seen = bo.send(Server.overview.show(id))
    expect seen.participants.size == 3 and seen.invitation_code is none
  })
}
