// The organizer's menu for editing or deleting a contest that's still gathering ideas.
import calls
import editing { Draft }
import icons { Icon }
import router
import widgets/dialog
import widgets/menus
import ../../src/overview { Overview }
import ../../src/preparing
import ./new_contest_screen { BriefFields }

pub view ContestMenu(contest: Overview) {
  var is_editing = false
  var is_deleting = false

  <menus.Menu>
    view label() { <Icon name={icons.settings}/> "Manage" }
    <menus.MenuItem on.click={@is_editing = true}>"Edit the brief"</menus.MenuItem>
    <menus.MenuItem on.click={@is_deleting = true}>"Delete the contest"</menus.MenuItem>
  </menus.Menu>
  if @is_editing {
    <BriefDialog contest={contest} on.close={@is_editing = false}/>
  }
  if @is_deleting {
    <DeleteDialog contest={contest} on.close={@is_deleting = false}/>
  }
}

view BriefDialog(contest: Overview, on.close) {
  var draft = Draft.of(contest.brief)

  <dialog.Dialog aria-label="Edit the brief" on.close={on.close()}>
    <form
      edits={edit @draft}
      key={contest.id}
      on.submit={
        await Server.preparing.edit_brief(contest.id, form)
        on.close()
      }
    >
      <h2>"Edit the brief"</h2>
      <BriefFields brief={edit @draft}/>
      <footer>
        <button type="button" on.click={on.close()}>"Cancel"</button>
        <button class="primary">"Save"</button>
      </footer>
    </form>
  </dialog.Dialog>
}

view DeleteDialog(contest: Overview, on.close) {
  live idea_count = contest.participants.sum(person => person.idea_count)
  live decision = calls.deciding_on(@idea_count)

  <dialog.AlertDialog aria-label="Delete this contest?" on.close={on.close()}>
    <form
      on.submit={
        await Server.preparing.delete_contest(contest.id, @decision.seen)
        router.replace("/")
      }
    >
      <h2>"Delete this contest?"</h2>
      <p>"It has {@idea_count.with_noun("idea", "ideas")}. This can't be undone."</p>
      <footer>
        <button type="button" on.click={on.close()}>"Keep it"</button>
        <button class="danger">"Delete it"</button>
      </footer>
    </form>
  </dialog.AlertDialog>
}
