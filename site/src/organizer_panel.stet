// What only the organizer can do.
import browser
import icons { Icon }
import widgets/dialog
import widgets/toasts
import ../../src/invitations
import ../../src/overview { Overview }

pub view OrganizerPanel(contest: Overview) {
  if contest.invitation_code is some(code) { <InvitationCard id={contest.id} code={code}/> }
}

view InvitationCard(id: Text, code: Text) {
  action copy_link() {
    skip if running

    if await Clipboard.write("{window.origin}/join/{code}") {
      toasts.show("Link copied", kind: :success)
    } else {
      toasts.show(
        "That couldn't be copied. Open the invitation and copy its address.",
        kind: :error,
      )
    }
  }

  action replace_link() {
    skip if running

    detail = "The old link will stop working. Those who have joined will stay."
    if await dialog.confirm("Replace the link?", detail: detail, accept: "Replace it") {
      await Server.invitations.replace_link(id)
      toasts.show("The link has been replaced.")
    }
  }

  <section class="card stack" aria-label="Invite people">
    <h2>"Invite people"</h2>
    <p class="muted">"Anyone who has " <a href="/join/{code}">"the invitation"</a> " can join."</p>
    <div class="row">
      <button on.click={copy_link()}><Icon name={icons.link}/>"Copy link"</button>
      <button class="ghost" on.click={replace_link()}>"Replace link"</button>
    </div>
  </section>
}
