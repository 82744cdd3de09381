// What only the organizer can do.
import browser
import icons { Icon }
import widgets/dialog
import widgets/toasts
import ../../src/invitations
import ../../src/organizing
import ../../src/overview { Overview }
import ./close_dialog { CloseDialog }
import ./deadline_dialog { DeadlineDialog }

pub view OrganizerPanel(contest: Overview) {
  if contest.phase is :suggesting {
    <OpeningCard contest={contest}/>
  } else if contest.phase is not :closed and contest.schedule is :voting(ticks_due) {
    <VotingCard contest={contest} ticks_due={ticks_due}/>
  }
  if contest.invitation_code is some(code) {
    <InvitationCard id={contest.id} code={code} is_closed={contest.phase is :closed}/>
  }
}

view OpeningCard(contest: Overview) {
  live idea_count = contest.participants.sum(person => person.idea_count)
  var is_opening = false

  <section class="card stack" aria-label="Organize">
    <h2>"{@idea_count.with_noun("idea", "ideas")} so far"</h2>
    <p class="muted">
      "Open the voting once everyone has had their say. It takes at least two ideas."
    </p>
    <button disabled={@idea_count < 2} on.click={@is_opening = true}>"Open the voting"</button>
    if @is_opening {
      <DeadlineDialog
        title="Open the voting?"
        accept="Open it"
        usual_wait={72h}
        on.choose={await Server.organizing.open_voting(contest.id, value)}
        on.close={@is_opening = false}
      >
        "After this, nobody can add a name or take one back."
      </DeadlineDialog>
    }
  </section>
}

view VotingCard(contest: Overview, ticks_due: Moment) {
  live finished = contest.participants.count(person => person.turn is :finished(_))
  var is_closing = false
  var is_extending = false

  <section class="card stack" aria-label="Organize">
    <h2>"{@finished} of {contest.participants.size} finished voting"</h2>
    <p class="muted">
      "The contest closes by itself, but you needn't wait once everyone has recalled."
    </p>
    <div class="row">
      <button on.click={@is_extending = true}>"Allow more time"</button>
      <button on.click={@is_closing = true}>"Close now"</button>
    </div>
    if @is_closing {
      <CloseDialog contest={contest} on.close={@is_closing = false}/>
    }
    if @is_extending {
      <DeadlineDialog
        title="Allow more time?"
        accept="Move the deadline"
        usual_wait={24h}
        current={ticks_due}
        on.choose={await Server.organizing.extend(contest.id, value)}
        on.close={@is_extending = false}
      >
        "Those who haven't ticked yet will have until then."
      </DeadlineDialog>
    }
  </section>
}

view InvitationCard(id: Text, code: Text, is_closed: Bool) {
  action copy_link() {
    skip if running

    if await Clipboard.write("{window.origin}/join/{code}") {
      toasts.show("Link copied", kind: :success)
    } else {
      toasts.show(
        "That couldn't be copied. Open the invitation and copy its address.",
        kind: :error,
      )
    }
  }

  action replace_link() {
    skip if running

    detail = "The old link will stop working. Those who have joined will stay."
    if await dialog.confirm("Replace the link?", detail: detail, accept: "Replace it") {
      await Server.invitations.replace_link(id)
      toasts.show("The link has been replaced.")
    }
  }

  <section class="card stack" aria-label="Invite people">
    <h2>
      if is_closed { "Share the results" } else { "Invite people" }
    </h2>
    <p class="muted">"Anyone who has " <a href="/join/{code}">"the invitation"</a> " can join."</p>
    <div class="row">
      <button on.click={copy_link()}><Icon name={icons.link}/>"Copy link"</button>
      <button class="ghost" on.click={replace_link()}>"Replace link"</button>
    </div>
  </section>
}
