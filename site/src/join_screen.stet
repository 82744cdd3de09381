// Where an invitation's link leads. A visitor gets the sign-in form here first.
import router
import ../../src/invitations
import ./how_it_works { HowItWorks }
import ./layout { Shell }

view JoinScreen(code: Text) at "/join/{code}" in Shell {
  live invitation = await Server.invitations.show(code)

  <title>"You're invited"</title>
  <main class="flow narrow">
    <div class="card stack">
      <p class="muted">"{@invitation.organizer} would like your help naming"</p>
      <h1>{@invitation.brief.title}</h1>
      <p class="description">{@invitation.brief.description}</p>
      <div class="row">
        if @invitation.contest_id is some(id) {
          <a class="button primary" href="/contests/{id}">"Go to the contest"</a>
          <span class="muted">"You've already joined."</span>
        } else {
          <button
            class="primary"
            on.click={
              id = await Server.invitations.accept(code)
              router.replace("/contests/{id}")
            }
          >
            "Join the contest"
          </button>
        }
      </div>
    </div>
    <HowItWorks/>
  </main>
}
