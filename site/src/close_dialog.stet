// Asks the organizer whether to close early, and says whose votes that would lose.
import calls
import widgets/dialog
import ../../src/organizing
import ../../src/overview { Overview }

pub view CloseDialog(contest: Overview, on.close) {
  live unfinished: Int = contest.participants.count(person => person.turn is :wait(_) | :recall)
  live finished = contest.participants.count(person => person.turn is :finished(_))
  live decision = calls.deciding_on(@unfinished)

  <dialog.AlertDialog aria-label="Close the contest now?" on.close={on.close()}>
    <form on.submit={await Server.organizing.close(contest.id, @decision.seen)}>
      <h2>"Close the contest now?"</h2>
      <p>
        "The result will rest on {@finished.with_noun("vote", "votes")}, and the contest can't be reopened."
      </p>
      if @unfinished > 0 {
        <p class="alert warning">
          "{@unfinished.with_noun("voter has", "voters have")} ticked but not yet recalled, and won't be counted."
        </p>
      }
      <footer>
        <button type="button" on.click={on.close()}>"Keep it open"</button>
        <button class="primary">"Close the contest"</button>
      </footer>
    </form>
  </dialog.AlertDialog>
}
