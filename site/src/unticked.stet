// The names that a tab has loaded may be out of date, since its member can tick in another tab or
// on another device. So the list and their own ideas are only ever drawn inside `WhileUnticked`.
import tab
import ../../src/overview
import ../../src/voting

// Draws its children once the server has said that this member hasn't ticked. It asks again
// whenever the tab has been out of sight, or has sent ticks. Meanwhile `note_count` blank notes
// keep the reader's place on the page.
pub view WhileUnticked(id: Text, note_count: Int, children: view()) {
  var is_unticked = false
  live is_sending = Server.voting.tick.pending_for(id) is not none
  live may_ask = tab.visible and not @is_sending

  task ask {
    restart on @may_ask, id

    @is_unticked = false
    if not @may_ask { return }
    while not await server_says_unticked(id) { await sleep(2s) }
    @is_unticked = true
  }

  if @is_unticked {
    children()
  } else {
    <p class="alert waiting" role="status">
      if @is_sending {
        "Waiting for the server to save your ticks."
      } else {
        "Waiting for the server to say whether you've submitted your ticks. Names are hidden until then."
      }
    </p>
    <div class="notes" aria-hidden="true">
      for _note in 0..note_count { <div class="note unused"></div> }
    </div>
  }
}

// This is false if there's no answer. The screen's own query reports that, and brings the next
// step.
fn server_says_unticked(id: Text) -> Bool {
  contest = await Server.overview.show(id) catch _ { return false }
  contest.step is :suggest(_) | :tick(_)
}
