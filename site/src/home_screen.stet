// The contests that a person is in.
import icons { Icon }
import ../../src/contests { Summary }
import ./dates
import ./how_it_works { HowItWorks }
import ./layout { Shell }
import ./refresh { RefreshAt }

view HomeScreen() at "/" in Shell {
  live mine = await Server.contests.mine()

  <RefreshAt at={@mine.filter_map(contest => contest.next_change).min()}/>
  <main class="flow">
    <header>
      <h1>"Your contests"</h1>
      <a class="button primary" href="/new"><Icon name={icons.plus}/>"Start a contest"</a>
    </header>
    if @mine.is_empty() {
      <div class="empty">
        <h2>"No contests yet"</h2>
        <p>
          "Start one for something that needs a name, or open the link that an organizer sent you."
        </p>
      </div>
      <HowItWorks/>
    } else {
      <ul class="contests">
        for contest in @mine { <ContestCard contest={contest}/> }
      </ul>
    }
  </main>
}

view ContestCard(contest: Summary) {
  <li class="contest card">
    <h2><a href="/contests/{contest.id}">{contest.title}</a></h2>
    if contest.headline is some(line) { <p class="headline">{line}</p> }
    <p class="muted">
      "Organized by {contest.organizer} · {contest.member_count.with_noun("member", "members")}"
    </p>
    <span
      class="badge"
      class.due={contest.turn is :suggest | :tick | :recall or contest.final_turn == :pick}
    >
      {status(contest)}
    </span>
  </li>
}

fn status(contest: Summary) -> Text {
  if contest.final_turn is some(turn) {
    return if turn is :pick { "Your turn to pick" } else { "Waiting for the final to end" }
  }

  match contest.turn {
    :suggest => "Open for your ideas"
    :tick => "Your turn to tick"
    :wait(until) => "Come back {dates.day_and_time(until)}"
    :recall => "Your turn to recall"
    :finished(_) | :missed_vote if contest.phase is :closed => "The results are in"
    :finished(_) | :missed_vote => "Waiting for the close"
  }
}
