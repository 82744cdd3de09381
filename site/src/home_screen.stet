// The contests that a person is in.
import icons { Icon }
import ../../src/contests { Summary }
import ./layout { Shell }

view HomeScreen() at "/" in Shell {
  live mine = await Server.contests.mine()

  <main class="flow">
    <header>
      <h1>"Your contests"</h1>
      <a class="button primary" href="/new"><Icon name={icons.plus}/>"Start a contest"</a>
    </header>
    if @mine.is_empty() {
      <div class="empty">
        <h2>"No contests yet"</h2>
        <p>
          "Start one for something that needs a name, or open the link that an organizer sent you."
        </p>
      </div>
    } else {
      <ul class="contests">
        for contest in @mine { <ContestCard contest={contest}/> }
      </ul>
    }
  </main>
}

view ContestCard(contest: Summary) {
  <li class="contest card"><h2><a href="/contests/{contest.id}">{contest.title}</a></h2></li>
}
