// The first step, in which a member suggests names.
import icons { Icon }
import ../../src/access { OwnIdea }
import ../../src/ideas
import ../../src/overview { Overview }
import ./unticked { WhileUnticked }

pub view SuggestStep(contest: Overview, mine: [OwnIdea]) {
  var typed = ""

  <h2>"Suggest a name"</h2>
  <p class="muted">
    "Nobody else sees your ideas until the voting opens, or learns whose they were until the close."
  </p>
  <WhileUnticked id={contest.id} note_count={contest.brief.ideas_each}>
    <OwnIdeas contest={contest} mine={mine} typed={edit @typed}/>
  </WhileUnticked>
}

view OwnIdeas(contest: Overview, mine: [OwnIdea], edit typed: Text) {
  live left = contest.brief.ideas_each - mine.size

  if @left > 0 {
    <SuggestForm id={contest.id} typed={edit @typed}/>
    <p class="muted" role="status">
      "You have {@left.with_noun("suggestion", "suggestions")} left."
    </p>
  } else {
    <p class="alert success" role="status">
      "Your ideas are all in. To try another, take one back."
    </p>
  }
  <ul class="notes" aria-label="Your ideas" tabindex="-1">
    for idea in mine {
      <li class="note">
        <span class="note-name">{idea.name}</span>
        <button
          class="plain note-corner"
          aria-label="Take back {idea.name}"
          data-tip="Take back"
          on.click={await Server.ideas.take_back(contest.id, idea.id)}
        >
          <Icon name={icons.x}/>
        </button>
      </li>
    }
    for _slot in 0..@left { <li class="note unused" aria-hidden="true"></li> }
  </ul>
}

// A half-typed name isn't kept on the device, where it could jog a memory later.
view SuggestForm(id: Text, edit typed: Text) {
  <form
    class="row suggest"
    data-never-store=""
    on.submit={
      await Server.ideas.suggest(id, form)
      @typed = ""
    }
  >
    <div>
      <input
        name="name"
        value={edit @typed}
        autofocus={not @typed.is_empty()}
        aria-label="Your idea"
        placeholder="Your idea"
        autocomplete="off"
        required
      />
    </div>
    <button class="primary">"Suggest it"</button>
  </form>
}
