// The first step, in which a member suggests names.
import icons { Icon }
import json
import ../../src/ideas { Name }
import ../../src/overview { Overview }
import ../../src/secrets { OwnIdea }
import ./unticked { WhileUnticked }

pub view SuggestStep(contest: Overview, mine: [OwnIdea]) {
  <h2>"Suggest a name"</h2>
  <p class="muted">
    "Nobody else sees your ideas until the voting opens, or learns whose they were until the close."
  </p>
  <WhileUnticked id={contest.id} note_count={contest.brief.ideas_each}>
    <OwnIdeas contest={contest} mine={mine}/>
  </WhileUnticked>
}

view OwnIdeas(contest: Overview, mine: [OwnIdea]) {
  live left = contest.brief.ideas_each - mine.size

  if @left > 0 {
    <SuggestForm id={contest.id}/>
    <p class="muted" role="status">
      "You have {@left.with_noun("suggestion", "suggestions")} left."
    </p>
  } else {
    <p class="alert success" role="status">
      "Your ideas are all in. To try another, take one back."
    </p>
  }
  <ul class="notes" aria-label="Your ideas" tabindex="-1">
    for idea in mine {
      <li class="note">
        <span class="note-name">{idea.name}</span>
        <button
          class="plain note-corner"
          aria-label="Take back {idea.name}"
          data-tip="Take back"
          on.click={await Server.ideas.take_back(contest.id, idea.id)}
        >
          <Icon name={icons.x}/>
        </button>
      </li>
    }
    for _slot in 0..@left { <li class="note unused" aria-hidden="true"></li> }
  </ul>
}

// ## "Your idea"

// Stet shows lost typing, and a refusal whose form has gone, in a notice that stays on every
// screen. That could put a name beside the recall's form, so both are kept here, and only this form
// draws them.
data Attempt { text: Text = "", refusal: Text? = none }

// By contest id.
var attempts = Map<Text, Attempt>()

// `Name.of` doesn't say why it refuses a text, so the build gets `Name`'s own message by reading
// one.
const name_refusal: Text = refusal_of_blank_name()

fn refusal_of_blank_name() -> Text {
  _ = json.decode<Name>(`""`) catch error { return error.reason }
  panic("a name can't be blank")
}

// This is outside the view, since Stet reports even a caught error once its view has gone.
action suggest(id: Text, text: Text) {
  skip if running for id

  name = Name.of(text) else {
    @attempts[id] = Attempt { text, refusal: name_refusal }
    return
  }

  await Server.ideas.suggest(id, name) catch error {
    if error.field is none { fail error }  // Only a refusal of the name itself quotes one.
    @attempts[id] = Attempt { text, refusal: error.message }
    return
  }

  @attempts[id] = Attempt {}
}

view SuggestForm(id: Text) {
  live attempt = @attempts.get(id) else Attempt {}

  // allow(old-parameter): the form stays busy for the contest that it was sent to
  <form
    class="row suggest"
    data-never-store=""
    on.submit={
      suggest(id, @attempt.text)
      await until not suggest.running_for(id)
      if @attempt.refusal is not none { Window.focus_match(".suggest input", 0) }
    }
  >
    <div>
      // Stet never keeps or quotes a one-time code. With no `name` or `id`, the browser doesn't
      // remember it either.
      <input
        aria-label="Your idea"
        placeholder="Your idea"
        autocomplete="one-time-code"
        required
        autofocus={not @attempt.text.is_empty()}
        aria-invalid={@attempt.refusal is not none}
        value={@attempt.text}
        on.input={@attempts[id] = Attempt { text: value }}
      />
      if @attempt.refusal is some(message) {
        <small class="field-error" role="alert">{message}</small>
      }
    </div>
    <button class="primary">"Suggest it"</button>
  </form>
}
