// The second step, in which a voter reads the list and ticks the names that they like.
import icons { Icon }
import widgets/dialog
import ../../src/steps { Choice }
import ../../src/voting
import ./notice { Notice }
import ./own_idea_note { OwnIdeaNote }
import ./unticked { WhileUnticked }

// The list stays covered at first, so that nobody starts reading it by accident.
pub view TickStep(id: Text, choices: [Choice]) {
  var is_reading = false

  if @is_reading {
    <TickForm id={id} choices={choices}/>
  } else {
    <Notice title="Ready to read {choices.size.with_noun("name", "names")}?">
      view picture() { <Icon name={icons.list_checks}/> }
      <p>
        "Read the list once, and tick the names that you like. A day later, you'll be asked which ones you remember."
      </p>
      <p>"Don't study it or take notes. Forgetting is part of the vote."</p>
      <button class="primary" on.click={@is_reading = true}>"Show me the list"</button>
    </Notice>
  }
}

view TickForm(id: Text, choices: [Choice]) {
  var liked: List<Text> = []

  fn set_liked(name: Str, is_liked: Bool) {
    @liked.retain(other => other != name)
    if is_liked { @liked.push(name) }
  }

  action submit() {
    skip if running

    question = "Submit {@liked.size.with_noun("tick", "ticks")}?"
    detail = "You can't change them later, and you won't see the list again until you've recalled what you can."
    if await dialog.confirm(
      question,
      detail: detail,
      accept: "Submit and hide the list",
      decline: "Not yet",
    ) {
      await Server.voting.tick(id, @liked)
    }
  }

  <h2 tabindex="-1" autofocus>"Tick the names you like"</h2>

  <WhileUnticked id={id} note_count={choices.size}>
    // Ticks that were kept on the device would be a copy of part of the list.
    <form data-never-store="" on.submit={submit()}>
      <div class="notes">
        for choice in choices {
          if choice.is_mine {
            <OwnIdeaNote name={choice.name}/>
          } else {
            <label class="note">
              <input
                class="note-corner"
                type="checkbox"
                checked={@liked.has(choice.name)}
                on.change={set_liked(choice.name, checked)}
              />
              <span class="note-name">{choice.name}</span>
            </label>
          }
        }
      </div>
      <div class="row">
        <button class="primary">"Submit my ticks"</button>
        <span class="muted" role="status">"{@liked.size} ticked"</span>
      </div>
    </form>
  </WhileUnticked>
}
