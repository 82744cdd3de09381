// The third step, in which a voter types the names that they remember.
import widgets/dialog
import ../../src/voting

pub view RecallStep(id: Text, is_closed: Bool) {
  var text = ""
  live names: List<Text> =
    @text.lines().filter(line => not line.is_blank()).map(line => Text(line.trim()))
  live counted = @names.size.with_noun("name", "names")

  action save() {
    skip if running

    detail = "This is your only attempt. You'll see the list again once it's saved."
    if await dialog.confirm(
      "Save {@counted}?",
      detail: detail,
      accept: "Save and show the list",
      decline: "Keep thinking",
    ) {
      await Server.voting.recall(id, @names)
    }
  }

  <h2>"Which names do you remember?"</h2>
  <p class="muted">
    "Type every one that comes to mind, whether you liked it or not. Case, spaces and punctuation don't matter, but spelling does."
  </p>
  if is_closed {
    <p class="alert warning">
      "The contest has closed, so this won't count. Save it to see the results."
    </p>
  }

  // The key lets typing come back after a reload, even if the rest of the screen has changed.
  <form key={id} on.submit={save()}>
    <div>
      <label>
        "One name on each line"
        // The browser mustn't help anyone remember, or correct a name that's misspelled on purpose.
        <textarea
          value={edit @text}
          autocomplete="off"
          autocorrect="off"
          spellcheck="false"
        ></textarea>
      </label>
    </div>
    if @text.has(',') {
      <p class="alert warning">"A comma doesn't start a new name. Put each on its own line."</p>
    }
    <div class="row">
      <button class="primary">"Save my recall"</button>
      <span class="muted" role="status">
        if @names.is_empty() { "It's fine to remember none." } else { {@counted} }
      </span>
    </div>
  </form>
}
