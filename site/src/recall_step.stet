// The third step, in which a voter types the names that they remember.
import unicode
import widgets/dialog
import ../../src/voting

pub view RecallStep(id: Text, is_closed: Bool) {
  var text = ""
  live names: List<Text> =
    @text.lines().filter(line => not line.is_blank()).map(line => Text(line.trim()))
  live counted = @names.size.with_noun("name", "names")
  live warnings = warnings_for(@text)

  action save() {
    skip if running

    detail: Text = "This is your only attempt. You'll see the list again once it's saved."
    if await dialog.confirm(
      "Save {@counted}?",
      detail: (@warnings + [detail]).join(" "),
      accept: "Save and show the list",
      decline: "Keep thinking",
    ) {
      await Server.voting.recall(id, @names)
    }
  }

  <h2>"Which names do you remember?"</h2>
  <p class="muted">
    "Type every one that comes to mind, whether you liked it or not. Case, spaces and punctuation don't matter, but spelling does."
  </p>
  if is_closed {
    <p class="alert warning">
      "The contest has closed, so this won't count. Save it to see the results."
    </p>
  }

  // The key lets typing come back after a reload, even if the rest of the screen has changed.
  <form key={id} on.submit={save()}>
    <div>
      <label>
        "One name on each line"
        // The browser mustn't help anyone remember, or correct a name that's misspelled on purpose.
        <textarea
          value={edit @text}
          autocomplete="off"
          autocorrect="off"
          spellcheck="false"
        ></textarea>
      </label>
    </div>
    for warning in @warnings { <p class="alert warning">{warning}</p> }
    <div class="row">
      <button class="primary">"Save my recall"</button>
      <span class="muted" role="status">
        if @names.is_empty() { "It's fine to remember none." } else { {@counted} }
      </span>
    </div>
  </form>
}

// A name may have a number or a comma, so these don't stop the recall from being saved.
fn warnings_for(text: Str) -> List<Text> {
  var warnings = List<Text>()
  if text.lines().any(is_numbered) {
    warnings.push("Numbers count as part of a name. Don't number your list.")
  }

  if text.has(',') {
    warnings.push("A comma doesn't start a new name. Put each on its own line.")
  }

  warnings
}

// "1. Puffin" and "12)Puffin" are numbered, but "2.0 Labs" isn't.
fn is_numbered(line: Str) -> Bool {
  (number, rest) = unicode.split_prefix_where(unicode.trim(line), unicode.is_digit)
  name = rest.strip_prefix(".") else rest.strip_prefix(")") else return false
  (next_digits, _) = unicode.split_prefix_where(name, unicode.is_digit)
  not number.is_empty() and next_digits.is_empty()
}
