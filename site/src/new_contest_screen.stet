// The form that starts a contest.
import editing { Draft }
import router
import ../../src/contests { Brief }
import ./layout { Field, Shell }

view NewContestScreen() at "/new" in Shell {
  var draft = Draft<Brief>.blank()

  <title>"Start a contest"</title>
  <main class="flow narrow">
    <hgroup>
      <h1>"Start a contest"</h1>
      <p>"You'll get a link to send to the people who should take part."</p>
    </hgroup>
    <form
      class="card"
      edits={edit @draft}
      key={1}
      on.submit={
        id = await Server.contests.start(form)
        router.replace("/contests/{id}")
      }
    >
      <BriefFields brief={edit @draft}/>
      <footer>
        <button type="button" on.click={router.push("/")}>"Cancel"</button>
        <button class="primary">"Start the contest"</button>
      </footer>
    </form>
  </main>
}

pub view BriefFields(edit brief: Draft<Brief>) {
  <Field
    label="What needs a name?"
    value={edit @brief.title}
    placeholder="Our neighborhood tool library"
    required
    autofocus
  />
  <div>
    <label>
      "What should people know about it?"
      <textarea
        value={edit @brief.description}
        placeholder="What it is, who it's for, and how its name should feel"
      ></textarea>
    </label>
  </div>
  <Field
    label="How many names can each person suggest?"
    type="number"
    value={edit @brief.ideas_each}
    required
  />
}
