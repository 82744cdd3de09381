// The final that's under way, and those that have ended.
import calls
import locale
import widgets/dialog
import ../../src/decisions { EndedFinal, RunningFinal }
import ../../src/finals
import ../../src/steps { Choice }
import ../../src/verdicts { Basis, RuledOut }
import ./dates
import ./deadline_dialog { DeadlineDialog }
import ./own_idea_note { OwnIdeaNote }

pub view OpenFinalButton(id: Text, leaders: List<Text>) {
  live decision = calls.deciding_on(leaders)
  var is_opening = false

  <button class="primary" on.click={@is_opening = true}>"Hold a final"</button>
  if @is_opening {
    <DeadlineDialog
      title="Hold a final?"
      accept="Open the final"
      usual_wait={48h}
      due_for={:picks}
      on.choose={await Server.finals.open(id, value, @decision.seen)}
      on.close={@is_opening = false}
    >
      "Each member can pick one of the {leaders.size} tied names. You can end it early, but you can't extend or cancel it, or rule out a name while it runs."
    </DeadlineDialog>
  }
}

pub view RunningFinalCard(id: Text, is_organizer: Bool, final: RunningFinal) {
  live progress = "{final.picked.size} of {final.picked.size + final.awaited.size} picked"

  action end_early() {
    skip if running

    detail = "Nobody else will be able to pick, and it can't be reopened."
    if await dialog.confirm("End the final now?", detail: detail, accept: "End the final") {
      await Server.finals.end_early(id, final.id)
    }
  }

  <section class="card stack final running" aria-label="The final">
    <h2>"The final"</h2>
    <p class="muted">
      "It ends on {dates.day_and_time(final.due)}. The totals are hidden until then."
    </p>
    match final.turn {
      :pick => <PickButtons id={id} choices={final.choices}/>
      :picked => <OwnPick name={final.own_pick}/>
      :no_choice => <p>"You suggested every finalist, so you have nothing to pick."</p>
      :watch => <p>"You joined after this final opened, so you can only watch."</p>
    }
    <div class="progress">
      <strong>{@progress}</strong>
      if not final.picked.is_empty() { <p>"Picked: {locale.list(final.picked)}"</p> }
      if not final.awaited.is_empty() { <p>"Yet to pick: {locale.list(final.awaited)}"</p> }
    </div>
    if is_organizer {
      <div class="row"><button on.click={end_early()}>"End now"</button></div>
    }
  </section>
}

view PickButtons(id: Text, choices: [Choice]) {
  action pick(name: Text) {
    skip if running

    detail = "You can't change it later. Nobody else is shown your pick."
    if await dialog.confirm("Pick “{name}”?", detail: detail, accept: "Save my pick") {
      await Server.finals.pick(id, name)
    }
  }

  <p>"Pick one name."</p>
  <div class="notes">
    for choice in choices {
      if choice.is_mine {
        <OwnIdeaNote name={choice.name}/>
      } else {
        <div class="note">
          <span class="note-name">{choice.name}</span>
          <button
            class="small primary light"
            aria-label="Pick {choice.name}"
            on.click={pick(choice.name)}
          >
            "Pick"
          </button>
        </div>
      }
    }
  </div>
}

view OwnPick(name: Text?) {
  if name is some(picked) { <p class="own-pick">"You picked “{picked}”."</p> }
}

pub view EndedFinalCard(title: Text, final: EndedFinal, rulings: [RuledOut]) {
  <section class="card stack final ended" aria-label={title}>
    <h2>{title}</h2>
    if final.placings.first() is some(first) and margin(final.basis) is some(how) {
      <p class="outcome">"“{first.name}” came first {how}."</p>
    }
    <ol class="list">
      for placing in final.placings {
        <li>
          <div>
            <span class="note-name">{placing.name}</span>
            if rulings.any(it => it.name == placing.name) { <small>"Ruled out"</small> }
          </div>
          <span class="total">{placing.picks.with_noun("pick", "picks")}</span>
        </li>
      }
    </ol>
    <OwnPick name={final.own_pick}/>
  </section>
}

// How a final put one name ahead of another, or none if it didn't.
pub fn margin(basis: Basis) -> Text? {
  match basis {
    :picks(own, rivals) => "on picks, {own} to {rivals}"
    :recall(own, rivals) => "on recall, {own} to {rivals}, as the picks were level"
    :lot => "by lot, as the picks and the recall were level"
    :score | :last_finalist => none
  }
}
