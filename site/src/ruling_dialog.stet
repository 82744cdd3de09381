// Asks the organizer why a name can't be used, and whether they're sure.
import widgets/dialog
import ../../src/rulings
import ./layout { Field }

pub view RulingDialog(id: Text, name: Text, on.close) {
  action rule_out(reason: rulings.Reason) {
    skip if running

    await Server.rulings.rule_out(id, name, reason)
    on.close()
  }

  <dialog.AlertDialog aria-label="Rule out “{name}”?" on.close={on.close()}>
    // A reason may have names in it, so it isn't left on the device.
    <form data-never-store="" on.submit={rule_out(form)}>
      <h2>"Rule out “{name}”?"</h2>
      <p>"This can't be undone. The name keeps its figures and its rank, but can't win."</p>
      <Field label="Reason, which the members will see" name="reason" autocomplete="off"/>
      <footer>
        <button type="button" on.click={on.close()}>"Keep it"</button>
        <button class="danger">"Rule it out"</button>
      </footer>
    </form>
  </dialog.AlertDialog>
}
