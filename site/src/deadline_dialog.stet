// Asks the organizer when ticks or picks should be due, in their own time zone.
import calls
import locale
import time
import widgets/dialog
import ../../share/schedule { recall_period }

pub table DueFor | label: Str {
  ticks          | "Ticks are due on"
  picks          | "Picks are due on"
}

// The day that it offers at first is `usual_wait` from now, or from a `current` deadline that's
// still to come.
pub view DeadlineDialog(
  title: Str,
  accept: Str,
  usual_wait: Duration,
  current: Moment = Moment.epoch(),
  due_for: DueFor = :ticks,
  children: view(),
  on.choose: Moment,
  on.close,
) {
  var day: time.Date? = locale.local_date(max(current, Clock.now()) + usual_wait)
  var time_of_day: time.TimeOfDay? = time.TimeOfDay.parse("17:00")
  live due = moment_of(@day, @time_of_day)

  action choose() {
    skip if running

    chosen = @due else fail calls.invalid("Choose a day and a time.")
    await on.choose(chosen)
    on.close()
  }

  <dialog.Dialog aria-label={title} on.close={on.close()}>
    <form on.submit={choose()}>
      <h2>{title}</h2>
      <p>children()</p>
      <div class="row">
        <div><label>{due_for.label} <input type="date" value={edit @day} required/></label></div>
        <div><label>"At" <input type="time" value={edit @time_of_day} required/></label></div>
      </div>
      if due_for is :ticks and @due is some(ticks_due) {
        <p class="muted">
          "The contest will close two days later, on {locale.date_time(ticks_due + recall_period)}, so that the last voter has time to come back."
        </p>
      }
      <footer>
        <button type="button" on.click={on.close()}>"Cancel"</button>
        <button class="primary">{accept}</button>
      </footer>
    </form>
  </dialog.Dialog>
}

fn moment_of(day: time.Date?, time_of_day: time.TimeOfDay?) -> Moment? {
  locale.moment_at(try day, try time_of_day)
}
