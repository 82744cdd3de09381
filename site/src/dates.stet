// Times as the page writes them, in the reader's language and time zone.
import locale

// Such as "Mar 2, 9:00 AM".
pub fn day_and_time(at: Moment) -> Text {
  "{locale.moment_date(at, :month_and_day)}, {locale.moment_time(at)}"
}
