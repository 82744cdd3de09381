// When each thing can be done. A contest's phase follows from the clock, so a deadline holds even
// if the server is down when it passes.
import bytes { Bytes }

// How long a voter waits between ticking and recalling.
pub const forgetting_time = 24h

// The close is this long after ticks are due, which gives the last voter a day to forget and then a
// day to come back.
pub const recall_period = 48h

// What has been saved so far. Only a saved close is final, since a clock can be set back, and an
// extension may be on its way to the disk as the deadline passes.
pub type Schedule = gathering | voting(ticks_due: Moment) | closed(at: Moment)

pub Schedule is Bytes { closed as "closed_early" }

// A voter whose day is up can recall during `ticking` as well as during `recalling`.
pub type Phase = suggesting | ticking | recalling | closed

pub fn Schedule.phase(self, now: Moment) -> Phase {
  // The rules and the mutations both call this, so only these claims would notice a mistake in it.
  claim (result is :suggesting) == (self is :gathering)
  claim (result is :ticking) == (self is :voting(due) and now < due)
  claim (result is :closed) == (self is :closed(_) or (self is :voting(due) and now >= due + 48h))

  match self {
    :gathering => :suggesting
    :voting(ticks_due) if now < ticks_due => :ticking
    :voting(ticks_due) if now < ticks_due + recall_period => :recalling
    :voting(_) | :closed(_) => :closed
  }
}

pub fn Schedule.closes_at(self) -> Moment? {
  match self {
    :gathering => none
    :voting(ticks_due) => ticks_due + recall_period
    :closed(at) => at
  }
}

// When the phase will next change by itself.
pub fn Schedule.next_change(self, now: Moment) -> Moment? {
  :voting(ticks_due) = self else return none
  [ticks_due, ticks_due + recall_period].first_where(at => now < at)
}
