const due = Moment.epoch() + 100h

test "each phase ends exactly at its deadline" {
  schedule = Schedule.voting(due)
  expect schedule.phase(due - 1ms) == :ticking and schedule.next_change(due - 1ms) == due
  expect schedule.phase(due) == :recalling and schedule.next_change(due) == due + 48h
  expect schedule.phase(due + 48h - 1ms) == :recalling
  expect schedule.phase(due + 48h) == :closed and schedule.next_change(due + 48h) is none
}

test "a contest that was closed early stays closed if the clock is set back" {
  expect Schedule.closed(due).phase(due - 1h) == :closed
}
