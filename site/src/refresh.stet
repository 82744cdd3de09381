// A deadline passes without anything being saved, so the server has no change to announce.

// Runs the screen's queries again once `at` has come, and goes on until it's given a new time,
// since this device's clock may be ahead of the server's.
pub view RefreshAt(at: Moment?) {
  task refresh {
    restart on at

    due = at else return
    loop {
      // A timer stops while a laptop sleeps, so this looks at the clock at least once a minute.
      left = due - Clock.now()
      await sleep(if left > 0s { min(left, 1m) } else { 5s })
      if Clock.now() >= due { Server.refresh() }
    }
  }
}
