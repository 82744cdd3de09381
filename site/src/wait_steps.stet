// What a member sees while there's nothing for them to do.
import icons { Icon }
import widgets/relative_time { RelativeTime }
import ./dates
import ./notice { Notice }

pub view WaitStep(until: Moment, is_closed: Bool) {
  <Notice title="Now sleep on it">
    view picture() { <Icon name={icons.moon_star}/> }
    <p>
      if is_closed {
        "The organizer closed the contest early, so your vote won't count. You'll see the results once you've tried your recall."
      } else {
        "Your ticks are saved, and the list is hidden. They'll count once you've come back and typed the names that you remember."
      }
    </p>
    <strong>
      "Your recall opens " <RelativeTime at={until}/> ", on {dates.day_and_time(until)}."
    </strong>
    <small class="muted">"We'll email you when it's time."</small>
  </Notice>
}

pub view MissedVoteStep() {
  <Notice title="The deadline for ticks has passed">
    view picture() { <Icon name={icons.hourglass}/> }
    <p>
      "You can't vote now unless the organizer allows more time, but you'll see the results at the close."
    </p>
  </Notice>
}
