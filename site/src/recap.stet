// How a voter's own recall went. Nobody else sees this.
import ../../src/ballots { Outcome, Recap }

pub view RecapStep(recap: Recap) {
  <h2>"Your vote is in"</h2>
  <p class="muted">"Here's how your memory did. Everyone's totals will appear at the close."</p>
  <RecapGroups recap={recap}/>
}

pub view RecapGroups(recap: Recap) {
  for outcome in Outcome.all {
    names = recap.names.filter(it => it.outcome == outcome)
    if names.is_empty() { continue }
    <div class="group stack outcome-{outcome.name}">
      <h3>"{heading(outcome)} ({names.size})"</h3>
      <ul class={if outcome is :stuck { "notes" } else { "row" }}>
        for it in names {
          if outcome is :stuck {
            <li class="note note-name">{it.name}</li>
          } else {
            <li class="slip">{it.name}</li>
          }
        }
      </ul>
    </div>
  }
  if not recap.misses.is_empty() {
    <div class="group stack misses">
      <h3>"You typed these, but they weren't on the list"</h3>
      <ul class="row">
        for i, name in recap.misses key i { <li class="slip">{name}</li> }
      </ul>
    </div>
  }
}

table heading(outcome: Outcome) -> Str {
  :stuck         => "You liked and remembered"
  :only_recalled => "You remembered, but didn't tick"
  :only_liked    => "You liked, but forgot"
  :neither       => "These passed you by"
  :own           => "Your own, which you can't score for"
}
