// The last step: the winner, and how every name did.
import icons { Icon }
import locale
import widgets/tabs
import ../../src/decisions { Decision }
import ../../src/results { RankedName, Results }
import ./chart { Chart }
import ./final_cards { EndedFinalCard, OpenFinalButton, RunningFinalCard }
import ./notice { Notice }
import ./ranking_table { RankingTable }
import ./recap { RecapGroups }
import ./ruling_dialog { RulingDialog }

table Tab  | label: Str {
  everyone | "Everyone's votes"
  own      | "Your recall"
}

pub view ResultsStep(id: Text, is_organizer: Bool, results: Results, decision: Decision) {
  var selected = Tab.everyone

  <Winners id={id} is_organizer={is_organizer} results={results} decision={decision}/>
  <Finals id={id} is_organizer={is_organizer} decision={decision}/>
  if results.recap is some(recap) {
    <tabs.Tabs
      id="results"
      aria-label="Results"
      items={Tab.all}
      selected={@selected}
      on.select={@selected = value}
    >
      view label(tab) { {tab.label} }
    </tabs.Tabs>
    <tabs.Panel id="results" class="stack">
      match @selected {
        :everyone => <Totals
          id={id}
          is_organizer={is_organizer}
          results={results}
          decision={decision}
        />
        :own => <RecapGroups recap={recap}/>
      }
    </tabs.Panel>
  } else {
    <Totals id={id} is_organizer={is_organizer} results={results} decision={decision}/>
  }
}

// The winner, or else the tied leaders.
fn winners_of(results: Results, decision: Decision) -> List<RankedName> {
  results.ranking.filter(row => match decision.verdict {
    :no_winner => false
    :won(winner, _) => winner == row.name
    :tied(leaders) => leaders.has(row.name)
  })
}

view Winners(id: Text, is_organizer: Bool, results: Results, decision: Decision) {
  live winners = winners_of(results, decision)

  if not @winners.is_empty() {
    <div class="card winners">
      <h2>
        if @winners.size == 1 { "The name that stuck" } else { "{@winners.size} names tied" }
      </h2>
      <ul>
        for winner in @winners { <WinningNote winner={winner}/> }
      </ul>
      if why_it_won(results, decision) is some(why) { <p class="basis">{why}</p> }
      if is_organizer and decision.running is none and decision.verdict is :tied(leaders) {
        <OpenFinalButton id={id} leaders={leaders}/>
      }
    </div>
  } else if results.ranking.any(it => it.score > 0) {
    <Notice title="No winner">
      view picture() { <Icon name={icons.ban}/> }
      <p>"Every name that scored has been ruled out."</p>
    </Notice>
  } else {
    <Notice title="Nothing stuck">
      view picture() { <Icon name={icons.wind}/> }
      <p>"Nobody both liked and remembered any name, so there's no winner."</p>
    </Notice>
  }
}

// This is none if the name simply scored highest.
fn why_it_won(results: Results, decision: Decision) -> Text? {
  :won(name, basis) = decision.verdict else return none
  if basis is :last_finalist { return "It's the only finalist that hasn't been ruled out." }
  if final_cards.margin(basis) is some(how) { return "It wins {how}." }
  if results.ranking.all(it => it.rank > 1 or it.name == name) { return none }
  "It's the highest-scoring name that hasn't been ruled out."
}

// The newest comes first.
view Finals(id: Text, is_organizer: Bool, decision: Decision) {
  live is_only_one = decision.ended.size == 1 and decision.running is none

  if decision.running is some(final) {
    <RunningFinalCard key={final.id} id={id} is_organizer={is_organizer} final={final}/>
  }
  for i, final in reverse decision.ended {
    <EndedFinalCard
      title={if @is_only_one { "The final" } else { "Final {i + 1}" }}
      final={final}
      rulings={decision.rulings}
    />
  }
}

view WinningNote(winner: RankedName) {
  <li>
    <div class="note">
      <span class="note-name">{winner.name}</span>
      <small>"Suggested by {locale.list(winner.authors)}"</small>
    </div>
    <p class="support">
      "{winner.score} of {winner.out_of.with_noun("voter", "voters")} both liked and remembered it."
    </p>
  </li>
}

view Totals(id: Text, is_organizer: Bool, results: Results, decision: Decision) {
  live may_rule_out = is_organizer and decision.running is none
  var doubted: Text? = none

  if results.voter_count > 0 {
    <h2>"Liking against recall"</h2>
    <Chart ranking={results.ranking} winners={winners_of(results, decision).map(it => it.name)}/>
  }
  <h2>"The ranking"</h2>
  <p class="muted counted">
    "This counts the {results.voter_count.with_noun("voter", "voters")} who ticked and then recalled"
    if results.unfinished_count > 0 {
      ", and leaves out {results.unfinished_count} who didn't come back in time"
    }
    ". Authors don't count for their own names."
  </p>
  <RankingTable
    results={results}
    rulings={decision.rulings}
    may_rule_out={@may_rule_out}
    on.rule_out={@doubted = value}
  />
  if @doubted is some(name) {
    <RulingDialog id={id} name={name} on.close={@doubted = none}/>
  }
}
