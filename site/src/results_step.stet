// The last step: the winner, and how every name did.
import icons { Icon }
import locale
import widgets/tabs
import ../../src/ballots { Recap }
import ../../src/decisions { Decision }
import ../../src/results { RankedName, Results }
import ./chart { Chart }
import ./final_cards { EndedFinalCard, OpenFinalButton, RunningFinalCard }
import ./notice { Notice }
import ./ranking_table { RankingTable }
import ./recap { RecapGroups }
import ./ruling_dialog { RulingDialog }

// A contest as a member who has its results sees it.
pub data ClosedContest { id: Text, is_organizer: Bool, results: Results, decision: Decision }

// Whether they're offered to rule names out, and to open a final.
fn ClosedContest.may_settle(self) -> Bool { @is_organizer and @decision.running is none }

// The winner, or else the tied leaders.
fn ClosedContest.winners(self) -> List<RankedName> {
  @results.ranking.filter(row => match @decision.verdict {
    :no_winner => false
    :won(winner, _) => winner == row.name
    :tied(leaders) => leaders.has(row.name)
  })
}

pub view ResultsStep(contest: ClosedContest) {
  <Winners contest={contest}/>
  <Finals contest={contest}/>
  <BesideRecap recap={contest.results.recap}><Totals contest={contest}/></BesideRecap>
}

table Tab  | label: Str {
  everyone | "Everyone's votes"
  own      | "Your recall"
}

// A voter gets one tab for the children and one for their recap. Anyone else gets just the
// children.
view BesideRecap(recap: Recap?, children: view()) {
  var selected = Tab.everyone

  if recap is some(own) {
    <tabs.Tabs
      id="results"
      aria-label="Results"
      items={Tab.all}
      selected={@selected}
      on.select={@selected = value}
    >
      view label(tab) { {tab.label} }
    </tabs.Tabs>
    <tabs.Panel id="results" class="stack">
      match @selected {
        :everyone => children()
        :own => <RecapGroups recap={own}/>
      }
    </tabs.Panel>
  } else {
    children()
  }
}

view Winners(contest: ClosedContest) {
  live winners = contest.winners()

  if not @winners.is_empty() {
    <div class="card winners">
      <h2>
        if @winners.size == 1 { "The name that stuck" } else { "{@winners.size} names tied" }
      </h2>
      <ul>
        for winner in @winners { <WinningNote winner={winner}/> }
      </ul>
      if why_it_won(contest) is some(why) { <p class="basis">{why}</p> }
      if contest.may_settle() and contest.decision.verdict is :tied(leaders) {
        <OpenFinalButton id={contest.id} leaders={leaders}/>
      }
    </div>
  } else if contest.results.ranking.any(it => it.score > 0) {
    <Notice title="No winner">
      view picture() { <Icon name={icons.ban}/> }
      <p>"Every name that scored has been ruled out."</p>
    </Notice>
  } else {
    <Notice title="Nothing stuck">
      view picture() { <Icon name={icons.wind}/> }
      <p>"Nobody both liked and remembered any name, so there's no winner."</p>
    </Notice>
  }
}

// This is none if the name simply scored highest.
fn why_it_won(contest: ClosedContest) -> Text? {
  :won(name, basis) = contest.decision.verdict else return none
  if basis is :last_finalist { return "It's the only finalist that hasn't been ruled out." }
  if final_cards.margin(basis) is some(how) { return "It wins {how}." }
  if contest.results.ranking.all(it => it.rank > 1 or it.name == name) { return none }
  "It's the highest-scoring name that hasn't been ruled out."
}

// The newest comes first.
view Finals(contest: ClosedContest) {
  Decision { running, ended, rulings, .. } = contest.decision
  is_only_one = ended.size == 1 and running is none

  if running is some(final) {
    <RunningFinalCard
      key={final.id}
      id={contest.id}
      is_organizer={contest.is_organizer}
      final={final}
    />
  }
  for i, final in reverse ended {
    <EndedFinalCard
      title={if is_only_one { "The final" } else { "Final {i + 1}" }}
      final={final}
      rulings={rulings}
    />
  }
}

view WinningNote(winner: RankedName) {
  <li>
    <div class="note">
      <span class="note-name">{winner.name}</span>
      <small>"Suggested by {locale.list(winner.authors)}"</small>
    </div>
    <p class="support">
      "{winner.score} of {winner.out_of.with_noun("voter", "voters")} both liked and remembered it."
    </p>
  </li>
}

view Totals(contest: ClosedContest) {
  var doubted: Text? = none

  results = contest.results

  if results.voter_count > 0 {
    <h2>"Liking against recall"</h2>
    <Chart ranking={results.ranking} winners={contest.winners().map(it => it.name)}/>
  }
  <h2>"The ranking"</h2>
  <p class="muted counted">
    "This counts the {results.voter_count.with_noun("voter", "voters")} who ticked and then recalled"
    if results.unfinished_count > 0 {
      ", and leaves out {results.unfinished_count} who didn't come back in time"
    }
    ". Authors don't count for their own names."
  </p>
  <RankingTable
    results={results}
    rulings={contest.decision.rulings}
    may_rule_out={contest.may_settle()}
    on.rule_out={@doubted = value}
  />
  if @doubted is some(name) {
    <RulingDialog id={contest.id} name={name} on.close={@doubted = none}/>
  }
}
