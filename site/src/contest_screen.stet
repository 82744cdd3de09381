// One contest: its brief, what this member has to do next, and who else is in it.
import ../../src/overview { Overview }
import ./contest_menu { ContestMenu }
import ./layout { Shell }
import ./members_panel { MembersPanel }
import ./organizer_panel { OrganizerPanel }
import ./recall_step { RecallStep }
import ./recap { RecapStep }
import ./refresh { RefreshAt }
import ./results_step { ClosedContest, ResultsStep }
import ./suggest_step { SuggestStep }
import ./tick_step { TickStep }
import ./timeline { Timeline }
import ./wait_steps { MissedVoteStep, WaitStep }

view ContestScreen(id: Text) at "/contests/{id}" in Shell {
  live contest = await Server.overview.show(id)

  <title>{@contest.brief.title}</title>
  <RefreshAt at={@contest.next_change}/>
  <main class="flow">
    <header>
      <hgroup>
        <p><a href="/">"Your contests"</a></p>
        <h1>{@contest.brief.title}</h1>
        <p class="description">{@contest.brief.description}</p>
      </hgroup>
      if @contest.is_organizer and @contest.phase is :suggesting {
        <ContestMenu contest={@contest}/>
      }
    </header>
    <Timeline contest={@contest}/>
    <div class="contest-body">
      <div class="step stack"><CurrentStep contest={@contest}/></div>
      <aside class="stack">
        if @contest.is_organizer { <OrganizerPanel contest={@contest}/> }
        <MembersPanel contest={@contest}/>
      </aside>
    </div>
  </main>
}

view CurrentStep(contest: Overview) {
  match contest.step {
    :suggest(mine) => <SuggestStep contest={contest} mine={mine}/>
    :tick(choices) => <TickStep id={contest.id} choices={choices}/>
    :wait(until) => <WaitStep until={until} is_closed={contest.phase is :closed}/>
    :recall => <RecallStep id={contest.id} is_closed={contest.phase is :closed}/>
    :recap(mine) => <RecapStep recap={mine}/>
    :missed_vote => <MissedVoteStep/>
    :results(results, decision) => <ResultsStep
      contest={ClosedContest {
        id: contest.id,
        is_organizer: contest.is_organizer,
        results,
        decision,
      }}
    />
  }
}
