// What people do and see in scenes. samples.tests has contests to start from, account.tests has
// users, and main.tests starts the server.
import calls { CallError, Seen }
import test_tabs { BrowserTab, css }
import server/scenarios { Checkpoint, TestClient, wait }
import ./account { joined }
import ./contests { Brief }
import ./decisions { Decision, RunningFinal }
import ./finals
import ./invitations
import ./overview
import ./results { Results }
import ./rulings
import ./organizing
import ./secrets { OwnIdea }
import ./voting

with scenarios

// ## Holding a contest

// Starts a contest, and returns its id.
pub fn started_by(organizer: TestClient, title: Str = "Our boat") -> Text {
  organizer.send(Server.contests.start(Brief { title, description: "A small red ferry" }))
}

pub fn code_of(organizer: TestClient, id: Str) -> Text {
  organizer.send(Server.overview.show(id)).invitation_code else panic("they have no link")
}

// Creates an account, and has it join the contest.
pub fn new_member(organizer: TestClient, id: Str, name: Str) -> TestClient {
  member = joined(name)
  _ = member.send(Server.invitations.accept(code_of(organizer, id)))
  member
}

// Ticks are due in two hours, so it closes in 50.
pub fn start_voting(organizer: TestClient, id: Str) {
  organizer.send(Server.organizing.open_voting(id, Clock.now() + 2h))
}

// Ticks these names, waits a day, and recalls them, or else what's `typed`.
pub fn vote(voter: TestClient, id: Str, names: List<Text>, typed: List<Text>? = none) {
  voter.send(Server.voting.tick(id, names))
  wait(24h)
  voter.send(Server.voting.recall(id, typed else names))
}

// `unfinished` is how many voters still owe their recall.
pub fn close_now(organizer: TestClient, id: Str, unfinished: Int = 0) {
  organizer.send(Server.organizing.close(id, Seen.of(unfinished)))
}

pub fn close_after_one_vote(
  organizer: TestClient,
  id: Str,
  voter: TestClient,
  names: List<Text>,
  typed: List<Text>? = none,
) {
  vote(voter, id, names, typed: typed)
  close_now(organizer, id)
}

pub fn rule_out(organizer: TestClient, id: Str, name: Str) {
  organizer.send(Server.rulings.rule_out(id, name, "Taken"))
}

// It's among whichever names are tied, and is due in a day.
pub fn open_final(organizer: TestClient, id: Str) {
  verdict = results_for(organizer, id).1.verdict
  tied: List<Text> = if verdict is :tied(leaders) { leaders } else { [] }
  organizer.send(Server.finals.open(id, Clock.now() + 24h, Seen.of(tied)))
}

pub fn end_final(organizer: TestClient, id: Str) {
  organizer.send(Server.finals.end_early(id, running_for(organizer, id).id))
}

// ## What the server replies

pub fn own_ideas(member: TestClient, id: Str) -> List<OwnIdea> {
  :suggest(mine) = member.send(Server.overview.show(id)).step else panic("the voting is open")
  mine
}

pub fn results_for(member: TestClient, id: Str) -> (Results, Decision) {
  :results(shown, decision) =
    member.send(Server.overview.show(id)).step else panic("they have no results")
  (shown, decision)
}

pub fn running_for(member: TestClient, id: Str) -> RunningFinal {
  results_for(member, id).1.running else panic("no final is under way")
}

// The message that a call is refused with.
pub fn refusal(send: fn() fails CallError) -> Text {
  send() catch e { return e.message }
  panic("it was accepted")
}

// ## On the page

// The lines and badges on their cards in "Your contests", from the top.
pub fn cards(member: TestClient) -> List<Text> {
  tab = member.open_tab("/")
  shown = tab.texts(css(".contest h2 + .headline, .contest .badge"))
  tab.close()
  shown
}

pub fn suggest_by_form(tab: BrowserTab, name: Str) {
  tab.type("Your idea", name)
  tab.click("Suggest it")
}

pub fn submit_ticks(tab: BrowserTab) {
  tab.click("Submit my ticks")
  tab.click("Submit and hide the list")
}

pub fn recall_by_form(tab: BrowserTab, typed: Str) {
  tab.type("One name on each line", typed)
  tab.click("Save my recall")
  tab.click("Save and show the list")
}

pub fn rule_out_by_form(tab: BrowserTab, name: Str, reason: Str) {
  tab.click("Rule out {name}")
  tab.type("Reason, which the members will see", reason)
  tab.click("Rule it out")
}

pub fn pick_by_form(tab: BrowserTab, name: Str) {
  tab.click("Pick {name}")
  tab.click("Save my pick")
}

// ## Emails

pub fn subjects(since: Checkpoint, name: Str) -> List<Text> {
  emails = since.outgoing_calls("MAIL {name}@example.com").map(email => email.text).join("\n")
  emails.lines().filter_map(line => line.strip_prefix("Subject: ").map(subject => Text(subject)))
}

pub fn bodies(since: Checkpoint, name: Str) -> List<Text> {
  since.outgoing_calls("MAIL {name}@example.com").map(email => email.body.lines().join("\n"))
}

// What an email should say, with this paragraph above its link.
pub fn body(id: Str, paragraph: Str = "", note: Str = "") -> Text {
  parts: List<Text> = [
    "You're helping to name “Our boat”.{note}",
    paragraph,
    "https://app.example/contests/{id}",
  ]
  parts.filter(part => not part.is_empty()).join("\n\n")
}

pub fn won_by(name: Str) -> Text {
  "The name that stuck: {name}\nThis can change if the name is ruled out."
}
