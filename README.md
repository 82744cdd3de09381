# The Name That Sticks

This web app helps a group choose a name that people like today and still remember tomorrow. Members suggest names in secret, read the list once, and tick the ones that they like. A day later, with the list hidden, they type the names that they remember. The winner is the name that the most people both liked and remembered.

[SPEC.md](SPEC.md) is the owner's brief. [NOTES.md](NOTES.md) has the rules that must always hold, and the finer ones that this page leaves out.

## Try it
A real contest takes at least a day. This example holds one in a few seconds, by running the real server with a simulated clock. Ann suggests two names, and Bo likes both but remembers only one. Run it from the project's top folder:

```sh
stet eval src/main.stet --scene play <<'END'
import ./helpers { close_now, new_member, results_for, start_voting, started_by }
fn hold_a_contest() -> Text? {
  ann = joined("ann")
  id = started_by(ann, "Our boat")
  bo = new_member(ann, id, "bo")
  for name in ["Puffin", "Red Herring"] { ann.send(Server.ideas.suggest(id, name)) }
  start_voting(ann, id)
  bo.send(Server.voting.tick(id, ["Puffin", "Red Herring"]))
  wait(24h)
  bo.send(Server.voting.recall(id, ["puffin", "Red Heron"]))
  close_now(ann, id)
  bo.send(Server.contests.mine())[0].headline
}
hold_a_contest()
END
```

It prints the line that Bo now has in "Your contests", followed by the rows that the server saved:

    hold_a_contest() => some("The name that stuck: Puffin")

To use the app in a browser, run `stet run --watch`, which needs Node 22.15, and open http://127.0.0.1:8081. Press "Create an account". No mail is sent, so copy your code from the terminal. Use a private window for a second member, since nobody can vote for their own names.

## How to hold a contest
1. **Start it.** Sign in, press "Start a contest", and say what needs a name. Choose how many names each person may suggest, from 1 to 10. You're now its organizer, and also one of its members.
2. **Invite people.** Press "Copy link" and send it round. That link is the only way to join, and you can replace it if it reaches the wrong people.
3. **Gather ideas.** Members see their own ideas, and only how many each of the others has. Until the voting opens, you can edit the brief, delete the contest, or remove a member along with their ideas.
4. **Open the voting.** Once there are two suggestions, press "Open the voting" and choose when ticks are due, within a year. The contest will close 48 hours after that.
5. **Everyone ticks.** Each member reads the list and ticks the names that they like, other than their own. Once they submit their ticks, they *owe their recall*, and every name is hidden from them until it's saved.
6. **Everyone recalls.** At least a day after their ticks, each voter has one attempt to type the names that they remember. Only those who both tick and recall before the close are counted, even for "Liked".
7. **The contest closes.** Until then, you can press "Allow more time" to move the deadline later, or "Close now". The results chart liking against recall, and rank the names by how many people did both.
8. **Settle on a name.** If a name can't be used, press "Rule out" and give a reason. The *leaders* are the highest-scoring names that aren't ruled out, if they score at least 1. A sole leader wins, and with none there's no winner.
9. **Break a tie.** If several names lead, you can press "Hold a final". Everyone who is a member by then may pick one of them, whether or not they voted. The final ends at the deadline that you choose, or when you press "End now". The most picks win, then the most recalls, and then a lot.

Every member can see who has joined and how far each has got. The organizer sees no more of the names, the votes or the picks than anyone else. Staff and admins look after accounts, and have no special access to any contest.

Members are emailed when the voting opens, when their day is up, when the results are in, and when a final opens and ends. After the close, the contest's card in "Your contests" says which name won, and so do the emails "The results are in" and "The final has ended".

## What it can't prevent
**A contest relies on good faith.**
- A voter can write the list down, or join again from a second account.
- A member can split a rival's votes with a name that only looks the same, as by using a Cyrillic letter.
- People who join after the close can decide a final, and the organizer can end one after a single pick.
- Someone with many accounts can fill the server.

**Some secrets can be worked out.**
- In a small group, the totals can show how someone voted or picked, and the counts of ideas can show whose a name is.
- In a final, an author with only one finalist to choose from gives their pick away by picking.
- A screen that stays in view while a voter ticks elsewhere may keep its names until the server next answers it.
- Whoever runs the server can read everything, and the mail relay sees the names in an email.

**A voter can lose what they did.**
- Ticks that aren't submitted are lost by a reload, or by leaving the contest's screen.
- A number in a recall counts as part of the name. The form warns of "1. Puffin" and "1) Puffin", but not of "1 Puffin", "(1) Puffin" or "a. Puffin".
- An outage over the close can cost a vote. The server closes the contest as it comes back, so a voter who couldn't reach it is too late.

**Some things can't be put right.**
- Nobody can take over from an organizer whose account is disabled, not even an admin.
- If the server's clock jumps ahead, it cuts waits short, and can close a contest or end a final for good.
- A mail outage can send "The results are in" twice.
- An email names the winner as of when its sending begins, so with a slow relay it can arrive after that name has been ruled out.

## What's proved
Stet's prover checks what follows for every possible input, and not just for examples. In short, the server saves only votes that the rules allow, counts them correctly, names the right winner, and puts no name in a contest's reply to a voter who owes their recall.

The proofs are about what the server saves and replies, once it knows who is calling. They don't cover signing in, the emails or the page, which can go on showing an earlier reply. They rest on Stet's store working as it says, and leave out calls that panic or run out of memory. Times are by the server's clock.

### What can be saved
These hold for every request and background job in this build, but say nothing of data that another build saved. They're in src/rules.stet.
- A member ticks once, while ticking is open, and recalls once, at least 24 hours later. Nobody can do either for them, or change or remove it. A recall is marked late exactly when it comes after the close.
- Only the organizer changes a contest, except that it closes by itself at its deadline. Once the voting opens, the ideas and the brief are fixed, and the deadline only moves later. A saved close holds whatever the clock says.
- Only the organizer rules a name out or opens a final. They can do that only after the close, while no final runs, and if they owe no recall. A ruling is never changed or removed.
- A final is for those who were members as it opened, and is due within a year. All that can then happen to it is that it ends for good, by the organizer or at its deadline.
- Each of a final's members picks at most once, before it ends, and only if they owe no recall. Nobody can do that for them, or change or remove it.

### What each request does
- Two ASCII names match exactly when they have the same letters and digits in the same order, ignoring case. In any script, spaces, punctuation and symbols make no difference. That goes by Unicode's classes, except that the emoji ℹ️ is a symbol. The rest of matching is only tested, and everything below relies on it.
- The ticks and the recall that are saved are those that were sent. A recall is accepted exactly when it's the voter's first, a day has passed, and it's within the limits on size.
- A ruling is saved for just the name that was sent. A new final has just the tied leaders, and none of them was in an earlier one. A saved pick is the name that was sent, matches a finalist, and isn't one that the picker suggested in any spelling.
- A voter who owes their recall is refused if they try to pick, rule out, or open or end a final, and the refusal depends on no name.
- Each vote and final that's under way is scheduled for its closing time. If its job then runs, the close or the end is saved, and every member who owes no recall gets the results, or that final's totals. That the job runs is only tested.

### What a member is shown
All but the last of these are about the server's reply when someone opens a contest.
- Only members get a reply, and only the organizer's has the invitation's code.
- While ticking is open, a member who hasn't voted gets each name that was suggested in that contest, once, and no others. A name is marked as theirs exactly when they suggested one that matches it.
- A voter who owes their recall is told to wait, and after 24 hours is asked for their recall. No name, ruling, final or pick makes any difference to their reply.
- As soon as a voter's recall is saved, they're told which names they ticked, recalled and suggested, and which of their guesses matched nothing.
- Once the close is saved, every member who owes no recall gets the results, and nobody gets them before. They have the same names as the list, each with just its authors.
- A name's Liked, Recalled and Both count the voters who ticked it, who typed a match for it, and who did both. They leave out its authors, and anyone who didn't recall in time. The numbers of counted and uncounted voters are right too, and so is the number who could have scored for each name.
- A name's rank is one more than the number of names that scored higher, and the best comes first. No ruling, final or pick changes a figure or a rank.
- The winner is always a leader, so it's never ruled out, in any spelling. With no leader there's no winner, and a sole leader wins. Several are tied until a final that has any of them has ended, and then the leader that it placed highest wins. The reason that's given is what put it ahead of the next leader in that final, if there is one.
- The results have each ruling with its reason, and each final that has ended, with the right totals and order. The pick that a member is shown is their own. A ruling, finalist or pick that was saved in a spelling that's no longer listed counts for the listed name that matches it.
- What someone else ticked or typed makes no difference to the reply before the close, and nor does their pick until that final has ended. How long a reply takes isn't covered.
- A card in "Your contests" says which name won exactly when the close is saved and the member owes no recall. It's made from the same winner, tie or lack of one as the contest's results at that moment, and has no name that's ruled out. That holds although its figures are counted once and kept in memory. Its wording is only tested.

### What's checked in other ways
The compiler checks that a saved name, vote, reason or pick is read only to show a contest, to work out which name won, or to check a suggestion, ticks, a ruling, a new final or a pick. The line that says which name won goes only to "Your contests" and the emails. Other people's ballots and picks go only to the code that adds them up.

Two rules are checked on every change, which is refused if it breaks either. Only staff can set someone else's display name, and nobody has more than 50 contests that they started in the last 24 hours.

## What's only tested
- **Matching beyond ASCII.** Tests check that case is ignored, that different letters don't match, and which characters Unicode's tables call letters. They try every letter, digit, space, punctuation mark, symbol and emoji, and compare accented names in several scripts with a hand-written model.
- **The other secrets.** Tests check that members learn only the totals after a close or a final, that nobody learns who suggested a name before the close, and that no other route gives away a secret. They play a scene twice with different secrets, and compare every route's replies.
- **The jobs at a deadline.** Tests check that each does the right work on time, despite crashes, power failures, a server that was down, or one with no room for new data. A disk that takes no writes holds them up until it works again. A server that leaves out one of those jobs won't build.
- **Ideas and ticks.** Tests cover saving a suggestion, showing a member all of their own, and the limits on them and their characters. They check that a shared name is spelled as its first author wrote it, and that the shuffle is fair. The checks on the time and the names of a set of ticks are each proved, but only tests show that together they accept a valid set and refuse a bad one.
- **Rulings and finals.** Tests check that a valid ruling, final or pick is accepted, that a ruling's name and reason are checked, and that the reason is saved as it was written. They check that the lot is fair and hidden until the end, and that a running final offers every finalist, marks a member's own, and lists who has picked.
- **"Your contests".** Tests check that it lists all of a member's contests, and says whose turn it is. They cover the wording of the line that says which name won, the order of names that tie, which three of a longer tie it gives, and that no name can break it or scramble another. They also check that a closed contest's count gets kept.
- **Accounts, invitations and emails.** Tests cover all of these, including that each email has its own reader's line as of when its sending begins, and that one that an earlier release queued still goes out.
- **The page.** Tests cover all of it, including the figures, the winner and the chart, and what happens with races, lost replies and restarts. They try random typing, refusals, links, Back, switches of tab, outages and late answers, to check that it shows no name between a voter's ticks and their recall.

## Working on the code
    stet test src/voting.tests    # runs one file's tests
    stet test                     # runs them all, which takes about ten minutes
    stet prove                    # proves the claims
    stet accept                   # records the saved types, after they change

The server is in src/, the page is in site/src/, and what both use is in share/. Start with the first four rows here.

| To find | Read |
|-|-|
| What's saved, and how it may change | src/state.stet and src/rules.stet |
| Who may do what | src/access.stet |
| Whose turn it is, and who owes their recall | src/turns.stet |
| What a member is shown | src/overview.stet and src/steps.stet, and site/src/contest_screen.stet, which draws it |
| The only code that reads a saved name, vote or pick | src/secrets.stet, and its parts in src/secrets/ |
| What people can ask the server to do | src/routes.stet, which lists each such file and each background job |
| How names are matched and scored | src/matching.stet, src/scoring.stet and src/results.stet |
| Which name wins | src/verdicts.stet, and src/decisions.stet, which shows it with the rulings and finals |
| The line that says which name won | src/headlines.stet, which uses the figures that src/counts.stet keeps |
| The emails | src/reminders.stet and src/final_emails.stet, which both send through src/emails.stet |
| How the page avoids drawing names that are out of date | site/src/unticked.stet |
| The words that the claims use | src/facts.stet |
| The claims about secrets and deadlines | src/main.stet, src/privacy.stet and src/proofs/deadlines.stet. The rest of src/proofs/ has lemmas |
| What the tests share | src/helpers.tests for what people do and see, and src/samples.tests for contests to start from |

A .tests file tests the file beside it. Four others in src/ follow one subject through the app: chart.tests, deadlines.tests, hiding.tests and spellings.tests.

The page uses Stet's look, data table, dialogs, tabs, menus, toasts and tooltips. Recall is typed in a plain text area and not in `MultiSelect`, which ends an entry at each comma, and so would split "Ready, Set, Go" into three. A final's totals are a plain list and not a data table, since their order is the result and mustn't be sorted. "Your idea" is marked as a one-time code and draws its own refusals, since Stet would otherwise quote them in a notice that outlasts the ticks. The chart is hand-written SVG, since Stet has no part for one.

## Putting it online
Stet's support for web pages is experimental.

For a hosting service, run `stet release --verify --target x86_64-linux-gnu` and then `stet deploy docker`, which adds a Dockerfile and out/backup. Ship everything in out/, and give it these settings.
- HOST=0.0.0.0 serves other machines, and PORT is 8080 by default. HOSTS lists the names that people call it by, separated by commas, such as notes.example.com or a router's nas.lan or nas.fritz.box. The server refuses any other, apart from an address or a local name such as localhost.
- STET_BEHIND_PROXY=https says that a proxy in front of it handles TLS. With no proxy, as on a local network, set it to `none`. Passwords and cookies then travel unencrypted.
- DATA is the folder that it saves in, which has to be on a disk that lasts. After the first start, set DATA_THERE=1, so that it won't start empty if that disk is missing. Back it up with `out/backup --from FOLDER --to NEW_FOLDER`, and never with cp.
- ADMIN_EMAIL and ADMIN_PASSWORD add an admin. Use an address that's yours, since its mail can reset the password. If no admin can sign in, a new address adds another.
- SMTP is the mail relay's HOST:PORT, and SMTP_LOGIN is user:password@HOST if it needs a login. MAIL_FROM is the sender's address, and SITE_URL is where a mail's links lead. The server starts without these, but nobody can create an account until it can send mail. To try a build on your own machine, set SMTP=log, which prints each mail.
- Anyone can create an account, unless share/joining.stet says otherwise. Staff can invite and disable members. Admins also give roles, and can demote or disable each other.

### Upgrading
Data from before there were rulings and finals opens as it is. Once one has been saved, a release from before them won't start on that data unless it's told to drop them. NOTES.md says what happens to a contest that was saved while ℹ️ counted as a letter.

### Large contests
A contest has no limit on members, and each visible tab has its results added up again every two seconds. With 200 names and 300 voters, that took about 30 ms of one core, or 300 ms when everyone ticked and recalled every name. A request to open a final adds them up once too, and other saves wait for that. A pick or a ruling took under 15 ms at that size.

For "Your contests" and the emails, each closed contest is added up once as it closes, and again after each start. Other saves wait for one contest at a time, which took 20 to 130 ms at that size, or 0.7 s with full ballots of 40-letter Cyrillic names. Until a contest's turn comes, or while the server is full, each card and email adds it up afresh. After that, a list of 71 closed contests took under 10 ms, and ten with a final of 200 names each took under 20 ms.
