# The Name That Sticks

A naming contest with a memory test. An organizer asks for names and sends round a link. Members suggest names in secret, read the list once and tick what they like. A day later, with the list hidden, they type what they remember. At the close, the app charts liking against recall, and ranks the names by how many people did both. The organizer can then rule out names that can't be used, and settle a tie with a final. "Your contests" and the emails say which name won.

    stet run --watch    # serves it at http://127.0.0.1:8081, and prints its mail (needs Node 22.15)
    stet test           # checks the code and runs the tests
    stet prove          # proves the claims
    stet accept         # records the saved types, after they change

Create an account with the code that's printed, and start a contest. [NOTES.md](NOTES.md) has the rules, and what was decided where [the brief](SPEC.md) is silent.

## What's proved
The proofs are about what the server saves and replies, once it knows who is calling. They don't cover signing in, the emails or the page, which can go on showing an earlier reply. They rest on Stet's store working as it says, and leave out calls that panic or run out of memory. Times are by the server's clock.

A voter *owes their recall* from when they submit their ticks until their recall is saved. The *leaders* are the highest-scoring names that aren't ruled out, if they score at least 1.

### What can be saved
These hold for every request and background job in this build, but say nothing of data that another build saved. (`State.rules`)
- **Votes:** a member ticks once, while ticking is open, and recalls once, at least 24 hours later. Nobody can do either for them, or change or remove it. A recall is marked late just if it comes after the close.
- **Contests:** only the organizer changes a contest, except that it closes by itself at its deadline. Once the voting opens, the ideas and the brief are fixed, and the deadline only moves later. A saved close holds whatever the clock says.
- **Rulings and finals:** only the organizer rules a name out or opens a final. They can do that only after the close, while no final runs, and if they owe no recall. A ruling is never changed or removed.
- **A final** is for just those who were members as it opened, and is due within a year. Nothing about it changes, except that it ends for good, by the organizer or at its deadline.
- **Picks:** each of a final's members picks at most once, before it ends, and only if they owe no recall. Nobody can do that for them, or change or remove it.

### What today's requests and jobs do
- **Matching:** two ASCII names match just if they have the same letters and digits in the same order, ignoring case. In any script, spaces, punctuation and symbols make no difference. That goes by Unicode's classes, except that the emoji ℹ️ is a symbol. The rest of matching is only tested, and everything below relies on it. (src/matching.stet)
- **Voting:** the ticks and the recall that are saved are just those that were sent. A recall is accepted just if it's the voter's first, a day has passed, and it's within the limits on size. (src/voting.stet)
- **Settling:** a ruling rules out just the name that was sent. A new final has just the tied leaders, and none of them was in an earlier one. A saved pick is the name that was sent, matches a finalist, and isn't one that the picker suggested in any spelling. (src/rulings.stet, src/finals.stet)
- **Deadlines:** each vote and final that's under way is scheduled for its closing time. If its job then runs, the close or the end is saved, and every member who owes no recall gets the results, or that final's totals. That the job runs is only tested. (src/proofs/deadlines.stet)

### What a member gets when they open a contest
These are all about that one reply. (`overview.show`)
- **Who gets it:** only members, and only the organizer's has the invitation's code.
- **The list:** while ticking is open, a member who hasn't voted gets each name that was suggested in that contest, once, and no others. A name is marked as theirs just if they suggested one that matches it.
- **Hiding the list:** a voter who owes their recall is told to wait, and after 24 hours is asked for their recall. No name, ruling, final or pick makes any difference to their reply.
- **The recap** comes as soon as a voter's recall is saved. It says just which names they ticked, recalled and suggested, and which of their guesses matched nothing.
- **The results** go to every member who owes no recall once the close is saved, and to nobody before. They have the same names as the list, each with just its authors.
- **The figures:** a name's Liked, Recalled and Both count the voters who ticked it, who typed a match for it, and who did both. They leave out its authors, and anyone who didn't recall in time. The numbers of counted and uncounted voters are right too, and so is the number who could have scored for each name.
- **The ranking:** a name's rank is one more than the number of names that scored higher, and the best comes first. No ruling, final or pick changes a figure or a rank.
- **The winner** is always a leader, so it's never ruled out, in any spelling. With no leader there's no winner, and a sole leader wins. Several are tied until a final that has any of them has ended, and then the leader that it placed highest wins. The reason that's given is what put it ahead of the next.
- **Rulings and finals:** the results have each ruling with its reason, and each final that has ended. A finalist's total counts the picks of that final's members, and the order is by picks, then recall, then the saved lot. The pick that a member is shown is their own. A ruling, finalist or pick that was saved in a spelling that's no longer listed counts for the listed name that matches it.
- **Other people's secrets:** what someone else ticked or typed makes no difference to the reply before the close, and nor does their pick until that final has ended. How long a reply takes isn't covered. (src/privacy.stet)

### Elsewhere
- **A card in "Your contests"** has the line that says which name won just if the close is saved and the member owes no recall. It's made from the same winner, tie or lack of one as the contest's results at that moment, and has no name that's ruled out. That holds although its figures are counted once and kept in memory. Its wording is only tested. (`contests.mine`, src/headlines.stet, src/counts.stet)
- **A voter who owes their recall is refused** if they try to pick, rule out, or open or end a final, and the refusal depends on no name. (src/privacy.stet)
- **Where secrets are read:** the compiler checks that a saved name, vote, reason or pick is read only to show a contest, to work out which name won, or to check a suggestion, ticks, a ruling, a new final or a pick. The line that says which name won goes only to "Your contests" and the emails. Other people's ballots and picks go only to the code that adds them up. (src/main.stet)

## What's checked at run time
Only staff can set someone else's display name, and nobody has more than 50 contests that they started in the last day. A change that broke either would be refused.

## What's only tested
- Beyond ASCII, that case is ignored and that different letters don't match. The same goes for which characters Unicode's tables call letters. Every letter, digit, space, punctuation mark, symbol and emoji is tried, and accented names in several scripts are compared with a hand-written model.
- That after the close a member learns nothing of another's vote but the totals, and likewise of another's pick after a final, that before the close nobody learns who suggested a name, and that no other route's reply gives away a secret. Scenes are played twice with different secrets, and every route's replies are compared.
- That each deadline's job does the right work, and that Stet runs it on time. (A server that leaves one of those jobs out won't build.) Closes and ends are tried with crashes, power failures, a server that was down, and one with no room for new data. A disk that takes no writes holds them up until it works again.
- That a valid ruling, final or pick is accepted, the checks on a ruling's name and reason, and that the reason is saved as it was written. That the lot is fair, and hidden until the end.
- That a running final offers every finalist and marks a member's own, who it lists as having picked, and whose turn "Your contests" says it is.
- That "Your contests" lists all of a member's contests. The wording of the line that says which name won, which three of a longer tie it gives, and that no name can break it or scramble another. That each email has its own reader's line as of when its sending begins, and that a closed contest's count gets kept.
- That a valid set of ticks is accepted, and a bad one refused. The checks on its time and its names are each proved, and putting them together is tested.
- That a shared name is spelled as its first author wrote it, that the shuffle is fair, and the order of names that tie.
- Saving a suggestion, showing a member all of their own, and the limits on them and on their characters. Accounts, invitations and emails.
- All of the page, including hiding the list, showing the figures, the winner and the chart, and what happens with races, lost replies and restarts. That it shows no name between a voter's ticks and their recall is tried with random typing, refusals, links, Back, switches of tab, outages and late answers. (src/hiding.tests)

[REVIEWS.md](REVIEWS.md) has what the reviews found in these parts.

## What it can't prevent
A screen that stays in view while a voter ticks elsewhere may keep its names until the server next answers it. A voter can write the list down, or join again from a second account. Members can see who has joined, but the contest relies on good faith. A number in a recall counts as part of the name. The form warns of "1. Puffin" and "1) Puffin", but other numbering, such as "1 Puffin", "(1) Puffin" or "a. Puffin", gets no warning. A member can split a rival's votes with a name that only looks the same, as by using a Cyrillic letter. Someone with many accounts can still fill the server. In a small group the totals can show how someone voted or picked, the counts of ideas can show whose a name is, and whoever runs the server can read everything. In a final, an author with only one finalist to choose from gives their pick away by picking. An email's line is as of when its sending begins, however slow the relay is, so it can't follow a later ruling. The mail relay sees the names in it. If the server's clock jumps ahead, it cuts waits short and can close a contest or end a final for good (NOTES.md).

## Reading the code
Start at src/state.stet for the data, src/rules.stet for how it may change, src/access.stet for who may do what, and src/secrets.stet for reading names and votes. src/steps.stet picks what a member is shown, and site/src/contest_screen.stet draws that. site/src/unticked.stet keeps the page from drawing names that are out of date. src/verdicts.stet picks the winner, and src/decisions.stet shows it with the rulings and finals. src/headlines.stet puts it in one line, from the figures that src/counts.stet keeps. src/facts.stet defines the words that the claims use, and src/proofs/ has lemmas. Each .tests file tests the file beside it.

The page uses Stet's look, data table, dialogs, tabs, menus, toasts and tooltips. Recall is typed in a plain text area and not in `MultiSelect`, which ends an entry at each comma, and so would split "Ready, Set, Go" into three. A final's totals are a plain list and not a data table, since their order is the result and mustn't be sorted. "Your idea" is marked as a one-time code and draws its own refusals, since Stet would otherwise quote them in a notice that outlasts the ticks. The chart is hand-written SVG, since Stet has no part for one.

## Putting it online
Stet's pages are experimental, and `stet doc KNOWN.pages` lists their known bugs.

A contest has no limit on members, and each visible tab has its results added up again every two seconds. With 200 names and 300 voters, that took about 30 ms of one core, or 300 ms when everyone ticked and recalled every name. A request to open a final adds them up once too, and other saves wait for that. A pick or a ruling took under 15 ms at that size.

For "Your contests" and the emails, each closed contest is added up once as it closes, and again after each start. Other saves wait for one contest at a time, which took 20 to 130 ms at that size, or 0.7 s with full ballots of 40-letter Cyrillic names. Until a contest's turn comes, or while the server is full, each card and email adds it up afresh. After that, a list of 71 closed contests took under 10 ms, and ten with a final of 200 names each took under 20 ms.

Data from before there were rulings and finals opens as it is. Once one has been saved, the earlier release won't start on that data unless it's told to drop them. A contest that was saved while ℹ️ counted as a letter is scored afresh without it, which can change its winner, and no email says so (NOTES.md).

For a hosting service, run `stet release --verify --target x86_64-linux-gnu` and then `stet deploy docker`, which adds a Dockerfile and out/backup. Ship everything in out/, and give it these settings. `stet doc DEPLOY BACKUPS` has the rest.
- HOST=0.0.0.0 serves other machines, and PORT is 8080 by default. HOSTS lists the names that people call it by, separated by commas, such as notes.example.com or a router's nas.lan or nas.fritz.box. The server refuses any other, apart from an address or a local name such as localhost.
- STET_BEHIND_PROXY=https says that a proxy in front of it handles TLS. With no proxy, as on a local network, set it to `none`. Passwords and cookies then travel unencrypted.
- DATA is the folder that it saves in, which has to be on a disk that lasts. After the first start, set DATA_THERE=1, so that it won't start empty if that disk is missing. Back it up with `out/backup --from FOLDER --to NEW_FOLDER`, and never with cp.
- ADMIN_EMAIL and ADMIN_PASSWORD add an admin. Use an address that's yours, since its mail can reset the password. If no admin can sign in, a new address adds another.
- SMTP is the mail relay's HOST:PORT, and SMTP_LOGIN is user:password@HOST if it needs a login. MAIL_FROM is the sender's address, and SITE_URL is where a mail's links lead. The server starts without these, but nobody can create an account until it can send mail. To try a build on your own machine, set SMTP=log, which prints each mail.
- Anyone can create an account, unless share/joining.stet says otherwise. Staff can invite and disable members. Admins also give roles, and can demote or disable each other.
