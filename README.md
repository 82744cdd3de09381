# The Name That Sticks

A naming contest with a memory test. An organizer asks for names and sends round a link. Members suggest names in secret, read the list once and tick what they like. A day later, with the list hidden, they type what they remember. At the close, the app charts liking against recall, and ranks the names by how many people did both. The organizer can then rule out names that can't be used, and settle a tie with a final. "Your contests" and the emails say which name won.

    stet run --watch    # serves it at http://127.0.0.1:8081, and prints its mail (needs Node 22.15)
    stet test           # checks the code and runs the tests
    stet prove          # proves the claims
    stet accept         # records the saved types, after they change

Create an account with the code that's printed, and start a contest. [NOTES.md](NOTES.md) has the rules, and what was decided where [the brief](SPEC.md) is silent.

## What's proved
These rest on Stet's store working as it says, and cover calls that don't panic or run out of memory. They start once the server knows who is calling, and stop at the reply, so they don't cover signing in or the page. Times are by the server's clock.

- **For every mutation and job:** a member ticks once, while ticking is open, and recalls once, at least 24 hours later. Nobody can do either for them, or change or remove it. A recall is marked late just if it comes after the close. Once the voting opens, the ideas and the brief are fixed, and the deadline only moves later. Only its organizer changes a contest, but for its closing at the deadline, and once a close is saved it holds whatever the clock says. That's about this build's changes, and not rows that another saved. (`State.rules`)
- **And after the close:** only an organizer who owes no recall rules a name out or opens a final, and not while a final runs. A ruling is never changed or removed. A final is for just those who were members as it opened, and is due within a year. All that can then happen to it is that it ends, by the organizer or at its deadline, and that holds whatever the clock says. Each of its members picks at most once, before it ends, and only if they owe no recall. Nobody can do that for them, or change or remove it. (`State.rules`)
- **Matching:** two ASCII names match just if they have the same letters and digits in the same order, ignoring case. In any script, two names match if they differ only in spaces, punctuation and symbols, once each accent is joined to its letter. The rest of matching beyond ASCII is only tested, and the claims below take it as given. (src/matching.stet)
- **Voting:** what's saved is just the names that the voter ticked, and just what they typed. A recall is accepted just if it's their first, a day has passed, and it's within the limits on size. (src/voting.stet)
- **The list:** while ticking is open, a member who hasn't voted gets it. However it's shuffled, it has each name that was suggested in that contest, once, and no others. A name is marked as theirs just if they suggested one that matches it. (`overview.show`, as are the next three, the recap and hiding the list)
- **The results:** once the close is saved, every member who owes no recall gets them, and nobody does before. They have the same names as the list, each with just its authors. A name's three figures count the contest's voters who ticked it, who typed a match for it, and who did both, leaving out its authors and anyone who didn't recall in time. Its rank is one more than the number of names that scored higher, and the best comes first. The numbers of counted and uncounted voters are right too, and so is the number who could have scored for each name. No ruling, final or pick makes a difference to any of that. (`results.are_right`, `decisions.figures_are_untouched`)
- **The winner** is never a name that's ruled out, it scored at least 1, and no name still in the running scored higher. With no leader there's no winner, and a sole leader wins. Several are tied unless one was in a final that has ended, and then that final's first leader wins. What's said to have decided is what parts it from the next. (`decisions.has_fit_winner`, `verdicts.is_verdict`)
- **Rulings and finals** come with the results: each name that's ruled out with its reason, and each final that has ended. A finalist's total counts the picks saved for it by that final's members, and the order is by picks, then recall, then the saved lot. The pick that a member is shown is their own. (`decisions.is_right`)
- **The line on a card** in "Your contests" is there just if the close is saved and the member owes no recall. It's made from the same winner, tie or lack of one that the contest's results give them at that moment, and neither a winner nor a tied name is one that's ruled out. Turning that into words is only tested. The line rests on figures that are counted once and kept in memory, and no mutation or job can put those out of date. (`contests.mine`, src/headlines.stet, src/counts.stet)
- **A voter's recap** comes as soon as their recall is saved. It says just which names they ticked, recalled and suggested, and which of their guesses matched nothing.
- **Hiding the list:** a voter who has ticked and not recalled gets only the step that says to wait, and after 24 hours, the one that asks for their recall. Someone who isn't a member gets nothing, and only the organizer gets the invitation's code.
- **Settling:** ruling out saves just the name that was sent. A new final has just the tied leaders, and none of them was in an earlier one. A pick that's saved is the name that was sent, is a finalist, and isn't one that the picker suggested in any spelling. That's about today's mutations, and not any that's added later. (src/rulings.stet, src/finals.stet)
- **Deadlines:** each vote and each final that's under way is in the index that its job watches, under its closing time. Run on one that's due, the job's step can't fail or panic, it saves the close or the end, and no rule refuses that. Every member who owes no recall then gets the results, or that final's totals. (src/deadlines.stet)
- **Secrets:** changing a saved name makes no difference to what the contest's query gives a voter who owes their recall. Before the close, changing what someone else ticked or typed makes none to what it gives any member, and nor does changing someone else's pick until that final has ended. A voter who owes their recall gets the same reply whatever the rulings, finals and picks are. If they try to pick, rule out, or open or end a final, they're refused, in a way that depends on no name. That all includes refusals, but not timing. (src/privacy.stet)

The compiler checks that a saved name, vote, reason or pick is read only by way of the contest's query, of the line that says which name won and the count that's kept for it, or of the mutations that read them to check a request: suggesting, ticking, ruling out, opening a final and picking. That line goes only to "Your contests" and the emails. Other people's ballots and picks go only to the functions that add them up. (src/main.stet) A build also refuses a server that never runs the job for one of those indexes.

## What's checked at run time
Only staff can set someone else's display name, and nobody has more than 50 contests that they started in the last day. A change that broke either would be refused.

## What's only tested
- Beyond ASCII, that case is ignored and that different letters don't match. The same goes for which characters Unicode's tables call letters. Every letter, digit, space, punctuation mark and symbol is tried, and accented names in several scripts are compared with a hand-written model.
- That after the close a member learns nothing of another's vote but the totals, and likewise of another's pick after a final, that before the close nobody learns who suggested a name, and that no other route's reply gives away a secret. Scenes are played twice with different secrets, and every route's replies are compared.
- That each job is given the right step, and that Stet runs it on time. Closes and ends are tried with crashes, power failures, a server that was down, and one with no room for new data. A disk that takes no writes holds them up until it works again.
- That a valid ruling, final or pick is accepted, and the checks on a ruling's name and reason. That the lot is fair, and hidden until the end.
- That a running final offers every finalist and marks a member's own, who it lists as having picked, and whose turn "Your contests" says it is.
- The wording of the line that says which name won, and which three of a longer tie it gives. That each email has its own reader's line as of when it's sent, and that a closed contest's count gets kept.
- That a valid set of ticks is accepted, and a bad one refused. The checks on its time and its names are each proved, and putting them together is tested.
- That a shared name is spelled as its first author wrote it, that the shuffle is fair, and the order of names that tie.
- Saving a suggestion, showing a member all of their own, and the limits on them. Accounts, invitations and emails.
- All of the page, including each figure, how it shows the winner and the chart, and what happens with races, lost replies and restarts.

## What it can't prevent
A voter can write the list down, or join again from a second account. Members can see who has joined, but the contest relies on good faith. A member can split a rival's votes with a name that only looks the same, as by using a Cyrillic letter. Someone with many accounts can still fill the server. In a small group the totals can show how someone voted or picked, the counts of ideas can show whose a name is, and whoever runs the server can read everything. An email that has gone can't follow a later ruling, and the mail relay sees the names in it. If the server's clock jumps ahead, it cuts waits short and can close a contest or end a final for good (NOTES.md).

## Reading the code
Start at src/state.stet for the data, src/rules.stet for how it may change, and src/access.stet for who may see it. src/steps.stet picks what a member is shown, and site/src/contest_screen.stet draws that. src/verdicts.stet picks the winner, and src/decisions.stet shows it with the rulings and finals. src/headlines.stet puts it in one line, from the figures that src/counts.stet keeps. src/facts.stet defines the words that the claims use, and src/proofs/ has lemmas. Each .tests file tests the file beside it.

The page uses Stet's look, data table, dialogs, tabs, menus, toasts and tooltips. Recall is typed in a plain text area and not in `MultiSelect`, which ends an entry at each comma, and so would split "Ready, Set, Go" into three. A final's totals are a plain list and not a data table, since their order is the result and mustn't be sorted. The chart is hand-written SVG, since Stet has no part for one.

## Putting it online
Stet's pages are experimental, and `stet doc KNOWN.pages` lists their known bugs.

A contest has no limit on members, and each visible tab has its results added up again every two seconds. With 200 names and 300 voters, that took about 30 ms of one core, or 300 ms when everyone ticked and recalled every name. A request to open a final adds them up once too, and other saves wait for that. A pick or a ruling took under 15 ms at that size.

For "Your contests" and the emails, each closed contest is added up once as it closes, and again after each start. Other saves wait for one contest at a time, which took 20 to 130 ms at that size, or 0.7 s with full ballots of 40-letter Cyrillic names. Until a contest's turn comes, or while the server is full, each card and email adds it up afresh. After that, a list of 71 closed contests took under 10 ms, and ten with a final of 200 names each took under 20 ms.

Data from before there were rulings and finals opens as it is. Once one has been saved, the earlier release won't start on that data unless it's told to drop them.

For a hosting service, run `stet release --verify --target x86_64-linux-gnu` and then `stet deploy docker`, which adds a Dockerfile and out/backup. Ship everything in out/, and give it these settings. `stet doc DEPLOY BACKUPS` has the rest.
- HOST=0.0.0.0 serves other machines, and PORT is 8080 by default. HOSTS lists the names that people call it by, separated by commas, such as notes.example.com or a router's nas.lan or nas.fritz.box. The server refuses any other, apart from an address or a local name such as localhost.
- STET_BEHIND_PROXY=https says that a proxy in front of it handles TLS. With no proxy, as on a local network, set it to `none`. Passwords and cookies then travel unencrypted.
- DATA is the folder that it saves in, which has to be on a disk that lasts. After the first start, set DATA_THERE=1, so that it won't start empty if that disk is missing. Back it up with `out/backup --from FOLDER --to NEW_FOLDER`, and never with cp.
- ADMIN_EMAIL and ADMIN_PASSWORD add an admin. Use an address that's yours, since its mail can reset the password. If no admin can sign in, a new address adds another.
- SMTP is the mail relay's HOST:PORT, and SMTP_LOGIN is user:password@HOST if it needs a login. MAIL_FROM is the sender's address, and SITE_URL is where a mail's links lead. The server starts without these, but nobody can create an account until it can send mail. To try a build on your own machine, set SMTP=log, which prints each mail.
- Anyone can create an account, unless share/joining.stet says otherwise. Staff can invite and disable members. Admins also give roles, and can demote or disable each other.
