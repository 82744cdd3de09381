# The Name That Sticks

A naming contest with a memory test. An organizer asks for names and sends round a link. Members suggest names in secret, read the list once and tick what they like. A day later, with the list hidden, they type what they remember. At the close, the app charts liking against recall, and ranks the names by how many people did both.

    stet run --watch    # serves it at http://127.0.0.1:8081, and prints its mail (needs Node 22.15)
    stet test           # checks the code and runs the tests
    stet prove          # proves the claims
    stet accept         # records the saved types, after they change

Create an account with the code that's printed, and start a contest. [NOTES.md](NOTES.md) has the rules, and what was decided where [the brief](SPEC.md) is silent.

## What's proved
These rest on Stet's store working as it says, and cover calls that don't panic or run out of memory. They start once the server knows who is calling, and stop at the reply, so they don't cover signing in or the page. Times are by the server's clock.

- **For every mutation and job:** a member ticks once, while ticking is open, and recalls once, at least 24 hours later. Nobody can do either for them, or change or remove it. A recall is marked late just if it comes after the close. Once the voting opens, the ideas and the brief are fixed, and the deadline only moves later. Only its organizer changes a contest, but for its closing at the deadline, and once a close is saved it holds whatever the clock says. That's about this build's changes, and not rows that another saved. (`State.rules`)
- **Matching:** two ASCII names match just if they have the same letters and digits in the same order, ignoring case. In any script, two names match if they differ only in spaces, punctuation and symbols, once each accent is joined to its letter. The rest of matching beyond ASCII is only tested, and the claims below take it as given. (src/matching.stet)
- **Voting:** what's saved is just the names that the voter ticked, and just what they typed. A recall is accepted just if it's their first, a day has passed, and it's within the limits on size. (src/voting.stet)
- **The list:** while ticking is open, a member who hasn't voted gets it. However it's shuffled, it has each name that was suggested in that contest, once, and no others. A name is marked as theirs just if they suggested one that matches it. (`overview.show`, as are the next three)
- **The results:** once the close is saved, every member who owes no recall gets them, and nobody does before. They have the same names as the list, each with just its authors. A name's three figures count the contest's voters who ticked it, who typed a match for it, and who did both, leaving out its authors and anyone who didn't recall in time. Its rank is one more than the number of names that scored higher, and the best comes first. The numbers of counted and uncounted voters are right too. (`results.are_right`)
- **A voter's recap** comes as soon as their recall is saved. It says just which names they ticked, recalled and suggested, and which of their guesses matched nothing.
- **Hiding the list:** a voter who has ticked and not recalled gets only the step that says to wait, and after 24 hours, the one that asks for their recall. Someone who isn't a member gets nothing, and only the organizer gets the invitation's code.
- **Secrets:** changing a saved name makes no difference to what the contest's query gives a voter who owes their recall. Before the close, changing what someone else ticked or typed makes none to what it gives any member. That includes refusals, but not timing. (src/privacy.stet)

The compiler checks that a saved name or vote is read only by way of the contest's query, or of suggesting and ticking, which read names to check a request, and that other people's ballots go only to the function that adds them up. (src/main.stet)

## What's checked at run time
Only staff can set someone else's display name, and nobody has more than 50 contests that they started in the last day. A change that broke either would be refused.

## What's only tested
- Beyond ASCII, that case is ignored and that different letters don't match. The same goes for which characters Unicode's tables call letters. Every letter, digit, space, punctuation mark and symbol is tried, and accented names in several scripts are compared with a hand-written model.
- That after the close a member learns nothing of another's vote but the totals, that before it nobody learns who suggested a name, and that no mutation's reply gives away a secret. Scenes are played twice with different secrets, and every route's replies are compared.
- That the close is saved when its deadline comes, or at the next start if the server was down.
- That a valid set of ticks is accepted, and a bad one refused. The checks on its time and its names are each proved, and putting them together is tested.
- That a shared name is spelled as its first author wrote it, that the shuffle is fair, and the order of names that tie.
- Saving a suggestion, showing a member all of their own, and the limits on them. Accounts, invitations and emails.
- All of the page, including each figure, the choice of winners and the chart, and what happens with races, lost replies and restarts.

## What it can't prevent
A voter can write the list down, or join again from a second account. Members can see who has joined, but the contest relies on good faith. A member can split a rival's votes with a name that only looks the same, as by using a Cyrillic letter. Someone with many accounts can still fill the server. In a small group the totals can show how someone voted, the counts of ideas can show whose a name is, and whoever runs the server can read everything. If the server's clock jumps ahead, it cuts waits short and can close a contest for good (NOTES.md).

## Reading the code
Start at src/state.stet for the data, src/rules.stet for how it may change, and src/access.stet for who may see it. src/steps.stet picks what a member is shown, and site/src/contest_screen.stet draws that. src/facts.stet defines the words that the claims use, and src/proofs/ has lemmas. Each .tests file tests the file beside it.

The page uses Stet's look, data table, dialogs, tabs, menus, toasts and tooltips. Recall is typed in a plain text area and not in `MultiSelect`, which ends an entry at each comma, and so would split "Ready, Set, Go" into three. The chart is hand-written SVG, since Stet has no part for one.

## Putting it online
Stet's pages are experimental, and `stet doc KNOWN.pages` lists their known bugs.

A contest has no limit on members, and each visible tab has its results added up again every two seconds. With 200 names and 300 voters, that took about 30 ms of one core, or 300 ms when everyone ticked and recalled every name.

For a hosting service, run `stet release --verify --target x86_64-linux-gnu` and then `stet deploy docker`, which adds a Dockerfile and out/backup. Ship everything in out/, and give it these settings. `stet doc DEPLOY BACKUPS` has the rest.
- HOST=0.0.0.0 serves other machines, and PORT is 8080 by default. HOSTS lists the names that people call it by, separated by commas, such as notes.example.com or a router's nas.lan or nas.fritz.box. The server refuses any other, apart from an address or a local name such as localhost.
- STET_BEHIND_PROXY=https says that a proxy in front of it handles TLS. With no proxy, as on a local network, set it to `none`. Passwords and cookies then travel unencrypted.
- DATA is the folder that it saves in, which has to be on a disk that lasts. After the first start, set DATA_THERE=1, so that it won't start empty if that disk is missing. Back it up with `out/backup --from FOLDER --to NEW_FOLDER`, and never with cp.
- ADMIN_EMAIL and ADMIN_PASSWORD add an admin. Use an address that's yours, since its mail can reset the password. If no admin can sign in, a new address adds another.
- SMTP is the mail relay's HOST:PORT, and SMTP_LOGIN is user:password@HOST if it needs a login. MAIL_FROM is the sender's address, and SITE_URL is where a mail's links lead. The server starts without these, but nobody can create an account until it can send mail. To try a build on your own machine, set SMTP=log, which prints each mail.
- Anyone can create an account, unless share/joining.stet says otherwise. Staff can invite and disable members. Admins also give roles, and can demote or disable each other.
