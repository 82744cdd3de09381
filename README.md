# The Name That Sticks

A naming contest with a memory test. An organizer asks for names and sends round a link. Members suggest names in secret, read the list once and tick what they like. A day later, with the list hidden, they type what they remember. At the close, the app charts liking against recall, and ranks the names by how many people did both.

    stet run --watch    # serves it at http://127.0.0.1:8081, and prints its mail (needs Node 22.15)
    stet test           # checks the code and runs the tests
    stet prove          # proves the claims
    stet accept         # records the saved types, after they change

Create an account with the code that's printed, and start a contest. [NOTES.md](NOTES.md) has the rules, and what was decided where [the brief](SPEC.md) is silent.

## What's proved
These rest on Stet's store working as it says.

- **For every mutation and job:** a member ticks once, while ticking is open, and recalls once, at least 24 hours later. Nobody can do either for them, or change or remove it. A recall is marked late just if it comes after the close. The ideas are fixed once the voting opens, only its organizer changes a contest, and a closed one can't be rescheduled. (`State.rules`)
- **Hiding the list:** for a voter who has ticked and not recalled, the contest's query gives only the step that says to wait or to recall, and neither holds a name. It gives results only after the close, and nothing to someone who isn't a member. (`overview.show`) The compiler checks that only four functions, all in src/access.stet, can read a saved name or vote.
- **Scoring:** given a list and its ballots, a name's score is the number of ballots that both liked and recalled it, leaving out its authors'. Its rank is one more than the number of names that scored higher. (src/scoring.stet) Everyone whose suggestion matches a name is one of its authors. (`entries.merge`)

## What's only tested
- Which spellings match.
- Fetching the right ideas and ballots to be scored, leaving out late ones, and copying the figures into the results.
- That no other reply or refusal gives away the list, an author or a vote. Scenes are played twice with different secrets, and the replies are compared.
- The limits on suggestions, the invitations and the emails.
- All of the page, including each figure and the chart, and what happens with races, lost replies and restarts.

## What it can't prevent
A voter can write the list down, or join again from a second account. Members can see who has joined, but the contest relies on good faith. In a small group the totals can show how someone voted, and whoever runs the server can read everything.

## Reading the code
Start at src/state.stet for the data, src/rules.stet for how it may change, and src/access.stet for who may see it. src/steps.stet picks what a member is shown, and site/src/contest_screen.stet draws that. Each .tests file tests the file beside it.

The page uses Stet's look, data table, dialogs, tabs, menus, toasts and tooltips. Recall is typed in a plain text area and not in `MultiSelect`, which ends an entry at each comma, and so would split "Ready, Set, Go" into three. The chart is hand-written SVG, since Stet has no part for one.

## Putting it online
Stet's pages are experimental, and `stet doc KNOWN.pages` lists their known bugs.

For a hosting service, run `stet release --verify --target x86_64-linux-gnu` and then `stet deploy docker`, which adds a Dockerfile and out/backup. Ship everything in out/, and give it these settings. `stet doc DEPLOY BACKUPS` has the rest.
- HOST=0.0.0.0 serves other machines, and PORT is 8080 by default. HOSTS lists the names that people call it by, separated by commas, such as notes.example.com or a router's nas.lan or nas.fritz.box. The server refuses any other, apart from an address or a local name such as localhost.
- STET_BEHIND_PROXY=https says that a proxy in front of it handles TLS. With no proxy, as on a local network, set it to `none`. Passwords and cookies then travel unencrypted.
- DATA is the folder that it saves in, which has to be on a disk that lasts. After the first start, set DATA_THERE=1, so that it won't start empty if that disk is missing. Back it up with `out/backup --from FOLDER --to NEW_FOLDER`, and never with cp.
- ADMIN_EMAIL and ADMIN_PASSWORD add an admin. Use an address that's yours, since its mail can reset the password. If no admin can sign in, a new address adds another.
- SMTP is the mail relay's HOST:PORT, and SMTP_LOGIN is user:password@HOST if it needs a login. MAIL_FROM is the sender's address, and SITE_URL is where a mail's links lead. The server starts without these, but nobody can create an account until it can send mail. To try a build on your own machine, set SMTP=log, which prints each mail.
- Anyone can create an account, unless share/joining.stet says otherwise. Staff can invite and disable members. Admins also give roles, and can demote or disable each other.
