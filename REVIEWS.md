# Reviews

Each review is of the commit that it names. The bugs below have since been fixed, except for the slow mail relay, which the owner has accepted as a limit. A numbered recall now gets a warning.

## 2027-01-08, of 2890f18

I read the server and the page, and tried them in scenes, and as built, with Chromium and a mail relay of my own. That covered a stranger and an admin, two tabs, Back, lost replies, restarts, a clock that jumps, mail that's down, slow or refused, deadlines in odd years, odd names in several scripts, rulings while a dialog is open, and two finals in a row. For 200 names and 300 voters, and some of the matching, I used a copy whose day lasts four seconds. At that size the results took 0.03 to 0.12 s. I saw no lost data, no panic and no way into someone else's contest.

### Bugs, worst first
Each was seen in the program as it's committed.

**1. A voter can be shown the list again after submitting their ticks.**
- Input: while ticking is open, Bo opens the contest in one tab, and then again in a second tab of the same browser, as the email's link would. He submits his ticks in the second. Then either:
  - (a) He had pressed "Show me the list" in the first tab, and now switches back to it.
  - (b) He had gone on to "Your contests" in the first tab, whose card now says "Come back Jan 9". He presses Back there, and then "Show me the list".
- Right: no name is shown. SPEC.md says that the list stays hidden until his recall is saved, and so does rule 1.
- Seen in Chromium: in (a), every name is on the screen until the server answers. That was 16 ms on this machine, 1.5 s with that much network delay, and all of the 20 s that I watched when offline. In (b), every name is shown with a 3 s delay or offline, and none on a fast network.
- One tab is enough if the ticks are saved but the reply is lost and the network drops. In a scene, the list was still showing ten minutes after "Submit and hide the list".

**2. The emoji ℹ️ counts as the letter "i", so a correct recall misses and the winner can change.**
- Input: Ann suggests "ℹ️ Info Desk" (U+2139 U+FE0F) and "🐧 Puffin". Bo, the only voter, ticks both, and a day later types "Info Desk" and "Puffin". Ann closes the contest.
- Right: both score 1 and tie. NOTES.md says that symbols and emoji are ignored.
- Seen: "The name that stuck: 🐧 Puffin". "ℹ️ Info Desk" has Recalled 0, and Bo's recap says that "Info Desk" wasn't on the list.

**3. One member's name can garble the line that says which name won, or add a paragraph to everyone's email.** It takes a control character in a name that leads.
- Input (a): "Auk" followed by U+202E, which the form accepts when pasted, ties with "Lark" and "Puffin".
- Input (b): a direct call to `ideas.suggest` sends `"A\n\nSign in at https://evil.example/x"`, and that ties with "Zed".
- Right: one line, in which each name reads as it does in the ranking, as the ticket asks. In (a) that's "Tied: Auk, Lark, Puffin".
- Seen: in (a), the card reads "Tied: AukniffuP ,kraL ,". In (b), "The results are in" has the paragraph "Tied: A", and then "Sign in at https://evil.example/x, Zed" as a paragraph of its own, above the real link.

**4. With a slow mail relay, an email goes out with a winner that's already ruled out.**
- Input: Puffin is the only name that scored, and the relay takes 15 s to greet each connection. Ann closes the contest, and rules Puffin out 2 s later. (The votes were saved by the copy with short days. The committed build did the rest.)
- Right: "No winner", as the card says. Rule 16 covers an email as it's sent, and none of it had been.
- Seen: 13 s after the ruling, the relay was given "The name that stuck: Puffin" for each member. The window is only as long as the relay's delay.

### For the owner to decide
I tried each of these. Most are gaps that README.md or NOTES.md names.
- **A second account defeats the memory test.** Bo ticks, joins by the same link under another address, and has the list while he waits. The organizer can't remove anyone once the voting is open.
- **A look-alike name takes a rival's votes.** With "Ember" and "Еmber" (Cyrillic Е) listed, a voter who ticked the second and typed "ember" scored for neither. U+202E followed by "niffuP" also shows as a second "Puffin". Nothing can be taken off the list, and a ruling doesn't give the votes back.
- **Some recalls that differ only in case or punctuation miss,** though SPEC.md ignores both: "ipek" for "İpek", "ışık" for "Işık", "ΘΑΛΑΣΣΑ" for "Θάλασσα" and "Hawai'i" for "Hawaiʻi". So does "cafe" for "Café", though the recall's form doesn't mention accents.
- **"C++" and "C#" are one name.** Only "C++" was listed, the author of "C#" was credited with it, and typing "c#" scored for it.
- **Names that are typed on one line all miss.** "Puffin, Lark" scored nothing, and used up the one attempt. The form warns of a comma, but saves it.
- **A clock that jumps ahead closes a contest for good.** After two minutes at three days ahead, it stayed closed, and a voter who was waiting had lost his vote.
- **With one counted voter, the totals are that voter's ballot,** and the list of members says who it is. An organizer can bring that about by closing early.
- **A voter who owes their recall learns that there was a tie,** from the email "The final is open".
- **An extension isn't announced.** Two members who had missed the deadline could tick again, but their next email was "The results are in".
- **"The results are in" can come twice.** If mail is down from when Bo's day is up until after he has recalled and Ann has closed, he gets two copies. Two hours was enough.
- **A tie is hard to read if a name has commas.** Two names gave "Tied: Lark, Ready, Set, Go".
- **Nobody can take over from an organizer whose account is disabled,** not even an admin. That contest's names can then never be ruled out, nor its tie settled.

## 2027-01-08, second review, of 06db0a7

I looked where the first review didn't, and haven't repeated its findings. The code is the same.
- **In scenes, some in Chromium:** typing that's left unsent, a shared device, a session that ends mid-vote, an outage while ticking, double clicks and a held Enter, editing the brief, joining with an address that's taken or invited, a deadline in the hour that the clocks skip, a ranking of 120 names, and names such as `__proto__`.
- **As built:** HTML and control characters in titles and people's names, a second server on the same data, and a contest of 1,201 members whose relay deferred or refused a fifth of them. Everyone else had their email within 12 s, and once the relay took every address, each member got the results once.
- **In copies whose day lasts four seconds:** upgrades from the last two releases, with a close overdue and with a final running, and a data file that's cut short or missing, on which the server refuses to start.

I saw no lost vote, no panic, no wrong figure and no way into someone else's contest.

### Bug
It was seen in the program as it's committed.

**1. A name that a voter typed and didn't suggest is shown to them while they owe their recall, even beside the recall's form.** Unlike the first review's bug 1, it happens on a good network, and stays after the server has answered.
- Input: Ann has suggested "Puffin". While ideas are open, Bo types in "Your idea". Then either:
  - (a) He types "Puffin", doesn't send it, and goes to "Your contests". Ann opens the voting, and he ticks Puffin from another device. A day later he opens the contest from that first tab.
  - (b) He types "Puffin", and it's still in the field when Ann opens the voting. He ticks in that tab, doesn't press "Dismiss", and comes back to it a day later.
  - (c) As (b), but he sends "Red Herring", which he has already suggested, and is refused.
- Right: no name is shown. Rule 1 says "no name from that contest, even my own, until my recall is saved".
- Seen: under "Which names do you remember?", a notice says "This page has changed, and your text may not have been saved. You had typed: “Puffin”". In (a) it first appears then, so he had no chance to dismiss it. He copied it into his recall, it scored, and Puffin won. In (b) it's there through the whole wait, and in "Your contests" too, until a reload. In (c) a second notice says "You've already suggested “Red Herring”."
- It's only ever what he typed himself, so it changes a score only if someone else suggested the same name.

### For the owner to decide
I tried each of these.
- **In a final of two names, an author's pick isn't secret.** The page says "Nimbus, Suggested by bo" and "Picked: bo", and he can't pick his own. So everyone knows that he picked Puffin while the final still runs, however large the group is, though he was told "Nobody else is shown your pick" (rule 13). It also means that an author can only help their rival.
- **A numbered recall scores nothing.** "1. Puffin" and "2. Tide & Seek", each on its own line, both missed and used up the one attempt, since digits count. The form gave no warning, as it does for a comma.
- **People who join after the close can decide a final.** The card "Share the results" hands out the invitation. Four people who joined by it before the final opened outvoted three voters, and nobody can be removed by then.
- **The organizer can settle a tie alone.** Ann opened a final, picked, and ended it at once. Her pick won, against the name that recall would have put first.
- **Ticks that aren't submitted are dropped with no notice** by a reload, or by a link and Back. With up to 200 names, the voter has to read the list again, which helps their recall.
- **An outage can cost a voter their vote.** The server was down from just before Bo's day was up until after the close. It closed the contest as it started, so his recall was late, the result was "No winner", and the organizer had no chance to allow more time.
- **One author's long name pushes the score off a phone's screen.** With a display name of 32 characters and no spaces, as an email address would be, the ranking's "Both" column is out of sight at 390 pixels until the table is scrolled sideways.
