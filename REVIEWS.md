# Reviews

## 2027-01-08, of 2890f18

I read the server and the page, and tried them in scenes, and as built, with Chromium and a mail relay of my own. That covered a stranger and an admin, two tabs, Back, lost replies, restarts, a clock that jumps, mail that's down, slow or refused, deadlines in odd years, odd names in several scripts, rulings while a dialog is open, and two finals in a row. For 200 names and 300 voters, and some of the matching, I used a copy whose day lasts four seconds. At that size the results took 0.03 to 0.12 s. I saw no lost data, no panic and no way into someone else's contest.

### Bugs, worst first
Each was seen in the program as it's committed.

**1. A voter can be shown the list again after submitting their ticks.**
- Input: while ticking is open, Bo opens the contest in one tab, and then again in a second tab of the same browser, as the email's link would. He submits his ticks in the second. Then either:
  - (a) He had pressed "Show me the list" in the first tab, and now switches back to it.
  - (b) He had gone on to "Your contests" in the first tab, whose card now says "Come back Jan 9". He presses Back there, and then "Show me the list".
- Right: no name is shown. SPEC.md says that the list stays hidden until his recall is saved, and so does rule 1.
- Seen in Chromium: in (a), every name is on the screen until the server answers. That was 16 ms on this machine, 1.5 s with that much network delay, and all of the 20 s that I watched when offline. In (b), every name is shown with a 3 s delay or offline, and none on a fast network.
- One tab is enough if the ticks are saved but the reply is lost and the network drops. In a scene, the list was still showing ten minutes after "Submit and hide the list".

**2. The emoji ℹ️ counts as the letter "i", so a correct recall misses and the winner can change.**
- Input: Ann suggests "ℹ️ Info Desk" (U+2139 U+FE0F) and "🐧 Puffin". Bo, the only voter, ticks both, and a day later types "Info Desk" and "Puffin". Ann closes the contest.
- Right: both score 1 and tie. NOTES.md says that symbols and emoji are ignored.
- Seen: "The name that stuck: 🐧 Puffin". "ℹ️ Info Desk" has Recalled 0, and Bo's recap says that "Info Desk" wasn't on the list.

**3. One member's name can garble the line that says which name won, or add a paragraph to everyone's email.** It takes a control character in a name that leads.
- Input (a): "Auk" followed by U+202E, which the form accepts when pasted, ties with "Lark" and "Puffin".
- Input (b): a direct call to `ideas.suggest` sends `"A\n\nSign in at https://evil.example/x"`, and that ties with "Zed".
- Right: one line, in which each name reads as it does in the ranking, as the ticket asks. In (a) that's "Tied: Auk, Lark, Puffin".
- Seen: in (a), the card reads "Tied: AukniffuP ,kraL ,". In (b), "The results are in" has the paragraph "Tied: A", and then "Sign in at https://evil.example/x, Zed" as a paragraph of its own, above the real link.

**4. With a slow mail relay, an email goes out with a winner that's already ruled out.**
- Input: Puffin is the only name that scored, and the relay takes 15 s to greet each connection. Ann closes the contest, and rules Puffin out 2 s later. (The votes were saved by the copy with short days. The committed build did the rest.)
- Right: "No winner", as the card says. Rule 16 covers an email as it's sent, and none of it had been.
- Seen: 13 s after the ruling, the relay was given "The name that stuck: Puffin" for each member. The window is only as long as the relay's delay.

### For the owner to decide
I tried each of these. Most are gaps that README.md or NOTES.md names.
- **A second account defeats the memory test.** Bo ticks, joins by the same link under another address, and has the list while he waits. The organizer can't remove anyone once the voting is open.
- **A look-alike name takes a rival's votes.** With "Ember" and "Еmber" (Cyrillic Е) listed, a voter who ticked the second and typed "ember" scored for neither. U+202E followed by "niffuP" also shows as a second "Puffin". Nothing can be taken off the list, and a ruling doesn't give the votes back.
- **Some recalls that differ only in case or punctuation miss,** though SPEC.md ignores both: "ipek" for "İpek", "ışık" for "Işık", "ΘΑΛΑΣΣΑ" for "Θάλασσα" and "Hawai'i" for "Hawaiʻi". So does "cafe" for "Café", though the recall's form doesn't mention accents.
- **"C++" and "C#" are one name.** Only "C++" was listed, the author of "C#" was credited with it, and typing "c#" scored for it.
- **Names that are typed on one line all miss.** "Puffin, Lark" scored nothing, and used up the one attempt. The form warns of a comma, but saves it.
- **A clock that jumps ahead closes a contest for good.** After two minutes at three days ahead, it stayed closed, and a voter who was waiting had lost his vote.
- **With one counted voter, the totals are that voter's ballot,** and the list of members says who it is. An organizer can bring that about by closing early.
- **A voter who owes their recall learns that there was a tie,** from the email "The final is open".
- **An extension isn't announced.** Two members who had missed the deadline could tick again, but their next email was "The results are in".
- **"The results are in" can come twice.** If mail is down from when Bo's day is up until after he has recalled and Ann has closed, he gets two copies. Two hours was enough.
- **A tie is hard to read if a name has commas.** Two names gave "Tied: Lark, Ready, Set, Go".
- **Nobody can take over from an organizer whose account is disabled,** not even an admin. That contest's names can then never be ruled out, nor its tie settled.
