# Notes

## Who may do what
- **A visitor** can only sign in or create an account.
- **Anyone who is signed in** can start a contest, and is then its organizer. They can join someone else's only by its invitation link.
- **A member** sees the brief, who has joined and how far each has got. They suggest names, tick once, recall once, and see the results. They pick once in each final that opens after they've joined.
- **The organizer** is a member who also edits the brief, hands out the link, removes members, opens the voting and closes it. After the close, they rule names out, and open and end finals. They see no more of the names, the votes or the picks than any other member.
- **Staff and admins** look after accounts. They have no special access to any contest.

## Rules that always hold
1. From when I submit my ticks until my recall is saved, I owe my recall. Meanwhile, however bad my network is:
   - I'm shown no name from that contest, even my own, nor anything that I typed as an idea. The one limit is that a screen that stays in view while I tick elsewhere may keep its names until the server next answers it.
   - I see no finalist, ruling or reason. My card and my emails have no line that says which name won, not even "No winner", which can give away a ruling.
   - I can't pick, rule out, or open or end a final, and no refusal tells me whether a name is on the list.
2. I tick once, and recall once at least 24 hours later. Nobody can do either for me, or change or remove what I saved.
3. A name that I type matches only if its letters agree, ignoring case, spaces and punctuation.
4. My ticks and my recall never count for a name that I suggested.
5. A name's score is the number of people who both ticked it and recalled it, and a higher score always ranks higher. No ruling or final changes any name's Liked, Recalled, Both or rank.
6. Every voter gets the same names: the list can't change once the voting is open.
7. Nobody else is shown my ticks or what I typed. Members only see totals, and nobody sees those, or who else suggested a name, before the close.
8. Only its members can see a contest or take part, and only its organizer can change it.
9. The winner is never a name that's ruled out, and no name still in the running has a higher score.
10. I pick at most once in a final, never my own name, and nobody can see or change my pick. Nobody sees its totals until it has ended. The one limit is that an author with only one finalist to choose from gives their pick away by picking.
11. A ruling is permanent. A final is never extended or canceled, its lot is drawn once, and no name is in two finals.
12. A close or a final's end that's due gets saved without anyone acting, at the next start if the server was down. Once either is saved, it's never reopened and no later vote or pick counts, whatever the clock says, even if the clock was wrongly fast.
13. The line on a contest's card, or in an email, never gives a different winner or tie from the contest's results at that moment, and never has a name that's ruled out. An email's line is as of when its sending begins, however slow the relay is.
14. No name can add a line to an email, or scramble the names beside it.

## Other rules
- A person may start 50 contests in any 24 hours, not counting those that they've deleted.
- The organizer chooses how many names each member may suggest, from 1 to 10. Lowering that removes none. A name has up to 40 characters, with at least one letter or digit, and a contest holds up to 200 suggestions.
- Once it's trimmed, a name can't have a control character, U+2028 to U+202E, or U+2066 to U+2069.
- Until the voting opens, members see only their own ideas, and how many each of the others has.
- Only before the voting opens can the organizer edit the brief, delete the contest, or remove a member, whose ideas go too. Someone who was removed can join again unless the link is replaced.
- The link works in every phase. Someone who joins after ticks are due can only see the results.
- Opening the voting takes two suggestions, and a deadline for ticks that's within a year. The contest closes 48 hours after that deadline.
- Until the close, the organizer can move the deadline later, or close at once. Closing early doesn't shorten anyone's wait, even the organizer's.
- Each voter gets the list in an order of their own. They can reload it until they submit their ticks, and their day starts then. They can't tick their own names, and may tick or recall none.
- The list goes as soon as a voter confirms their ticks. It returns, with those ticks, only if the server says that they weren't saved.
- When a member returns to a tab or a page, or presses "Show me the list", the list and their own ideas stay hidden until the server has said afresh that they haven't ticked. The page says that it's waiting for the server. Switching tabs loses no tick and no half-typed idea.
- What a member typed as an idea, and any refusal that quotes one, is only ever shown at "Your idea". It stays there until the page is reloaded, and goes with no notice when the voting opens.
- Only voters who both ticked and recalled before the close are counted, even for "Liked". One who comes back later still has to recall before they see the results.
- A recall has up to 200 names of up to 100 characters. Wrong guesses cost nothing, and a repeat counts once.
- The recall's form, and the dialog that confirms it, warn of a comma and of a numbered line, but the voter may still save. A line is numbered if it starts, after any spaces, with digits in any script and then "." or ")", with no digit directly next.
- A name's "letters" are letters and digits in any script, with their accents. So "Café" isn't "Cafe", and "Studio 54" isn't "Studio 45". Symbols and emoji are ignored, as punctuation is, so "C++" and "C#" are one name. That includes ℹ️, but the digit in a keycap such as 5️⃣ counts. An accent that's on a symbol still counts.
- The alphabet is Unicode's, for no one language. So the Turkish "İpek" doesn't match "ipek", nor "Işık" "ışık". Greek capitals that drop their accents are a miss too, and so is a plain ' for the Hawaiian and Uzbek letter ʻ (U+02BB). The Ukrainian apostrophe (U+02BC) and the strokes that stretch Arabic and N'Ko words are taken as punctuation.
- A name that several people suggested is listed once, as the first of them wrote it. They're all its authors, and none of them is told.
- Members are emailed when the voting opens, when their day is up, and when the results are in. If the close is put off, those who still have a turn to take may be reminded at the old time, but nobody is emailed about the new deadline.

### Settling on a name
- After the close, the organizer can rule out any name, once, with a reason of up to 200 characters that isn't blank. They confirm first. The name keeps its figures and rank, and is marked with the reason.
- The leaders are the highest-scoring names that aren't ruled out, if they score at least 1. A sole leader wins, and with none there's no winner. Several share a rank, and are shown as tied until a final settles it.
- The organizer may open a final among all the tied leaders, with a future deadline within a year, and can end it early. No name can be ruled out while it runs.
- Everyone who was a member when it opened may pick one finalist, whether or not they voted. Later joiners only watch.
- Someone who suggested every finalist has nothing to pick, so they aren't told that it's their turn, or listed as yet to pick.
- Until it ends, members see who has picked and their own pick. Afterwards they see each finalist's total, and earlier finals stay on show.
- A final orders its finalists by most picks, then by "Recalled", then by lot. The first that isn't ruled out wins, and the page says what decided. If they're all ruled out, the next leaders may have their own final.
- Once a finalist is ruled out, "what decided" compares the winner with the next finalist that's still in the running. If there's none, the page says that it's the only one left. The final's own card keeps what decided it at the time.
- Everyone who was a member when it opened is emailed then, and when it ends, so even a voter who owes their recall learns that there was a tie. If the first email can't be sent before the end, it's dropped. "Your contests" tells them when it's their turn.

### The line that says which name won
- In "Your contests", a closed contest's card has a line under its title: "The name that stuck: Puffin", "Tied: Ember, Lark" or "No winner". It follows rulings and finals, and a tie is shown until its final has ended.
- Tied names are spelled and ordered as in the ranking. With more than three, the rest are counted, as in "Tied: Auk, Ember, Lark and 2 more".
- In a name that was saved before those were refused, each run of control characters is shown as one space, or as nothing at either end. The same goes for a contest's title in an email, and for the names at a dot in the chart.
- In the line and at a dot, a name that has right-to-left text is parted from the next by an invisible left-to-right mark (U+200E), so the list always reads from the left.
- The emails "The results are in" and "The final has ended" have the same line above the link, as things stand when the sending of each begins. A winner's line is followed by "This can change if the name is ruled out."
- There's no line until the close is saved, so "The results are in" isn't sent before that. A voter who owes their recall gets the line on their card once it's saved, but not by email.

### The results page
- "2 of 3 voters" leaves out the name's authors.
- Each of the chart's axes has its own scale. The winner, or else the leaders, are highlighted and labeled first, with a line to their dot. Names with the same figures share a dot, whose label has up to eight leaders and counts the rest.
- No label covers a dot or another label. Any other name goes unlabeled if there's no room beside its dot.

### Old data
A contest that was saved while ℹ️ counted as a letter is scored afresh without it, and its rulings and finals stand. That can change its winner, and no email says so.
- Two names that now match, such as "Info Desk" and "ℹ️ Info Desk", become one, even after the voting has opened, since rule 6 means the same names and not the same spellings. That name has the votes and picks of both, is a finalist if either was, and is ruled out if either was. A member's own pick keeps its spelling.
- A name that now outscores a final's winner wins, and one that only draws level doesn't.
- If a final's other finalists have merged with its winner or now score less, the page may call the winner "the only finalist that hasn't been ruled out". The winner is right, but that's the wrong reason.
- A name that's only ℹ️ stays on the list, and any guess with no letter or digit matches it.
