# Notes

The spec has no open questions.

## Rules that always hold
1. From when I submit my ticks until my recall is saved, I owe my recall. Meanwhile, however bad my network is:
   - I'm shown no name from that contest, even my own, nor anything that I typed as an idea. The one limit is that a screen that stays in view while I tick elsewhere may keep its names until the server next answers it.
   - I see no finalist, ruling or reason. My card and my emails have no line that says which name won, not even "No winner", which can give away a ruling.
   - I can't pick, rule out, or open or end a final, and no refusal tells me whether a name is on the list.
2. I tick once, and recall once at least 24 hours later. Nobody can do either for me, or change or remove what I saved.
3. A name that I type matches only if its letters agree, ignoring case, spaces and punctuation.
4. My ticks and my recall never count for a name that I suggested.
5. A name's score is the number of people who both ticked it and recalled it, and a higher score always ranks higher. No ruling or final changes any name's Liked, Recalled, Both or rank.
6. Every voter gets the same names: the list can't change once the voting is open.
7. Nobody else is shown my ticks or what I typed. Members only see totals, and nobody sees those, or who else suggested a name, before the close.
8. Only its members can see a contest or take part, and only its organizer can change it.
9. The winner is never a name that's ruled out, and no name still in the running has a higher score.
10. I pick at most once in a final, never my own name, and nobody can see or change my pick. Nobody sees its totals until it has ended. The one limit is that an author with only one finalist to choose from gives their pick away by picking.
11. A ruling is permanent. A final is never extended or canceled, its lot is drawn once, and no name is in two finals.
12. A close or a final's end that's due gets saved without anyone acting, at the next start if the server was down. Once either is saved, it's never reopened and no later vote or pick counts, whatever the clock says, even if the clock was wrongly fast.
13. The line on a contest's card, or in an email, never gives a different winner or tie from the contest's results at that moment, and never has a name that's ruled out. An email's line is as of when its sending begins, however slow the relay is.
14. No name can add a line to an email, or scramble the names beside it.

## Other rules
These are the ones that neither SPEC.md nor README.md gives.

### Joining and suggesting
- A visitor can only sign in or create an account. A contest that has been deleted doesn't count toward the 50 that a person may start in a day.
- The link works in every phase. Someone who was removed can join again unless it's replaced, and someone who joins after ticks are due can't vote.
- Lowering the number of ideas for each member removes none.
- A name has up to 40 characters, with at least one letter or digit, and a contest holds up to 200 suggestions. Once it's trimmed, a name can't have a control character, U+2028 to U+202E, or U+2066 to U+2069.
- A name that several people suggested is listed once, as the first of them wrote it. They're all its authors, and none of them is told.
- What a member typed as an idea, and any refusal that quotes one, is only ever shown at "Your idea". It stays there until the page is reloaded, and goes with no notice when the voting opens.

### Ticking and recalling
- Each voter gets the list in an order of their own, and can reload it until they submit their ticks. They may tick or recall none.
- The list goes as soon as a voter confirms their ticks. It returns, with those ticks, only if the server says that they weren't saved.
- When a member returns to a tab or a page, or presses "Show me the list", the list and their own ideas stay hidden until the server has said afresh that they haven't ticked. The page says that it's waiting for the server. Switching tabs loses no tick and no half-typed idea.
- Closing early doesn't shorten anyone's wait, even the organizer's.
- A recall has up to 200 names of up to 100 characters. Wrong guesses cost nothing, and a repeat counts once.
- The recall's form, and the dialog that confirms it, warn of a comma and of a numbered line, but the voter may still save. A line is numbered if it starts, after any spaces, with digits in any script and then "." or ")", with no digit directly next.

### Matching
- A name's "letters" are letters and digits in any script, with their accents. So "Café" isn't "Cafe", and "Studio 54" isn't "Studio 45".
- Symbols and emoji are ignored, so "C++" and "C#" are one name. The digit in a keycap such as 5️⃣ counts, and so does an accent that's on a symbol.
- The alphabet is Unicode's, for no one language. So the Turkish "İpek" doesn't match "ipek", nor "Işık" "ışık". Greek capitals that drop their accents are a miss too, and so is a plain ' for the Hawaiian and Uzbek letter ʻ (U+02BB). The Ukrainian apostrophe (U+02BC) and the strokes that stretch Arabic and N'Ko words are taken as punctuation.

### The results page
- "2 of 3 voters" leaves out the name's authors.
- Each of the chart's axes has its own scale. The winner, or else the leaders, are highlighted and labeled first, with a line to their dot. Names with the same figures share a dot, whose label has up to eight leaders and counts the rest.
- No label covers a dot or another label. Any other name goes unlabeled if there's no room beside its dot.

### Rulings and finals
- Any listed name can be ruled out, once, with a reason of up to 200 characters that isn't blank. The organizer confirms first, and the name is then marked with the reason.
- Someone who joins after a final has opened only watches. Someone who suggested every finalist has nothing to pick, so they aren't told that it's their turn, or listed as yet to pick.
- Once a finalist is ruled out, the page says what put the winner ahead of the next one that's still in the running, or that it's the only one left. The final's own card keeps what decided it at the time. If they're all ruled out, the next leaders may have their own final.

### Cards and emails
- A closed contest's card has one of these lines under its title: "The name that stuck: Puffin", "Tied: Ember, Lark" or "No winner". Tied names are spelled and ordered as in the ranking. With more than three, the rest are counted, as in "Tied: Auk, Ember, Lark and 2 more".
- In an email, that line is above the link, and a winner's is followed by "This can change if the name is ruled out." "The results are in" isn't sent until the close is saved, and isn't sent again for a voter who got it while they owed their recall.
- In a name that was saved before control characters were refused, each run of them is shown in that line as one space, or as nothing at either end. The same goes for a contest's title in an email, and for the names at a dot in the chart.
- In the line and at a dot, a name that has right-to-left text is parted from the next by an invisible left-to-right mark (U+200E), so the list always reads from the left.
- If the close is put off, those who still have a turn to take may be reminded at the old time, but nobody is emailed about the new deadline.
- A final's emails go to everyone who was a member when it opened, so even a voter who owes their recall learns that there was a tie. If the first can't be sent before the end, it's dropped.

### Old data
A contest that was saved while ℹ️ counted as a letter is scored afresh without it, and its rulings and finals stand. That can change its winner, and no email says so.
- Two names that now match, such as "Info Desk" and "ℹ️ Info Desk", become one, even after the voting has opened, since rule 6 means the same names and not the same spellings. That name has the votes and picks of both, is a finalist if either was, and is ruled out if either was. A member's own pick keeps its spelling.
- A name that now outscores a final's winner wins, and one that only draws level doesn't.
- If a final's other finalists have merged with its winner or now score less, the page may call the winner "the only finalist that hasn't been ruled out". The winner is right, but that's the wrong reason.
- A name that's only ℹ️ stays on the list, and any guess with no letter or digit matches it.
