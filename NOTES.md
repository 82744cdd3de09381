# Notes

## Open questions
The brief doesn't settle these. Each says what the app does until the owner decides otherwise.

- **Does the close reveal the list to a voter who never came back?** No. The brief says that it stays hidden until their recall is saved, so they make that attempt first, though it's too late to count.
- **Do that voter's ticks count?** No. Liking and recall are compared over the same people, so only voters who did both before the close are counted. Counting their ticks would raise "Liked", and change no score.
- **Does "reads the list once" mean a time limit?** No. A voter can reload the list until they submit their ticks, and their day starts then. So they can study it for days. The alternative is to send it only once, which would cost a vote whenever a tab is closed.
- **What are a name's "letters"?** Letters and digits in any script, with their accents. So "Café" isn't "Cafe", and "Studio 54" isn't "Studio 45". Symbols and emoji are ignored, as punctuation is, so "C++" and "C#" are one name. An accent that's on a symbol still counts.
- **Whose alphabet decides?** Unicode's, for no one language. So "I" is the capital of "i", and the Turkish "İpek" doesn't match "ipek", nor "Işık" "ışık". Greek capitals that drop their accents are a miss too, and so is a plain ' for the Hawaiian and Uzbek letter ʻ (U+02BB). Matching these would let some names match whose letters differ. The Ukrainian apostrophe (U+02BC) and the strokes that stretch Arabic and N'Ko words are taken as punctuation, though Unicode calls them letters.
- **What if two people suggest the same name?** It's listed once, both are its authors, and neither is told, since a refusal would give away part of the list.
- **How are ties broken?** They aren't. Names with the same score share a rank, and may win together.
- **Is a close final even if the server's clock was wrongly fast?** Yes. It's saved as the deadline passes, and the results are then out, so rule 8 holds when the clock is put right. Only a backup undoes it. The alternative is to reopen a vote whose totals and authors people have seen.
- **How many contests may one person start?** 50 in any 24 hours, not counting those that they've deleted. Anyone can sign up, so with no limit one account could fill the server.

## Who may do what
- **A visitor** can only sign in or create an account.
- **Anyone who is signed in** can start a contest, and is then its organizer. They can join someone else's only by its invitation link.
- **A member** sees the brief, who has joined and how far each has got. They suggest names, tick once, recall once, and see the results.
- **The organizer** is a member who also edits the brief, hands out the link, removes members, opens the voting and closes it. They see no more of the names or the votes than any other member.
- **Staff and admins** look after accounts. They have no special access to any contest.

## Rules that always hold
1. Once I've submitted my ticks, I'm shown no name from that contest, even my own, until my recall is saved.
2. I can't recall until 24 hours after my ticks.
3. I tick once and recall once. Nobody can do either for me, or change or remove what I saved.
4. A name that I type matches only if its letters agree, ignoring case, spaces and punctuation.
5. My ticks and my recall never count for a name that I suggested.
6. A name's score is the number of people who both ticked it and recalled it, and a higher score always ranks higher.
7. Every voter gets the same names: the list can't change once the voting is open.
8. Nobody sees a name's totals, or who else suggested it, before the close. A closed contest never reopens, and nothing that's saved later counts.
9. Nobody else is shown my ticks or what I typed. They only see totals.
10. Only its members can see a contest or take part, and only its organizer can change it.

## Other rules
- The organizer chooses how many names each member may suggest, from 1 to 10. Lowering that removes none. A name has up to 40 characters, with at least one letter or digit, and a contest holds up to 200 suggestions.
- Until the voting opens, members see only their own ideas, and how many each of the others has.
- Only before the voting opens can the organizer edit the brief, delete the contest, or remove a member, whose ideas go too. Someone who was removed can join again unless the link is replaced.
- The link works in every phase. Someone who joins after ticks are due can only see the results.
- Opening the voting takes two suggestions, and a deadline for ticks that's within a year. The contest closes 48 hours after that deadline.
- Until the close, the organizer can move the deadline later, or close at once. Closing early doesn't shorten anyone's wait, even the organizer's.
- Each voter gets the list in an order of their own. They can't tick their own names, and may tick or recall none.
- A recall has up to 200 names of up to 100 characters. Wrong guesses cost nothing, and a repeat counts once.
- A name that several people suggested is spelled as the first of them wrote it.
- If no name scores, there's no winner.
- Members are emailed when the voting opens, when their day is up, and when the results are in. If the close is put off, those who still have a turn to take may be reminded at the old time, but nobody is emailed about the new deadline.
