# Notes

## Open questions
The brief doesn't settle these. Each says what the app does until the owner decides otherwise.

- **Does the close reveal the list to a voter who never came back?** No. The brief says that it stays hidden until their recall is saved, so they make that attempt first, though it's too late to count.
- **Do that voter's ticks count?** No. Liking and recall are compared over the same people, so only voters who did both before the close are counted.
- **Does "reads the list once" mean a time limit?** No. A voter can reload the list until they submit their ticks, and their day starts then.
- **What are a name's "letters"?** Letters and digits in any script, with their accents. So "Café" isn't "Cafe", and "Studio 54" isn't "Studio 45". Symbols and emoji are ignored, as punctuation is.
- **What if two people suggest the same name?** It's listed once, both are its authors, and neither is told, since a refusal would give away part of the list.
- **How are ties broken?** They aren't. Names with the same score share a rank, and may win together.

## Who may do what
- **A visitor** can only sign in or create an account.
- **Anyone who is signed in** can start a contest, and is then its organizer. They can join someone else's only by its invitation link.
- **A member** sees the brief, who has joined and how far each has got. They suggest names, tick once, recall once, and see the results.
- **The organizer** is a member who also edits the brief, hands out the link, opens the voting and closes it. They see no more of the names or the votes than any other member.
- **Staff and admins** look after accounts. They have no special access to any contest.

## Rules that always hold
1. Once I've submitted my ticks, I'm shown no name from that contest, even my own, until my recall is saved.
2. I can't recall until 24 hours after my ticks.
3. I tick once and recall once. Nobody can do either for me, or change or remove what I saved.
4. A name that I type matches only if its letters agree, ignoring case, spaces and punctuation.
5. My ticks and my recall never count for a name that I suggested.
6. A name's score is the number of people who both ticked it and recalled it, and a higher score always ranks higher.
7. Every voter gets the same names: the list can't change once the voting is open.
8. Nobody sees a total or an author before the close. A closed contest never reopens, and nothing that's saved later counts.
9. Nobody else is shown my ticks or what I typed. They only see totals.
10. Only its members can see a contest or take part, and only its organizer can change it.
