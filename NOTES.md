# Notes

## Open questions
SPEC.md is a short brief. Where it's silent, the program errs toward "still waiting".

- **What do the two logs look like?** Assumed: CSV files, with the columns that README.md gives.
- **What are the office's rules?** They come from a file. Without one, an answer is due in 20 working days, or 10 if a legislator forwarded the letter, and a copy in 5.
- **Does a reply answer a letter that arrived on the same day?** Assumed: yes, unless both logs give times and the letter's is later.
- **What is owed for a reminder or a forwarded copy that arrives after the answer?** The earlier reply can't answer it. Assumed: its sender is owed a copy of that answer.
- **Does a form reply answer questions that a letter lists one by one?** Assumed: only those that it names.

## Rules that must always hold
1. A reply never answers a letter that arrived after it was sent.
2. An acknowledgment doesn't close a matter.
3. A reminder never restarts a deadline.
4. Every incoming letter belongs to exactly one matter.
5. Nobody drops off the list until an answer, or a copy of it, has been sent to them.
6. A deadline is counted in the office's working days, and falls on one.

## Other rules
- Two entries name the same person if the first name and surname agree and the addresses don't differ, or if the names fit ("A. Lee", "Mrs Lee") at one address. Namesakes with no address logged can't be told apart.
- An e-mail address and a postal one neither agree nor differ. A legislator is also known by title and surname, at any address.
- Two subjects match if one has all of the other's key words. Case, accents, order, plurals and English filler such as "Re: your letter of 4 May" don't count.
- A reference to a letter's id outweighs subject and address, but the name still has to fit. It rules out every other matter.
- A case number pairs a reply whatever its subject, but doesn't merge letters on different subjects. If a matter's first letter has one, mail with another number is kept apart.
- Of several matters that fit, the better reference wins, then subject, then person, then the one that's still waiting. In a tie, a reply answers none, and a letter opens its own matter.
- A reminder with no subject joins its writer's one unanswered matter, or their only matter. One that fits nothing opens a matter, counted from its own arrival, and is shown for checking.
- A plain letter that comes after its matter was fully answered opens a new one, unless it cites one of that matter's letters.
- A new question in a plain letter has its own deadline. One in a reminder has the matter's, even if that has passed.
- A forwarded copy brings the matter's deadlines forward if its own is sooner.
- A legislator is owed each answer in a matter that they forwarded, or those to the questions that their letter lists. If only the legislator was answered, the writer is owed the copy.
- A reply to a legislator alone has to name the constituent in its subject, if several would fit. A form, or a copy that cites the reply, serves for them all.
- An unreadable row stops the run, with its file and line. So does a blank name, so log an unsigned letter as "Anonymous".
