# Notes

## Open questions
SPEC.md is a short brief. Where it's silent, the program errs toward "still waiting".

- **What do the two logs look like?** Assumed: CSV files, with the columns that README.md gives.
- **What are the office's rules?** They come from a file. Without one, an answer is due in 20 working days, or 10 if a legislator forwarded the letter, and a copy in 5.
- **Does a reply answer a letter that arrived on the same day?** Assumed: yes, unless both logs give times and the letter's is later.
- **What is owed for a reminder or a forwarded copy that arrives after the answer?** The earlier reply can't answer it. Assumed: its sender is owed a copy of that answer.
- **Does a form reply answer questions that a letter lists one by one?** Assumed: only those that it names.

## Rules that must always hold
1. A reply never answers a letter that arrived after it was sent.
2. An acknowledgment doesn't close a matter.
3. A reminder never restarts a deadline.
4. Every incoming letter belongs to exactly one matter.
5. Nobody drops off the list until an answer, or a copy of it, has been sent to them.
6. A deadline is counted in the office's working days, and falls on one.
