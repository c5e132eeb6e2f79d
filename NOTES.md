# Notes
These are the rules that must always hold, and then the others that neither SPEC.md nor README.md gives. README.md explains the words. Where no rule says, the program errs toward "still waiting".

## Rules that must always hold
1. A reply never answers a letter that arrived after it was sent.
2. An acknowledgment doesn't close a matter.
3. A reminder never restarts a deadline.
4. Every incoming letter belongs to exactly one matter.
5. Nobody drops off the list until an answer, or a copy of it, has been sent to them, unless a `close` decision takes them off.
6. A deadline is counted in the office's working days, and falls on one.
7. Unless its reference says so, a reply about one constituent never, through a legislator, answers another's letter, ends a wait in their matter, or makes a copy owed to them.
8. A reply to a legislator that's left unpaired is shown for checking, until a `checked` decision hides it.
9. A reply about a constituent never closes a legislator's own letter, unless its reference points there or their matter names that constituent.
10. A copy that doesn't say what it's a copy of never ends one person's wait for two different answers in a matter.
11. No `close` or `checked` ever hides mail that's dated after it.
12. No decision lets a reply answer a letter that came after it, or lets an acknowledgment, or a copy of one, close a matter.
13. An urgent letter's questions are never due later than `urgent_days` allows.
14. Marking a letter urgent never changes who is owed what, but only by when, and how it's marked.
15. A case number never merges letters on different subjects.
16. Who is still waiting never decides which constituent an answer to a legislator is for.

In rules 7 and 9, a `pair` decision counts as a reference.

## Other rules

### Rows and their order
- An unreadable row stops the run, with its file and line. So does a blank name, so log an unsigned letter as "Anonymous".
- A reference or an address that's only punctuation, "n/a", "none", "null" or "unknown" counts as blank.
- A reply answers a letter that arrived on the same day, unless both logs give times and the letter's is later. A decision with no time is taken at the end of its day, after that day's mail.
- Of two letters that came together, the later is the one that cites the other, then a reminder, then a forwarded letter, then the id that sorts later. That's the one that a `join` moves, and an urgent letter marks no question that a later one adds.
- Copies that were sent together are taken in order of id, so one is too early to be a copy of a later one.

### People
- Two entries name the same person if the first name and surname agree and the addresses don't differ, or if the names fit ("A. Lee", "Mrs Lee") at one address. So "B. Ray" or "Mr Ray" on a `to` or `cc` line isn't Bo Ray without an address or a reference, since staff may share a surname.
- A surname is the name's last word, or all of the words that are hyphenated with it. Ann Smith-Lee is "Ann Smith Lee", but not Ann Lee.
- A postal address may stop at the street, but "4 Elm St" doesn't link 4 Elm St, Dover to 4 Elm St, Boston. An e-mail address and a postal one neither agree nor differ.
- Nobody is taken for a matter's writer if their name contradicts any of its letters, so "A. Lee" doesn't link Ann Lee to Al Lee. Two matters are one constituent's if a name in one is the same person as the other's writer, and none of its other names or addresses tells against that.
- A legislator is anyone who forwards a letter in the report, or has the title of senator, representative or councillor. They're also known by title and surname, at any address. Every other writer in the report is a constituent, even one whose letter came after the reply.

### Subjects
- Two subjects match if one has all of the other's key words. Case, accents, order, plain plurals and English filler such as "Re: your letter of 4 May" don't count. "A" and "I" do count at the end, or after a word such as "Part".
- "Urgent" is part of a phrase that marks a reminder if it comes just before it, or is the only word after it, as in "Urgent reminder: tax", "Final urgent reminder" and "Reminder - URGENT". Elsewhere it's a key word, as in "Reminder: urgent care", and in "Care: urgent follow-up", where the phrase marks no reminder.
- The writer's name is left out of a forwarded letter's subject if it's written as a name. A surname alone stays, since it may be a word. A reply is likewise compared with each matter without that matter's writer's name, under any of their spellings there, within the limits in README.md. The name goes before synonyms are read, so it's never part of one.

### Whom a subject names
- A subject names someone by first name and surname, or by their title or initials and surname. One person's full name doesn't name another who shares its words, so "Mary Ann Lee" isn't also Ann Lee, but "Ann Lee and C. Lee" names both. It names all namesakes, unless the address of one on the `to` or `cc` line settles it.
- A first name has to be written with its surname: before it with no punctuation between ("Ann J. Lee"), after it ("Lee, Ann"), or in a list that shares it ("Ann, Bill and Cy Lee", "Ann & Bill Lee", "Ann/Bill Lee"). So "Ann Lee: water bill" doesn't name Bill Lee.
- In a list, or after the surname, a word in lower case is no first name unless the surname is in lower case too. Before a comma or a slash, a listed name has to begin its phrase, or follow a word such as "for".
- Two weaker signs count only if the subject names nobody more clearly. One is a first name and a surname that are apart, as in "The Lee family: Ann's tax", if no other name comes with that surname. The other is a surname alone, for someone who was logged with no first name, unless it's a word in the subject of someone else's forwarded letter, as in "Park closure".

### References, and choosing a matter
- Of several matters that fit, the better reference wins, then subject, then person, then the one that's still waiting, apart from rule 16. In a tie, a reply answers none, and a letter opens its own matter.
- A reference to a letter's id outweighs subject and address, but the name still has to fit. It rules out every other matter, even one that quotes that id.
- If a letter and a reply have the same id, a later letter or a copy that cites it may mean either, and neither is the better reference. Any other reply means the letter.
- A case number pairs a reply whatever its subject. If a matter's first letter has one, mail with another number is kept apart.
- A plain letter that comes after its matter was fully answered opens a new one, unless it cites one of that matter's letters.
- A reminder that cites a letter, or a reply that was sent before it came, joins whatever its subject. A case number joins it only if the subjects match, or it has none. Other things being equal, one with no subject joins its writer's one unanswered matter, or their only matter.
- A reminder that fits nothing, or that's separated, opens a matter, counted from its own arrival, and is shown for checking. One that's kept apart in spite of its case number "may belong with" the matters that have the number, and any other that it nearly fits.

### Questions and deadlines
- A plain letter that joins a matter by citing one of its letters adds its subject as a question, if it lists none and its subject has key words and matches no subject there. A reminder's subject counts as one there only if it opened the matter. A letter that a `join` puts there adds none in this way, even if it cites the matter too.
- A new question in a plain letter has its own deadline. One in a reminder has the matter's, even if that has passed or an urgent letter set it.
- A forwarded letter, like an urgent one, brings the matter's deadlines forward if its own is sooner. An urgent letter marks a question even if its deadline stays, or has passed.
- Of the questions that a letter lists one by one, a form answers only those that it names.

### Replies to legislators
- A reply is about each constituent whom its subject names or, unless it's a form, who is on its `to` or `cc` line. It isn't about a legislator just because it leaves out their title.
- Through a legislator, a reply about constituents reaches only their matters and those that its reference points to, and it has to fit them. If that leaves nothing for a legislator on its `to` line, it's listed under their name, with the matters that they had by then forwarded for those constituents. If there are none, it "fits no letter".
- Among one constituent's forwarded matters with equally good references, those whose subject matches a reply's go first, for any kind of reply. A closer match is no better, and a subject doesn't choose between constituents who share a reference.
- If several matters still fit, it's a tie, even for a reply that names nobody. But a form, or a copy that cites the reply, serves for them all.
- For an answer with a legislator on its `to` line, a tie between constituents (rule 16) gives all of the matters that fit equally. That goes for a name on its `to` or `cc` line that fits two namesakes, too. Waiting does choose among one constituent's matters, and for other kinds of reply.
- If a reply to "Sen. Ortiz" would serve both Sen. Maria Ortiz and Sen. Juan Ortiz, it serves neither as a forwarder, and is shown for checking. Nor does a `pair` serve them as a forwarder if the reply would then serve both, in that matter or along with another.

### A legislator's own letter
- A matter is a legislator's own if either log shows its writer to be one. A reply that's about constituents reaches it only if it fits, and its reference points there or the subject of a letter there names one of them (rule 9). Otherwise it's paired as if they had written no such letter.
- If it's then paired for them nowhere, on the `to` or the `cc` line, it has one row under their name, "may belong with". That gives their own matters that it would have fitted, and any that their row would have given anyway, even as a tie, oldest first.
- An own letter that a reply reaches goes before those that they forwarded, unless only a forwarded one has the reply's reference. If several of their own fit an answer that's about nobody, it's a tie.

### Copies
- A legislator is owed each answer in a matter that they forwarded, even to a question that's asked later, or else those to the questions that their letter lists. If only the legislator was answered, the writer is owed the copy. Whoever sends a reminder or a forwarded letter after the answer is owed a copy of it.
- A copy that cites a logged reply reaches only the matters that have that reply, and covers no question that the reply didn't. So a copy of an acknowledgment, or of a reply that wasn't paired, ends nobody's wait, and is shown for checking. A `pair` with a letter takes it to that matter, but it settles nothing there if the cited reply isn't there, until it's paired with the answer's id.
- A copy that's paired with a reply goes to each matter with that reply where its recipient is waiting, or else to the last of them. It's also a copy of the reply that it cites, unless that's an unlabelled copy. It still goes to any other matter that it fits, and is shown as settling nothing unless it cites a reply there.
- A copy is unlabelled if it lists no questions, cites no logged reply and is paired with none. A letter's id, a case number or its own id doesn't say which answer it is. It ends a person's wait only if, when it's sent, they're owed a copy of just one answer in that matter. Each recipient is judged separately, and rows that share an id are one answer.
- If they're owed several, it has one row for that matter under their name, with the answers in order of sending. It has no row for settling nothing there, or for a letter of their own that it passed over.
- A copy that cites an unlabelled copy, or is paired with one, is judged as one too. If the first may have been of several answers, the second covers only those that the first was taken for.

### Decisions
- A `pair`, an `unpair` or a `checked` covers every row with its id that's dated no later. A `pair` or an `unpair` is applied if it can be for any of them.
- A `pair` and an `unpair` conflict if they're about one reply and one matter, whichever of its letters they name. A `join` conflicts with another, or with a `separate`, if they move the same letter. One that's overruled still gets its row if it couldn't have been applied.
- A `pair` is for those who had written or forwarded when the reply was sent. If it was sent too early, the names are compared with the matter's letters up to the decision's date. An `unpair` is refused by the same tests, so it has to name a letter that had come by then, such as the matter's first.
- A matter that a reply reaches only by a `pair` doesn't gain that reply's case number. An `unpair` doesn't change whom a reply is about, or what its reference rules out.
- If a copy's `with` is both a letter's id and a reply's, it means the letter, unless only the reply's can be applied, or that reply is in the letter's matter or in one that the copy reaches anyway.
- Joining a letter to itself is "no such entry".
- A `close` affects only how later mail is sorted, for which its matter counts as answered.
- A `name` matches a whole name as it was logged, so "Lee, Ann" isn't "Ann Lee". It's in a log if a row of the report has it as a name, or has its words in a subject.
- In a subject, the old name stands for each writer who is the same person as the new one or, if there's none, whom the new one fits. It's left out of a subject where theirs would be, and is otherwise compared as it's written.
- The `with` of a `checked` is compared with the Person that's shown, ignoring case.
