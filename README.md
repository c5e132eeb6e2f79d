# Letters Still Awaiting Answers

`awaiting` reads an office's logs of incoming letters and outgoing replies, groups the letters into matters, and lists who is still owed an answer or a copy, and by when. A doubtful match isn't made: the person stays on the list, and the entry is shown for a clerk to check.

    stet build -o tmp/awaiting
    tmp/awaiting example/letters.csv example/replies.csv --rules example/rules.json --as-of 2027-01-08

```
Answers and copies owed on 2027-01-08: 4
Due         Working days  Matter  Owed to           Address      What
2026-12-30  6 late        L1      Ann Lee           4 Elm St     answer: When will arrears be paid?
2027-01-12  2 left        L1      Sen. Maria Ortiz               copy of R2, about Ann Lee
2027-01-22  9 left        L6      Di Okafor         7 Fir Court  answer: Save the wolves
2027-02-02  16 left       L7      Ed Novak          5 Yew Drive  answer: Parking permit

Entries to check: 1
Entry  Person    Doubt
R3     Ed Novak  reply not paired, but it may belong with L7
```

- `--as-of DATE` reports on that day and not today. Later rows are left out, with a warning.
- `--show matters` lists every letter under its matter. `--show waiting` and `--show doubts` print one of the tables above. Add `--csv` for a spreadsheet.
- `--decisions FILE` applies [a clerk's decisions](#a-clerks-decisions), which settle doubts without editing the logs.
- It exits with 0 after a report, with 2 for a wrong option, file or row, and with 3 if output was lost.

## The logs
Both are UTF-8 CSV with a header row. Columns in **bold** are required, and those not named here are ignored. A date is `2027-01-31` or `2027-01-31 14:30`. A person is `Ann Lee`, `Lee, Mrs A.` or `Ann Lee <4 Elm St>`. A list has `;` between its items.

| Letters | |
|-|-|
| **id**, **received**, **subject** | Each id is used once. A matter is named after its first letter. |
| **from**, address | Whose complaint it is, even if a legislator sent it in |
| via | The legislator who forwarded it |
| questions | A list. Without it, the subject is the question. |
| kind | `letter` or `reminder`. If it's blank, a subject that begins like "Reminder", "Urgent reminder", "Second request" or "Follow-up" marks a reminder. |
| reference | The id of an earlier letter or reply, or a case number |
| urgent | `yes`, `no` or blank, ignoring case. See [Urgent letters](#urgent-letters). |

| Replies | |
|-|-|
| **id**, **sent**, **subject** | Rows may share an id, as in a mail merge. |
| **kind** | `answer`, `form`, `acknowledgment` (or `ack`), or `copy` of an earlier answer |
| **to**, address, cc | `to` and `cc` are lists. `address` is for a `to` of one person. |
| answers | For a partial answer or a form, the list of questions that it answers |
| reference | The id of a letter or of the reply that it's a copy of, or a case number |

## Urgent letters
A letter with `yes` under `urgent` is due in `urgent_days`, or in its usual days if they're fewer. The word "urgent" in a subject marks nothing as urgent.

- When it joins a matter, in any way, its deadline becomes that of the matter, of every unanswered question there and of any that it adds. But a deadline that's already sooner stays, and a reminder's new question still has the matter's.
- Until they're answered, those questions read "urgent answer: " in the table of what's owed, as do those of an urgent letter that opens a matter. One that a later, ordinary letter adds isn't marked.
- Copies keep their deadlines and their wording, and letters are grouped and replies paired as usual.

## A clerk's decisions
This file is read like the logs. Its columns are **date**, **decision**, **entry**, with and note.

    date,decision,entry,with,note
    2027-01-08,pair,R3,L7,
    2027-01-08,close,L6,,withdrawn

| Decision | entry | with | |
|-|-|-|-|
| pair | a reply | a letter | The reply also reaches that letter's matter, for each recipient who had written or forwarded there. It covers only what its kind would. |
| pair | a copy | a reply | It's a copy of that reply. Add a row for each answer that was sent. |
| unpair | a reply | a letter | The reply doesn't fit that letter's matter, and is otherwise paired as usual. |
| join | a letter | a letter | The later one joins the earlier one's matter. |
| separate | a letter | | It opens its own matter. |
| name | a name | a name | Both logs are read with the second for the first, ignoring case. In a subject, either names that person. |
| close | a letter | | Nothing is owed in its matter, for the reason in `note`, which is required. A later letter that joins the matter undoes this, and the old deadlines stand, unless it brings them forward. |
| checked | a letter or a reply | a person, or blank for all | Its doubts are hidden. Nothing that's owed changes. |

- Except for `name`, a decision covers only rows that are dated no later than itself. Where two conflict, the later date wins, and then the later line.
- One that can't be applied changes nothing, and is listed last among the entries to check. The reason is "no such entry", "the names don't fit" or "the reply was sent too early".

## The office's rules
[example/rules.json](example/rules.json) has them all. Any can be left out.

| Rule | Default | |
|-|-|-|
| answer_days | 20 | Working days to answer. Day 1 is the first one after the letter came. |
| forwarded_days | 10 | The same, for a letter that a legislator forwarded |
| urgent_days | 3 | The same, for an urgent letter, unless its usual days are fewer |
| copy_days | 5 | Working days to send a copy, from the answer or from the letter, whichever is later |
| workdays, holidays | Monday to Friday, none | |
| cutoff | none | What happens after this time, or on a day off, counts from the next working day. A row with no time is taken to be before it. |
| synonyms | none | Groups of phrases that mean the same, such as a campaign's slogan and its form reply's title |

## Matching, and its limits
A reply that's about a constituent reaches, through a legislator, only that constituent's matters, unless its reference points to another. It reaches the legislator's own letter only if its reference points there, or a subject in that matter names the constituent. A `pair` decision counts as a reference. A copy that cites no reply and lists no questions serves only those who are owed just one answer in the matter. [NOTES.md](NOTES.md) says whom a reply is about, and how people and subjects are matched.

Each of these can take someone off the list with no doubt shown:

| Limit | What to log to avoid it |
|-|-|
| "Mr Ray" on a `cc` line isn't taken for Bo Ray without an address or a reference. So his answer, sent to a legislator, may be credited to another constituent or to the legislator's own letter. | His full name, or his address as in `Mr Ray <9 Oak Rd>`, or his letter's id in `reference` |
| An answer to a legislator that names no known constituent may be paired by its subject. "Cy Diaz: pension delay" answers Ann Lee's "Pension delay" if Cy is in no letter, and so does "Ray: pension delay". | The constituent's own letter, and then their full name in the reply's subject or that letter's id in `reference` |
| A word that's placed and written like a first name is taken for one, so a reply may answer that person's forwarded letter too. "Rent for May and Ann Lee" names May Lee, "Water Bill and Ann Lee" names Bill Lee, and "May Park fair" names May Park. | The letter's id in `reference`, or a colon or brackets between the word and the name, as in "Rent for May: Ann Lee" |
| A letter that cites an open one adds its new subject as a question, but a full answer or a form in that matter covers it. So an answer on "Parking permit" closes the "Heating cut off" that cited it. | The questions that were answered in the answer's `answers`. For a form, the new point in the letter's `questions`. Or a `separate` decision. |
| A reminder that cites an id, or a letter that a clerk joins, doesn't add its subject to an open matter. | Its point in the letter's `questions`, and those that were answered in the reply's `answers` |
| A short subject covers a longer one, so an answer on "Pension delay" closes "Pension delay and rude staff". | Each point in the letter's `questions`, and those that were answered in the reply's `answers` |

The other limits are:

- A writer's name is left out of a reply's subject only if it's written once, in a form that their letters allow. So "Ann Park: road closure" doesn't fit Ann Park's "Park closure", but it does if she was logged only as "Mrs Park" or "A. Park", or put her name in the subject of a letter that she sent directly.
- Titles and filler words are English only, and "buses" or "wolves" needs a synonym to match its singular.
- A surname of several words needs hyphens, or the same spelling in both logs: "Sen. Van Hollen" isn't known as Sen. Chris Van Hollen. Nor is "Ann Lee, MD" known as Ann Lee.
- There's no allowance for typos. A misspelt name takes a `name` decision. Where a name stays in two subjects, as in a legislator's own letter about "Bob Ray" and a reply about "Robert Ray", they may need a `pair` too.
- Namesakes with no address logged are taken for one person.
- If two senators share a surname, log their first names. A reply to "Sen. Ortiz" that fits both is shown for checking, and a letter via "Sen. Ortiz" is taken for either's, and shares their row.
- Time grows with the square of the mail that nothing tells apart. 8,000 rows of one form to one legislator, with no constituent's name, take about 20 seconds. Memory grows likewise with a matter's open questions: 2,000 letters on different subjects that all cite one take about 1 GB.

## What's proved, and what's tested
The proofs say that no letter is lost, that nobody leaves the list without a real reply unless a clerk closes their matter, and that deadlines are counted rightly. **They don't say that a reply is paired with the right letter.** A program that paired nothing and listed every reply for checking would pass them, and so would one that ignored the replies' subjects.

Every rule below relies on these jobs, which are only tested. [REVIEWS.md](REVIEWS.md) records cases where the first three went wrong.

- Telling whether two entries are one person. All that's proved is that they never are if their surnames end in different words, or their written-out first names differ.
- Telling whom a reply is about, and whom a subject names.
- Matching subjects, questions and references, and so choosing which of a writer's matters a letter or a reply belongs to.
- Reading the logs, the rules and the decisions, including the `urgent` column, what marks a reminder, the time that's assumed for a row with none, and the default rules.
- Applying decisions: that each has its effect, in the right matter, which of two wins, and which can't be applied and why.

The numbers are those of the rules in [NOTES.md](NOTES.md). The rules hold whatever a clerk decides, except where a row says otherwise. A "wait" is a writer's or a legislator's wait to be sent the answer to one question.

| Rule | Proved | Only tested |
|-|-|-|
| Real answers (1, 2, 12) | An acknowledgment answers no question and ends no wait. Nor does a reply that was sent before the letter came. Unless a clerk closed it, a matter is closed only if each of its letters has had a real reply since it came. | That a copy settles no more than its original did, so that a copy of an acknowledgment settles nothing |
| No restarts (3) | No letter or reply puts off a question's deadline. No letter puts off a copy's, or takes it off the list. A question's deadline is that of a letter in its matter, and a reminder's is used only if it came first, came from a legislator or is urgent. | |
| One matter (4) | Every letter is in exactly one matter. It joins one only if its writer is taken for the writer of an earlier letter there, and their name contradicts none of the others. | |
| Who waits (5) | The writer waits for every question in the matter, and a letter's sender for each that it lists. Once a letter that lists none is found to bring a new subject, that's added as a question. A wait is ended only by a logged reply with that person on its `to` or `cc` line. A matter has no reply that went to none of its people. A full answer ends the waits of those it's paired for. | What a letter that lists no questions waits for, and finding that its subject is new. Which questions a partial answer, a form or a copy covers. That one recipient isn't taken for two legislators. |
| The list (5) | The table of what's owed has every unanswered question, and everyone who is waiting for an answer that exists, unless a clerk closed their matter. It has nothing else, and the earliest deadline comes first. Each row has the right date, matter, name and question or answer, and says "urgent" just if its question is marked. | That each is listed just once. A row's address, its days late or left, and the "about" in a legislator's row. |
| Working days (6) | A letter's deadline is the working day that the rules give, counted from its arrival. It gets the days for a direct or a forwarded letter, or the urgent days if it's urgent and they're fewer, and one more if it missed the cutoff. A copy's is counted likewise, from the answer or the earliest waiting letter, whichever is later. | |
| Other constituents (7) | Once a reply is found to be about certain constituents, it reaches nobody else's matter through a legislator, unless its reference points there. A letter's id points only to that letter's matter or, for a copy, to one with a reply of the same id. A matter that a reply doesn't reach is left as it was. | That the constituents who were found are the ones that this check is given. Which matters a `pair` adds afterward. |
| No lost replies (8) | For each person on its `to` line, a reply is either paired in a matter that they wrote or forwarded, or listed under their name among the entries to check, until it's `checked`. A copy that may be of several answers counts as paired here. | That such a copy is listed. Doubts about the `cc` line. A doubt's wording, and the matters that it names. |
| A legislator's own letter (9) | Once a matter is found to be a legislator's own, a reply about constituents reaches it only if a subject there names one of them, or the reply's reference points there. | Finding those matters, and giving them to this check. Which matters a `pair` adds afterward. That the reply is otherwise paired as if there were no such letter, or else listed. |
| Unlabelled copies (10) | A copy ends each recipient's waits in a matter for one answer at most, unless it lists questions, cites a reply there or is paired with one by a clerk. Rows that share an id count as one answer. | That it does end the wait of someone who is owed just one. A copy of such a copy, and a later row of one that cites its own id. |
| Later mail (11) | A matter that a clerk has closed has no letter that's dated after the decision. A doubt is hidden only if its id has a `checked` that's dated no earlier than the doubt. | That a doubt has its row's date, and that a `checked` for one person hides only their doubts |
| Urgent letters (13, 14) | An urgent letter's deadline is within `urgent_days`, counted as in rule 6. The unanswered questions that it lists or adds, or that came earlier in its matter, are marked and due by then, whatever comes later. A question is marked only if an urgent letter asked it, or joined its matter afterward. A copy's deadline and wording don't depend on urgency. | Which of two letters that came together is the earlier, as on a day with no times logged. That marking a letter changes no matter, pairing, doubt or copy, and puts off no deadline. |
| Case numbers (15) | The matter that's chosen for a letter has a matching subject, or a letter that it cites. Or else the letter is a reminder that has no subject, or whose reference is a reply's id. | That the subjects and ids that are kept for a matter are those of its letters, and that only a `join` puts a letter anywhere else. That the reply had been sent by then. The doubt about a reminder that's kept apart. |
| Who an answer is for (16) | Nothing | All of it, and that a subject chooses among one constituent's forwarded matters |

Also only tested: `--as-of`, `--show matters`, and laying a table out as text or CSV. Checked at run time: that the rules file has a workday and allows at least one day for each duty, and that positions in lists are in range.

- src/clerk.tests is a second, plain version of the rules, with listed questions, references, namesakes, replies to legislators, urgent letters, a cutoff and a holiday. Its three tables are compared with the program's on over 6,000 drawn pairs of logs, and on 4,000 more with decisions. A `name` is checked by misspelling drawn logs, which must then make no difference. It's told what each name and subject means, so spellings, filler words, synonyms and names in letters' subjects have their own tests.
- src/harms.tests checks drawn mail and decisions for what must never happen, without asking that second version, which may share a mistake with the program.
- src/model.tests follows one person's mail on one subject, and src/legislators.tests checks drawn replies against whom they're really about, whoever is still waiting.
- src/people.tests checks that what another person with the same surname is called never changes whom a subject names, in fifteen layouts.
- test/large.py runs 120,000 letters, some of them urgent, through the built program, with and without 14,000 decisions.
