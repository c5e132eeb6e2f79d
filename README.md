# Letters Still Awaiting Answers

`awaiting` reads an office's logs of incoming letters and outgoing replies, groups the letters into matters, and lists who is still owed an answer or a copy, and by when. A doubtful match isn't made: the person stays on the list, and the entry is shown for a clerk to check.

    stet build -o tmp/awaiting
    tmp/awaiting example/letters.csv example/replies.csv --rules example/rules.json --as-of 2027-01-08

```
Answers and copies owed on 2027-01-08: 4
Due         Working days  Matter  Owed to           Address      What
2026-12-30  6 late        L1      Ann Lee           4 Elm St     answer: When will arrears be paid?
2027-01-12  2 left        L1      Sen. Maria Ortiz               copy of R2, about Ann Lee
2027-01-22  9 left        L6      Di Okafor         7 Fir Court  answer: Save the wolves
2027-02-02  16 left       L7      Ed Novak          5 Yew Drive  answer: Parking permit

Entries to check: 1
Entry  Person    Doubt
R3     Ed Novak  reply not paired, but it may belong with L7
```

- `--as-of DATE` reports on that day and not today. Later rows are left out, with a warning.
- `--show matters` lists every letter under its matter. `--show waiting` and `--show doubts` print one of the tables above. Add `--csv` for a spreadsheet.
- `--decisions FILE` applies [a clerk's decisions](#a-clerks-decisions), which settle doubts without editing the logs.
- It exits with 0 after a report, with 2 for a wrong option, file or row, and with 3 if output was lost.

## The logs
Both are UTF-8 CSV with a header row. Columns in **bold** are required, and those not named here are ignored. A date is `2027-01-31` or `2027-01-31 14:30`. A person is `Ann Lee`, `Lee, Mrs A.` or `Ann Lee <4 Elm St>`. A list has `;` between its items.

| Letters | |
|-|-|
| **id**, **received**, **subject** | Each id is used once. A matter is named after its first letter. |
| **from**, address | Whose complaint it is, even if a legislator sent it in |
| via | The legislator who forwarded it |
| questions | A list. Without it, the subject is the question. |
| kind | `letter` or `reminder`. If it's blank, a subject that begins like "Reminder", "Second request" or "Follow-up" marks a reminder. |
| reference | The id of an earlier letter or reply, or a case number |
| urgent | `yes`, `no` or blank, ignoring case. See [Urgent letters](#urgent-letters). |

| Replies | |
|-|-|
| **id**, **sent**, **subject** | Rows may share an id, as in a mail merge. |
| **kind** | `answer`, `form`, `acknowledgment` (or `ack`), or `copy` of an earlier answer |
| **to**, address, cc | `to` and `cc` are lists. `address` is for a `to` of one person. |
| answers | For a partial answer or a form, the list of questions that it answers |
| reference | The id of a letter or of the reply that it's a copy of, or a case number |

## Urgent letters
A letter with `yes` under `urgent` is due in `urgent_days`, or in its usual days if they're fewer. The word "urgent" in a subject marks nothing.

- When it joins a matter, in any way, its deadline becomes that of the matter, of every unanswered question there and of any that it adds. But a deadline that's already sooner stays, and a reminder's new question still has the matter's.
- Until they're answered, those questions read "urgent answer: " in the table of what's owed, as do those of an urgent letter that opens a matter. One that a later, ordinary letter adds isn't marked.
- Copies keep their deadlines and their wording, and letters are grouped and replies paired as usual.

## A clerk's decisions
This file is read like the logs. Its columns are **date**, **decision**, **entry**, with and note.

    date,decision,entry,with,note
    2027-01-08,pair,R3,L7,
    2027-01-08,close,L6,,withdrawn

| Decision | entry | with | |
|-|-|-|-|
| pair | a reply | a letter | The reply also reaches that letter's matter, for each recipient who had written or forwarded there. It covers only what its kind would. |
| pair | a copy | a reply | It's a copy of that reply. Add a row for each answer that was sent. |
| unpair | a reply | a letter | The reply doesn't fit that letter's matter, and is otherwise paired as usual. |
| join | a letter | a letter | The later one joins the earlier one's matter. |
| separate | a letter | | It opens its own matter. |
| name | a name | a name | Both logs are read with the second for the first, ignoring case. In a subject, either names that person. |
| close | a letter | | Nothing is owed in its matter, for the reason in `note`, which is required. A later letter that joins the matter undoes this, and the old deadlines stand, unless it brings them forward. |
| checked | a letter or a reply | a person, or blank for all | Its doubts are hidden. Nothing that's owed changes. |

- Except for `name`, a decision covers only rows that are dated no later than itself. Where two conflict, the later date wins, and then the later line.
- One that can't be applied changes nothing, and is listed last among the entries to check. The reason is "no such entry", "the names don't fit" or "the reply was sent too early".

## The office's rules
[example/rules.json](example/rules.json) has them all. Any can be left out.

| Rule | Default | |
|-|-|-|
| answer_days | 20 | Working days to answer. Day 1 is the first one after the letter came. |
| forwarded_days | 10 | The same, for a letter that a legislator forwarded |
| urgent_days | 3 | The same, for an urgent letter, unless its usual days are fewer |
| copy_days | 5 | Working days to send a copy, from the answer or from the letter, whichever is later |
| workdays, holidays | Monday to Friday, none | |
| cutoff | none | What happens after this time, or on a day off, counts from the next working day. A row with no time is taken to be before it. |
| synonyms | none | Groups of phrases that mean the same, such as a campaign's slogan and its form reply's title |

## Matching, and its limits
A reply that's about a constituent reaches, through a legislator, only that constituent's matters, unless its reference points to another. It reaches the legislator's own letter only if its reference points there, or a subject in that matter names the constituent. A `pair` decision counts as a reference. A copy that cites no reply and lists no questions serves only those who are owed just one answer in the matter. [NOTES.md](NOTES.md) says whom a reply is about, and how people and subjects are matched.

Each of these three can take someone off the list with no doubt shown:

| Limit | What to log to avoid it |
|-|-|
| "Mr Ray" on a `cc` line isn't taken for Bo Ray without an address or a reference. So his answer, sent to a legislator, may be credited to another constituent or to the legislator's own letter. | His full name, or his address as in `Mr Ray <9 Oak Rd>`, or his letter's id in `reference` |
| An answer to a legislator that names no known constituent may be paired by its subject. "Cy Diaz: pension delay" answers Ann Lee's "Pension delay" if Cy is in no letter, and so does "Ray: pension delay". | The constituent's own letter, and then their full name in the reply's subject or that letter's id in `reference` |
| A short subject covers a longer one, so an answer on "Pension delay" closes "Pension delay and rude staff". | Each point in the letter's `questions`, and those that were answered in the reply's `answers` |

The other limits are:

- A writer's name is left out of a reply's subject only if it's written once, in a form that their letters allow. So "Ann Park: road closure" doesn't fit Ann Park's "Park closure", but it does if she was logged only as "Mrs Park" or "A. Park", or put her name in the subject of a letter that she sent directly.
- Titles and filler words are English only, and "buses" or "wolves" needs a synonym to match its singular.
- A surname of several words needs hyphens, or the same spelling in both logs: "Sen. Van Hollen" isn't known as Sen. Chris Van Hollen. Nor is "Ann Lee, MD" known as Ann Lee.
- There's no allowance for typos. A misspelt name takes a `name` decision. Where a name stays in two subjects, as in a legislator's own letter about "Bob Ray" and a reply about "Robert Ray", they may need a `pair` too.
- Namesakes with no address logged are taken for one person.
- If two senators share a surname, log their first names. A reply to "Sen. Ortiz" that fits both is shown for checking, and a letter via "Sen. Ortiz" is taken for either's, and shares their row.
- Time grows with the square of the mail that nothing tells apart. 8,000 rows of one form to one legislator, with no constituent's name, take about 20 seconds.

## What's proved, and what's tested
The proofs start from the letters and replies as they were read and renamed, and end at the rows of a table. They say that a match is safe, and not that it's made: a program that paired nothing and listed every reply for checking would pass them. The numbers are those of the rules in [NOTES.md](NOTES.md). They hold whatever is decided, except where a row says otherwise.

| Rule | Proved | Only tested |
|-|-|-|
| 1, 2, 12 | No question is answered, and nobody's wait is ended, by an acknowledgment or by a reply that was sent before their letter came. Unless a clerk closed it, a matter is closed only if each of its letters has had a real reply since it came. | That a copy settles nothing that the replies it cites or is paired with didn't, so that a copy of an acknowledgment settles nothing at all |
| 3 | No letter or reply puts off a question's deadline, and no letter puts off a copy's or takes it off the list. A question's deadline is that of a letter in its matter, and a reminder's is used only if it came first, came from a legislator or is urgent. | Recognizing a reminder, and finding its matter |
| 4 | Every letter is in exactly one matter. It joins one only if its writer is taken for the writer of an earlier letter there, and their name contradicts none of them. A `join` counts as a reference there. | That it joins the right one of that writer's matters, or the one that was decided |
| 5 | A wait is ended only by a logged reply with that writer or legislator on its `to` or `cc` line, and a matter has no reply that went to none of its people. The writer waits for every question, and a letter's sender for each that it lists. A full answer ends the waits of those it's paired for. A `pair` counts as a reference in telling who they are. | Whether two entries are one person, except that they never are if their surnames end in different words, or their written-out first names differ. That one recipient isn't taken for two legislators. Matching subjects and references, and leaving a name out of a subject. Which questions a partial answer, a form or a copy covers, and which a reminder or a forwarded copy waits for. |
| 5 | The table of what's owed has every matter's unanswered questions, and everyone who is waiting for an answer that exists, except in a matter that a `close` decision has closed. It has nothing else, and the most urgent comes first. Each row has the right date, matter, name and question or answer, and says "urgent" just if its question is marked. | That a `close` goes to its own letter's matter. That each is listed just once, a row's address and days late or left, and the "about" in a legislator's row |
| 6 | Each letter's deadline is the working day that the rules give: counted from its arrival, with the days for a direct or a forwarded letter, or the urgent days if it's urgent and they're fewer, and one more if it missed the cutoff. A copy's is counted likewise, from the answer or the earliest waiting letter, whichever is later. | Reading the rules file and the dates, the time that's assumed for a row with none, and the default rules |
| 7 | Given the constituents that a reply is about, it reaches nobody else's matter through a legislator, unless that matter has the reply's reference. If that's a letter's id, only that letter's matter has it or, for a copy, one with a reply of the same id. That's before a `pair` adds its matter. A matter that it doesn't reach is left as it was. | Finding whom a reply is about and passing that on, which references a matter has, and which matters a `pair` adds |
| 8 | For each person on a reply's `to` line, it's paired for them in a matter that they wrote or forwarded, or else it has a doubt under their name, which is a row among the entries to check unless it's `checked`. That holds even if it's paired for someone else. A copy that may be of several answers counts as paired here. | The doubt's wording, the matters that it names, doubts about the `cc` line, and the row for such a copy |
| 9 | Given the legislators' own matters that a reply fits, and which of them name a constituent that it's about, it reaches none of the rest, unless that matter has its reference. That too is before a `pair` adds its matter. | Finding those matters, whom the reply is about and whom a subject names, and passing that on. That it's then paired as if there were no such letter, or else listed. |
| 10 | A copy that lists no questions, cites no reply that's in the matter, and isn't made a copy of any by a `pair`, ends each recipient's waits there for one answer at most. Rows that share an id count as one answer. | Which of a matter's people and spellings a recipient is taken for. That it does end the wait of someone who is owed just one. A copy of such a copy, and a later row of one that cites its own id. |
| 11 | A matter that's closed by a decision has no letter that's dated after it. A doubt is hidden only if its id has a `checked` that's dated no earlier than the doubt. | That a doubt has its row's date, and that a `checked` is filed under its own entry and hides only its own person's doubts |
| 13 | An urgent letter's own deadline is within `urgent_days`. Until it's answered, each question that the letter lists or adds, or that was asked in its matter before it came, is marked and is due by that deadline, whatever comes later. A question is marked only if an urgent letter asked it, or joined its matter afterward. | Reading the column, and finding the letter's matter |
| 14 | A copy's deadline and wording are those of rules 5 and 6, urgent or not. | That marking a letter changes no matter, pairing, doubt or copy, and puts off no deadline |

Also only tested: reading the logs and the decisions, that each decision has its effect, which of two wins, which can't be applied and why, replacing names, `--as-of`, `--show matters`, and laying a table out as text or CSV. Checked at run time: that the rules file has a workday and allows at least one day for each duty, and that positions in lists are in range.

- src/clerk.tests is a second, plain version of the rules, with listed questions, references, namesakes, replies to legislators, urgent letters, a cutoff and a holiday. Its three tables are compared with the program's on over 6,000 drawn pairs of logs, and on 4,000 more with decisions. A `name` is checked by misspelling drawn logs, which must then make no difference. It's told what each name and subject means, so spellings, filler words, synonyms and names in letters' subjects have their own tests.
- src/harms.tests checks drawn mail and decisions for what must never happen, without asking that second version, which may share a mistake with the program.
- src/model.tests follows one person's mail on one subject, and src/legislators.tests checks drawn replies against whom they're really about.
- test/large.py runs 120,000 letters, some of them urgent, through the built program, with and without 14,000 decisions.
