# Letters Still Awaiting Answers

`awaiting` reads an office's logs of incoming letters and outgoing replies, groups the letters into matters, and lists who is still owed an answer or a copy, and by when. A doubtful match isn't made: the person stays on the list, and the entry is shown for a clerk to check.

    stet build -o tmp/awaiting
    tmp/awaiting example/letters.csv example/replies.csv --rules example/rules.json --as-of 2027-01-08

```
Answers and copies owed on 2027-01-08: 4
Due         Working days  Matter  Owed to           Address      What
2026-12-30  6 late        L1      Ann Lee           4 Elm St     answer: When will arrears be paid?
2027-01-13  3 left        L1      Sen. Maria Ortiz               copy of R2, about Ann Lee
2027-01-22  9 left        L6      Di Okafor         7 Fir Court  answer: Save the wolves
2027-02-02  16 left       L7      Ed Novak          5 Yew Drive  answer: Parking permit

Entries to check: 1
Entry  Person    Doubt
R3     Ed Novak  reply not paired, but it may belong with L7
```

- `--as-of DATE` reports on that day and not today. Later rows are left out, with a warning.
- `--show matters` lists every letter under its matter. `--show waiting` and `--show doubts` print one of the tables above. Add `--csv` for a spreadsheet.
- To settle a doubt, put the letter's id in the `reference` of the reply, or of the later letter.
- It exits with 0 after a report, with 2 for a wrong option, file or row, and with 3 if output was lost.

## The logs
Both are UTF-8 CSV with a header row. Columns in **bold** are required, and those not named here are ignored. A date is `2027-01-31` or `2027-01-31 14:30`. A person is `Ann Lee`, `Lee, Mrs A.` or `Ann Lee <4 Elm St>`. A list has `;` between its items.

| Letters | |
|-|-|
| **id**, **received**, **subject** | Each id is used once. A matter is named after its first letter. |
| **from**, address | Whose complaint it is, even if a legislator sent it in |
| via | The legislator who forwarded it |
| questions | A list. Without it, the subject is the question. |
| kind | `letter` or `reminder`. If it's blank, a subject that begins like "Reminder", "Second request" or "Follow-up" marks a reminder. |
| reference | The id of an earlier letter or reply, or a case number |

| Replies | |
|-|-|
| **id**, **sent**, **subject** | Rows may share an id, as in a mail merge. |
| **kind** | `answer`, `form`, `acknowledgment` (or `ack`), or `copy` of an earlier answer |
| **to**, address, cc | `to` and `cc` are lists. `address` is for a `to` of one person. |
| answers | For a partial answer or a form, the list of questions that it answers |
| reference | The id of a letter or of the reply that it's a copy of, or a case number |

## The office's rules
[example/rules.json](example/rules.json) has them all. Any can be left out.

| Rule | Default | |
|-|-|-|
| answer_days | 20 | Working days to answer. Day 1 is the first one after the letter came. |
| forwarded_days | 10 | The same, for a letter that a legislator forwarded |
| copy_days | 5 | Working days to send a copy, from the answer or from the letter, whichever is later |
| workdays, holidays | Monday to Friday, none | |
| cutoff | none | What happens after this time, or on a day off, counts from the next working day. |
| synonyms | none | Groups of phrases that mean the same, such as a campaign's slogan and its form reply's title |

## Matching, and its limits
A reply that's about a constituent reaches, through a legislator, only that constituent's matters, unless its reference points to another. [NOTES.md](NOTES.md) says whom a reply is about, and how people and subjects are matched.

- A name that's in no letter can't be told from the rest of a subject. So a reply to a legislator about someone whose letter isn't in the report may be paired with another's.
- Titles and filler words are English only.
- There's no allowance for typos.
- Namesakes with no address logged are taken for one person.

## What's proved, and what's tested
Proved, for letters and replies as they were read, however people and subjects are compared:
- No question is answered, and nobody's wait is ended, by an acknowledgment or by a reply that was sent before their letter came. A matter is closed only if each of its letters has had a real reply since it came.
- No letter or reply puts off a question's deadline, and a question that a reminder adds is due no later than its matter was.
- Every letter is in exactly one matter.
- A reply ends the waits only of those that it was matched to. A matter's list of what's owed has every unanswered question, and everyone who is waiting for an answer that exists.
- Given which matters belong to the constituents that a reply is about, it's matched to no other through a legislator, unless that matter has the reply's reference.
- If a reply is matched to no matter, everyone on its `to` line is marked as unpaired.
- Counting forward by a number of working days is exact, and a deadline falls on a working day.

Only tested: reading the files, matching people, subjects and questions, finding whom a reply is about and which matters are theirs, listing the unpaired for checking, that a real answer does close its matter, choosing the day and the number of days to count from (copies' deadlines included), finding a date's weekday, the days late or left, `--as-of`, and the printed tables. What's owed is also compared with a plain model on generated mail, generated replies to legislators are checked against whom they're really about, and test/large.py runs 120,000 letters through the built program.
