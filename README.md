# Letters Still Awaiting Answers

`awaiting` is for an office that logs its incoming letters and its outgoing replies separately, often without reference numbers. It reads both logs, and lists who is still waiting to hear from the office, and by when they should. When it isn't sure that a reply belongs with a letter, it leaves the person on the list and asks a clerk to check.

This page and the report use these words:

- A **matter** is one person's business with the office. It holds their first letter, any reminders or further letters about it, and the replies. It's named after its first letter.
- A **legislator** may forward a letter for its writer, who is then called a **constituent**. Both of them have to be sent the answer.
- A **copy** is an answer that's sent again, to someone who still needs it. If only the writer was answered, the legislator is owed a copy, and the other way round. Someone who sends a reminder after the answer is owed one too.
- A **doubt** is a letter or a reply that the program couldn't place with confidence. Doubts are listed as "entries to check".

## Running it
From the project's folder, build the program and run it on the logs in [example/](example):

    stet build -o tmp/awaiting
    tmp/awaiting example/letters.csv example/replies.csv --rules example/rules.json --as-of 2027-01-08

```
Answers and copies owed on 2027-01-08: 4
Due         Working days  Matter  Owed to           Address      What
2026-12-30  6 late        L1      Ann Lee           4 Elm St     answer: When will arrears be paid?
2027-01-12  2 left        L1      Sen. Maria Ortiz               copy of R2, about Ann Lee
2027-01-22  9 left        L6      Di Okafor         7 Fir Court  answer: Save the wolves
2027-02-02  16 left       L7      Ed Novak          5 Yew Drive  answer: Parking permit

Entries to check: 1
Entry  Person    Doubt
R3     Ed Novak  reply not paired, but it may belong with L7
```

Ann Lee asked two questions, and the reply R2 answered only one, so the other is six working days late. Sen. Ortiz forwarded her complaint and wasn't sent R2, so is owed a copy. Di Okafor wrote after the form reply on wolves had gone out. Ed Novak asked about a parking permit, but R3 is about a building permit, so he stays on the list until a clerk has looked.

To report on your own office, give its two logs in place of the example's.

- `--rules FILE` reads [the office's rules](#the-offices-rules) on deadlines and working days.
- `--as-of DATE` reports on that day and not today. Later rows are left out, with a warning.
- `--show matters` lists every letter under its matter. `--show waiting` and `--show doubts` print one of the tables above. Add `--csv` for a spreadsheet.
- `--decisions FILE` applies [a clerk's decisions](#a-clerks-decisions), which settle doubts without editing the logs.
- It exits with 0 after a report, with 2 for a wrong option, file or row, and with 3 if output was lost.

## The logs
Both logs are UTF-8 CSV with a header row. Columns in **bold** are required, and those not named here are ignored. A date is `2027-01-31` or `2027-01-31 14:30`. A person is `Ann Lee`, `Lee, Mrs A.` or `Ann Lee <4 Elm St>`. A list has `;` between its items.

| Letters | |
|-|-|
| **id**, **received**, **subject** | Each id is used once. |
| **from**, address | Whose complaint it is, even if a legislator sent it in |
| via | The legislator who forwarded it |
| questions | A list. Without it, the subject is the question. |
| kind | `letter` or `reminder`. If it's blank, a subject that begins like "Reminder", "Urgent reminder", "Second request" or "Follow-up" marks a reminder. |
| reference | The id of an earlier letter or reply, or a case number |
| urgent | `yes`, `no` or blank, ignoring case. See [Urgent letters](#urgent-letters). |

| Replies | |
|-|-|
| **id**, **sent**, **subject** | Rows may share an id, as in a mail merge. |
| **kind** | `answer`, `form` for a standard reply to many people, `acknowledgment` (or `ack`), or `copy` of an earlier answer |
| **to**, address, cc | `to` and `cc` are lists. `address` is for a `to` of one person. |
| answers | For a partial answer or a form, the list of questions that it answers |
| reference | The id of a letter or of the reply that it's a copy of, or a case number |

## Urgent letters
A letter with `yes` under `urgent` is due in `urgent_days`, or in its usual days if they're fewer. The word "urgent" in a subject marks nothing as urgent.

- When it joins a matter, in any way, its deadline becomes that of the matter, of every unanswered question there and of any that it adds. But a deadline that's already sooner stays, and a reminder's new question still has the matter's.
- Until they're answered, those questions read "urgent answer: " in the table of what's owed, as do those of an urgent letter that opens a matter. One that a later, ordinary letter adds isn't marked.
- Copies keep their deadlines and their wording, and letters are grouped and replies paired as usual.

## A clerk's decisions
A clerk settles doubts and corrects matches in a third file, which is read like the logs. Its columns are **date**, **decision**, **entry**, with and note.

    date,decision,entry,with,note
    2027-01-08,pair,R3,L7,
    2027-01-08,close,L6,,withdrawn

| Decision | entry | with | |
|-|-|-|-|
| pair | a reply | a letter | The reply also reaches that letter's matter, for each recipient who had written or forwarded there. It covers only what its kind would. |
| pair | a copy | a reply | It's a copy of that reply. Add a row for each answer that was sent. |
| unpair | a reply | a letter | The reply doesn't fit that letter's matter, and is otherwise paired as usual. |
| join | a letter | a letter | The later one joins the earlier one's matter. |
| separate | a letter | | It opens its own matter. |
| name | a name | a name | Both logs are read with the second for the first, ignoring case. In a subject, either names that person. |
| close | a letter | | Nothing is owed in its matter, for the reason in `note`, which is required. A later letter that joins the matter undoes this, and the old deadlines stand, unless it brings them forward. |
| checked | a letter or a reply | a person, or blank for all | Its doubts are hidden. Nothing that's owed changes. |

- Except for `name`, a decision covers only rows that are dated no later than itself. Where two conflict, the later date wins, and then the later line.
- One that can't be applied changes nothing, and is listed last among the entries to check. The reason is "no such entry", "the names don't fit" or "the reply was sent too early".

## The office's rules
The rules are a JSON file, and [example/rules.json](example/rules.json) has them all. Any that's left out has its default.

| Rule | Default | |
|-|-|-|
| answer_days | 20 | Working days to answer. Day 1 is the first one after the letter came. |
| forwarded_days | 10 | The same, for a letter that a legislator forwarded |
| urgent_days | 3 | The same, for an urgent letter, unless its usual days are fewer |
| copy_days | 5 | Working days to send a copy, from the answer or from the letter, whichever is later |
| workdays, holidays | Monday to Friday, none | |
| cutoff | none | What happens after this time, or on a day off, counts from the next working day. A row with no time is taken to be before it. |
| synonyms | none | Groups of phrases that mean the same, such as a campaign's slogan and its form reply's title |

## Limits
The program matches by names, subjects, references and dates, as [NOTES.md](NOTES.md) sets out. It can be wrong in the ways below, and most of them can take someone off the list with no doubt shown. `--show matters` shows what it matched, and `separate`, `unpair` and `pair` decisions put most mistakes right.

### Two writers are taken for one
- "Dr Lee" is taken for "Mrs Lee", "Ward 1 Residents" for "Ward 12 Residents", and "Mr and Mrs Lee" for "Mr and Mrs Tom Lee". So are namesakes with no address, such as every "Anonymous" on one subject. Log first names and addresses, or `separate` the later letter.
- Someone with "Sen" inside their name is taken for a senator, so an address doesn't tell them from a namesake. Use `separate`.
- If two senators share a surname, a letter via "Sen. Ortiz" is taken for either's, and shares their row. A reply that fits both is shown for checking. Log their first names.

### Two subjects or questions are taken for one
- Small words and word order don't count, so an answer on the bus "to York" also answers the one "from York", and "Flat 4, 2 Elm St" matches "Flat 2, 4 Elm St". A number just after "Your letter of 4 May" is dropped too. Number the questions in both logs, as in "1. Is there a bus to York?", or use `separate` or `unpair`.
- A short subject covers a longer one, so an answer on "Pension delay" also answers "Pension delay and rude staff". List each point in the letter's `questions`, and those that were answered in the reply's `answers`.
- A letter that cites an open one adds its new subject as a question, but a full answer or a form in that matter covers it. List what was answered in `answers` or, for a form, the new point in the letter's `questions`. Or `separate` the letter.
- A reminder that cites an id, or a letter that a clerk joins, doesn't add its subject to an open matter. List its point in `questions`, and what was answered in `answers`.
- "Follow-up care after hip operation" is taken for a reminder about "Hip operation". Log its `kind` as `letter`.

### A reply is credited to the wrong letter
Putting the right letter's id in the reply's `reference` avoids all of these.

- An account number outweighs the subject, so an answer on "Parking permit" under AC-1 answers the "Heating cut off" that has that number.
- A mail merge's id is a reference to everyone in it, so an answer that cites it may reach another of them through their legislator.
- Someone on the `cc` line of another's answer is taken to be answered too, if they wrote on the same subject.
- An answer to a legislator that names no known constituent may be paired by its subject alone. That happens with a surname alone in the subject, with "Mr Ray" on the `cc` line with no address, and with a councillor, who is never a constituent. It also happens with a name that's in no letter, which has to be logged first.
- A word that's placed and written like a first name is taken for one. "Rent for May and Ann Lee" names May Lee, and "May Park fair" names May Park. Writing "Rent for May: Ann Lee" avoids the first.

### Cells are misread
- "N/A" or "none" under `via` is taken for a legislator, "n/a" under `questions` for a question, and "nil" under `reference` for a case number. Leave such cells blank.
- A column whose heading isn't one of those above is ignored without a warning, so one headed "Urgent?" makes nothing urgent. Head it `urgent`.
- Two ditto marks (`"`) are read as a pair of quotes, which can swallow the rows between them. Write the value out.
- "Ann Lee, Bo Ray" is read as one person. Put `;` between people.

### A `close` takes more off the list than was meant
- It closes the whole matter, even letters that a later `join` puts with the closed one. To mark a duplicate, `join` it and remove the `close`.
- It ignores `with`, so it can't waive just a legislator's copy. The writer's unanswered questions would go too.

### An urgent letter after an answer may get only a copy
An urgent reminder or forwarded letter that fits an answered matter is owed only a copy of the old answer, in the usual days for a copy and with no mark. List its new point in `questions`, or `separate` it.

### Some matches are missed
These mostly leave someone on the list who has had their answer.

- There's no allowance for typos. A misspelt name takes a `name` decision, and two of those don't chain, so give each spelling the final name. Where a name stays in two subjects, as in a legislator's own letter about "Bob Ray" and a reply about "Robert Ray", they may need a `pair` too.
- A surname of several words needs hyphens, or the same spelling in both logs. "Sen. Van Hollen" isn't known as Sen. Chris Van Hollen, nor "Ann Lee, MD" as Ann Lee.
- Titles and filler words are English only, and "buses" or "wolves" needs a synonym to match its singular.

### A writer's name may count as part of the subject
It's left out of a reply's subject only if it's written once, in a form that their letters allow. So "Ann Park: road closure" doesn't fit Ann Park's "Park closure". But it does if she was logged only as "Mrs Park" or "A. Park", or wrote her name in the subject of a letter or a reminder that she sent directly. Log full names, or use `unpair`.

### Some large logs are slow
Time grows with the square of the writers whose names end in one word, such as thousands of firms that end in "Ltd", and of the letters via one legislator. Letters from 20,000 such firms take about half a minute, and so may 8,000 replies to one legislator. Leaving "Ltd" out of both logs avoids the first. Memory grows likewise with a matter's open questions, so 2,000 letters on different subjects that all cite one take about 1 GB.

## What's proved, and what's tested
Some of what the program does is proved, which means that it holds for every possible pair of logs. The rest is tested, on examples and on thousands of made-up logs. It's proved that:

- No letter is lost. Each is in exactly one matter.
- Nobody leaves the list until a reply has been sent to them after their letter came, unless a clerk closes their matter. An acknowledgment never takes anyone off.
- Each deadline is the working day that the office's rules give, and no reminder puts one off.
- No reply is lost. For each person on its `to` line, it's either put in a matter of theirs or shown for checking, until a clerk marks it as checked.

**It isn't proved that a reply is paired with the right letter.** A program that paired nothing and listed every reply for checking would pass the proofs, and so would one that ignored the replies' subjects. The proofs also rely on these jobs, which are only tested, and the [limits](#limits) give the known mistakes in them:

- Telling whether two entries are one person. All that's proved is that they never are if their surnames end in different words, or their written-out first names differ.
- Telling whom a reply is about, and whom a subject names.
- Matching subjects, questions and references, and so choosing which of a writer's matters a letter or a reply belongs to.
- Reading the logs, the rules and the decisions, including the `urgent` column, what marks a reminder, the time that's assumed for a row with none, and the default rules.
- Applying decisions: that each has its effect, in the right matter, which of two wins, and which can't be applied and why.

### Rule by rule
The numbers are those of the rules in [NOTES.md](NOTES.md). The rules hold whatever a clerk decides, except where a row says otherwise. A "wait" is a writer's or a legislator's wait to be sent the answer to one question. A copy is "unlabelled" if it doesn't say which answer it's a copy of.

| Rule | Proved | Only tested |
|-|-|-|
| Real answers (1, 2, 12) | An acknowledgment answers no question and ends no wait. Nor does a reply that was sent before the letter came. A matter counts as settled, with everyone answered, only if each of its letters has had a real reply since it came. | That a copy settles no more than its original did, so that a copy of an acknowledgment settles nothing |
| No restarts (3) | No letter or reply puts off a question's deadline. No letter puts off a copy's, or takes it off the list. A question's deadline is that of a letter in its matter, and a reminder's is used only if it came first, came from a legislator or is urgent. | |
| One matter (4) | Every letter is in exactly one matter. It joins one only if its writer is taken for the writer of an earlier letter there, and their name contradicts none of the others. | |
| Who waits (5) | The writer waits for every question in the matter, and a letter's sender for each that it lists. Once a letter that lists none is found to bring a new subject, that's added as a question. A wait is ended only by a logged reply with that person on its `to` or `cc` line. A matter has no reply that went to none of its people. A full answer ends the waits of those it's paired for. | What a letter that lists no questions waits for, and finding that its subject is new. Which questions a partial answer, a form or a copy covers. That one recipient isn't taken for two legislators. |
| The list (5) | The table of what's owed has every unanswered question, and everyone who is waiting for an answer that exists, unless a clerk closed their matter. It has nothing else, and the earliest deadline comes first. Each row has the right date, matter, name and question or answer, and says "urgent" just if its question is marked. | That each is listed just once. A row's address, its days late or left, and the "about" in a legislator's row. |
| Working days (6) | A letter's deadline is the working day that the rules give, counted from its arrival. It gets the days for a direct or a forwarded letter, or the urgent days if it's urgent and they're fewer, and one more if it missed the cutoff. A copy's is counted likewise, from the answer or the earliest waiting letter, whichever is later. | |
| Other constituents (7) | Once a reply is found to be about certain constituents, it reaches nobody else's matter through a legislator, unless its reference points there. A letter's id points only to that letter's matter or, for a copy, to one with a reply of the same id. A matter that a reply doesn't reach is left as it was. | That the constituents who were found are the ones that this check is given. Which matters a `pair` adds afterward. |
| No lost replies (8) | For each person on its `to` line, a reply is either paired in a matter that they wrote or forwarded, or listed under their name among the entries to check, until it's `checked`. A copy that may be of several answers counts as paired here. | That such a copy is listed. Doubts about the `cc` line. A doubt's wording, and the matters that it names. |
| A legislator's own letter (9) | Once a matter is found to be a legislator's own, a reply about constituents reaches it only if a subject there names one of them, or the reply's reference points there. | Finding those matters, and giving them to this check. Which matters a `pair` adds afterward. That the reply is otherwise paired as if there were no such letter, or else listed. |
| Unlabelled copies (10) | A copy ends each recipient's waits in a matter for one answer at most, unless it lists questions, cites a reply there or is paired with one by a clerk. Rows that share an id count as one answer. | That it does end the wait of someone who is owed just one. A copy of such a copy, and a later row of one that cites its own id. |
| Later mail (11) | A matter that a clerk has closed has no letter that's dated after the decision. A doubt is hidden only if its id has a `checked` that's dated no earlier than the doubt. | That a doubt has its row's date, and that a `checked` for one person hides only their doubts |
| Urgent letters (13, 14) | An urgent letter's deadline is within `urgent_days`, counted as in rule 6. The unanswered questions that it lists or adds, or that came earlier in its matter, are marked and due by then, whatever comes later. A question is marked only if an urgent letter asked it, or joined its matter afterward. A copy's deadline and wording don't depend on urgency. | Which of two letters that came together is the earlier, as on a day with no times logged. That marking a letter changes no matter, pairing, doubt or copy, and puts off no deadline. |
| Case numbers (15) | The matter that's chosen for a letter has a matching subject, or a letter that it cites. Or else the letter is a reminder that has no subject, or whose reference is a reply's id. | That the subjects and ids that are kept for a matter are those of its letters, and that only a `join` puts a letter anywhere else. That the reply had been sent by then. The doubt about a reminder that's kept apart. |
| Who an answer is for (16) | Nothing is proved. | All of it, and that a subject chooses among one constituent's forwarded matters |

`--as-of`, `--show matters` and laying a table out as text or CSV are also only tested. The program checks as it runs that the rules file has a workday and allows at least one day for each duty, and that positions in lists are in range.

### The tests
`stet prove --thorough` runs the proofs, and `stet test --thorough --scripts` runs the tests. Besides the examples for each module, there are these:

- src/clerk.tests is a second, plain version of the rules, with listed questions, references, namesakes, replies to legislators, urgent letters, a cutoff and a holiday. Its three tables are compared with the program's on over 6,000 drawn pairs of logs, and on 4,000 more with decisions. A `name` is checked by misspelling drawn logs, which must then make no difference. It's told what each name and subject means, so spellings, filler words, synonyms and names in letters' subjects have their own tests.
- src/harms.tests checks drawn mail and decisions for what must never happen, without asking that second version, which may share a mistake with the program.
- src/model.tests follows one person's mail on one subject, and src/legislators.tests checks drawn replies against whom they're really about, whoever is still waiting.
- src/people.tests checks that what another person with the same surname is called never changes whom a subject names, in fifteen layouts.
- test/large.py runs 120,000 letters, some of them urgent, through the built program, with and without 14,000 decisions.

## Where things are in src/
main.stet reads the files with logs.stet, and docket.stet goes through the mail in order of time. joining.stet chooses a matter for each letter. routing.stet does so for each reply, once aim.stet has found whom it's about. They look matters up in directory.stet, and rank them with choice.stet. matter.stet and copies.stet record who has been sent which answer, owed.stet works out what's left, and report.stet prints it. Names are compared in person.stet and found in subjects by naming.stet, and subjects are compared in topic.stet.
