# Reviews

Each review describes the program as it was then. Fixed since: bug 1 of the first review, bugs 1 and 2 of the second, and the owner's cases of a letter that cites an open one, "URGENT reminder" and a second answer that names nobody.

## 2027-01-09, after "Urgent letters get a short deadline"
I read the code, and ran the built program on about 80 hand-made logs: urgent letters against reminders, forwarded copies, replies and decisions; names and subjects that resemble each other; broken CSV, dates and rules; and a full disk. I also ran 3,000 drawn logs with decisions, with and without their urgent marks, and large logs of eleven shapes. Nothing panicked, and urgency changed only answers' deadlines and marks. I found no bug in the urgent rules, and four in reading names and subjects.

### Bugs, worst first
Each takes an unanswered question off the list, with "Entries to check: none". Run them with `--as-of 2027-01-08`, under these headers:

    id,received,from,via,subject
    id,sent,kind,to,subject

**1. A reply about one constituent answers another, whose first name is a word in its subject.**

    L1,2027-01-04,Ann Lee,,Water bill
    L2,2027-01-05,Bill Lee,Sen. Ortiz,Water bill

    R1,2027-01-06,answer,Ann Lee; Sen. Ortiz,Ann Lee: water bill

- Right: Bill Lee is still owed an answer by 2027-01-19, and R1 is shown for checking under Sen. Ortiz. That's rule 7 in NOTES.md, and it's what happens if he's called Bob.
- Got: his question counts as answered, and the office is told to send him a copy of Ann's answer.
- With R1 sent to the senator alone, the same happens to May Lee by "Your letter of 4 May: Ann Lee, pension delay", and to Maria Lee by "Sen. Maria Ortiz's constituent Ann Lee: pension". A copy about Ann likewise ends the senator's wait for Bill's answer.

**2. The "and" of "Mr and Mrs" counts as a first name, so two households become one.**

    L1,2027-01-04,Mr and Mrs Lee,,Noise
    L2,2027-01-05,Mr and Mrs Tom Lee <9 Oak Rd>,,Noise

    R1,2027-01-06,answer,Mr and Mrs Tom Lee <9 Oak Rd>,Noise

- Right: L1 is still owed an answer, and L2 is shown for checking, as with "Mr Lee" and "Mr Tom Lee". NOTES.md asks for the same first name or the same address, and these have neither.
- Got: nothing is owed.
- Likewise, an answer to Sen. Ortiz on "Ann Lee: roads and bridges" answers the "Roads and bridges" that the senator forwarded for Mr and Mrs Lee, against rule 7.

**3. A number that follows "Your letter of 4 May" is dropped from the subject.**

    L1,2027-01-04,Bo Ray,,Pothole at 12 Elm St

    R1,2027-01-06,answer,Bo Ray,Your letter of 4 May: 14 Elm St pothole

- Right: L1 is still owed an answer, and R1 is shown for checking, as with the subject "14 Elm St pothole". NOTES.md leaves out only the filler, and neither subject has all of the other's key words.
- Got: nothing is owed.
- "Your letter of 4 January: 2026 tax refund" closes "2025 tax refund" too.

**4. Someone with "Sen" inside their name is taken for a senator, so their address is ignored.**

    L1,2027-01-04,Anita Sen Gupta <4 Elm St>,,Noise
    L2,2027-01-05,Anita Sen Gupta <9 Oak Rd>,,Noise

    R1,2027-01-06,answer,Anita Sen Gupta <9 Oak Rd>,Noise

- Right: L1 is still owed an answer, and L2 is shown for checking, as with "Anita Das Gupta". By NOTES.md, namesakes whose addresses differ are two people.
- Got: nothing is owed.

### For the owner to decide
I saw each of these. They follow the notes, or could be meant, but could hurt someone.

Someone's complaint leaves the list, or never gets on it, and no doubt is shown:

- **A letter that cites an open one, and lists no questions, loses its own subject.** Ann Lee's urgent "Heating cut off" cites her "Parking permit". Only the parking question is listed, and an answer that names just that question clears both letters. The ticket accepts this for a `join`, but here no clerk has looked, and README.md's limits don't give it.
- **An urgent letter after an answer may get only a copy of that answer.** "Heating" was answered a year ago. A senator now forwards an urgent "Heating cut off". All that's owed is a copy of the old answer to the senator, in 5 days, unmarked. An urgent reminder likewise gets its writer only a copy.
- **An account number outweighs the subject.** Her "Heating cut off" has the reference AC-1, and her "Parking permit" has none. An answer on "Parking permit" under AC-1 closes the heating letter, and leaves the other.
- **A later `join` widens a `close`.** Close L2 as a duplicate, and two days later join it to L1. The unanswered L1 is then closed too.
- **A reply with no time answers all of that day's letters,** even an urgent one with a new question that came at 16:00.
- **The limits in README.md happen as it says:** "Mr Ray" on a `cc` line (though he got a doubt in my case), a name that's in no letter, a short subject, "Mrs Park", namesakes with no address, and a letter via "Sen. Ortiz". Filler makes a subject shorter than it looks, so an answer on "Parking problems" closes "IT problems". Every "Anonymous" on one subject, with no address to tell them apart, is one person.

A deadline may mislead:

- **The two open questions in NOTES.md can make a new question late before it was asked.** An urgent "Follow-up" that came yesterday adds one to a matter that was answered a year ago, and it's "259 late". An ordinary reminder's new question is "15 late" and unmarked the day after it came, because of an urgent letter that was answered on time.
- **With no times logged, the spelling of ids decides what's urgent.** If L8 and an urgent L9 come on one day, L8's question is marked and due in 3 days. If they're L9 and an urgent L10, L9's is unmarked and due in 20.
- **An urgent chaser that isn't recognized leaves the real question at 20 days.** The subject "URGENT reminder" opens a matter of its own, with no doubt shown.
- **A column headed "Urgent?" is ignored** without a warning, so nothing is urgent.
- **"N/A" or "none" under `via` is a legislator.** The letter gets 10 days, and a copy is owed to "N/A".

Speed: time also grows with the square of what one legislator forwards, even where references tell it apart. With an answer for each letter and a copy that cites it, 8,000 letters took 9 s, and 24,000 took 77 s on a busy machine.

## 2027-01-09, a second review of the same code
I looked where the first review didn't: references that several matters share, listed questions, repeated replies to a legislator, synonyms, `name` and `checked` decisions, names of groups and firms, and other scripts. I ran the built program on about 100 hand-made logs, on a log cut short at 230 places, on links, pipes and odd CSV, and on large logs of nine more shapes. Nothing panicked. I found eight bugs, none of which is listed above.

### Bugs, worst first
The first five take an unanswered question off the list, with "Entries to check: none". Run them with `--as-of 2027-01-08`, under these headers:

    id,received,from,via,subject,questions,reference
    id,sent,kind,to,cc,subject,answers,reference

**1. A reminder on another subject is merged by an account number, and its complaint is lost.**

    L1,2026-12-01,Ann Lee,,Parking permit,,AC-1
    L2,2027-01-04,Ann Lee,,Reminder: heating cut off,,AC-1

    R1,2027-01-06,answer,Ann Lee,,Parking permit,,

- Right: L2 opens its own matter, is still owed an answer, and is shown for checking, as it is with no references. NOTES.md says that a case number "doesn't merge letters on different subjects", and that a reminder "with a subject needs a matter on that subject".
- Got: nothing is owed.
- It happens even if she has an open "Heating cut off" with no reference. A senator who forwards that reminder is then owed a copy of the parking answer, and not of the heating one.

**2. An answer to a legislator on one subject answers the same constituent's other matter.**

    L1,2026-12-01,Ann Lee,Sen. Ortiz,Parking permit,,AC-1
    L2,2027-01-04,Ann Lee,Sen. Ortiz,Heating cut off,,AC-1

    R1,2026-12-07,answer,Ann Lee,Sen. Ortiz,Parking permit,,AC-1
    R2,2027-01-06,answer,Sen. Ortiz,,Ann Lee: parking permit,,AC-1

- Right: L2 is still owed an answer by 2027-01-18, and R2 is shown for checking, as it is if R2 goes to Ann. The references are equal, so by NOTES.md either the subject wins or it's a tie.
- Got: the heating letter counts as answered, and the office is told to send her a copy of R2.
- Likewise, once the heating letter has been answered, a copy to the senator on "Ann Lee: parking permit" under AC-1 ends the senator's wait for the heating answer.

**3. A partial answer that quotes one listed question closes another too.**

    L1,2027-01-04,Ann Lee,,Buses,Is there a bus to York?; Is there a bus from York?,

    R1,2027-01-06,answer,Ann Lee,,Buses,Is there a bus to York?,

- Right: "Is there a bus from York?" is still owed. The clerk listed two questions, and named one word for word, which is README.md's own way to avoid a loose match.
- Got: nothing is owed.
- "When will I pay?" closes "When will you pay?" too. And if a second letter asks "Why was I charged on 2026-12-11?" after a first asked about 2026-11-12, the new question is never listed.

**4. "Dr Lee" on a `cc` line is taken for Mrs Lee.**

    L1,2027-01-04,Mrs Lee <4 Elm St>,,Noise,,
    L2,2027-01-04,Bo Ray,,Noise,,

    R1,2027-01-06,answer,Bo Ray,Dr Lee,Noise,,

- Right: L1 is still owed an answer, and R1 is shown for checking, as with "Dr B. Lee". NOTES.md asks for the same first name or the same address, and warns that staff may share a surname.
- Got: Bo's answer closes her letter, and nothing is owed.
- Letters from "Rev. Lee" and "Dr Lee" become one person's too.

**5. A digit in a name is taken for an initial, so two writers become one.**

    L1,2027-01-04,Ward 1 Residents,,Noise,,
    L2,2027-01-05,Ward 12 Residents,,Noise,,

    R1,2027-01-06,answer,Ward 12 Residents,,Noise,,

- Right: L1 is still owed an answer, as it is if it's from "Ward 2 Residents". They're different groups, and nothing was sent to the first.
- Got: nothing is owed.
- "Tenant, Flat 1" and "Tenant, Flat 12" are merged too.

**6. Letters from firms take minutes.** Each firm writes one "Licence fee" letter from its own address, under its own name that ends in "Ltd". Five days later it's sent an answer that cites the letter's id.

- Right: a second or two. README.md's limit is for "mail that nothing tells apart", and here the names, addresses and references all differ. With a different last word in each name, 60,000 letters took 1.4 s.
- Got: 20,000 took 18 s, 40,000 took 85 s, and I stopped 60,000 after 150 s.

**7. A group of synonyms has no effect if its first phrase comes later in an earlier group.** The rules are `{"synonyms": [["Wolf management plan", "Save the wolves"], ["Save the wolves", "Stop the cull"]]}`.

    L1,2027-01-04,Ann Lee,,Stop the cull,,

    F1,2027-01-06,form,Ann Lee,,Save the wolves,,

- Right: nothing is owed, since the two phrases are in one group. That's what happens if the groups are swapped.
- Got: L1 is still owed an answer, and F1 "fits no letter".
- A second form for one slogan fails too, as with `["Hunting quota", "Save the wolves"]` for the second group.

**8. One copy is listed twice, with two deadlines.**

    L1,2027-01-04,Ann Lee,Sen. Ortiz,Pension,Why?; When?,

    R1,2027-01-05,answer,Ann Lee,,Pension,Why?,
    R1,2027-01-06,answer,Ann Lee,,Pension,When?,

- Right: the senator is owed one copy of R1, as when both rows have one date. By NOTES.md, "rows that share an id are one answer".
- Got: two rows that read "copy of R1, about Ann Lee", due on 2027-01-12 and 2027-01-13.

### For the owner to decide
I saw each of these. They follow the notes, or could be meant, but each takes someone off the list or hides a doubt.

Through a legislator:

- **A second answer that names nobody goes to whoever is still waiting.** Sen. Ortiz forwarded "Pension delay" for Ann and for Bo, and has had Ann's answer. Another answer to the senator on "Pension delay" answers Bo, with no doubt. It does so even if it has the id of Ann's answer. If a clerk pairs it with her letter, it still answers Bo, and the only doubt is under her name. A test asks for waiting to break such a tie, but NOTES.md says that it's a tie, and that pairing by subject needs "just one" matter that fits.
- **A mail merge's id is a reference to everyone in it.** Ann and Bo were both sent the acknowledgment A1. An answer to Ann and the senator, on "Ann Lee: heating" and citing A1, answers the "Parking" that the senator forwarded for Bo.
- **A councillor is never a constituent.** An answer to Cllr Bo Ray and Sen. Ortiz on "Bo Ray: pension delay" also answers Ann's forwarded "Pension delay", though Bo's letter is logged and he's named in full, as README.md advises.
- **A constituent may pass for their legislator.** A form to "Mr Smith <4 Elm St>" answers a letter on its subject that came via "Mr Smith MP".
- **Two `name` decisions don't chain.** After "Rob Ray" to "Bob Ray", and then "Bob Ray" to "Robert Ray", an answer to the senator on "Rob Ray: tax" names nobody, and answers Ann's "Tax".

Elsewhere:

- **A `cc` answers the person's own letter.** An answer to Ann on "Ann Lee: pension delay", with Bo on its `cc` line, closes Bo's "Pension delay".
- **A new letter that cites an old answer takes its id for a case number.** Her "Heating" cites R1, the answer on her pension. A "Correction" that cites R1 then closes the heating letter, while its real answer, under a new case number, isn't paired.
- **Numbers in a subject have no order.** An answer on "Flat 4, 2 Elm St" closes "Flat 2, 4 Elm St". Nor does a synonym's phrase, so "Blue badge" is found in "Blue car parked with no badge".
- **"Follow-up care after hip operation" is a reminder** of a "Hip operation" that was answered in June, so it gets only a copy of that answer.
- **Some stand-ins for a blank count.** "nil" under `reference` is a case number, so any answer to that writer with "nil" closes the letter. "n/a" under `questions` is listed in place of the subject.
- **A comma between recipients makes one person.** A form to "Ann Lee, Bo Ray" closes Bo Lee's letter, and leaves theirs.
- **A `close` ignores `with`.** Closing a letter "with" Sen. Ortiz, to waive the senator's copy, drops the writer's unanswered question too.
- **If both logs number their rows alike,** `checked` for reply 5 also hides the doubt about letter 5.
- **A stray quote can swallow rows.** If two rows have a ditto mark (`"`) in the last column, it's valid CSV, and the second letter is never listed.
