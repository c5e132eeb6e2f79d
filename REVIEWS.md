# Reviews

## 2027-01-09, after "Urgent letters get a short deadline"
I read the code, and ran the built program on about 80 hand-made logs: urgent letters against reminders, forwarded copies, replies and decisions; names and subjects that resemble each other; broken CSV, dates and rules; and a full disk. I also ran 3,000 drawn logs with decisions, with and without their urgent marks, and large logs of eleven shapes. Nothing panicked, and urgency changed only answers' deadlines and marks. I found no bug in the urgent rules, and four in reading names and subjects.

### Bugs, worst first
Each takes an unanswered question off the list, with "Entries to check: none". Run them with `--as-of 2027-01-08`, under these headers:

    id,received,from,via,subject
    id,sent,kind,to,subject

**1. A reply about one constituent answers another, whose first name is a word in its subject.**

    L1,2027-01-04,Ann Lee,,Water bill
    L2,2027-01-05,Bill Lee,Sen. Ortiz,Water bill

    R1,2027-01-06,answer,Ann Lee; Sen. Ortiz,Ann Lee: water bill

- Right: Bill Lee is still owed an answer by 2027-01-19, and R1 is shown for checking under Sen. Ortiz. That's rule 7 in NOTES.md, and it's what happens if he's called Bob.
- Got: his question counts as answered, and the office is told to send him a copy of Ann's answer.
- With R1 sent to the senator alone, the same happens to May Lee by "Your letter of 4 May: Ann Lee, pension delay", and to Maria Lee by "Sen. Maria Ortiz's constituent Ann Lee: pension". A copy about Ann likewise ends the senator's wait for Bill's answer.

**2. The "and" of "Mr and Mrs" counts as a first name, so two households become one.**

    L1,2027-01-04,Mr and Mrs Lee,,Noise
    L2,2027-01-05,Mr and Mrs Tom Lee <9 Oak Rd>,,Noise

    R1,2027-01-06,answer,Mr and Mrs Tom Lee <9 Oak Rd>,Noise

- Right: L1 is still owed an answer, and L2 is shown for checking, as with "Mr Lee" and "Mr Tom Lee". NOTES.md asks for the same first name or the same address, and these have neither.
- Got: nothing is owed.
- Likewise, an answer to Sen. Ortiz on "Ann Lee: roads and bridges" answers the "Roads and bridges" that the senator forwarded for Mr and Mrs Lee, against rule 7.

**3. A number that follows "Your letter of 4 May" is dropped from the subject.**

    L1,2027-01-04,Bo Ray,,Pothole at 12 Elm St

    R1,2027-01-06,answer,Bo Ray,Your letter of 4 May: 14 Elm St pothole

- Right: L1 is still owed an answer, and R1 is shown for checking, as with the subject "14 Elm St pothole". NOTES.md leaves out only the filler, and neither subject has all of the other's key words.
- Got: nothing is owed.
- "Your letter of 4 January: 2026 tax refund" closes "2025 tax refund" too.

**4. Someone with "Sen" inside their name is taken for a senator, so their address is ignored.**

    L1,2027-01-04,Anita Sen Gupta <4 Elm St>,,Noise
    L2,2027-01-05,Anita Sen Gupta <9 Oak Rd>,,Noise

    R1,2027-01-06,answer,Anita Sen Gupta <9 Oak Rd>,Noise

- Right: L1 is still owed an answer, and L2 is shown for checking, as with "Anita Das Gupta". By NOTES.md, namesakes whose addresses differ are two people.
- Got: nothing is owed.

### For the owner to decide
I saw each of these. They follow the notes, or could be meant, but could hurt someone.

Someone's complaint leaves the list, or never gets on it, and no doubt is shown:

- **A letter that cites an open one, and lists no questions, loses its own subject.** Ann Lee's urgent "Heating cut off" cites her "Parking permit". Only the parking question is listed, and an answer that names just that question clears both letters. The ticket accepts this for a `join`, but here no clerk has looked, and README.md's limits don't give it.
- **An urgent letter after an answer may get only a copy of that answer.** "Heating" was answered a year ago. A senator now forwards an urgent "Heating cut off". All that's owed is a copy of the old answer to the senator, in 5 days, unmarked. An urgent reminder likewise gets its writer only a copy.
- **An account number outweighs the subject.** Her "Heating cut off" has the reference AC-1, and her "Parking permit" has none. An answer on "Parking permit" under AC-1 closes the heating letter, and leaves the other.
- **A later `join` widens a `close`.** Close L2 as a duplicate, and two days later join it to L1. The unanswered L1 is then closed too.
- **A reply with no time answers all of that day's letters,** even an urgent one with a new question that came at 16:00.
- **The limits in README.md happen as it says:** "Mr Ray" on a `cc` line (though he got a doubt in my case), a name that's in no letter, a short subject, "Mrs Park", namesakes with no address, and a letter via "Sen. Ortiz". Filler makes a subject shorter than it looks, so an answer on "Parking problems" closes "IT problems". Every "Anonymous" on one subject, with no address to tell them apart, is one person.

A deadline may mislead:

- **The two open questions in NOTES.md can make a new question late before it was asked.** An urgent "Follow-up" that came yesterday adds one to a matter that was answered a year ago, and it's "259 late". An ordinary reminder's new question is "15 late" and unmarked the day after it came, because of an urgent letter that was answered on time.
- **With no times logged, the spelling of ids decides what's urgent.** If L8 and an urgent L9 come on one day, L8's question is marked and due in 3 days. If they're L9 and an urgent L10, L9's is unmarked and due in 20.
- **An urgent chaser that isn't recognized leaves the real question at 20 days.** The subject "URGENT reminder" opens a matter of its own, with no doubt shown.
- **A column headed "Urgent?" is ignored** without a warning, so nothing is urgent.
- **"N/A" or "none" under `via` is a legislator.** The letter gets 10 days, and a copy is owed to "N/A".

Speed: time also grows with the square of what one legislator forwards, even where references tell it apart. With an answer for each letter and a copy that cites it, 8,000 letters took 9 s, and 24,000 took 77 s on a busy machine.
