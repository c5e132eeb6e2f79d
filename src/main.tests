// These tests run the real main on a simulated machine.
import server/scenarios { CommandResult, run_command, write_file }
import ./clerk
import ./drawn { Mail }
import ./samples

const example_letters: [u8] = embed "../example/letters.csv"
const example_replies: [u8] = embed "../example/replies.csv"
const example_rules: [u8] = embed "../example/rules.json"
const example_report: [u8] = embed "../example/report.txt"

// The files that are on the machine. Any that a test doesn't give are the example's.
data Files {
  letters: Text = example_letters.utf8_lossy(),  // named "in"
  replies: Text = example_replies.utf8_lossy(),  // named "out"
  rules: Text = example_rules.utf8_lossy(),
  decided: Text = "",
}

fn on_machine(files: Files, scene: fn()) {
  scenarios.run(main, autostart: false, () => {
    write_file("in", files.letters)
    write_file("out", files.replies)
    write_file("rules", files.rules)
    write_file("decided", files.decided)
    scene()
  })
}

fn run_with(files: Files, command: Str) -> CommandResult {
  var result = CommandResult {}
  on_machine(files, () => { result = run_command(command) })
  result
}

fn example_on(date: Str, options: Str = "") -> CommandResult {
  run_with(Files {}, "in out --rules rules --as-of {date} {options}")
}

// Runs the command on rows that have the columns in samples.tests.
fn report_on(
  date: Str,
  letters: [Str],
  replies: [Str] = [],
  decisions: [Str] = [],
  rules: Str = "",
  options: Str = "",
) -> CommandResult {
  files = Files {
    letters: samples.letters_csv(letters),
    replies: samples.replies_csv(replies),
    rules,
    decided: samples.decisions_csv(decisions),
  }

  var command = "in out --as-of {date} {options}"
  if not rules.is_empty() { command.add(" --rules rules") }
  if not decisions.is_empty() { command.add(" --decisions decided") }
  run_with(files, command)
}

fn refusal(message: Str) -> CommandResult {
  CommandResult { exit_code: 2, stderr: "awaiting: {message}\n" }
}

test "the example" with scenarios {
  expect example_on("2027-01-08") == CommandResult { stdout: example_report.utf8_lossy() }
}

test "an earlier day's report leaves out later mail, and says so" with scenarios {
  result = example_on("2026-12-17")
  expect result.stdout.starts_with("Answers and copies owed on 2026-12-17: 4\n")
  expect result.stdout.ends_with("\nEntries to check: none\n")
  expect result.stderr
    == "awaiting: in: left out 3 rows dated after 2026-12-17, such as L5\n"
      + "awaiting: out: left out 3 rows dated after 2026-12-17, such as F1\n"
  expect example_on("2026-12-18").stdout.starts_with("Answers and copies owed on 2026-12-18: 2\n")
}

test "an answer is late from the day after its deadline" with scenarios {
  expect example_on("2026-12-29").stdout.contains("2026-12-30  1 left ")
  expect example_on("2026-12-30").stdout.contains("2026-12-30  due today ")
  expect example_on("2027-01-03").stdout.contains("2026-12-30  1 late ")
  result =
    run_with(Files { rules: `{"answer_days": 3}` }, "in out --rules rules --as-of 2026-12-05")
  expect result.stdout.contains("2026-12-04  late ")
}

test "bad input is refused, with no report" with scenarios {
  expect run_with(Files {}, "in missing") == refusal("missing: no such file or folder")
  expect run_with(Files {}, "out in") == refusal("out:1: there's no column 'received'")
  expect run_with(Files {}, "in in") == refusal("in:1: there's no column 'sent'")
  expect report_on("2027-01-08", [], rules: `{"workdays": []}`)
    == refusal(`rules: "workdays": needs at least one day`)
  expect run_with(Files {}, "in").exit_code == 2
}

test "every letter is shown under one matter, with the replies that answered it" with scenarios {
  expect example_on("2027-01-08", "--show matters --csv").stdout.lines().join("\n") == """
    Matter,State,Letter,Received,From,Kind,Answered by,Subject
    L1,partly answered,L1,2026-12-01,Ann Lee,letter,R2,Pension delay
    L1,partly answered,L4,2026-12-15,"Lee, Mrs A.",reminder,R2,Second request: pension delay
    L1,partly answered,L5,2026-12-21,Ann Lee,letter via Sen. Maria Ortiz,,Constituent Ann Lee: pension delay
    L2,closed,L2,2026-12-07,Bo Ray,letter,F1,Save the wolves
    L3,closed,L3,2026-12-08,Cy Diaz,letter,F1,Please save our wolves!
    L6,unanswered,L6,2026-12-22,Di Okafor,letter,,Save the wolves
    L7,unanswered,L7,2027-01-04,Ed Novak,letter,,Parking permit
    """
  expect example_on("2026-12-02", "--show matters").stdout.contains("L1      acknowledged  L1")
  expect example_on("2027-01-08", "--csv").exit_code == 2
}

test "a subject can't run in a spreadsheet or drive the terminal" with scenarios {
  letters = ["L1,04,Al,=1+1\u{1b}[2J"]
  expect report_on("2027-01-08", letters, options: "--show matters --csv").stdout.contains("'=1+1")
  result = report_on("2027-01-08", letters)
  expect result.exit_code == 0 and not result.stdout.contains("\u{1b}")
}

test "a doubt names five matters at most" with scenarios {
  letters = List.filled_by(7, at => "L{at},04,Al <{at} Elm St>,Tax")
  result = report_on("2027-01-08", letters, replies: ["R1,05,answer,Al,Tax"])
  expect result.stdout.ends_with("matters: L2, L3, L4, L5, L6 and 2 more\n")
}

test "a doubt says when a name fits two legislators" with scenarios {
  letters = ["L1,04,Al,Tax,Sen. Maria Ortiz", "L2,04,Al,Tax,Sen. Juan Ortiz"]
  expect report_on("2027-01-08", letters, replies: ["R1,05,answer,Sen. Ortiz,Tax"]).stdout
    .ends_with(
      "R1     Sen. Ortiz  reply not paired, since the name fits several legislators in L1\n"
    )
}

test "one constituent isn't credited with another's answer" with scenarios {
  files = Files {
    letters: """
      id,received,from,address,via,subject
      L1,2027-01-04,Ann Lee,4 Elm St,Sen. Ortiz,Pension delay
      L2,2027-01-05,Bo Ray,9 Oak Rd,Sen. Ortiz,Late pension payments
      """,
    replies: "id,sent,kind,to,subject\nR1,2027-01-08,answer,Sen. Ortiz,Bo Ray: pension delay",
  }

  expect run_with(files, "in out --as-of 2027-01-12").stdout == """
    Answers and copies owed on 2027-01-12: 2
    Due         Working days  Matter  Owed to  Address   What
    2027-01-18  4 left        L1      Ann Lee  4 Elm St  answer: Pension delay
    2027-01-19  5 left        L2      Bo Ray   9 Oak Rd  answer: Late pension payments

    Entries to check: 1
    Entry  Person      Doubt
    R1     Sen. Ortiz  reply not paired, but it may belong with L2

    """
}

test "the command prints what a plain clerk would, and leaves out later rows" (
  seed: u64,
  later: Mail,
) with scenarios {
  mail = drawn.busy_mail(seed, size: 10)
  files = Files {
    letters: mail.letters_csv() + in_february(later.letters_csv()),
    replies: mail.replies_csv() + in_february(later.replies_csv()),
    rules: drawn.rules,
  }

  command = "in out --rules rules --as-of 2027-01-{clerk.today} --csv --show"
  on_machine(files, () => {
    [waiting, doubts, matters] = ["waiting", "doubts", "matters"].map(
      view => run_command("{command} {view}").stdout
    ) else panic("there are three")
    expect clerk.printed(waiting, doubts, matters) == clerk.expected(mail)
  })
}

// Moves a log's rows a month on, and gives them other ids.
fn in_february(log: Str) -> Text {
  log.lines()[1..].map(row => "X{row.replace("2027-01-", "2027-02-")}\n").join("")
}

test "a copy whose deadline can't be written stops the report, and isn't left out" with scenarios {
  letters = ["L1,9999-01-04,Al,Tax,Sen. Ortiz"]
  expect report_on("9999-12-31", letters, replies: ["R1,9999-12-31,answer,Al,Tax"])
    == refusal("a deadline counted from 9999-12-31 would be after the year 9999")
}

test "a cc on a constituent's answer leaves a legislator's own letter waiting" with scenarios {
  result = report_on(
    "2027-01-12",
    ["L1,04,Sen. Ortiz,Pension delays", "L2,05,Bo Ray <9 Oak Rd>,Pension delay,Sen. Ortiz"],
    replies: ["R1,08,answer,Bo Ray,Pension delay,Sen. Ortiz"],
  )
  expect result.exit_code == 0 and result.stdout == """
    Answers and copies owed on 2027-01-12: 1
    Due         Working days  Matter  Owed to     Address  What
    2027-02-01  14 left       L1      Sen. Ortiz           answer: Pension delays

    Entries to check: none

    """
}

test "an answer under a constituent's name goes to their letter, not the legislator's"
    with scenarios {
  result = report_on(
    "2027-01-12",
    ["L1,04,Sen. Ortiz,Pension delays", "L2,05,Bo Ray <9 Oak Rd>,Pension delay,Sen. Ortiz"],
    replies: ["R1,08,answer,Sen. Ortiz,Bo Ray: pension delay"],
  )
  expect result.exit_code == 0 and result.stdout == """
    Answers and copies owed on 2027-01-12: 2
    Due         Working days  Matter  Owed to     Address   What
    2027-01-15  3 left        L2      Bo Ray      9 Oak Rd  copy of R1
    2027-02-01  14 left       L1      Sen. Ortiz            answer: Pension delays

    Entries to check: none

    """
}

test "a reply that fits only a legislator's own letter is shown for checking" with scenarios {
  result = report_on(
    "2027-01-12",
    ["L1,04,Sen. Ortiz,Pension delays", "L2,05,Bo Ray <9 Oak Rd>,Pension delay"],
    replies: ["R1,08,answer,Bo Ray,Pension delay,Sen. Ortiz"],
  )
  expect result.exit_code == 0 and result.stdout == """
    Answers and copies owed on 2027-01-12: 1
    Due         Working days  Matter  Owed to     Address  What
    2027-02-01  14 left       L1      Sen. Ortiz           answer: Pension delays

    Entries to check: 1
    Entry  Person      Doubt
    R1     Sen. Ortiz  reply not paired, but it may belong with L1

    """
}

test "a legislator's own letter is answered if it's cited, or names the constituent"
    with scenarios {
  result = report_on(
    "2027-01-12",
    [
      "L1,04,Sen. Ortiz,Pension delays",
      "L2,05,Bo Ray <9 Oak Rd>,Pension delay",
      "L3,05,Rep. Hale,Bo Ray: pension delay",
    ],
    replies: [
      "R1,08,answer,Sen. Ortiz,Bo Ray: pension delay,,,L1",
      "R2,08,answer,Rep. Hale,Bo Ray: pension delay",
    ],
  )
  expect result.exit_code == 0 and result.stdout == """
    Answers and copies owed on 2027-01-12: 1
    Due         Working days  Matter  Owed to  Address   What
    2027-02-02  15 left       L2      Bo Ray   9 Oak Rd  answer: Pension delay

    Entries to check: none

    """
}

test "a copy that doesn't say which of two answers it is ends neither wait" with scenarios {
  result = report_on(
    "2027-01-12",
    ["L1,04,Ann Lee <4 Elm St>,Pension delay,Sen. Ortiz,Why stopped?; When paid?"],
    replies: [
      "R1,06,answer,Ann Lee,Pension delay,,Why stopped?",
      "R2,08,answer,Ann Lee,Pension delay,,When paid?",
      "C1,11,copy,Sen. Ortiz,Ann Lee: pension delay",
    ],
  )
  expect result.exit_code == 0 and result.stdout == """
    Answers and copies owed on 2027-01-12: 2
    Due         Working days  Matter  Owed to     Address  What
    2027-01-13  1 left        L1      Sen. Ortiz           copy of R1, about Ann Lee
    2027-01-15  3 left        L1      Sen. Ortiz           copy of R2, about Ann Lee

    Entries to check: 1
    Entry  Person      Doubt
    C1     Sen. Ortiz  reply not paired, since it may be a copy of several answers: R1, R2

    """
}

test "each recipient of such a copy is judged separately, and a letter's id doesn't say"
    with scenarios {
  result = report_on(
    "2027-01-12",
    [
      "L1,04,Ann Lee <4 Elm St>,Pension delay,Sen. Ortiz,Why stopped?; When paid?",
      "L2,05,Ann Lee <4 Elm St>,Pension delay,Rep. Hale",
    ],
    replies: [
      "R1,06,answer,Ann Lee,Pension delay,Rep. Hale,Why stopped?",
      "R2,08,answer,Ann Lee,Pension delay,,When paid?",
      "C1,11,copy,Sen. Ortiz; Rep. Hale,Ann Lee: pension delay,,,L1",
    ],
  )
  expect result.exit_code == 0 and result.stdout == """
    Answers and copies owed on 2027-01-12: 2
    Due         Working days  Matter  Owed to     Address  What
    2027-01-13  1 left        L1      Sen. Ortiz           copy of R1, about Ann Lee
    2027-01-15  3 left        L1      Sen. Ortiz           copy of R2, about Ann Lee

    Entries to check: 1
    Entry  Person      Doubt
    C1     Sen. Ortiz  reply not paired, since it may be a copy of several answers: R1, R2

    """
}

test "a writer's name in a reply's subject isn't read as its topic" with scenarios {
  result = report_on("2027-01-12", ["L1,04,Ann Park <4 Elm St>,Park closure,Sen. Ortiz"], replies: [
    "R1,08,answer,Sen. Ortiz,Ann Park: road closure",
  ])
  expect result.exit_code == 0 and result.stdout == """
    Answers and copies owed on 2027-01-12: 1
    Due         Working days  Matter  Owed to   Address   What
    2027-01-18  4 left        L1      Ann Park  4 Elm St  answer: Park closure

    Entries to check: 1
    Entry  Person      Doubt
    R1     Sen. Ortiz  reply not paired, but it may belong with L1

    """
}

test "a reply with the name still answers its topic, or a direct letter that has the name too"
    with scenarios {
  result = report_on(
    "2027-01-12",
    ["L1,04,Ann Park <4 Elm St>,Park closure", "L2,05,Bo Ray <9 Oak Rd>,Bo Ray's pension"],
    replies: [
      "R1,08,answer,Ann Park,Ann Park: park closure",
      "R2,08,answer,Bo Ray,Bo Ray: pension delay",
    ],
  )
  expect result.exit_code == 0 and result.stdout == """
    Answers and copies owed on 2027-01-12: none

    Entries to check: none

    """
}

test "a writer's name isn't read as part of a synonym" with scenarios {
  result = report_on(
    "2027-01-08",
    ["L1,04,Ann Park,Park closure"],
    replies: ["R1,05,answer,Ann Park,Ann Park: road closure"],
    rules: `{"synonyms": [["Green space plan", "Park closure"]]}`,
  )
  expect result.stdout.contains("answer: Park closure")
}

test "under any synonyms, the writer's name in a subject makes no difference" with scenarios {
  topics = ["park closure", "road closure", "green space"]
  (asked, answered) = (each(topics), each(topics))
  group = each(`["green space", "park closure"]`, `["park closure", "green space"]`)
  (in_letter, in_reply) = each(("Ann Park: ", ""), ("", "Ann Park: "), ("Ann Park: ", "Ann Park: "))
  result = report_on(
    "2027-01-08",
    ["L1,04,Ann Park,{in_letter}{asked},Sen. Ortiz"],
    replies: ["R1,05,answer,Ann Park,{in_reply}{answered}"],
    rules: "\{\"synonyms\": [{group}]}",
  )
  is_same = (asked == "road closure") == (answered == "road closure")
  expect result.stdout.contains("copy of R1") == is_same
}

test "a decisions file that's missing or unreadable stops the run" with scenarios {
  expect example_on("2027-01-08", "--decisions lost") == refusal("lost: no such file or folder")
  expect report_on("2027-01-15", [], decisions: ["08,checked"])
    == refusal("decided:2: 'entry' is blank")
}

test "checked hides doubts up to its date, and a decision after the report is left out"
    with scenarios {
  result = report_on(
    "2027-01-15",
    ["L1,04,Ed Novak,Parking permit"],
    replies: [
      "R1,06,answer,Ed Novak,Building permit",
      "F1,07,form,Bo Ray,Wolves",
      "F1,07,form,Cy Diaz,Wolves",
      "F2,08,form,Di Okafor,Fees",
      "F2,13,form,Flo Gray,Fees",
    ],
    decisions: ["11,checked,R1", "11,checked,F1,Bo Ray", "11,checked,F2", "18,close,L1,,withdrawn"],
  )
  expect result.exit_code == 0 and result.stdout == """
    Answers and copies owed on 2027-01-15: 1
    Due         Working days  Matter  Owed to   Address  What
    2027-02-01  11 left       L1      Ed Novak           answer: Parking permit

    Entries to check: 2
    Entry  Person    Doubt
    F1     Cy Diaz   reply fits no letter that had arrived when it was sent
    F2     Flo Gray  reply fits no letter that had arrived when it was sent

    """
  expect result.stderr == "awaiting: decided: left out 1 row dated after 2027-01-15, such as L1\n"
}

test "a closed matter owes nothing, until a reminder undoes the closing" with scenarios {
  result = report_on(
    "2027-02-05",
    [
      "L1,04,Ann Lee,Pension delay,Sen. Ortiz",
      "L2,05,Bo Ray,Parking permit",
      "L3,06,Cy Diaz,Street lights",
      "L4,08,Di Okafor,Thank you",
      "L5,25,Bo Ray,Reminder: parking permit",
      "L6,26,Cy Diaz,Street lights",
    ],
    decisions: [
      "08,close,L1,,withdrawn",
      "08,close,L2,,answered by phone",
      "08,close,L3,,sent to the city",
      "08,close,L4,,no reply needed",
    ],
  )
  expect result.exit_code == 0 and result.stdout == """
    Answers and copies owed on 2027-02-05: 2
    Due         Working days  Matter  Owed to  Address  What
    2027-02-02  3 late        L2      Bo Ray            answer: Parking permit
    2027-02-23  12 left       L6      Cy Diaz           answer: Street lights

    Entries to check: none

    """
}

test "a closed matter shows its note, and still takes replies" with scenarios {
  result = report_on(
    "2027-02-05",
    [
      "L1,04,Ann Lee,Pension delay,Sen. Ortiz",
      "L2,05,Bo Ray,Parking permit",
      "L3,06,Cy Diaz,Street lights",
      "L4,08,Di Okafor,Thank you",
      "L5,25,Bo Ray,Reminder: parking permit",
      "L6,26,Cy Diaz,Street lights",
    ],
    replies: ["R1,12,answer,Ann Lee,Pension delay"],
    decisions: [
      "08,close,L1,,withdrawn",
      "08,close,L2,,answered by phone",
      "08,close,L3,,sent to the city",
      "08,close,L4,,no reply needed",
    ],
    options: "--show matters",
  )
  expect result.exit_code == 0 and result.stdout == """
    Letters in 5 matters: 6
    Matter  State                     Letter  Received    From       Kind                   Answered by  Subject
    L1      closed: withdrawn         L1      2027-01-04  Ann Lee    letter via Sen. Ortiz  R1           Pension delay
    L2      unanswered                L2      2027-01-05  Bo Ray     letter                              Parking permit
    L2      unanswered                L5      2027-01-25  Bo Ray     reminder                            Reminder: parking permit
    L3      closed: sent to the city  L3      2027-01-06  Cy Diaz    letter                              Street lights
    L4      closed: no reply needed   L4      2027-01-08  Di Okafor  letter                              Thank you
    L6      unanswered                L6      2027-01-26  Cy Diaz    letter                              Street lights

    """
}

test "a closing with no note stops the run" with scenarios {
  expect report_on("2027-01-15", ["L1,04,Ann Lee,Pension delay"], decisions: [
    "08,checked,L1", "08,close,L1",
  ]) == refusal("decided:3: 'note' is blank")
}

test "letters are separated and joined, and a reply is unpaired" with scenarios {
  result = report_on(
    "2027-01-15",
    [
      "L1,04,Anonymous,Noise",
      "L2,05,Anonymous,Noise",
      "L3,06,Ann Lee <4 Elm St>,Pension delay",
      "L4,07,Ed Novak,Permit and rude staff",
      "L5,12,Ann Lee <4 Elm St>,Reminder: my retirement money",
    ],
    replies: ["R1,11,answer,Ed Novak,Permit"],
    decisions: ["13,separate,L2", "13,join,L3,L5", "13,unpair,R1,L4"],
  )
  expect result.exit_code == 0 and result.stdout == """
    Answers and copies owed on 2027-01-15: 4
    Due         Working days  Matter  Owed to    Address   What
    2027-02-01  11 left       L1      Anonymous            answer: Noise
    2027-02-02  12 left       L2      Anonymous            answer: Noise
    2027-02-03  13 left       L3      Ann Lee    4 Elm St  answer: Pension delay
    2027-02-04  14 left       L4      Ed Novak             answer: Permit and rude staff

    Entries to check: 1
    Entry  Person    Doubt
    R1     Ed Novak  reply fits no letter that had arrived when it was sent

    """
}

test "decisions that can't be applied are listed, and overrule no others" with scenarios {
  result = report_on(
    "2027-01-15",
    ["L1,04,Ann Lee,Pension delay", "L2,05,Bo Ray,Parking permit", "L3,11,Cy Diaz,Street lights"],
    replies: [
      "A1,06,ack,Ann Lee,Welcome",
      "R1,07,answer,Bo Ray,Resident badge",
      "R2,08,answer,Cy Diaz,Street lights",
    ],
    decisions: [
      "12,pair,A1,L1",
      "12,pair,R2,L3",
      "12,pair,R1,L1",
      "13,pair,R1,L2",
      "12,unpair,R1,L2",
      "08,close,L3,,withdrawn",
      "12,join,L2,L1",
      "13,checked,R2",
    ],
  )
  expect result.exit_code == 0 and result.stdout == """
    Answers and copies owed on 2027-01-15: 2
    Due         Working days  Matter  Owed to  Address  What
    2027-02-01  11 left       L1      Ann Lee           answer: Pension delay
    2027-02-08  16 left       L3      Cy Diaz           answer: Street lights

    Entries to check: 4
    Entry  Person  Doubt
    R2             decision on line 3 not applied: the reply was sent too early
    R1             decision on line 4 not applied: the names don't fit
    L3             decision on line 7 not applied: no such entry
    L2             decision on line 8 not applied: the names don't fit

    """
}

test "replies are paired with letters, and a copy with its answer" with scenarios {
  result = report_on(
    "2027-01-13",
    [
      "L1,04,Ann Lee <4 Elm St>,Late pension payments,Sen. Ortiz",
      "L2,04,Bo Ray <9 Oak Rd>,Pension delay,Sen. Ortiz",
      "L3,05,Cy Diaz,Parking permit",
      "L4,05,Cy Diaz,Street lights",
      "L5,06,Di Okafor,Tax refund,Rep. Hale,Why so little?; When paid?",
    ],
    replies: [
      "R1,08,answer,Sen. Ortiz,Ann Lee: pension delay",
      "R2,08,answer,Cy Diaz,Parking permit",
      "R3,07,answer,Di Okafor,Tax refund,,Why so little?",
      "R4,12,answer,Di Okafor,Tax refund,,When paid?",
      "C1,13,copy,Rep. Hale,Di Okafor: tax refund",
    ],
    decisions: ["11,pair,R1,L1", "11,pair,R2,L4,it answers both letters", "13,pair,C1,R3"],
  )
  expect result.exit_code == 0 and result.stdout == """
    Answers and copies owed on 2027-01-13: 3
    Due         Working days  Matter  Owed to    Address   What
    2027-01-15  2 left        L1      Ann Lee    4 Elm St  copy of R1
    2027-01-18  3 left        L2      Bo Ray     9 Oak Rd  answer: Pension delay
    2027-01-19  4 left        L5      Rep. Hale            copy of R4, about Di Okafor

    Entries to check: none

    """
}

test "a name is replaced in both logs, and its address stays" with scenarios {
  result = report_on(
    "2027-01-15",
    [
      "L1,04,Ann Thompson <4 Elm St>,Pension delay,Sen. Chris Van Hollen",
      "L2,05,Bob Ray <9 Oak Rd>,Parking permit",
    ],
    replies: [
      "R1,11,answer,ANN THOMSON <4 Elm St>,Pension delay,Sen. Van Hollen",
      "R2,11,answer,Robert Ray <2 Ash Lane>,Parking permit",
    ],
    decisions: [
      "06,name,Ann Thomson,Ann Thompson",
      "06,name,Sen. Van Hollen,Sen. Chris Van Hollen",
      "06,name,Bob Ray,Robert Ray",
    ],
  )
  expect result.exit_code == 0 and result.stdout == """
    Answers and copies owed on 2027-01-15: 1
    Due         Working days  Matter  Owed to     Address   What
    2027-02-02  12 left       L2      Robert Ray  9 Oak Rd  answer: Parking permit

    Entries to check: 1
    Entry  Person      Doubt
    R2     Robert Ray  reply not paired, but it may belong with L2

    """
}

test "an unknown mark of urgency, or no urgent days, stops the run" with scenarios {
  expect report_on("2027-01-12", [
    "L1,04,Ann Lee,Pension delay,,,,no",
    "L2,05,Bo Ray,Heating cut off,,,,very",
  ]) == refusal("in:3: 'urgent' should be yes, no or blank, not 'very'")
  result =
    report_on("2027-01-12", ["L1,04,Ann Lee,Pension delay,,,,yes"], rules: `{"urgent_days": 0}`)
  expect result.exit_code == 2 and result.stdout.is_empty()
  expect result.stderr.starts_with(`awaiting: rules: "urgent_days": `)
}

test "urgent letters are due first, and are marked" with scenarios {
  result = report_on(
    "2027-01-12",
    [
      "L1,04,Ann Lee,Pension delay,,,,no",
      "L2,05,Di Okafor,Urgent: parking permit",
      "L3,06,Bo Ray,Heating cut off,,,,yes",
      "L4,07,Cy Diaz,Eviction,Sen. Ortiz,,,YES",
    ],
    replies: ["A1,07,ack,Bo Ray,Heating cut off"],
  )
  expect result.exit_code == 0 and result.stdout == """
    Answers and copies owed on 2027-01-12: 4
    Due         Working days  Matter  Owed to    Address  What
    2027-01-11  1 late        L3      Bo Ray              urgent answer: Heating cut off
    2027-01-12  due today     L4      Cy Diaz             urgent answer: Eviction
    2027-02-01  14 left       L1      Ann Lee             answer: Pension delay
    2027-02-02  15 left       L2      Di Okafor           answer: Urgent: parking permit

    Entries to check: none

    """
}

test "urgent days are counted with the cutoff and the holidays" with scenarios {
  result = report_on(
    "2027-01-08",
    ["L1,07 16:00,Ann Lee,Pension delay,,,,yes", "L2,07 17:30,Bo Ray,Heating cut off,,,,yes"],
    rules: `{"urgent_days": 2, "cutoff": "17:00", "holidays": ["2027-01-11"]}`,
  )
  expect result.exit_code == 0 and result.stdout == """
    Answers and copies owed on 2027-01-08: 2
    Due         Working days  Matter  Owed to  Address  What
    2027-01-12  1 left        L1      Ann Lee           urgent answer: Pension delay
    2027-01-13  2 left        L2      Bo Ray            urgent answer: Heating cut off

    Entries to check: none

    """
}

test "an urgent letter keeps its usual days if they're fewer" with scenarios {
  result = report_on(
    "2027-01-05",
    ["L1,04,Ann Lee,Pension delay,,,,yes", "L2,04,Bo Ray,Heating cut off,Sen. Ortiz,,,yes"],
    rules: `{"urgent_days": 5, "forwarded_days": 2}`,
  )
  expect result.exit_code == 0 and result.stdout == """
    Answers and copies owed on 2027-01-05: 2
    Due         Working days  Matter  Owed to  Address  What
    2027-01-06  1 left        L2      Bo Ray            urgent answer: Heating cut off
    2027-01-11  4 left        L1      Ann Lee           urgent answer: Pension delay

    Entries to check: none

    """
}

test "an urgent reminder covers every open question, but not a later one" with scenarios {
  result = report_on(
    "2027-01-12",
    [
      "L1,04,Ann Lee,Pension delay,,Why stopped?; When paid?; Who decided?",
      "L2,11,Ann Lee,Reminder: pension delay,,When paid?; Any advance?,,yes",
      "L3,12,Ann Lee,Pension delay,,Which tax code?",
    ],
    replies: ["R1,06,answer,Ann Lee,Pension delay,,Why stopped?"],
  )
  expect result.exit_code == 0 and result.stdout == """
    Answers and copies owed on 2027-01-12: 4
    Due         Working days  Matter  Owed to  Address  What
    2027-01-14  2 left        L1      Ann Lee           urgent answer: When paid?
    2027-01-14  2 left        L1      Ann Lee           urgent answer: Who decided?
    2027-01-14  2 left        L1      Ann Lee           urgent answer: Any advance?
    2027-02-09  20 left       L1      Ann Lee           answer: Which tax code?

    Entries to check: none

    """
}

test "an urgent second letter or forwarded copy hurries answers, but not copies" with scenarios {
  result = report_on(
    "2027-01-12",
    [
      "L1,04,Ann Lee,Pension delay",
      "L2,04,Bo Ray,Heating cut off",
      "L3,05,Cy Diaz,Eviction",
      "L4,08,Bo Ray,Heating cut off,,,,yes",
      "L5,11,Ann Lee,Pension delay,Sen. Ortiz,,,yes",
      "L6,11,Cy Diaz,Eviction,Rep. Hale,,,yes",
    ],
    replies: ["R1,06,answer,Ann Lee,Pension delay"],
  )
  expect result.exit_code == 0 and result.stdout == """
    Answers and copies owed on 2027-01-12: 3
    Due         Working days  Matter  Owed to     Address  What
    2027-01-13  1 left        L2      Bo Ray               urgent answer: Heating cut off
    2027-01-14  2 left        L3      Cy Diaz              urgent answer: Eviction
    2027-01-18  4 left        L1      Sen. Ortiz           copy of R1, about Ann Lee

    Entries to check: none

    """
}

test "urgency follows a letter that's joined or separated" with scenarios {
  result = report_on(
    "2027-01-12",
    [
      "L1,04,Ann Lee,Pension delay",
      "L2,05,Bo Ray,Heating cut off",
      "L3,08,Ann Lee,No money for rent,,,,yes",
      "L4,11,Bo Ray,Heating cut off,,,,yes",
    ],
    decisions: ["12,join,L3,L1", "12,separate,L4"],
  )
  expect result.exit_code == 0 and result.stdout == """
    Answers and copies owed on 2027-01-12: 3
    Due         Working days  Matter  Owed to  Address  What
    2027-01-13  1 left        L1      Ann Lee           urgent answer: Pension delay
    2027-01-14  2 left        L4      Bo Ray            urgent answer: Heating cut off
    2027-02-02  15 left       L2      Bo Ray            answer: Heating cut off

    Entries to check: none

    """
}

test "an urgent letter undoes a closing, and is marked though it has no subject" with scenarios {
  result = report_on(
    "2027-01-12",
    ["L1,04,Al", "L2,11,Al,Reminder,,,,yes"],
    decisions: ["05,close,L1,,withdrawn"],
    options: "--show waiting --csv",
  )
  expect result.stdout.lines()[1..] == ["2027-01-14,2 left,L1,Al,,urgent answer: (no subject)"]
}

test "an account number doesn't swallow a reminder on another subject" with scenarios {
  result = report_on(
    "2027-01-08",
    [
      "L1,2026-12-01,Ann Lee,Parking permit,,,AC-1",
      "L2,04,Ann Lee,Reminder: heating cut off,,,AC-1",
      "L3,2026-12-01,Bo Ray,Parking permit,,,AC-2",
      "L4,2026-12-22,Bo Ray,Heating cut off",
      "L5,05,Bo Ray,Reminder: heating cut off,,,AC-2",
      "L6,2026-12-23,Cy Diaz,Tax refund,,,AC-3",
      "L7,2026-12-24,Cy Diaz,Street lights",
      "L8,05,Cy Diaz,Reminder,,,AC-3",
    ],
    replies: [
      "R1,2026-12-07,answer,Bo Ray,Parking permit,,,AC-2",
      "R2,06,answer,Ann Lee,Parking permit",
    ],
  )
  expect result.exit_code == 0 and result.stdout == """
    Answers and copies owed on 2027-01-08: 4
    Due         Working days  Matter  Owed to  Address  What
    2027-01-19  7 left        L4      Bo Ray            answer: Heating cut off
    2027-01-20  8 left        L6      Cy Diaz           answer: Tax refund
    2027-01-21  9 left        L7      Cy Diaz           answer: Street lights
    2027-02-01  16 left       L2      Ann Lee           answer: Reminder: heating cut off

    Entries to check: 1
    Entry  Person   Doubt
    L2     Ann Lee  letter kept apart, but it may belong with L1

    """
}

test "a reply to a legislator goes to the constituent's matter on its subject" with scenarios {
  result = report_on(
    "2027-01-08",
    [
      "L1,2026-12-01,Ann Lee,Parking permit,Sen. Ortiz,,AC-1",
      "L2,04,Ann Lee,Heating cut off,Sen. Ortiz,,AC-1",
      "L3,2026-12-01,Bo Ray,Parking permit,Rep. Hale,,AC-2",
      "L4,04,Bo Ray,Heating cut off,Rep. Hale,,AC-2",
    ],
    replies: [
      "R1,2026-12-07,answer,Ann Lee,Parking permit,Sen. Ortiz,,AC-1",
      "R2,2026-12-07,answer,Bo Ray,Parking permit,Rep. Hale,,AC-2",
      "R3,05,answer,Bo Ray,Heating cut off,,,AC-2",
      "R4,06,answer,Sen. Ortiz,Ann Lee: parking permit,,,AC-1",
      "C1,07,copy,Rep. Hale,Bo Ray: parking permit,,,AC-2",
    ],
  )
  expect result.exit_code == 0 and result.stdout == """
    Answers and copies owed on 2027-01-08: 2
    Due         Working days  Matter  Owed to    Address  What
    2027-01-12  2 left        L4      Rep. Hale           copy of R3, about Bo Ray
    2027-01-18  6 left        L2      Ann Lee             answer: Heating cut off

    Entries to check: 2
    Entry  Person   Doubt
    R4     Ann Lee  reply paired with L1, where it settles nothing
    C1     Bo Ray   reply paired with L3, where it settles nothing

    """
}

test "a second answer to a legislator isn't for whoever is still waiting" with scenarios {
  result = report_on(
    "2027-01-08",
    [
      "L1,04,Ann Lee,Pension delay,Sen. Ortiz",
      "L2,04,Bo Ray,Pension delay,Sen. Ortiz",
      "L3,2026-12-01,Cy Diaz,Tax refund,Rep. Hale",
      "L4,04,Cy Diaz,Tax refund",
      "L5,05,Cy Diaz,Tax refund,Rep. Hale",
    ],
    replies: [
      "R1,05,answer,Ann Lee,Pension delay,Sen. Ortiz",
      "R2,06,answer,Sen. Ortiz,Pension delay",
      "R3,2026-12-07,answer,Cy Diaz,Tax refund,Rep. Hale",
      "R4,07,answer,Rep. Hale,Tax refund",
    ],
  )
  expect result.exit_code == 0 and result.stdout == """
    Answers and copies owed on 2027-01-08: 2
    Due         Working days  Matter  Owed to  Address  What
    2027-01-14  4 left        L4      Cy Diaz           copy of R4
    2027-01-18  6 left        L2      Bo Ray            answer: Pension delay

    Entries to check: 1
    Entry  Person      Doubt
    R2     Sen. Ortiz  reply not paired, since it fits several matters: L1, L2

    """
}

test "a clerk's pair settles such an answer, and it answers nobody else" with scenarios {
  result = report_on(
    "2027-01-08",
    [
      "L1,04,Ann Lee,Pension delay,Sen. Ortiz",
      "L2,04,Bo Ray,Pension delay,Sen. Ortiz",
      "L3,04,Cy Diaz,Tax refund,Rep. Hale",
      "L4,04,Di Okafor,Tax refund,Rep. Hale",
    ],
    replies: [
      "R1,05,answer,Ann Lee,Pension delay,Sen. Ortiz",
      "R2,06,answer,Sen. Ortiz,Pension delay",
      "R3,05,answer,Cy Diaz,Tax refund,Rep. Hale",
      "R4,06,answer,Rep. Hale,Tax refund",
    ],
    decisions: ["07,pair,R2,L1,a correction", "07,pair,R4,L4"],
    options: "--show waiting",
  )
  expect result.exit_code == 0 and result.stdout == """
    Answers and copies owed on 2027-01-08: 2
    Due         Working days  Matter  Owed to    Address  What
    2027-01-13  3 left        L4      Di Okafor           copy of R4
    2027-01-18  6 left        L2      Bo Ray              answer: Pension delay

    """
}

test "a word in a subject doesn't name another constituent with the same surname" with scenarios {
  result = report_on(
    "2027-01-08",
    [
      "L1,04,Ann Lee,Water bill",
      "L2,05,Bill Lee,Water bill,Sen. Ortiz",
      "L3,06,Bo Ray,Pension delay",
      "L4,06,May Ray,Pension delay,Rep. Hale",
    ],
    replies: [
      "R1,06,answer,Ann Lee; Sen. Ortiz,Ann Lee: water bill",
      "R2,07,answer,Rep. Hale,Bo Ray: pension delay since May",
    ],
  )
  expect result.exit_code == 0 and result.stdout == """
    Answers and copies owed on 2027-01-08: 3
    Due         Working days  Matter  Owed to   Address  What
    2027-01-19  7 left        L2      Bill Lee           answer: Water bill
    2027-01-20  8 left        L4      May Ray            answer: Pension delay
    2027-02-03  18 left       L3      Bo Ray             answer: Pension delay

    Entries to check: 2
    Entry  Person      Doubt
    R1     Sen. Ortiz  reply fits no letter that had arrived when it was sent
    R2     Rep. Hale   reply fits no letter that had arrived when it was sent

    """
}

test "two first names may share a surname in a subject, and a third word names nobody"
    with scenarios {
  result = report_on(
    "2027-01-08",
    [
      "L1,04,Ann Lee,Road closure in May,Sen. Ortiz",
      "L2,05,Bill Lee,Road closure,Sen. Ortiz",
      "L3,06,May Lee,Road closure,Sen. Ortiz",
    ],
    replies: ["F1,07,form,Sen. Ortiz,Ann and Bill Lee: road closure in May"],
  )
  expect result.exit_code == 0 and result.stdout == """
    Answers and copies owed on 2027-01-08: 3
    Due         Working days  Matter  Owed to   Address  What
    2027-01-14  4 left        L1      Ann Lee            copy of F1
    2027-01-14  4 left        L2      Bill Lee           copy of F1
    2027-01-20  8 left        L3      May Lee            answer: Road closure

    Entries to check: none

    """
}

test "a letter that cites an open one keeps its own subject" with scenarios {
  result = report_on(
    "2027-01-08",
    [
      "L1,04,Ann Lee,Parking permit",
      "L2,05,Ann Lee,Heating cut off,,,L1,yes",
      "L3,04,Bo Ray,Tax refund",
      "L4,06,Bo Ray,Street lights,,,L3",
      "L5,05,Cy Diaz,Pension delay",
      "L6,06,Cy Diaz,Reminder: my retirement money,,,L5",
      "L7,07,Cy Diaz,Pension delay again,,,L5",
    ],
    replies: ["R1,06,answer,Ann Lee,Parking permit,,Parking permit"],
  )
  expect result.exit_code == 0 and result.stdout == """
    Answers and copies owed on 2027-01-08: 4
    Due         Working days  Matter  Owed to  Address  What
    2027-01-08  due today     L1      Ann Lee           urgent answer: Heating cut off
    2027-02-01  16 left       L3      Bo Ray            answer: Tax refund
    2027-02-02  17 left       L5      Cy Diaz           answer: Pension delay
    2027-02-03  18 left       L3      Bo Ray            answer: Street lights

    Entries to check: none

    """
}

test "an urgent reminder gets no fresh deadline" with scenarios {
  result = report_on(
    "2027-01-08",
    [
      "L1,2026-12-01,Ann Lee,Heating",
      "L2,04,Ann Lee,Urgent reminder",
      "L3,04,Bo Ray,Heating cut off",
      "L4,06,Bo Ray,Reminder - URGENT,,,,yes",
      "L5,2026-12-01,Cy Diaz,Pension delay",
      "L6,05,Cy Diaz,Urgent second request: pension",
      "L7,04,Di Okafor,Care home fees",
      "L8,05,Di Okafor,Urgent care",
    ],
    replies: ["R1,2026-12-07,answer,Cy Diaz,Pension delay"],
  )
  expect result.exit_code == 0 and result.stdout == """
    Answers and copies owed on 2027-01-08: 5
    Due         Working days  Matter  Owed to    Address  What
    2026-12-29  8 late        L1      Ann Lee             answer: Heating
    2027-01-11  1 left        L3      Bo Ray              urgent answer: Heating cut off
    2027-01-12  2 left        L5      Cy Diaz             copy of R1
    2027-02-01  16 left       L7      Di Okafor           answer: Care home fees
    2027-02-02  17 left       L8      Di Okafor           answer: Urgent care

    Entries to check: 1
    Entry  Person     Doubt
    L8     Di Okafor  letter kept apart, but it may belong with L7

    """
}

test "the office's own week, holidays and synonyms are followed" with scenarios {
  result = report_on(
    "2027-01-12",
    [
      "L1,04,Ann Lee,Save the wolves",
      "L2,04,Bo Ray,Save the wolves,Sen. Ortiz",
      "L3,05,Cy Diaz,Save the wolves,,Who pays for my sheep?",
      "L4,07,Di Okafor,Save the wolves",
    ],
    replies: ["F1,06,form,Ann Lee; Bo Ray; Cy Diaz,Wolf management plan"],
    rules: `{"answer_days": 5, "copy_days": 2, "holidays": ["2027-01-10"],`
      + `"workdays": ["sunday", "monday", "tuesday", "wednesday", "thursday"],`
      + `"synonyms": [["Wolf management plan", "Save the wolves"]]}`,
  )
  expect result.exit_code == 0 and result.stdout == """
    Answers and copies owed on 2027-01-12: 3
    Due         Working days  Matter  Owed to     Address  What
    2027-01-11  1 late        L2      Sen. Ortiz           copy of F1, about Bo Ray
    2027-01-13  1 left        L3      Cy Diaz              answer: Who pays for my sheep?
    2027-01-17  3 left        L4      Di Okafor            answer: Save the wolves

    Entries to check: 1
    Entry  Person   Doubt
    F1     Cy Diaz  reply paired with L3, where it settles nothing

    """
}

test "each state of a matter is shown" with scenarios {
  result = report_on(
    "2027-01-08",
    [
      "L1,04,Ann Lee,Tax refund",
      "L2,04,Bo Ray,Parking permit",
      "L3,04,Cy Diaz,Pension delay,,Why stopped?; When paid?",
      "L4,05,Di Okafor,Street lights,Sen. Ortiz",
      "L5,05,Ed Novak,Noise",
      "L6,05,Flo Gray,Bus fares",
    ],
    replies: [
      "A1,05,ack,Bo Ray,Parking permit",
      "R1,06,answer,Cy Diaz,Pension delay,,Why stopped?",
      "R2,06,answer,Di Okafor,Street lights",
      "R3,07,answer,Ed Novak,Noise",
    ],
    decisions: ["07,close,L6,,withdrawn"],
    options: "--show matters",
  )
  expect result.exit_code == 0 and result.stdout == """
    Letters in 6 matters: 6
    Matter  State              Letter  Received    From       Kind                   Answered by  Subject
    L1      unanswered         L1      2027-01-04  Ann Lee    letter                              Tax refund
    L2      acknowledged       L2      2027-01-04  Bo Ray     letter                              Parking permit
    L3      partly answered    L3      2027-01-04  Cy Diaz    letter                 R1           Pension delay
    L5      closed             L5      2027-01-05  Ed Novak   letter                 R3           Noise
    L6      closed: withdrawn  L6      2027-01-05  Flo Gray   letter                              Bus fares
    L4      copy owed          L4      2027-01-05  Di Okafor  letter via Sen. Ortiz  R2           Street lights

    """
}

test "each doubt about a tie or a lone reminder is worded" with scenarios {
  result = report_on(
    "2027-01-08",
    [
      "L1,04,Ann Lee,Pension delay,Rep. Hale",
      "L2,04,Bo Ray,Pension delay,Rep. Hale",
      "L3,04,Cy Diaz,Pension delay,Rep. Hale",
      "L4,04,Di Okafor,Pension delay,Rep. Hale",
      "L5,04,Ed Novak,Pension delay,Rep. Hale",
      "L6,04,Flo Gray,Pension delay,Rep. Hale",
      "L7,04,Gus Wu,Pension delay,Rep. Hale",
      "M1,04,Hal Fox,Bus fares,Sen. Maria Ortiz",
      "M2,04,Ida Kim,Bus fares,Sen. Juan Ortiz",
      "N1,04,Jo Park,Tax refund",
      "N2,04,Jo Park,Noise",
      "N3,07,Jo Park,Reminder",
      "N4,08,Kit Shaw,Second request: drains",
    ],
    replies: ["R1,05,answer,Rep. Hale,Pension delay", "F1,06,form,Sen. Ortiz,Bus fares"],
    options: "--show doubts",
  )
  expect result.exit_code == 0 and result.stdout == """
    Entries to check: 4
    Entry  Person      Doubt
    R1     Rep. Hale   reply not paired, since it fits several matters: L3, L4, L5, L6, L7 and 2 more
    F1     Sen. Ortiz  reply not paired, since the name fits several legislators in M1, M2
    N3     Jo Park     letter kept apart, since it fits several matters: N1, N2
    N4     Kit Shaw    reminder with no earlier letter, so its real deadline may be sooner

    """
}

test "a row may cite its own id, and both logs may use the same ids" with scenarios {
  result = report_on(
    "2027-01-08",
    [
      "1,04,Ann Lee,Tax refund,Sen. Ortiz,,1",
      "2,04,Bo Ray,Rent,Sen. Ortiz,,2",
      "3,05,Cy Diaz,Noise,Rep. Hale",
      "4,06,Cy Diaz,Noise,,,4",
    ],
    replies: [
      "1,05,answer,Bo Ray,Rent",
      "2,05,answer,Ann Lee,Tax refund",
      "7,07,copy,Sen. Ortiz,Ann Lee: tax refund,,,2",
      "8,07,answer,Cy Diaz,Noise",
      "9,08,copy,Rep. Hale,Noise,,,9",
    ],
  )
  expect result.exit_code == 0 and result.stdout == """
    Answers and copies owed on 2027-01-08: 1
    Due         Working days  Matter  Owed to     Address  What
    2027-01-12  2 left        2       Sen. Ortiz           copy of 1, about Bo Ray

    Entries to check: none

    """
}

test "a letter after an answer opens a matter, which a forwarded one may join" with scenarios {
  result = report_on(
    "2027-01-08",
    [
      "L1,2026-12-01,Ann Lee,Tax refund",
      "L2,2026-12-14,Ann Lee,Tax refund",
      "L3,2026-12-15,Ann Lee,Tax refund,Sen. Ortiz",
      "L4,04,Ann Lee,Tax refund",
    ],
    replies: [
      "R1,2026-12-07,answer,Ann Lee,Tax refund",
      "R2,2026-12-21,answer,Ann Lee,Tax refund",
      "R3,05,answer,Ann Lee,Tax refund",
      "R4,06,answer,Ann Lee,Tax refund,Sen. Ortiz",
    ],
    options: "--show matters",
  )
  expect result.exit_code == 0 and result.stdout == """
    Letters in 3 matters: 4
    Matter  State   Letter  Received    From     Kind                   Answered by  Subject
    L1      closed  L1      2026-12-01  Ann Lee  letter                 R1           Tax refund
    L2      closed  L2      2026-12-14  Ann Lee  letter                 R2           Tax refund
    L2      closed  L3      2026-12-15  Ann Lee  letter via Sen. Ortiz  R4           Tax refund
    L4      closed  L4      2027-01-04  Ann Lee  letter                 R3           Tax refund

    """
}

test "a joined letter adds no subject, and a reminder's doesn't hide a later letter's"
    with scenarios {
  result = report_on(
    "2027-01-08",
    [
      "L1,04,Ann Lee,Parking permit",
      "L2,05,Ann Lee,Heating cut off,,,L1",
      "L3,05,Bo Ray,Tax refund",
      "L4,06,Bo Ray,Reminder: street lights,,,L3",
      "L5,07,Bo Ray,Street lights,,,L3",
      "L6,06,Cy Diaz,Care home fees",
      "L7,08,Cy Diaz,Care: urgent follow-up",
    ],
    decisions: ["08,join,L2,L1"],
  )
  expect result.exit_code == 0 and result.stdout == """
    Answers and copies owed on 2027-01-08: 5
    Due         Working days  Matter  Owed to  Address  What
    2027-02-01  16 left       L1      Ann Lee           answer: Parking permit
    2027-02-02  17 left       L3      Bo Ray            answer: Tax refund
    2027-02-03  18 left       L6      Cy Diaz           answer: Care home fees
    2027-02-04  19 left       L3      Bo Ray            answer: Street lights
    2027-02-05  20 left       L7      Cy Diaz           answer: Care: urgent follow-up

    Entries to check: 1
    Entry  Person   Doubt
    L7     Cy Diaz  letter kept apart, but it may belong with L6

    """
}

test "a subject names a constituent in reverse or by an initial, and a later reply is left out"
    with scenarios {
  result = report_on(
    "2027-01-09",
    [
      "L1,2026-12-11,Eve Smith-Lee",
      "L2,04,Ann Lee,Road closure,Sen. Ortiz",
      "L3,05,Bill Lee,Road closure,Sen. Ortiz",
      "L4,06,Cy Ray,Road closure,Sen. Ortiz",
    ],
    replies: [
      `R1,06,answer,Sen. Ortiz,"Lee, Ann: road closure"`,
      "R2,07,answer,Sen. Ortiz,Road closure (C. Ray)",
      "R3,11,answer,Sen. Ortiz,Bill Lee: road closure",
    ],
  )
  expect result.exit_code == 0 and result.stdout == """
    Answers and copies owed on 2027-01-09: 4
    Due         Working days  Matter  Owed to        Address  What
    2027-01-08  late          L1      Eve Smith-Lee           answer: (no subject)
    2027-01-13  3 left        L2      Ann Lee                 copy of R1
    2027-01-14  4 left        L4      Cy Ray                  copy of R2
    2027-01-19  7 left        L3      Bill Lee                answer: Road closure

    Entries to check: none

    """
  expect result.stderr == "awaiting: out: left out 1 row dated after 2027-01-09, such as R3\n"
}

test "two letters whose ids differ only in case stop the run" with scenarios {
  result = report_on("2027-01-08", ["L1,04,Ann Lee,Tax refund", "l1,05,Bo Ray,Noise"])
  expect result == refusal("in:3: the id 'l1' is used twice")
}
