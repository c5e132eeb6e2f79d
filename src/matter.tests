import ./samples { date, letter, reply }

fn Matter.answers(self) -> Text {
  @questions.map(question => "{question.wording.text}={question.answer?.id else "-"}").join(" ")
}

fn Matter.deadlines(self) -> Text { @questions.map(question => date(question.due)).join(" ") }

fn Matter.marks(self) -> List<Bool> { @questions.map(question => question.is_urgent) }

fn Matter.send(edit self, row: Str, party: Party = :writer) -> Bool {
  sent = reply(row)
  @add_reply(sent, [Recipient { person: sent.to[0], party }]).has_settled
}

test "an answer settles a matter, and an acknowledgment or a copy of nothing doesn't" {
  var matter = Matter(letter("L1,04,Al,Tax"))
  expect not matter.send("R1,05,ack,Al,Tax") and not matter.send("R2,05,copy,Al,Tax")
  expect not matter.is_settled()
  expect matter.send("R3,06,answer,Al,Tax")
  expect matter.is_settled() and matter.answers() == "Tax=R3"
}

test "on the day that a letter came, the times decide" {
  var matter = Matter(letter("L1,04 14:30,Al,Tax"))
  expect not matter.send("R1,04 14:29,answer,Al,Tax")
  expect matter.send(each("R2,04 14:30,answer,Al,Tax", "R2,04,answer,Al,Tax"))
}

test "a reminder gains no time, even for a new question, but a new letter's question does" {
  var matter = Matter(letter("L1,04,Al,Tax,,Why?"))
  matter.add_letter(letter("L2,11,Al,Reminder,,why; When?"))
  matter.add_letter(letter("L3,12,Al,Tax,,Why?; How?"))
  expect matter.answers() == "Why?=- When?=- How?=-"
  expect matter.deadlines() == "2027-02-01 2027-02-01 2027-02-09"
}

test "a forwarded copy can bring a deadline forward, but not put it off" {
  var matter = Matter(letter("L1,04,Al,Tax"))
  (day, due) = each(("05", "2027-01-19"), ("29", "2027-02-01"))
  matter.add_letter(letter("L2,{day},Al,Tax,Sen. Ortiz"))
  expect matter.deadlines() == due
}

test "so can an urgent letter of any kind, for questions that it doesn't list too" {
  var matter = Matter(letter("L1,04,Al,Tax,,Why?; When?"))
  kind = each("Tax,", "Reminder,", "Tax,Sen. Ortiz")
  (day, due) = each(("11", "2027-01-14"), ("29", "2027-02-01"))
  matter.add_letter(letter("L2,{day},Al,{kind},Why?,,yes"))
  expect matter.deadlines() == "{due} {due}" and matter.marks() == [true, true]
}

test "a second urgent letter doesn't put off the first one's deadline" {
  var matter = Matter(letter("L1,04,Al,Tax,,,,yes"))
  matter.add_letter(letter("L2,06,Al,{each("Tax", "Reminder")},,,,yes"))
  expect matter.deadlines() == "2027-01-07"
}

test "in a matter that's late, an urgent reminder gains no time for a new question" {
  var matter = Matter(letter("L1,04,Al,Tax,Sen. Ortiz"))
  (subject, due) = each(("Reminder", "2027-01-18"), ("Tax", "2027-01-28"))
  matter.add_letter(letter("L2,25,Al,{subject},,Why?,,yes"))
  expect matter.deadlines() == "2027-01-18 {due}" and matter.marks() == [true, true]
}

test "after an urgent letter, a reminder's question has its deadline, but a new letter's doesn't" {
  var matter = Matter(letter("L1,04,Al,Tax"))
  matter.add_letter(letter("L2,05,Al,Tax,,,,yes"))
  matter.add_letter(letter("L3,06,Al,Reminder,,Why?"))
  matter.add_letter(letter("L4,07,Al,Tax,,When?"))
  expect matter.deadlines() == "2027-01-08 2027-01-08 2027-02-04"
  expect matter.marks() == [true, false, false]
}

test "a matter stays open until the writer and the legislator both have the answer" {
  forwarded = letter("L1,04,Al,Tax,Sen. Ortiz")
  senator = Party.forwarder(forwarded.forwarder else panic("it was forwarded"))
  (first, second) = each((Party.writer, senator), (senator, Party.writer))
  var matter = Matter(forwarded)
  expect matter.send("R1,05,answer,Al,Tax", first)
  expect matter.is_answered() and not matter.is_settled()
  expect matter.send("R2,06,copy,Al,Tax", second)
  expect matter.is_settled()
}

test "a partial answer covers only the questions that it names beyond doubt" {
  var matter = Matter(letter("L1,04,Al,Tax,,Refund date; Refund amount; Appeal deadline"))
  expect matter.send("R1,05,answer,Al,Tax,,refund; appeal")
  expect matter.answers() == "Refund date=- Refund amount=- Appeal deadline=R1"
}

test "a form answers the subject, and only those listed questions that it names" {
  var matter = Matter(letter("L1,04,Al,Wolves"))
  matter.add_letter(letter("L2,05,Al,Wolves,,Hunt; My sheep"))
  expect matter.send("F1,06,form,Al,Wolves,,hunt")
  expect matter.answers() == "Wolves=F1 Hunt=F1 My sheep=-"
}

test "a copy that cites one answer isn't a copy of another" {
  var matter = Matter(letter("L1,04,Al,Tax,,Why?; When?"))
  expect matter.send("R1,05,answer,Al,Tax,,why") and matter.send("R2,06,answer,Al,Tax,,when")
  matter.add_letter(letter("L2,11,Al,Reminder"))
  expect matter.send("R3,12,copy,Al,Tax,,,R1") and not matter.is_settled()
  expect matter.send("R4,12,copy,Al,Tax,,,R2") and matter.is_settled()
}

test "a question that's asked again after its answer needs a new one" {
  var matter = Matter(letter("L1,04,Al,Tax,,Why?; When?"))
  expect matter.send("R1,05,answer,Al,Tax,,why")
  matter.add_letter(letter("L2,11,Al,Tax,,Why?"))
  expect matter.answers() == "Why?=R1 When?=- Why?=-"
}
