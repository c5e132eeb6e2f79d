// Compares the program with a plain model of README.md, on generated mail for a few people.
import ./office { Office }
import ./owed
import ./samples

type Writer = al | bo
type Subject = tax | pension
type Event = letter | reminder | forwarded | ack | answer | answer_with_cc | form | resent
type Day = Int where 4 <= it <= 15  // of January 2027
data Step { day: Day, event: Event, writer: Writer, subject: Subject }

fn listed_by_program(steps: [Step]) -> List<Text> {
  var letters = List<Text>(), replies = List<Text>()
  for at, step in steps {
    // Ids order the mail of one day, so they're padded to keep that order when a step is left out.
    start = "{at.zero_pad(6)},{step.day.zero_pad(2)}"
    about = "{step.writer.name},{step.subject.name}"
    match step.event {
      :letter => letters.push("{start},{about}")
      :reminder => letters.push("{start},Mr {step.writer.name},Reminder: {step.subject.name}")
      :forwarded => letters.push("{start},{about},Sen. Ortiz")
      :ack => replies.push("{start},ack,{about},Sen. Ortiz")
      :answer => replies.push("{start},answer,{about}")
      :answer_with_cc => replies.push("{start},answer,{about},Senator Ortiz")
      :form => replies.push("{start},form,al; bo,{step.subject.name}")
      :resent => replies.push("{start},copy,{about}")
    }
  }

  docket = samples.docket_of(letters, replies)
  var lines = List<Text>()
  for matter in docket.matters {
    for debt in owed.answers(matter) + owed.copies(matter, Office.standard()) {
      item = if debt.item is :answer(_, _) {
        "answer"
      } else if debt.party == :writer {
        "copy"
      } else {
        "senator"
      }

      lines.push("{matter.first_letter().writer.surname()} {item} {debt.due - last_day_of_2026}")
    }
  }

  lines.sorted()
}

const last_day_of_2026 = 20_818

fn plus_weekdays(start: Int, count: Int) -> Int {
  var day = start
  for _ in 0..count {
    day += 1
    while day % 7 is 2 | 3 { day += 1 }  // January 2nd and 3rd were a weekend.
  }

  day
}

// Follows one person's mail on one subject. Each variable is a deadline, if that thing is owed.
fn story(writer: Writer, steps: [Step]) -> List<Text> {
  var answer: Int? = none, resend: Int? = none, senator: Int? = none, is_senator_waiting = false
  var has_written = false
  for step in steps {
    is_answered = has_written and answer is none
    if step.event is :letter | :reminder | :forwarded { has_written = true }
    match step.event {
      :reminder if is_answered => resend = resend else plus_weekdays(step.day, 5)
      :forwarded if is_answered => senator = senator else plus_weekdays(step.day, 5)
      :letter | :reminder => answer = answer else plus_weekdays(step.day, 20)
      :forwarded => {
        answer = min(answer else 99, plus_weekdays(step.day, 10))
        is_senator_waiting = true
      }
      :ack => {}
      :resent => resend = none
      :answer | :form | :answer_with_cc => {
        if is_senator_waiting { senator = plus_weekdays(step.day, 5) }
        if step.event == :answer_with_cc { senator = none }
        answer = none
        resend = none
        is_senator_waiting = false
      }
    }
  }

  debts = [("answer", answer), ("copy", resend), ("senator", senator)]
  debts.filter_map(((item, due)) => due.map(day => "{writer.name} {item} {day}"))
}

fn concerns(step: Step, writer: Writer, subject: Subject) -> Bool {
  step.subject == subject and (step.writer == writer or step.event == :form)
}

// The model has one matter for each person and subject, so whoever writes again after an answer
// sends a reminder. docket.tests has the cases in which they start another matter.
fn with_one_matter_each(steps: [Step]) -> List<Step> {
  steps.map(step => {
    follows_answer = steps.any(
      other => other.day < step.day
        and other.event is :answer | :answer_with_cc | :form
        and concerns(other, step.writer, step.subject)
    )
    if step.event == :letter and follows_answer { Step { ..step, event: :reminder } } else { step }
  })
}

test "the same things are owed by the same days, whatever the order of the rows" (
  drawn: List<Step>,
) {
  steps = with_one_matter_each(drawn)
  in_order = steps.sorted_by(step => (step.day, Int(step.event)))
  var expected = List<Text>()
  for writer in Writer.all {
    for subject in Subject.all {
      expected.append(story(writer, in_order.filter(step => concerns(step, writer, subject))))
    }
  }

  expect listed_by_program(steps) == expected.sorted()
}

test "acknowledgments make no difference to what's owed" (steps: List<Step>) {
  expect listed_by_program(steps) == listed_by_program(steps.filter(step => step.event != :ack))
}
