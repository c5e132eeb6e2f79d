// What must never happen to the people who write in, on drawn mail. These tests don't ask the plain
// clerk, who might share a mistake with the program.
import ./docket { Docket }
import ./drawn { Mail, Outgoing }
import ./logs
import ./matter { Matter, Question }
import ./office { Office }

fn docket_of(mail: Mail) -> Docket {
  office = Office.parse(drawn.rules)
  Docket(
    logs.read_letters(mail.letters_csv(), office),
    logs.read_replies(mail.replies_csv(), office),
  )
}

fn for_busy_mail(check: fn(Mail)) {
  for seed in 0..2000 { check(drawn.busy_mail(u64(seed), size: 2 + seed / 200)) }
}

fn Mail.reply_with_id(self, id: Str) -> Outgoing? {
  @replies.get(try (try id.strip_prefix("R")).to_int())
}

// Whether whoever holds this reply could have the answer to this question in their hands.
fn carries_answer(mail: Mail, id: Str, matter: Matter, question: Question) -> Bool {
  mailing = matter.replies.first_where(each => each.id == id) else return false
  reply = mail.reply_with_id(id) else panic("it was logged")
  cited = reply.cites.logged()
  is_named = reply.answers.items().has(question.wording.text)
  mailing.sent >= question.asked and match reply.kind {
    :ack => false
    :form => is_named or question.wording.text is not "why" | "when"
    :resent if cited != id and mail.reply_with_id(cited) is not none =>
      carries_answer(mail, cited, matter, question)
    :answer | :resent => is_named or reply.answers == :unlisted
  }
}

test "whatever ends a wait has the answer in it, or is a copy of something that has" {
  for_busy_mail(mail => {
    for matter in docket_of(mail).matters {
      for wait in matter.entries.flat_map(entry => entry.waits) {
        ending = wait.ended_by else continue
        expect carries_answer(mail, ending.id, matter, matter.questions[wait.question])
      }
    }
  })
}
