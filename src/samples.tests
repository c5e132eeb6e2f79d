// Builds letters, replies and dockets for tests, from rows that may leave off their last cells. A
// date that has no year is a day of January 2027, as in "04" or "04 14:30". The 4th was a Monday.
import csv
import time { Date, DayNumber }
import ./decisions { Decisions }
import ./docket { Docket }
import ./logs
import ./mail { Letter, Reply }
import ./matter { Matter }
import ./office { Office }

fn as_csv(header: Str, date_column: Int, rows: [Str]) -> Text {
  var writer = csv.Writer.for_programs(',', :lf)
  for row in rows {
    var cells = copy csv.rows(row, ',')[0]
    if not cells[date_column].has('-') { cells[date_column].insert(0, "2027-01-") }
    cells.grow_to(header.count(",") + 1, "")
    writer.write_row(cells)
  }

  "{header}\n{writer.take_text()}"
}

pub fn letters_csv(rows: [Str]) -> Text {
  as_csv("id,received,from,subject,via,questions,reference,urgent", date_column: 1, rows: rows)
}

pub fn replies_csv(rows: [Str]) -> Text {
  as_csv("id,sent,kind,to,subject,cc,answers,reference", date_column: 1, rows: rows)
}

// The first row is on line 2, as in "08,close,L1,,withdrawn".
pub fn decisions_csv(rows: [Str]) -> Text {
  as_csv("date,decision,entry,with,note", date_column: 0, rows: rows)
}

pub fn letters(rows: [Str]) -> List<Letter> {
  logs.read_letters(letters_csv(rows), Office.standard())
}

pub fn letter(row: Str) -> Letter { letters([row])[0] }
pub fn reply(row: Str) -> Reply { logs.read_replies(replies_csv([row]), Office.standard())[0] }
pub fn date(day: DayNumber) -> Text { "{Date.from_day_number(day)}" }

// Takes the text of the three files.
pub fn read_docket(letter_log: Str, reply_log: Str, decided: Str, office: Office) -> Docket {
  var came = logs.read_letters(letter_log, office), went = logs.read_replies(reply_log, office)
  decisions = Decisions(logs.read_decisions(decided), came, went)
  decisions.rename(edit came, edit went)
  Docket(came, went, office.synonyms, decisions)
}

pub fn docket_of(letter_rows: [Str], reply_rows: [Str] = [], decided: [Str] = []) -> Docket {
  read_docket(
    letters_csv(letter_rows),
    replies_csv(reply_rows),
    decisions_csv(decided),
    Office.standard(),
  )
}

// Gives a matter's letters and then its replies, as in "L1+L2+R1".
pub fn mail_in(matter: Matter) -> Text {
  ids = matter.entries.map(each => "{each.letter.id}") + matter.replies.map(each => "{each.id}")
  ids.join("+")
}
