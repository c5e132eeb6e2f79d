// Builds letters and replies for tests, from rows that may leave off their last cells. A date is a
// day of January 2027, as in "04" or "04 14:30". The 4th was a Monday.
import time { Date, DayNumber }
import ./decisions { Decision }
import ./logs
import ./mail { Letter, Reply }
import ./office { Office }

fn as_csv(header: Str, rows: [Str]) -> Text {
  var text = "{header}\n"
  for row in rows {
    (id, some(rest)) = row.cut(',') else panic("a row has an id and a date")
    text.add("{id},2027-01-{rest}{",".repeat(header.count(",") - row.count(","))}\n")
  }

  text
}

pub fn letters(rows: [Str]) -> List<Letter> {
  header = "id,received,from,subject,via,questions,reference,urgent"
  logs.read_letters(as_csv(header, rows), Office.standard())
}

pub fn replies(rows: [Str]) -> List<Reply> {
  header = "id,sent,kind,to,subject,cc,answers,reference"
  logs.read_replies(as_csv(header, rows), Office.standard())
}

pub fn letter(row: Str) -> Letter { letters([row])[0] }
pub fn reply(row: Str) -> Reply { replies([row])[0] }
pub fn date(day: DayNumber) -> Text { "{Date.from_day_number(day)}" }

// The first row is on line 2, as in "08,close,L1,,withdrawn".
pub fn decisions(rows: [Str]) -> List<Decision> {
  lines = rows.map(row => "2027-01-{row}{",".repeat(4 - row.count(","))}\n")
  logs.read_decisions("date,decision,entry,with,note\n{lines.join("")}")
}
