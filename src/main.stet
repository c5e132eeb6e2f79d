// The command: reads the files, and prints the report.
import cli
import io
import system
import time { Date }
import zone
import ./decisions { Decision, Decisions }
import ./docket { Docket }
import ./logs { BadRow }
import ./office { Office }
import ./report { Table }

// Pairs incoming letters with outgoing replies, and lists who is still waiting.
data Options {
  // CSV with id, received, from, subject [address, via, questions, kind, reference, urgent]
  letters: cli.File,
  replies: cli.File,     // CSV with id, sent, kind, to, subject [address, cc, answers, reference]
  rules: cli.File?,      // the office's deadlines, working days and holidays, in JSON
  decisions: cli.File?,  // a clerk's decisions: CSV with date, decision, entry [with, note]
  as_of: Date?,          // report as at the end of this day, and not today
  show: View?,           // print just this table, and not both waiting and doubts
  csv: Bool,             // print CSV for a spreadsheet
} where not csv or show is not none, "--csv prints one table, so choose it with --show"

type View = waiting | doubts | matters

Options is cli.Cli {
  letters as "LETTERS", replies as "REPLIES", as_of as "--as-of DATE"
  show as "--show"
}

type BadInput { message: Text }

fn read_text(file: cli.File) -> Text {
  io.read_text(file.path()) catch e { fail BadInput { message: "{e.unquoted()}" } }
}

fn bad_log(file: cli.File, row: BadRow) -> BadInput {
  BadInput { message: "{file.text()}:{row.line}: {row.problem}" }
}

fn read_office(rules: cli.File?) -> Office {
  file = rules else return Office.standard()
  text = read_text(file)
  Office.parse(text) catch e { fail BadInput { message: "{file.text()}: {e}" } }
}

fn local_date() -> Date {
  local = zone.local(system.time_zone()) catch e { fail BadInput { message: "{e}; give --as-of" } }
  local.to_local(Clock.now()).date
}

// Leaves out the rows that are dated after the report, and says so, since a year may be mistyped.
fn drop_later<T>(
  edit rows: List<T>,
  file: cli.File,
  today: Date,
  id_and_time: fn(T) -> (Text, Moment),
) {
  later = rows.map(id_and_time).filter(((_, moment)) => time.date(moment) > today)
  (first_id, _) = later.first() else return
  count = later.size.with_noun("row", "rows")
  io.print_error(
    "awaiting: {file.text()}: left out {count} dated after {today}, such as {first_id}"
  )
  rows.retain(row => time.date(id_and_time(row).1) <= today)
}

fn read_decisions(given: cli.File?) -> List<Decision> {
  file = given else return []
  logs.read_decisions(read_text(file)) catch BadRow(row) { fail bad_log(file, row) }
}

fn table_for(view: View, docket: Docket, office: Office, today: Date) -> Table {
  match view {
    :waiting => report.waiting(docket, office, today)
    :doubts => report.doubts(docket)
    :matters => report.matters(docket)
  }
}

fn run(options: Options) -> Text {
  today = options.as_of else local_date()
  office = read_office(options.rules)
  var letters = logs.read_letters(read_text(options.letters), office) catch BadRow(row) {
    fail bad_log(options.letters, row)
  }

  var replies = logs.read_replies(read_text(options.replies), office) catch BadRow(row) {
    fail bad_log(options.replies, row)
  }

  var decided = read_decisions(options.decisions)
  drop_later(edit letters, options.letters, today, letter => (letter.id, letter.received))
  drop_later(edit replies, options.replies, today, reply => (reply.mailing.id, reply.mailing.sent))
  if options.decisions is some(file) {
    drop_later(edit decided, file, today, decision => (decision.entry, decision.date))
  }

  decisions = Decisions(decided, letters, replies)
  decisions.rename(edit letters, edit replies)
  docket = Docket(letters, replies, office.synonyms, decisions)
  views: List<View> = if options.show is some(view) { [view] } else { [:waiting, :doubts] }
  var tables = List<Text>()
  for view in views {
    shown = table_for(view, docket, office, today) catch e { fail BadInput { message: "{e}" } }
    tables.push(if options.csv { shown.as_csv() } else { shown.as_text() })
  }

  tables.join("\n")
}

fn main() -> u8 {
  options = cli.read<Options>("awaiting") catch e { return cli.report(e) }
  output = run(options) catch e {
    return io.report(2, "awaiting: {system.unquoted_line(e.message)}")
  }

  io.with_stdout(add => add(output)) catch e {
    return io.report(3, "awaiting: output was lost: {e}")
  }

  0
}
