test "a table in text has its count, and one line for each row" (subjects: List<Text>) {
  rows = List.filled_by(subjects.size + 1, at => {
    row: Row = ["L{at}", subjects.get(at) else "two\nlines"]
    row
  })

  lines = Table { title: "Owed", columns: ["Matter", "What"], rows }.as_text()
  expect lines.lines()[0] == "Owed: {rows.size}" and lines.lines().size == rows.size + 2
  for at, line in lines.lines()[2..] { expect line.words().first() == "L{at}" }
}
