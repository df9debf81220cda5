const header = "label,kind,gen,date,from,flies,note\n"

fn pooled_row(line: Size) -> Row {
  date = Date { year: 2026, month: 1, day: 16 }
  Row {
    line,
    label: "A-7",
    outcome: :done(Work { kind: "bottle", date, from: ["A-1", "A-2"], flies: 200 }),
  }
}

test "a sheet is read however a spreadsheet or a person wrote it" {
  text = each(
    "{header}A-7,bottle,1,2026-01-16,A-1 A-2,200,",
    "\u{feff}{header.trim()}\r\n\"A-7\",bottle,?,2026-01-16,\"A-1 A-2\",\"200\",\"mold, \"\"few\"\"\"\r\n",
    "Flies, from,date,kind,label,initials\n 200 , A-1  A-2,2026-01-16 ,Bottle, A-7,JB\n",
  )
  expect read(text) == [pooled_row(2)]
}

test "a note needn't be UTF-8" {
  expect read(concat(["{header}A-7,bottle,1,2026-01-16,A-1 A-2,200,25", [0xb0]])) == [pooled_row(2)]
}

test "a blank row is skipped whatever it holds, and every line is counted" {
  text = "{header}?,?,?,?,?, ,\"mold, few\"\n\n\n,,,,,,\nA-7,bottle,1,2026-01-16,A-1 A-2,200,\nA-8,,,,,-,\n"
  expect read(text) == [pooled_row(6), Row { line: 7, label: "A-8", outcome: :cancelled }]
  expect read(header).is_empty()
}

test "an unreadable row is named by its line" {
  rest = each(
    "2026-01-16,A-1,{each("0", "-5", "1.5", "many", "--", "9223372036854775808")},",
    "{each("", "2026-02-30", "1/16/2026")},A-1,200,",
    "2026-01-16,A-1,1,200,",
    "2026-01-16,A-1,20",
    "2026-01-16,A-1,200,\"unclosed\n\n",
  )
  expect read("{header}A-8,,,,,-,\nA-7,bottle,1,{rest}") fails Unreadable { line: 3, .. }
}

test "a cell of several lines is unreadable anywhere, and is named by its row's first line" {
  note = "\"two{each("\n", "\r\n", "\r")}{each("lines", "")}\"{each("", " and more")}"
  expect read(
    "{header}\nA-7,bottle,1,2026-01-16,A-1,{each("200", "-", "")},{note}\n"
  ) fails Unreadable { line: 3, .. }
  expect read(header.replace("note", note)) fails Unreadable { line: 1, .. }
  expect read("\n" + header.replace("note", note)) fails Unreadable { line: 2, .. }
}

test "a sheet needs its header" {
  text = each(
    "",
    "label,kind,gen,date,from,note\n",
    "label,{header}",
    "A-7,bottle,1,2026-01-16,A-1,200,\n",
  )
  expect read(text) fails Unreadable { line: 1, .. }
}

table Scribble | text: Str {
  nothing      | ""
  ditto        | `"`
  doubled      | `""`
  quoted       | `"mold, ""few"""`
  opened       | `"mold`
  closed       | `few"`
}

// A good row, with something typed over one of its cells.
type Typed { column: Column, scribble: Scribble, is_filled: Bool, ends_in_crlf: Bool }
type Column = Int where 0 <= it <= 6

fn Typed.line(self) -> Text {
  var cells: List<Text> = [
    "A-7",
    "bottle",
    "1",
    "2026-01-16",
    "A-1",
    if @is_filled { "200" } else { "" },
    "",
  ]
  cells[@column] = @scribble.text
  cells.join(",") + if @ends_in_crlf { "\r\n" } else { "\n" }
}

test "each line of a sheet is read just as it would be alone" (typed: List<Typed>) {
  // People copy what's in the row above.
  copies = each(1, 2)
  lines = typed.flat_map(row => List.filled(copies, row.line()))
  text = header + lines.join("")
  var expected = List<Row>()
  for at, line in lines {
    alone = read(header + line) catch problem {
      expect read(text) fails Unreadable { line: named, reason }
        and named == at + 2
        and reason == problem.reason
      return
    }

    expected.append(alone.map(row => Row { ..row, line: at + 2 }))
  }

  expect read(text) == expected
}
