// The day's sheet, as CSV.
import csv
import time { Date }
import ./ancestry
import ./book { Book, Flies }
import ./label { Serial }

// A row that has been filled in. Its labels and its kind are as typed, for the book to judge.
pub data Row { line: Size, label: Text, outcome: Outcome }
pub type Outcome = done(Work) | cancelled
pub data Work { kind: Text, date: Date, from: List<Text>, flies: Flies }

pub data Unreadable { line: Size, reason: Text }

// A row for each of these reservations, with its count left blank.
pub fn write(book: Book, serials: [Serial]) -> Text {
  flags = ancestry.flags(book)
  var writer = csv.Writer.for_programs(',', line_ending: :lf)
  writer.write_row(["label", "kind", "gen", "date", "from", "flies", "note"])
  for serial in serials {
    reserved = book.reservations[serial]
    highest =
      reserved.parents.map(id => book.items[id].generation).max() else panic("there is a parent")
    writer.write_row([
      book.reserved_label(serial),
      reserved.kind.name,
      "{if reserved.kind is :bottle { highest + 1 } else { highest }}",
      "{reserved.planned}",
      reserved.parents.map(id => book.label(id)).join(" "),
      "",
      if reserved.parents.any(id => flags[id]) { "FLAGGED" } else { "" },
    ])
  }

  writer.take_text()
}

// Returns the rows whose count isn't blank.
pub fn read(contents: [u8]) -> List<Row> {
  // A spreadsheet may save a note in another encoding. The cells that matter are all ASCII.
  read_rows(up_to_unclosed_quote(contents).utf8_lossy()) catch csv.ParseError(e) {
    reason: Text = if e.kind is :unclosed_quote {
      "a quote isn't closed on this line, and a cell has to fit on one"
    } else {
      "{e.kind.message()}"
    }

    fail Unreadable { line: e.line, reason }
  }
}

// CSV lets a quoted cell take in the lines below it. So the sheet is cut off where a line ends
// inside quotes, and the reader then fails on that line, unless an earlier one is unreadable.
fn up_to_unclosed_quote(contents: [u8]) -> [u8] {
  var is_quoted = false
  for at, byte in contents {
    if byte == '"' { is_quoted = not is_quoted }
    if is_quoted and byte is '\n' | '\r' { return contents[..at] }
  }

  contents
}

fn read_rows(text: Str) -> List<Row> {
  var reader = csv.named_reader(text, ',')
  reader.rename_columns(name => name.trim().lower_ascii())
  for column in ["label", "kind", "date", "from", "flies"] {
    if not reader.names.has(column) {
      fail Unreadable { line: 1, reason: "the header has no column called {column}" }
    }
  }

  var rows = List<Row>()
  while reader.next() {
    outcome: Outcome = match cell(reader, "flies") {
      "" => continue
      "-" => :cancelled
      else => :done(read_work(reader))
    }

    rows.push(Row { line: reader.line, label: cell(reader, "label"), outcome })
  }

  rows
}

fn read_work(reader: csv.Reader) -> Work {
  line = reader.line
  date = Date.read(cell(reader, "date"))
    else fail Unreadable { line, reason: "date has to be a day, written as YYYY-MM-DD" }
  flies = read_count(cell(reader, "flies"))
    else fail Unreadable { line, reason: "flies has to be a count of 1 or more, - or blank" }
  from = cell(reader, "from").words().map(word => "{word}")
  Work { kind: cell(reader, "kind").lower_ascii(), date, from, flies }
}

fn read_count(text: Str) -> Flies? { Flies.of(try text.to_int()) }

fn cell(reader: csv.Reader, column: Str) -> Str {
  (reader.get(column) else panic("the header has been checked")).trim()
}
