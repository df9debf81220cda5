// The day's sheet, as CSV.
import csv
import ./ancestry
import ./book { Book }
import ./label { Serial }

// A row for each of these reservations, with its count left blank.
pub fn write(book: Book, serials: [Serial]) -> Text {
  flags = ancestry.flags(book)
  var writer = csv.Writer.for_programs(',', line_ending: :lf)
  writer.write_row(["label", "kind", "gen", "date", "from", "flies", "note"])
  for serial in serials {
    reserved = book.reservations[serial]
    highest =
      reserved.parents.map(id => book.items[id].generation).max() else panic("there is a parent")
    writer.write_row([
      book.reserved_label(serial),
      reserved.kind.name,
      "{if reserved.kind is :bottle { highest + 1 } else { highest }}",
      "{reserved.planned}",
      reserved.parents.map(id => book.label(id)).join(" "),
      "",
      if reserved.parents.any(id => flags[id]) { "FLAGGED" } else { "" },
    ])
  }

  writer.take_text()
}
