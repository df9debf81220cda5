// What the commands print about mix-ups.
import printf
import ./ancestry
import ./book { Book, is_bottle }
import ./reports

pub fn list(book: Book) -> Text {
  if book.mixups.is_empty() { return "No mix-ups have been reported.\n" }
  var lines = ""
  for at in 0..book.mixups.size { lines.add(heading(book, at)) }
  lines
}

// All that one mix-up has reached.
pub fn traced(book: Book, at: Size) -> Text {
  mixup = book.mixups[at]
  if mixup.is_withdrawn { return heading(book, at) }

  is_affected = ancestry.descendants(book, mixup.compromised)
  affected = book.ids_where(id => is_affected[id])
  bottles = affected.filter(id => is_bottle(book.items[id].kind))
  backups = affected.filter(id => book.items[id].kind is :backup(_))
  samples = affected.filter(id => book.items[id].kind is :sample(_))
  heading(book, at)
    + reports.section("Affected bottles", reports.item_table(book, bottles))
    + reports.section("Affected backups", reports.item_table(book, backups))
    + reports.section("Affected samples", reports.item_table(book, samples))
}

fn heading(book: Book, at: Size) -> Text {
  mixup = book.mixups[at]
  var line = "Mix-up {at + 1} in {book.labels(mixup.compromised)}, reported {mixup.reported}"
  if mixup.is_withdrawn { line.add(" and withdrawn") }
  if not mixup.note.is_empty() { line.add(": {printf.replace_control_chars(mixup.note)}") }
  line + "\n"
}
