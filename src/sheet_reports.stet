// What `plan` and `record` say about reservations. The sheet itself is written by sheet.stet.
import ./book { Book }
import ./label { Serial }
import ./reservations

// The notice of a plan whose sheet has these rows from earlier plans, if it has any.
pub fn unchanged(book: Book, serials: [Serial]) -> Text? {
  if serials.is_empty() { return none }
  "already reserved, and unchanged: {reservations.labels(book, serials)}\n"
    + "If the work differs, correct their date and from on the sheet, or cancel them and plan again."
}

pub fn cancelled(book: Book, serials: [Serial]) -> Text {
  if serials.is_empty() { return "" }
  "Cancelled {reservations.labels(book, serials)}\n"
}
