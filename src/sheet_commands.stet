// The commands that work with a sheet: `plan` reserves its labels, and `record` enters its rows.
import time { Date }
import ./agenda
import ./book { Book, Sources, keeps_items, keeps_reservations }
import ./label { Id, Name }
import ./lookup { find_all, find_open, find_population, work_date }
import ./options { Plan }
import ./population_reports { KnownDrops }
import ./refusal { Refusal }
import ./reports
import ./reservations { Use }
import ./sheet { Row }
import ./sheet_reports

spec fn only_reserves(before: Book, after: Book) -> Bool {
  after.items == before.items
    and every serial, reserved in before.reservations { after.reservations.get(serial) == reserved }
}

// The notice is kept apart, so that it doesn't end up in the sheet's file.
pub data Planned { sheet: Text, notice: Text? }

// Reserves labels for the transfers that are due, and returns the sheet of all that are open.
pub fn plan(edit book: Book, names: [Text], given: Plan, today: Date) -> Planned {
  claim only_reserves(old book, book)

  last_issued = book.labels_issued()
  date = given.date else today
  named = names.map(name => find_population(book, name))
  populations = book.populations.keys().filter(name => named.is_empty() or named.has(name))
  planned = reservations.planned_parents(book)
  for population in populations {
    invariant only_reserves(old book, book)

    due = agenda.due_bottles(book, population, date).filter(id => not planned.has(id))
    for (kind, parents) in work_for(due, given) {
      invariant only_reserves(old book, book)

      book.reserve(kind, parents, date)
    }
  }

  open = reservations.open_where(book, each => populations.has(each.population))
  earlier = open.filter(serial => serial <= last_issued)
  Planned { sheet: sheet.write(book, open), notice: sheet_reports.unchanged(book, earlier) }
}

// The fresh bottles and then the backups to make from one population's due bottles.
fn work_for(due: [Id], given: Plan) -> List<(Use, Sources)> {
  claim every work in result { work.1.all(id => due.has(id)) }

  var sources = List<Sources>()
  for id in due {
    sources.push(if given.pool { copy due } else { [id] })
  }

  backup_count = if not given.backup { 0 } else if given.pool { 1 } else { due.size }
  sources.map(parents => (Use.bottle, parents))
    + sources.first_items(backup_count).map(parents => (Use.backup, parents))
}

// The labels are those of just these items, in any order.
spec fn names_all(book: Book, labels: [Text], ids: [Id]) -> Bool {
  labels.size == ids.size
    and every typed in labels {
      any id in ids { book.is_labeled(id, typed) }
    }
    and every id in ids {
      any typed in labels { book.is_labeled(id, typed) }
    }
}

// Under the row's label, the book has just what the row says.
spec fn has_row(book: Book, row: Row) -> Bool {
  match row.outcome {
    :cancelled => any serial, reserved in book.reservations {
      book.is_reserved_as(serial, row.label) and reserved.is_cancelled
    }
    :done(work) => any id, item in book.items {
      book.is_labeled(id, row.label)
        and reports.noun(item.kind) == work.kind
        and item.made == work.date
        and item.flies == work.flies
        and names_all(book, work.from, item.parents)
    }
  }
}

proof fn row_is_kept(before: Book, after: Book, row: Row) {
  require keeps_items(before, after) and keeps_reservations(before, after)
  claim if has_row(before, row) { has_row(after, row) }
}

// Enters a sheet's rows in order, apart from those that the book had before it.
pub fn record(edit book: Book, rows: [Row], today: Date) -> Text {
  // A sheet that's accepted is all in the book, and then recording it again changes nothing.
  claim if succeeds { rows.all(row => has_row(book, row)) }
  claim if rows.all(row => has_row(old book, row)) { succeeds and identical(book, old book) }

  first_new = book.items.size
  new_rows = rows.filter(row => not is_entered(book, row))
  known = KnownDrops(book, populations_worked(book, new_rows))
  for at, row in new_rows {
    invariant keeps_items(old book, book) and keeps_reservations(old book, book)
    invariant every each in rows { has_row(book, each) or new_rows[at..].has(each) }
    invariant at > 0 or identical(book, old book)

    enter(edit book, row, today) catch refusal { fail Refusal.in_row(row.line, refusal) }
  }

  cancelled = new_rows
    .filter(row => row.outcome is :cancelled)
    .filter_map(row => book.find_reservation(row.label))
  reports.new_items(book, first_new)
    + sheet_reports.cancelled(book, cancelled)
    + known.new_warnings(book)
}

fn is_entered(book: Book, row: Row) -> Bool {
  claim result == has_row(book, row)

  :done(work) = row.outcome
    else return book.find_reservation(row.label) is some(serial) and not book.is_open(serial)
  item = book.items[book.find(row.label) else return false]
  reports.noun(item.kind) == work.kind
    and item.made == work.date
    and item.flies == work.flies
    and are_labels_of(book, work.from, item.parents)
}

fn are_labels_of(book: Book, labels: [Text], ids: [Id]) -> Bool {
  claim result == names_all(book, labels, ids)

  named = find_all(book, labels) catch _ { return false }
  named.size == ids.size and named.all(id => ids.has(id)) and ids.all(id => named.has(id))
}

fn populations_worked(book: Book, rows: [Row]) -> List<Name> {
  serials =
    rows.filter(row => row.outcome is :done(_)).filter_map(row => book.find_reservation(row.label))
  Set.of(serials.map(serial => book.reservations[serial].population)).keys()
}

fn enter(edit book: Book, row: Row, today: Date) {
  claim if succeeds { has_row(book, row) }
  claim keeps_items(old book, book) and keeps_reservations(old book, book)
  claim every other: Row {
    if has_row(old book, other) { has_row(book, other) }
  } by {
    row_is_kept(old book, book, other)
  }

  serial = find_open(book, row.label)
  :done(work) = row.outcome else return book.cancel(serial)
  kind = book.reservations[serial].kind
  if work.kind != kind.name { fail Refusal.other_kind(book.reserved_label(serial), kind) }
  if work.from.is_empty() { fail Refusal.no_parents(book.reserved_label(serial)) }
  book.fulfill(serial, find_all(book, work.from), work.flies, work_date(work.date, today))
}
