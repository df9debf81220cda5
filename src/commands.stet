// The commands that change the book. Each returns what to print once the book is saved.
import time { Date }
import ./agenda
import ./ancestry
import ./backups
import ./book { Book, Care, Sources, is_bottle, keeps_items, keeps_reservations }
import ./label { Id, Name, Serial }
import ./mixup_reports
import ./options { Backup, CareOptions, Found, Labels, Plan, Report, Restart, Sample, Transfer }
import ./population_reports { KnownDrops }
import ./refusal { Refusal }
import ./reports
import ./reservations { Use }
import ./sheet { Row }

// Something was added, and each new item's parents are just the ones whose labels were typed. If
// one were left out, its mix-ups would never reach the item.
spec fn adds_children(before: Book, after: Book, labels: [Text]) -> Bool {
  before.items.size < after.items.size and every id in before.items.size..after.items.size {
    after.items[id].parents.size == labels.size
      and every at, parent in after.items[id].parents { before.is_labeled(parent, labels[at]) }
  }
}

pub fn found(
  edit book: Book,
  name: Name,
  given: Found,
  given_care: CareOptions,
  today: Date,
) -> Text {
  claim if succeeds { adds_children(old book, book, given.from) }

  first_new = book.items.size
  care = changed_care(Care {}, given_care)
  known = KnownDrops(book, [name])
  book.found(name, care, find_all(book, given.from), given.flies, work_date(given.date, today))
  reports.new_items(book, first_new) + known.new_warnings(book)
}

pub fn set_care(edit book: Book, name: Str, given: CareOptions) -> Text {
  population = find_population(book, name)
  known = KnownDrops(book, [population])
  book.set_care(population, changed_care(book.care(population), given))
  population_reports.care(book, population) + known.new_warnings(book)
}

fn changed_care(care: Care, given: CareOptions) -> Care {
  Care {
    transfer_days: given.transfer_days else care.transfer_days,
    backup_days: given.backup_days else care.backup_days,
    min_flies: given.min_flies else care.min_flies,
    drop_percent: given.drop_percent else care.drop_percent,
  }
}

pub fn transfer(edit book: Book, labels: Labels, given: Transfer, today: Date) -> Text {
  claim if succeeds { adds_children(old book, book, labels) }

  // No open row of a sheet is for a transfer from the same bottles, which would count it twice.
  claim if succeeds {
    every item in book.items[old book.items.size..] {
      every parent in item.parents { not reservations.is_planned(book, parent) }
    }
  }

  first_new = book.items.size
  parents = find_all(book, labels)
  date = work_date(given.date, today)
  known = KnownDrops(book, book.populations_of(parents))
  book.transfer(parents, given.flies, date)
  if not given.backups.is_empty() { book.back_up(parents, given.backups, date, none) }

  // This comes last, since other refusals come first. A command that fails saves nothing.
  planned = reservations.transfers_from(book, parents)
  if not planned.is_empty() {
    fail Refusal.already_planned(reservations.labels(book, planned))
  }

  reports.new_items(book, first_new) + known.new_warnings(book)
}

pub fn back_up(edit book: Book, labels: Labels, given: Backup, today: Date) -> Text {
  claim if succeeds { adds_children(old book, book, labels) }

  first_new = book.items.size
  book.back_up(find_all(book, labels), given.flies, work_date(given.date, today), given.expires)
  reports.new_items(book, first_new)
}

spec fn only_reserves(before: Book, after: Book) -> Bool {
  after.items == before.items
    and every serial, reserved in before.reservations { after.reservations.get(serial) == reserved }
}

// A sheet, and the labels of its rows that were reserved earlier, if there are any.
pub data Planned { sheet: Text, unchanged: Text? }

// Reserves labels for the transfers that are due, and returns the sheet of all that are open.
pub fn plan(edit book: Book, names: [Text], given: Plan, today: Date) -> Planned {
  claim only_reserves(old book, book)

  last_issued = book.labels_issued()
  date = given.date else today
  named = names.map(name => find_population(book, name))
  populations = book.populations.keys().filter(name => named.is_empty() or named.has(name))
  planned = reservations.planned_parents(book)
  for population in populations {
    invariant only_reserves(old book, book)

    due = agenda.due_bottles(book, population, date).filter(id => not planned.has(id))
    for (kind, parents) in work_for(due, given) {
      invariant only_reserves(old book, book)

      book.reserve(kind, parents, date)
    }
  }

  open = reservations.open_where(book, each => populations.has(each.population))
  earlier = open.filter(serial => serial <= last_issued)
  Planned {
    sheet: sheet.write(book, open),
    unchanged: if earlier.is_empty() { none } else { reservations.labels(book, earlier) },
  }
}

// The fresh bottles and then the backups to make from one population's due bottles.
fn work_for(due: [Id], given: Plan) -> List<(Use, Sources)> {
  claim every work in result { work.1.all(id => due.has(id)) }

  var sources = List<Sources>()
  for id in due {
    sources.push(if given.pool { copy due } else { [id] })
  }

  backup_count = if not given.backup { 0 } else if given.pool { 1 } else { due.size }
  sources.map(parents => (Use.bottle, parents))
    + sources.first_items(backup_count).map(parents => (Use.backup, parents))
}

// The labels are those of just these items, in any order.
spec fn names_all(book: Book, labels: [Text], ids: [Id]) -> Bool {
  labels.size == ids.size
    and every typed in labels {
      any id in ids { book.is_labeled(id, typed) }
    }
    and every id in ids {
      any typed in labels { book.is_labeled(id, typed) }
    }
}

// Under the row's label, the book has just what the row says.
spec fn has_row(book: Book, row: Row) -> Bool {
  match row.outcome {
    :cancelled => any serial, reserved in book.reservations {
      book.is_reserved_as(serial, row.label) and reserved.is_cancelled
    }
    :done(work) => any id, item in book.items {
      book.is_labeled(id, row.label)
        and reports.noun(item.kind) == work.kind
        and item.made == work.date
        and item.flies == work.flies
        and names_all(book, work.from, item.parents)
    }
  }
}

proof fn row_is_kept(before: Book, after: Book, row: Row) {
  require keeps_items(before, after) and keeps_reservations(before, after)
  claim if has_row(before, row) { has_row(after, row) }
}

// Enters a sheet's rows in order, apart from those that the book had before it.
pub fn record(edit book: Book, rows: [Row], today: Date) -> Text {
  // A sheet that's accepted is all in the book, and then recording it again changes nothing.
  claim if succeeds { rows.all(row => has_row(book, row)) }
  claim if rows.all(row => has_row(old book, row)) { succeeds and identical(book, old book) }

  first_new = book.items.size
  new_rows = rows.filter(row => not is_entered(book, row))
  known = KnownDrops(book, populations_worked(book, new_rows))
  for at, row in new_rows {
    invariant keeps_items(old book, book) and keeps_reservations(old book, book)
    invariant every each in rows { has_row(book, each) or new_rows[at..].has(each) }
    invariant at > 0 or identical(book, old book)

    enter(edit book, row, today) catch refusal { fail Refusal.in_row(row.line, refusal) }
  }

  cancelled = new_rows
    .filter(row => row.outcome is :cancelled)
    .filter_map(row => book.find_reservation(row.label))
  notice = if cancelled.is_empty() {
    ""
  } else {
    "Cancelled {reservations.labels(book, cancelled)}\n"
  }

  reports.new_items(book, first_new) + notice + known.new_warnings(book)
}

fn is_entered(book: Book, row: Row) -> Bool {
  claim result == has_row(book, row)

  :done(work) = row.outcome
    else return book.find_reservation(row.label) is some(serial) and not book.is_open(serial)
  item = book.items[book.find(row.label) else return false]
  reports.noun(item.kind) == work.kind
    and item.made == work.date
    and item.flies == work.flies
    and are_labels_of(book, work.from, item.parents)
}

fn are_labels_of(book: Book, labels: [Text], ids: [Id]) -> Bool {
  claim result == names_all(book, labels, ids)

  named = find_all(book, labels) catch _ { return false }
  named.size == ids.size and named.all(id => ids.has(id)) and ids.all(id => named.has(id))
}

fn populations_worked(book: Book, rows: [Row]) -> List<Name> {
  serials =
    rows.filter(row => row.outcome is :done(_)).filter_map(row => book.find_reservation(row.label))
  Set.of(serials.map(serial => book.reservations[serial].population)).keys()
}

fn enter(edit book: Book, row: Row, today: Date) {
  claim if succeeds { has_row(book, row) }
  claim keeps_items(old book, book) and keeps_reservations(old book, book)
  claim every other: Row {
    if has_row(old book, other) { has_row(book, other) }
  } by {
    row_is_kept(old book, book, other)
  }

  serial = find_open(book, row.label)
  :done(work) = row.outcome else return book.cancel(serial)
  kind = book.reservations[serial].kind
  if work.kind != kind.name { fail Refusal.other_kind(book.reserved_label(serial), kind) }
  if work.from.is_empty() { fail Refusal.no_parents(book.reserved_label(serial)) }
  book.fulfill(serial, find_all(book, work.from), work.flies, work_date(work.date, today))
}

pub fn sample(edit book: Book, label: Text, given: Sample, today: Date) -> Text {
  claim if succeeds { adds_children(old book, book, [label]) }

  first_new = book.items.size
  book.sample(find(book, label), given.flies, given.note else "", work_date(given.date, today))
  reports.new_items(book, first_new)
}

pub fn report_mixup(edit book: Book, labels: Labels, given: Report, today: Date) -> Text {
  // The report is about the items whose labels were typed, and no others.
  claim if succeeds {
    every id: Id {
      ancestry.is_reported(book, id)
        == (ancestry.is_reported(old book, id)
          or any typed in labels { (old book).is_labeled(id, typed) })
    }
  }

  compromised = find_all(book, labels)
  is_affected = ancestry.descendants(book, compromised)
  known = KnownDrops(book, book.populations_of(book.ids_where(id => is_affected[id])))
  book.report_mixup(compromised, given.note else "", today)
  mixup_reports.traced(book, book.mixups.size - 1, today) + known.new_warnings(book)
}

pub fn withdraw(edit book: Book, number: Int, today: Date) -> Text {
  // No report is taken back but the one whose number was typed.
  claim if succeeds {
    every at, mixup in old book.mixups {
      at < book.mixups.size
        and book.mixups[at].is_withdrawn == (mixup.is_withdrawn or at + 1 == number)
    }
  }

  at = find_mixup(book, number)
  book.withdraw(at)
  mixup_reports.traced(book, at, today)
}

pub fn restart(edit book: Book, name: Str, given: Restart, today: Date) -> Text {
  claim if succeeds { adds_children(old book, book, given.from) }

  // The restart is of the population that was typed, which could have used each backup alone.
  claim if succeeds {
    every item in book.items[old book.items.size..] {
      item.population.equals_no_case_ascii(name)
        and item.made == (given.date else today)
        and every backup in item.parents {
          backups.is_usable(old book, item.population, backup, item.made)
        }
    }
  }

  first_new = book.items.size
  population = find_population(book, name)
  known = KnownDrops(book, [population])
  book.restart(population, find_all(book, given.from), given.flies, work_date(given.date, today))
  reports.new_items(book, first_new) + known.new_warnings(book)
}

pub fn discard(edit book: Book, labels: Labels) -> Text {
  change_each(edit book, find_all(book, labels), (edit changed, id) => changed.discard(id))
}

pub fn discard_expired(edit book: Book, today: Date) -> Text {
  change_each(edit book, backups.expired(book, today), (edit changed, id) => changed.discard(id))
}

pub fn undo_discard(edit book: Book, labels: Labels) -> Text {
  change_each(edit book, find_all(book, labels), (edit changed, id) => changed.undo_discard(id))
}

pub fn void(edit book: Book, labels: Labels) -> Text {
  change_each(edit book, find_all(book, labels), (edit changed, id) => changed.void(id))
}

// Goes from the newest item to the oldest, so that one command can void a child and its parent.
fn change_each<E>(edit book: Book, ids: [Id], change: fn(edit Book, Id) fails E) -> Text {
  oldest_first = Set.of(ids).keys().sorted()
  bottles = oldest_first.filter(id => is_bottle(book.items[id].kind))
  known = KnownDrops(book, book.populations_of(bottles))
  for id in reverse oldest_first { change(edit book, id) }
  reports.item_table(book, oldest_first) + known.new_warnings(book)
}

pub fn find_population(book: Book, name: Str) -> Name {
  book.find_population(name) else fail Refusal.unknown_population(name)
}

// People count mix-ups from 1.
pub fn find_mixup(book: Book, number: Int) -> Size {
  if not 1 <= number <= book.mixups.size { fail Refusal.unknown_mixup(number) }
  number - 1
}

pub fn find(book: Book, label: Str) -> Id {
  if book.find(label) is some(id) { return id }
  serial = find_open(book, label)
  fail Refusal.reserved(book.reserved_label(serial))
}

fn find_open(book: Book, label: Str) -> Serial {
  if book.find(label) is some(id) { fail Refusal.already_recorded(book.label(id)) }
  serial = book.find_reservation(label) else fail Refusal.unknown_label(label)
  if not book.is_open(serial) { fail Refusal.cancelled(book.reserved_label(serial)) }
  serial
}

fn find_all(book: Book, labels: [Text]) -> List<Id> {
  claim if succeeds {
    result.size == labels.size and every at, id in result { book.is_labeled(id, labels[at]) }
  }

  claim if succeeds {
    every id: Id {
      every at, typed in labels {
        if book.is_labeled(id, typed) { result[at] == id }
      }
    }
  }

  labels.map(label => find(book, label))
}

fn work_date(given: Date?, today: Date) -> Date {
  date = given else today
  if date > today { fail Refusal.in_the_future(date) }
  date
}
