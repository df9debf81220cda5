// The commands that change the book, apart from those in sheet_commands.stet. Each returns what to
// print once the book is saved.
import time { Date }
import ./ancestry
import ./backups
import ./book { Book, Care, is_bottle }
import ./label { Id, Name }
import ./lookup { find, find_all, find_mixup, find_population, work_date }
import ./mixup_reports
import ./options { Backup, CareOptions, Found, Labels, Report, Restart, Sample, Transfer }
import ./population_reports { KnownDrops }
import ./refusal { Refusal }
import ./reports
import ./reservations

// Something was added, and each new item's parents are just the ones whose labels were typed. If
// one were left out, its mix-ups would never reach the item.
spec fn adds_children(before: Book, after: Book, labels: [Text]) -> Bool {
  before.items.size < after.items.size and every id in before.items.size..after.items.size {
    after.items[id].parents.size == labels.size
      and every at, parent in after.items[id].parents { before.is_labeled(parent, labels[at]) }
  }
}

pub fn found(
  edit book: Book,
  name: Name,
  given: Found,
  given_care: CareOptions,
  today: Date,
) -> Text {
  claim if succeeds { adds_children(old book, book, given.from) }

  first_new = book.items.size
  care = changed_care(Care {}, given_care)
  known = KnownDrops(book, [name])
  book.found(name, care, find_all(book, given.from), given.flies, work_date(given.date, today))
  reports.new_items(book, first_new) + known.new_warnings(book)
}

pub fn set_care(edit book: Book, name: Str, given: CareOptions) -> Text {
  population = find_population(book, name)
  known = KnownDrops(book, [population])
  book.set_care(population, changed_care(book.care(population), given))
  population_reports.care(book, population) + known.new_warnings(book)
}

fn changed_care(care: Care, given: CareOptions) -> Care {
  Care {
    transfer_days: given.transfer_days else care.transfer_days,
    backup_days: given.backup_days else care.backup_days,
    min_flies: given.min_flies else care.min_flies,
    drop_percent: given.drop_percent else care.drop_percent,
  }
}

pub fn transfer(edit book: Book, labels: Labels, given: Transfer, today: Date) -> Text {
  claim if succeeds { adds_children(old book, book, labels) }

  // No open row of a sheet is for a transfer from the same bottles, which would count it twice.
  claim if succeeds {
    every item in book.items[old book.items.size..] {
      every parent in item.parents { not reservations.is_planned(book, parent) }
    }
  }

  first_new = book.items.size
  parents = find_all(book, labels)
  date = work_date(given.date, today)
  known = KnownDrops(book, book.populations_of(parents))
  book.transfer(parents, given.flies, date)
  if not given.backups.is_empty() { book.back_up(parents, given.backups, date, none) }

  // This comes last, since other refusals come first. A command that fails saves nothing.
  planned = reservations.transfers_from(book, parents)
  if not planned.is_empty() {
    fail Refusal.already_planned(reservations.labels(book, planned))
  }

  reports.new_items(book, first_new) + known.new_warnings(book)
}

pub fn back_up(edit book: Book, labels: Labels, given: Backup, today: Date) -> Text {
  claim if succeeds { adds_children(old book, book, labels) }

  first_new = book.items.size
  book.back_up(find_all(book, labels), given.flies, work_date(given.date, today), given.expires)
  reports.new_items(book, first_new)
}

pub fn sample(edit book: Book, label: Text, given: Sample, today: Date) -> Text {
  claim if succeeds { adds_children(old book, book, [label]) }

  first_new = book.items.size
  book.sample(find(book, label), given.flies, given.note else "", work_date(given.date, today))
  reports.new_items(book, first_new)
}

pub fn report_mixup(edit book: Book, labels: Labels, given: Report, today: Date) -> Text {
  // The report is about the items whose labels were typed, and no others.
  claim if succeeds {
    every id: Id {
      ancestry.is_reported(book, id)
        == (ancestry.is_reported(old book, id)
          or any typed in labels { (old book).is_labeled(id, typed) })
    }
  }

  compromised = find_all(book, labels)
  is_affected = ancestry.descendants(book, compromised)
  known = KnownDrops(book, book.populations_of(book.ids_where(id => is_affected[id])))
  book.report_mixup(compromised, given.note else "", today)
  mixup_reports.traced(book, book.mixups.size - 1, today) + known.new_warnings(book)
}

pub fn withdraw(edit book: Book, number: Int, today: Date) -> Text {
  // No report is taken back but the one whose number was typed.
  claim if succeeds {
    every at, mixup in old book.mixups {
      at < book.mixups.size
        and book.mixups[at].is_withdrawn == (mixup.is_withdrawn or at + 1 == number)
    }
  }

  at = find_mixup(book, number)
  book.withdraw(at)
  mixup_reports.traced(book, at, today)
}

pub fn restart(edit book: Book, name: Str, given: Restart, today: Date) -> Text {
  claim if succeeds { adds_children(old book, book, given.from) }

  // The restart is of the population that was typed, which could have used each backup alone.
  claim if succeeds {
    every item in book.items[old book.items.size..] {
      item.population.equals_no_case_ascii(name)
        and item.made == (given.date else today)
        and every backup in item.parents {
          backups.is_usable(old book, item.population, backup, item.made)
        }
    }
  }

  first_new = book.items.size
  population = find_population(book, name)
  known = KnownDrops(book, [population])
  book.restart(population, find_all(book, given.from), given.flies, work_date(given.date, today))
  reports.new_items(book, first_new) + known.new_warnings(book)
}

pub fn discard(edit book: Book, labels: Labels) -> Text {
  change_each(edit book, find_all(book, labels), (edit changed, id) => changed.discard(id))
}

pub fn discard_expired(edit book: Book, today: Date) -> Text {
  change_each(edit book, backups.expired(book, today), (edit changed, id) => changed.discard(id))
}

pub fn undo_discard(edit book: Book, labels: Labels) -> Text {
  change_each(edit book, find_all(book, labels), (edit changed, id) => changed.undo_discard(id))
}

pub fn void(edit book: Book, labels: Labels) -> Text {
  change_each(edit book, find_all(book, labels), (edit changed, id) => changed.void(id))
}

// Goes from the newest item to the oldest, so that one command can void a child and its parent.
fn change_each<E>(edit book: Book, ids: [Id], change: fn(edit Book, Id) fails E) -> Text {
  oldest_first = Set.of(ids).keys().sorted()
  bottles = oldest_first.filter(id => is_bottle(book.items[id].kind))
  known = KnownDrops(book, book.populations_of(bottles))
  for id in reverse oldest_first { change(edit book, id) }
  reports.item_table(book, oldest_first) + known.new_warnings(book)
}
