// What the commands print about mix-ups.
import printf
import time { Date }
import ./ancestry
import ./backups
import ./book { Book, is_bottle }
import ./reports
import ./reservations
import ./stock

pub fn list(book: Book) -> Text {
  if book.mixups.is_empty() { return "No mix-ups have been reported.\n" }
  var lines = ""
  for at in 0..book.mixups.size { lines.add(heading(book, at)) }
  lines
}

// All that one mix-up has reached, and where each of those populations can restart.
pub fn traced(book: Book, at: Size, today: Date) -> Text {
  mixup = book.mixups[at]
  if mixup.is_withdrawn { return heading(book, at) }

  is_affected = ancestry.descendants(book, mixup.compromised)
  affected = book.ids_where(id => is_affected[id] and not book.is_void(id))
  bottles = affected.filter(id => is_bottle(book.items[id].kind))
  retained = affected.filter(id => book.items[id].kind is :backup(_))
  samples = affected.filter(id => book.items[id].kind is :sample(_))
  reserved = reservations.open_where(book, each => each.parents.any(id => is_affected[id]))
  populations = book.populations_of(affected)
  advice = populations.map(name => "{name}: {advice_for(book, name, today)}\n").join("")
  heading(book, at)
    + reports.section("Affected bottles", reports.item_table(book, bottles))
    + reports.section("Affected backups", reports.item_table(book, retained))
    + reports.section("Affected samples", reports.item_table(book, samples))
    + reports.section("Affected reservations", reservations.labels(book, reserved))
    + reports.section("What to do", advice)
}

// This goes by every mix-up in force, since a backup that one has spared may be flagged by another.
fn advice_for(book: Book, population: Str, today: Date) -> Text {
  flags = ancestry.flags(book)
  current = stock.current_bottles(book, population)
  clean = current.filter(id => not flags[id])
  if clean.is_empty() { return proposal(book, population, today) }
  if clean == current {
    return "no restart is needed, as its current bottles are clean"
  }

  "{proposal(book, population, today)}. Still clean: {book.labels(clean)}"
}

pub fn proposal(book: Book, population: Str, today: Date) -> Text {
  id = backups.best(book, population, today)
    else return "there's no clean, unexpired backup to restart from"
  backup = book.items[id]
  :backup(expires) = backup.kind else panic("the best backup is a backup")
  "restart from {book.label(id)} at generation {backup.generation} ({reports.fly_count(backup.flies)}, expires {expires})"
}

fn heading(book: Book, at: Size) -> Text {
  mixup = book.mixups[at]
  labels = book.labels(Set.of(mixup.compromised).keys())
  var line = "Mix-up {at + 1} in {labels}, reported {mixup.reported}"
  if mixup.is_withdrawn { line.add(" and withdrawn") }
  if not mixup.note.is_empty() { line.add(": {printf.replace_control_chars(mixup.note)}") }
  line + "\n"
}
