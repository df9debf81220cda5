// What the commands print about the lab as it stands.
import time { Date }
import unicode
import ./agenda { Task }
import ./ancestry
import ./backups
import ./book { Book }
import ./mixup_reports
import ./population_reports
import ./reports
import ./reservations
import ./stock

pub fn today(book: Book, date: Date) -> Text {
  var tasks = "", warnings = ""
  for name in book.populations.keys() {
    for task in agenda.tasks(book, name, date) {
      tasks.add("{name}: {describe(book, name, task, date)}\n")
    }

    warnings.add(population_reports.drop_warnings(book, name, stock.current_bottles(book, name)))
  }

  reports.section("Tasks for {date}", if tasks.is_empty() { "none" } else { tasks })
    + reports.section("Warnings", warnings)
    + reports.section("Labels", reports.labels(book, date))
}

fn describe(book: Book, population: Str, task: Task, date: Date) -> Text {
  match task {
    :set_aside(flagged) => "set aside {book.labels(flagged)} (FLAGGED)"
    :restart => mixup_reports.proposal(book, population, date)
    :transfer(bottles, 0) => "transfer {book.labels(bottles)}"
    :transfer(bottles, days_late) =>
      "transfer {book.labels(bottles)} ({days_late.with_noun("day", "days")} late)"
    :back_up => "retain a backup, as there's no clean, unexpired one"
    :discard(expired) => "discard {book.labels(expired)} (expired)"
    :record_or_cancel(open) => "record or cancel {reservations.labels(book, open)}"
  }
}

// One line for each population.
pub fn status(book: Book, date: Date) -> Text {
  flags = ancestry.flags(book)
  var rows: List<List<Text>> = [["population", "gen", "best backup", "bottles"]]
  for name in book.populations.keys().filter(name => book.has_records(name)) {
    current = stock.current_bottles(book, name)
    generation = current.map(id => book.items[id].generation).max()
    backup = backups.best(book, name, date)
    bottles =
      current.map(id => if flags[id] { "{book.label(id)} (FLAGGED)" } else { book.label(id) })
    rows.push([
      name,
      generation.map(number => "{number}") else "-",
      backup.map(id => "{book.label(id)} (gen {book.items[id].generation})") else "none",
      if bottles.is_empty() { "none" } else { bottles.join(", ") },
    ])
  }

  unicode.format_table(rows, [:left, :right])
}
