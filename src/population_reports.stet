// What the commands print about whole populations.
import unicode
import ./book { Book, Care }
import ./census { Generation }
import ./label { Id, Name }
import ./reports

pub fn care(book: Book, population: Str) -> Text {
  Care { transfer_days, backup_days, min_flies, drop_percent } = book.care(population)
  "{population}: transfer every {transfer_days.with_noun("day", "days")}, "
    + "backups last {backup_days.with_noun("day", "days")}, "
    + "a severe drop is a loss of {drop_percent}% or a count below {min_flies}\n"
}

pub fn history(book: Book, population: Str) -> Text {
  var rows: List<List<Text>> = [["gen", "began", "bottles", "flies"]]
  for generation in census.generations(book, population) {
    var row: List<Text> = [
      "{generation.number}",
      "{generation.began}",
      "{generation.bottles}",
      "{generation.remaining}",
    ]
    remarks = remarks_on(book, generation, book.care(population))
    if not remarks.is_empty() { row.push(remarks.join("; ")) }
    rows.push(row)
  }

  care(book, population) + unicode.format_table(rows, [:right, :left, :right, :right])
}

fn remarks_on(book: Book, generation: Generation, limits: Care) -> List<Text> {
  var remarks = List<Text>()
  first = book.items[generation.first_bottle]
  if first.kind is :restarted { remarks.push("restarted from {book.labels(first.parents)}") }
  if generation.is_partial { remarks.push("transfer under way") }
  if census.is_severe_drop(generation, limits) { remarks.push("SEVERE DROP") }
  remarks
}

// Every severe drop in the book.
pub fn drops(book: Book) -> Text {
  lines =
    book.populations.keys().map(name => warnings(name, census.severe_drops(book, name))).join("")
  if lines.is_empty() { "There have been no severe drops.\n" } else { lines }
}

// A warning for each severe drop among the generations of these bottles of one population.
pub fn drop_warnings(book: Book, population: Str, bottles: [Id]) -> Text {
  among_bottles = census.severe_drops(book, population).filter(
    drop => bottles.any(
      id => book.items[id].line == drop.line and book.items[id].generation == drop.number
    )
  )
  warnings(population, among_bottles)
}

// The severe drops that some populations had before a command. The command can bring one to light
// in any of their generations, such as one that was waiting for a bottle that it discards.
pub type KnownDrops { by_population: Map<Name, List<Generation>> }

pub fn KnownDrops.new(book: Book, populations: [Name]) -> KnownDrops {
  KnownDrops { by_population: Map.of(populations, name => (name, census.severe_drops(book, name))) }
}

// A warning for each drop that's new since then, or whose counts or date have changed.
pub fn KnownDrops.new_warnings(self, book: Book) -> Text {
  var lines = ""
  for name, known in @by_population {
    news = census.severe_drops(book, name)
      .filter(drop => not known.any(other => is_same_drop(drop, other)))
    lines.add(warnings(name, news))
  }

  lines
}

// Voiding a lost bottle can change which bottle is its generation's first, and nothing else.
fn is_same_drop(drop: Generation, other: Generation) -> Bool {
  drop == Generation { ..other, first_bottle: drop.first_bottle }
}

fn warnings(population: Str, severe: [Generation]) -> Text {
  var lines = ""
  for generation in severe {
    lines.add("{population}: severe drop at generation {generation.number} on {generation.began}, ")
    if generation.baseline is some(baseline) { lines.add("from {baseline} ") }
    lines.add("to {reports.fly_count_without_commas(generation.remaining)}\n")
  }

  lines
}
