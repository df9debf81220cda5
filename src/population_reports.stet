// What the commands print about whole populations.
import unicode
import ./book { Book, Care }
import ./census { Generation }
import ./label { Id }

pub fn care(book: Book, population: Str) -> Text {
  Care { transfer_days, backup_days, min_flies, drop_percent } = book.care(population)
  "{population}: transfer every {transfer_days.with_noun("day", "days")}, "
    + "backups last {backup_days.with_noun("day", "days")}, "
    + "a severe drop is a loss of {drop_percent}% or a count below {min_flies}\n"
}

pub fn history(book: Book, population: Str) -> Text {
  var rows: List<List<Text>> = [["gen", "began", "bottles", "flies"]]
  for generation in census.generations(book, population) {
    var row: List<Text> = [
      "{generation.number}",
      "{generation.began}",
      "{generation.bottles}",
      "{generation.flies}",
    ]
    remarks = remarks_on(book, generation, book.care(population))
    if not remarks.is_empty() { row.push(remarks.join("; ")) }
    rows.push(row)
  }

  care(book, population) + unicode.format_table(rows, [:right, :left, :right, :right])
}

fn remarks_on(book: Book, generation: Generation, limits: Care) -> List<Text> {
  var remarks = List<Text>()
  first = book.items[generation.first_bottle]
  if first.kind is :restarted { remarks.push("restarted from {book.labels(first.parents)}") }
  if generation.is_partial { remarks.push("transfer under way") }
  if census.is_severe_drop(generation, limits) { remarks.push("SEVERE DROP") }
  remarks
}

// Every severe drop in the book.
pub fn drops(book: Book) -> Text {
  lines = book.populations.keys().map(name => drops_where(book, name, _ => true)).join("")
  if lines.is_empty() { "There have been no severe drops.\n" } else { lines }
}

// A warning for each severe drop among the generations of these bottles of one population.
pub fn drop_warnings(book: Book, population: Str, bottles: [Id]) -> Text {
  drops_where(
    book,
    population,
    each => bottles.any(
      id => book.items[id].line == each.line and book.items[id].generation == each.number
    ),
  )
}

fn drops_where(book: Book, population: Str, is_wanted: fn(Generation) -> Bool) -> Text {
  var lines = ""
  for generation in census.generations(book, population) {
    if not (is_wanted(generation) and census.is_severe_drop(generation, book.care(population))) {
      continue
    }

    lines.add("{population}: severe drop at generation {generation.number} on {generation.began}, ")
    if generation.flies_before is some(before) { lines.add("from {before} ") }
    lines.add("to {generation.flies} {if generation.flies == 1 { "fly" } else { "flies" }}\n")
  }

  lines
}
