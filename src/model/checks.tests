// Compares what the book holds, and what its reports print, with the model.
import ../ancestry
import ../backups
import ../census
import ../daily_reports
import ../mixup_reports
import ../population_reports
import ../stock
import ./lab { Lab }
import ./model { Model, date_of, labels_of }

pub fn check_items(lab: Lab) {
  flags = ancestry.flags(lab.book)
  expect flags.size == lab.model.entries.size
  for id, entry in lab.model.entries {
    item = lab.book.items[id]
    expect lab.book.find(lab.model.label(id)) == id
    expect flags[id] == lab.model.is_flagged(id) and lab.book.removed.get(id) == entry.mark
    expect item.generation == entry.generation and item.parents == entry.parents
    expect item.made == date_of(entry.day) and item.flies == entry.flies
    if entry.role is :backup(last_day) { expect item.kind == :backup(date_of(last_day)) }
  }
}

pub fn check_population(lab: Lab, population: Str) {
  expect stock.current_bottles(lab.book, population) == lab.model.current_bottles(population)
  expect backups.best(lab.book, population, date_of(lab.model.day))
    == lab.model.best_backup(population, lab.model.day)

  generations = census.generations(lab.book, population)
  tallies = lab.model.tallies(population)
  expect generations.size == tallies.size
  for at, tally in tallies {
    counted = generations[at]
    expect counted.number == tally.number and counted.remaining == tally.remaining
    expect counted.baseline.map(flies => Int(flies)) == tally.baseline
    expect counted.is_partial == tally.is_partial
  }
}

pub fn warnings_in(printed: Str) -> List<Text> {
  printed.lines().filter(line => line.contains(": severe drop")).map(line => "{line.trim()}")
}

// The indented lines below a heading.
fn section_of(printed: Str, heading: Str) -> List<Text> {
  var lines = List<Text>(), is_inside = false
  for line in printed.lines() {
    if not line.starts_with("  ") {
      is_inside = line == "{heading}:"
    } else if is_inside {
      lines.push(line.trim())
    }
  }

  lines
}

// Whatever a command does, it has to warn of each drop that's new or has changed, in any
// population.
pub fn check_warnings(lab: Lab, before: Model) {
  drops = lab.model.severe_drops()
  expect warnings_in(population_reports.drops(lab.book)) == drops.map(drop => drop.warning())

  known = before.severe_drops()
  due = drops.filter(drop => not known.has(drop))
  expect warnings_in(lab.printed).sorted() == due.map(drop => drop.warning()).sorted()
}

pub fn check_day(lab: Lab, day: Int) {
  printed = daily_reports.today(lab.book, date_of(day))
  var tasks = lab.model.care.keys().flat_map(name => lab.model.tasks(name, day))
  if tasks.is_empty() { tasks.push("none") }
  expect section_of(printed, "Tasks for {date_of(day)}") == tasks

  current = lab.model.severe_drops().filter(
    drop => lab.model.generation(drop.start, drop.number).any(id => lab.model.is_current(id))
  )
  expect section_of(printed, "Warnings") == current.map(drop => drop.warning())

  made = lab.model.ids((_, entry) => entry.day == day and entry.mark is none)
  expect section_of(printed, "Labels").map(line => "{line.cut(' ').0}")
    == made.map(id => lab.model.label(id))
}

// The printed trace has to name each descendant that isn't void, and nothing else, and to say where
// each of their populations can restart.
pub fn check_trace(lab: Lab, at: Size) {
  printed = mixup_reports.traced(lab.book, at, date_of(lab.model.day))
  var populations = List<Text>()
  for id, entry in lab.model.entries {
    is_affected =
      lab.model.mixups[at].any(root => entry.ancestors.has(root)) and not entry.is_void()
    expect printed.contains("\n  {lab.model.label(id)} ") == is_affected
    if is_affected { populations.push_unique(entry.population) }
  }

  reached = lab.model.holds.filter(
    hold => hold.parents.any(
      id => lab.model.mixups[at].any(root => lab.model.entries[id].ancestors.has(root))
    )
  )
  expect section_of(printed, "Affected reservations").join("\n") == labels_of(reached)
  expect section_of(printed, "What to do")
    == populations.map(name => "{name}: {lab.model.advice(name)}")
}
