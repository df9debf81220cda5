// Which backups a population may restart from, and which of them is best.
import time { Date }
import ./ancestry
import ./book { Book, Item, Sources }
import ./label { Id }
import ./refusal { Refusal }

pub table Objection | message: Str {
  not_a_backup      | "it isn't a backup"
  other_population  | "it's from another population"
  flagged           | "it's flagged by a mix-up"
  removed           | "it's discarded or void"
  not_made_yet      | "it hadn't been made by then"
  expired           | "it has expired"
}

// The rule for a restart, in the spec's words. The backup also has to be on the shelf.
pub spec fn is_usable(book: Book, population: Str, id: Id, date: Date) -> Bool {
  id < book.items.size
    and book.items[id].kind is :backup(expires)
    and book.items[id].made <= date <= expires
    and book.items[id].population == population
    and not ancestry.is_flagged(book, id)
    and not book.removed.has(id)
}

// Returns why the population can't restart from this item on this date.
pub fn objection(book: Book, population: Str, id: Id, date: Date, is_flagged: Bool) -> Objection? {
  require id < book.items.size
  claim if is_flagged == ancestry.is_flagged(book, id) {
    (result is none) == is_usable(book, population, id, date)
  }

  item = book.items[id]
  :backup(expires) = item.kind else return :not_a_backup
  if item.population != population { return :other_population }
  if is_flagged { return :flagged }
  if book.removed.has(id) { return :removed }
  if date < item.made { return :not_made_yet }
  if date > expires { return :expired }
  none
}

// The rule for the backups of one restart, which resumes at the generation of each of them.
pub spec fn can_restart_from(book: Book, population: Str, ids: [Id], date: Date) -> Bool {
  every at, id in ids {
    is_usable(book, population, id, date) and not ids[..at].has(id)
  } and every id in ids { book.items[id].generation == book.items[ids[0]].generation }
}

// The order in which backups are typed never decides whether they can be pooled.
pub proof fn restarts_in_any_order(
  book: Book,
  population: Str,
  ids: [Id],
  others: [Id],
  date: Date,
) {
  require is_permutation(ids, others)
  claim can_restart_from(book, population, ids, date)
    == can_restart_from(book, population, others, date)
}

// Fails unless the population can restart from all of these together on this date.
pub fn check_restart_from(book: Book, population: Str, ids: Sources, date: Date) {
  claim succeeds == can_restart_from(book, population, ids, date)

  flags = ancestry.flags(book)
  for at, id in ids {
    if ids[..at].has(id) { fail Refusal.named_twice(book.label(id)) }
    if objection(book, population, id, date, flags[id]) is some(reason) {
      fail Refusal.unusable_backup(book.label(id), reason)
    }
  }

  generation = book.items[ids[0]].generation
  if ids.first_where(id => book.items[id].generation != generation) is some(other) {
    fail Refusal.different_generations(
      book.label(ids[0]),
      generation,
      book.label(other),
      book.items[other].generation,
    )
  }
}

// Returns the usable backup that loses the fewest generations, among those with the population's
// minimum of flies if there are any. Ties go to the one with the most flies, which has the most
// genetic variety, and then to the last one recorded.
pub fn best(book: Book, population: Str, date: Date) -> Id? {
  require book.populations.has(population)
  claim if result is some(chosen) { is_usable(book, population, chosen, date) }
  claim every id in 0..book.items.size {
    if is_usable(book, population, id, date) {
      result is some(chosen)
        and is_as_good(book.items[chosen], book.items[id], book.populations[population].min_flies)
    }
  }

  // The advice never squeezes a population below its minimum, if that can be avoided.
  claim every id, item in book.items {
    if is_usable(book, population, id, date)
        and item.flies >= book.populations[population].min_flies {
      result is some(chosen) and book.items[chosen].flies >= book.populations[population].min_flies
    }
  }

  flags = ancestry.flags(book)
  usable = book.ids_where(id => objection(book, population, id, date, flags[id]) is none)
  min_flies = book.care(population).min_flies
  usable.max_by(id => {
    backup = book.items[id]
    (backup.flies >= min_flies, backup.generation, backup.flies, id)
  })
}

spec fn is_as_good(backup: Item, other: Item, min_flies: Int) -> Bool {
  if other.flies < min_flies <= backup.flies { return true }
  if backup.flies < min_flies <= other.flies { return false }
  backup.generation > other.generation
    or (backup.generation == other.generation and backup.flies >= other.flies)
}

// The backups that have expired and are still on the shelf.
pub fn expired(book: Book, date: Date) -> List<Id> {
  // Clearing these away never costs a population a backup that it could have restarted from.
  claim every id in result {
    id < book.items.size
      and book.items[id].kind is :backup(_)
      and not is_usable(book, book.items[id].population, id, date)
  }

  claim every id, item in book.items {
    result.has(id)
      == (item.kind is :backup(expires) and expires < date and not book.removed.has(id))
  }

  book.ids_where(
    id => book.items[id].kind is :backup(expires) and expires < date and not book.removed.has(id)
  )
}
