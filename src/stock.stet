// Which bottles are in use, and which of them flies may be drawn from.
import time { Date }
import ./book { Book, is_bottle }
import ./label { Id, Name }
import ./refusal { Refusal }

// Why flies are drawn from a bottle. Upkeep is its own population's transfers and backups.
pub type Purpose = founding | upkeep

// The item is one of the population's working bottles, past or present.
pub spec fn is_bottle_of(book: Book, population: Str, id: Id) -> Bool {
  id < book.items.size
    and book.items[id].kind is :founder | :transferred | :restarted
    and book.items[id].population == population
    and book.removed.get(id) is not some(:void)
}

// No bottle of the population was recorded after this one.
spec fn is_last_bottle(book: Book, population: Str, id: Id) -> Bool {
  is_bottle_of(book, population, id) and every other in 0..book.items.size {
    if is_bottle_of(book, population, other) { other <= id }
  }
}

pub spec fn is_current_line(book: Book, population: Str, line: Id) -> Bool {
  any id in 0..book.items.size {
    is_last_bottle(book, population, id) and book.items[id].line == line
  }
}

pub spec fn has_bottle_after(book: Book, population: Str, date: Date) -> Bool {
  any id, item in book.items { is_bottle_of(book, population, id) and date < item.made }
}

pub spec fn existed(book: Book, id: Id, date: Date) -> Bool {
  id < book.items.size and book.items[id].made <= date and book.removed.get(id) is not some(:void)
}

pub spec fn is_transfer_from(book: Book, id: Id, child: Id) -> Bool {
  child < book.items.size
    and book.items[child].kind is :transferred
    and book.items[child].parents.has(id)
    and book.removed.get(child) is not some(:void)
}

spec fn was_transferred_before(book: Book, id: Id, date: Date) -> Bool {
  any child, item in book.items { is_transfer_from(book, id, child) and item.made < date }
}

// The bottle carries its population now, and awaits its transfer.
pub spec fn is_current_bottle(book: Book, population: Str, id: Id) -> Bool {
  is_bottle_of(book, population, id)
    and not book.removed.has(id)
    and is_current_line(book, population, book.items[id].line)
    and not any child in 0..book.items.size { is_transfer_from(book, id, child) }
}

// The other item was made by a later restart of this bottle's population, and isn't void.
spec fn is_later_restart(book: Book, id: Id, other: Id) -> Bool {
  id < other < book.items.size
    and is_bottle_of(book, book.items[id].population, other)
    and book.items[other].kind is :restarted
    and book.items[other].line != book.items[id].line
}

spec fn was_retired_on_or_after(book: Book, id: Id, date: Date) -> Bool {
  any first, item in book.items {
    is_later_restart(book, id, first)
      and date <= item.made
      and every earlier in 0..first { not is_later_restart(book, id, earlier) }
  }
}

// The rule for the source of a transfer, a backup or a founding.
pub spec fn can_draw(book: Book, id: Id, date: Date, purpose: Purpose) -> Bool {
  existed(book, id, date)
    and book.items[id].kind is :founder | :transferred | :restarted
    and not book.removed.has(id)
    and (is_current_line(book, book.items[id].population, book.items[id].line)
      or (purpose is :founding and was_retired_on_or_after(book, id, date)))
    and not was_transferred_before(book, id, date)
}

pub spec fn can_draw_all(book: Book, sources: [Id], date: Date, purpose: Purpose) -> Bool {
  every at, id in sources {
    can_draw(book, id, date, purpose) and not sources[..at].has(id)
  }
}

// Fails unless flies could have been drawn from each of these bottles on this date.
pub fn check_sources(book: Book, sources: [Id], date: Date, purpose: Purpose) {
  claim succeeds == can_draw_all(book, sources, date, purpose)

  // A sheet has hundreds of pools, so the book is searched once for all of a pool's bottles.
  lines = current_lines(book, sources)
  transfers = transfers_before(book, sources, date)
  for at, id in sources {
    // The same label twice is probably a slip for another, whose ancestry would be lost.
    if sources[..at].has(id) { fail Refusal.named_twice(book.label(id)) }
    if not is_bottle(book.items[id].kind) { fail Refusal.not_a_bottle(book.label(id)) }
    check_existed(book, id, date)
    if book.removed.has(id) { fail Refusal.discarded(book.label(id)) }

    // A bottle is retired once its population has restarted without it.
    is_retired = book.items[id].line != lines[book.items[id].population]

    // A founding can be entered late, or its population would miss this bottle's mix-ups.
    if is_retired
        and not (purpose is :founding
          and retirement_date(book, id) is some(retired)
          and date <= retired) {
      fail Refusal.retired(book.label(id))
    }

    // Going back to an old bottle would be a restart that skipped a restart's checks.
    children = transfers.filter(child => book.items[child].parents.has(id))
    prove every child, item in book.items {
      children.has(child) == (is_transfer_from(book, id, child) and item.made < date)
    }

    if children.map(child => book.items[child].made).min() is some(transferred) {
      fail Refusal.already_transferred(book.label(id), transferred)
    }
  }
}

pub fn check_existed(book: Book, id: Id, date: Date) {
  claim succeeds == existed(book, id, date)

  if book.is_void(id) { fail Refusal.void(book.label(id)) }
  made = book.items[id].made
  if date < made { fail Refusal.not_made_yet(book.label(id), made) }
}

// The bottles that any of these were transferred to before this date.
fn transfers_before(book: Book, sources: [Id], date: Date) -> List<Id> {
  claim every child: Id {
    result.has(child) == any id in sources {
      is_transfer_from(book, id, child) and book.items[child].made < date
    }
  }

  (some(oldest), some(newest)) = (sources.min(), sources.max()) else return []
  source_set = Set.of(sources)
  book.ids_where(
    child => child > oldest
      and book.items[child].kind is :transferred
      and book.items[child].made < date
      and book.items[child].parents.any(id => oldest <= id <= newest and source_set.has(id))
      and not book.is_void(child)
  )
}

// Returns the date of the restart that retired a bottle. That's the first one recorded after it,
// which in an older version's book needn't have the earliest date.
fn retirement_date(book: Book, id: Id) -> Date? {
  claim every date: Date {
    was_retired_on_or_after(book, id, date) == (result is some(retired) and date <= retired)
  }

  bottle = book.items[id]
  for other in id + 1..book.items.size {
    item = book.items[other]
    if item.kind is :restarted
        and item.line != bottle.line
        and is_own_bottle(book, bottle.population, other) {
      return item.made
    }
  }

  none
}

// The line that a population's latest restart began, or else its founding.
fn current_line(book: Book, population: Str) -> Id? {
  claim every line: Id { (result == line) == is_current_line(book, population, line) }

  for id in reverse 0..book.items.size {
    if is_own_bottle(book, population, id) { return book.items[id].line }
  }

  none
}

// The current line of each of these items' populations.
fn current_lines(book: Book, ids: [Id]) -> Map<Name, Id?> {
  claim every id in ids { result.has(book.items[id].population) }
  claim are_current_lines(book, result)

  var lines = Map<Name, Id?>()
  for id in ids {
    population = book.items[id].population
    if not lines.has(population) { lines[population] = current_line(book, population) }
  }

  lines
}

spec fn are_current_lines(book: Book, lines: Map<Name, Id?>) -> Bool {
  every population, current in lines {
    every line: Id { (current == line) == is_current_line(book, population, line) }
  }
}

// Every working bottle that a population has had, in the order they were recorded.
pub fn bottles(book: Book, population: Str) -> List<Id> {
  claim every id: Id { result.has(id) == is_bottle_of(book, population, id) }
  claim result.is_sorted()

  book.ids_where(id => is_own_bottle(book, population, id))
}

// True of a lost bottle too, but not of a void one.
pub inline fn is_own_bottle(book: Book, population: Str, id: Id) -> Bool {
  claim result == is_bottle_of(book, population, id)

  is_bottle(book.items[id].kind)
    and book.items[id].population == population
    and not book.is_void(id)
}

// Says whether this is one of its population's current bottles, without listing them all.
pub fn is_current(book: Book, id: Id) -> Bool {
  require id < book.items.size
  claim result == is_current_bottle(book, book.items[id].population, id)

  if not is_bottle(book.items[id].kind) or book.removed.has(id) { return false }
  for child in id + 1..book.items.size {
    item = book.items[child]
    if item.kind is :transferred and item.parents.has(id) and not book.is_void(child) {
      return false
    }
  }

  book.items[id].line == current_line(book, book.items[id].population)
}

// The bottles that carry a population now: those of its current line that await their transfer.
pub fn current_bottles(book: Book, population: Str) -> List<Id> {
  claim every id: Id { result.has(id) == is_current_bottle(book, population, id) }

  line = current_line(book, population)
  in_line = bottles(book, population).filter(id => book.items[id].line == line)
  transferred = parents_of(book, in_line)
  prove every id: Id {
    in_line.has(id) == (is_bottle_of(book, population, id) and book.items[id].line == line)
  }

  // Within a line, a bottle can only come from another by a transfer.
  prove every id in in_line {
    every child, item in book.items {
      is_transfer_from(book, id, child) == (in_line.has(child) and item.parents.has(id))
    }
  }

  prove every id in in_line {
    transferred.has(id) == any child in 0..book.items.size { is_transfer_from(book, id, child) }
  }

  in_line.filter(id => not transferred.has(id) and not book.removed.has(id))
}

fn parents_of(book: Book, ids: [Id]) -> Set<Id> {
  proved require every id in ids { id < book.items.size }
  claim every parent: Id {
    result.has(parent) == any id in ids { book.items[id].parents.has(parent) }
  }

  Set.of(ids.flat_map(id => book.items[id].parents))
}
