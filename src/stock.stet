// Which bottles are in use, and which of them flies may be drawn from.
import time { Date }
import ./book { Book, is_bottle }
import ./label { Id }
import ./refusal { Refusal }

// Fails unless flies could have been drawn from each of these bottles on this date.
pub fn check_sources(book: Book, sources: [Id], date: Date) {
  claim if succeeds { sources.all(id => is_bottle(book.items[id].kind)) }

  for at, id in sources {
    // The same label twice is probably a slip for another, whose ancestry would be lost.
    if sources[..at].has(id) { fail Refusal.named_twice(book.label(id)) }
    if not is_bottle(book.items[id].kind) { fail Refusal.not_a_bottle(book.label(id)) }
    check_existed(book, id, date)
    if book.removed.has(id) { fail Refusal.discarded(book.label(id)) }

    if is_retired(book, id) { fail Refusal.retired(book.label(id)) }

    // Going back to an old bottle would be a restart that skipped a restart's checks.
    if transfer_date(book, id) is some(transferred) and transferred < date {
      fail Refusal.already_transferred(book.label(id), transferred)
    }
  }
}

pub fn check_existed(book: Book, id: Id, date: Date) {
  if book.is_void(id) { fail Refusal.void(book.label(id)) }
  made = book.items[id].made
  if date < made { fail Refusal.not_made_yet(book.label(id), made) }
}

// Returns the day on which a bottle was first transferred.
fn transfer_date(book: Book, id: Id) -> Date? {
  book.children(id)
    .filter(child => book.items[child].kind is :transferred and not book.is_void(child))
    .map(child => book.items[child].made)
    .min()
}

// A bottle is retired once its population has restarted without it.
fn is_retired(book: Book, id: Id) -> Bool {
  book.items[id].line != current_line(book, book.items[id].population)
}

// The line that a population's latest restart began, or else its founding.
fn current_line(book: Book, population: Str) -> Id? {
  book.items[try bottles(book, population).last()].line
}

// Every working bottle that a population has had, in the order they were recorded.
pub fn bottles(book: Book, population: Str) -> List<Id> {
  book.ids_where(
    id => is_bottle(book.items[id].kind)
      and book.items[id].population == population
      and not book.is_void(id)
  )
}

// The bottles that carry a population now: those of its current line that await their transfer.
pub fn live_bottles(book: Book, population: Str) -> List<Id> {
  line = current_line(book, population)
  in_line = bottles(book, population).filter(id => book.items[id].line == line)
  transferred = Set.of(in_line.flat_map(id => book.items[id].parents))
  in_line.filter(id => not transferred.has(id) and not book.removed.has(id))
}
