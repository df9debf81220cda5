// Which bottles are in use, and which of them flies may be drawn from.
import time { Date }
import ./book { Book, is_bottle }
import ./label { Id }
import ./refusal { Refusal }

// Fails unless flies could have been drawn from each of these bottles on this date.
pub fn check_sources(book: Book, sources: [Id], date: Date) {
  for at, id in sources {
    // The same label twice is probably a slip for another, whose ancestry would be lost.
    if sources[..at].has(id) { fail Refusal.named_twice(book.label(id)) }
    if not is_bottle(book.items[id].kind) { fail Refusal.not_a_bottle(book.label(id)) }
    check_made_by(book, id, date)

    // Going back to an old bottle would be a restart that skipped a restart's checks.
    if transfer_date(book, id) is some(transferred) and transferred < date {
      fail Refusal.already_transferred(book.label(id), transferred)
    }
  }
}

pub fn check_made_by(book: Book, id: Id, date: Date) {
  made = book.items[id].made
  if date < made { fail Refusal.not_made_yet(book.label(id), made) }
}

// Returns the day on which a bottle was first transferred.
pub fn transfer_date(book: Book, id: Id) -> Date? {
  book.items[id..]
    .filter_map(item => if item.kind is :transferred and item.parents.has(id) {
      item.made
    } else {
      none
    })
    .min()
}
