// The book's file. This is the only module that touches it.
import io
import json
import ./book { Book, keeps_items, keeps_reservations }

pub type StorageError =
  | no_book
  | book_exists
  | damaged(json.Error)

  // A save can fail even after the new book has replaced the old.
  | unconfirmed(io.Error)

// Only `init` makes a book. If any command did, one that was run in the wrong folder would start a
// second book, and give out the same labels again.
pub fn create(path: Path) {
  io.save_new(path, json.encode(Book.new())) catch io.Error { reason: :exists, .. } {
    fail StorageError.book_exists
  }
}

pub fn load(path: Path) -> Book {
  decode(io.read(path) catch io.Error { reason: :missing, .. } { fail StorageError.no_book })
}

// Applies a change and saves it, while other runs wait. Returns the change's report only once the
// book is saved, so that nobody sees a label that could be given out again.
pub fn update<T, E>(path: Path, change: readonly fn(edit Book) -> T fails E) -> T {
  var report: T? = none
  io.update(path, contents => {
    var book = decode(contents else fail StorageError.no_book)
    report = apply(edit book, change)
    json.encode(book).into_bytes()
  }) catch io.Error(e) {
    if report is none { fail e }
    fail StorageError.unconfirmed(e)
  }

  report else panic("a book is saved only after its change")
}

fn apply<T, E>(edit book: Book, change: readonly fn(edit Book) -> T fails E) -> T {
  // No command swaps the book for one that has lost a label, which would be given out again.
  claim if succeeds { keeps_items(old book, book) }
  claim if succeeds { keeps_reservations(old book, book) }

  change(edit book)
}

fn decode(saved: [u8]) -> Book {
  json.decode_saved<Book>(saved) catch e { fail StorageError.damaged(e) }
}
