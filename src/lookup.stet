// Turns what was typed into the book's own names, numbers and dates, or else refuses it.
import time { Date }
import ./book { Book }
import ./label { Id, Name, Serial }
import ./refusal { Refusal }

pub fn find_population(book: Book, name: Str) -> Name {
  book.find_population(name) else fail Refusal.unknown_population(name)
}

// People count mix-ups from 1.
pub fn find_mixup(book: Book, number: Int) -> Size {
  if not 1 <= number <= book.mixups.size { fail Refusal.unknown_mixup(number) }
  number - 1
}

pub fn find(book: Book, label: Str) -> Id {
  if book.find(label) is some(id) { return id }
  serial = find_open(book, label)
  fail Refusal.reserved(book.reserved_label(serial))
}

pub fn find_open(book: Book, label: Str) -> Serial {
  if book.find(label) is some(id) { fail Refusal.already_recorded(book.label(id)) }
  serial = book.find_reservation(label) else fail Refusal.unknown_label(label)
  if not book.is_open(serial) { fail Refusal.cancelled(book.reserved_label(serial)) }
  serial
}

pub fn find_all(book: Book, labels: [Text]) -> List<Id> {
  claim if succeeds {
    result.size == labels.size and every at, id in result { book.is_labeled(id, labels[at]) }
  }

  claim if succeeds {
    every id: Id {
      every at, typed in labels {
        if book.is_labeled(id, typed) { result[at] == id }
      }
    }
  }

  labels.map(label => find(book, label))
}

pub fn work_date(given: Date?, today: Date) -> Date {
  date = given else today
  if date > today { fail Refusal.in_the_future(date) }
  date
}
