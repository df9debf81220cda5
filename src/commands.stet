// The commands that change the book. Each returns what to print once the book is saved.
import time { Date }
import ./book { Book, Care }
import ./label { Name }
import ./options { Found }
import ./refusal { Refusal }
import ./reports

pub fn found(edit book: Book, name: Name, given: Found, today: Date) -> Text {
  first_new = book.items.size
  care = Care { transfer_days: given.transfer_days else Care {}.transfer_days }
  book.found(name, care, given.flies, work_date(given.date, today))
  reports.new_items(book, first_new)
}

fn work_date(given: Date?, today: Date) -> Date {
  date = given else today
  if date > today { fail Refusal.in_the_future(date) }
  date
}
