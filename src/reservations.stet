// Labels that are given out before the work is done. A reservation is no item of the book, so it's
// never counted, scheduled or proposed.
import time { Date }
import ./book { Book, Sources }
import ./label { Id, Name, Serial }

// What a label is reserved for.
pub type Use = bottle | backup

// One that's cancelled is kept, so that its label stays taken.
pub data Reservation {
  population: Name,
  kind: Use,
  planned: Date,
  parents: Sources,
  is_cancelled: Bool = false,
}

// It's an open reservation for a bottle, so its parents' transfer is planned.
fn Reservation.is_open_transfer(self) -> Bool { @kind is :bottle and not @is_cancelled }

// The bottle's transfer is waiting to be recorded from a sheet.
pub spec fn is_planned(book: Book, id: Id) -> Bool {
  any _, reserved in book.reservations {
    reserved.kind is :bottle and not reserved.is_cancelled and reserved.parents.has(id)
  }
}

// The wanted reservations that are still open, by their numbers.
pub fn open_where(book: Book, is_wanted: fn(Reservation) -> Bool) -> List<Serial> {
  book.reservations.keys()
    .filter(serial => book.is_open(serial) and is_wanted(book.reservations[serial]))
    .sorted()
}

// The open bottle reservations that have any of these bottles as a parent.
pub fn transfers_from(book: Book, bottles: [Id]) -> List<Serial> {
  claim result.is_empty() == every id in bottles { not is_planned(book, id) }

  open_where(book, each => each.is_open_transfer() and each.parents.any(id => bottles.has(id)))
}

// The bottles whose transfer has an open reservation.
pub fn planned_parents(book: Book) -> Set<Id> {
  transfers = book.reservations.values().filter(each => each.is_open_transfer())
  Set.of(transfers.flat_map(each => each.parents))
}

pub fn labels(book: Book, serials: [Serial]) -> Text {
  serials.map(serial => book.reserved_label(serial)).join(", ")
}
