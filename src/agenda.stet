// The day's tasks.
import time { Date }
import ./ancestry
import ./backups
import ./book { Book, Days }
import ./label { Id, Serial }
import ./reservations
import ./stock

pub type Task =
  | set_aside(flagged: List<Id>)
  | restart
  | transfer(bottles: List<Id>, days_late: Int)
  | back_up
  | discard(expired: List<Id>)
  | record_or_cancel(open: List<Serial>)

spec fn is_scheduled(tasks: [Task], id: Id) -> Bool {
  any task in tasks { task is :transfer(bottles, _) and bottles.has(id) }
}

spec fn is_due(book: Book, id: Id, interval: Days, date: Date) -> Bool {
  id < book.items.size and time.days_between(book.items[id].made, date) >= interval
}

spec fn needs_transfer(book: Book, population: Str, id: Id, date: Date) -> Bool {
  stock.is_current_bottle(book, population, id)
    and not ancestry.is_flagged(book, id)
    and is_due(book, id, book.populations[population].transfer_days, date)
}

// What one population needs, with the most urgent first. One that has neither bottles nor a usable
// backup has ended, and needs only its expired backups and its reservations cleared.
pub fn tasks(book: Book, population: Str, date: Date) -> List<Task> {
  require book.populations.has(population)

  // No flagged bottle is carried on, and no clean one is forgotten.
  claim every id: Id {
    is_scheduled(result, id) == needs_transfer(book, population, id, date)
  }

  flags = ancestry.flags(book)
  current = stock.current_bottles(book, population)
  flagged = current.filter(id => flags[id])
  clean = current.filter(id => not flags[id])
  has_backup = backups.best(book, population, date) is not none
  expired = backups.expired(book, date).filter(id => book.items[id].population == population)
  open =
    reservations.open_where(book, each => each.population == population and each.planned <= date)

  var tasks = List<Task>()
  if not flagged.is_empty() { tasks.push(:set_aside(flagged)) }
  if clean.is_empty() and (has_backup or not flagged.is_empty()) { tasks.push(:restart) }
  tasks.append(transfers(book, clean, book.care(population).transfer_days, date))
  if not clean.is_empty() and not has_backup { tasks.push(:back_up) }
  if not expired.is_empty() { tasks.push(:discard(expired)) }
  if not open.is_empty() { tasks.push(:record_or_cancel(open)) }
  tasks
}

// The bottles that the day's tasks schedule, in the order they were recorded.
pub fn due_bottles(book: Book, population: Str, date: Date) -> List<Id> {
  require book.populations.has(population)
  claim every id: Id { result.has(id) == needs_transfer(book, population, id, date) }

  flags = ancestry.flags(book)
  interval = book.care(population).transfer_days
  stock.current_bottles(book, population)
    .filter(id => not flags[id] and time.days_between(book.items[id].made, date) >= interval)
}

// A task for each day's batch of these bottles that's due.
fn transfers(book: Book, bottles: [Id], interval: Days, date: Date) -> List<Task> {
  proved require every id in bottles { id < book.items.size }
  claim every id: Id {
    is_scheduled(result, id) == (bottles.has(id) and is_due(book, id, interval, date))
  }

  var tasks = List<Task>()
  days = Set.of(bottles.map(id => book.items[id].made))
  prove every id in bottles { days.has(book.items[id].made) }
  for made in days {
    invariant every id: Id {
      is_scheduled(tasks, id)
        == (bottles.has(id)
          and is_due(book, id, interval, date)
          and not _rest.has(book.items[id].made))
    }

    batch = bottles.filter(id => book.items[id].made == made)
    prove every id: Id {
      batch.has(id) == (bottles.has(id) and book.items[id].made == made)
    }

    age = time.days_between(made, date)
    if age >= interval { tasks.push(:transfer(batch, age - interval)) }
  }

  tasks
}
