// The day's tasks.
import time { Date }
import ./ancestry
import ./backups
import ./book { Book }
import ./label { Id }
import ./stock

pub type Task =
  | set_aside(flagged: List<Id>)
  | restart
  | transfer(bottles: List<Id>, days_late: Int)
  | back_up
  | discard(expired: List<Id>)

// What one population needs, with the most urgent first. One that has neither bottles nor a usable
// backup has ended, and needs only its expired backups cleared.
pub fn tasks(book: Book, population: Str, date: Date) -> List<Task> {
  flags = ancestry.flags(book)
  live = stock.live_bottles(book, population)
  flagged = live.filter(id => flags[id])
  clean = live.filter(id => not flags[id])
  has_backup = backups.best(book, population, date) is not none
  expired = backups.expired(book, date).filter(id => book.items[id].population == population)

  var tasks = List<Task>()
  if not flagged.is_empty() { tasks.push(:set_aside(flagged)) }
  if clean.is_empty() and (has_backup or not flagged.is_empty()) { tasks.push(:restart) }
  for made, bottles in clean.group_by(id => book.items[id].made) {
    age = time.days_between(made, date)
    interval = book.care(population).transfer_days
    if age >= interval { tasks.push(:transfer(bottles, age - interval)) }
  }

  if not clean.is_empty() and not has_backup { tasks.push(:back_up) }
  if not expired.is_empty() { tasks.push(:discard(expired)) }
  tasks
}
