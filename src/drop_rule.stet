// The rule for a severe drop, in terms of the book's records alone. None of it runs. census.stet
// does the counting, and is proved to agree with it.
//
// A generation has five counts of flies, and each goes by one word:
// - lost: those in its lost bottles.
// - remaining: all the others. This is the count that's shown and judged.
// - original: the lost and the remaining together.
// - source: the original count of the generation that it came from.
// - baseline: the count that a fall is measured from. That's the source count, or its own original
//   count if it has lost bottles and that's larger.
import ./ancestry
import ./book { Book, Item }
import ./label { Id }
import ./stock

pub spec fn is_in(book: Book, population: Str, line: Id, number: Int, id: Int) -> Bool {
  0 <= id < book.items.size
    and stock.is_bottle_of(book, population, id)
    and book.items[id].line == line
    and book.items[id].generation == number
}

// The item is the first bottle of one of the population's generations, and stands for it below.
pub spec fn is_first(book: Book, population: Str, id: Id) -> Bool {
  stock.is_bottle_of(book, population, id) and every earlier in 0..id {
    not is_in(book, population, book.items[id].line, book.items[id].generation, earlier)
  }
}

// The bottle is older than this generation, and its flies went straight into a newer one's pool.
spec fn skips(book: Book, id: Id, number: Int) -> Bool {
  id < book.items.size
    and book.items[id].generation < number
    and any child in 0..book.items.size { stock.is_transfer_from(book, id, child) }
    and every child, item in book.items {
      if stock.is_transfer_from(book, id, child) { number < item.generation }
    }
}

pub spec fn counts_in(book: Book, population: Str, line: Id, number: Int, id: Int) -> Bool {
  0 <= id < book.items.size
    and stock.is_bottle_of(book, population, id)
    and book.removed.get(id) is not some(:lost)
    and book.items[id].line == line
    and (book.items[id].generation == number or skips(book, id, number))
}

// The flies in a generation's bottles that aren't lost, among the first `end` items.
pub spec fn remaining_total(book: Book, population: Str, line: Id, number: Int, end: Int) -> Int {
  claim result >= 0

  if end <= 0 { return 0 }
  last = if counts_in(book, population, line, number, end - 1) {
    book.items[end - 1].flies
  } else {
    0
  }

  remaining_total(book, population, line, number, end - 1) + last
}

pub spec fn remaining_total_of(book: Book, population: Str, item: Item) -> Int {
  remaining_total(book, population, item.line, item.generation, book.items.size)
}

// The flies in a generation's lost bottles, among the first `end` items.
pub spec fn lost_total(book: Book, population: Str, line: Id, number: Int, end: Int) -> Int {
  claim result >= 0

  if end <= 0 { return 0 }
  is_loss =
    is_in(book, population, line, number, end - 1) and book.removed.get(end - 1) is some(:lost)
  last = if is_loss { book.items[end - 1].flies } else { 0 }
  lost_total(book, population, line, number, end - 1) + last
}

pub spec fn original_total(book: Book, population: Str, line: Id, number: Int) -> Int {
  remaining_total(book, population, line, number, book.items.size)
    + lost_total(book, population, line, number, book.items.size)
}

spec fn original_total_of(book: Book, population: Str, item: Item) -> Int {
  original_total(book, population, item.line, item.generation)
}

// The largest original count among these items' generations.
spec fn largest_original_total(book: Book, population: Str, ids: [Id]) -> Int {
  require every id in ids { id < book.items.size }
  claim every id in ids {
    original_total_of(book, population, book.items[id]) <= result
  }

  claim if ids.is_empty() {
    result == 0
  } else {
    any id in ids {
      original_total_of(book, population, book.items[id]) == result
    }
  }

  last = ids.last() else return 0
  max(
    largest_original_total(book, population, ids[..ids.size - 1]),
    original_total_of(book, population, book.items[last]),
  )
}

// The order of a restart's backups never changes the count that it's measured against.
pub proof fn compares_in_any_order(book: Book, population: Str, ids: [Id], others: [Id]) {
  require is_permutation(ids, others) and every id in ids { id < book.items.size }
  claim largest_original_total(book, population, ids)
    == largest_original_total(book, population, others)
}

// The count that a fall in this bottle's generation is measured from, or 0 if there's none.
pub spec fn baseline_total(book: Book, population: Str, first: Id) -> Int {
  bottle = book.items.get(first) else return 0
  source = source_total(book, population, first)
  lost = lost_total(book, population, bottle.line, bottle.generation, book.items.size)
  if lost > 0 { max(source, original_total_of(book, population, bottle)) } else { source }
}

// The original count of the largest generation that this bottle's came from, or 0 if there's none.
pub spec fn source_total(book: Book, population: Str, first: Id) -> Int {
  bottle = book.items.get(first) else return 0
  if bottle.kind is :restarted {
    return largest_original_total(book, population, bottle.parents)
  }

  original_total(book, population, bottle.line, bottle.generation - 1)
}

pub spec fn is_newest_generation(book: Book, population: Str, first: Id) -> Bool {
  every id in 0..book.items.size {
    if is_first(book, population, id) { id <= first }
  }
}

pub spec fn has_clean_bottle(book: Book, population: Str, number: Int) -> Bool {
  any id, item in book.items {
    stock.is_current_bottle(book, population, id)
      and not ancestry.is_flagged(book, id)
      and item.generation == number
  }
}

// The generation that began with this bottle is a severe drop.
pub spec fn has_dropped(book: Book, population: Str, first: Id) -> Bool {
  care = book.populations.get(population) else return false
  if not is_first(book, population, first) { return false }
  remaining = remaining_total_of(book, population, book.items[first])
  baseline = baseline_total(book, population, first)
  is_under_way = is_newest_generation(book, population, first)
    and has_clean_bottle(book, population, book.items[first].generation - 1)
  not is_under_way
    and (remaining < care.min_flies or 100 * (baseline - remaining) >= care.drop_percent * baseline)
}
