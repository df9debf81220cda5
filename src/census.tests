// Judges the census by the flies that a population really has, however they're added up.
import ./book { Counts, Flies }

const day = Date { year: 2027, month: 3, day: 1 }
const population_size = 400

// Pools some of the current bottles, and shares all of their flies among fresh ones.
type Move { picks: Picks, fresh_bottles: Few }
type Picks = List<u8> where 1 <= it.size <= 3
type Few = Int where 1 <= it <= 3

fn shares(flies: Int, bottles: Int) -> Counts {
  List.filled_by(bottles, at => Flies((flies + at) / bottles))
}

fn book_after(moves: [Move]) -> Book {
  var book = Book.new()
  book.found("A", Care {}, [], shares(population_size, 4), day)
  for move in moves {
    current = stock.current_bottles(book, "A")
    parents = Set.of(move.picks.map(pick => current[pick % current.size])).keys()
    flies = parents.sum(id => book.items[id].flies)
    book.transfer(parents, shares(flies, min(move.fresh_bottles, flies)), day)
  }

  book
}

test "however bottles are split and pooled, only a real loss is a drop" (moves: List<Move>) {
  var book = book_after(moves)
  half = population_size / 2
  survivors = each(population_size, half + 1, half)
  book.transfer(stock.current_bottles(book, "A"), [survivors], day)

  counts = generations(book, "A").map(generation => Int(generation.remaining))
  expect counts == List.filled(counts.size - 1, population_size) + [survivors]
  expect severe_drops(book, "A").size == if survivors == half { 1 } else { 0 }
}

// A bottle of the last transfer, and what then happens to it.
type Fate { tens_of_flies: Tens, is_flagged: Bool, is_discarded: Bool }
type Fates = List<Fate> where 1 <= it.size <= 4
type Tens = Int where 1 <= it <= 30

test "the flies that are left decide a drop, whether a transfer or a discard lost the rest" (
  moves: List<Move>,
  fates: Fates,
) {
  var book = book_after(moves)
  first_fresh = book.items.size
  book.transfer(
    stock.current_bottles(book, "A"),
    fates.map(fate => Flies(10 * fate.tens_of_flies)),
    day,
  )
  for emptied in 0..first_fresh { book.discard(emptied) }
  for at, fate in fates {
    if fate.is_flagged { book.report_mixup([first_fresh + at], "", day) }
    if fate.is_discarded { book.discard(first_fresh + at) }
  }

  survivors = stock.current_bottles(book, "A").sum(id => book.items[id].flies)
  counts = generations(book, "A").map(generation => Int(generation.remaining))
  expect counts == List.filled(counts.size - 1, population_size) + [survivors]
  peak = max(population_size, fates.sum(fate => 10 * fate.tens_of_flies))
  expect severe_drops(book, "A").size == if survivors <= peak / 2 { 1 } else { 0 }
}
