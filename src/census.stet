// Counts each generation of a population, and finds the severe drops.
//
// A generation has five counts of flies, and each goes by one word:
// - lost: those in its lost bottles.
// - remaining: all the others. This is the count that's shown and judged.
// - original: the lost and the remaining together.
// - source: the original count of the generation that it came from.
// - baseline: the count that a fall is measured from. That's the source count, or its own original
//   count if it has lost bottles and that's larger.
import time { Date }
import ./ancestry
import ./book { Book, Care, Item }
import ./label { Id }
import ./stock

// A sum of counts, each of which may be as large as an Int.
pub type Total = i128

// All the bottles of one generation. A restart can repeat a number, so the line is part of its key.
pub data Generation {
  line: Id,
  number: Size,
  first_bottle: Id,
  began: Date,
  bottles: Size = 0,
  remaining: Total = 0,

  // A founding with no losses has none.
  baseline: Total? = none,

  // Some of the previous generation's bottles are still to be transferred, so the count will rise.
  is_partial: Bool = false,
}

spec fn is_in(book: Book, population: Str, line: Id, number: Int, id: Int) -> Bool {
  0 <= id < book.items.size
    and stock.is_bottle_of(book, population, id)
    and book.items[id].line == line
    and book.items[id].generation == number
}

// The item is the first bottle of one of the population's generations, and stands for it below.
spec fn is_first(book: Book, population: Str, id: Id) -> Bool {
  stock.is_bottle_of(book, population, id) and every earlier in 0..id {
    not is_in(book, population, book.items[id].line, book.items[id].generation, earlier)
  }
}

// The bottle is older than this generation, and its flies went straight into a newer one's pool.
spec fn skips(book: Book, id: Id, number: Int) -> Bool {
  id < book.items.size
    and book.items[id].generation < number
    and any child in 0..book.items.size { stock.is_transfer_from(book, id, child) }
    and every child, item in book.items {
      if stock.is_transfer_from(book, id, child) { number < item.generation }
    }
}

spec fn counts_in(book: Book, population: Str, line: Id, number: Int, id: Int) -> Bool {
  0 <= id < book.items.size
    and stock.is_bottle_of(book, population, id)
    and book.removed.get(id) is not some(:lost)
    and book.items[id].line == line
    and (book.items[id].generation == number or skips(book, id, number))
}

// The flies in a generation's bottles that aren't lost, among the first `end` items.
spec fn remaining_total(book: Book, population: Str, line: Id, number: Int, end: Int) -> Int {
  claim result >= 0

  if end <= 0 { return 0 }
  last = if counts_in(book, population, line, number, end - 1) {
    book.items[end - 1].flies
  } else {
    0
  }

  remaining_total(book, population, line, number, end - 1) + last
}

spec fn remaining_total_of(book: Book, population: Str, item: Item) -> Int {
  remaining_total(book, population, item.line, item.generation, book.items.size)
}

// The flies in a generation's lost bottles, among the first `end` items.
spec fn lost_total(book: Book, population: Str, line: Id, number: Int, end: Int) -> Int {
  claim result >= 0

  if end <= 0 { return 0 }
  is_loss =
    is_in(book, population, line, number, end - 1) and book.removed.get(end - 1) is some(:lost)
  last = if is_loss { book.items[end - 1].flies } else { 0 }
  lost_total(book, population, line, number, end - 1) + last
}

spec fn original_total(book: Book, population: Str, line: Id, number: Int) -> Int {
  remaining_total(book, population, line, number, book.items.size)
    + lost_total(book, population, line, number, book.items.size)
}

spec fn original_total_of(book: Book, population: Str, item: Item) -> Int {
  original_total(book, population, item.line, item.generation)
}

// The largest original count among these items' generations.
spec fn largest_original_total(book: Book, population: Str, ids: [Id]) -> Int {
  require every id in ids { id < book.items.size }
  claim every id in ids {
    original_total_of(book, population, book.items[id]) <= result
  }

  claim if ids.is_empty() {
    result == 0
  } else {
    any id in ids {
      original_total_of(book, population, book.items[id]) == result
    }
  }

  last = ids.last() else return 0
  max(
    largest_original_total(book, population, ids[..ids.size - 1]),
    original_total_of(book, population, book.items[last]),
  )
}

// The order of a restart's backups never changes the count that it's measured against.
pub proof fn compares_in_any_order(book: Book, population: Str, ids: [Id], others: [Id]) {
  require is_permutation(ids, others) and every id in ids { id < book.items.size }
  claim largest_original_total(book, population, ids)
    == largest_original_total(book, population, others)
}

// The count that a fall in this bottle's generation is measured from, or 0 if there's none.
spec fn baseline_total(book: Book, population: Str, first: Id) -> Int {
  bottle = book.items.get(first) else return 0
  source = source_total(book, population, first)
  lost = lost_total(book, population, bottle.line, bottle.generation, book.items.size)
  if lost > 0 { max(source, original_total_of(book, population, bottle)) } else { source }
}

// The original count of the largest generation that this bottle's came from, or 0 if there's none.
spec fn source_total(book: Book, population: Str, first: Id) -> Int {
  bottle = book.items.get(first) else return 0
  if bottle.kind is :restarted {
    return largest_original_total(book, population, bottle.parents)
  }

  original_total(book, population, bottle.line, bottle.generation - 1)
}

spec fn is_newest(book: Book, population: Str, first: Id) -> Bool {
  every id in 0..book.items.size {
    if is_first(book, population, id) { id <= first }
  }
}

spec fn has_clean_bottle(book: Book, population: Str, number: Int) -> Bool {
  any id, item in book.items {
    stock.is_live(book, population, id)
      and not ancestry.is_flagged(book, id)
      and item.generation == number
  }
}

// The generation has the line and the number of its first bottle.
spec fn is_begun(book: Book, population: Str, generation: Generation) -> Bool {
  is_first(book, population, generation.first_bottle)
    and is_in(book, population, generation.line, generation.number, generation.first_bottle)
}

// Among the items before `end`, the generation's earliest bottle was made on the day that it began.
spec fn is_dated(book: Book, population: Str, generation: Generation, end: Int) -> Bool {
  Generation { line, number, began, .. } = generation
  every id, item in book.items {
    if id < end and is_in(book, population, line, number, id) { began <= item.made }
  }
    and any id, item in book.items {
      is_in(book, population, line, number, id) and began == item.made
    }
}

spec fn is_counted(book: Book, population: Str, generation: Generation) -> Bool {
  is_begun(book, population, generation)
    and is_dated(book, population, generation, book.items.size)
    and generation.remaining
      == remaining_total_of(book, population, book.items[generation.first_bottle])
    and (generation.baseline else 0) == baseline_total(book, population, generation.first_bottle)
}

// The list has each of the population's generations, with the right counts.
spec fn is_census(book: Book, population: Str, all: [Generation]) -> Bool {
  every each in all { is_counted(book, population, each) } and every id: Id {
    if is_first(book, population, id) {
      any each in all { each.first_bottle == id }
    }
  }
}

spec fn is_in_order(all: [Generation]) -> Bool {
  every at, each in all {
    every earlier in 0..at { all[earlier].first_bottle < each.first_bottle }
  }
}

// A population's generations, in the order they were begun.
pub fn generations(book: Book, population: Str) -> List<Generation> {
  claim is_census(book, population, result)
  claim every each in result {
    each.is_partial
      == (is_newest(book, population, each.first_bottle)
        and has_clean_bottle(book, population, each.number - 1))
  }

  var all = counted(book, population)
  if edit all.last() is some(latest) {
    latest.is_partial = awaits_transfer(book, population, latest.number - 1)
  }

  all
}

// Gives each generation its remaining count and its baseline.
fn counted(book: Book, population: Str) -> List<Generation> {
  claim is_census(book, population, result) and is_in_order(result)
  claim every each in result { not each.is_partial }

  is_own = List.filled_by(book.items.size, id => stock.counts_toward(book, population, id))
  counts = tally(book, population, is_own)
  beginnings(book, population, is_own).values().map(each => {
    own = counts.get((each.line, each.number)) else Count {}
    Generation {
      ..each,
      bottles: own.bottles,
      remaining: own.remaining,
      baseline: baseline_count(own, source_count(book, counts, each)),
    }
  })
}

// The list says which items are the population's bottles, so that each pass can skip the rest
// without reading them. A sheet can need the census of hundreds of populations.
spec fn marks_bottles(book: Book, population: Str, is_own: [Bool]) -> Bool {
  is_own.size == book.items.size
    and every id, is_marked in is_own { is_marked == stock.is_bottle_of(book, population, id) }
}

type Count { bottles: Size = 0, remaining: Total = 0, lost: Total = 0 }

fn Count.original(self) -> Total { @remaining + @lost }

fn baseline_count(own: Count, source: Total) -> Total? {
  if own.lost > 0 { return max(source, own.original()) }
  if source > 0 { source } else { none }
}

// Adds up each generation, under its line and number. A bottle also counts in any that it skipped
// on its way to a pool, or the population would seem to lose its flies and then regain them.
fn tally(book: Book, population: Str, is_own: [Bool]) -> Map<(Id, Int), Count> {
  proved require marks_bottles(book, population, is_own)
  claim every key: (Id, Int) {
    (result.get(key)?.remaining else 0)
      == remaining_total(book, population, key.0, key.1, book.items.size)
  }

  claim are_losses(book, population, result, book.items.size)

  next = next_generations(book, population, is_own)
  var counts = Map<(Id, Int), Count>()
  for id, bottle in book.items {
    invariant are_losses(book, population, counts, id)
    invariant every key: (Id, Int) {
      (counts.get(key)?.remaining else 0) == remaining_total(book, population, key.0, key.1, id)
    }

    if not is_own[id] { continue }
    if book.is_lost(id) {
      counts.get_or_insert((bottle.line, bottle.generation), Count {}).lost += bottle.flies
      continue
    }

    end = max(next.get(id) else 0, bottle.generation + 1)
    prove every line: Id, number: Int {
      counts_in(book, population, line, number, id)
        == (line == bottle.line and bottle.generation <= number < end)
    }

    for number in bottle.generation..end {
      invariant are_losses(book, population, counts, id)
      invariant every key: (Id, Int) {
        (counts.get(key)?.remaining else 0)
          == remaining_total(book, population, key.0, key.1, id)
            + if key.0 == bottle.line and bottle.generation <= key.1 < number {
              bottle.flies
            } else {
              0
            }
      }

      edit count = counts.get_or_insert((bottle.line, number), Count {})
      count.bottles += 1
      count.remaining += bottle.flies
    }
  }

  counts
}

spec fn are_losses(book: Book, population: Str, counts: Map<(Id, Int), Count>, end: Int) -> Bool {
  every key: (Id, Int) {
    (counts.get(key)?.lost else 0) == lost_total(book, population, key.0, key.1, end)
  }
}

// The lowest generation that each of the population's bottles was transferred to.
fn next_generations(book: Book, population: Str, is_own: [Bool]) -> Map<Id, Size> {
  proved require marks_bottles(book, population, is_own)
  claim are_next(book, population, result, book.items.size)

  var next = Map<Id, Size>()
  for child, item in book.items {
    invariant are_next(book, population, next, child)

    if not is_own[child] or item.kind is not :transferred { continue }

    for at, parent in item.parents {
      invariant are_next(book, population, next, child)
      invariant every done in item.parents[..at] {
        next.get(done) is some(number) and number <= item.generation
      }

      next[parent] = min(next.get(parent) else item.generation, item.generation)
    }
  }

  next
}

spec fn are_next(book: Book, population: Str, next: Map<Id, Size>, end: Int) -> Bool {
  every id: Id {
    if next.get(id) is some(number) {
      any child, item in book.items {
        stock.is_transfer_from(book, id, child) and item.generation == number
      }
    }
  }
    and every id: Id {
      every child, item in book.items {
        if child < end
            and item.population == population
            and stock.is_transfer_from(book, id, child) {
          next.get(id) is some(number) and number <= item.generation
        }
      }
    }
}

// Finds each generation's first bottle and its date, under its line and number.
fn beginnings(book: Book, population: Str, is_own: [Bool]) -> Map<(Id, Int), Generation> {
  proved require marks_bottles(book, population, is_own)
  claim are_beginnings(book, population, result, book.items.size)

  var by_key = Map<(Id, Int), Generation>()
  for id, bottle in book.items {
    invariant are_beginnings(book, population, by_key, id)

    if not is_own[id] { continue }
    edit generation = by_key.get_or_insert((bottle.line, bottle.generation), Generation {
      line: bottle.line,
      number: bottle.generation,
      first_bottle: id,
      began: bottle.made,
    })

    generation.began = min(generation.began, bottle.made)
  }

  by_key
}

// The map has the generations of the items before `end`, in the order they were begun.
spec fn are_beginnings(
  book: Book,
  population: Str,
  by_key: Map<(Id, Int), Generation>,
  end: Int,
) -> Bool {
  every id, item in book.items {
    if id < end and stock.is_bottle_of(book, population, id) {
      by_key.has((item.line, item.generation))
    }
  }
    and every key, each in by_key {
      key.0 == each.line
        and key.1 == each.number
        and is_begun(book, population, each)
        and is_dated(book, population, each, end)
        and each.first_bottle < end
        and not each.is_partial
    }
    and is_in_order(by_key.values())
}

// A flagged bottle is set aside, so waiting for its transfer would hide the drop that it causes.
fn awaits_transfer(book: Book, population: Str, number: Int) -> Bool {
  claim result == has_clean_bottle(book, population, number)

  waiting = stock.live_bottles(book, population).filter(id => book.items[id].generation == number)
  if waiting.is_empty() { return false }
  flags = ancestry.flags(book)
  waiting.any(id => not flags[id])
}

// A restart is measured against the generation that its backups were taken from. If they're of
// several lines, that's the largest, so that a small line doesn't hide a drop from a large one.
fn source_count(book: Book, counts: Map<(Id, Int), Count>, generation: Generation) -> Total {
  first = book.items[generation.first_bottle]
  if first.kind is :restarted {
    totals = first.parents.map(
      id => counts.get((book.items[id].line, book.items[id].generation))?.original() else 0
    )
    return totals.max() else panic("a restart has a backup")
  }

  counts.get((generation.line, generation.number - 1))?.original() else 0
}

pub fn is_severe_drop(generation: Generation, care: Care) -> Bool {
  claim if not generation.is_partial {
    result
      == (generation.remaining < care.min_flies
        or (generation.baseline is some(baseline)
          and 100 * (baseline - generation.remaining) >= care.drop_percent * baseline))
  }

  // A healthy population that holds its size raises no alarm.
  claim if generation.remaining >= care.min_flies
      and generation.baseline is some(baseline)
      and generation.remaining >= baseline {
    not result
  }

  if generation.is_partial { return false }
  if generation.remaining < care.min_flies { return true }
  baseline = generation.baseline else return false
  generation.remaining * 100 <= baseline * (100 - care.drop_percent)
}

// The rule for a severe drop, in terms of the book's records alone.
pub spec fn has_dropped(book: Book, population: Str, first: Id) -> Bool {
  care = book.populations.get(population) else return false
  if not is_first(book, population, first) { return false }
  remaining = remaining_total_of(book, population, book.items[first])
  baseline = baseline_total(book, population, first)
  is_under_way = is_newest(book, population, first)
    and has_clean_bottle(book, population, book.items[first].generation - 1)
  not is_under_way
    and (remaining < care.min_flies or 100 * (baseline - remaining) >= care.drop_percent * baseline)
}

// A population that's still to be founded has had none.
pub fn severe_drops(book: Book, population: Str) -> List<Generation> {
  claim every id: Id {
    has_dropped(book, population, id) == any drop in result { drop.first_bottle == id }
  }

  care = book.populations.get(population) else return []
  generations(book, population).filter(each => is_severe_drop(each, care))
}

// Nothing has changed but that some items were discarded, and only live bottles were marked as
// lost.
spec fn only_discards(before: Book, after: Book) -> Bool {
  after.items == before.items
    and after.mixups == before.mixups
    and identical(after.populations, before.populations)
    and every id, item in before.items {
      after.removed.get(id) == before.removed.get(id)
        or (not before.removed.has(id) and after.removed.get(id) is some(:discarded))
        or (stock.is_live(before, item.population, id) and after.removed.get(id) is some(:lost))
    }
}

// The flies that leave a generation's remaining count all join its lost count.
proof fn discards_become_losses(
  before: Book,
  after: Book,
  population: Str,
  line: Id,
  number: Int,
  end: Int,
) {
  require only_discards(before, after)
  claim remaining_total(after, population, line, number, end)
    <= remaining_total(before, population, line, number, end)
  claim remaining_total(after, population, line, number, end)
      + lost_total(after, population, line, number, end)
    == remaining_total(before, population, line, number, end)
      + lost_total(before, population, line, number, end)

  if end > 0 {
    discards_become_losses(before, after, population, line, number, end - 1)
  }
}

// A discard can only lower a generation's remaining count, raise its baseline, or end its wait.
pub proof fn discards_keep_drop(before: Book, after: Book, population: Str, first: Id) {
  require only_discards(before, after) and has_dropped(before, population, first)
  require ancestry.reported(before) returns _ and ancestry.reported(after) returns _
  claim has_dropped(after, population, first)

  // Original counts stay as they were.
  bottle = before.items[first]
  discards_become_losses(
    before, after, population, bottle.line, bottle.generation, before.items.size,
  )
  prove every line: Id, number: Int {
    original_total(after, population, line, number)
      == original_total(before, population, line, number)
  } by {
    discards_become_losses(before, after, population, line, number, before.items.size)
  }

  prove source_total(after, population, first) == source_total(before, population, first)
  prove baseline_total(after, population, first) >= baseline_total(before, population, first)

  // No bottle begins to await its transfer.
  prove every id: Id {
    is_first(after, population, id) == is_first(before, population, id)
  }

  prove ancestry.reported(after) == ancestry.reported(before)
  prove every id: Id {
    ancestry.is_flagged(after, id) == ancestry.is_flagged(before, id)
  } by {
    ancestry.descends_alike(before, after, ancestry.reported(before), id)
  }

  prove every id: Id, child: Id {
    stock.is_transfer_from(after, id, child) == stock.is_transfer_from(before, id, child)
  }

  prove every id: Id {
    stock.is_bottle_of(after, population, id) == stock.is_bottle_of(before, population, id)
  }

  prove every line: Id {
    stock.is_current_line(after, population, line)
      == stock.is_current_line(before, population, line)
  }

  prove every id: Id {
    if stock.is_live(after, population, id) { stock.is_live(before, population, id) }
  }

  prove is_newest(after, population, first) == is_newest(before, population, first)

  // Nor does the count at which the fall becomes severe go down.
  percent = before.populations[population].drop_percent
  prove (100 - percent) * baseline_total(after, population, first)
    >= (100 - percent) * baseline_total(before, population, first)
}
