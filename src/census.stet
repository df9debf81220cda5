// Counts each generation of a population, and finds the severe drops. drop_rule.stet has the rule
// that this is proved against, and the words for the counts.
import time { Date }
import ./ancestry
import ./book { Book, Care }
import ./drop_rule {
  baseline_total, counts_in, has_clean_bottle, has_dropped, is_first, is_in, is_newest_generation,
  lost_total, remaining_total, remaining_total_of,
}
import ./label { Id }
import ./stock

// A sum of counts, each of which may be as large as an Int.
pub type Total = i128

// All the bottles of one generation. A restart can repeat a number, so the line is part of its key.
pub data Generation {
  line: Id,
  number: Size,
  first_bottle: Id,
  began: Date,
  bottles: Size = 0,
  remaining: Total = 0,

  // A founding with no losses has none.
  baseline: Total? = none,

  // Some of the previous generation's bottles are still to be transferred, so the count will rise.
  is_partial: Bool = false,
}

// The generation has the line and the number of its first bottle.
spec fn is_begun(book: Book, population: Str, generation: Generation) -> Bool {
  is_first(book, population, generation.first_bottle)
    and is_in(book, population, generation.line, generation.number, generation.first_bottle)
}

// Among the items before `end`, the generation's earliest bottle was made on the day that it began.
spec fn is_dated(book: Book, population: Str, generation: Generation, end: Int) -> Bool {
  Generation { line, number, began, .. } = generation
  every id, item in book.items {
    if id < end and is_in(book, population, line, number, id) { began <= item.made }
  }
    and any id, item in book.items {
      is_in(book, population, line, number, id) and began == item.made
    }
}

spec fn is_counted(book: Book, population: Str, generation: Generation) -> Bool {
  is_begun(book, population, generation)
    and is_dated(book, population, generation, book.items.size)
    and generation.remaining
      == remaining_total_of(book, population, book.items[generation.first_bottle])
    and (generation.baseline else 0) == baseline_total(book, population, generation.first_bottle)
}

// The list has each of the population's generations, with the right counts.
spec fn is_census(book: Book, population: Str, all: [Generation]) -> Bool {
  every each in all { is_counted(book, population, each) } and every id: Id {
    if is_first(book, population, id) {
      any each in all { each.first_bottle == id }
    }
  }
}

spec fn is_in_order(all: [Generation]) -> Bool {
  every at, each in all {
    every earlier in 0..at { all[earlier].first_bottle < each.first_bottle }
  }
}

// A population's generations, in the order they were begun.
pub fn generations(book: Book, population: Str) -> List<Generation> {
  claim is_census(book, population, result)
  claim every each in result {
    each.is_partial
      == (is_newest_generation(book, population, each.first_bottle)
        and has_clean_bottle(book, population, each.number - 1))
  }

  var all = counted(book, population)
  if edit all.last() is some(latest) {
    latest.is_partial = awaits_transfer(book, population, latest.number - 1)
  }

  all
}

// Gives each generation its remaining count and its baseline.
fn counted(book: Book, population: Str) -> List<Generation> {
  claim is_census(book, population, result) and is_in_order(result)
  claim every each in result { not each.is_partial }

  is_own = List.filled_by(book.items.size, id => stock.is_own_bottle(book, population, id))
  counts = tally(book, population, is_own)
  beginnings(book, population, is_own).values().map(each => {
    own = counts.get((each.line, each.number)) else Count {}
    Generation {
      ..each,
      bottles: own.bottles,
      remaining: own.remaining,
      baseline: baseline_count(own, source_count(book, counts, each)),
    }
  })
}

// The list says which items are the population's bottles, so that each pass can skip the rest
// without reading them. A sheet can need the census of hundreds of populations.
spec fn marks_bottles(book: Book, population: Str, is_own: [Bool]) -> Bool {
  is_own.size == book.items.size
    and every id, is_marked in is_own { is_marked == stock.is_bottle_of(book, population, id) }
}

type Count { bottles: Size = 0, remaining: Total = 0, lost: Total = 0 }

fn Count.original(self) -> Total { @remaining + @lost }

fn baseline_count(own: Count, source: Total) -> Total? {
  if own.lost > 0 { return max(source, own.original()) }
  if source > 0 { source } else { none }
}

// Adds up each generation, under its line and number. A bottle also counts in any that it skipped
// on its way to a pool, or the population would seem to lose its flies and then regain them.
fn tally(book: Book, population: Str, is_own: [Bool]) -> Map<(Id, Int), Count> {
  proved require marks_bottles(book, population, is_own)
  claim every key: (Id, Int) {
    (result.get(key)?.remaining else 0)
      == remaining_total(book, population, key.0, key.1, book.items.size)
  }

  claim are_losses(book, population, result, book.items.size)

  next = next_generations(book, population, is_own)
  var counts = Map<(Id, Int), Count>()
  for id, bottle in book.items {
    invariant are_losses(book, population, counts, id)
    invariant every key: (Id, Int) {
      (counts.get(key)?.remaining else 0) == remaining_total(book, population, key.0, key.1, id)
    }

    if not is_own[id] { continue }
    if book.is_lost(id) {
      counts.get_or_insert((bottle.line, bottle.generation), Count {}).lost += bottle.flies
      continue
    }

    end = max(next.get(id) else 0, bottle.generation + 1)
    prove every line: Id, number: Int {
      counts_in(book, population, line, number, id)
        == (line == bottle.line and bottle.generation <= number < end)
    }

    for number in bottle.generation..end {
      invariant are_losses(book, population, counts, id)
      invariant every key: (Id, Int) {
        (counts.get(key)?.remaining else 0)
          == remaining_total(book, population, key.0, key.1, id)
            + if key.0 == bottle.line and bottle.generation <= key.1 < number {
              bottle.flies
            } else {
              0
            }
      }

      edit count = counts.get_or_insert((bottle.line, number), Count {})
      count.bottles += 1
      count.remaining += bottle.flies
    }
  }

  counts
}

spec fn are_losses(book: Book, population: Str, counts: Map<(Id, Int), Count>, end: Int) -> Bool {
  every key: (Id, Int) {
    (counts.get(key)?.lost else 0) == lost_total(book, population, key.0, key.1, end)
  }
}

// The lowest generation that each of the population's bottles was transferred to.
fn next_generations(book: Book, population: Str, is_own: [Bool]) -> Map<Id, Size> {
  proved require marks_bottles(book, population, is_own)
  claim are_next(book, population, result, book.items.size)

  var next = Map<Id, Size>()
  for child, item in book.items {
    invariant are_next(book, population, next, child)

    if not is_own[child] or item.kind is not :transferred { continue }

    for at, parent in item.parents {
      invariant are_next(book, population, next, child)
      invariant every done in item.parents[..at] {
        next.get(done) is some(number) and number <= item.generation
      }

      next[parent] = min(next.get(parent) else item.generation, item.generation)
    }
  }

  next
}

spec fn are_next(book: Book, population: Str, next: Map<Id, Size>, end: Int) -> Bool {
  every id: Id {
    if next.get(id) is some(number) {
      any child, item in book.items {
        stock.is_transfer_from(book, id, child) and item.generation == number
      }
    }
  }
    and every id: Id {
      every child, item in book.items {
        if child < end
            and item.population == population
            and stock.is_transfer_from(book, id, child) {
          next.get(id) is some(number) and number <= item.generation
        }
      }
    }
}

// Finds each generation's first bottle and its date, under its line and number.
fn beginnings(book: Book, population: Str, is_own: [Bool]) -> Map<(Id, Int), Generation> {
  proved require marks_bottles(book, population, is_own)
  claim are_beginnings(book, population, result, book.items.size)

  var by_key = Map<(Id, Int), Generation>()
  for id, bottle in book.items {
    invariant are_beginnings(book, population, by_key, id)

    if not is_own[id] { continue }
    edit generation = by_key.get_or_insert((bottle.line, bottle.generation), Generation {
      line: bottle.line,
      number: bottle.generation,
      first_bottle: id,
      began: bottle.made,
    })

    generation.began = min(generation.began, bottle.made)
  }

  by_key
}

// The map has the generations of the items before `end`, in the order they were begun.
spec fn are_beginnings(
  book: Book,
  population: Str,
  by_key: Map<(Id, Int), Generation>,
  end: Int,
) -> Bool {
  every id, item in book.items {
    if id < end and stock.is_bottle_of(book, population, id) {
      by_key.has((item.line, item.generation))
    }
  }
    and every key, each in by_key {
      key.0 == each.line
        and key.1 == each.number
        and is_begun(book, population, each)
        and is_dated(book, population, each, end)
        and each.first_bottle < end
        and not each.is_partial
    }
    and is_in_order(by_key.values())
}

// A flagged bottle is set aside, so waiting for its transfer would hide the drop that it causes.
fn awaits_transfer(book: Book, population: Str, number: Int) -> Bool {
  claim result == has_clean_bottle(book, population, number)

  waiting =
    stock.current_bottles(book, population).filter(id => book.items[id].generation == number)
  if waiting.is_empty() { return false }
  flags = ancestry.flags(book)
  waiting.any(id => not flags[id])
}

// A restart is measured against the generation that its backups were taken from. If they're of
// several lines, that's the largest, so that a small line doesn't hide a drop from a large one.
fn source_count(book: Book, counts: Map<(Id, Int), Count>, generation: Generation) -> Total {
  first = book.items[generation.first_bottle]
  if first.kind is :restarted {
    totals = first.parents.map(
      id => counts.get((book.items[id].line, book.items[id].generation))?.original() else 0
    )
    return totals.max() else panic("a restart has a backup")
  }

  counts.get((generation.line, generation.number - 1))?.original() else 0
}

pub fn is_severe_drop(generation: Generation, care: Care) -> Bool {
  claim if not generation.is_partial {
    result
      == (generation.remaining < care.min_flies
        or (generation.baseline is some(baseline)
          and 100 * (baseline - generation.remaining) >= care.drop_percent * baseline))
  }

  // A healthy population that holds its size raises no alarm.
  claim if generation.remaining >= care.min_flies
      and generation.baseline is some(baseline)
      and generation.remaining >= baseline {
    not result
  }

  if generation.is_partial { return false }
  if generation.remaining < care.min_flies { return true }
  baseline = generation.baseline else return false
  generation.remaining * 100 <= baseline * (100 - care.drop_percent)
}

// A population that's still to be founded has had none.
pub fn severe_drops(book: Book, population: Str) -> List<Generation> {
  claim every id: Id {
    has_dropped(book, population, id) == any drop in result { drop.first_bottle == id }
  }

  care = book.populations.get(population) else return []
  generations(book, population).filter(each => is_severe_drop(each, care))
}
