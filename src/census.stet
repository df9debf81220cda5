// Counts each generation of a population, and finds the severe drops.
import time { Date }
import ./ancestry
import ./book { Book, Care }
import ./label { Id }
import ./stock

// A sum of counts, each of which may be as large as an Int.
pub type Total = i128

// All the bottles of one generation. A restart can repeat a number, so the line is part of its key.
pub data Generation {
  line: Id,
  number: Size,
  first_bottle: Id,
  began: Date,
  bottles: Size = 0,
  flies: Total = 0,
  flies_before: Total? = none,

  // Some of the previous generation's bottles are still to be transferred, so the count will rise.
  is_partial: Bool = false,
}

// A population's generations, in the order they were begun.
pub fn generations(book: Book, population: Str) -> List<Generation> {
  var by_key = Map<(Id, Int), Generation>()
  for id in stock.bottles(book, population) {
    bottle = book.items[id]
    edit generation = by_key.get_or_insert((bottle.line, bottle.generation), Generation {
      line: bottle.line,
      number: bottle.generation,
      first_bottle: id,
      began: bottle.made,
    })

    generation.bottles += 1
    generation.flies += bottle.flies
  }

  var all = by_key.values()
  for edit generation in all {
    generation.flies_before = by_key.get(previous_key(book, generation))?.flies
  }

  // A flagged bottle is set aside, so waiting for its transfer would hide the drop that it causes.
  flags = ancestry.flags(book)
  if edit all.last() is some(latest) {
    latest.is_partial = stock.live_bottles(book, population)
      .any(id => not flags[id] and book.items[id].generation == latest.number - 1)
  }

  all
}

// A restart is measured against the generation that its backup was taken from.
fn previous_key(book: Book, generation: Generation) -> (Id, Int) {
  first = book.items[generation.first_bottle]
  if first.kind is :restarted {
    return (book.items[first.parents[0]].line, generation.number)
  }

  (generation.line, generation.number - 1)
}

pub fn is_severe_drop(generation: Generation, care: Care) -> Bool {
  claim if not generation.is_partial {
    result
      == (generation.flies < care.min_flies
        or (generation.flies_before is some(before)
          and 100 * (before - generation.flies) >= care.drop_percent * before))
  }

  // A healthy population that holds its size raises no alarm.
  claim if generation.flies >= care.min_flies
      and generation.flies_before is some(before)
      and generation.flies >= before {
    not result
  }

  if generation.is_partial { return false }
  if generation.flies < care.min_flies { return true }
  before = generation.flies_before else return false
  generation.flies * 100 <= before * (100 - care.drop_percent)
}

pub fn severe_drops(book: Book, population: Str) -> List<Generation> {
  generations(book, population).filter(each => is_severe_drop(each, book.care(population)))
}
