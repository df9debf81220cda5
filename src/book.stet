// The book: what the lab has recorded, and the only ways to add to it.
import json { Json }
import time { Date }
import ./label { Id, Name }
import ./refusal { Refusal }

pub type Flies = Int where it >= 1
pub type Days = Int where it >= 1

// The number of flies in each of some fresh bottles.
pub type Counts = List<Flies> where it.size > 0, "is needed, once for each fresh bottle"

// How a population is looked after.
pub data Care { transfer_days: Days = 14 }

pub type Kind = founder

// Anything that has a label.
pub data Item { population: Name, kind: Kind, generation: Size, made: Date, flies: Flies }

pub type Book {
  pub readonly populations: Map<Name, Care> = Map(),
  pub readonly items: List<Item> = [],
}
  claim every item in @items { @populations.has(item.population) }

  // A label comes from an item's position, so this is also why none is ever reused.
  claim every method { keeps_items(old self, self) }

pub Book is Json { is_saved = true }

pub spec fn keeps_items(before: Book, after: Book) -> Bool {
  before.items.size <= after.items.size
    and every id, item in before.items { after.items[id] == item }
}

pub fn Book.new() -> Book { Book {} }

pub fn Book.label(self, id: Id) -> Text { label.text(@items[id].population, id) }

// Returns the population's name as it was first written, since people may type it in any case.
pub fn Book.find_population(self, typed: Str) -> Name? {
  @populations.keys().first_where(name => name.equals_no_case_ascii(typed))
}

// Starts a population, with its bottles at generation 0.
pub fn Book.found(edit self, name: Name, care: Care, counts: Counts, date: Date) {
  claim if fails { identical(self, old self) }

  if @find_population(name) is some(taken) { fail Refusal.name_taken(taken) }
  @populations[name] = care
  for flies in counts {
    @items.push(Item { population: name, kind: :founder, generation: 0, made: date, flies })
  }
}
