// Plays random lab histories on the book and on a plain model, which keeps each item's whole
// ancestry and each bottle's state, where the book works them out.
import ./census
import ./mixup_reports

// Picks one of the last few items, so that steps often meet the same ones.
type Pick = Int where 0 <= it <= 5
type Few = Int where 1 <= it <= 4

type Step =
  | found(Pick)
  | transfer(Pick, Few)
  | pool(Pick, Pick, Few)
  | back_up(Pick, Few, lasts: Few)
  | sample(Pick)
  | mixup(Pick)
  | withdraw(Pick)
  | restart(population_of: Pick, Pick, Few)
  | discard(Pick)
  | next_day

type State = live | transferred(day: Int) | retired | backup(last_day: Int) | sample

type Entry {
  population: Text,
  state: State,
  generation: Int = 0,
  restarts: Int = 0,
  flies: Int,
  ancestors: Set<Int> = Set(),
  is_discarded: Bool = false,
}

type Model { day: Int = 0, entries: List<Entry>, mixups: List<Int?> = [] }

fn Model.pick(self, pick: Pick) -> Id { @entries.size - 1 - pick % @entries.size }

fn Model.date(self, days_later: Int = 0) -> Date {
  Date { year: 2027, month: 1, day: 1 }.plus_days(@day + days_later) else panic("a test is short")
}

fn Model.add(edit self, parents: [Id], entry: Entry) {
  var ancestors = Set.of([Int(@entries.size)])
  for parent in parents { ancestors.add_all(@entries[parent].ancestors) }
  @entries.push(Entry { ..entry, ancestors, is_discarded: false })
}

fn Model.is_flagged(self, id: Id) -> Bool {
  @mixups.any(mixup => mixup is some(root) and @entries[id].ancestors.has(root))
}

fn Model.is_in_use(self, id: Id) -> Bool {
  entry = @entries[id]
  not entry.is_discarded and (entry.state == :live or entry.state == :transferred(@day))
}

fn Model.can_restart(self, population: Str, id: Id) -> Bool {
  entry = @entries[id]
  entry.state is :backup(last_day)
    and @day <= last_day
    and entry.population == population
    and not entry.is_discarded
    and not @is_flagged(id)
}

// Expects the book to accept a change just when the model does.
fn agree(is_allowed: Bool, change: fn() fails Refusal) -> Bool {
  change() catch _ {
    expect not is_allowed
    return false
  }

  expect is_allowed
  true
}

fn Model.transfer(edit self, edit book: Book, parents: Sources, flies: Flies) {
  first = copy @entries[parents[0]]
  is_allowed = Set.of(parents).size == parents.size
    and parents.all(id => @is_in_use(id) and @entries[id].population == first.population)
  if not agree(is_allowed, () => book.transfer(parents, [flies], @date())) { return }

  var generation = 0
  for id in parents {
    generation = max(generation, @entries[id].generation + 1)
    @entries[id].state = :transferred(@day)
  }

  @add(parents, Entry { ..first, state: :live, generation, flies })
}

fn Model.restart(edit self, edit book: Book, population: Text, id: Id, flies: Flies) {
  if not agree(@can_restart(population, id), () => book.restart(population, id, [flies], @date())) {
    return
  }

  var restarts = 0
  for edit entry in @entries {
    if entry.population != population { continue }
    restarts = max(restarts, entry.restarts + 1)
    if entry.state is :live | :transferred(_) { entry.state = :retired }
  }

  @add([id], Entry { ..@entries[id], state: :live, restarts, flies })
}

fn Model.play(edit self, edit book: Book, step: Step) {
  match step {
    :found(pick) => {
      id = @pick(pick)
      population = "P{@entries.size}"
      if agree(@is_in_use(id), () => book.found(population, Care {}, [id], [3], @date())) {
        @add([id], Entry { population, state: :live, flies: 3 })
      }
    }
    :transfer(pick, flies) => @transfer(edit book, [@pick(pick)], flies)
    :pool(one, other, flies) => @transfer(edit book, [@pick(one), @pick(other)], flies)
    :back_up(pick, flies, lasts) => {
      id = @pick(pick)
      if agree(@is_in_use(id), () => book.back_up([id], [flies], @date(), @date(lasts - 1))) {
        @add([id], Entry { ..@entries[id], state: :backup(@day + lasts - 1), flies })
      }
    }
    :sample(pick) => {
      id = @pick(pick)
      book.sample(id, 1, "", @date())
      @add([id], Entry { ..@entries[id], state: :sample, flies: 1 })
    }
    :mixup(pick) => {
      book.report_mixup([@pick(pick)], "", @date())
      @mixups.push(@pick(pick))
    }
    :withdraw(at) => if at < @mixups.size {
      book.withdraw(at)
      @mixups[at] = none
    }
    :restart(owner, pick, flies) =>
      @restart(edit book, copy @entries[@pick(owner)].population, @pick(pick), flies)
    :discard(pick) => {
      id = @pick(pick)
      book.discard(id)
      @entries[id].is_discarded = true
    }
    :next_day => @day += 1
  }
}

fn Model.check_population(self, book: Book, population: Str) {
  var live = List<Id>(), best: Id? = none, totals = Map<(Int, Int), i128>()
  for id, entry in @entries {
    if entry.population != population { continue }
    if entry.state == :live and not entry.is_discarded { live.push(id) }
    if entry.state is :live | :transferred(_) | :retired {
      totals.get_or_insert((entry.restarts, entry.generation), 0) += entry.flies
    }

    is_beaten = best is some(other)
      and (@entries[other].generation, @entries[other].flies) > (entry.generation, entry.flies)
    if @can_restart(population, id) and not is_beaten { best = id }
  }

  expect stock.live_bottles(book, population) == live
  expect backups.best(book, population, @date()) == best
  expect census.generations(book, population).map(each => (Int(each.number), each.flies))
    == totals.map(((_, generation), flies) => (generation, flies))
}

// The printed trace has to name each descendant, and nothing else.
fn Model.check_trace(self, book: Book, at: Size, root: Int) {
  printed = mixup_reports.traced(book, at, @date())
  for id, entry in @entries {
    expect printed.contains("\n  {entry.population}-{id + 1} ") == entry.ancestors.has(root)
  }
}

test "the book agrees with a plain model" (steps: List<Step>) {
  var book = Book.new(), model = Model { entries: [] }
  book.found("A", Care {}, [], [4, 4], model.date())
  for _ in 0..2 {
    model.add([], Entry { population: "A", state: :live, flies: 4 })
  }

  for step in steps {
    model.play(edit book, step)
    flags = ancestry.flags(book)
    expect flags.size == model.entries.size
    for id, entry in model.entries {
      expect flags[id] == model.is_flagged(id) and book.items[id].generation == entry.generation
    }
  }

  for population in book.populations.keys() { model.check_population(book, population) }
  for at, mixup in model.mixups {
    if mixup is some(root) { model.check_trace(book, at, root) }
  }

  expect json.decode_saved<Book>(json.encode(book)) == book
}
