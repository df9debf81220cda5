// The book: what the lab has recorded, and the only ways to add to it.
import json { Json }
import time { Date }
import ./ancestry
import ./backups
import ./discard_proof
import ./drop_rule
import ./label { Id, Name, Serial }
import ./refusal { Refusal }
import ./reservations { Reservation, Use }
import ./stock

// An earlier founding is a slip, such as 0027 for 2027.
pub const earliest_year = 1900

pub type Flies = Int where it >= 1
pub type Days = Int where it >= 1
pub type Percent = Int where 1 <= it <= 100

// The number of flies in each of some fresh bottles.
pub type Counts = List<Flies> where it.size > 0, "is needed, once for each fresh bottle"

// How a population is looked after.
pub data Care {
  transfer_days: Days = 14,
  backup_days: Days = 42,
  min_flies: Flies = 50,
  drop_percent: Percent = 50,
}

// The bottles that flies were drawn from. More than one is a pool.
pub type Sources = List<Id> where it.size > 0

// The first cases are working bottles. A backup can still be used on the day that it expires.
pub type Kind = founder | transferred | restarted | backup(expires: Date) | sample(note: Text)

// Anything that has a label.
pub data Item {
  population: Name,
  kind: Kind,
  generation: Size,
  made: Date,
  flies: Flies,
  parents: List<Id>,

  // Founding or restarting a population begins a line, which is known by its first bottle.
  line: Id,

  // An item that an older version recorded has none, and is numbered by its position.
  serial: Serial? = none,
}

pub table is_bottle(kind: Kind) -> Bool {
  :founder or :transferred or :restarted => true
  :backup(_) or :sample(_)               => false
}

// A report that these items were compromised. One that's withdrawn is kept, but flags nothing.
pub data Mixup { compromised: Sources, reported: Date, note: Text, is_withdrawn: Bool = false }

// A discarded item was thrown away or used up. A bottle that was current then is marked as lost
// instead, since its flies went with it. A void item was recorded by mistake.
pub type Removal = discarded | void | lost

// Its claims on the data are also tested as a book is read, so one that breaks them is rejected.
pub type Book {
  pub readonly populations: Map<Name, Care> = Map(),
  pub readonly items: List<Item> = [],
  pub readonly mixups: List<Mixup> = [],
  pub readonly removed: Map<Id, Removal> = Map(),

  // The labels that have been given out, and that no item has.
  pub readonly reservations: Map<Serial, Reservation> = Map(),

  // Finds the items that have a `serial`, without a search.
  ids: Map<Serial, Id> = Map(),
}
  // Each item's number leads back to it, so no two have the same.
  claim every id, item in @items {
    id_of(@ids, serial_of(item, id)) == id and not @reservations.has(serial_of(item, id))
  }

  // The next number to be given out is above all of these.
  claim every id, item in @items { serial_of(item, id) <= @items.size + @reservations.size }
  claim every serial, _ in @reservations { serial <= @items.size + @reservations.size }

  claim every _, reserved in @reservations {
    every parent in reserved.parents {
      parent < @items.size and @items[parent].population == reserved.population
    }
  }

  claim every item in @items { @populations.has(item.population) }

  claim every mixup in @mixups {
    every id in mixup.compromised { id < @items.size }
  }

  claim every item in @items { item.kind is :founder or item.parents.size > 0 }
  claim every id, item in @items { item.generation <= id and item.line <= id }
  claim every id, _ in @removed { id < @items.size }

  // Parents come before their children, so ancestry can be traced in one pass.
  claim every id, item in @items {
    every parent in item.parents { parent < id }
  }

  claim every item in @items {
    every parent in item.parents {
      parent < @items.size
        and is_fit_parent(@items[parent], item)
        and is_in_right_line(@items[parent], item)
    }
  }

  // An item holds its label, so this is also why none is ever reused.
  claim every method { keeps_items(old self, self) }

  claim every method { keeps_reservations(old self, self) }
  claim every method except [reserve, fulfill, cancel] {
    identical(@reservations, old @reservations)
  }

  // Any other work is numbered after all the labels that were ever given out, reserved or not.
  claim every method except [fulfill] {
    every id in (old @items.size)..@items.size { @serial(id) > (old self).labels_issued() }
  }

  // No work is ever dated before 1900, unless an older version had already let such a date in.
  claim every pub method {
    if has_likely_dates(old self) { has_likely_dates(self) }
  }

  // Only a withdrawal can take a mix-up out of force.
  claim every method except [withdraw] { keeps_mixups(old self, self) }

  // A void is final.
  claim every method {
    every id: Id {
      if (old @removed).get(id) is some(:void) { @removed.get(id) is some(:void) }
    }
  }

  claim every method except [discard, undo_discard, void] { identical(@removed, old @removed) }
  claim every method except [report_mixup] { @mixups.size == old @mixups.size }
  claim every method except [found, set_care] { identical(@populations, old @populations) }

  // Only a restart can make a bottle from a backup, so nothing skips the check that it's clean.
  claim every pub method except [restart] {
    every id in (old @items.size)..@items.size { @items[id].kind is not :restarted }
  }

pub Book is Json { is_saved = true }

// However a bottle is recorded, its flies come from other bottles, or else from an unexpired backup
// of its own population and generation.
fn is_fit_parent(parent: Item, child: Item) -> Bool {
  if is_bottle(parent.kind) or not is_bottle(child.kind) { return true }
  parent.kind is :backup(expires)
    and child.kind is :restarted
    and child.made <= expires
    and child.population == parent.population
    and child.generation == parent.generation
}

// Only a founding or a restart leaves its parents' line.
fn is_in_right_line(parent: Item, child: Item) -> Bool {
  if child.kind is :founder | :restarted { return child.line > parent.line }
  child.line == parent.line and child.population == parent.population
}

pub spec fn keeps_items(before: Book, after: Book) -> Bool {
  before.items.size <= after.items.size
    and every id, item in before.items { after.items[id] == item }
}

// A reservation can only be cancelled, which is final, or become an item of its population and
// kind.
pub spec fn keeps_reservations(before: Book, after: Book) -> Bool {
  every serial, reserved in before.reservations {
    if after.reservations.get(serial) is some(kept) {
      kept == reserved or kept == Reservation { ..reserved, is_cancelled: true }
    } else {
      not reserved.is_cancelled
        and any item in after.items { is_as_reserved(item, serial, reserved) }
    }
  }
}

spec fn is_as_reserved(item: Item, serial: Serial, reserved: Reservation) -> Bool {
  item.serial == serial and item.population == reserved.population and match reserved.kind {
    :bottle => item.kind is :transferred
    :backup => item.kind is :backup(_)
  }
}

spec fn has_likely_dates(book: Book) -> Bool {
  every item in book.items { item.made.year >= 1900 }
}

spec fn keeps_mixups(before: Book, after: Book) -> Bool {
  before.mixups.size <= after.mixups.size
    and every at, mixup in before.mixups { after.mixups[at] == mixup }
}

pub fn Book.new() -> Book { Book {} }

pub fn Book.labels_issued(self) -> Size { @items.size + @reservations.size }

pub fn Book.serial(self, id: Id) -> Serial { serial_of(@items[id], id) }

fn serial_of(item: Item, id: Id) -> Serial { item.serial else (id + 1) }

// The only position whose item could have this number.
fn id_of(ids: Map<Serial, Id>, serial: Serial) -> Int { ids.get(serial) else (serial - 1) }

pub fn Book.label(self, id: Id) -> Text { label.text(@items[id].population, @serial(id)) }

pub fn Book.reserved_label(self, serial: Serial) -> Text {
  label.text(@reservations[serial].population, serial)
}

pub fn Book.labels(self, ids: [Id]) -> Text { ids.map(id => @label(id)).join(", ") }

pub fn Book.populations_of(self, ids: [Id]) -> List<Name> {
  Set.of(ids.map(id => @items[id].population)).keys()
}

pub fn Book.ids_where(self, is_wanted: fn(Id) -> Bool) -> List<Id> {
  claim every id in result { id < @items.size and is_wanted(id) }
  claim every id in 0..@items.size {
    if is_wanted(id) { result.has(id) }
  }

  claim result.is_sorted()

  var ids = List<Id>()
  for id in 0..@items.size {
    if is_wanted(id) { ids.push(id) }
  }

  ids
}

pub fn Book.children(self, id: Id) -> List<Id> {
  claim every child: Id {
    result.has(child) == (child < @items.size and @items[child].parents.has(id))
  }

  @ids_where(child => @items[child].parents.has(id))
}

pub fn Book.care(self, population: Str) -> Care {
  @populations.get(population) else panic("the name comes from the book")
}

// Returns the population's name as it was first written, since people may type it in any case.
pub fn Book.find_population(self, typed: Str) -> Name? {
  claim if result is some(name) { @populations.has(name) and name.equals_no_case_ascii(typed) }
  claim every name, _ in @populations {
    if name.equals_no_case_ascii(typed) { result is not none }
  }

  @populations.keys().first_where(name => name.equals_no_case_ascii(typed))
}

// What was typed is this item's label, in any case.
pub spec fn Book.is_labeled(self, id: Id, typed: Str) -> Bool {
  id < @items.size and label.spells(typed, @items[id].population, @serial(id))
}

// Returns the one item that has this label.
pub fn Book.find(self, typed: Str) -> Id? {
  claim if result is some(id) { @is_labeled(id, typed) }
  claim every id, item in @items {
    if @is_labeled(id, typed) { result == id }
  } by {
    label.reads_back_in_any_case(item.population, @serial(id), typed)
  }

  id = id_of(@ids, try label.serial_in(typed))
  if id < @items.size and @label(id).equals_no_case_ascii(typed) { id } else { none }
}

pub spec fn Book.is_reserved_as(self, serial: Serial, typed: Str) -> Bool {
  @reservations.get(serial) is some(reserved) and label.spells(typed, reserved.population, serial)
}

// Returns the number of the reservation that has this label, whether it's open or cancelled.
pub fn Book.find_reservation(self, typed: Str) -> Serial? {
  claim if result is some(serial) { @is_reserved_as(serial, typed) }
  claim every serial, reserved in @reservations {
    if @is_reserved_as(serial, typed) { result == serial }
  } by {
    label.reads_back_in_any_case(reserved.population, serial, typed)
  }

  serial = try label.serial_in(typed)
  if not @reservations.has(serial) { return none }
  if @reserved_label(serial).equals_no_case_ascii(typed) { serial } else { none }
}

pub fn Book.is_open(self, serial: Serial) -> Bool {
  @reservations.get(serial) is some(reserved) and not reserved.is_cancelled
}

pub fn Book.is_void(self, id: Id) -> Bool { @removed.get(id) is some(:void) }

pub fn Book.is_lost(self, id: Id) -> Bool { @removed.get(id) is some(:lost) }

// False if the population's founding was voided.
pub fn Book.has_records(self, population: Str) -> Bool {
  not @ids_where(id => @items[id].population == population and not @is_void(id)).is_empty()
}

spec fn Book.has_all(self, ids: [Id]) -> Bool { ids.all(id => id < @items.size) }

// Says that `after` is `before` and one new item for each count, and that the rule holds of each.
spec fn adds(before: Book, after: Book, counts: [Flies], rule: fn(Item) -> Bool) -> Bool {
  after.items.size == before.items.size + counts.size and every at, flies in counts {
    after.items[before.items.size + at].flies == flies and rule(after.items[before.items.size + at])
  }
}

// The item came from just these parents, is of their population, and is so many generations on from
// the highest of them, whose line it's in.
spec fn continues(book: Book, parents: [Id], item: Item, generations_on: Int) -> Bool {
  item.parents == parents
    and book.has_all(parents)
    and every parent in parents {
      book.items[parent].population == item.population
        and book.items[parent].generation + generations_on <= item.generation
    }
    and any parent in parents {
      book.items[parent].generation + generations_on == item.generation
        and book.items[parent].line == item.line
    }
}

// A new backup's last day: the one that was given, or else the one that its population's care sets.
spec fn expiry_of(book: Book, population: Str, made: Date, given: Date?) -> Date? {
  if given is not none { return given }
  care = book.populations.get(population) else return none
  made.plus_days(care.backup_days)
}

pub spec fn are_one_population(book: Book, ids: Sources) -> Bool {
  book.has_all(ids)
    and every id in ids { book.items[id].population == book.items[ids[0]].population }
}

// The rule for the parents of one transfer or backup.
spec fn can_draw_together(book: Book, sources: Sources, date: Date) -> Bool {
  stock.can_draw_all(book, sources, date, :upkeep) and are_one_population(book, sources)
}

// A name can be used again, with the same spelling, once all of its records are void.
spec fn is_free(book: Book, name: Str) -> Bool {
  taken = book.find_population(name) else return true
  taken == name and every id, item in book.items { item.population != name or book.is_void(id) }
}

// Says that this population has this care in `after`, and that the others' is as it was.
spec fn sets_care(before: Book, after: Book, population: Name, care: Care) -> Bool {
  every name: Name {
    after.populations.get(name)
      == if name == population { care } else { before.populations.get(name) }
  }
}

// Starts a population, with its bottles at generation 0. Its founders may come from the bottles of
// other populations, whose mix-ups then reach it too.
pub fn Book.found(edit self, name: Name, care: Care, parents: [Id], counts: Counts, date: Date) {
  proved require @has_all(parents)
  claim succeeds
    == (date.year >= 1900
      and is_free(old self, name)
      and stock.can_draw_all(old self, parents, date, :founding))
  claim if fails { identical(self, old self) } else { sets_care(old self, self, name, care) }
  claim if succeeds {
    adds(
      old self,
      self,
      counts,
      item => item.kind is :founder
        and item.made == date
        and item.parents == parents
        and item.population == name
        and item.generation == 0
        and item.line == old @items.size,
    )
  }

  if date.year < earliest_year { fail Refusal.too_early(date) }
  if @find_population(name) is some(taken) and (taken != name or @has_records(taken)) {
    fail Refusal.name_taken(taken)
  }

  stock.check_sources(self, parents, date, :founding)
  @populations[name] = care
  @add_each(counts, Item {
    population: name,
    kind: :founder,
    generation: 0,
    made: date,
    flies: counts[0],
    parents: copy parents,
    line: @items.size,
  })
}

pub fn Book.set_care(edit self, population: Name, care: Care) {
  require @populations.has(population)
  claim sets_care(old self, self, population, care)

  @populations[population] = care
}

// Moves a population on to fresh bottles. Each of them descends from all of the parents.
pub fn Book.transfer(edit self, parents: Sources, counts: Counts, date: Date) {
  proved require @has_all(parents)
  claim succeeds == can_draw_together(old self, parents, date)
  claim if fails { identical(self, old self) }
  claim if succeeds {
    adds(
      old self,
      self,
      counts,
      item => item.kind is :transferred
        and item.made == date
        and continues(old self, parents, item, generations_on: 1),
    )
  }

  // The fresh bottles take the place of their parents, and of no others.
  claim if succeeds {
    every id, item in @items {
      stock.is_current_bottle(self, item.population, id)
        == (id >= old @items.size
          or (stock.is_current_bottle(old self, item.population, id) and not parents.has(id)))
    }
  }

  stock.check_sources(self, parents, date, :upkeep)
  parent = copy @items[@leading_source(parents)]
  @add_each(counts, Item {
    ..parent,
    kind: :transferred,
    generation: parent.generation + 1,
    made: date,
    parents,
  })

  // No population changes its line, and only the parents gain a transfer.
  prove stock.is_bottle_of(self, @items[@items.size - 1].population, @items.size - 1)
  prove every item in @items {
    stock.is_current_line(self, item.population, item.line)
      == stock.is_current_line(old self, item.population, item.line)
  }

  prove every id in parents { stock.is_transfer_from(self, id, @items.size - 1) }
}

// Retains flies from these bottles as backups, which are of the same generation.
pub fn Book.back_up(edit self, parents: Sources, counts: Counts, date: Date, expiry: Date?) {
  proved require @has_all(parents)
  claim succeeds
    == (can_draw_together(old self, parents, date)
      and expiry_of(old self, (old @items)[parents[0]].population, date, expiry) is some(expires)
      and date <= expires)
  claim if fails { identical(self, old self) }
  claim if succeeds {
    adds(
      old self,
      self,
      counts,
      item => item.kind is :backup(expires)
        and expires == expiry_of(old self, item.population, date, expiry)
        and item.made == date
        and continues(old self, parents, item, generations_on: 0),
    )
  }

  stock.check_sources(self, parents, date, :upkeep)
  parent = copy @items[@leading_source(parents)]
  expires = expiry
    else date.plus_days(@care(parent.population).backup_days)
    else fail Refusal.expiry_out_of_range
  if expires < date { fail Refusal.expires_before_made(expires) }
  @add_each(counts, Item { ..parent, kind: :backup(expires), made: date, parents })
}

// Says that this number has this reservation in `after`, and that the others are as they were.
spec fn reserves(before: Book, after: Book, serial: Int, reserved: Reservation?) -> Bool {
  every other: Serial {
    after.reservations.get(other)
      == if other == serial { reserved } else { before.reservations.get(other) }
  }
}

// Sets the next label aside for a transfer or a backup from these bottles.
pub fn Book.reserve(edit self, kind: Use, parents: Sources, planned: Date) {
  proved require are_one_population(self, parents)
  claim @labels_issued() == (old self).labels_issued() + 1
  claim reserves(old self, self, @labels_issued(), Reservation {
    population: @items[parents[0]].population,
    kind,
    planned,
    parents,
  })

  population = copy @items[parents[0]].population
  @reservations[@labels_issued() + 1] = Reservation { population, kind, planned, parents }
}

// Records a reservation's transfer or backup, and gives the new item the reserved label.
pub fn Book.fulfill(edit self, serial: Serial, parents: Sources, flies: Flies, date: Date) {
  proved require @is_open(serial) and @has_all(parents)
  claim succeeds
    == (can_draw_together(old self, parents, date)
      and (old @items)[parents[0]].population == (old @reservations)[serial].population
      and ((old @reservations)[serial].kind is :bottle
        or (expiry_of(old self, (old @items)[parents[0]].population, date, none) is some(expires)
          and date <= expires)))
  claim if fails { identical(self, old self) } else { reserves(old self, self, serial, none) }
  claim if succeeds {
    adds(
      old self,
      self,
      [flies],
      item => is_as_reserved(item, serial, (old @reservations)[serial])
        and item.made == date
        and if item.kind is :backup(expires) {
          expires == expiry_of(old self, item.population, date, none)
            and continues(old self, parents, item, generations_on: 0)
        } else {
          continues(old self, parents, item, generations_on: 1)
        },
    )
  }

  reserved = copy @reservations[serial]
  if @items[parents[0]].population != reserved.population {
    fail Refusal.different_populations(@reserved_label(serial), @label(parents[0]))
  }

  id = @items.size
  match reserved.kind {
    :bottle => @transfer(parents, [flies], date)
    :backup => @back_up(parents, [flies], date, none)
  }

  // Nobody has seen the number that the item was just given, so it can be handed back.
  _ = @ids.swap_remove(@serial(id))
  _ = @reservations.swap_remove(serial)
  @ids[serial] = id
  @items[id].serial = serial
}

pub fn Book.cancel(edit self, serial: Serial) {
  proved require @is_open(serial)
  claim reserves(old self, self, serial, Reservation {
    ..(old @reservations)[serial],
    is_cancelled: true,
  })

  @reservations[serial].is_cancelled = true
}

// Records flies that were taken for study. They may come from a bottle that's no longer in use.
pub fn Book.sample(edit self, source: Id, flies: Flies, note: Str, date: Date) {
  require source < @items.size
  claim succeeds == stock.existed(old self, source, date)
  claim if fails { identical(self, old self) }
  claim if succeeds {
    adds(
      old self,
      self,
      [flies],
      item => item.kind is :sample(kept_note)
        and kept_note == note
        and item.made == date
        and continues(old self, [source], item, generations_on: 0),
    )
  }

  stock.check_existed(self, source, date)
  parent = copy @items[source]
  @add_each([flies], Item { ..parent, kind: :sample(note), made: date, parents: [source] })
}

// Begins a new line from a pool of backups. That retires the population's other bottles.
pub fn Book.restart(edit self, population: Str, parents: Sources, counts: Counts, date: Date) {
  proved require @has_all(parents)
  claim succeeds
    == (backups.can_restart_from(old self, population, parents, date)
      and not stock.has_bottle_after(old self, population, date))
  claim if fails { identical(self, old self) }
  claim if succeeds {
    adds(
      old self,
      self,
      counts,
      item => item.kind is :restarted
        and item.made == date
        and item.parents == parents
        and item.population == population
        and parents.all(backup => item.generation == @items[backup].generation)
        and item.line == old @items.size,
    )
  }

  // Whatever is recorded later, a mix-up that reaches one of the backups flags every new bottle.
  claim every later: Book {
    if keeps_items(self, later) and parents.any(backup => ancestry.is_flagged(later, backup)) {
      every id in (old @items.size)..@items.size { ancestry.is_flagged(later, id) }
    }
  }

  // The new bottles alone carry the population, and its older ones can't be transferred or backed
  // up.
  claim if succeeds {
    every id in 0..@items.size {
      stock.is_current_bottle(self, population, id) == (id >= old @items.size)
    }
  }

  claim if succeeds {
    every id, item in old @items {
      if item.population == population {
        every day: Date { not stock.can_draw(self, id, day, :upkeep) }
      }
    }
  }

  // A restart never takes away a bottle that was made after it.
  claim every id, item in old @items {
    if item.made > date and stock.is_current_bottle(old self, item.population, id) {
      stock.is_current_bottle(self, item.population, id)
    }
  }

  // No other population loses a bottle.
  claim every id, item in old @items {
    if item.population != population {
      stock.is_current_bottle(self, item.population, id)
        == stock.is_current_bottle(old self, item.population, id)
    }
  }

  backups.check_restart_from(self, population, parents, date)
  if stock.bottles(self, population).last_where(id => @items[id].made > date) is some(later) {
    fail Refusal.later_bottle(date, @label(later), @items[later].made)
  }

  parent = copy @items[parents[0]]
  @add_each(counts, Item { ..parent, kind: :restarted, made: date, parents, line: @items.size })

  // The last bottle decides which line is current.
  prove stock.is_bottle_of(self, population, @items.size - 1)

  // So it's the new line, and no other.
  prove every line: Id {
    if stock.is_current_line(self, population, line) { line == old @items.size }
  }
}

pub fn Book.report_mixup(edit self, compromised: Sources, note: Str, today: Date) {
  proved require @has_all(compromised)
  claim fails == compromised.any(id => @is_void(id))
  claim if succeeds {
    @mixups == old @mixups + [Mixup { compromised, reported: today, note }]
  }

  // The real bottle has been given another label, which a report on this one wouldn't flag.
  if compromised.first_where(id => @is_void(id)) is some(id) { fail Refusal.void(@label(id)) }

  @mixups.push(Mixup { compromised, reported: today, note })
}

// Takes back a report that was a false alarm.
pub fn Book.withdraw(edit self, at: Size) {
  require at < @mixups.size
  claim @mixups.size == old @mixups.size
    and @mixups[at] == Mixup { ..(old @mixups)[at], is_withdrawn: true }
  claim every other, mixup in old @mixups { other == at or @mixups[other] == mixup }

  @mixups[at].is_withdrawn = true
}

// Says that this item has this mark in `after`, and that the other items and marks are as they
// were.
spec fn marks(before: Book, after: Book, id: Id, mark: Removal?) -> Bool {
  after.items == before.items and every other: Id {
    after.removed.get(other) == if other == id { mark } else { before.removed.get(other) }
  }
}

// Marks an item as gone. It stays in the ancestry, and can still be named in a mix-up.
pub fn Book.discard(edit self, id: Id) {
  require id < @items.size
  claim fails == (old self).is_void(id)
  claim if fails {
    identical(self, old self)
  } else if stock.is_current_bottle(old self, (old @items)[id].population, id)
      or (old self).is_lost(id) {
    marks(old self, self, id, :lost)
  } else {
    marks(old self, self, id, :discarded)
  }

  // Throwing a bottle away never hides a severe drop, in any book whose mix-ups fit in a list.
  claim every population: Name, first: Id {
    if drop_rule.has_dropped(old self, population, first)
        and ancestry.reported(old self) returns _
        and ancestry.reported(self) returns _ {
      drop_rule.has_dropped(self, population, first)
    }
  } by {
    discard_proof.discards_keep_drop(old self, self, population, first)
  }

  if @is_void(id) { fail Refusal.void(@label(id)) }
  if @removed.has(id) { return }
  @removed[id] = if stock.is_current(self, id) { :lost } else { :discarded }
}

pub fn Book.undo_discard(edit self, id: Id) {
  claim succeeds == ((old @removed).get(id) is some(:discarded | :lost))
  claim if fails { identical(self, old self) } else { marks(old self, self, id, none) }

  if @removed.get(id) is not some(:discarded | :lost) { fail Refusal.not_discarded(@label(id)) }
  _ = @removed.swap_remove(id)
}

// Strikes out a record for good. Its label stays taken.
pub fn Book.void(edit self, id: Id) {
  require id < @items.size
  claim fails
    == (ancestry.is_reported(old self, id)
      or any child, item in old @items { item.parents.has(id) and not (old self).is_void(child) })
  claim if fails { identical(self, old self) } else { marks(old self, self, id, :void) }

  // Recording the bottle again would otherwise clear it of the mix-up.
  if ancestry.reported(self).has(id) { fail Refusal.in_a_mixup(@label(id)) }
  if @children(id).first_where(child => not @is_void(child)) is some(child) {
    fail Refusal.has_child(@label(id), @label(child))
  }

  @removed[id] = :void
}

// Returns the source of the highest generation, from which a pool counts its own. Fails if the
// sources are of different populations.
fn Book.leading_source(self, sources: Sources) -> Id {
  proved require @has_all(sources)
  claim succeeds == are_one_population(self, sources)
  claim if succeeds {
    sources.has(result) and every source in sources {
      @items[source].population == @items[result].population
        and @items[source].generation <= @items[result].generation
    }
  }

  leader = sources.max_by(source => @items[source].generation) else panic("there is a source")
  if sources.first_where(source => @items[source].population != @items[leader].population)
      is some(other) {
    fail Refusal.different_populations(@label(leader), @label(other))
  }

  leader
}

// Adds an item like this one for each count of flies, under the next free numbers.
fn Book.add_each(edit self, counts: [Flies], item: Item) {
  proved require @has_all(item.parents) and @populations.has(item.population)
  proved require (item.kind is :founder or item.parents.size > 0) and item.generation <= @items.size
  proved require item.parents.all(parent => is_fit_parent(@items[parent], item))
  proved require item.parents.all(parent => is_in_right_line(@items[parent], item))
  proved require item.line <= @items.size
  claim @items.size == old @items.size + counts.size
  claim every at, flies in counts {
    @items[old @items.size + at]
      == Item { ..item, flies, serial: (old self).labels_issued() + at + 1 }
  }

  for flies in counts {
    serial = @labels_issued() + 1
    @ids[serial] = @items.size
    @items.push(Item { ..item, flies, serial })
  }
}

// No two items in a book have the same label.
pub proof fn labels_are_unique(book: Book, id: Id, other: Id) {
  require id < book.items.size and other < book.items.size and id != other
  claim if book.label(id) returns first and book.label(other) returns second { first != second }
}

// Nor has any item a label that's reserved, or that was cancelled.
pub proof fn reserved_labels_are_unused(book: Book, id: Id, serial: Serial) {
  require id < book.items.size and book.reservations.has(serial)
  claim if book.label(id) returns used and book.reserved_label(serial) returns reserved {
    used != reserved
  }
}
