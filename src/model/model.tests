// A plain model of a lab. It's written from the rules in README.md and NOTES.md, and calls none of
// the book's code. Its days are counted from the start of a history.
import time { Date }
import ../book { Care, Removal }
import ../label { Id }

// These fall on and around the limits of `usual_care`.
pub type Count = Int where 1 <= it <= 8

pub type Role = founder | transferred | restarted | backup(last_day: Int) | sample

pub data Entry {
  number: Int = 0,
  population: Text,
  role: Role,
  day: Int,
  generation: Int = 0,

  // Which of the lab's foundings and restarts its line began with.
  start: Int,
  flies: Int = 0,
  parents: List<Id> = [],
  ancestors: Set<Id> = Set(),
  mark: Removal? = none,
}

pub fn Entry.is_void(self) -> Bool { @mark is some(:void) }

fn Entry.is_lost(self) -> Bool { @mark is some(:lost) }

pub fn Entry.is_discarded(self) -> Bool { @mark is some(:discarded | :lost) }

// A void record is no bottle.
fn Entry.is_bottle(self) -> Bool {
  @role is :founder | :transferred | :restarted and not @is_void()
}

// A reserved label that's still open.
pub data Hold {
  label: Text,
  number: Int,
  population: Text,
  kind: Text,
  day: Int,
  parents: List<Id>,
}

// A row of a sheet, with its hold as the technician corrected it. With no count, it cancels.
pub data Line { hold: Hold, count: Count? }

pub data Model {
  day: Int = 0,
  starts: Int = 0,
  care: Map<Text, Care> = Map(),
  entries: List<Entry> = [],
  last_number: Int = 0,
  holds: List<Hold> = [],

  // The rows of each sheet that was accepted.
  sheets: List<List<Line>> = [],

  // One that's withdrawn names nothing.
  mixups: List<List<Id>> = [],
}

pub fn date_of(day: Int) -> Date {
  Date { year: 2026, month: 12, day: 28 }.plus_days(day) else panic("a history is short")
}

pub fn Model.label(self, id: Id) -> Text { "{@entries[id].population}-{@entries[id].number}" }

fn Model.labels(self, ids: [Id]) -> Text { ids.map(id => @label(id)).join(", ") }

pub fn labels_of(holds: [Hold]) -> Text { holds.map(hold => hold.label).join(", ") }

pub fn Model.ids(self, is_wanted: fn(Id, Entry) -> Bool) -> List<Id> {
  var ids = List<Id>()
  for id, entry in @entries {
    if is_wanted(id, entry) { ids.push(id) }
  }

  ids
}

pub fn Model.has_void(self, ids: [Id]) -> Bool { ids.any(id => @entries[id].is_void()) }

pub fn Model.is_flagged(self, id: Id) -> Bool {
  @mixups.any(roots => roots.any(root => @entries[id].ancestors.has(root)))
}

fn Model.day_retired(self, id: Id) -> Int? {
  restart = try @entries.first_where(
    other => other.role is :restarted
      and not other.is_void()
      and other.population == @entries[id].population
      and other.start > @entries[id].start
  )
  restart.day
}

// The bottle had flies on that day, whether or not it has been retired.
fn Model.had_flies(self, id: Id, day: Int) -> Bool {
  entry = @entries[id]
  was_transferred = @entries.any(
    child => child.role is :transferred
      and not child.is_void()
      and child.parents.has(id)
      and child.day < day
  )
  entry.is_bottle() and entry.mark is none and entry.day <= day and not was_transferred
}

fn Model.is_in_use(self, id: Id, day: Int) -> Bool {
  @had_flies(id, day) and @day_retired(id) is none
}

pub fn Model.is_current(self, id: Id) -> Bool { @is_in_use(id, @day + 1) }

pub fn Model.current_bottles(self, population: Str) -> List<Id> {
  @ids((id, entry) => entry.population == population and @is_current(id))
}

fn Model.can_draw(self, ids: [Id], day: Int) -> Bool {
  Set.of(ids).size == ids.size and ids.all(id => @is_in_use(id, day))
}

fn Model.can_draw_together(self, ids: [Id], day: Int) -> Bool {
  @can_draw(ids, day) and Set.of(ids.map(id => @entries[id].population)).size == 1
}

fn Model.is_usable(self, population: Str, id: Id, day: Int) -> Bool {
  entry = @entries[id]
  entry.role is :backup(last_day)
    and entry.day <= day <= last_day
    and entry.population == population
    and entry.mark is none
    and not @is_flagged(id)
}

pub fn Model.best_backup(self, population: Str, day: Int) -> Id? {
  ranked = @ids((id, _) => @is_usable(population, id, day))
    .sorted_by(id => (@entries[id].generation, @entries[id].flies))
  ranked.filter(id => @entries[id].flies >= @care[population].min_flies).last() else ranked.last()
}

pub fn Model.expired(self, day: Int) -> List<Id> {
  @ids((_, entry) => entry.role is :backup(last_day) and last_day < day and entry.mark is none)
}

pub fn Model.backup_days(self, id: Id) -> Int { @care[@entries[id].population].backup_days }

fn Model.take_number(edit self) -> Int {
  @last_number += 1
  @last_number
}

// Adds an entry that has its number and its flies, and works out its ancestors.
pub fn Model.add(edit self, entry: Entry) {
  var ancestors = Set<Id>()
  ancestors.add(@entries.size)
  for parent in entry.parents { ancestors.add_all(@entries[parent].ancestors) }
  @entries.push(Entry { ..entry, ancestors })
}

// Adds an entry like this one for each count, under the next numbers.
fn Model.add_each(edit self, fresh: [Count], entry: Entry) {
  for flies in fresh {
    number = @take_number()
    @add(Entry { ..entry, number, flies })
  }
}

// An entry that stays in its parents' line, and is still to be given its number and its flies.
fn Model.drawn_from(self, parents: [Id], role: Role, day: Int) -> Entry {
  highest = parents.map(id => @entries[id].generation).max() else panic("there is a parent")
  Entry {
    population: @entries[parents[0]].population,
    role,
    day,
    generation: if role is :transferred { highest + 1 } else { highest },
    start: @entries[parents[0]].start,
    parents: copy parents,
  }
}

pub fn Model.draw(edit self, parents: [Id], fresh: [Count], role: Role, day: Int) {
  @add_each(fresh, @drawn_from(parents, role, day))
}

pub fn Model.can_found(self, name: Str, parents: [Id], day: Int) -> Bool {
  is_free = @entries.all(
    entry => entry.population.lower_ascii() != name.lower_ascii()
      or (entry.population == name and entry.is_void())
  )
  is_free
    and Set.of(parents).size == parents.size
    and parents.all(id => @had_flies(id, day))
    and not parents.any(id => @day_retired(id) is some(retired) and retired < day)
}

pub fn Model.found(edit self, name: Text, care: Care, parents: [Id], fresh: [Count], day: Int) {
  @starts += 1
  @care[name] = care
  @add_each(fresh, Entry {
    population: name,
    role: :founder,
    day,
    start: @starts,
    parents: copy parents,
  })
}

pub fn Model.can_transfer(self, parents: [Id], day: Int) -> Bool {
  @can_draw_together(parents, day) and not parents.any(id => @is_planned(id))
}

pub fn Model.can_back_up(self, parents: [Id], day: Int, last_day: Int) -> Bool {
  @can_draw_together(parents, day) and day <= last_day
}

pub fn Model.can_sample(self, id: Id, day: Int) -> Bool {
  not @entries[id].is_void() and @entries[id].day <= day
}

pub fn Model.can_restart(self, population: Str, ids: [Id], day: Int) -> Bool {
  has_later_bottle =
    @entries.any(entry => entry.population == population and entry.is_bottle() and entry.day > day)
  ids.all(id => @is_usable(population, id, day))
    and Set.of(ids).size == ids.size
    and Set.of(ids.map(id => @entries[id].generation)).size == 1
    and not has_later_bottle
}

pub fn Model.restart(edit self, population: Str, ids: [Id], fresh: [Count], day: Int) {
  @starts += 1
  @add_each(fresh, Entry {
    population,
    role: :restarted,
    day,
    generation: @entries[ids[0]].generation,
    start: @starts,
    parents: copy ids,
  })
}

pub fn Model.discard(edit self, ids: [Id]) {
  for id in ids {
    is_lost = @is_current(id) or @entries[id].is_lost()
    @entries[id].mark = if is_lost { :lost } else { :discarded }
  }
}

pub fn Model.can_undo_discard(self, ids: [Id]) -> Bool {
  ids.all(id => @entries[id].is_discarded())
}

pub fn Model.undo_discard(edit self, ids: [Id]) {
  for id in ids { @entries[id].mark = none }
}

// One command can void an item along with its children.
pub fn Model.can_void(self, ids: [Id]) -> Bool {
  ids.all(id => {
    children = @ids((_, entry) => entry.parents.has(id) and not entry.is_void())
    not @mixups.any(roots => roots.has(id)) and children.all(child => ids.has(child))
  })
}

pub fn Model.void(edit self, ids: [Id]) {
  for id in ids { @entries[id].mark = :void }
}

fn Model.hold(edit self, population: Str, kind: Str, parents: [Id], day: Int) {
  number = @take_number()
  label = "{population}-{number}"
  @holds.push(Hold { label, number, population, kind, day, parents: copy parents })
}

fn Model.is_planned(self, id: Id) -> Bool {
  @holds.any(hold => hold.kind == "bottle" and hold.parents.has(id))
}

pub fn Model.plan(edit self, population: Str, day: Int, pool: Bool, backup: Bool) {
  due = @current_bottles(population).filter(
    id => not @is_flagged(id)
      and @entries[id].day + @care[population].transfer_days <= day
      and not @is_planned(id)
  )
  sources = due.map(id => due.filter(other => pool or other == id))
  for parents in sources { @hold(population, "bottle", parents, day) }
  if backup {
    for parents in Set.of(sources) { @hold(population, "backup", parents, day) }
  }
}

pub fn Model.blank_row(self, hold: Hold) -> Text {
  highest = hold.parents.map(id => @entries[id].generation).max() else panic("there is a parent")
  generation = if hold.kind == "backup" { highest } else { highest + 1 }
  from = @labels(hold.parents).replace(",", "")
  note = if hold.parents.any(id => @is_flagged(id)) { "FLAGGED" } else { "" }
  "{hold.label},{hold.kind},{generation},{date_of(hold.day)},{from},,{note}\n"
}

// Takes each new row as a transfer or a backup. Returns false, with the sheet half done, at a bad
// one.
pub fn Model.record(edit self, lines: [Line]) -> Bool {
  for line in lines {
    if @sheets.any(rows => rows.has(line)) { continue }
    Hold { number, kind, day, parents, .. } = line.hold
    open = @holds.remove(@holds.find_where(hold => hold.number == number) else return false)
    count = line.count else continue
    if kind != open.kind or day > @day or not @can_draw_together(parents, day) { return false }
    if @entries[parents[0]].population != open.population { return false }

    role: Role = if kind == "bottle" {
      :transferred
    } else {
      :backup(day + @backup_days(parents[0]))
    }

    // The entry has the number that was reserved for it, and takes no new one.
    @add(Entry { ..@drawn_from(parents, role, day), number, flies: count })
  }

  @sheets.push(copy lines)
  true
}

pub data Tally {
  population: Text,
  start: Int,
  number: Int,
  began: Int,
  remaining: Int,
  baseline: Int?,
  is_partial: Bool,
}

pub fn Model.generation(self, start: Int, number: Int) -> List<Id> {
  @ids((_, entry) => entry.is_bottle() and entry.start == start and entry.generation == number)
}

// A generation's bottles, lost or not, and the older ones that a pool took past it.
fn Model.carriers(self, start: Int, number: Int) -> List<Id> {
  transfers = @ids((_, child) => child.role is :transferred and not child.is_void())
  moved = Set.of(transfers.flat_map(id => @entries[id].parents))
  moved_by_then = Set.of(
    transfers.filter(id => @entries[id].generation <= number).flat_map(id => @entries[id].parents)
  )
  skipping = @ids(
    (id, entry) => entry.start == start
      and entry.generation < number
      and moved.has(id)
      and not moved_by_then.has(id)
  )

  @generation(start, number) + skipping
}

fn Model.flies_in(self, ids: [Id]) -> Int { ids.sum(id => @entries[id].flies) }

pub fn Model.tallies(self, population: Str) -> List<Tally> {
  waiting = @current_bottles(population).filter(id => not @is_flagged(id))
  var tallies = List<Tally>()
  for id, entry in @entries {
    if entry.population != population { continue }
    bottles = @generation(entry.start, entry.generation)
    if bottles.first() != id { continue }

    carriers = @carriers(entry.start, entry.generation)
    var compared: List<List<Id>> = match entry.role {
      :transferred => [@carriers(entry.start, entry.generation - 1)]
      :restarted =>
        entry.parents.map(backup => @carriers(@entries[backup].start, @entries[backup].generation))
      else => []
    }

    if bottles.any(bottle => @entries[bottle].is_lost()) { compared.push(carriers) }
    previous = @generation(entry.start, entry.generation - 1)
    is_newest = @generation(entry.start, entry.generation + 1).is_empty()
    tallies.push(Tally {
      population,
      start: entry.start,
      number: entry.generation,
      began: bottles.map(bottle => @entries[bottle].day).min() else panic("it has this bottle"),
      remaining: @flies_in(carriers.filter(bottle => not @entries[bottle].is_lost())),
      baseline: compared.map(ids => @flies_in(ids)).max(),
      is_partial: is_newest and previous.any(bottle => waiting.has(bottle)),
    })
  }

  tallies
}

fn Tally.is_severe(self, care: Care) -> Bool {
  has_fallen =
    @baseline is some(baseline) and 100 * (baseline - @remaining) >= care.drop_percent * baseline
  not @is_partial and (has_fallen or @remaining < care.min_flies)
}

pub fn Model.severe_drops(self) -> List<Tally> {
  @care.keys().flat_map(name => @tallies(name).filter(tally => tally.is_severe(@care[name])))
}

pub fn Tally.warning(self) -> Text {
  from = @baseline.map(baseline => "from {baseline} ") else ""
  to = @remaining.with_noun("fly", "flies").replace(",", "")
  "{@population}: severe drop at generation {@number} on {date_of(@began)}, {from}to {to}"
}

fn Model.proposal(self, population: Str, day: Int) -> Text {
  id = @best_backup(population, day)
    else return "there's no clean, unexpired backup to restart from"
  entry = @entries[id]
  :backup(last_day) = entry.role else panic("only a backup can be restarted from")
  "restart from {@label(id)} at generation {entry.generation} "
    + "({entry.flies.with_noun("fly", "flies")}, expires {date_of(last_day)})"
}

pub fn Model.advice(self, population: Str) -> Text {
  clean = @current_bottles(population).filter(id => not @is_flagged(id))
  if clean.is_empty() { return @proposal(population, @day) }
  if @current_bottles(population).any(id => @is_flagged(id)) {
    return "{@proposal(population, @day)}. Still clean: {@labels(clean)}"
  }

  "no restart is needed, as its current bottles are clean"
}

pub fn Model.tasks(self, population: Str, day: Int) -> List<Text> {
  flagged = @current_bottles(population).filter(id => @is_flagged(id))
  clean = @current_bottles(population).filter(id => not @is_flagged(id))
  has_backup = @best_backup(population, day) is not none
  has_ended = flagged.is_empty() and clean.is_empty() and not has_backup
  expired = @expired(day).filter(id => @entries[id].population == population)

  var tasks = List<Text>()
  if not flagged.is_empty() { tasks.push("set aside {@labels(flagged)} (FLAGGED)") }
  if clean.is_empty() and not has_ended { tasks.push(@proposal(population, day)) }
  for made in Set.of(clean.map(id => @entries[id].day)) {
    bottles = @labels(clean.filter(id => @entries[id].day == made))
    days_late = day - (made + @care[population].transfer_days)
    if days_late == 0 { tasks.push("transfer {bottles}") }
    if days_late > 0 {
      tasks.push("transfer {bottles} ({days_late.with_noun("day", "days")} late)")
    }
  }

  if not clean.is_empty() and not has_backup {
    tasks.push("retain a backup, as there's no clean, unexpired one")
  }

  if not expired.is_empty() { tasks.push("discard {@labels(expired)} (expired)") }
  open = @holds.filter(hold => hold.population == population and hold.day <= day)
  if not open.is_empty() { tasks.push("record or cancel {labels_of(open)}") }
  tasks.map(task => "{population}: {task}")
}
