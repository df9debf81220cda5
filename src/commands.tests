// Plays random lab histories through the commands, and on a plain model.
import json
import ./book { Flies }
import ./census
import ./daily_reports
import ./model/model { Count, Hold, Line, Model, date_of, labels_of }
import ./model/steps {
  DaysAhead, Extra, Filling, Fresh, FromLast, MixupNumber, Pick, Picks, ShelfDays, Step, Vials,
  When, fill_sheet, from_last, header, sheet_text, typed_labels,
}
import ./options { Plan }
import ./sheet
import ./sheet_commands
import ./stock

const usual_care = Care { transfer_days: 2, backup_days: 4, min_flies: 3, drop_percent: 50 }

fn as_options(care: Care) -> CareOptions {
  Care { transfer_days, backup_days, min_flies, drop_percent } = care
  CareOptions { transfer_days, backup_days, min_flies, drop_percent }
}

// The book and the model, which take each step together.
type Lab { book: Book = Book.new(), model: Model = Model {}, printed: Text = "" }

fn as_flies(fresh: [Count]) -> List<Flies> { fresh.map(count => Flies(count)) }

// Expects a command to be accepted just when the model allows it. As in storage.update, the book is
// kept only if it was.
fn Lab.agrees(
  edit self,
  is_allowed: Bool,
  command: fn(edit Book, Date) -> Text fails Refusal,
) -> Bool {
  var changed = copy @book
  @printed = command(edit changed, date_of(@model.day)) catch _ {
    expect not is_allowed
    return false
  }

  expect is_allowed
  @book = changed
  true
}

fn Lab.found(edit self, name: Name, parents: [Id], fresh: Fresh, when: When) {
  day = when.day_in(@model)
  given = Found {
    from: typed_labels(@model, parents),
    flies: as_flies(fresh),
    date: when.typed_date(@model),
  }

  is_allowed = @model.can_found(name, parents, day)
  care = as_options(usual_care)
  if @agrees(is_allowed, (edit book, today) => found(edit book, name, given, care, today)) {
    @model.found(name, usual_care, parents, fresh, day)
  }
}

fn Lab.transfer(edit self, parents: [Id], fresh: Fresh, retained: [Count], when: When) {
  day = when.day_in(@model)
  labels = typed_labels(@model, parents)
  given = Transfer {
    flies: as_flies(fresh),
    backups: as_flies(retained),
    date: when.typed_date(@model),
  }

  is_allowed = @model.can_transfer(parents, day)
  if @agrees(is_allowed, (edit book, today) => transfer(edit book, labels, given, today)) {
    @model.draw(parents, fresh, :transferred, day)
    @model.draw(parents, retained, :backup(day + @model.backup_days(parents[0])), day)
  }
}

fn Lab.back_up(edit self, parents: [Id], fresh: Fresh, lasts: ShelfDays?, when: When) {
  day = when.day_in(@model)
  last_day = day + (lasts else @model.backup_days(parents[0]))
  labels = typed_labels(@model, parents)
  expires = lasts.map(_ => date_of(last_day))
  given = Backup { flies: as_flies(fresh), expires, date: when.typed_date(@model) }
  is_allowed = @model.can_back_up(parents, day, last_day)
  if @agrees(is_allowed, (edit book, today) => back_up(edit book, labels, given, today)) {
    @model.draw(parents, fresh, :backup(last_day), day)
  }
}

fn Lab.plan(edit self, named: [Text], days_ahead: DaysAhead?, pool: Bool, backup: Bool) {
  day = @model.day + (days_ahead else 0)
  given = Plan { date: days_ahead.map(_ => date_of(day)), pool, backup }
  _ = @agrees(true, (edit book, today) => sheet_commands.plan(edit book, named, given, today).sheet)

  populations = @model.care.keys().filter(name => named.is_empty() or named.has(name))
  for population in populations { @model.plan(population, day, pool, backup) }
  open = @model.holds.filter(hold => populations.has(hold.population))
  expect @printed == header + open.map(hold => @model.blank_row(hold)).join("")
}

fn Lab.record(edit self, lines: [Line]) {
  rows = sheet.read(sheet_text(@model, lines))
  var after = copy @model
  is_allowed = after.record(lines)
  if not @agrees(is_allowed, (edit book, today) => sheet_commands.record(edit book, rows, today)) {
    return
  }

  @model = after

  var again = copy @book
  expect sheet_commands.record(edit again, rows, date_of(@model.day)) == ""
  expect again == @book
}

fn Lab.sample(edit self, id: Id, when: When) {
  day = when.day_in(@model)
  source = @model.label(id)
  given = Sample { flies: 1, note: none, date: when.typed_date(@model) }
  is_allowed = @model.can_sample(id, day)
  if @agrees(is_allowed, (edit book, today) => sample(edit book, source, given, today)) {
    @model.draw([id], [1], :sample, day)
  }
}

fn Lab.restart(edit self, population_of: Id, ids: [Id], fresh: Fresh, when: When) {
  day = when.day_in(@model)
  population = copy @model.entries[population_of].population
  given = Restart {
    from: typed_labels(@model, ids),
    flies: as_flies(fresh),
    date: when.typed_date(@model),
  }

  is_allowed = @model.can_restart(population, ids, day)
  if @agrees(is_allowed, (edit book, today) => restart(edit book, population, given, today)) {
    @model.restart(population, ids, fresh, day)
  }
}

fn Lab.report_mixup(edit self, ids: [Id]) {
  labels = typed_labels(@model, ids)
  given = Report { note: none }
  is_allowed = not @model.has_void(ids)
  if @agrees(is_allowed, (edit book, today) => report_mixup(edit book, labels, given, today)) {
    @model.mixups.push(copy ids)
  }
}

fn Lab.withdraw(edit self, number: MixupNumber) {
  is_allowed = number <= @model.mixups.size
  if @agrees(is_allowed, (edit book, today) => withdraw(edit book, number, today)) {
    @model.mixups[number - 1] = []
  }
}

fn Lab.discard(edit self, ids: [Id]) {
  labels = typed_labels(@model, ids)
  if @agrees(not @model.has_void(ids), (edit book, _) => discard(edit book, labels)) {
    @model.discard(ids)
  }
}

fn Lab.discard_expired(edit self) {
  _ = @agrees(true, (edit book, today) => discard_expired(edit book, today))
  @model.discard(@model.expired(@model.day))
}

fn Lab.undo_discard(edit self, ids: [Id]) {
  labels = typed_labels(@model, ids)
  if @agrees(@model.can_undo_discard(ids), (edit book, _) => undo_discard(edit book, labels)) {
    @model.undo_discard(ids)
  }
}

fn Lab.void(edit self, ids: [Id]) {
  labels = typed_labels(@model, ids)
  if @agrees(@model.can_void(ids), (edit book, _) => void(edit book, labels)) { @model.void(ids) }
}

fn Lab.set_care(edit self, population: Text, care: Care) {
  _ = @agrees(true, (edit book, _) => set_care(edit book, population, as_options(care)))
  @model.care[population] = care
}

fn Lab.play(edit self, step: Step) {
  model = copy @model
  @printed = ""
  match step {
    :found(name, from, fresh, when) =>
      @found(Name(name.text), from.map(picks => picks.ids_in(model)) else [], fresh, when)
    :transfer(picks, fresh, when) => @transfer(picks.ids_in(model), fresh, [], when)
    :transfer_and_back_up(picks, fresh, retained, when) =>
      @transfer(picks.ids_in(model), fresh, retained, when)
    :back_up(picks, fresh, lasts, when) => @back_up(picks.ids_in(model), fresh, lasts, when)
    :plan(of, days_ahead, pool, backup) => {
      picked = of.map(picks => picks.ids_in(model)) else []
      @plan(picked.map(id => model.entries[id].population), days_ahead, pool, backup)
    }
    :record(fillings, is_reversed, extra) =>
      @record(fill_sheet(model, fillings, is_reversed, extra))
    :whole_day(count, is_reversed) =>
      @record(fill_sheet(model, model.holds.map(_ => Filling.count(count)), is_reversed, none))
    :sample(pick, when) => @sample(pick.id_in(model), when)
    :mixup(picks) => @report_mixup(picks.ids_in(model))
    :withdraw(number) => @withdraw(number)
    :restart(back, fresh, when) =>
      @restart(Pick.backup(back).id_in(model), [Pick.backup(back).id_in(model)], fresh, when)
    :restart_from_several(vials, fresh, when) => {
      ids = vials.map(back => Pick.backup(back).id_in(model))
      @restart(ids[0], ids, fresh, when)
    }
    :restart_from_anything(owner, picks, when) =>
      @restart(owner.id_in(model), picks.ids_in(model), [4], when)
    :discard(picks) => @discard(picks.ids_in(model))
    :discard_expired => @discard_expired()
    :undo_discard(picks) => @undo_discard(picks.ids_in(model))
    :undo_last_discard =>
      @undo_discard([from_last(model.ids((_, entry) => entry.is_discarded()), 0)])
    :void(picks) => @void(picks.ids_in(model))
    :set_care(pick, schedule, min_flies, limit) => @set_care(
      model.entries[pick.id_in(model)].population,
      Care {
        transfer_days: schedule.transfer_days,
        backup_days: schedule.backup_days,
        min_flies,
        drop_percent: limit.percent,
      },
    )
    :wait(days) => @model.day += days
  }
}

fn Lab.check_items(self) {
  flags = ancestry.flags(@book)
  expect flags.size == @model.entries.size
  for id, entry in @model.entries {
    item = @book.items[id]
    expect @book.find(@model.label(id)) == id
    expect flags[id] == @model.is_flagged(id) and @book.removed.get(id) == entry.mark
    expect item.generation == entry.generation and item.parents == entry.parents
    expect item.made == date_of(entry.day) and item.flies == entry.flies
    if entry.role is :backup(last_day) { expect item.kind == :backup(date_of(last_day)) }
  }
}

fn Lab.check_population(self, population: Str) {
  expect stock.current_bottles(@book, population) == @model.current_bottles(population)
  expect backups.best(@book, population, date_of(@model.day))
    == @model.best_backup(population, @model.day)

  generations = census.generations(@book, population)
  tallies = @model.tallies(population)
  expect generations.size == tallies.size
  for at, tally in tallies {
    counted = generations[at]
    expect counted.number == tally.number and counted.remaining == tally.remaining
    expect counted.baseline.map(flies => Int(flies)) == tally.baseline
    expect counted.is_partial == tally.is_partial
  }
}

fn warnings_in(printed: Str) -> List<Text> {
  printed.lines().filter(line => line.contains(": severe drop")).map(line => "{line.trim()}")
}

// The indented lines below a heading.
fn section_of(printed: Str, heading: Str) -> List<Text> {
  var lines = List<Text>(), is_inside = false
  for line in printed.lines() {
    if not line.starts_with("  ") {
      is_inside = line == "{heading}:"
    } else if is_inside {
      lines.push(line.trim())
    }
  }

  lines
}

// Whatever a command does, it has to warn of each drop that's new or has changed, in any
// population.
fn Lab.check_warnings(self, before: Model) {
  drops = @model.severe_drops()
  expect warnings_in(population_reports.drops(@book)) == drops.map(drop => drop.warning())

  known = before.severe_drops()
  due = drops.filter(drop => not known.has(drop))
  expect warnings_in(@printed).sorted() == due.map(drop => drop.warning()).sorted()
}

fn Lab.check_day(self, day: Int) {
  printed = daily_reports.today(@book, date_of(day))
  var tasks = @model.care.keys().flat_map(name => @model.tasks(name, day))
  if tasks.is_empty() { tasks.push("none") }
  expect section_of(printed, "Tasks for {date_of(day)}") == tasks

  current = @model.severe_drops()
    .filter(drop => @model.generation(drop.start, drop.number).any(id => @model.is_current(id)))
  expect section_of(printed, "Warnings") == current.map(drop => drop.warning())

  made = @model.ids((_, entry) => entry.day == day and entry.mark is none)
  expect section_of(printed, "Labels").map(line => "{line.cut(' ').0}")
    == made.map(id => @model.label(id))
}

// The printed trace has to name each descendant that isn't void, and nothing else, and to say where
// each of their populations can restart.
fn Lab.check_trace(self, at: Size) {
  printed = mixup_reports.traced(@book, at, date_of(@model.day))
  var populations = List<Text>()
  for id, entry in @model.entries {
    is_affected = @model.mixups[at].any(root => entry.ancestors.has(root)) and not entry.is_void()
    expect printed.contains("\n  {@model.label(id)} ") == is_affected
    if is_affected { populations.push_unique(entry.population) }
  }

  reached = @model.holds.filter(
    hold => hold.parents.any(
      id => @model.mixups[at].any(root => @model.entries[id].ancestors.has(root))
    )
  )
  expect section_of(printed, "Affected reservations").join("\n") == labels_of(reached)
  expect section_of(printed, "What to do")
    == populations.map(name => "{name}: {@model.advice(name)}")
}

fn play_history(steps: [Step]) {
  var lab = Lab {}
  lab.found("A", [], [4, 4], :earlier)
  for step in steps {
    before = copy lab.model
    lab.play(step)
    lab.check_items()
    lab.check_warnings(before)
    lab.check_day(lab.model.day)
    for population, _ in lab.model.care { lab.check_population(population) }
  }

  for days_later in [-2, 3] { lab.check_day(lab.model.day + days_later) }
  for at in 0..lab.model.mixups.size { lab.check_trace(at) }
  expect json.decode_saved<Book>(json.encode(lab.book)) == lab.book
}

test "the commands agree with a plain model" (steps: List<Step>) { play_history(steps) }

// Generated lists are mostly short, and seldom get as far as a second restart.
test "the commands agree with a plain model through a long history" (steps: [Step; 60]) {
  set_time_limit(120s)
  play_history(steps)
}

// The generations that some output warns of, whatever their counts.
fn generations_in(printed: Str) -> Set<Text> {
  Set.of(warnings_in(printed).map(warning => "{warning.cut(',').0}"))
}

// After something else has happened, some of a generation's bottles are discarded, and the rest are
// transferred.
type Loss { meanwhile: Step, generation_of: FromLast, extra_discards: ExtraDiscards, fresh: Fresh }

// How many bottles are discarded besides the first, so long as one is left to transfer.
type ExtraDiscards = Int where 0 <= it <= 3

test "a loss that would warn in one transfer also warns when it's split with discards" (
  losses: [Loss; 6],
) {
  set_time_limit(120s)
  var lab = Lab {}
  lab.found("A", [], [4, 4, 4], :earlier)
  for loss in losses {
    lab.play(loss.meanwhile)
    picked = copy lab.model.entries[Pick.current(loss.generation_of).id_in(lab.model)]
    parents =
      lab.model.generation(picked.start, picked.generation).filter(id => lab.model.is_current(id))
    if parents.is_empty() { continue }

    var whole = Lab { ..lab, printed: "" }
    whole.transfer(parents, loss.fresh, [], :unsaid)
    if parents.size > 1 {
      cut = 1 + loss.extra_discards % (parents.size - 1)
      for order in [[true, false], [false, true]] {
        var split = copy lab, printed = ""
        for is_discard in order {
          if is_discard {
            split.discard(parents[..cut])
          } else {
            split.transfer(parents[cut..], loss.fresh, [], :unsaid)
          }

          printed.add(split.printed)
        }

        // Without a flagged parent the fresh bottles are clean, so a newer generation waits for
        // them.
        waiting = split.model.tallies(picked.population)
          .filter(tally => tally.is_partial and tally.number == picked.generation + 2)
        due = generations_in(whole.printed)
          .difference(generations_in(waiting.map(tally => tally.warning()).join("\n")))
        expect generations_in(printed).has_all(due)
        expect generations_in(population_reports.drops(split.book)).has_all(due)
      }
    }

    lab = whole
  }
}

// A day that's planned, and recorded from its sheet after something else has happened.
type Round {
  pool: Bool,
  backup: Bool,
  meanwhile: Step,
  fillings: [Filling; 4],
  is_reversed: Bool,
  extra: Extra?,
}

// In the histories above, a sheet seldom finds reservations open.
test "the commands agree with a plain model in a lab that works from sheets" (rounds: [Round; 6]) {
  set_time_limit(120s)
  var steps = List<Step>()
  for round in rounds {
    steps.extend([
      :wait(usual_care.transfer_days),
      :plan(none, none, round.pool, round.backup),
      round.meanwhile,
      :record(copy round.fillings[..], round.is_reversed, round.extra),
      :whole_day(4, round.is_reversed),
    ])
  }

  play_history(steps)
}

// Backups are retained, and after something else has happened, the population restarts.
type Rescue { retained: Fresh, meanwhile: Step, vials: Vials, fresh: Fresh }

fn Rescue.steps(self) -> List<Step> {
  [
    :back_up(:one(:newest_current), @retained, none, :unsaid),
    @meanwhile,
    :restart_from_several(@vials, @fresh, :unsaid),
  ]
}

// In the histories above, a restart seldom finds several usable backups, let alone of two lines.
test "the commands agree with a plain model in a lab that pools its backups" (
  rescues: [Rescue; 6],
) {
  set_time_limit(120s)
  play_history(rescues.flat_map(rescue => rescue.steps()))
}

// What a restart of A would print, unless it's refused.
fn Lab.try_restart(self, ids: [Id], fresh: Fresh) -> Text? {
  var book = copy @book
  given = Restart { from: typed_labels(@model, ids), flies: as_flies(fresh), date: none }
  restart(edit book, "A", given, date_of(@model.day)) catch _ { return none }
}

test "a restart prints the same in any order, and warns just when one of its backups alone would" (
  rescues: [Rescue; 6],
) {
  set_time_limit(120s)
  var lab = Lab {}
  lab.found("A", [], [4, 4], :earlier)
  for rescue in rescues {
    for step in rescue.steps() { lab.play(step) }
    ids = rescue.vials.map(back => Pick.backup(back).id_in(lab.model))
    printed = lab.try_restart(ids, rescue.fresh)
    for first in 0..ids.size {
      rotated = ids[first..] + ids[..first]
      expect lab.try_restart(rotated, rescue.fresh) == printed
      expect lab.try_restart(rotated.reversed(), rescue.fresh) == printed
    }

    together = printed else continue
    alone = ids.filter_map(id => lab.try_restart([id], rescue.fresh))
    expect alone.size == ids.size and alone.has(together)
    expect alone.all(each => warnings_in(each).size <= warnings_in(together).size)
  }
}

// What the lab gets on with while a founding waits to be entered.
type Meanwhile = restart(backup: FromLast) | transfer(Picks) | mixup(Picks) | next_day

fn Meanwhile.step(self) -> Step {
  match self {
    :restart(backup) => :restart(backup, [4], :unsaid)
    :transfer(picks) => :transfer_and_back_up(picks, [4], [4], :unsaid)
    :mixup(picks) => :mixup(picks)
    :next_day => :wait(1)
  }
}

// The book with a population derived from these bottles, unless that's refused.
fn with_derived(take book: Book, sources: [Id], date: Date) -> Book? {
  book.found("Derived", usual_care, sources, [4], date) catch _ { return none }
  book
}

test "a founding that's entered late is judged as on its day, and inherits its mix-ups" (
  steps: List<Step>,
  from: Picks,
  meanwhile: List<Meanwhile>,
) {
  var lab = Lab {}
  lab.found("A", [], [4, 4], :earlier)
  for step in steps { lab.play(step) }
  sources = from.ids_in(lab.model)
  date = date_of(lab.model.day)
  on_time = with_derived(lab.book, sources, date)

  for work in meanwhile { lab.play(work.step()) }
  late = with_derived(lab.book, sources, date)
  expect (late is none) == (on_time is none)
  if late is some(book) {
    expect ancestry.flags(book).last() == sources.any(id => lab.model.is_flagged(id))
  }
}
