// The driver, which takes each step both through the real commands and in the model.
import time { Date }
import ../book { Book, Care, Flies }
import ../commands
import ../label { Id, Name }
import ../options { Backup, CareOptions, Found, Plan, Report, Restart, Sample, Transfer }
import ../refusal { Refusal }
import ../sheet
import ../sheet_commands
import ./model { Count, Line, Model, date_of }
import ./steps {
  DaysAhead, Filling, Fresh, MixupNumber, Pick, ShelfDays, Step, When, fill_sheet, from_last,
  header, sheet_text, typed_labels,
}

// The book and the model, which take each step together.
pub data Lab { book: Book = Book.new(), model: Model = Model {}, printed: Text = "" }

pub const usual_care = Care { transfer_days: 2, backup_days: 4, min_flies: 3, drop_percent: 50 }

fn as_options(care: Care) -> CareOptions {
  Care { transfer_days, backup_days, min_flies, drop_percent } = care
  CareOptions { transfer_days, backup_days, min_flies, drop_percent }
}

pub fn as_flies(fresh: [Count]) -> List<Flies> { fresh.map(count => Flies(count)) }

// Expects a command to be accepted just when the model allows it. As in storage.update, the book is
// kept only if it was.
fn Lab.agrees(
  edit self,
  is_allowed: Bool,
  command: fn(edit Book, Date) -> Text fails Refusal,
) -> Bool {
  var changed = copy @book
  @printed = command(edit changed, date_of(@model.day)) catch _ {
    expect not is_allowed
    return false
  }

  expect is_allowed
  @book = changed
  true
}

pub fn Lab.found(edit self, name: Name, parents: [Id], fresh: Fresh, when: When) {
  day = when.day_in(@model)
  given = Found {
    from: typed_labels(@model, parents),
    flies: as_flies(fresh),
    date: when.typed_date(@model),
  }

  is_allowed = @model.can_found(name, parents, day)
  care = as_options(usual_care)
  if @agrees(
    is_allowed,
    (edit book, today) => commands.found(edit book, name, given, care, today),
  ) {
    @model.found(name, usual_care, parents, fresh, day)
  }
}

pub fn Lab.transfer(edit self, parents: [Id], fresh: Fresh, retained: [Count], when: When) {
  day = when.day_in(@model)
  labels = typed_labels(@model, parents)
  given = Transfer {
    flies: as_flies(fresh),
    backups: as_flies(retained),
    date: when.typed_date(@model),
  }

  is_allowed = @model.can_transfer(parents, day)
  if @agrees(is_allowed, (edit book, today) => commands.transfer(edit book, labels, given, today)) {
    @model.draw(parents, fresh, :transferred, day)
    @model.draw(parents, retained, :backup(day + @model.backup_days(parents[0])), day)
  }
}

fn Lab.back_up(edit self, parents: [Id], fresh: Fresh, lasts: ShelfDays?, when: When) {
  day = when.day_in(@model)
  last_day = day + (lasts else @model.backup_days(parents[0]))
  labels = typed_labels(@model, parents)
  expires = lasts.map(_ => date_of(last_day))
  given = Backup { flies: as_flies(fresh), expires, date: when.typed_date(@model) }
  is_allowed = @model.can_back_up(parents, day, last_day)
  if @agrees(is_allowed, (edit book, today) => commands.back_up(edit book, labels, given, today)) {
    @model.draw(parents, fresh, :backup(last_day), day)
  }
}

fn Lab.plan(edit self, named: [Text], days_ahead: DaysAhead?, pool: Bool, backup: Bool) {
  day = @model.day + (days_ahead else 0)
  given = Plan { date: days_ahead.map(_ => date_of(day)), pool, backup }
  _ = @agrees(true, (edit book, today) => sheet_commands.plan(edit book, named, given, today).sheet)

  populations = @model.care.keys().filter(name => named.is_empty() or named.has(name))
  for population in populations { @model.plan(population, day, pool, backup) }
  open = @model.holds.filter(hold => populations.has(hold.population))
  expect @printed == header + open.map(hold => @model.blank_row(hold)).join("")
}

fn Lab.record(edit self, lines: [Line]) {
  rows = sheet.read(sheet_text(@model, lines))
  var after = copy @model
  is_allowed = after.record(lines)
  if not @agrees(is_allowed, (edit book, today) => sheet_commands.record(edit book, rows, today)) {
    return
  }

  @model = after

  var again = copy @book
  expect sheet_commands.record(edit again, rows, date_of(@model.day)) == ""
  expect again == @book
}

fn Lab.sample(edit self, id: Id, when: When) {
  day = when.day_in(@model)
  source = @model.label(id)
  given = Sample { flies: 1, note: none, date: when.typed_date(@model) }
  is_allowed = @model.can_sample(id, day)
  if @agrees(is_allowed, (edit book, today) => commands.sample(edit book, source, given, today)) {
    @model.draw([id], [1], :sample, day)
  }
}

fn Lab.restart(edit self, population_of: Id, ids: [Id], fresh: Fresh, when: When) {
  day = when.day_in(@model)
  population = copy @model.entries[population_of].population
  given = Restart {
    from: typed_labels(@model, ids),
    flies: as_flies(fresh),
    date: when.typed_date(@model),
  }

  is_allowed = @model.can_restart(population, ids, day)
  if @agrees(
    is_allowed,
    (edit book, today) => commands.restart(edit book, population, given, today),
  ) {
    @model.restart(population, ids, fresh, day)
  }
}

fn Lab.report_mixup(edit self, ids: [Id]) {
  labels = typed_labels(@model, ids)
  given = Report { note: none }
  is_allowed = not @model.has_void(ids)
  if @agrees(
    is_allowed,
    (edit book, today) => commands.report_mixup(edit book, labels, given, today),
  ) {
    @model.mixups.push(copy ids)
  }
}

fn Lab.withdraw(edit self, number: MixupNumber) {
  is_allowed = number <= @model.mixups.size
  if @agrees(is_allowed, (edit book, today) => commands.withdraw(edit book, number, today)) {
    @model.mixups[number - 1] = []
  }
}

pub fn Lab.discard(edit self, ids: [Id]) {
  labels = typed_labels(@model, ids)
  if @agrees(not @model.has_void(ids), (edit book, _) => commands.discard(edit book, labels)) {
    @model.discard(ids)
  }
}

fn Lab.discard_expired(edit self) {
  _ = @agrees(true, (edit book, today) => commands.discard_expired(edit book, today))
  @model.discard(@model.expired(@model.day))
}

fn Lab.undo_discard(edit self, ids: [Id]) {
  labels = typed_labels(@model, ids)
  if @agrees(
    @model.can_undo_discard(ids),
    (edit book, _) => commands.undo_discard(edit book, labels),
  ) {
    @model.undo_discard(ids)
  }
}

fn Lab.void(edit self, ids: [Id]) {
  labels = typed_labels(@model, ids)
  if @agrees(@model.can_void(ids), (edit book, _) => commands.void(edit book, labels)) {
    @model.void(ids)
  }
}

fn Lab.set_care(edit self, population: Text, care: Care) {
  _ = @agrees(true, (edit book, _) => commands.set_care(edit book, population, as_options(care)))
  @model.care[population] = care
}

pub fn Lab.play(edit self, step: Step) {
  model = copy @model
  @printed = ""
  match step {
    :found(name, from, fresh, when) =>
      @found(Name(name.text), from.map(picks => picks.ids_in(model)) else [], fresh, when)
    :transfer(picks, fresh, when) => @transfer(picks.ids_in(model), fresh, [], when)
    :transfer_and_back_up(picks, fresh, retained, when) =>
      @transfer(picks.ids_in(model), fresh, retained, when)
    :back_up(picks, fresh, lasts, when) => @back_up(picks.ids_in(model), fresh, lasts, when)
    :plan(of, days_ahead, pool, backup) => {
      picked = of.map(picks => picks.ids_in(model)) else []
      @plan(picked.map(id => model.entries[id].population), days_ahead, pool, backup)
    }
    :record(fillings, is_reversed, extra) =>
      @record(fill_sheet(model, fillings, is_reversed, extra))
    :whole_day(count, is_reversed) =>
      @record(fill_sheet(model, model.holds.map(_ => Filling.count(count)), is_reversed, none))
    :sample(pick, when) => @sample(pick.id_in(model), when)
    :mixup(picks) => @report_mixup(picks.ids_in(model))
    :withdraw(number) => @withdraw(number)
    :restart(back, fresh, when) =>
      @restart(Pick.backup(back).id_in(model), [Pick.backup(back).id_in(model)], fresh, when)
    :restart_from_several(vials, fresh, when) => {
      ids = vials.map(back => Pick.backup(back).id_in(model))
      @restart(ids[0], ids, fresh, when)
    }
    :restart_from_anything(owner, picks, when) =>
      @restart(owner.id_in(model), picks.ids_in(model), [4], when)
    :discard(picks) => @discard(picks.ids_in(model))
    :discard_expired => @discard_expired()
    :undo_discard(picks) => @undo_discard(picks.ids_in(model))
    :undo_last_discard =>
      @undo_discard([from_last(model.ids((_, entry) => entry.is_discarded()), 0)])
    :void(picks) => @void(picks.ids_in(model))
    :set_care(pick, schedule, min_flies, limit) => @set_care(
      model.entries[pick.id_in(model)].population,
      Care {
        transfer_days: schedule.transfer_days,
        backup_days: schedule.backup_days,
        min_flies,
        drop_percent: limit.percent,
      },
    )
    :wait(days) => @model.day += days
  }
}
