// The steps that a random history is made of. A step is generated before there's a book, so it
// picks its items by their place in the model as that stands.
import time { Date }
import ../label { Id }
import ./model { Count, Hold, Line, Model, date_of }

pub type Step =
  | found(NewName, from: Picks?, Fresh, When)
  | transfer(Picks, Fresh, When)
  | transfer_and_back_up(Picks, Fresh, backups: Fresh, When)
  | back_up(Picks, Fresh, lasts: ShelfDays?, When)
  | plan(of: Picks?, days_ahead: DaysAhead?, pool: Bool, backup: Bool)
  | record(List<Filling>, is_reversed: Bool, Extra?)
  | whole_day(Count, is_reversed: Bool)
  | sample(Pick, When)
  | mixup(Picks)
  | withdraw(MixupNumber)
  | restart(backup: FromLast, Fresh, When)
  | restart_from_several(Vials, Fresh, When)
  | restart_from_anything(population_of: Pick, Picks, When)
  | discard(Picks)
  | discard_expired
  | undo_discard(Picks)
  | undo_last_discard
  | void(Picks)
  | set_care(Pick, Schedule, min_flies: Count, DropLimit)
  | wait(DaysOff)

pub type Fresh = List<Count> where 1 <= it.size <= 3

// A position in a list, counted back from its end.
pub type FromLast = Int where 0 <= it <= 3

// The backups of a restart.
pub type Vials = List<FromLast> where 1 <= it.size <= 3

// Names for a founding, which are easily taken for each other or for a label.
pub table NewName     | text: Str {
  first               | "A"
  second              | "B"
  second_in_lowercase | "b"
  like_a_label        | "B-1"
}

// The days from a backup's making to its expiry. One of -1 has to be refused.
pub type ShelfDays = Int where -1 <= it <= 2

pub type DaysAhead = Int where 0 <= it <= 3
pub type DaysOff = Int where 1 <= it <= 4
pub type MixupNumber = Int where 1 <= it <= 4

// Short enough that transfers fall due and backups expire within a history.
pub table Schedule | transfer_days: Int | backup_days: Int {
  daily            | 1                  | 5
  usual            | 2                  | 4
  slow             | 3                  | 3
  slowest          | 4                  | 2
}

pub table DropLimit | percent: Int {
  quarter           | 25
  half              | 50
  three_quarters    | 75
  whole             | 100
}

pub table When | days_ago: Int? {
  unsaid       | none
  today        | 0
  yesterday    | 1
  earlier      | 3
}

pub fn When.day_in(self, model: Model) -> Int { model.day - (@days_ago else 0) }

pub fn When.typed_date(self, model: Model) -> Date? {
  @days_ago.map(days => date_of(model.day - days))
}

// Most picks are of something that a technician would use, so that histories get deep.
pub type Pick =
  | newest_current
  | current(FromLast)
  | backup(FromLast)
  | recent(FromLast)
  | anywhere(u8)

pub type Picks = one(Pick) | two(Pick, Pick) | all_current(Pick)

// Counts back from the last of these, or else picks the book's first item.
pub fn from_last(ids: [Id], back: Int) -> Id {
  if ids.is_empty() { 0 } else { ids[ids.size - 1 - back % ids.size] }
}

pub fn Pick.id_in(self, model: Model) -> Id {
  match self {
    :newest_current => Pick.current(0).id_in(model)
    :current(back) => from_last(model.ids((id, _) => model.is_current(id)), back)
    :backup(back) => from_last(model.ids((_, entry) => entry.role is :backup(_)), back)
    :recent(back) => from_last(model.ids((_, _) => true), back)
    :anywhere(back) => from_last(model.ids((_, _) => true), back)
  }
}

pub fn Picks.ids_in(self, model: Model) -> List<Id> {
  match self {
    :one(pick) => [pick.id_in(model)]
    :two(one, other) => [one.id_in(model), other.id_in(model)]
    :all_current(pick) => {
      current = model.current_bottles(model.entries[pick.id_in(model)].population)
      if current.is_empty() { [pick.id_in(model)] } else { current }
    }
  }
}

// Labels are typed in lower case, which the book has to accept.
pub fn typed_labels(model: Model, ids: [Id]) -> List<Text> {
  ids.map(id => model.label(id).lower_ascii())
}

// What a technician does with one row of a sheet.
pub type Filling = count(Count) | count_on(Count, When) | count_from(Count, Picks) | cancel | blank

// What else may happen to a sheet.
pub type Extra = last_sheet | last_sheet_recounted | first_row_again | other_kind

// Fills in a sheet of the first open reservations. Those left blank are left out.
pub fn fill_sheet(
  model: Model,
  fillings: [Filling],
  is_reversed: Bool,
  extra: Extra?,
) -> List<Line> {
  var lines = List<Line>()
  for at, hold in model.holds.first_items(fillings.size) {
    lines.push(match fillings[at] {
      :count(count) => Line { hold: Hold { ..hold, day: model.day }, count }
      :count_on(count, :unsaid) => Line { hold, count }
      :count_on(count, when) => Line { hold: Hold { ..hold, day: when.day_in(model) }, count }
      :count_from(count, picks) => Line {
        hold: Hold { ..hold, day: model.day, parents: picks.ids_in(model) },
        count,
      }
      :cancel => Line { hold, count: none }
      :blank => continue
    })
  }

  last_sheet = model.sheets.last_items(1).flat_map(rows => rows)
  match extra {
    none => {}
    some(:last_sheet) => lines.append(last_sheet)
    some(:last_sheet_recounted) => lines.append(last_sheet.map(line => Line { ..line, count: 4 }))
    some(:first_row_again) => lines.append(copy lines.first_items(1))
    some(:other_kind) => for edit line in lines { line.hold.kind = "bottle" }
  }

  if is_reversed { lines.reversed() } else { lines }
}

pub const header = "label,kind,gen,date,from,flies,note\n"

pub fn sheet_text(model: Model, lines: [Line]) -> Text {
  var text: Text = header
  for Line { hold, count } in lines {
    flies = count.map(flies => "{flies}") else "-"
    text.add(
      "{hold.label},{hold.kind},,{date_of(hold.day)},{typed_labels(model, hold.parents).join(" ")},{flies},\n"
    )
  }

  text
}
