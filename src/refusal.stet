// The reasons why the book turns a command down. Nothing is recorded when it does.
import time { Date }
import ./backups { Objection }
import ./book { earliest_year }
import ./reservations { Use }

pub type Refusal =
  | name_taken(name: Text)
  | in_the_future(Date)
  | too_early(Date)
  | unknown_label(label: Text)
  | named_twice(label: Text)
  | not_made_yet(label: Text, made: Date)
  | already_transferred(label: Text, on: Date)
  | different_populations(label: Text, other_label: Text)
  | not_a_bottle(label: Text)
  | expires_before_made(expires: Date)
  | expiry_out_of_range
  | unknown_mixup(number: Int)
  | unknown_population(name: Text)
  | unusable_backup(label: Text, objection: Objection)
  | different_generations(label: Text, generation: Size, other_label: Text, other_generation: Size)
  | later_bottle(restart: Date, label: Text, made: Date)
  | retired(label: Text)
  | discarded(label: Text)
  | not_discarded(label: Text)
  | void(label: Text)
  | in_a_mixup(label: Text)
  | has_child(label: Text, child: Text)
  | reserved(label: Text)
  | cancelled(label: Text)
  | already_recorded(label: Text)
  | already_planned(labels: Text)
  | other_kind(label: Text, reserved: Use)
  | no_parents(label: Text)
  | in_row(line: Size, Refusal)

pub fn Refusal.message(self) -> Text {
  match self {
    :name_taken(name) => "there's already a population called {name}"
    :in_the_future(date) => "{date} is in the future, and only finished work is recorded"
    :too_early(date) => "{date} is before {earliest_year}, which is too early for a founding"
    :unknown_label(label) => "nothing has the label {label}"
    :named_twice(label) => "{label} is named twice"
    :not_made_yet(label, made) => "{label} wasn't made until {made}"
    :already_transferred(label, on) => transferred_message(label, on, remedy: "add --date {on}")
    :different_populations(label, other) => "{label} and {other} are of different populations"
    :not_a_bottle(label) => "{label} isn't a working bottle"
    :expires_before_made(expires) => "a backup can't expire on {expires}, before it's made"
    :expiry_out_of_range => "the backup would outlast the calendar. Give it a date with --expires"
    :unknown_mixup(number) => "there's no mix-up {number}"
    :unknown_population(name) => "there's no population called {name}"
    :unusable_backup(label, objection) => "can't restart from {label}: {objection.message}"
    :different_generations(label, generation, other, other_generation) =>
      "can't restart from backups of different generations: "
        + "{label} is gen {generation}, and {other} is gen {other_generation}"
    :later_bottle(restart, label, made) =>
      "can't restart on {restart}: {label} was made later, on {made}"
    :retired(label) => "{label} was retired when its population restarted"
    :discarded(label) => "{label} has been discarded"
    :not_discarded(label) => "{label} hasn't been discarded"
    :void(label) => "{label} is void"
    :in_a_mixup(label) => "{label} can't be voided while a mix-up names it"
    :has_child(label, child) => "{label} can't be voided, because {child} came from it"
    :reserved(label) => "{label} is reserved, and hasn't been recorded yet"
    :cancelled(label) => "{label} was cancelled"
    :already_recorded(label) => "{label} has already been recorded"
    :already_planned(labels) =>
      "a transfer from those bottles is already planned, so record or cancel {labels}"
    :other_kind(label, reserved) => "{label} is reserved for a {reserved.name}"
    :no_parents(label) => "{label} needs the labels of the bottles that it came from"

    // A sheet has no --date.
    :in_row(line, :already_transferred(label, on)) =>
      "line {line}: " + transferred_message(label, on, remedy: "give the row that date")
    :in_row(line, refusal) => "line {line}: {refusal.message()}"
  }
}

fn transferred_message(label: Str, on: Date, remedy: Str) -> Text {
  "{label} was transferred on {on}. To record more of that day's work, {remedy}"
}
