// What has to hold of every random lab history. The plain model, the steps, the driver and the
// comparisons are in model/.
import json
import ./model/checks {
  check_day, check_items, check_population, check_trace, check_warnings, warnings_in,
}
import ./model/lab { Lab, as_flies, usual_care }
import ./model/model { date_of }
import ./model/steps { Extra, Filling, Fresh, FromLast, Pick, Picks, Step, Vials, typed_labels }

fn play_history(steps: [Step]) {
  var lab = Lab {}
  lab.found("A", [], [4, 4], :earlier)
  for step in steps {
    before = copy lab.model
    lab.play(step)
    check_items(lab)
    check_warnings(lab, before)
    check_day(lab, lab.model.day)
    for population, _ in lab.model.care { check_population(lab, population) }
  }

  for days_later in [-2, 3] { check_day(lab, lab.model.day + days_later) }
  for at in 0..lab.model.mixups.size { check_trace(lab, at) }
  expect json.decode_saved<Book>(json.encode(lab.book)) == lab.book
}

test "the commands agree with a plain model" (steps: List<Step>) { play_history(steps) }

// Generated lists are mostly short, and seldom get as far as a second restart.
test "the commands agree with a plain model through a long history" (steps: [Step; 60]) {
  set_time_limit(120s)
  play_history(steps)
}

// The generations that some output warns of, whatever their counts.
fn generations_in(printed: Str) -> Set<Text> {
  Set.of(warnings_in(printed).map(warning => "{warning.cut(',').0}"))
}

// After something else has happened, some of a generation's bottles are discarded, and the rest are
// transferred.
type Loss { meanwhile: Step, generation_of: FromLast, extra_discards: ExtraDiscards, fresh: Fresh }

// How many bottles are discarded besides the first, so long as one is left to transfer.
type ExtraDiscards = Int where 0 <= it <= 3

test "a loss that would warn in one transfer also warns when it's split with discards" (
  losses: [Loss; 6],
) {
  set_time_limit(120s)
  var lab = Lab {}
  lab.found("A", [], [4, 4, 4], :earlier)
  for loss in losses {
    lab.play(loss.meanwhile)
    picked = copy lab.model.entries[Pick.current(loss.generation_of).id_in(lab.model)]
    parents =
      lab.model.generation(picked.start, picked.generation).filter(id => lab.model.is_current(id))
    if parents.is_empty() { continue }

    var whole = Lab { ..lab, printed: "" }
    whole.transfer(parents, loss.fresh, [], :unsaid)
    if parents.size > 1 {
      cut = 1 + loss.extra_discards % (parents.size - 1)
      for order in [[true, false], [false, true]] {
        var split = copy lab, printed = ""
        for is_discard in order {
          if is_discard {
            split.discard(parents[..cut])
          } else {
            split.transfer(parents[cut..], loss.fresh, [], :unsaid)
          }

          printed.add(split.printed)
        }

        // Without a flagged parent the fresh bottles are clean, so a newer generation waits for
        // them.
        waiting = split.model.tallies(picked.population)
          .filter(tally => tally.is_partial and tally.number == picked.generation + 2)
        due = generations_in(whole.printed)
          .difference(generations_in(waiting.map(tally => tally.warning()).join("\n")))
        expect generations_in(printed).has_all(due)
        expect generations_in(population_reports.drops(split.book)).has_all(due)
      }
    }

    lab = whole
  }
}

// A day that's planned, and recorded from its sheet after something else has happened.
type Round {
  pool: Bool,
  backup: Bool,
  meanwhile: Step,
  fillings: [Filling; 4],
  is_reversed: Bool,
  extra: Extra?,
}

// In the histories above, a sheet seldom finds reservations open.
test "the commands agree with a plain model in a lab that works from sheets" (rounds: [Round; 6]) {
  set_time_limit(120s)
  var steps = List<Step>()
  for round in rounds {
    steps.extend([
      :wait(usual_care.transfer_days),
      :plan(none, none, round.pool, round.backup),
      round.meanwhile,
      :record(copy round.fillings[..], round.is_reversed, round.extra),
      :whole_day(4, round.is_reversed),
    ])
  }

  play_history(steps)
}

// Backups are retained, and after something else has happened, the population restarts.
type Rescue { retained: Fresh, meanwhile: Step, vials: Vials, fresh: Fresh }

fn Rescue.steps(self) -> List<Step> {
  [
    :back_up(:one(:newest_current), @retained, none, :unsaid),
    @meanwhile,
    :restart_from_several(@vials, @fresh, :unsaid),
  ]
}

// In the histories above, a restart seldom finds several usable backups, let alone of two lines.
test "the commands agree with a plain model in a lab that pools its backups" (
  rescues: [Rescue; 6],
) {
  set_time_limit(120s)
  play_history(rescues.flat_map(rescue => rescue.steps()))
}

// What a restart of A would print, unless it's refused.
fn try_restart(lab: Lab, ids: [Id], fresh: Fresh) -> Text? {
  var book = copy lab.book
  given = Restart { from: typed_labels(lab.model, ids), flies: as_flies(fresh), date: none }
  restart(edit book, "A", given, date_of(lab.model.day)) catch _ { return none }
}

test "a restart prints the same in any order, and warns just when one of its backups alone would" (
  rescues: [Rescue; 6],
) {
  set_time_limit(120s)
  var lab = Lab {}
  lab.found("A", [], [4, 4], :earlier)
  for rescue in rescues {
    for step in rescue.steps() { lab.play(step) }
    ids = rescue.vials.map(back => Pick.backup(back).id_in(lab.model))
    printed = try_restart(lab, ids, rescue.fresh)
    for first in 0..ids.size {
      rotated = ids[first..] + ids[..first]
      expect try_restart(lab, rotated, rescue.fresh) == printed
      expect try_restart(lab, rotated.reversed(), rescue.fresh) == printed
    }

    together = printed else continue
    alone = ids.filter_map(id => try_restart(lab, [id], rescue.fresh))
    expect alone.size == ids.size and alone.has(together)
    expect alone.all(each => warnings_in(each).size <= warnings_in(together).size)
  }
}

// What the lab gets on with while a founding waits to be entered.
type Meanwhile = restart(backup: FromLast) | transfer(Picks) | mixup(Picks) | next_day

fn Meanwhile.step(self) -> Step {
  match self {
    :restart(backup) => :restart(backup, [4], :unsaid)
    :transfer(picks) => :transfer_and_back_up(picks, [4], [4], :unsaid)
    :mixup(picks) => :mixup(picks)
    :next_day => :wait(1)
  }
}

// The book with a population derived from these bottles, unless that's refused.
fn with_derived(take book: Book, sources: [Id], date: Date) -> Book? {
  book.found("Derived", usual_care, sources, [4], date) catch _ { return none }
  book
}

test "a founding that's entered late is judged as on its day, and inherits its mix-ups" (
  steps: List<Step>,
  from: Picks,
  meanwhile: List<Meanwhile>,
) {
  var lab = Lab {}
  lab.found("A", [], [4, 4], :earlier)
  for step in steps { lab.play(step) }
  sources = from.ids_in(lab.model)
  date = date_of(lab.model.day)
  on_time = with_derived(lab.book, sources, date)

  for work in meanwhile { lab.play(work.step()) }
  late = with_derived(lab.book, sources, date)
  expect (late is none) == (on_time is none)
  if late is some(book) {
    expect ancestry.flags(book).last() == sources.any(id => lab.model.is_flagged(id))
  }
}
