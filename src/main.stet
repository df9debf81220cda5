// flybook: reads the command line, the date and the book, and prints what the command returns.
import cli
import io
import settings
import system
import time { Date }
import zone
import ./book { Book }
import ./commands
import ./daily_reports
import ./lookup
import ./mixup_reports
import ./options { Command, Options }
import ./population_reports
import ./refusal { Refusal }
import ./reports
import ./sheet { Unreadable }
import ./sheet_commands
import ./storage { StorageError }

fn run(command: Command, path: Path, today: Date) -> Text {
  // Nothing is taken off the shelf, put back or cleared of a mix-up as a side effect of other work.
  claim before Book.discard(_, _) { command is :discard(_) | :discard_expired }
  claim before Book.undo_discard(_, _) { command is :undo_discard(_) }
  claim before Book.void(_, _) { command is :void(_) }
  claim before Book.withdraw(_, _) { command is :withdraw(_) }

  // Nor is a population restarted, or given other limits.
  claim before Book.restart(_, _, _, _, _) { command is :restart(_, _) }
  claim before Book.set_care(_, _, _) { command is :care(_, _) }

  // Only a sheet can use a reserved label, or cancel one.
  claim before Book.fulfill(_, _, _, _, _) { command is :record(_) }
  claim before Book.cancel(_, _) { command is :record(_) }

  // No third way to enter a transfer skips the check that it isn't planned.
  claim before Book.transfer(_, _, _, _) { command is :transfer(_, _) | :record(_) }

  claim if options.only_looks(command) { storage.update never called }

  match command {
    :init => {
      storage.create(path)
      "Started an empty book.\n"
    }
    :found(name, given, care) =>
      storage.update(path, (edit book) => commands.found(edit book, name, given, care, today))
    :transfer(labels, given) =>
      storage.update(path, (edit book) => commands.transfer(edit book, labels, given, today))
    :backup(labels, given) =>
      storage.update(path, (edit book) => commands.back_up(edit book, labels, given, today))
    :plan(names, given) => {
      planned =
        storage.update(path, (edit book) => sheet_commands.plan(edit book, names, given, today))
      if planned.notice is some(notice) { io.print_error("flybook: {notice}") }
      planned.sheet
    }
    :record(file) => {
      rows = sheet.read(io.read(file.path()))
      storage.update(path, (edit book) => sheet_commands.record(edit book, rows, today))
    }
    :sample(label, given) =>
      storage.update(path, (edit book) => commands.sample(edit book, label, given, today))
    :mixup(labels, given) =>
      storage.update(path, (edit book) => commands.report_mixup(edit book, labels, given, today))
    :withdraw(number) =>
      storage.update(path, (edit book) => commands.withdraw(edit book, number, today))
    :restart(name, given) =>
      storage.update(path, (edit book) => commands.restart(edit book, name, given, today))
    :discard(labels) => storage.update(path, (edit book) => commands.discard(edit book, labels))
    :discard_expired =>
      storage.update(path, (edit book) => commands.discard_expired(edit book, today))
    :undo_discard(labels) =>
      storage.update(path, (edit book) => commands.undo_discard(edit book, labels))
    :void(labels) => storage.update(path, (edit book) => commands.void(edit book, labels))
    :care(name, given) =>
      storage.update(path, (edit book) => commands.set_care(edit book, name, given))
    :history(name) => {
      book = storage.load(path)
      population_reports.history(book, lookup.find_population(book, name))
    }
    :drops => population_reports.drops(storage.load(path))
    :mixups => mixup_reports.list(storage.load(path))
    :trace(number) => {
      book = storage.load(path)
      mixup_reports.traced(book, lookup.find_mixup(book, number), today)
    }
    :show(label) => {
      book = storage.load(path)
      reports.details(book, lookup.find(book, label))
    }
    :status => daily_reports.status(storage.load(path), today)
    :today(day) => daily_reports.today(storage.load(path), day.date else today)
    :labels(day) => reports.labels(storage.load(path), day.date else today)
  }
}

fn local_date() -> Date { zone.local(system.time_zone()).to_local(Clock.now()).date }

fn storage_message(problem: StorageError, path: Path) -> Text {
  match problem {
    :no_book => "there's no book at {path}. Name yours with --book, or start one with init"
    :book_exists => "{path} already exists"
    :damaged(cause) => "{path} can't be read as a book: {cause}"
    :unconfirmed(cause) =>
      "{cause}. The command may have been recorded, so check the book before you repeat it"
  }
}

fn report_error(exit_code: u8, message: Str) -> u8 {
  io.report(exit_code, "flybook: {system.unquoted_line(message)}")
}

fn main() -> u8 {
  // The exit code never hides that work was saved, or it would be entered twice.
  claim if storage.update returned _ { succeeds and result is 0 | 3 }

  given = cli.read<Options>("flybook", reject_repeats: true) catch e { return cli.report(e) }
  path: Path = given.book?.path() else settings.path("FLYBOOK") else "flybook.json"
  today = local_date() catch e { return report_error(2, "{e}") }
  output = run(given.command, path, today) catch e {
    return match e {
      Refusal(refusal) => report_error(1, refusal.message())
      Unreadable(problem) => report_error(2, "line {problem.line}: {problem.reason}")
      StorageError(problem) => report_error(2, storage_message(problem, path))
      io.Error(cause) => report_error(2, "{cause}")
    }
  }

  io.write_stdout(output) catch e {
    // A report may be cut short on purpose, as by `| head`.
    if e.reason is :closed and options.only_looks(given.command) { return 141 }
    return report_error(3, "the command was carried out, but its output was lost: {e}")
  }

  0
}
