// Runs commands for the tests in this folder, on a simulated machine where today is 2027-03-01.
import server/scenarios { read_file, run_command, write_file }
import ../main { with_no_book }

// Runs a scene on a new book, after these commands.
pub fn with_book(setup: [Str], scene: fn()) {
  with_no_book(() => {
    _ = output("init")
    for command in setup { _ = output(command) }
    scene()
  })
}

// What a command prints, less the last newline. It has to succeed.
pub fn output(command: Str) -> Text {
  result = run_command(command)
  expect result.stderr == "" and result.exit_code == 0
  result.stdout.trim_suffix("\n")
}

// The message of a command that has to be refused, and to leave the book as it was.
pub fn refusal(command: Str) -> Text {
  before = read_file("flybook.json")
  result = run_command(command)
  expect result.exit_code == 1 and result.stdout == "" and read_file("flybook.json") == before
  result.stderr.trim_prefix("flybook: ").trim_suffix("\n")
}

// The sheet of a plan that has to say that just these labels were reserved before it.
pub fn replan(command: Str, unchanged: Str) -> Text {
  result = run_command(command)
  expect result.exit_code == 0
  expect result.stderr
    == "flybook: already reserved, and unchanged: {unchanged}\n"
      + "If the work differs, correct their date and from on the sheet, or cancel them and plan again.\n"
  result.stdout.trim_suffix("\n")
}

pub const header = "label,kind,gen,date,from,flies,note"

pub fn write_sheet(rows: [Str]) { write_file("sheet.csv", "{header}\n{rows.join("\n")}\n") }

pub fn record(rows: [Str]) -> Text {
  write_sheet(rows)
  output("record sheet.csv")
}

// Changes the book's file, as someone might by hand, or as an older version would have written it.
pub fn edit_saved_book(text: Str, replacement: Str) {
  saved = read_file("flybook.json") else panic("the book was saved")
  expect saved.contains(text)
  write_file("flybook.json", saved.replace(text, replacement))
}
