// The command line, the clock and the output. The other tests of the whole program are in scenes/,
// with a file for each subject.
import server/scenarios { CommandResult, read_file, run_command, start_command }
import ./scenes/helpers { output, with_book }

// Runs a scene on a simulated machine. This is here because main is private.
pub fn with_no_book(scene: fn()) { scenarios.run(main, autostart: false, scene) }

test "today is the date in the lab's time zone" with scenarios {
  with_book([], () => {
    expect output("TZ=HST10 found A -n 9").contains("2027-02-28")
  })
}

test "a bad command line is rejected" with scenarios {
  with_book([], () => {
    command = each("", "found A", "found A -n 0", "found 'A B' -n 5", "labels --date 2027-02-30")
    expect run_command(command).exit_code == 2
  })
}

test "only init starts a book, and never over another" with scenarios {
  with_no_book(() => {
    expect run_command(each("labels", "found A -n 5")).stderr.contains("there's no book")
    expect read_file("flybook.json") is none
    _ = output("--book lab.json init")
    _ = output("FLYBOOK=lab.json found A -n 5")
    expect run_command("--book lab.json init")
      == CommandResult { exit_code: 2, stderr: "flybook: lab.json already exists\n" }
    expect output("--book lab.json labels").starts_with("A-1")
  })
}

// Runs a command whose reader has gone, as in a pipe to a label printer that failed to start.
fn run_unread(command: Str) -> CommandResult {
  process = start_command(command)
  process.close_output()
  exit_code = process.wait_for_exit(10s) else panic("the command ends")
  CommandResult { exit_code, stderr: process.stderr() }
}

test "a transfer whose labels go to a closed pipe says that it was recorded" with scenarios {
  with_book(["found A -n 100"], () => {
    result = run_unread("transfer A-1 -n 40")
    expect output("labels").contains("A-2")
    expect result.exit_code == 3 and result.stderr.contains("was carried out")
  })
}

test "a report that goes to a closed pipe ends quietly" with scenarios {
  with_book(["found A -n 100"], () => {
    expect run_unread(each("today", "labels", "history A")) == CommandResult { exit_code: 141 }
  })
}
