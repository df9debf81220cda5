// These tests run the real main on a simulated machine, where today is 2027-03-01.
import server/scenarios {
  CommandResult, check_all_or_nothing, check_concurrent, read_file, run_command, start_command,
  write_file,
}
import ./scenes/books { with_due_book, with_old_book, with_planned_book, with_pooled_book }
import ./scenes/helpers { edit_saved_book, output, with_book, write_sheet }

// Runs a scene on a simulated machine. This is here because main is private.
pub fn with_no_book(scene: fn()) { scenarios.run(main, autostart: false, scene) }

test "an older book with a founding before 1900 still opens" with scenarios {
  with_book(["found A -n 100"], () => {
    edit_saved_book("2027-03-01", "0027-01-08")
    expect output("show A-1") == "A-1  bottle  gen 0  0027-01-08  100 flies"
    expect output("transfer A-1 -n 100") == "A-2  bottle  gen 1  2027-03-01  100 flies"
  })
}

test "today is the date in the lab's time zone" with scenarios {
  with_book([], () => {
    expect output("TZ=HST10 found A -n 9").contains("2027-02-28")
  })
}

test "a bad command line is rejected" with scenarios {
  with_book([], () => {
    command = each("", "found A", "found A -n 0", "found 'A B' -n 5", "labels --date 2027-02-30")
    expect run_command(command).exit_code == 2
  })
}

test "only init starts a book, and never over another" with scenarios {
  with_no_book(() => {
    expect run_command(each("labels", "found A -n 5")).stderr.contains("there's no book")
    expect read_file("flybook.json") is none
    _ = output("--book lab.json init")
    _ = output("FLYBOOK=lab.json found A -n 5")
    expect run_command("--book lab.json init")
      == CommandResult { exit_code: 2, stderr: "flybook: lab.json already exists\n" }
    expect output("--book lab.json labels").starts_with("A-1")
  })
}

test "a damaged book is reported and left alone" with scenarios {
  with_no_book(() => {
    damaged = each("", `{"items":[`, `{"from_a_later_version":1}`)
    write_file("flybook.json", damaged)
    result = run_command("found A -n 5")
    expect result.exit_code == 2 and result.stderr.contains("can't be read as a book")
    expect read_file("flybook.json") == damaged
  })
}

test "a discard that an older version recorded changes no count" with scenarios {
  with_old_book(bottles: 1, made: "2026-11-01", is_first_discarded: true, () => {
    expect output("drops") == "There have been no severe drops."
    expect output("discard A-1").ends_with("discarded")

    _ = output("undo-discard A-1")
    expect output("discard A-1").ends_with("to 0 flies")
  })
}

test "a book with a reservation that clashes with its items is rejected" with scenarios {
  with_planned_book(() => {
    (right, wrong) = each(
      (`[13,{`, `[6,{`),
      (`[13,{`, `[14,{`),
      (`"parents":[4]`, `"parents":[5]`),
      (`"parents":[4]`, `"parents":[6]`),
    )
    edit_saved_book(right, wrong)
    expect run_command("status").stderr.contains("can't be read as a book")
  })
}

test "a book whose ancestry is broken is rejected" with scenarios {
  with_pooled_book(() => {
    edit_saved_book(`"parents":[0]`, each(`"parents":[]`, `"parents":[7]`))
    expect run_command("history A").stderr.contains("can't be read as a book")
  })
}

test "a book with a bottle in the wrong line, or a mark on no item, is rejected" with scenarios {
  with_book(["found A -n 100", "transfer A-1 -n 100", "discard A-2"], () => {
    (right, wrong) = each(
      (`[0],"line":0`, `[0],"line":1`),
      (`"line":0`, `"line":2`),
      (`[1,"lost"]`, `[2,"lost"]`),
      (`[1,"lost"]`, `[2,"discarded"]`),
    )
    edit_saved_book(right, wrong)
    expect run_command("status").stderr.contains("can't be read as a book")
  })
}

test "an older version's book keeps its labels, and new ones follow them" with scenarios {
  with_old_book(bottles: 2, made: "2027-03-01", () => {
    _ = output("transfer A-2 -n 100")
    expect output("show a-3") == """
      A-3  bottle  gen 1  2027-03-01  100 flies
      Parents:
        A-2  bottle  gen 0  2027-03-01  200 flies
      """
  })
}

test "a book in which a number is used twice, or could be, is rejected" with scenarios {
  with_book(["found A -n 100 -n 100"], () => {
    edit_saved_book(`"serial":2`, each(`"serial":1`, `"serial":3`))
    expect run_command("status").stderr.contains("can't be read as a book")
  })
}

table Job  | arguments: Str {
  transfer | "transfer A-6 -n 150 --backup 60"
  mixup    | "mixup A-2"
  restart  | "restart A --from A-5 -n 150"
  today    | "today"
}

test "two commands at once act as if one ran after the other" with scenarios {
  set_time_limit(120s)
  with_pooled_book(() => check_concurrent(each(Job.all).arguments, each(Job.all).arguments))
}

test "after a kill, a power loss or a disk fault, a command is recorded whole or not at all"
    with scenarios {
  set_time_limit(120s)
  command = each(Job.transfer, Job.mixup).arguments
  with_pooled_book(() => check_all_or_nothing(command, reads: ["labels", "mixups"]))
}

// A's labels are reserved, and sheet.csv fills them in. B and C are still to be planned.
fn with_sheet(scene: fn()) {
  with_due_book(() => {
    _ = output("plan A --pool --backup")
    write_sheet([
      "A-8,bottle,1,2027-03-01,A-1 A-2,300,",
      "A-7,,,,,-,",
      "A-9,backup,0,2027-03-01,A-1,90,",
    ])
    scene()
  })
}

test "two people who plan or record at once act as if they took turns" with scenarios {
  set_time_limit(120s)
  one = each("plan", "record sheet.csv")
  other = each("plan C --backup", "record sheet.csv", "transfer B-3 -n 100")
  with_sheet(() => check_concurrent(one, other))
}

test "after a kill, a power loss or a disk fault, a plan or a sheet is saved whole or not at all"
    with scenarios {
  set_time_limit(120s)
  command = each("plan", "record sheet.csv")
  with_sheet(() => check_all_or_nothing(command, reads: ["today"]))
}

test "a label isn't printed unless it has been saved" with scenarios {
  with_pooled_book(() => {
    scenarios.set_disk_fault(:full)
    result = run_command("transfer A-6 -n 150")
    expect result.exit_code == 2 and result.stdout == ""
  })
}

// Runs a command whose reader has gone, as in a pipe to a label printer that failed to start.
fn run_unread(command: Str) -> CommandResult {
  process = start_command(command)
  process.close_output()
  exit_code = process.wait_for_exit(10s) else panic("the command ends")
  CommandResult { exit_code, stderr: process.stderr() }
}

test "a transfer whose labels go to a closed pipe says that it was recorded" with scenarios {
  with_book(["found A -n 100"], () => {
    result = run_unread("transfer A-1 -n 40")
    expect output("labels").contains("A-2")
    expect result.exit_code == 3 and result.stderr.contains("was carried out")
  })
}

test "a report that goes to a closed pipe ends quietly" with scenarios {
  with_book(["found A -n 100"], () => {
    expect run_unread(each("today", "labels", "history A")) == CommandResult { exit_code: 141 }
  })
}

test "a transfer that's in the book though its last sync failed says so" with scenarios {
  with_book(["found A -n 100"], () => {
    scenarios.set_disk_fault(:error_after(1))
    result = run_command("transfer A-1 -n 40")
    scenarios.set_disk_fault(:ok)
    expect output("labels").contains("A-2")
    expect result.exit_code == 2 and result.stderr.contains("may have been recorded")
  })
}

test "whatever fails, a command that has changed the book doesn't hide it" with scenarios {
  set_time_limit(120s)
  command = each(Job.transfer, Job.mixup).arguments
  with_pooled_book(() => {
    before = read_file("flybook.json")
    result = simulate(() => run_command(command))
    was_killed = result.exit_code == 137
    if read_file("flybook.json") != before and not was_killed {
      expect result.exit_code is 0 | 3 or result.stderr.contains("may have been recorded")
    }
  })
}
