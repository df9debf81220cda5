// These tests run the real main on a simulated machine, where today is 2027-03-01.
import server/scenarios {
  CommandResult, check_all_or_nothing, check_concurrent, read_file, run_command, start_command,
  write_file,
}
import ./scenes/books { with_due_book, with_old_book, with_planned_book, with_pooled_book }
import ./scenes/helpers {
  edit_saved_book, header, output, record, refusal, replan, with_book, write_sheet,
}

// Runs a scene on a simulated machine. This is here because main is private.
pub fn with_no_book(scene: fn()) { scenarios.run(main, autostart: false, scene) }

test "an older book with a founding before 1900 still opens" with scenarios {
  with_book(["found A -n 100"], () => {
    edit_saved_book("2027-03-01", "0027-01-08")
    expect output("show A-1") == "A-1  bottle  gen 0  0027-01-08  100 flies"
    expect output("transfer A-1 -n 100") == "A-2  bottle  gen 1  2027-03-01  100 flies"
  })
}

test "today is the date in the lab's time zone" with scenarios {
  with_book([], () => {
    expect output("TZ=HST10 found A -n 9").contains("2027-02-28")
  })
}

test "a bad command line is rejected" with scenarios {
  with_book([], () => {
    command = each("", "found A", "found A -n 0", "found 'A B' -n 5", "labels --date 2027-02-30")
    expect run_command(command).exit_code == 2
  })
}

test "only init starts a book, and never over another" with scenarios {
  with_no_book(() => {
    expect run_command(each("labels", "found A -n 5")).stderr.contains("there's no book")
    expect read_file("flybook.json") is none
    _ = output("--book lab.json init")
    _ = output("FLYBOOK=lab.json found A -n 5")
    expect run_command("--book lab.json init")
      == CommandResult { exit_code: 2, stderr: "flybook: lab.json already exists\n" }
    expect output("--book lab.json labels").starts_with("A-1")
  })
}

test "a damaged book is reported and left alone" with scenarios {
  with_no_book(() => {
    damaged = each("", `{"items":[`, `{"from_a_later_version":1}`)
    write_file("flybook.json", damaged)
    result = run_command("found A -n 5")
    expect result.exit_code == 2 and result.stderr.contains("can't be read as a book")
    expect read_file("flybook.json") == damaged
  })
}

test "a discard that an older version recorded changes no count" with scenarios {
  with_old_book(bottles: 1, made: "2026-11-01", is_first_discarded: true, () => {
    expect output("drops") == "There have been no severe drops."
    expect output("discard A-1").ends_with("discarded")

    _ = output("undo-discard A-1")
    expect output("discard A-1").ends_with("to 0 flies")
  })
}

test "a plan reserves labels for the clean bottles that are due, once each" with scenarios {
  with_due_book(() => {
    expect output("plan --date 2026-01-14") == header
    pooled = """
      {header}
      A-7,bottle,1,2026-01-15,A-1 A-2,,
      A-8,bottle,1,2026-01-15,A-1 A-2,,
      A-9,backup,0,2026-01-15,A-1 A-2,,
      """
    expect output("plan a --pool --backup --date 2026-01-15") == pooled
    expect replan("plan --backup --date 2026-01-16", unchanged: "A-7, A-8, A-9") == """
      {pooled}
      B-10,bottle,1,2026-01-16,B-3,,
      B-11,bottle,1,2026-01-16,B-5,,
      B-12,backup,0,2026-01-16,B-3,,
      B-13,backup,0,2026-01-16,B-5,,
      """
    expect replan("plan A --backup", unchanged: "A-7, A-8, A-9") == pooled
  })
}

test "a plan says which rows its options didn't change" with scenarios {
  with_book(["found A -n 200 -n 200 --date 2026-01-01", "plan --date 2026-01-15"], () => {
    expect replan("plan --pool --backup --date 2026-01-16", unchanged: "A-3, A-4") == """
      {header}
      A-3,bottle,1,2026-01-15,A-1,,
      A-4,bottle,1,2026-01-15,A-2,,
      """
  })
}

fn labels_on(printed_sheet: Str) -> List<Text> {
  printed_sheet.lines()[1..].map(row => "{row.cut(',').0}")
}

table Populations | names: Str {
  every_one       | ""
  just_a          | "A"
  just_b          | "B"
  c_and_a         | "C A"
}

// Dates for a plan of the book in `with_due_book`.
table PlanDay | date: Str {
  a_and_b_due | "2026-01-15"
  none_due    | "2026-01-14"
  all_due     | "2026-01-24"
  future      | "2028-01-01"
}

// A plan, after which the first row of its sheet may be cancelled.
type Planning { populations: Populations, day: PlanDay, pool: Bool, backup: Bool, cancels: Bool }

test "a plan names just the rows that an earlier sheet had" (plans: [Planning; 4]) with scenarios {
  set_time_limit(120s)
  with_due_book(() => {
    var seen = Set<Text>()
    for plan in plans {
      pool = if plan.pool { "--pool" } else { "" }
      backup = if plan.backup { "--backup" } else { "" }
      result = run_command("plan {plan.populations.names} {pool} {backup} --date {plan.day.date}")
      labels = labels_on(result.stdout)
      repeated = labels.filter(label => seen.has(label))
      expect result.exit_code == 0
      if repeated.is_empty() {
        expect result.stderr == ""
      } else {
        expect result.stderr.contains("already reserved, and unchanged: {repeated.join(", ")}\n")
      }

      seen.extend(labels)
      if plan.cancels and labels.first() is some(label) { _ = record(["{label},,,,,-,"]) }
    }
  })
}

test "a plan goes by status order and recorded order, and can be for the future" with scenarios {
  setup = [
    "found B -n 100 -n 100 -n 100 --date 2027-02-01",
    "found A -n 100",
    "transfer B-1 -n 100",
    "transfer B-2 -n 100 --date 2027-02-28",
    "transfer B-3 -n 100",
  ]
  with_book(setup, () => {
    expect output("plan") == header
    expect refusal("plan A D --date 2027-03-15") == "there's no population called D"
    expect output("plan a b A --date 2027-03-15") == """
      {header}
      B-8,bottle,2,2027-03-15,B-5,,
      B-9,bottle,2,2027-03-15,B-6,,
      B-10,bottle,2,2027-03-15,B-7,,
      A-11,bottle,1,2027-03-15,A-4,,
      """
  })
}

test "a reservation is no bottle or backup, and other commands number theirs after it"
    with scenarios {
  with_due_book(() => {
    looks: List<Text> = ["status", "history A", "drops", "labels", "show A-1"]
    before = looks.map(command => output(command))
    _ = output("plan A --backup")
    expect looks.map(command => output(command)) == before

    for command in [
      "transfer -n 9",
      "backup -n 9",
      "sample -n 9",
      "found D -n 9 --from",
      "restart A -n 9 --from",
      "mixup",
      "discard",
      "undo-discard",
      "void",
      "show",
    ] {
      expect refusal("{command} a-7") == "A-7 is reserved, and hasn't been recorded yet"
    }

    expect refusal("show B-7") == "nothing has the label B-7"
    expect output("transfer B-3 -n 200") == "B-11  bottle  gen 1  2027-03-01  200 flies"
    expect refusal("show A-7").contains("reserved")
  })
}

test "a mix-up reaches reservations, in its trace and on their sheet" with scenarios {
  with_planned_book(() => {
    expect output("mixup B-5") == """
      Mix-up 2 in B-5, reported 2027-03-01
      Affected bottles:
        B-5  bottle  gen 0  2026-01-01  100 flies  FLAGGED
      Affected reservations:
        B-11, B-13
      What to do:
        B: there's no clean, unexpired backup to restart from. Still clean: B-3
      """
    expect not output("trace 1").contains("reservations")
    unchanged = "B-10, B-11, B-12, B-13"
    expect replan("plan B", unchanged) == """
      {header}
      B-10,bottle,1,2026-01-16,B-3,,
      B-11,bottle,1,2026-01-16,B-5,,FLAGGED
      B-12,backup,0,2026-01-16,B-3,,
      B-13,backup,0,2026-01-16,B-5,,FLAGGED
      """
    _ = output("withdraw 2")
    expect not replan("plan B", unchanged).contains("FLAGGED")
  })
}

test "a sheet is recorded in its own order, in stages, and only once" with scenarios {
  with_planned_book(() => {
    stickers = """
      B-10  bottle  gen 1  2026-01-16  110 flies  FLAGGED
      A-8   bottle  gen 1  2026-01-16  190 flies
      A-7   bottle  gen 1  2026-01-16  200 flies
      A-9   backup  gen 0  2026-01-16  120 flies  expires 2026-02-27
      """
    expect record([
      "B-10,bottle,1,2026-01-16,B-3 B-4,110,",
      "A-8,bottle,1,2026-01-16,A-1 A-2,190,",
      "A-7,bottle,1,2026-01-16,A-1 A-2,200,",
      "A-9,backup,0,2026-01-16,A-1 A-2,120,",
      "B-11,bottle,1,2026-01-16,B-5,,",
      "B-12,backup,0,2026-01-16,B-3,-,",
    ]) == "{stickers}\nCancelled B-12"
    expect output("today --date 2026-01-16") == """
      Tasks for 2026-01-16:
        B: set aside B-10 (FLAGGED)
        B: transfer B-5 (1 day late)
        B: retain a backup, as there's no clean, unexpired one
        B: record or cancel B-11, B-13
        C: retain a backup, as there's no clean, unexpired one
      Labels:
        {stickers.lines().join("\n  ")}
      """

    later = """
      \u{feff}{header}
      A-7,bottle,1,2026-01-16,"A-1 A-2",200,
      A-8,bottle,1,2026-01-16,"A-1 A-2",190,
      A-9,backup,0,2026-01-16,"A-1 A-2",120,
      B-10,bottle,1,2026-01-16,"B-3 B-4",110,
      B-11,bottle,1,2026-01-17,B-5,20,"mold, few left"
      B-12,backup,0,2026-01-16,B-3,-,
      B-13,backup,0,2026-01-16,B-5,-,
      """
    write_file("later.csv", "{later}\n".replace("\n", "\r\n"))
    expect output("record later.csv") == """
      B-11  bottle  gen 1  2026-01-17  20 flies
      Cancelled B-13
      B: severe drop at generation 1 on 2026-01-16, from 300 to 130 flies
      """
    saved = read_file("flybook.json")
    expect output("record later.csv") == "" and read_file("flybook.json") == saved
    expect output("sample B-10 -n 30 --date 2026-01-17")
      == "B-14  sample  gen 1  2026-01-17  30 flies  FLAGGED"
  })
}

test "one refused row stops the whole sheet" with scenarios {
  with_planned_book(() => {
    for (row, message) in [
      ("B-10,bottle,1,2026-01-16,C-6,90,", "B-10 and C-6 are of different populations"),
      ("B-10,backup,1,2026-01-16,B-3,90,", "B-10 is reserved for a bottle"),
      ("B-10,bottle,1,2026-01-16,,90,", "B-10 needs the labels of the bottles that it came from"),
      ("B-10,bottle,1,2026-01-16,B-3 b-3,90,", "B-3 is named twice"),
      ("B-10,bottle,1,2026-01-16,B-10,90,", "B-10 is reserved, and hasn't been recorded yet"),
      (
        "B-10,bottle,1,2027-03-02,B-3,90,",
        "2027-03-02 is in the future, and only finished work is recorded",
      ),
      (
        "A-8,bottle,1,2026-01-16,A-1,90,",
        "A-1 was transferred on 2026-01-15. To record more of that day's work, give the row that date",
      ),
      ("A-7,bottle,1,2026-01-15,A-1 A-2,111,", "A-7 has already been recorded"),
      ("A-1,,,,,-,", "A-1 has already been recorded"),
      ("A-10,,,,,-,", "nothing has the label A-10"),
      ("A-14,,,,,-,", "nothing has the label A-14"),
    ] {
      write_sheet(["A-7,bottle,1,2026-01-15,A-1 A-2,111,", row])
      expect refusal("record sheet.csv") == "line 3: {message}"
    }
  })
}

test "a sheet that can't be read exits with 2, and records nothing" with scenarios {
  with_planned_book(() => {
    saved = read_file("flybook.json")
    expect run_command("record sheet.csv").exit_code == 2
    write_sheet(["A-7,bottle,1,2026-01-15,A-1,111,", "A-8,bottle,1,2026-01-15,A-2,0,"])
    expect run_command("record sheet.csv") == CommandResult {
      exit_code: 2,
      stderr: "flybook: line 3: flies has to be a count of 1 or more, - or blank\n",
    }

    expect read_file("flybook.json") == saved
  })
}

test "ditto marks make a sheet unreadable" with scenarios {
  with_book(["found A -n 200 -n 200 --date 2026-01-01", "plan --date 2026-01-15"], () => {
    saved = read_file("flybook.json")
    write_sheet([`A-3,bottle,1,2026-01-15,A-1,180,"`, `A-4,bottle,1,2026-01-15,A-2,170,"`])
    expect run_command("record sheet.csv") == CommandResult {
      exit_code: 2,
      stderr: "flybook: line 2: a quote isn't closed on this line, and a cell has to fit on one\n",
    }

    expect read_file("flybook.json") == saved
  })
}

test "a recorded row can be repeated or left blank, but not changed" with scenarios {
  with_planned_book(() => {
    _ = record(["A-7,bottle,1,2026-01-15,A-1 A-2,300,"])
    for changed in [
      "A-7,backup,1,2026-01-15,A-1 A-2,300,",
      "A-7,bottle,1,2026-01-16,A-1 A-2,300,",
      "A-7,bottle,1,2026-01-15,A-1 A-1,300,",
      "A-7,bottle,1,2026-01-15,A-1 A-2 A-99,300,",
      "A-7,bottle,1,2026-01-15,A-1 A-2,301,",
      "A-7,bottle,1,2026-01-15,A-1 A-2,-,",
    ] {
      write_sheet([changed])
      expect refusal("record sheet.csv") == "line 2: A-7 has already been recorded"
    }

    if each(false, true) { _ = output("void A-7") }
    expect record(["a-7,bottle,9,2026-01-15,a-2 A-1,300,seen", "A-7,bottle,1,2026-01-15,A-1 A-2,,"])
      == ""
  })
}

test "a cancelled label is never used, and its parent can be planned again" with scenarios {
  with_planned_book(() => {
    write_sheet(["B-13,,,,,-,", "B-13,,,,,-,"])
    expect refusal("record sheet.csv") == "line 3: B-13 was cancelled"
    expect record(["b-13,,,,,-,", "B-10,,,,,-,"]) == "Cancelled B-13, B-10"

    write_sheet(["B-10,bottle,1,2026-01-16,B-3,90,"])
    expect refusal("record sheet.csv") == "line 2: B-10 was cancelled"
    expect refusal("transfer B-10 -n 9") == "B-10 was cancelled"
    expect replan("plan B", unchanged: "B-11, B-12") == """
      {header}
      B-11,bottle,1,2026-01-16,B-5,,
      B-12,backup,0,2026-01-16,B-3,,
      B-14,bottle,1,2027-03-01,B-3,,
      """
  })
}

test "planned work can't also be entered by transfer" with scenarios {
  with_book(["found A -n 200 --date 2027-02-15", "plan"], () => {
    expect refusal("transfer A-1 -n 80").ends_with("record or cancel A-2")
    expect record(["A-2,bottle,1,2027-03-01,A-1,80,"]).ends_with("from 200 to 80 flies")
  })
}

test "a transfer names its parents' open bottle reservations, whatever their dates" with scenarios {
  setup = ["found A -n 200 -n 200 -n 200 --date 2026-01-01", "plan --backup --date 2028-01-01"]
  with_book(setup, () => {
    transfer = "transfer A-2 A-1 -n 80 --date 2026-01-15"
    expect refusal(transfer)
      == "a transfer from those bottles is already planned, so record or cancel A-4, A-5"
    _ = record(["A-4,bottle,1,2026-01-15,A-1,80,"])
    expect refusal(transfer).ends_with("record or cancel A-5")
    _ = record(["A-5,,,,,-,"])
    expect output(transfer) == "A-10  bottle  gen 1  2026-01-15  80 flies"
  })
}

test "a planned transfer stops no other work, and other refusals come first" with scenarios {
  with_planned_book(() => {
    expect refusal("transfer A-2 -n 9").ends_with("record or cancel A-7, A-8")
    for command in ["backup A-1", "sample A-1", "found D --from A-1"] {
      _ = output("{command} -n 9")
    }

    _ = output("care A --backup-days {Int.max_value()}")
    _ = output("discard A-2")
    for (rest, message) in [
      ("A-99", "nothing has the label"),
      ("a-1", "is named twice"),
      ("A-2", "has been discarded"),
      ("B-3", "different populations"),
      ("--date 2027-03-02", "is in the future"),
      ("--date 2025-12-31", "wasn't made until"),
      ("--backup 9", "outlast the calendar"),
    ] {
      expect refusal("transfer A-1 {rest} -n 9").contains(message)
    }
  })
}

test "a sheet warns only of the drops that are there once all of it is in" with scenarios {
  with_planned_book(() => {
    expect record(["A-7,bottle,1,2026-01-15,A-1 A-2,10,", "A-8,bottle,1,2026-01-15,A-1 A-2,300,"])
      == """
        A-7  bottle  gen 1  2026-01-15  10 flies
        A-8  bottle  gen 1  2026-01-15  300 flies
        """
  })
}

test "a row can draw on an earlier one, and a tie goes to the last recorded" with scenarios {
  with_planned_book(() => {
    _ = record([
      "B-11,bottle,1,2027-03-01,B-5,100,",
      "B-13,backup,0,2027-03-01,B-11,60,",
      "B-10,bottle,1,2027-03-01,B-3,100,",
      "B-12,backup,0,2027-03-01,B-10,60,",
    ])
    expect output("status").contains("B             1  B-12 (gen 1)  B-4 (FLAGGED), B-11, B-10\n")
  })
}

test "a book with a reservation that clashes with its items is rejected" with scenarios {
  with_planned_book(() => {
    (right, wrong) = each(
      (`[13,{`, `[6,{`),
      (`[13,{`, `[14,{`),
      (`"parents":[4]`, `"parents":[5]`),
      (`"parents":[4]`, `"parents":[6]`),
    )
    edit_saved_book(right, wrong)
    expect run_command("status").stderr.contains("can't be read as a book")
  })
}

test "a book whose ancestry is broken is rejected" with scenarios {
  with_pooled_book(() => {
    edit_saved_book(`"parents":[0]`, each(`"parents":[]`, `"parents":[7]`))
    expect run_command("history A").stderr.contains("can't be read as a book")
  })
}

test "a book with a bottle in the wrong line, or a mark on no item, is rejected" with scenarios {
  with_book(["found A -n 100", "transfer A-1 -n 100", "discard A-2"], () => {
    (right, wrong) = each(
      (`[0],"line":0`, `[0],"line":1`),
      (`"line":0`, `"line":2`),
      (`[1,"lost"]`, `[2,"lost"]`),
      (`[1,"lost"]`, `[2,"discarded"]`),
    )
    edit_saved_book(right, wrong)
    expect run_command("status").stderr.contains("can't be read as a book")
  })
}

test "an older version's book keeps its labels, and new ones follow them" with scenarios {
  with_old_book(bottles: 2, made: "2027-03-01", () => {
    _ = output("transfer A-2 -n 100")
    expect output("show a-3") == """
      A-3  bottle  gen 1  2027-03-01  100 flies
      Parents:
        A-2  bottle  gen 0  2027-03-01  200 flies
      """
  })
}

test "a book in which a number is used twice, or could be, is rejected" with scenarios {
  with_book(["found A -n 100 -n 100"], () => {
    edit_saved_book(`"serial":2`, each(`"serial":1`, `"serial":3`))
    expect run_command("status").stderr.contains("can't be read as a book")
  })
}

table Job  | arguments: Str {
  transfer | "transfer A-6 -n 150 --backup 60"
  mixup    | "mixup A-2"
  restart  | "restart A --from A-5 -n 150"
  today    | "today"
}

test "two commands at once act as if one ran after the other" with scenarios {
  set_time_limit(120s)
  with_pooled_book(() => check_concurrent(each(Job.all).arguments, each(Job.all).arguments))
}

test "after a kill, a power loss or a disk fault, a command is recorded whole or not at all"
    with scenarios {
  set_time_limit(120s)
  command = each(Job.transfer, Job.mixup).arguments
  with_pooled_book(() => check_all_or_nothing(command, reads: ["labels", "mixups"]))
}

// A's labels are reserved, and sheet.csv fills them in. B and C are still to be planned.
fn with_sheet(scene: fn()) {
  with_due_book(() => {
    _ = output("plan A --pool --backup")
    write_sheet([
      "A-8,bottle,1,2027-03-01,A-1 A-2,300,",
      "A-7,,,,,-,",
      "A-9,backup,0,2027-03-01,A-1,90,",
    ])
    scene()
  })
}

test "two people who plan or record at once act as if they took turns" with scenarios {
  set_time_limit(120s)
  one = each("plan", "record sheet.csv")
  other = each("plan C --backup", "record sheet.csv", "transfer B-3 -n 100")
  with_sheet(() => check_concurrent(one, other))
}

test "after a kill, a power loss or a disk fault, a plan or a sheet is saved whole or not at all"
    with scenarios {
  set_time_limit(120s)
  command = each("plan", "record sheet.csv")
  with_sheet(() => check_all_or_nothing(command, reads: ["today"]))
}

test "a label isn't printed unless it has been saved" with scenarios {
  with_pooled_book(() => {
    scenarios.set_disk_fault(:full)
    result = run_command("transfer A-6 -n 150")
    expect result.exit_code == 2 and result.stdout == ""
  })
}

// Runs a command whose reader has gone, as in a pipe to a label printer that failed to start.
fn run_unread(command: Str) -> CommandResult {
  process = start_command(command)
  process.close_output()
  exit_code = process.wait_for_exit(10s) else panic("the command ends")
  CommandResult { exit_code, stderr: process.stderr() }
}

test "a transfer whose labels go to a closed pipe says that it was recorded" with scenarios {
  with_book(["found A -n 100"], () => {
    result = run_unread("transfer A-1 -n 40")
    expect output("labels").contains("A-2")
    expect result.exit_code == 3 and result.stderr.contains("was carried out")
  })
}

test "a report that goes to a closed pipe ends quietly" with scenarios {
  with_book(["found A -n 100"], () => {
    expect run_unread(each("today", "labels", "history A")) == CommandResult { exit_code: 141 }
  })
}

test "a transfer that's in the book though its last sync failed says so" with scenarios {
  with_book(["found A -n 100"], () => {
    scenarios.set_disk_fault(:error_after(1))
    result = run_command("transfer A-1 -n 40")
    scenarios.set_disk_fault(:ok)
    expect output("labels").contains("A-2")
    expect result.exit_code == 2 and result.stderr.contains("may have been recorded")
  })
}

test "whatever fails, a command that has changed the book doesn't hide it" with scenarios {
  set_time_limit(120s)
  command = each(Job.transfer, Job.mixup).arguments
  with_pooled_book(() => {
    before = read_file("flybook.json")
    result = simulate(() => run_command(command))
    was_killed = result.exit_code == 137
    if read_file("flybook.json") != before and not was_killed {
      expect result.exit_code is 0 | 3 or result.stderr.contains("may have been recorded")
    }
  })
}
