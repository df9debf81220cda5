// Commands that run at once, and saves that are killed or fail.
import server/scenarios { check_all_or_nothing, check_concurrent, read_file, run_command }
import ./books { with_due_book, with_pooled_book }
import ./helpers { output, with_book, write_sheet }

table Job  | arguments: Str {
  transfer | "transfer A-6 -n 150 --backup 60"
  mixup    | "mixup A-2"
  restart  | "restart A --from A-5 -n 150"
  today    | "today"
}

// A's labels are reserved, and sheet.csv fills them in. B and C are still to be planned.
fn with_sheet(scene: fn()) {
  with_due_book(() => {
    _ = output("plan A --pool --backup")
    write_sheet([
      "A-8,bottle,1,2027-03-01,A-1 A-2,300,",
      "A-7,,,,,-,",
      "A-9,backup,0,2027-03-01,A-1,90,",
    ])
    scene()
  })
}

test "two commands at once act as if one ran after the other" with scenarios {
  set_time_limit(120s)
  with_pooled_book(() => check_concurrent(each(Job.all).arguments, each(Job.all).arguments))
}

test "two people who plan or record at once act as if they took turns" with scenarios {
  set_time_limit(120s)
  one = each("plan", "record sheet.csv")
  other = each("plan C --backup", "record sheet.csv", "transfer B-3 -n 100")
  with_sheet(() => check_concurrent(one, other))
}

test "after a kill, a power loss or a disk fault, a command is recorded whole or not at all"
    with scenarios {
  set_time_limit(120s)
  command = each(Job.transfer, Job.mixup).arguments
  with_pooled_book(() => check_all_or_nothing(command, reads: ["labels", "mixups"]))
}

test "after a kill, a power loss or a disk fault, a plan or a sheet is saved whole or not at all"
    with scenarios {
  set_time_limit(120s)
  command = each("plan", "record sheet.csv")
  with_sheet(() => check_all_or_nothing(command, reads: ["today"]))
}

test "a label isn't printed unless it has been saved" with scenarios {
  with_pooled_book(() => {
    scenarios.set_disk_fault(:full)
    result = run_command("transfer A-6 -n 150")
    expect result.exit_code == 2 and result.stdout == ""
  })
}

test "a transfer that's in the book though its last sync failed says so" with scenarios {
  with_book(["found A -n 100"], () => {
    scenarios.set_disk_fault(:error_after(1))
    result = run_command("transfer A-1 -n 40")
    scenarios.set_disk_fault(:ok)
    expect output("labels").contains("A-2")
    expect result.exit_code == 2 and result.stderr.contains("may have been recorded")
  })
}

test "whatever fails, a command that has changed the book doesn't hide it" with scenarios {
  set_time_limit(120s)
  command = each(Job.transfer, Job.mixup).arguments
  with_pooled_book(() => {
    before = read_file("flybook.json")
    result = simulate(() => run_command(command))
    was_killed = result.exit_code == 137
    if read_file("flybook.json") != before and not was_killed {
      expect result.exit_code is 0 | 3 or result.stderr.contains("may have been recorded")
    }
  })
}
