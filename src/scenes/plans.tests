// Reserving labels, and what other commands make of a reservation.
import server/scenarios { run_command }
import ./books { with_due_book, with_planned_book }
import ./helpers { header, output, record, refusal, replan, with_book }

test "a plan reserves labels for the clean bottles that are due, once each" with scenarios {
  with_due_book(() => {
    expect output("plan --date 2026-01-14") == header
    pooled = """
      {header}
      A-7,bottle,1,2026-01-15,A-1 A-2,,
      A-8,bottle,1,2026-01-15,A-1 A-2,,
      A-9,backup,0,2026-01-15,A-1 A-2,,
      """
    expect output("plan a --pool --backup --date 2026-01-15") == pooled
    expect replan("plan --backup --date 2026-01-16", unchanged: "A-7, A-8, A-9") == """
      {pooled}
      B-10,bottle,1,2026-01-16,B-3,,
      B-11,bottle,1,2026-01-16,B-5,,
      B-12,backup,0,2026-01-16,B-3,,
      B-13,backup,0,2026-01-16,B-5,,
      """
    expect replan("plan A --backup", unchanged: "A-7, A-8, A-9") == pooled
  })
}

test "a plan says which rows its options didn't change" with scenarios {
  with_book(["found A -n 200 -n 200 --date 2026-01-01", "plan --date 2026-01-15"], () => {
    expect replan("plan --pool --backup --date 2026-01-16", unchanged: "A-3, A-4") == """
      {header}
      A-3,bottle,1,2026-01-15,A-1,,
      A-4,bottle,1,2026-01-15,A-2,,
      """
  })
}

test "a plan goes by status order and recorded order, and can be for the future" with scenarios {
  setup = [
    "found B -n 100 -n 100 -n 100 --date 2027-02-01",
    "found A -n 100",
    "transfer B-1 -n 100",
    "transfer B-2 -n 100 --date 2027-02-28",
    "transfer B-3 -n 100",
  ]
  with_book(setup, () => {
    expect output("plan") == header
    expect refusal("plan A D --date 2027-03-15") == "there's no population called D"
    expect output("plan a b A --date 2027-03-15") == """
      {header}
      B-8,bottle,2,2027-03-15,B-5,,
      B-9,bottle,2,2027-03-15,B-6,,
      B-10,bottle,2,2027-03-15,B-7,,
      A-11,bottle,1,2027-03-15,A-4,,
      """
  })
}

table Populations | names: Str {
  every_one       | ""
  just_a          | "A"
  just_b          | "B"
  c_and_a         | "C A"
}

// Dates for a plan of the book in `with_due_book`.
table PlanDay | date: Str {
  a_and_b_due | "2026-01-15"
  none_due    | "2026-01-14"
  all_due     | "2026-01-24"
  future      | "2028-01-01"
}

// A plan, after which the first row of its sheet may be cancelled.
type Planning { populations: Populations, day: PlanDay, pool: Bool, backup: Bool, cancels: Bool }

fn labels_on(printed_sheet: Str) -> List<Text> {
  printed_sheet.lines()[1..].map(row => "{row.cut(',').0}")
}

test "a plan names just the rows that an earlier sheet had" (plans: [Planning; 4]) with scenarios {
  set_time_limit(120s)
  with_due_book(() => {
    var seen = Set<Text>()
    for plan in plans {
      pool = if plan.pool { "--pool" } else { "" }
      backup = if plan.backup { "--backup" } else { "" }
      result = run_command("plan {plan.populations.names} {pool} {backup} --date {plan.day.date}")
      labels = labels_on(result.stdout)
      repeated = labels.filter(label => seen.has(label))
      expect result.exit_code == 0
      if repeated.is_empty() {
        expect result.stderr == ""
      } else {
        expect result.stderr.contains("already reserved, and unchanged: {repeated.join(", ")}\n")
      }

      seen.extend(labels)
      if plan.cancels and labels.first() is some(label) { _ = record(["{label},,,,,-,"]) }
    }
  })
}

test "a reservation is no bottle or backup, and other commands number theirs after it"
    with scenarios {
  with_due_book(() => {
    looks: List<Text> = ["status", "history A", "drops", "labels", "show A-1"]
    before = looks.map(command => output(command))
    _ = output("plan A --backup")
    expect looks.map(command => output(command)) == before

    for command in [
      "transfer -n 9",
      "backup -n 9",
      "sample -n 9",
      "found D -n 9 --from",
      "restart A -n 9 --from",
      "mixup",
      "discard",
      "undo-discard",
      "void",
      "show",
    ] {
      expect refusal("{command} a-7") == "A-7 is reserved, and hasn't been recorded yet"
    }

    expect refusal("show B-7") == "nothing has the label B-7"
    expect output("transfer B-3 -n 200") == "B-11  bottle  gen 1  2027-03-01  200 flies"
    expect refusal("show A-7").contains("reserved")
  })
}

test "a mix-up reaches reservations, in its trace and on their sheet" with scenarios {
  with_planned_book(() => {
    expect output("mixup B-5") == """
      Mix-up 2 in B-5, reported 2027-03-01
      Affected bottles:
        B-5  bottle  gen 0  2026-01-01  100 flies  FLAGGED
      Affected reservations:
        B-11, B-13
      What to do:
        B: there's no clean, unexpired backup to restart from. Still clean: B-3
      """
    expect not output("trace 1").contains("reservations")
    unchanged = "B-10, B-11, B-12, B-13"
    expect replan("plan B", unchanged) == """
      {header}
      B-10,bottle,1,2026-01-16,B-3,,
      B-11,bottle,1,2026-01-16,B-5,,FLAGGED
      B-12,backup,0,2026-01-16,B-3,,
      B-13,backup,0,2026-01-16,B-5,,FLAGGED
      """
    _ = output("withdraw 2")
    expect not replan("plan B", unchanged).contains("FLAGGED")
  })
}

test "planned work can't also be entered by transfer" with scenarios {
  with_book(["found A -n 200 --date 2027-02-15", "plan"], () => {
    expect refusal("transfer A-1 -n 80").ends_with("record or cancel A-2")
    expect record(["A-2,bottle,1,2027-03-01,A-1,80,"]).ends_with("from 200 to 80 flies")
  })
}

test "a transfer names its parents' open bottle reservations, whatever their dates" with scenarios {
  setup = ["found A -n 200 -n 200 -n 200 --date 2026-01-01", "plan --backup --date 2028-01-01"]
  with_book(setup, () => {
    transfer = "transfer A-2 A-1 -n 80 --date 2026-01-15"
    expect refusal(transfer)
      == "a transfer from those bottles is already planned, so record or cancel A-4, A-5"
    _ = record(["A-4,bottle,1,2026-01-15,A-1,80,"])
    expect refusal(transfer).ends_with("record or cancel A-5")
    _ = record(["A-5,,,,,-,"])
    expect output(transfer) == "A-10  bottle  gen 1  2026-01-15  80 flies"
  })
}

test "a planned transfer stops no other work, and other refusals come first" with scenarios {
  with_planned_book(() => {
    expect refusal("transfer A-2 -n 9").ends_with("record or cancel A-7, A-8")
    for command in ["backup A-1", "sample A-1", "found D --from A-1"] {
      _ = output("{command} -n 9")
    }

    _ = output("care A --backup-days {Int.max_value()}")
    _ = output("discard A-2")
    for (rest, message) in [
      ("A-99", "nothing has the label"),
      ("a-1", "is named twice"),
      ("A-2", "has been discarded"),
      ("B-3", "different populations"),
      ("--date 2027-03-02", "is in the future"),
      ("--date 2025-12-31", "wasn't made until"),
      ("--backup 9", "outlast the calendar"),
    ] {
      expect refusal("transfer A-1 {rest} -n 9").contains(message)
    }
  })
}
