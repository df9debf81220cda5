// The day's tasks, warnings and labels.
import server/scenarios
import ./books { with_planned_book, with_pooled_book }
import ./helpers { output, with_book }

test "today lists what's due, what's expired and what needs a label" with scenarios {
  setup = [
    "found A -n 100 -n 100 --date 2027-02-15",
    "backup A-1 -n 60 --date 2027-02-15 --expires 2027-02-28",
    "found B -n 100 --transfer-days 7 --date 2027-02-20",
    "backup B-4 -n 60 --date 2027-02-20",
    "found C -n 100 --date 2027-02-16",
    "transfer C-6 -n 30 --backup 60",
  ]
  with_book(setup, () => {
    expect output("today") == """
      Tasks for 2027-03-01:
        A: transfer A-1, A-2
        A: retain a backup, as there's no clean, unexpired one
        A: discard A-3 (expired)
        B: transfer B-4 (2 days late)
      Warnings:
        C: severe drop at generation 1 on 2027-03-01, from 100 to 30 flies
      Labels:
        C-7  bottle  gen 1  2027-03-01  30 flies
        C-8  backup  gen 0  2027-03-01  60 flies  expires 2027-04-12
      """
    expect not output("today --date 2027-03-14").contains("transfer C-7")
    expect output("today --date 2027-03-15").contains("transfer C-7")
  })
}

test "flagged bottles are never scheduled, and a restart is asked for until it's done"
    with scenarios {
  with_pooled_book(() => {
    _ = output("mixup A-1")
    expect output("today --date 2027-03-20") == """
      Tasks for 2027-03-20:
        A: set aside A-6 (FLAGGED)
        A: restart from A-5 at generation 0 (80 flies, expires 2027-03-29)
        B: set aside B-9 (FLAGGED)
        B: there's no clean, unexpired backup to restart from
      """
    _ = output("discard B-9")
    expect output("status") == """
      population  gen  best backup  bottles
      A             2  A-5 (gen 0)  A-6 (FLAGGED)
      B             -  none         none
      """

    _ = output("discard A-6")
    expect output("today").contains("A: restart from A-5")
    _ = output("restart A --from A-5 -n 150")
    expect output("today --date 2027-03-02") == "Tasks for 2027-03-02:\n  none"
  })
}

test "today ends a population's tasks with the reservations planned by then" with scenarios {
  with_planned_book(() => {
    expect output("today --date 2026-01-15") == """
      Tasks for 2026-01-15:
        A: transfer A-1, A-2
        A: retain a backup, as there's no clean, unexpired one
        A: record or cancel A-7, A-8, A-9
        B: set aside B-4 (FLAGGED)
        B: transfer B-3, B-5
        B: retain a backup, as there's no clean, unexpired one
        C: retain a backup, as there's no clean, unexpired one
      """
  })
}
