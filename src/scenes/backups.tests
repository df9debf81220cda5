// Backups and samples, their expiry, and which backup is proposed.
import server/scenarios
import ./helpers { output, refusal, with_book }

test "backups and samples keep the generation of their source" with scenarios {
  with_book(["found A -n 100 --backup-days 10 --date 2027-02-15"], () => {
    expect output("transfer A-1 -n 150 --backup 60") == """
      A-2  bottle  gen 1  2027-03-01  150 flies
      A-3  backup  gen 0  2027-03-01  60 flies   expires 2027-03-11
      """
    expect output("backup A-2 -n 50 --expires 2028-01-01")
      == "A-4  backup  gen 1  2027-03-01  50 flies  expires 2028-01-01"
    expect output("sample A-3 -n 20 --note 'freezer 2'")
      == "A-5  sample  gen 0  2027-03-01  20 flies  freezer 2"
    expect refusal("{each("transfer", "backup")} {each("A-3", "A-5")} -n 9")
      .ends_with("isn't a working bottle")
  })
}

test "a backup's expiry has to be possible" with scenarios {
  with_book(["found A -n 100 --backup-days 9223372036854775807"], () => {
    expect refusal("backup A-1 -n 9 --expires 2027-02-28").contains("before it's made")

    // The transfer isn't recorded without its backup.
    expect refusal("transfer A-1 -n 9 --backup 9").contains("outlast the calendar")
  })
}

test "a backup lasts through its expiry date and no longer" with scenarios {
  with_book(
    ["found A -n 100", "backup A-1 -n 60 --expires 2027-03-01", "transfer A-1 -n 100"],
    () => {
      expect output("mixup A-3").contains("restart from A-2")
      _ = output("restart A --from A-2 -n 50")
      scenarios.move_clock(24h)
      expect output("mixup A-4").contains("no clean, unexpired backup")
      expect refusal("restart A --from A-2 -n 50").ends_with("it has expired")
    },
  )
}

test "the best backup has the highest generation, then the most flies, and no flag" with scenarios {
  setup = [
    "found A -n 900",
    "transfer A-1 -n 500 -n 500 --backup 800",
    "backup A-2 -n 70 -n 90 -n 90 -n 60",
  ]
  with_book(setup, () => {
    expect output("mixup A-3").ends_with(
      "A: restart from A-7 at generation 1 (90 flies, expires 2027-04-12). Still clean: A-2"
    )
    _ = output("mixup A-2")
    expect output("trace 1")
      .ends_with("A: restart from A-4 at generation 0 (800 flies, expires 2027-04-12)")
  })
}

test "a backup below the present minimum is proposed only if no other has enough" with scenarios {
  setup = [
    "found A -n 200",
    "backup A-1 -n 200",
    "transfer A-1 -n 200",
    "backup A-3 -n 50",
    "transfer A-3 -n 200",
    "backup A-5 -n 49",
  ]
  with_book(setup, () => {
    expect output("status") == """
      population  gen  best backup  bottles
      A             2  A-4 (gen 1)  A-5
      """
    _ = output("transfer A-5 -n 200")
    expect output("mixup A-7").contains("A: restart from A-4")
    _ = output("care A --min-flies 51")
    expect output("today").contains("A: restart from A-2")
    _ = output("care A --min-flies 201")
    expect output("trace 1").contains("A: restart from A-6")

    // A small backup can still be chosen, and only the fresh bottles are counted.
    _ = output("care A --min-flies 50")
    expect output("restart A --from A-6 -n 200") == "A-8  bottle  gen 2  2027-03-01  200 flies"
  })
}

test "only expired backups are cleared from the shelf" with scenarios {
  setup = [
    "found A -n 100 --date 2027-02-01",
    "backup A-1 -n 60 --date 2027-02-01 --expires 2027-02-28",
    "backup A-1 -n 60 --date 2027-02-01 --expires 2027-03-01",
  ]
  with_book(setup, () => {
    expect output("discard-expired")
      == "A-2  backup  gen 0  2027-02-01  60 flies  discarded; expires 2027-02-28"
    expect output("discard-expired") == ""
  })
}

test "a cleared backup is flagged only by the mix-ups still in force" with scenarios {
  setup = [
    "found A -n 200 -n 200 --date 2026-01-01",
    "backup A-1 -n 60 --date 2026-01-02 --expires 2026-02-01",
    "backup A-2 -n 1 --date 2026-01-02",
    "backup A-2 -n 80 --date 2026-01-02 --expires 2099-01-01",
    "mixup A-2 --note 'white eyes'",
    "mixup A-1",
  ]
  with_book(setup, () => {
    expect output("withdraw 1") == "Mix-up 1 in A-2, reported 2027-03-01 and withdrawn: white eyes"
    expect output("discard-expired") == """
      A-3  backup  gen 0  2026-01-02  60 flies  FLAGGED; discarded; expires 2026-02-01
      A-4  backup  gen 0  2026-01-02  1 fly     discarded; expires 2026-02-13
      """
  })
}
