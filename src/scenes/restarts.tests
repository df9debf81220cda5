// Restarting a population from one backup or from several.
import server/scenarios { CommandResult, run_command }
import ./books { with_pooled_book }
import ./helpers { output, refusal, with_book }

// A-5 and A-6 are backups of A-3, and A-7 and A-8 are of A-4. A-8 expires on 2026-01-31.
fn with_vials(scene: fn()) {
  setup = [
    "found A -n 100 -n 100 --date 2026-01-01",
    "transfer A-1 A-2 -n 90 -n 90 --date 2026-01-15",
    "backup A-3 -n 30 -n 35 --date 2026-01-16 --expires 2099-01-01",
    "backup A-4 -n 40 --date 2026-01-16 --expires 2099-01-01",
    "backup A-4 -n 45 --date 2026-01-16 --expires 2026-01-31",
  ]
  with_book(setup, scene)
}

test "a restart resumes at the backup's generation, and retires the old bottles" with scenarios {
  with_pooled_book(() => {
    _ = output("mixup A-1")
    expect output("restart a --from A-5 -n 70") == """
      A-10  bottle  gen 0  2027-03-01  70 flies
      A: severe drop at generation 0 on 2027-03-01, from 200 to 70 flies
      """
    expect output("transfer A-10 -n 120") == "A-11  bottle  gen 1  2027-03-01  120 flies"
    expect refusal("transfer A-6 -n 9") == "A-6 was retired when its population restarted"
    expect output("trace 1").contains("A: no restart is needed")
  })
}

test "a restart needs a clean backup of the same population" with scenarios {
  with_pooled_book(() => {
    _ = output("mixup A-1")
    expect refusal("restart A --from A-7 -n 9")
      == "can't restart from A-7: it's flagged by a mix-up"
    expect refusal("restart B --from A-5 -n 9").ends_with("it's from another population")
    expect refusal("restart A --from A-4 -n 9").ends_with("it isn't a backup")
    expect refusal("restart A --from A-5 -n 9 --date 2027-02-14").ends_with("made by then")
    expect refusal("restart C --from A-5 -n 9") == "there's no population called C"
  })
}

test "a restart pools its backups, in the order typed" with scenarios {
  with_vials(() => {
    expect output("restart A --from A-7 --from a-5 --from A-6 -n 55 -n 50 --date 2026-02-01") == """
      A-9   bottle  gen 1  2026-02-01  55 flies
      A-10  bottle  gen 1  2026-02-01  50 flies
      """
    expect output("show A-10") == """
      A-10  bottle  gen 1  2026-02-01  50 flies
      Parents:
        A-7  backup  gen 1  2026-01-16  40 flies  expires 2099-01-01
        A-5  backup  gen 1  2026-01-16  30 flies  expires 2099-01-01
        A-6  backup  gen 1  2026-01-16  35 flies  expires 2099-01-01
      """
    expect output("history A") == """
      A: transfer every 14 days, backups last 42 days, a severe drop is a loss of 50% or a count below 50
      gen  began       bottles  flies
        0  2026-01-01        2    200
        1  2026-01-15        2    180
        1  2026-02-01        2    105  restarted from A-7, A-5, A-6
      """
    expect refusal("void A-6") == "A-6 can't be voided, because A-9 came from it"
  })
}

test "any one of a restart's backups can stop it, and is named" with scenarios {
  with_vials(() => {
    for command in [
      "found B -n 100", "backup B-9 -n 60", "backup A-3 -n 60", "discard A-11", "mixup A-7",
    ] {
      _ = output(command)
    }

    for (label, message) in [
      ("A-3", "can't restart from A-3: it isn't a backup"),
      ("A-7", "can't restart from A-7: it's flagged by a mix-up"),
      ("A-8", "can't restart from A-8: it has expired"),
      ("B-10", "can't restart from B-10: it's from another population"),
      ("A-11", "can't restart from A-11: it's discarded or void"),
      ("A-12", "nothing has the label A-12"),
      ("a-5", "A-5 is named twice"),
    ] {
      expect refusal("restart A --from {label} --from A-5 --from A-6 -n 95") == message
      expect refusal("restart A --from A-5 --from A-6 --from {label} -n 95") == message
    }

    expect run_command("restart A -n 95")
      == CommandResult { exit_code: 2, stderr: "flybook: --from is needed (see --help)\n" }
  })
}

test "a restart's backups have their generation counted once, and stay usable" with scenarios {
  with_vials(() => {
    expect refusal("restart A --from A-5 --from A-8 -n 75 --date 2026-02-01").contains("A-8")
    expect refusal("restart A --from A-5 --from A-6 --from a-5 -n 95 --date 2026-02-01")
      .contains("twice")
    expect output("restart A --from A-7 --from A-8 -n 85 --date 2026-01-31") == """
      A-9  bottle  gen 1  2026-01-31  85 flies
      A: severe drop at generation 1 on 2026-01-31, from 180 to 85 flies
      """
    expect output("status") == """
      population  gen  best backup  bottles
      A             1  A-7 (gen 1)  A-9
      """
    expect output("restart A --from A-5 --from A-7 -n 91")
      == "A-10  bottle  gen 1  2027-03-01  91 flies"
  })
}

test "a later mix-up that reaches one backup flags every bottle of the restart" with scenarios {
  with_vials(() => {
    _ = output("restart A --from A-5 --from A-7 --from A-6 -n 55 -n 50")
    _ = output("mixup {each("A-4", "A-5", "A-6", "A-7")}")
    expect output("today").contains("A: set aside A-9, A-10 (FLAGGED)")
  })
}

test "a restart can't pool backups of different generations" with scenarios {
  with_pooled_book(() => {
    problem = "can't restart from backups of different generations"
    expect refusal("restart A --from A-5 --from A-7 -n 150")
      == "{problem}: A-5 is gen 0, and A-7 is gen 1"
    expect refusal("restart A --from A-7 --from A-5 -n 150")
      == "{problem}: A-7 is gen 1, and A-5 is gen 0"
  })
}

test "a restart from two lines is compared with the larger, in either order" with scenarios {
  with_vials(() => {
    (second_line, larger) = each((100, 180), (400, 400))
    _ = output("restart A --from A-5 -n {second_line} --date 2027-02-28")
    _ = output("backup A-9 -n 30")
    if each(false, true) { _ = output("discard A-9") }
    from = each("--from A-5 --from A-10", "--from A-10 --from A-5")
    expect output("restart A {from} -n 90") == """
      A-11  bottle  gen 1  2027-03-01  90 flies
      A: severe drop at generation 1 on 2027-03-01, from {larger} to 90 flies
      """
  })
}

test "a restart can't be dated before any of its population's bottles" with scenarios {
  setup = [
    "found A -n 200 --date 2026-01-01",
    "transfer A-1 -n 200 --backup 150 --date 2026-01-15",
    "transfer A-2 -n 200 --date 2026-07-01",
  ]
  with_book(setup, () => {
    restart = "restart A --from A-3 -n 150 --date 2026-02-01"
    expect refusal(restart) == "can't restart on 2026-02-01: A-4 was made later, on 2026-07-01"

    // The last one recorded is named, even if it's discarded or another has a later date.
    _ = output("transfer A-2 -n 200 --date 2026-02-02")
    _ = output("discard A-5")
    expect refusal(restart) == "can't restart on 2026-02-01: A-5 was made later, on 2026-02-02"

    _ = output("void A-4 A-5")
    expect output(restart) == "A-6  bottle  gen 0  2026-02-01  150 flies"
  })
}

test "a restart isn't stopped by that day's bottles, or by other later work" with scenarios {
  setup = [
    "found A -n 200 --date 2027-02-01",
    "transfer A-1 -n 200 --backup 150 --date 2027-02-15",
    "backup A-2 -n 100",
    "sample A-2 -n 10",
    "found B --from A-2 -n 100",
  ]
  with_book(setup, () => {
    expect output("restart A --from A-3 -n 150 --date 2027-02-15")
      == "A-7  bottle  gen 0  2027-02-15  150 flies"
  })
}
