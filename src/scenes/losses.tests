// Drops that come from discarding a bottle while it's current.
import server/scenarios
import ./books { with_pooled_book }
import ./helpers { output, with_book }

test "losing a bottle is a drop, until its discard is undone" with scenarios {
  with_book(["found A -n 200 -n 3 --date 2026-11-01"], () => {
    sticker = "A-1  bottle  gen 0  2026-11-01  200 flies  discarded"
    warning = "A: severe drop at generation 0 on 2026-11-01, from 203 to 3 flies"
    expect output("discard A-1") == "{sticker}\n{warning}"
    expect output("discard A-1") == sticker
    expect output("drops") == warning
    expect output("today").ends_with(warning)

    _ = output("undo-discard A-1")
    expect output("drops") == "There have been no severe drops."
  })
}

test "a generation that loses every bottle keeps its row, with no flies" with scenarios {
  setup = [
    "found A -n 200 -n 200 --date 2026-11-01",
    "transfer A-1 A-2 -n 200 -n 200 --date 2026-11-15",
  ]
  with_book(setup, () => {
    expect output("discard A-1 A-3 A-4") == """
      A-1  bottle  gen 0  2026-11-01  200 flies  discarded
      A-3  bottle  gen 1  2026-11-15  200 flies  discarded
      A-4  bottle  gen 1  2026-11-15  200 flies  discarded
      A: severe drop at generation 1 on 2026-11-15, from 400 to 0 flies
      """
    expect output("history A") == """
      A: transfer every 14 days, backups last 42 days, a severe drop is a loss of 50% or a count below 50
      gen  began       bottles  flies
        0  2026-11-01        2    400
        1  2026-11-15        0      0  SEVERE DROP
      """
  })
}

test "a restart from a generation that was lost is compared with what it had" with scenarios {
  with_book(["found A -n 200 --date 2027-02-20", "backup A-1 -n 200", "discard A-1"], () => {
    loss = "A: severe drop at generation 0 on 2027-02-20, from 200 to 0 flies"
    _ = output("restart A --from A-2 -n 101")
    expect output("drops") == loss
    _ = output("restart A --from A-2 -n 100")
    expect output("drops")
      == "{loss}\nA: severe drop at generation 0 on 2027-03-01, from 200 to 100 flies"
  })
}

test "voiding a lost bottle doesn't repeat its warning" with scenarios {
  with_book(["found A -n 400", "transfer A-1 -n 200 -n 200", "discard A-2 A-3"], () => {
    expect output("void A-2") == "A-2  bottle  gen 1  2027-03-01  200 flies  void"
    expect output("drops") == "A: severe drop at generation 1 on 2027-03-01, from 400 to 0 flies"
  })
}

test "voiding a lost founder corrects the count that its generation fell from" with scenarios {
  with_book(["found A -n 200 -n 200", "discard A-1 A-2"], () => {
    expect output("void A-1") == """
      A-1  bottle  gen 0  2027-03-01  200 flies  void
      A: severe drop at generation 0 on 2027-03-01, from 200 to 0 flies
      """
  })
}

test "clearing up transferred and retired bottles changes no count" with scenarios {
  with_pooled_book(() => {
    _ = output("restart A --from A-5 -n 200")
    history = output("history A")
    expect not output("discard A-1 A-3 A-5 A-6 A-8").contains("severe drop")
    expect output("history A") == history
  })
}

test "bottles that are lost during a transfer are a drop in both generations" with scenarios {
  with_book(["found A -n 300", "transfer A-1 -n 100 -n 100 -n 100", "transfer A-2 -n 100"], () => {
    expect output("discard A-3 A-4") == """
      A-3  bottle  gen 1  2027-03-01  100 flies  discarded
      A-4  bottle  gen 1  2027-03-01  100 flies  discarded
      A: severe drop at generation 1 on 2027-03-01, from 300 to 100 flies
      A: severe drop at generation 2 on 2027-03-01, from 300 to 100 flies
      """
  })
}

test "founders that are lost are compared with their own count before the losses" with scenarios {
  setup = [
    "found A -n 100 -n 100 -n 100 --date 2026-01-01",
    "transfer A-1 -n 100 --date 2026-01-15",
  ]
  with_book(setup, () => {
    expect output("discard A-2 A-3") == """
      A-2  bottle  gen 0  2026-01-01  100 flies  discarded
      A-3  bottle  gen 0  2026-01-01  100 flies  discarded
      A: severe drop at generation 0 on 2026-01-01, from 300 to 100 flies
      A: severe drop at generation 1 on 2026-01-15, from 300 to 100 flies
      """
    _ = output("undo-discard A-3")
    expect output("drops") == "There have been no severe drops."
    expect output("discard A-3").ends_with("from 300 to 100 flies")
  })
}

test "a restart's losses are compared with its own count only if that's the larger" with scenarios {
  (founders, larger) = each((150, 300), (400, 400))
  with_book(["found A -n {founders}", "backup A-1 -n 200"], () => {
    if each(false, true) { _ = output("discard A-1") }
    _ = output("restart A --from A-2 -n 100 -n 200")
    expect output("discard A-4").lines().get(1)
      == "A: severe drop at generation 0 on 2027-03-01, from {larger} to 100 flies"
  })
}

test "a loss that's split between a transfer and discards is a drop" with scenarios {
  with_book(["found A -n 100 -n 100 -n 100 -n 100 -n 100 --date 2026-01-01"], () => {
    transfer = "transfer A-1 A-2 A-3 -n 160 --date 2026-01-15"
    warning = "A: severe drop at generation 1 on 2026-01-15, from 500 to 160 flies"
    if each(true, false) {
      _ = output(transfer)
      expect output("discard A-4 A-5") == """
        A-4  bottle  gen 0  2026-01-01  100 flies  discarded
        A-5  bottle  gen 0  2026-01-01  100 flies  discarded
        {warning}
        """
    } else {
      _ = output("discard A-4 A-5")
      expect output(transfer) == "A-6  bottle  gen 1  2026-01-15  160 flies\n{warning}"
    }

    expect output("drops") == warning
    _ = output("void A-4 A-5")
    expect output("drops") == "There have been no severe drops."
  })
}

test "losing bottles after growth is a drop, and so is a restart that hasn't regrown"
    with scenarios {
  setup = [
    "found A -n 100 --date 2026-01-01",
    "transfer A-1 -n 100 -n 100 -n 100 -n 100 --date 2026-01-15",
    "backup A-2 -n 60 --date 2026-01-16 --expires 2099-01-01",
  ]
  with_book(setup, () => {
    expect output("discard A-3 A-4 A-5") == """
      A-3  bottle  gen 1  2026-01-15  100 flies  discarded
      A-4  bottle  gen 1  2026-01-15  100 flies  discarded
      A-5  bottle  gen 1  2026-01-15  100 flies  discarded
      A: severe drop at generation 1 on 2026-01-15, from 400 to 100 flies
      """
    expect output("restart A --from A-6 -n 200 --date 2026-02-01") == """
      A-7  bottle  gen 1  2026-02-01  200 flies
      A: severe drop at generation 1 on 2026-02-01, from 400 to 200 flies
      """
  })
}

test "a lost bottle belongs to its own generation alone, even if it had fallen behind"
    with scenarios {
  setup = [
    "found A -n 100 -n 100 -n 100 -n 100 -n 100 --date 2026-01-01",
    "transfer A-1 A-2 A-3 -n 300 --date 2026-01-15",
    "discard A-4 A-5",
  ]
  with_book(setup, () => {
    expect output("transfer A-6 -n 160 --date 2026-01-29")
      == "A-7  bottle  gen 2  2026-01-29  160 flies"

    later_drops = """
      A: severe drop at generation 1 on 2026-01-15, from 500 to 300 flies
      A: severe drop at generation 2 on 2026-01-29, from 300 to 160 flies
      """
    expect output("care a --drop-percent 40 --transfer-days 1") == """
      A: transfer every 1 day, backups last 42 days, a severe drop is a loss of 40% or a count below 50
      A: severe drop at generation 0 on 2026-01-01, from 500 to 300 flies
      {later_drops}
      """
    expect output("undo-discard A-4") == "A-4  bottle  gen 0  2026-01-01  100 flies"
    expect output("drops") == later_drops
  })
}
