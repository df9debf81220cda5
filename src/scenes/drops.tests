// Counting generations, and which command warns of a severe drop. Lost bottles are in losses.tests.
import server/scenarios
import ./books { with_pooled_book }
import ./helpers { output, with_book }

test "losing half of the flies, or falling below the minimum, is a severe drop" with scenarios {
  with_book(["found A -n 200 -n 200", "transfer A-1 A-2 -n 201"], () => {
    expect output("drops") == "There have been no severe drops."
    expect output("transfer A-3 -n 100")
      .ends_with("A: severe drop at generation 2 on 2027-03-01, from 201 to 100 flies")
    expect output("transfer A-4 -n 50").contains("severe drop")
    expect not output("transfer A-5 -n 50").contains("severe drop")
    expect output("transfer A-6 -n 49").contains("severe drop")
    expect output("drops").lines().size == 3

    expect output("care A --min-flies 10 --drop-percent 51")
      == "A: transfer every 14 days, backups last 42 days, a severe drop is a loss of 51% or a count below 10"
    expect output("drops") == "There have been no severe drops."
  })
}

test "a founding with no losses is judged by the minimum alone" with scenarios {
  with_book(["found A -n 50", "found B -n 49"], () => {
    expect output("drops") == "B: severe drop at generation 0 on 2027-03-01, to 49 flies"
  })
}

test "a generation isn't judged until all of its bottles are in" with scenarios {
  with_book(["found A -n 100 -n 100 -n 100"], () => {
    expect not output("transfer A-1 -n 50").contains("severe drop")
    expect output("history A").ends_with("transfer under way")
    _ = output("discard A-2 A-3")
    expect output("drops") == """
      A: severe drop at generation 0 on 2027-03-01, from 300 to 100 flies
      A: severe drop at generation 1 on 2027-03-01, from 300 to 50 flies
      """
  })
}

test "bottles that are set aside don't hold up a warning" with scenarios {
  with_book(["found A -n 100 -n 100 -n 100", "mixup A-2 A-3"], () => {
    expect output("transfer A-1 -n 100").ends_with("from 300 to 100 flies")
    expect output("today").contains("Warnings:\n  A: severe drop at generation 1")
  })
}

test "a drop that was waiting for a bottle is reported by whatever ends the wait" with scenarios {
  with_book(["found A -n 100 -n 100", "transfer A-1 -n 3 --backup 100"], () => {
    (command, counts) = each(
      ("transfer A-3 -n 100", "from 200 to 3"),
      ("restart A --from A-4 -n 200", "from 200 to 3"),
      ("discard A-2", "from 200 to 3"),
      ("discard A-2 A-3", "from 200 to 0"),
      ("mixup A-2", "from 200 to 3"),
    )
    expect output(command)
      .ends_with("\nA: severe drop at generation 1 on 2027-03-01, {counts} flies")
  })
}

test "a newer generation waits for a late transfer's bottle, unless a flagged one went into it"
    with scenarios {
  setup = ["found A -n 100 -n 100 -n 100", "transfer A-3 -n 10", "transfer A-4 -n 10", "mixup A-1"]
  with_book(setup, () => {
    loss = "A: severe drop at generation 1 on 2027-03-01, from 300 to 20 flies"
    if each(true, false) {
      expect output("transfer A-1 A-2 -n 10")
        .ends_with("{loss}\nA: severe drop at generation 2 on 2027-03-01, from 20 to 10 flies")
    } else {
      _ = output("discard A-1")
      expect output("transfer A-2 -n 10").ends_with(loss)
      expect output("transfer A-6 -n 1")
        .ends_with("generation 2 on 2027-03-01, from 20 to 11 flies")
    }
  })
}

test "a mix-up can bring a drop to light in a derived population" with scenarios {
  with_book(["found A -n 100", "found B --from A-1 -n 100 -n 100", "transfer B-2 -n 3"], () => {
    expect output("mixup A-1")
      .ends_with("\nB: severe drop at generation 1 on 2027-03-01, from 200 to 3 flies")
  })
}

test "a late bottle, a void or a tighter limit can bring a drop to light" with scenarios {
  setup = [
    "found A -n 100 -n 100",
    "transfer A-1 -n 150",
    "transfer A-3 -n 60 -n 40",
    "transfer A-4 -n 100",
  ]
  with_book(setup, () => {
    expect output("drops") == "There have been no severe drops."
    (command, counts) = each(
      ("transfer A-2 -n 150", "from 300 to 100"),
      ("void A-5", "from 150 to 60"),
      ("care A --drop-percent 30", "from 150 to 100"),
    )
    expect output(command)
      .ends_with("\nA: severe drop at generation 2 on 2027-03-01, {counts} flies")
  })
}

test "pooling a bottle that fell behind isn't a drop" with scenarios {
  with_book(["found A -n 100 -n 100", "transfer A-1 -n 100"], () => {
    expect output("transfer A-2 A-3 -n 200") == "A-4  bottle  gen 2  2027-03-01  200 flies"
    expect output("history A").contains("1  2027-03-01        2    200\n")
  })
}

test "pooling a bottle that fell behind doesn't hide a drop" with scenarios {
  with_book(["found A -n 100 -n 100 -n 100", "transfer A-1 A-2 -n 200"], () => {
    expect output("transfer A-3 A-4 -n 120")
      .ends_with("A: severe drop at generation 2 on 2027-03-01, from 300 to 120 flies")
  })
}

test "a restart is counted apart from the line that it replaces" with scenarios {
  with_pooled_book(() => {
    _ = output("restart A --from A-5 -n 70")
    _ = output("transfer A-10 -n 120")
    expect output("history A") == """
      A: transfer every 14 days, backups last 42 days, a severe drop is a loss of 50% or a count below 50
      gen  began       bottles  flies
        0  2027-02-01        2    200
        1  2027-02-15        2    200
        2  2027-03-01        1    200
        0  2027-03-01        1     70  restarted from A-5; SEVERE DROP
        1  2027-03-01        1    120
      """
  })
}

test "a generation began with its earliest bottle, even if that was recorded last" with scenarios {
  with_book(["found A -n 100 -n 100 --date 2027-02-10", "transfer A-1 -n 20"], () => {
    expect output("transfer A-2 -n 20 --date 2027-02-24")
      .ends_with("A: severe drop at generation 1 on 2027-02-24, from 200 to 40 flies")
    expect output("history A").contains("1  2027-02-24")
  })
}

test "a sticker's count has commas, and a warning's has none" with scenarios {
  with_book(["found A -n 1200 -n 1200 --date 2026-01-01"], () => {
    expect output("transfer A-1 A-2 -n 1200 --backup 1000 --date 2026-01-15") == """
      A-3  bottle  gen 1  2026-01-15  1,200 flies
      A-4  backup  gen 0  2026-01-15  1,000 flies  expires 2026-02-26
      A: severe drop at generation 1 on 2026-01-15, from 2400 to 1200 flies
      """
    expect output("transfer A-3 -n 1").ends_with("from 1200 to 1 fly")
  })
}

test "the largest counts add up" with scenarios {
  most = "-n {Int.max_value()}"
  with_book(["found A {most} {most}"], () => {
    expect output("transfer A-1 A-2 {most}")
      .ends_with("from 18446744073709551614 to 9223372036854775807 flies")
  })
}
