// Founding a population, and deriving one from a bottle that has since been retired.
import server/scenarios
import ./helpers { edit_saved_book, output, refusal, with_book }

// A-2 is flagged, and was retired by the first of two restarts, which made A-4 and A-5.
fn with_restarted_book(scene: fn()) {
  setup = [
    "found A -n 200 --date 2026-12-01",
    "transfer A-1 -n 200 --backup 200 --date 2026-12-15",
    "restart A --from A-3 -n 200 --date 2026-12-30",
    "restart A --from A-3 -n 200 --date 2027-01-05",
    "mixup A-2",
  ]
  with_book(setup, scene)
}

test "founding a population labels its bottles" with scenarios {
  with_book(["found A -n 100 --date 2027-02-28"], () => {
    stickers = """
      B-2  bottle  gen 0  2027-03-01  200 flies
      B-3  bottle  gen 0  2027-03-01  1 fly
      """
    expect output("found B -n 200 -n 1") == stickers
    expect output("labels") == stickers
    expect output("labels --date 2027-02-28") == "A-1  bottle  gen 0  2027-02-28  100 flies"
    expect refusal("found a -n 5") == "there's already a population called A"
    expect refusal("found C -n 5 --date 2027-03-02").contains("is in the future")
  })
}

test "a founding can't be dated before 1900" with scenarios {
  with_book(["found A -n 100 --date 1900-01-01"], () => {
    date = each("0027-01-08", "1899-12-31")
    expect refusal("found B {each("", "--from A-1")} -n 100 --date {date}")
      == "{date} is before 1900, which is too early for a founding"
  })
}

test "a retired bottle can be founded from, up to the day that it was retired" with scenarios {
  with_restarted_book(() => {
    retired = "A-2 was retired when its population restarted"
    expect refusal("found B --from A-2 -n 100 --date 2026-12-31") == retired
    expect refusal("transfer A-2 -n 100 --date 2026-12-20") == retired
    expect refusal("backup A-2 -n 100 --date 2026-12-20") == retired

    date = each("2026-12-20", "2026-12-30")
    expect output("found B --from A-2 -n 100 --date {date}")
      == "B-6  bottle  gen 0  {date}  100 flies  FLAGGED"
  })
}

test "a founding from a retired bottle keeps the other rules for a source" with scenarios {
  with_restarted_book(() => {
    expect refusal("found B --from A-1 -n 9 --date 2026-12-16").starts_with("A-1 was transferred")
    expect refusal("found B --from A-2 -n 9 --date 2026-12-14").starts_with("A-2 wasn't made")
    expect output("discard A-2") == "A-2  bottle  gen 1  2026-12-15  200 flies  FLAGGED; discarded"
    expect refusal("found B --from A-2 -n 9 --date 2026-12-20") == "A-2 has been discarded"
  })
}

test "a void restart retired nothing, so a founding is judged by the next" with scenarios {
  with_restarted_book(() => {
    _ = output("void A-4")
    expect refusal("found B --from A-2 -n 100 --date 2027-01-06").contains("retired")
    expect output("found B --from A-2 -n 100 --date 2027-01-05").ends_with("FLAGGED")
  })
}

test "a bottle was retired by the next restart recorded, even if an old book has one dated earlier"
    with scenarios {
  with_restarted_book(() => {
    edit_saved_book("2027-01-05", "2026-12-16")
    expect output("found B --from A-2 -n 100 --date 2026-12-30").ends_with("FLAGGED")
  })
}
