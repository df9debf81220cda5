// Transfers, and the dates and sources that they accept.
import server/scenarios
import ./helpers { output, refusal, with_book }

test "a transfer adds a generation and keeps the ancestry" with scenarios {
  with_book(["found A -n 100 -n 110 --date 2027-02-01"], () => {
    expect output("transfer A-1 a-2 -n 150 --date 2027-02-15")
      == "A-3  bottle  gen 1  2027-02-15  150 flies"
    _ = output("transfer A-3 -n 160")
    _ = output("found B --from A-3 -n 70")
    expect output("show A-3") == """
      A-3  bottle  gen 1  2027-02-15  150 flies
      Parents:
        A-1  bottle  gen 0  2027-02-01  100 flies
        A-2  bottle  gen 0  2027-02-01  110 flies
      Children:
        A-4  bottle  gen 2  2027-03-01  160 flies
        B-5  bottle  gen 0  2027-03-01  70 flies
      """
  })
}

test "a pool of two generations counts from the higher" with scenarios {
  with_book(["found A -n 100 -n 100", "transfer A-1 -n 100"], () => {
    expect output("transfer {each("A-2 A-3", "A-3 A-2")} -n 200").contains("gen 2")
  })
}

test "a transfer that can't have happened is refused" with scenarios {
  with_book(["found A -n 100 --date 2027-02-01", "found B -n 100 --date 2027-02-01"], () => {
    expect refusal("transfer A-2 -n 9") == "nothing has the label A-2"
    expect refusal("transfer A-3 -n 9") == "nothing has the label A-3"
    expect refusal("transfer A-1 A-1 -n 9") == "A-1 is named twice"
    expect refusal("transfer A-1 B-2 -n 9").ends_with("are of different populations")
    expect refusal("transfer A-1 -n 9 --date 2027-01-31") == "A-1 wasn't made until 2027-02-01"
  })
}

test "no kind of work can be dated in the future" with scenarios {
  with_book(["found A -n 100", "backup A-1 -n 100"], () => {
    command = each("transfer A-1", "backup A-1", "sample A-1", "restart A --from A-2")
    expect refusal("{command} -n 9 --date 2027-03-02").contains("is in the future")
  })
}

test "a bottle can be drawn from again only on the day of its transfer" with scenarios {
  with_book(["found A -n 100 --date 2027-02-01", "transfer A-1 -n 90 --date 2027-02-28"], () => {
    expect refusal("transfer A-1 -n 80")
      == "A-1 was transferred on 2027-02-28. To record more of that day's work, add --date 2027-02-28"
    expect output("transfer A-1 -n 80 --date 2027-02-28").starts_with("A-3  bottle  gen 1")
  })
}
