// Discards and voids. What they do to the counts is in losses.tests.
import server/scenarios
import ./books { with_pooled_book }
import ./helpers { output, refusal, with_book }

test "what's discarded can't be used, but is still traced" with scenarios {
  with_pooled_book(() => {
    _ = output("discard A-3 A-5 A-6")
    expect refusal("transfer A-6 -n 9") == "A-6 has been discarded"
    expect refusal("restart A --from A-5 -n 9").ends_with("it's discarded or void")
    report = output("mixup A-3")
    expect report.contains("A-8  sample") and report.contains("A: there's no clean")

    _ = output("undo-discard A-5")
    expect output("trace 1").contains("A: restart from A-5")
    expect refusal("undo-discard A-5") == "A-5 hasn't been discarded"
  })
}

test "a void record no longer counts, and its label isn't reused" with scenarios {
  with_book(["found A -n 100 --date 2027-02-01", "transfer A-1 -n 10 --date 2027-02-28"], () => {
    expect refusal("void A-1") == "A-1 can't be voided, because A-2 came from it"
    expect output("void A-2") == "A-2  bottle  gen 1  2027-02-28  10 flies  void"
    expect output("labels --date 2027-02-28") == ""
    for command in ["transfer A-2 -n 9", "sample A-2 -n 9", "mixup A-2", "discard A-2"] {
      expect refusal(command) == "A-2 is void"
    }

    expect output("transfer A-1 -n 100").starts_with("A-3  bottle  gen 1")
    _ = output("void A-1 A-3")
    expect output("found A -n 100").starts_with("A-4  bottle  gen 0")
  })
}

test "voiding a restart brings the old line back, but voiding can't clear a mix-up" with scenarios {
  with_pooled_book(() => {
    _ = output("restart A --from A-5 -n 70")
    _ = output("void A-10")
    expect output("transfer A-6 -n 100").starts_with("A-11  bottle  gen 3")
    _ = output("mixup A-11")
    expect refusal("void A-11") == "A-11 can't be voided while a mix-up names it"
  })
}

test "a command that's refused for one of its labels marks none of them" with scenarios {
  with_book(["found A -n 100 -n 100", "transfer A-1 -n 100", "discard A-2"], () => {
    expect refusal("void A-1 A-2") == "A-1 can't be voided, because A-3 came from it"
    expect refusal("undo-discard A-1 A-2") == "A-1 hasn't been discarded"
    _ = output("void A-2")
    expect refusal("{each("discard", "mixup")} A-2 A-3") == "A-2 is void"
    expect refusal("undo-discard A-2") == "A-2 hasn't been discarded"
  })
}
