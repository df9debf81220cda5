// Reporting, tracing and withdrawing a mix-up.
import server/scenarios
import ./books { with_pooled_book }
import ./helpers { edit_saved_book, output, refusal, with_book }

test "a mix-up reaches pools, backups, samples and derived populations" with scenarios {
  with_pooled_book(() => {
    report = """
      Mix-up 1 in A-1, reported 2027-03-01: white eyes
      Affected bottles:
        A-1  bottle  gen 0  2027-02-01  100 flies  FLAGGED
        A-3  bottle  gen 1  2027-02-15  100 flies  FLAGGED
        A-6  bottle  gen 2  2027-03-01  200 flies  FLAGGED
        B-9  bottle  gen 0  2027-03-01  60 flies   FLAGGED
      Affected backups:
        A-7  backup  gen 1  2027-03-01  90 flies  FLAGGED; expires 2027-04-12
      Affected samples:
        A-8  sample  gen 2  2027-03-01  20 flies  FLAGGED
      What to do:
        A: restart from A-5 at generation 0 (80 flies, expires 2027-03-29)
        B: there's no clean, unexpired backup to restart from
      """
    expect output("mixup A-1 --note 'white eyes'") == report
    expect output("trace 1") == report

    // So is what's made from them later.
    expect output("transfer B-9 -n 100").ends_with("FLAGGED")
  })
}

test "withdrawing a mix-up leaves the others in force" with scenarios {
  with_pooled_book(() => {
    expect output("mixups") == "No mix-ups have been reported."
    _ = output("mixup A-1")
    _ = output("mixup A-4 A-5")
    _ = output("withdraw 1")
    expect output("mixups") == """
      Mix-up 1 in A-1, reported 2027-03-01 and withdrawn
      Mix-up 2 in A-4, A-5, reported 2027-03-01
      """
    expect not output("show A-3").lines()[0].contains("FLAGGED")
    expect output("show A-6").lines()[0].contains("FLAGGED")
    expect refusal("{each("withdraw", "trace")} {each(0, 3)}").starts_with("there's no mix-up")
  })
}

test "a mix-up names a label once, even if an older book has it twice" with scenarios {
  with_book(["found A -n 200 -n 200 --date 2026-01-01"], () => {
    _ = output("mixup A-2")
    edit_saved_book(`"compromised":[1]`, `"compromised":[1,0,1]`)
    expect output("trace 1") == """
      Mix-up 1 in A-2, A-1, reported 2027-03-01
      Affected bottles:
        A-1  bottle  gen 0  2026-01-01  200 flies  FLAGGED
        A-2  bottle  gen 0  2026-01-01  200 flies  FLAGGED
      What to do:
        A: there's no clean, unexpired backup to restart from
      """
    expect output("mixup A-1 a-1").starts_with("Mix-up 2 in A-1, reported")
  })
}

type TypedLabel { serial: FirstFour, is_lowercase: Bool }
type FirstFour = Int where 1 <= it <= 4

test "wherever a mix-up is shown, its labels are in the order first typed" (typed: [TypedLabel; 5])
    with scenarios {
  with_book(["found A -n 90 -n 90 -n 90 -n 90"], () => {
    var mixup = "mixup", distinct = List<Text>()
    for TypedLabel { serial, is_lowercase } in typed {
      mixup.add(" {if is_lowercase { "a" } else { "A" }}-{serial}")
      distinct.push_unique("A-{serial}")
    }

    for command in [mixup[..], "mixups", "trace 1", "withdraw 1", "mixups"] {
      expect output(command).starts_with("Mix-up 1 in {distinct.join(", ")}, reported")
    }
  })
}
