// Opening a book that an older version wrote, or that's damaged.
import server/scenarios { read_file, run_command, write_file }
import ../main { with_no_book }
import ./books { with_old_book, with_planned_book, with_pooled_book }
import ./helpers { edit_saved_book, output, with_book }

test "an older version's book keeps its labels, and new ones follow them" with scenarios {
  with_old_book(bottles: 2, made: "2027-03-01", () => {
    _ = output("transfer A-2 -n 100")
    expect output("show a-3") == """
      A-3  bottle  gen 1  2027-03-01  100 flies
      Parents:
        A-2  bottle  gen 0  2027-03-01  200 flies
      """
  })
}

test "an older book with a founding before 1900 still opens" with scenarios {
  with_book(["found A -n 100"], () => {
    edit_saved_book("2027-03-01", "0027-01-08")
    expect output("show A-1") == "A-1  bottle  gen 0  0027-01-08  100 flies"
    expect output("transfer A-1 -n 100") == "A-2  bottle  gen 1  2027-03-01  100 flies"
  })
}

test "a discard that an older version recorded changes no count" with scenarios {
  with_old_book(bottles: 1, made: "2026-11-01", is_first_discarded: true, () => {
    expect output("drops") == "There have been no severe drops."
    expect output("discard A-1").ends_with("discarded")

    _ = output("undo-discard A-1")
    expect output("discard A-1").ends_with("to 0 flies")
  })
}

test "a damaged book is reported and left alone" with scenarios {
  with_no_book(() => {
    damaged = each("", `{"items":[`, `{"from_a_later_version":1}`)
    write_file("flybook.json", damaged)
    result = run_command("found A -n 5")
    expect result.exit_code == 2 and result.stderr.contains("can't be read as a book")
    expect read_file("flybook.json") == damaged
  })
}

test "a book whose ancestry is broken is rejected" with scenarios {
  with_pooled_book(() => {
    edit_saved_book(`"parents":[0]`, each(`"parents":[]`, `"parents":[7]`))
    expect run_command("history A").stderr.contains("can't be read as a book")
  })
}

test "a book with a bottle in the wrong line, or a mark on no item, is rejected" with scenarios {
  with_book(["found A -n 100", "transfer A-1 -n 100", "discard A-2"], () => {
    (right, wrong) = each(
      (`[0],"line":0`, `[0],"line":1`),
      (`"line":0`, `"line":2`),
      (`[1,"lost"]`, `[2,"lost"]`),
      (`[1,"lost"]`, `[2,"discarded"]`),
    )
    edit_saved_book(right, wrong)
    expect run_command("status").stderr.contains("can't be read as a book")
  })
}

test "a book in which a number is used twice, or could be, is rejected" with scenarios {
  with_book(["found A -n 100 -n 100"], () => {
    edit_saved_book(`"serial":2`, each(`"serial":1`, `"serial":3`))
    expect run_command("status").stderr.contains("can't be read as a book")
  })
}

test "a book with a reservation that clashes with its items is rejected" with scenarios {
  with_planned_book(() => {
    (right, wrong) = each(
      (`[13,{`, `[6,{`),
      (`[13,{`, `[14,{`),
      (`"parents":[4]`, `"parents":[5]`),
      (`"parents":[4]`, `"parents":[6]`),
    )
    edit_saved_book(right, wrong)
    expect run_command("status").stderr.contains("can't be read as a book")
  })
}
