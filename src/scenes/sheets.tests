// Recording a sheet. Reading its CSV is tested in ../sheet.tests.
import server/scenarios { CommandResult, read_file, run_command, write_file }
import ./books { with_planned_book }
import ./helpers { header, output, record, refusal, replan, with_book, write_sheet }

test "a sheet is recorded in its own order, in stages, and only once" with scenarios {
  with_planned_book(() => {
    stickers = """
      B-10  bottle  gen 1  2026-01-16  110 flies  FLAGGED
      A-8   bottle  gen 1  2026-01-16  190 flies
      A-7   bottle  gen 1  2026-01-16  200 flies
      A-9   backup  gen 0  2026-01-16  120 flies  expires 2026-02-27
      """
    expect record([
      "B-10,bottle,1,2026-01-16,B-3 B-4,110,",
      "A-8,bottle,1,2026-01-16,A-1 A-2,190,",
      "A-7,bottle,1,2026-01-16,A-1 A-2,200,",
      "A-9,backup,0,2026-01-16,A-1 A-2,120,",
      "B-11,bottle,1,2026-01-16,B-5,,",
      "B-12,backup,0,2026-01-16,B-3,-,",
    ]) == "{stickers}\nCancelled B-12"
    expect output("today --date 2026-01-16") == """
      Tasks for 2026-01-16:
        B: set aside B-10 (FLAGGED)
        B: transfer B-5 (1 day late)
        B: retain a backup, as there's no clean, unexpired one
        B: record or cancel B-11, B-13
        C: retain a backup, as there's no clean, unexpired one
      Labels:
        {stickers.lines().join("\n  ")}
      """

    later = """
      \u{feff}{header}
      A-7,bottle,1,2026-01-16,"A-1 A-2",200,
      A-8,bottle,1,2026-01-16,"A-1 A-2",190,
      A-9,backup,0,2026-01-16,"A-1 A-2",120,
      B-10,bottle,1,2026-01-16,"B-3 B-4",110,
      B-11,bottle,1,2026-01-17,B-5,20,"mold, few left"
      B-12,backup,0,2026-01-16,B-3,-,
      B-13,backup,0,2026-01-16,B-5,-,
      """
    write_file("later.csv", "{later}\n".replace("\n", "\r\n"))
    expect output("record later.csv") == """
      B-11  bottle  gen 1  2026-01-17  20 flies
      Cancelled B-13
      B: severe drop at generation 1 on 2026-01-16, from 300 to 130 flies
      """
    saved = read_file("flybook.json")
    expect output("record later.csv") == "" and read_file("flybook.json") == saved
    expect output("sample B-10 -n 30 --date 2026-01-17")
      == "B-14  sample  gen 1  2026-01-17  30 flies  FLAGGED"
  })
}

test "one refused row stops the whole sheet" with scenarios {
  with_planned_book(() => {
    for (row, message) in [
      ("B-10,bottle,1,2026-01-16,C-6,90,", "B-10 and C-6 are of different populations"),
      ("B-10,backup,1,2026-01-16,B-3,90,", "B-10 is reserved for a bottle"),
      ("B-10,bottle,1,2026-01-16,,90,", "B-10 needs the labels of the bottles that it came from"),
      ("B-10,bottle,1,2026-01-16,B-3 b-3,90,", "B-3 is named twice"),
      ("B-10,bottle,1,2026-01-16,B-10,90,", "B-10 is reserved, and hasn't been recorded yet"),
      (
        "B-10,bottle,1,2027-03-02,B-3,90,",
        "2027-03-02 is in the future, and only finished work is recorded",
      ),
      (
        "A-8,bottle,1,2026-01-16,A-1,90,",
        "A-1 was transferred on 2026-01-15. To record more of that day's work, give the row that date",
      ),
      ("A-7,bottle,1,2026-01-15,A-1 A-2,111,", "A-7 has already been recorded"),
      ("A-1,,,,,-,", "A-1 has already been recorded"),
      ("A-10,,,,,-,", "nothing has the label A-10"),
      ("A-14,,,,,-,", "nothing has the label A-14"),
    ] {
      write_sheet(["A-7,bottle,1,2026-01-15,A-1 A-2,111,", row])
      expect refusal("record sheet.csv") == "line 3: {message}"
    }
  })
}

test "a sheet that can't be read exits with 2, and records nothing" with scenarios {
  with_planned_book(() => {
    saved = read_file("flybook.json")
    expect run_command("record sheet.csv").exit_code == 2
    write_sheet(["A-7,bottle,1,2026-01-15,A-1,111,", "A-8,bottle,1,2026-01-15,A-2,0,"])
    expect run_command("record sheet.csv") == CommandResult {
      exit_code: 2,
      stderr: "flybook: line 3: flies has to be a count of 1 or more, - or blank\n",
    }

    expect read_file("flybook.json") == saved
  })
}

test "ditto marks make a sheet unreadable" with scenarios {
  with_book(["found A -n 200 -n 200 --date 2026-01-01", "plan --date 2026-01-15"], () => {
    saved = read_file("flybook.json")
    write_sheet([`A-3,bottle,1,2026-01-15,A-1,180,"`, `A-4,bottle,1,2026-01-15,A-2,170,"`])
    expect run_command("record sheet.csv") == CommandResult {
      exit_code: 2,
      stderr: "flybook: line 2: a quote isn't closed on this line, and a cell has to fit on one\n",
    }

    expect read_file("flybook.json") == saved
  })
}

test "a recorded row can be repeated or left blank, but not changed" with scenarios {
  with_planned_book(() => {
    _ = record(["A-7,bottle,1,2026-01-15,A-1 A-2,300,"])
    for changed in [
      "A-7,backup,1,2026-01-15,A-1 A-2,300,",
      "A-7,bottle,1,2026-01-16,A-1 A-2,300,",
      "A-7,bottle,1,2026-01-15,A-1 A-1,300,",
      "A-7,bottle,1,2026-01-15,A-1 A-2 A-99,300,",
      "A-7,bottle,1,2026-01-15,A-1 A-2,301,",
      "A-7,bottle,1,2026-01-15,A-1 A-2,-,",
    ] {
      write_sheet([changed])
      expect refusal("record sheet.csv") == "line 2: A-7 has already been recorded"
    }

    if each(false, true) { _ = output("void A-7") }
    expect record(["a-7,bottle,9,2026-01-15,a-2 A-1,300,seen", "A-7,bottle,1,2026-01-15,A-1 A-2,,"])
      == ""
  })
}

test "a cancelled label is never used, and its parent can be planned again" with scenarios {
  with_planned_book(() => {
    write_sheet(["B-13,,,,,-,", "B-13,,,,,-,"])
    expect refusal("record sheet.csv") == "line 3: B-13 was cancelled"
    expect record(["b-13,,,,,-,", "B-10,,,,,-,"]) == "Cancelled B-13, B-10"

    write_sheet(["B-10,bottle,1,2026-01-16,B-3,90,"])
    expect refusal("record sheet.csv") == "line 2: B-10 was cancelled"
    expect refusal("transfer B-10 -n 9") == "B-10 was cancelled"
    expect replan("plan B", unchanged: "B-11, B-12") == """
      {header}
      B-11,bottle,1,2026-01-16,B-5,,
      B-12,backup,0,2026-01-16,B-3,,
      B-14,bottle,1,2027-03-01,B-3,,
      """
  })
}

test "a sheet warns only of the drops that are there once all of it is in" with scenarios {
  with_planned_book(() => {
    expect record(["A-7,bottle,1,2026-01-15,A-1 A-2,10,", "A-8,bottle,1,2026-01-15,A-1 A-2,300,"])
      == """
        A-7  bottle  gen 1  2026-01-15  10 flies
        A-8  bottle  gen 1  2026-01-15  300 flies
        """
  })
}

test "a row can draw on an earlier one, and a tie goes to the last recorded" with scenarios {
  with_planned_book(() => {
    _ = record([
      "B-11,bottle,1,2027-03-01,B-5,100,",
      "B-13,backup,0,2027-03-01,B-11,60,",
      "B-10,bottle,1,2027-03-01,B-3,100,",
      "B-12,backup,0,2027-03-01,B-10,60,",
    ])
    expect output("status").contains("B             1  B-12 (gen 1)  B-4 (FLAGGED), B-11, B-10\n")
  })
}
