// The starting books that several subjects share.
import server/scenarios { write_file }
import ../main { with_no_book }
import ./helpers { output, replan, with_book }

// A-1 and A-2 are kept apart for a generation, and then pooled into A-6. B is founded from that.
pub fn with_pooled_book(scene: fn()) {
  setup = [
    "found A -n 100 -n 100 --date 2027-02-01",
    "transfer A-1 -n 100 --date 2027-02-15",
    "transfer A-2 -n 100 --backup 80 --date 2027-02-15",
    "transfer A-3 A-4 -n 200 --backup 90",
    "sample A-6 -n 20",
    "found B --from A-6 -n 60",
  ]
  with_book(setup, scene)
}

// A and B are due on 2026-01-15, apart from B-4, which is flagged. C is due on 2026-01-24.
pub fn with_due_book(scene: fn()) {
  setup = [
    "found A -n 200 -n 200 --date 2026-01-01",
    "found B -n 100 -n 100 -n 100 --date 2026-01-01",
    "found C -n 100 --date 2026-01-10",
    "mixup B-4",
  ]
  with_book(setup, scene)
}

// The same book with the labels A-7 to B-13 reserved. A's rows are a pool, for 2026-01-15, and B's
// are for the next day. A-9, B-12 and B-13 are backups.
pub fn with_planned_book(scene: fn()) {
  with_due_book(() => {
    _ = output("plan a --pool --backup --date 2026-01-15")
    _ = replan("plan --backup --date 2026-01-16", unchanged: "A-7, A-8, A-9")
    scene()
  })
}

// Runs a scene on a book from before items had serial numbers or were marked as lost. Its
// population A has so many founding bottles of 200 flies, and the first may have been discarded.
pub fn with_old_book(bottles: Size, made: Str, is_first_discarded: Bool = false, scene: fn()) {
  bottle = `{"population":"A","kind":"founder","generation":0,"flies":200,"parents":[],"line":0,`
    + "\"made\":\"{made}\""
    + `}`
  items = List.filled(bottles, bottle).join(",")
  removed = if is_first_discarded { `,"removed":[[0,"discarded"]]` } else { "" }
  with_no_book(() => {
    write_file("flybook.json", `{"populations":{"A":{}},"items":[` + "{items}]{removed}" + `}`)
    scene()
  })
}
