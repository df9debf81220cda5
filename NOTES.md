# Notes

## Rules that must always hold
1. Everything that came from a compromised bottle is flagged, and nothing else is. That holds through
   any pool, whether of bottles or of a restart's backups, and however late the mix-up is reported.
2. A population restarts only from its own clean, unexpired backups, and resumes at the generation of
   each of them. The order in which they're typed never changes whether the restart is accepted, or
   what it warns of.
3. A restart never retires a bottle that was made after it.
4. If a population has a usable backup, the best one is proposed. That's never one below the minimum
   while a usable one has enough flies.
5. No label is ever given out twice. A reserved one goes to nothing but its own row, even after a
   cancellation or when two people plan at once.
6. What has been recorded is never lost or rewritten, by a crash, a refused command or two
   technicians working at once.
7. A severe drop never goes unreported once its generation's transfers are done, and no discard takes
   it out of `drops`. The flies may have been lost in a transfer or with discarded bottles. If the
   parents are of one generation, the loss may also be split between the two, in either order.
8. A sheet is recorded whole or not at all, with no line read as part of another row, and recording it
   again changes nothing.
9. A sheet gives the same ancestry, flags, generations and counts as the same work entered by
   `transfer` and `backup`.

## Other rules
These are the ones that neither SPEC.md nor README.md gives.

### Labels and dates
- A name is ASCII letters and digits, with `-`, `.` or `_` after the first. It can be typed in any case,
  and no two populations' names differ by case alone.
- A label is printed only once its record or its reservation is saved. Items are listed in the order
  they were recorded, and reservations by their numbers.
- Dates are in the local time zone. Work can't be dated before its source was made.
- `today --date` and `labels --date` apply that date to the book as it is now.

### Recording work
- A count of 0 flies is refused. To record that a population died out, discard its bottles.
- Each fresh bottle of a transfer descends from all of its parents. To keep bottles apart, record
  one transfer for each.
- A transfer's parents are of one population. To derive or cross populations, use `found --from`,
  which starts at generation 0.
- A bottle can be transferred, backed up or founded from up to the day of its first transfer, unless
  it's discarded or retired. A sample can be taken from anything that isn't void.
- A retired bottle can still be founded from, if the founding is dated on or before the restart that
  retired it. That's the first one recorded after the bottle that isn't wholly void.
- A backup can't expire before it's made.
- If all of a population's records are void, it can be founded again, spelled the same way.

### Mix-ups and restarts
- A mix-up flags all that ever came from the bottle, even what left it before the mix-up happened.
- Wherever a mix-up is shown, it names each label once, in the order first typed.
- Work on a flagged bottle can still be recorded.
- The best backup can be from a line that was abandoned. It's chosen by the population's present minimum.
- A restart with `--date` is judged by that date's expiry and by today's flags.
- If some of a population's current bottles are still clean, a trace names them beside the backup.
- A refused restart names the first backup typed that's unusable or named twice. Failing that, if their
  generations differ, it names the first backup and the first that differs from it. Failing that, it
  names the last bottle recorded that's dated after the restart.
- A population with no current bottles and no usable backup has ended, and has no tasks but to
  discard its expired backups and to record or cancel its reservations.

### Drops
- Void bottles never count.
- A founding with no losses is judged by the minimum alone, and its warning has no "from".
- If a population moves on without a late bottle, the generation that was waiting for it is judged
  then. Its warning is a false alarm if the bottle catches up.
- A generation keeps its date and its row in `history`, whatever it loses. With every bottle lost it
  has 0 flies, and stays in `drops` after a restart.
- A bottle that was cleared up doesn't become lost when its transfer, or the restart that retired it,
  is voided. Its flies count until it's put back by `undo-discard` and discarded again. The same goes
  for a discard that was recorded before the book marked lost bottles.
- A command warns of each drop that it brings to light or whose counts or date it changes, in any
  generation. That includes a discard, a void, a mix-up and a change of limits.
- `today` warns of a drop while that generation has current bottles. `drops` lists them all, by the
  population's present limits.
- A count has commas on a sticker, as in `1,200 flies`, and none in a warning, as in `1200 flies`.

### Reservations
- `plan` skips a due bottle that's a parent of an open bottle reservation. Populations go in `status`
  order, however they're named. With nothing open, the sheet is just its header.
- A reservation is never scheduled or proposed. Its parents can still be backed up, founded from,
  discarded, retired or voided, and it stays open until a sheet records or cancels it.
- A `transfer` that's refused as planned lists all of its parents' open bottle reservations, whatever
  their dates. Other refusals come first.
- An open backup reservation holds back neither `plan` nor `transfer`, and no reservation stops another
  row of a sheet.
- `today` lists the open reservations planned for that date or earlier. A trace lists those with a
  parent that the mix-up reaches, even a void one.

### Sheets
- A sheet's columns are found by their names, and only `label`, `kind`, `date`, `from` and `flies` are
  read. Every row needs as many cells as the header. Spaces around a cell don't matter.
- A row's `from` can name a bottle that an earlier row recorded. Of a row that cancels, only the label
  is read.
- A row that repeats a record is skipped silently, even with its parents in another order, or if the
  record is now void. A label that's recorded or cancelled by one row is refused in a later row of the
  same sheet.
- A row with a blank count is skipped whatever else it holds, unless a cell runs over more than one
  line. That makes the sheet unreadable, even in the header. A lone carriage return in a cell counts as
  a line break.
- The whole sheet is read before any row is judged, so an unreadable row is named before a refused
  one. A count of 0 is unreadable. A row is named by the line that it starts on.
