# Notes

## Rules that must always hold
1. Everything that came from a compromised bottle is flagged, and nothing else is. That holds through
   any pool, whether of bottles or of a restart's backups, and however late the mix-up is reported.
2. A population restarts only from its own clean, unexpired backups, and resumes at the generation of
   each of them. The order in which they're typed never changes whether the restart is accepted, or
   what it warns of.
3. A restart never retires a bottle that was made after it.
4. If a population has a usable backup, the best one is proposed. That's never one below the minimum
   while a usable one has enough flies.
5. No label is ever given out twice. A reserved one goes to nothing but its own row, even after a
   cancellation or when two people plan at once.
6. What has been recorded is never lost or rewritten, by a crash, a refused command or two
   technicians working at once.
7. A severe drop never goes unreported once its generation's transfers are done, and no discard takes
   it out of `drops`. The flies may have been lost in a transfer or with discarded bottles. If the
   parents are of one generation, the loss may also be split between the two, in either order.
8. A sheet is recorded whole or not at all, with no line read as part of another row, and recording it
   again changes nothing.
9. A sheet gives the same ancestry, flags, generations and counts as the same work entered by
   `transfer` and `backup`.

## Other rules
- A label is the population's name and a serial number that runs through the whole book. Bottles,
  backups, samples and reservations share the numbers. Names and labels can be typed in any case.
- A label is printed only once its record or its reservation is saved, so it can't later go to another
  bottle. Items are listed in the order they were recorded, and reservations by their numbers.
- A name is ASCII letters and digits, with `-`, `.` or `_` after the first.
- Each fresh bottle of a transfer descends from all of its parents. To keep bottles apart, record
  one transfer for each. A pool's generation is one more than its highest parent's.
- A transfer's parents are of one population. To derive or cross populations, use `found --from`,
  which starts at generation 0 and inherits mix-ups.
- A backup or a sample has its source's generation. So `transfer --backup` retains the parents'
  generation, and `backup` on a fresh bottle retains the new one.
- A bottle can be transferred, backed up or founded from up to the day of its first transfer, unless
  it's discarded or retired. A sample can be taken from anything that isn't void.
- A retired bottle can still be founded from, if the founding is dated on or before the restart that
  retired it. That's the first one recorded after the bottle that isn't wholly void.
- A count of 0 flies is refused. To record that a population died out, discard its bottles.
- Work can't be dated in the future, or before its source was made. Dates are in the local time zone.
- A founding can't be dated before 1900. An old book with such a date still opens.
- A mix-up flags all that ever came from the bottle, even what left it before the mix-up happened.
- Wherever a mix-up is shown, it names each label once, in the order first typed, in old books too.
- A flagged bottle is never scheduled, but work on it can still be recorded, and is flagged too.
- A backup can be used on its expiry date. A restart with `--date` is judged by that date's expiry
  and by today's flags. A backup stays usable after a restart, until it's discarded.
- Usable backups with at least the population's present minimum of flies rank before the rest. In
  each group the highest generation wins, then the most flies, and then the last recorded. A clean
  backup from a line that was abandoned still counts.
- A restart retires all of the population's other bottles, even clean ones. If some current bottles
  are still clean, a trace names them beside the backup, and `today` carries on with them.
- A restarted bottle has its backups' own generation. The next transfer adds one.
- Each fresh bottle of a restart has all of its backups as parents, in the order typed. Traces, `today`
  and `status` propose just one. A second restart retires the first one's bottles, even on the same day.
- A refused restart names the first backup typed that's unusable or named twice. If there's none, but
  their generations differ, it names the first backup and the first that differs from it.
- A restart is refused if a bottle of its population that isn't void is dated after it. The message
  names the last such bottle recorded, unless its backups are themselves refused. Bottles of the same
  day don't stop it, nor do backups or samples.
- Other work that's dated earlier isn't refused because of later work. So a transfer leaves a later
  backup of its parent standing.
- A drop is severe if a generation has lost half of the flies, or has fewer than 50. Each population
  can have its own numbers.
- A generation's total is compared with that of the one before, as it was before its losses. A restart
  is likewise compared with its backups' generation, counted once, even if that has lost every bottle.
  If they're of several lines, it's the largest of those counts. Void bottles never count.
- A generation that has itself lost bottles is compared with its own count before those losses, if
  that's larger. A founding with no losses is judged by the minimum alone, and its warning has no "from".
- The newest generation isn't judged while clean bottles of the one before await their transfer.
- That wait has no limit. `today` lists such a bottle as late, and the drop is reported once it's dealt
  with or the population moves on. In the second case it's a false alarm if the bottle catches up.
- A bottle that's pooled with newer ones also counts in each generation that it skipped.
- A generation keeps its date and its row in `history`, whatever it loses. With every bottle lost it
  has 0 flies, which is a severe drop, and stays in `drops` after a restart.
- A bottle that was cleared up doesn't become lost when its transfer, or the restart that retired it,
  is voided. Its flies count until it's put back by `undo-discard` and discarded again.
- Discarding a bottle again changes nothing. Discards that were recorded before the book marked lost
  bottles change no count.
- A command warns of each drop that it brings to light or whose counts or date it changes, in any
  generation. That includes a discard, a void, a mix-up and a change of limits.
- `today` warns of a drop while that generation has current bottles. `drops` lists them all, by the
  population's present limits.
- `today --date` and `labels --date` apply that date to the book as it is now.
- A population with no current bottles and no usable backup has ended, and has no tasks but to
  discard its expired backups and to record or cancel its reservations.
- A void is final. It's refused while a mix-up names the item, or something that isn't void came from
  it. If all of a population's records are void, it can be founded again, spelled the same way.
- `plan` reserves a fresh bottle for each bottle that's due, unless that's a parent of an open bottle
  reservation. An open backup reservation holds nothing back. Populations go in `status` order, however
  they're named. With nothing open, the sheet is just its header.
- A reservation is never counted, scheduled or proposed. Its parents can still be backed up, founded
  from, discarded, retired or voided, and it stays open until a sheet records or cancels it.
- `transfer` is refused from any parent of an open bottle reservation, whatever its planned date. The
  message lists all such reservations by number. Other refusals come first. An open backup reservation
  stops nothing, and no reservation stops another row of a sheet.
- `today` lists the open reservations planned for that date or earlier. A trace lists those with a
  parent that the mix-up reaches, even a void one.
- A sheet's columns are found by their names, and only `label`, `kind`, `date`, `from` and `flies` are
  read. Every row needs as many cells as the header. Spaces around a cell don't matter.
- A row's `from` can name a bottle that an earlier row recorded. Of a row that cancels, only the label
  is read.
- A row repeats a record even with its parents in another order. A label that's recorded or cancelled
  by one row is refused in a later row of the same sheet.
- A cell that runs over more than one line makes the sheet unreadable, even in the header or in a row
  with a blank count. A lone carriage return in a cell also counts as a line break.
- Otherwise a row with a blank count is skipped, whatever its label and its other cells hold.
- A row that repeats a record that has since been voided is skipped silently, and the record stays void.
- The whole sheet is read before any row is judged, so an unreadable row is named before a refused
  one. A count of 0 is unreadable, as on the command line. A row is named by the line that it starts on.
