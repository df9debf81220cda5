# Notes

## Open questions about the spec
- **Should losing half of the founding bottles be a drop?** It isn't while the minimum is left, since
  a founding has no generation to be compared with. So founding 3 bottles of 100, transferring one
  and discarding two gives no warning. A founding could be compared with its recorded count.
- **Is a bottle lost if it's cleared up, and its transfer or the restart that retired it is then
  voided?** No, since it wasn't current when it was discarded. Its flies count until it's put back by
  `undo-discard` and discarded again. The void could mark it as lost.

## Rules that must always hold
1. Everything that came from a compromised bottle is flagged, even through pooling, and nothing
   else is.
2. A population restarts only from its own backup, which is clean and hasn't expired.
3. A restart resumes at the backup's generation number.
4. If a population has such a backup, the best one is proposed.
5. No label is ever given out twice.
6. What has been recorded is never lost or rewritten, by a crash, a refused command or two
   technicians working at once.
7. A severe drop never goes unreported once its generation's transfers are done, whether the flies
   were lost in a transfer or with a discarded bottle.
8. A backup below the minimum is never proposed while a usable one has enough flies.
9. A restart never retires a bottle that was made after it.

## Other rules
- A label is the population's name and a serial number that runs through the whole book. Bottles,
  backups and samples share the numbers. Names and labels can be typed in any case.
- Labels are printed after the work is recorded, so a printed label can't later go to another bottle.
- A name is ASCII letters and digits, with `-`, `.` or `_` after the first.
- Each fresh bottle of a transfer descends from all of its parents. To keep bottles apart, record
  one transfer for each. A pool's generation is one more than its highest parent's.
- A transfer's parents are of one population. To derive or cross populations, use `found --from`,
  which starts at generation 0 and inherits mix-ups.
- A backup or a sample has its source's generation. So `transfer --backup` retains the parents'
  generation, and `backup` on a fresh bottle retains the new one.
- A bottle can be transferred, backed up or founded from up to the day of its first transfer, unless
  it's discarded or retired. A sample can be taken from anything that isn't void.
- A retired bottle can still be founded from, if the founding is dated on or before the restart that
  retired it. That's the first one recorded after the bottle that isn't wholly void.
- A count of 0 flies is refused. To record that a population died out, discard its bottles.
- Work can't be dated in the future, or before its source was made. Dates are in the local time zone.
- A mix-up flags all that ever came from the bottle, even what left it before the mix-up happened.
- A flagged bottle is never scheduled, but work on it can still be recorded, and is flagged too.
- A backup can be used on its expiry date. A restart with `--date` is judged by that date's expiry
  and by today's flags. A backup stays usable after a restart, until it's discarded.
- Usable backups with at least the population's present minimum of flies rank before the rest. In
  each group the highest generation wins, then the most flies, and then the last recorded. A clean
  backup from a line that was abandoned still counts.
- A restart retires all of the population's other bottles, even clean ones. If some current bottles
  are still clean, a trace names them beside the backup, and `today` carries on with them.
- A restarted bottle has its backup's own generation. The next transfer adds one.
- A restart draws on one backup. A second restart retires the first one's bottles, even on the same
  day.
- A restart is refused if a bottle of its population that isn't void is dated after it. The message
  names the last such bottle recorded, unless the backup is itself unusable. Bottles of the same day
  don't stop it, nor do backups or samples.
- Other work that's dated earlier isn't refused because of later work. So a transfer leaves a later
  backup of its parent standing.
- A drop is severe if a generation has lost half of the flies, or has fewer than 50. Each population
  can have its own numbers.
- A drop compares the totals of two generations. A restart is compared with its backup's generation.
  The newest generation isn't judged while clean bottles of the one before await their transfer.
- That wait has no limit. `today` lists such a bottle as late, and the drop is reported once it's dealt
  with or the population moves on. In the second case it's a false alarm if the bottle catches up.
- A bottle that's pooled with newer ones also counts in each generation that it skipped.
- A generation keeps its date and its row in `history`, whatever it loses. With every bottle lost it
  has 0 flies, which is a severe drop, and stays in `drops` after a restart. A restart from that
  generation's backup is judged by the minimum alone, as a founding is, and its warning has no "from".
- Discarding a bottle again changes nothing. Discards that were recorded before the book marked lost
  bottles change no count.
- A command warns of each drop that it brings to light or whose counts or date it changes, in any
  generation. That includes a discard, a void, a mix-up and a change of limits.
- `today` warns of a drop while that generation has current bottles. `drops` lists them all, by the
  population's present limits.
- `today --date` and `labels --date` apply that date to the book as it is now.
- A population with no current bottles and no usable backup has ended, and has no tasks but to
  discard its expired backups.
- A void is final. It's refused while a mix-up names the item, or something that isn't void came from
  it. If all of a population's records are void, it can be founded again, spelled the same way.
