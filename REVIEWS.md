# Reviews

## 2027-01-08, of 143bf44

**No bug was found.** The cases under "For the owner" follow the program's rules, but could hurt a lab.

### What was tried
All of it was on the built program.
- 400 random histories of 70 commands, against a model written for this review. They had 796 restarts
  (325 pooled), sheets, voids, discards, mix-ups and earlier dates. Acceptance, labels, generations,
  traces, drops, new warnings, due transfers and best backups all agreed.
- Pooled restarts in either order, from two lines, and with a repeated or flagged backup. A restart on
  a backup's last day, and on the next.
- Sheets with a byte-order mark, odd line ends, blank lines, quotes, repeated rows and columns, Latin-1
  and notes of several lines. Also one cut short, one entered twice, and `plan` piped into `record`.
- The largest counts, the years 0000 and 9999, odd names and time zones, and control characters in notes.
- A book that's cut short, empty or behind a link, 60 writers at once through three paths, kills during
  a command, and a full disk for the output. Sharing a book between user accounts wasn't tried.
- On 180,000 labels, a mix-up that reaches all of them took 2 s, and voiding 3,000 took 4 s.

### For the owner
Each case starts from an empty book. The first three matter most.

1. **A population that has just grown can lose most of its bottles with no warning.**
   ```sh
   flybook found A -n 100
   flybook transfer A-1 -n 100 -n 100 -n 100 -n 100
   flybook discard A-3 A-4 A-5
   flybook transfer A-2 -n 100
   ```
   Nothing warns, and `history` reads 100, 100, 100. The same loss by `transfer A-2 A-3 A-4 A-5 -n 100`
   warns "from 400 to 100". So does `mixup A-3 A-4 A-5` after A-2's transfer, but discarding those three
   then silently takes that drop out of `drops`. This follows the tickets, which compare a generation
   with its own count only if it has no earlier flies. But it may fall short of what rule 7 in NOTES.md
   means. Should any generation that loses bottles also be compared with its own count?
2. **Work that's entered both by hand and by its sheet counts twice, which can hide a drop.** Run
   `found A -n 200 --date 2026-12-20`, `plan` and `transfer A-1 -n 80`, which warns "from 200 to 80".
   `today` then says "record or cancel A-2". Recording that row as 80 gives no warning, generation 1
   has 160 flies, and `drops` has none. Should either command point out the overlap?
3. **A population's death is easy to miss, or to erase.**
   - After `found A -n 200` and `discard A-1`, which warns, `today` has no task and no warning.
   - If the restart is entered first, and the dead bottles are discarded after it, there's no drop at all.
   - To enter a founding late from a bottle that was lost before a restart, you have to `undo-discard`
     it. Discarding it again doesn't make it lost, so its drop to 0 is gone from `drops`.
4. **Ditto marks typed into a sheet swallow a row.** If two rows in succession each have a bare `"` as
   their note, CSV reads the second row as part of the first one's note. `record` exits with 0 without
   entering it. Its reservation stays open in `today`.
5. **A mistyped count on a sheet costs the bottle its label.** Record A-2 as 18 for 180, and void it.
   The corrected row is refused as already recorded. The work has to be entered as A-3, while the
   bottle's sticker says A-2.
6. **A mix-up that's reported in a sample clears its source.** After `found A -n 100`, `sample A-1 -n 10`
   and `mixup A-2`, the advice is "no restart is needed, as its current bottles are clean". If the
   sample is just where the mix-up was noticed, the technician has to know to name A-1.
7. **Small vials are ranked one at a time,** as the last ticket asks. One backup of 50 at generation 0
   is proposed over three of 40 at generation 1, though a restart can now pool those.

These gaps are already in README.md or NOTES.md, and happen as they say:
- No warning while a bottle awaits its transfer, even when it's 207 days late and the next generation
  has 3 flies.
- No warning when a mix-up leaves 3 clean flies of 203, until the flagged bottle is discarded.
- No warning when a backup of 2 flies is restarted as 200.
- A cleared-up bottle whose transfer is voided still counts, so 3 flies can read as 203.
- An older copy of the book, or a hard link, gives a label out again.
- Changing a parent in the file by hand can clear a flag unnoticed.
- Backups of different generations can't be pooled, so such a restart can't be entered with all its parents.

## 2027-01-08, of ef2a080

A second review of the same code, which looked where the first didn't. **No bug was found.**

### What was tried
All of it was on the built program.
- Upgrades. Four earlier versions were built, and 120 random books were written by one of them and
  carried on by each later one. No label changed or was reused. Reports differed only by two known
  mends: a bottle that skips a generation, and the "from" of lost founders. The version before pooled
  restarts gave the same output and the same file for every command. The three before `plan` refused
  the new books.
- Books of 1,056,000 labels, and of 528,000 in pools of 20, with sheets of up to 2,400 rows and
  35,000 labels in one `discard`. The slowest command took 12 s.
- A book that's replaced, overwritten or moved during a save, a save that stalls while another waits,
  and 20 `init`s at once. A full disk, a failed sync or rename, and signals at each step of a save.
- A save keeps the file's mode, group and attributes under a strict umask. A second user account
  still wasn't tried.
- 1,500 notes of odd and invalid UTF-8, values that look like options, names that look like commands
  or labels, odd numbers and dates, and closed standard streams.
- Planning twice, and a restart, mix-up or discard between `plan` and `record`. Sheets in UTF-16, with
  semicolons, with a row of totals, joined together, and from another book.

### For the owner
These follow the program's rules, but could hurt a lab. They're numbered on from the first review's,
and each starts from an empty book. The first three matter most.

8. **A loss that's split between a discard and a transfer gives no warning, even at 68% in one day.**
   ```sh
   flybook found A -n 100 -n 100 -n 100 -n 100 -n 100 --date 2026-12-25
   flybook transfer A-1 A-2 A-3 -n 160
   flybook discard A-4 A-5
   ```
   Nothing warns, `drops` has none, and `history` reads 300, 160. Naming all five in the transfer warns
   "from 500 to 160". It's the same in a later generation. The tickets do say that a lost bottle isn't
   counted in judging drops, but this may fall short of rule 7 in NOTES.md. Unlike case 1, it needs no
   growth, and the change that's suggested there wouldn't catch it. Should a generation be compared
   with the one before as it was before its losses?
9. **`plan --pool --backup` after a plain `plan` silently has no effect.** After
   `found A -n 200 -n 200 --date 2026-12-25` and `plan`, it prints the same two unpooled rows and no
   backup. If the technician pools the bottles and fills in just the counts, each fresh bottle is
   recorded with one parent, and `mixup A-1` says "Still clean: A-4". A new `--date` has no effect on
   open rows either, so postponed work keeps its old date unless each row is corrected. Should `plan`
   say when open rows differ from what was asked for?
10. **A parent that was left out can't be added later, so a tainted backup can be proposed.**
    ```sh
    flybook found A -n 100 -n 100 --date 2026-12-01
    flybook transfer A-1 -n 200 --date 2026-12-15     # A-2 went in too
    flybook transfer A-3 -n 200 --backup 100 --date 2026-12-29
    ```
    `void A-3` is refused, so the only mend is to void and relabel all that came from it. Otherwise
    `mixup A-2` proposes A-5 and calls A-4 clean, unless someone remembers to name A-3 as well.
11. **Ctrl-C late in a save records the work, and prints nothing.** After `found A -n 200`, interrupt
    `transfer A-1 -n 80` at its last sync. It ends with 130, and A-2 is in the book. Repeating it adds
    A-3 with no warning, and the drop from 200 to 80 leaves `drops`. README.md's "the exit code is
    0 or 3" doesn't cover signals, and it advises checking the book only after a failed save.
12. **Clearing up a bottle blocks the rest of its sheet.** Plan with `--pool` for two bottles, record
    one row, and discard the two emptied parents. The other row is then refused with "A-1 has been
    discarded", which doesn't mention `undo-discard`.
13. **After a restart, `plan` still lists transfers from the retired bottles, with no note.** If such a
    row is filled in, it stops the whole sheet, other populations included, once the work is done.
14. **A backup of 1 fly silences the reminder to retain one.** After `found A -n 200` and
    `backup A-1 -n 1`, `today` has no task, and `status` names it as the best backup without its count.
15. **A count typed at the end of a sheet's line lands in `note`.** `record` skips the row, and exits
    with 0. If all the rows are like that it prints nothing, as for a sheet that's already entered.
16. **A sheet doesn't say which book it's from.** A second book that has reserved the same labels
    records it without a warning.
