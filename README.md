# flybook

A generation book for an evolution lab's fruit fly populations. It records transfers, backups and
samples, warns of severe drops, and prints the day's tasks and labels. When a mix-up is reported, it
lists all that descends from it, and proposes the best clean backup for each population.

Build it with `stet build -o flybook`, and put that file on your PATH.

## A first book

```sh
flybook init                                    # makes flybook.json
flybook found C1 -n 200 -n 200                  # two bottles of 200 flies: C1-1 and C1-2
flybook transfer C1-1 -n 210                    # C1-3, at generation 1
flybook transfer C1-2 -n 190 --backup 120       # C1-4, and C1-5 is retained from C1-2
flybook transfer C1-3 C1-4 -n 400               # a pool: C1-6
flybook sample C1-6 -n 30 --note "freezer 2"    # C1-7
flybook today                                   # tasks, warnings and labels
flybook mixup C1-3 --note "white eyes"
```

On 2027-01-07, the last command prints:

```text
Mix-up 1 in C1-3, reported 2027-01-07: white eyes
Affected bottles:
  C1-3  bottle  gen 1  2027-01-07  210 flies  FLAGGED
  C1-6  bottle  gen 2  2027-01-07  400 flies  FLAGGED
Affected samples:
  C1-7  sample  gen 2  2027-01-07  30 flies  FLAGGED; freezer 2
What to do:
  C1: restart from C1-5 at generation 0 (120 flies, expires 2027-02-18)
```

```sh
flybook restart C1 --from C1-5 -n 120           # C1-8, at generation 0
flybook history C1
```

To tip several backups together, repeat `--from`. Each must be one that the population could restart
from alone, and all must be of the same generation. Every fresh bottle has them all as parents.

```sh
flybook restart A --from A-7 --from A-5 --from A-6 -n 55 -n 50
```

## A day from one sheet

`plan` reserves labels for the transfers that are due, so the bottles can be labeled before flies go in.

```sh
flybook plan A --pool --backup --date 2026-01-15 > day.csv   # with no names, every population
```

```text
label,kind,gen,date,from,flies,note
A-7,bottle,1,2026-01-15,A-1 A-2,,
A-8,bottle,1,2026-01-15,A-1 A-2,,
A-9,backup,0,2026-01-15,A-1 A-2,,
```

Each due bottle gets one fresh bottle. With `--pool`, each of those comes from all of its population's
due bottles. `--backup` adds a backup for each parent, or one for the pool. The sheet has all of those
populations' open reservations, old and new, so `plan` also reprints one that's lost. `note` says
`FLAGGED` if a parent is.

`--pool`, `--backup` and `--date` apply only to new rows. `plan` names the others on standard error, as
in `already reserved, and unchanged: A-3, A-4`. Correct their `date` and `from` on the sheet, or cancel
them and plan again.

In `flies`, put a count, or `-` to cancel the label for good, or leave it blank for later. Correct
`date` and `from` if the work went differently. Then run `flybook record day.csv`. It enters the rows in
order, by the rules of `transfer` and `backup`, and skips those that the book already has, so a sheet
can be entered in stages. One bad row stops the whole sheet, and the message gives its line.
A note must fit on one line, as must every other cell. A bare `"` opens a quote, so it can't be used as a
ditto mark.

Until it's recorded, a reservation isn't counted, its parents stay due, and other commands refuse its
label. So a pool that's only partly entered can warn of a drop, until the rest is in.

`transfer` refuses a bottle whose transfer is planned, until you record or cancel those rows. The book
can't otherwise tell that work was entered twice. A transfer that's typed again, or after its row is
recorded, counts again if it has the same date, and that can hide a drop.

## Commands

| To | Run |
|-|-|
| Record work | `found`, `transfer`, `backup`, `sample`, `restart`, `discard`, `discard-expired` |
| Reserve labels, and record their sheet | `plan`, `record` |
| Deal with a mix-up | `mixup`, `mixups`, `trace` |
| Mend a mistake | `void` a record, `undo-discard`, `withdraw` a mix-up |
| Look | `today`, `labels`, `status`, `history`, `drops`, `show` |
| Change a population's schedule and limits | `care` |

`flybook COMMAND --help` lists the options. Each `-n` is one fresh bottle, and `--date` records an
earlier day's work. At first, transfers are due every 14 days and backups last 42. A drop is severe
if a generation has lost half of the flies, or has fewer than 50. NOTES.md has the finer rules.

A restart can't be dated before any of its population's bottles that isn't void. A population that
was derived before its source's restart can be entered after it, with `found --from` and `--date`.

A bottle that's discarded while it's current is *lost*. It's still shown as `discarded`, but no longer
counts in its generation, unless `undo-discard` puts it back. Discarding a bottle that was transferred
or retired changes no count. A generation is compared with the one before as that was before its losses,
or with its own count before its losses, if it has had any and that's larger. The warnings have limits:
- One loss can be reported again for the next generation or a restart, if the population hasn't regrown.
- A lost bottle belongs to its own generation, even if it had fallen behind the rest. So its loss isn't
  added to that of a transfer from a newer generation, and a loss that's split between discards and a
  transfer is sure to warn only if the parents are of one generation.
- Ending an experiment by discarding its bottles also reads as a drop to 0.
- A flagged bottle counts until it's discarded.

A backup with fewer flies than the population's minimum is proposed only if no usable one has enough,
but `restart` still accepts it. A restart's count is that of its fresh bottles, so restarting a backup
of 2 flies as 200 doesn't warn that it came through just 2.

The book is the file that `--book` or `FLYBOOK` names, or else flybook.json. Several people can use
it at once on one machine. An older copy of it doesn't know the labels that were issued since, so
going back to one would issue them again. Share it by its path or a symbolic link, since a hard link
becomes such a copy at the next save. Books from before `plan` open with their labels unchanged, but
those older versions refuse a book that this one has saved.

The exit code is 0 for success, 1 if the book refuses the command, 2 for a bad command line, an
unreadable sheet or trouble with the file, and 3 if the command was carried out but its output was
lost. A command that only looks ends quietly with 141 if its reader stops early, as `head` does. If
saving fails, the message says that the command may have been recorded, so check the book before you
repeat it.

## What's proved and what's tested

Here, an *item* is a bottle, a backup or a sample. It's *clean* if it isn't flagged. A bottle is
*current* until it's transferred, discarded, voided or retired by a restart. A backup is *usable* by
its own population from the day it's made through its expiry date, if it's clean and isn't discarded
or void.

Proved, for every book:
- **Mix-ups.** An item is flagged exactly when a mix-up that hasn't been withdrawn names it or one of
  its ancestors, through any pool. `mixup` reports just the items whose labels were typed. Only
  `withdraw` takes a report back, and just the one whose number was typed.
- **Recording.** The book accepts a founding, transfer, backup or sample exactly when its name,
  sources and expiry meet the rules in NOTES.md, and it isn't a founding dated before 1900. Each new
  item has the right kind, date, flies, population and expiry, and its parents are just those whose
  labels were typed. A transfer is one generation above its highest parent. A backup or a sample keeps
  that parent's generation. No item is dated before 1900, unless the book already had one that was.
- **Restarts.**
  - The book accepts one exactly when its backups are all usable on its date, named once and of one
    generation, and the population has no bottle dated later, void ones aside.
  - `restart` uses the population, backups and date that were typed. Its bottles get the backups'
    generation, and have them all as parents in the order typed.
  - Those bottles become the population's only current ones. Other populations keep theirs.
  - A later mix-up that reaches any of the backups flags all of those bottles.
  - The backups' order changes neither whether the book accepts them, nor the count that the restart
    is compared with.
  - No other command can make a bottle from a backup.
- **The best backup.** If there's a usable backup, a usable one is chosen. Those with at least the
  population's minimum of flies come first. Then the highest generation wins, and then the most flies.
- **Labels.** No two items in a book have the same label. An item is found by its label, in upper or
  lower case, and by no other. No command's change to the book loses or alters an item.
- **Reservations.** No item has a label that's still reserved or was cancelled. Only `record` can use
  or cancel a reservation. One that's used becomes an item of the population and kind that it was
  reserved for. A cancellation is final. Every other new label is numbered after all that have been
  given out. `transfer` never accepts a parent of an open bottle reservation.
- **Sheets.** Once a sheet is accepted, the book has each filled-in row's kind, date, parents and count
  under that row's label, or its cancellation. If that record had been voided, it stays void. Recording
  the sheet again succeeds and changes nothing. A row's item meets the same rules for sources,
  generation and expiry as a transfer's or a backup's.
- **Discards and voids.** Each is a mark beside an item, which only `discard`, `discard-expired`,
  `undo-discard` and `void` can change. A void is final. It's refused exactly when a mix-up that hasn't
  been withdrawn names the item, or the item has a child that isn't void. A discard leaves a bottle
  marked as lost exactly when it was current or already lost.
- **Drops.** A generation is found to be a severe drop exactly when its count is below the population's
  minimum, or has fallen by at least its percentage. The one exception is the newest generation, which
  isn't judged while a clean bottle of the one before awaits its transfer.
  - A generation's count leaves out its lost bottles. It includes any older bottle that skipped it on
    the way to a pool. Its date is that of its earliest bottle.
  - The fall is measured from the generation before, or for a restart, from the largest of its backups'
    generations. Those are counted with their lost bottles.
  - If the generation has itself lost bottles, and its own count with them is larger, the fall is
    measured from that.
  - A discard never stops a generation from being a severe drop.
- **Transfers that are due.** The day's tasks schedule exactly the current, clean bottles that are
  old enough.
- **Exit codes.** Once a change to an existing book has been saved without an error, the exit code
  is 0 or 3, unless a signal such as Ctrl-C stops the command.

The proofs stop at those answers, and at the book in memory. They don't rule out a crash. These are
only tested:
- Reading the command line and today's date, and refusing a date in the future.
- That a command passes counts, dates, what to discard and its other options to the book unchanged,
  and doesn't itself refuse good work.
- Reading a sheet's CSV, and that no line of it is read as part of another row.
- Which reservations `plan` makes, and which row stops a sheet. Also that a blank row stays reserved,
  that a refused sheet or transfer saves nothing, and that a whole sheet is accepted and counted just
  as the same work would be by `transfer` and `backup`, had it not been planned.
- All that's printed. That includes a mix-up's labels, a trace's lists of what's affected, which drops
  each command warns of, the counts and date in a warning, and which reservations `plan` or a refused
  `transfer` names.
- That a loss which would warn in one transfer from a single generation also warns when it's split
  between discards and that transfer, in either order.
- That splitting and pooling bottles doesn't change a population's counts, once all have caught up.
- That a founding that's entered after later transfers and restarts is judged as on its own day.
- The day's other tasks, a trace's advice, a tie between backups, and which backup or bottle a refused
  restart names.
- Saving. A command is recorded whole or not at all through kills, power losses and disk faults, and
  commands that run at once take turns. One whose save fails says that it may have been recorded.
- Size. With 60 populations of 500 generations (180,000 labels), each command takes about a second
  or less, though naming hundreds of labels in one takes longer. Measured by hand, a sheet of 500 rows
  takes up to 4 s if each is of another population. No test fails if they get slower.

Random lab histories play every command that changes a book, with pools, several bottles and work
dated earlier. They compare what's accepted, the drops, the warnings, the day's tasks and labels, the
sheets and the traces with a plain model's (src/commands.tests).

Each time the book is read, it's checked that every item's parents exist and come before it, that
only a founding or a restart leaves its parents' line, that no label's number is used twice or is still
to be given out, and that each mix-up, discard, void and reservation is of items in the book.
Other edits to the file by hand may not be noticed.
