# flybook

A generation book for an evolution lab's fruit fly populations. It records transfers, backups and
samples, warns of severe drops, and prints the day's tasks and labels. When a mix-up is reported, it
lists all that descends from it, and proposes the best clean backup for each population.

Build it with `stet build -o flybook`, and put that file on your PATH.

## A first book

```sh
flybook init                                    # makes flybook.json
flybook found C1 -n 200 -n 200                  # two bottles of 200 flies: C1-1 and C1-2
flybook transfer C1-1 -n 210                    # C1-3, at generation 1
flybook transfer C1-2 -n 190 --backup 120       # C1-4, and C1-5 is retained from C1-2
flybook transfer C1-3 C1-4 -n 400               # a pool: C1-6
flybook sample C1-6 -n 30 --note "freezer 2"    # C1-7
flybook today                                   # tasks, warnings and labels
flybook mixup C1-3 --note "white eyes"
```

On 2027-01-07, the last command prints:

```text
Mix-up 1 in C1-3, reported 2027-01-07: white eyes
Affected bottles:
  C1-3  bottle  gen 1  2027-01-07  210 flies  FLAGGED
  C1-6  bottle  gen 2  2027-01-07  400 flies  FLAGGED
Affected samples:
  C1-7  sample  gen 2  2027-01-07  30 flies  FLAGGED; freezer 2
What to do:
  C1: restart from C1-5 at generation 0 (120 flies, expires 2027-02-18)
```

```sh
flybook restart C1 --from C1-5 -n 120           # C1-8, at generation 0
flybook history C1
```

To tip several backups together, repeat `--from`. Each must be one that the population could restart
from alone, and all must be of the same generation. Every fresh bottle has them all as parents.

```sh
flybook restart A --from A-7 --from A-5 --from A-6 -n 55 -n 50
```

## A day from one sheet

`plan` reserves labels for the transfers that are due, so the bottles can be labeled before flies go in.

```sh
flybook plan A --pool --backup --date 2026-01-15 > day.csv   # with no names, every population
```

```text
label,kind,gen,date,from,flies,note
A-7,bottle,1,2026-01-15,A-1 A-2,,
A-8,bottle,1,2026-01-15,A-1 A-2,,
A-9,backup,0,2026-01-15,A-1 A-2,,
```

Each due bottle gets one fresh bottle. With `--pool`, each of those comes from all of its population's
due bottles. `--backup` adds a backup for each parent, or one for the pool. The sheet has all of those
populations' open reservations, old and new, so `plan` also reprints one that's lost. `note` says
`FLAGGED` if a parent is.

In `flies`, put a count, or `-` to cancel the label for good, or leave it blank for later. Correct
`date` and `from` if the work went differently. Then run `flybook record day.csv`. It enters the rows in
order, by the rules of `transfer` and `backup`, and skips those that the book already has, so a sheet
can be entered in stages. One bad row stops the whole sheet, and the message gives its line.

Until it's recorded, a reservation isn't counted, its parents stay due, and other commands refuse its
label. So a pool that's only partly entered can warn of a drop, until the rest is in. If you enter
planned work with `transfer` instead, it gets new labels, and the reserved ones need cancelling.

## Commands

| To | Run |
|-|-|
| Record work | `found`, `transfer`, `backup`, `sample`, `restart`, `discard`, `discard-expired` |
| Reserve labels, and record their sheet | `plan`, `record` |
| Deal with a mix-up | `mixup`, `mixups`, `trace` |
| Mend a mistake | `void` a record, `undo-discard`, `withdraw` a mix-up |
| Look | `today`, `labels`, `status`, `history`, `drops`, `show` |
| Change a population's schedule and limits | `care` |

`flybook COMMAND --help` lists the options. Each `-n` is one fresh bottle, and `--date` records an
earlier day's work. At first, transfers are due every 14 days and backups last 42. A drop is severe
if a generation has lost half of the flies, or has fewer than 50. NOTES.md has the finer rules.

A restart can't be dated before any of its population's bottles that isn't void. A population that
was derived before its source's restart can be entered after it, with `found --from` and `--date`.

A bottle that's discarded while it's current is *lost*. It's still shown as `discarded`, but no longer
counts in its generation, unless `undo-discard` puts it back. Discarding a bottle that was transferred
or retired changes no count. A generation with no earlier flies, such as a founding, is compared with
its own count before its losses. The warnings have limits:
- Ending an experiment by discarding its bottles also reads as a drop to 0.
- A flagged bottle counts until it's discarded.

A backup with fewer flies than the population's minimum is proposed only if no usable one has enough,
but `restart` still accepts it. A restart's count is that of its fresh bottles, so restarting a backup
of 2 flies as 200 doesn't warn that it came through just 2.

The book is the file that `--book` or `FLYBOOK` names, or else flybook.json. Several people can use
it at once on one machine. An older copy of it doesn't know the labels that were issued since, so
going back to one would issue them again. Share it by its path or a symbolic link, since a hard link
becomes such a copy at the next save. Books from before `plan` open with their labels unchanged, but
those older versions refuse a book that this one has saved.

The exit code is 0 for success, 1 if the book refuses the command, 2 for a bad command line, an
unreadable sheet or trouble with the file, and 3 if the command was carried out but its output was
lost. A command that only looks ends quietly with 141 if its reader stops early, as `head` does. If
saving fails, the message says that the command may have been recorded, so check the book before you
repeat it.

## What's proved and what's tested

Proved, for every book:
- **Mix-ups.** An item is flagged exactly when a mix-up that hasn't been withdrawn names it or one of
  its ancestors, through any pool. `mixup` reports just the items whose labels were typed, and only
  `withdraw` takes a report out of force, and just the one whose number was typed.
- **Recording.** The book accepts a founding, transfer, backup or sample exactly when its name,
  sources and expiry meet the rules in NOTES.md. Each new item has the right kind, date, flies,
  parents, population and expiry. A transfer is one generation above its highest parent, and a backup
  or a sample is of that parent's own. The parents are just those whose labels were typed.
- **Restarts.** The book accepts one exactly when each backup is of that population, clean, on the
  shelf, unexpired on the restart's date and named once, they're all of one generation, and all of the
  population's bottles from after that date are void. `restart` uses the population, backups and date
  that were typed. Its bottles get the backups' generation, have them all as parents in the order typed,
  and become the population's only current ones. Other populations keep theirs. A later mix-up that
  reaches any of the backups flags all of those bottles. The backups' order changes neither whether the
  book accepts them, nor the count that the restart is compared with. No other command can make a
  bottle from a backup.
- **The best backup.** If there's a usable one, one is chosen. It has the population's minimum of
  flies if any usable one has. No other on its side of that minimum has a higher generation, or the
  same generation and more flies.
- **Labels.** No two items in a book have the same label. A label that's typed in any case finds its
  own item, and nothing else finds that item. No command's change to the book loses an item.
- **Reservations.** No item has a label that's still reserved or was cancelled. Only `record` can use
  or cancel a reservation, and it becomes an item of its own population and kind. A cancellation is
  final. Every other new label is numbered after all that have been given out.
- **Sheets.** Once a sheet is accepted, the book has each filled-in row's kind, date, parents and count
  under that row's label, or its cancellation. Recording it again then succeeds and changes nothing.
  A row's item meets the same rules for sources, generation and expiry as a transfer's or a backup's.
- **Discards and voids.** Recording never changes or removes an item. A discard or a void is a mark
  beside it, which only `discard`, `discard-expired`, `undo-discard` and `void` can change. A void is
  final, and is refused exactly when a mix-up in force names the item or it has a child that isn't
  void. A discard leaves a bottle marked as lost exactly when it was current or already lost.
- **Drops.** The severe drops that are found are exactly the generations whose bottles, less the lost
  ones, add up to a count that crosses one of the population's two limits. The only one that's held
  back is the newest, while a clean bottle of the generation before awaits its transfer. Each is
  dated by its earliest bottle. A restart is measured against the largest count among its backups'
  generations. A generation that has lost bottles and has no earlier flies is measured against its
  own count with them.
- **Transfers that are due.** The day's tasks schedule exactly the current, clean bottles that are
  old enough.
- **Exit codes.** Once a change has been saved without an error, the exit code is 0 or 3.

The proofs stop at those answers, and at the book in memory. These are only tested:
- Reading the command line and today's date, refusing a date in the future, and passing the other
  labels and options to the book, such as counts, dates and what to discard.
- Reading a sheet's CSV, which reservations `plan` makes, and which row stops a sheet. Also that a
  refused sheet saves nothing, and that a whole sheet is accepted and counted just as the same work
  would be by `transfer` and `backup`.
- All that's printed. That includes a trace's lists of what's affected, and each command's warnings
  of the drops that it brings to light.
- That splitting and pooling bottles doesn't change a population's counts, once all have caught up.
- That a founding that's entered after later transfers and restarts is judged as on its own day.
- The day's other tasks, a trace's advice, a tie between backups, and which backup or bottle a refused
  restart names.
- Saving. A command is recorded whole or not at all through kills, power losses and disk faults, and
  commands that run at once take turns. One whose save fails says that it may have been recorded.
- Size. With 60 populations of 500 generations (180,000 labels), each command takes about a second
  or less, though naming hundreds of labels in one takes longer. Measured by hand, a sheet of 500 rows
  takes up to 4 s if each is of another population. No test fails if they get slower.

Random lab histories play every command that changes a book, with pools, several bottles and work
dated earlier. They compare what's accepted, the drops, the warnings, the day's tasks and labels, the
sheets and the traces with a plain model's (src/commands.tests).

Each time the book is read, it's checked that every item's parents exist and come before it, that
only a founding or a restart leaves its parents' line, that no label's number is used twice or is still
to be given out, and that each mix-up, discard, void and reservation is of items in the book.
Other edits to the file by hand may not be noticed.
