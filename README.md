# flybook

flybook is a generation book for an evolution lab that keeps many fruit fly populations apart. It
records each transfer to fresh bottles and the backups and samples that are taken, warns of severe
drops, and prints the day's tasks and labels. When a mix-up is reported, it lists all that descends
from it, and proposes the best clean backup for each population to restart from.

Build it with `stet build -o flybook`, and put that file on your PATH.

## The words that it uses

- An *item* is a bottle, a backup or a sample. Each has a *label*, such as C1-5, which is its
  population's name and a number that runs through the whole book.
- An item is *flagged* if a mix-up names it or anything that it came from. Otherwise it's *clean*.
- An item is *discarded* once it's thrown away or used up, and *void* if its record was a mistake.
- A bottle is *current* until it's transferred, discarded, voided or *retired*. A restart retires all
  of its population's other bottles. A bottle that's discarded while it's current is *lost*.
- A backup is *usable* by its own population from the day it's made through its expiry date, if it's
  clean and isn't discarded or void.

## A first book

The examples on this page follow on from each other, in an empty folder. They were run on 2027-01-08,
so you'll see your own date in its place. Each `-n` is one fresh bottle, and gives its number of flies.

This founds a population in two bottles, transfers each, retains a backup from the second, and then
pools them. Each command prints the labels for what it has recorded.

```console
$ flybook init
Started an empty book.
$ flybook found C1 -n 200 -n 200
C1-1  bottle  gen 0  2027-01-08  200 flies
C1-2  bottle  gen 0  2027-01-08  200 flies
$ flybook transfer C1-1 -n 210
C1-3  bottle  gen 1  2027-01-08  210 flies
$ flybook transfer C1-2 -n 190 --backup 120
C1-4  bottle  gen 1  2027-01-08  190 flies
C1-5  backup  gen 0  2027-01-08  120 flies  expires 2027-02-19
$ flybook transfer C1-3 C1-4 -n 400
C1-6  bottle  gen 2  2027-01-08  400 flies
$ flybook sample C1-6 -n 30 --note "freezer 2"
C1-7  sample  gen 2  2027-01-08  30 flies  freezer 2
```

Each morning, `flybook today` lists the tasks, the warnings and that day's labels.

## A mix-up and a restart

Suppose that C1-3 turns out to have had strangers in it.

```console
$ flybook mixup C1-3 --note "white eyes"
Mix-up 1 in C1-3, reported 2027-01-08: white eyes
Affected bottles:
  C1-3  bottle  gen 1  2027-01-08  210 flies  FLAGGED
  C1-6  bottle  gen 2  2027-01-08  400 flies  FLAGGED
Affected samples:
  C1-7  sample  gen 2  2027-01-08  30 flies  FLAGGED; freezer 2
What to do:
  C1: restart from C1-5 at generation 0 (120 flies, expires 2027-02-19)
$ flybook restart C1 --from C1-5 -n 120
C1-8  bottle  gen 0  2027-01-08  120 flies
C1: severe drop at generation 0 on 2027-01-08, from 400 to 120 flies
```

The restart is recorded, and its last line is a warning. The backup's generation had 400 flies, and the
population now goes on with only 120.

To tip several backups together, repeat `--from`. Each must be usable, and all must be of the same
generation. Every fresh bottle has them all as parents.

```console
$ flybook found A -n 100
A-9  bottle  gen 0  2027-01-08  100 flies
$ flybook backup A-9 -n 30 -n 35 -n 40
A-10  backup  gen 0  2027-01-08  30 flies  expires 2027-02-19
A-11  backup  gen 0  2027-01-08  35 flies  expires 2027-02-19
A-12  backup  gen 0  2027-01-08  40 flies  expires 2027-02-19
$ flybook restart A --from A-10 --from A-11 --from A-12 -n 55 -n 50
A-13  bottle  gen 0  2027-01-08  55 flies
A-14  bottle  gen 0  2027-01-08  50 flies
```

A restart can't be dated before any of its population's bottles that isn't void. A population that
was derived before its source's restart can be entered after it, with `found --from` and `--date`.

## A day from one sheet

`plan` reserves labels for the transfers that are due, so the bottles can be labeled before flies go in.
It plans for the populations that you name, or else for all of them. Here, `--date` gives earlier days,
so that a transfer is due.

```console
$ flybook found B -n 200 -n 200 --date 2026-01-01
B-15  bottle  gen 0  2026-01-01  200 flies
B-16  bottle  gen 0  2026-01-01  200 flies
$ flybook plan B --pool --backup --date 2026-01-15 > day.csv
$ cat day.csv
label,kind,gen,date,from,flies,note
B-17,bottle,1,2026-01-15,B-15 B-16,,
B-18,bottle,1,2026-01-15,B-15 B-16,,
B-19,backup,0,2026-01-15,B-15 B-16,,
```

Each due bottle gets one fresh bottle. With `--pool`, each of those comes from all of its population's
due bottles. `--backup` adds a backup for each parent, or one for the pool. `note` says `FLAGGED` if a
parent is.

In `flies`, put a count, or `-` to cancel the label for good, or leave it blank for later. Correct
`date` and `from` if the work went differently. Edit day.csv to read like this, and then record it.

```csv
label,kind,gen,date,from,flies,note
B-17,bottle,1,2026-01-15,B-15 B-16,190,
B-18,bottle,1,2026-01-15,B-15 B-16,210,
B-19,backup,0,2026-01-15,B-15 B-16,-,
```

```console
$ flybook record day.csv
B-17  bottle  gen 1  2026-01-15  190 flies
B-18  bottle  gen 1  2026-01-15  210 flies
Cancelled B-19
```

`record` enters the rows in order, by the rules of `transfer` and `backup`. It skips those that the book
already has, so a sheet can be entered in stages. One bad row stops the whole sheet, and the message
gives its line.

Until it's recorded, a reservation isn't counted, its parents stay due, and other commands refuse its
label. `transfer` refuses a bottle whose transfer is planned, until you record or cancel those rows.

A sheet has all of its populations' open reservations, old and new, so `plan` also reprints one that's
mislaid. `--pool`, `--backup` and `--date` apply only to new rows. `plan` names the others on standard
error, as `already reserved, and unchanged`. Correct their `date` and `from` on the sheet, or cancel
them and plan again.

## Commands

| To | Run |
|-|-|
| Start a book | `init` |
| Record work | `found`, `transfer`, `backup`, `sample`, `restart`, `discard`, `discard-expired` |
| Reserve labels, and record their sheet | `plan`, `record` |
| Deal with a mix-up | `mixup`, `mixups`, `trace` |
| Mend a mistake | `void` a record, `undo-discard`, `withdraw` a mix-up |
| Look | `today`, `labels`, `status`, `history`, `drops`, `show` |
| Change a population's schedule and limits | `care` |

`flybook COMMAND --help` lists the options, and `--date` records an earlier day's work. Until `care`
changes them, transfers are due every 14 days and backups last 42. NOTES.md has the finer rules.

The book is the file that `--book` or `FLYBOOK` names, or else flybook.json. Several people can use
it at once on one machine.

The exit code is 0 for success, 1 if the book refuses the command, 2 for a bad command line, an
unreadable sheet or trouble with the file, and 3 if the command was carried out but its output was
lost. A command that only looks ends quietly with 141 if its reader stops early, as `head` does.

## Severe drops

A drop is severe if a generation has lost half of the flies, or has fewer than 50. `care` can give a
population its own percentage and minimum.

A lost bottle is still shown as `discarded`, but no longer counts in its generation, unless
`undo-discard` puts it back. Discarding a bottle that was transferred or retired changes no count. A
generation is compared with the previous one, including that one's lost bottles. If it has lost bottles
of its own, and was the larger with them, it's compared with that count instead.

A backup with fewer flies than the minimum is proposed only if no usable one has enough, but `restart`
still accepts it.

## Limits that a lab needs to know

**Entering work**
- An interrupted command may have been recorded though it printed nothing, so check the book before you
  repeat it. The same goes for a save that fails, whose message says so.
- Only a planned transfer is protected from being entered twice. One that's typed again, or after its
  row is recorded, counts again if it has the same date, and that can hide a drop.
- A wrong count or a missing parent is mended only by a void, which costs the label. Whatever came from
  that item has to be voided too.
- A mix-up that's reported in a sample doesn't flag the sample's source. If that's compromised too,
  name it as well.

**Warnings of drops**
- Dead bottles count as a drop only if they're discarded before the restart is entered.
- A flagged bottle counts until it's discarded.
- A lost bottle belongs to its own generation alone, even if it had fallen behind the rest. So a loss
  that's split between discards and a transfer is sure to warn only if the parents are of one generation.
- The newest generation isn't judged while a clean bottle of the previous one awaits its transfer,
  however late that is.
- A restart's count is that of its fresh bottles, so restarting a backup of 2 flies as 200 doesn't warn
  that it came through just 2.
- One loss can be reported again for the next generation or a restart, if the population hasn't regrown.
- Ending an experiment by discarding its bottles reads as a drop to 0.
- A pool that's only partly entered from its sheet can warn of a drop, until the rest is in.

**Sheets**
- A sheet doesn't say which book it's from. Another book that has reserved the same labels can accept it.
- Every cell has to fit on one line, even a note. A bare `"` opens a quote, so it can't be used as a
  ditto mark.

**The book's file**
- An older copy of the book doesn't know the labels that were issued since, so going back to one would
  issue them again. Share the book by its path or a symbolic link, since a hard link becomes such a copy
  at the next save.
- Books from before `plan` open with their labels unchanged, but those older versions of the program
  refuse a book that this one has saved.
- An edit to the file by hand may not be noticed.

## What's proved and what's tested

The rules in the first list are proved, for every book. Reading what you type, printing and saving are
only tested. `stet prove --thorough` checks the proofs, and `stet test --thorough --scripts` runs the
tests.

### Proved

- **Mix-ups.** An item is flagged exactly when a mix-up that hasn't been withdrawn names it or one of
  its ancestors, through any pool. `mixup` reports just the items whose labels were typed. Only
  `withdraw` takes a report back, and just the one whose number was typed.
- **Recording.** The book accepts a founding, transfer, backup or sample exactly when its name,
  sources and expiry meet the rules in NOTES.md, and it isn't a founding dated before 1900. Each new
  item has the right kind, date, flies, population and expiry, and its parents are just those whose
  labels were typed. A transfer is one generation above its highest parent. A backup or a sample keeps
  that parent's generation. No item is dated before 1900, unless the book already had one that was.
- **Restarts.**
  - The book accepts one exactly when its backups are all usable on its date, named once and of one
    generation, and the population has no bottle dated later, void ones aside.
  - `restart` uses the population, backups and date that were typed. Its bottles get the backups'
    generation, and have them all as parents in the order typed.
  - Those bottles become the population's only current ones. Other populations keep theirs.
  - A later mix-up that reaches any of the backups flags all of those bottles.
  - The backups' order changes neither whether the book accepts them, nor the count that the restart
    is compared with.
  - No other command can make a bottle from a backup.
- **The best backup.** If there's a usable backup, a usable one is chosen. Those with at least the
  population's minimum of flies come first. Then the highest generation wins, and then the most flies.
- **Labels.** No two items in a book have the same label. An item is found by its label, in upper or
  lower case, and by no other. No command's change to the book loses or alters an item.
- **Reservations.** No item has a label that's still reserved or was cancelled. Only `record` can use
  or cancel a reservation. One that's used becomes an item of the population and kind that it was
  reserved for. A cancellation is final. Every other new label is numbered after all that have been
  given out. `transfer` never accepts a parent of an open bottle reservation.
- **Sheets.** Once a sheet is accepted, the book has each filled-in row's kind, date, parents and count
  under that row's label, or its cancellation. If that record had been voided, it stays void. Recording
  the sheet again succeeds and changes nothing. A row's item meets the same rules for sources,
  generation and expiry as a transfer's or a backup's.
- **Discards and voids.** Each is a mark beside an item, which only `discard`, `discard-expired`,
  `undo-discard` and `void` can change. A void is final. It's refused exactly when a mix-up that hasn't
  been withdrawn names the item, or the item has a child that isn't void. A discard leaves a bottle
  marked as lost exactly when it was current or already lost.
- **Drops.** A generation is found to be a severe drop exactly when its count is below the population's
  minimum, or has fallen by at least its percentage. The one exception is the newest generation, which
  isn't judged while a clean bottle of the previous one awaits its transfer.
  - A generation's count leaves out its lost bottles. It includes any older bottle that skipped it on
    the way to a pool. Its date is that of its earliest bottle.
  - The fall is measured from the previous generation, or for a restart, from the largest of its
    backups' generations. Those are counted with their lost bottles.
  - If the generation has itself lost bottles, and its own count with them is larger, the fall is
    measured from that.
  - A discard never stops a generation from being a severe drop.
- **Transfers that are due.** The day's tasks schedule exactly the current, clean bottles that are
  old enough.
- **Exit codes.** Once a change to an existing book has been saved without an error, the exit code
  is 0 or 3, unless a signal such as Ctrl-C stops the command.

The proofs stop at those answers, and at the book in memory. They don't rule out a crash.

### Only tested

- The command line and today's date are read correctly, and a date in the future is refused.
- A command passes counts, dates, what to discard and its other options to the book unchanged, and
  doesn't itself refuse good work.
- A sheet's CSV is read correctly, and no line of it is read as part of another row.
- `plan` makes the right reservations, and the right row stops a sheet. A blank row stays reserved, and
  a refused sheet or transfer saves nothing. A whole sheet is accepted and counted just as the same work
  would be by `transfer` and `backup`, had it not been planned.
- All that's printed is only tested. That includes a mix-up's labels, a trace's lists of what's
  affected, which drops each command warns of, the counts and date in a warning, and which reservations
  `plan` or a refused `transfer` names.
- A loss that would warn in one transfer from a single generation also warns when it's split between
  discards and that transfer, in either order.
- Splitting and pooling bottles doesn't change a population's counts, once all have caught up.
- A founding that's entered after later transfers and restarts is judged as on its own day.
- The day's other tasks and a trace's advice are right, a tie between backups goes to the last recorded,
  and a refused restart names the right backup or bottle.
- A command is recorded whole or not at all through kills, power losses and disk faults, and commands
  that run at once take turns. One whose save fails says that it may have been recorded.
- With 60 populations of 500 generations (180,000 labels), each command takes about a second or less,
  though naming hundreds of labels in one takes longer. Measured by hand, a sheet of 500 rows takes up
  to 4 s if each is of another population. No test fails if they get slower.

The tests in src/scenes run the whole program, with a file for each subject. Those in
src/commands.tests play random lab histories of every command that changes a book, with pools, several
bottles and work dated earlier. They compare what's accepted, the drops, the warnings, the day's tasks
and labels, the sheets and the traces with a plain model's, which is in src/model. test/readme.py runs
the examples on this page.

### Checked each time the book is read

The program checks that every item's parents exist and come before it, and that it carries on from the
same founding or restart as they do, unless it begins one. It also checks that no label's number
is used twice or is still to be given out, and that each mix-up, discard, void and reservation is of
items in the book.
