// The command line. The comments on its types are the text of --help.
import cli
import time { Date }
import ./book { Counts, Days, Flies, Percent }
import ./label { Name }

// Keeps the ancestry of fruit fly populations, traces mix-ups and finds clean backups.
pub data Options {
  book: cli.File?,  // the book's file (default: $FLYBOOK, or else flybook.json)
  command: Command,
}

pub Options is cli.Cli { book as "--book FILE", command as "COMMAND" }

pub type Command =
  | init  // start an empty book
  | found(name: Name, Found, CareOptions)  // start a population at generation 0
  | transfer(parents: Labels, Transfer)  // record a transfer from these bottles to fresh ones
  | backup(bottles: Labels, Backup)  // retain flies from these bottles as a backup
  | plan(populations: List<Text>, Plan)  // reserve labels for what's due, and print their sheet
  | record(file: cli.File)  // record a sheet from plan, with a count in flies or - to cancel
  | sample(label: Text, Sample)  // record flies that were taken for study
  | mixup(compromised: Labels, Report)  // report a mix-up in these bottles, and trace it
  | mixups  // list the mix-ups
  | trace(mixup: Int)  // trace a mix-up again, by its number
  | withdraw(mixup: Int)  // take back a mix-up that was a false alarm
  | restart(population: Text, Restart)  // restart a population from one or more clean backups
  | discard(labels: Labels)  // record that these were thrown away or used up
  | discard_expired  // record that every expired backup was thrown away
  | undo_discard(labels: Labels)  // take back a discard
  | void(labels: Labels)  // strike out records that were made by mistake
  | show(label: Text)  // print what a label is, and its parents and children
  | care(population: Text, CareOptions)  // print or change how a population is looked after
  | history(population: Text)  // print a population's count for each generation
  | drops  // list every severe drop
  | status  // list each population's generation, bottles and best backup
  | today(Day)  // print today's tasks, warnings and labels
  | labels(Day)  // print the labels of all that was made today

pub fn only_looks(command: Command) -> Bool {
  command is :mixups
    | :trace(_)
    | :show(_)
    | :history(_)
    | :drops
    | :status
    | :today(_)
    | :labels(_)
}

pub type Labels = List<Text> where it.size > 0

pub data CareOptions {
  transfer_days: Days?,    // the days between transfers (at first 14)
  backup_days: Days?,      // the days that a new backup lasts (at first 42)
  min_flies: Flies?,       // a generation with fewer flies is a severe drop (at first 50)
  drop_percent: Percent?,  // and so is one that has lost this share (at first 50)
}

pub CareOptions is cli.Cli

pub data Found {
  from: List<Text>,  // a bottle of another population that the founders came from
  flies: Counts,     // the flies in a fresh bottle; repeat it for each bottle
  date: Date?,       // when it was done, if not today
}

pub Found is cli.Cli { from as "--from LABEL", flies as "-n --flies N" }

pub data Transfer {
  flies: Counts,         // the flies in a fresh bottle; repeat it for each bottle
  backups: List<Flies>,  // the flies retained from the parents as a backup; repeat it for each
  date: Date?,           // when it was done, if not today
}

pub Transfer is cli.Cli { flies as "-n --flies N", backups as "--backup N" }

pub data Backup {
  flies: Counts,   // the flies in the backup; repeat it for each backup
  expires: Date?,  // the last day that it can be used (default: by the population's backup days)
  date: Date?,     // when it was done, if not today
}

pub Backup is cli.Cli { flies as "-n --flies N" }

pub data Plan {
  date: Date?,   // the day of the work, if not today
  pool: Bool,    // make each fresh bottle from all of its population's due bottles
  backup: Bool,  // also reserve a backup for each parent, or one for the pool
}

pub Plan is cli.Cli

pub data Sample {
  flies: Flies,  // the flies in the sample
  note: Text?,   // what it's for, or where it's kept
  date: Date?,   // when it was done, if not today
}

pub Sample is cli.Cli { flies as "-n --flies N" }

pub data Report {
  note: Text?,  // what was found
}

pub Report is cli.Cli

pub data Restart {
  from: Labels,   // a backup that the flies came from; repeat it to pool several of one generation
  flies: Counts,  // the flies in a fresh bottle; repeat it for each bottle
  date: Date?,    // when it was done, if not today
}

pub Restart is cli.Cli { from as "--from LABEL", flies as "-n --flies N" }

pub data Day {
  date: Date?,  // another day than today
}

pub Day is cli.Cli
