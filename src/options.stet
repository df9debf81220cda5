// The command line. The comments on its types are the text of --help.
import cli
import time { Date }
import ./book { Counts, Days }
import ./label { Name }

// Keeps the ancestry of fruit fly populations, traces mix-ups and finds clean backups.
pub data Options {
  book: cli.File?,  // the book's file (default: $FLYBOOK, or else flybook.json)
  command: Command,
}

pub Options is cli.Cli { book as "--book FILE", command as "COMMAND" }

pub type Command =
  | init                      // start an empty book
  | found(name: Name, Found)  // start a population at generation 0
  | labels(Day)               // print the labels of all that was made today

pub data Found {
  flies: Counts,         // the flies in a fresh bottle; repeat it for each bottle
  transfer_days: Days?,  // the days between transfers (default: 14)
  date: Date?,           // when it was done, if not today
}

pub Found is cli.Cli { flies as "-n --flies N" }

pub data Day {
  date: Date?,  // another day than today
}

pub Day is cli.Cli
