// What the commands print about labeled items.
import time { Date }
import unicode
import ./ancestry
import ./book { Book, Item, Kind, Removal }
import ./census { Total }
import ./label { Id }

// The labels of all that a command has just added.
pub fn new_items(book: Book, first_new: Id) -> Text {
  item_table(book, book.ids_where(id => id >= first_new))
}

pub fn labels(book: Book, date: Date) -> Text {
  item_table(book, book.ids_where(id => book.items[id].made == date and not book.removed.has(id)))
}

pub fn details(book: Book, id: Id) -> Text {
  item_table(book, [id])
    + section("Parents", item_table(book, book.items[id].parents))
    + section("Children", item_table(book, book.children(id)))
}

// A heading and its indented lines, or nothing if there are no lines.
pub fn section(heading: Str, body: Str) -> Text {
  if body.is_empty() { return "" }
  "{heading}:\n" + body.lines().map(line => "  {line}\n").join("")
}

// One line for each item, which is also the text of its sticker.
pub fn item_table(book: Book, ids: [Id]) -> Text {
  flags = ancestry.flags(book)
  unicode.format_table(ids.map(id => item_row(book, id, flags[id])), [])
}

fn item_row(book: Book, id: Id, is_flagged: Bool) -> List<Text> {
  item = book.items[id]
  var row: List<Text> = [
    book.label(id),
    noun(item.kind),
    "gen {item.generation}",
    "{item.made}",
    fly_count(item.flies),
  ]
  remarks = remarks_on(item, is_flagged, book.removed.get(id))
  if not remarks.is_empty() { row.push(remarks.join("; ")) }
  row
}

fn remarks_on(item: Item, is_flagged: Bool, removal: Removal?) -> List<Text> {
  var remarks = List<Text>()
  if is_flagged { remarks.push("FLAGGED") }
  if removal is some(reason) { remarks.push(adjective(reason)) }
  match item.kind {
    :backup(expires) => remarks.push("expires {expires}")
    :sample(note) => if not note.is_empty() { remarks.push(note) }
    :founder | :transferred | :restarted => {}
  }

  remarks
}

pub table noun(kind: Kind) -> Str {
  :founder or :transferred or :restarted => "bottle"
  :backup(_)                             => "backup"
  :sample(_)                             => "sample"
}

table adjective(removal: Removal) -> Str {
  :discarded or :lost => "discarded"
  :void               => "void"
}

// A count as a sticker or a proposal has it, such as "1,200 flies".
pub fn fly_count(flies: Int) -> Text { flies.with_noun("fly", "flies") }

// A count as a warning has it, such as "1200 flies". The missing comma is meant.
pub fn fly_count_without_commas(flies: Total) -> Text {
  if flies == 1 { "1 fly" } else { "{flies} flies" }
}
