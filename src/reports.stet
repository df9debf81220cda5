// What the commands print about labeled items.
import time { Date }
import unicode
import ./book { Book, Item, Kind }
import ./label { Id }

// The labels of all that a command has just added.
pub fn new_items(book: Book, first_new: Id) -> Text {
  item_table(book, ids_where(book, id => id >= first_new))
}

pub fn labels(book: Book, date: Date) -> Text {
  item_table(book, ids_where(book, id => book.items[id].made == date))
}

pub fn details(book: Book, id: Id) -> Text {
  children = ids_where(book, child => book.items[child].parents.has(id))
  item_table(book, [id])
    + section("Parents", item_table(book, book.items[id].parents))
    + section("Children", item_table(book, children))
}

// A heading and its indented lines, or nothing if there are no lines.
fn section(heading: Str, body: Str) -> Text {
  if body.is_empty() { return "" }
  "{heading}:\n" + body.lines().map(line => "  {line}\n").join("")
}

fn ids_where(book: Book, is_wanted: fn(Id) -> Bool) -> List<Id> {
  var ids = List<Id>()
  for id in 0..book.items.size {
    if is_wanted(id) { ids.push(id) }
  }

  ids
}

// One line for each item, which is also the text of its sticker.
fn item_table(book: Book, ids: [Id]) -> Text {
  unicode.format_table(ids.map(id => item_row(book.label(id), book.items[id])), [])
}

fn item_row(label: Str, item: Item) -> List<Text> {
  var row: List<Text> = [
    label,
    noun(item.kind),
    "gen {item.generation}",
    "{item.made}",
    fly_count(item.flies),
  ]
  remarks = remarks_on(item)
  if not remarks.is_empty() { row.push(remarks.join("; ")) }
  row
}

fn remarks_on(item: Item) -> List<Text> {
  var remarks = List<Text>()
  match item.kind {
    :backup(expires) => remarks.push("expires {expires}")
    :sample(note) => if not note.is_empty() { remarks.push(note) }
    :founder | :transferred => {}
  }

  remarks
}

table noun(kind: Kind) -> Str {
  :founder or :transferred => "bottle"
  :backup(_)               => "backup"
  :sample(_)               => "sample"
}

fn fly_count(flies: Int) -> Text { flies.with_noun("fly", "flies") }
