// Traces mix-ups to their descendants. Flags are worked out from the ancestry and never stored, so
// they also reach what's recorded after a report.
import ./book { Book }
import ./label { Id }

// The item is one of the roots, or came from one through any number of steps.
pub spec fn descends(book: Book, roots: [Id], id: Id) -> Bool {
  decreases id

  id < book.items.size
    and (roots.has(id)
      or any parent in book.items[id].parents { parent < id and descends(book, roots, parent) })
}

pub spec fn is_reported(book: Book, id: Id) -> Bool {
  any mixup in book.mixups { not mixup.is_withdrawn and mixup.compromised.has(id) }
}

pub spec fn is_flagged(book: Book, id: Id) -> Bool { descends(book, reported(book), id) }

// Says of each item whether it descends from one of the roots.
pub fn descendants(book: Book, roots: [Id]) -> List<Bool> {
  claim result.size == book.items.size
  claim every id in 0..book.items.size { result[id] == descends(book, roots, id) }

  root_set = Set.of(roots)
  var marks = List<Bool>()
  for id, item in book.items {
    invariant every done in 0..id { marks[done] == descends(book, roots, done) }

    marks.push(root_set.has(id) or item.parents.any(parent => marks[parent]))
  }

  marks
}

// The items that are named by the mix-ups in force.
pub fn reported(book: Book) -> List<Id> {
  claim every id: Id { result.has(id) == is_reported(book, id) }

  book.mixups.filter(mixup => not mixup.is_withdrawn).flat_map(mixup => mixup.compromised)
}

// Says of each item whether any mix-up has reached it.
pub fn flags(book: Book) -> List<Bool> {
  claim result.size == book.items.size
  claim every id in 0..book.items.size { result[id] == is_flagged(book, id) }

  descendants(book, reported(book))
}

// A mix-up is never lost along the way. If a line of descent starts at a reported item, all of it
// is flagged, whatever else was pooled in.
pub proof fn whole_line_is_flagged(book: Book, line: [Id]) {
  require line.size > 0 and is_reported(book, line[0])
  require every id in line { id < book.items.size }
  require every step in 1..line.size { book.items[line[step]].parents.has(line[step - 1]) }
  claim every id in line { flags(book)[id] }

  if line.size > 1 { whole_line_is_flagged(book, line[..line.size - 1]) }
}

// Descent depends on the items alone, and not on what has been discarded.
pub proof fn descends_alike(book: Book, other: Book, roots: [Id], id: Id) {
  require other.items == book.items
  claim descends(other, roots, id) == descends(book, roots, id)
  decreases id

  prove every parent in 0..id {
    descends(other, roots, parent) == descends(book, roots, parent)
  } by {
    descends_alike(book, other, roots, parent)
  }
}
