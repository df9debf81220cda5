// The proof that a discard never hides a severe drop, for the claim in Book.discard.
import ./ancestry
import ./book { Book }
import ./drop_rule {
  baseline_total, has_dropped, is_first, is_newest_generation, lost_total, original_total,
  remaining_total, source_total,
}
import ./label { Id }
import ./stock

// Nothing has changed but that some items were discarded, and only current bottles were marked as
// lost.
spec fn only_discards(before: Book, after: Book) -> Bool {
  after.items == before.items
    and after.mixups == before.mixups
    and identical(after.populations, before.populations)
    and every id, item in before.items {
      after.removed.get(id) == before.removed.get(id)
        or (not before.removed.has(id) and after.removed.get(id) is some(:discarded))
        or (stock.is_current_bottle(before, item.population, id)
          and after.removed.get(id) is some(:lost))
    }
}

// The flies that leave a generation's remaining count all join its lost count.
proof fn discards_become_losses(
  before: Book,
  after: Book,
  population: Str,
  line: Id,
  number: Int,
  end: Int,
) {
  require only_discards(before, after)
  claim remaining_total(after, population, line, number, end)
    <= remaining_total(before, population, line, number, end)
  claim remaining_total(after, population, line, number, end)
      + lost_total(after, population, line, number, end)
    == remaining_total(before, population, line, number, end)
      + lost_total(before, population, line, number, end)

  if end > 0 {
    discards_become_losses(before, after, population, line, number, end - 1)
  }
}

// A discard can only lower a generation's remaining count, raise its baseline, or end its wait.
pub proof fn discards_keep_drop(before: Book, after: Book, population: Str, first: Id) {
  require only_discards(before, after) and has_dropped(before, population, first)
  require ancestry.reported(before) returns _ and ancestry.reported(after) returns _
  claim has_dropped(after, population, first)

  // Original counts stay as they were.
  bottle = before.items[first]
  discards_become_losses(
    before, after, population, bottle.line, bottle.generation, before.items.size,
  )
  prove every line: Id, number: Int {
    original_total(after, population, line, number)
      == original_total(before, population, line, number)
  } by {
    discards_become_losses(before, after, population, line, number, before.items.size)
  }

  prove source_total(after, population, first) == source_total(before, population, first)
  prove baseline_total(after, population, first) >= baseline_total(before, population, first)

  // No bottle begins to await its transfer.
  prove every id: Id {
    is_first(after, population, id) == is_first(before, population, id)
  }

  prove ancestry.reported(after) == ancestry.reported(before)
  prove every id: Id {
    ancestry.is_flagged(after, id) == ancestry.is_flagged(before, id)
  } by {
    ancestry.descends_alike(before, after, ancestry.reported(before), id)
  }

  prove every id: Id, child: Id {
    stock.is_transfer_from(after, id, child) == stock.is_transfer_from(before, id, child)
  }

  prove every id: Id {
    stock.is_bottle_of(after, population, id) == stock.is_bottle_of(before, population, id)
  }

  prove every line: Id {
    stock.is_current_line(after, population, line)
      == stock.is_current_line(before, population, line)
  }

  prove every id: Id {
    if stock.is_current_bottle(after, population, id) {
      stock.is_current_bottle(before, population, id)
    }
  }

  prove is_newest_generation(after, population, first)
    == is_newest_generation(before, population, first)

  // Nor does the count at which the fall becomes severe go down.
  percent = before.populations[population].drop_percent
  prove (100 - percent) * baseline_total(after, population, first)
    >= (100 - percent) * baseline_total(before, population, first)
}
