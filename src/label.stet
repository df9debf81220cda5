// A label, such as C1-42, is a population's name and a serial number. The numbers run through the
// whole book, so a label with a mistyped name or number seldom belongs to anything else.

// An item's position in the book.
pub type Id = Size

// A population's name, which is typed as a part of every label.
pub type Name = Text
  where is_name(it), "has to be letters and digits, with - . or _ after the first"

fn is_name(text: Str) -> Bool {
  first = text.get(0) else return false
  (first.is_letter() or first.is_digit())
    and text.bytes.all(byte => byte.is_letter() or byte.is_digit() or byte is '-' | '.' | '_')
}

spec fn spelling(population: Str, id: Id) -> [u8] {
  population.bytes + "-" + signed_decimal(id + 1)
}

pub spec fn spells(typed: Str, population: Str, id: Id) -> Bool {
  spelling(population, id).equals_no_case_ascii(typed)
}

pub fn text(population: Str, id: Id) -> Text {
  claim result.bytes == spelling(population, id)

  "{population}-{id + 1}"
}

// Returns the position that a label names, without looking at its population.
pub fn id_in(label: Str) -> Id? {
  (_, some(digits)) = label.cut_last('-') else return none
  serial = try digits.to_int()
  Id.of(try serial.checked_sub(1))
}

// Whatever their populations are called, two items never have the same label.
pub proof fn labels_differ(population: Str, id: Id, other_population: Str, other_id: Id) {
  require id != other_id
  claim text(population, id) != text(other_population, other_id)
}

pub proof fn reads_back(population: Str, id: Id) { claim id_in(text(population, id)) == id }

// Only the population's name has letters, so the serial number was typed exactly.
pub proof fn reads_back_in_any_case(population: Str, id: Id, typed: Str) {
  claim if spells(typed, population, id) { id_in(typed) == id }
}

expect text("C1", 0) == "C1-1" and id_in("cold-2-17") == 16
expect id_in(each("C1", "C1-", "C1-0", "C1-x", "C1-99999999999999999999")) is none
expect is_name(each("C1", "3", "cold-2.a_b")) and not is_name(each("", "-a", "a b", "a\n"))
