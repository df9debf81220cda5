// A label, such as C1-42, is a population's name and a serial number. The numbers run through the
// whole book, so a label with a mistyped name or number seldom belongs to anything else.

// An item's position in the book, which is the order that it was recorded in.
pub type Id = Size

// The number in a label. Numbers are given out in order, but needn't be recorded in that order.
pub type Serial = Int where it >= 1

// A population's name, which is typed as a part of every label.
pub type Name = Text
  where is_name(it), "has to be letters and digits, with - . or _ after the first"

fn is_name(text: Str) -> Bool {
  first = text.get(0) else return false
  (first.is_letter() or first.is_digit())
    and text.bytes.all(byte => byte.is_letter() or byte.is_digit() or byte is '-' | '.' | '_')
}

spec fn spelling(population: Str, serial: Serial) -> [u8] {
  population.bytes + "-" + signed_decimal(serial)
}

pub spec fn spells(typed: Str, population: Str, serial: Serial) -> Bool {
  spelling(population, serial).equals_no_case_ascii(typed)
}

pub fn text(population: Str, serial: Serial) -> Text {
  claim result.bytes == spelling(population, serial)

  "{population}-{serial}"
}

// Returns a label's number, without looking at its population.
pub fn serial_in(label: Str) -> Serial? {
  (_, some(digits)) = label.cut_last('-') else return none
  Serial.of(try digits.to_int())
}

// Whatever their populations are called, two numbers never make the same label.
pub proof fn labels_differ(population: Str, serial: Serial, other_population: Str, other: Serial) {
  require serial != other
  claim text(population, serial) != text(other_population, other)
}

// Only the population's name has letters, so the serial number was typed exactly.
pub proof fn reads_back_in_any_case(population: Str, serial: Serial, typed: Str) {
  claim if spells(typed, population, serial) { serial_in(typed) == serial }
}

expect text("C1", 1) == "C1-1" and serial_in("cold-2-17") == 17
expect serial_in(each("C1", "C1-", "C1-0", "C1-x", "C1-99999999999999999999")) is none
expect is_name(each("C1", "3", "cold-2.a_b")) and not is_name(each("", "-a", "a b", "a\n"))
