// Puts back the leading zeros that a spreadsheet dropped.
import ./exceptions { Exceptions }
import ./numbers { Number }
import ./schemes { is_valid, passes_without_leading_zeros, table_of }

// How many digits a number should have, with its check digit.
pub type Width = Int where 2 <= it <= 100

spec fn is_short(number: Number, width: Width?) -> Bool {
  width is some(wanted) and number.digits.size < wanted
}

// The digits with enough zeros in front to make the width.
pub spec fn zero_filled(number: Number, width: Width?) -> List<u8> {
  "0".bytes.repeat(max((width else 0) - number.digits.size, 0)) + number.digits.bytes
}

pub spec fn is_valid_when_filled(number: Number, width: Width?) -> Bool {
  table_of(number.scheme).passes(zero_filled(number, width))
}

pub spec fn is_listed_when_filled(number: Number, width: Width?, list: Exceptions) -> Bool {
  is_short(number, width) and any listed in list.exceptions {
    listed.scheme == number.scheme and listed.digits.bytes == zero_filled(number, width)
  }
}

// A short number is padded, unless that would refuse one that may have been issued as it is.
pub spec fn needs_padding(number: Number, width: Width?, list: Exceptions) -> Bool {
  is_short(number, width)
    and (is_valid_when_filled(number, width)
      or not (list.exceptions.has(number)
        or (is_valid(number) and passes_without_leading_zeros(number))))
}

// Whether the number, just as it is, may be one that worked with the old module and still has to.
fn may_be_issued(number: Number, list: Exceptions) -> Bool {
  list.exceptions.has(number) or (is_valid(number) and passes_without_leading_zeros(number))
}

// Returns the number with zeros in front, or none if it isn't short.
fn filled(number: Number, width: Width?) -> Number? {
  claim (result is not none) == is_short(number, width)
  claim if result is some(longer) { longer.digits.bytes == zero_filled(number, width) }

  // Padding only ever adds zeros at the front.
  claim if result is some(longer) {
    longer.scheme == number.scheme
      and longer.digits.size == width
      and longer.digits.ends_with(number.digits)
      and every at in 0..longer.digits.size - number.digits.size { longer.digits[at] == '0' }
  }

  missing = (try width) - number.digits.size
  if missing <= 0 { return none }

  Number { scheme: number.scheme, digits: "0".repeat(missing) + number.digits }
}

// Returns the number with zeros in front, or none if it's to be checked as it came.
pub fn padded(number: Number, width: Width?, list: Exceptions) -> Number? {
  claim (result is not none) == needs_padding(number, width, list)
  claim if result is some(longer) {
    longer.scheme == number.scheme
      and longer.digits.bytes == zero_filled(number, width)
      and is_valid(longer) == is_valid_when_filled(number, width)
  }

  longer = try filled(number, width)

  // Padding mustn't lock out a customer whose number really is short.
  if not is_valid(longer) and may_be_issued(number, list) { return none }
  longer
}

// Returns the number with zeros in front, if it's short and the list has it that way.
pub fn listed_form(number: Number, width: Width?, list: Exceptions) -> Number? {
  claim (result is not none) == is_listed_when_filled(number, width, list)
  claim if result is some(longer) {
    longer.scheme == number.scheme and longer.digits.bytes == zero_filled(number, width)
  }

  longer = try filled(number, width)
  if list.exceptions.has(longer) { longer } else { none }
}
