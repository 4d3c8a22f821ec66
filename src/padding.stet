// Puts back the leading zeros that a spreadsheet dropped, and decides which form of a number
// `check` judges and which it shows.
import ./exceptions { Exceptions, Verdict }
import ./numbers { Number }
import ./schemes { is_valid, passes_without_leading_zeros, table_of }

// How many digits a number should have, with its check digit.
pub type Width = Int where 2 <= it <= 100

spec fn is_short(number: Number, width: Width?) -> Bool {
  width is some(wanted) and number.digits.size < wanted
}

// The digits with enough zeros in front to make the width.
pub spec fn zero_filled(number: Number, width: Width?) -> List<u8> {
  "0".bytes.repeat(max((width else 0) - number.digits.size, 0)) + number.digits.bytes
}

pub spec fn is_valid_when_filled(number: Number, width: Width?) -> Bool {
  table_of(number.scheme).passes(zero_filled(number, width))
}

pub spec fn is_listed_when_filled(number: Number, width: Width?, list: Exceptions) -> Bool {
  is_short(number, width) and any listed in list.exceptions {
    listed.scheme == number.scheme and listed.digits.bytes == zero_filled(number, width)
  }
}

// A short number is padded, unless that would refuse one that may have been issued as it is.
pub spec fn needs_padding(number: Number, width: Width?, list: Exceptions) -> Bool {
  is_short(number, width)
    and (is_valid_when_filled(number, width)
      or not (list.exceptions.has(number)
        or (is_valid(number) and passes_without_leading_zeros(number))))
}

// Whether the number, just as it is, may be one that worked with the old module and still has to.
fn may_be_issued(number: Number, list: Exceptions) -> Bool {
  list.exceptions.has(number) or (is_valid(number) and passes_without_leading_zeros(number))
}

// Returns the number with zeros in front, or none if it isn't short.
fn filled(number: Number, width: Width?) -> Number? {
  claim (result is not none) == is_short(number, width)
  claim if result is some(longer) { longer.digits.bytes == zero_filled(number, width) }

  // Padding only ever adds zeros at the front.
  claim if result is some(longer) {
    longer.scheme == number.scheme
      and longer.digits.size == width
      and longer.digits.ends_with(number.digits)
      and every at in 0..longer.digits.size - number.digits.size { longer.digits[at] == '0' }
  }

  missing = (try width) - number.digits.size
  if missing <= 0 { return none }

  Number { scheme: number.scheme, digits: "0".repeat(missing) + number.digits }
}

// The verdict on a number, and its padded form if its line is to show that.
pub data Ruling { verdict: Verdict, padded: Number? }

pub fn ruling_on(number: Number, width: Width?, list: Exceptions) -> Ruling {
  claim if needs_padding(number, width, list) {
    result.verdict == if is_valid_when_filled(number, width) { :valid } else { :refused }
  } else {
    result.verdict == list.verdict(number)
  }

  claim (result.padded is not none)
    == (needs_padding(number, width, list)
      or (is_valid(number) and is_listed_when_filled(number, width, list)))
  claim if result.padded is some(longer) {
    longer.scheme == number.scheme and longer.digits.bytes == zero_filled(number, width)
  }

  longer = filled(number, width) else return Ruling { verdict: list.verdict(number), padded: none }

  // The padded form is judged by its table alone, since an exception covers only its own number.
  if is_valid(longer) { return Ruling { verdict: :valid, padded: longer } }
  if not may_be_issued(number, list) { return Ruling { verdict: :refused, padded: longer } }

  // Padding mustn't lock out a customer whose number really is short, so it's judged as it came. If
  // it needs no exception, and its padded form is listed, it's shown as it is on the list.
  verdict = list.verdict(number)
  is_shown_whole = verdict is :valid and list.exceptions.has(longer)
  Ruling { verdict, padded: if is_shown_whole { longer } else { none } }
}
