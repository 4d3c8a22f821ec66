// Puts back the leading zeros that a spreadsheet dropped.
import ./exceptions { Exceptions }
import ./numbers { Number }
import ./schemes { is_valid, passes_without_leading_zeros }

// How many digits a number should have, with its check digit.
pub type Width = Int where 2 <= it <= 100

// Whether the number, just as it is, may be one that worked with the old module and still has to.
fn may_be_issued(number: Number, list: Exceptions) -> Bool {
  list.exceptions.has(number) or (is_valid(number) and passes_without_leading_zeros(number))
}

// Returns the number with zeros in front, or none if it's to be checked as it came.
pub fn padded(number: Number, width: Width?, list: Exceptions) -> Number? {
  missing = (try width) - number.digits.size
  if missing <= 0 { return none }

  longer = Number { scheme: number.scheme, digits: "0".repeat(missing) + number.digits }

  // Padding mustn't lock out a customer whose number really is short.
  if not is_valid(longer) and may_be_issued(number, list) { return none }
  longer
}
