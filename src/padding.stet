// Puts back the leading zeros that a spreadsheet dropped.
import ./numbers { Number }

// How many digits a number should have, with its check digit.
pub type Width = Int where 2 <= it <= 100

// Returns the number with zeros in front, or none if it's to be checked as it came.
pub fn padded(number: Number, width: Width?) -> Number? {
  missing = (try width) - number.digits.size
  if missing <= 0 { return none }

  Number { scheme: number.scheme, digits: "0".repeat(missing) + number.digits }
}
