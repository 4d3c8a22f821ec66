// What a customer number is made of.
import json { Json }

pub type Scheme = luhn | mod11 | weighted731 | verhoeff

// A number after cleaning. It's kept as text, because its leading zeros are part of it.
pub type Digits = Text where it.size > 0 and it.bytes.all(byte => byte.is_digit()), "must be digits"

pub type Digit = Int where 0 <= it <= 9

pub fn digit_at(digits: Digits, at: Size) -> Digit {
  require at < digits.size

  Int(digits[at] - '0')
}

// The same digits under another scheme are another number.
pub data Number { scheme: Scheme, digits: Digits }

pub Number is Json

pub Number is Shown {
  fn text(self) -> Text { "{@scheme.name} {@digits}" }
}

spec fn has_zeros_before(longer: [u8], shorter: [u8]) -> Bool {
  longer.size > shorter.size
    and longer.ends_with(shorter)
    and every at in 0..longer.size - shorter.size { longer[at] == '0' }
}

// One is the other with zeros in front, so a spreadsheet or `--width` can turn it into the other.
pub spec fn differ_only_by_zeros(a: Number, b: Number) -> Bool {
  a.scheme == b.scheme
    and (has_zeros_before(a.digits, b.digits) or has_zeros_before(b.digits, a.digits))
}

// A number that's all zeros keeps its last one.
pub fn Number.without_leading_zeros(self) -> Number {
  claim result == self or (result.scheme == @scheme and has_zeros_before(@digits, result.digits))
  claim result.digits.size == 1 or result.digits[0] != '0'

  zeros = @digits[..@digits.size - 1].skip(0, "0")
  Number { scheme: @scheme, digits: Digits(@digits[zeros..]) }
}

pub proof fn same_without_zeros(a: Number, b: Number) {
  claim (a.without_leading_zeros() == b.without_leading_zeros())
    == (a == b or differ_only_by_zeros(a, b))
}
