// Gives new numbers their check digits, and lists them.
import ./entries { NumberLine }
import ./schemes

// Each body has one number, in order, which is valid and is the body with one more digit.
pub spec fn are_completions_of(bodies: [NumberLine], lines: [NumberLine]) -> Bool {
  lines.size == bodies.size and every at, line in lines {
    number = line.number
    line.line_number == bodies[at].line_number
      and schemes.is_valid(number)
      and number.scheme == bodies[at].number.scheme
      and number.digits[..number.digits.size - 1] == bodies[at].number.digits
  }
}

// Gives each body its check digit.
pub fn complete_all(edit lines: List<NumberLine>) {
  claim are_completions_of(old lines, lines)

  for edit line in lines { line.number = schemes.complete(line.number) }
}

pub spec fn listing(lines: [NumberLine]) -> List<u8> {
  lines.flat_map(line => "{line.number.scheme.name} {line.number.digits}\n".bytes)
}

pub fn listing_of(lines: [NumberLine]) -> Text {
  claim result == listing(lines)

  var text = ""
  for line in lines { text.add("{line.number}\n") }
  text
}
