// The input's lines, each of which is a scheme's name and then a number, such as "luhn 00-18".
import ./legacy { Legacy, Typed }
import ./numbers { Number, Scheme }

const blank = ascii_set(" \t")

pub data Entry { line_number: Int, scheme: Scheme, typed: Typed }

pub table Problem | message: Str {
  unknown_scheme  | "expected luhn, mod11, weighted731 or verhoeff, and then a number"
  zero_byte       | "the line has a zero byte in it"
}

pub data BadLine { line_number: Int, problem: Problem }

// Returns none for a blank line. The number is left as it was typed, for the old module to clean.
pub fn parse(line: [u8], line_number: Int) -> Entry? {
  start = line.skip(0, blank)
  if start == line.size { return none }

  rest = line[start..]
  name_size = rest.find_in(blank) else rest.size
  scheme = Scheme.all.first_where(scheme => scheme.name.bytes == rest[..name_size])
    else fail BadLine { line_number, problem: :unknown_scheme }
  typed = Typed.of(copy rest[name_size..]) else fail BadLine { line_number, problem: :zero_byte }
  Entry { line_number, scheme, typed }
}

// Cleans the number with the old module. Returns none if it isn't a number.
pub fn Entry.number(self) -> Number? {
  claim any Legacy.clean(typed) returned digits { typed == @typed and digits == result?.digits }
  claim if result is some(number) { number.scheme == @scheme }

  Number { scheme: @scheme, digits: try Legacy.clean(@typed) }
}

pub fn Entry.passes_old_module(self) -> Bool { Legacy.accepts(@scheme, @typed) }

spec fn was_refused(entry: Entry) -> Bool {
  Legacy.accepts(entry.scheme, entry.typed) returned false
}

spec fn was_accepted_as(entry: Entry, number: Number) -> Bool {
  number.scheme == entry.scheme
    and Legacy.accepts(entry.scheme, entry.typed) returned true
    and any Legacy.clean(typed) returned some(digits) {
      typed == entry.typed and digits == number.digits
    }
}

// Returns the numbers that the old module accepts, as it cleans them.
pub fn accepted_by_old_module(issued: [Entry]) -> List<Number> {
  // It asks about every entry, and returns just the numbers for which the answer was yes.
  claim every entry in issued {
    was_refused(entry) or any number in result { was_accepted_as(entry, number) }
  }

  claim every number in result {
    any entry in issued { was_accepted_as(entry, number) }
  }

  var accepted = List<Number>()
  for entry in issued {
    if entry.passes_old_module() {
      accepted.push(
        entry.number() else panic("the old module cleans a number before it accepts it")
      )
    }
  }

  accepted
}
