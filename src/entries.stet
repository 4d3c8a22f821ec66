// The input's lines, each of which is a scheme's name and then a number, such as "luhn 00-18".
import ./legacy { Legacy, Typed }
import ./numbers { Number, Scheme }

const blank = ascii_set(" \t")

// What ends a line in one system or another: LF, CR, VT, FF, NEL, and Unicode's two separators.
fn has_line_break(text: [u8]) -> Bool {
  text.any(byte => byte is '\n' | '\r' | 0x0b | 0x0c)
    or text.contains("\u{85}")
    or text.contains("\u{2028}")
    or text.contains("\u{2029}")
}

pub data Entry { line_number: Int, scheme: Scheme, typed: Typed }

pub table Problem | message: Str {
  unknown_scheme  | "expected luhn, mod11, weighted731 or verhoeff, and then a number"
  zero_byte       | "the line has a zero byte in it"
  line_break      | "the line has a line break in it that isn't LF or CR LF"
}

pub data BadLine { line_number: Int, problem: Problem }

spec fn is_all_blank(text: [u8]) -> Bool {
  every byte in text { byte is ' ' | '\t' }
}

// The line is any blanks, the scheme's name and then all of `typed`, which starts a new word. It's
// really one line, since the cleaning would refuse a line break and the numbers on both its sides.
spec fn spells(line: [u8], scheme: Scheme, typed: [u8]) -> Bool {
  start = line.size - typed.size - scheme.name.size
  start >= 0
    and is_all_blank(line[..start])
    and line[start..line.size - typed.size] == scheme.name
    and line[line.size - typed.size..] == typed
    and (typed.size == 0 or typed[0] is ' ' | '\t')
    and not has_line_break(typed)
}

// This doesn't use Typed, so that a new limit on that type can't excuse refusing more lines.
spec fn is_well_formed(line: [u8]) -> Bool {
  is_all_blank(line) or any scheme: Scheme {
    any typed: List<u8> { spells(line, scheme, typed) and not typed.has(0) }
  }
}

// A line ends with LF or CR LF, and a byte order mark isn't part of the first.
spec fn lines_of(contents: [u8]) -> List<List<u8>> {
  (contents.strip_prefix("\u{feff}") else contents).line_list()
}

// Each line that isn't blank has one entry, with its own scheme and text, and they're in order.
spec fn stand_for(entries: [Entry], lines: [List<u8>]) -> Bool {
  (every at, line in lines {
    is_all_blank(line) or any entry in entries { entry.line_number == at + 1 }
  })
    and (every entry in entries {
      1 <= entry.line_number <= lines.size
        and spells(lines[entry.line_number - 1], entry.scheme, entry.typed)
    })
    and every i in 1..entries.size { entries[i - 1].line_number < entries[i].line_number }
}

pub spec fn are_entries_of(entries: [Entry], contents: [u8]) -> Bool {
  stand_for(entries, lines_of(contents))
}

// Returns the entries of a whole file, or fails at its first bad line.
pub fn parse_all(contents: [u8]) -> List<Entry> {
  claim if succeeds { are_entries_of(result, contents) }
  claim succeeds == every line in lines_of(contents) { is_well_formed(line) }

  lines = (contents.strip_prefix("\u{feff}") else contents).lines()
  var all = List<Entry>()
  for at, line in lines {
    invariant stand_for(all, lines[..at])

    if parse(line, at + 1) is some(entry) { all.push(entry) }
  }

  all
}

// Returns none for a blank line. The number is left as it was typed, for the old module to clean.
fn parse(line: [u8], line_number: Int) -> Entry? {
  claim succeeds == is_well_formed(line)
  claim if succeeds { (result is none) == is_all_blank(line) }
  claim if succeeds and result is some(entry) {
    entry.line_number == line_number and spells(line, entry.scheme, entry.typed)
  }

  start = line.skip(0, blank)
  if start == line.size { return none }

  rest = line[start..]
  name_size = rest.find_in(blank) else rest.size
  scheme = Scheme.all.first_where(scheme => scheme.name.bytes == rest[..name_size])
    else fail BadLine { line_number, problem: :unknown_scheme }
  typed = Typed.of(copy rest[name_size..]) else fail BadLine { line_number, problem: :zero_byte }
  if has_line_break(typed) { fail BadLine { line_number, problem: :line_break } }
  Entry { line_number, scheme, typed }
}

// Cleans the number with the old module. Returns none if it isn't a number.
pub fn Entry.number(self) -> Number? {
  claim any Legacy.clean(typed) returned digits { typed == @typed and digits == result?.digits }
  claim if result is some(number) { number.scheme == @scheme }

  Number { scheme: @scheme, digits: try Legacy.clean(@typed) }
}

// What the old module's cleaning made of an entry, which is none if it isn't a number.
pub spec data Cleaned { entry: Entry, number: Number? }

pub spec fn was_cleaned_to(entry: Entry, number: Number?) -> Bool {
  (if number is some(cleaned) { cleaned.scheme == entry.scheme })
    and any Legacy.clean(typed) returned digits {
      typed == entry.typed and digits == number?.digits
    }
}

pub spec fn was_read_as_number(entry: Entry) -> Bool {
  any Legacy.clean(typed) returned some(_) { typed == entry.typed }
}

// There's one item for each entry, in the same order.
pub spec fn were_cleaned_to(entries: [Entry], all: [Cleaned]) -> Bool {
  all.size == entries.size and every at, cleaned in all {
    cleaned.entry == entries[at] and was_cleaned_to(cleaned.entry, cleaned.number)
  }
}

pub fn Entry.passes_old_module(self) -> Bool { Legacy.accepts(@scheme, @typed) }

pub spec fn was_refused(entry: Entry) -> Bool {
  Legacy.accepts(entry.scheme, entry.typed) returned false
}

spec fn was_accepted(entry: Entry) -> Bool {
  Legacy.accepts(entry.scheme, entry.typed) returned true
}

pub spec fn was_accepted_as(entry: Entry, number: Number) -> Bool {
  number.scheme == entry.scheme
    and was_accepted(entry)
    and any Legacy.clean(typed) returned some(digits) {
      typed == entry.typed and digits == number.digits
    }
}

pub data NotNumbers { line_numbers: List<Int> }

spec fn lines_refused(all: [Cleaned]) -> List<Int> {
  all.filter(cleaned => cleaned.number is none).map(cleaned => cleaned.entry.line_number)
}

// The cleaning refused some entries, and these are the lines of all of them and no others, in
// order.
pub spec fn are_not_numbers(line_numbers: [Int], entries: [Entry]) -> Bool {
  line_numbers.size > 0 and any all: List<Cleaned> {
    were_cleaned_to(entries, all) and line_numbers == lines_refused(all)
  }
}

// A number after cleaning, and the line that it's on.
pub data NumberLine { line_number: Int, number: Number }

// There's one item for each entry, in the same order.
pub spec fn are_numbers_of(lines: [NumberLine], entries: [Entry]) -> Bool {
  lines.size == entries.size and every at, line in lines {
    line.line_number == entries[at].line_number and was_cleaned_to(entries[at], line.number)
  }
}

// Cleans every entry. It fails if any aren't numbers, since one that's in use may be hidden in
// their text, as in "0123,Smith".
pub fn numbers_of(entries: [Entry]) -> List<NumberLine> {
  claim if succeeds { are_numbers_of(result, entries) }
  claim fails == (Legacy.clean returned none)
  claim if fails NotNumbers { line_numbers: named } { are_not_numbers(named, entries) }

  var lines = List<NumberLine>(), line_numbers = List<Int>()
  spec var all = List<Cleaned>()
  for at, entry in entries {
    invariant were_cleaned_to(entries[..at], all) and line_numbers == lines_refused(all)
    invariant line_numbers.size > 0 or are_numbers_of(lines, entries[..at])

    cleaned = entry.number()
    spec all = all + [Cleaned { entry, number: cleaned }]
    if cleaned is some(number) {
      lines.push(NumberLine { line_number: entry.line_number, number })
    } else {
      line_numbers.push(entry.line_number)
    }
  }

  if not line_numbers.is_empty() { fail NotNumbers { line_numbers } }
  lines
}

// Returns the numbers that the old module accepts. `lines` has each entry's number, after cleaning.
pub fn accepted_by_old_module(issued: [Entry], lines: [NumberLine]) -> List<Number> {
  require lines.size == issued.size

  // It asks about every entry, and returns just the numbers for which the answer was yes.
  claim every at, entry in issued {
    was_refused(entry) or (was_accepted(entry) and result.has(lines[at].number))
  }

  claim every number in result {
    any at, entry in issued { was_accepted(entry) and number == lines[at].number }
  }

  var accepted = List<Number>()
  for at, entry in issued {
    // No entry so far has been passed over.
    invariant every i, done in issued[..at] {
      was_refused(done) or (was_accepted(done) and accepted.has(lines[i].number))
    }

    if entry.passes_old_module() { accepted.push(lines[at].number) }
  }

  accepted
}
