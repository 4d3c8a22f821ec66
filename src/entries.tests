fn entry(scheme: Scheme, typed: Str) -> Entry {
  Entry { line_number: 7, scheme, typed: copy typed.bytes }
}

expect parse("luhn 00-18", 7) == entry(:luhn, " 00-18")
expect parse(" \tmod11\t1 9 ", 7) == entry(:mod11, "\t1 9 ")
expect parse("verhoeff", 7) == entry(:verhoeff, "")
expect parse(each("", " \t "), 7) is none

expect parse(each("18", "Luhn 18", "luhn18"), 7) fails BadLine {
  line_number: 7,
  problem: :unknown_scheme,
}

expect parse("luhn 18\09", 7) fails BadLine { line_number: 7, problem: :zero_byte }

expect entry(:luhn, " O0-l9").number() == Number { scheme: :luhn, digits: "0019" }

expect numbers_of(parse_all("luhn O0-l9\n\nmod11 7")) == [
  NumberLine { line_number: 1, number: Number { scheme: :luhn, digits: "0019" } },
  NumberLine { line_number: 3, number: Number { scheme: :mod11, digits: "7" } },
]

expect numbers_of(parse_all("luhn x\nluhn 18\nluhn")) fails NotNumbers { line_numbers: [1, 3] }

fn accepted_among(issued: [Entry]) -> List<Number> {
  accepted_by_old_module(issued, numbers_of(issued))
}

expect accepted_among([entry(:luhn, "0019"), entry(:luhn, " O0-l8"), entry(:luhn, "0")])
  == [Number { scheme: :luhn, digits: "0018" }]

expect accepted_among([entry(:luhn, "0018"), entry(:luhn, "x18")]) fails NotNumbers {
  line_numbers: [7],
}

test "any other bytes may follow a scheme's name" (scheme: Scheme, typed: List<u8>) {
  line = concat([scheme.name, " ", typed])
  if typed.has(0) {
    expect parse(line, 1) fails BadLine { problem: :zero_byte, .. }
  } else if Ending.all.any(ending => typed.contains(ending.text)) {
    expect parse(line, 1) fails BadLine { problem: :line_break, .. }
  } else {
    parsed = parse(line, 1) else panic("the line isn't blank")
    expect not parsed.passes_old_module() or parsed.number() is not none
  }
}

fn lines_read(contents: Str) -> List<(Int, Text)> {
  parse_all(contents).map(read => (read.line_number, "{read.scheme.name}{read.typed.utf8_lossy()}"))
}

test "blank lines keep their numbers, and neither a line's end nor a byte order mark is typed" {
  start = each("", "\u{feff}")
  ending = each("\n", "\r\n")
  last_ending = each("", ending)
  expect lines_read("{start}luhn 18{ending}{ending} \t{ending}mod11 19{last_ending}")
    == [(1, "luhn 18"), (4, "mod11 19")]
}

expect lines_read(each("", "\u{feff}", "\n")).is_empty()
expect lines_read("luhn 18\nluhn 18") == [(1, "luhn 18"), (2, "luhn 18")]
expect parse_all("luhn 18\n\nisbn 1\nisbn 2") fails BadLine { line_number: 3, .. }

table Ending          | text: Str  | is_supported: Bool {
  lf                  | "\n"       | true
  cr_lf               | "\r\n"     | true
  cr                  | "\r"       | false
  cr_cr_lf            | "\r\r\n"   | false
  vertical_tab        | "\u{b}"    | false
  form_feed           | "\u{c}"    | false
  next_line           | "\u{85}"   | false
  line_separator      | "\u{2028}" | false
  paragraph_separator | "\u{2029}" | false
}

test "however its lines end, a file gives every number in it or is refused" (
  lines: List<(Scheme, u32, Ending)>,
) {
  contents = lines.map(((scheme, n, ending)) => "{scheme.name} {n}{ending.text}").join("")
  if lines.find_where(((_, _, ending)) => not ending.is_supported) is some(at) {
    expect parse_all(contents) fails BadLine { line_number: at + 1, .. }
  } else {
    expect parse_all(contents).map(entry => (entry.scheme, "{entry.typed.utf8_lossy()}"))
      == lines.map(((scheme, n, _)) => (scheme, " {n}"))
  }
}

expect parse_all("luhn 18\rluhn 26\r") fails BadLine { line_number: 1, problem: :line_break }
expect parse_all("luhn 18\r\nluhn 26\r") fails BadLine { line_number: 2, problem: :line_break }

// Many of these share a byte with a line break, as Å does with NEL.
test "no other character is taken for a line break" {
  for code in 1..0x3000 {
    character = "{Char.of(u32(code)) else panic("these are all characters")}"
    if Ending.all.any(ending => ending.text == character) { continue }
    expect lines_read("luhn 1{character}8") == [(1, "luhn 1{character}8")]
  }
}
