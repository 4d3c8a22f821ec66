import ./legacy { Legacy }
import ./numbers { Digits, Scheme }

test "the bug explains every difference in numbers of up to four digits" {
  scheme = each(Scheme.all)
  var found = 0
  for size in 2..=4 {
    for n in 0..Int(10).pow(size) {
      digits = n.zero_pad(size)
      outcome = outcome_of(Number { scheme, digits }, Legacy.accepts(scheme, copy digits.bytes))
      expect outcome is not :old_unexplained
      if outcome.differs { expect digits.starts_with("0") }
      if outcome is :old_by_bug { found += 1 }
    }
  }

  expect (found > 0) == (scheme is :weighted731 | :verhoeff)
}

test "a difference that the bug doesn't explain isn't blamed on it" {
  digits = each("124", "0124")
  Legacy.accepts.answer_next(true)
  comparison = compare([Entry { line_number: 1, scheme: :weighted731, typed: copy digits.bytes }])
  expect comparison.has_differences
  expect comparison.report.lines()[0]
    == "line 1: weighted731 {digits}: accepted only by the old module, for an unknown reason"
}

// Few keys, so that leading zeros and valid numbers are both common.
type Keystroke = zero | five | nine | letter

test "the report has every difference, and totals that add up" (
  issued: List<(Scheme, List<Keystroke>)>,
) {
  var all = List<Entry>(), differences = List<Text>()
  for at, (scheme, keys) in issued {
    digits = keys.map(key => ["0", "5", "9", "x"][Int(key)]).join("")
    entry = Entry { line_number: at + 1, scheme, typed: copy digits.bytes }
    new_accepts = Digits.of(digits) is some(clean) and is_valid(Number { scheme, digits: clean })
    if Legacy.accepts(scheme, entry.typed) != new_accepts { differences.push("line {at + 1}") }
    all.push(entry)
  }

  comparison = compare(all)
  lines = comparison.report.lines()
  expect lines[..differences.size].map(line => "{line.cut(':').0}") == differences
  expect lines[differences.size] == "{all.size.with_noun("number")} compared"
  expect lines[differences.size + 1..].sum(
    line => line.trim().cut(' ').0.replace(",", "").to_int() else -1
  ) == all.size
  expect comparison.has_differences == (differences.size > 0)
}
