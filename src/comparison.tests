import ./legacy { Legacy }
import ./numbers { Scheme }

test "the bug explains every difference in numbers of up to four digits" {
  scheme = each(Scheme.all)
  var found = 0
  for size in 2..=4 {
    for n in 0..Int(10).pow(size) {
      digits = n.zero_pad(size)
      outcome = outcome_of(Number { scheme, digits }, Legacy.accepts(scheme, copy digits.bytes))
      expect outcome is not :old_unexplained
      if outcome.differs { expect digits.starts_with("0") }
      if outcome is :old_by_bug { found += 1 }
    }
  }

  expect (found > 0) == (scheme is :weighted731 | :verhoeff)
}

test "a difference that the bug doesn't explain isn't blamed on it" {
  digits = each("124", "0124")
  Legacy.accepts.answer_next(true)
  comparison = compare([Entry { line_number: 1, scheme: :weighted731, typed: copy digits.bytes }])
  expect comparison.has_differences
  expect comparison.report.lines()[0]
    == "line 1: weighted731 {digits}: accepted only by the old module, for an unknown reason"
}
