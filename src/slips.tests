import ./entries

fn findings_for(file: Str, listed: [Digits]) -> List<Finding> {
  list = Exceptions.needed_for(listed.map(digits => Number { scheme: :weighted731, digits }))
  find_all(entries.numbers_of(entries.parse_all(file)), list)
}

test "a repeated number is found once, and is reached at its first line" {
  findings = findings_for("luhn 901\n\nluhn O9-1\nluhn 091\nluhn 901", [])
  expect findings.map(finding => finding.line.line_number) == [1, 3]
  expect findings[0].undetected
    == [Slip { kind: :swap, typed: "091", is_through_exception: false, reached_line: 3 }]
  expect findings.all(finding => finding.is_harmful())
}

test "a slip is through an exception if either of its numbers needs one" {
  findings = findings_for("weighted731 0123\nweighted731 0125", ["0123"])
  expect findings.map(finding => finding.undetected.map(slip => slip.typed).join(" "))
    == ["0103 0125 0723 4123", "0123"]
  expect findings.all(finding => finding.undetected.all(slip => slip.is_through_exception))
}

test "a refused number has no slips, and no slip reaches it" {
  findings = findings_for("weighted731 0123\nweighted731 0125", [])
  expect findings.map(finding => (finding.is_accepted, finding.undetected.size))
    == [(false, 0), (true, 0)]
  expect findings.map(finding => finding.is_harmful()) == [true, false]
}

test "a slip doesn't reach the same digits in another scheme, or with another zero" {
  finding = findings_for("luhn 091\nmod11 901\nluhn 0901", [])[0]
  expect finding.undetected.map(slip => slip.reached_line) == [none]
  expect not finding.is_harmful()
}
