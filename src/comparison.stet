// Compares the old module's answers with the tables'.
import ./entries { Entry }
import ./numbers { Digits, Number, digit_at }
import ./schemes { is_valid, table_of }

table Outcome     | differs: Bool | description: Str {
  both_accept     | false         | "accepted by both"
  both_refuse     | false         | "refused by both"
  old_by_bug      | true          | "accepted only by the old module, which drops leading zeros"
  old_unexplained | true          | "accepted only by the old module, for an unknown reason"
  new_only        | true          | "accepted only by the new scheme"
}

// Whether the bug accounts for this check digit: it's the table's, for the body without its zeros.
fn passes_without_leading_zeros(number: Number) -> Bool {
  last = number.digits.size - 1
  zeros = number.digits[..last].skip(0, "0")
  shorter = Digits(number.digits[zeros..])
  table_of(number.scheme).check_digit(shorter, last - zeros) == digit_at(number.digits, last)
}

fn outcome_of(number: Number, old_accepts: Bool) -> Outcome {
  claim result.differs == (old_accepts != is_valid(number))

  match (old_accepts, is_valid(number)) {
    (true, true) => :both_accept
    (false, false) => :both_refuse
    (false, true) => :new_only
    (true, false) => if passes_without_leading_zeros(number) {
      :old_by_bug
    } else {
      :old_unexplained
    }
  }
}

pub data Comparison { report: Text, has_differences: Bool }

// The report has a line for each difference, and then the totals.
pub fn compare(issued: [Entry]) -> Comparison {
  var report = "", totals = Map<Outcome, Int>()
  for entry in issued {
    number = entry.number() else {
      totals.increment(:both_refuse)
      continue
    }

    outcome = outcome_of(number, entry.passes_old_module())
    totals.increment(outcome)
    if outcome.differs {
      report.add("line {entry.line_number}: {number}: {outcome.description}\n")
    }
  }

  report.add("{issued.size.with_noun("number", "numbers")} compared\n")
  for outcome in Outcome.all {
    if totals.get(outcome) is some(total) { report.add("  {total} {outcome.description}\n") }
  }

  Comparison { report, has_differences: totals.any((outcome, _) => outcome.differs) }
}
