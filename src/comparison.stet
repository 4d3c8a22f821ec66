// Compares the old module's answers with the tables'.
import ./entries { Entry, was_cleaned_to }
import ./legacy { Legacy }
import ./numbers { Number }
import ./schemes { is_valid, passes_without_leading_zeros }

table Outcome     | differs: Bool | description: Str {
  both_accept     | false         | "accepted by both"
  both_refuse     | false         | "refused by both"
  old_by_bug      | true          | "accepted only by the old module, which drops leading zeros"
  old_unexplained | true          | "accepted only by the old module, for an unknown reason"
  new_only        | true          | "accepted only by the new scheme"
}

fn outcome_of(number: Number, old_accepts: Bool) -> Outcome {
  claim result.differs == (old_accepts != is_valid(number))
  claim (result is :both_accept | :old_by_bug | :old_unexplained) == old_accepts

  match (old_accepts, is_valid(number)) {
    (true, true) => :both_accept
    (false, false) => :both_refuse
    (false, true) => :new_only
    (true, false) => if passes_without_leading_zeros(number) {
      :old_by_bug
    } else {
      :old_unexplained
    }
  }
}

pub data Comparison { report: Text, has_differences: Bool }

// An entry, what the cleaning made of it, and the outcome that it's counted under.
spec data Compared { entry: Entry, number: Number?, outcome: Outcome }

// The outcome is true to the old module's answer and to the table's.
spec fn was_compared(compared: Compared) -> Bool {
  entry = compared.entry
  old_accepts = compared.outcome is :both_accept | :old_by_bug | :old_unexplained
  new_accepts = compared.outcome is :both_accept | :new_only
  was_cleaned_to(entry, compared.number)
    and if compared.number is some(number) {
      new_accepts == is_valid(number)
        and any Legacy.accepts(scheme, typed) returned answer {
          scheme == entry.scheme and typed == entry.typed and answer == old_accepts
        }
    } else {
      compared.outcome is :both_refuse
    }
}

spec fn is_difference(compared: Compared) -> Bool {
  compared.outcome is not :both_accept | :both_refuse
}

spec fn difference_line(compared: Compared) -> List<u8> {
  number = compared.number else return []
  if not is_difference(compared) { return [] }
  start = "line {compared.entry.line_number}: {number.scheme.name} {number.digits}"
  start + ": {compared.outcome.description}\n"
}

spec fn total_of(all: [Compared], outcome: Outcome) -> Int {
  all.count(compared => compared.outcome == outcome)
}

spec fn total_line(total: Int, outcome: Outcome) -> List<u8> {
  if total == 0 {
    []
  } else {
    "  " + decimal_with_commas(total) + " {outcome.description}\n"
  }
}

spec fn report_of(all: [Compared]) -> List<u8> {
  all.flat_map(difference_line)
    + decimal_with_commas(all.size)
    + (if all.size == 1 { " number compared\n" } else { " numbers compared\n" })
    + Outcome.all.flat_map(outcome => total_line(total_of(all, outcome), outcome))
}

// Every entry is compared. The report has a line for each difference and no other, and then totals
// that add up to the number of entries.
pub spec fn is_comparison_of(issued: [Entry], report: [u8], has_differences: Bool) -> Bool {
  any all: List<Compared> {
    all.map(compared => compared.entry) == issued
      and (every compared in all { was_compared(compared) })
      and report == report_of(all)
      and Outcome.all.sum(outcome => total_of(all, outcome)) == issued.size
      and has_differences == all.any(is_difference)
  }
}

pub fn compare(issued: [Entry]) -> Comparison {
  claim is_comparison_of(issued, result.report, result.has_differences)

  var report = "", totals = Map<Outcome, Int>()
  spec var all = List<Compared>()
  for at, entry in issued {
    invariant all.map(compared => compared.entry) == issued[..at]
    invariant every compared in all { was_compared(compared) }
    invariant report == all.flat_map(difference_line)
    invariant are_totals_of(all, totals)

    number = entry.number() else {
      totals.increment(:both_refuse)
      spec all = all + [Compared { entry, number: none, outcome: :both_refuse }]
      continue
    }

    outcome = outcome_of(number, entry.passes_old_module())
    totals.increment(outcome)
    spec all = all + [Compared { entry, number, outcome }]
    if outcome.differs {
      report.add("line {entry.line_number}: {number}: {outcome.description}\n")
    }
  }

  report.add("{issued.size.with_noun("number", "numbers")} compared\n")
  spec start = report
  for at, outcome in Outcome.all {
    invariant report
      == start + Outcome.all[..at].flat_map(outcome => total_line(total_of(all, outcome), outcome))

    if totals.get(outcome) is some(total) {
      report.add("  {total.with_commas()} {outcome.description}\n")
    }
  }

  proof totals_add_up(all)
  prove all.size == issued.size
  prove report == report_of(all)
  prove totals.any((outcome, _) => outcome.differs) == all.any(is_difference)
  Comparison { report, has_differences: totals.any((outcome, _) => outcome.differs) }
}

spec fn are_totals_of(all: [Compared], totals: Map<Outcome, Int>) -> Bool {
  every outcome: Outcome {
    if totals.get(outcome) is some(total) {
      total == total_of(all, outcome) > 0
    } else {
      total_of(all, outcome) == 0
    }
  }
}

proof fn totals_add_up(all: [Compared]) {
  claim Outcome.all.sum(outcome => total_of(all, outcome)) == all.size
}
