// Makes every slip in each issued number, to find those that `check` would let through.
import ./entries { NumberLine }
import ./exceptions { Exceptions }
import ./mistakes { Kind }
import ./numbers { Digits, Number }

// A slip that leads from one accepted number to another.
pub data Slip {
  kind: Kind,
  typed: Digits,
  is_through_exception: Bool,
  reached_line: Int?,  // the first line that has the typed number
}

// An issued number at its first line. One that's refused has no slips.
pub data Finding { line: NumberLine, is_accepted: Bool, undetected: List<Slip> }

fn first_lines_of(issued: [NumberLine]) -> Map<Number, Int> {
  var first_lines = Map<Number, Int>()
  for line in issued {
    if not first_lines.has(line.number) { first_lines[line.number] = line.line_number }
  }

  first_lines
}

// Returns the slips in an accepted number that are accepted too, smallest typed number first.
fn undetected_in(meant: Number, list: Exceptions, first_lines: Map<Number, Int>) -> List<Slip> {
  is_excepted = list.verdict(meant) is :excepted
  var undetected = List<Slip>()
  for mistake in mistakes.possible_in(meant.digits) {
    typed = Number { scheme: meant.scheme, digits: mistake.made_in(meant.digits) }
    verdict = list.verdict(typed)
    if verdict is :refused { continue }

    undetected.push(Slip {
      kind: mistake.kind,
      typed: typed.digits,
      is_through_exception: is_excepted or verdict is :excepted,
      reached_line: first_lines.get(typed),
    })
  }

  // They all have the same length, so the order of their texts is that of their values.
  undetected.sort_by(slip => slip.typed[..])
  undetected
}

// Returns a finding for each different number, in the file's order.
pub fn find_all(issued: [NumberLine], list: Exceptions) -> List<Finding> {
  first_lines = first_lines_of(issued)
  var findings = List<Finding>()
  for line in issued {
    if first_lines.get(line.number) != line.line_number { continue }

    is_accepted = list.verdict(line.number) is not :refused
    undetected = if is_accepted { undetected_in(line.number, list, first_lines) } else { [] }
    findings.push(Finding { line, is_accepted, undetected })
  }

  findings
}

// Whether a customer is locked out, or can be taken for another.
pub fn Finding.is_harmful(self) -> Bool {
  not @is_accepted or @undetected.any(slip => slip.reached_line is not none)
}
