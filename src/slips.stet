// Makes every slip in each issued number, to find those that `check` would let through.
import ./entries { NumberLine }
import ./exceptions { Exceptions }
import ./mistakes { Kind, Mistake, differ_by, is_one_slip }
import ./numbers { Digits, Number }
import ./schemes { is_valid }

// What a Mistake makes of one issued number, where both that and the typed one are accepted.
pub data Slip {
  kind: Kind,
  typed: Digits,
  is_through_exception: Bool,
  reached_line: Int?,  // the first line that has the typed number
}

// An issued number at its first line. One that's refused has no slips.
pub data Finding { line: NumberLine, is_accepted: Bool, undetected: List<Slip> }

type FirstLines = Map<Number, Int>

// The map has each issued number and no other, with the first line that it's on.
spec fn are_first_lines_of(first_lines: FirstLines, issued: [NumberLine]) -> Bool {
  every number: Number {
    first_lines.get(number) == issued.first_where(line => line.number == number)?.line_number
  }
}

// The slip is what it says it is, and leads to an accepted number.
spec fn Slip.is_in(self, meant: Number, list: Exceptions, first_lines: FirstLines) -> Bool {
  typed = Number { scheme: meant.scheme, digits: @typed }
  (any mistake: Mistake {
    mistake.kind == @kind and differ_by(mistake, meant.digits, @typed)
  })
    and list.accepts(typed)
    and @is_through_exception == not (is_valid(meant) and is_valid(typed))
    and @reached_line == first_lines.get(typed)
}

// These are all the slips that lead to an accepted number, once each and smallest first.
spec fn are_undetected_in(
  slips: [Slip],
  meant: Number,
  list: Exceptions,
  first_lines: FirstLines,
) -> Bool {
  (every slip in slips { slip.is_in(meant, list, first_lines) })
    and (every typed: Number {
      if is_one_slip(meant, typed) and list.accepts(typed) {
        any slip in slips { slip.typed == typed.digits }
      }
    })
    and every i in 1..slips.size { slips[i - 1].typed < slips[i].typed }
}

spec fn Finding.is_exact(self, list: Exceptions, first_lines: FirstLines) -> Bool {
  @is_accepted == list.accepts(@line.number)
    and if @is_accepted {
      are_undetected_in(@undetected, @line.number, list, first_lines)
    } else {
      @undetected.size == 0
    }
}

spec fn without_repeats(issued: [NumberLine], first_lines: FirstLines) -> List<NumberLine> {
  issued.filter(line => first_lines.get(line.number) == line.line_number)
}

// Each number has one finding, at its first line, and they're in the file's order.
pub spec fn are_findings_of(findings: [Finding], issued: [NumberLine], list: Exceptions) -> Bool {
  any first_lines: FirstLines {
    are_first_lines_of(first_lines, issued)
      and findings.map(finding => finding.line) == without_repeats(issued, first_lines)
      and every finding in findings { finding.is_exact(list, first_lines) }
  }
}

fn first_lines_of(issued: [NumberLine]) -> FirstLines {
  claim are_first_lines_of(result, issued)

  var first_lines = Map<Number, Int>()
  for at, line in issued {
    invariant are_first_lines_of(first_lines, issued[..at])

    if not first_lines.has(line.number) { first_lines[line.number] = line.line_number }
  }

  first_lines
}

// Returns the slips in an accepted number that are accepted too, smallest typed number first.
fn undetected_in(meant: Number, list: Exceptions, first_lines: FirstLines) -> List<Slip> {
  claim if list.accepts(meant) { are_undetected_in(result, meant, list, first_lines) }

  is_excepted = list.verdict(meant) is :excepted
  var undetected = List<Slip>()
  possible = mistakes.possible_in(meant.digits)
  for at, mistake in possible {
    invariant every slip in undetected {
      not list.accepts(meant) or slip.is_in(meant, list, first_lines)
    }

    invariant every slip in undetected {
      any done in possible[..at] { differ_by(done, meant.digits, slip.typed) }
    }

    invariant every done in possible[..at] {
      every typed: Number {
        if typed.scheme == meant.scheme
            and differ_by(done, meant.digits, typed.digits)
            and list.accepts(typed) {
          any slip in undetected { slip.typed == typed.digits }
        }
      }
    }

    invariant undetected.all_distinct(slip => slip.typed)

    typed = Number { scheme: meant.scheme, digits: mistake.made_in(meant.digits) }
    verdict = list.verdict(typed)
    if verdict is :refused { continue }

    // No earlier mistake led to this number, so it isn't listed twice.
    prove every done in possible[..at] { not differ_by(done, meant.digits, typed.digits) }
    undetected.push(Slip {
      kind: mistake.kind,
      typed: typed.digits,
      is_through_exception: is_excepted or verdict is :excepted,
      reached_line: first_lines.get(typed),
    })
  }

  // They all have the same length, so the order of their texts is that of their values.
  undetected.sort_by(slip => slip.typed[..])
  undetected
}

// Returns a finding for each different number, in the file's order.
pub fn find_all(issued: [NumberLine], list: Exceptions) -> List<Finding> {
  claim are_findings_of(result, issued, list)

  first_lines = first_lines_of(issued)
  var findings = List<Finding>()
  for at, line in issued {
    invariant findings.map(finding => finding.line) == without_repeats(issued[..at], first_lines)
    invariant every finding in findings { finding.is_exact(list, first_lines) }

    if first_lines.get(line.number) != line.line_number { continue }

    is_accepted = list.verdict(line.number) is not :refused
    undetected = if is_accepted { undetected_in(line.number, list, first_lines) } else { [] }
    findings.push(Finding { line, is_accepted, undetected })
  }

  findings
}

// Whether a customer is locked out, or can be taken for another.
pub fn Finding.is_harmful(self) -> Bool {
  not @is_accepted or @undetected.any(slip => slip.reached_line is not none)
}
