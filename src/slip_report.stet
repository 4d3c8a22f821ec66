// Words what was found about the issued numbers' slips, and adds up the totals.
import ./mistakes { Kind, count_possible }
import ./numbers { Scheme }
import ./slips { Finding, Slip }
import ./tally_report { heading }

spec fn slip_wording(finding: Finding, slip: Slip) -> List<u8> {
  number = finding.line.number
  "line {finding.line.line_number}: {number.scheme.name} {number.digits} -> {slip.typed}"
    + (if slip.reached_line is some(line) { ": reaches line {line}" } else { ": reaches nobody" })
    + (if slip.is_through_exception { ", through an exception\n" } else { "\n" })
}

spec fn finding_wording(finding: Finding) -> List<u8> {
  number = finding.line.number
  if finding.is_accepted {
    finding.undetected.flat_map(slip => slip_wording(finding, slip))
  } else {
    "line {finding.line.line_number}: {number.scheme.name} {number.digits}: refused\n"
  }
}

spec fn possible_total(accepted: [Finding], kind: Kind) -> Int {
  accepted.sum(
    finding => count_possible(kind, finding.line.number.digits, finding.line.number.digits.size)
  )
}

spec fn total_of(accepted: [Finding], is_counted: fn(Slip) -> Bool) -> Int {
  accepted.sum(finding => finding.undetected.count(is_counted))
}

spec fn totals_wording(accepted: [Finding], kind: Kind) -> List<u8> {
  (if kind is :swap { "  neighbor swaps: " } else { "  substitutions: " })
    + decimal_with_commas(possible_total(accepted, kind))
    + " possible, "
    + decimal_with_commas(total_of(accepted, slip => slip.kind == kind))
    + " undetected, "
    + decimal_with_commas(
      total_of(accepted, slip => slip.kind == kind and slip.is_through_exception)
    )
    + " through an exception, "
    + decimal_with_commas(
      total_of(accepted, slip => slip.kind == kind and slip.reached_line is not none)
    )
    + " to another customer\n"
}

spec fn scheme_wording(findings: [Finding], scheme: Scheme) -> List<u8> {
  accepted =
    findings.filter(finding => finding.is_accepted and finding.line.number.scheme == scheme)
  if accepted.size == 0 { return [] }
  "{scheme.name}: "
    + decimal_with_commas(accepted.size)
    + (if accepted.size == 1 { " number\n" } else { " numbers\n" })
    + totals_wording(accepted, :substitution)
    + totals_wording(accepted, :swap)
}

// There's a line for each refused number and each slip, and then totals that count those slips.
pub spec fn wording_of(findings: [Finding]) -> List<u8> {
  findings.flat_map(finding_wording)
    + Scheme.all.flat_map(scheme => scheme_wording(findings, scheme))
}

fn slip_line(finding: Finding, slip: Slip) -> Text {
  claim result == slip_wording(finding, slip)

  reached = if slip.reached_line is some(line_number) { "line {line_number}" } else { "nobody" }
  how = if slip.is_through_exception { ", through an exception" } else { "" }
  "line {finding.line.line_number}: {finding.line.number} -> {slip.typed}: reaches {reached}{how}\n"
}

fn finding_lines(finding: Finding) -> Text {
  claim result == finding_wording(finding)

  if not finding.is_accepted {
    return "line {finding.line.line_number}: {finding.line.number}: refused\n"
  }

  var lines = ""
  for slip in finding.undetected { lines.add(slip_line(finding, slip)) }
  lines
}

fn totals_line(accepted: [Finding], kind: Kind) -> Text {
  claim result == totals_wording(accepted, kind)

  var possible = 0, undetected = 0, excepted = 0, reaching = 0
  for at, finding in accepted {
    invariant possible == possible_total(accepted[..at], kind)
    invariant undetected == total_of(accepted[..at], slip => slip.kind == kind)
    invariant excepted
      == total_of(accepted[..at], slip => slip.kind == kind and slip.is_through_exception)
    invariant reaching
      == total_of(accepted[..at], slip => slip.kind == kind and slip.reached_line is not none)

    all = mistakes.possible_in(finding.line.number.digits)
    possible += all.count(mistake => mistake.kind == kind)
    undetected += finding.undetected.count(slip => slip.kind == kind)
    excepted += finding.undetected.count(slip => slip.kind == kind and slip.is_through_exception)
    reaching += finding.undetected.count(
      slip => slip.kind == kind and slip.reached_line is not none
    )
  }

  "  {heading(kind)}: {possible.with_commas()} possible, {undetected.with_commas()} undetected, "
    + "{excepted.with_commas()} through an exception, "
    + "{reaching.with_commas()} to another customer\n"
}

fn scheme_totals(findings: [Finding], scheme: Scheme) -> Text {
  claim result == scheme_wording(findings, scheme)

  accepted =
    findings.filter(finding => { finding.is_accepted and finding.line.number.scheme == scheme })

  if accepted.is_empty() { return "" }

  "{scheme.name}: {accepted.size.with_noun("number", "numbers")}\n"
    + totals_line(accepted, :substitution)
    + totals_line(accepted, :swap)
}

pub fn text_of(findings: [Finding]) -> Text {
  claim result == wording_of(findings)

  var report = ""
  for at, finding in findings {
    invariant report == findings[..at].flat_map(finding_wording)

    report.add(finding_lines(finding))
  }

  spec start = report
  for at, scheme in Scheme.all {
    invariant report
      == start + Scheme.all[..at].flat_map(scheme => scheme_wording(findings, scheme))

    report.add(scheme_totals(findings, scheme))
  }

  report
}
