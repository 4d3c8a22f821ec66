// Words what was found about the issued numbers' slips, and adds up the totals.
import ./mistakes { Kind }
import ./numbers { Scheme }
import ./slips { Finding, Slip }
import ./tally_report { heading }

fn slip_line(finding: Finding, slip: Slip) -> Text {
  reached = if slip.reached_line is some(line_number) { "line {line_number}" } else { "nobody" }
  how = if slip.is_through_exception { ", through an exception" } else { "" }
  "line {finding.line.line_number}: {finding.line.number} -> {slip.typed}: reaches {reached}{how}\n"
}

fn finding_lines(finding: Finding) -> Text {
  if not finding.is_accepted {
    return "line {finding.line.line_number}: {finding.line.number}: refused\n"
  }

  var lines = ""
  for slip in finding.undetected { lines.add(slip_line(finding, slip)) }
  lines
}

fn totals_line(accepted: [Finding], kind: Kind) -> Text {
  var possible = 0, undetected = 0, excepted = 0, reaching = 0
  for finding in accepted {
    all = mistakes.possible_in(finding.line.number.digits)
    possible += all.count(mistake => mistake.kind == kind)
    undetected += finding.undetected.count(slip => slip.kind == kind)
    excepted += finding.undetected.count(slip => slip.kind == kind and slip.is_through_exception)
    reaching += finding.undetected.count(
      slip => slip.kind == kind and slip.reached_line is not none
    )
  }

  "  {heading(kind)}: {possible.with_commas()} possible, {undetected.with_commas()} undetected, "
    + "{excepted.with_commas()} through an exception, "
    + "{reaching.with_commas()} to another customer\n"
}

fn scheme_totals(findings: [Finding], scheme: Scheme) -> Text {
  accepted =
    findings.filter(finding => { finding.is_accepted and finding.line.number.scheme == scheme })

  if accepted.is_empty() { return "" }

  "{scheme.name}: {accepted.size.with_noun("number", "numbers")}\n"
    + totals_line(accepted, :substitution)
    + totals_line(accepted, :swap)
}

pub fn text_of(findings: [Finding]) -> Text {
  var report = ""
  for finding in findings { report.add(finding_lines(finding)) }
  for scheme in Scheme.all { report.add(scheme_totals(findings, scheme)) }
  report
}
