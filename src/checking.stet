// What replaces the old module's cd_validate: its cleaning, then a table, then the exception list.
import ./entries { Entry }
import ./exceptions { Exceptions }
import ./legacy { Legacy }

pub data Checked { report: Text, has_refusals: Bool }

// The report has a line for each entry.
pub fn check_all(entries: [Entry], list: Exceptions) -> Checked {
  // The hand-coded schemes have no say, so their bug can't let a number in.
  claim Legacy.accepts never called

  // No entry is skipped, and no refusal goes unreported.
  claim every entry in entries { Entry.number(entry) called }
  claim result.has_refusals
    == any Entry.number(_) returned cleaned {
      not (cleaned is some(number) and list.verdict(number) is not :refused)
    }

  var report = "", has_refusals = false
  for entry in entries {
    if entry.number() is some(number) {
      verdict = list.verdict(number)
      report.add("line {entry.line_number}: {number}: {verdict.description}\n")
      if verdict is :refused { has_refusals = true }
    } else {
      report.add("line {entry.line_number}: refused, since it isn't a number\n")
      has_refusals = true
    }
  }

  Checked { report, has_refusals }
}
