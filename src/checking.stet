// What replaces the old module's cd_validate: its cleaning, then a table, then the exception list.
import ./entries { Cleaned, Entry, were_cleaned_to }
import ./exceptions { Exceptions, Verdict }
import ./legacy { Legacy }
import ./padding { Width }
import ./schemes { is_valid }

pub data Checked { report: Text, has_refusals: Bool }

spec fn is_refused(cleaned: Cleaned, list: Exceptions) -> Bool {
  not (cleaned.number is some(number) and list.accepts(number))
}

// This spells out the words, so that a slip in the table of verdicts can't change it too.
spec fn verdict_line(cleaned: Cleaned, list: Exceptions) -> List<u8> {
  start = "line {cleaned.entry.line_number}: "
  number = cleaned.number else return start + "refused, since it isn't a number\n"
  verdict = if is_valid(number) {
    "accepted"
  } else if list.exceptions.has(number) {
    "accepted by exception"
  } else {
    "refused"
  }

  start + "{number.scheme.name} {number.digits}: {verdict}\n"
}

// The report is each entry's verdict, in order, and `has_refusals` says whether one is a refusal.
pub spec fn is_check_of(
  entries: [Entry],
  list: Exceptions,
  report: [u8],
  has_refusals: Bool,
) -> Bool {
  any all: List<Cleaned> {
    were_cleaned_to(entries, all)
      and report == all.flat_map(cleaned => verdict_line(cleaned, list))
      and has_refusals == all.any(cleaned => is_refused(cleaned, list))
  }
}

// The report has a line for each entry.
pub fn check_all(entries: [Entry], list: Exceptions, width: Width?) -> Checked {
  claim is_check_of(entries, list, result.report, result.has_refusals)

  // The hand-coded schemes have no say, so their bug can't let a number in.
  claim Legacy.accepts never called

  // No entry is skipped, and no refusal goes unreported.
  claim every entry in entries { Entry.number(entry) called }
  claim result.has_refusals
    == any Entry.number(_) returned cleaned {
      not (cleaned is some(number) and list.verdict(number) is not :refused)
    }

  var report = "", has_refusals = false
  spec var all = List<Cleaned>()
  for at, entry in entries {
    invariant were_cleaned_to(entries[..at], all)
    invariant report == all.flat_map(cleaned => verdict_line(cleaned, list))
    invariant has_refusals == all.any(cleaned => is_refused(cleaned, list))

    cleaned = entry.number()
    spec all = all + [Cleaned { entry, number: cleaned }]
    if cleaned is some(number) {
      if padding.padded(number, width, list) is some(padded) {
        // An exception covers only its own number, and not the shorter ones that pad to it.
        verdict: Verdict = if is_valid(padded) { :valid } else { :refused }
        report.add("line {entry.line_number}: {padded} (from {number.digits})")
        report.add(": {verdict.description}\n")
        if verdict is :refused { has_refusals = true }
      } else {
        verdict = list.verdict(number)
        report.add("line {entry.line_number}: {number}: {verdict.description}\n")
        if verdict is :refused { has_refusals = true }
      }
    } else {
      report.add("line {entry.line_number}: refused, since it isn't a number\n")
      has_refusals = true
    }
  }

  Checked { report, has_refusals }
}
