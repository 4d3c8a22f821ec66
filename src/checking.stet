// What replaces the old module's cd_validate: its cleaning, then a table, then the exception list.
import ./entries { Cleaned, Entry, were_cleaned_to }
import ./exceptions { Exceptions, Verdict }
import ./legacy { Legacy }
import ./numbers { Number }
import ./padding { Width, is_listed_when_filled, is_valid_when_filled, needs_padding, zero_filled }
import ./schemes { is_valid }

pub data Checked { report: Text, has_refusals: Bool }

// What `check` means by "accepted", with this list and this width.
spec fn is_accepted(number: Number, list: Exceptions, width: Width?) -> Bool {
  if needs_padding(number, width, list) {
    is_valid_when_filled(number, width)
  } else {
    list.accepts(number)
  }
}

spec fn is_refused(cleaned: Cleaned, list: Exceptions, width: Width?) -> Bool {
  not (cleaned.number is some(number) and is_accepted(number, list, width))
}

// This spells out the words, so that a slip in the table of verdicts can't change it too.
spec fn verdict_line(cleaned: Cleaned, list: Exceptions, width: Width?) -> List<u8> {
  start = "line {cleaned.entry.line_number}: "
  number = cleaned.number else return start + "refused, since it isn't a number\n"
  if needs_padding(number, width, list)
      or (is_valid(number) and is_listed_when_filled(number, width, list)) {
    ending = if is_accepted(number, list, width) { "accepted" } else { "refused" }
    return start
      + "{number.scheme.name} "
      + zero_filled(number, width)
      + " (from {number.digits}): {ending}\n"
  }

  verdict = if is_valid(number) {
    "accepted"
  } else if list.exceptions.has(number) {
    "accepted by exception"
  } else {
    "refused"
  }

  start + "{number.scheme.name} {number.digits}: {verdict}\n"
}

// The report is each entry's verdict, in order, and `has_refusals` says whether one is a refusal.
pub spec fn is_check_of(
  entries: [Entry],
  list: Exceptions,
  width: Width?,
  report: [u8],
  has_refusals: Bool,
) -> Bool {
  any all: List<Cleaned> {
    were_cleaned_to(entries, all)
      and report == all.flat_map(cleaned => verdict_line(cleaned, list, width))
      and has_refusals == all.any(cleaned => is_refused(cleaned, list, width))
  }
}

// Adds the entry's line to the report, and returns its verdict.
fn add_verdict(
  edit report: Text,
  entry: Entry,
  cleaned: Number?,
  list: Exceptions,
  width: Width?,
) -> Verdict {
  claim report == (old report).bytes + verdict_line(Cleaned { entry, number: cleaned }, list, width)
  claim (result is :refused) == is_refused(Cleaned { entry, number: cleaned }, list, width)

  number = cleaned else {
    report.add("line {entry.line_number}: refused, since it isn't a number\n")
    return :refused
  }

  ruling = padding.ruling_on(number, width, list)
  ending = ruling.verdict.description
  if ruling.padded is some(padded) {
    report.add("line {entry.line_number}: {padded} (from {number.digits}): {ending}\n")
  } else {
    report.add("line {entry.line_number}: {number}: {ending}\n")
  }

  ruling.verdict
}

// The report has a line for each entry.
pub fn check_all(entries: [Entry], list: Exceptions, width: Width?) -> Checked {
  claim is_check_of(entries, list, width, result.report, result.has_refusals)

  // The hand-coded schemes have no say, so their bug can't let a number in.
  claim Legacy.accepts never called

  var report = "", has_refusals = false
  spec var all = List<Cleaned>()
  for at, entry in entries {
    invariant were_cleaned_to(entries[..at], all)
    invariant report == all.flat_map(cleaned => verdict_line(cleaned, list, width))
    invariant has_refusals == all.any(cleaned => is_refused(cleaned, list, width))

    cleaned = entry.number()
    spec all = all + [Cleaned { entry, number: cleaned }]
    if add_verdict(edit report, entry, cleaned, list, width) is :refused { has_refusals = true }
  }

  Checked { report, has_refusals }
}

// A number that `complete` printed is accepted at its own width, however many zeros it has lost.
pub proof fn dropped_zeros_are_put_back(
  body: Number,
  came: Number,
  list: Exceptions,
  width: Width,
) {
  require came.scheme == body.scheme and width == body.digits.size + 1
  require schemes.complete(body).digits.ends_with(came.digits)
  require every at in 0..width - came.digits.size { schemes.complete(body).digits[at] == '0' }
  claim is_accepted(came, list, width)
}

// A number that was listed because of the bug is shown whole and accepted at its own width, once it
// has lost all its zeros, if two digits are left.
pub proof fn listed_number_is_shown_whole(
  listed: Number,
  entry: Entry,
  list: Exceptions,
  width: Width,
) {
  require list.exceptions.has(listed) and schemes.passes_without_leading_zeros(listed)
  require width == listed.digits.size and 2 <= listed.without_leading_zeros().digits.size < width
  claim is_accepted(listed.without_leading_zeros(), list, width)
  claim verdict_line(Cleaned { entry, number: listed.without_leading_zeros() }, list, width)
    == "line {entry.line_number}: {listed} (from {listed.without_leading_zeros().digits}): accepted\n"
}

// No width locks out a listed number, or a valid one that the bug doesn't affect.
pub proof fn width_locks_nobody_out(number: Number, list: Exceptions, width: Width?) {
  claim if list.exceptions.has(number) { is_accepted(number, list, width) }
  claim if is_valid(number)
      and (number.digits[0] != '0' or schemes.passes_without_leading_zeros(number)) {
    is_accepted(number, list, width)
  }
}

// At any width, a list makes no difference to a number that isn't on it as it came.
pub proof fn exceptions_stay_exact(number: Number, list: Exceptions, width: Width?) {
  require not list.exceptions.has(number)
  claim is_accepted(number, list, width) == is_accepted(number, Exceptions.empty(), width)
}
