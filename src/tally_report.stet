// Words the counts of typing mistakes for a reader.
import big { Nat }
import ./counting { Tally, Undetected }
import ./mistakes { Kind }

pub table heading(kind: Kind) -> Str {
  :substitution => "substitutions"
  :swap         => "neighbor swaps"
}

spec fn totals_wording(tally: Tally) -> List<u8> {
  undetected = tally.undetected.sum(listed => listed.numbers.value())
  (if tally.kind is :swap { "neighbor swaps: " } else { "substitutions: " })
    + decimal_with_commas(tally.total.value())
    + " possible, "
    + decimal_with_commas(tally.total.value() - undetected)
    + " caught, "
    + decimal_with_commas(undetected)
    + " undetected\n"
}

// The digits that the line names are read from its two numbers, at the place that it names.
spec fn undetected_wording(undetected: Undetected) -> List<u8> {
  shown = undetected.demonstration
  at = shown.mistake.at
  end = at + if shown.mistake.kind is :swap { 2 } else { 1 }
  count = undetected.numbers.value()
  "  at digit {at + 1}, "
    + shown.meant[at..end]
    + " typed as "
    + shown.typed[at..end]
    + ", in "
    + decimal_with_commas(count)
    + (if count == 1 { " number" } else { " numbers" })
    + ": {shown.meant} -> {shown.typed}\n"
}

// Each kind has a line of totals, and then a line for each mistake that goes undetected.
pub spec fn wording_of(tallies: [Tally]) -> List<u8> {
  tallies.flat_map(tally => totals_wording(tally) + tally.undetected.flat_map(undetected_wording))
}

fn with_commas(count: Nat) -> Text {
  claim result == decimal_with_commas(count.value())

  count.decimal().with_commas()
}

fn totals_line(tally: Tally) -> Text {
  claim result == totals_wording(tally)

  undetected = tally.undetected_total()
  caught = tally.total.checked_sub(undetected) else panic("undetected mistakes are in the total")
  counts = "{with_commas(caught)} caught, {with_commas(undetected)} undetected"
  "{heading(tally.kind)}: {with_commas(tally.total)} possible, {counts}\n"
}

fn undetected_line(undetected: Undetected) -> Text {
  claim result == undetected_wording(undetected)

  shown = undetected.demonstration
  mistake = shown.mistake
  slip = "at digit {mistake.at + 1}, {mistake.meant_digits()} typed as {mistake.typed_digits()}"
  noun = if undetected.numbers.to_u64() == 1 { "number" } else { "numbers" }
  "  {slip}, in {with_commas(undetected.numbers)} {noun}: {shown.meant} -> {shown.typed}\n"
}

pub fn text_of(tallies: [Tally]) -> Text {
  claim result == wording_of(tallies)

  var report = ""
  for done, tally in tallies {
    invariant report == wording_of(tallies[..done])

    report.add(totals_line(tally))
    spec start = report
    for listed, undetected in tally.undetected {
      invariant report == start + tally.undetected[..listed].flat_map(undetected_wording)

      report.add(undetected_line(undetected))
    }
  }

  report
}
