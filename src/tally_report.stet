// Words the counts of typing mistakes for a reader.
import big { Nat }
import ./counting { Tally, Undetected }
import ./mistakes { Kind }

table heading(kind: Kind) -> Str {
  :substitution => "substitutions"
  :swap         => "neighbor swaps"
}

fn with_commas(count: Nat) -> Text { count.decimal().with_commas() }

fn totals_line(tally: Tally) -> Text {
  undetected = tally.undetected_total()
  caught = tally.total.checked_sub(undetected) else panic("undetected mistakes are in the total")
  counts = "{with_commas(caught)} caught, {with_commas(undetected)} undetected"
  "{heading(tally.kind)}: {with_commas(tally.total)} possible, {counts}\n"
}

fn undetected_line(undetected: Undetected) -> Text {
  shown = undetected.demonstration
  mistake = shown.mistake
  slip = "at digit {mistake.at + 1}, {mistake.meant_digits()} typed as {mistake.typed_digits()}"
  noun = if undetected.numbers.to_u64() == 1 { "number" } else { "numbers" }
  "  {slip}, in {with_commas(undetected.numbers)} {noun}: {shown.meant} -> {shown.typed}\n"
}

// Each kind has a line of totals, and then a line for each mistake that goes undetected.
pub fn text_of(tallies: [Tally]) -> Text {
  var report = ""
  for tally in tallies {
    report.add(totals_line(tally))
    for undetected in tally.undetected { report.add(undetected_line(undetected)) }
  }

  report
}
