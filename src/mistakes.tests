import ./helpers { every_number, slip_between }

const swap_09 = Mistake { kind: :swap, at: 0, meant: 0, typed: 9 }
const zero_for_six = Mistake { kind: :substitution, at: 0, meant: 6, typed: 0 }

expect swap_09.meant_digits() == "09" and swap_09.typed_digits() == "90"
expect zero_for_six.meant_digits() == "6" and zero_for_six.typed_digits() == "0"

test "two valid numbers that differ by the mistake demonstrate it" {
  expect Demonstration.of(:luhn, swap_09, "091", "901") is not none
  expect Demonstration.of(:mod11, zero_for_six, "60", "00") is not none
}

test "no other pair does" {
  (meant, typed) = each(
    ("092", "902"),  // Neither is valid.
    ("901", "091"),  // This is the opposite mistake.
    ("091", "091"),
    ("09001", "90100"),  // Both are valid, but other digits differ too.
    ("091", "9001"),
    ("0", "9"),
  )
  expect Demonstration.of(:luhn, swap_09, meant, typed) is none
}

test "a mistake that's caught has no demonstration" {
  expect Demonstration.of(:mod11, swap_09, "094", "904") is none  // Only the first is valid.
  expect Demonstration.of(:mod11, swap_09, "096", "906") is none  // Only the second is.
}

test "the mistakes possible in a number reach each number that's one slip away, once" {
  all = every_number(each(1..=3))
  for meant in all {
    made = possible_in(meant).map(mistake => ("{mistake.made_in(meant)}", mistake.kind))
    expect made.sorted_by(((typed, _)) => typed)
      == all.filter_map(typed => (typed, try slip_between(meant, typed)))
  }
}
