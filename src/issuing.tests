import ./completion
import ./entries

fn clashes(bodies: Str, issued: Str) -> List<Clash?> {
  var new = entries.numbers_of(entries.parse_all(bodies))
  completion.complete_all(edit new)
  decide_all(new, entries.numbers_of(entries.parse_all(issued))).map(decision => decision.clash)
}

test "an issued number is taken, whether or not anything accepts it" {
  expect clashes("luhn 1", issued: "luhn l-8") == [:taken]
  expect clashes("luhn 1", issued: "luhn 19") == [:one_slip_from("19")]
  expect clashes("luhn 1", issued: "luhn 81") == [:one_slip_from("81")]
}

test "a number doesn't clash with another scheme, other digits or one that's two slips away" {
  issued = each("", "mod11 18", "mod11 018", "luhn 118", "luhn 180", "luhn 8", "luhn 29", "luhn 80")
  expect clashes("luhn 1", issued) == [none]
}

test "being taken wins, and otherwise the smallest number is named" {
  expect clashes("luhn 1", issued: "luhn 08\nluhn 18") == [:taken]
  expect clashes("luhn 1", issued: "luhn 81\nluhn 28\nluhn 19") == [:one_slip_from("19")]
  expect clashes("luhn 90", issued: "luhn 900\nluhn 101\nluhn 091") == [:one_slip_from("091")]
}

test "a new number becomes taken, unless it's held back" {
  expect clashes("luhn 09\nluhn 90\nluhn 09", issued: "") == [none, :one_slip_from("091"), :taken]
  expect clashes("luhn 09\nluhn 90", issued: "luhn 092") == [:one_slip_from("092"), none]
}

test "a number clashes with the shortest that has more or fewer leading zeros" {
  expect clashes("luhn 1", issued: "luhn 018") == [:zeros_apart_from("018")]
  issued = each("luhn 00018\nluhn 018\nluhn 18", "luhn 18\nluhn 00018", "luhn 018\nluhn 18")
  expect clashes("luhn 001", issued) == [:zeros_apart_from("18")]
  expect clashes("luhn 00", issued: "luhn 0000\nluhn 0") == [:zeros_apart_from("0")]
}

test "a number that's held back doesn't hold back one with other zeros" {
  expect clashes("luhn 1\nluhn 01", issued: "luhn 19") == [:one_slip_from("19"), none]
}
