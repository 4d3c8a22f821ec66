import ./entries

fn clashes(bodies: Str, issued: Str) -> List<Clash?> {
  decide_all(
    entries.numbers_of(entries.parse_all(bodies)),
    entries.numbers_of(entries.parse_all(issued)),
  ).map(decision => decision.clash)
}

test "an issued number is taken, whether or not anything accepts it" {
  expect clashes("luhn 1", issued: "luhn l-8") == [:taken]
  expect clashes("luhn 1", issued: "luhn 19") == [:one_slip_from("19")]
  expect clashes("luhn 1", issued: "luhn 81") == [:one_slip_from("81")]
}

test "a number doesn't clash with another scheme, another length or one that's two slips away" {
  issued = each("", "mod11 18", "luhn 018", "luhn 8", "luhn 29", "luhn 80")
  expect clashes("luhn 1", issued) == [none]
}

test "being taken wins, and otherwise the smallest number is named" {
  expect clashes("luhn 1", issued: "luhn 08\nluhn 18") == [:taken]
  expect clashes("luhn 1", issued: "luhn 81\nluhn 28\nluhn 19") == [:one_slip_from("19")]
  expect clashes("luhn 90", issued: "luhn 900\nluhn 101\nluhn 091") == [:one_slip_from("091")]
}

test "a new number becomes taken, unless it's held back" {
  expect clashes("luhn 09\nluhn 90\nluhn 09", issued: "") == [none, :one_slip_from("091"), :taken]
  expect clashes("luhn 09\nluhn 90", issued: "luhn 092") == [:one_slip_from("092"), none]
}
