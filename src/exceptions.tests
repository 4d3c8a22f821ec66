import ./legacy { Legacy }
import ./numbers { Scheme }

fn number(scheme: Scheme, digits: Str) -> Number { Number { scheme, digits } }

test "an exception covers only that exact number" {
  list = Exceptions.needed_for([number(:weighted731, "0123")])
  expect list.verdict(number(:weighted731, "0123")) == :excepted
  expect list.verdict(number(:weighted731, "123")) == :valid

  // The old module would accept the first of these, but it was never issued.
  expect list.verdict(number(:weighted731, each("00123", "0124", "01230", "012"))) == :refused
  expect list.verdict(number(:luhn, "0123")) == :refused
}

test "a number that's issued twice is listed once, and a valid one isn't listed" {
  buggy = number(:verhoeff, "00")
  list = Exceptions.needed_for([buggy, number(:verhoeff, "2363"), buggy])
  expect list.exceptions.keys() == [buggy]
}

test "every number of four digits that the old module accepts is still accepted" {
  scheme = each(Scheme.all)
  accepted = List
    .filled_by(10_000, n => number(scheme, n.zero_pad(4)))
    .filter(issued => Legacy.accepts(scheme, copy issued.digits.bytes))
  list = Exceptions.needed_for(accepted)
  expect accepted.size == 1000
  expect accepted.all(issued => list.verdict(issued) is not :refused)
}

test "a list that's cut short is refused" {
  whole = Exceptions.needed_for([number(:verhoeff, "00"), number(:weighted731, "0123")]).to_json()
  for size in 0..whole.trim().size {
    expect Exceptions.from_json(whole[..size]) fails json.Error { .. }
  }
}

test "a list can't hold a pattern, or a number that has lost its zeros by losing its quotes" {
  digits = each(`"012*"`, `""`, `"01-23"`, "123")
  source = `{"exceptions":[{"scheme":"weighted731","digits":` + digits + "}]}"
  expect Exceptions.from_json(source) fails json.Error { path: "exceptions[0].digits", .. }
}
