import ./legacy { Legacy }
import ./numbers { Digit }

fn new_accepts(scheme: Scheme, digits: Str) -> Bool { is_valid(Number { scheme, digits }) }

fn old_accepts(scheme: Scheme, digits: Str) -> Bool { Legacy.accepts(scheme, copy digits.bytes) }

fn text_of(digits: [Digit]) -> Text { digits.map(digit => "{digit}").join("") }

test "published examples are accepted, and with no other check digit" {
  (scheme, body, check_digit) = each(
    (Scheme.luhn, "7992739871", 3),
    (Scheme.mod11, "8601111794", 7),
    (Scheme.weighted731, "520727", 3),
    (Scheme.verhoeff, "236", 3),
    (Scheme.verhoeff, "142857", 0),
  )
  for digit in 0..10 {
    expect new_accepts(scheme, "{body}{digit}") == (digit == check_digit)
  }
}

expect not new_accepts(each(Scheme.all), "0")

// The old module gets these wrong, so they were worked out by hand.
test "a leading zero counts as a digit" {
  expect new_accepts(:weighted731, "0125") and not new_accepts(:weighted731, "0123")
  expect new_accepts(:verhoeff, "04") and not new_accepts(:verhoeff, "00")
  expect new_accepts(:verhoeff, "02366") and not new_accepts(:verhoeff, "02363")
}

test "old and new agree on every number of up to four digits with no leading zero" {
  scheme = each(Scheme.all)
  for n in 1..10_000 {
    expect new_accepts(scheme, "{n}") == old_accepts(scheme, "{n}")
  }
}

// Nine places reach every row of every table, and go round the longest cycle.
test "old and new agree on every digit in every place" {
  scheme = each(Scheme.all)
  for zeros in 0..=9 {
    for digit in 0..10 {
      for last in 0..10 {
        for number in ["1{digit}{"0".repeat(zeros)}{last}", "1{"0".repeat(zeros)}{digit}{last}"] {
          expect new_accepts(scheme, number) == old_accepts(scheme, number)
        }
      }
    }
  }
}

test "old and new differ only by the bug" (scheme: Scheme, first: Digit, rest: List<Digit>) {
  if first == 0 and scheme is :weighted731 | :verhoeff { return }

  for last in 0..10 {
    number = "{first}{text_of(rest)}{last}"
    expect new_accepts(scheme, number) == old_accepts(scheme, number)
  }
}

// Three zeros in front move no weight in 7-3-1, so the old module can judge those too.
test "7-3-1 with a whole cycle of leading zeros" (body: List<Digit>, last: Digit) {
  number = "0001{text_of(body)}{last}"
  expect new_accepts(:weighted731, number) == old_accepts(:weighted731, number)
}

expect complete(Number { scheme: :verhoeff, digits: "0236" }).digits == "02366"
expect complete(Number { scheme: :mod11, digits: "6" }).digits == "60"

// The schemes as they're published, with no tables. Unlike the old module, these can judge a number
// with leading zeros.
fn passes_formula(scheme: Scheme, body: [Digit], last: Digit) -> Bool {
  var sum = 0, product = Symmetry.of(last)
  for at, digit in reverse body {
    place = body.size - at  // The digit beside the check digit is in place 1.
    match scheme {
      :luhn => sum += if place % 2 == 1 { digit * 2 / 10 + digit * 2 % 10 } else { digit }
      :mod11 => sum += digit * (2 + (place - 1) % 6)
      :weighted731 => sum += digit * [7, 3, 1][at % 3]
      :verhoeff => product = product.times(Symmetry.of(shuffled(digit, place)))
    }
  }

  match scheme {
    :luhn => (sum + last) % 10 == 0
    :mod11 => last == (11 - sum % 11) % 11 % 10
    :weighted731 => last == sum % 10
    :verhoeff => product == Symmetry.of(0)
  }
}

// A symmetry of a pentagon, which takes corner x to sign × x + turn.
data Symmetry { sign: Int, turn: Int }

fn Symmetry.of(digit: Int) -> Symmetry {
  Symmetry { sign: if digit < 5 { 1 } else { -1 }, turn: digit % 5 }
}

fn Symmetry.times(self, other: Symmetry) -> Symmetry {
  Symmetry { sign: @sign * other.sign, turn: (@turn + @sign * other.turn).floor_mod(5) }
}

// Verhoeff's permutation is (0 1 5 8 9 4 2 7)(3 6).
fn shuffled(digit: Digit, times: Int) -> Int {
  cycle: List<Int> = if digit is 3 | 6 { [3, 6] } else { [0, 1, 5, 8, 9, 4, 2, 7] }
  start = cycle.find(digit) else panic("every digit is in a cycle")
  cycle[(start + times) % cycle.size]
}

test "the tables give what the published formulas do" (
  scheme: Scheme,
  first: Digit,
  rest: List<Digit>,
) {
  for zeros in 0..=8 {
    body = List.filled(zeros, Digit(0)) + [first] + rest
    for last in 0..10 {
      expect new_accepts(scheme, "{text_of(body)}{last}") == passes_formula(scheme, body, last)
    }
  }
}

// Issued numbers depend on the bug, so mending it in legacy/ would leave them off the list.
test "the old module gives what the formulas do once the leading zeros are dropped" (
  scheme: Scheme,
  drawn: List<Digit>,
) {
  body = drawn[drawn.find_where(digit => digit != 0) else drawn.size..]
  for zeros in 1..=9 {
    for last in 0..10 {
      expect old_accepts(scheme, "{"0".repeat(zeros)}{text_of(body)}{last}")
        == passes_formula(scheme, body, last)
    }
  }
}

// Generated numbers are short, so they'd miss a buffer or a counter that's too small.
test "old and new agree on long numbers" {
  scheme = each(Scheme.all)
  body = List.filled_by(each(255, 256, 257, 70_000), at => Digit((at * at / 7 + 1) % 10))
  for last in 0..10 {
    number = "{text_of(body)}{last}"
    expect new_accepts(scheme, number) == passes_formula(scheme, body, last)
    expect old_accepts(scheme, number) == new_accepts(scheme, number)
    expect Legacy.clean(copy number.bytes) == number
  }
}
