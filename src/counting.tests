import ./numbers { Number }
import ./schemes { is_valid }

// The slow model: makes every mistake in every valid number, and looks the result up.
data Trial { total: Int = 0, missed: Map<(Int, u8, u8), Int> = Map() }

fn try_every_number(scheme: Scheme, length: Length, kind: Kind) -> Trial {
  valid = Set.of(
    List
      .filled_by(Int(10).pow(length), n => n.zero_pad(length))
      .filter(digits => is_valid(Number { scheme, digits }))
      .map(digits => copy digits.bytes)
  )
  var trial = Trial {}
  for number in valid {
    for at in 0..length {
      for digit in "0123456789".bytes {
        if digit == number[at] { continue }
        var typed = copy number
        match kind {
          :substitution => typed[at] = digit
          :swap => if number.get(at + 1) == digit { typed.swap(at, at + 1) } else { continue }
        }

        trial.total += 1
        if valid.has(typed) { trial.missed.increment((at, number[at], digit)) }
      }
    }
  }

  trial
}

test "the counts are what trying every number gives, mistake by mistake" {
  scheme = each(Scheme.all)
  length = each(2..=5)
  tallies = count(scheme, length)
  expect tallies.map(tally => tally.kind) == [:substitution, :swap]

  for tally in tallies {
    trial = try_every_number(scheme, length, tally.kind)
    expect tally.total.decimal() == "{trial.total}"
    expect tally.undetected_total().decimal() == "{trial.missed.values().sum()}"
    expect tally.undetected.size == trial.missed.size
    for undetected in tally.undetected {
      shown = undetected.demonstration
      at = shown.mistake.at
      expect undetected.numbers.decimal()
        == "{trial.missed[(at, shown.meant[at], shown.typed[at])]}"
    }
  }
}

fn missed(scheme: Scheme, length: Length, kind: Kind) -> List<Mistake> {
  count(scheme, length)[Int(kind)].undetected.map(each_one => each_one.demonstration.mistake)
}

// These are the schemes' well-known properties, at a length whose counts don't fit in 128 bits.
test "Verhoeff catches every substitution and every swap" {
  expect missed(:verhoeff, 40, each(Kind.all)).is_empty()
}

test "Luhn misses only the swaps of 0 and 9" {
  expect missed(:luhn, 40, :substitution).is_empty()
  swaps = missed(:luhn, 40, :swap)
  expect swaps.size == 2 * 39 and swaps.all(swap => (swap.meant, swap.typed) is (0, 9) | (9, 0))

  // Each is missed in the 10^37 numbers that have those two digits there.
  tallies = count(:luhn, 40)
  expect tallies[0].total.decimal() == "360{"0".repeat(39)}"
  expect tallies[1].undetected_total().decimal() == "78{"0".repeat(37)}"
}

test "within the body, 7-3-1 misses only the swaps of digits that are five apart" {
  expect missed(:weighted731, 40, :substitution).is_empty()
  swaps = missed(:weighted731, 40, :swap).filter(swap => swap.at < 38)
  expect swaps.size == 10 * 38 and swaps.all(swap => (swap.meant - swap.typed).abs() == 5)
}

test "modulus 11 misses a substitution only where it writes 10 as 0" {
  undetected = count(:mod11, 40)[0].undetected
  expect undetected.size > 0
  expect undetected.all(each_one => each_one.demonstration.meant.ends_with("0"))
}

// A second model, for lengths that are too long to try. It works from mod11's formula and not from
// its table: only the weighted sum of the digits that a mistake leaves alone can matter.
fn mod11_weight(at: Int, length: Int) -> Int { 2 + (length - 2 - at) % 6 }

// Item s is how many ways there are to fill the body outside `from..to`, with a sum of s modulo 11.
fn mod11_sums_outside(from: Int, to: Int, length: Int) -> List<i128> {
  var ways = List.filled_by(11, sum => i128(Int(sum == 0)))
  for at in 0..length - 1 {
    if from <= at < to { continue }
    var next = List.filled(11, i128(0))
    for sum, count in ways {
      for digit in 0..10 { next[(sum + digit * mod11_weight(at, length)) % 11] += count }
    }

    ways = next
  }

  ways
}

// Returns the check digit of the valid number that has these digits at `from`, if there is one.
fn mod11_check_digit(other_sum: Int, digits: [Int], from: Int, length: Int) -> Int? {
  var sum = other_sum, written: Int? = none
  for i, digit in digits {
    if from + i < length - 1 {
      sum += digit * mod11_weight(from + i, length)
    } else {
      written = digit
    }
  }

  check_digit = (11 - sum % 11) % 11 % 10
  if written is none or written == check_digit { check_digit } else { none }
}

fn mod11_trial(kind: Kind, length: Int) -> (i128, List<(Int, Int, Int, Text)>) {
  width = if kind is :swap { 2 } else { 1 }
  var total: i128 = 0, undetected = List<(Int, Int, Int, Text)>()
  for at in 0..=length - width {
    ways = mod11_sums_outside(at, at + width, length)
    for pair in 0..100 {
      (a, b) = (pair / 10, pair % 10)
      if a == b { continue }
      var numbers: i128 = 0
      for sum, count in ways {
        meant = mod11_check_digit(sum, [a, b][..width], at, length) else continue
        typed = mod11_check_digit(sum, [b, a][..width], at, length)
        total += count
        if typed is some(digit) and (digit == meant or at + width == length) { numbers += count }
      }

      if numbers > 0 { undetected.push((at, a, b, "{numbers}")) }
    }
  }

  (total, undetected)
}

// The weights repeat after 6 digits of the body, and the counts outgrow 64 bits at 21.
test "mod11's counts are what its formula gives, mistake by mistake" {
  length = each(2, 5, 6, 7, 8, 9, 13, 14, 15, 30)
  for tally in count(:mod11, length) {
    (total, undetected) = mod11_trial(tally.kind, length)
    expect tally.total.decimal() == "{total}"
    expect undetected == tally.undetected.map(listed => {
      mistake = listed.demonstration.mistake
      (Int(mistake.at), Int(mistake.meant), Int(mistake.typed), listed.numbers.decimal())
    })
  }
}

// Its rows repeat after 8 digits of the body. Each of the 10^(n-1) valid numbers has 9
// substitutions in each place, and 9 in 10 have different digits in any two neighboring places.
test "Verhoeff's counts, on either side of where its rows repeat" {
  length = each(3..=18)
  tallies = count(:verhoeff, length)
  expect tallies.all(tally => tally.undetected.is_empty())
  expect tallies[0].total.decimal() == "{9 * length}{"0".repeat(length - 1)}"
  expect tallies[1].total.decimal() == "{9 * (length - 1)}{"0".repeat(length - 2)}"
}
