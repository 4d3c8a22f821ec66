import ./numbers { Number }
import ./schemes { is_valid }

// The slow model: makes every mistake in every valid number, and looks the result up.
data Trial { total: Int = 0, missed: Map<(Int, u8, u8), Int> = Map() }

fn try_every_number(scheme: Scheme, length: Length, kind: Kind) -> Trial {
  valid = Set.of(
    List
      .filled_by(Int(10).pow(length), n => n.zero_pad(length))
      .filter(digits => is_valid(Number { scheme, digits }))
      .map(digits => copy digits.bytes)
  )
  var trial = Trial {}
  for number in valid {
    for at in 0..length {
      for digit in "0123456789".bytes {
        if digit == number[at] { continue }
        var typed = copy number
        match kind {
          :substitution => typed[at] = digit
          :swap => if number.get(at + 1) == digit { typed.swap(at, at + 1) } else { continue }
        }

        trial.total += 1
        if valid.has(typed) { trial.missed.increment((at, number[at], digit)) }
      }
    }
  }

  trial
}

test "the counts are what trying every number gives, mistake by mistake" {
  scheme = each(Scheme.all)
  length = each(2..=5)
  tallies = count(scheme, length)
  expect tallies.map(tally => tally.kind) == [:substitution, :swap]

  for tally in tallies {
    trial = try_every_number(scheme, length, tally.kind)
    expect tally.total.decimal() == "{trial.total}"
    expect tally.undetected_total().decimal() == "{trial.missed.values().sum()}"
    expect tally.undetected.size == trial.missed.size
    for undetected in tally.undetected {
      shown = undetected.demonstration
      at = shown.mistake.at
      expect undetected.numbers.decimal()
        == "{trial.missed[(at, shown.meant[at], shown.typed[at])]}"
    }
  }
}

fn missed(scheme: Scheme, length: Length, kind: Kind) -> List<Mistake> {
  count(scheme, length)[Int(kind)].undetected.map(each_one => each_one.demonstration.mistake)
}

// These are the schemes' well-known properties, at a length whose counts don't fit in 128 bits.
test "Verhoeff catches every substitution and every swap" {
  expect missed(:verhoeff, 40, each(Kind.all)).is_empty()
}

test "Luhn misses only the swaps of 0 and 9" {
  expect missed(:luhn, 40, :substitution).is_empty()
  swaps = missed(:luhn, 40, :swap)
  expect swaps.size == 2 * 39 and swaps.all(swap => (swap.meant, swap.typed) is (0, 9) | (9, 0))

  // Each is missed in the 10^37 numbers that have those two digits there.
  tallies = count(:luhn, 40)
  expect tallies[0].total.decimal() == "360{"0".repeat(39)}"
  expect tallies[1].undetected_total().decimal() == "78{"0".repeat(37)}"
}

test "within the body, 7-3-1 misses only the swaps of digits that are five apart" {
  expect missed(:weighted731, 40, :substitution).is_empty()
  swaps = missed(:weighted731, 40, :swap).filter(swap => swap.at < 38)
  expect swaps.size == 10 * 38 and swaps.all(swap => (swap.meant - swap.typed).abs() == 5)
}

test "modulus 11 misses a substitution only where it writes 10 as 0" {
  undetected = count(:mod11, 40)[0].undetected
  expect undetected.size > 0
  expect undetected.all(each_one => each_one.demonstration.meant.ends_with("0"))
}
