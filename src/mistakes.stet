// Typing mistakes, and the pairs of numbers that show one going undetected.
import ./numbers { Digit, Digits, Number, Scheme, digit_at }
import ./schemes { is_valid }

part proofs/mistakes

pub type Kind = substitution | swap

// A substitution types `typed` where the digit at index `at` should be `meant`. So does a swap,
// which also types `meant` where the next digit should be `typed`.
pub data Mistake { kind: Kind, at: Size, meant: Digit, typed: Digit } where meant != typed

// The fields are read-only so that `Demonstration.of` is the only way to make one.
pub type Demonstration {
  pub readonly scheme: Scheme,
  pub readonly mistake: Mistake,
  pub readonly meant: Digits,
  pub readonly typed: Digits,
}
  claim is_valid(Number { scheme: @scheme, digits: @meant })
  claim is_valid(Number { scheme: @scheme, digits: @typed })
  claim differ_by(@mistake, @meant, @typed)

pub spec fn differ_by(mistake: Mistake, meant: [u8], typed: [u8]) -> Bool {
  at = mistake.at
  last = if mistake.kind is :swap { at + 1 } else { at }
  meant.size == typed.size
    and last < meant.size
    and meant[at] == '0' + mistake.meant
    and typed[at] == '0' + mistake.typed
    and meant[at] != typed[at]
    and (mistake.kind is :substitution or (typed[at] == meant[last] and typed[last] == meant[at]))
    and every i in 0..meant.size { at <= i <= last or meant[i] == typed[i] }
}

pub spec fn is_one_slip(meant: Number, typed: Number) -> Bool {
  meant.scheme == typed.scheme
    and any mistake: Mistake { differ_by(mistake, meant.digits, typed.digits) }
}

// A substitution involves one digit, and a swap involves its neighbor too.
pub spec fn digits_of(kind: Kind, digit: Digit, neighbor: Digit) -> List<u8> {
  if kind is :swap { [u8('0' + digit), u8('0' + neighbor)] } else { [u8('0' + digit)] }
}

pub fn Mistake.meant_digits(self) -> Digits {
  claim result == digits_of(@kind, @meant, @typed)

  match @kind {
    :substitution => "{@meant}"
    :swap => "{@meant}{@typed}"
  }
}

pub fn Mistake.typed_digits(self) -> Digits {
  claim result == digits_of(@kind, @typed, @meant)

  match @kind {
    :substitution => "{@typed}"
    :swap => "{@typed}{@meant}"
  }
}

// The number has the mistake's meant digits, so the mistake can be made in it.
pub spec fn Mistake.fits(self, number: [u8]) -> Bool {
  @at < number.size
    and number[@at] == '0' + @meant
    and (@kind is :substitution or (@at + 1 < number.size and number[@at + 1] == '0' + @typed))
}

// Returns what is typed when this mistake is made in a number that has its meant digits.
pub fn Mistake.made_in(self, number: Digits) -> Digits {
  claim if @fits(number) { differ_by(self, number, result) }
  claim every other: List<u8> {
    if differ_by(self, number, other) { other == result }
  }

  typed = @typed_digits()
  "{number[..@at]}{typed}{number[@at + typed.size..]}"
}

// The list has each mistake of this kind that fits in a number of this length once, and no other.
pub spec fn are_all_of(all: [Mistake], kind: Kind, length: Int) -> Bool {
  every mistake: Mistake {
    width = if kind is :swap { 2 } else { 1 }
    all.count_of(mistake) == Int(mistake.kind == kind and mistake.at + width <= length)
  }
}

// The list has each mistake of this kind that comes before the given one, once.
spec fn are_all_before(all: [Mistake], kind: Kind, at: Int, meant: Int, typed: Int) -> Bool {
  every mistake: Mistake {
    is_before =
      100 * mistake.at + 10 * mistake.meant + mistake.typed < 100 * at + 10 * meant + typed
    all.count_of(mistake) == Int(mistake.kind == kind and is_before)
  }
}

// Returns every mistake of this kind for numbers of this length, from left to right.
pub fn all_of(kind: Kind, length: Size) -> List<Mistake> {
  claim are_all_of(result, kind, length)

  places = if kind is :swap { length - 1 } else { length }
  var all = List<Mistake>()
  for at in 0..places {
    for meant in 0..10 {
      for typed in 0..10 {
        invariant are_all_before(all, kind, at, meant, typed)

        if meant != typed { all.push(Mistake { kind, at, meant, typed }) }
      }
    }
  }

  all
}

// How many mistakes of this kind start in the first `count` digits: each digit can be typed as nine
// others, and swapped with the next if that's different.
pub spec fn count_possible(kind: Kind, number: [u8], count: Int) -> Int {
  match kind {
    :substitution => 9 * count
    :swap =>
      range_list(0, count).count(at => 0 <= at < number.size - 1 and number[at] != number[at + 1])
  }
}

// Returns every mistake that can be made in this one number, of both kinds.
pub fn possible_in(number: Digits) -> List<Mistake> {
  claim every mistake: Mistake { result.has(mistake) == mistake.fits(number) }
  claim result.all_distinct(mistake => mistake)
  claim every kind: Kind {
    result.count(mistake => mistake.kind == kind) == count_possible(kind, number, number.size)
  }

  var all = List<Mistake>()
  for at in 0..number.size {
    invariant every kind: Kind {
      all.count(mistake => mistake.kind == kind) == count_possible(kind, number, at)
    }

    meant = digit_at(number, at)
    for typed in 0..10 {
      invariant every mistake: Mistake {
        all.has(mistake)
          == (mistake.fits(number)
            and (mistake.at < at
              or (mistake.at == at and mistake.kind is :substitution and mistake.typed < typed)))
      }

      invariant every kind: Kind {
        all.count(mistake => mistake.kind == kind)
          == count_possible(kind, number, at)
            + if kind is :swap { 0 } else { typed - Int(meant < typed) }
      }

      if typed != meant { all.push(Mistake { kind: :substitution, at, meant, typed }) }
    }

    if at + 1 < number.size and number[at + 1] != number[at] {
      all.push(Mistake { kind: :swap, at, meant, typed: digit_at(number, at + 1) })
    }
  }

  all
}

// Returns none unless both numbers are valid, and the mistake turns the first into the second.
pub fn Demonstration.of(
  scheme: Scheme,
  mistake: Mistake,
  meant: Digits,
  typed: Digits,
) -> Demonstration? {
  claim (result is not none)
    == (is_valid(Number { scheme, digits: meant })
      and is_valid(Number { scheme, digits: typed })
      and differ_by(mistake, meant, typed))
  claim if result is some(shown) {
    shown.scheme == scheme
      and shown.mistake == mistake
      and shown.meant == meant
      and shown.typed == typed
  }

  if not mistake.turns(meant, typed) { return none }
  if not is_valid(Number { scheme, digits: meant }) { return none }
  if not is_valid(Number { scheme, digits: typed }) { return none }
  Demonstration { scheme, mistake, meant, typed }
}

fn Mistake.turns(self, meant: Digits, typed: Digits) -> Bool {
  claim result == differ_by(self, meant, typed)

  last = if @kind is :swap { @at + 1 } else { @at }
  if meant.size != typed.size or last >= meant.size { return false }

  for i in 0..meant.size {
    was = digit_at(meant, i)
    now = digit_at(typed, i)
    fits = if i == @at {
      was == @meant and now == @typed
    } else if i == last {
      was == @typed and now == @meant
    } else {
      was == now
    }

    if not fits { return false }
  }

  true
}
