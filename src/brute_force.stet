// What the counts of mistakes mean: try every number, one digit at a time, and ask the table.
//
// None of this is ever run. It knows nothing of how counting.stet gets the same answers quickly.
import ./mistakes { Mistake, differ_by, digits_of }
import ./numbers { Scheme }
import ./schemes { table_of }

part proofs/brute_force

// Numbers of this length that have `meant` at index `at`, for which someone types `typed`. Unlike
// a Mistake, it may change nothing, which counts the numbers that have those digits.
pub spec data Replacement { scheme: Scheme, length: Int, at: Int, meant: List<u8>, typed: List<u8> }

pub spec fn followed_by(digits: [u8], digit: Int) -> List<u8> {
  digits + [u8('0' + digit.clamp(0, 9))]
}

// How many ways there are to add the same `left` digits to both, so that both are valid.
pub spec fn shared_endings(scheme: Scheme, meant: [u8], typed: [u8], left: Int) -> Int {
  decreases left
  claim result >= 0

  if left <= 0 {
    return Int(table_of(scheme).passes(meant) and table_of(scheme).passes(typed))
  }

  range_list(0, 10).sum(digit => {
    shared_endings(scheme, followed_by(meant, digit), followed_by(typed, digit), left - 1)
  })
}

// The same, over every way to add `left` digits to `start` before the replacement.
pub spec fn Replacement.survivors_from(self, start: [u8], left: Int) -> Int {
  decreases left
  claim result >= 0

  if left <= 0 {
    return shared_endings(@scheme, start + @meant, start + @typed, @length - @at - @meant.size)
  }

  range_list(0, 10).sum(digit => @survivors_from(followed_by(start, digit), left - 1))
}

// How many valid numbers have the meant digits, and stay valid after the replacement.
pub spec fn Replacement.survivors(self) -> Int { @survivors_from([], @at) }

pub spec fn replacement_of(scheme: Scheme, length: Int, mistake: Mistake) -> Replacement {
  meant = digits_of(mistake.kind, mistake.meant, mistake.typed)
  typed = digits_of(mistake.kind, mistake.typed, mistake.meant)
  Replacement { scheme, length, at: mistake.at, meant, typed }
}

// How many valid numbers the mistake can be made in.
pub spec fn chances(scheme: Scheme, length: Int, mistake: Mistake) -> Int {
  replacement = replacement_of(scheme, length, mistake)
  Replacement { ..replacement, typed: replacement.meant }.survivors()
}

// How many valid numbers the mistake turns into another valid number.
pub spec fn misses(scheme: Scheme, length: Int, mistake: Mistake) -> Int {
  replacement_of(scheme, length, mistake).survivors()
}

// If the mistake turns any one valid number into another, then it's counted as missed.
pub proof fn one_pair_is_a_miss(scheme: Scheme, mistake: Mistake, meant: [u8], typed: [u8]) {
  require every byte in meant { byte.is_digit() }
  require table_of(scheme).passes(meant), table_of(scheme).passes(typed)
  require differ_by(mistake, meant, typed)
  claim misses(scheme, meant.size, mistake) > 0

  replacement = replacement_of(scheme, meant.size, mistake)
  end = replacement.at + replacement.meant.size
  one_ending_counts(scheme, meant, typed, end)
  one_start_counts(replacement, meant[..replacement.at], 0)
}
