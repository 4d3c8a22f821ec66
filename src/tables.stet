// The one routine that calculates every scheme's check digit, from that scheme's table.
//
// It reads a number's body from left to right, starting in state 0. Each digit leaves a remainder,
// which depends on its place, and each remainder leads to a new state. The last state gives the
// check digit.
import ./numbers { Digit, Digits, digit_at }

pub type State = Size
pub type End = left | right

pub data Table {
  // The end of the body at which the first row of remainders applies. The rows then repeat.
  counted_from: End,
  remainders: List<[Size; 10]>,    // by row, and then by digit
  transitions: List<List<State>>,  // by remainder, and then by state
  check_digits: List<Digit>,       // by state
}
  where remainders.size > 0
    and check_digits.size > 0
    and every row in remainders {
      every remainder in row { remainder < transitions.size }
    }
    and every row in transitions {
      row.size == check_digits.size and every state in row { state < check_digits.size }
    }

pub fn Table.state_count(self) -> Size { @check_digits.size }

// Returns the state after reading the digit at index `at` of a body.
pub fn Table.step(self, state: State, digit: Digit, at: Size, body_size: Size) -> State {
  require state < @state_count() and at < body_size
  claim result < @state_count()

  place = match @counted_from {
    :left => at
    :right => body_size - 1 - at
  }

  @transitions[@remainders[place % @remainders.size][digit]][state]
}

// The state after the first `count` digits.
pub spec fn Table.state_after(self, digits: [u8], count: Int, body_size: Size) -> State {
  claim result < @state_count()

  if not (0 < count <= min(digits.size, body_size) and digits[count - 1].is_digit()) { return 0 }
  @step(@state_after(digits, count - 1, body_size), digits[count - 1] - '0', count - 1, body_size)
}

// Returns the check digit for the body that is the first `body_size` of these digits.
pub fn Table.check_digit(self, digits: Digits, body_size: Size) -> Digit {
  require body_size <= digits.size
  claim result == @check_digits[@state_after(digits, body_size, body_size)]

  var state: State = 0
  for at in 0..body_size {
    invariant state == @state_after(digits, at, body_size)

    state = @step(state, digit_at(digits, at), at, body_size)
  }

  @check_digits[state]
}

// What `accepts` says, for the runs of digits that a claim builds. Those can have any length, but
// `state_after` takes a Size, which only goes up to 2^56. No real number comes near that.
pub spec fn Table.passes(self, digits: [u8]) -> Bool {
  last = digits.size - 1
  0 < last < 1 << 56 and digits[last] == '0' + @check_digits[@state_after(digits, last, last)]
}

// A lone digit has no body, so it isn't accepted.
pub fn Table.accepts(self, digits: Digits) -> Bool {
  claim result == @passes(digits)

  last = digits.size - 1
  last > 0 and @check_digit(digits, last) == digit_at(digits, last)
}

// Returns the body with its check digit after it.
pub fn Table.complete(self, body: Digits) -> Digits {
  claim result.size == body.size + 1 and result.starts_with(body)
  claim @accepts(result)

  var number: Text = body
  number.push(u8('0' + @check_digit(body, body.size)))
  number
}
