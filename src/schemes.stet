// The tables that replace the old module's hand-coded routines.
import ./numbers { Number, Scheme, digit_at }
import ./tables { State, Table }

// The transitions that keep a running sum.
fn addition_modulo(modulus: Size) -> List<List<State>> {
  List.filled_by(modulus, remainder => {
    List.filled_by(modulus, state => State((state + remainder) % modulus))
  })
}

const luhn = Table {
  counted_from: :right,
  remainders: [
    [0, 2, 4, 6, 8, 1, 3, 5, 7, 9],  // doubled, with the digits of the result added
    [0, 1, 2, 3, 4, 5, 6, 7, 8, 9],
  ],
  transitions: addition_modulo(10),
  check_digits: [0, 9, 8, 7, 6, 5, 4, 3, 2, 1],
}

const mod11 = Table {
  counted_from: :right,
  remainders: [
    [0, 2, 4, 6, 8, 10, 1, 3, 5, 7],  // × 2
    [0, 3, 6, 9, 1, 4, 7, 10, 2, 5],  // × 3
    [0, 4, 8, 1, 5, 9, 2, 6, 10, 3],  // × 4
    [0, 5, 10, 4, 9, 3, 8, 2, 7, 1],  // × 5
    [0, 6, 1, 7, 2, 8, 3, 9, 4, 10],  // × 6
    [0, 7, 3, 10, 6, 2, 9, 5, 1, 8],  // × 7
  ],
  transitions: addition_modulo(11),
  check_digits: [0, 0, 9, 8, 7, 6, 5, 4, 3, 2, 1],  // State 1 would need a 10, and gets 0.
}

const weighted731 = Table {
  counted_from: :left,
  remainders: [
    [0, 7, 4, 1, 8, 5, 2, 9, 6, 3],  // × 7
    [0, 3, 6, 9, 2, 5, 8, 1, 4, 7],  // × 3
    [0, 1, 2, 3, 4, 5, 6, 7, 8, 9],  // × 1
  ],
  transitions: addition_modulo(10),
  check_digits: [0, 1, 2, 3, 4, 5, 6, 7, 8, 9],
}

// Verhoeff multiplies the remainders starting from the right, and their order matters. Reading from
// the left gives the same product, because each remainder is put in front of the state.
const verhoeff = Table {
  counted_from: :right,
  remainders: [
    [1, 5, 7, 6, 2, 8, 3, 0, 9, 4],
    [5, 8, 0, 3, 7, 9, 6, 1, 4, 2],
    [8, 9, 1, 6, 0, 4, 3, 5, 2, 7],
    [9, 4, 5, 3, 1, 2, 6, 8, 7, 0],
    [4, 2, 8, 6, 5, 7, 3, 9, 0, 1],
    [2, 7, 9, 3, 8, 0, 6, 4, 1, 5],
    [7, 0, 4, 6, 9, 1, 3, 2, 5, 8],
    [0, 1, 2, 3, 4, 5, 6, 7, 8, 9],
  ],
  transitions: [
    [0, 1, 2, 3, 4, 5, 6, 7, 8, 9],
    [1, 2, 3, 4, 0, 6, 7, 8, 9, 5],
    [2, 3, 4, 0, 1, 7, 8, 9, 5, 6],
    [3, 4, 0, 1, 2, 8, 9, 5, 6, 7],
    [4, 0, 1, 2, 3, 9, 5, 6, 7, 8],
    [5, 9, 8, 7, 6, 0, 4, 3, 2, 1],
    [6, 5, 9, 8, 7, 1, 0, 4, 3, 2],
    [7, 6, 5, 9, 8, 2, 1, 0, 4, 3],
    [8, 7, 6, 5, 9, 3, 2, 1, 0, 4],
    [9, 8, 7, 6, 5, 4, 3, 2, 1, 0],
  ],
  check_digits: [0, 4, 3, 2, 1, 5, 6, 7, 8, 9],
}

pub fn table_of(scheme: Scheme) -> read Table {
  match scheme {
    :luhn => luhn
    :mod11 => mod11
    :weighted731 => weighted731
    :verhoeff => verhoeff
  }
}

// Whether the new scheme accepts the number, without the help of an exception.
pub fn is_valid(number: Number) -> Bool { table_of(number.scheme).accepts(number.digits) }

// Returns the number that the new scheme issues for this body.
pub fn complete(body: Number) -> Number {
  claim is_valid(result) and result.scheme == body.scheme
  claim result.digits.size == body.digits.size + 1 and result.digits.starts_with(body.digits)

  Number { scheme: body.scheme, digits: table_of(body.scheme).complete(body.digits) }
}

// Whether the bug accounts for this check digit: it's the table's, for the body without its zeros.
pub fn passes_without_leading_zeros(number: Number) -> Bool {
  bare = number.without_leading_zeros()
  last = bare.digits.size - 1

  // This isn't `is_valid(bare)`. A body that's all zeros leaves a lone check digit, which that
  // refuses, but the old module worked out a check digit for the empty body.
  table_of(bare.scheme).check_digit(bare.digits, last) == digit_at(bare.digits, last)
}
