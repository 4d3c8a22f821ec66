part of mistakes

// A mistake leads to just one number.
pub proof fn one_result(mistake: Mistake, meant: [u8], first: [u8], second: [u8]) {
  require differ_by(mistake, meant, first), differ_by(mistake, meant, second)
  claim first == second
}

// Just one mistake leads to a number.
pub proof fn one_cause(first: Mistake, second: Mistake, meant: [u8], typed: [u8]) {
  require differ_by(first, meant, typed), differ_by(second, meant, typed)
  claim first == second
}

// A slip can be made in either direction.
pub proof fn slip_reverses(meant: Number, typed: Number) {
  claim is_one_slip(meant, typed) == is_one_slip(typed, meant)

  prove every mistake: Mistake {
    undoing = Mistake { ..mistake, meant: mistake.typed, typed: mistake.meant }
    differ_by(mistake, meant.digits, typed.digits) == differ_by(undoing, typed.digits, meant.digits)
  }
}
