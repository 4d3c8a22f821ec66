part of mistakes

// A slip can be made in either direction.
pub proof fn slip_reverses(meant: Number, typed: Number) {
  claim is_one_slip(meant, typed) == is_one_slip(typed, meant)

  prove every mistake: Mistake {
    undoing = Mistake { ..mistake, meant: mistake.typed, typed: mistake.meant }
    differ_by(mistake, meant.digits, typed.digits) == differ_by(undoing, typed.digits, meant.digits)
  }
}
