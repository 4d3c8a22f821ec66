// Why one pair of numbers makes a count positive: it's a term of each sum, and none is negative.
part of brute_force

proof fn one_ending_counts(scheme: Scheme, meant: [u8], typed: [u8], at: Int) {
  require 0 <= at <= meant.size == typed.size
  require every i in at..meant.size { meant[i].is_digit() and meant[i] == typed[i] }
  require table_of(scheme).passes(meant), table_of(scheme).passes(typed)
  decreases meant.size - at
  claim shared_endings(scheme, meant[..at], typed[..at], meant.size - at) > 0

  if at == meant.size { return }
  one_ending_counts(scheme, meant, typed, at + 1)
  (a, b) = (meant[..at], typed[..at])
  sum_without(range_list(0, 10), meant[at] - '0', digit => {
    shared_endings(scheme, followed_by(a, digit), followed_by(b, digit), meant.size - at - 1)
  })
}

proof fn one_start_counts(replacement: Replacement, start: [u8], at: Int) {
  require 0 <= at <= start.size, every byte in start { byte.is_digit() }
  decreases start.size - at
  claim replacement.survivors_from(start[..at], start.size - at)
    >= replacement.survivors_from(start, 0)

  if at == start.size { return }
  one_start_counts(replacement, start, at + 1)
  before = start[..at]
  sum_without(
    range_list(0, 10),
    start[at] - '0',
    digit => replacement.survivors_from(followed_by(before, digit), start.size - at - 1),
  )
}
