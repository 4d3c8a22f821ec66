// Why one more decision keeps what's true of those before it.
part of issuing

// A clash depends on which numbers are taken, and not on their order.
proof fn same_clash(first: [Number], second: [Number], number: Number, clash: Clash?) {
  require every other: Number { first.has(other) == second.has(other) }
  require is_clash_with(first, number, clash)
  claim is_clash_with(second, number, clash)
}

proof fn one_more_decision(
  done: [Decision],
  next: Decision,
  new: [NumberLine],
  issued: [NumberLine],
) {
  require done.size < new.size, are_decisions_on(done, new[..done.size], issued)
  require next.line == new[done.size]
  require is_clash_with(taken_after(issued, done), next.line.number, next.clash)
  claim are_decisions_on(done + [next], new[..done.size + 1], issued)
}

proof fn stays_clear(done: [Decision], next: Decision, issued: [NumberLine]) {
  require are_all_clear(cleared(done), issued)
  require is_clash_with(taken_after(issued, done), next.line.number, next.clash)
  claim are_all_clear(cleared(done + [next]), issued)

  if next.clash is none {
    prove every other in taken_after(issued, done) { are_apart(next.line.number, other) } by {
      mistakes.slip_reverses(next.line.number, other)
    }

    prove every other in cleared(done) { are_apart(next.line.number, other.number) }
  }
}
