// Why one more decision keeps what's true of those before it.
part of issuing

// A clash depends on which numbers are taken, and not on their order.
proof fn same_clash(first: [Number], second: [Number], number: Number, clash: Clash?) {
  require every other: Number { first.has(other) == second.has(other) }
  require is_clash_with(first, number, clash)
  claim is_clash_with(second, number, clash)
}

proof fn one_more_decision(
  done: [Decision],
  next: Decision,
  bodies: [NumberLine],
  issued: [NumberLine],
) {
  require done.size < bodies.size, are_decisions_on(done, bodies[..done.size], issued)
  require completes(next, bodies[done.size])
  require is_clash_with(taken_after(issued, done), next.number, next.clash)
  claim are_decisions_on(done + [next], bodies[..done.size + 1], issued)
}

proof fn stays_clear(done: [Decision], next: Decision, issued: [NumberLine]) {
  require are_all_clear(cleared(done), issued)
  require is_clash_with(taken_after(issued, done), next.number, next.clash)
  claim are_all_clear(cleared(done + [next]), issued)

  if next.clash is none {
    prove every other in taken_after(issued, done) { are_apart(next.number, other) } by {
      mistakes.slip_reverses(next.number, other)
    }

    prove every other in cleared(done) { are_apart(next.number, other) }
  }
}
