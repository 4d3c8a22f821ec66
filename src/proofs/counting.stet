// Why counting by states gives the same answers as trying every number.
part of counting

// In proofs, this is the state after a wrong check digit.
const dead = -1

spec fn Machine.moved(self, state: Int, digit: Int, at: Int) -> Int {
  opaque

  claim dead <= result < @state_count()
  claim if state == dead { result == dead }
  claim if 0 <= state < @state_count() and 0 <= digit <= 9 and 0 <= at < @length - 1 { result >= 0 }

  if not (0 <= state < @state_count() and 0 <= digit <= 9 and 0 <= at < @length) { return dead }
  table = table_of(@scheme)
  if at < @length - 1 { return table.step(state, digit, at, @length - 1) }
  if table.check_digits[state] == digit { 0 } else { dead }
}

// The state after these digits, the first of which is at index `at`.
spec fn Machine.reached(self, from: Int, digits: [u8], at: Int) -> Int {
  decreases digits.size

  if digits.size == 0 { return from }
  last = digits.size - 1
  @moved(@reached(from, digits[..last], at), digits[last] - '0', at + last)
}

proof fn reached_in_two(machine: Machine, from: Int, start: [u8], rest: [u8], at: Int) {
  decreases rest.size
  claim machine.reached(from, start + rest, at)
    == machine.reached(machine.reached(from, start, at), rest, at + start.size)

  if rest.size > 0 {
    reached_in_two(machine, from, start, rest[..rest.size - 1], at)
  }
}

spec fn are_digits(run: [u8]) -> Bool {
  every byte in run { '0' <= byte <= '9' }
}

proof fn body_reaches_table_state(machine: Machine, number: [u8], count: Int) {
  require are_digits(number), number.size == machine.length, 0 <= count < machine.length
  decreases count
  claim machine.reached(0, number[..count], 0)
    == table_of(machine.scheme).state_after(number, count, machine.length - 1)

  if count > 0 { body_reaches_table_state(machine, number, count - 1) }
}

proof fn valid_numbers_reach_zero(machine: Machine, number: [u8]) {
  require are_digits(number), number.size == machine.length
  claim table_of(machine.scheme).passes(number) == (machine.reached(0, number, 0) == 0)

  body_reaches_table_state(machine, number, machine.length - 1)
}

proof fn any_order_of_digits(f: fn(Int) -> Int) {
  claim example_order.sum(digit => f(digit)) == range_list(0, 10).sum(f)
}

// How many runs from index `at` to the end are accepted from both states.
spec fn Machine.ending_count(self, at: Int, a: Int, b: Int) -> Int {
  decreases @length - at

  if a == dead or b == dead { return 0 }
  if at >= @length { return Int(a == 0 and b == 0) }
  example_order.sum(digit => @ending_count(at + 1, @moved(a, digit, at), @moved(b, digit, at)))
}

// The same, of the runs that begin with one of these digits.
spec fn Machine.endings_by(self, digits: [Digit], at: Int, a: Int, b: Int) -> Int {
  digits.sum(digit => @ending_count(at + 1, @moved(a, digit, at), @moved(b, digit, at)))
}

spec fn Machine.is_ending_layer(self, layer: [List<Runs>], at: Int) -> Bool {
  @is_filled_to(layer, at, @state_count(), 0, 0)
}

// The pairs of states before (a, b) have their counts, that one has `so_far`, and the rest have 0.
spec fn Machine.is_filled_to(
  self,
  layer: [List<Runs>],
  at: Int,
  a: Int,
  b: Int,
  so_far: Int,
) -> Bool {
  layer.size == @state_count() and every i in 0..layer.size {
    layer[i].size == @state_count() and every j in 0..layer[i].size {
      count = if i < a or (i == a and j < b) {
        @ending_count(at, i, j)
      } else if i == a and j == b {
        so_far
      } else {
        0
      }

      layer[i][j].count.value() == count and @has_ending(layer[i][j], at, i, j)
    }
  }
}

spec fn Machine.are_endings(self, layers: [List<List<Runs>>]) -> Bool {
  layers.size == @length + 1 and every at, layer in layers { @is_ending_layer(layer, at) }
}

// Two beginnings only matter through the states that they reach.
proof fn endings_go_by_states(machine: Machine, meant: [u8], typed: [u8]) {
  require are_digits(meant), are_digits(typed), meant.size == typed.size <= machine.length
  decreases machine.length - meant.size
  claim shared_endings(machine.scheme, meant, typed, machine.length - meant.size)
    == machine.ending_count(meant.size, machine.reached(0, meant, 0), machine.reached(0, typed, 0))

  at = meant.size
  if at == machine.length {
    valid_numbers_reach_zero(machine, meant)
    valid_numbers_reach_zero(machine, typed)
    return
  }

  a = machine.reached(0, meant, 0)
  b = machine.reached(0, typed, 0)
  prove every digit in 0..10 {
    shared_endings(
      machine.scheme,
      followed_by(meant, digit),
      followed_by(typed, digit),
      machine.length - at - 1,
    ) == machine.ending_count(at + 1, machine.moved(a, digit, at), machine.moved(b, digit, at))
  } by {
    endings_go_by_states(machine, followed_by(meant, digit), followed_by(typed, digit))
  }

  any_order_of_digits(
    digit => machine.ending_count(at + 1, machine.moved(a, digit, at), machine.moved(b, digit, at))
  )
}

// How many of these digits lead from one state to the other.
spec fn Machine.ways(self, digits: [Digit], at: Int, from: Int, to: Int) -> Int {
  digits.count(digit => @moved(from, digit, at) == to)
}

// How many runs of `at` digits lead from the start to this state.
spec fn Machine.beginning_count(self, at: Int, to: Int) -> Int {
  decreases at

  if at <= 0 { return Int(to == 0) }
  range_list(0, @state_count()).sum(from => {
    @beginning_count(at - 1, from) * @ways(example_order, at - 1, from, to)
  })
}

// The layer after `at` has the runs that come through earlier states, or this one by these digits.
spec fn Machine.is_fed_up_to(self, layer: [Runs], at: Int, state: Int, digits: [Digit]) -> Bool {
  layer.size == @state_count() and every to, runs in layer {
    runs.count.value()
        == @inflow(at, state, to) + @beginning_count(at, state) * @ways(digits, at, state, to)
      and @has_beginning(runs, at + 1, to)
  }
}

spec fn Machine.inflow(self, at: Int, states: Int, to: Int) -> Int {
  range_list(0, states).sum(from => @beginning_count(at, from) * @ways(example_order, at, from, to))
}

spec fn Machine.is_beginning_layer(self, layer: [Runs], at: Int) -> Bool {
  layer.size == @state_count() and every state, runs in layer {
    runs.count.value() == @beginning_count(at, state) and @has_beginning(runs, at, state)
  }
}

spec fn Machine.are_beginnings(self, layers: [List<Runs>]) -> Bool {
  layers.size == @length and every at, layer in layers { @is_beginning_layer(layer, at) }
}

spec fn Machine.fits(self, replacement: Replacement) -> Bool {
  replacement.scheme == @scheme
    and replacement.length == @length
    and are_digits(replacement.meant)
    and are_digits(replacement.typed)
    and 0 < replacement.meant.size == replacement.typed.size
    and 0 <= replacement.at <= @length - replacement.meant.size
}

// How many ways there are to go on from this state at index `at`, and survive the replacement.
spec fn Machine.onward(self, replacement: Replacement, at: Int, state: Int) -> Int {
  decreases replacement.at - at

  if at < replacement.at {
    return example_order.sum(digit => @onward(replacement, at + 1, @moved(state, digit, at)))
  }

  @ending_count(
    at + replacement.meant.size,
    @reached(state, replacement.meant, at),
    @reached(state, replacement.typed, at),
  )
}

proof fn survivors_go_by_state(machine: Machine, replacement: Replacement, start: [u8]) {
  require machine.fits(replacement), are_digits(start), start.size <= replacement.at
  decreases replacement.at - start.size
  claim replacement.survivors_from(start, replacement.at - start.size)
    == machine.onward(replacement, start.size, machine.reached(0, start, 0))

  at = start.size
  if at == replacement.at {
    endings_go_by_states(machine, start + replacement.meant, start + replacement.typed)

    // Both numbers go on from the state that their shared start reaches.
    reached_in_two(machine, 0, start, replacement.meant, 0)
    reached_in_two(machine, 0, start, replacement.typed, 0)
    return
  }

  state = machine.reached(0, start, 0)
  prove every digit in 0..10 {
    replacement.survivors_from(followed_by(start, digit), replacement.at - at - 1)
      == machine.onward(replacement, at + 1, machine.moved(state, digit, at))
  } by {
    survivors_go_by_state(machine, replacement, followed_by(start, digit))
  }

  any_order_of_digits(digit => machine.onward(replacement, at + 1, machine.moved(state, digit, at)))
}

// How many survivors are in this state after `at` digits.
spec fn Machine.through(self, replacement: Replacement, at: Int, state: Int) -> Int {
  @beginning_count(at, state) * @onward(replacement, at, state)
}

// Adding up by digit is the same as adding up by the state that each digit leads to.
proof fn group_by_next_state(
  machine: Machine,
  replacement: Replacement,
  digits: [Digit],
  at: Int,
  from: Int,
) {
  require 0 <= from < machine.state_count(), 0 <= at < machine.length - 1
  decreases digits.size
  claim range_list(0, machine.state_count())
      .sum(to => machine.ways(digits, at, from, to) * machine.onward(replacement, at + 1, to))
    == digits.sum(digit => machine.onward(replacement, at + 1, machine.moved(from, digit, at)))

  if digits.size == 0 { return }
  rest = digits[..digits.size - 1]
  group_by_next_state(machine, replacement, rest, at, from)
  sum_differs_at(
    range_list(0, machine.state_count()),
    machine.moved(from, digits[rest.size], at),
    to => machine.ways(digits, at, from, to) * machine.onward(replacement, at + 1, to),
    to => machine.ways(rest, at, from, to) * machine.onward(replacement, at + 1, to),
  )
}

// How many survivors go from one state to the other at index `at`.
spec fn Machine.flow(self, replacement: Replacement, at: Int, from: Int, to: Int) -> Int {
  @beginning_count(at, from) * @ways(example_order, at, from, to) * @onward(replacement, at + 1, to)
}

proof fn flows_out(machine: Machine, replacement: Replacement, at: Int, from: Int) {
  require machine.fits(replacement), 0 <= at < replacement.at, 0 <= from < machine.state_count()
  claim machine.through(replacement, at, from)
    == range_list(0, machine.state_count()).sum(to => machine.flow(replacement, at, from, to))

  group_by_next_state(machine, replacement, example_order, at, from)
  sum_scaled(
    range_list(0, machine.state_count()),
    machine.beginning_count(at, from),
    to => machine.ways(example_order, at, from, to) * machine.onward(replacement, at + 1, to),
    to => machine.flow(replacement, at, from, to),
  )
}

proof fn flows_in(machine: Machine, replacement: Replacement, at: Int, to: Int) {
  require 0 <= at
  claim machine.through(replacement, at + 1, to)
    == range_list(0, machine.state_count()).sum(from => machine.flow(replacement, at, from, to))

  sum_scaled(
    range_list(0, machine.state_count()),
    machine.onward(replacement, at + 1, to),
    from => machine.beginning_count(at, from) * machine.ways(example_order, at, from, to),
    from => machine.flow(replacement, at, from, to),
  )
}

// Every survivor passes through one state at each index, so each layer has the same total.
proof fn layers_agree(machine: Machine, replacement: Replacement, at: Int) {
  require machine.fits(replacement), 0 <= at <= replacement.at
  decreases at
  claim range_list(0, machine.state_count()).sum(state => machine.through(replacement, at, state))
    == machine.onward(replacement, 0, 0)

  states = range_list(0, machine.state_count())
  if at == 0 {
    sum_differs_at(states, 0, state => machine.through(replacement, 0, state), _ => 0)
    return
  }

  layers_agree(machine, replacement, at - 1)
  prove every from in states {
    machine.through(replacement, at - 1, from)
      == states.sum(to => machine.flow(replacement, at - 1, from, to))
  } by {
    flows_out(machine, replacement, at - 1, from)
  }

  prove every to in states {
    machine.through(replacement, at, to)
      == states.sum(from => machine.flow(replacement, at - 1, from, to))
  } by {
    flows_in(machine, replacement, at - 1, to)
  }

  sum_by_rows_or_columns(
    states,
    states,
    (from, to) => machine.flow(replacement, at - 1, from, to),
    from => machine.through(replacement, at - 1, from),
    to => machine.through(replacement, at, to),
  )
}

proof fn paths_count_survivors(machine: Machine, replacement: Replacement) {
  require machine.fits(replacement)
  claim replacement.survivors() == range_list(0, machine.state_count())
    .sum(state => machine.through(replacement, replacement.at, state))

  survivors_go_by_state(machine, replacement, [])
  layers_agree(machine, replacement, replacement.at)
}

// If there are any runs, their example is `at` digits that lead from the start to this state.
spec fn Machine.has_beginning(self, runs: Runs, at: Int, state: Int) -> Bool {
  example = runs.example
  runs.count.value() == 0
    or (are_digits(example) and example.size == at and @reached(0, example, 0) == state)
}

// These digits, from index `at`, finish a valid number from both states.
spec fn Machine.is_ending(self, digits: [u8], at: Int, a: Int, b: Int) -> Bool {
  opaque

  are_digits(digits)
    and digits.size == @length - at
    and @reached(a, digits, at) == 0
    and @reached(b, digits, at) == 0
}

spec fn Machine.has_ending(self, runs: Runs, at: Int, a: Int, b: Int) -> Bool {
  runs.count.value() == 0 or @is_ending(runs.example, at, a, b)
}

proof fn ending_grows(machine: Machine, digit: Digit, rest: [u8], at: Int, a: Int, b: Int) {
  require machine.is_ending(rest, at + 1, machine.moved(a, digit, at), machine.moved(b, digit, at))
  claim machine.is_ending("{digit}" + rest, at, a, b)

  prove "{digit}" == followed_by([], digit)

  reached_in_two(machine, a, followed_by([], digit), rest, at)
  reached_in_two(machine, b, followed_by([], digit), rest, at)
}

// The number is valid, has the meant digits, and stays valid after the replacement.
spec fn Machine.survives(self, number: [u8], replacement: Replacement) -> Bool {
  end = replacement.at + replacement.meant.size
  are_digits(number)
    and 0 <= replacement.at <= end <= number.size == @length
    and number[replacement.at..end] == replacement.meant
    and table_of(@scheme).passes(number)
    and table_of(@scheme).passes(number[..replacement.at] + replacement.typed + number[end..])
}

proof fn example_survives(machine: Machine, replacement: Replacement, before: [u8], after: [u8]) {
  spec end = replacement.at + replacement.meant.size
  spec state = machine.reached(0, before, 0)

  spec a = machine.reached(state, replacement.meant, replacement.at)
  spec b = machine.reached(state, replacement.typed, replacement.at)

  require machine.fits(replacement), are_digits(before), before.size == replacement.at
  require machine.is_ending(after, end, a, b)

  claim machine.survives(before + replacement.meant + after, replacement)

  reached_in_two(machine, 0, before, replacement.meant, 0)
  reached_in_two(machine, 0, before, replacement.typed, 0)
  reached_in_two(machine, 0, before + replacement.meant, after, 0)
  reached_in_two(machine, 0, before + replacement.typed, after, 0)
  valid_numbers_reach_zero(machine, before + replacement.meant + after)
  valid_numbers_reach_zero(machine, before + replacement.typed + after)
}
