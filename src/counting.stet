// Counts the mistakes that a scheme misses, over all valid numbers of one length, from its table.
//
// There are too many numbers to try. But the digits before a mistake only matter through the state
// that they lead to, and the digits after it only through whether they finish both the number that
// was meant and the one that was typed. So it counts beginnings for each state and endings for each
// pair of states, and multiplies.
import big { Nat }
import ./brute_force { Replacement, chances, followed_by, misses, shared_endings }
import ./mistakes { Demonstration, Kind, Mistake }
import ./numbers { Digit, Digits, Number, Scheme, digit_at }
import ./schemes { is_valid, table_of }
import ./tables { State }

part proofs/counting

// A number's length, with its check digit.
pub type Length = Size where it >= 2, "must be at least 2, for a body and a check digit"

// One mistake, and how many valid numbers it turns into another valid number.
pub data Undetected { numbers: Nat, demonstration: Demonstration }

// `total` counts each valid number once for each mistake of this kind that can be made in it.
pub data Tally { kind: Kind, total: Nat, undetected: List<Undetected> }

// The counts are what trying every number gives, and each mistake that's missed is listed once.
pub spec fn Tally.is_exact(self, scheme: Scheme, length: Int) -> Bool {
  any all: List<Mistake> {
    mistakes.are_all_of(all, @kind, length) and @counts(all, scheme, length)
  }
}

spec fn Tally.counts(self, all: [Mistake], scheme: Scheme, length: Int) -> Bool {
  @total.value() == all.sum(mistake => chances(scheme, length, mistake))
    and @undetected.map(listed => listed.demonstration.mistake)
      == all.filter(mistake => misses(scheme, length, mistake) > 0)
    and every listed in @undetected { listed.is_exact(scheme, length) }
}

spec fn Undetected.is_exact(self, scheme: Scheme, length: Int) -> Bool {
  @numbers.value() == misses(scheme, length, @demonstration.mistake)
    and @demonstration.scheme == scheme
    and @demonstration.meant.size == length
}

// The order in which digits are tried decides which pairs are printed, but not the counts. Zero
// comes last, yet many pairs still have a leading zero, so the old module may refuse them.
const example_order: [Digit; 10] = [1, 2, 3, 4, 5, 6, 7, 8, 9, 0]

// A set of runs of digits: how many there are, and one of them if there are any.
type Runs { count: Nat = Nat.zero(), example: Text = "" }

fn Runs.add(edit self, count: Nat, example: fn() -> Text) {
  claim @count.value() == old @count.value() + count.value()

  if @count.is_zero() { @example = example() }
  @count = @count.add(count)
}

// A table as it applies to whole numbers of one length.
type Machine { scheme: Scheme, length: Length }

fn Machine.state_count(self) -> Size { table_of(@scheme).state_count() }

// The right check digit leads to state 0, and a wrong one leads nowhere.
fn Machine.next(self, state: State, digit: Digit, at: Size) -> State? {
  proved require state < @state_count() and at < @length
  claim (result else dead) == @moved(state, digit, at)

  table = table_of(@scheme)
  if at < @length - 1 { return table.step(state, digit, at, @length - 1) }

  if table.check_digits[state] == digit { 0 } else { none }
}

fn Machine.run(self, from: State, digits: Digits, at: Size) -> State? {
  proved require from < @state_count() and at + digits.size <= @length
  claim (result else dead) == @reached(from, digits, at)

  var state = from
  for i in 0..digits.size {
    invariant state == @reached(from, digits[..i], at)

    state = try @next(state, digit_at(digits, i), at + i)
  }

  state
}

// Item [at][state] has the runs of `at` digits that lead from the start to that state.
fn Machine.beginnings(self) -> List<List<Runs>> {
  claim @are_beginnings(result)

  var layers = List.filled(@length, List.filled(@state_count(), Runs {}))
  layers[0][0].count = Nat.from_u64(1)
  for at in 0..@length - 1 {
    invariant layers.size == @length and every i in 0..=at { @is_beginning_layer(layers[i], i) }

    var layer = List.filled(@state_count(), Runs {})
    for state, before in layers[at] {
      invariant @is_fed_up_to(layer, at, state, [])

      if before.count.is_zero() { continue }
      for tried, digit in example_order {
        invariant @is_fed_up_to(layer, at, state, example_order[..tried])

        next = @next(state, digit, at) else panic("only a check digit can be wrong")
        layer[next].add(before.count, () => "{before.example}{digit}")
      }
    }

    layers[at + 1] = layer
  }

  layers
}

// Item [at][a][b] has the runs from index `at` to the end that are accepted from both a and b.
fn Machine.endings(self) -> List<List<List<Runs>>> {
  claim @are_endings(result)

  empty_layer = List.filled(@state_count(), List.filled(@state_count(), Runs {}))
  var layers = List.filled(@length + 1, empty_layer)
  layers[@length][0][0].count = Nat.from_u64(1)
  for at in reverse 0..@length {
    invariant layers.size == @length + 1
      and every i in at..=@length { @is_ending_layer(layers[i], i) }

    var layer = empty_layer
    for a in 0..@state_count() {
      invariant @is_filled_to(layer, at, a, 0, 0)

      for b in 0..@state_count() {
        invariant @is_filled_to(layer, at, a, b, 0)

        for tried, digit in example_order {
          invariant @is_filled_to(layer, at, a, b, @endings_by(example_order[..tried], at, a, b))

          next_a = @next(a, digit, at) else continue
          next_b = @next(b, digit, at) else continue
          after = layers[at + 1][next_a][next_b]
          if not after.count.is_zero() {
            proof ending_grows(self, digit, after.example, at, a, b)
            layer[a][b].add(after.count, () => "{digit}{after.example}")
          }
        }
      }
    }

    layers[at] = layer
  }

  layers
}

type Paths { machine: Machine, beginnings: List<List<Runs>>, endings: List<List<List<Runs>>> }
  claim @machine.are_beginnings(@beginnings) and @machine.are_endings(@endings)

// Returns the valid numbers that have `meant` at index `at`, and stay valid with `typed` there.
fn Paths.valid_either_way(self, at: Size, meant: Digits, typed: Digits) -> Runs {
  proved require meant.size == typed.size and at + meant.size <= @machine.length
  spec replacement = Replacement {
    scheme: @machine.scheme,
    length: @machine.length,
    at,
    meant,
    typed,
  }

  claim result.count.value() == replacement.survivors()
  claim if result.count.value() > 0 { @machine.survives(result.example, replacement) }

  proof paths_count_survivors(@machine, replacement)
  var numbers = Runs {}
  for state, before in @beginnings[at] {
    invariant numbers.count.value()
      == range_list(0, state).sum(s => @machine.through(replacement, at, s))
    invariant if numbers.count.value() > 0 { @machine.survives(numbers.example, replacement) }

    // This state's term of the sum. Spelling it out makes the proof much quicker.
    prove @machine.through(replacement, at, state)
      == before.count.value() * @machine.ending_count(
        at + meant.size,
        @machine.reached(state, meant, at),
        @machine.reached(state, typed, at),
      )
    a = @machine.run(state, meant, at) else continue
    b = @machine.run(state, typed, at) else continue
    after = @endings[at + meant.size][a][b]
    count = before.count.mul(after.count)
    if not count.is_zero() {
      proof example_survives(@machine, replacement, before.example, after.example)
      numbers.add(count, () => "{before.example}{meant}{after.example}")
    }
  }

  numbers
}

fn Paths.tally(self, kind: Kind) -> Tally {
  spec scheme = @machine.scheme
  spec length = @machine.length
  claim result.kind == kind and result.is_exact(scheme, length)

  // Every example passes its check, so the panic below can't happen.
  claim every Demonstration.of(_, _, _, _) returned shown { shown is not none }

  var total = Nat.zero(), undetected = List<Undetected>()
  all = mistakes.all_of(kind, @machine.length)
  for done, mistake in all {
    invariant total.value() == all[..done].sum(mistake => chances(scheme, length, mistake))
    invariant undetected.map(listed => listed.demonstration.mistake)
      == all[..done].filter(mistake => misses(scheme, length, mistake) > 0)
    invariant every listed in undetected { listed.is_exact(scheme, length) }

    prove all.count_of(mistake) > 0
    meant = mistake.meant_digits()
    total = total.add(@valid_either_way(mistake.at, meant, meant).count)

    missed = @valid_either_way(mistake.at, meant, mistake.typed_digits())
    if missed.count.is_zero() { continue }

    demonstration = Demonstration.of(
      @machine.scheme,
      mistake,
      missed.example,
      mistake.made_in(missed.example),
    ) else panic("the example follows the table, so both of its numbers are valid")
    undetected.push(Undetected { numbers: missed.count, demonstration })
  }

  Tally { kind, total, undetected }
}

// Returns a tally for each kind of mistake.
pub fn count(scheme: Scheme, length: Length) -> List<Tally> {
  claim result.map(tally => tally.kind) == [Kind.substitution, :swap]
  claim every tally in result { tally.is_exact(scheme, length) }

  machine = Machine { scheme, length }
  paths = Paths { machine, beginnings: machine.beginnings(), endings: machine.endings() }
  Kind.all.map(kind => paths.tally(kind))
}

// Whenever a mistake turns a valid number into another, an exact tally of its kind lists it.
pub proof fn no_mistake_is_left_out(tally: Tally, mistake: Mistake, meant: Number, typed: Digits) {
  require tally.kind == mistake.kind, tally.is_exact(meant.scheme, meant.digits.size)
  require is_valid(meant), is_valid(Number { scheme: meant.scheme, digits: typed })
  require mistakes.differ_by(mistake, meant.digits, typed)
  claim any listed in tally.undetected { listed.demonstration.mistake == mistake }

  brute_force.one_pair_is_a_miss(meant.scheme, mistake, meant.digits, typed)
}

pub fn Tally.undetected_total(self) -> Nat {
  claim result.value() == @undetected.sum(listed => listed.numbers.value())

  var sum = Nat.zero()
  for each_one in @undetected { sum = sum.add(each_one.numbers) }
  sum
}
