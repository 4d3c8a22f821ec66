// Counts the mistakes that a scheme misses, over all valid numbers of one length, from its table.
//
// There are too many numbers to try. But the digits before a mistake only matter through the state
// that they lead to, and the digits after it only through whether they finish both the number that
// was meant and the one that was typed. So it counts beginnings for each state and endings for each
// pair of states, and multiplies.
import big { Nat }
import ./mistakes { Demonstration, Kind, Mistake }
import ./numbers { Digit, Digits, Scheme, digit_at }
import ./schemes { table_of }
import ./tables { State }

// A number's length, with its check digit.
pub type Length = Size where it >= 2, "must be at least 2, for a body and a check digit"

// One mistake, and how many valid numbers it turns into another valid number.
pub data Undetected { numbers: Nat, demonstration: Demonstration }

// `total` counts each valid number once for each mistake of this kind that can be made in it.
pub data Tally { kind: Kind, total: Nat, undetected: List<Undetected> }

// Zero is tried last so that examples avoid leading zeros, which would bring in the old bug.
const example_order: [Digit; 10] = [1, 2, 3, 4, 5, 6, 7, 8, 9, 0]

// A set of runs of digits: how many there are, and one of them if there are any.
type Runs { count: Nat = Nat.zero(), example: Text = "" }

fn Runs.add(edit self, count: Nat, example: fn() -> Text) {
  if @count.is_zero() { @example = example() }
  @count = @count.add(count)
}

// A table as it applies to whole numbers of one length.
type Machine { scheme: Scheme, length: Length }

fn Machine.state_count(self) -> Size { table_of(@scheme).state_count() }

// The right check digit leads to state 0, and a wrong one leads nowhere.
fn Machine.next(self, state: State, digit: Digit, at: Size) -> State? {
  table = table_of(@scheme)
  if at < @length - 1 { return table.step(state, digit, at, @length - 1) }

  if table.check_digits[state] == digit { 0 } else { none }
}

fn Machine.run(self, from: State, digits: Digits, at: Size) -> State? {
  var state = from
  for i in 0..digits.size { state = try @next(state, digit_at(digits, i), at + i) }
  state
}

// Item [at][state] has the runs of `at` digits that lead from the start to that state.
fn Machine.beginnings(self) -> List<List<Runs>> {
  var layers = List.filled(@length, List.filled(@state_count(), Runs {}))
  layers[0][0].count = Nat.from_u64(1)
  for at in 0..@length - 1 {
    var layer = List.filled(@state_count(), Runs {})
    for state, before in layers[at] {
      if before.count.is_zero() { continue }
      for digit in example_order {
        next = @next(state, digit, at) else panic("only a check digit can be wrong")
        layer[next].add(before.count, () => "{before.example}{digit}")
      }
    }

    layers[at + 1] = layer
  }

  layers
}

// Item [at][a][b] has the runs from index `at` to the end that are accepted from both a and b.
fn Machine.endings(self) -> List<List<List<Runs>>> {
  empty_layer = List.filled(@state_count(), List.filled(@state_count(), Runs {}))
  var layers = List.filled(@length + 1, empty_layer)
  layers[@length][0][0].count = Nat.from_u64(1)
  for at in reverse 0..@length {
    var layer = empty_layer
    for a in 0..@state_count() {
      for b in 0..@state_count() {
        for digit in example_order {
          next_a = @next(a, digit, at) else continue
          next_b = @next(b, digit, at) else continue
          after = layers[at + 1][next_a][next_b]
          if not after.count.is_zero() {
            layer[a][b].add(after.count, () => "{digit}{after.example}")
          }
        }
      }
    }

    layers[at] = layer
  }

  layers
}

type Paths { machine: Machine, beginnings: List<List<Runs>>, endings: List<List<List<Runs>>> }

// Returns the valid numbers that have `meant` at index `at`, and stay valid with `typed` there.
fn Paths.valid_either_way(self, at: Size, meant: Digits, typed: Digits) -> Runs {
  var numbers = Runs {}
  for state, before in @beginnings[at] {
    a = @machine.run(state, meant, at) else continue
    b = @machine.run(state, typed, at) else continue
    after = @endings[at + meant.size][a][b]
    count = before.count.mul(after.count)
    if not count.is_zero() {
      numbers.add(count, () => "{before.example}{meant}{after.example}")
    }
  }

  numbers
}

fn Paths.tally(self, kind: Kind) -> Tally {
  var total = Nat.zero(), undetected = List<Undetected>()
  for mistake in mistakes.all_of(kind, @machine.length) {
    meant = mistake.meant_digits()
    total = total.add(@valid_either_way(mistake.at, meant, meant).count)

    missed = @valid_either_way(mistake.at, meant, mistake.typed_digits())
    if missed.count.is_zero() { continue }

    demonstration = Demonstration.of(
      @machine.scheme,
      mistake,
      missed.example,
      mistake.made_in(missed.example),
    ) else panic("the example follows the table, so both of its numbers are valid")
    undetected.push(Undetected { numbers: missed.count, demonstration })
  }

  Tally { kind, total, undetected }
}

// Returns a tally for each kind of mistake.
pub fn count(scheme: Scheme, length: Length) -> List<Tally> {
  machine = Machine { scheme, length }
  paths = Paths { machine, beginnings: machine.beginnings(), endings: machine.endings() }
  Kind.all.map(kind => paths.tally(kind))
}

pub fn Tally.undetected_total(self) -> Nat {
  var sum = Nat.zero()
  for each_one in @undetected { sum = sum.add(each_one.numbers) }
  sum
}
