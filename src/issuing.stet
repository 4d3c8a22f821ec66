// Keeps new numbers clear of those that are taken.
import ./entries { NumberLine }
import ./mistakes { differ_by, is_one_slip }
import ./numbers { Digits, Number, differ_only_by_zeros, same_without_zeros }

part proofs/issuing

// Why a new number can't be used.
pub type Clash = taken | one_slip_from(Digits) | zeros_apart_from(Digits)

// A new number, which is held back if it has a clash.
pub data Decision { line: NumberLine, clash: Clash? }

spec fn is_beyond_a_slip(taken: [Number], number: Number) -> Bool {
  every other in taken { other != number and not is_one_slip(number, other) }
}

// The reason is true, and there's none only if the number is clear of all that are taken.
spec fn is_clash_with(taken: [Number], number: Number, clash: Clash?) -> Bool {
  match clash {
    none => is_beyond_a_slip(taken, number)
      and every other in taken { not differ_only_by_zeros(number, other) }
    some(:taken) => taken.has(number)
    some(:one_slip_from(digits)) => not taken.has(number)
      and (any other in taken { is_one_slip(number, other) and other.digits == digits })
      and every other in taken {
        if is_one_slip(number, other) { digits <= other.digits }
      }
    some(:zeros_apart_from(digits)) => is_beyond_a_slip(taken, number)
      and (any other in taken {
        differ_only_by_zeros(number, other) and other.digits == digits
      })
      and every other in taken {
        if differ_only_by_zeros(number, other) { digits.size <= other.digits.size }
      }
  }
}

// The numbers that aren't held back, in order.
pub spec fn cleared(decisions: [Decision]) -> List<NumberLine> {
  decisions.filter(decision => decision.clash is none).map(decision => decision.line)
}

spec fn taken_after(issued: [NumberLine], decisions: [Decision]) -> List<Number> {
  issued.map(line => line.number) + cleared(decisions).map(line => line.number)
}

// Each new number has one decision, in order, which goes by the issued numbers and those cleared
// before it.
pub spec fn are_decisions_on(
  decisions: [Decision],
  new: [NumberLine],
  issued: [NumberLine],
) -> Bool {
  decisions.size == new.size and every at, decision in decisions {
    decision.line == new[at]
      and is_clash_with(taken_after(issued, decisions[..at]), decision.line.number, decision.clash)
  }
}

spec fn are_apart(a: Number, b: Number) -> Bool {
  a != b and not is_one_slip(a, b) and not is_one_slip(b, a) and not differ_only_by_zeros(a, b)
}

// No new number can be taken for an issued one or another new one, nor one of those for it.
pub spec fn are_all_clear(new: [NumberLine], issued: [NumberLine]) -> Bool {
  every at, line in new {
    (every other in issued { are_apart(line.number, other.number) })
      and every earlier in 0..at { are_apart(line.number, new[earlier].number) }
  }
}

// Under each number without its leading zeros, `shortest` has its shortest form that's taken.
type Taken { numbers: Set<Number> = Set(), shortest: Map<Number, Number> = Map() }
  claim every bare, number in @shortest {
    @numbers.has(number) and number.without_leading_zeros() == bare
  }

  claim every number in @numbers {
    @shortest.get(number.without_leading_zeros()) is some(other)
      and other.digits.size <= number.digits.size
  }

fn Taken.add(edit self, number: Number) {
  claim every other: Number {
    @numbers.has(other) == (other == number or (old @numbers).has(other))
  }

  @numbers.add(number)
  edit shortest = @shortest.get_or_insert(number.without_leading_zeros(), number)
  if number.digits.size < shortest.digits.size { shortest = number }
}

fn clash_of(number: Number, taken: Taken) -> Clash? {
  claim is_clash_with(taken.numbers.keys(), number, result)

  if taken.numbers.has(number) { return :taken }

  var near = List<Digits>()
  possible = mistakes.possible_in(number.digits)
  for at, mistake in possible {
    invariant every digits in near {
      any other in taken.numbers { is_one_slip(number, other) and other.digits == digits }
    }

    invariant every done in possible[..at] {
      every other in taken.numbers {
        if other.scheme == number.scheme and differ_by(done, number.digits, other.digits) {
          near.has(other.digits)
        }
      }
    }

    typed = Number { scheme: number.scheme, digits: mistake.made_in(number.digits) }
    if taken.numbers.has(typed) { near.push(typed.digits) }
  }

  prove every other in taken.numbers {
    if is_one_slip(number, other) { near.has(other.digits) }
  }

  // They all have the same length, so the order of their texts is that of their values.
  if near.min() is some(smallest) { return :one_slip_from(smallest) }

  prove every other in taken.numbers {
    (number.without_leading_zeros() == other.without_leading_zeros())
      == differ_only_by_zeros(number, other)
  } by {
    same_without_zeros(number, other)
  }

  if taken.shortest.get(number.without_leading_zeros()) is some(shortest) {
    return :zeros_apart_from(shortest.digits)
  }

  // The number is clear of all that are taken, as most are.
  none
}

// Decides on each new number in turn. One that isn't held back is taken from then on.
fn decide_all(new: [NumberLine], issued: [NumberLine]) -> List<Decision> {
  claim are_decisions_on(result, new, issued)
  claim are_all_clear(cleared(result), issued)

  var taken = Taken {}, decisions = List<Decision>()
  for at, line in issued {
    invariant every number: Number {
      taken.numbers.has(number) == issued[..at].map(done => done.number).has(number)
    }

    taken.add(line.number)
  }

  for at, line in new {
    invariant are_decisions_on(decisions, new[..at], issued)
    invariant are_all_clear(cleared(decisions), issued)
    invariant every number: Number {
      taken.numbers.has(number) == taken_after(issued, decisions).has(number)
    }

    number = line.number
    clash = clash_of(number, taken)
    decision = Decision { line, clash }
    proof same_clash(taken.numbers.keys(), taken_after(issued, decisions), number, clash)
    proof one_more_decision(decisions, decision, new, issued)
    proof stays_clear(decisions, decision, issued)
    if clash is none { taken.add(number) }
    decisions.push(decision)
  }

  decisions
}

spec fn wording(decision: Decision) -> List<u8> {
  number = decision.line.number
  start = "line {decision.line.line_number}: {number.scheme.name} {number.digits}"
  match decision.clash {
    some(:one_slip_from(other)) => start + " is one slip from {other}"
    some(:zeros_apart_from(other)) => start + " differs only by leading zeros from {other}"
    else => start + " is taken"
  }
}

// Each number that's held back has one message, in order, and no other number has one.
pub spec fn are_messages_for(messages: [Text], decisions: [Decision]) -> Bool {
  held_back = decisions.filter(decision => decision.clash is not none)
  messages.size == held_back.size
    and every at, message in messages { message == wording(held_back[at]) }
}

fn messages_of(decisions: [Decision]) -> List<Text> {
  claim are_messages_for(result, decisions)

  var messages = List<Text>()
  for at, decision in decisions {
    invariant are_messages_for(messages, decisions[..at])

    clash = decision.clash else continue
    reason = match clash {
      :taken => "is taken"
      :one_slip_from(other) => "is one slip from {other}"
      :zeros_apart_from(other) => "differs only by leading zeros from {other}"
    }

    messages.push("line {decision.line.line_number}: {decision.line.number} {reason}")
  }

  messages
}

// Removes each new number that has a clash, and returns a message for each one that it removed.
pub fn hold_back(edit new: List<NumberLine>, issued: [NumberLine]) -> List<Text> {
  claim any decisions: List<Decision> {
    are_decisions_on(decisions, old new, issued)
      and new == cleared(decisions)
      and are_messages_for(result, decisions)
  }

  claim are_all_clear(new, issued)

  decisions = decide_all(new, issued)
  new = decisions.filter(decision => decision.clash is none).map(decision => decision.line)
  messages_of(decisions)
}
