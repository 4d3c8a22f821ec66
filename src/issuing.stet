// Keeps new numbers clear of those that are taken.
import ./entries { NumberLine }
import ./mistakes
import ./numbers { Digits, Number }
import ./schemes

// Why a new number can't be used.
pub type Clash = taken | one_slip_from(Digits)

// A body's line and its completed number, which is held back if it has a clash.
pub data Decision { line_number: Int, number: Number, clash: Clash? }

fn clash_of(number: Number, taken: Set<Number>) -> Clash? {
  if taken.has(number) { return :taken }

  var near = List<Digits>()
  for mistake in mistakes.possible_in(number.digits) {
    typed = Number { scheme: number.scheme, digits: mistake.made_in(number.digits) }
    if taken.has(typed) { near.push(typed.digits) }
  }

  // They all have the same length, so the order of their texts is that of their values.
  :one_slip_from(try near.min())
}

// Completes each body in turn. A number that isn't held back is taken from then on.
pub fn decide_all(bodies: [NumberLine], issued: [NumberLine]) -> List<Decision> {
  var taken = Set.of(issued.map(line => line.number)), decisions = List<Decision>()
  for body in bodies {
    number = schemes.complete(body.number)
    clash = clash_of(number, taken)
    if clash is none { taken.add(number) }
    decisions.push(Decision { line_number: body.line_number, number, clash })
  }

  decisions
}

// Returns a line for each number that isn't held back.
pub fn listing_of(decisions: [Decision]) -> Text {
  var listing = ""
  for decision in decisions {
    if decision.clash is none { listing.add("{decision.number}\n") }
  }

  listing
}

// Returns a message for each number that is.
pub fn messages_of(decisions: [Decision]) -> List<Text> {
  var messages = List<Text>()
  for decision in decisions {
    clash = decision.clash else continue
    reason = match clash {
      :taken => "is taken"
      :one_slip_from(other) => "is one slip from {other}"
    }

    messages.push("line {decision.line_number}: {decision.number} {reason}")
  }

  messages
}
