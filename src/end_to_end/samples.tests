// Numbers for the tests to run the tool on, and the files that hold them.
import ../legacy { Legacy }
import ../numbers { Number, Scheme }
import ../schemes

// With so few digits, drawn numbers are often the same or one slip apart.
pub table Few | digit: Str {
  zero        | "0"
  five        | "5"
  nine        | "9"
}

pub type Short = List<Few> where 1 <= it.size <= 2

// `completed` gives the digits their check digit.
pub data Drawn { scheme: Scheme, digits: Short, completed: Bool }

pub fn Drawn.body(self) -> Number {
  Number { scheme: @scheme, digits: @digits.map(few => few.digit).join("") }
}

pub fn Drawn.number(self) -> Number {
  if @completed { schemes.complete(@body()) } else { @body() }
}

pub fn file_of(numbers: [Number]) -> Text { numbers.map(number => "{number}\n").join("") }

// Returns an exception list with just these numbers, as someone might write it by hand.
pub fn list_of(numbers: [Number]) -> Text {
  items = numbers.map(
    number => `{"scheme":"` + number.scheme.name + `","digits":"` + number.digits + `"}`
  )
  `{"exceptions":[` + items.join(",") + "]}"
}

pub fn value_of(number: Number) -> Int { number.digits.to_int() else panic("these are short") }

// Tries each of these in every scheme, as if all that pass had been issued.
pub fn all_that_old_module_accepts(tried: [Text]) -> List<Number> {
  var accepted = List<Number>()
  for digits in tried {
    for scheme in Scheme.all {
      if Legacy.accepts(scheme, copy digits.bytes) { accepted.push(Number { scheme, digits }) }
    }
  }

  accepted
}
