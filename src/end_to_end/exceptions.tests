// `exceptions`, from its command line to its output.
import server/scenarios { CommandResult, run_command }
import ../exceptions { Exceptions }
import ../legacy { Legacy }
import ../main { exception_list, failure, issued, lines, with_tool }
import ../numbers { Number, Scheme }
import ../schemes

test "exceptions lists the numbers that only the old module accepts" with scenarios {
  with_tool(() => {
    expect run_command("exceptions issued") == failure("line 7: it isn't a number")
    scenarios.write_file("mended", issued.trim_suffix("luhn none"))
    expect run_command("exceptions mended") == CommandResult {
      stdout: "{exception_list}\n",
      stderr: "5 issued, 3 accepted by the old module, 2 listed\n",
    }
  })
}

test "a number that the old module refuses doesn't stop exceptions" with scenarios {
  with_tool(() => {
    made = run_command("exceptions -", input: "weighted731 O1-23\n\nweighted731 0124\nluhn 7\n")
    expect made == CommandResult {
      stdout: Exceptions.needed_for([Number { scheme: :weighted731, digits: "0123" }]).to_json(),
      stderr: "3 issued, 1 accepted by the old module, 1 listed\n",
    }
  })
}

test "numbers that need no exception give an empty list" with scenarios {
  (input, accepted) = each(("\nluhn 18\n", 1), ("luhn 19", 0))
  with_tool(() => {
    expect run_command("exceptions -", input: input) == CommandResult {
      stdout: Exceptions.empty().to_json(),
      stderr: "1 issued, {accepted} accepted by the old module, 0 listed\n",
    }
  })
}

test "exceptions prints no list if a number has other text after it" with scenarios {
  with_tool(() => {
    expect run_command("exceptions -", input: "weighted731 0123,Smith\n")
      == failure("line 1: it isn't a number")
    expect run_command("exceptions -", input: "luhn 18\nweighted731 0123verhoeff 00\n")
      == failure("line 2: it isn't a number")
  })
}

test "exceptions prints no list if its file has no numbers" with scenarios {
  contents = each("", "\n \t\r\n\n", "\u{feff}")
  with_tool(() => {
    scenarios.write_file("blank", contents)
    expect run_command("exceptions -", input: contents) == failure("the file has no numbers")
    expect run_command("exceptions blank") == failure("the file has no numbers")
  })
}

test "exceptions names every line that isn't a number, even a scheme alone" with scenarios {
  with_tool(() => {
    expect run_command("exceptions -", input: "verhoeff n/a\nweighted731 0123\n\nluhn\n")
      == CommandResult {
        exit_code: 2,
        stderr: lines([
          "changeover: line 1: it isn't a number",
          "changeover: line 4: it isn't a number",
        ]),
      }
  })
}

test "a line that can't be read is reported without those that aren't numbers" with scenarios {
  (line, message) = each(
    ("isbn 0306406152", "expected luhn, mod11, weighted731 or verhoeff, and then a number"),
    ("luhn 18\0", "the line has a zero byte in it"),
    ("luhn 18\rluhn 26", "the line has a line break in it that isn't LF or CR LF"),
  )
  with_tool(() => {
    expect run_command("exceptions -", input: "weighted731 0123,Smith\n{line}\nluhn\n")
      == failure("line 2: {message}")
  })
}

// What may follow a scheme's name, and the digits that it stands for. Junk has none, not even "".
table Piece   | text: Str     | digits: Str? {
  zero        | "0"           | "0"
  five        | "5"           | "5"
  look_alikes | "Ol"          | "01"
  buggy       | "0123"        | "0123"
  separators  | " -./\t"      | ""
  customer    | ",Smith"      | none
  next_line   | "verhoeff 00" | none
  wide_digit  | "１"          | none
}

// None is a blank line.
type Rows = List<(Scheme, List<Piece>)?> where it.size <= 8

test "exceptions lists from a file of numbers, or names each line that isn't one" (rows: Rows)
    with scenarios {
  var whole = "", mended = "", errors = "", listed = List<Number>()
  for at, row in rows {
    (scheme, pieces) = row else {
      whole.add(" \n")
      mended.add(" \n")
      continue
    }

    typed = pieces.map(piece => piece.text).join("")
    digits = pieces.filter_map(piece => piece.digits).join("")
    whole.add("{scheme.name} {typed}\n")
    if digits == "" or pieces.any(piece => piece.digits is none) {
      errors.add("changeover: line {at + 1}: it isn't a number\n")
      continue
    }

    mended.add("{scheme.name} {typed}\n")
    number = Number { scheme, digits }
    if Legacy.accepts(scheme, copy typed.bytes) and not schemes.is_valid(number) {
      listed.push_unique(number)
    }
  }

  with_tool(() => {
    if errors != "" {
      expect run_command("exceptions -", input: whole)
        == CommandResult { exit_code: 2, stderr: errors }
    }

    made = run_command("exceptions -", input: mended)
    if mended.is_blank() {
      expect made == failure("the file has no numbers")
    } else {
      expect made.exit_code == 0 and Exceptions.from_json(made.stdout).exceptions.keys() == listed
    }
  })
}
