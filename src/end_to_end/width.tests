// `check --width`, from its command line to its output.
import server/scenarios { CommandResult, run_command }
import ../helpers { every_number }
import ../legacy { Legacy }
import ../main { failure, lines, listed_in, make_list, with_tool }
import ../numbers { Number, Scheme }
import ../padding { Width }
import ../schemes
import ./samples { Drawn, all_that_old_module_accepts, file_of, list_of, value_of }

test "check --width pads a short number, and shows the one that came in" with scenarios {
  with_tool(() => {
    input = "weighted731 125\nweighted731 127\nweighted731 0125\n"
    expect run_command("check - --width 4", input: input) == CommandResult {
      exit_code: 1,
      stdout: lines([
        "line 1: weighted731 0125 (from 125): accepted",
        "line 2: weighted731 0127 (from 127): refused",
        "line 3: weighted731 0125: accepted",
      ]),
    }

    expect run_command("check -", input: "weighted731 125\nluhn 18\n") == CommandResult {
      exit_code: 1,
      stdout: lines(["line 1: weighted731 125: refused", "line 2: luhn 18: accepted"]),
    }
  })
}

test "check --width pads a lone digit, but nothing that isn't a number" with scenarios {
  with_tool(() => {
    input = "luhn\nluhn --\nluhn 18,Smith\nluhn 7\nweighted731 0\n"
    expect run_command("check - --width 3", input: input) == CommandResult {
      exit_code: 1,
      stdout: lines([
        "line 1: refused, since it isn't a number",
        "line 2: refused, since it isn't a number",
        "line 3: refused, since it isn't a number",
        "line 4: luhn 007 (from 7): refused",
        "line 5: weighted731 000 (from 0): accepted",
      ]),
    }
  })
}

test "check --width counts the digits after cleaning, in every scheme" with scenarios {
  with_tool(() => {
    input = "verhoeff 42172\nverhoeff O0-42.172\n\nverhoeff 00042172\nluhn l8\nmod11 19\n"
    expect run_command("check - --width 8", input: input) == CommandResult {
      stdout: lines([
        "line 1: verhoeff 00042172 (from 42172): accepted",
        "line 2: verhoeff 00042172 (from 0042172): accepted",
        "line 4: verhoeff 00042172: accepted",
        "line 5: luhn 00000018 (from 18): accepted",
        "line 6: mod11 00000019 (from 19): accepted",
      ]),
    }
  })
}

test "check --width works with a list, and never cuts a number short" with scenarios {
  with_tool(() => {
    input = "weighted731 0123\nweighted731 125\nweighted731 00123\nluhn 7992-7398-713\n"
    expect run_command("check - -e list --width 4", input: input) == CommandResult {
      exit_code: 1,
      stdout: lines([
        "line 1: weighted731 0123: accepted by exception",
        "line 2: weighted731 0125 (from 125): accepted",
        "line 3: weighted731 00123: refused",
        "line 4: luhn 79927398713: accepted",
      ]),
    }
  })
}

test "a width is from 2 to 100" with scenarios {
  with_tool(() => {
    expect run_command("check - --width 2", input: "luhn 0")
      == CommandResult { stdout: "line 1: luhn 00 (from 0): accepted\n" }
    expect run_command("check - --width 100", input: "luhn 18")
      == CommandResult { stdout: "line 1: luhn {"0".repeat(98)}18 (from 18): accepted\n" }
  })
}

test "any other width is refused, and so is a second one" with scenarios {
  value = each("1", "101", "0", "-4", "4.0", "four", "", "18446744073709551620", "4 --width 4")
  with_tool(() => {
    result = run_command("check - --width {value}", input: "luhn 18\n")
    expect result.exit_code == 2 and result.stdout == "" and result.stderr.contains("--width")
  })
}

test "no other command takes a width" with scenarios {
  command = each("compare -", "exceptions -", "complete -", "mistakes luhn 3", "slips -")
  with_tool(() => {
    expect run_command("{command} --width 4", input: "luhn 18\n")
      == failure("unknown option --width (see --help)")
  })
}

test "an exception doesn't cover a shorter number that pads to it" with scenarios {
  with_tool(() => {
    make_list("made", "weighted731 00123")
    input = "weighted731 00123\nweighted731 0123\n"
    expect run_command("check - -e made --width 5", input: input) == CommandResult {
      exit_code: 1,
      stdout: lines([
        "line 1: weighted731 00123: accepted by exception",
        "line 2: weighted731 00123 (from 0123): refused",
      ]),
    }
  })
}

test "a short number that may have been issued is checked as it came" with scenarios {
  with_tool(() => {
    // The first is valid and the second is listed, but neither is valid with five digits.
    input = "weighted731 123\nweighted731 0123\n"
    expect run_command("check - -e list --width 5", input: input) == CommandResult {
      stdout: lines([
        "line 1: weighted731 123: accepted",
        "line 2: weighted731 0123: accepted by exception",
      ]),
    }

    // So a listed number still passes once a spreadsheet has dropped its zeros.
    expect run_command("check - -e list --width 4", input: "weighted731 123")
      == CommandResult { stdout: "line 1: weighted731 0123 (from 123): accepted\n" }
  })
}

test "a short number that needs its own exception stays as it came" with scenarios {
  with_tool(() => {
    make_list("made", "weighted731 0123\nweighted731 00123\n")
    expect run_command("check - -e made --width 5", input: "weighted731 l-23\nweighted731 0123\n")
      == CommandResult {
        stdout: lines([
          "line 1: weighted731 00123 (from 123): accepted",
          "line 2: weighted731 0123: accepted by exception",
        ]),
      }
  })
}

test "a short number that the old module refused is padded, even if it's valid" with scenarios {
  with_tool(() => {
    expect run_command("check - --width 6", input: "weighted731 0125")
      == CommandResult { exit_code: 1, stdout: "line 1: weighted731 000125 (from 0125): refused\n" }
  })
}

test "check --width shows a listed number whole, if it passes without its zeros" with scenarios {
  with_tool(() => {
    make_list("made", "verhoeff 00012340")
    input = "verhoeff 12340\nverhoeff 00012340\nverhoeff 0012340\nverhoeff 2363\n"
    expect run_command("check - -e made --width 8", input: input) == CommandResult {
      exit_code: 1,
      stdout: lines([
        "line 1: verhoeff 00012340 (from 12340): accepted",
        "line 2: verhoeff 00012340: accepted by exception",
        "line 3: verhoeff 00012340 (from 0012340): refused",
        "line 4: verhoeff 2363: accepted",
      ]),
    }
  })
}

test "a listed number is shown whole only at its own width, and a lone zero doesn't pass for it"
    with scenarios {
  listed = [
    Number { scheme: :weighted731, digits: "0123" },
    Number { scheme: :verhoeff, digits: "00000" },
  ]

  input = "weighted731 123\nweighted731 0123\nweighted731 0136\nverhoeff 0\nluhn 18\n"
  with_tool(() => {
    scenarios.write_file("other", list_of(listed))
    expect run_command("check - -e other --width 5", input: input) == CommandResult {
      exit_code: 1,
      stdout: lines([
        "line 1: weighted731 123: accepted",
        "line 2: weighted731 0123: accepted by exception",
        "line 3: weighted731 0136: accepted",
        "line 4: verhoeff 00000 (from 0): refused",
        "line 5: luhn 00018 (from 18): accepted",
      ]),
    }
  })
}

test "no width locks out a number that the old module accepted" with scenarios {
  file = all_that_old_module_accepts(every_number(2) + every_number(3))
  with_tool(() => {
    make_list("made", file_of(file))
    for width in [2, 3, 4, 5, 6, 100] {
      expect run_command("check - -e made --width {width}", input: file_of(file)).exit_code == 0
    }
  })
}

test "what complete prints is accepted, however many of its zeros are dropped" (drawn: Drawn)
    with scenarios {
  with_tool(() => {
    for zeros in [1, 2, 3, 97] {
      body = "{drawn.scheme.name} {"0".repeat(zeros)}{drawn.body().digits}"
      digits =
        run_command("complete -", input: body).stdout.trim().cut(' ').1 else panic("no number")
      var input = ""
      for dropped in 0..=min(digits.skip(0, "0"), digits.size - 1) {
        input.add("{drawn.scheme.name} {digits[dropped..]}\n")
      }

      checked = run_command("check - --width {digits.size}", input: input)
      expect checked.exit_code == 0 and checked.stdout.count(digits) == input.count("\n")
    }
  })
}

test "what exceptions lists is shown whole and accepted, once it has lost all its zeros"
    with scenarios {
  scheme = each(Scheme.weighted731, :verhoeff)
  width = each(4, 5, 8, 100)
  file = every_number(3).map(digits => Number { scheme, digits: digits.pad_start(width, '0') })
  with_tool(() => {
    make_list("made", file_of(file))
    listed = listed_in("made").filter(number => value_of(number) >= 10)
    var input = "", stdout = ""
    for at, number in listed {
      input.add("{scheme.name} {value_of(number)}\n")
      stdout.add("line {at + 1}: {number} (from {value_of(number)}): accepted\n")
    }

    expect listed.size > 0
    expect run_command("check - -e made --width {width}", input: input) == CommandResult { stdout }
  })
}

// The slow model of `check --width`. It adds one zero at a time, and asks the real old module which
// numbers may be in use.
fn modeled_check(file: [Number], listed: [Number], width: Int) -> CommandResult {
  var expected = CommandResult {}
  for at, came in file {
    var digits: Text = came.digits
    while digits.size < width { digits = "0{digits}" }

    longer = Number { scheme: came.scheme, digits }
    may_be_in_use = listed.has(came)
      or (schemes.is_valid(came) and Legacy.accepts(came.scheme, copy came.digits.bytes))
    line = if longer != came and schemes.is_valid(longer) {
      "{longer} (from {came.digits}): accepted"
    } else if longer != came and not may_be_in_use {
      "{longer} (from {came.digits}): refused"
    } else if longer != came and schemes.is_valid(came) and listed.has(longer) {
      "{longer} (from {came.digits}): accepted"
    } else if schemes.is_valid(came) {
      "{came}: accepted"
    } else if listed.has(came) {
      "{came}: accepted by exception"
    } else {
      "{came}: refused"
    }

    expected.stdout.add("line {at + 1}: {line}\n")
    if line.ends_with("refused") { expected.exit_code = 1 }
  }

  expected
}

test "check --width agrees with its model" (drawn: List<Drawn>, on_list: List<Drawn>, width: Width)
    with scenarios {
  file = drawn.map(one => one.number())
  listed = Set.of(on_list.map(one => one.number())).keys()
  with_tool(() => {
    scenarios.write_file("drawn", list_of(listed))
    expect run_command("check - -e drawn --width {width}", input: file_of(file))
      == modeled_check(file, listed, width)
  })
}

test "check --width agrees with its model on every short number, after a changeover"
    with scenarios {
  scheme = each(Scheme.all)
  file =
    (every_number(1) + every_number(2) + every_number(3)).map(digits => Number { scheme, digits })
  with_tool(() => {
    make_list("made", file_of(file))
    for width in 2..=6 {
      expect run_command("check - -e made --width {width}", input: file_of(file))
        == modeled_check(file, listed_in("made"), width)
    }
  })
}
