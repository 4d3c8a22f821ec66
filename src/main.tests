// Runs the real main, and the real C code, on a simulated machine. The tests here are about several
// commands at once. Each command's own are in end_to_end/, and use the helpers below.
import server/scenarios { CommandResult, run_command, start_command }
import ./end_to_end/samples { file_of }
import ./exceptions { Exceptions }
import ./legacy { Legacy }
import ./numbers { Digit, Number, Scheme }
import ./schemes

pub const issued = """
  luhn 7992-7398-713
  weighted731 01-23
  weighted731 0125

  verhoeff O2363
  mod11 8601.11.17940
  luhn none
  """

pub const exception_list = """
  \{
    "exceptions": [
      \{
        "scheme": "weighted731",
        "digits": "0123"
      },
      \{
        "scheme": "verhoeff",
        "digits": "02363"
      }
    ]
  }
  """

// The machine starts with the two files above, as "issued" and "list".
pub fn with_tool(scene: fn()) {
  scenarios.run(
    main,
    autostart: false,
    files: [("issued", issued), ("list", exception_list)],
    scene,
  )
}

pub fn lines(texts: [Str]) -> Text { texts.map(text => "{text}\n").join("") }

pub fn messages(texts: [Str]) -> Text { texts.map(text => "changeover: {text}\n").join("") }

pub fn failure(message: Str) -> CommandResult {
  CommandResult { exit_code: 2, stderr: messages([message]) }
}

// Runs `exceptions` on these issued numbers, and saves its list in a file of this name.
pub fn make_list(name: Str, issued_lines: Str) {
  made = run_command("exceptions -", input: issued_lines)
  expect made.exit_code == 0
  scenarios.write_file(name, made.stdout)
}

pub fn listed_in(name: Str) -> List<Number> {
  saved = scenarios.read_file(name) else panic("the list was made first")
  Exceptions.from_json(saved).exceptions.keys()
}

type Bodies = List<(Scheme, List<Digit>)> where it.size <= 6

// Each body is issued after one zero with every check digit, but is also tried after two zeros.
test "a changeover locks nobody out, and lets no other number in" (bodies: Bodies) with scenarios {
  var issued_lines = "", tried = List<Number>(), in_use = Set<Number>()
  for (scheme, body) in bodies {
    for last in 0..10 {
      digits = "0{body.map(digit => "{digit}").join("")}{last}"
      typed = digits.replace("0", "O-")
      issued_lines.add("{scheme.name} {typed}\r\n\n")
      if Legacy.accepts(scheme, copy typed.bytes) { in_use.add(Number { scheme, digits }) }
      for other in Scheme.all {
        tried.append([
          Number { scheme: other, digits },
          Number { scheme: other, digits: "0{digits}" },
        ])
      }
    }
  }

  with_tool(() => {
    if bodies.is_empty() {
      expect run_command("exceptions -", input: issued_lines) == failure("the file has no numbers")
      return
    }

    make_list("made", issued_lines)
    checked = run_command("check - -e made", input: file_of(tried))
    expect checked.stdout.lines().map(line => line.contains(": accepted"))
      == tried.map(number => in_use.has(number) or schemes.is_valid(number))
  })
}

test "input that can't be read gives no result" with scenarios {
  command = each("compare", "exceptions", "check", "complete", "slips")
  with_tool(() => {
    expect run_command("{command} x") == failure("\"x\": no such file or folder")
    expect run_command("{command} -", input: "weighted731 0123\nisbn 12")
      == failure("line 2: expected luhn, mod11, weighted731 or verhoeff, and then a number")
    expect run_command("{command} -", input: "luhn 18\0")
      == failure("line 1: the line has a zero byte in it")
  })
}

test "a reader that goes away ends the tool with 141" with scenarios {
  with_tool(() => {
    process = start_command("compare issued")
    process.close_output()
    expect process.wait_for_exit(1m) == 141
  })
}

test "a file whose lines end with CR alone isn't taken for one line" with scenarios {
  command = each("compare", "exceptions", "check", "complete", "slips")
  with_tool(() => {
    expect run_command("{command} -", input: "weighted731 0123\rverhoeff 00\r")
      == failure("line 1: the line has a line break in it that isn't LF or CR LF")
  })
}

test "every other command takes a file with no numbers" with scenarios {
  command = each("check blank", "complete blank", "complete - --issued blank", "slips blank")
  with_tool(() => {
    scenarios.write_file("blank", each("", "\n \n"))
    expect run_command(command) == CommandResult {}
  })
}

test "the limits that README.md warns of are as it says" with scenarios {
  with_tool(() => {
    expect run_command("check - --width 4", input: "luhn 364.0\nluhn 0\n").stdout
      == lines(["line 1: luhn 3640: accepted", "line 2: luhn 0000 (from 0): accepted"])
    expect run_command("complete -", input: "luhn 100-199").stdout == "luhn 1001999\n"
    expect run_command("check - --width 4", input: "luhn 18\nluhn 0018\n").stdout
      == lines(["line 1: luhn 0018 (from 18): accepted", "line 2: luhn 0018: accepted"])
  })
}
