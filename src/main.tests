// Runs the real main, and the real C code, on a simulated machine. The tests here are about several
// commands at once. Each command's own are in end_to_end/, and use the helpers below.
import server/scenarios { CommandResult, run_command, start_command }
import ./end_to_end/samples { Drawn, all_that_old_module_accepts, file_of, list_of, value_of }
import ./exceptions { Exceptions }
import ./helpers { every_number, slip_between }
import ./legacy { Legacy }
import ./mistakes { Kind }
import ./numbers { Digit, Number, Scheme }
import ./schemes

pub const issued = """
  luhn 7992-7398-713
  weighted731 01-23
  weighted731 0125

  verhoeff O2363
  mod11 8601.11.17940
  luhn none
  """

pub const exception_list = """
  \{
    "exceptions": [
      \{
        "scheme": "weighted731",
        "digits": "0123"
      },
      \{
        "scheme": "verhoeff",
        "digits": "02363"
      }
    ]
  }
  """

// The machine starts with the two files above, as "issued" and "list".
pub fn with_tool(scene: fn()) {
  scenarios.run(
    main,
    autostart: false,
    files: [("issued", issued), ("list", exception_list)],
    scene,
  )
}

pub fn lines(texts: [Str]) -> Text { texts.map(text => "{text}\n").join("") }

pub fn messages(texts: [Str]) -> Text { texts.map(text => "changeover: {text}\n").join("") }

pub fn failure(message: Str) -> CommandResult {
  CommandResult { exit_code: 2, stderr: messages([message]) }
}

// Runs `exceptions` on these issued numbers, and saves its list in a file of this name.
pub fn make_list(name: Str, issued_lines: Str) {
  made = run_command("exceptions -", input: issued_lines)
  expect made.exit_code == 0
  scenarios.write_file(name, made.stdout)
}

pub fn listed_in(name: Str) -> List<Number> {
  saved = scenarios.read_file(name) else panic("the list was made first")
  Exceptions.from_json(saved).exceptions.keys()
}

type Bodies = List<(Scheme, List<Digit>)> where it.size <= 6

// Each body is issued after one zero with every check digit, but is also tried after two zeros.
test "a changeover locks nobody out, and lets no other number in" (bodies: Bodies) with scenarios {
  var issued_lines = "", tried = List<Number>(), in_use = Set<Number>()
  for (scheme, body) in bodies {
    for last in 0..10 {
      digits = "0{body.map(digit => "{digit}").join("")}{last}"
      typed = digits.replace("0", "O-")
      issued_lines.add("{scheme.name} {typed}\r\n\n")
      if Legacy.accepts(scheme, copy typed.bytes) { in_use.add(Number { scheme, digits }) }
      for other in Scheme.all {
        tried.append([
          Number { scheme: other, digits },
          Number { scheme: other, digits: "0{digits}" },
        ])
      }
    }
  }

  with_tool(() => {
    if bodies.is_empty() {
      expect run_command("exceptions -", input: issued_lines) == failure("the file has no numbers")
      return
    }

    make_list("made", issued_lines)
    checked = run_command("check - -e made", input: file_of(tried))
    expect checked.stdout.lines().map(line => line.contains(": accepted"))
      == tried.map(number => in_use.has(number) or schemes.is_valid(number))
  })
}

test "complete adds the table's check digit to each cleaned body" with scenarios {
  with_tool(() => {
    expect run_command("complete -", input: "weighted731 O1-2\nluhn 7992739871\n")
      == CommandResult { stdout: lines(["weighted731 0125", "luhn 79927398713"]) }
    expect run_command("complete -", input: "luhn 1\nluhn x")
      == failure("line 2: it isn't a number")
    expect run_command("complete -", input: "luhn x\nluhn y")
      == failure("line 1: it isn't a number")
  })
}

test "without --issued, complete prints a number for every body, even one that clashes"
    with scenarios {
  input = "weighted731 O1-2\nmod11 6\n\nverhoeff 0236\nluhn 1\nluhn l\nluhn 01\n"
  with_tool(() => {
    expect run_command("complete -", input: input) == CommandResult {
      stdout: lines([
        "weighted731 0125",
        "mod11 60",
        "verhoeff 02366",
        "luhn 18",
        "luhn 18",
        "luhn 018",
      ]),
    }
  })
}

test "complete names only the first body that isn't a number" with scenarios {
  with_tool(() => {
    expect run_command("complete -", input: "luhn 1\nluhn 2,Smith\nluhn\n")
      == failure("line 2: it isn't a number")
    expect complete_with("luhn 18\n", "luhn 1\nluhn 2\nluhn x\nluhn y\n")
      == failure("line 3: it isn't a number")
  })
}

test "input that can't be read gives no result" with scenarios {
  command = each("compare", "exceptions", "check", "complete", "slips")
  with_tool(() => {
    expect run_command("{command} x") == failure("\"x\": no such file or folder")
    expect run_command("{command} -", input: "weighted731 0123\nisbn 12")
      == failure("line 2: expected luhn, mod11, weighted731 or verhoeff, and then a number")
    expect run_command("{command} -", input: "luhn 18\0")
      == failure("line 1: the line has a zero byte in it")
  })
}

test "a reader that goes away ends the tool with 141" with scenarios {
  with_tool(() => {
    process = start_command("compare issued")
    process.close_output()
    expect process.wait_for_exit(1m) == 141
  })
}

test "a file whose lines end with CR alone isn't taken for one line" with scenarios {
  command = each("compare", "exceptions", "check", "complete", "slips")
  with_tool(() => {
    expect run_command("{command} -", input: "weighted731 0123\rverhoeff 00\r")
      == failure("line 1: the line has a line break in it that isn't LF or CR LF")
  })
}

test "every other command takes a file with no numbers" with scenarios {
  command = each("check blank", "complete blank", "complete - --issued blank", "slips blank")
  with_tool(() => {
    scenarios.write_file("blank", each("", "\n \n"))
    expect run_command(command) == CommandResult {}
  })
}

test "slips lists each slip that check accepts, and then the totals" with scenarios {
  with_tool(() => {
    input = "weighted731 0123\nweighted731 0125\n"
    expect run_command("slips - --exceptions list", input: input) == CommandResult {
      exit_code: 1,
      stdout: lines([
        "line 1: weighted731 0123 -> 0103: reaches nobody, through an exception",
        "line 1: weighted731 0123 -> 0125: reaches line 2, through an exception",
        "line 1: weighted731 0123 -> 0723: reaches nobody, through an exception",
        "line 1: weighted731 0123 -> 4123: reaches nobody, through an exception",
        "line 2: weighted731 0125 -> 0123: reaches line 1, through an exception",
        "weighted731: 2 numbers",
        "  substitutions: 72 possible, 5 undetected, 5 through an exception, 2 to another customer",
        "  neighbor swaps: 6 possible, 0 undetected, 0 through an exception, 0 to another customer",
      ]),
    }
  })
}

test "slips counts a repeated number once, and gives the schemes in their order" with scenarios {
  with_tool(() => {
    input = "mod11 19\nluhn 901\nluhn O9-1\n\nluhn 091\nluhn 00\n"
    expect run_command("slips -", input: input) == CommandResult {
      exit_code: 1,
      stdout: lines([
        "line 2: luhn 901 -> 091: reaches line 3",
        "line 3: luhn 091 -> 901: reaches line 2",
        "luhn: 3 numbers",
        "  substitutions: 72 possible, 0 undetected, 0 through an exception, 0 to another customer",
        "  neighbor swaps: 4 possible, 2 undetected, 0 through an exception, 2 to another customer",
        "mod11: 1 number",
        "  substitutions: 18 possible, 0 undetected, 0 through an exception, 0 to another customer",
        "  neighbor swaps: 1 possible, 0 undetected, 0 through an exception, 0 to another customer",
      ]),
    }
  })
}

test "slips names each refused number, such as one with a second column" with scenarios {
  input = lines([
    "verhoeff 2363",
    "weighted731 0123",
    "luhn 7",
    "weighted731 0123 2020-01-05",
    "weighted731 01-23",
  ])

  with_tool(() => {
    expect run_command("slips -", input: input) == CommandResult {
      exit_code: 1,
      stdout: lines([
        "line 2: weighted731 0123: refused",
        "line 3: luhn 7: refused",
        "line 4: weighted731 012320200105: refused",
        "verhoeff: 1 number",
        "  substitutions: 36 possible, 0 undetected, 0 through an exception, 0 to another customer",
        "  neighbor swaps: 3 possible, 0 undetected, 0 through an exception, 0 to another customer",
      ]),
    }
  })
}

test "slips exits with 0 if no number is refused and no slip reaches a line" with scenarios {
  // Neither of the last two covers a slip: one has another zero, and one another scheme.
  listed = [
    Number { scheme: :weighted731, digits: "0123" },
    Number { scheme: :weighted731, digits: "00125" },
    Number { scheme: :luhn, digits: "0124" },
  ]

  with_tool(() => {
    scenarios.write_file("other", list_of(listed))
    expect run_command("slips - -e other", input: "weighted731 0125\n") == CommandResult {
      stdout: lines([
        "line 1: weighted731 0125 -> 0123: reaches nobody, through an exception",
        "weighted731: 1 number",
        "  substitutions: 36 possible, 1 undetected, 1 through an exception, 0 to another customer",
        "  neighbor swaps: 3 possible, 0 undetected, 0 through an exception, 0 to another customer",
      ]),
    }

    expect run_command("slips -", input: each("", "\n \n")) == CommandResult {}
  })
}

test "slips fails as exceptions does for its file, and then as check does for its list"
    with scenarios {
  with_tool(() => {
    expect run_command("slips - -e x", input: "luhn 18,Smith\nluhn 18\nluhn\n") == CommandResult {
      exit_code: 2,
      stderr: "changeover: line 1: it isn't a number\nchangeover: line 3: it isn't a number\n",
    }

    options = each("-e x", "-e issued", "-e list -e list", "-e -")
    failed = run_command("slips - {options}", input: "luhn 18")
    expect failed.exit_code == 2 and failed == run_command("check - {options}", input: "luhn 18")
  })
}

// The slow model of `slips`, which tries every number of the same length.
fn modeled_slips(file: [Number], listed: [Number]) -> CommandResult {
  var stdout = "", exit_code = 0, accepted = List<Scheme>()
  var counts = Map<(Scheme, Kind), [Int; 4]>()
  for at, meant in file {
    if file[..at].has(meant) { continue }
    if not (schemes.is_valid(meant) or listed.has(meant)) {
      stdout.add("line {at + 1}: {meant}: refused\n")
      exit_code = 1
      continue
    }

    accepted.push(meant.scheme)
    for digits in every_number(meant.digits.size) {
      kind = slip_between(meant.digits, digits) else continue
      typed = Number { scheme: meant.scheme, digits }
      edit count = counts.get_or_insert((meant.scheme, kind), [0; 4])
      count[0] += 1
      if not (schemes.is_valid(typed) or listed.has(typed)) { continue }

      count[1] += 1
      stdout.add("line {at + 1}: {meant} -> {digits}: reaches ")
      if file.find(typed) is some(other) {
        stdout.add("line {other + 1}")
        count[3] += 1
        exit_code = 1
      } else {
        stdout.add("nobody")
      }

      if not (schemes.is_valid(meant) and schemes.is_valid(typed)) {
        stdout.add(", through an exception")
        count[2] += 1
      }

      stdout.add("\n")
    }
  }

  for scheme in [Scheme.luhn, :mod11, :weighted731, :verhoeff] {
    size = accepted.count(other => other == scheme)
    if size == 0 { continue }
    stdout.add("{scheme.name}: {size} number{if size == 1 { "" } else { "s" }}\n")
    for (kind, name) in [(Kind.substitution, "substitutions"), (Kind.swap, "neighbor swaps")] {
      count = (counts.get((scheme, kind)) else [0; 4]).map(total => total.with_commas())
      stdout.add("  {name}: {count[0]} possible, {count[1]} undetected, ")
      stdout.add("{count[2]} through an exception, {count[3]} to another customer\n")
    }
  }

  CommandResult { exit_code, stdout }
}

test "slips agrees with trying every number" (drawn: List<Drawn>, on_list: List<Drawn>)
    with scenarios {
  file = drawn.map(one => one.number())
  listed = Set.of(on_list.map(one => one.number())).keys()
  with_tool(() => {
    scenarios.write_file("drawn", list_of(listed))
    expect run_command("slips - -e drawn", input: file_of(file)) == modeled_slips(file, listed)
  })
}

test "slips agrees with trying every number, after a whole changeover" with scenarios {
  file = all_that_old_module_accepts(every_number(3))
  with_tool(() => {
    make_list("made", file_of(file))
    expect run_command("slips - -e made", input: file_of(file))
      == modeled_slips(file, listed_in("made"))
  })
}

fn complete_with(taken: Str, bodies: Str) -> CommandResult {
  scenarios.write_file("taken", taken)
  run_command("complete - --issued taken", input: bodies)
}

test "complete holds back a number that's one slip from an issued one" with scenarios {
  with_tool(() => {
    bodies = "weighted731 012\nweighted731 013\nluhn 012\nweighted731 0012\n"
    expect complete_with("weighted731 O1-23\n", bodies) == CommandResult {
      exit_code: 1,
      stdout: lines(["weighted731 0136", "luhn 0125", "weighted731 00125"]),
      stderr: messages(["line 1: weighted731 0125 is one slip from 0123"]),
    }
  })
}

test "complete names each body that it holds back, in order and with its reason" with scenarios {
  with_tool(() => {
    bodies = "luhn 09\nluhn 90\nluhn 9-0\nluhn 09\nluhn 1\nluhn 2\n"
    expect complete_with("luhn 092\nluhn 18\n", bodies) == CommandResult {
      exit_code: 1,
      stdout: lines(["luhn 901", "luhn 26"]),
      stderr: messages([
        "line 1: luhn 091 is one slip from 092",
        "line 3: luhn 901 is taken",
        "line 4: luhn 091 is one slip from 092",
        "line 5: luhn 18 is taken",
      ]),
    }
  })
}

test "complete holds back an issued number with more or fewer zeros, and names the shortest"
    with scenarios {
  with_tool(() => {
    taken = "luhn O1-8\nluhn 18\nweighted731 0123\nmod11 026\n"
    expect complete_with(taken, "luhn 001\nweighted731 12\nluhn 2\n") == CommandResult {
      exit_code: 1,
      stdout: "luhn 26\n",
      stderr: messages([
        "line 1: luhn 0018 differs only by leading zeros from 18",
        "line 2: weighted731 123 differs only by leading zeros from 0123",
      ]),
    }
  })
}

test "complete holds back an earlier new number with other zeros" with scenarios {
  with_tool(() => {
    expect complete_with("", "luhn 01\nluhn 1\nweighted731 012\nweighted731 12\n")
      == CommandResult {
        exit_code: 1,
        stdout: lines(["luhn 018", "weighted731 0125", "weighted731 123"]),
        stderr: messages(["line 2: luhn 18 differs only by leading zeros from 018"]),
      }
  })
}

test "being taken or one slip away wins over leading zeros" with scenarios {
  with_tool(() => {
    bodies = "luhn 001\nluhn 01\nluhn 10\nluhn 1\n"
    expect complete_with("luhn 18\nluhn 0019\nluhn 00018\n", bodies) == CommandResult {
      exit_code: 1,
      stdout: "luhn 109\n",
      stderr: messages([
        "line 1: luhn 0018 is one slip from 0019",
        "line 2: luhn 018 differs only by leading zeros from 18",
        "line 4: luhn 18 is taken",
      ]),
    }
  })
}

test "complete exits with 0 if it holds nothing back, as it does without --issued" with scenarios {
  with_tool(() => {
    expect complete_with("luhn 26", "\nluhn 1") == CommandResult { stdout: "luhn 18\n" }
    expect complete_with("", "") == CommandResult {}
    expect run_command("complete -", input: "luhn 1\nluhn 1")
      == CommandResult { stdout: "luhn 18\nluhn 18\n" }
  })
}

test "a long number that's held back is named in full" with scenarios {
  zeros = "0".repeat(1100)
  with_tool(() => {
    expect complete_with("luhn {zeros}1", "luhn {zeros}").stderr
      == messages(["line 1: luhn {zeros}0 is one slip from {zeros}1"])
  })
}

test "complete reads the issued numbers first, and says that a bad line is theirs" with scenarios {
  bodies = each("weighted731 012\n", "luhn x", "isbn 1")
  with_tool(() => {
    expect complete_with("luhn 18\nweighted731 0123,Smith\n", bodies)
      == failure("issued line 2: it isn't a number")
    expect complete_with("luhn\n\nluhn x", bodies) == CommandResult {
      exit_code: 2,
      stderr: messages(["issued line 1: it isn't a number", "issued line 3: it isn't a number"]),
    }

    expect complete_with("luhn x\nluhn 18\0", bodies)
      == failure("issued line 2: the line has a zero byte in it")
    expect run_command("complete - --issued x", input: bodies)
      == failure("\"x\": no such file or folder")
  })
}

test "a bad body is reported alone, as it is without --issued" with scenarios {
  bodies = each("luhn 1\nluhn 2\nluhn x\nluhn y", "luhn 1\nluhn x\nisbn 1")
  with_tool(() => {
    failed = complete_with("luhn 18", bodies)
    expect failed.exit_code == 2 and failed == run_command("complete -", input: bodies)
  })
}

test "complete takes one file of issued numbers, and one file from standard input" with scenarios {
  with_tool(() => {
    scenarios.write_file("bodies", "luhn 1")
    expect run_command("complete bodies --issued -", input: "luhn 18")
      == CommandResult { exit_code: 1, stderr: messages(["line 1: luhn 18 is taken"]) }
    expect run_command("complete - --issued -", input: "luhn 18")
      == failure("BODIES and --issued can't both be standard input (see --help)")
    expect run_command("complete bodies --issued bodies --issued -")
      == failure("--issued was given twice (see --help)")
  })
}

const one_source = "BODIES and --issued can't be the same file or stream"

test "complete refuses one file for both, but not two with the same contents" with scenarios {
  with_tool(() => {
    scenarios.write_file("bodies", "weighted731 013\n")
    expect run_command("complete bodies --issued {each("bodies", "./bodies")}")
      == failure(one_source)

    scenarios.write_file("twin", "weighted731 013\n")
    files = each("bodies --issued twin", "bodies --issued -", "- --issued twin")
    expect run_command("complete {files}", input: "weighted731 013\n")
      == CommandResult { stdout: "weighted731 0136\n" }
  })
}

test "complete refuses one terminal for both, but takes a terminal and a file" with scenarios {
  with_tool(() => {
    // The simulated disk has no devices of its own.
    scenarios.write_file("/dev/tty", "")
    scenarios.write_file("/dev/stdin", "")

    files = each("- --issued /dev/tty", "/dev/tty --issued -")
    refused = start_command("complete {files}", has_terminal: true)
    expect refused.wait_for_exit(1m) == 2 and refused.terminal_output().contains(one_source)

    scenarios.write_file("taken", "luhn 26")
    typed = start_command("complete - --issued taken", has_terminal: true)
    typed.type_text("luhn 1\r")
    typed.close_input()
    expect typed.wait_for_exit(1m) == 0 and typed.stdout().contains("luhn 18")
  })
}

// The slow model of `complete --issued`, which compares each new number with every taken one.
fn modeled_completion(in_use: [Number], bodies: [Number]) -> CommandResult {
  var taken = copy in_use, expected = CommandResult {}
  for at, body in bodies {
    number = schemes.complete(body)
    near = taken
      .filter(other => other.scheme == number.scheme)
      .filter(other => slip_between(other.digits, number.digits) is not none)
      .sorted_by(other => value_of(other))
    same_value = taken
      .filter(other => other.scheme == number.scheme and value_of(other) == value_of(number))
      .sorted_by(other => other.digits.size)
    if taken.has(number) {
      expected.stderr.add("changeover: line {at + 1}: {number} is taken\n")
    } else if near.first() is some(other) {
      expected.stderr.add("changeover: line {at + 1}: {number} is one slip from {other.digits}\n")
    } else if same_value.first() is some(other) {
      expected.stderr.add("changeover: line {at + 1}: {number} ")
      expected.stderr.add("differs only by leading zeros from {other.digits}\n")
    } else {
      expected.stdout.add("{number}\n")
      taken.push(number)
    }
  }

  CommandResult { ..expected, exit_code: if expected.stderr == "" { 0 } else { 1 } }
}

test "complete agrees with comparing every pair" (drawn: List<Drawn>, wanted: List<Drawn>)
    with scenarios {
  in_use = drawn.map(one => one.number())
  bodies = wanted.map(one => one.body())
  with_tool(() => {
    expect complete_with(file_of(in_use), file_of(bodies)) == modeled_completion(in_use, bodies)
  })
}

test "complete fills a crowded range with numbers that no slip connects" with scenarios {
  scheme = each(Scheme.all)
  in_use = List.filled_by(20, n => Number { scheme, digits: (n * 37).zero_pad(3) })
  bodies = every_number(2).reversed().map(digits => Number { scheme, digits })
  with_tool(() => {
    completed = complete_with(file_of(in_use), file_of(bodies))
    expect completed == modeled_completion(in_use, bodies) and completed.stdout != ""

    // Even with the old numbers all accepted, no slip leads to another customer.
    scenarios.write_file("all", list_of(in_use))
    found = run_command("slips - -e all", input: file_of(in_use) + completed.stdout)
    expect found.exit_code == 0 and found.stdout.contains("reaches nobody")
  })
}

test "complete agrees with comparing every pair, among numbers of mixed lengths" with scenarios {
  scheme = each(Scheme.all)
  in_use = ["0000", "0", "00018", "0018", "19", "0123", "00026", "2363", "004"].map(
    digits => Number { scheme, digits }
  )
  bodies = (every_number(2) + every_number(1) + every_number(3)[..120]).map(digits => Number {
    scheme,
    digits,
  })

  with_tool(() => {
    expect complete_with(file_of(in_use), file_of(bodies)) == modeled_completion(in_use, bodies)
  })
}

test "the limits that README.md warns of are as it says" with scenarios {
  with_tool(() => {
    expect run_command("check - --width 4", input: "luhn 364.0\nluhn 0\n").stdout
      == lines(["line 1: luhn 3640: accepted", "line 2: luhn 0000 (from 0): accepted"])
    expect run_command("complete -", input: "luhn 100-199").stdout == "luhn 1001999\n"
    expect run_command("check - --width 4", input: "luhn 18\nluhn 0018\n").stdout
      == lines(["line 1: luhn 0018 (from 18): accepted", "line 2: luhn 0018: accepted"])
  })
}
