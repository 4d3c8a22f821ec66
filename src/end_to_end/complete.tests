// `complete`, with and without `--issued`, from its command line to its output.
import server/scenarios { CommandResult, run_command, start_command }
import ../helpers { every_number, slip_between }
import ../main { failure, lines, messages, with_tool }
import ../numbers { Number, Scheme }
import ../schemes
import ./samples { Drawn, file_of, list_of, value_of }

const one_source = "BODIES and --issued can't be the same file or stream"

fn complete_with(taken: Str, bodies: Str) -> CommandResult {
  scenarios.write_file("taken", taken)
  run_command("complete - --issued taken", input: bodies)
}

test "complete adds the table's check digit to each cleaned body" with scenarios {
  with_tool(() => {
    expect run_command("complete -", input: "weighted731 O1-2\nluhn 7992739871\n")
      == CommandResult { stdout: lines(["weighted731 0125", "luhn 79927398713"]) }
    expect run_command("complete -", input: "luhn 1\nluhn x")
      == failure("line 2: it isn't a number")
    expect run_command("complete -", input: "luhn x\nluhn y")
      == failure("line 1: it isn't a number")
  })
}

test "without --issued, complete prints a number for every body, even one that clashes"
    with scenarios {
  input = "weighted731 O1-2\nmod11 6\n\nverhoeff 0236\nluhn 1\nluhn l\nluhn 01\n"
  with_tool(() => {
    expect run_command("complete -", input: input) == CommandResult {
      stdout: lines([
        "weighted731 0125",
        "mod11 60",
        "verhoeff 02366",
        "luhn 18",
        "luhn 18",
        "luhn 018",
      ]),
    }
  })
}

test "complete holds back a number that's one slip from an issued one" with scenarios {
  with_tool(() => {
    bodies = "weighted731 012\nweighted731 013\nluhn 012\nweighted731 0012\n"
    expect complete_with("weighted731 O1-23\n", bodies) == CommandResult {
      exit_code: 1,
      stdout: lines(["weighted731 0136", "luhn 0125", "weighted731 00125"]),
      stderr: messages(["line 1: weighted731 0125 is one slip from 0123"]),
    }
  })
}

test "complete names each body that it holds back, in order and with its reason" with scenarios {
  with_tool(() => {
    bodies = "luhn 09\nluhn 90\nluhn 9-0\nluhn 09\nluhn 1\nluhn 2\n"
    expect complete_with("luhn 092\nluhn 18\n", bodies) == CommandResult {
      exit_code: 1,
      stdout: lines(["luhn 901", "luhn 26"]),
      stderr: messages([
        "line 1: luhn 091 is one slip from 092",
        "line 3: luhn 901 is taken",
        "line 4: luhn 091 is one slip from 092",
        "line 5: luhn 18 is taken",
      ]),
    }
  })
}

test "complete holds back an issued number with more or fewer zeros, and names the shortest"
    with scenarios {
  with_tool(() => {
    taken = "luhn O1-8\nluhn 18\nweighted731 0123\nmod11 026\n"
    expect complete_with(taken, "luhn 001\nweighted731 12\nluhn 2\n") == CommandResult {
      exit_code: 1,
      stdout: "luhn 26\n",
      stderr: messages([
        "line 1: luhn 0018 differs only by leading zeros from 18",
        "line 2: weighted731 123 differs only by leading zeros from 0123",
      ]),
    }
  })
}

test "complete holds back an earlier new number with other zeros" with scenarios {
  with_tool(() => {
    expect complete_with("", "luhn 01\nluhn 1\nweighted731 012\nweighted731 12\n")
      == CommandResult {
        exit_code: 1,
        stdout: lines(["luhn 018", "weighted731 0125", "weighted731 123"]),
        stderr: messages(["line 2: luhn 18 differs only by leading zeros from 018"]),
      }
  })
}

test "being taken or one slip away wins over leading zeros" with scenarios {
  with_tool(() => {
    bodies = "luhn 001\nluhn 01\nluhn 10\nluhn 1\n"
    expect complete_with("luhn 18\nluhn 0019\nluhn 00018\n", bodies) == CommandResult {
      exit_code: 1,
      stdout: "luhn 109\n",
      stderr: messages([
        "line 1: luhn 0018 is one slip from 0019",
        "line 2: luhn 018 differs only by leading zeros from 18",
        "line 4: luhn 18 is taken",
      ]),
    }
  })
}

test "complete exits with 0 if it holds nothing back, as it does without --issued" with scenarios {
  with_tool(() => {
    expect complete_with("luhn 26", "\nluhn 1") == CommandResult { stdout: "luhn 18\n" }
    expect complete_with("", "") == CommandResult {}
    expect run_command("complete -", input: "luhn 1\nluhn 1")
      == CommandResult { stdout: "luhn 18\nluhn 18\n" }
  })
}

test "a long number that's held back is named in full" with scenarios {
  zeros = "0".repeat(1100)
  with_tool(() => {
    expect complete_with("luhn {zeros}1", "luhn {zeros}").stderr
      == messages(["line 1: luhn {zeros}0 is one slip from {zeros}1"])
  })
}

test "complete names only the first body that isn't a number" with scenarios {
  with_tool(() => {
    expect run_command("complete -", input: "luhn 1\nluhn 2,Smith\nluhn\n")
      == failure("line 2: it isn't a number")
    expect complete_with("luhn 18\n", "luhn 1\nluhn 2\nluhn x\nluhn y\n")
      == failure("line 3: it isn't a number")
  })
}

test "a bad body is reported alone, as it is without --issued" with scenarios {
  bodies = each("luhn 1\nluhn 2\nluhn x\nluhn y", "luhn 1\nluhn x\nisbn 1")
  with_tool(() => {
    failed = complete_with("luhn 18", bodies)
    expect failed.exit_code == 2 and failed == run_command("complete -", input: bodies)
  })
}

test "complete reads the issued numbers first, and says that a bad line is theirs" with scenarios {
  bodies = each("weighted731 012\n", "luhn x", "isbn 1")
  with_tool(() => {
    expect complete_with("luhn 18\nweighted731 0123,Smith\n", bodies)
      == failure("issued line 2: it isn't a number")
    expect complete_with("luhn\n\nluhn x", bodies) == CommandResult {
      exit_code: 2,
      stderr: messages(["issued line 1: it isn't a number", "issued line 3: it isn't a number"]),
    }

    expect complete_with("luhn x\nluhn 18\0", bodies)
      == failure("issued line 2: the line has a zero byte in it")
    expect run_command("complete - --issued x", input: bodies)
      == failure("\"x\": no such file or folder")
  })
}

test "complete takes one file of issued numbers, and one file from standard input" with scenarios {
  with_tool(() => {
    scenarios.write_file("bodies", "luhn 1")
    expect run_command("complete bodies --issued -", input: "luhn 18")
      == CommandResult { exit_code: 1, stderr: messages(["line 1: luhn 18 is taken"]) }
    expect run_command("complete - --issued -", input: "luhn 18")
      == failure("BODIES and --issued can't both be standard input (see --help)")
    expect run_command("complete bodies --issued bodies --issued -")
      == failure("--issued was given twice (see --help)")
  })
}

test "complete refuses one file for both, but not two with the same contents" with scenarios {
  with_tool(() => {
    scenarios.write_file("bodies", "weighted731 013\n")
    expect run_command("complete bodies --issued {each("bodies", "./bodies")}")
      == failure(one_source)

    scenarios.write_file("twin", "weighted731 013\n")
    files = each("bodies --issued twin", "bodies --issued -", "- --issued twin")
    expect run_command("complete {files}", input: "weighted731 013\n")
      == CommandResult { stdout: "weighted731 0136\n" }
  })
}

test "complete refuses one terminal for both, but takes a terminal and a file" with scenarios {
  with_tool(() => {
    // The simulated disk has no devices of its own.
    scenarios.write_file("/dev/tty", "")
    scenarios.write_file("/dev/stdin", "")

    files = each("- --issued /dev/tty", "/dev/tty --issued -")
    refused = start_command("complete {files}", has_terminal: true)
    expect refused.wait_for_exit(1m) == 2 and refused.terminal_output().contains(one_source)

    scenarios.write_file("taken", "luhn 26")
    typed = start_command("complete - --issued taken", has_terminal: true)
    typed.type_text("luhn 1\r")
    typed.close_input()
    expect typed.wait_for_exit(1m) == 0 and typed.stdout().contains("luhn 18")
  })
}

// The slow model of `complete --issued`, which compares each new number with every taken one.
fn modeled_completion(in_use: [Number], bodies: [Number]) -> CommandResult {
  var taken = copy in_use, expected = CommandResult {}
  for at, body in bodies {
    number = schemes.complete(body)
    near = taken
      .filter(other => other.scheme == number.scheme)
      .filter(other => slip_between(other.digits, number.digits) is not none)
      .sorted_by(other => value_of(other))
    same_value = taken
      .filter(other => other.scheme == number.scheme and value_of(other) == value_of(number))
      .sorted_by(other => other.digits.size)
    if taken.has(number) {
      expected.stderr.add("changeover: line {at + 1}: {number} is taken\n")
    } else if near.first() is some(other) {
      expected.stderr.add("changeover: line {at + 1}: {number} is one slip from {other.digits}\n")
    } else if same_value.first() is some(other) {
      expected.stderr.add("changeover: line {at + 1}: {number} ")
      expected.stderr.add("differs only by leading zeros from {other.digits}\n")
    } else {
      expected.stdout.add("{number}\n")
      taken.push(number)
    }
  }

  CommandResult { ..expected, exit_code: if expected.stderr == "" { 0 } else { 1 } }
}

test "complete agrees with comparing every pair" (drawn: List<Drawn>, wanted: List<Drawn>)
    with scenarios {
  in_use = drawn.map(one => one.number())
  bodies = wanted.map(one => one.body())
  with_tool(() => {
    expect complete_with(file_of(in_use), file_of(bodies)) == modeled_completion(in_use, bodies)
  })
}

test "complete agrees with comparing every pair, among numbers of mixed lengths" with scenarios {
  scheme = each(Scheme.all)
  in_use = ["0000", "0", "00018", "0018", "19", "0123", "00026", "2363", "004"].map(
    digits => Number { scheme, digits }
  )
  bodies = (every_number(2) + every_number(1) + every_number(3)[..120]).map(digits => Number {
    scheme,
    digits,
  })

  with_tool(() => {
    expect complete_with(file_of(in_use), file_of(bodies)) == modeled_completion(in_use, bodies)
  })
}

test "complete fills a crowded range with numbers that no slip connects" with scenarios {
  scheme = each(Scheme.all)
  in_use = List.filled_by(20, n => Number { scheme, digits: (n * 37).zero_pad(3) })
  bodies = every_number(2).reversed().map(digits => Number { scheme, digits })
  with_tool(() => {
    completed = complete_with(file_of(in_use), file_of(bodies))
    expect completed == modeled_completion(in_use, bodies) and completed.stdout != ""

    // Even with the old numbers all accepted, no slip leads to another customer.
    scenarios.write_file("all", list_of(in_use))
    found = run_command("slips - -e all", input: file_of(in_use) + completed.stdout)
    expect found.exit_code == 0 and found.stdout.contains("reaches nobody")
  })
}
