// `slips`, from its command line to its output.
import server/scenarios { CommandResult, run_command }
import ../helpers { every_number, slip_between }
import ../main { lines, listed_in, make_list, with_tool }
import ../mistakes { Kind }
import ../numbers { Number, Scheme }
import ../schemes
import ./samples { Drawn, all_that_old_module_accepts, file_of, list_of }

test "slips lists each slip that check accepts, and then the totals" with scenarios {
  with_tool(() => {
    input = "weighted731 0123\nweighted731 0125\n"
    expect run_command("slips - --exceptions list", input: input) == CommandResult {
      exit_code: 1,
      stdout: lines([
        "line 1: weighted731 0123 -> 0103: reaches nobody, through an exception",
        "line 1: weighted731 0123 -> 0125: reaches line 2, through an exception",
        "line 1: weighted731 0123 -> 0723: reaches nobody, through an exception",
        "line 1: weighted731 0123 -> 4123: reaches nobody, through an exception",
        "line 2: weighted731 0125 -> 0123: reaches line 1, through an exception",
        "weighted731: 2 numbers",
        "  substitutions: 72 possible, 5 undetected, 5 through an exception, 2 to another customer",
        "  neighbor swaps: 6 possible, 0 undetected, 0 through an exception, 0 to another customer",
      ]),
    }
  })
}

test "slips counts a repeated number once, and gives the schemes in their order" with scenarios {
  with_tool(() => {
    input = "mod11 19\nluhn 901\nluhn O9-1\n\nluhn 091\nluhn 00\n"
    expect run_command("slips -", input: input) == CommandResult {
      exit_code: 1,
      stdout: lines([
        "line 2: luhn 901 -> 091: reaches line 3",
        "line 3: luhn 091 -> 901: reaches line 2",
        "luhn: 3 numbers",
        "  substitutions: 72 possible, 0 undetected, 0 through an exception, 0 to another customer",
        "  neighbor swaps: 4 possible, 2 undetected, 0 through an exception, 2 to another customer",
        "mod11: 1 number",
        "  substitutions: 18 possible, 0 undetected, 0 through an exception, 0 to another customer",
        "  neighbor swaps: 1 possible, 0 undetected, 0 through an exception, 0 to another customer",
      ]),
    }
  })
}

test "slips names each refused number, such as one with a second column" with scenarios {
  input = lines([
    "verhoeff 2363",
    "weighted731 0123",
    "luhn 7",
    "weighted731 0123 2020-01-05",
    "weighted731 01-23",
  ])

  with_tool(() => {
    expect run_command("slips -", input: input) == CommandResult {
      exit_code: 1,
      stdout: lines([
        "line 2: weighted731 0123: refused",
        "line 3: luhn 7: refused",
        "line 4: weighted731 012320200105: refused",
        "verhoeff: 1 number",
        "  substitutions: 36 possible, 0 undetected, 0 through an exception, 0 to another customer",
        "  neighbor swaps: 3 possible, 0 undetected, 0 through an exception, 0 to another customer",
      ]),
    }
  })
}

test "slips exits with 0 if no number is refused and no slip reaches a line" with scenarios {
  // Neither of the last two covers a slip: one has another zero, and one another scheme.
  listed = [
    Number { scheme: :weighted731, digits: "0123" },
    Number { scheme: :weighted731, digits: "00125" },
    Number { scheme: :luhn, digits: "0124" },
  ]

  with_tool(() => {
    scenarios.write_file("other", list_of(listed))
    expect run_command("slips - -e other", input: "weighted731 0125\n") == CommandResult {
      stdout: lines([
        "line 1: weighted731 0125 -> 0123: reaches nobody, through an exception",
        "weighted731: 1 number",
        "  substitutions: 36 possible, 1 undetected, 1 through an exception, 0 to another customer",
        "  neighbor swaps: 3 possible, 0 undetected, 0 through an exception, 0 to another customer",
      ]),
    }

    expect run_command("slips -", input: each("", "\n \n")) == CommandResult {}
  })
}

test "slips fails as exceptions does for its file, and then as check does for its list"
    with scenarios {
  with_tool(() => {
    expect run_command("slips - -e x", input: "luhn 18,Smith\nluhn 18\nluhn\n") == CommandResult {
      exit_code: 2,
      stderr: "changeover: line 1: it isn't a number\nchangeover: line 3: it isn't a number\n",
    }

    options = each("-e x", "-e issued", "-e list -e list", "-e -")
    failed = run_command("slips - {options}", input: "luhn 18")
    expect failed.exit_code == 2 and failed == run_command("check - {options}", input: "luhn 18")
  })
}

// The slow model of `slips`, which tries every number of the same length.
fn modeled_slips(file: [Number], listed: [Number]) -> CommandResult {
  var stdout = "", exit_code = 0, accepted = List<Scheme>()
  var counts = Map<(Scheme, Kind), [Int; 4]>()
  for at, meant in file {
    if file[..at].has(meant) { continue }
    if not (schemes.is_valid(meant) or listed.has(meant)) {
      stdout.add("line {at + 1}: {meant}: refused\n")
      exit_code = 1
      continue
    }

    accepted.push(meant.scheme)
    for digits in every_number(meant.digits.size) {
      kind = slip_between(meant.digits, digits) else continue
      typed = Number { scheme: meant.scheme, digits }
      edit count = counts.get_or_insert((meant.scheme, kind), [0; 4])
      count[0] += 1
      if not (schemes.is_valid(typed) or listed.has(typed)) { continue }

      count[1] += 1
      stdout.add("line {at + 1}: {meant} -> {digits}: reaches ")
      if file.find(typed) is some(other) {
        stdout.add("line {other + 1}")
        count[3] += 1
        exit_code = 1
      } else {
        stdout.add("nobody")
      }

      if not (schemes.is_valid(meant) and schemes.is_valid(typed)) {
        stdout.add(", through an exception")
        count[2] += 1
      }

      stdout.add("\n")
    }
  }

  for scheme in [Scheme.luhn, :mod11, :weighted731, :verhoeff] {
    size = accepted.count(other => other == scheme)
    if size == 0 { continue }
    stdout.add("{scheme.name}: {size} number{if size == 1 { "" } else { "s" }}\n")
    for (kind, name) in [(Kind.substitution, "substitutions"), (Kind.swap, "neighbor swaps")] {
      count = (counts.get((scheme, kind)) else [0; 4]).map(total => total.with_commas())
      stdout.add("  {name}: {count[0]} possible, {count[1]} undetected, ")
      stdout.add("{count[2]} through an exception, {count[3]} to another customer\n")
    }
  }

  CommandResult { exit_code, stdout }
}

test "slips agrees with trying every number" (drawn: List<Drawn>, on_list: List<Drawn>)
    with scenarios {
  file = drawn.map(one => one.number())
  listed = Set.of(on_list.map(one => one.number())).keys()
  with_tool(() => {
    scenarios.write_file("drawn", list_of(listed))
    expect run_command("slips - -e drawn", input: file_of(file)) == modeled_slips(file, listed)
  })
}

test "slips agrees with trying every number, after a whole changeover" with scenarios {
  file = all_that_old_module_accepts(every_number(3))
  with_tool(() => {
    make_list("made", file_of(file))
    expect run_command("slips - -e made", input: file_of(file))
      == modeled_slips(file, listed_in("made"))
  })
}
