// `check` and its list, from its command line to its output. width.tests has `--width`.
import server/scenarios { CommandResult, run_command }
import ../main { exception_list, failure, lines, make_list, with_tool }

test "check accepts a number by its table or by an exception" with scenarios {
  with_tool(() => {
    expect run_command("check issued --exceptions list") == CommandResult {
      exit_code: 1,
      stdout: lines([
        "line 1: luhn 79927398713: accepted",
        "line 2: weighted731 0123: accepted by exception",
        "line 3: weighted731 0125: accepted",
        "line 5: verhoeff 02363: accepted by exception",
        "line 6: mod11 86011117940: refused",
        "line 7: refused, since it isn't a number",
      ]),
    }
  })
}

test "check accepts a number that was added to its list by hand" with scenarios {
  with_tool(() => {
    scenarios.write_file("edited", `{"exceptions":[{"scheme":"weighted731","digits":"0124"}]}`)
    expect run_command("check - -e edited", input: "weighted731 0123,Smith\nweighted731 0124\n")
      == CommandResult {
        exit_code: 1,
        stdout: lines([
          "line 1: refused, since it isn't a number",
          "line 2: weighted731 0124: accepted by exception",
        ]),
      }
  })
}

test "an exception needs its list, and covers only its own number" with scenarios {
  with_tool(() => {
    expect run_command("check - -e list", input: "weighted731 O.l.2.3")
      == CommandResult { stdout: "line 1: weighted731 0123: accepted by exception\n" }
    expect run_command("check -", input: "weighted731 0123")
      == CommandResult { exit_code: 1, stdout: "line 1: weighted731 0123: refused\n" }
    expect run_command("check - -e list", input: "weighted731 00123")
      == CommandResult { exit_code: 1, stdout: "line 1: weighted731 00123: refused\n" }
    expect run_command("check - -e list", input: "luhn x").exit_code == 1
  })
}

test "check uses the list that's named, and one refusal anywhere gives exit code 1" with scenarios {
  with_tool(() => {
    make_list("other", "verhoeff 00")
    input = "weighted731 0123\nverhoeff 00\n"
    expect run_command("check - -e list", input: input) == CommandResult {
      exit_code: 1,
      stdout: "line 1: weighted731 0123: accepted by exception\nline 2: verhoeff 00: refused\n",
    }

    expect run_command("check - -e other", input: input) == CommandResult {
      exit_code: 1,
      stdout: "line 1: weighted731 0123: refused\nline 2: verhoeff 00: accepted by exception\n",
    }
  })
}

test "a missing or damaged list isn't taken for an empty one" with scenarios {
  with_tool(() => {
    expect run_command("check issued -e x") == failure("\"x\": no such file or folder")
    expect run_command("check issued -e issued")
      == failure("issued isn't an exception list: must be JSON, but has a syntax error at byte 0")
  })
}

test "a list that's cut short after a whole number stops check" with scenarios {
  with_tool(() => {
    scenarios.write_file("cut", lines(exception_list.lines()[..5]) + "    }\n")
    result = run_command("check - -e cut", input: "luhn 18\n")
    expect result.exit_code == 2 and result.stdout == ""
    expect result.stderr.starts_with("changeover: cut isn't an exception list: ")
  })
}

test "a second list doesn't silently replace the first" with scenarios {
  with_tool(() => {
    make_list("other", "verhoeff 00")
    options = each("-e list -e other", "--exceptions=list -e other", "-e missing -e list")
    expect run_command("check - {options}", input: "weighted731 0123")
      == failure("--exceptions was given twice (see --help)")
  })
}
