// `compare`, from its command line to its output.
import server/scenarios { CommandResult, run_command }
import ../main { lines, with_tool }

test "compare lists each difference, and then the totals" with scenarios {
  with_tool(() => {
    expect run_command("compare issued") == CommandResult {
      exit_code: 1,
      stdout: lines([
        "line 2: weighted731 0123: accepted only by the old module, which drops leading zeros",
        "line 3: weighted731 0125: accepted only by the new scheme",
        "line 5: verhoeff 02363: accepted only by the old module, which drops leading zeros",
        "6 numbers compared",
        "  1 accepted by both",
        "  2 refused by both",
        "  2 accepted only by the old module, which drops leading zeros",
        "  1 accepted only by the new scheme",
      ]),
    }
  })
}

test "compare exits with 0 if old and new agree" with scenarios {
  with_tool(() => {
    expect run_command("compare -", input: "luhn 0018\r\n")
      == CommandResult { stdout: lines(["1 number compared", "  1 accepted by both"]) }
    expect run_command("compare -") == CommandResult { stdout: "0 numbers compared\n" }
  })
}

test "compare's totals have commas, and its line numbers don't" with scenarios {
  input = "luhn 18\n".repeat(1000) + "weighted731 0123,Smith\nweighted731 0123\n"
  with_tool(() => {
    expect run_command("compare -", input: input) == CommandResult {
      exit_code: 1,
      stdout: lines([
        "line 1002: weighted731 0123: accepted only by the old module, which drops leading zeros",
        "1,002 numbers compared",
        "  1,000 accepted by both",
        "  1 refused by both",
        "  1 accepted only by the old module, which drops leading zeros",
      ]),
    }
  })
}

test "compare blames the bug for a number that's all zeros, but refuses a lone zero"
    with scenarios {
  input = "\u{feff}luhn 0018\r\nweighted731 0125\r\n\r\n"
    + "verhoeff 00\r\nverhoeff 04\r\nmod11 18\r\nluhn 0\r\n"
  with_tool(() => {
    scenarios.write_file("exported", input)
    expect run_command("compare exported") == CommandResult {
      exit_code: 1,
      stdout: lines([
        "line 2: weighted731 0125: accepted only by the new scheme",
        "line 4: verhoeff 00: accepted only by the old module, which drops leading zeros",
        "line 5: verhoeff 04: accepted only by the new scheme",
        "6 numbers compared",
        "  1 accepted by both",
        "  2 refused by both",
        "  1 accepted only by the old module, which drops leading zeros",
        "  2 accepted only by the new scheme",
      ]),
    }
  })
}
