// `mistakes`, from its command line to its output.
import server/scenarios { CommandResult, run_command }
import ../main { lines, with_tool }

test "mistakes prints the counts, and two numbers for each undetected mistake" with scenarios {
  with_tool(() => {
    expect run_command("mistakes luhn 3") == CommandResult {
      stdout: lines([
        "substitutions: 2,700 possible, 2,700 caught, 0 undetected",
        "neighbor swaps: 180 possible, 176 caught, 4 undetected",
        "  at digit 1, 09 typed as 90, in 1 number: 091 -> 901",
        "  at digit 1, 90 typed as 09, in 1 number: 901 -> 091",
        "  at digit 2, 09 typed as 90, in 1 number: 109 -> 190",
        "  at digit 2, 90 typed as 09, in 1 number: 190 -> 109",
      ]),
    }
  })
}

test "mistakes gives one pair for all the numbers that a mistake is missed in" with scenarios {
  with_tool(() => {
    expect run_command("mistakes luhn 4") == CommandResult {
      stdout: lines([
        "substitutions: 36,000 possible, 36,000 caught, 0 undetected",
        "neighbor swaps: 2,700 possible, 2,640 caught, 60 undetected",
        "  at digit 1, 09 typed as 90, in 10 numbers: 0919 -> 9019",
        "  at digit 1, 90 typed as 09, in 10 numbers: 9019 -> 0919",
        "  at digit 2, 09 typed as 90, in 10 numbers: 0091 -> 0901",
        "  at digit 2, 90 typed as 09, in 10 numbers: 0901 -> 0091",
        "  at digit 3, 09 typed as 90, in 10 numbers: 0109 -> 0190",
        "  at digit 3, 90 typed as 09, in 10 numbers: 0190 -> 0109",
      ]),
    }
  })
}

test "mistakes needs a scheme and room for a check digit" with scenarios {
  with_tool(() => {
    result = run_command(each("mistakes luhn 1", "mistakes luhn -3", "mistakes isbn 10"))
    expect result.exit_code == 2 and result.stdout == ""
  })
}

test "check accepts both numbers of every pair that mistakes prints" with scenarios {
  scheme = each("luhn", "mod11", "weighted731")
  with_tool(() => {
    var input = ""
    for line in run_command("mistakes {scheme} 12").stdout.lines() {
      if line.words().list() is [.., meant, "->", typed] {
        expect meant != typed and meant.size == 12 and typed.size == 12
        input.add("{scheme} {meant}\n{scheme} {typed}\n")
      }
    }

    expect input != "" and run_command("check -", input: input).exit_code == 0
  })
}

test "each printed pair differs by just the mistake that its line names" with scenarios {
  scheme = each("luhn", "mod11", "weighted731")
  with_tool(() => {
    output = run_command("mistakes {scheme} 9").stdout
    pairs = output.lines().filter(line => line.starts_with("  "))
    expect pairs.size > 0
    for line in pairs {
      ["at", "digit", place, was, "typed", "as", now, "in", _, _, meant, "->", typed] =
        line.replace(",", "").words().map(word => "{word}") else panic("unexpected line")
      at = (place.to_int() else panic("a place is a number")) - 1
      expect meant[at..].starts_with(was) and was != now
      expect typed == "{meant[..at]}{now}{meant[at + was.size..]}"
    }
  })
}
