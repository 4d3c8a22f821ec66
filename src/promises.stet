// What each command promises, from the files that it's given to its output and its exit code.
part of commands

spec fn did_compare(file: cli.FileOrDash, exit_code: u8) -> Bool {
  exit_code <= 1 and io.printed() is some(printed) and any issued: List<Entry> {
    were_read_from(file, issued) and comparison.is_comparison_of(issued, printed, exit_code == 1)
  }
}

// No issued number that the old module accepts is locked out.
spec fn covers(list: Exceptions, issued: [Entry]) -> Bool {
  every entry in issued {
    entries.was_refused(entry) or any number: Number {
      entries.was_accepted_as(entry, number) and list.verdict(number) is not :refused
    }
  }
}

// Each listed number was issued, and is accepted by the old module but not by its table.
spec fn has_nothing_extra(list: Exceptions, issued: [Entry]) -> Bool {
  every number in list.exceptions {
    not schemes.is_valid(number) and any entry in issued { entries.was_accepted_as(entry, number) }
  }
}

// The file has to have a number, since a list made from none would cover nobody.
spec fn did_list_exceptions(file: cli.FileOrDash) -> Bool {
  io.printed() is some(printed) and any issued: List<Entry> {
    were_read_from(file, issued)
      and issued.size > 0
      and (every entry in issued { entries.was_read_as_number(entry) })
      and any list: Exceptions {
        list.is_saved_as(printed) and covers(list, issued) and has_nothing_extra(list, issued)
      }
  }
}

spec fn did_check(
  file: cli.FileOrDash,
  list_file: cli.File?,
  width: Width?,
  exit_code: u8,
) -> Bool {
  exit_code <= 1 and io.printed() is some(printed) and any numbers: List<Entry> {
    were_read_from(file, numbers) and any list: Exceptions {
      is_list_in(list_file, list)
        and checking.is_check_of(numbers, list, width, printed, exit_code == 1)
    }
  }
}

// Each body is either printed or named, and the exit code says whether any is named.
spec fn were_reported(decisions: [Decision], exit_code: u8) -> Bool {
  io.printed() == listing(issuing.cleared(decisions))
    and (any report_held_back(messages) returned _ {
      issuing.are_messages_for(messages, decisions)
    })
    and exit_code == Int(decisions.any(decision => decision.clash is not none))
}

spec fn did_hold_back(new: [NumberLine], issued_file: cli.FileOrDash, exit_code: u8) -> Bool {
  any issued: List<NumberLine> {
    are_numbers_in(issued_file, issued) and any decisions: List<Decision> {
      issuing.are_decisions_on(decisions, new, issued)
        and issuing.are_all_clear(issuing.cleared(decisions), issued)
        and were_reported(decisions, exit_code)
    }
  }
}

// Every body is completed, and without --issued every number is printed.
spec fn did_complete(options: CompleteOptions, exit_code: u8) -> Bool {
  any bodies: List<NumberLine> {
    are_numbers_in(options.bodies, bodies) and any new: List<NumberLine> {
      are_completions_of(bodies, new)
        and if options.issued is some(issued_file) {
          did_hold_back(new, issued_file, exit_code)
        } else {
          io.printed() == listing(new) and exit_code == 0
        }
    }
  }
}

// The exit code says whether a number is refused or a slip reaches a line.
spec fn were_printed(findings: [Finding], exit_code: u8) -> Bool {
  io.printed() == slip_report.wording_of(findings)
    and exit_code == Int(findings.any(finding => {
      not finding.is_accepted or finding.undetected.any(slip => slip.reached_line is not none)
    }))
}

spec fn did_list_slips(file: cli.FileOrDash, list_file: cli.File?, exit_code: u8) -> Bool {
  any issued: List<NumberLine> {
    are_numbers_in(file, issued) and any list: Exceptions {
      is_list_in(list_file, list) and any findings: List<Finding> {
        slips.are_findings_of(findings, issued, list) and were_printed(findings, exit_code)
      }
    }
  }
}

spec fn did_count_mistakes(options: MistakesOptions) -> Bool {
  any tallies: List<Tally> {
    tallies.map(tally => tally.kind) == [Kind.substitution, :swap]
      and (every tally in tallies { tally.is_exact(options.scheme, options.length) })
      and io.printed() == tally_report.wording_of(tallies)
  }
}

spec fn was_carried_out(command: Command, exit_code: u8) -> Bool {
  match command {
    :compare(file) => did_compare(file, exit_code)
    :check(file, options) => did_check(file, options.exceptions, options.width, exit_code)
    :exceptions(file) => did_list_exceptions(file) and exit_code == 0
    :complete(options) => did_complete(options, exit_code)
    :mistakes(options) => did_count_mistakes(options) and exit_code == 0
    :slips(file, options) => did_list_slips(file, options.exceptions, exit_code)
  }
}

// A command that always gave up would keep the promises above, so these are its only excuses.
spec fn had_cause_to_fail(command: Command) -> Bool {
  inputs.was_unreadable()
    or io.read failed _
    or Exceptions.from_json failed _
    or (command is :exceptions(_) | :complete(_) | :slips(_, _) and Legacy.clean returned none)
    or (command is :exceptions(_) and any entries.parse_all(_) returned all { all.is_empty() })
    or (command is :complete(_) and io.is_same_file returned true)
    or io.with_stdout failed _
    or (command is :complete(_) and Stderr.write returned :failed(_))
}
