// The six commands. Each reads its files, prints its result and returns 0 or 1, or else fails.
import cli
import io
import unix { Stderr }
import ./checking
import ./command_line { Command, CompleteOptions, MistakesOptions }
import ./comparison
import ./completion { are_completions_of, listing }
import ./counting { Tally }
import ./entries { Entry, NumberLine }
import ./exceptions { Exceptions }
import ./failures { Failure }
import ./inputs { are_numbers_in, did_stop_at_non_numbers, is_list_in, were_read_from }
import ./issuing { Decision }
import ./legacy { Legacy }
import ./mistakes { Kind }
import ./numbers { Number }
import ./output { print, report_held_back }
import ./padding { Width }
import ./schemes
import ./slip_report
import ./slips { Finding }
import ./tally_report

part promises

fn compare(file: cli.FileOrDash) -> u8 {
  claim if succeeds { did_compare(file, result) }

  outcome = comparison.compare(inputs.read_entries(file))
  print(outcome.report)
  if outcome.has_differences { 1 } else { 0 }
}

fn list_exceptions(file: cli.FileOrDash) -> u8 {
  claim if succeeds { did_list_exceptions(file) and result == 0 }
  claim if fails { had_cause_to_fail(:exceptions(file)) }
  claim if fails :not_numbers(source, named) {
    source is :operand and did_stop_at_non_numbers(file, named)
  }

  claim if Legacy.clean returned none { fails :not_numbers(_, _) }
  claim succeeds or fails :write_failed(_) or io.printed() == ""

  issued = inputs.read_entries(file)
  if issued.is_empty() { fail Failure.bad_input("the file has no numbers") }

  accepted = entries.accepted_by_old_module(issued, inputs.numbers_in(issued, :operand))
  prove every entry in issued { entries.was_read_as_number(entry) }
  list = Exceptions.needed_for(accepted)
  print(list.to_json())
  summary = [
    "{issued.size.with_commas()} issued",
    "{accepted.size.with_commas()} accepted by the old module",
    "{list.size().with_commas()} listed",
  ]

  io.print_error(summary.join(", "))

  // The prover needs the parts of the promise one at a time.
  prove were_read_from(file, issued)
  prove io.printed() is some(printed) and list.is_saved_as(printed)
  prove covers(list, issued)
  prove has_nothing_extra(list, issued)
  0
}

fn check(file: cli.FileOrDash, list_file: cli.File?, width: Width?) -> u8 {
  claim if succeeds { did_check(file, list_file, width, result) }
  claim Legacy.accepts never called

  numbers = inputs.read_entries(file)
  outcome = checking.check_all(numbers, inputs.read_exceptions(list_file), width)
  print(outcome.report)
  if outcome.has_refusals { 1 } else { 0 }
}

fn complete(options: CompleteOptions) -> u8 {
  claim if succeeds { did_complete(options, result) }
  claim if fails { had_cause_to_fail(:complete(options)) }
  claim if fails :not_numbers(:issued_option, named) {
    options.issued is some(file) and did_stop_at_non_numbers(file, named)
  }

  claim report_held_back.calls.size == Int(succeeds or report_held_back failed _)
  claim if Stderr.write returned :failed(_) { fails :write_failed(_) }

  options.refuse_one_stream()
  issued = if options.issued is some(file) {
    inputs.read_numbers(file, :issued_option)
  } else {
    none
  }

  var new = inputs.read_bodies(options.bodies)
  spec bodies = new
  completion.complete_all(edit new)
  spec completed = new
  messages = if issued is some(in_use) { issuing.hold_back(edit new, in_use) } else { [] }
  print(completion.listing_of(new))
  report_held_back(messages)
  exit_code: u8 = if messages.is_empty() { 0 } else { 1 }

  // The prover needs the parts of the promise one at a time.
  prove are_numbers_in(options.bodies, bodies)
  prove io.printed() == listing(new)
  prove if options.issued is some(file) { did_hold_back(completed, file, exit_code) }
  exit_code
}

fn count_mistakes(options: MistakesOptions) -> u8 {
  claim if succeeds { did_count_mistakes(options) and result == 0 }

  print(tally_report.text_of(counting.count(options.scheme, options.length)))
  0
}

fn list_slips(file: cli.FileOrDash, list_file: cli.File?) -> u8 {
  claim if succeeds { did_list_slips(file, list_file, result) }
  claim if fails :not_numbers(source, named) {
    source is :operand and did_stop_at_non_numbers(file, named)
  }

  claim if Legacy.clean returned none { fails :not_numbers(_, _) }
  claim Legacy.accepts never called

  issued = inputs.read_numbers(file, :operand)
  list = inputs.read_exceptions(list_file)
  findings = slips.find_all(issued, list)
  print(slip_report.text_of(findings))
  exit_code: u8 = if findings.any(finding => finding.is_harmful()) { 1 } else { 0 }
  prove were_printed(findings, exit_code)
  exit_code
}

pub fn run(command: Command) -> u8 {
  claim if succeeds { result <= 1 }
  claim if succeeds { was_carried_out(command, result) }
  claim if fails { had_cause_to_fail(command) }
  claim if command is :exceptions(file) | :slips(file, _) and fails :not_numbers(source, named) {
    source is :operand and did_stop_at_non_numbers(file, named)
  }

  claim if command is :exceptions(_) | :slips(_, _) and Legacy.clean returned none {
    fails :not_numbers(_, _)
  }

  // A held-back body's message is as much a part of the result as the output is.
  claim if command is :complete(_) and Stderr.write returned :failed(_) { fails :write_failed(_) }

  match command {
    :compare(issued) => compare(issued)
    :exceptions(issued) => list_exceptions(issued)
    :check(numbers, options) => check(numbers, options.exceptions, options.width)
    :complete(options) => complete(options)
    :mistakes(options) => count_mistakes(options)
    :slips(issued, options) => list_slips(issued, options.exceptions)
  }
}
