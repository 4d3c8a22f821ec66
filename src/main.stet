// Reads the command line, runs its command and chooses the exit code.
import cli
import ./command_line { Command }
import ./commands { run }
import ./failures { report_error, report_not_numbers }

fn main() -> u8 {
  // The exit codes 0 and 1 come from running the command on the command line, once.
  claim if result <= 1 {
    any cli.read<Command>(_, _, _, _, _) returned asked {
      any run(given) returned exit_code { given == asked and exit_code == result }
    }
  }

  claim result <= 1 or cli.read<Command> failed _ or run failed _
  claim run.calls.size <= 1

  // The lines that aren't numbers are reported once, as they were found.
  claim report_not_numbers.calls.size <= 1
  claim after run(_) failed failure {
    if failure is :not_numbers(source, named) {
      result == 2 and report_not_numbers(source, named) called
    }
  }

  claim after run(_) failed failure {
    if failure is :write_failed(_) { result == 3 }
  }

  // Nothing is printed around its output. Those two only print --help, in place of a command.
  claim never uses Stdout except [run, cli.read, cli.report]

  command = cli.read<Command>("changeover", reject_repeats: true) catch e { return cli.report(e) }
  run(command) catch failure {
    match failure {
      :bad_input(message) => report_error(2, message)
      :not_numbers(source, line_numbers) => report_not_numbers(source, line_numbers)
      :write_failed(message) => report_error(3, message)
    }
  }
}
