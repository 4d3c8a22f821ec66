// Why a command can give up, and the messages that say so.
import io
import system

// Which of a command's files a line is in, and what a message calls it.
pub table Source | line: Str {
  operand        | "line"
  issued_option  | "issued line"
}

// The ways that a run can fail. Each one holds the message for the user, or the lines to mend.
pub type Failure =
  | bad_input(Text)
  | not_numbers(Source, line_numbers: List<Int>)
  | write_failed(Text)

pub fn report_error(exit_code: u8, message: Str) -> u8 {
  io.report(exit_code, "changeover: {system.unquoted_line(message)}")
}

pub fn report_not_numbers(source: Source, line_numbers: [Int]) -> u8 {
  // Each line has one message, in order, and there's no other.
  claim report_error.calls.size == line_numbers.size
  claim before report_error(_, message) {
    line_numbers.get(report_error.calls.size) is some(next)
      and message
        == (if source is :operand { "" } else { "issued " }) + "line {next}: it isn't a number"
  }

  for line_number in line_numbers {
    _ = report_error(2, "{source.line} {line_number}: it isn't a number")
  }

  2
}
