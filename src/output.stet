// Writes a command's results, and fails if any of them is lost.
import io
import unix { Stderr }
import ./failures { Failure }

pub fn print(text: Str) {
  claim if succeeds { io.printed() == text }
  claim succeeds or fails :write_failed(_)

  io.with_stdout(add => add(text)) catch e {
    fail Failure.write_failed("the output is incomplete: {e}")
  }
}

// This doesn't use report_error, which would cut a long number short, or io.print_error, which
// would ignore a write that fails.
pub fn report_held_back(messages: [Text]) {
  // Each message is written once, in order, and there's no other.
  claim if succeeds { Stderr.write.calls.size == messages.size }
  claim before Stderr.write(bytes) {
    messages.get(Stderr.write.calls.size) is some(next) and bytes == "changeover: {next}\n"
  }

  claim fails == (Stderr.write returned :failed(_))
  claim succeeds or fails :write_failed(_)

  for message in messages {
    if Stderr.write("changeover: {message}\n") is :failed(reason) {
      fail Failure.write_failed("a body that was held back couldn't be named: {reason}")
    }
  }
}
