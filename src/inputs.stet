// Reads the files that a command is given.
import cli
import io
import ./entries { BadLine, Entry, NumberLine }
import ./exceptions { Exceptions }
import ./failures { Failure, Source }
import ./legacy { Legacy }

// The entries are those of all that was read from this file, or from standard input for "-".
pub spec fn were_read_from(file: cli.FileOrDash, all: [Entry]) -> Bool {
  any io.reader_or_stdin(path) returned opened {
    path == file.path() and any io.Reader.read_all(input) returned contents {
      identical(input, opened) and entries.are_entries_of(all, contents)
    }
  }
}

// Every entry of the file is a number, and these are those numbers.
pub spec fn are_numbers_in(file: cli.FileOrDash, lines: [NumberLine]) -> Bool {
  any all: List<Entry> {
    were_read_from(file, all) and entries.are_numbers_of(lines, all)
  }
}

// With no file, there are no exceptions.
pub spec fn is_list_in(file: cli.File?, list: Exceptions) -> Bool {
  if file is some(named) {
    any io.read(path, _) returned source { path == named.path() and list.is_saved_as(source) }
  } else {
    list.exceptions.is_empty()
  }
}

// Nothing is printed, and these are just the lines of the file that aren't numbers.
pub spec fn did_stop_at_non_numbers(file: cli.FileOrDash, line_numbers: [Int]) -> Bool {
  io.printed() == "" and any all: List<Entry> {
    were_read_from(file, all) and entries.are_not_numbers(line_numbers, all)
  }
}

// A file couldn't be opened or read, or has a line that can't be an entry.
pub spec fn was_unreadable() -> Bool {
  io.reader_or_stdin failed _ or io.Reader.read_all failed _ or entries.parse_all failed _
}

// Reads the whole file first, so that a bad line can't leave half a result behind.
pub fn read_entries(file: cli.FileOrDash, source: Source = :operand) -> List<Entry> {
  claim if succeeds { were_read_from(file, result) }
  claim succeeds or fails :bad_input(_)

  entries.parse_all(io.reader_or_stdin(file.path()).read_all()) catch e {
    fail Failure.bad_input(match e {
      BadLine(bad) => "{source.line} {bad.line_number}: {bad.problem.message}"
      io.Error(reason) => "{reason}"
    })
  }
}

// Cleans the entries of a file, or fails with every line that isn't a number.
pub fn numbers_in(all: [Entry], source: Source) -> List<NumberLine> {
  claim if succeeds { entries.are_numbers_of(result, all) }
  claim fails == (Legacy.clean returned none)
  claim if fails { fails :not_numbers(_, _) }
  claim if fails :not_numbers(named_source, named) {
    named_source == source and entries.are_not_numbers(named, all)
  }

  entries.numbers_of(all) catch e { fail Failure.not_numbers(source, e.line_numbers) }
}

pub fn read_numbers(file: cli.FileOrDash, source: Source) -> List<NumberLine> {
  claim if succeeds { are_numbers_in(file, result) }
  claim if fails :not_numbers(named_source, named) {
    named_source == source and did_stop_at_non_numbers(file, named)
  }

  claim if fails { was_unreadable() or Legacy.clean returned none }

  numbers_in(read_entries(file, source), source)
}

// Unlike `read_numbers`, this stops at the first line that isn't a number, and names only that.
pub fn read_bodies(file: cli.FileOrDash) -> List<NumberLine> {
  claim if succeeds { are_numbers_in(file, result) }
  claim if fails :not_numbers(source, named) { source is :operand and named.size == 1 }
  claim if fails { was_unreadable() or Legacy.clean returned none }

  all = read_entries(file)
  spec were_read = all
  var bodies = List<NumberLine>()
  for at, entry in take all {
    invariant entries.are_numbers_of(bodies, were_read[..at])

    number = entry.number() else fail Failure.not_numbers(:operand, [entry.line_number])
    bodies.push(NumberLine { line_number: entry.line_number, number })
  }

  bodies
}

pub fn read_exceptions(file: cli.File?) -> Exceptions {
  claim if succeeds { is_list_in(file, result) }

  named = file else return Exceptions.empty()
  source = io.read(named.path()) catch e { fail Failure.bad_input("{e}") }
  Exceptions.from_json(source) catch e {
    fail Failure.bad_input("{named} isn't an exception list: {e}")
  }
}
