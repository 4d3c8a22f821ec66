// Tells whether two names on the command line lead to one file or stream.
import cli
import io
import unix { Terminal }

// Returns a path that leads to the file or stream, to tell whether two are the same.
fn path_to(file: cli.FileOrDash) -> Path {
  path = file.path() else return "/dev/stdin"

  // /dev/tty stands for the terminal, but it's a device of its own, and not a link.
  if not Terminal.is_terminal(:input) { return path }
  is_terminal = (io.real_path(path) == "/dev/tty") catch _ { false }
  if is_terminal { "/dev/stdin" } else { path }
}

// This opens neither, since a named pipe would wait for its writer.
pub fn are_same(first: cli.FileOrDash, second: cli.FileOrDash) -> Bool {
  // A name that can't be looked up can't be read either, and that's reported in its turn.
  io.is_same_file(path_to(first), path_to(second)) catch _ { false }
}
