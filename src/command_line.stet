// The commands and their options. The comments on `Command` and on the fields are the help text.
import cli
import io
import ./counting { Length }
import ./failures { Failure }
import ./numbers { Scheme }
import ./padding { Width }
import ./streams

// Replaces the old check digit module with tables. Each line of a file of numbers is a scheme
// (luhn, mod11, weighted731 or verhoeff) and then a number. For standard input, name the file "-".
pub type Command =
  | compare(issued: cli.FileOrDash)               // list the numbers on which old and new disagree
  | exceptions(issued: cli.FileOrDash)            // print the exception list for the issued numbers
  | check(numbers: cli.FileOrDash, CheckOptions)  // accept or refuse each number
  | complete(CompleteOptions)                     // add a check digit to each new number
  | mistakes(MistakesOptions)                     // count the typing mistakes that a scheme misses
  | slips(issued: cli.FileOrDash, SlipsOptions)   // list the slips in issued numbers that pass

pub data CheckOptions {
  exceptions: cli.File?,  // a list from the exceptions command
  width: Width?,          // put zeros in front of each number that has fewer than N digits
}

pub data CompleteOptions {
  bodies: cli.FileOrDash,
  issued: cli.FileOrDash?,  // hold back each number that could be taken for one of these
}
  // This catches "-" for both. `refuse_one_stream`, below, catches every other pair of names.
  where not (issued is some(file) and file.text() == "-" and bodies.text() == "-"),
    "BODIES and --issued can't both be standard input"

// One input can't be both of `complete`'s files. The `where` above sees only how they're spelled,
// and has a message of its own. This asks the system where they lead.
pub fn CompleteOptions.refuse_one_stream(self) {
  claim if fails { fails :bad_input(_) and io.is_same_file returned true }

  if @issued is some(file) and streams.are_same(@bodies, file) {
    fail Failure.bad_input("BODIES and --issued can't be the same file or stream")
  }
}

pub data MistakesOptions {
  scheme: Scheme,
  length: Length,  // how many digits a number has, with its check digit
}

pub data SlipsOptions {
  exceptions: cli.File?,  // a list from the exceptions command
}

pub Command is cli.Cli
pub CheckOptions is cli.Cli { exceptions as "-e --exceptions LIST", width as "--width N" }
pub CompleteOptions is cli.Cli { bodies as "BODIES", issued as "--issued ISSUED" }
pub MistakesOptions is cli.Cli { scheme as "SCHEME", length as "LENGTH" }
pub SlipsOptions is cli.Cli { exceptions as "-e --exceptions LIST" }
