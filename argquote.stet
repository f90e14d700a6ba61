// Joins arguments into a command line, and splits a line back into its arguments.

pub module

import ./conventions/posix
import ./conventions/problems

// The rules by which a line is written and read.
pub type Convention =
  // A POSIX shell, such as dash or bash.
  | posix

pub type Flaw = problems.Flaw

// Returns the arguments in a line, of which the first names the program. It fails if the line is
// malformed, or if a shell would do more with it than remove its quoting.
export fn split(line: Str, convention: Convention) -> List<Text> fails Flaw {
  if line.find('\0') is some(at) { fail :nul_byte(at) }
  words = match convention {
    :posix => posix.split(line)
  }

  words.map(word => as_text(word))
}

fn as_text(bytes: [u8]) -> Text {
  bytes.utf8() else panic("quoting only adds and removes ASCII, so text stays valid UTF-8")
}
