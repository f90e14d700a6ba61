// Joins arguments into a command line, and splits a line back into its arguments.

pub module

import ./conventions/cmd
import ./conventions/posix
import ./conventions/problems
import ./conventions/windows

// The rules by which a line is written and read.
pub type Convention =
  // A POSIX shell, such as dash or bash, with single quotes where they'll do: 'my file'
  | posix
  // The same shells, with double quotes and backslashes only: "say \"hi\""
  | posix_double
  // A Windows program that's started directly, with no shell: "C:\my files\\"
  | windows
  // A Windows program that's started by cmd.exe, with carets where it needs them: "\"a^&b\""
  | cmd

pub type Reason = problems.Reason
pub type Flaw = problems.Flaw

// An argument that can't be carried. Arguments are numbered from 0.
pub data Refused { argument: Int, reason: Reason }

// The message leaves out the argument itself, which may be a secret.
pub Refused is Shown {
  fn text(self) -> LogLine { "can't carry argument {@argument}: {@reason}" }
}

// Returns a line that carries these arguments, of which the first names the program.
export fn join(arguments: [Text], convention: Convention) -> Text fails Refused {
  is_reread = convention is :windows | :cmd
    and arguments.first() is some(program)
    and cmd.rereads_arguments(program)
  for index, argument in arguments {
    if refusal(argument, index == 0, convention, is_reread) is some(reason) {
      fail Refused { argument: index, reason }
    }
  }

  as_text(match convention {
    :posix => posix.join(arguments, none)
    :posix_double => posix.join(arguments, :double)
    :windows => windows.join(arguments, if is_reread { :through_cmd } else { :direct })
    :cmd => cmd.join(arguments)
  })
}

fn refusal(argument: Str, is_program: Bool, convention: Convention, is_reread: Bool) -> Reason? {
  if argument.has('\0') { return :nul_byte }
  if is_reread and not cmd.survives_rereading(argument) { return :reread_by_cmd }
  match convention {
    :posix | :posix_double => none
    :windows => windows.refusal(argument, is_program)
    :cmd => cmd.refusal(argument, is_program)
  }
}

// Returns the arguments in a line, of which the first names the program. It fails if the line is
// malformed, or if a shell would do more with it than remove its quoting.
export fn split(line: Str, convention: Convention) -> List<Text> fails Flaw {
  if line.find('\0') is some(at) { fail :nul_byte(at) }
  words = match convention {
    :posix | :posix_double => posix.split(line)
    :windows => windows.split(line)
    :cmd => cmd.split(line)
  }

  words.map(word => as_text(word))
}

fn as_text(bytes: [u8]) -> Text {
  bytes.utf8() else panic("quoting only adds and removes ASCII, so text stays valid UTF-8")
}
