// The variables that a POSIX shell sets for one command, as in NAME=value program.

import ./posix

// bash takes a value for one of these as arithmetic. That runs the command in a[$(reboot)], even if
// it's in quotes, or in another variable that the value names.
const numeric_names: List<Text> = ["HISTCMD", "MAILCHECK", "OPTIND", "RANDOM", "SECONDS", "SRANDOM"]

// The built-in commands that may set their variables in the shell itself.
const keeping_programs: List<Text> = [
  ".", ":", "break", "continue", "declare", "eval", "exec", "exit", "export", "local", "readonly",
  "return", "set", "shift", "source", "times", "trap", "typeset", "unset",
]

pub fn is_name(text: [u8]) -> Bool {
  not text.is_empty()
    and not text[0].is_digit()
    and text.skip(0, posix.name_characters) == text.size
}

// Returns the size of the name, if a text begins with a bare NAME=.
pub fn name_size(text: [u8]) -> Int? {
  size = text.skip(0, posix.name_characters)
  if text.get(size) == '=' and is_name(text[..size]) { size } else { none }
}

pub fn is_evaluated(name: [u8], value: [u8], program: [u8]) -> Bool {
  numeric_names.any(numeric => numeric.bytes == name)
    and keeping_programs.any(keeping => keeping.bytes == program)
    and not value.all(byte => byte.is_digit())
}
