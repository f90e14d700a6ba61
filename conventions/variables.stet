// The variables that a POSIX shell sets for one command, as in NAME=value program.

import ./posix
import ./words { bytes_of }

// bash takes a value for one of these as arithmetic. That runs the command in a[$(reboot)], even if
// it's in quotes, or in another variable that the value names. OPTIND is reserved too, and is
// refused with any value. It's listed here so that one that bash would evaluate gets that reason.
const numeric_names: List<Text> = ["HISTCMD", "MAILCHECK", "OPTIND", "RANDOM", "SECONDS", "SRANDOM"]

// The names that bash or dash doesn't simply pass on to a step's program.
const reserved_names: List<Text> = [
  // bash starts the program without these, or with another value.
  "BASHOPTS", "BASH_ARGC", "BASH_ARGV", "BASH_LINENO", "BASH_SOURCE", "BASH_VERSINFO", "EUID",
  "FUNCNAME", "GROUPS", "PPID", "SHELLOPTS", "SHLVL", "UID", "_",
  // After `set -x`, both run any $(…) in this.
  "PS4",
  // These can change the shell's locale, folders, options, streams or history, or end the script.
  "BASH_XTRACEFD", "GLOBIGNORE", "HISTFILESIZE", "HISTSIZE", "LC_COLLATE", "LC_CTYPE",
  "LC_MESSAGES", "LC_NUMERIC", "LC_TIME", "OLDPWD", "OPTIND", "POSIXLY_CORRECT", "PWD", "ignoreeof",
]

// The built-in commands that may set their variables in the shell itself. bash does so for the
// first of these lists even after `command`, which POSIX has turn that off. `jobs -x` can run any
// built-in.
const declaring_programs: List<Text> = ["declare", "export", "jobs", "local", "readonly", "typeset"]

const special_programs: List<Text> = [
  ".", ":", "break", "continue", "eval", "exec", "exit", "return", "set", "shift", "source",
  "times", "trap", "unset",
]

pub fn is_name(text: [u8]) -> Bool {
  claim result == is_valid_name(text)

  not text.is_empty()
    and not text[0].is_digit()
    and text.skip(0, posix.name_characters) == text.size
}

// Returns the size of the name, if a text begins with a bare NAME=.
pub fn name_size(text: [u8]) -> Int? {
  claim result == size_of_name(text)

  size = text.skip(0, posix.name_characters)
  if text.get(size) == '=' and is_name(text[..size]) { size } else { none }
}

pub fn is_reserved(name: [u8]) -> Bool {
  claim result == would_be_reserved(name)

  reserved_names.any(reserved => reserved.bytes == name)
}

// Whether this command may set its variables in the shell itself.
pub fn are_kept_by(arguments: [Text]) -> Bool {
  claim result == would_be_kept(bytes_of(arguments))

  at = arguments.find_where(word => not leads_to_built_in(word)) else return false
  if arguments[0].starts_with("-") { return false }
  declaring_programs.has(arguments[at])
    or (special_programs.has(arguments[at]) and (at == 0 or arguments[..at].has("builtin")))
}

// `command` and `builtin` run the built-in command that's named after their options.
fn leads_to_built_in(word: Str) -> Bool {
  claim result == is_lead_in(word.bytes)

  word is "command" | "builtin" | "--"
    or (word.starts_with("-p") and word.bytes[1..].all(byte => byte == 'p'))
}

// Whether bash would evaluate this variable, if it were kept.
pub fn is_evaluated(name: [u8], value: [u8]) -> Bool {
  claim result == would_be_evaluated(name, value)

  numeric_names.any(numeric => numeric.bytes == name) and not value.all(byte => byte.is_digit())
}

// ## Terms for the claims

pub spec fn is_valid_name(text: [u8]) -> Bool {
  text.size > 0 and text[0] is not '0'..='9' and every byte in text { is_in_name(byte) }
}

spec fn is_in_name(byte: u8) -> Bool { byte is 'a'..='z' | 'A'..='Z' | '0'..='9' | '_' }

pub spec fn size_of_name(text: [u8]) -> Int? {
  claim if result is some(size) {
    0 < size < text.size and text[size] == '=' and is_valid_name(text[..size])
  }

  size = try text.find_where(byte => not is_in_name(byte))
  if text[size] == '=' and is_valid_name(text[..size]) { size } else { none }
}

pub spec fn would_be_reserved(name: [u8]) -> Bool {
  opaque

  reserved_names.any(reserved => reserved.bytes == name)
}

pub spec fn would_be_kept(words: [List<u8>]) -> Bool {
  opaque

  at = words.find_where(word => not is_lead_in(word)) else return false
  is_special = at == 0 or any word in words[..at] { word == "builtin".bytes }
  words[0].first() != '-'
    and (declaring_programs.any(program => program.bytes == words[at])
      or (is_special and special_programs.any(program => program.bytes == words[at])))
}

spec fn is_lead_in(word: [u8]) -> Bool {
  word == "command".bytes
    or word == "builtin".bytes
    or word == "--".bytes
    or (word is ['-', 'p', ..] and every byte in word[1..] { byte == 'p' })
}

pub spec fn would_be_evaluated(name: [u8], value: [u8]) -> Bool {
  opaque

  numeric_names.any(numeric => numeric.bytes == name)
    and any byte in value { byte is not '0'..='9' }
}

pub proof fn finds_name(name: [u8], value: [u8]) {
  require is_valid_name(name), value.first() == '='
  claim size_of_name(name + value) == name.size
}

// A joined command doesn't begin with a variable.
pub proof fn sets_nothing(words: [List<u8>], quote: posix.Quote?, more: [u8]) {
  require words.size > 0, more.first() is none | some(' ' | ';')
  claim size_of_name(posix.line_of(words, quote) + more) is none

  if words.size > 1 {
    last = [' '] + posix.written(words[words.size - 1], false, quote)
    sets_nothing(words[..words.size - 1], quote, last + more)
  } else {
    // A program's name that has an = is quoted from its first byte.
    program = posix.written(words[0], true, quote)
    prove not program.has('=') or program.first() is some('\'' | '"' | '\\')
  }
}
