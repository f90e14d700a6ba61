// The command line of a Windows program, as Microsoft's C runtime has read it since 2008.
//
// A backslash is literal unless its run ends at a double quote. There each pair stands for one
// backslash, and one that's left over makes the quote literal. The program's name has no escapes.

part proofs/windows

import ./problems { Reason }
import ./words { are_utf8, bytes_of, cuts_at_ascii, looks_like_option }

// This leaves out more than blanks and quotes, since programs that are built with MinGW or Cygwin
// expand wildcards and remove single quotes in a bare argument.
const plain_characters =
  ascii_set_where(c => c is 'a'..='z' | 'A'..='Z' | '0'..='9' or `%+,-./:=@\_`.has(c))

const cmd_keywords: List<Text> = ["for", "if", "rem"]

// Whether cmd.exe would take a line's first word, if it were bare, as something other than one
// program's name.
pub fn is_cmd_syntax(program: [u8]) -> Bool {
  claim result == may_be_cmd_syntax(program)

  program.first() is some('@' | ':')
    or program.any(byte => byte is ',' | ';' | '=' | '/')
    or cmd_keywords.any(keyword => program.equals_no_case_ascii(keyword))
}

// The words that `split` returns for a line.
pub spec fn words_in(line: [u8]) -> List<List<u8>> {
  end = reading(line)
  if end.mode is :start | :between { end.words } else { end.words + [end.word] }
}

pub spec fn has_open_quote(line: [u8]) -> Bool { reading(line).mode is :quoted | :quoted_program }

pub spec fn may_be_cmd_syntax(program: [u8]) -> Bool {
  program.first() is some('@' | ':')
    or (any byte in program { byte is ',' | ';' | '=' | '/' })
    or program is ['f' | 'F', 'o' | 'O', 'r' | 'R']
      | ['i' | 'I', 'f' | 'F']
      | ['r' | 'R', 'e' | 'E', 'm' | 'M']
}

// Lists what's unsafe, where the code lists what's safe, so that a slip in either shows.
pub spec fn is_safe(argument: [u8], is_program: Bool, launch: Launch) -> Bool {
  argument.size > 0
    and not (is_program and argument[0] is '-' | '+')
    and not (launch is :through_cmd and is_program and may_be_cmd_syntax(argument))
    and every byte in argument {
      ' ' < byte <= '~'
        and byte is not '\'' | '"' | '$' | '`' | '~' | '#' | '!' | '^'
        and byte is not ';' | '&' | '|' | '<' | '>' | '(' | ')' | '*' | '?' | '[' | ']' | '{' | '}'
        and not (launch is :through_cmd and byte is ',' | '=')
    }
}

// The line that `join` writes. An argument is bare exactly when it's safe in its position.
pub spec fn line_of(words: [List<u8>], launch: Launch) -> [u8] {
  claim result.first() is not some('-' | '+')

  last = words.last() else return []
  if words.size == 1 { return written(last, true, launch) }
  line_of(words[..words.size - 1], launch) + [' '] + written(last, false, launch)
}

pub spec fn written(word: [u8], is_program: Bool, launch: Launch) -> [u8] {
  claim (result == word) == is_safe(word, is_program, launch)

  if is_safe(word, is_program, launch) { return word }
  if is_program { return ['"'] + word + ['"'] }
  ['"'] + escaped(word) + repeated_byte('\\', final_backslashes(word)) + ['"']
}

// ## Joining

// Whether cmd.exe reads a line before the program does. Less can be left bare if it does.
pub type Launch = direct | through_cmd

pub fn refusal(argument: [u8], is_program: Bool) -> Reason? {
  if is_program and argument.has('"') { :quote_in_program } else { none }
}

pub spec fn only_adds_quoting(line: [u8], arguments: [Text]) -> Bool {
  every byte in line {
    byte is ' ' | '"' | '\\' or any argument in arguments { argument.has(byte) }
  }
}

// Returns a line that a program reads as these arguments, none of which may have a `refusal`.
pub fn join(arguments: [Text], launch: Launch) -> List<u8> {
  proved require arguments.size == 0 or not arguments[0].has('"')
  claim words_in(result) == bytes_of(arguments) and is_utf8(result)
  claim result == line_of(bytes_of(arguments), launch)
  claim only_adds_quoting(result, arguments) and not has_open_quote(result)
  spec quotes_program =
    launch is :through_cmd and arguments.size > 0 and may_be_cmd_syntax(arguments[0].bytes)
  claim if quotes_program { result.first() == '"' }

  var line = List<u8>()
  for index, argument in arguments {
    invariant if index == 0 {
      line.size == 0
    } else {
      has_read(line, bytes_of(arguments[..index - 1]), arguments[index - 1].bytes)
    }

    if index > 0 { line.push(' ') }
    put_argument(edit line, argument, index == 0, launch)
  }

  line
}

fn put_argument(edit line: List<u8>, argument: [u8], is_program: Bool, launch: Launch) {
  proved require is_ready(line, is_program) and not (is_program and argument.has('"'))
  claim has_read(line, reading(old line).words, argument)
  claim line == old line + written(argument, is_program, launch)
  claim appends(old line, line, argument)
  claim if is_utf8(old line) and is_utf8(argument) { is_utf8(line) }

  // An argument is left bare exactly when it's safe in its position.
  claim if is_safe(argument, is_program, launch) {
    line == old line + argument
  } else {
    line.get(old line.size) == '"' and line.last() == '"'
  }

  if can_be_bare(argument, is_program, launch) {
    proof reads_bare(line, argument, is_program)
    line.extend(argument)
  } else if is_program {
    line.push('"')
    proof reads_quoted_program(line, argument)
    line.extend(argument)
    line.push('"')
  } else {
    put_quoted(edit line, argument)
  }
}

pub inline fn can_be_bare(argument: [u8], is_program: Bool, launch: Launch) -> Bool {
  claim result == is_safe(argument, is_program, launch)

  if is_program and looks_like_option(argument) { return false }
  if launch is :through_cmd {
    if is_program and is_cmd_syntax(argument) { return false }
    if argument.has(',') or argument.has('=') { return false }  // A batch file splits at these.
  }

  not argument.is_empty() and argument.all(byte => plain_characters.has(byte))
}

// A quote is always written as \" and never as "", on which Windows' own readers disagree.
fn put_quoted(edit line: List<u8>, argument: [u8]) {
  proved require is_ready(line, false)
  claim has_read(line, reading(old line).words, argument)
  claim if is_utf8(old line) and is_utf8(argument) { is_utf8(line) }
  claim appends(old line, line, argument) and line.get(old line.size) == '"' and line.last() == '"'
  spec doubled = repeated_byte('\\', final_backslashes(argument))
  claim line == old line + ['"'] + escaped(argument) + doubled + ['"']

  line.push('"')
  var backslashes = 0
  for at, byte in argument {
    invariant is_in_quotes(line, reading(old line).words, argument[..at], backslashes)
    invariant line == old line + ['"'] + escaped(argument[..at])
    invariant backslashes == final_backslashes(argument[..at])
    invariant appends(old line, line, argument) and line.get(old line.size) == '"'
    invariant if is_utf8(old line) and is_utf8(argument) { is_utf8(line + argument[at..]) }

    proof cuts_at_ascii(line, argument[at..])
    if byte == '"' { put_backslashes(edit line, backslashes + 1) }
    line.push(byte)
    backslashes = if byte == '\\' { backslashes + 1 } else { 0 }
  }

  put_backslashes(edit line, backslashes)
  line.push('"')
}

fn put_backslashes(edit line: List<u8>, count: Int) {
  proved require reading(line).mode is :quoted and count >= 0
  spec run = repeated_byte('\\', count)
  spec was = reading(old line)
  claim line == old line + run
  claim is_in_quotes(line, was.words, was.word + run, was.backslashes + count)

  proof reads_backslashes(line, count)
  line.grow_by(count, '\\')
}

// ## Splitting

// Where the reader is in a line.
type Mode = start | program | quoted_program | between | word | quoted | just_closed

// What the reader does with a byte, and the mode that it's in afterward.
type Action = skip(Mode) | keep(Mode) | end_word

table action(mode: Mode, byte: u8, is_escaped: Bool) -> Action {
  :quoted_program    | '"'         | _     => :skip(:program)
  :quoted_program    | _           | _     => :keep(:quoted_program)
  :start             | ' ' or '\t' | _     => :skip(:start)
  :program           | ' ' or '\t' | _     => :end_word
  :start or :program | '"'         | _     => :skip(:quoted_program)
  :start or :program | _           | _     => :keep(:program)

  :quoted            | '"'         | false => :skip(:just_closed)
  :quoted            | _           | _     => :keep(:quoted)
  :just_closed       | '"'         | _     => :keep(:quoted)
  :between           | ' ' or '\t' | _     => :skip(:between)
  _                  | ' ' or '\t' | _     => :end_word
  _                  | '"'         | false => :skip(:quoted)
  _                  | _           | _     => :keep(:word)
}

// Whether a byte that left the reader in this mode would escape a quote that came next.
fn can_escape(mode: Mode, byte: u8) -> Bool { byte == '\\' and mode is :word | :quoted }

// Returns the arguments that a program would get. Every line has some, since Windows lets the end
// of the line close a quote.
pub fn split(line: [u8]) -> List<List<u8>> {
  claim result == words_in(line)
  claim if is_utf8(line) { are_utf8(result) }

  var words = List<List<u8>>(), word = List<u8>(), mode = Mode.start, backslashes = 0
  for at, byte in line {
    invariant every i in word.size - backslashes..word.size { word.get(i) == '\\' }
    invariant reading(line[..at]) == Reading { mode, words, word, backslashes }
    invariant if is_utf8(line) { are_utf8(words) and is_utf8(word + line[at..]) }

    proof cuts_at_ascii(word, line[at..])

    // Backslashes are kept as they come, so a quote takes back those that were escapes.
    if byte == '"' { word.truncate(word.size - backslashes.ceil_div(2)) }
    match action(mode, byte, backslashes % 2 == 1) {
      :skip(next) => mode = next
      :keep(next) => {
        word.push(byte)
        mode = next
      }
      :end_word => {
        words.push(replace(edit word, []))
        mode = :between
      }
    }

    backslashes = if can_escape(mode, byte) { backslashes + 1 } else { 0 }
  }

  if mode is not :start | :between { words.push(word) }
  words
}

// Whether a blank after this line would be part of its last argument.
pub fn ends_in_quotes(line: [u8]) -> Bool {
  claim result == has_open_quote(line)

  var mode = Mode.start, is_escaped = false
  for at, byte in line {
    invariant reading(line[..at]).mode == mode
    invariant is_escaped == (reading(line[..at]).backslashes % 2 == 1)

    mode = match action(mode, byte, is_escaped) {
      :skip(next) | :keep(next) => next
      :end_word => :between
    }

    is_escaped = can_escape(mode, byte) and not is_escaped
  }

  mode is :quoted | :quoted_program
}
