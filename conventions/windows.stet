// The command line of a Windows program, as Microsoft's C runtime has read it since 2008.
//
// A backslash is literal unless its run ends at a double quote. There each pair stands for one
// backslash, and one that's left over makes the quote literal. The program's name has no escapes.

import ./problems { Reason }

// This leaves out more than blanks and quotes, since programs that are built with MinGW or Cygwin
// expand wildcards and remove single quotes in a bare argument.
const plain_characters =
  ascii_set_where(c => c is 'a'..='z' | 'A'..='Z' | '0'..='9' or `%+,-./:=@\_`.has(c))

const cmd_keywords: List<Text> = ["for", "if", "rem"]

// Whether cmd.exe would take a line's first word, if it were bare, as something other than one
// program's name.
pub fn is_cmd_syntax(program: [u8]) -> Bool {
  program.first() is some('@' | ':')
    or program.any(byte => byte is ',' | ';' | '=' | '/')
    or cmd_keywords.any(keyword => program.equals_no_case_ascii(keyword))
}

// ## Joining

// Whether cmd.exe reads a line before the program does. Less can be left bare if it does.
pub type Route = direct | through_cmd

pub fn refusal(argument: [u8], is_program: Bool) -> Reason? {
  if is_program and argument.has('"') { :quote_in_program } else { none }
}

// Returns a line that a program reads as these arguments, none of which may have a `refusal`.
pub fn join(arguments: [Text], route: Route) -> List<u8> {
  var line = List<u8>()
  for index, argument in arguments {
    if index > 0 { line.push(' ') }
    put_argument(edit line, argument, index == 0, route)
  }

  line
}

fn put_argument(edit line: List<u8>, argument: [u8], is_program: Bool, route: Route) {
  if can_be_bare(argument, is_program, route) {
    line.extend(argument)
  } else if is_program {
    line.push('"')
    line.extend(argument)
    line.push('"')
  } else {
    put_quoted(edit line, argument)
  }
}

pub fn can_be_bare(argument: [u8], is_program: Bool, route: Route) -> Bool {
  if route is :through_cmd {
    if is_program and is_cmd_syntax(argument) { return false }
    if argument.has(',') or argument.has('=') { return false }  // A batch file splits at these.
  }

  not argument.is_empty() and argument.all(byte => plain_characters.has(byte))
}

// A quote is always written as \" and never as "", on which Windows' own readers disagree.
fn put_quoted(edit line: List<u8>, argument: [u8]) {
  line.push('"')
  var backslashes = 0
  for byte in argument {
    if byte == '"' { line.grow_by(backslashes + 1, '\\') }
    line.push(byte)
    backslashes = if byte == '\\' { backslashes + 1 } else { 0 }
  }

  line.grow_by(backslashes, '\\')
  line.push('"')
}

// ## Splitting

// Where the reader is in a line.
type Mode = start | program | quoted_program | between | word | quoted | just_closed

// What the reader does with a byte, and the mode that it's in afterward.
type Step = skip(Mode) | keep(Mode) | end_word

table step(mode: Mode, byte: u8, is_escaped: Bool) -> Step {
  :quoted_program    | '"'         | _     => :skip(:program)
  :quoted_program    | _           | _     => :keep(:quoted_program)
  :start             | ' ' or '\t' | _     => :skip(:start)
  :program           | ' ' or '\t' | _     => :end_word
  :start or :program | '"'         | _     => :skip(:quoted_program)
  :start or :program | _           | _     => :keep(:program)

  :quoted            | '"'         | false => :skip(:just_closed)
  :quoted            | _           | _     => :keep(:quoted)
  :just_closed       | '"'         | _     => :keep(:quoted)
  :between           | ' ' or '\t' | _     => :skip(:between)
  _                  | ' ' or '\t' | _     => :end_word
  _                  | '"'         | false => :skip(:quoted)
  _                  | _           | _     => :keep(:word)
}

// Whether a byte that left the reader in this mode would escape a quote that came next.
fn can_escape(mode: Mode, byte: u8) -> Bool { byte == '\\' and mode is :word | :quoted }

// Returns the arguments that a program would get. Every line has some, since Windows lets the end
// of the line close a quote.
pub fn split(line: [u8]) -> List<List<u8>> {
  var words = List<List<u8>>(), word = List<u8>(), mode = Mode.start, backslashes = 0
  for byte in line {
    // Backslashes are kept as they come, so a quote takes back those that were escapes.
    if byte == '"' { word.truncate(word.size - backslashes.ceil_div(2)) }
    match step(mode, byte, backslashes % 2 == 1) {
      :skip(next) => mode = next
      :keep(next) => {
        word.push(byte)
        mode = next
      }
      :end_word => {
        words.push(replace(edit word, []))
        mode = :between
      }
    }

    backslashes = if can_escape(mode, byte) { backslashes + 1 } else { 0 }
  }

  if mode is not :start | :between { words.push(word) }
  words
}
