// A line for cmd.exe that starts a Windows program.
//
// It's read twice. cmd.exe removes its carets, and the program then splits what's left. cmd.exe
// knows nothing of backslashes, so the two can disagree about which parts are in quotes.
//
// A name such as npm may turn out to be a batch file's. If that passes its arguments on, cmd.exe
// reads them once more, without the carets.

part proofs/cmd

import ./problems { Flaw, Reason, is_within }
import ./rereading
import ./scanning
import ./windows
import ./words { are_utf8, bytes_of, cuts_at_ascii }

const blanks = ascii_set(" \t")

// The words that `split` returns for a line, or none if it fails.
pub spec fn words_in(line: [u8]) -> List<List<u8>>? {
  claim if result is not none { is_literal(line) }
  claim if result is not none {
    without_carets(line) is some(plain) and can_be_passed_on(plain)
  }

  proof reads_literally(line)

  plain = try without_carets(line)
  proof reads_from_line(line)
  proof passes_unchanged(plain)

  words = try rereading.words_in(plain)
  program = words.first() else return if has_whole_name(line) { words } else { none }
  may_be_syntax = not begins_with_quote(line) and windows.may_be_cmd_syntax(program)
  if may_be_syntax or not has_whole_name(line) { return none }
  is_exposed =
    not rereading.names_executable(program) and rereading.quoting_after(plain, false) is none
  if is_exposed or rereading.exposes_operator(words) { none } else { words }
}

pub spec fn has_open_argument(line: [u8]) -> Bool {
  without_carets(line) is some(plain) and windows.has_open_quote(plain)
}

// What `split_file_name` returns for a text, or none if it fails.
pub spec fn file_in(text: [u8]) -> List<u8>? {
  end = try file_reading(text)
  if end.mode is :after_caret { none } else { end.plain }
}

spec fn has_whole_name(line: [u8]) -> Bool {
  if line.first() is some(' ' | '\t') { has_whole_name(line[1..]) } else { is_whole(line, false) }
}

// The rest of a program's name has no caret or delimiter outside quotes.
spec fn is_whole(rest: [u8], is_quoted: Bool) -> Bool {
  first = rest.first() else return true
  if not is_quoted and first is ' ' | '\t' { return true }
  if not is_quoted and first is '^' | ',' | ';' | '=' | '/' { return false }
  is_whole(rest[1..], is_quoted != (first == '"'))
}

spec fn begins_with_quote(line: [u8]) -> Bool {
  if line.first() is some(' ' | '\t') { begins_with_quote(line[1..]) } else { line.first() == '"' }
}

// The line has no % or line break, and each operator is in quotes or after a caret. This follows
// the quotes by itself, so that it shows a slip in `action`, which `words_in` shares.
pub spec fn is_literal(line: [u8]) -> Bool {
  is_quotable(line) and every at, byte in line {
    byte is not '&' | '|' | '<' | '>' | '(' | ')' or mode_after(line[..at]) is not :bare
  }
}

// The bytes that keep a line from being literal, in order.
pub spec fn active_bytes(line: [u8]) -> [u8] {
  last = line.last() else return []
  before = line[..line.size - 1]
  is_active =
    last is '%' | '\n' | '\r' or (last is '&' | '|' | '<' | '>' | '(' | ')' and ends_bare(before))
  if is_active { active_bytes(before) + [last] } else { active_bytes(before) }
}

pub spec fn ends_bare(line: [u8]) -> Bool { mode_after(line) is :bare }

// If the program may turn out to be a batch file, cmd.exe would find nothing to run or to remove
// when it read this line, which has already lost its carets, for the second time.
pub spec fn can_be_passed_on(plain: [u8]) -> Bool {
  program = windows.words_in(plain).first() else return true
  rereading.names_executable(program) or (is_literal(plain) and without_carets(plain) == plain)
}

spec fn mode_after(line: [u8]) -> Mode {
  last = line.last() else return :bare
  match (mode_after(line[..line.size - 1]), last) {
    (:bare, '"') => :quoted
    (:bare, '^') => :after_caret
    (:quoted, '"') | (:after_caret, _) => :bare
    (mode, _) => mode
  }
}

pub spec fn is_quotable(text: [u8]) -> Bool {
  every byte in text { byte is not '%' | '\n' | '\r' }
}

// The line that `join` writes. No bare argument has a byte that could get a caret.
pub spec fn line_of(words: [List<u8>]) -> [u8] {
  plain = windows.line_of(words, :through_cmd)
  with_carets(plain, plain.count(byte => byte == '"') % 2 == 1).line
}

// ## Joining

pub fn refusal(argument: [u8], is_program: Bool) -> Reason? {
  if argument.has('\n') or argument.has('\r') { return :line_break }
  if argument.has('%') { return :percent_sign }
  windows.refusal(argument, is_program)
}

// Returns a line that gives a program these arguments, none of which may have a `refusal`.
pub fn join(arguments: [Text]) -> List<u8> {
  proved require arguments.size == 0 or not arguments[0].has('"')
  proved require every argument in arguments { is_quotable(argument.bytes) and not argument.has(0) }
  proved require rereading.can_carry(bytes_of(arguments))
  proved require not rereading.exposes_operator(bytes_of(arguments))
  claim words_in(result) == bytes_of(arguments) and not result.has(0) and is_utf8(result)
  claim result == line_of(bytes_of(arguments)) and not has_open_argument(result)

  plain = windows.join(arguments, :through_cmd)
  proof rereading.reads_back(bytes_of(arguments))
  proof writes_whole_name(bytes_of(arguments))
  add_carets(plain)
}

fn add_carets(plain: [u8]) -> List<u8> {
  proved require is_quotable(plain) and not plain.has(0)
  claim without_carets(result) == plain and not result.has(0)
  claim result == with_carets(plain, plain.count(byte => byte == '"') % 2 == 1).line
  claim if is_utf8(plain) { is_utf8(result) }
  claim if plain.first() == '"' { result.first() == '"' }

  // An odd number of quotes would leave one open, to swallow whatever is put after the line. So
  // they're then hidden from cmd.exe, except for the pair that it needs to find the program.
  hides_quotes = plain.count(byte => byte == '"') % 2 == 1

  var line = List<u8>(), is_quoted = false
  for at, byte in plain {
    invariant is_in(line, if is_quoted { :quoted } else { :bare }, plain[..at]) and not line.has(0)
    invariant with_carets(plain[..at], hides_quotes) == Writing { line, is_quoted }
    invariant if is_utf8(plain) { is_utf8(line + plain[at..]) }

    proof cuts_at_ascii(line, plain[at..])
    is_special =
      rereading.is_operator(byte) or byte == '^' or (byte == '"' and hides_quotes and at > 0)
    if is_special and not is_quoted {
      line.push('^')
    } else if byte == '"' {
      is_quoted = not is_quoted
    }

    line.push(byte)
  }

  line
}

// ## Splitting

// Where cmd.exe is in a line.
type Mode = bare | quoted | after_caret

// What it does with a byte, and the mode that it's in afterward.
type Action = skip(Mode) | keep(Mode) | refuse

table action(mode: Mode, byte: u8) -> Action {
  _            | '%' or '\n' or '\r'                    => :refuse
  :after_caret | _                                      => :keep(:bare)
  :quoted      | '"'                                    => :keep(:bare)
  :quoted      | _                                      => :keep(:quoted)
  :bare        | '"'                                    => :keep(:quoted)
  :bare        | '^'                                    => :skip(:after_caret)
  :bare        | '&' or '|' or '<' or '>' or '(' or ')' => :refuse
  :bare        | _                                      => :keep(:bare)
}

// Returns the arguments that the program would get, or fails if cmd.exe would do anything more than
// start it.
pub fn split(line: [u8]) -> List<List<u8>> fails Flaw {
  claim if fails flaw { is_within(flaw, line.size) }
  claim if words_in(line) is some(expected) { succeeds and result == expected } else { fails }
  claim if succeeds and is_utf8(line) { are_utf8(result) }

  plain = remove_carets(line)
  words = rereading.split(plain)
  if words.first() is some(program) { check_program(line, program) }
  check_name(line)

  if words.first() is some(program) and rereading.may_be_batch_file(program) {
    if rereading.follow_quotes(plain, false) is none or rereading.find_exposed(words) is not none {
      fail :reread_by_cmd
    }
  }

  words
}

// Whether the program would be in quotes at the end of this line, even if cmd.exe isn't.
pub fn leaves_program_in_quotes(line: [u8]) -> Bool fails Flaw {
  claim if without_carets(line) is not none { succeeds and result == has_open_argument(line) }

  windows.ends_in_quotes(remove_carets(line))
}

fn remove_carets(line: [u8]) -> List<u8> fails Flaw {
  claim if fails flaw { is_within(flaw, line.size) }
  claim if without_carets(line) is some(expected) { succeeds and result == expected } else { fails }
  claim if succeeds and is_utf8(line) { is_utf8(result) }

  var plain = List<u8>(), mode = Mode.bare
  for at, byte in line {
    invariant is_in(line[..at], mode, plain)
    invariant if is_utf8(line) { is_utf8(plain + line[at..]) }

    proof reads_prefix(line, at + 1)
    match action(mode, byte) {
      :skip(next) => mode = next
      :keep(next) => {
        plain.push(byte)
        mode = next
      }
      :refuse => fail :shell_syntax(at)
    }
  }

  if mode is :after_caret { fail :unfinished_escape(line.size - 1) }
  plain
}

fn check_program(line: [u8], program: [u8]) fails Flaw {
  claim fails == (not begins_with_quote(line) and windows.may_be_cmd_syntax(program))
  claim if fails flaw { is_within(flaw, line.size) }

  start = line.skip(0, blanks)
  if line.get(start) != '"' and windows.is_cmd_syntax(program) { fail :shell_syntax(start) }
}

// Fails if cmd.exe might end the program's name somewhere other than where the program does. Given
// "a",b it would start a, and what it does with a^ b depends on the kind of path.
fn check_name(line: [u8]) fails Flaw {
  claim succeeds == has_whole_name(line)
  claim if fails flaw { is_within(flaw, line.size) }

  start = line.skip(0, blanks)
  var is_quoted = false
  for at in start..line.size {
    invariant is_whole(line[at..], is_quoted) == has_whole_name(line)

    match line[at] {
      '"' => is_quoted = not is_quoted
      ' ' | '\t' if not is_quoted => return
      '^' | ',' | ';' | '=' | '/' if not is_quoted => fail :shell_syntax(at)
      else => {}
    }
  }
}

// What cmd.exe does with a byte of a redirection's file name, which no program reads after it.
table file_action(mode: Mode, byte: u8) -> Action {
  _            | '%' or '\n' or '\r'                    => :refuse
  :quoted      | '"'                                    => :skip(:bare)
  :quoted      | _                                      => :keep(:quoted)
  :bare        | '"'                                    => :skip(:quoted)
  :after_caret | '"'                                    => :refuse

  // cmd.exe may end the name at one of these, and give the rest to the program.
  _            | ' ' or '\t' or '\x0b' or '\x0c'        => :refuse
  _            | ',' or ';' or '='                      => :refuse

  :after_caret | _                                      => :keep(:bare)
  :bare        | '^'                                    => :skip(:after_caret)
  :bare        | '&' or '|' or '<' or '>' or '(' or ')' => :refuse
  :bare        | _                                      => :keep(:bare)
}

// Returns the file that cmd.exe would open for a redirection to this text.
pub fn split_file_name(text: [u8]) -> List<u8> fails Flaw {
  proved require not text.has(0)
  claim if fails flaw { is_within(flaw, text.size) }
  claim if file_in(text) is some(expected) { succeeds and result == expected } else { fails }
  claim if succeeds and is_utf8(text) { is_utf8(result) }

  var name = List<u8>(), mode = Mode.bare
  for at, byte in text {
    invariant file_reading(text[..at]) == Reading { mode, plain: name }
    invariant if is_utf8(text) { is_utf8(name + text[at..]) }

    proof reads_file_prefix(text, at + 1)
    proof cuts_at_ascii(name, text[at..])
    match file_action(mode, byte) {
      :skip(next) => mode = next
      :keep(next) => {
        name.push(byte)
        mode = next
      }
      :refuse => fail :shell_syntax(at)
    }
  }

  if mode is :after_caret { fail :unfinished_escape(text.size - 1) }
  name
}
