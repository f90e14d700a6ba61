// The words of a simple command in a POSIX shell, such as dash or bash.

part proofs/posix

import ./problems { Flaw, is_within }
import ./scanning
import ./words { are_utf8, bytes_of, cuts_at_ascii, looks_like_option }

// A shell takes these as its own syntax if they're bare and come first. Some are only bash's.
const keywords: List<Text> = [
  "!", "]]", "}", "case", "coproc", "do", "done", "elif", "else", "esac", "fi", "for", "function",
  "if", "in", "select", "then", "time", "until", "while",
]

pub const name_characters = ascii_set_where(c => c is 'a'..='z' | 'A'..='Z' | '0'..='9' | '_')

// Characters that no shell gives a meaning to, apart from the positions that `can_be_bare` tests.
const plain_characters = ascii_set_where(
  c => name_characters.has(c) or c is '%' | '+' | ',' | '-' | '.' | '/' | ':' | '=' | '@'
)

// The words that `split` returns for a line, or none if it fails.
pub spec fn words_in(line: [u8]) -> List<List<u8>>? {
  claim if result is not none { not line.has(0) and is_literal(line) }

  proof reads_literally(line)

  words = try unchecked_words_in(line)
  if words.size > 0 and is_syntax(words[0], bare_size(line, 0)) { none } else { words }
}

spec fn unchecked_words_in(line: [u8]) -> List<List<u8>>? {
  end = try reading(line)
  if end.mode is not :between | :finished | :word | :must_end { return none }
  if end.mode is :word | :must_end { end.words + [end.word] } else { end.words }
}

// What `split_word` returns for a text, or none if it fails.
pub spec fn word_in(text: [u8]) -> List<u8>? {
  words = try unchecked_words_in(text)
  if words.size > 1 { none } else { words.first() else [] }
}

// The line leaves no quote open, and has no operator, wildcard, substitution or second command.
// This follows the quotes by itself, so that it shows a slip in `action`, which `words_in` shares.
pub spec fn is_literal(line: [u8]) -> Bool {
  context_after(line) is :bare | :ended
    and every at, byte in line { not is_active(context_after(line[..at]), byte) }
}

// The bytes that keep a line from being literal, in order.
pub spec fn active_bytes(line: [u8]) -> [u8] {
  last = line.last() else return []
  before = line[..line.size - 1]
  if is_active(context_after(before), last) {
    active_bytes(before) + [last]
  } else {
    active_bytes(before)
  }
}

pub spec fn ends_bare(line: [u8]) -> Bool { context_after(line) is :bare }

spec type Context = bare | in_single | in_double | escaped | escaped_in_double | ended

spec fn is_active(context: Context, byte: u8) -> Bool {
  match context {
    :bare => byte is '$' | '`' | '*' | '?' | ';' | '&' | '|' | '<' | '>' | '(' | ')'
    :in_double => byte is '$' | '`'
    :ended => byte is not ' ' | '\t' | '\n'
    // bash uses these two bytes for escapes of its own, and doesn't keep them literal here.
    :escaped_in_double => byte is '\x01' | '\x7f'
    :in_single | :escaped => false
  }
}

spec fn context_after(line: [u8]) -> Context {
  last = line.last() else return :bare
  match (context_after(line[..line.size - 1]), last) {
    (:bare, '\'') => :in_single
    (:bare, '"') | (:escaped_in_double, _) => :in_double
    (:bare, '\\') => :escaped
    (:bare, '\n') => :ended
    (:in_double, '\\') => :escaped_in_double
    (:in_single, '\'') | (:in_double, '"') | (:escaped, _) => :bare
    (context, _) => context
  }
}

// A first word is a keyword if it's all bare, and an assignment if its name and its = or [ are.
spec fn is_syntax(program: [u8], bare: Int) -> Bool {
  claim if result { may_be_syntax(program) and bare > 0 }

  (bare == program.size and keywords.any(keyword => keyword.bytes == program))
    or any end in 1..program.size {
      is_name(program[..end])
        and ((program[end] is '=' | '[' and end < bare)
          or (program[end] == '+' and program.get(end + 1) == '=' and end + 1 < bare))
    }
}

// Lists what's unsafe, where the code lists what's safe, so that a slip in either shows.
spec fn is_safe(argument: [u8], is_program: Bool) -> Bool {
  argument.size > 0
    and argument[0] != '='
    and not (is_program and (may_be_syntax(argument) or argument[0] is '-' | '+'))
    and every byte in argument {
      ' ' < byte <= '~'
        and byte is not '\'' | '"' | '\\' | '$' | '`' | '~' | '#' | '!' | '^'
        and byte is not ';' | '&' | '|' | '<' | '>' | '(' | ')' | '*' | '?' | '[' | ']' | '{' | '}'
    }
}

// The line that `join` writes. An argument is bare exactly when it's safe in its position.
pub spec fn line_of(words: [List<u8>], quote: Quote?) -> [u8] {
  claim result.first() is not some('-' | '+')

  last = words.last() else return []
  if words.size == 1 { return written(last, true, quote) }
  line_of(words[..words.size - 1], quote) + [' '] + written(last, false, quote)
}

pub spec fn written(word: [u8], is_program: Bool, quote: Quote?) -> [u8] {
  claim (result == word) == is_safe(word, is_program)

  if is_safe(word, is_program) { word } else { in_quotes(word, quote else preferred_quote(word)) }
}

// ## Joining

// Returns a line that a shell reads as these arguments, none of which may have a NUL. If `quote` is
// none, it's chosen for each argument.
pub fn join(arguments: [Text], quote: Quote?) -> List<u8> {
  proved require every argument in arguments { not argument.has(0) }
  claim words_in(result) == bytes_of(arguments) and is_utf8(result)
  claim result == line_of(bytes_of(arguments), quote)

  var line = List<u8>()
  for index, argument in arguments {
    invariant is_utf8(line)
    invariant line == line_of(bytes_of(arguments)[..index], quote)
    invariant if index == 0 {
      line.size == 0
    } else {
      is_in(line, :word, bytes_of(arguments[..index - 1]), arguments[index - 1].bytes)
    }

    invariant if index > 0 and may_be_syntax(arguments[0].bytes) { has_quoting_at(line, 0) }

    if index > 0 { line.push(' ') }
    put_argument(edit line, argument, index == 0, quote)
  }

  line
}

// Returns a value or a file's name, written like an argument after the program.
pub fn join_word(word: Str, quote: Quote?) -> List<u8> {
  proved require not word.has(0)
  claim result == written(word.bytes, false, quote) and is_utf8(result)

  var line = List<u8>()
  put_argument(edit line, word, false, quote)
  line
}

fn put_argument(edit line: List<u8>, argument: [u8], is_program: Bool, quote: Quote?) {
  proved require is_in(line, :between, finished_words(line), []) and not argument.has(0)
  claim is_in(line, :word, finished_words(old line), argument)
  claim line == old line + written(argument, is_program, quote)
  claim if is_utf8(old line) and is_utf8(argument) { is_utf8(line) }

  // An argument is left bare exactly when it's safe in its position.
  claim if is_safe(argument, is_program) {
    line == old line + argument
  } else {
    has_quoting_at(line, old line.size)
  }

  if can_be_bare(argument, is_program) {
    proof reads_bare(line, argument)
    line.extend(argument)
  } else {
    put_quoted(edit line, argument, quote else clearest_quote(argument))
  }
}

fn can_be_bare(argument: [u8], is_program: Bool) -> Bool {
  claim result == is_safe(argument, is_program)

  if argument.is_empty() { return false }
  if argument[0] == '=' { return false }  // zsh expands =name to a program's path.
  if is_program and (argument.has('=') or is_keyword(argument)) { return false }
  if is_program and looks_like_option(argument) { return false }
  argument.all(byte => plain_characters.has(byte))
}

pub table Quote | mark: u8 {
  single        | '\''
  double        | '"'
}

// Chooses single quotes, unless they'd need escapes and double quotes wouldn't.
fn clearest_quote(argument: [u8]) -> Quote {
  claim result == preferred_quote(argument)

  if needs_escapes(argument, :single) and not needs_escapes(argument, :double) {
    :double
  } else {
    :single
  }
}

fn needs_escapes(argument: [u8], quote: Quote) -> Bool {
  argument.any(byte => spelling(quote, byte) is not :inside)
}

// How a byte is written in a quoted argument: whether it's inside the quotes, and after a
// backslash.
type Spelling = inside | escaped_inside | escaped_outside

table spelling(quote: Quote, byte: u8) -> Spelling {
  :single | '\''                      => :escaped_outside
  :double | '$' or '`' or '"' or '\\' => :escaped_inside
  // An interactive bash expands "!", and keeps the backslash in "\!".
  :double | '!'                       => :escaped_outside
  _       | _                         => :inside
}

// Whether the quotes are closed and opened again before a byte, to keep it from the previous one.
fn must_part(previous: u8, byte: u8, next: u8?, quote: Quote) -> Bool {
  // An interactive bash takes a ^ after a line break for a history substitution, even in quotes.
  if previous == '\n' { return byte == '^' }
  if previous < 128 { return false }

  // In GB18030, a digit here may be the second byte of four, and bash would take a closing quote or
  // the backslash of an escape for the third. In double quotes, it would take a Ctrl-A there for
  // the escape that it uses internally.
  if byte.is_digit() {
    third = next else return true
    return spelling(quote, third) is not :inside or (quote is :double and third == '\x01')
  }

  // In a locale such as GBK, a shell would take the backslash for part of the character before it.
  spelling(quote, byte) is :escaped_inside
}

fn put_quoted(edit line: List<u8>, argument: [u8], quote: Quote) {
  proved require is_in(line, :between, finished_words(line), []) and not argument.has(0)
  claim is_in(line, :word, finished_words(old line), argument)
  claim if is_utf8(old line) and is_utf8(argument) { is_utf8(line) }
  claim line == old line + in_quotes(argument, quote) and has_quoting_at(line, old line.size)

  if argument.is_empty() {
    line.extend([quote.mark, quote.mark])
    return
  }

  var is_open = false
  for at, byte in argument {
    spec mode = if at == 0 { Mode.between } else if is_open { inside(quote) } else { Mode.word }

    invariant is_in(line, mode, finished_words(old line), argument[..at])
    invariant line == old line + left_open(argument[..at], argument.get(at), quote)
    invariant is_open == ends_inside(argument[..at], quote)
    invariant if is_utf8(old line) and is_utf8(argument) {
      is_utf8(line + argument[at..]) and (is_open or (is_utf8(line) and is_utf8(argument[at..])))
    }

    invariant if at == 0 {
      line == old line and not is_open
    } else {
      has_quoting_at(line, old line.size)
    }

    proof cuts_at_ascii(line, argument[at..])
    if at > 0 and must_part(argument[at - 1], byte, argument.get(at + 1), quote) {
      line.extend([quote.mark, quote.mark])
    }

    how = spelling(quote, byte)
    is_inside = how is not :escaped_outside
    if is_inside != is_open { line.push(quote.mark) }
    is_open = is_inside
    if how is not :inside { line.push('\\') }
    line.push(byte)
  }

  if is_open { line.push(quote.mark) }
}

// ## Splitting

// Where the reader is in a line.
type Mode =
  | between
  | word
  | single_quoted
  | double_quoted
  | escape_between
  | escape_in_word
  | escape_in_quotes
  // After a bare {, which may start a brace expansion.
  | brace
  // After a bare [ or {}. They're only sure to be literal if the word ends here.
  | must_end
  // After a bare line break, where any further word would be a second command.
  | finished

// What the reader does with a byte, and the mode that it's in afterward.
type Action = skip(Mode) | keep(Mode) | keep_with_backslash(Mode) | end_word(Mode) | refuse

table action(mode: Mode, byte: u8, starts_value: Bool) -> Action {
  :single_quoted     | '\''                      | _    => :skip(:word)
  :single_quoted     | _                         | _    => :keep(:single_quoted)

  :double_quoted     | '"'                       | _    => :skip(:word)
  :double_quoted     | '\\'                      | _    => :skip(:escape_in_quotes)
  :double_quoted     | '$' or '`'                | _    => :refuse
  :double_quoted     | _                         | _    => :keep(:double_quoted)

  :escape_in_quotes  | '\n'                      | _    => :skip(:double_quoted)
  :escape_in_quotes  | '$' or '`' or '"' or '\\' | _    => :keep(:double_quoted)
  // After these, bash may drop a byte, or miss the next escape and run a $(…).
  :escape_in_quotes  | '\x01' or '\x7f'          | _    => :refuse
  :escape_in_quotes  | _                         | _    => :keep_with_backslash(:double_quoted)
  :escape_between    | '\n'                      | _    => :skip(:between)
  :escape_between    | _                         | _    => :keep(:word)
  :escape_in_word    | '\n'                      | _    => :skip(:word)
  :escape_in_word    | _                         | _    => :keep(:word)

  :word or :must_end | ' ' or '\t'               | _    => :end_word(:between)
  :word or :must_end | '\n'                      | _    => :end_word(:finished)
  :must_end          | _                         | _    => :refuse
  :brace             | '}'                       | _    => :keep(:must_end)
  :brace             | _                         | _    => :refuse
  :finished          | ' ' or '\t' or '\n'       | _    => :skip(:finished)
  :finished          | _                         | _    => :refuse

  :between           | ' ' or '\t'               | _    => :skip(:between)
  :between           | '\n'                      | _    => :skip(:finished)
  :between           | '\\'                      | _    => :skip(:escape_between)
  :between           | '#' or '~'                | _    => :refuse
  :word              | '\\'                      | _    => :skip(:escape_in_word)
  :word              | '~'                       | true => :refuse

  _                  | '\''                      | _    => :skip(:single_quoted)
  _                  | '"'                       | _    => :skip(:double_quoted)
  _                  | '$' or '`' or '*' or '?'  | _    => :refuse
  _                  | ';' or '&' or '|'         | _    => :refuse
  _                  | '<' or '>' or '(' or ')'  | _    => :refuse
  _                  | '['                       | _    => :keep(:must_end)
  _                  | '{'                       | _    => :keep(:brace)
  _                  | _                         | _    => :keep(:word)
}

// Returns the words that a shell would pass to the command, or fails if it would do anything more
// than remove their quoting.
pub fn split(line: [u8]) -> List<List<u8>> fails Flaw {
  proved require not line.has(0)
  claim if fails flaw { is_within(flaw, line.size) }
  claim if words_in(line) is some(expected) { succeeds and result == expected } else { fails }
  claim if succeeds and is_utf8(line) { are_utf8(result) }

  words = split_words(line)
  if words.first() is some(program) { check_program(line, program) }
  words
}

// Returns a value or a file's name, which is empty if the text has no word.
pub fn split_word(text: [u8]) -> List<u8> fails Flaw {
  proved require not text.has(0)
  claim if fails flaw { is_within(flaw, text.size) }
  claim if word_in(text) is some(expected) { succeeds and result == expected } else { fails }
  claim if succeeds and is_utf8(text) { is_utf8(result) }

  match split_words(text) {
    [] => []
    [word] => word
    else => fail :shell_syntax(0)
  }
}

fn split_words(line: [u8]) -> List<List<u8>> fails Flaw {
  proved require not line.has(0)
  claim if fails flaw { is_within(flaw, line.size) }
  claim if unchecked_words_in(line) is some(expected) {
    succeeds and result == expected
  } else {
    fails
  }

  claim if succeeds and is_utf8(line) { are_utf8(result) }

  var words = List<List<u8>>(), word = List<u8>(), mode = Mode.between, has_equals = false
  var opened_at = 0  // Where the quote, escape or bracket that's being read began.
  for at, byte in line {
    invariant if is_utf8(line) { are_utf8(words) and is_utf8(word + line[at..]) }
    invariant if is_utf8(line) and mode is :escape_in_quotes {
      is_utf8(word) and is_utf8(line[at..])
    }

    invariant is_in(line[..at], mode, words, word) and has_equals == word.has('=')

    proof reads_prefix(line, at + 1)
    proof cuts_at_ascii(word, line[at..])
    if mode is :between | :word { opened_at = at }

    // bash expands the ~ in a=~ and in a=b:~, even in an argument.
    starts_value = has_equals and word.last() is some('=' | ':')
    match action(mode, byte, starts_value) {
      :skip(next) => mode = next
      :keep(next) => {
        word.push(byte)
        mode = next
      }
      :keep_with_backslash(next) => {
        word.extend(['\\', byte])
        mode = next
      }
      :end_word(next) => {
        words.push(replace(edit word, []))
        has_equals = false
        mode = next
      }
      :refuse => fail :shell_syntax(match mode {
        :double_quoted => at
        :escape_in_quotes => at - 1
        else => opened_at
      })
    }

    if byte == '=' { has_equals = true }
  }

  match mode {
    :between | :finished => {}
    :word | :must_end => words.push(word)
    :brace => fail :shell_syntax(opened_at)
    :escape_between | :escape_in_word => fail :unfinished_escape(opened_at)
    :single_quoted | :double_quoted | :escape_in_quotes => fail :unclosed_quote(opened_at)
  }

  words
}

// Fails if a shell would take the line's first word as a keyword or an assignment.
fn check_program(line: [u8], program: [u8]) fails Flaw {
  claim fails == is_syntax(program, bare_size(line, 0))

  (start, bare) = bare_start(line)
  is_shell_syntax = if assignment_size(program) is some(size) {
    bare >= size
  } else {
    is_keyword(program) and bare == program.size
  }

  if is_shell_syntax { fail :shell_syntax(start) }
}

// Returns where the first word begins, and how many of its bytes come before any quoting.
fn bare_start(line: [u8]) -> (Int, Int) {
  claim result.1 == bare_size(line, 0)

  var at = 0, start = 0, size = 0
  while at < line.size {
    // Counting on from here gives what counting from the start does.
    invariant 0 <= size <= at <= line.size and bare_size(line[at..], size) == bare_size(line, 0)

    match line[at] {
      '\\' if line.get(at + 1) == '\n' => at += 1
      ' ' | '\t' if size == 0 => {}
      ' ' | '\t' | '\n' | '\'' | '"' | '\\' => break
      else => {
        if size == 0 { start = at }
        size += 1
      }
    }

    at += 1
  }

  (start, size)
}

fn is_keyword(word: [u8]) -> Bool { keywords.any(keyword => keyword.bytes == word) }

// Returns the size of the NAME=, NAME+= or NAME[ that a word begins with. After NAME[, bash reads
// on to the ] as an array's subscript, and runs any $(…) in it, even one in single quotes.
fn assignment_size(word: [u8]) -> Int? {
  end = word.skip(0, name_characters)
  if end == 0 or word[0].is_digit() { return none }
  if word.get(end) is some('=' | '[') { return end + 1 }
  if word[end..].starts_with("+=") { end + 2 } else { none }
}
