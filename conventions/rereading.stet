// Programs whose arguments cmd.exe reads again: cmd.exe itself, and batch files, which Windows
// starts by way of it. Under :cmd, most other names may turn out to be a batch file's too.

part whole_commands, proofs/rereading

import ./problems { Flaw }
import ./windows
import ./words { are_utf8, bytes_of }

const dots_and_spaces = ascii_set(". ")

pub fn applies_to(program: [u8]) -> Bool { is_cmd_exe(program) or is_batch_file(program) }

fn is_cmd_exe(program: [u8]) -> Bool {
  claim result == names_cmd_exe(program)

  path = trim_padding(program)
  name_start = path.find_last_where(byte => byte is '\\' | '/' | ':').map(at => at + 1) else 0
  name = path[name_start..]
  name.equals_no_case_ascii("cmd") or name.equals_no_case_ascii("cmd.exe")
}

fn is_batch_file(program: [u8]) -> Bool {
  claim result == names_batch_file(program)

  extension = trim_padding(program).last_items(4)
  extension.equals_no_case_ascii(".bat") or extension.equals_no_case_ascii(".cmd")
}

pub fn may_be_batch_file(program: [u8]) -> Bool {
  claim result == not names_executable(program)

  extension = program.last_items(4)
  not (extension.equals_no_case_ascii(".exe") or extension.equals_no_case_ascii(".com"))
}

// Windows ignores dots and spaces at the end of a file's name.
fn trim_padding(path: [u8]) -> [u8] {
  claim result == unpadded(path)

  path.trim_end_chars(dots_and_spaces)
}

// Whether an argument gets through such a program unchanged. No escape can be relied on there,
// since how many are removed depends on cmd.exe's switches, or on the batch file's own code.
pub fn survives(argument: [u8]) -> Bool {
  claim result == is_inert(argument)

  if argument.last() == '\\' and not windows.can_be_bare(argument, false, :through_cmd) {
    return false
  }

  not argument.any(byte => byte is '"' | '%' | '^' | '&' | '|' | '<' | '>' | '\n' | '\r')
}

pub fn is_operator(byte: u8) -> Bool { byte is '&' | '|' | '<' | '>' | '(' | ')' }

// ## Splitting

// Returns the arguments of a Windows program. If cmd.exe reads them again, it fails unless they're
// ones that `join` would carry, and cmd.exe would find the same ones in the line.
pub fn split(line: [u8]) -> List<List<u8>> fails Flaw {
  claim if words_in(line) is some(expected) { succeeds and result == expected } else { fails }
  claim if succeeds and is_utf8(line) { are_utf8(result) }

  arguments = windows.split(line)
  if arguments.is_empty() or not applies_to(arguments[0]) { return arguments }

  (words, is_quoted) = cut_as_cmd_does(line) else fail :reread_by_cmd
  is_unchanged = words == arguments
    and arguments.all(argument => survives(argument))
    and find_misread(arguments, is_quoted) is none
    and find_misread(arguments, quoted_by_join(arguments)) is none
  if not is_unchanged { fail :reread_by_cmd }
  arguments
}

// Returns a line's words as cmd.exe sees them, with no escapes, and whether each had quotes. It's
// none if there's a bare parenthesis, a bare delimiter at which only a batch file would split, a
// program's name that cmd.exe wouldn't take whole, or a quote that's left open, which would make
// cmd /c strip two that aren't a pair.
fn cut_as_cmd_does(line: [u8]) -> (List<List<u8>>, List<Bool>)? {
  claim if result is some((words, is_quoted)) {
    words.size == is_quoted.size and cut_words(line) == between_words(words, is_quoted)
  } else {
    cut_words(line) is none
  }

  var words = List<List<u8>>(), is_quoted = List<Bool>()
  var word = List<u8>(), has_quotes = false, is_open = false
  for at, byte in line {
    invariant cutting(line[..at]) == Cutting { words, is_quoted, word, has_quotes, is_open }
    invariant words.size == is_quoted.size

    proof cuts_prefix(line, at + 1)
    match byte {
      '"' => {
        is_open = not is_open
        has_quotes = true
      }
      ',' | ';' | '=' | '(' | ')' if not is_open => return none
      '/' if words.is_empty() and not is_open => return none
      '@' | ':' if words.is_empty() and word.is_empty() and not has_quotes => return none
      ' ' | '\t' if not is_open => if has_quotes or not word.is_empty() {
        words.push(replace(edit word, []))
        is_quoted.push(replace(edit has_quotes, false))
      }
      else => word.push(byte)
    }
  }

  if is_open { return none }
  if has_quotes or not word.is_empty() {
    words.push(word)
    is_quoted.push(has_quotes)
  }

  (words, is_quoted)
}

// ## Terms for the claims
// They call none of the code above, so that a slip in either shows.

// Reading these words again, if that happens, wouldn't change them.
pub spec fn can_carry(words: [List<u8>]) -> Bool {
  if words.size == 0 or not is_reread(words[0]) { return true }
  (every word in words { is_inert(word) }) and not is_misread(words, need_quotes(words), 0)
}

pub spec fn is_misread_as_joined(words: [List<u8>]) -> Bool {
  is_misread(words, need_quotes(words), 0)
}

// The words that `split` returns for a line, or none if it fails.
pub spec fn words_in(line: [u8]) -> List<List<u8>>? {
  claim if result is not none { is_literal(line) }

  proof cuts_keep_bytes(line)

  words = windows.words_in(line)
  if words.size == 0 or not is_reread(words[0]) { return words }
  end = try cut_words(line)
  is_unchanged = end.words == words and can_carry(words) and not is_misread(words, end.is_quoted, 0)
  if is_unchanged { words } else { none }
}

// If cmd.exe reads the line again, there's nothing in it to expand or to run, even inside quotes.
pub spec fn is_literal(line: [u8]) -> Bool {
  program = windows.words_in(line).first() else return true
  not is_reread(program)
    or every byte in line { byte is not '%' | '^' | '&' | '|' | '<' | '>' | '\n' | '\r' }
}

pub spec fn is_reread(program: [u8]) -> Bool { names_cmd_exe(program) or names_batch_file(program) }

spec fn names_cmd_exe(program: [u8]) -> Bool {
  path = unpadded(program)
  name_size = if path.last() is some('e' | 'E') { 7 } else { 3 }
  start = path.size - name_size
  start >= 0
    and (start == 0 or path[start - 1] is '\\' | '/' | ':')
    and path[start..] is ['c' | 'C', 'm' | 'M', 'd' | 'D']
      | ['c' | 'C', 'm' | 'M', 'd' | 'D', '.', 'e' | 'E', 'x' | 'X', 'e' | 'E']
}

spec fn names_batch_file(program: [u8]) -> Bool {
  unpadded(program) is [.., '.', 'b' | 'B', 'a' | 'A', 't' | 'T']
    | [.., '.', 'c' | 'C', 'm' | 'M', 'd' | 'D']
}

spec fn unpadded(path: [u8]) -> [u8] {
  if path.last() is some('.' | ' ') { unpadded(path[..path.size - 1]) } else { path }
}

// Nothing in it could end its quotes, be expanded, or act as an operator once they're removed. A
// backslash before a closing quote is doubled for a program, and a batch file wouldn't undo that.
spec fn is_inert(argument: [u8]) -> Bool {
  (argument.last() != '\\' or windows.is_safe(argument, false, :through_cmd))
    and every byte in argument {
      byte is not '"' | '^' | '%' | '\n' | '\r' and byte is not '&' | '|' | '<' | '>'
    }
}

spec fn need_quotes(words: [List<u8>]) -> List<Bool> {
  range_list(0, words.size).map(i => not windows.is_safe(words[i], i == 0, :through_cmd))
}

// The word at `program` is cmd.exe, and there are quotes around its switch, or the first of several
// words after that has quotes or needs them.
spec fn is_misread(words: [List<u8>], is_quoted: [Bool], program: Int) -> Bool {
  decreases words.size - program

  if not (0 <= program < words.size and names_cmd_exe(words[program])) { return false }
  switch = next_switch(words, program) else return false
  if is_quoted.get(switch) == true { return true }
  if has_switch(words[switch][..words[switch].size - 1]) { return false }
  (switch + 2 < words.size
      and (is_quoted.get(switch + 1) == true or windows.may_be_cmd_syntax(words[switch + 1])))
    or is_misread(words, is_quoted, switch + 1)
}

spec fn next_switch(words: [List<u8>], start: Int) -> Int? {
  decreases words.size - start
  claim if result is some(index) {
    0 <= start <= index < words.size and has_switch(words[index])
  }

  word = try words.get(start)
  if has_switch(word) { start } else { next_switch(words, start + 1) }
}

spec fn has_switch(word: [u8]) -> Bool {
  any at in 1..word.size {
    word[at - 1] == '/' and word[at] is 'c' | 'C' | 'k' | 'K' | 'r' | 'R'
  }
}

// The program may be a batch file, and the line that `join` would write for it has an operator or a
// caret outside quotes once its own carets are gone.
pub spec fn exposes_operator(words: [List<u8>]) -> Bool {
  words.size > 0
    and not names_executable(words[0])
    and quoting_after(windows.line_of(words, :through_cmd), false) is none
}

// Whether a text ends in quotes, if every " opens or closes them. It's none if there's an operator
// or a caret outside them.
pub spec fn quoting_after(text: [u8], starts_quoted: Bool) -> Bool? {
  last = text.last() else return starts_quoted
  is_quoted = try quoting_after(text[..text.size - 1], starts_quoted)
  if not is_quoted and last is '&' | '|' | '<' | '>' | '(' | ')' | '^' { return none }
  is_quoted != (last == '"')
}

pub spec fn names_executable(program: [u8]) -> Bool {
  program is [.., '.', 'e' | 'E', 'x' | 'X', 'e' | 'E'] | [.., '.', 'c' | 'C', 'o' | 'O', 'm' | 'M']
}
