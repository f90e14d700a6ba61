// What cmd.exe makes of a line when it reads it again, and why it finds the words that were joined.

part of rereading

spec data Cutting {
  words: List<List<u8>>,
  is_quoted: List<Bool>,
  word: List<u8>,
  has_quotes: Bool,
  is_open: Bool,
}

// The reader's state after a line, or none if it refuses one of the bytes.
spec fn cutting(line: [u8]) -> Cutting? {
  last = line.last() else return between_words([], [])
  now = try cutting(line[..line.size - 1])
  if last == '"' {
    return Cutting { ..now, has_quotes: true, is_open: not now.is_open }
  }

  if not now.is_open and last is ',' | ';' | '=' | '(' | ')' { return none }
  if now.words.size == 0 and not now.is_open and last == '/' { return none }
  if now.words.size == 0 and now.word.size == 0 and not now.has_quotes and last is '@' | ':' {
    return none
  }

  if not now.is_open and last is ' ' | '\t' { return finished(now) }
  Cutting { ..now, word: now.word + [last] }
}

spec fn between_words(words: List<List<u8>>, is_quoted: List<Bool>) -> Cutting {
  Cutting { words, is_quoted, word: [], has_quotes: false, is_open: false }
}

spec fn finished(now: Cutting) -> Cutting {
  if now.word.size == 0 and not now.has_quotes { return now }
  between_words(now.words + [now.word], now.is_quoted + [now.has_quotes])
}

spec fn cut_words(line: [u8]) -> Cutting? {
  end = try cutting(line)
  if end.is_open { none } else { finished(end) }
}

proof fn cuts_prefix(line: [u8], size: Int) {
  require 0 <= size <= line.size
  claim if cutting(line) is not none { cutting(line[..size]) is not none }

  if size < line.size { cuts_prefix(line[..line.size - 1], size) }
}

proof fn cuts_keep_bytes(line: [u8]) {
  claim if cutting(line) is some(now) {
    every byte in line {
      byte is ' ' | '\t' | '"' or now.word.has(byte) or any word in now.words { word.has(byte) }
    }
  }

  if line.size > 0 { cuts_keep_bytes(line[..line.size - 1]) }
}

// A joined line is accepted, since it has no escapes and quotes only what `need_quotes` says.
pub proof fn reads_back(words: [List<u8>]) {
  spec line = windows.line_of(words, :through_cmd)

  require can_carry(words), windows.words_in(line) == words

  claim words_in(line) == words

  if words.size > 0 and is_reread(words[0]) { cuts_joined(words) }
}

proof fn cuts_joined(words: [List<u8>]) {
  require words.size > 0, every word in words { is_inert(word) }

  spec line = windows.line_of(words, :through_cmd)
  claim cut_words(line) == between_words(words, need_quotes(words))

  before = words[..words.size - 1]
  last = words[words.size - 1]
  if before.size == 0 {
    cuts_written([], last, true)
  } else {
    cuts_joined(before)
    start = windows.line_of(before, :through_cmd) + [' ']
    prove cutting(start) == between_words(before, need_quotes(before))
    cuts_written(start, last, false)
    prove need_quotes(words)
      == need_quotes(before) + [not windows.is_safe(last, false, :through_cmd)]
  }
}

proof fn cuts_written(line: [u8], word: [u8], is_program: Bool) {
  require is_inert(word)
  require cutting(line) is some(now)
    and now == between_words(now.words, now.is_quoted)
    and is_program == (now.words.size == 0)

  spec has_quotes = not windows.is_safe(word, is_program, :through_cmd)
  claim cutting(line) is some(now)
    and cutting(line + windows.written(word, is_program, :through_cmd))
      == Cutting { ..now, word, has_quotes }

  if has_quotes {
    windows.needs_no_escapes(word)
    cuts_text(line + ['"'], word)
    prove windows.written(word, is_program, :through_cmd) == ['"'] + word + ['"']
    prove line + windows.written(word, is_program, :through_cmd) == line + ['"'] + word + ['"']
  } else {
    cuts_text(line, word)
  }
}

proof fn cuts_text(line: [u8], text: [u8]) {
  require not text.has('"')
  require cutting(line) is some(now)
    and now.word.size == 0
    and (now.is_open or every byte in text { byte is not ' ' | '\t' | ',' | ';' | '=' | '(' | ')' })
    and (now.words.size > 0
      or (now.is_open and now.has_quotes)
      or (not text.has('/') and text.first() is not some('@' | ':')))
  claim cutting(line) is some(now) and cutting(line + text) == Cutting { ..now, word: text }

  if text.size > 0 { cuts_text(line, text[..text.size - 1]) }
}

// ## The commands that share a line

// A cmd.exe would be misread, if the first switch from `start` on were its own.
spec fn is_misleading(words: [List<u8>], is_quoted: [Bool], start: Int) -> Bool {
  switch = next_switch(words, start) else return false
  if is_quoted.get(switch) == true { return true }
  if has_switch(words[switch][..words[switch].size - 1]) { return false }
  (switch + 2 < words.size
      and (is_quoted.get(switch + 1) == true or windows.may_be_cmd_syntax(words[switch + 1])))
    or is_misread(words, is_quoted, switch + 1)
}

// A command is read the same alone as at the end of a line, apart from the quotes on its program.
proof fn misreads_tail(words: [List<u8>], start: Int, program: Int) {
  require 0 <= start < words.size, 0 <= program <= words.size - start
  decreases words.size - program

  spec tail = words[start..]
  claim is_misread(tail, need_quotes(tail), program)
    == (is_misread(words, need_quotes(words), start + program)
      or (program == 0 and names_cmd_exe(tail[0]) and has_switch(tail[0])))

  finds_switch_in_tail(words, start, program)
  if next_switch(tail, program) is some(switch) { misreads_tail(words, start, switch + 1) }
}

proof fn finds_switch_in_tail(words: [List<u8>], start: Int, from: Int) {
  require 0 <= start <= words.size, 0 <= from
  decreases words.size - from
  claim if next_switch(words[start..], from) is some(at) {
    next_switch(words, start + from) == start + at
  } else {
    next_switch(words, start + from) is none
  }

  if start + from < words.size { finds_switch_in_tail(words, start, from + 1) }
}

// ## A batch file that passes its arguments on

proof fn passes_both(first: [u8], second: [u8], starts_quoted: Bool) {
  claim if quoting_after(first, starts_quoted) is some(is_quoted) {
    quoting_after(first + second, starts_quoted) == quoting_after(second, is_quoted)
  } else {
    quoting_after(first + second, starts_quoted) is none
  }

  if second.size > 0 { passes_both(first, second[..second.size - 1], starts_quoted) }
}

proof fn passes_plain(text: [u8], is_quoted: Bool) {
  require every byte in text { byte is not '"' | '^' | '&' | '|' | '<' | '>' | '(' | ')' }
  claim quoting_after(text, is_quoted) == is_quoted

  if text.size > 0 { passes_plain(text[..text.size - 1], is_quoted) }
}

proof fn passes_backslashes(text: [u8], count: Int, is_quoted: Bool) {
  require count >= 0
  claim quoting_after(text + repeated_byte('\\', count), is_quoted)
    == quoting_after(text, is_quoted)

  if count > 0 { passes_backslashes(text, count - 1, is_quoted) }
}

proof fn passes_escaped(word: [u8], is_quoted: Bool) {
  claim quoting_after(windows.escaped(word), is_quoted) == quoting_after(word, is_quoted)

  if word.size > 0 {
    before = word[..word.size - 1]
    passes_escaped(before, is_quoted)
    passes_backslashes(windows.escaped(before), windows.final_backslashes(before) + 1, is_quoted)
  }
}

// Reading an argument as it's written is like reading it as it is, with the quotes the other way.
proof fn passes_written(word: [u8], is_program: Bool, is_quoted: Bool) {
  spec text = windows.written(word, is_program, :through_cmd)
  claim if quoting_after(word, not is_quoted) is some(end) {
    quoting_after(text, is_quoted) == not end
  } else {
    quoting_after(text, is_quoted) is none
  }

  if windows.is_safe(word, is_program, :through_cmd) {
    passes_plain(word, true)
    passes_plain(word, false)  // A bare word reads the same in quotes and out of them.
  } else if is_program {
    passes_both(['"'], word, is_quoted)
  } else {
    passes_escaped(word, not is_quoted)
    passes_both(['"'], windows.escaped(word), is_quoted)
    passes_backslashes(['"'] + windows.escaped(word), windows.final_backslashes(word), is_quoted)
  }
}

proof fn passes_argument(words: [List<u8>]) {
  require words.size > 0

  spec before = quoting_after(windows.line_of(words[..words.size - 1], :through_cmd), false)
  spec after = quoting_after(windows.line_of(words, :through_cmd), false)
  claim if before is some(is_quoted)
      and quoting_after(words[words.size - 1], not is_quoted) is some(end) {
    after == not end
  } else {
    after is none
  }

  last = words[words.size - 1]
  passes_written(last, words.size == 1, true)  // An earlier word may have left a quote open.
  passes_written(last, words.size == 1, false)
  start = windows.line_of(words[..words.size - 1], :through_cmd) + [' ']
  passes_both(start, windows.written(last, false, :through_cmd), false)
}

proof fn passes_first_arguments(words: [List<u8>], count: Int) {
  require 0 <= count <= words.size
  claim if quoting_after(windows.line_of(words, :through_cmd), false) is not none {
    quoting_after(windows.line_of(words[..count], :through_cmd), false) is not none
  }

  if count < words.size {
    passes_argument(words)
    passes_first_arguments(words[..words.size - 1], count)
  }
}

// None of these words has an operator or a caret outside quotes, if they're read as they are.
spec fn stay_quoted(words: [List<u8>], starts_quoted: Bool) -> Bool {
  first = words.first() else return true
  quoting_after(first, starts_quoted) is some(is_quoted) and stay_quoted(words[1..], is_quoted)
}

proof fn passes_last_arguments(words: [List<u8>], start: Int) {
  require 0 <= start <= words.size
  decreases words.size - start
  claim (quoting_after(windows.line_of(words, :through_cmd), false) is not none)
    == (quoting_after(windows.line_of(words[..start], :through_cmd), false) is some(is_quoted)
      and stay_quoted(words[start..], not is_quoted))

  if start < words.size {
    passes_argument(words[..start + 1])
    passes_last_arguments(words, start + 1)
  }
}

pub proof fn stays_exposed(words: [List<u8>], next: [u8]) {
  claim if exposes_operator(words) { exposes_operator(words + [next]) }

  passes_argument(words + [next])
}
