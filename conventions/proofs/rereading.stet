// What cmd.exe makes of a line when it reads it again, and why it finds the words that were joined.

part of rereading

spec data Cutting {
  words: List<List<u8>>,
  is_quoted: List<Bool>,
  word: List<u8>,
  has_quotes: Bool,
  is_open: Bool,
}

// The reader's state after a line, or none if it refuses one of the bytes.
spec fn cutting(line: [u8]) -> Cutting? {
  last = line.last() else return between_words([], [])
  now = try cutting(line[..line.size - 1])
  if last == '"' {
    return Cutting { ..now, has_quotes: true, is_open: not now.is_open }
  }

  if not now.is_open and last is ',' | ';' | '=' | '(' | ')' { return none }
  if now.words.size == 0 and not now.is_open and last == '/' { return none }
  if now.words.size == 0 and now.word.size == 0 and not now.has_quotes and last is '@' | ':' {
    return none
  }

  if not now.is_open and last is ' ' | '\t' { return finished(now) }
  Cutting { ..now, word: now.word + [last] }
}

spec fn between_words(words: List<List<u8>>, is_quoted: List<Bool>) -> Cutting {
  Cutting { words, is_quoted, word: [], has_quotes: false, is_open: false }
}

spec fn finished(now: Cutting) -> Cutting {
  if now.word.size == 0 and not now.has_quotes { return now }
  between_words(now.words + [now.word], now.is_quoted + [now.has_quotes])
}

spec fn cut_words(line: [u8]) -> Cutting? {
  end = try cutting(line)
  if end.is_open { none } else { finished(end) }
}

proof fn cuts_prefix(line: [u8], size: Int) {
  require 0 <= size <= line.size
  claim if cutting(line) is not none { cutting(line[..size]) is not none }

  if size < line.size { cuts_prefix(line[..line.size - 1], size) }
}

proof fn cuts_keep_bytes(line: [u8]) {
  claim if cutting(line) is some(now) {
    every byte in line {
      byte is ' ' | '\t' | '"' or now.word.has(byte) or any word in now.words { word.has(byte) }
    }
  }

  if line.size > 0 { cuts_keep_bytes(line[..line.size - 1]) }
}

// A joined line is accepted, since it has no escapes and quotes only what `need_quotes` says.
pub proof fn reads_back(words: [List<u8>]) {
  spec line = windows.line_of(words, :through_cmd)

  require can_carry(words), windows.words_in(line) == words

  claim words_in(line) == words

  if words.size > 0 and is_reread(words[0]) { cuts_joined(words) }
}

proof fn cuts_joined(words: [List<u8>]) {
  require words.size > 0, every word in words { is_inert(word) }

  spec line = windows.line_of(words, :through_cmd)
  claim cut_words(line) == between_words(words, need_quotes(words))

  before = words[..words.size - 1]
  last = words[words.size - 1]
  if before.size == 0 {
    cuts_written([], last, true)
  } else {
    cuts_joined(before)
    start = windows.line_of(before, :through_cmd) + [' ']
    prove cutting(start) == between_words(before, need_quotes(before))
    cuts_written(start, last, false)
    prove need_quotes(words)
      == need_quotes(before) + [not windows.is_safe(last, false, :through_cmd)]
  }
}

proof fn cuts_written(line: [u8], word: [u8], is_program: Bool) {
  require is_inert(word)
  require cutting(line) is some(now)
    and now == between_words(now.words, now.is_quoted)
    and is_program == (now.words.size == 0)

  spec has_quotes = not windows.is_safe(word, is_program, :through_cmd)
  claim cutting(line) is some(now)
    and cutting(line + windows.written(word, is_program, :through_cmd))
      == Cutting { ..now, word, has_quotes }

  if has_quotes {
    windows.needs_no_escapes(word)
    cuts_text(line + ['"'], word)
    prove windows.written(word, is_program, :through_cmd) == ['"'] + word + ['"']
    prove line + windows.written(word, is_program, :through_cmd) == line + ['"'] + word + ['"']
  } else {
    cuts_text(line, word)
  }
}

proof fn cuts_text(line: [u8], text: [u8]) {
  require not text.has('"')
  require cutting(line) is some(now)
    and now.word.size == 0
    and (now.is_open or every byte in text { byte is not ' ' | '\t' | ',' | ';' | '=' | '(' | ')' })
    and (now.words.size > 0
      or (now.is_open and now.has_quotes)
      or (not text.has('/') and text.first() is not some('@' | ':')))
  claim cutting(line) is some(now) and cutting(line + text) == Cutting { ..now, word: text }

  if text.size > 0 { cuts_text(line, text[..text.size - 1]) }
}

// ## The commands that share a line

// A cmd.exe would be misread, if the first switch from `start` on were its own.
spec fn is_misleading(words: [List<u8>], is_quoted: [Bool], start: Int) -> Bool {
  switch = next_switch(words, start) else return false
  if is_quoted.get(switch) == true { return true }
  if has_switch(words[switch][..words[switch].size - 1]) { return false }
  (switch + 2 < words.size
      and (is_quoted.get(switch + 1) == true or windows.may_be_cmd_syntax(words[switch + 1])))
    or is_misread(words, is_quoted, switch + 1)
}

// A command is read the same alone as at the end of a line, apart from the quotes on its program.
proof fn misreads_tail(words: [List<u8>], start: Int, program: Int) {
  require 0 <= start < words.size, 0 <= program <= words.size - start
  decreases words.size - program

  spec tail = words[start..]
  claim is_misread(tail, need_quotes(tail), program)
    == (is_misread(words, need_quotes(words), start + program)
      or (program == 0 and names_cmd_exe(tail[0]) and has_switch(tail[0])))

  finds_switch_in_tail(words, start, program)
  if next_switch(tail, program) is some(switch) { misreads_tail(words, start, switch + 1) }
}

proof fn finds_switch_in_tail(words: [List<u8>], start: Int, from: Int) {
  require 0 <= start <= words.size, 0 <= from
  decreases words.size - from
  claim if next_switch(words[start..], from) is some(at) {
    next_switch(words, start + from) == start + at
  } else {
    next_switch(words, start + from) is none
  }

  if start + from < words.size { finds_switch_in_tail(words, start, from + 1) }
}
