// The writer's claims say what the reader will have made of the line so far, in these terms.

part of windows

spec data Reading { mode: Mode, words: List<List<u8>>, word: List<u8>, backslashes: Int }

// The reader's state after a line.
spec fn reading(line: [u8]) -> Reading {
  claim 0 <= result.backslashes <= result.word.size

  last = line.last() else return Reading { mode: :start, words: [], word: [], backslashes: 0 }
  advanced(reading(line[..line.size - 1]), last)
}

spec fn advanced(now: Reading, byte: u8) -> Reading {
  require 0 <= now.backslashes <= now.word.size

  word = if byte == '"' { now.word[..now.word.size - (now.backslashes + 1) / 2] } else { now.word }
  match action(now.mode, byte, now.backslashes % 2 == 1) {
    :skip(mode) => Reading { mode, words: now.words, word, backslashes: 0 }
    :keep(mode) => {
      backslashes = if can_escape(mode, byte) { now.backslashes + 1 } else { 0 }
      Reading { mode, words: now.words, word: word + [byte], backslashes }
    }
    :end_word => Reading { mode: :between, words: now.words + [word], word: [], backslashes: 0 }
  }
}

// The next byte that's added to the line would begin an argument.
spec fn is_ready(line: [u8], is_program: Bool) -> Bool {
  now = reading(line)
  now.mode == (if is_program { Mode.start } else { Mode.between }) and now.word.size == 0
}

// The line has these words and then `word`, which a blank would end.
spec fn has_read(line: [u8], words: [List<u8>], word: [u8]) -> Bool {
  now = reading(line)
  now.mode is :program | :word | :just_closed and now.words == words and now.word == word
}

spec fn is_in_quotes(line: [u8], words: [List<u8>], word: [u8], backslashes: Int) -> Bool {
  now = reading(line)
  now.mode is :quoted and now.words == words and now.word == word and now.backslashes == backslashes
}

// The line has only grown, and by nothing but the argument's bytes and quoting.
spec fn appends(before: [u8], after: [u8], argument: [u8]) -> Bool {
  before.is_prefix_of(after)
    and every at in before.size..after.size { after[at] is '"' | '\\' or argument.has(after[at]) }
}

// A word with a backslash before each quote, and those that were already there doubled.
pub spec fn escaped(word: [u8]) -> [u8] {
  claim result.size >= word.size

  last = word.last() else return []
  before = word[..word.size - 1]
  if last != '"' { return escaped(before) + [last] }
  escaped(before) + repeated_byte('\\', final_backslashes(before) + 1) + [last]
}

pub spec fn final_backslashes(word: [u8]) -> Int {
  claim result >= 0

  if word.last() == '\\' { final_backslashes(word[..word.size - 1]) + 1 } else { 0 }
}

proof fn reads_bare(line: [u8], argument: [u8], is_program: Bool) {
  require is_ready(line, is_program), argument.size > 0
  require every byte in argument { byte is not ' ' | '\t' | '"' }
  claim has_read(line + argument, reading(line).words, argument)

  if argument.size > 1 { reads_bare(line, argument[..argument.size - 1], is_program) }
}

proof fn reads_quoted_program(line: [u8], name: [u8]) {
  require reading(line).mode is :quoted_program, reading(line).word.size == 0, not name.has('"')
  claim reading(line + name) == Reading { ..reading(line), word: name }

  if name.size > 0 { reads_quoted_program(line, name[..name.size - 1]) }
}

proof fn reads_backslashes(line: [u8], count: Int) {
  require reading(line).mode is :quoted, count >= 0

  spec run = repeated_byte('\\', count)
  spec now = reading(line)
  claim is_in_quotes(line + run, now.words, now.word + run, now.backslashes + count)

  if count > 0 { reads_backslashes(line, count - 1) }
}

pub proof fn line_keeps(words: [List<u8>], launch: Launch, byte: u8) {
  require byte is not ' ' | '"' | '\\'
  claim line_of(words, launch).has(byte) == any word in words { word.has(byte) }

  if words.last() is some(last) {
    line_keeps(words[..words.size - 1], launch, byte)
    escaping_keeps(last, byte)
  }
}

proof fn escaping_keeps(word: [u8], byte: u8) {
  require byte != '\\'
  claim escaped(word).has(byte) == word.has(byte)

  if word.size > 0 { escaping_keeps(word[..word.size - 1], byte) }
}

pub proof fn needs_no_escapes(word: [u8]) {
  require not word.has('"')
  claim escaped(word) == word

  if word.size > 0 { needs_no_escapes(word[..word.size - 1]) }
}

pub proof fn begins_with_program(words: [List<u8>], launch: Launch) {
  require words.size > 1
  claim (written(words[0], true, launch) + [' ']).is_prefix_of(line_of(words, launch))

  if words.size > 2 { begins_with_program(words[..words.size - 1], launch) }
}

// Every byte that's read comes from the line, and a program's name never gets a quote.
pub proof fn reads_from_line(line: [u8]) {
  claim every word in words_in(line) {
    every byte in word { line.has(byte) }
  }

  claim if words_in(line).first() is some(program) { not program.has('"') }

  keeps_from_line(line)
}

proof fn keeps_from_line(line: [u8]) {
  spec now = reading(line)
  claim every word in now.words + [now.word] {
    every byte in word { line.has(byte) }
  }

  claim if now.mode is :start | :program | :quoted_program {
    now.words.size == 0 and not now.word.has('"')
  } else {
    now.words.size > 0 and not now.words[0].has('"')
  }

  if line.size > 0 { keeps_from_line(line[..line.size - 1]) }
}

// A line has no blank at either end, and a quote that begins it is closed.
pub proof fn has_no_loose_ends(words: [List<u8>], launch: Launch) {
  require words.size > 0

  spec line = line_of(words, launch)
  claim line.size > 0 and line[0] > ' ' and line[line.size - 1] > ' '
  claim if line[0] == '"' { line[1..].has('"') }

  if words.size > 1 { has_no_loose_ends(words[..words.size - 1], launch) }
}
