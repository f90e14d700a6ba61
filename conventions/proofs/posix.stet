// The writer's claims say what the reader will have made of the line so far, in these terms.

part of posix

spec data Reading { mode: Mode, words: List<List<u8>>, word: List<u8> }

// The reader's state after a line, or none if it refuses one of the bytes.
spec fn reading(line: [u8]) -> Reading? {
  claim if result is not none { not line.has(0) }

  last = line.last() else return Reading { mode: :between, words: [], word: [] }
  advanced(try reading(line[..line.size - 1]), last)
}

spec fn advanced(now: Reading, byte: u8) -> Reading? {
  if byte == 0 { return none }
  match action(now.mode, byte, now.word.has('=') and now.word.last() is some('=' | ':')) {
    :skip(mode) => Reading { ..now, mode }
    :keep(mode) => Reading { ..now, mode, word: now.word + [byte] }
    :keep_with_backslash(mode) => Reading { ..now, mode, word: now.word + ['\\', byte] }
    :end_word(mode) => Reading { mode, words: now.words + [now.word], word: [] }
    :refuse => none
  }
}

spec fn is_in(line: [u8], mode: Mode, words: [List<u8>], word: [u8]) -> Bool {
  reading(line) is some(now) and now.mode == mode and now.words == words and now.word == word
}

spec fn finished_words(line: [u8]) -> List<List<u8>> {
  if reading(line) is some(now) { now.words } else { [] }
}

spec fn inside(quote: Quote) -> Mode {
  if quote is :single { :single_quoted } else { :double_quoted }
}

spec fn has_quoting_at(line: [u8], at: Int) -> Bool {
  line.get(at) is some('\'' | '"')
    or (line.get(at) == '\\' and line.get(at + 1) is some('\'' | '!'))
}

spec fn may_be_syntax(program: [u8]) -> Bool {
  program.has('=') or program.has('[') or keywords.any(keyword => keyword.bytes == program)
}

spec fn is_name(text: [u8]) -> Bool {
  text.first() is not some('0'..='9')
    and every byte in text { byte is 'a'..='z' | 'A'..='Z' | '0'..='9' | '_' }
}

// How many bytes of the first word come before any quoting, if `size` have been passed already.
spec fn bare_size(rest: [u8], size: Int) -> Int {
  first = rest.first() else return size
  if first == '\\' and rest.get(1) == '\n' { return bare_size(rest[2..], size) }
  if first is ' ' | '\t' and size == 0 { return bare_size(rest[1..], 0) }
  if first is ' ' | '\t' | '\n' | '\'' | '"' | '\\' { size } else { bare_size(rest[1..], size + 1) }
}

spec fn preferred_quote(word: [u8]) -> Quote {
  has_escapes = any byte in word { byte is '$' | '`' | '"' | '\\' | '!' }
  if word.has('\'') and not has_escapes { :double } else { :single }
}

spec fn mark_of(quote: Quote) -> u8 {
  if quote is :single { '\'' } else { '"' }
}

spec fn in_quotes(word: [u8], quote: Quote) -> [u8] {
  claim result.size > word.size

  if word.size == 0 { return [mark_of(quote), mark_of(quote)] }
  if ends_inside(word, quote) {
    left_open(word, none, quote) + [mark_of(quote)]
  } else {
    left_open(word, none, quote)
  }
}

// The start of a quoted word, without a quote to close it. `next` is the word's next byte, if any.
spec fn left_open(word: [u8], next: u8?, quote: Quote) -> [u8] {
  claim result.size >= word.size + Int(word.size > 0)
  claim result.first() is none | some('\'' | '"' | '\\')

  last = word.last() else return []
  before = word[..word.size - 1]
  var text = left_open(before, last, quote)
  is_escaped = quote is :double and last is '$' | '`' | '"' | '\\'
  is_special_next = match quote {
    :single => next is none | some('\'')
    :double => next is none | some('$' | '`' | '"' | '\\' | '!' | '\x01')
  }

  may_hide_quoting = is_escaped or (last is '0'..='9' and is_special_next)
  if (before.last() is some(128..=255) and may_hide_quoting)
      or (before.last() == '\n' and last == '^') {
    text = text + [mark_of(quote), mark_of(quote)]
  }

  if ends_inside(before, quote) != ends_inside(word, quote) { text = text + [mark_of(quote)] }
  if not ends_inside(word, quote) or is_escaped { text = text + ['\\'] }

  text + [last]
}

spec fn ends_inside(word: [u8], quote: Quote) -> Bool {
  word.last() is some(last) and last != if quote is :single { '\'' } else { '!' }
}

proof fn reads_prefix(line: [u8], size: Int) {
  require 0 <= size <= line.size
  claim if reading(line) is not none { reading(line[..size]) is not none }

  if size < line.size { reads_prefix(line[..line.size - 1], size) }
}

proof fn reads_literally(line: [u8]) {
  claim if reading(line) is some(now) {
    context_after(line) == context_of(now.mode)
      and every at, byte in line { not is_active(context_after(line[..at]), byte) }
  }

  if line.size > 0 { reads_literally(line[..line.size - 1]) }
}

spec fn context_of(mode: Mode) -> Context {
  match mode {
    :between | :word | :brace | :must_end => :bare
    :single_quoted => :in_single
    :double_quoted => :in_double
    :escape_between | :escape_in_word => :escaped
    :escape_in_quotes => :escaped_in_double
    :finished => :ended
  }
}

proof fn reads_bare(line: [u8], argument: [u8]) {
  require is_in(line, :between, finished_words(line), []), is_safe(argument, false)
  claim is_in(line + argument, :word, finished_words(line), argument)

  if argument.size > 1 { reads_bare(line, argument[..argument.size - 1]) }
}

pub proof fn line_keeps(words: [List<u8>], quote: Quote?, byte: u8) {
  require byte is not ' ' | '\'' | '"' | '\\'
  claim line_of(words, quote).has(byte) == any word in words { word.has(byte) }

  if words.last() is some(last) {
    line_keeps(words[..words.size - 1], quote, byte)
    quoting_keeps(last, none, quote else preferred_quote(last), byte)
  }
}

proof fn quoting_keeps(word: [u8], next: u8?, quote: Quote, byte: u8) {
  require byte is not '\'' | '"' | '\\'
  claim left_open(word, next, quote).has(byte) == word.has(byte)

  if word.size > 0 {
    quoting_keeps(word[..word.size - 1], word.last(), quote, byte)
  }
}

pub proof fn reads_no_nul(line: [u8]) {
  claim if reading(line) is some(now) {
    not now.word.has(0) and every word in now.words { not word.has(0) }
  }

  if line.size > 0 { reads_no_nul(line[..line.size - 1]) }
}

// ## In a script

// A value after its =, or a file's name, is one word that's read back.
pub proof fn reads_word(start: [u8], word: [u8], quote: Quote?) {
  require start is [] | ['='], not word.has(0)

  spec text = start + written(word, false, quote)
  claim word_in(text) == start + word and scanning.is_whole(text, :posix, :word)

  reads_written(start, [], start, word, false, quote)
  scans_as_it_reads(text, :word)
  begins_word(word, false, quote)
}

pub proof fn writes_whole_command(words: [List<u8>], quote: Quote?) {
  require words.size > 0, every word in words { not word.has(0) }
  claim scanning.is_whole(line_of(words, quote), :posix, :command)

  reads_line(words, quote)
  scans_as_it_reads(line_of(words, quote), :command)
}

proof fn reads_line(words: [List<u8>], quote: Quote?) {
  require words.size > 0, every word in words { not word.has(0) }

  spec before = words[..words.size - 1]
  claim is_in(line_of(words, quote), :word, before, words[words.size - 1])
  claim scanning.begins_word(line_of(words, quote), :posix)

  if words.size == 1 {
    reads_written([], [], [], words[0], true, quote)
    begins_word(words[0], true, quote)
  } else {
    reads_line(before, quote)
    reads_written(line_of(before, quote) + [' '], before, [], words[words.size - 1], false, quote)
  }
}

proof fn begins_word(word: [u8], is_program: Bool, quote: Quote?) {
  claim scanning.begins_word(written(word, is_program, quote), :posix)

  if word.size > 0 {
    begins_with_quoting(word, none, quote else preferred_quote(word))
  }
}

proof fn begins_with_quoting(word: [u8], next: u8?, quote: Quote) {
  require word.size > 0
  claim has_quoting_at(left_open(word, next, quote), 0)

  if word.size > 1 {
    begins_with_quoting(word[..word.size - 1], word.last(), quote)
  }
}

// The next byte would begin a word, or go on from `start`.
spec fn is_open_to(line: [u8], words: [List<u8>], start: [u8]) -> Bool {
  is_in(line, if start.size == 0 { :between } else { :word }, words, start)
}

proof fn reads_written(
  line: [u8],
  words: [List<u8>],
  start: [u8],
  word: [u8],
  is_program: Bool,
  quote: Quote?,
) {
  require is_open_to(line, words, start), not word.has(0)
  claim is_in(line + written(word, is_program, quote), :word, words, start + word)

  chosen = quote else preferred_quote(word)
  if is_safe(word, is_program) {
    reads_safe(line, words, start, word)
  } else if word.size > 0 {
    reads_left_open(line, words, start, word, none, chosen)
    prove if ends_inside(word, chosen) {
      line + in_quotes(word, chosen) == line + left_open(word, none, chosen) + [mark_of(chosen)]
    }
  }
}

proof fn reads_safe(line: [u8], words: [List<u8>], start: [u8], word: [u8]) {
  require is_open_to(line, words, start), is_safe(word, false)
  claim is_in(line + word, :word, words, start + word)

  if word.size > 1 { reads_safe(line, words, start, word[..word.size - 1]) }
}

proof fn reads_left_open(
  line: [u8],
  words: [List<u8>],
  start: [u8],
  word: [u8],
  next: u8?,
  quote: Quote,
) {
  require is_open_to(line, words, start), not word.has(0)

  spec text = line + left_open(word, next, quote)
  claim if ends_inside(word, quote) {
    is_in(text, inside(quote), words, start + word)
  } else {
    is_open_to(text, words, start + word)
  }

  if word.size > 0 {
    reads_left_open(line, words, start, word[..word.size - 1], word.last(), quote)
  }
}

proof fn scans_as_it_reads(text: [u8], extent: scanning.Extent) {
  claim if reading(text) is some(now)
      and now.mode is not :finished
      and (extent is :command or now.words.size == 0) {
    scanning.place_after(text, :posix, extent) is some(place) and is_same_place(now.mode, place)
  }

  if text.size > 0 { scans_as_it_reads(text[..text.size - 1], extent) }
}

spec fn is_same_place(mode: Mode, place: scanning.Place) -> Bool {
  match mode {
    :between | :finished => place is :between
    :word | :brace | :must_end => place is :word | :number
    :single_quoted => place is :single_quoted
    :double_quoted => place is :double_quoted
    :escape_between => place is :escape_between
    :escape_in_word => place is :escape_in_word | :escape_in_number
    :escape_in_quotes => place is :escape_in_quotes
  }
}

pub proof fn scans_quotes(text: [u8], extent: scanning.Extent) {
  claim if scanning.place_after(text, :posix, extent) is some(place) {
    context_after(text) == match place {
      :between | :word | :number => Context.bare
      :single_quoted => Context.in_single
      :double_quoted => Context.in_double
      :escape_between | :escape_in_word | :escape_in_number => Context.escaped
      :escape_in_quotes => Context.escaped_in_double
    }
  }

  if text.size > 0 { scans_quotes(text[..text.size - 1], extent) }
}

pub proof fn splits_activity(first: [u8], second: [u8]) {
  require ends_bare(first)
  claim context_after(first + second) == context_after(second)
  claim active_bytes(first + second) == active_bytes(first) + active_bytes(second)

  if second.size > 0 { splits_activity(first, second[..second.size - 1]) }
}

pub proof fn finds_nothing_active(line: [u8]) {
  claim if reading(line) is not none { active_bytes(line).size == 0 }

  reads_literally(line)
  if line.size > 0 { finds_nothing_active(line[..line.size - 1]) }
}

pub proof fn reads_word_literally(text: [u8]) {
  claim if word_in(text) is some(word) { active_bytes(text).size == 0 and not word.has(0) }

  finds_nothing_active(text)
  reads_no_nul(text)
}
