// The writer's claims say what cmd.exe will have made of the line so far, in these terms.

part of cmd

spec data Reading { mode: Mode, plain: List<u8> }

// The reader's state after a line, or none if it refuses one of the bytes.
spec fn reading(line: [u8]) -> Reading? {
  last = line.last() else return Reading { mode: :bare, plain: [] }
  now = try reading(line[..line.size - 1])
  match action(now.mode, last) {
    :skip(mode) => Reading { mode, plain: now.plain }
    :keep(mode) => Reading { mode, plain: now.plain + [last] }
    :refuse => none
  }
}

spec fn is_in(line: [u8], mode: Mode, plain: [u8]) -> Bool {
  reading(line) is some(now) and now.mode == mode and now.plain == plain
}

pub spec fn without_carets(line: [u8]) -> List<u8>? {
  end = try reading(line)
  if end.mode is :after_caret { none } else { end.plain }
}

spec data Writing { line: List<u8>, is_quoted: Bool }

spec fn with_carets(plain: [u8], hides_quotes: Bool) -> Writing {
  claim result.line.first() == plain.first() or result.line.first() == '^'

  last = plain.last() else return Writing { line: [], is_quoted: false }
  now = with_carets(plain[..plain.size - 1], hides_quotes)
  is_special = last is '^' | '&' | '|' | '<' | '>' | '(' | ')'
    or (last == '"' and hides_quotes and plain.size > 1)
  if is_special and not now.is_quoted { return Writing { ..now, line: now.line + ['^', last] } }
  Writing { line: now.line + [last], is_quoted: now.is_quoted != (last == '"') }
}

proof fn reads_prefix(line: [u8], size: Int) {
  require 0 <= size <= line.size
  claim if reading(line) is not none { reading(line[..size]) is not none }

  if size < line.size { reads_prefix(line[..line.size - 1], size) }
}

proof fn reads_literally(line: [u8]) {
  claim if reading(line) is some(now) { mode_after(line) == now.mode and is_literal(line) }

  if line.size > 0 { reads_literally(line[..line.size - 1]) }
}

pub proof fn line_keeps(words: [List<u8>], byte: u8) {
  require byte is not ' ' | '"' | '\\' | '^'
  claim line_of(words).has(byte) == any word in words { word.has(byte) }

  plain = windows.line_of(words, :through_cmd)
  windows.line_keeps(words, :through_cmd, byte)
  carets_keep(plain, plain.count(each => each == '"') % 2 == 1, byte)
}

proof fn carets_keep(plain: [u8], hides_quotes: Bool, byte: u8) {
  require byte != '^'
  claim with_carets(plain, hides_quotes).line.has(byte) == plain.has(byte)

  if plain.size > 0 { carets_keep(plain[..plain.size - 1], hides_quotes, byte) }
}

// A joined line begins with its program's name and a blank, and neither gets a caret.
proof fn writes_whole_name(words: [List<u8>]) {
  require words.size == 0 or not words[0].has('"')
  claim has_whole_name(line_of(words))

  if words.size > 0 {
    plain = windows.line_of(words, :through_cmd)
    hides_quotes = plain.count(byte => byte == '"') % 2 == 1
    name = windows.written(words[0], true, :through_cmd)
    if windows.is_safe(words[0], true, :through_cmd) {
      bare_gets_no_carets(name, hides_quotes)
    } else {
      quoted_gets_no_carets(words[0], hides_quotes)
    }

    prove with_carets(name, hides_quotes) == Writing { line: name, is_quoted: false }
    if words.size > 1 {
      windows.begins_with_program(words, :through_cmd)
      prove plain[..name.size + 1] == name + [' ']
      prove with_carets(name + [' '], hides_quotes).line == name + [' ']
      carets_extend(plain, name.size + 1, hides_quotes)
    }

    line = line_of(words)
    prove name.is_prefix_of(line) and line.get(name.size) is none | some(' ')
    if windows.is_safe(words[0], true, :through_cmd) {
      passes_over(line, name.size, false)
    } else {
      passes_over(line[1..], words[0].size, true)
      prove is_whole(line[name.size..], false)
      prove is_whole(line[1..][words[0].size..], true)
    }
  }
}

proof fn bare_gets_no_carets(name: [u8], hides_quotes: Bool) {
  require every byte in name { byte is not '"' | '^' | '&' | '|' | '<' | '>' | '(' | ')' }
  claim with_carets(name, hides_quotes) == Writing { line: name, is_quoted: false }

  if name.size > 0 { bare_gets_no_carets(name[..name.size - 1], hides_quotes) }
}

proof fn quoted_gets_no_carets(name: [u8], hides_quotes: Bool) {
  require not name.has('"')
  claim with_carets(['"'] + name, hides_quotes) == Writing { line: ['"'] + name, is_quoted: true }

  if name.size > 0 { quoted_gets_no_carets(name[..name.size - 1], hides_quotes) }
}

proof fn carets_extend(plain: [u8], size: Int, hides_quotes: Bool) {
  require 0 <= size <= plain.size

  spec start = with_carets(plain[..size], hides_quotes).line
  claim start.is_prefix_of(with_carets(plain, hides_quotes).line)

  if size < plain.size { carets_extend(plain[..plain.size - 1], size, hides_quotes) }
}

proof fn passes_over(rest: [u8], size: Int, is_quoted: Bool) {
  require 0 <= size <= rest.size
  require every byte in rest[..size] {
    byte != '"' and (is_quoted or byte is not ' ' | '\t' | '^' | ',' | ';' | '=' | '/')
  }

  claim is_whole(rest, is_quoted) == is_whole(rest[size..], is_quoted)

  if size > 0 { passes_over(rest[1..], size - 1, is_quoted) }
}

pub proof fn reads_from_line(line: [u8]) {
  claim if reading(line) is some(now) {
    every byte in now.plain { line.has(byte) }
  }

  if line.size > 0 { reads_from_line(line[..line.size - 1]) }
}

// ## A second reading

proof fn passes_unchanged(plain: [u8]) {
  claim if is_quotable(plain) and rereading.quoting_after(plain, false) is some(is_quoted) {
    is_in(plain, if is_quoted { :quoted } else { :bare }, plain) and is_literal(plain)
  }

  reads_literally(plain)
  if plain.size > 0 { passes_unchanged(plain[..plain.size - 1]) }
}

// ## A file's name

spec fn file_reading(text: [u8]) -> Reading? {
  last = text.last() else return Reading { mode: :bare, plain: [] }
  now = try file_reading(text[..text.size - 1])
  if last == 0 { return none }
  match file_action(now.mode, last) {
    :skip(mode) => Reading { mode, plain: now.plain }
    :keep(mode) => Reading { mode, plain: now.plain + [last] }
    :refuse => none
  }
}

proof fn reads_file_prefix(text: [u8], size: Int) {
  require 0 <= size <= text.size
  claim if file_reading(text) is not none { file_reading(text[..size]) is not none }

  if size < text.size { reads_file_prefix(text[..text.size - 1], size) }
}

pub proof fn reads_file_name(file: [u8]) {
  require not file.has(0), not file.has('"'), is_quotable(file)

  spec text = windows.written(file, true, :through_cmd)
  claim file_in(text) == file and scanning.is_whole(text, :cmd, :word)

  if windows.is_safe(file, true, :through_cmd) {
    reads_bare_name(file)
  } else {
    reads_quoted_name(file)
  }
}

proof fn reads_bare_name(file: [u8]) {
  require windows.is_safe(file, false, :through_cmd), is_quotable(file)
  claim file_reading(file) == Reading { mode: :bare, plain: file }
  claim scanning.place_after(file, :cmd, :word) is some(:word | :number)

  if file.size > 1 { reads_bare_name(file[..file.size - 1]) }
}

proof fn reads_quoted_name(file: [u8]) {
  require not file.has(0), not file.has('"'), is_quotable(file)
  claim file_reading(['"'] + file) == Reading { mode: :quoted, plain: file }
  claim scanning.place_after(['"'] + file, :cmd, :word) == :double_quoted

  if file.size > 0 { reads_quoted_name(file[..file.size - 1]) }
}

// ## A command in a script

// A joined line leaves cmd.exe outside quotes, so that it sees the link or redirection that
// follows.
pub proof fn writes_whole_command(words: [List<u8>]) {
  require words.size > 0, words_in(line_of(words)) is not none
  claim scanning.is_whole(line_of(words), :cmd, :command)

  plain = windows.line_of(words, :through_cmd)
  hides_quotes = plain.count(byte => byte == '"') % 2 == 1
  windows.has_no_loose_ends(words, :through_cmd)
  follows_carets(plain, hides_quotes)

  // An even number of quotes all close. Of an odd number, only the program's pair is left to be
  // seen.
  prove not with_carets(plain, hides_quotes).is_quoted
  reads_literally(line_of(words))
  scans_as_it_reads(line_of(words))
}

proof fn follows_carets(plain: [u8], hides_quotes: Bool) {
  spec now = with_carets(plain, hides_quotes)
  claim mode_after(now.line) == if now.is_quoted { Mode.quoted } else { Mode.bare }
  claim now.is_quoted
    == if hides_quotes {
      plain.first() == '"' and not plain[1..].has('"')
    } else {
      plain.count(byte => byte == '"') % 2 == 1
    }

  if plain.size > 0 { follows_carets(plain[..plain.size - 1], hides_quotes) }
}

proof fn scans_as_it_reads(line: [u8]) {
  claim if reading(line) is some(now) {
    scanning.place_after(line, :cmd, :command) is some(place) and match now.mode {
      :bare =>
        place is :word | :number or (place is :between and line.last() is none | some(' ' | '\t'))
      :quoted => place is :double_quoted
      :after_caret => place is :escape_in_word
    }
  }

  if line.size > 0 { scans_as_it_reads(line[..line.size - 1]) }
}

pub proof fn scans_quotes(text: [u8], extent: scanning.Extent) {
  claim if scanning.place_after(text, :cmd, extent) is some(place) {
    match mode_after(text) {
      :bare => place is :between | :word | :number
      :quoted => place is :double_quoted
      :after_caret => place is :escape_in_word
    }
  }

  if text.size > 0 { scans_quotes(text[..text.size - 1], extent) }
}

pub proof fn splits_activity(first: [u8], second: [u8]) {
  require ends_bare(first)
  claim mode_after(first + second) == mode_after(second)
  claim active_bytes(first + second) == active_bytes(first) + active_bytes(second)

  if second.size > 0 { splits_activity(first, second[..second.size - 1]) }
}

pub proof fn finds_nothing_active(line: [u8]) {
  claim if reading(line) is some(now) {
    mode_after(line) == now.mode and active_bytes(line).size == 0
  }

  if line.size > 0 { finds_nothing_active(line[..line.size - 1]) }
}

pub proof fn reads_file_literally(text: [u8]) {
  claim if file_reading(text) is some(now) {
    mode_after(text) == now.mode
      and active_bytes(text).size == 0
      and every byte in now.plain { byte is not 0 | '"' | '%' | '\n' | '\r' }
  }

  if text.size > 0 { reads_file_literally(text[..text.size - 1]) }
}
