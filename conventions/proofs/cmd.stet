// The writer's claims say what cmd.exe will have made of the line so far, in these terms.

part of cmd

spec data Reading { mode: Mode, plain: List<u8> }

// The reader's state after a line, or none if it refuses one of the bytes.
spec fn reading(line: [u8]) -> Reading? {
  last = line.last() else return Reading { mode: :bare, plain: [] }
  now = try reading(line[..line.size - 1])
  match step(now.mode, last) {
    :skip(mode) => Reading { mode, plain: now.plain }
    :keep(mode) => Reading { mode, plain: now.plain + [last] }
    :refuse => none
  }
}

spec fn is_in(line: [u8], mode: Mode, plain: [u8]) -> Bool {
  reading(line) is some(now) and now.mode == mode and now.plain == plain
}

pub spec fn without_carets(line: [u8]) -> List<u8>? {
  end = try reading(line)
  if end.mode is :after_caret { none } else { end.plain }
}

spec data Writing { line: List<u8>, is_quoted: Bool }

spec fn with_carets(plain: [u8], hides_quotes: Bool) -> Writing {
  last = plain.last() else return Writing { line: [], is_quoted: false }
  now = with_carets(plain[..plain.size - 1], hides_quotes)
  is_special = last is '^' | '&' | '|' | '<' | '>' | '(' | ')'
    or (last == '"' and hides_quotes and plain.size > 1)
  if is_special and not now.is_quoted { return Writing { ..now, line: now.line + ['^', last] } }
  Writing { line: now.line + [last], is_quoted: now.is_quoted != (last == '"') }
}

proof fn reads_prefix(line: [u8], size: Int) {
  require 0 <= size <= line.size
  claim if reading(line) is not none { reading(line[..size]) is not none }

  if size < line.size { reads_prefix(line[..line.size - 1], size) }
}

proof fn reads_literally(line: [u8]) {
  claim if reading(line) is some(now) { mode_after(line) == now.mode and is_literal(line) }

  if line.size > 0 { reads_literally(line[..line.size - 1]) }
}

pub proof fn line_keeps(words: [List<u8>], byte: u8) {
  require byte is not ' ' | '"' | '\\' | '^'
  claim line_of(words).has(byte) == any word in words { word.has(byte) }

  plain = windows.line_of(words, :through_cmd)
  windows.line_keeps(words, :through_cmd, byte)
  carets_keep(plain, plain.count(each => each == '"') % 2 == 1, byte)
}

proof fn carets_keep(plain: [u8], hides_quotes: Bool, byte: u8) {
  require byte != '^'
  claim with_carets(plain, hides_quotes).line.has(byte) == plain.has(byte)

  if plain.size > 0 { carets_keep(plain[..plain.size - 1], hides_quotes, byte) }
}
