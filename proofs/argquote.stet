// Lemmas about layers.

part of argquote

proof fn nests_in_outermost(words: [List<u8>], convention: Convention, through: [Layer]) {
  require through.size > 0, not through[0].takes_arguments
  decreases through.size

  spec outermost = bytes_of(through[0].command) + [nested_line(words, convention, through[1..])]
  claim nested_line(words, convention, through) == line_of(outermost, through[0].convention)
  claim can_nest(words, convention, through)
    == (can_nest(words, convention, through[1..]) and can_carry(through[0].convention, outermost))

  if through.size > 1 {
    last = through[through.size - 1]
    nests_in_outermost(
      words_around(words, convention, last),
      last.convention,
      through[..through.size - 1],
    )
  }
}

proof fn nests_under_posix(words: [List<u8>], convention: Convention, through: [Layer]) {
  require convention is :posix | :posix_double
  require every layer in through { layer.convention is :posix | :posix_double }
  require is_free_of_nul(words, through), has_programs(words, convention, through)
  decreases through.size
  claim can_nest(words, convention, through)

  if through.last() is some(last) {
    line_keeps_bytes(words, convention)
    nests_under_posix(
      words_around(words, convention, last),
      last.convention,
      through[..through.size - 1],
    )
  }
}

// Quoting neither adds nor hides the bytes that a layer refuses.
proof fn nesting_keeps_bytes(words: [List<u8>], convention: Convention, through: [Layer]) {
  require every layer in through { not layer.takes_arguments }

  spec line = nested_line(words, convention, through)
  claim if can_nest(words, convention, through) { not line.has(0) }
  claim (line.has('%') or line.has('\n') or line.has('\r'))
    == holds_what_cmd_refuses(words, through)

  if through.size == 0 {
    line_keeps_bytes(words, convention)
  } else {
    nests_in_outermost(words, convention, through)
    nesting_keeps_bytes(words, convention, through[1..])
    nested = nested_line(words, convention, through[1..])
    line_keeps_bytes(bytes_of(through[0].command) + [nested], through[0].convention)
  }
}

proof fn line_keeps_bytes(words: [List<u8>], convention: Convention) {
  spec line = line_of(words, convention)
  claim line.has(0) == any word in words { word.has(0) }
  claim (line.has('%') or line.has('\n') or line.has('\r')) == has_what_cmd_refuses(words)

  line_keeps(words, convention, 0)     // Every convention refuses this,
  line_keeps(words, convention, '%')   // and cmd.exe refuses this,
  line_keeps(words, convention, '\n')  // a line feed
  line_keeps(words, convention, '\r')  // and a carriage return.
}

proof fn line_keeps(words: [List<u8>], convention: Convention, byte: u8) {
  require byte is 0 | '%' | '\n' | '\r'
  claim line_of(words, convention).has(byte) == any word in words { word.has(byte) }

  posix.line_keeps(words, none, byte)
  posix.line_keeps(words, :double, byte)
  windows.line_keeps(words, :direct, byte)
  windows.line_keeps(words, :through_cmd, byte)
  cmd.line_keeps(words, byte)
}

proof fn splits_what_it_carries(line: [u8], convention: Convention) {
  claim if words_in(line, convention) is some(words) { can_carry(convention, words) }

  posix.reads_no_nul(line)
  windows.reads_from_line(line)
  cmd.reads_from_line(line)
  if cmd.without_carets(line) is some(plain) { windows.reads_from_line(plain) }
}
