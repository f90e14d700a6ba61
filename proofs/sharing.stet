// The claims go one layer at a time, and the code one line at a time. This is why they agree.

part of argquote

// The layers from `start` on are those that share a line with the command inside `outer`.
spec fn shares_from(outer: [Layer], start: Int) -> Bool {
  0 <= start <= outer.size
    and (start == 0 or not outer[start - 1].takes_arguments)
    and every depth in start..outer.size { outer[depth].takes_arguments }
}

// The layers that are left, outside that line.
spec fn around_line(outer: [Layer]) -> [Layer] {
  if has_own_line(outer) { outer } else { around_line(outer[..outer.size - 1]) }
}

// The command's arguments, given just that line.
spec fn arguments_sharing(line: [u8], convention: Convention, outer: [Layer]) -> List<List<u8>>? {
  if has_own_line(outer) { return words_in(line, convention) }
  last = outer[outer.size - 1]
  given =
    try words_given_to(last, try arguments_sharing(line, last.convention, outer[..outer.size - 1]))
  if can_follow(given, convention) { given } else { none }
}

// Each layer on that line can be followed by all that's after it.
spec fn can_all_follow(words: [List<u8>], convention: Convention, outer: [Layer]) -> Bool {
  decreases outer.size

  if has_own_line(outer) { return true }
  last = outer[outer.size - 1]
  can_follow(words, convention)
    and can_all_follow(bytes_of(last.command) + words, last.convention, outer[..outer.size - 1])
}

// Each of these says whether the words from its position on could be carried alone.
spec fn tells_tails(carried: [Bool], words: [List<u8>], convention: Convention) -> Bool {
  carried.size == words.size
    and every at in 0..words.size { carried[at] == can_carry(convention, words[at..]) }
}

spec fn are_tails_of(tails: Tails, words: [List<u8>]) -> Bool {
  (if tails.on_windows is some(carried) { tells_tails(carried, words, :windows) })
    and if tails.on_cmd is some(carried) { tells_tails(carried, words, :cmd) }
}

spec fn commands_of(layers: [Layer]) -> List<List<u8>> {
  bytes_of(layers.flat_map(layer => layer.command))
}

// These words are the commands of the layers from `start` on, which share a line, and then more.
spec fn is_shared_by(command: [List<u8>], outer: [Layer], start: Int) -> Bool {
  if not shares_from(outer, start) { return false }
  own = commands_of(outer[start..])
  own.size < command.size and command[..own.size] == own
}

// A shared line's words from the layer at `depth` on, given the innermost command's.
spec fn from_layer(depth: Int, words: [List<u8>], outer: [Layer]) -> List<List<u8>> {
  require 0 <= depth <= outer.size

  commands_of(outer[depth..]) + words
}

spec fn can_follow_layer(
  depth: Int,
  words: [List<u8>],
  convention: Convention,
  outer: [Layer],
) -> Bool {
  require 0 <= depth < outer.size

  can_follow(from_layer(depth + 1, words, outer), convention_at(depth + 1, convention, outer))
}

// There's a word here, which looks like no option or variable.
spec fn is_program(words: [List<u8>], at: Int) -> Bool {
  words.get(at) is some(word) and word.first() is not some('-' | '+') and not word.has('=')
}

proof fn ends_with_last_command(outer: [Layer], start: Int) {
  require 0 <= start < outer.size
  claim commands_of(outer[start..])
    == commands_of(outer[..outer.size - 1][start..]) + bytes_of(outer[outer.size - 1].command)
}

proof fn begins_with_first_command(outer: [Layer], start: Int) {
  require 0 <= start < outer.size
  claim commands_of(outer[start..])
    == bytes_of(outer[start].command) + commands_of(outer[start + 1..])
}

proof fn follows_each_layer(words: [List<u8>], convention: Convention, outer: [Layer], start: Int) {
  require shares_from(outer, start)
  decreases outer.size
  claim can_all_follow(words, convention, outer)
    == every depth in start..outer.size { can_follow_layer(depth, words, convention, outer) }

  if start < outer.size {
    last = outer[outer.size - 1]
    around = bytes_of(last.command) + words
    follows_each_layer(around, last.convention, outer[..outer.size - 1], start)
    prove every depth in start..outer.size - 1 {
      can_follow_layer(depth, words, convention, outer)
        == can_follow_layer(depth, around, last.convention, outer[..outer.size - 1])
    }
  }
}

proof fn joins_as_one_command(
  words: [List<u8>],
  convention: Convention,
  outer: [Layer],
  start: Int,
) {
  require shares_from(outer, start), start < outer.size, words.size > 0
  decreases outer.size

  spec command = commands_of(outer[start..]) + words
  claim around_line(outer) == outer[..start]
  claim nested_line(words, convention, outer)
    == nested_line(command, outer[start].convention, outer[..start])
  claim can_nest(words, convention, outer)
    == (can_all_follow(words, convention, outer)
      and can_nest(command, outer[start].convention, outer[..start]))

  ends_with_last_command(outer, start)
  if start < outer.size - 1 {
    last = outer[outer.size - 1]
    joins_as_one_command(
      bytes_of(last.command) + words,
      last.convention,
      outer[..outer.size - 1],
      start,
    )
  }
}

proof fn strips_commands(
  line: [u8],
  words: [List<u8>],
  convention: Convention,
  outer: [Layer],
  start: Int,
) {
  require shares_from(outer, start), start < outer.size, words.size > 0
  decreases outer.size
  claim if words_in(line, outer[start].convention) == commands_of(outer[start..]) + words
      and can_all_follow(words, convention, outer) {
    arguments_sharing(line, convention, outer) == words
  }

  if start < outer.size - 1 {
    last = outer[outer.size - 1]
    strips_commands(
      line,
      bytes_of(last.command) + words,
      last.convention,
      outer[..outer.size - 1],
      start,
    )
  }
}

proof fn reads_shared_line(line: [u8], convention: Convention, outer: [Layer]) {
  claim if innermost_line(line, around_line(outer)) is some(nested) {
    arguments_in(line, convention, outer) == arguments_sharing(nested, convention, outer)
  } else {
    arguments_in(line, convention, outer) is none
  }

  if not has_own_line(outer) {
    reads_shared_line(line, outer[outer.size - 1].convention, outer[..outer.size - 1])
  }
}

// A line only splits if it does as far as each layer, so the code can stop at the first that fails.
proof fn reads_outer_layers(line: [u8], convention: Convention, through: [Layer], depth: Int) {
  require 0 <= depth < through.size
  claim if arguments_in(line, convention, through) is not none
      and not through[depth].takes_arguments {
    innermost_line(line, through[..depth + 1]) is not none
  }

  claim if arguments_in(line, convention, through) is not none {
    arguments_in(line, convention_at(depth + 1, convention, through), through[..depth + 1])
      is not none
  }

  if depth < through.size - 1 {
    reads_outer_layers(
      line,
      through[through.size - 1].convention,
      through[..through.size - 1],
      depth,
    )
  }
}

// The same, among the layers that share a line.
proof fn reads_sharing_layers(line: [u8], convention: Convention, outer: [Layer], depth: Int) {
  require 0 <= depth <= outer.size,
    every inner in depth..outer.size { outer[inner].takes_arguments }
  claim if depth < outer.size and arguments_sharing(line, convention, outer) is not none {
    arguments_sharing(line, outer[depth].convention, outer[..depth]) is not none
  }

  if depth < outer.size {
    reads_sharing_layers(line, outer[outer.size - 1].convention, outer[..outer.size - 1], depth)
  }
}
