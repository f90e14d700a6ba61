// The terms in which the four calls and the laws are claimed. None of this is built.

part of argquote

spec fn can_carry(convention: Convention, words: [List<u8>]) -> Bool {
  program = words.first() else return true
  if any word in words { word.has(0) } { return false }
  if convention is :posix | :posix_double { return true }

  not program.has('"')
    and not (convention is :cmd
      and (has_what_cmd_refuses(words) or rereading.exposes_operator(words)))
    and rereading.can_carry(words)
}

spec fn has_what_cmd_refuses(words: [List<u8>]) -> Bool {
  any word in words { word.has('%') or word.has('\n') or word.has('\r') }
}

spec fn holds_what_cmd_refuses(words: [List<u8>], through: [Layer]) -> Bool {
  has_what_cmd_refuses(words)
    or any layer in through { has_what_cmd_refuses(bytes_of(layer.command)) }
}

spec fn is_free_of_nul(words: [List<u8>], through: [Layer]) -> Bool {
  (every word in words { not word.has(0) }) and every layer in through {
    every word in bytes_of(layer.command) { not word.has(0) }
  }
}

// After each layer that takes arguments there's a word, which looks like no option or variable.
spec fn has_programs(words: [List<u8>], convention: Convention, through: [Layer]) -> Bool {
  decreases through.size

  last = through.last() else return true
  (if last.takes_arguments {
    words.size > 0 and words[0].first() is not some('-' | '+') and not words[0].has('=')
  })
    and has_programs(
      words_around(words, convention, last),
      last.convention,
      through[..through.size - 1],
    )
}

// Each line can carry the commands that share it, along with the line that's nested in it. A layer
// that takes arguments is given ones that can follow it.
spec fn can_nest(words: [List<u8>], convention: Convention, through: [Layer]) -> Bool {
  decreases through.size

  last = through.last() else return can_carry(convention, words)
  (if last.takes_arguments { can_follow(words, convention) } else { can_carry(convention, words) })
    and can_nest(
      words_around(words, convention, last),
      last.convention,
      through[..through.size - 1],
    )
}

// The same, of just the line that these words are on.
spec fn can_share(words: [List<u8>], convention: Convention, through: [Layer]) -> Bool {
  decreases through.size

  if has_own_line(through) { return can_carry(convention, words) }
  last = through[through.size - 1]
  can_follow(words, convention)
    and can_share(bytes_of(last.command) + words, last.convention, through[..through.size - 1])
}

// These words, whose own convention this is, can follow a layer that takes arguments.
spec fn can_follow(words: [List<u8>], convention: Convention) -> Bool {
  program = words.first() else return false
  program.first() is not some('-' | '+')
    and not program.has('=')
    and (convention is :posix | :posix_double or can_carry(convention, words))
}

// The command inside these layers shares its line with none of them.
spec fn has_own_line(through: [Layer]) -> Bool {
  through.size == 0 or not through[through.size - 1].takes_arguments
}

// It takes a line, and is a POSIX command, or a Windows program that's neither cmd.exe nor a batch
// file.
spec fn is_ordinary(layer: Layer) -> Bool {
  if layer.takes_arguments { return false }
  layer.convention is :posix | :posix_double
    or (layer.command.size > 0 and not rereading.is_reread(layer.command[0].bytes))
}

spec fn nested_line(words: [List<u8>], convention: Convention, through: [Layer]) -> [u8] {
  decreases through.size
  claim result.first() is not some('-' | '+')

  last = through.last() else return line_of(words, convention)
  nested_line(words_around(words, convention, last), last.convention, through[..through.size - 1])
}

// All of a layer's arguments, given those of the command that's nested in it.
spec fn words_around(words: [List<u8>], convention: Convention, layer: Layer) -> List<List<u8>> {
  bytes_of(layer.command) + if layer.takes_arguments { words } else { [line_of(words, convention)] }
}

spec fn line_of(words: [List<u8>], convention: Convention) -> [u8] {
  is_reread = words.size > 0 and rereading.is_reread(words[0])
  match convention {
    :posix => posix.line_of(words, none)
    :posix_double => posix.line_of(words, :double)
    :windows => windows.line_of(words, if is_reread { :through_cmd } else { :direct })
    :cmd => cmd.line_of(words)
  }
}

// What `split` returns for a line, or none if it fails.
spec fn arguments_in(line: [u8], convention: Convention, through: [Layer]) -> List<List<u8>>? {
  claim if result is not none { is_literal_throughout(line, convention, through) }
  claim if result is not none { nests_no_option(line, through) }
  claim if result is some(words) { can_share(words, convention, through) }
  claim if result is some(words) { words.last() == last_word(line, convention, through) }

  proof splits_what_it_carries(line, convention)

  last = through.last() else return words_in(line, convention)
  given =
    try words_given_to(last, try arguments_in(line, last.convention, through[..through.size - 1]))
  if last.takes_arguments {
    return if can_follow(given, convention) { given } else { none }
  }

  [nested] = given else return none
  proof splits_what_it_carries(nested, convention)
  if nested.first() is some('-' | '+') { none } else { words_in(nested, convention) }
}

// What follows a layer's command, if that comes first and anything does.
spec fn words_given_to(layer: Layer, words: [List<u8>]) -> List<List<u8>>? {
  claim if result is some(given) { words == bytes_of(layer.command) + given }

  size = layer.command.size
  if size < words.size and words[..size] == bytes_of(layer.command) { words[size..] } else { none }
}

spec fn words_in(line: [u8], convention: Convention) -> List<List<u8>>? {
  if line.has(0) { return none }
  match convention {
    :posix | :posix_double => posix.words_in(line)
    :windows => rereading.words_in(line)
    :cmd => cmd.words_in(line)
  }
}

spec fn nests_no_option(line: [u8], through: [Layer]) -> Bool {
  last = through.last() else return true
  outer = through[..through.size - 1]
  nested = last_word(line, last.convention, outer) else return false
  nests_no_option(line, outer) and (last.takes_arguments or nested.first() is not some('-' | '+'))
}

spec fn is_literal_throughout(line: [u8], convention: Convention, through: [Layer]) -> Bool {
  last = through.last() else return is_literal(line, convention)
  outer = through[..through.size - 1]
  nested = last_word(line, last.convention, outer) else return false
  is_literal_throughout(line, last.convention, outer)
    and (last.takes_arguments or is_literal(nested, convention))
}

// The last word of the line that holds the command inside these layers, whatever their commands
// are.
spec fn last_word(line: [u8], convention: Convention, through: [Layer]) -> List<u8>? {
  last = through.last() else return (try words_in(line, convention)).last()
  word = try last_word(line, last.convention, through[..through.size - 1])
  if last.takes_arguments { word } else { (try words_in(word, convention)).last() }
}

spec fn is_literal(line: [u8], convention: Convention) -> Bool {
  match convention {
    :posix | :posix_double => posix.is_literal(line)
    :windows => rereading.is_literal(line)
    :cmd => cmd.is_literal(line)
      and cmd.without_carets(line) is some(plain)
      and rereading.is_literal(plain)
      and cmd.can_be_passed_on(plain)
  }
}

// ## Scripts

// What `split_script` returns for a line, or none if it fails.
spec fn script_through(line: [u8], convention: Convention, through: [Layer]) -> List<Outline>? {
  claim if result is some(steps) {
    runs_only(line, steps, convention, through) and can_write_script(steps, convention, through)
  }

  if not has_own_line(through) {
    words = try arguments_in(line, convention, through)
    return [Outline { link: none, variables: [], words, redirections: [] }]
  }

  script = try innermost_line(line, through)
  proof accounts_for_script(script, convention)
  script_in(script, convention)
}

spec fn runs_only(line: [u8], steps: [Outline], convention: Convention, through: [Layer]) -> Bool {
  if not has_own_line(through) {
    return plain_words(steps) is not none and is_literal_throughout(line, convention, through)
  }

  script = innermost_line(line, through) else return false
  has_only_operators_of(script, steps, convention)
    and if through.last() is some(last) {
      is_literal_throughout(line, last.convention, through[..through.size - 1])
    }
}

spec fn innermost_line(line: [u8], through: [Layer]) -> [u8]? {
  last = through.last() else return line
  words = try arguments_in(line, last.convention, through[..through.size - 1])
  nested = try words.last()
  if words[..words.size - 1] != bytes_of(last.command) { return none }
  if nested.first() is some('-' | '+') { none } else { nested }
}

spec fn nested_script(steps: [Outline], convention: Convention, through: [Layer]) -> [u8] {
  if not has_own_line(through) and plain_words(steps) is some(words) {
    return nested_line(words, convention, through)
  }

  wrapped(script_line(steps, convention), through)
}

spec fn can_nest_script(steps: [Outline], convention: Convention, through: [Layer]) -> Bool {
  if not has_own_line(through) {
    return plain_words(steps) is some(words) and can_nest(words, convention, through)
  }

  can_carry_script(steps, convention) and can_wrap(script_line(steps, convention), through)
}

spec fn can_write_script(steps: [Outline], convention: Convention, through: [Layer]) -> Bool {
  if has_own_line(through) { return can_carry_script(steps, convention) }
  plain_words(steps) is some(words) and can_share(words, convention, through)
}

// A script's arguments, if it's one step with nothing else.
spec fn plain_words(steps: [Outline]) -> List<List<u8>>? {
  [step] = steps else return none
  is_plain = step.link is none and step.variables.size == 0 and step.redirections.size == 0
  if is_plain { step.words } else { none }
}

// To the layers, a line is the last argument of the innermost one.
spec fn wrapped(script: [u8], through: [Layer]) -> [u8] {
  last = through.last() else return script
  nested_line(bytes_of(last.command) + [script], last.convention, through[..through.size - 1])
}

spec fn can_wrap(script: [u8], through: [Layer]) -> Bool {
  last = through.last() else return true
  can_nest(bytes_of(last.command) + [script], last.convention, through[..through.size - 1])
}
