// What `split_script` makes of a line. A function that reads one part also returns the rest of the
// line, and each is none where the line is refused.

part of argquote

// A step, with bytes in place of text.
spec data Outline {
  link: Link?,
  variables: List<Pair>,
  words: List<List<u8>>,
  redirections: List<Pair>,
}

// A variable's name and value, or a redirection's sign and file. 2>&1 has an empty file.
spec data Pair { key: List<u8>, text: List<u8> }

spec fn outlines(steps: [Step]) -> List<Outline> { steps.map(step => outline(step)) }

spec fn outline(step: Step) -> Outline {
  Outline {
    link: step.link,
    variables: variable_pairs(step.variables),
    words: bytes_of(step.arguments),
    redirections: redirection_pairs(step.redirections),
  }
}

spec fn variable_pairs(assigned: [Variable]) -> List<Pair> {
  assigned.map(variable => Pair { key: variable.name.bytes, text: variable.value.bytes })
}

spec fn redirection_pairs(redirections: [Redirection]) -> List<Pair> {
  redirections.map(redirection => redirection_pair(redirection))
}

spec fn redirection_pair(redirection: Redirection) -> Pair {
  match redirection {
    :input(file) => Pair { key: ['<'], text: file.bytes }
    :output(file) => Pair { key: ['>'], text: file.bytes }
    :append_output(file) => Pair { key: ['>', '>'], text: file.bytes }
    :errors(file) => Pair { key: ['2', '>'], text: file.bytes }
    :append_errors(file) => Pair { key: ['2', '>', '>'], text: file.bytes }
    :errors_to_output => Pair { key: ['2', '>', '&', '1'], text: [] }
  }
}

spec fn sign_of(link: Link) -> [u8] {
  match link {
    :pipe => ['|']
    :and_then => ['&', '&']
    :or_else => ['|', '|']
    :then => [';']
  }
}

spec fn script_in(line: [u8], convention: Convention) -> List<Outline>? {
  if line.has(0) { return none }
  if convention is not :windows {
    steps = try steps_in(after(line, 0, convention), true, convention)
    return if confines_variables(steps) { steps } else { none }
  }

  words = try words_in(line, convention)
  if words.size == 0 {
    []
  } else {
    [Outline { link: none, variables: [], words, redirections: [] }]
  }
}

spec fn steps_in(rest: [u8], is_first: Bool, convention: Convention) -> List<Outline>? {
  decreases (Int(is_first), rest.size)

  if rest.size == 0 { return [] }
  (step, remaining) = try step_in(rest, is_first, convention)
  [step] + try steps_in(remaining, false, convention)
}

spec fn step_in(rest: [u8], is_first: Bool, convention: Convention) -> (Outline, [u8])? {
  opaque

  claim if result is some((_, remaining)) { is_first or remaining.size < rest.size }

  if is_first { return unlinked_step_in(rest, convention) }
  link = try link_in(rest, convention)
  (step, remaining) = try unlinked_step_in(after(rest, sign_of(link).size, convention), convention)
  (Outline { ..step, link }, remaining)
}

spec fn link_in(rest: [u8], convention: Convention) -> Link? {
  claim if result is some(link) { sign_of(link).is_prefix_of(rest) }

  if sign_of(:and_then).is_prefix_of(rest) { return :and_then }
  if sign_of(:or_else).is_prefix_of(rest) { return :or_else }
  if convention is :cmd { return none }
  if rest.first() == '|' { :pipe } else if rest.first() == ';' { :then } else { none }
}

spec fn unlinked_step_in(rest: [u8], convention: Convention) -> (Outline, [u8])? {
  claim if result is some((_, remaining)) { remaining.size <= rest.size }

  (assigned, command) = try variables_in(rest, convention)
  (words, tail) = try command_in(command, convention)
  if words.size == 0 or not can_set(assigned, words, convention) { return none }
  (redirections, remaining) = try redirections_in(tail, convention)
  (Outline { link: none, variables: assigned, words, redirections }, remaining)
}

spec fn variables_in(rest: [u8], convention: Convention) -> (List<Pair>, [u8])? {
  decreases rest.size
  claim if result is some((_, remaining)) { remaining.size <= rest.size }

  if convention is :cmd { return ([], rest) }
  size = variables.size_of_name(rest) else return ([], rest)
  (word, tail) = try word_in(rest[size..], :posix)
  value = if word.first() == '=' { word[1..] } else { word }
  (others, remaining) = try variables_in(tail, convention)
  ([Pair { key: rest[..size], text: value }] + others, remaining)
}

spec fn word_in(rest: [u8], convention: Convention) -> (List<u8>, [u8])? {
  opaque

  claim if result is some((_, remaining)) { remaining.size <= rest.size }

  size = scanning.size_of_part(rest, shell_of(convention), :word)
  word = try if convention is :cmd {
    cmd.file_in(rest[..size])
  } else {
    posix.word_in(rest[..size])
  }

  (word, after(rest, size, convention))
}

spec fn command_in(rest: [u8], convention: Convention) -> (List<List<u8>>, [u8])? {
  opaque

  claim if result is some((_, remaining)) { remaining.size <= rest.size }

  size = scanning.size_of_part(rest, shell_of(convention), :command)
  words = try words_in(rest[..size], convention)
  remaining = after(rest, size, convention)
  if convention is :cmd and remaining.size > 0 and cmd.has_open_argument(rest[..size]) {
    return none
  }

  (words, remaining)
}

spec fn redirections_in(rest: [u8], convention: Convention) -> (List<Pair>, [u8])? {
  decreases rest.size
  claim if result is some((_, remaining)) { remaining.size <= rest.size }

  if size_of_sign(rest) == 0 { return ([], rest) }
  (redirection, tail) = try redirection_in(rest, convention)
  (others, remaining) = try redirections_in(tail, convention)
  ([redirection] + others, remaining)
}

spec fn redirection_in(rest: [u8], convention: Convention) -> (Pair, [u8])? {
  claim if result is some((_, remaining)) { remaining.size + size_of_sign(rest) <= rest.size }

  size = size_of_sign(rest)
  tail = after(rest, size, convention)
  if size == 4 { return (Pair { key: rest[..size], text: [] }, tail) }
  (file, remaining) = try word_in(tail, convention)
  if file.size == 0 { none } else { (Pair { key: rest[..size], text: file }, remaining) }
}

// The size of the redirection's sign that `rest` begins with, or 0 if there's none.
spec fn size_of_sign(rest: [u8]) -> Int {
  claim 0 <= result <= rest.size

  if rest.first() == '<' { return 1 }
  at = Int(rest.first() == '2')
  if rest.get(at) != '>' { return 0 }
  if rest.get(at + 1) == '>' { return at + 2 }
  is_whole = rest.get(4) is none | some(' ' | '\t' | '\n' | '&' | '|' | ';')
  if at == 1 and rest.get(2) == '&' and rest.get(3) == '1' and is_whole { 4 } else { at + 1 }
}

// What's left after `size` bytes and the blanks that follow them.
spec fn after(rest: [u8], size: Int, convention: Convention) -> [u8] {
  require 0 <= size <= rest.size

  scanning.without_gap(rest[size..], shell_of(convention))
}

spec fn can_set(assigned: [Pair], words: [List<u8>], convention: Convention) -> Bool {
  every variable in assigned {
    can_set_one(variable.key, variable.text, variables.would_be_kept(words), convention)
  }
}

spec fn can_set_one(name: [u8], value: [u8], is_kept: Bool, convention: Convention) -> Bool {
  convention is :posix | :posix_double
    and variables.is_valid_name(name)
    and not variables.would_be_reserved(name)
    and not value.has(0)
    and not (is_kept and variables.would_be_evaluated(name, value))
}

// A reader can begin here, since it isn't in the middle of a character.
spec fn is_ready(line: [u8], at: Int) -> Bool {
  0 <= at <= line.size and not line.has(0) and is_utf8(line) and line.is_boundary(at)
}
