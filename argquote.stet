// Joins arguments or a script into a command line, and splits a line back. A line may be nested in
// other commands, each with its own quoting convention. Nothing here runs anything.

pub module

must only panic explicitly

part scripts/steps, scripts/joining, scripts/splitting
part claims/laws, claims/terms
part proofs/argquote, proofs/sharing
part scripts/proofs/reading, scripts/proofs/writing, scripts/proofs/round_trip
part scripts/proofs/operators

import ./conventions/cmd
import ./conventions/posix
import ./conventions/problems
import ./conventions/rereading
import ./conventions/scanning
import ./conventions/variables
import ./conventions/windows
import ./conventions/words { bytes_of, looks_like_option }

// The rules by which a line is written and read.
pub type Convention =
  // A POSIX shell, such as dash or bash, with single quotes where they'll do: 'my file'
  | posix
  // The same shells, with double quotes and backslashes only: "say \"hi\""
  | posix_double
  // A Windows program that's started directly, with no shell: "C:\my files\\"
  | windows
  // A Windows program that's started by cmd.exe, with carets where it needs them: "\"a^&b\""
  | cmd

// A command that runs another. It takes a whole line as its last argument, as `ssh web1` and
// `sh -c` do, unless it's marked as taking arguments.
pub data Layer {
  // The convention of whatever reads this command, and not of the line that it passes on.
  convention: Convention,
  // The arguments that come before the nested command.
  command: List<Text>,
  // The nested command's arguments follow these, as after `sudo -u app` or `docker exec db`.
  // They're all written as one command, in this convention. If the nested command's own is
  // :windows or :cmd, what that can't carry is refused too.
  takes_arguments: Bool = false,
}

pub type Reason = problems.Reason
pub type Flaw = problems.Flaw

// An argument that can't be carried. Both numbers start at 0. Layers are counted from the outside,
// and the innermost command comes last. If a layer takes a line, that's its last argument.
pub data Refused { layer: Int, argument: Int, reason: Reason }

// The message leaves out the argument itself, which may be a secret.
pub Refused is Shown {
  fn text(self) -> LogLine {
    "can't carry argument {@argument} of layer {@layer}: {@reason}"
  }
}

// A line that can't be split. Layers are counted as in `Refused`. If several share a line that
// can't be read, the outermost is blamed.
pub data Unreadable { layer: Int, flaw: Flaw }

pub Unreadable is Shown {
  fn text(self) -> LogLine { "can't split layer {@layer}: {@flaw}" }
}

// Returns a line that carries these arguments, of which the first names the program. They're quoted
// by `convention`, and then nested in the layers of `through`, which lists the outermost first.
export fn join(arguments: [Text], convention: Convention, through: [Layer] = []) -> Text
    fails Refused uses nothing {
  claim if succeeds {
    arguments_in(result.bytes, convention, through) == bytes_of(arguments)
  }

  // Each layer's line is written by its own convention, which leaves bare exactly what's safe.
  claim if succeeds {
    result.bytes == nested_line(bytes_of(arguments), convention, through)
  }

  // No layer's shell finds anything in its line to expand or to run.
  claim if succeeds { is_literal_throughout(result.bytes, convention, through) }

  // No command can take this line for one of its options. `nested_line` says so of those inside it.
  claim if succeeds { result.bytes.first() is not some('-' | '+') }

  // What a layer can't carry is refused, and nothing else is.
  claim succeeds == can_nest(bytes_of(arguments), convention, through)

  spec words = bytes_of(arguments)
  spec whole = nested_line(words, convention, through)
  proof reads_shared_line(whole, convention, through)
  var line = join_shared(arguments, convention, through)
  for depth, layer in reverse through {
    spec outer = around_line(through[..depth])

    invariant wrapped(line.bytes, outer) == whole
    invariant can_wrap(line.bytes, outer) == can_nest(words, convention, through)
    invariant line.bytes.first() is not some('-' | '+')
    invariant if innermost_line(whole, outer) == line.bytes {
      arguments_in(whole, convention, through) == words
    }

    if not layer.takes_arguments {
      // Reading the whole line as far as this layer comes to reading just the line that it's on.
      proof reads_shared_line(whole, layer.convention, through[..depth])
      line = join_shared(layer.command + [line], layer.convention, through[..depth])
    }
  }

  line
}

// Undoes `join`, and reads lines that were quoted in other ways too. It fails if a line is
// malformed, if a shell would do more with it than remove its quoting, or if a layer isn't its
// command followed by what it takes. That's one line, which mustn't begin with - or + as an option
// does, or else at least one argument, the first of which mustn't either, or have a =.
export fn split(line: Str, convention: Convention, through: [Layer] = []) -> List<Text>
    fails Unreadable uses nothing {
  spec whole = arguments_in(line.bytes, convention, through)
  claim if whole is some(expected) { succeeds and bytes_of(result) == expected } else { fails }
  claim if succeeds { is_literal_throughout(line.bytes, convention, through) }

  // No layer could take the line that it's given for one of its own options.
  claim if succeeds { nests_no_option(line.bytes, through) }

  // It never returns arguments that `join` would refuse to write on their line.
  claim if succeeds { can_share(bytes_of(result), convention, through) }

  // With these, the round trip doesn't have to suppose that it returns.
  claim terminates
  claim never panics

  var nested: Text = line
  for depth, layer in through {
    invariant innermost_line(line.bytes, around_line(through[..depth])) == nested.bytes

    proof reads_outer_layers(line.bytes, convention, through, depth)
    proof reads_shared_line(line.bytes, layer.convention, through[..depth])
    if not layer.takes_arguments {
      nested = line_given_to(layer, split_shared(nested, layer.convention, through[..depth]), depth)
    }
  }

  split_shared(nested, convention, through)
}

// ## Scripts

// Returns a line that the innermost shell reads as these steps. They're written by `convention`,
// and then nested in the layers of `through`, as in `join`. If the innermost layer takes arguments,
// no shell reads the script, so it has to be one step with only arguments.
export fn join_script(steps: [Step], convention: Convention, through: [Layer] = []) -> Text
    fails ScriptRefused uses nothing {
  spec script = script_line(outlines(steps), convention)
  claim if succeeds {
    script_through(result.bytes, convention, through) == outlines(steps)
  }

  // What the innermost shell or a layer can't carry is refused, and nothing else is.
  claim succeeds == can_nest_script(outlines(steps), convention, through)
  claim if succeeds {
    result.bytes == nested_script(outlines(steps), convention, through)
  }

  claim if succeeds and has_own_line(through) { innermost_line(result.bytes, through) == script }

  // The innermost shell finds no operators but those of these steps, and no outer one finds any.
  claim if succeeds {
    runs_only(result.bytes, outlines(steps), convention, through)
  }

  // No command can take this line for one of its options.
  claim if succeeds { result.bytes.first() is not some('-' | '+') }

  if ends_in_arguments(through) { return join_without_shell(steps, convention, through) }

  line = join_steps(steps, convention, through.size)
  last = through.last() else return line

  // To the layers, the script is just one more argument.
  join(last.command + [line], last.convention, through[..through.size - 1]) catch refused {
    fail in_first_step(refused)
  }
}

// Undoes `join_script`, and reads scripts that people wrote too. It fails where `split` would for a
// layer or for any one step, on what `join_script` refuses, and on all other shell syntax.
export fn split_script(line: Str, convention: Convention, through: [Layer] = []) -> List<Step>
    fails Unreadable uses nothing {
  spec whole = script_through(line.bytes, convention, through)
  claim if whole is some(expected) { succeeds and outlines(result) == expected } else { fails }

  // The innermost shell finds no operators but those of these steps, and no outer one finds any.
  claim if succeeds { runs_only(line.bytes, outlines(result), convention, through) }

  // It never returns steps that `join_script` would refuse to write on their line.
  claim if succeeds { can_write_script(outlines(result), convention, through) }

  if ends_in_arguments(through) {
    return [Step { arguments: split(line, convention, through) }]
  }

  var script: Text = line
  if through.last() is some(last) {
    depth = through.size - 1
    script = line_given_to(last, split(line, last.convention, through[..depth]), depth)
  }

  split_steps(script, convention) catch flaw { fail Unreadable { layer: through.size, flaw } }
}

// ## Layers that share a line

// Joins the command that's inside the layers of `outer`, after those that share its line.
fn join_shared(arguments: [Text], convention: Convention, outer: [Layer]) -> Text fails Refused {
  spec words = bytes_of(arguments)
  claim can_nest(words, convention, outer)
    == (succeeds and can_wrap(result.bytes, around_line(outer)))
  claim if succeeds {
    wrapped(result.bytes, around_line(outer)) == nested_line(words, convention, outer)
  }

  claim if succeeds { arguments_sharing(result.bytes, convention, outer) == words }
  claim if succeeds { result.bytes.first() is not some('-' | '+') }

  start = first_sharing(outer)
  if start == outer.size { return join_layer(arguments, convention, start) }
  if arguments.is_empty() {
    fail Refused { layer: outer.size, argument: 0, reason: :no_arguments }
  }

  command = outer[start..].flat_map(layer => layer.command) + arguments
  proof joins_as_one_command(words, convention, outer, start)
  proof strips_commands(
    line_of(bytes_of(command), outer[start].convention),
    words,
    convention,
    outer,
    start,
  )
  line = join_layer(command, outer[start].convention, start) catch refused {
    fail where_given(refused.argument, refused.reason, outer, start)
  }

  check_nested(command, convention, outer, start)
  line
}

// Fails if a layer, from `start` on, can't be given what follows it in their shared `command`.
fn check_nested(command: [Text], convention: Convention, outer: [Layer], start: Int) fails Refused {
  spec own = commands_of(outer[start..])
  spec words = bytes_of(command)[own.size..]
  proved require shares_from(outer, start)
  proved require own.size < command.size and bytes_of(command)[..own.size] == own
  claim succeeds == can_all_follow(words, convention, outer)

  var at = 0, on_windows = List<Bool>(), on_cmd = List<Bool>()
  for depth in start..outer.size {
    invariant on_windows.size == 0 or tells_tails(on_windows, bytes_of(command), :windows)
    invariant on_cmd.size == 0 or tells_tails(on_cmd, bytes_of(command), :cmd)
    invariant at + commands_of(outer[depth..]).size == own.size
    invariant bytes_of(command)[at..] == commands_of(outer[depth..]) + words
    invariant can_all_follow(
      bytes_of(command)[at..],
      convention_at(depth, convention, outer),
      outer[..depth],
    )

    proof begins_with_first_command(outer, depth)
    proof follows_outer_layers(words, convention, outer, depth + 1)
    at += outer[depth].command.size
    if may_be_for_layer(command[at]) { fail where_given(at, :option_or_variable, outer, start) }

    // Checking each layer's command in turn would take too long, so that's only done to find the
    // blame.
    inner = convention_at(depth + 1, convention, outer)
    if inner is :posix | :posix_double { continue }
    edit carried = if inner is :cmd { on_cmd } else { on_windows }
    if carried.is_empty() { carried = carried_tails(command, inner) }
    if not carried[at] {
      check_command(command[at..], inner, depth + 1) catch refused {
        fail where_given(refused.argument, refused.reason, outer, depth + 1)
      }
    }
  }
}

// Returns whether the command that begins at each argument could be carried alone.
fn carried_tails(arguments: [Text], convention: Convention) -> List<Bool> {
  proved require convention is :windows | :cmd
  claim tells_tails(result, bytes_of(arguments), convention)

  words = arguments.map(argument => copy argument.bytes)
  surviving = rereading.surviving_tails(words)
  exposed = if convention is :cmd {
    cmd.exposed_tails(words)
  } else {
    List.filled(words.size, false)
  }

  last_refused = arguments.find_last_where(
    argument => refusal(argument, false, convention, false) is not none
  ) else -1
  List.filled_by(
    words.size,
    at => at > last_refused and not words[at].has('"') and surviving[at] and not exposed[at],
  )
}

// Whether a layer could take the word after its command for its own, as env does -S and A=b.
fn may_be_for_layer(word: Str) -> Bool { looks_like_option(word) or word.has('=') }

// Returns the arguments of the command that's inside the layers of `outer`, given the line it's on.
fn split_shared(line: Str, convention: Convention, outer: [Layer]) -> List<Text> fails Unreadable {
  claim if arguments_sharing(line.bytes, convention, outer) is some(expected) {
    succeeds and bytes_of(result) == expected
  } else {
    fails
  }

  start = first_sharing(outer)
  if start == outer.size { return split_layer(line, convention, start) }

  proof reads_sharing_layers(line.bytes, convention, outer, start)
  var arguments = split_layer(line, outer[start].convention, start), at = 0
  for depth in start..outer.size {
    spec own = convention_at(depth, convention, outer)
    spec rest = bytes_of(arguments)[at..]

    invariant arguments_sharing(line.bytes, own, outer[..depth])
      == if can_all_follow(rest, own, outer[..depth]) { some(rest) } else { none }
    invariant bytes_of(arguments)[..at] == commands_of(outer[..depth][start..])
    invariant if depth > start { at < arguments.size }

    proof ends_with_last_command(outer[..depth + 1], start)
    proof reads_sharing_layers(line.bytes, convention, outer, depth + 1)
    command = outer[depth].command
    if command.size >= arguments.size - at or arguments[at..at + command.size] != command {
      fail Unreadable { layer: depth, flaw: :wrong_command }
    }

    at += command.size
    if may_be_for_layer(arguments[at]) { fail Unreadable { layer: depth, flaw: :wrong_command } }
  }

  check_nested(arguments, convention, outer, start) catch refused {
    fail if refused.reason is :quote_in_program {
      Unreadable { layer: refused.layer - 1, flaw: :wrong_command }
    } else {
      Unreadable { layer: refused.layer, flaw: :reread_by_cmd }
    }
  }

  arguments.split_off(at)
}

// Returns the depth of the outermost layer that shares a line with the command inside `outer`. If
// none does, that's the command's own depth.
fn first_sharing(outer: [Layer]) -> Int {
  claim shares_from(outer, result)

  outer.find_last_where(layer => not layer.takes_arguments).map(depth => depth + 1) else 0
}

fn ends_in_arguments(through: [Layer]) -> Bool {
  through.last() is some(last) and last.takes_arguments
}

// The own convention of the command at `depth`, which is a layer's or else the innermost.
fn convention_at(depth: Int, innermost: Convention, through: [Layer]) -> Convention {
  if through.get(depth) is some(layer) { layer.convention } else { innermost }
}

// Blames the argument at `position` in the line that's shared from the layer at `start`.
fn where_given(position: Int, reason: Reason, outer: [Layer], start: Size) -> Refused {
  proved require start <= outer.size
  claim start <= result.layer <= outer.size
  claim position == outer[start..result.layer].sum(before => before.command.size) + result.argument
  claim if position >= 0 { result.argument >= 0 }
  claim if result.layer < outer.size { result.argument < outer[result.layer].command.size }

  var layer = start, argument = position
  while layer < outer.size and argument >= outer[layer].command.size {
    argument -= outer[layer].command.size
    layer += 1
  }

  Refused { layer, argument, reason }
}

// ## One layer

fn join_layer(arguments: [Text], convention: Convention, depth: Int) -> Text fails Refused {
  claim succeeds == can_carry(convention, bytes_of(arguments))
  claim if succeeds { words_in(result.bytes, convention) == bytes_of(arguments) }
  claim if succeeds { result.bytes == line_of(bytes_of(arguments), convention) }
  claim if succeeds and convention is :cmd { not cmd.has_open_argument(result.bytes) }

  check_command(arguments, convention, depth)
  is_reread = is_read_again(arguments, convention)
  line = as_text(match convention {
    :posix => posix.join(arguments, none)
    :posix_double => posix.join(arguments, :double)
    :windows => windows.join(arguments, if is_reread { :through_cmd } else { :direct })
    :cmd => cmd.join(arguments)
  })

  proof if is_reread and convention is :windows { rereading.reads_back(bytes_of(arguments)) }
  line
}

// Fails if a convention can't carry these arguments as one command.
fn check_command(arguments: [Text], convention: Convention, depth: Int) fails Refused {
  claim succeeds == can_carry(convention, bytes_of(arguments))

  is_reread = is_read_again(arguments, convention)
  for index, argument in arguments {
    if refusal(argument, index == 0, convention, is_reread) is some(reason) {
      fail Refused { layer: depth, argument: index, reason }
    }
  }

  if is_reread {
    words = arguments.map(argument => copy argument.bytes)
    if rereading.find_misread(words, rereading.quoted_by_join(words)) is some(index) {
      fail Refused { layer: depth, argument: index, reason: :reread_by_cmd }
    }
  }

  if convention is :cmd and arguments.first() is some(program) and cmd.may_be_batch_file(program) {
    if cmd.find_exposed(arguments.map(argument => copy argument.bytes)) is some(index) {
      fail Refused { layer: depth, argument: index, reason: :reread_by_cmd }
    }
  }
}

fn is_read_again(arguments: [Text], convention: Convention) -> Bool {
  convention is :windows | :cmd
    and arguments.first() is some(program)
    and rereading.applies_to(program)
}

fn refusal(argument: Str, is_program: Bool, convention: Convention, is_reread: Bool) -> Reason? {
  if argument.has('\0') { return :nul_byte }
  if is_reread and not rereading.survives(argument) { return :reread_by_cmd }
  match convention {
    :posix | :posix_double => none
    :windows => windows.refusal(argument, is_program)
    :cmd => cmd.refusal(argument, is_program)
  }
}

fn split_layer(line: Str, convention: Convention, depth: Int) -> List<Text> fails Unreadable {
  claim if words_in(line.bytes, convention) is some(expected) {
    succeeds and bytes_of(result) == expected
  } else {
    fails
  }

  if line.find('\0') is some(at) { fail Unreadable { layer: depth, flaw: :nul_byte(at) } }
  split_command(line, convention) catch flaw { fail Unreadable { layer: depth, flaw } }
}

fn split_command(line: [u8], convention: Convention) -> List<Text> fails Flaw {
  proved require is_utf8(line) and not line.has(0)
  claim if words_in(line, convention) is some(expected) {
    succeeds and bytes_of(result) == expected
  } else {
    fails
  }

  words = match convention {
    :posix | :posix_double => posix.split(line)
    :windows => rereading.split(line)
    :cmd => cmd.split(line)
  }

  words.map(word => as_text(word))
}

// Returns the line that's nested in a layer, given all of that layer's arguments.
fn line_given_to(layer: Layer, take arguments: List<Text>, depth: Int) -> Text fails Unreadable {
  nested = arguments.pop() else fail Unreadable { layer: depth, flaw: :wrong_command }
  if arguments != layer.command or looks_like_option(nested) {
    fail Unreadable { layer: depth, flaw: :wrong_command }
  }

  nested
}

fn as_text(bytes: [u8]) -> Text {
  proved require is_utf8(bytes)

  bytes.utf8() else panic("quoting only adds and removes ASCII, so text stays valid UTF-8")
}
