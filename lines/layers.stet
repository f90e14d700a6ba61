// Joins and splits one line of a route. A line holds one command, after any layers that take it as
// further arguments. `outer` is all the layers outside that command.

part of argquote

// Returns the line that holds a command, along with any layers that share it.
fn join_line(arguments: [Text], convention: Convention, outer: [Layer]) -> Text fails Refused {
  spec words = bytes_of(arguments)
  claim can_nest(words, convention, outer)
    == (succeeds and can_wrap(result.bytes, around_line(outer)))
  claim if succeeds {
    wrapped(result.bytes, around_line(outer)) == nested_line(words, convention, outer)
  }

  claim if succeeds { arguments_sharing(result.bytes, convention, outer) == words }
  claim if succeeds { result.bytes.first() is not some('-' | '+') }

  start = first_sharing(outer)
  if start == outer.size {
    return join_command(arguments, convention) catch bad { fail where_given(bad, outer, start) }
  }

  if arguments.is_empty() {
    fail Refused { layer: outer.size, argument: 0, reason: :no_arguments }
  }

  command = outer[start..].flat_map(layer => layer.command) + arguments
  proof joins_as_one_command(words, convention, outer, start)
  proof strips_commands(
    line_of(bytes_of(command), outer[start].convention),
    words,
    convention,
    outer,
    start,
  )
  line = join_command(command, outer[start].convention) catch bad {
    fail where_given(bad, outer, start)
  }

  check_following(command, convention, outer, start)
  line
}

// Undoes `join_line`.
fn split_line(line: Str, convention: Convention, outer: [Layer]) -> List<Text> fails Unreadable {
  claim if arguments_sharing(line.bytes, convention, outer) is some(expected) {
    succeeds and bytes_of(result) == expected
  } else {
    fails
  }

  start = first_sharing(outer)
  proof reads_sharing_layers(line.bytes, convention, outer, start)
  if line.find('\0') is some(at) { fail Unreadable { layer: start, flaw: :nul_byte(at) } }
  var arguments = split_command(line, convention_at(start, convention, outer)) catch flaw {
    fail Unreadable { layer: start, flaw }
  }

  if start == outer.size { return arguments }

  var at = 0
  for depth in start..outer.size {
    spec own = convention_at(depth, convention, outer)
    spec rest = bytes_of(arguments)[at..]

    invariant arguments_sharing(line.bytes, own, outer[..depth])
      == if can_all_follow(rest, own, outer[..depth]) { some(rest) } else { none }
    invariant bytes_of(arguments)[..at] == commands_of(outer[..depth][start..])
    invariant if depth > start { at < arguments.size }
    invariant every done in start..depth {
      is_program(bytes_of(arguments), commands_of(outer[start..done + 1]).size)
    }

    proof ends_with_last_command(outer[..depth + 1], start)
    proof reads_sharing_layers(line.bytes, convention, outer, depth + 1)
    command = outer[depth].command
    if command.size >= arguments.size - at or arguments[at..at + command.size] != command {
      fail Unreadable { layer: depth, flaw: :wrong_command }
    }

    at += command.size
    if may_be_for_layer(arguments[at]) { fail Unreadable { layer: depth, flaw: :wrong_command } }
  }

  check_windows_commands(arguments, convention, outer, start)
  arguments.split_off(at)
}

// Returns the line that's nested in a layer, given all of that layer's arguments.
fn line_given_to(layer: Layer, take arguments: List<Text>, depth: Int) -> Text fails Unreadable {
  nested = arguments.pop() else fail Unreadable { layer: depth, flaw: :wrong_command }
  if arguments != layer.command or looks_like_option(nested) {
    fail Unreadable { layer: depth, flaw: :wrong_command }
  }

  nested
}

// Returns the depth of the outermost layer that shares a line with the command inside `outer`. If
// none does, that's the command's own depth.
fn first_sharing(outer: [Layer]) -> Int {
  claim shares_from(outer, result)

  outer.find_last_where(layer => not layer.takes_arguments).map(depth => depth + 1) else 0
}

fn ends_in_arguments(through: [Layer]) -> Bool {
  through.last() is some(last) and last.takes_arguments
}

// The own convention of the command at `depth`, which is a layer's or else the innermost.
fn convention_at(depth: Int, innermost: Convention, through: [Layer]) -> Convention {
  if through.get(depth) is some(layer) { layer.convention } else { innermost }
}

// Blames an argument whose position counts from the command at depth `start`, through those that
// follow it on its line.
fn where_given(bad: BadArgument, outer: [Layer], start: Size) -> Refused {
  proved require start <= outer.size
  claim start <= result.layer <= outer.size
  claim bad.position
    == outer[start..result.layer].sum(before => before.command.size) + result.argument
  claim if bad.position >= 0 { result.argument >= 0 }
  claim if result.layer < outer.size { result.argument < outer[result.layer].command.size }

  var layer = start, argument = bad.position
  while layer < outer.size and argument >= outer[layer].command.size {
    argument -= outer[layer].command.size
    layer += 1
  }

  Refused { layer, argument, reason: bad.reason }
}
