// What may follow a layer that takes arguments.

part of argquote

// Whether a layer could take the word after its command for its own, as env does -S and A=b.
fn may_be_for_layer(word: Str) -> Bool { looks_like_option(word) or word.has('=') }

// Fails if a layer, from `start` on, can't be given what follows it in their shared `command`.
fn check_nested(command: [Text], convention: Convention, outer: [Layer], start: Int) fails Refused {
  spec own = commands_of(outer[start..])
  spec words = bytes_of(command)[own.size..]
  proved require shares_from(outer, start)
  proved require own.size < command.size and bytes_of(command)[..own.size] == own
  claim succeeds == can_all_follow(words, convention, outer)

  var at = 0, on_windows = List<Bool>(), on_cmd = List<Bool>()
  for depth in start..outer.size {
    invariant on_windows.size == 0 or tells_tails(on_windows, bytes_of(command), :windows)
    invariant on_cmd.size == 0 or tells_tails(on_cmd, bytes_of(command), :cmd)
    invariant at + commands_of(outer[depth..]).size == own.size
    invariant bytes_of(command)[at..] == commands_of(outer[depth..]) + words
    invariant can_all_follow(
      bytes_of(command)[at..],
      convention_at(depth, convention, outer),
      outer[..depth],
    )

    proof begins_with_first_command(outer, depth)
    proof follows_outer_layers(words, convention, outer, depth + 1)
    at += outer[depth].command.size
    if may_be_for_layer(command[at]) {
      fail where_given(BadArgument { position: at, reason: :option_or_variable }, outer, start)
    }

    // Checking each layer's command in turn would take too long, so that's only done to find the
    // blame.
    inner = convention_at(depth + 1, convention, outer)
    if inner is :posix | :posix_double { continue }
    edit carried = if inner is :cmd { on_cmd } else { on_windows }
    if carried.is_empty() { carried = carried_tails(command, inner) }
    if not carried[at] {
      check_command(command[at..], inner) catch bad { fail where_given(bad, outer, depth + 1) }
    }
  }
}
