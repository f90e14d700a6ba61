// What may follow a layer that takes arguments. There are two rules:
// - The next word is a program, and not one that the layer could take for its own.
// - If the command that begins there is a Windows one, it could be carried with no layer before it.
//
// Joining and splitting keep the same rules, but report their faults in different orders.

part of argquote

// Whether a layer could take the word after its command for its own, as env does -S and A=b.
fn may_be_for_layer(word: Str) -> Bool { looks_like_option(word) or word.has('=') }

// The `carried_tails` of one shared line. Each is none until a command on the line needs it.
type Tails { on_windows: List<Bool>? = none, on_cmd: List<Bool>? = none }

// Fails if the command that begins at `at` is a Windows one that would be refused alone.
fn Tails.check(edit self, command: [Text], at: Int, own: Convention) fails BadArgument {
  proved require 0 <= at < command.size and are_tails_of(self, bytes_of(command))
  claim succeeds == (own is :posix | :posix_double or can_carry(own, bytes_of(command)[at..]))
  claim are_tails_of(self, bytes_of(command))

  if own is :posix | :posix_double { return }
  edit known = if own is :cmd { @on_cmd } else { @on_windows }
  if known is none { known = carried_tails(command, own) }
  if known is some(carried) and carried[at] { return }
  check_command(command[at..], own)  // This finds the argument to blame.
}

// For joining. Fails at the outermost layer, from `start` on, where their shared `command` breaks
// either rule.
fn check_following(command: [Text], convention: Convention, outer: [Layer], start: Int)
    fails Refused {
  spec words = bytes_of(command)[commands_of(outer[start..]).size..]
  proved require is_shared_by(bytes_of(command), outer, start)
  claim succeeds == can_all_follow(words, convention, outer)

  proof follows_each_layer(words, convention, outer, start)
  var at = 0, tails = Tails {}
  for depth in start..outer.size {
    invariant 0 <= at <= command.size and bytes_of(command)[at..] == from_layer(depth, words, outer)
    invariant every done in start..depth { can_follow_layer(done, words, convention, outer) }

    proof begins_with_first_command(outer, depth)
    at += outer[depth].command.size
    if may_be_for_layer(command[at]) {
      fail where_given(BadArgument { position: at, reason: :option_or_variable }, outer, start)
    }

    tails.check(command, at, convention_at(depth + 1, convention, outer)) catch bad {
      fail where_given(bad, outer, depth + 1)
    }
  }
}

// For splitting, which has already matched every layer's command, and found a program after each.
// Fails at the outermost Windows command that breaks the second rule.
fn check_windows_commands(command: [Text], convention: Convention, outer: [Layer], start: Int)
    fails Unreadable {
  spec words = bytes_of(command)[commands_of(outer[start..]).size..]
  proved require is_shared_by(bytes_of(command), outer, start)
  proved require every depth in start..outer.size {
    is_program(bytes_of(command), commands_of(outer[start..depth + 1]).size)
  }

  claim succeeds == can_all_follow(words, convention, outer)

  proof follows_each_layer(words, convention, outer, start)
  var at = 0, tails = Tails {}
  for depth in start..outer.size {
    invariant at == commands_of(outer[start..depth]).size
    invariant 0 <= at <= command.size and bytes_of(command)[at..] == from_layer(depth, words, outer)
    invariant every done in start..depth { can_follow_layer(done, words, convention, outer) }

    proof begins_with_first_command(outer, depth)
    proof ends_with_last_command(outer[..depth + 1], start)
    at += outer[depth].command.size
    tails.check(command, at, convention_at(depth + 1, convention, outer)) catch bad {
      fail as_unreadable(where_given(bad, outer, depth + 1))
    }
  }
}

// How splitting reports what joining would refuse in a Windows command after a layer.
fn as_unreadable(refused: Refused) -> Unreadable {
  proved require refused.layer > 0

  if refused.reason is :quote_in_program {
    // No Windows program has such a name, so the layer right before it isn't followed by one.
    Unreadable { layer: refused.layer - 1, flaw: :wrong_command }
  } else {
    Unreadable { layer: refused.layer, flaw: :reread_by_cmd }
  }
}
