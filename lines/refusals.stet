// What a convention can't carry in one command. A rule about a single argument goes in `refusal`.
// One about a whole Windows command goes in conventions/whole_commands.stet, which says why speed
// needs both `check_command` and `carried_tails`. Neither has any rule of its own.

part of argquote

// An argument that can't be carried. `position` counts from the start of its command.
data BadArgument { position: Int, reason: Reason }

fn refusal(argument: Str, is_program: Bool, convention: Convention, is_reread: Bool) -> Reason? {
  if argument.has('\0') { return :nul_byte }
  if is_reread and not rereading.survives(argument) { return :reread_by_cmd }
  match convention {
    :posix | :posix_double => none
    :windows => windows.refusal(argument, is_program)
    :cmd => cmd.refusal(argument, is_program)
  }
}

fn is_read_again(arguments: [Text], convention: Convention) -> Bool {
  convention is :windows | :cmd
    and arguments.first() is some(program)
    and rereading.applies_to(program)
}

// Fails if a convention can't carry these arguments as one command.
fn check_command(arguments: [Text], convention: Convention) fails BadArgument {
  claim succeeds == can_carry(convention, bytes_of(arguments))

  is_reread = is_read_again(arguments, convention)
  for position, argument in arguments {
    if refusal(argument, position == 0, convention, is_reread) is some(reason) {
      fail BadArgument { position, reason }
    }
  }

  if rereading.find_refused(arguments, is_reread, convention is :cmd) is some(position) {
    fail BadArgument { position, reason: :reread_by_cmd }
  }
}

// Returns whether the command that begins at each argument could be carried alone.
fn carried_tails(arguments: [Text], convention: Convention) -> List<Bool> {
  proved require convention is :windows | :cmd
  claim tells_tails(result, bytes_of(arguments), convention)

  refused_whole = rereading.refused_tails(arguments, convention is :cmd)
  var carried = List.filled(arguments.size, false)

  // Whether the later arguments all get through, if they're read once and if they're read again.
  // Whatever gets through two readings gets through one.
  var pass_once = true, pass_again = true
  for at, argument in reverse arguments {
    invariant pass_once
      == every later in arguments[at..] { refusal(later, false, convention, false) is none }
    invariant pass_again
      == every later in arguments[at..] { refusal(later, false, convention, true) is none }
    invariant every done in at..arguments.size {
      carried[done] == can_carry(convention, bytes_of(arguments)[done..])
    }

    is_reread = is_read_again(arguments[at..], convention)
    carried[at] = (if is_reread { pass_again } else { pass_once })
      and refusal(argument, true, convention, is_reread) is none
      and not refused_whole[at]
    pass_again = pass_again and refusal(argument, false, convention, true) is none
    pass_once = pass_again or (pass_once and refusal(argument, false, convention, false) is none)
  }

  carried
}
