// What a convention can't carry in one command.

part of argquote

// An argument that can't be carried. `position` counts from the start of its command.
data BadArgument { position: Int, reason: Reason }

fn refusal(argument: Str, is_program: Bool, convention: Convention, is_reread: Bool) -> Reason? {
  if argument.has('\0') { return :nul_byte }
  if is_reread and not rereading.survives(argument) { return :reread_by_cmd }
  match convention {
    :posix | :posix_double => none
    :windows => windows.refusal(argument, is_program)
    :cmd => cmd.refusal(argument, is_program)
  }
}

fn is_read_again(arguments: [Text], convention: Convention) -> Bool {
  convention is :windows | :cmd
    and arguments.first() is some(program)
    and rereading.applies_to(program)
}

// Fails if a convention can't carry these arguments as one command.
fn check_command(arguments: [Text], convention: Convention) fails BadArgument {
  claim succeeds == can_carry(convention, bytes_of(arguments))

  is_reread = is_read_again(arguments, convention)
  for position, argument in arguments {
    if refusal(argument, position == 0, convention, is_reread) is some(reason) {
      fail BadArgument { position, reason }
    }
  }

  if is_reread {
    words = arguments.map(argument => copy argument.bytes)
    if rereading.find_misread(words, rereading.quoted_by_join(words)) is some(position) {
      fail BadArgument { position, reason: :reread_by_cmd }
    }
  }

  if convention is :cmd
      and arguments.first() is some(program)
      and rereading.may_be_batch_file(program) {
    if rereading.find_exposed(arguments.map(argument => copy argument.bytes)) is some(position) {
      fail BadArgument { position, reason: :reread_by_cmd }
    }
  }
}

// Returns whether the command that begins at each argument could be carried alone.
fn carried_tails(arguments: [Text], convention: Convention) -> List<Bool> {
  proved require convention is :windows | :cmd
  claim tells_tails(result, bytes_of(arguments), convention)

  words = arguments.map(argument => copy argument.bytes)
  surviving = rereading.surviving_tails(words)
  exposed = if convention is :cmd {
    rereading.exposed_tails(words)
  } else {
    List.filled(words.size, false)
  }

  last_refused = arguments.find_last_where(
    argument => refusal(argument, false, convention, false) is not none
  ) else -1
  List.filled_by(
    words.size,
    at => at > last_refused and not words[at].has('"') and surviving[at] and not exposed[at],
  )
}
