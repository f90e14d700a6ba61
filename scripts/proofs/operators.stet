// Why a shell finds no operators in a script's line but those of its steps, and why `split_script`
// returns nothing that `join_script` would refuse.

part of argquote

// Every byte that the shell would expand or act on, in order.
spec fn active_bytes(line: [u8], convention: Convention) -> [u8] {
  if convention is :cmd { cmd.active_bytes(line) } else { posix.active_bytes(line) }
}

// The signs of the steps' links and redirections, in order and without their digits.
spec fn operators_of(steps: [Outline]) -> [u8] { steps.flat_map(step => step_operators(step)) }

spec fn step_operators(step: Outline) -> [u8] {
  (if step.link is some(link) { sign_of(link) } else { [] })
    + redirection_operators(step.redirections)
}

spec fn redirection_operators(redirections: [Pair]) -> [u8] {
  redirections.flat_map(redirection => without_digits(redirection.key))
}

spec fn without_digits(sign: [u8]) -> [u8] { sign.filter(byte => byte is not '1' | '2') }

spec fn has_only_operators_of(line: [u8], steps: [Outline], convention: Convention) -> Bool {
  if convention is :windows { return is_literal(line, convention) }
  active_bytes(line, convention) == operators_of(steps)
}

spec fn ends_bare(line: [u8], convention: Convention) -> Bool {
  if convention is :cmd { cmd.ends_bare(line) } else { posix.ends_bare(line) }
}

proof fn accounts_for_script(line: [u8], convention: Convention) {
  claim if script_in(line, convention) is some(steps) {
    has_only_operators_of(line, steps, convention) and can_carry_script(steps, convention)
  }

  if convention is :windows {
    splits_what_it_carries(line, convention)
  } else if not line.has(0) {
    passes_gap(line, convention)
    accounts_for_steps(after(line, 0, convention), true, convention)
  }
}

proof fn accounts_for_steps(rest: [u8], is_first: Bool, convention: Convention) {
  require convention is not :windows
  decreases (Int(is_first), rest.size)
  claim if steps_in(rest, is_first, convention) is some(steps) {
    active_bytes(rest, convention) == operators_of(steps) and every index, step in steps {
      can_link(step.link, is_first and index == 0, convention) and can_carry_step(step, convention)
    }
  }

  if rest.size > 0 and step_in(rest, is_first, convention) is some((_, remaining)) {
    accounts_for_step(rest, is_first, convention)
    accounts_for_steps(remaining, false, convention)
  }
}

proof fn accounts_for_step(rest: [u8], is_first: Bool, convention: Convention) {
  require convention is not :windows
  claim if step_in(rest, is_first, convention) is some((step, remaining)) {
    active_bytes(rest, convention) == step_operators(step) + active_bytes(remaining, convention)
      and can_link(step.link, is_first, convention)
      and can_carry_step(step, convention)
  }

  if is_first {
    accounts_for_unlinked_step(rest, convention)  // The first step has no link to pass.
  } else if link_in(rest, convention) is some(link) {
    passes_link(link, convention)
    passes(rest, sign_of(link).size, convention)
    accounts_for_unlinked_step(after(rest, sign_of(link).size, convention), convention)
  }
}

proof fn passes_link(link: Link, convention: Convention) {
  require can_link(link, false, convention)
  claim ends_bare(sign_of(link), convention)
    and active_bytes(sign_of(link), convention) == sign_of(link)
}

proof fn passes_sign(sign: [u8], convention: Convention) {
  require every byte in sign {
    byte is '&' | '|' | '<' | '>' | '1' | '2' or (byte == ';' and convention is not :cmd)
  }

  claim ends_bare(sign, convention) and active_bytes(sign, convention) == without_digits(sign)

  if sign.size > 0 { passes_sign(sign[..sign.size - 1], convention) }
}

proof fn accounts_for_unlinked_step(rest: [u8], convention: Convention) {
  require convention is not :windows
  claim if unlinked_step_in(rest, convention) is some((step, remaining)) {
    active_bytes(rest, convention)
        == redirection_operators(step.redirections) + active_bytes(remaining, convention)
      and step.link is none
      and can_carry_step(step, convention)
  }

  accounts_for_variables(rest, convention)
  if variables_in(rest, convention) is some((_, command)) {
    accounts_for_command(command, convention)
    if command_in(command, convention) is some((_, tail)) {
      accounts_for_redirections(tail, convention)
    }
  }
}

proof fn accounts_for_variables(rest: [u8], convention: Convention) {
  decreases rest.size
  claim if variables_in(rest, convention) is some((_, remaining)) {
    active_bytes(rest, convention) == active_bytes(remaining, convention)
  }

  if convention is not :cmd and variables.size_of_name(rest) is some(size) {
    passes_name(rest[..size])
    posix.splits_activity(rest[..size], rest[size..])
    accounts_for_word(rest[size..], :posix)
    if word_in(rest[size..], :posix) is some((_, tail)) { accounts_for_variables(tail, convention) }
  }
}

proof fn passes_name(name: [u8]) {
  require every byte in name { byte is 'a'..='z' | 'A'..='Z' | '0'..='9' | '_' }
  claim posix.ends_bare(name) and posix.active_bytes(name).size == 0

  if name.size > 0 { passes_name(name[..name.size - 1]) }
}

proof fn accounts_for_command(rest: [u8], convention: Convention) {
  require convention is not :windows
  claim if command_in(rest, convention) is some((words, remaining)) {
    active_bytes(rest, convention) == active_bytes(remaining, convention)
      and can_carry(convention, words)
  }

  text = rest[..scanning.size_of_part(rest, shell_of(convention), :command)]
  splits_what_it_carries(text, convention)
  if convention is :cmd { cmd.finds_nothing_active(text) } else { posix.finds_nothing_active(text) }
  passes_part(rest, :command, convention)
}

proof fn accounts_for_word(rest: [u8], convention: Convention) {
  claim if word_in(rest, convention) is some((word, remaining)) {
    active_bytes(rest, convention) == active_bytes(remaining, convention)
      and not word.has(0)
      and (convention is not :cmd or (not word.has('"') and cmd.is_quotable(word)))
  }

  text = rest[..scanning.size_of_part(rest, shell_of(convention), :word)]
  if convention is :cmd { cmd.reads_file_literally(text) } else { posix.reads_word_literally(text) }
  passes_part(rest, :word, convention)
}

proof fn accounts_for_redirections(rest: [u8], convention: Convention) {
  require convention is not :windows
  decreases rest.size
  claim if redirections_in(rest, convention) is some((redirections, remaining)) {
    active_bytes(rest, convention)
        == redirection_operators(redirections) + active_bytes(remaining, convention)
      and every redirection in redirections { can_redirect(redirection, convention) }
  }

  if size_of_sign(rest) > 0 and redirection_in(rest, convention) is some((_, tail)) {
    accounts_for_redirection(rest, convention)
    accounts_for_redirections(tail, convention)
  }
}

proof fn accounts_for_redirection(rest: [u8], convention: Convention) {
  require convention is not :windows, size_of_sign(rest) > 0
  claim if redirection_in(rest, convention) is some((redirection, remaining)) {
    active_bytes(rest, convention)
        == without_digits(redirection.key) + active_bytes(remaining, convention)
      and can_redirect(redirection, convention)
  }

  size = size_of_sign(rest)
  passes_sign(rest[..size], convention)
  passes(rest, size, convention)
  accounts_for_word(after(rest, size, convention), convention)
}

// A part ends outside quotes, or else ends the line.
proof fn passes_part(rest: [u8], extent: scanning.Extent, convention: Convention) {
  spec size = scanning.size_of_part(rest, shell_of(convention), extent)
  claim active_bytes(rest, convention)
    == active_bytes(rest[..size], convention)
      + active_bytes(after(rest, size, convention), convention)

  if size < rest.size {
    scanning.stops_outside_quotes(rest, shell_of(convention), extent)
    if convention is :cmd {
      cmd.scans_quotes(rest[..size], extent)
    } else {
      posix.scans_quotes(rest[..size], extent)
    }

    passes(rest, size, convention)
  }
}

proof fn passes(rest: [u8], size: Int, convention: Convention) {
  require 0 <= size <= rest.size, ends_bare(rest[..size], convention)
  claim active_bytes(rest, convention)
    == active_bytes(rest[..size], convention)
      + active_bytes(after(rest, size, convention), convention)

  splits_activity(rest[..size], rest[size..], convention)
  passes_gap(rest[size..], convention)
}

proof fn passes_gap(rest: [u8], convention: Convention) {
  decreases rest.size
  claim active_bytes(after(rest, 0, convention), convention) == active_bytes(rest, convention)

  is_continued = convention is not :cmd and rest is ['\\', '\n', ..]
  if is_continued or rest.first() is some(' ' | '\t') {
    size = if is_continued { 2 } else { 1 }
    prove ends_bare(rest[..size], convention) and active_bytes(rest[..size], convention).size == 0
    splits_activity(rest[..size], rest[size..], convention)
    passes_gap(rest[size..], convention)
  }
}

proof fn splits_activity(first: [u8], second: [u8], convention: Convention) {
  require ends_bare(first, convention)
  claim active_bytes(first + second, convention)
    == active_bytes(first, convention) + active_bytes(second, convention)

  if convention is :cmd {
    cmd.splits_activity(first, second)
  } else {
    posix.splits_activity(first, second)
  }
}
