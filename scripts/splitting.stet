// Reads the line that the innermost shell is given. Each `read_` function begins at `at`, and
// leaves it after what it has read and the blanks that follow.

part of argquote

fn split_steps(line: [u8], convention: Convention) -> List<Step> fails Flaw {
  proved require is_utf8(line)
  claim if script_in(line, convention) is some(expected) {
    succeeds and outlines(result) == expected
  } else {
    fails
  }

  if line.find(0) is some(at) { fail :nul_byte(at) }
  if convention is :windows {
    arguments = split_command(line, convention)
    return if arguments.is_empty() { [] } else { [Step { arguments }] }
  }

  var steps = List<Step>(), at = 0
  var outlasting: Flaw? = none  // It's only reported if the line has no other flaw.
  pass(line, edit at, 0, convention)
  while at < line.size {
    spec whole = steps_in(after(line, 0, convention), true, convention)

    invariant (outlasting is none) == every index, step in outlines(steps) {
      not leaves_variables_set(step) or (index == steps.size - 1 and at == line.size)
    }

    invariant if steps_in(line[at..], steps.size == 0, convention) is some(others) {
      whole == outlines(steps) + others
    } else {
      whole is none
    }

    (step, start) = read_step(line, edit at, steps.is_empty(), convention)
    if outlasting is none and step.reach(is_last: at == line.size) is :later_steps {
      outlasting = :shell_syntax(start)
    }

    steps.push(step)
  }

  if outlasting is some(flaw) { fail flaw }
  steps
}

// Returns a step, and where it begins after its link.
fn read_step(line: [u8], edit at: Int, is_first: Bool, convention: Convention) -> (Step, Int)
    fails Flaw {
  proved require convention is not :windows
  proved require is_ready(line, at)
  claim if succeeds { is_ready(line, at) }
  claim if step_in(line[old at..], is_first, convention) is some((expected, remaining)) {
    succeeds and outline(result.0) == expected and line[at..] == remaining
  } else {
    fails
  }

  start = at
  link: Link? = if is_first { none } else { read_link(line, edit at, convention) }
  command_start = at
  assigned = read_variables(line, edit at, convention)
  arguments = read_arguments(line, edit at, convention)
  if arguments.is_empty() {
    fail :shell_syntax(if assigned.is_empty() { start } else { command_start })
  }

  // Whether another step follows isn't known yet, so that's left to `split_steps`.
  var step = Step { link, variables: assigned, arguments }
  check_variables(step, convention, is_last: true) catch _ { fail :shell_syntax(command_start) }

  step.redirections = read_redirections(line, edit at, convention)
  (step, command_start)
}

fn read_link(line: [u8], edit at: Int, convention: Convention) -> Link fails Flaw {
  proved require convention is not :windows
  proved require is_ready(line, at)
  claim if succeeds { is_ready(line, at) }
  claim if link_in(line[old at..], convention) is some(expected) {
    succeeds
      and result == expected
      and line[at..] == after(line[old at..], sign_of(expected).size, convention)
  } else {
    fails
  }

  link: Link = match line[at..] {
    ['&', '&', ..] => :and_then
    ['|', '|', ..] => :or_else
    ['|', ..] => :pipe
    [';', ..] => :then
    else => fail :shell_syntax(at)
  }

  if not has_link(convention, link) { fail :shell_syntax(at) }
  pass(line, edit at, link.sign.size, convention)
  link
}

fn read_variables(line: [u8], edit at: Int, convention: Convention) -> List<Variable> fails Flaw {
  proved require is_ready(line, at)
  claim if succeeds { is_ready(line, at) }
  claim if variables_in(line[old at..], convention) is some((expected, remaining)) {
    succeeds and variable_pairs(result) == expected and line[at..] == remaining
  } else {
    fails
  }

  var assigned = List<Variable>()
  while convention is not :cmd and variables.name_size(line[at..]) is some(size) {
    spec whole = variables_in(line[old at..], convention)

    invariant if variables_in(line[at..], convention) is some((others, remaining)) {
      whole == (variable_pairs(assigned) + others, remaining)
    } else {
      whole is none
    }

    name = as_text(line[at..at + size])
    at += size

    // The = is read with the value, since after one a shell expands a ~ and starts no comment.
    word = read_word(line, edit at, :posix)
    value = word.trim_prefix("=")
    assigned.push(Variable { name, value })
  }

  assigned
}

// Reads a value or a file's name, which is empty if there's none.
fn read_word(line: [u8], edit at: Int, convention: Convention) -> Text fails Flaw {
  proved require is_ready(line, at)
  claim if succeeds { is_ready(line, at) }
  claim if word_in(line[old at..], convention) is some((expected, remaining)) {
    succeeds and result.bytes == expected and line[at..] == remaining
  } else {
    fails
  }

  size = scanning.part_size(line[at..], shell_of(convention), :word)
  text = line[at..at + size]
  word = (if convention is :cmd {
    cmd.split_file_name(text)
  } else {
    posix.split_word(text)
  }) catch flaw {
    fail problems.moved(flaw, at)
  }

  pass(line, edit at, size, convention)
  as_text(word)
}

fn read_arguments(line: [u8], edit at: Int, convention: Convention) -> List<Text> fails Flaw {
  proved require is_ready(line, at)
  claim if succeeds { is_ready(line, at) }
  claim if command_in(line[old at..], convention) is some((expected, remaining)) {
    succeeds and bytes_of(result) == expected and line[at..] == remaining
  } else {
    fails
  }

  size = scanning.part_size(line[at..], shell_of(convention), :command)
  text = line[at..at + size]
  arguments = split_command(text, convention) catch flaw { fail problems.moved(flaw, at) }
  pass(line, edit at, size, convention)

  // cmd.exe passes on the blanks around an operator, and they'd be part of the last argument.
  if convention is :cmd and at < line.size and cmd.leaves_program_in_quotes(text) {
    fail :shell_syntax(at)
  }

  arguments
}

fn read_redirections(line: [u8], edit at: Int, convention: Convention) -> List<Redirection>
    fails Flaw {
  proved require is_ready(line, at)
  claim if succeeds { is_ready(line, at) }
  claim if redirections_in(line[old at..], convention) is some((expected, remaining)) {
    succeeds and redirection_pairs(result) == expected and line[at..] == remaining
  } else {
    fails
  }

  var redirections = List<Redirection>()
  while read_redirection(line, edit at, convention) is some(redirection) {
    spec whole = redirections_in(line[old at..], convention)

    invariant if redirections_in(line[at..], convention) is some((others, remaining)) {
      whole == (redirection_pairs(redirections) + others, remaining)
    } else {
      whole is none
    }

    redirections.push(redirection)
  }

  redirections
}

fn read_redirection(line: [u8], edit at: Int, convention: Convention) -> Redirection? fails Flaw {
  proved require is_ready(line, at)
  claim if succeeds { is_ready(line, at) }
  claim if size_of_sign(line[old at..]) == 0 {
    succeeds and result is none and at == old at
  } else if redirection_in(line[old at..], convention) is some((expected, remaining)) {
    succeeds
      and result is some(found)
      and redirection_pair(found) == expected
      and line[at..] == remaining
  } else {
    fails
  }

  match line[at..] {
    // Anything else would run on from the 1, as in 2>&12. dash takes even 2>&1>f that way.
    ['2', '>', '&', '1'] | ['2', '>', '&', '1', ' ' | '\t' | '\n' | '&' | '|' | ';', ..] => {
      pass(line, edit at, 4, convention)
      :errors_to_output
    }
    ['2', '>', '>', ..] => :append_errors(read_file(line, edit at, 3, convention))
    ['2', '>', ..] => :errors(read_file(line, edit at, 2, convention))
    ['>', '>', ..] => :append_output(read_file(line, edit at, 2, convention))
    ['>', ..] => :output(read_file(line, edit at, 1, convention))
    ['<', ..] => :input(read_file(line, edit at, 1, convention))
    else => none
  }
}

// Reads a redirection's sign, and returns the name after it.
fn read_file(line: [u8], edit at: Int, sign_size: Int, convention: Convention) -> Text fails Flaw {
  proved require is_ready(line, at) and is_ready(line, at + sign_size) and sign_size >= 0
  claim if succeeds { is_ready(line, at) }
  claim if word_in(after(line[old at..], sign_size, convention), convention)
        is some((expected, remaining))
      and expected.size > 0 {
    succeeds and result.bytes == expected and line[at..] == remaining
  } else {
    fails
  }

  start = at
  pass(line, edit at, sign_size, convention)
  file = read_word(line, edit at, convention)
  if file.is_empty() { fail :shell_syntax(start) }
  file
}

// Moves past `size` bytes, and the blanks after them.
fn pass(line: [u8], edit at: Int, size: Int, convention: Convention) {
  proved require is_ready(line, at) and is_ready(line, at + size) and size >= 0
  claim is_ready(line, at) and line[at..] == after(line[old at..], size, convention)

  at += size
  at += scanning.gap_size(line[at..], shell_of(convention))
}

fn shell_of(convention: Convention) -> scanning.Shell {
  if convention is :cmd { :cmd } else { :posix }
}
