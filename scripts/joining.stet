// Writes the line that the innermost shell reads.

part of argquote

// What's wrong with a step.
data Fault { part: Part, position: Int, reason: Reason }

fn join_steps(steps: [Step], convention: Convention, depth: Int) -> Text fails ScriptRefused {
  claim succeeds == can_carry_script(outlines(steps), convention)
  claim if succeeds { result.bytes == script_line(outlines(steps), convention) }
  claim if succeeds { script_in(result.bytes, convention) == outlines(steps) }
  claim if succeeds { result.bytes.first() is not some('-' | '+') }

  var line = ""
  for index, step in steps {
    invariant can_carry_steps(outlines(steps)[..index], convention)
    invariant every done in 0..min(index, steps.size - 1) {
      not leaves_variables_set(outlines(steps)[done])
    }

    // The line so far is that of the steps so far.
    invariant line.bytes == script_line(outlines(steps)[..index], convention)

    put_step(edit line, step, index == 0, index == steps.size - 1, convention) catch fault {
      Fault { part, position, reason } = fault
      fail ScriptRefused { layer: depth, step: index, part, position, reason }
    }
  }

  proof reads_script(outlines(steps), convention)
  line
}

// Joins a script whose innermost layer takes arguments. Any link, variable or redirection would be
// acted on by the shell outside that layer, or be passed to the program as text.
fn join_without_shell(steps: [Step], convention: Convention, through: [Layer]) -> Text
    fails ScriptRefused {
  layer = through.size
  step = steps.first()
    else fail ScriptRefused { layer, step: 0, part: :argument, position: 0, reason: :no_arguments }
  if step.link is not none {
    fail ScriptRefused { layer, step: 0, part: :link, position: 0, reason: :link_on_first_step }
  }

  if not step.variables.is_empty() {
    fail ScriptRefused { layer, step: 0, part: :variable, position: 0, reason: :not_in_convention }
  }

  if step.redirections.is_empty() and steps.size == 1 {
    return join(step.arguments, convention, through) catch refused { fail in_first_step(refused) }
  }

  // The step's arguments come before the rest, so a fault in them is blamed first.
  _ = join_line(step.arguments, convention, through) catch refused {
    if refused.layer == layer { fail in_first_step(refused) }
  }

  if not step.redirections.is_empty() {
    fail ScriptRefused {
      layer,
      step: 0,
      part: :redirection,
      position: 0,
      reason: :not_in_convention,
    }
  }

  reason: Reason = if steps[1].link is none { :missing_link } else { :not_in_convention }
  fail ScriptRefused { layer, step: 1, part: :link, position: 0, reason }
}

fn in_first_step(refused: Refused) -> ScriptRefused {
  Refused { layer, argument, reason } = refused
  ScriptRefused { layer, step: 0, part: :argument, position: argument, reason }
}

fn put_step(edit line: Text, step: Step, is_first: Bool, is_last: Bool, convention: Convention)
    fails Fault {
  spec text = link_text(step.link) + step_text(outline(step), convention)
  claim succeeds
    == (can_link(step.link, is_first, convention)
      and can_carry_step(outline(step), convention)
      and (is_last or not leaves_variables_set(outline(step))))
  claim if succeeds { line.bytes == (old line).bytes + text }
  claim if succeeds { reads_back(bytes_of(step.arguments), convention) }
  claim if succeeds { text.size > 0 and text[0] is not '-' | '+' }

  proof begins_with_no_option(outline(step), convention)
  put_link(edit line, step.link, is_first, convention)
  put_variables(edit line, step, is_last, convention)
  put_arguments(edit line, step.arguments, convention)
  put_redirections(edit line, step.redirections, convention)
}

fn put_link(edit line: Text, link: Link?, is_first: Bool, convention: Convention) fails Fault {
  claim succeeds == can_link(link, is_first, convention)
  claim if succeeds { line.bytes == (old line).bytes + link_text(link) }

  if link_refusal(link, is_first, convention) is some(reason) {
    fail Fault { part: :link, position: 0, reason }
  }

  written = link else return
  if written is not :then { line.push(' ') }
  line.add(written.sign)
  line.push(' ')
}

fn link_refusal(link: Link?, is_first: Bool, convention: Convention) -> Reason? {
  given = link else return if is_first { none } else { :missing_link }
  if is_first { return :link_on_first_step }
  if has_link(convention, given) { none } else { :not_in_convention }
}

table has_link(convention: Convention, link: Link) -> Bool {
  :posix or :posix_double | _                     => true
  :cmd                    | :and_then or :or_else => true
  _                       | _                     => false
}

fn put_variables(edit line: Text, step: Step, is_last: Bool, convention: Convention) fails Fault {
  spec pairs = variable_pairs(step.variables)
  claim succeeds
    == (can_set(pairs, bytes_of(step.arguments), convention)
      and (is_last or not leaves_variables_set(outline(step))))
  claim if succeeds {
    line.bytes == (old line).bytes + variables_text(pairs, convention)
  }

  is_kept = step.keeps_variables()
  for position, variable in step.variables {
    if variable_refusal(variable, is_kept, convention) is some(reason) {
      fail Fault { part: :variable, position, reason }
    }

    if is_kept and not is_last {
      fail Fault { part: :variable, position, reason: :outlasts_step }
    }

    line.add(variable.name)
    line.push('=')
    line.add(join_word(variable.value, convention))
    line.push(' ')
  }
}

fn variable_refusal(variable: Variable, is_kept: Bool, convention: Convention) -> Reason? {
  claim (result is none)
    == can_set_one(variable.name.bytes, variable.value.bytes, is_kept, convention)

  if convention is :windows | :cmd { return :not_in_convention }
  if variable.name.has('\0') or variable.value.has('\0') { return :nul_byte }
  if not variables.is_name(variable.name) { return :invalid_name }
  if is_kept and variables.is_evaluated(variable.name, variable.value) { return :evaluated_by_bash }
  if variables.is_reserved(variable.name) { :reserved_name } else { none }
}

fn put_arguments(edit line: Text, arguments: [Text], convention: Convention) fails Fault {
  spec words = bytes_of(arguments)
  claim succeeds == (words.size > 0 and can_carry(convention, words))
  claim if succeeds { line.bytes == (old line).bytes + line_of(words, convention) }
  claim if succeeds { reads_back(words, convention) }

  if arguments.is_empty() {
    fail Fault { part: :argument, position: 0, reason: :no_arguments }
  }

  command = join_command(arguments, convention) catch bad {
    fail Fault { part: :argument, position: bad.position, reason: bad.reason }
  }

  line.add(command)
}

fn put_redirections(edit line: Text, redirections: [Redirection], convention: Convention)
    fails Fault {
  spec pairs = redirection_pairs(redirections)
  claim succeeds == every pair in pairs { can_redirect(pair, convention) }
  claim if succeeds {
    line.bytes == (old line).bytes + redirections_text(pairs, convention)
  }

  for position, redirection in redirections {
    invariant line.bytes == (old line).bytes + redirections_text(pairs[..position], convention)

    if redirection_refusal(redirection, convention) is some(reason) {
      fail Fault { part: :redirection, position, reason }
    }

    line.push(' ')
    line.add(redirection.sign())
    if redirection.file() is some(file) {
      line.push(' ')
      line.add(join_word(file, convention))
    }
  }
}

fn redirection_refusal(redirection: Redirection, convention: Convention) -> Reason? {
  claim (result is none) == can_redirect(redirection_pair(redirection), convention)

  if convention is :windows { return :not_in_convention }
  file = try redirection.file()
  if file.is_empty() { return :empty_file_name }
  if file.has('\0') { return :nul_byte }
  if convention is not :cmd { return none }
  cmd.refusal(file, false) else if file.has('"') { Reason.quote_in_file_name } else { none }
}

// Returns a value or a file's name, as it's written.
fn join_word(word: Str, convention: Convention) -> Text {
  proved require not word.has(0) and not (convention is :windows | :cmd and word.has('"'))
  claim result.bytes == word_text(word.bytes, convention)

  as_text(match convention {
    :posix => posix.join_word(word, none)
    :posix_double => posix.join_word(word, :double)
    :windows | :cmd => windows.join([word], :through_cmd)
  })
}
