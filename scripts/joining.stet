// Writes the line that the innermost shell reads.

part of argquote

fn join_steps(steps: [Step], convention: Convention, through: [Layer]) -> Text fails ScriptRefused {
  proved require has_own_line(through)
  claim succeeds == can_carry_script(outlines(steps), convention)
  claim if succeeds { result.bytes == script_line(outlines(steps), convention) }
  claim if succeeds { script_in(result.bytes, convention) == outlines(steps) }
  claim if succeeds { result.bytes.first() is not some('-' | '+') }

  var line = ""
  for index, step in steps {
    // The steps so far can be carried, and none leaves variables for a later one.
    invariant can_carry_steps(outlines(steps)[..index], convention)
    invariant every done in 0..min(index, steps.size - 1) {
      not leaves_variables_set(outlines(steps)[done])
    }

    // The line so far is that of the steps so far.
    invariant line.bytes == script_line(outlines(steps)[..index], convention)

    check_step(steps, index, convention, through)
    put_step(edit line, step, convention)
  }

  proof reads_script(outlines(steps), convention)
  line
}

// Joins a script whose innermost layer takes arguments, so that no shell reads it.
fn join_without_shell(steps: [Step], convention: Convention, through: [Layer]) -> Text
    fails ScriptRefused {
  if steps is [step] and step.has_only_arguments() {
    return join(step.arguments, convention, through) catch refused { fail in_first_step(refused) }
  }

  // Any other script has a part at fault, unless it has no steps.
  for index in 0..steps.size { check_step(steps, index, convention, through) }
  fail in_first_step(Refused { layer: through.size, argument: 0, reason: :no_arguments })
}

fn in_first_step(refused: Refused) -> ScriptRefused {
  Refused { layer, argument, reason } = refused
  ScriptRefused { layer, step: 0, part: :argument, position: argument, reason }
}

fn put_step(edit line: Text, step: Step, convention: Convention) {
  proved require can_carry_step(outline(step), convention)
  spec text = link_text(step.link) + step_text(outline(step), convention)
  claim line.bytes == (old line).bytes + text
  claim reads_back(bytes_of(step.arguments), convention)
  claim text.size > 0 and text[0] is not '-' | '+'

  proof begins_with_no_option(outline(step), convention)
  put_link(edit line, step.link)
  put_variables(edit line, step, convention)
  line.add(write_command(step.arguments, convention))
  put_redirections(edit line, step.redirections, convention)
}

fn put_link(edit line: Text, link: Link?) {
  claim line.bytes == (old line).bytes + link_text(link)

  written = link else return
  if written is not :then { line.push(' ') }
  line.add(written.sign)
  line.push(' ')
}

fn put_variables(edit line: Text, step: Step, convention: Convention) {
  spec pairs = variable_pairs(step.variables)
  proved require can_set(pairs, bytes_of(step.arguments), convention)
  claim line.bytes == (old line).bytes + variables_text(pairs, convention)

  for variable in step.variables {
    line.add(variable.name)
    line.push('=')
    line.add(join_word(variable.value, convention))
    line.push(' ')
  }
}

fn put_redirections(edit line: Text, redirections: [Redirection], convention: Convention) {
  spec pairs = redirection_pairs(redirections)
  proved require every pair in pairs { can_redirect(pair, convention) }
  claim line.bytes == (old line).bytes + redirections_text(pairs, convention)

  for redirection in redirections {
    line.push(' ')
    line.add(redirection.sign())
    if redirection.file() is some(file) {
      line.push(' ')
      line.add(join_word(file, convention))
    }
  }
}

// Returns a value or a file's name, as it's written.
fn join_word(word: Str, convention: Convention) -> Text {
  proved require not word.has(0) and not (convention is :windows | :cmd and word.has('"'))
  claim result.bytes == word_text(word.bytes, convention)

  as_text(match convention {
    :posix => posix.join_word(word, none)
    :posix_double => posix.join_word(word, :double)
    :windows | :cmd => windows.join([word], :through_cmd)
  })
}
