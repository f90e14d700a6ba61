// The line that `join_script` writes for the innermost shell, and what it refuses.

part of argquote

spec fn script_line(steps: [Outline], convention: Convention) -> [u8] {
  steps.flat_map(step => link_text(step.link) + step_text(step, convention))
}

spec fn link_text(link: Link?) -> [u8] {
  given = link else return []
  if given is :then { [';', ' '] } else { [' '] + sign_of(given) + [' '] }
}

spec fn step_text(step: Outline, convention: Convention) -> [u8] {
  variables_text(step.variables, convention)
    + line_of(step.words, convention)
    + redirections_text(step.redirections, convention)
}

spec fn variables_text(assigned: [Pair], convention: Convention) -> [u8] {
  assigned.flat_map(variable => variable.key + ['='] + word_text(variable.text, convention) + [' '])
}

spec fn redirections_text(redirections: [Pair], convention: Convention) -> [u8] {
  redirections.flat_map(redirection => redirection_text(redirection, convention))
}

spec fn redirection_text(redirection: Pair, convention: Convention) -> [u8] {
  if redirection.text.size == 0 { return [' '] + redirection.key }
  [' '] + redirection.key + [' '] + word_text(redirection.text, convention)
}

// A value or a file's name is written like a later argument, or under :cmd like a program's name.
spec fn word_text(word: [u8], convention: Convention) -> [u8] {
  match convention {
    :posix => posix.written(word, false, none)
    :posix_double => posix.written(word, false, :double)
    :windows | :cmd => windows.written(word, true, :through_cmd)
  }
}

spec fn can_carry_script(steps: [Outline], convention: Convention) -> Bool {
  can_carry_steps(steps, convention) and confines_variables(steps)
}

// No step can see the variables of one before it.
spec fn confines_variables(steps: [Outline]) -> Bool {
  every index in 0..steps.size - 1 { not leaves_variables_set(steps[index]) }
}

spec fn leaves_variables_set(step: Outline) -> Bool {
  step.variables.size > 0 and variables.would_be_kept(step.words)
}

spec fn can_carry_steps(steps: [Outline], convention: Convention) -> Bool {
  every index, step in steps {
    can_link(step.link, index == 0, convention) and can_carry_step(step, convention)
  }
}

spec fn can_link(link: Link?, is_first: Bool, convention: Convention) -> Bool {
  if is_first { return link is none }
  match convention {
    :posix | :posix_double => link is not none
    :cmd => link is some(:and_then | :or_else)
    :windows => false
  }
}

spec fn can_carry_step(step: Outline, convention: Convention) -> Bool {
  can_set(step.variables, step.words, convention)
    and step.words.size > 0
    and can_carry(convention, step.words)
    and every redirection in step.redirections { can_redirect(redirection, convention) }
}

spec fn can_redirect(redirection: Pair, convention: Convention) -> Bool {
  file = redirection.text
  if convention is :windows or file.has(0) { return false }
  if convention is :cmd and (file.has('"') or not cmd.is_quotable(file)) { return false }
  match redirection.key {
    ['<'] | ['>'] | ['>', '>'] | ['2', '>'] | ['2', '>', '>'] => file.size > 0
    ['2', '>', '&', '1'] => file.size == 0
    else => false
  }
}

proof fn begins_with_no_option(step: Outline, convention: Convention) {
  claim if can_carry_step(step, convention) {
    step_text(step, convention).first() is some(first) and first is not '-' | '+'
  }

  if step.variables.size > 0 {
    prove step.variables == [step.variables[0]] + step.variables[1..]
  }
}
