// What's refused in a script's steps, and which part is blamed.

part of argquote

// What's wrong with a step.
data Fault { part: Part, position: Int, reason: Reason }

// Fails at the first part of a step that can't be carried, in the order that they're written.
fn check_step(steps: [Step], index: Int, convention: Convention, through: [Layer])
    fails ScriptRefused {
  proved require 0 <= index < steps.size
  spec given = outline(steps[index])
  claim if has_own_line(through) {
    succeeds
      == (can_link(given.link, index == 0, convention)
        and can_carry_step(given, convention)
        and (index == steps.size - 1 or not leaves_variables_set(given)))
  }

  // No shell reads a script after a layer that takes arguments, just as none does under :windows.
  // A link, a variable or a redirection would be acted on further out, or be passed on as text.
  syntax: Convention = if ends_in_arguments(through) { :windows } else { convention }
  step = steps[index]
  {
    check_link(step.link, index == 0, syntax)
    check_variables(step, syntax, is_last: index == steps.size - 1)
    check_arguments(step.arguments, convention, through)
    check_redirections(step.redirections, syntax)
  } catch fault {
    Fault { part, position, reason } = fault
    fail ScriptRefused { layer: through.size, step: index, part, position, reason }
  }
}

fn check_link(link: Link?, is_first: Bool, convention: Convention) fails Fault {
  claim succeeds == can_link(link, is_first, convention)

  if link_refusal(link, is_first, convention) is some(reason) {
    fail Fault { part: :link, position: 0, reason }
  }
}

fn link_refusal(link: Link?, is_first: Bool, convention: Convention) -> Reason? {
  given = link else return if is_first { none } else { :missing_link }
  if is_first { return :link_on_first_step }
  if has_link(convention, given) { none } else { :not_in_convention }
}

table has_link(convention: Convention, link: Link) -> Bool {
  :posix or :posix_double | _                     => true
  :cmd                    | :and_then or :or_else => true
  _                       | _                     => false
}

// How far a shell may let a step's variables reach: to its program alone, into the shell itself, or
// from there to later steps.
type Reach = program | shell | later_steps

fn Step.reach(self, is_last: Bool) -> Reach {
  claim (result is not :program) == leaves_variables_set(outline(self))
  claim (result is :later_steps) == (leaves_variables_set(outline(self)) and not is_last)

  if @variables.is_empty() or not variables.are_kept_by(@arguments) { return :program }
  if is_last { :shell } else { :later_steps }
}

fn check_variables(step: Step, convention: Convention, is_last: Bool) fails Fault {
  claim succeeds
    == (can_set(variable_pairs(step.variables), bytes_of(step.arguments), convention)
      and (is_last or not leaves_variables_set(outline(step))))

  reach = step.reach(is_last)
  for position, variable in step.variables {
    if variable_refusal(variable, reach, convention) is some(reason) {
      fail Fault { part: :variable, position, reason }
    }
  }
}

fn variable_refusal(variable: Variable, reach: Reach, convention: Convention) -> Reason? {
  claim (result is none)
    == (can_set_one(variable.name.bytes, variable.value.bytes, reach is not :program, convention)
      and reach is not :later_steps)

  if convention is :windows | :cmd { return :not_in_convention }
  if variable.name.has('\0') or variable.value.has('\0') { return :nul_byte }
  if not variables.is_name(variable.name) { return :invalid_name }
  if reach is not :program and variables.is_evaluated(variable.name, variable.value) {
    return :evaluated_by_bash
  }

  if variables.is_reserved(variable.name) { return :reserved_name }
  if reach is :later_steps { :outlasts_step } else { none }
}

fn check_arguments(arguments: [Text], convention: Convention, through: [Layer]) fails Fault {
  spec words = bytes_of(arguments)
  claim if has_own_line(through) {
    succeeds == (words.size > 0 and can_carry(convention, words))
  }

  if arguments.is_empty() {
    fail Fault { part: :argument, position: 0, reason: :no_arguments }
  }

  if not ends_in_arguments(through) {
    check_command(arguments, convention) catch bad {
      fail Fault { part: :argument, position: bad.position, reason: bad.reason }
    }

    return
  }

  // They're judged with the layers that share their line. A fault in one of those isn't the step's.
  _ = join_line(arguments, convention, through) catch refused {
    if refused.layer == through.size {
      fail Fault { part: :argument, position: refused.argument, reason: refused.reason }
    }
  }
}

fn check_redirections(redirections: [Redirection], convention: Convention) fails Fault {
  claim succeeds == every pair in redirection_pairs(redirections) { can_redirect(pair, convention) }

  for position, redirection in redirections {
    if redirection_refusal(redirection, convention) is some(reason) {
      fail Fault { part: :redirection, position, reason }
    }
  }
}

fn redirection_refusal(redirection: Redirection, convention: Convention) -> Reason? {
  claim (result is none) == can_redirect(redirection_pair(redirection), convention)

  if convention is :windows { return :not_in_convention }
  file = try redirection.file()
  if file.is_empty() { return :empty_file_name }
  if file.has('\0') { return :nul_byte }
  if convention is not :cmd { return none }
  cmd.refusal(file, false) else if file.has('"') { Reason.quote_in_file_name } else { none }
}
