// Why a joined script is read back. Each part is read back whatever follows it.

part of argquote

// What `write_command` says of a command's line.
spec fn reads_back(words: [List<u8>], convention: Convention) -> Bool {
  line = line_of(words, convention)
  words_in(line, convention) == words and not (convention is :cmd and cmd.has_open_argument(line))
}

// What may follow a step in a joined line: nothing, or a link.
spec fn ends_step(more: [u8], convention: Convention) -> Bool {
  more.size == 0 or (convention is not :cmd and more[0] == ';') or more is [' ', '&' | '|', ..]
}

proof fn reads_script(steps: [Outline], convention: Convention) {
  require can_carry_script(steps, convention)
  require every step in steps { reads_back(step.words, convention) }
  claim script_in(script_line(steps, convention), convention) == steps

  has_no_nul(steps, convention)
  if steps.size > 0 {
    more = script_line(steps[1..], convention)
    prove steps == [steps[0]] + steps[1..]
    prove script_line(steps, convention) == step_text(steps[0], convention) + more
    if convention is :windows {
      prove steps.size == 1 by {
        if steps.size > 1 { prove can_link(steps[1].link, false, convention) }
      }

      prove steps[0].variables.size == 0 and steps[0].redirections.size == 0
    } else {
      reads_linked_steps(steps[1..], convention)
      reads_step(steps[0], more, convention)
    }
  }
}

proof fn reads_linked_steps(steps: [Outline], convention: Convention) {
  require convention is not :windows
  require every step in steps {
    can_link(step.link, false, convention)
      and can_carry_step(step, convention)
      and reads_back(step.words, convention)
  }

  spec line = script_line(steps, convention)
  claim ends_step(line, convention)
  claim steps_in(after(line, 0, convention), false, convention) == steps

  if steps.size > 0 {
    more = script_line(steps[1..], convention)
    prove steps == [steps[0]] + steps[1..]
    reads_linked_steps(steps[1..], convention)
    reads_linked_step(steps[0], more, convention)
  }
}

proof fn reads_linked_step(step: Outline, more: [u8], convention: Convention) {
  require convention is not :windows, can_link(step.link, false, convention)
  require can_carry_step(step, convention),
    reads_back(step.words, convention),
    ends_step(more, convention)

  spec line = link_text(step.link) + step_text(step, convention) + more
  claim ends_step(line, convention) and after(line, 0, convention).size > 0
  claim step_in(after(line, 0, convention), false, convention) == (step, after(more, 0, convention))

  reads_step(step, more, convention)
  if step.link is some(link) {
    text = step_text(step, convention) + more
    reads_link(link, text, convention)
  }
}

proof fn reads_link(link: Link, text: [u8], convention: Convention) {
  require can_link(link, false, convention), scanning.begins_word(text, shell_of(convention))

  spec rest = after(link_text(link) + text, 0, convention)
  claim link_in(rest, convention) == link and after(rest, sign_of(link).size, convention) == text
}

proof fn reads_step(step: Outline, more: [u8], convention: Convention) {
  require convention is not :windows, can_carry_step(step, convention)
  require reads_back(step.words, convention), ends_step(more, convention)

  spec line = step_text(step, convention) + more
  claim scanning.begins_word(line, shell_of(convention))
  claim unlinked_step_in(line, convention)
    == (Outline { ..step, link: none }, after(more, 0, convention))

  tail = redirections_text(step.redirections, convention) + more
  command = line_of(step.words, convention) + tail
  reads_redirections(step.redirections, more, convention)
  reads_command(step.words, tail, convention)
  reads_variables(step.variables, step.words, command, convention)
}

proof fn reads_variables(
  assigned: [Pair],
  words: [List<u8>],
  command: [u8],
  convention: Convention,
) {
  require can_set(assigned, words, convention), scanning.begins_word(command, shell_of(convention))
  require convention is :cmd or variables.size_of_name(command) is none

  spec line = variables_text(assigned, convention) + command
  claim scanning.begins_word(line, shell_of(convention))
  claim variables_in(line, convention) == (assigned, command)

  if assigned.size > 0 {
    name = assigned[0].key
    others = variables_text(assigned[1..], convention) + command
    value = ['='] + word_text(assigned[0].text, convention) + ([' '] + others)
    prove line == name + value
    reads_variables(assigned[1..], words, command, convention)
    variables.finds_name(name, value)
    reads_value(assigned[0].text, others, convention)
  }
}

proof fn reads_value(value: [u8], others: [u8], convention: Convention) {
  require convention is :posix | :posix_double,
    not value.has(0),
    scanning.begins_word(others, :posix)

  spec text = ['='] + word_text(value, convention)
  claim word_in(text + ([' '] + others), :posix) == (['='] + value, others)

  posix.reads_word(['='], value, if convention is :posix { none } else { :double })
  scanning.stops_after(text, [' '] + others, :posix, :word)
  prove (text + ([' '] + others))[..text.size] == text
  prove (text + ([' '] + others))[text.size..] == [' '] + others
}

proof fn reads_command(words: [List<u8>], more: [u8], convention: Convention) {
  require convention is not :windows, words.size > 0, can_carry(convention, words)
  require reads_back(words, convention), scanning.is_joint(more, shell_of(convention))

  spec text = line_of(words, convention)
  claim scanning.begins_word(text + more, shell_of(convention))
  claim convention is :cmd or variables.size_of_name(text + more) is none
  claim command_in(text + more, convention) == (words, after(more, 0, convention))

  if convention is :cmd {
    cmd.writes_whole_command(words)
  } else {
    quote: posix.Quote? = if convention is :posix { none } else { :double }
    posix.writes_whole_command(words, quote)
    variables.sets_nothing(words, quote, more)
  }

  scanning.stops_after(text, more, shell_of(convention), :command)
}

proof fn reads_redirections(redirections: [Pair], more: [u8], convention: Convention) {
  require every redirection in redirections { can_redirect(redirection, convention) }
  require ends_step(more, convention)

  spec line = redirections_text(redirections, convention) + more
  claim scanning.is_joint(line, shell_of(convention))
  claim redirections_in(after(line, 0, convention), convention)
    == (redirections, after(more, 0, convention))

  if redirections.size > 0 {
    others = redirections_text(redirections[1..], convention) + more
    prove line == redirection_text(redirections[0], convention) + others
    reads_redirections(redirections[1..], more, convention)
    reads_redirection(redirections[0], others, convention)
  }
}

proof fn reads_redirection(redirection: Pair, more: [u8], convention: Convention) {
  require can_redirect(redirection, convention), scanning.is_joint(more, shell_of(convention))

  spec line = redirection_text(redirection, convention) + more
  spec rest = after(line, 0, convention)
  claim scanning.is_joint(line, shell_of(convention)) and size_of_sign(rest) > 0
  claim redirection_in(rest, convention) == (redirection, after(more, 0, convention))

  sign = redirection.key
  tail = if redirection.text.size == 0 {
    more
  } else {
    [' '] + (word_text(redirection.text, convention) + more)
  }

  prove rest == sign + tail
  prove size_of_sign(rest) == sign.size
  if redirection.text.size > 0 { reads_file(redirection.text, more, convention) }
}

proof fn reads_file(file: [u8], more: [u8], convention: Convention) {
  require convention is not :windows, not file.has(0), scanning.is_joint(more, shell_of(convention))
  require convention is not :cmd or (not file.has('"') and cmd.is_quotable(file))

  spec text = word_text(file, convention)
  claim word_in(after([' '] + (text + more), 0, convention), convention)
    == (file, after(more, 0, convention))

  if convention is :cmd {
    cmd.reads_file_name(file)
  } else {
    posix.reads_word([], file, if convention is :posix { none } else { :double })
  }

  scanning.stops_after(text, more, shell_of(convention), :word)
  prove after([' '] + (text + more), 0, convention) == text + more
}

proof fn has_no_nul(steps: [Outline], convention: Convention) {
  require every step in steps { can_carry_step(step, convention) }
  claim not script_line(steps, convention).has(0)

  if steps.last() is some(step) {
    has_no_nul(steps[..steps.size - 1], convention)
    line_keeps(step.words, convention, 0)
    prove every pair in step.variables + step.redirections {
      not word_text(pair.text, convention).has(0)
    } by {
      word_keeps_nul(pair.text, convention)
    }

    prove not variables_text(step.variables, convention).has(0)
    prove not redirections_text(step.redirections, convention).has(0)
  }
}

proof fn word_keeps_nul(word: [u8], convention: Convention) {
  claim word_text(word, convention).has(0) == word.has(0)

  posix.line_keeps([[], word], none, 0)  // The word is written as a second argument is.
}

// Steps are the same if their outlines are.
proof fn outlines_differ(first: [Step], second: [Step]) {
  about outlines(first), outlines(second)
  claim if outlines(first) == outlines(second) { first == second }
}
