// What's proved of several calls together. What's proved of one call is at its top.

part of argquote

// Splitting a joined line gives back the original arguments, through every layer.
pub proof fn splits_back(arguments: [Text], convention: Convention, through: [Layer]) {
  claim if join(arguments, convention, through) returns line {
    split(line, convention, through) == arguments
  }
}

// In a line that splits, and so in any joined line, no layer that takes arguments finds an option
// or a variable where the next program should be.
pub proof fn layers_find_a_program(
  line: Str,
  convention: Convention,
  through: [Layer],
  depth: Int,
) {
  require 0 <= depth < through.size, through[depth].takes_arguments

  spec layer = through[depth]
  claim if split(line, convention, through) returns _ {
    split(line, layer.convention, through[..depth]) returns words
      and words.get(layer.command.size) is some(next)
      and next.get(0) is not some('-' | '+')
      and not next.has('=')
  }

  reads_outer_layers(line.bytes, convention, through, depth)
}

// In the same lines, a Windows command after such a layer is one that `join` would carry alone.
pub proof fn layers_hide_nothing(line: Str, convention: Convention, through: [Layer], depth: Int) {
  require 0 <= depth < through.size, through[depth].takes_arguments

  spec own = convention_at(depth + 1, convention, through)
  claim if own is :windows | :cmd and split(line, convention, through) returns _ {
    split(line, own, through[..depth + 1]) returns command and can_carry(own, bytes_of(command))
  }

  reads_outer_layers(line.bytes, convention, through, depth)
}

// Through ordinary layers, a command is only refused if one of the commands would be by itself, if
// cmd.exe would meet a % or a line break further in, or if a layer that may be a batch file would
// find an operator outside quotes in the line that it's given.
pub proof fn layers_refuse_nothing_more(
  arguments: [Text],
  convention: Convention,
  through: [Layer],
) {
  require every layer in through { is_ordinary(layer) }

  spec words = bytes_of(arguments)
  claim can_nest(words, convention, through)
    == (can_carry(convention, words) and every depth, layer in through {
      can_carry(layer.convention, bytes_of(layer.command))
        and not (layer.convention is :cmd and holds_what_cmd_refuses(words, through[depth + 1..]))
        and not (layer.convention is :cmd
          and rereading.exposes_operator(
            bytes_of(layer.command) + [nested_line(words, convention, through[depth + 1..])]
          ))
    })

  if through.size > 0 {
    nests_in_outermost(words, convention, through)
    layers_refuse_nothing_more(arguments, convention, through[1..])
    nesting_keeps_bytes(words, convention, through[1..])
    rereading.stays_exposed(
      bytes_of(through[0].command),
      nested_line(words, convention, through[1..]),
    )
  }
}

// Under POSIX, layers of both kinds refuse only a NUL, or anything but a program's name after a
// layer that takes arguments.
pub proof fn posix_layers_refuse_nothing_more(
  arguments: [Text],
  convention: Convention,
  through: [Layer],
) {
  require convention is :posix | :posix_double
  require every layer in through { layer.convention is :posix | :posix_double }

  spec words = bytes_of(arguments)
  claim if is_free_of_nul(words, through) and has_programs(words, convention, through) {
    can_nest(words, convention, through)
  } by {
    nests_under_posix(words, convention, through)
  }
}

// ## Scripts

// Splitting a joined script gives back exactly its steps, through every layer.
pub proof fn script_splits_back(steps: [Step], convention: Convention, through: [Layer]) {
  claim if join_script(steps, convention, through) returns line {
    split_script(line, convention, through) == steps
  }
}

// One step with only arguments is joined, or refused, as those arguments are.
pub proof fn one_step_is_a_command(step: Step, convention: Convention, through: [Layer]) {
  require step.link is none, step.variables.size == 0, step.redirections.size == 0
  require step.arguments.size > 0

  spec words = bytes_of(step.arguments)
  claim nested_script(outlines([step]), convention, through)
    == nested_line(words, convention, through)
  claim can_nest_script(outlines([step]), convention, through)
    == can_nest(words, convention, through)
}
