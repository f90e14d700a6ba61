// Joins arguments or a script into a command line, and splits a line back. A line may be nested in
// other commands, each with its own quoting convention. Nothing here runs anything.

pub module

must only panic explicitly

part lines/layers, lines/following, lines/commands, lines/refusals
part scripts/steps, scripts/refusals, scripts/joining, scripts/splitting
part claims/laws, claims/terms
part proofs/argquote, proofs/sharing
part scripts/proofs/reading, scripts/proofs/writing, scripts/proofs/round_trip
part scripts/proofs/operators

import ./conventions/cmd
import ./conventions/posix
import ./conventions/problems
import ./conventions/rereading
import ./conventions/scanning
import ./conventions/variables
import ./conventions/windows
import ./conventions/words { bytes_of, looks_like_option }

// The rules by which a line is written and read.
pub type Convention =
  // A POSIX shell, such as dash or bash, with single quotes where they'll do: 'my file'
  | posix
  // The same shells, with double quotes and backslashes only: "say \"hi\""
  | posix_double
  // A Windows program that's started directly, with no shell: "C:\my files\\"
  | windows
  // A Windows program that's started by cmd.exe, with carets where it needs them: "\"a^&b\""
  | cmd

// A command that runs another. It takes a whole line as its last argument, as `ssh web1` and
// `sh -c` do, unless it's marked as taking arguments.
pub data Layer {
  // The convention of whatever reads this command, and not of the line that it passes on.
  convention: Convention,
  // The arguments that come before the nested command.
  command: List<Text>,
  // The nested command's arguments follow these, as after `sudo -u app` or `docker exec db`.
  // They're all written as one command, in this convention. If the nested command's own is
  // :windows or :cmd, what that can't carry is refused too.
  takes_arguments: Bool = false,
}

pub type Reason = problems.Reason
pub type Flaw = problems.Flaw

// An argument that can't be carried. Both numbers start at 0. Layers are counted from the outside,
// and the innermost command comes last. If a layer takes a line, that's its last argument.
pub data Refused { layer: Int, argument: Int, reason: Reason }

// The message leaves out the argument itself, which may be a secret.
pub Refused is Shown {
  fn text(self) -> LogLine {
    "can't carry argument {@argument} of layer {@layer}: {@reason}"
  }
}

// A line that can't be split. Layers are counted as in `Refused`. If several share a line that
// can't be read, the outermost is blamed.
pub data Unreadable { layer: Int, flaw: Flaw }

pub Unreadable is Shown {
  fn text(self) -> LogLine { "can't split layer {@layer}: {@flaw}" }
}

// Returns a line that carries these arguments, of which the first names the program. They're quoted
// by `convention`, and then nested in the layers of `through`, which lists the outermost first.
export fn join(arguments: [Text], convention: Convention, through: [Layer] = []) -> Text
    fails Refused uses nothing {
  claim if succeeds {
    arguments_in(result.bytes, convention, through) == bytes_of(arguments)
  }

  // Each layer's line is written by its own convention, which leaves bare exactly what's safe.
  claim if succeeds {
    result.bytes == nested_line(bytes_of(arguments), convention, through)
  }

  // No layer's shell finds anything in its line to expand or to run.
  claim if succeeds { is_literal_throughout(result.bytes, convention, through) }

  // No command can take this line for one of its options. `nested_line` says so of those inside it.
  claim if succeeds { result.bytes.first() is not some('-' | '+') }

  // What a layer can't carry is refused, and nothing else is.
  claim succeeds == can_nest(bytes_of(arguments), convention, through)

  spec words = bytes_of(arguments)
  spec whole = nested_line(words, convention, through)
  proof reads_shared_line(whole, convention, through)
  var line = join_line(arguments, convention, through)
  for depth, layer in reverse through {
    spec outer = around_line(through[..depth])

    invariant wrapped(line.bytes, outer) == whole
    invariant can_wrap(line.bytes, outer) == can_nest(words, convention, through)
    invariant line.bytes.first() is not some('-' | '+')
    invariant if innermost_line(whole, outer) == line.bytes {
      arguments_in(whole, convention, through) == words
    }

    if not layer.takes_arguments {
      // Reading the whole line as far as this layer comes to reading just the line that it's on.
      proof reads_shared_line(whole, layer.convention, through[..depth])
      line = join_line(layer.command + [line], layer.convention, through[..depth])
    }
  }

  line
}

// Undoes `join`, and reads lines that were quoted in other ways too. It fails if a line is
// malformed, if a shell would do more with it than remove its quoting, or if a layer isn't its
// command followed by what it takes. That's one line, which mustn't begin with - or + as an option
// does, or else at least one argument, the first of which mustn't either, or have a =.
export fn split(line: Str, convention: Convention, through: [Layer] = []) -> List<Text>
    fails Unreadable uses nothing {
  spec whole = arguments_in(line.bytes, convention, through)
  claim if whole is some(expected) { succeeds and bytes_of(result) == expected } else { fails }
  claim if succeeds { is_literal_throughout(line.bytes, convention, through) }

  // No layer could take the line that it's given for one of its own options.
  claim if succeeds { nests_no_option(line.bytes, through) }

  // It never returns arguments that `join` would refuse to write on their line.
  claim if succeeds { can_share(bytes_of(result), convention, through) }

  // With these, the round trip doesn't have to suppose that it returns.
  claim terminates
  claim never panics

  var nested: Text = line
  for depth, layer in through {
    invariant innermost_line(line.bytes, around_line(through[..depth])) == nested.bytes

    proof reads_outer_layers(line.bytes, convention, through, depth)
    proof reads_shared_line(line.bytes, layer.convention, through[..depth])
    if not layer.takes_arguments {
      nested = line_given_to(layer, split_line(nested, layer.convention, through[..depth]), depth)
    }
  }

  split_line(nested, convention, through)
}

// ## Scripts

// Returns a line that the innermost shell reads as these steps. They're written by `convention`,
// and then nested in the layers of `through`, as in `join`. If the innermost layer takes arguments,
// no shell reads the script, so it has to be one step with only arguments.
export fn join_script(steps: [Step], convention: Convention, through: [Layer] = []) -> Text
    fails ScriptRefused uses nothing {
  spec script = script_line(outlines(steps), convention)
  claim if succeeds {
    script_through(result.bytes, convention, through) == outlines(steps)
  }

  // What the innermost shell or a layer can't carry is refused, and nothing else is.
  claim succeeds == can_nest_script(outlines(steps), convention, through)
  claim if succeeds {
    result.bytes == nested_script(outlines(steps), convention, through)
  }

  claim if succeeds and has_own_line(through) { innermost_line(result.bytes, through) == script }

  // The innermost shell finds no operators but those of these steps, and no outer one finds any.
  claim if succeeds {
    runs_only(result.bytes, outlines(steps), convention, through)
  }

  // No command can take this line for one of its options.
  claim if succeeds { result.bytes.first() is not some('-' | '+') }

  if ends_in_arguments(through) { return join_without_shell(steps, convention, through) }

  line = join_steps(steps, convention, through)
  last = through.last() else return line

  // To the layers, the script is just one more argument.
  join(last.command + [line], last.convention, through[..through.size - 1]) catch refused {
    fail in_first_step(refused)
  }
}

// Undoes `join_script`, and reads scripts that people wrote too. It fails where `split` would for a
// layer or for any one step, on what `join_script` refuses, and on all other shell syntax.
export fn split_script(line: Str, convention: Convention, through: [Layer] = []) -> List<Step>
    fails Unreadable uses nothing {
  spec whole = script_through(line.bytes, convention, through)
  claim if whole is some(expected) { succeeds and outlines(result) == expected } else { fails }

  // The innermost shell finds no operators but those of these steps, and no outer one finds any.
  claim if succeeds { runs_only(line.bytes, outlines(result), convention, through) }

  // It never returns steps that `join_script` would refuse to write on their line.
  claim if succeeds { can_write_script(outlines(result), convention, through) }

  if ends_in_arguments(through) {
    return [Step { arguments: split(line, convention, through) }]
  }

  var script: Text = line
  if through.last() is some(last) {
    depth = through.size - 1
    script = line_given_to(last, split(line, last.convention, through[..depth]), depth)
  }

  split_steps(script, convention) catch flaw { fail Unreadable { layer: through.size, flaw } }
}
