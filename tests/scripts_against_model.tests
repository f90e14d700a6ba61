// Compares scripts under :cmd with the model of cmd.exe.

import argquote { Redirection, Step, join_script, split_script }
import ./samples { Sample, ascii, every_text, text }
import ./script_samples { StepSample, cmd_script }
import ./windows_model { Command, commands_by_cmd }

fn as_commands(steps: [Step]) -> List<Command> {
  steps.map(step => Command {
    link: match step.link {
      none => ""
      some(:and_then) => "&&"
      some(:or_else) => "||"
      else => panic("cmd.exe is given no other link")
    },
    arguments: step.arguments,
    redirections: step.redirections.map(shown),
  })
}

fn shown(redirection: Redirection) -> Text {
  match redirection {
    :input(file) => "< {file}"
    :output(file) => "> {file}"
    :append_output(file) => ">> {file}"
    :errors(file) => "2> {file}"
    :append_errors(file) => "2>> {file}"
    :errors_to_output => "2>&1"
  }
}

test "cmd.exe reads a drawn script as it was given" (first: StepSample, rest: List<StepSample>) {
  steps = cmd_script([first] + rest.first_items(3))
  expect commands_by_cmd(join_script(steps, :cmd)) == as_commands(steps)
}

test "cmd.exe reads every ASCII character as it was given, next to a link and in a file's name" {
  for c in ascii.char_list().filter(c => c is not '%' | '\n' | '\r') {
    for word in ["{c}", "{c}a", "a{c}"] {
      file: Text = if c == '"' { "f" } else { word }
      step = Step { arguments: ["p.exe", word], redirections: [:output(file), :errors(file)] }
      steps = [
        step,
        Step { link: :or_else, arguments: step.arguments },
        Step { ..step, link: :and_then },
      ]
      expect commands_by_cmd(join_script(steps, :cmd)) == as_commands(steps)
    }
  }
}

// Returns whether the line splits.
fn check_split(line: Str) -> Bool {
  steps = split_script(line, :cmd) catch _ { return false }
  expect commands_by_cmd(line) == as_commands(steps)
  true
}

test "a drawn line splits as cmd.exe reads it, or is refused" (sample: Sample) {
  _ = check_split(
    each("p.exe ", "p.exe >", "p.exe 2>&1", "p.exe &&") + text(sample) + each("", " >f", " && q")
  )
}

test "every short line splits as cmd.exe reads it, or is refused" {
  start = each("p.exe ", "p.exe >f")
  end = each("", " >g && q")
  expect every_text(`2>&"^\, `, 5).count(middle => check_split(start + middle + end)) > 1000
}
