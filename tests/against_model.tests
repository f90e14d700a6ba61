// Compares :windows and :cmd with a model of Windows that shares none of their code.

import argquote { join, split }
import ./samples { Sample, ascii, every_text, text, texts }
import ./windows_model { arguments_by_cmd, runtime_arguments }

fn has_what_cmd_refuses(text: Str) -> Bool { text.has('%') or text.has('\n') or text.has('\r') }

fn check_join(arguments: [Text]) {
  if arguments.first() is some(program) and program.has('"') {
    expect join(arguments, :windows) fails _
    expect join(arguments, :cmd) fails _
    return
  }

  expect runtime_arguments(join(arguments, :windows)) == arguments
  if arguments.any(argument => has_what_cmd_refuses(argument)) {
    expect join(arguments, :cmd) fails _
  } else {
    expect arguments_by_cmd(join(arguments, :cmd)) == arguments
  }
}

test "Windows reads a drawn command as it was given" (samples: List<Sample>) {
  check_join(texts(samples))

  // Most drawn commands are refused under :cmd, so each is also tried without the cause.
  var arguments =
    texts(samples).map(text => text.replace("%", "").replace("\n", "").replace("\r", ""))
  if not arguments.is_empty() { arguments[0] = arguments[0].replace(`"`, "") }
  check_join(arguments)
}

test "Windows reads every ASCII character as it was given, in each position" {
  for c in ascii.chars {
    for word in ["{c}", "{c}a", "a{c}", "a{c}a"] {
      check_join([word, "a"])
      check_join(["p", word, `"`, word, `"`, word])
      check_join([word, `"`, word])
    }
  }
}

test "one argument's quotes don't expose the next to cmd.exe" {
  program = each("p", "my&p")
  for first in every_text(`"\^& `, 3) {
    for second in every_text(`"\^& `, 2) { check_join([program, first, second]) }
  }
}

fn check_split(line: Str) {
  expect split(line, :windows) == runtime_arguments(line)
  if arguments_by_cmd(line) is some(arguments) {
    expect split(line, :cmd) == arguments
  } else {
    expect split(line, :cmd) fails _
  }
}

test "a drawn line splits as Windows reads it, or is refused" (sample: Sample) {
  check_split("p {text(sample)}")
}

test "every short line splits as Windows reads it, or is refused" {
  for rest in every_text(`a"\^& `, 5) { check_split("p {rest}") }
  for c in ascii.chars {
    for rest in ["{c}", "^{c}", "\"{c}\""] { check_split("p {rest}") }
  }
}
