// Compares :windows and :cmd with a model of Windows that shares none of their code.

import argquote { Convention, Refused, Unreadable, join, split }
import ./samples {
  Sample, ascii, every_text, has_what_cmd_refuses, text, text_for_cmd, texts, words_of,
}
import ./windows_model {
  after_switch, arguments_by_batch_file, arguments_by_cmd, arguments_passed_along, batch_parameters,
  runtime_arguments, without_outer_quotes,
}

fn check_join(arguments: [Text]) {
  if arguments.first() is some(program) and program.has('"') {
    expect join(arguments, :windows) fails _
    expect join(arguments, :cmd) fails _
    return
  }

  expect runtime_arguments(join(arguments, :windows)) == arguments
  if arguments.any(argument => has_what_cmd_refuses(argument)) {
    expect join(arguments, :cmd) fails _
  } else {
    expect arguments_by_cmd(join(for_exe(arguments), :cmd)) == for_exe(arguments)
    check_join_for_unknown_program(arguments)
  }
}

fn for_exe(arguments: [Text]) -> List<Text> {
  if arguments.is_empty() { [] } else { [arguments[0] + ".exe"] + arguments[1..] }
}

// The first argument that a batch file couldn't pass along, if it were written as for an .exe.
fn first_lost(arguments: [Text]) -> Int? {
  for index in 0..arguments.size {
    command = for_exe(arguments[..index + 1])
    if arguments_passed_along(join(command, :cmd)) != command { return index }
  }

  none
}

fn check_join_for_unknown_program(arguments: [Text]) {
  line = join(arguments, :cmd) catch refused {
    expect refused.layer == 0 and refused.reason is :reread_by_cmd
    expect first_lost(arguments) == refused.argument
    return
  }

  expect arguments_passed_along(line) == arguments
  expect split(line, :cmd) == arguments
  expect split("{line}&", :cmd) fails Unreadable { flaw: :shell_syntax(_), .. }
}

test "Windows reads a drawn command as it was given" (samples: List<Sample>) {
  check_join(texts(samples))

  // Most drawn commands are refused under :cmd, so each is also tried without the cause.
  var arguments = samples.map(text_for_cmd)
  if not arguments.is_empty() { arguments[0] = arguments[0].replace(`"`, "") }
  check_join(arguments)
}

test "Windows reads every ASCII character as it was given, in each position" {
  for c in ascii.chars {
    for word in ["{c}", "{c}a", "a{c}", "a{c}a"] {
      check_join([word, "a"])
      check_join(["p", word, `"`, word, `"`, word])
      check_join([word, `"`, word])
    }
  }
}

test "one argument's quotes don't expose the next to cmd.exe" {
  program = each("p", "my&p")
  for first in every_text(`"\^& `, 3) {
    for second in every_text(`"\^& `, 2) { check_join([program, first, second]) }
  }
}

test "only a name that ends in .exe or .com is trusted not to be a batch file's" {
  for name in ["p.exe", "P.EXE", "p.cOm", `C:\a b\p.Com`, "a.bat.exe", ".exe"] {
    expect arguments_by_cmd(join([name, `a"&b`], :cmd)) == [name, `a"&b`]
    expect split("\"{name}\" a^&b", :cmd) == [name, "a&b"]
  }

  for name in ["", "exe", "pcom", "p.ex", "p.exe2", "p.exe.", "p.com ", `p.exe\p`, `a.bat\.`] {
    expect join([name, `a"&b`], :cmd) fails Refused { argument: 1, reason: :reread_by_cmd, .. }
    expect split("\"{name}\" a^&b", :cmd) fails Unreadable { flaw: :reread_by_cmd, .. }
  }
}

// What's joined has to reach the batch file, and what's refused has to be an argument that wouldn't
// have, if it were written as it is for any other program.
fn check_batch_file(argument: Str) {
  arguments: List<Text> = ["my a.bat", argument, "z"]
  for convention in [Convention.windows, :cmd] {
    line = join(arguments, convention) catch refused {
      expect refused == Refused { layer: 0, argument: 1, reason: :reread_by_cmd }
      unchecked = join(["my a.exe", argument, "z"], :windows).replace_first(".exe", ".bat")
      expect arguments_by_batch_file(unchecked) != arguments
      continue
    }

    expect arguments_by_batch_file(line) == arguments
    expect split(line, convention) == arguments
  }
}

test "a batch file is refused a drawn argument only if it wouldn't get it" (sample: Sample) {
  check_batch_file(text(sample))
}

test "a batch file is refused a short argument only if it wouldn't get it" {
  for argument in every_text(`a"\ ,(`, 4) { check_batch_file(argument) }
  for c in ascii.chars {
    for argument in ["{c}", "a{c}a", "{c}\\"] { check_batch_file(argument) }
  }
}

// Whether cmd.exe would run this command. A single argument is a whole line to it.
fn runs(line: Str, command: [Text]) -> Bool {
  stripped = without_outer_quotes(after_switch(line) else return false)
  if command is [only] { stripped == only } else { arguments_by_cmd(stripped) == command }
}

test "cmd.exe is refused a command only if it wouldn't run it as given" {
  convention = each(Convention.windows, Convention.cmd)
  start = words_of(each("cmd /c", "cmd /K", "cmd /r", "CMD.exe /d /s /c", "cmd /q/C"))
  words: List<Text> = ["p", "", `C:\a b\p.exe`, "x y", "/c", "a/p", "@p", ":p", "IF", "a=p"]
  for first in words {
    for second in words {
      commands: List<List<Text>> = [[first], [first, second], [first, second, "z z"]]
      for command in commands {
        line = join(start + command, convention) catch refused {
          expect refused == Refused { layer: 0, argument: start.size, reason: :reread_by_cmd }
          expect not runs(join(["p"] + start[1..] + command, :windows), command)
          continue
        }

        expect runs(line, command)
        expect split(line, convention) == start + command
      }
    }
  }
}

test "cmd.exe is refused a path only if it wouldn't then run its command" {
  name = each("/cmd.exe", `\cmd.exe`)
  for folder in every_text(`acK/\ `, 3) {
    program = folder + name
    line = join([program, "/c", "p", "x"], :windows) catch _ {
      expect not runs("\"{program}\" /c p x", ["p", "x"])
      continue
    }

    expect runs(line, ["p", "x"])
  }
}

fn check_split(rest: Str) {
  line = "p {rest}"
  exe_line = "p.exe {rest}"
  expect split(line, :windows) == runtime_arguments(line)
  arguments = arguments_by_cmd(line) else {
    expect split(line, :cmd) fails _
    expect split(exe_line, :cmd) fails _
    return
  }

  expect split(exe_line, :cmd) == for_exe(arguments)
  if arguments_passed_along(line) == arguments and first_lost(arguments) is none {
    expect split(line, :cmd) == arguments
  } else {
    expect split(line, :cmd) fails Unreadable { layer: 0, flaw: :reread_by_cmd }
  }
}

test "a drawn line splits as Windows reads it, or is refused" (sample: Sample) {
  check_split(text(sample))
}

test "every short line splits as Windows reads it, or is refused" {
  for rest in every_text(`a"\^& `, 5) { check_split(rest) }
  for c in ascii.chars {
    for rest in ["{c}", "^{c}", "\"{c}\""] { check_split(rest) }
  }
}

test "a batch file gets the arguments that its line splits into" {
  var accepted = 0
  for rest in every_text(`a"\^&= `, 5) {
    line = "a.bat {rest}"
    arguments = split(line, :windows) catch _ { continue }
    accepted += 1
    expect arguments_by_cmd(line) == arguments
    expect arguments_by_batch_file(join(arguments, :windows)) == arguments

    // A parameter keeps any quotes in its middle, as in /to:"a b".
    expect batch_parameters(line).map(parameter => parameter.replace(`"`, "")) == arguments
  }

  expect accepted > 500
}

test "cmd /c runs the command that its line splits into" {
  var accepted = 0
  for rest in every_text(`a" `, 8) + every_text(`a"/@ `, 5) {
    line = "cmd /c {rest}"
    arguments = split(line, :windows) catch _ { continue }
    accepted += 1
    written = after_switch(line) else panic("the line has a switch")
    stripped = without_outer_quotes(written)
    if arguments is [_, _, whole_line] and written.starts_with(`"`) {
      expect runtime_arguments(stripped) == runtime_arguments(whole_line)
    } else {
      expect runtime_arguments(stripped) == arguments[2..]
    }

    if arguments.size > 3 { expect arguments_by_cmd(stripped) == arguments[2..] }
  }

  expect accepted > 1000
}

fn check_program(line: Str) {
  expect split(line, :windows) == runtime_arguments(line)
  arguments = split(line, :cmd) catch _ { return }
  expect arguments_passed_along(line) == arguments
}

test "the program that a drawn line splits into is the one that would start" (sample: Sample) {
  check_program(text(sample))
}

test "the program that a short line splits into is the one that would start" {
  for line in every_text(`a"\^,/@ `, 5) { check_program(line) }
}

test "the batch file that a short line splits into is the one that would start" {
  var accepted = 0
  for start in every_text(`a"\,/@: `, 4) {
    line = "{start}.bat x"
    arguments = split(line, :windows) catch _ { continue }
    if arguments[0].ends_with(".bat") {
      accepted += 1
      expect arguments_by_cmd(line) == arguments
    }
  }

  expect accepted > 100
}
