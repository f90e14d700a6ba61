// Joins through layers that take arguments.

import argquote { Convention, Layer, Reason, Refused, join }
import ./routes { RouteSample, route, ssh, sudo, taking_arguments, taking_line }
import ./samples { Sample, texts }

test "arguments follow their layer's command, in its convention and not their own" {
  own = each(Convention.all)
  (program, text) = if own is :windows | :cmd { ("my p", "5*") } else { (`"p`, "5%&") }
  expect join([program, "{text} off", ""], own, through: [sudo])
    == "sudo -u app '{program}' '{text} off' ''"
  through = [
    taking_arguments("nice", :posix_double),
    taking_arguments("a.bat", own),
    taking_line("ssh h", own),
  ]
  expect join(["p", text], :posix, through) == "nice a.bat ssh h \"p '{text}'\""
}

test "only a shared line's first word is quoted as a program's name" {
  name = each("if", "A=b", "-x", "+x")
  expect join(["if", name], :posix, through: [sudo]) == "sudo -u app if {name}"
  expect join(["if"], :posix, through: [taking_arguments(name)]) == "'{name}' if"
  expect join(["if"], :posix, through: [taking_arguments("")]) == "'if'"
}

test "a layer that takes arguments needs one, even if it's empty" {
  convention = each(Convention.all)
  expect join([], convention, through: [sudo]) fails Refused {
    layer: 1,
    argument: 0,
    reason: :no_arguments,
  }

  expect join([], convention, through: [ssh, sudo, sudo]) fails Refused {
    layer: 3,
    argument: 0,
    reason: :no_arguments,
  }

  expect join([""], convention, through: [sudo]) == "sudo -u app ''"
  expect join([], convention, through: [sudo, ssh]) == "sudo -u app ssh web1 ''"
}

test "a layer's convention refuses what it can't carry" {
  through = [taking_arguments("docker.exe exec db", :cmd)]
  expect join(["echo", "it's 5%"], :posix, through) fails Refused {
    layer: 1,
    argument: 1,
    reason: :percent_sign,
  }
}

test "a refused argument is blamed where it was given" {
  var through = [ssh, sudo, taking_arguments(""), sudo, ssh, sudo, sudo]
  layer = each(0, 1, 3, 4, 5, 6)
  argument = each(0..through[layer].command.size)
  through[layer].command[argument] = "\0"
  expect join(["p"], :posix, through) fails Refused { layer, argument, reason: :nul_byte }
}

test "a shared line's own fault comes first, and then the one after the outermost layer" {
  expect join(["-S", "a\0"], :posix, through: [taking_arguments("env")]) fails Refused {
    layer: 1,
    argument: 1,
    reason: :nul_byte,
  }

  expect join(["A=b"], :posix, through: [
    taking_arguments("sudo"),
    taking_arguments("-E"),
  ]) fails Refused { layer: 1, argument: 0, reason: :option_or_variable }
}

test "a shared line that an outer layer can't carry is blamed as that layer's last argument" {
  expect join(["echo", "5%"], :posix, through: [
    taking_line("ssh.exe web1", :cmd),
    sudo,
  ]) fails Refused { layer: 0, argument: 2, reason: :percent_sign }
}

test "a nested line is blamed as its own layer's last argument" {
  through = [taking_arguments("run.exe as", :cmd), ssh]
  expect join(["p", "5%"], :posix, through) fails Refused {
    layer: 1,
    argument: 2,
    reason: :percent_sign,
  }
}

test "a batch file or cmd.exe reads the arguments that follow it again" {
  layer = each(
    taking_arguments("a.bat", :windows),
    taking_arguments("cmd /c", :windows),
    taking_arguments("npx", :cmd),
  )
  expect join(["p.exe", `a"&calc`], :posix, through: [layer]) fails Refused {
    layer: 1,
    argument: 1,
    reason: :reread_by_cmd,
  }

  expect join(["my p", "a"], :posix, through: [
    taking_arguments("cmd /c", :windows),
  ]) fails Refused { layer: 1, argument: 0, reason: :reread_by_cmd }
}

// What users did by hand, with no route, along with a look at each command that follows a layer.
fn pasted(arguments: [Text], convention: Convention, through: [Layer]) -> Text fails Refused {
  var command = copy arguments, reader = convention, refusal: Reason? = none
  for layer in reverse through {
    if not layer.takes_arguments {
      command = [pasted_line(command, reader, refusal)]
    } else if command[0].starts_with("-") or command[0].starts_with("+") or command[0].has('=') {
      refusal = :option_or_variable
    } else if reader is :windows | :cmd {
      _ = join(command, reader) catch refused { refusal = refused.reason }
    }

    command = layer.command + command
    reader = layer.convention
  }

  pasted_line(command, reader, refusal)
}

// The line's own faults come first.
fn pasted_line(command: [Text], reader: Convention, refusal: Reason?) -> Text fails Refused {
  line = join(command, reader)
  if refusal is some(reason) { fail Refused { layer: 0, argument: 0, reason } }
  line
}

test "a drawn route joins or refuses as pasting its commands by hand does" (
  first: Sample,
  rest: List<Sample>,
  convention: Convention,
  layers: RouteSample,
) {
  arguments = texts([first] + rest)
  through = route(layers)
  line = pasted(arguments, convention, through) catch refused {
    expect join(arguments, convention, through) fails Refused { reason: refused.reason, .. }
    return
  }

  expect join(arguments, convention, through) == line
}
