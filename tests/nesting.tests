import argquote { Convention, Layer, Refused, Unreadable, join, split }
import ./routes { Conventions, hops, ssh, taking_line }
import ./samples { Sample, has_what_cmd_refuses, text_for_cmd, texts }
import ./windows_model { arguments_passed_along }

test "layers are listed from the outside in" {
  expect join(["cat", "a b"], :posix, through: [taking_line("ssh web")]) == `ssh web "cat 'a b'"`
  expect join(["cat", "a b"], :posix, through: [taking_line("ssh gate"), taking_line("ssh web")])
    == `ssh gate 'ssh web "cat '\''a b'\''"'`
}

test "each layer has its own convention" {
  expect join(["p", `a b\`, ""], :cmd, through: [
    taking_line("ssh gate", :windows),
    taking_line("ssh win"),
  ]) == `ssh gate "ssh win 'p \"a b\\\\\" \"\"'"`
}

test "a nested line isn't one of its layer's options" {
  expect join(["-oProxyCommand", "reboot"], :posix, through: [taking_line("ssh web")])
    == `ssh web "'-oProxyCommand' reboot"`
  expect join(["+p", "-a", "+b"], :posix, through: [taking_line("ssh web")])
    == `ssh web "'+p' -a +b"`
  expect join(["-p", "-a"], each(Convention.windows, Convention.cmd), through: [
    taking_line("ssh win"),
  ]) == `ssh win '"-p" -a'`
}

test "a nested line isn't split if its layer would take it for an option" {
  line = each("ssh web1 '-oProxyCommand reboot'", "ssh web1 +x")
  expect split(line, :posix, through: [ssh]) fails Unreadable { layer: 0, flaw: :wrong_command }
}

test "an option is refused at any depth, in any convention, and after any command" {
  command: List<Text> = each(["ssh", "h"], ["sh", "-c", "--"], [])
  layer = Layer { convention: each(Convention.all), command }
  depth = each(0..3)
  outer = List.filled(depth, taking_line("ssh gate"))
  line = join(command + [each("-", "+", "-x y", "+x $y")], layer.convention, through: outer)
  expect split(line, each(Convention.all), through: outer + [layer]) fails Unreadable {
    layer: depth,
    flaw: :wrong_command,
  }
}

test "a program may look like an option if it's quoted, or if its line is the outermost" {
  expect split(`ssh web1 "'-x' y"`, :posix, through: [ssh]) == ["-x", "y"]
  program = each("-x", "+x")
  convention = each(Convention.all)
  expect split("{program} y", convention) == [program, "y"]
  expect split("{program} y", :posix, through: [Layer { convention, command: [program] }]) == ["y"]
}

test "no arguments and empty arguments are told apart through any two layers" {
  arguments = List<Text>.filled(each(0..3), "")
  convention = each(Convention.all)
  through = [taking_line("ssh a", each(Convention.all)), taking_line("ssh b", each(Convention.all))]
  expect split(join(arguments, convention, through), convention, through) == arguments
}

test "a refusal names the layer that can't carry the argument" {
  through = [taking_line("ssh a"), taking_line("ssh b", :cmd)]
  expect join(["p", "5%"], :posix, through) fails Refused {
    layer: 1,
    argument: 2,
    reason: :percent_sign,
  }

  expect join(["p", "\0"], :posix, through) fails Refused {
    layer: 2,
    argument: 1,
    reason: :nul_byte,
  }
}

test "cmd /c doesn't undo backslashes, so it only carries a line that needs none" {
  through = [Layer { convention: :windows, command: ["cmd", "/c"] }]
  expect join(["p", "a"], :cmd, through) == `cmd /c "p a"`
  expect join(["p", "a b"], :cmd, through) fails Refused {
    layer: 0,
    argument: 2,
    reason: :reread_by_cmd,
  }
}

test "a layer's own command can't lose its quotes to cmd /c" {
  through = [Layer { convention: :windows, command: ["cmd", "/c", `C:\a b\ssh.exe`, "web"] }]
  expect join(["ls"], :posix, through) fails Refused {
    layer: 0,
    argument: 2,
    reason: :reread_by_cmd,
  }
}

test "a layer that may be a batch file only carries a line whose operators stay in quotes" {
  expect join(["p.exe", "a&b"], :cmd, through: [taking_line("ssh h", :cmd)]) fails Refused {
    layer: 0,
    argument: 2,
    reason: :reread_by_cmd,
  }

  through = [Layer { convention: :cmd, command: ["ssh.exe", "h"] }]
  expect join(["p.exe", "a&b"], :cmd, through) == `ssh.exe h "p.exe \"a^&b\""`
  expect join(["grep", "a|b", "my log"], :posix, through: [taking_line("ssh h", :cmd)])
    == `ssh h "grep 'a|b' 'my log'"`
}

test "a layer with no command takes the nested line for its program" {
  through = [Layer { convention: each(Convention.windows, Convention.cmd), command: [] }]
  expect join(["p", "a"], :posix, through) == `"p a"`
  expect join(["p", "it's"], :posix, through) fails Refused { reason: :quote_in_program, .. }
  expect join(["p", "&", "a.bat"], :posix, through) fails Refused { reason: :reread_by_cmd, .. }
}

test "a layer has to be its command and one argument" {
  line = each("", "ssh a", "ssh b p", "ssh a p q")
  expect split(line, :posix, through: [taking_line("ssh a")]) fails Unreadable {
    layer: 0,
    flaw: :wrong_command,
  }
}

test "a flaw's position is in its own layer's line" {
  expect split(`ssh a 'p $x'`, :posix, through: [taking_line("ssh a")]) fails Unreadable {
    layer: 1,
    flaw: :shell_syntax(2),
  }
}

test "a joined line splits back through every layer" (
  samples: List<Sample>,
  convention: Convention,
  outer: Conventions,
) {
  var arguments = texts(samples)
  arguments.insert(0, "p.exe")
  through = hops(outer, ["ssh.exe", "my host"])
  meets_cmd = convention is :cmd or outer.has(:cmd)
  if meets_cmd and arguments.any(text => has_what_cmd_refuses(text)) {
    expect join(arguments, convention, through) fails Refused {
      reason: :percent_sign | :line_break,
      ..,
    }
  } else {
    expect split(join(arguments, convention, through), convention, through) == arguments
  }
}

test "a line is nested in names with no extension unless a batch file couldn't pass it on" (
  samples: List<Sample>,
  conventions: Conventions,
) {
  var arguments = samples.map(text_for_cmd)
  arguments.insert(0, "p")
  convention = conventions.last() else return
  through = hops(conventions[..conventions.size - 1], ["ssh", "my host"])

  var command = arguments
  for depth, reader in reverse conventions {
    if reader is :cmd and arguments_passed_along(join(["p.exe"] + command[1..], :cmd)) is none {
      expect join(arguments, convention, through) fails Refused {
        layer: depth,
        reason: :reread_by_cmd,
        ..,
      }

      return
    }

    command = ["ssh", "my host", join(command, reader)]
  }

  expect split(join(arguments, convention, through), convention, through) == arguments
}
