// What may follow a layer that takes arguments.

import argquote {
  Convention, Layer, Reason, Refused, ScriptRefused, Step, Unreadable, join, join_script, split,
  split_script,
}
import ./routes { check_line, ssh, sudo, taking_arguments, taking_line }

// ## Options and variables

test "a program that its layer could take for an option or a variable is refused" {
  cases: List<List<Text>> = [
    ["-S", "x"],
    ["-S", "/bin/sh -c >ran"],
    ["+x"],
    ["A=b", "p"],
    ["-"],
    ["="],
    ["./a=b"],
  ]
  through = [taking_arguments(each("env", "env --", ""), each(Convention.all))]
  expect join(each(cases), each(Convention.all), through) fails Refused {
    layer: 1,
    argument: 0,
    reason: :option_or_variable,
  }
}

test "that program may be another layer's, or a line that follows no command" {
  inner =
    each(taking_arguments("-u root"), taking_line("A=b sh -c"), taking_line("", :posix_double))
  expect join(["p", "a=b"], :posix, through: [ssh, sudo, inner]) fails Refused {
    layer: 2,
    argument: 0,
    reason: :option_or_variable,
  }
}

test "a program that its layer could take for an option or a variable isn't split" {
  rest = each("-u root ls", "A=b p", "+x", `'-u' root ls`, `A\=b p`)
  expect split("sudo -u app {rest}", :posix, through: [sudo]) fails Unreadable {
    layer: 0,
    flaw: :wrong_command,
  }

  through = [ssh, sudo, each(sudo, ssh)]
  expect split("ssh web1 \"sudo -u app {rest}\"", :posix, through) fails Unreadable {
    layer: 1,
    flaw: :wrong_command,
  }
}

test "a step's program can't look like an option or a variable to its layer" {
  steps = [Step { arguments: [each("-u", "A=1"), "a"] }]
  expect join_script(steps, :posix, through: [sudo]) fails ScriptRefused {
    layer: 1,
    step: 0,
    part: :argument,
    position: 0,
    reason: :option_or_variable,
  }
}

test "such a program is blamed before its step's redirection" {
  steps = [Step { arguments: ["-u"], redirections: [:output("f")] }]
  expect join_script(steps, :posix, through: [sudo]) fails ScriptRefused {
    layer: 1,
    step: 0,
    part: :argument,
    position: 0,
    reason: :option_or_variable,
  }
}

test "what follows a layer's command may look like a keyword" {
  check_line(["if", "ls"], [sudo], "sudo -u app if ls")
}

test "options and variables are carried after the program, and in a layer's own command" {
  check_line(["env", "A=b", "p", "-l"], [sudo], "sudo -u app env A=b p -l")
  check_line(["p"], [sudo, taking_arguments("env -i A=b")], "sudo -u app env -i A=b p")
}

// ## Windows commands

const docker: Layer = taking_arguments("docker.exe exec db", :windows)

test "a layer doesn't hide a batch file" {
  cases: List<(Convention, Text, Text)> = [
    (:cmd, "npm", `psexec.exe npm ^"a\^"^&calc^"`),
    (:windows, "npm.cmd", `psexec.exe npm.cmd "a\"&calc"`),
  ]
  (convention, program, line) = each(cases)
  through = [taking_arguments("psexec.exe", convention)]
  arguments = [program, `a"&calc`]
  expect join(arguments, convention, through) fails Refused {
    layer: 1,
    argument: 1,
    reason: :reread_by_cmd,
  }

  expect join_script([Step { arguments }], convention, through) fails ScriptRefused {
    layer: 1,
    step: 0,
    part: :argument,
    position: 1,
    reason: :reread_by_cmd,
  }

  unreadable = Unreadable { layer: 1, flaw: :reread_by_cmd }
  expect split(line, convention, through) fails unreadable
  expect split_script(line, convention, through) fails unreadable
}

test "a layer doesn't hide a cmd.exe that takes a line" {
  through = [taking_arguments("psexec.exe", :windows), taking_line("cmd /c", :windows)]
  expect join(["p.exe", "a&calc"], :cmd, through) fails Refused {
    layer: 1,
    argument: 2,
    reason: :reread_by_cmd,
  }

  expect split(`psexec.exe cmd /c "p.exe \"a&calc\""`, :cmd, through) fails Unreadable {
    layer: 1,
    flaw: :reread_by_cmd,
  }
}

test "a layer doesn't hide a cmd.exe that takes arguments" {
  through = [docker, taking_arguments("cmd /c", :cmd)]
  own = each(Convention.all)
  expect join(["echo", "%PATH%"], own, through) fails Refused {
    layer: 2,
    argument: 1,
    reason: :reread_by_cmd,
  }

  expect split("docker.exe exec db cmd /c echo %PATH%", own, through) fails Unreadable {
    layer: 2,
    flaw: :reread_by_cmd,
  }
}

test "all else that a Windows convention can't carry is refused too" {
  cases: List<(List<Text>, Int, Reason, Unreadable)> = [
    (["p.exe", "5%"], 1, :percent_sign, Unreadable { layer: 1, flaw: :reread_by_cmd }),
    (["p.exe", "a\nb"], 1, :line_break, Unreadable { layer: 1, flaw: :reread_by_cmd }),
    ([`"p.exe`], 0, :quote_in_program, Unreadable { layer: 0, flaw: :wrong_command }),
  ]
  (arguments, argument, reason, unreadable) = each(cases)
  expect join(arguments, :cmd, through: [sudo]) fails Refused { layer: 1, argument, reason }
  expect split(join(arguments, :posix, through: [sudo]), :cmd, through: [sudo]) fails unreadable
}

test "a name with a quote is blamed on the layer right before it, even one with no command" {
  expect split(`sudo -u app '"p.exe'`, :posix, through: [
    sudo,
    taking_arguments("", :windows),
  ]) fails Unreadable { layer: 1, flaw: :wrong_command }
}

test "splitting matches every layer's command before it judges a Windows one" {
  through = [taking_arguments("psexec.exe", :cmd), taking_arguments("npm exec", :cmd)]
  expect split(`psexec.exe npm run p ^"a\^"^&calc^"`, :posix, through) fails Unreadable {
    layer: 1,
    flaw: :wrong_command,
  }

  expect split(`psexec.exe npm exec p ^"a\^"^&calc^"`, :posix, through) fails Unreadable {
    layer: 2,
    flaw: :reread_by_cmd,
  }
}

test "a Windows command is judged by its arguments, and not by how the line quotes them" {
  through = [taking_arguments("psexec.exe", :cmd)]
  expect split("psexec.exe npm a^&calc", :cmd, through) == ["npm", "a&calc"]
  expect join(["npm", "a&calc"], :cmd, through) == `psexec.exe npm "a&calc"`
}

test "a command whose own convention is POSIX isn't taken for a Windows one" {
  own = each(Convention.posix, Convention.posix_double)
  expect join(["echo", "it's 5%"], own, through: [docker]) == `docker.exe exec db echo "it's 5%"`
  expect split("docker.exe exec db a.bat %PATH%", own, through: [docker]) == ["a.bat", "%PATH%"]
}

// Programs that Windows treats specially, and what they do and don't get through.
const words: List<Text> = [
  "p.exe",
  "npm",
  "a.bat",
  "cmd",
  "C:/Windows/cmd.exe",
  "/c",
  "/cdir",
  "a /c",
  "x y",
  "./p",
  "a&b",
  `a"b`,
  `"&"`,
  "5%",
  `a b\`,
]

type Word = Int where 0 <= it < 15

expect words.size == 15

// A POSIX layer in front changes nothing but the count of layers.
fn check_as_alone(arguments: [Text], convention: Convention, through: [Layer]) {
  behind = [sudo] + through
  _ = join(arguments, convention, through) catch refused {
    further_in = Refused { ..refused, layer: refused.layer + 1 }
    expect join(arguments, convention, behind) fails further_in
    pasted = behind.flat_map(layer => layer.command) + arguments
    expect split(join(pasted, :posix), convention, behind) fails _
    return
  }

  expect split(join(arguments, convention, behind), convention, behind) == arguments
}

test "a short Windows command is refused after a layer exactly as it is alone" {
  convention = each(Convention.windows, Convention.cmd)
  start: List<List<Text>> = [[], ["cmd"], ["cmd", "/c"], ["cmd", "/c", "cmd"], ["npm", `a"b`]]
  for before in start {
    for first in words {
      check_as_alone(before + [first], convention, [])
      for second in words {
        check_as_alone(before + [first, second], convention, [])
        check_as_alone(before + [first, second, "z"], convention, [])
      }
    }
  }
}

test "a drawn route that begins on Windows is refused after a layer exactly as it is alone" (
  layers: List<(Convention, List<Word>)>,
  rest: List<Word>,
  convention: Convention,
) {
  first = taking_arguments(each("p.exe", "cmd /c", ""), each(Convention.windows, Convention.cmd))
  through = [first] + layers.map(((own, command)) => Layer {
    convention: own,
    command: command.map(word => words[word]),
    takes_arguments: true,
  })

  check_as_alone(rest.map(word => words[word]) + ["z"], convention, through)
}
