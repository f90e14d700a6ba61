// Scripts through layers that take arguments.

import argquote {
  Convention, Link, Part, Reason, ScriptRefused, Step, Unreadable, Variable, join_script,
  split_script,
}
import ./routes { ssh, sudo, taking_arguments, taking_line }
import ./script_samples { check_script }

test "one step with only arguments follows a layer's command" {
  check_script(
    [Step { arguments: ["ls", "/srv/my app"] }],
    each(Convention.all),
    "sudo -u app ls '/srv/my app'",
    [sudo],
  )
  check_script(
    [Step { arguments: ["a", "A=1", "&&", ">"] }],
    :posix,
    `ssh web1 "sudo -u app a A=1 '&&' '>'"`,
    [ssh, sudo],
  )
}

test "any script goes through if a layer further in takes a line" {
  steps = [
    Step { variables: [Variable { name: "A", value: "1" }], arguments: ["a"] },
    Step { link: :pipe, arguments: ["b"], redirections: [:output("f")] },
  ]
  through = [ssh, sudo, taking_line("sh -c")]
  check_script(steps, :posix, `ssh web1 "sudo -u app sh -c 'A=1 a | b > f'"`, through)
  check_script([], :posix, "sudo -u app sh -c ''", through[1..])
}

test "a script's line is blamed on the layer that takes it" {
  through = [taking_arguments("run.exe as", :cmd), ssh]
  expect join_script([Step { arguments: ["p", "5%"] }], :posix, through) fails ScriptRefused {
    layer: 1,
    step: 0,
    part: :argument,
    position: 2,
    reason: :percent_sign,
  }
}

test "a script with no arguments can't follow a layer's command" {
  steps = List.filled(each(0..3), Step { arguments: [] })
  expect join_script(steps, each(Convention.all), through: [sudo]) fails ScriptRefused {
    layer: 1,
    step: 0,
    part: :argument,
    position: 0,
    reason: :no_arguments,
  }
}

test "with no shell to read it, a script's first part at fault is blamed, and then a layer" {
  var steps = [
    Step {
      link: :pipe,
      variables: [Variable { name: "A", value: "1" }],
      arguments: ["p", "\0"],
      redirections: [:output("f")],
    },
    Step { arguments: ["q"] },
  ]
  faults: List<(Int, Part, Int, Reason)> = [
    (0, :link, 0, :link_on_first_step),
    (0, :variable, 0, :not_in_convention),
    (0, :argument, 1, :nul_byte),
    (0, :redirection, 0, :not_in_convention),
    (1, :link, 0, :missing_link),
    (1, :link, 0, :not_in_convention),
  ]
  link = each(Link.all)
  convention = each(Convention.all)
  through = [taking_line("ssh \0"), sudo]
  for (step, part, position, reason) in faults {
    expect join_script(steps, convention, through) fails ScriptRefused {
      layer: 2,
      step,
      part,
      position,
      reason,
    }

    match part {
      :link => steps[step].link = if step == 0 { none } else { link }
      :variable => steps[step].variables = []
      :argument => steps[step].arguments = ["p"]
      :redirection => steps[step].redirections = []
    }
  }

  expect join_script(steps[..1], convention, through) fails ScriptRefused {
    layer: 0,
    position: 1,
    ..,
  }
}

test "syntax after a layer's arguments belongs to the shell outside it, so it isn't split" {
  line = "ssh web1 'sudo -u app a {each("&& b", "| b", "; b", "> f")}'"
  expect split_script(line, each(Convention.all), through: [ssh, sudo]) fails Unreadable {
    layer: 1,
    flaw: :shell_syntax(14),
  }

  expect split_script("A=1 sudo -u app a", :posix, through: [sudo]) fails Unreadable {
    layer: 0,
    flaw: :shell_syntax(0),
  }
}

test "a script's layer has to be its command and at least one argument" {
  through = [sudo] + List.filled(each(0, 1), ssh)
  expect split_script(
    each("sudo -u app", "sudo -u root ssh web1 a", "sudo -u app A=1 ssh web1 a"),
    :posix,
    through,
  ) fails Unreadable { layer: 0, flaw: :wrong_command }
}
