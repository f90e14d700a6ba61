import argquote {
  Convention, ScriptRefused, Step, Unreadable, Variable, join, join_script, split, split_script,
}
import ./routes { Conventions, RouteSample, hops, route, ssh, taking_line }
import ./samples { Sample, every_text, texts }
import ./script_samples { StepSample, check_script, cmd_script, posix_script }

test "a deployment goes through ssh, and isn't taken for plain arguments" {
  through = [ssh]
  steps = [
    Step { arguments: ["cd", "/srv/my app"] },
    Step {
      link: :and_then,
      variables: [Variable { name: "PGPASSWORD", value: "a b" }],
      arguments: ["pg_dump", "app"],
    },
    Step { link: :pipe, arguments: ["gzip"], redirections: [:output("my db.gz")] },
  ]
  line = `ssh web1 "cd '/srv/my app' && PGPASSWORD='a b' pg_dump app | gzip > 'my db.gz'"`
  check_script(steps, :posix, line, through)
  expect split(line, :posix, through) fails Unreadable { layer: 1, .. }
}

test "text that looks like syntax stays text" {
  steps = [
    Step {
      variables: [Variable { name: "A", value: "" }, Variable { name: "H", value: "$HOME" }],
      arguments: ["B=c", "|", "2"],
      redirections: [:append_output("~/log"), :errors_to_output],
    },
    Step { link: :or_else, arguments: ["if"] },
    Step { link: :then, arguments: ["wc"], redirections: [:input("&1")] },
  ]
  check_script(steps, :posix, `A='' H='$HOME' 'B=c' '|' 2 >> '~/log' 2>&1 || 'if'; wc < '&1'`)
  check_script(
    steps,
    :posix_double,
    `A="" H="\$HOME" "B=c" "|" 2 >> "~/log" 2>&1 || "if"; wc < "&1"`,
  )
}

test "one step's lone quote doesn't change how cmd.exe reads the rest" {
  var steps = [
    Step { arguments: ["net", "stop", "My App"] },
    Step {
      link: :and_then,
      arguments: [`C:\R&D\setup.exe`, `a"b`],
      redirections: [:output(`C:\my logs\out.txt`), :errors_to_output],
    },
  ]
  check_script(
    steps,
    :cmd,
    `net stop "My App" && "C:\R&D\setup.exe" ^"a\^"b^" > "C:\my logs\out.txt" 2>&1`,
  )
  expect join_script(steps, :windows) fails ScriptRefused { layer: 0, step: 1, part: :link, .. }
  steps[1].link = :pipe
  expect join_script(steps, :cmd) fails ScriptRefused { layer: 0, step: 1, part: :link, .. }
}

test "a script for cmd.exe goes through ssh" {
  steps = [Step { arguments: ["a.exe"] }, Step { link: :and_then, arguments: ["b.exe"] }]
  check_script(steps, :cmd, "ssh win1 'a.exe && b.exe'", [taking_line("ssh win1")])
}

test "a drawn script splits back through every layer" (
  samples: List<StepSample>,
  outer: Conventions,
) {
  convention = each(Convention.posix, Convention.posix_double, Convention.cmd)
  steps = if convention is :cmd or outer.has(:cmd) {
    cmd_script(samples)
  } else {
    posix_script(samples)
  }

  through = hops(outer, ["ssh.exe", "my host"])
  kept = steps.find_where(step => step.arguments[0] == ":" and not step.variables.is_empty())
  if kept is some(step) and step < steps.size - 1 {
    expect join_script(steps, convention, through) fails ScriptRefused {
      layer: through.size,
      step,
      part: :variable,
      position: 0,
      reason: :outlasts_step,
    }

    return
  }

  expect split_script(join_script(steps, convention, through), convention, through) == steps
}

test "a short line that splits can be joined again, to the same steps" {
  convention = each(Convention.posix, Convention.cmd)
  var accepted = 0
  for rest in every_text(`2=>&;" `, 5) {
    steps = split_script("a{rest}b", convention) catch _ { continue }
    accepted += 1
    expect split_script(join_script(steps, convention), convention) == steps
  }

  expect accepted > 1000
}

test "one step with only arguments is joined or refused as they are, through any mix of layers" (
  samples: List<Sample>,
  convention: Convention,
  layers: RouteSample,
) {
  arguments = texts(samples) + ["z"]
  through = each(route(layers), hops(layers.map(layer => layer.convention), ssh.command))
  line = join(arguments, convention, through) catch refused {
    expect join_script([Step { arguments }], convention, through) fails ScriptRefused {
      layer: refused.layer,
      step: 0,
      part: :argument,
      position: refused.argument,
      reason: refused.reason,
    }

    return
  }

  check_script([Step { arguments }], convention, line, through)
}
