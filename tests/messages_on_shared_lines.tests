// What a failure says after a layer that takes arguments.

import argquote { Convention, ScriptRefused, Step, join, join_script, split }
import ./routes { RouteSample, route, sudo, taking_line }
import ./samples { Sample, texts }
import ./script_samples { StepSample, posix_script }

test "a wrong command isn't told to have just one argument" {
  message = split("sudo -u root ls", :posix, through: [sudo]).join(" ") catch e { "{e}" }
  expect message.starts_with("can't split layer 0: ") and not message.contains("one argument")
}

test "no arguments aren't called a step" {
  message = join([], :posix, through: [sudo]) catch refused { "{refused}" }
  expect message.ends_with("needs a program to run") and not message.contains("step")
}

test "a script that no shell reads is told how to get one" {
  steps = [Step { arguments: ["a"] }, Step { link: :and_then, arguments: ["b"] }]
  message = join_script(steps, :posix, through: [sudo]) catch refused { "{refused}" }
  expect message.contains("no shell reads it") and message.contains("`sh -c`")
}

test "what a convention can't write is only put down to it if there are no layers" {
  steps = [Step { arguments: ["a.exe"] }, Step { link: :pipe, arguments: ["b.exe"] }]
  refused = ScriptRefused {
    layer: 1,
    step: 1,
    part: :link,
    position: 0,
    reason: :not_in_convention,
  }

  expect join_script(steps, :cmd, through: [taking_line("ssh win1")]) fails refused
  expect "{refused}".contains("`sh -c`")
  message = join_script(steps, :cmd) catch alone { "{alone}" }
  expect message.ends_with("this convention has no way to write it")
}

test "a program that looks like an option is told so" {
  message = join(["-u"], :posix, through: [sudo]) catch refused { "{refused}" }
  expect message
    == "can't carry argument 0 of layer 1: the layer before it could take it for an option or a variable"
}

test "whatever `join` refuses, it speaks of no step" (
  samples: List<Sample>,
  convention: Convention,
  layers: RouteSample,
) {
  _ = join(texts(samples), convention, route(layers)) catch refused {
    expect not "{refused}".contains("step")
  }
}

test "whatever a layer that takes arguments is blamed for, they aren't counted" (
  joined: RouteSample,
  expected: RouteSample,
) {
  line = join(["p", "a"], :posix, route(joined)) catch _ { return }
  through = route(expected)
  _ = split(line, :posix, through) catch unreadable {
    if through.get(unreadable.layer) is some(layer) and layer.takes_arguments {
      expect not "{unreadable}".contains("one argument")
    }
  }
}

test "whatever script only lacks a shell is told to add one" (samples: List<StepSample>) {
  steps = posix_script(samples)
  _ = join_script(steps, :posix, through: [sudo, taking_line("sh -c")]) catch _ { return }
  _ = join_script(steps, :posix, through: [sudo]) catch refused {
    expect refused.part is :argument or "{refused}".contains("`sh -c`")
  }
}
