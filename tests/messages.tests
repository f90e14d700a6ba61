// What each failure says.

import argquote { Convention, Refused, ScriptRefused, Step, Unreadable, join, join_script, split }
import ./routes { RouteSample, route, ssh, sudo, taking_line }
import ./samples { Sample, texts }
import ./script_samples { StepSample, linked, posix_script, redirected, setting }

// ## Arguments

test "failures say where and why" {
  refused = Refused { layer: 1, argument: 2, reason: :nul_byte }
  expect "{refused}" == "can't carry argument 2 of layer 1: it has a NUL"
  unreadable = Unreadable { layer: 0, flaw: :unclosed_quote(4) }
  expect "{unreadable}" == "can't split layer 0: the quote at byte 4 isn't closed"
}

fn message_of_join(arguments: [Text]) -> Text {
  join(arguments, :cmd) catch refused { "{refused}" }
}

fn message_of_split(line: Str) -> Text {
  "{split(line, :cmd, through: [taking_line("ssh a")])}" catch unreadable { "{unreadable}" }
}

test "each cause has its own message" {
  expect message_of_join([`"a`]).ends_with("can't have a double quote on Windows")
  expect message_of_join(["p", "a\n"]).ends_with("no way to quote a line break")
  expect message_of_join(["a.bat", "a&"]).ends_with("would change it, or run part of it")
  expect message_of_split("\0") == "can't split layer 0: there's a NUL at byte 0"
  expect message_of_split("ssh a ^").ends_with("nothing follows the escape character at byte 0")
  expect message_of_split("ssh a $b").ends_with("would expand or act on what's at byte 6")
  expect message_of_split("ssh b p")
    == "can't split layer 0: it isn't the layer's command followed by what that takes, or what follows looks like an option or a variable"
  expect message_of_split("ssh a 'a.bat b=c'").ends_with("an argument, or run part of it")
}

// ## Scripts

fn message_of_script(steps: [Step], convention: Convention) -> Text {
  join_script(steps, convention) catch refused { "{refused}" }
}

test "a refusal says where and why, and never shows the text" {
  expect message_of_script([Step { arguments: ["a", "secret\0"] }], :posix)
    == "can't carry argument 1 of step 0 of layer 0: it has a NUL"
  expect message_of_script(linked(:pipe), :cmd)
    == "can't carry link 0 of step 1 of layer 0: this convention has no way to write it"
  expect message_of_script(linked(:pipe)[1..], :posix).ends_with("has nothing to be linked to")
  expect message_of_script(List.filled(2, Step { arguments: ["a"] }), :posix)
    .ends_with("needs a link")
  expect message_of_script([Step { arguments: [] }], :posix).ends_with("needs a program to run")
  expect message_of_script([setting(["p"], "a secret", "1")], :posix)
    == "can't carry variable 0 of step 0 of layer 0: a shell wouldn't take that for a variable's name"
  expect message_of_script([setting([":"], "RANDOM", "a")], :posix)
    .ends_with("which can run a command")
  expect message_of_script([setting(["p"], "UID", "secret")], :posix)
    .ends_with("so set it with `env NAME=value`")
  expect message_of_script(
    [setting([".", "./env"]), Step { link: :and_then, arguments: ["run"] }],
    :posix,
  ).ends_with("the shell may leave it set for later steps")
  expect message_of_script(redirected([:input("")]), :posix)
    == "can't carry redirection 0 of step 0 of layer 0: a file's name can't be empty"
  expect message_of_script(redirected([:input(`"`)]), :cmd).ends_with("a double quote on Windows")
}

test "what a convention can't write is only put down to it if there are no layers" {
  steps = linked(:pipe)
  refused = ScriptRefused {
    layer: 1,
    step: 1,
    part: :link,
    position: 0,
    reason: :not_in_convention,
  }

  expect join_script(steps, :cmd, through: [taking_line("ssh win1")]) fails refused
  expect "{refused}".contains("`sh -c`")
  expect message_of_script(steps, :cmd).ends_with("this convention has no way to write it")
}

// ## After a layer that takes arguments

test "a wrong command isn't told to have just one argument" {
  message = split("sudo -u root ls", :posix, through: [sudo]).join(" ") catch e { "{e}" }
  expect message.starts_with("can't split layer 0: ") and not message.contains("one argument")
}

test "no arguments aren't called a step" {
  message = join([], :posix, through: [sudo]) catch refused { "{refused}" }
  expect message.ends_with("needs a program to run") and not message.contains("step")
}

test "a script that no shell reads is told how to get one" {
  steps = [Step { arguments: ["a"] }, Step { link: :and_then, arguments: ["b"] }]
  message = join_script(steps, :posix, through: [sudo]) catch refused { "{refused}" }
  expect message.contains("no shell reads it") and message.contains("`sh -c`")
}

test "a program that looks like an option is told so" {
  message = join(["-u"], :posix, through: [sudo]) catch refused { "{refused}" }
  expect message
    == "can't carry argument 0 of layer 1: the layer before it could take it for an option or a variable"
}

test "whatever `join` refuses, it speaks of no step" (
  samples: List<Sample>,
  convention: Convention,
  layers: RouteSample,
) {
  _ = join(texts(samples), convention, route(layers)) catch refused {
    expect not "{refused}".contains("step")
  }
}

test "whatever a layer that takes arguments is blamed for, they aren't counted" (
  joined: RouteSample,
  expected: RouteSample,
) {
  line = join(["p", "a"], :posix, route(joined)) catch _ { return }
  through = route(expected)
  _ = split(line, :posix, through) catch unreadable {
    if through.get(unreadable.layer) is some(layer) and layer.takes_arguments {
      expect not "{unreadable}".contains("one argument")
    }
  }
}

test "whatever script only lacks a shell is told to add one" (samples: List<StepSample>) {
  steps = posix_script(samples)
  _ = join_script(steps, :posix, through: [sudo, taking_line("sh -c")]) catch _ { return }
  _ = join_script(steps, :posix, through: [sudo]) catch refused {
    expect refused.part is :argument or "{refused}".contains("`sh -c`")
  }
}
