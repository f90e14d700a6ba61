// What a failure says after a layer that takes arguments.

import argquote { Layer, Step, join, join_script, split }
import ./routes { taking_arguments }

const sudo: Layer = taking_arguments("sudo -u app")

test "a wrong command isn't told to have just one argument" {
  message = split("sudo -u root ls", :posix, through: [sudo]).join(" ") catch e { "{e}" }
  expect message.starts_with("can't split layer 0: ") and not message.contains("one argument")
}

test "no arguments aren't called a step" {
  message = join([], :posix, through: [sudo]) catch refused { "{refused}" }
  expect message.ends_with("needs a program to run") and not message.contains("step")
}

test "a script that no shell reads is told how to get one" {
  steps = [Step { arguments: ["a"] }, Step { link: :and_then, arguments: ["b"] }]
  message = join_script(steps, :posix, through: [sudo]) catch refused { "{refused}" }
  expect message.contains("no shell reads it") and message.contains("`sh -c`")
}
