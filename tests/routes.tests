// Short ways to write layers, and generated routes that mix both kinds.

import argquote { Convention, Layer, join, split }
import ./samples { words_of }

pub fn taking_line(command: Str, convention: Convention = :posix) -> Layer {
  Layer { convention, command: words_of(command) }
}

pub fn taking_arguments(command: Str, convention: Convention = :posix) -> Layer {
  Layer { ..taking_line(command, convention), takes_arguments: true }
}

pub const ssh: Layer = taking_line("ssh web1")
pub const sudo: Layer = taking_arguments("sudo -u app")

// These arguments join to this line, and it splits back to them.
pub fn check_line(arguments: [Text], through: [Layer], line: Str) {
  expect join(arguments, :posix, through) == line
  expect split(line, :posix, through) == arguments
}

const commands: List<Text> = ["ssh.exe h", "sudo -u app", "", "time", "cmd /c", "-p.exe it's a&b"]

pub type CommandSample = Int where 0 <= it < 6

expect commands.size == 6

pub data LayerSample { convention: Convention, command: CommandSample, takes_arguments: Bool }

// Each layer can multiply a line's size, so a generated list of them has to be short.
pub type RouteSample = List<LayerSample> where it.size <= 4
pub type Conventions = List<Convention> where it.size <= 4

pub fn route(samples: RouteSample) -> List<Layer> {
  samples.map(sample => Layer {
    ..taking_line(commands[sample.command], sample.convention),
    takes_arguments: sample.takes_arguments,
  })
}

// One layer in each of these conventions, all of which have this command and take a line.
pub fn hops(conventions: [Convention], command: [Text]) -> List<Layer> {
  conventions.map(convention => Layer { convention, command })
}
