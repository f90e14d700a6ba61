// Short ways to write layers, and generated routes that mix both kinds.

import argquote { Convention, Layer }

pub fn taking_line(command: Str, convention: Convention = :posix) -> Layer {
  Layer { convention, command: command.words().map(word => "{word}") }
}

pub fn taking_arguments(command: Str, convention: Convention = :posix) -> Layer {
  Layer { ..taking_line(command, convention), takes_arguments: true }
}

const commands: List<Text> = ["ssh.exe h", "sudo -u app", "", "time", "cmd /c", "-p.exe it's a&b"]

pub type CommandSample = Int where 0 <= it < 6

expect commands.size == 6

pub data LayerSample { convention: Convention, command: CommandSample, takes_arguments: Bool }

// Each layer can multiply a line's size, so a generated list of them has to be short.
pub type RouteSample = List<LayerSample> where it.size <= 4

pub fn route(samples: RouteSample) -> List<Layer> {
  samples.map(sample => Layer {
    ..taking_line(commands[sample.command], sample.convention),
    takes_arguments: sample.takes_arguments,
  })
}
