// Builds the lines that a deployment tool would hand to a shell, and prints them.
import argquote { Layer }

fn main() {
  // A local shell runs ssh, the gateway's shell runs ssh again, and web1's shell runs cat.
  route = [
    Layer { convention: :posix, command: ["ssh", "gateway"] },
    Layer { convention: :posix, command: ["ssh", "web1"] },
  ]
  line = argquote.join(["cat", "my notes"], :posix, through: route)
  Console.print(line)
  Console.print("{argquote.split(line, :posix, through: route)}")

  // This host's ssh server hands its line to cmd.exe, which can't carry everything.
  to_windows = [Layer { convention: :posix, command: ["ssh", "win1"] }]
  for folder in [`C:\R&D\`, "%TEMP%"] {
    install = argquote.join(["install.exe", folder], :cmd, through: to_windows) catch refused {
      Console.print("{refused}")
      continue
    }

    Console.print(install)
  }
}
