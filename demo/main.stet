// Builds the lines that a deployment tool would hand to a shell, and prints them.
import argquote { Layer, Step }

fn main() {
  // A local shell runs ssh, the gateway's shell runs ssh again, and web1's shell runs cat.
  route = [
    Layer { convention: :posix, command: ["ssh", "gateway"] },
    Layer { convention: :posix, command: ["ssh", "web1"] },
  ]
  line = argquote.join(["cat", "my notes"], :posix, through: route)
  Console.print(line)
  Console.print("{argquote.split(line, :posix, through: route)}")

  // web1's shell runs the pipe, and writes the file there.
  backup = [
    Step { arguments: ["pg_dump", "app"] },
    Step { link: :pipe, arguments: ["gzip"], redirections: [:output("my db.gz")] },
  ]
  Console.print(argquote.join_script(backup, :posix, through: route[1..]))

  // docker exec takes its command as further arguments, so it adds no level of quoting.
  container = Layer { convention: :posix, command: ["docker", "exec", "db"], takes_arguments: true }
  Console.print(argquote.join(["psql", "-c", "select 1"], :posix, through: [route[1], container]))

  // This host's ssh server hands its line to cmd.exe, which can't carry everything.
  to_windows = [Layer { convention: :posix, command: ["ssh", "win1"] }]
  for folder in [`C:\R&D\`, "%TEMP%"] {
    install = argquote.join(["install.exe", folder], :cmd, through: to_windows) catch refused {
      Console.print("{refused}")
      continue
    }

    Console.print(install)
  }
}
