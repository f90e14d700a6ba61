// Splits through layers that take arguments.

import argquote { Convention, Flaw, Layer, Unreadable, join, split }
import ./routes { RouteSample, check_line, route, ssh, sudo, taking_arguments }
import ./samples { Sample, texts }

const to_database: List<Layer> = [ssh, taking_arguments("sudo"), taking_arguments("docker exec db")]

test "a layer that takes arguments may stand anywhere in a route" {
  check_line(["ls", "/srv/my app"], [sudo], "sudo -u app ls '/srv/my app'")
  check_line(["ls", "/srv/my app"], [ssh, sudo], `ssh web1 "sudo -u app ls '/srv/my app'"`)
  check_line(
    ["psql", "-c", "select 1", ""],
    to_database,
    `ssh web1 "sudo docker exec db psql -c 'select 1' ''"`,
  )
  check_line(
    ["cat", "my notes"],
    [taking_arguments("timeout 30"), ssh],
    `timeout 30 ssh web1 "cat 'my notes'"`,
  )
}

test "a shared line is read by its outermost layer's convention" {
  check_line(
    ["time", "a b"],
    [taking_arguments("timeout 30", :posix_double)],
    `timeout 30 time "a b"`,
  )
  check_line(
    ["echo", "it's 5%"],
    [taking_arguments("docker.exe exec db", :windows)],
    `docker.exe exec db echo "it's 5%"`,
  )
  expect split(
    `sudo -u app a.bat '"5%&'`,
    each(Convention.posix, Convention.posix_double),
    through: [sudo],
  ) == ["a.bat", `"5%&`]
  expect split("sudo -u app a.bat 'a b' ''", each(Convention.all), through: [sudo])
    == ["a.bat", "a b", ""]
}

test "a layer's command may be quoted in any way, and what follows isn't split again" {
  expect split(`sudo  -u 'app' ls a\ b`, :posix, through: [sudo]) == ["ls", "a b"]
  expect split("sudo -u app 'ls -l'", :posix, through: [sudo]) == ["ls -l"]
}

test "a layer has to be its command and at least one argument" {
  line = each(
    "sudo -u root ls",
    "sudo -u app",
    "",
    "sudo",
    "sudo -u apps ls",
    "'sudo -u app' ls",
    "env sudo -u app ls",
  )
  expect split(line, :posix, through: [sudo]) fails Unreadable { layer: 0, flaw: :wrong_command }
  expect split("", :posix, through: [taking_arguments("")]) fails Unreadable {
    layer: 0,
    flaw: :wrong_command,
  }
}

test "a wrong command is blamed on its own layer, and an unreadable line on the first that shares it" {
  cases: List<(Text, Int, Flaw)> = [
    ("sudo docker exec web ls", 2, :wrong_command),
    ("sudo docker exec db", 2, :wrong_command),
    ("sudo", 1, :wrong_command),
    ("-x sudo docker exec db ls", 0, :wrong_command),
    ("sudo docker exec db ls $X", 1, :shell_syntax(23)),
    (`sudo docker exec web "ls`, 1, :unclosed_quote(21)),
  ]
  (nested, layer, flaw) = each(cases)
  expect split("ssh web1 '{nested}'", :posix, to_database) fails Unreadable { layer, flaw }
}

test "a layer that takes a line still takes just one, after a layer that takes arguments" {
  cases: List<(Text, Int, Flaw)> = [
    ("ssh web1", 1, :wrong_command),
    ("ssh web1 ls -l", 1, :wrong_command),
    ("ssh web1 -x", 1, :wrong_command),
    ("ssh web1 $X", 0, :shell_syntax(21)),
    ("ssh web1 'ls $X'", 2, :shell_syntax(3)),
  ]
  (rest, layer, flaw) = each(cases)
  expect split("sudo -u app {rest}", :posix, through: [sudo, ssh]) fails Unreadable { layer, flaw }
}

test "a line isn't split if the layer's batch file would run part of it" {
  through = [taking_arguments("npx", :cmd), sudo]
  expect split("npx sudo -u app a^&calc", :posix, through) fails Unreadable {
    layer: 0,
    flaw: :reread_by_cmd,
  }
}

test "a joined line splits back through any mix of layers" (
  samples: List<Sample>,
  convention: Convention,
  layers: RouteSample,
) {
  line = join(texts(samples), convention, route(layers)) catch _ { return }
  expect split(line, convention, route(layers)) == texts(samples)
}
