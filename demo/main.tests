import system { FakeLog, FakeStdout }

test "the demo prints three lines, a split, a script and a refusal" {
  var stdout = FakeStdout.new()
  code = with Console = edit stdout, Log = FakeLog.new() { main() }
  expect code == 0
  expect stdout.out.utf8_lossy().lines() == [
    `ssh gateway 'ssh web1 "cat '\''my notes'\''"'`,
    `["cat", "my notes"]`,
    `ssh web1 "pg_dump app | gzip > 'my db.gz'"`,
    `ssh web1 "docker exec db psql -c 'select 1'"`,
    `ssh win1 'install.exe "C:\R&D\\"'`,
    "can't carry argument 1 of layer 1: cmd.exe has no sure way to quote a percent sign",
  ]
}
