# argquote

Joins arguments into a command line and splits them back, under several quoting conventions and through commands nested in other commands. It never runs anything.

Add it to a Stet program with `stet add DIR deploy/argquote`, where DIR is this folder.

```stet
import deploy/argquote { Layer }

expect argquote.join(["echo", "it's", "", "$5"], :posix) == `echo "it's" '' '$5'`
expect argquote.split(`copy.exe "C:\my files\\" D:\`, :windows) == ["copy.exe", `C:\my files\`, `D:\`]

test "two hops" {
  route = [
    Layer { convention: :posix, command: ["ssh", "gateway"] },
    Layer { convention: :posix, command: ["ssh", "web1"] },
  ]
  line = argquote.join(["cat", "my notes"], :posix, through: route)
  expect line == `ssh gateway 'ssh web1 "cat '\''my notes'\''"'`
  expect argquote.split(line, :posix, through: route) == ["cat", "my notes"]
}
```

The first argument names the program. A layer is a command that takes the next line as its last argument. List the outermost first, each with the convention of whatever reads *that command*. demo/main.stet is a whole program to start from.

For Python, `stet build --lib python argquote.stet -o dist/python` writes a wheel:

```python
from stet_argquote import Convention, join

assert join(["rm", "my file"], Convention.posix) == "rm 'my file'"
```

## Conventions

| Convention | Read by | `say "a&b"` becomes | Can't carry |
|-|-|-|-|
| `:posix` | sh, dash, bash | `'say "a&b"'` | NUL |
| `:posix_double` | the same | `"say \"a&b\""` | NUL |
| `:windows` | a Windows program, started directly | `"say \"a&b\""` | NUL, or `"` in the program's name |
| `:cmd` | cmd.exe, and then a Windows program | `"say \"a^&b\""` | those, `%` or a line break |

`join` fails with `Refused { layer, argument, reason }` for what can't be carried. Under `:windows` and `:cmd`, if the program is cmd.exe or ends in .bat or .cmd, it also refuses `" % ^ & | < >`, line breaks, and a final backslash in an argument that needs quotes. cmd.exe reads those arguments again, and no escape is reliable there.

cmd.exe also strips two quotes from a command that begins with one. So after its `/c`, `/k` or `/r`, an argument that needs quotes is refused unless it's the last, and so is one that needs quotes and contains that switch. To start a program whose path has a space, run it without `cmd /c`, or write `["cmd", "/c", "call", path, …]`.

`split` fails with `Unreadable { layer, flaw }` if a line is malformed, if a layer isn't the command that you named, or if a shell would do more than remove quoting, as with `$HOME`, `*.log` or `a | b`. If the program is cmd.exe or a batch file, it also fails for arguments that `join` refuses, and for a line that cmd.exe would divide in another way, such as `a.bat x=y` or `cmd /c "p" "x y"`.

## What quoting can't do
- A program still takes `-rf` as an option, and a shell still runs its own `eval` or `echo`. cmd.exe's built-in commands don't split their line by any of these rules.
- `:cmd` is for cmd.exe's default settings. With delayed expansion turned on, it expands `!NAME!`.
- A batch file is only recognized by its extension, so write `npm.cmd` and not `npm`.

## What's proved
These hold for every call that returns, so they leave out running out of memory.
- If `join` returns a line, `split` gives back exactly the arguments, including empty ones, through any layers in any conventions.
- An argument is written bare exactly when it isn't empty and is safe in its position. The lists of unsafe characters and keywords are the package's own.
- A single command is refused exactly when it has something that's listed above as not carried. Recognizing a batch file or cmd.exe, and what's refused for those, is only tested. POSIX layers refuse nothing more, unless their own commands have a NUL.

The compiler also checks that `join` and `split` can't start a program or reach anything else outside.

## What's only tested
- That real shells read lines as `split` does. test/hosts.sh runs joined lines through sh and bash, up to four shells deep, along with random lines that `split` accepts.
- That `:windows` is right, against Microsoft's documented examples and Python's `list2cmdline`. `:cmd` has only examples that were worked by hand. **Neither has been run on Windows.**
- Which lines `split` refuses, the details in a failure, and which quoting is chosen as the most readable.
