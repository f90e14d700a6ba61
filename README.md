# argquote

argquote turns a list of arguments into one command line, and splits such a line back. It's for deployment tools that have to hand a command to something that takes only a string, such as `ssh`, often through several layers. It picks readable quoting for POSIX shells and for Windows, and refuses what it can't carry. It never runs anything.

## Getting started

In a Stet program, run `stet add DIR deploy/argquote`, where DIR is this folder. Then this program builds a line that lists a folder on web1, as the user `app`:

```stet
import deploy/argquote { Layer }

fn main() {
  route = [
    Layer { convention: :posix, command: ["ssh", "web1"] },
    Layer { convention: :posix, command: ["sudo", "-u", "app"], takes_arguments: true },
  ]
  line = argquote.join(["ls", "/srv/my app"], :posix, through: route)
  Console.print(line)
  Console.print("{argquote.split(line, :posix, through: route)}")
}
```

It prints the line, and then the arguments that the line splits back into:

```text
ssh web1 "sudo -u app ls '/srv/my app'"
["ls", "/srv/my app"]
```

The first argument names the program. Leave out `through` if the command isn't nested in another. demo/main.stet has more examples.

For Python, `stet build --lib python argquote.stet -o dist/python` writes a wheel for you to install:

```python
from stet_argquote import Convention, Layer, join

assert join(["rm", "my file"], Convention.posix) == "rm 'my file'"

timeout = Layer(Convention.posix, ["timeout", "30"], takes_arguments=True)
assert join(["rm", "my file"], Convention.posix, [timeout]) == "timeout 30 rm 'my file'"
```

## Conventions

A convention names whatever will read the line.

| Convention | Read by | `say "a&b"` becomes | Can't carry |
|-|-|-|-|
| `:posix` | sh, dash, bash | `'say "a&b"'` | NUL |
| `:posix_double` | the same | `"say \"a&b\""` | NUL |
| `:windows` | a Windows program, started directly | `"say \"a&b\""` | NUL, or `"` in the program's name |
| `:cmd` | cmd.exe, and then a Windows program | `"say \"a^&b\""` | those, `%` or a line break |

Batch files and cmd.exe itself [can carry less](#on-windows).

## Layers

A layer is a command that runs another. A route lists its layers from the outermost in, each with the convention of whatever reads *that layer's command*. There are two kinds, in any order:
- **Most take a line** as their last argument, as `ssh web1` and `sh -c` do. `ssh` runs together everything after the host, so `ssh web1 sudo sh -c` is two layers: `["ssh", "web1"]` and `["sudo", "sh", "-c"]`.
- **Some take further arguments,** as `sudo -u app`, `timeout 30` and `docker exec db` do. Mark those with `takes_arguments`. The layer and all that follows it on its line are written as one command, in the outermost one's convention, and no word is added.

A layer has to pass on what it's given whole, so **never mark `ssh` or `eval` as taking arguments.**

Put all of a marked layer's own options in its command, since `timeout` without a duration would take your program for one. The first word after such a layer is refused if it begins with `-` or `+`, or has a `=`, since the layer could take it for its own. To set a variable there, begin the arguments with `env`.

## Scripts

`join_script` and `split_script` do the same job for a list of steps, which the innermost shell reads.

```stet
import deploy/argquote { Layer, Step, Variable }

test "a deployment through ssh" {
  route = [Layer { convention: :posix, command: ["ssh", "web1"] }]
  steps = [
    Step { arguments: ["cd", "/srv/my app"] },
    Step {
      link: :and_then,
      variables: [Variable { name: "MODE", value: "prod" }],
      arguments: ["migrate"],
      redirections: [:output("log"), :errors_to_output],
    },
    Step { link: :and_then, arguments: ["pg_dump", "app"] },
    Step { link: :pipe, arguments: ["gzip"], redirections: [:output("db.gz")] },
  ]
  line = argquote.join_script(steps, :posix, through: route)
  expect line
    == `ssh web1 "cd '/srv/my app' && MODE=prod migrate > log 2>&1 && pg_dump app | gzip > db.gz"`
  expect argquote.split_script(line, :posix, through: route) == steps
}
```

**A pipe's status is its last step's,** so that line succeeds even if `pg_dump` fails. There's no grouping, so in `a && b; c`, `c` runs even if `a` fails.

| Part of a step | Written as | POSIX | `:cmd` | `:windows` |
|-|-|-|-|-|
| `link`: `:and_then`, `:or_else` | `&&`, `\|\|` | yes | yes | no |
| `link`: `:pipe`, `:then` | `\|`, `;` | yes | no | no |
| `variables` | `NAME=value` | yes | no | no |
| `arguments` | as by `join` | yes | yes | yes |
| `redirections`: `:input`, `:output`, `:append_output`, `:errors`, `:append_errors`, each with a file's name, and `:errors_to_output` | `<`, `>`, `>>`, `2>`, `2>>`, `2>&1` | yes | yes | no |

In Python, a step is written as `Step(["gzip"], link=Link.pipe, redirections=[Redirection.output("db.gz")])`.

Every step needs arguments, and every step but the first needs a link. A variable is refused if the shell might drop it, run its value or let it change later steps, as with `UID` or `PWD`. To set such a name, begin the step's arguments with `env`, `NAME=value`.

If the innermost layer takes arguments, no shell reads the script, so it has to be one step with only arguments. For any other script, add a layer such as `sh -c` after it.

## When a call fails

| Call | Fails with | If |
|-|-|-|
| `join` | `Refused { layer, argument, reason }` | an argument can't be carried |
| `join_script` | `ScriptRefused { layer, step, part, position, reason }` | a part of a step can't be carried |
| `split`, `split_script` | `Unreadable { layer, flaw }` | the line is malformed, a layer isn't the command that you named, or a shell would do more than the result says |

The numbers count from 0, and your own command comes after the last layer. An argument is usually blamed where you gave it. But when an outer layer can't carry a nested line, that whole line is blamed, as that layer's last argument.

Both splitting calls also read lines that people wrote. They refuse expansions such as `$HOME` and `*.log`, and `split` refuses `a | b` too. A shell may still read a line in some way that no test has found, so **if you split a line to approve it, join the result and run that.**

[NOTES.md](NOTES.md) has the exact rules for what's refused and what's blamed.

## What quoting can't do
- A program still takes `-rf` as an option, and a shell still runs its own `eval` or `echo`. bash takes a program's name that begins with `%` for a job.
- **bash's built-in commands evaluate some arguments,** and the values that those name, which can run a command. Examples are `printf -v`, `test -v`, `declare -i` and `export RANDOM=A`.
- A built-in command can change later steps, as `cd` and `exec` do.
- A name may have a meaning of its own, as the variable `BASH_ENV` and the file `/dev/tcp/host/80` do to bash.
- With nothing to run, a route through `ssh h` gives `ssh h ''`, which ssh takes as asking for a login shell.
- Pasting a line into an interactive bash is only known to be safe with line editing off.
- Lines are UTF-8, and a shell in another locale may take a quote for part of a character. Joined lines have been tried with dash and bash 5.2 on glibc, in the C, UTF-8, GB18030, GBK, Big5, Windows-31J (Shift JIS), EUC-JP and EUC-KR locales. **Nothing is promised for others.** In EUC-TW, bash misses the quote after `中厡`, and may run part of the next argument.
- Splitting reads only UTF-8, so it accepts lines that bash misreads in other locales. **A line can choose its own locale,** too, since `LANG` and `LC_ALL` are carried: if GBK is installed, `LC_ALL=zh_CN.GBK cd . > "中\$(>ran)"` splits, and bash runs the command in it. A line that you've joined again is safe in the locales above, so check that it chooses no other.

### On Windows
**Nothing has been run on Windows.** cmd.exe reads the arguments of a batch file, or of another cmd.exe, a second time, when no escape is reliable. So these are refused:
- If the program is cmd.exe or ends in .bat or .cmd, the command can't have `" % ^ & | < >` or a line break.
- Under `:cmd`, a name such as `npm` may turn out to be a batch file's, so it can't be given an operator that would end up outside quotes. `R&D` is carried, but `{"k":"a&b"}` isn't. **Write `ssh.exe` or `node.exe` to have such an argument carried.**
- `cmd /c` can't be followed by a program that needs quotes, and then its arguments. Write paths with backslashes. If one has a space, run it without `cmd /c`, or write `["cmd", "/c", "call", path, …]`.

Those refusals depend on recognizing the program. Where it isn't recognized, **an argument such as `a"&calc` can run a command:**
- Under `:windows`, a batch file is only known by its extension, so write `npm.cmd` and not `npm`.
- A program that another starts isn't seen, as in `["psexec.exe", "cmd", "/c", …]`, so make `psexec.exe` a layer that takes arguments.
- Nothing is recognized in a command whose own convention is POSIX, so give a Windows program its own, even inside a POSIX layer.
- Windows may read an odd name in another way, such as `a.bat\.`, `"a.bat"x`, or one with a form feed before `.exe`.

Windows has other limits too:
- A layer that takes arguments may quote them anew. `npm`, `R&D` is carried after one, and it's up to the layer to keep the quotes around `R&D`.
- One argument after `cmd /c` is a whole line to cmd.exe, even if that layer is marked as taking arguments.
- A `:cmd` line is the command itself. If you hand it to `cmd /c` yourself, write `cmd /s /c "LINE"`, so that the quotes it strips are your own.
- `!` is carried, so cmd.exe expands `!NAME!` if delayed expansion is turned on, by `/v:on` or in a batch file.
- cmd.exe's built-in commands don't split their line by these rules, and `echo` and `set` take in the blank before a link or a redirection. The file `nul` has its own meaning.

## What's proved
These hold for every call that returns, in any conventions and through any mix of layers. They have two limits:
- **They go by the package's own account of each shell:** where its quotes begin and end, and which characters, keywords, variables and built-ins are special. That real shells agree is only tested.
- **A layer that takes arguments counts as one command with all that follows it on its line.** It isn't proved what a Windows command makes of the line that such a layer gives it.

Within those limits, the following is proved:
- **Splitting undoes joining.** A joined line or script splits back to exactly your arguments or steps, including empty arguments.
- **The line is exactly as specified,** byte for byte. An argument is bare exactly when it isn't empty and is safe in its position. One step with only arguments is joined or refused as those arguments are.
- **Joining fails exactly when something is listed as refused,** here or in NOTES.md. If every convention is POSIX, `join` refuses only a NUL, or a layer that takes arguments and is followed by none, or by one that looks like an option or a variable.
- **Nesting refuses little more.** If every layer takes a line, commands that can be carried alone can be nested. The exceptions are Windows layers that are cmd.exe, a batch file or empty, and what a `:cmd` layer can't carry in its nested line.
- **Splitting returns nothing that joining would refuse on the same line.** It also fails on a layer that isn't the command that you named, and `split` fails on a bare keyword or assignment at the start of a POSIX line.
- **A line of arguments has no shell syntax,** if `join` writes it or `split` accepts it.
  - Under POSIX, it has no unclosed quote, no bare operator, `*` or `?`, and no second command. Every `$` and backtick is escaped or in single quotes.
  - Under `:cmd`, it has no `%` or line break, and every operator is in quotes or has a caret. Unless the program ends in .exe or .com, a second reading finds no operator to act on either.
  - Under `:windows` and `:cmd`, cmd.exe or a batch file gets no `% ^ & | < >` or line break, even in quotes.
- **A script has only its own operators,** if `join_script` writes it or `split_script` accepts it. The innermost line has just the steps' links and redirections, in order, and no substitution or bare `*` or `?`. The outer layers have no shell syntax. This leaves out the digits in `2>` and `2>&1`, and which words the shell takes for variables or files.
- **No layer is handed an option in place of your command.** No joined line begins with `-` or `+`, and nor does a nested line that's split. The first word after a layer that takes arguments doesn't either, and has no `=`.
- **A layer hides nothing.** A `:windows` or `:cmd` command after a layer that takes arguments has nothing that would be refused in it alone.

The compiler also checks that none of the four calls can start a program or reach anything else outside. Each result is proved to be UTF-8, and that's checked again on every call.

## What's only tested
- **POSIX shells are run to see that they agree.** The scripts in test/ give sh and bash joined lines and scripts, up to several shells deep, and check the arguments, variables and files that each step gets. Other tests there try `env` and `timeout` as layers, the locales above, pasted lines, random lines that split, and each ASCII character in each quoting.
- **Windows is only modeled.** tests/windows_model.tests imitates the C runtime, cmd.exe and batch files, and shares no code with the package. It's the only check that `cmd /c` runs the command that was joined. `:windows` is also compared with Microsoft's examples and Python's `list2cmdline`. A rule that the model and the package both have wrong would pass.
- **The lists of refused variables come from a search.** It isn't proved that every other variable reaches its program, runs nothing and ends with its step. test/host_variables.sh tries each of bash's built-ins, and each name in sh's and bash's own files. Other versions and other shells may have more.
- It's only tested that splitting accepts ordinary lines that people wrote, and that it refuses a POSIX comment, `~`, `[…]` or `{…}`.
- The layer, step, part, position and cause that a failure gives are only tested.
