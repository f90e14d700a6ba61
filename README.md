# argquote

Joins arguments, or a script of several commands, into a command line and splits them back, under several quoting conventions and through commands nested in other commands. It never runs anything.

Add it to a Stet program with `stet add DIR deploy/argquote`, where DIR is this folder.

```stet
import deploy/argquote { Layer }

expect argquote.join(["echo", "it's", "", "$5"], :posix) == `echo "it's" '' '$5'`
expect argquote.split(`copy.exe "C:\my files\\" D:\`, :windows) == ["copy.exe", `C:\my files\`, `D:\`]

test "two hops" {
  route = [
    Layer { convention: :posix, command: ["ssh", "gateway"] },
    Layer { convention: :posix, command: ["ssh", "web1"] },
  ]
  line = argquote.join(["cat", "my notes"], :posix, through: route)
  expect line == `ssh gateway 'ssh web1 "cat '\''my notes'\''"'`
  expect argquote.split(line, :posix, through: route) == ["cat", "my notes"]
}
```

The first argument names the program. A layer is a command that takes the next line as its last argument, unless it's marked as [taking arguments](#layers-that-take-arguments). List the outermost first, each with the convention of whatever reads *that command*. demo/main.stet is a whole program to start from.

For Python, `stet build --lib python argquote.stet -o dist/python` writes a wheel:

```python
from stet_argquote import Convention, join

assert join(["rm", "my file"], Convention.posix) == "rm 'my file'"
```

## Conventions

| Convention | Read by | `say "a&b"` becomes | Can't carry |
|-|-|-|-|
| `:posix` | sh, dash, bash | `'say "a&b"'` | NUL |
| `:posix_double` | the same | `"say \"a&b\""` | NUL |
| `:windows` | a Windows program, started directly | `"say \"a&b\""` | NUL, or `"` in the program's name |
| `:cmd` | cmd.exe, and then a Windows program | `"say \"a^&b\""` | those, `%` or a line break |

`join` fails with `Refused { layer, argument, reason }` for what can't be carried. Under `:windows` and `:cmd`, if the program is cmd.exe or ends in .bat or .cmd, it also refuses `" % ^ & | < >`, line breaks, and a final backslash in an argument that needs quotes. cmd.exe reads those arguments again, and no escape is reliable there.

Under `:cmd`, any other name that doesn't end in .exe or .com may turn out to be a batch file's, as `npm` and `az` do. For those, `join` refuses the first argument that would have one of `& | < > ( ) ^` outside quotes once cmd.exe has removed its carets, where every `"` opens or closes quotes. So `R&D` and `{"k":"v"}` are carried, but `{"k":"a&b"}` isn't, and nor is `R&D` after `a"b`. That goes for a layer's command too. **Write `ssh.exe` or `node.exe` to have such an argument carried.**

cmd.exe also strips two quotes from a command that begins with one. So the argument right after its first `/c`, `/k` or `/r` is refused if it isn't the last and cmd.exe would need it in quotes to take it for a program, as with `my p`, `./p`, `@p` or `if`. So is that switch itself, if it's part of an argument that needs quotes, even a path such as `C:/Windows/cmd.exe`. Write paths with backslashes. To start a program whose path has a space, run it without `cmd /c`, or write `["cmd", "/c", "call", path, …]`.

`split` fails with `Unreadable { layer, flaw }` if a line is malformed, if a layer isn't the command that you named, or if a shell would do more than remove quoting, as with `$HOME`, `*.log` or `a | b`. If the program is cmd.exe or a batch file, it also fails for arguments that `join` refuses, and for a line that cmd.exe would divide in another way, such as `a.bat x=y`, `./a.bat` or `cmd /c "p" "x y"`. Under `:cmd`, if the name may be a batch file's, it fails for arguments that `join` refuses, and for a line such as `npm a^&calc`, which has an operator or a caret outside quotes when it's read again.

`split` also refuses a nested line that begins with `-` or `+`, as in `ssh web1 '-oProxyCommand reboot'`, since the layer could take it for an option. That's `:wrong_command`, at the layer that's given the line. The outermost line may begin with either.

## Layers that take arguments

`sudo -u app`, `timeout 30` and `docker exec db` take their command as further arguments. Mark such a layer with `takes_arguments`. It can stand anywhere in a route, in all four calls.

```stet
import deploy/argquote { Layer }

test "through ssh and sudo" {
  route = [
    Layer { convention: :posix, command: ["ssh", "web1"] },
    Layer { convention: :posix, command: ["sudo", "-u", "app"], takes_arguments: true },
  ]
  line = argquote.join(["ls", "/srv/my app"], :posix, through: route)
  expect line == `ssh web1 "sudo -u app ls '/srv/my app'"`
  expect argquote.split(line, :posix, through: route) == ["ls", "/srv/my app"]
}
```

In Python, write `Layer(Convention.posix, ["timeout", "30"], takes_arguments=True)`.

The layer's command and the nested arguments are written, or refused, as one command in the layer's convention. No word is added.

The first word after the layer is refused with `:option_or_variable` if it begins with `-` or `+`, or has a `=`, since the layer could take it for its own, as `env` does `-S` and `A=b`. That goes for the next layer's command too. Put options and variables in the layer's own command, or begin the arguments with `env`.

If the nested command's own convention is `:windows` or `:cmd`, whatever would be refused in it with no layer before it is refused too, so `psexec.exe` doesn't hide a batch file or cmd.exe. That command may be another layer's, with what's nested in it. This has two limits:
- **If its own convention is POSIX, a batch file or cmd.exe isn't recognized,** and an argument such as `a"&calc` can run a command. So give a Windows program its own convention, even inside a POSIX layer.
- **A layer may quote its arguments anew,** or pass on its line as it stands, and nothing here knows which. The arguments are judged as `join` would write them alone, so `npm`, `R&D` is carried under `:cmd`, and it's up to the layer to keep the quotes around `R&D`.

When a call fails:
- Layers of both kinds are counted. A refused argument is blamed at the layer and position where you gave it. If there are none to follow the layer, that's `:no_arguments`.
- `split` fails with `:wrong_command`, at that layer, unless its command comes first and a program follows. That isn't a word that looks like an option or a variable, or a Windows name with a `"`. For anything else that the nested command's own convention refuses, it fails with `:reread_by_cmd`, at the layer where that argument stands. A line that can't be read is blamed on the outermost layer that shares it.

If the innermost layer takes arguments, there's no shell to read a script, so it has to be one step with only arguments. For any other script, add a layer such as `sh -c` after it.

## Scripts

`join_script` and `split_script` do the same for a list of steps, which the innermost shell reads.

```stet
import deploy/argquote { Layer, Step, Variable }

test "a deployment through ssh" {
  route = [Layer { convention: :posix, command: ["ssh", "web1"] }]
  steps = [
    Step { arguments: ["cd", "/srv/my app"] },
    Step {
      link: :and_then,
      variables: [Variable { name: "MODE", value: "prod" }],
      arguments: ["migrate"],
      redirections: [:output("log"), :errors_to_output],
    },
    Step { link: :and_then, arguments: ["pg_dump", "app"] },
    Step { link: :pipe, arguments: ["gzip"], redirections: [:output("db.gz")] },
  ]
  line = argquote.join_script(steps, :posix, through: route)
  expect line
    == `ssh web1 "cd '/srv/my app' && MODE=prod migrate > log 2>&1 && pg_dump app | gzip > db.gz"`
  expect argquote.split_script(line, :posix, through: route) == steps
}
```

**A pipe's status is its last step's,** so that line succeeds even if `pg_dump` fails. There's no grouping, so the shell's precedence applies: in `a && b; c`, `c` runs even if `a` fails.

| Part of a step | Written as | POSIX | `:cmd` | `:windows` |
|-|-|-|-|-|
| `link`: `:and_then`, `:or_else` | `&&`, `\|\|` | yes | yes | no |
| `link`: `:pipe`, `:then` | `\|`, `;` | yes | no | no |
| `variables` | `NAME=value` | yes | no | no |
| `arguments` | as by `join` | yes | yes | yes |
| `redirections`: `:input`, `:output`, `:append_output`, `:errors`, `:append_errors`, each with a file's name, and `:errors_to_output` | `<`, `>`, `>>`, `2>`, `2>>`, `2>&1` | yes | yes | no |

In Python, a step is written as `Step(["gzip"], link=Link.pipe, redirections=[Redirection.output("db.gz")])`.

`join_script` fails with `ScriptRefused { layer, step, part, position, reason }`, for the first part at fault. Besides what the table rules out, it refuses:
- a link on the first step, or a later step without one
- a step with no arguments, or with ones that `join` refuses
- any NUL, an empty file name, and under `:cmd` a file's name with `"`, `%` or a line break
- a variable's name that isn't an ASCII letter or underscore followed by any of those or digits
- a name that bash or dash drops, runs, or lets change later steps, such as `UID`, `PS4`, `PWD` or `LC_CTYPE`. NOTES.md lists them. To set one, begin the step's arguments with `env`, `NAME=value`.
- a value that bash would evaluate as arithmetic, as in `RANDOM='a[$(reboot)]' export RANDOM`. NOTES.md lists those variables and programs, and says which count after `command` or `builtin`.
- any variable on a step that runs one of those programs, such as `export`, `jobs`, `.` or `exec`, unless it's the last step, since the shell may leave it set for later ones

A layer that takes a line carries or refuses the script's as it does any other argument.

`split_script` also reads scripts that people wrote. Blanks around links and redirections are optional, except that under `:cmd` a redirection has to follow a blank. Redirections have to come after their step's last argument. Quoted or escaped syntax is plain text, and under `:windows` everything is. It fails with `Unreadable` for a missing step or file name, for steps that `join_script` refuses, for what `split` refuses in any one step, for an expansion in a value or a file's name, and for all other syntax, such as `&`, `<<`, `>&2`, `1>`, parentheses or a line break between steps.

## What quoting can't do
- A program still takes `-rf` as an option, and a shell still runs its own `eval` or `echo`. bash takes a program's name that begins with `%` for a job. cmd.exe's built-in commands don't split their line by any of these rules.
- A shell's built-in commands can change later steps, as `cd` and `exec` do. cmd.exe's `echo` and `set` take in the blank before a link or a redirection.
- A shell or a program may give a name a meaning of its own, as bash does the variable `BASH_ENV` and the file `/dev/tcp/host/80`, or Windows the file `nul`.
- A layer has to pass on its line, or each of its arguments, whole. `ssh` runs together everything after the host, so `ssh web1 sudo sh -c` is two layers: `["ssh", "web1"]` and `["sudo", "sh", "-c"]`. For the same reason, never mark `ssh` or `eval` as taking arguments.
- A layer that takes arguments has to have all of its own in its command. `timeout` without a duration would take the program for one.
- Lines are UTF-8, and a shell in another locale may take a quote for part of a character. Joined lines have been tried with dash and bash 5.2 on glibc, in the C, UTF-8, GB18030, GBK, Big5, Windows-31J (Shift JIS), EUC-JP and EUC-KR locales. **Nothing is promised for others.** EUC-TW is known to be unsafe: there bash misses the quote after `中厡`, and may run part of the next argument. `split` reads only UTF-8, so it accepts `'文1'`, which bash misreads in GB18030.
- **A line can choose its own locale,** since `LANG` and `LC_ALL` are carried. In a UTF-8 bash with GBK installed, `LC_ALL=zh_CN.GBK cd . > "中\$(>ran)"` runs the command, though `split_script` takes it for a file's name. So after you approve a line that you split, **join the result and run that.** It's then safe in the locales above, so check that it chooses no other.
- `:cmd` is for cmd.exe's default settings, so `!` is carried. With delayed expansion turned on, by `/v:on` or in a batch file, it expands `!NAME!`.
- A `:cmd` line is the command itself. If you hand it to `cmd /c` yourself, write `cmd /s /c "LINE"`, so that the quotes it strips are your own.
- Under `:windows`, a batch file is only recognized by its extension, so write `npm.cmd` and not `npm`. In neither convention is cmd.exe or a batch file recognized if some other program starts it, as in `["psexec.exe", "cmd", "/c", …]`. There **an argument such as `a"&calc` can run a command,** so make that program a [layer that takes arguments](#layers-that-take-arguments).

## What's proved
These hold for every call that returns, so they leave out running out of memory. Each holds through any mix of the two kinds of layer, in any conventions, unless it says otherwise. They share two limits:
- **They go by the package's own account of each shell:** where its quotes begin and end, and which characters, keywords, variables and built-ins are special. That real shells agree is [only tested](#whats-only-tested).
- **A layer that takes arguments counts as one command with all that follows it on its line.** That line is written and read by its outermost convention. Of a Windows command after such a layer, it's proved only that its arguments could be carried alone, and not what it makes of the line that the layer gives it.

For arguments:
- **The round trip.** If `join` returns a line, `split` gives back exactly the arguments, including empty ones.
- **What's bare.** `join` leaves an argument bare exactly when it isn't empty and is safe in its position. How it quotes the others is proved too, byte for byte.
- **No options.** No line that `join` writes begins with `-` or `+`, and nor does a nested line that `split` accepts. So `ssh` or `sh -c` can't take a nested line for one of its own options. In every line that `join` writes or `split` accepts, the first word after a layer that takes arguments doesn't begin with either, and has no `=`.
- **Nothing hidden.** In the same lines, a `:windows` or `:cmd` command after a layer that takes arguments has nothing that `join` would refuse in it alone.
- **What `join` refuses.** It fails exactly when a command, along with what's nested in it, has something that's listed above as refused. That includes recognizing cmd.exe and batch files by name.
  - If every convention is POSIX, it refuses only a NUL, or a layer that takes arguments and is followed by none, or first by one that begins with `-` or `+` or has a `=`.
  - If every layer takes a line, commands that can be carried alone can be nested. The exceptions are all on Windows: a layer that's cmd.exe, a batch file or an empty command; a `%` or a line break anywhere inside a `:cmd` layer; and an operator or a caret that a `:cmd` layer without .exe or .com would find outside quotes.
- **No shell syntax.** In every line that `join` writes or `split` accepts:
  - Under POSIX, there's no unclosed quote, no bare `; & | < > ( ) * ?`, and nothing but blanks after a bare line break. Every `$` and backtick is escaped or in single quotes. In double quotes, no unescaped backslash comes right before a Ctrl-A or a DEL.
  - Under `:cmd`, there's no `%` or line break, and every `& | < > ( )` is in quotes or has a caret.
  - Under `:windows` and `:cmd`, if the program is cmd.exe or a batch file, it gets no `% ^ & | < >` or line break, even in quotes.
  - Under `:cmd`, unless the program ends in .exe or .com, cmd.exe finds no operator to act on and no caret to remove if it reads the line a second time.
- **What else `split` refuses.** It fails on a NUL, on a layer that isn't the command that you named, on a bare keyword or assignment at the start of a POSIX line, and on arguments that `join` would refuse to write on their line.

For scripts:
- **The round trip.** If `join_script` returns a line, `split_script` gives back exactly the steps.
- **The line.** What `join_script` writes is proved byte for byte, with each step's arguments as `join` writes them. One step with only arguments is joined or refused as those arguments are. No joined line begins with `-` or `+`.
- **What's refused.** `join_script` fails exactly when the script has something that's listed above, or a layer can't carry it. `split_script` returns no steps with anything on that list. That includes the names that NOTES.md lists, and variables on the built-ins that it lists, before the last step. It isn't proved that every other variable reaches its program, or that none outlasts its step.
- **No other operators.** In every line that `join_script` writes or `split_script` accepts, the outer layers have no shell syntax, as above. The only operators in the innermost line are the steps' own links and redirections, in their order, and it has no substitution or bare `*` or `?`. That leaves out the digits in `2>` and `2>&1`, and which words the shell takes for variables or files. If the innermost layer takes arguments, the script is one step with only arguments, and no line has any shell syntax.

The compiler also checks that none of these calls can start a program or reach anything else outside. Each result is proved to be UTF-8, and that's checked again on every call.

## What's only tested
No proof can say that these rules are the ones that real shells follow.
- That POSIX shells read lines as `split` does. test/host_arguments.sh runs joined lines through sh and bash, up to four shells deep and with `env` and `timeout` as layers that take arguments, which are also handed programs with odd names. It does so too for random lines that `split` accepts, and each ASCII character in each quoting. It also pastes joined lines into an interactive bash, with line editing off. A shell may still read a line in some way that no test has found, so **if you split a line to approve it, join the result and run that.**
- That a joined line means the same to a shell in the locales listed above. test/host_arguments.sh builds them with glibc's `localedef` and runs real shells in each, and drawn lines go through models of GBK and GB18030.
- That Windows does. tests/windows_model.tests is a model of the C runtime, cmd.exe and batch files that shares no code with the package, and drawn lines and short ones are compared with it. It's the only check that `cmd /c` runs the command that was joined or split. `:windows` is also compared with Microsoft's examples and Python's `list2cmdline`. **Nothing has been run on Windows,** so a rule that the model and the package both have wrong would pass.
- That `split` refuses a POSIX comment, `~`, `[…]` or `{…}`, and that it accepts ordinary lines that `join` didn't write. Its claims say exactly when it fails, but for these they use the reader's own table.
- That a shell sets the variables and opens the files that a script's steps give, on the right streams. test/host_scripts.sh runs drawn scripts in sh and bash, up to three shells deep, along with random lines that `split_script` accepts, and values and files' names in those locales. Scripts under `:cmd` are only compared with the model.
- That no other built-in keeps a variable or runs its value. test/host_variables.sh tries each of bash's, alone and after `command` or `builtin`.
- That no other name is dropped, run, or changes later steps. The same script tries each name that's in sh's and bash's own files, with a few values. Other versions and other shells may have more.
- That `split_script` accepts ordinary scripts that `join_script` didn't write.
- The layer, step, part, position and cause that a failure gives.
