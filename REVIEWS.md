# Reviews
Each says what was found at that commit. Bugs 1 to 4 have been mended since. README.md and NOTES.md say what holds today.

## 2027-01-06, at d908a27
Two bugs, both seen with bash 5.2.15 and the Python build. `>ran` stands for any command: it makes a file named `ran`.

### 1. `split` calls a line plain text, and bash runs a command in it
- **Input.** `split('echo "\\\x01\\$(>ran)"', Convention.posix)`, in Python. That's `echo "\␁\$(>ran)"`, where ␁ is a Ctrl-A (byte 1).
- **Right answer.** `Unreadable`, by rules 6 and 9 in NOTES.md. `bash -c` runs `>ran` in that line, in the C and UTF-8 locales, with or without `--posix`. dash doesn't. Anyone who splits a line in order to approve it can be made to approve any command.
- **What it did.** It returned two arguments, `echo` and `\␁$(>ran)`. It does so under `:posix_double` and through a `bash -c` layer too. `split_script` accepts that word as an argument, a value or a file's name, and bash runs it in each place.
- **Also misread.** `p "\␁\$HOME"` splits to `p`, `\␁$HOME`, where bash expands the variable. `p "\␁\\"` splits to `p`, `\␁\`, where bash passes `\␁\\`. And bash doubles the Ctrl-A in `"\␁` if a DEL (byte 127) follows it. Nothing ran when the steps that were split were joined again.

### 2. After `jobs -x`, a value is run and a variable outlasts its step
This needs an unusual step, so it matters much less.
- **Input.** Under `:posix`, `join_script` of the step `jobs`, `-x`, `export`, `RANDOM` with `RANDOM` set to `a[$(>ran)]`. Also the step `jobs`, `-x`, `export`, `A` with `A` set to `1`; then, linked by `;`, `printenv`, `A`.
- **Right answer.** Both are refused, and neither line splits, by rules 9 and 11. That's what happens with `command` or `builtin` in place of `jobs -x`.
- **What it did.** It joined them to `RANDOM='a[$(>ran)]' jobs -x export RANDOM`, in which bash runs `>ran`, and `A=1 jobs -x export A; printenv A`, which prints 1. `split_script` accepts both. `A=1 command jobs -x export A` is carried and keeps `A` too, as does `A=1 jobs -x :` under `bash --posix`.

### For the owner to decide
README.md or NOTES.md names most of these gaps. Each was tried, and could hurt a user.
- **Options after a layer that takes arguments.** Through `sudo -u app`, `sudo -u app -u root ls` splits to `-u`, `root`, `ls`. Through `env`, the arguments `-S`, `/bin/sh -c >ran` are joined and split, and the command runs. So does `-c`, `>ran` through `flock lk`, and there README.md's cure doesn't work: `flock lk --` tries to run a program named `--`. So do `timeout 30 --` and `env A=1 --`.
- **A variable after such a layer.** Through `env --`, the arguments `A=b`, `p`, `x` name the program `A=b`, but `p` runs.
- **Other locales.** `split` accepts `p "中\$(>ran)"` and `p '文1' ';>ran;#'`, and bash runs the command, in GBK and GB18030 respectively. `join` writes `p '中厡' ';>ran;#'`, which runs it in EUC-TW.
- **bash's own variables.** `UID=1000 printenv UID` is carried, but bash says that `UID` is read-only and runs the step without it. That's a common way to start `docker compose`. `set -x; PS4='$(>ran)' p` is carried, and runs the value.
- **Built-ins that evaluate an argument.** These are carried, and bash runs the command in each: `export 'RANDOM=a[$(>ran)]'`, `declare -a 'A=($(>ran))'`, `printf -v 'a[$(>ran)]' x` and `test -v 'a[$(>ran)]'`. README.md warns of `eval`, but a reader wouldn't guess these.
- **Pasting.** NOTES.md says that a line can be pasted into an interactive bash, but that's tested with line editing off. With it on, and no bracketed paste, a tab in an argument was lost, and an argument of a Ctrl-U and then `>ran #` ran the command.

For the rest, only the package's answers were seen, since there's no Windows here.
- **cmd.exe behind a layer that takes arguments.** `p.exe`, `a&calc` under `:cmd` is refused through the `:windows` layer `cmd /c`, but carried once a marked `psexec.exe` stands before that layer. Through a marked `:windows` `docker.exe exec db` and a marked `:cmd` `cmd /c`, `echo`, `%PATH%` is written bare. Through a marked `:cmd` `psexec.exe`, `npm`, `a"&calc` is carried.
- **A marked `cmd /c` with one argument.** `cmd /c "del x"` splits to one program named `del x`, though cmd.exe would take it for a line. The program `C:\Program Files (x86)\a.exe` is joined in the same way, and by cmd.exe's documented rule it would lose its quotes. Both are refused if the layer isn't marked.
- **The older limits stand.** `npm`, `a"&calc` is carried under `:windows`, and `!PATH!` is carried even after `cmd /v:on /c`.

### Tried, with no bug found
- Drawn text with quotes, control characters and wide characters, joined as arguments, nested arguments, values and files' names, and run in dash and bash in the eight locales that README.md lists.
- 20,000 drawn scripts that `split_script` accepts, and 30,000 short words that `split` does, in both shells. The only differences were those of bug 1.
- 100,000 drawn routes, with both kinds of layer, all four conventions and empty commands, against joining each line by hand. The lines, the round trips and the layer and position blamed all agreed.
- Eleven shapes of input with 500,000 arguments, steps, layers or bytes. The slowest took 3.6 s.
- Wrong types and half a surrogate pair from Python, which raise exceptions, and README.md's Stet examples in a new program.

## 2027-01-07, at 55f785c
Two more bugs, so they're numbered on from those above, which aren't mended yet. Both were seen with bash 5.2.15 and the Python build, and dash has neither. Both need unusual input.

### 3. A variable on an ordinary step changes later steps, and can make bash run plain text
- **Input.** `split_script` of `LC_CTYPE=zh_CN.GBK ls; echo "中\$(>ran)"`, under `:posix`. Run the line on a machine that has that locale, in a bash with no `LANG` or `LC_` variable set, which is in the C locale.
- **Right answer.** `Unreadable`, by rules 9 and 11 in NOTES.md. bash stays in the first step's locale after that step, and so runs `>ran`. It doesn't without the variable, or if it began with `LANG=C.UTF-8`.
- **What it did.** It returned two steps, the second being `echo`, `中$(>ran)`. Nothing ran when they were joined again.
- **`join_script` too.** It writes each of these, and in bash the variable changes the second step:
  - `LC_CTYPE=C.UTF-8 ls; printf '\u00e9'` prints `é`, and without the variable `\u00E9`. That's also with no `LANG`.
  - `BASH_XTRACEFD=1 cd . && echo hi` fails, since standard output has been closed. `BASH_XTRACEFD=2 cd . && ls nosuch` loses its error message.
  - `PWD=/etc cd /usr && cd -` ends in /etc, and not where it began.

### 4. `split_script` reports a value that bash doesn't set
It's like bug 1, but with another byte and only in a value. It wasn't seen to run anything.
- **Input.** `split_script('A="a\\\x7fb" printenv A', Convention.posix)`, in Python. That's `A="a\␡b" printenv A`, where ␡ is a DEL (byte 127).
- **Right answer.** `Unreadable`, by rules 6 and 9. bash drops the DEL and sets `A` to `a\b`, in the C and UTF-8 locales, while dash keeps it.
- **What it did.** It returned the value `a\␡b`. `split` accepts `export A="a\␡b"` too, where bash drops it as well. Other arguments, files' names and joined lines keep theirs.

### For the owner to decide
- **A line can choose its own locale.** `split_script` accepts `export LC_ALL=zh_CN.GBK; echo "中\$(>ran)"`, and a bash that began in UTF-8 runs the command, if that locale is installed. README.md says that built-ins can change later steps, but a reader would think that a UTF-8 host is safe from its warning about locales.
- **Nothing to run becomes a login shell.** Through `ssh web1`, no arguments or no steps join to `ssh web1 ''`, and that splits to nothing. But ssh takes an empty command for none, and prepares an interactive session, whose shell would run its standard input. Only the client was seen, since there's no ssh server here.
- **A value that an argument names.** `A='a[$(>ran)]' export RANDOM=A` and `A='a[$(>ran)]' declare -i B=A` are joined and split, and bash runs the value. Unlike the built-ins listed above, only the value has to come from a stranger.
- **Variables that are dropped in silence.** `GROUPS=docker,adm printenv GROUPS` is carried, and bash runs the step without the variable. Unlike with `UID`, it says nothing. So too for `FUNCNAME` and `BASH_SOURCE`. dash ends the whole script at `OPTIND=x ls`.
- **Blame further out.** Through the `:cmd` layer `ssh.exe web1` and a marked `sudo -u app`, `echo`, `5%` is refused at argument 2 of layer 0, which is the nested line. That's how unmarked routes answer, but README.md and the ticket say "where you gave it", which is argument 1 of layer 2.
- **Messages.** Through a marked `sudo -u app`, `sudo -u root ls` fails with "it isn't the layer's command followed by one argument", though any number may follow. Joining no arguments gives "a step needs a program to run", though there's no step.
- **JavaScript.** In a `--lib js` build, half a surrogate pair in an argument becomes U+FFFD, against rule 4, where Python raises an exception. That's the toolchain's documented way, and README.md only offers Python.

For the rest, only the package's answers were seen, since there's no Windows here.
- **A name that goes on after its quotes.** Under `:windows`, `"cmd"x /c a&calc` and `"a.bat"x a&calc` split to the programs `cmdx` and `a.batx`, with none of cmd.exe's refusals. That's how the C runtime reads them, but Windows may start the name that's in quotes.
- **A vertical tab or a form feed.** Under `:cmd`, a file's name isn't split with a bare one, since cmd.exe may end the name there. A program's name is: `npm␌.exe a^&calc`, where ␌ is byte 12, is trusted as an .exe. If cmd.exe ends it at `npm`, that breaks rule 7.

### Tried, with no bug found
- 129,000 joined scripts with characters drawn from all of Unicode, up to three shells deep, in the eight locales, and read by `-c`, `eval`, standard input or a file. Another 65,000 were pasted into an interactive bash, with line editing off.
- 222,000 joined scripts that change bash's locale partway, or pass a value to `export`.
- 318,000 drawn scripts that `split_script` accepts, with long words in mixed quoting, in both shells. These left out bug 1's backslash and Ctrl-A, and the only differences that were traced were bug 4's. The 148,000 that also left out a backslash and a DEL had none.
- 181 names taken from the two shells' binaries, each set on nine kinds of step, looking for a value that's run or a change in later steps. `command .` and `command eval` kept no variable, even where the code that they ran exported it.
- From Python: eight threads at once, with no growth in memory over three million calls, pickled results and failures, and shared defaults. From JavaScript: byte order marks, wrong types, and a call after one that ran out of memory.
