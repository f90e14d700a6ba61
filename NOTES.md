# Notes

## Open questions about the spec
- **Should `!` be refused for cmd.exe and batch files?** It's carried, so `cmd /v:on /c p "!PATH!"` is expanded, as it is by a batch file that turns on delayed expansion. Refusing it would also refuse passwords with a `!` where they're safe.
- **Should `split` refuse a nested line that begins with `-` or `+`?** `join` never writes one. `split` reads `ssh web1 '-oProxyCommand x'` as a program called `-oProxyCommand`, though ssh takes it for an option, because it can't know which layers do, and `sh -c --` doesn't.
- **Which conventions?** The spec names two by example. "Backslashes before double quotes" could mean a POSIX shell's double quotes or the rules of Windows programs, so the package has both. It also has cmd.exe, since remote commands on Windows usually pass through it.
- **What is a layer?** It's taken to be a command, such as `ssh web1`, that gets the next line as its last argument, along with the convention that this command is written in.
- **What should splitting do with `$HOME`, `*.log` or `a | b`?** The arguments can't be known without running something, so the line is refused.
- **Should `cmd /c "C:\a b\p.exe" x` be written?** cmd.exe keeps those quotes only if they're the only pair and the file exists. Otherwise it strips them and starts `C:\a`. That can't be known here, so it's refused. A single argument after `/c` is taken to be a whole line, as after `sh -c`, and is accepted.
- **Should `a.bat x=y` be split?** A batch file gets two arguments if it reads `%1` and `%2`, and passes on one if it uses `%*`. So a line for a batch file or cmd.exe is refused if it has a bare `,`, `;` or `=`, even `npm.cmd --save=x`.

## Rules that must always hold
1. Splitting a joined line gives me back exactly my arguments, including empty ones, through every layer.
2. An argument is left bare only when all its characters are safe in that position.
3. Nothing in my arguments is expanded, or run as another command, by the shell that reads the line.
4. An argument that a convention can't carry is refused, and never changed or dropped. Nothing else is refused.
5. Joining and splitting never run anything.
6. A line isn't split if a shell would do more with it than remove its quoting, even a cmd.exe that reads it a second time.
7. Under `:cmd`, no argument is run as a command because a name without `.exe` or `.com` turned out to be a batch file that passes its arguments on.

## Other rules that a user would notice
- No arguments join to an empty line, and a blank line splits to no arguments.
- `:posix` uses double quotes for an argument with an apostrophe, if it then needs no escapes.
- `:posix_double` writes `!` outside the quotes, as `\!`, so that a line can be pasted into an interactive bash. For the same reason, both POSIX conventions close and reopen their quotes between a line break and a `^`.
- `:posix_double` closes and reopens its quotes between a character outside ASCII and an escape, as in `"é""\$"`, so that a shell in a locale such as GBK can't swallow the backslash. `split` always reads a line as UTF-8.
- For GB18030, both POSIX conventions close and reopen their quotes between a character outside ASCII and a digit, if a closing quote or the backslash of an escape is written right after that digit. So `文1` is `'文''1'`, and `文12` is `'文12'`. In double quotes they also do so if a Ctrl-A (byte 1) follows the digit, since bash would drop it and could then run a `$(…)`.
- The two POSIX conventions split alike, and each reads all of a shell's quotes and escapes, apart from bash's `$'…'` and `$"…"`.
- Anything outside ASCII is quoted, and so are `~`, `#`, `!` and `^` in any position. Arguments and lines have to be UTF-8.
- A program's name is quoted if it looks like a keyword or an assignment, such as `if`, `time` or `A=b`, and `split` refuses a line that begins with a bare one. To set a variable, use `env`.
- In every convention, a program's name is quoted if it begins with `-` or `+`, so that `ssh` or `sh -c` can't take the line for an option.
- A POSIX line that's split may end with a line break, but may not have a comment.
- `split` takes a bare `[` or `{}` as literal only at the end of a word, as in `[ -f a ]` or `-I{}`. It refuses a line that begins like `a[ 1 ]`, which bash reads as an assignment to an array.
- Under `:windows` and `:cmd`, the end of the line closes an open quote, as it does on Windows, unless the program is a batch file or cmd.exe. Blanks before the program are skipped.
- Under `:cmd`, `split` refuses a program's name that has a `^`, `,`, `;`, `=` or `/` outside quotes, since cmd.exe may end the name there. Under `:windows`, that goes for a batch file or cmd.exe too, as does a bare `@` or `:` at the start.
- In a line for a batch file or cmd.exe, `split` refuses a bare parenthesis, a quote that's left open, and any quotes on cmd.exe's switch or on the first of several words after it, even where they'd do no harm, as in `cmd /c "p" x`.
- Under `:cmd`, a name has to end in exactly `.exe` or `.com` to be trusted, so `p.exe.` may be a batch file's. If a command or a line for such a name also has another fault, such as a `%`, that's the one reported.
- A line's length isn't limited, though whatever runs it may have a limit.
