# Notes

## Open questions about the spec
- **Should lines be made safe in EUC-TW?** bash in that locale misses the quote that closes `'中厡'`, so a next argument of `;echo RAN;#` is run. Nothing is promised there, and README.md warns of it. A mend would change how some other names outside ASCII are written.

## Rules that must always hold
1. Splitting a joined line gives me back exactly my arguments, including empty ones, through every layer.
2. An argument is left bare only when all its characters are safe in that position.
3. Nothing in my arguments is expanded, or run as another command, by the shell that reads the line.
4. An argument that a convention can't carry is refused, and never changed or dropped. Nothing else is refused.
5. Joining and splitting never run anything.
6. A line isn't split if a shell would do more with it than remove its quoting, even a cmd.exe that reads it a second time.
7. Under `:cmd`, no argument is run as a command because a name without `.exe` or `.com` turned out to be a batch file that passes its arguments on.

## Other rules that a user would notice
- No arguments join to an empty line, and a blank line splits to no arguments.
- `:posix` uses double quotes for an argument with an apostrophe, if it then needs no escapes.
- `:posix_double` writes `!` outside the quotes, as `\!`, so that a line can be pasted into an interactive bash. For the same reason, both POSIX conventions close and reopen their quotes between a line break and a `^`.
- `:posix_double` closes and reopens its quotes between a character outside ASCII and an escape, as in `"é""\$"`, so that a shell in a locale such as GBK can't swallow the backslash. `split` always reads a line as UTF-8.
- For GB18030, both POSIX conventions close and reopen their quotes between a character outside ASCII and a digit, if a closing quote or the backslash of an escape is written right after that digit. So `文1` is `'文''1'`, and `文12` is `'文12'`. In double quotes they also do so if a Ctrl-A (byte 1) follows the digit, since bash would drop it and could then run a `$(…)`.
- The two POSIX conventions split alike, and each reads all of a shell's quotes and escapes, apart from bash's `$'…'` and `$"…"`.
- Anything outside ASCII is quoted, and so are `~`, `#`, `!` and `^` in any position. Arguments and lines have to be UTF-8.
- A program's name is quoted if it looks like a keyword or an assignment, such as `if`, `time` or `A=b`, and `split` refuses a line that begins with a bare one. To set a variable, use `env`.
- In every convention, a program's name is quoted if it begins with `-` or `+`, so that `ssh` or `sh -c` can't take the line for an option. `split` refuses a nested line that begins with either even after `sh -c --`, where it would do no harm.
- A POSIX line that's split may end with a line break, but may not have a comment.
- `split` takes a bare `[` or `{}` as literal only at the end of a word, as in `[ -f a ]` or `-I{}`. It refuses a line that begins like `a[ 1 ]`, which bash reads as an assignment to an array.
- Under `:windows` and `:cmd`, the end of the line closes an open quote, as it does on Windows, unless the program is a batch file or cmd.exe. Blanks before the program are skipped.
- Under `:cmd`, `split` refuses a program's name that has a `^`, `,`, `;`, `=` or `/` outside quotes, since cmd.exe may end the name there. Under `:windows`, that goes for a batch file or cmd.exe too, as does a bare `@` or `:` at the start.
- In a line for a batch file or cmd.exe, `split` refuses a bare parenthesis, a quote that's left open, and any quotes on cmd.exe's switch or on the first of several words after it, even where they'd do no harm, as in `cmd /c "p" x`. It also refuses a bare `,`, `;` or `=` there, even in `npm.cmd --save=x`.
- A single argument after `cmd /c` is taken to be a whole line, as after `sh -c`, so it may be in quotes.
- Under `:cmd`, a name has to end in exactly `.exe` or `.com` to be trusted, so `p.exe.` may be a batch file's. If a command or a line for such a name also has another fault, such as a `%`, that's the one reported.
- A line's length isn't limited, though whatever runs it may have a limit.
