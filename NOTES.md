# Notes

## Open questions about the spec
None.

## Rules that must always hold
1. Splitting a joined line or script gives me back exactly my arguments or steps, including empty arguments, through any mix of layers.
2. An argument is left bare only when all its characters are safe in that position.
3. No text in an argument, a value or a file's name is expanded, becomes syntax or is run as another command. The innermost shell acts on exactly the links, variables and redirections that I gave, and no outer layer acts on any. Under `:cmd`, that holds even if a name without `.exe` or `.com` turns out to be a batch file that passes its arguments on.
4. A line isn't split if a shell would do more with it than remove its quoting and act on the steps that are reported, even a cmd.exe that reads it a second time.
5. What a convention or a layer can't carry is refused, and never changed or dropped. Nothing else is refused.
6. Joining and splitting never run anything.
7. One step with only arguments joins to the same line as those arguments do alone.
8. A step's variables reach its program, and don't outlast it.
9. The first word after a layer that takes arguments never looks like one of its options or variables.
10. A `:windows` or `:cmd` command that's refused alone is refused after a layer that takes arguments.

## Other rules that a user would notice

### Every convention
- No arguments join to an empty line, and a blank line splits to no arguments.
- Anything outside ASCII is quoted, and so are `~`, `#`, `!` and `^` in any position.
- A program's name is quoted if it begins with `-` or `+`. A nested line that begins with either fails to split with `:wrong_command`, at the layer that's given it, even after `sh -c --`. The outermost line may begin with either.
- A line's length isn't limited, though whatever runs it may have a limit.

### POSIX
- `:posix` uses double quotes for an argument with an apostrophe, if it then needs no escapes.
- For an interactive bash, `:posix_double` writes `!` outside the quotes, as `\!`, and both conventions close and reopen their quotes between a line break and a `^`.
- `:posix_double` closes and reopens its quotes between a character outside ASCII and an escape, as in `"é""\$"`, so that a shell in a locale such as GBK can't swallow the backslash.
- For GB18030, both conventions close and reopen their quotes between a character outside ASCII and a digit, if a closing quote or the backslash of an escape is written right after that digit. So `文1` is `'文''1'`, and `文12` is `'文12'`. In double quotes they also do so if a Ctrl-A (byte 1) follows the digit, since bash would drop it and could then run a `$(…)`.
- A program's name is quoted if it looks like a keyword or an assignment, such as `if`, `time` or `A=b`.
- The two conventions split alike, and each reads all of a shell's quotes and escapes, apart from bash's `$'…'` and `$"…"`.
- In double quotes, an unescaped backslash right before a Ctrl-A or a DEL (byte 127) is `:shell_syntax`, at that backslash, since bash misreads it.
- A line or a script that's split may end with a line break, and may go on after a backslash and a line break. Those two are refused inside a link or a redirection's sign, right after `2>&1`, and in a variable's name.
- `split` takes a bare `[` or `{}` as literal only at the end of a word, as in `[ -f a ]` or `-I{}`. It refuses a line that begins like `a[ 1 ]`, which bash reads as an assignment to an array.

### Windows
- The end of the line closes an open quote, as it does on Windows, unless the program is a batch file or cmd.exe. Blanks before the program are skipped.
- A batch file or cmd.exe is also refused an argument that needs quotes and ends in a backslash.
- The argument right after cmd.exe's first `/c`, `/k` or `/r` is refused if it isn't the last and cmd.exe would need it in quotes to take it for a program, as with `my p`, `./p`, `@p` or `if`. So is that switch itself, if it's part of an argument that needs quotes, even a path such as `C:/Windows/cmd.exe`.
- Under `:cmd`, a name may be a batch file's unless it ends in exactly `.exe` or `.com`, even a layer's. `join` then refuses the first argument that would have one of `& | < > ( ) ^` outside quotes once cmd.exe has removed its carets, where every `"` opens or closes quotes. So `R&D` is refused after `a"b`. `split` refuses those arguments, and a line such as `npm a^&calc`. Any other fault, such as a `%`, is reported first.
- Under `:cmd`, `split` refuses a program's name that has a `^`, `,`, `;`, `=` or `/` outside quotes, since cmd.exe may end the name there. Under `:windows`, that goes for a batch file or cmd.exe too, as does a bare `@` or `:` at the start.
- In a line for a batch file or cmd.exe, `split` refuses a bare parenthesis, `,`, `;` or `=`, even in `npm.cmd --save=x`. It also refuses any quotes on cmd.exe's switch or on the first of several words after it, as in `cmd /c "p" x`.

### Layers that take arguments
- Only a shared line's first word is quoted as a program's name.
- The first word after such a layer is refused with `:option_or_variable` even where it would do no harm, as after `--`, after an empty command, or in `./a=b`. It may be the next layer's first word, or the whole line if that layer takes one and has no command. If there's no word, that's `:no_arguments`.
- Lines are joined from the inside out. If a shared line has several faults, the one that's blamed is the one that `join` would blame in that single command. If it has none of those, it's the fault after the outermost layer that has one.
- A shared line that can't be read is blamed on its outermost layer. Next, `split` matches all its layers, and fails with `:wrong_command` at the first whose command isn't followed by a program. Only then does it judge Windows commands. A name with a `"` is `:wrong_command` at the layer right before it, and any other fault is `:reread_by_cmd` at the layer where that argument stands.
- After such a layer, a Windows command takes in all that follows it on its line, and is judged by its arguments, not by how the line quotes them. So `psexec.exe npm a^&calc` splits under `:cmd`, though `npm a^&calc` doesn't.
- If the innermost layer takes arguments, a link, a variable or a redirection is refused with `:not_in_convention`, and no steps with `:no_arguments`. `split_script` reads such a line as `split` does.

### Variables
- A name is an ASCII letter or an underscore, followed by any of those or digits.
- A step may keep its variables if its program is a special built-in, `source`, `declare`, `typeset`, `local` or `jobs`. Unless it's the last step, any variable on it is refused with `:outlasts_step`, even in a pipe. A variable that has another fault too is refused for that one.
- That includes a program that's run by way of `builtin`. By way of `command` alone, it includes just `export`, `readonly`, `declare`, `typeset`, `local` and `jobs`, so `A=1 command . ./env && run` is carried.
- On such a step, even the last, a value with anything but digits is refused with `:evaluated_by_bash` for `HISTCMD`, `MAILCHECK`, `OPTIND`, `RANDOM`, `SECONDS` and `SRANDOM`.
- On any step, and whatever the value, these names are refused with `:reserved_name`, unless the rule above refuses the value.
  - bash drops or replaces `BASHOPTS`, `BASH_ARGC`, `BASH_ARGV`, `BASH_LINENO`, `BASH_SOURCE`, `BASH_VERSINFO`, `EUID`, `FUNCNAME`, `GROUPS`, `PPID`, `SHELLOPTS`, `SHLVL`, `UID` and `_`.
  - Both shells may run `PS4`.
  - Later steps can be changed by `BASH_XTRACEFD`, `GLOBIGNORE`, `HISTFILESIZE`, `HISTSIZE`, `LC_COLLATE`, `LC_CTYPE`, `LC_MESSAGES`, `LC_NUMERIC`, `LC_TIME`, `OLDPWD`, `OPTIND`, `POSIXLY_CORRECT`, `PWD` and `ignoreeof`.

### Scripts
- A link on the first step is refused. So is an empty file name, and under `:cmd` one with `"`, `%` or a line break. A layer that takes a line carries or refuses the script's as it does any other argument.
- The first part at fault is blamed, in written order. A link's position is 0, and a step with no arguments is blamed at argument 0. Among one step's arguments, it's the one that `join` would blame.
- A fault in the script is reported before any in a layer, whose command counts as step 0. But on a shared line, a fault in a layer's command can hide one in the step's arguments.
- When a script is split, blanks around links and redirections are optional, except that under `:cmd` a redirection has to follow a blank. Redirections come after their step's last argument. Any other syntax is refused, such as `&`, `<<`, `>&2`, `1>`, parentheses or a line break between steps.
- Quoted or escaped syntax is plain text. So is a `;` under `:cmd`, and everything under `:windows`.
- A missing step or file name is `:shell_syntax`, at the link or redirection that lacks it. So are variables with no program, with a reserved name, or with a value that bash would evaluate, at the step's first variable. So are variables that would outlast their step, if the line has no other flaw.
- Bare digits right before `<` or `>` are a stream's number, so `a 12>f` and `a >2>f` aren't split. `2>&1` has to be written just so, and a blank has to come between it and another redirection, since dash rejects `2>&1>f`.
- Under `:cmd`, a file's name isn't split if it has a blank, `,`, `;` or `=` outside quotes, even after a caret, since cmd.exe may end the name there. It may have a bare `/`.
- Under `:cmd`, a link or a redirection is refused where the program would still be in quotes, as in `a.exe "C:\dir\" && b.exe`, since the blanks around it would end up in the argument.
