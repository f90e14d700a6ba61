# Notes

## Open questions about the spec
- **Which conventions?** The spec names two by example. "Backslashes before double quotes" could mean a POSIX shell's double quotes or the rules of Windows programs, so the package has both. It also has cmd.exe, since remote commands on Windows usually pass through it.
- **What is a layer?** It's taken to be a command, such as `ssh web1`, that gets the next line as its last argument, along with the convention that this command is written in.
- **What should splitting do with `$HOME`, `*.log` or `a | b`?** The arguments can't be known without running something, so the line is refused.

## Rules that must always hold
1. Splitting a joined line gives me back exactly my arguments, including empty ones, through every layer.
2. An argument is left bare only when all its characters are safe in that position.
3. Nothing in my arguments is expanded, or run as another command, by the shell that reads the line.
4. An argument that a convention can't carry is refused, and never changed or dropped. Nothing else is refused.
5. Joining and splitting never run anything.
