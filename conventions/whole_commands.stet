// The two refusals that depend on a whole Windows command, and not on one argument alone.
//
// Each is written in two forms, side by side, because speed needs both. The `find_` form judges one
// command, and returns the argument to blame. But a line may have a command for each of very many
// layers, all of which run to its end, and judging them in turn would take quadratic time. So the
// `_tails` form judges the command that begins at each argument, in one pass from the end.
//
// A new rule of this kind goes in both forms. They're claimed to agree, so `stet prove` fails if
// only one has it.

part of rereading

// Returns an argument that either rule refuses. `is_read_again` says that it's a Windows command
// whose program this module `applies_to`, and `under_cmd` that its convention is :cmd.
pub fn find_refused(arguments: [Text], is_read_again: Bool, under_cmd: Bool) -> Int? {
  spec words = bytes_of(arguments)
  claim (result is not none)
    == ((is_read_again and is_misread_as_joined(words)) or (under_cmd and exposes_operator(words)))

  if is_read_again {
    copies = arguments.map(argument => copy argument.bytes)
    if find_misread(copies, quoted_by_join(copies)) is some(position) { return position }
  }

  if not (under_cmd and arguments.first() is some(program) and may_be_batch_file(program)) {
    return none
  }

  find_exposed(arguments.map(argument => copy argument.bytes))
}

// Returns whether either rule refuses the command that begins at each argument.
pub fn refused_tails(arguments: [Text], under_cmd: Bool) -> List<Bool> {
  spec words = bytes_of(arguments)
  claim result.size == arguments.size
  claim every at in 0..arguments.size {
    result[at]
      == (is_misread_as_joined(words[at..]) or (under_cmd and exposes_operator(words[at..])))
  }

  misread = misread_tails(arguments)
  if not under_cmd { return misread }
  exposed = exposed_tails(arguments)
  List.filled_by(arguments.size, at => misread[at] or exposed[at])
}

// ## cmd.exe starts some other command

// Returns an argument that would make cmd.exe start some other command, if that's the program.
//
// When the command after /c begins with a quote, cmd.exe removes that and the line's last quote.
// That's only right if the command is a single argument. It may keep a lone pair around the name of
// a file that exists, but nothing here can know whether one does. So a name such as ./p, which
// cmd.exe only takes whole if it's in quotes, can't begin the command either.
fn find_misread(arguments: [List<u8>], is_quoted: [Bool]) -> Int? {
  proved require is_quoted.size == arguments.size
  claim (result is not none) == is_misread(arguments, is_quoted, 0)

  var program = 0  // The command may be another cmd.exe, which does the same.
  while program < arguments.size and is_cmd_exe(arguments[program]) {
    invariant is_misread(arguments, is_quoted, program) == is_misread(arguments, is_quoted, 0)

    switch = try find_switch(arguments, program)  // There's one in C:/Windows/cmd.exe itself.
    if is_quoted[switch] { return switch }  // Its closing quote would be part of the command.
    if switch_end(arguments[switch]) != arguments[switch].size { return none }  // As in /cdir.
    program = switch + 1
    if program < arguments.size - 1 {
      if is_quoted[program] or windows.is_cmd_syntax(arguments[program]) { return program }
    }
  }

  none
}

// Returns whether the command that begins at each argument would be misread, as `join` quotes it.
fn misread_tails(arguments: [Text]) -> List<Bool> {
  spec words = bytes_of(arguments)
  claim result.size == arguments.size
  claim every at in 0..arguments.size { result[at] == is_misread_as_joined(words[at..]) }

  var misread = List.filled(arguments.size, false)
  var misleads = false  // Whether the next switch would make a cmd.exe start some other command.
  for at, argument in reverse arguments {
    invariant misleads == is_misleading(words, need_quotes(words), at)
    invariant every done in at..arguments.size {
      misread[done] == is_misread_as_joined(words[done..])
    }

    proof misreads_tail(words, at, 0)
    end = switch_end(argument)
    if end is not none {
      next = at + 1
      loses_quotes = next < arguments.size - 1
        and (is_quoted_by_join(arguments[next], next) or windows.is_cmd_syntax(arguments[next]))
      passes_it_on = misleads and is_cmd_exe(arguments[next])
      misleads =
        is_quoted_by_join(argument, at) or (end == argument.size and (loses_quotes or passes_it_on))
    }

    // A program's name that has a switch in it is always in quotes.
    misread[at] = (end is not none or misleads) and is_cmd_exe(argument)
  }

  misread
}

fn find_switch(arguments: [List<u8>], start: Int) -> Int? {
  proved require 0 <= start <= arguments.size
  claim result == next_switch(arguments, start)

  for index in start..arguments.size {
    if switch_end(arguments[index]) is not none { return index }
  }

  none
}

// Returns where the first /c, /k or /r in an argument ends. cmd.exe finds one anywhere, as in /q/c.
fn switch_end(argument: [u8]) -> Int? {
  claim (result is not none) == has_switch(argument)
  claim if result is some(end) {
    end <= argument.size and (end < argument.size) == has_switch(argument[..argument.size - 1])
  }

  for at, byte in argument {
    if argument.get(at - 1) == '/' and byte.lower_ascii() is 'c' | 'k' | 'r' { return at + 1 }
  }

  none
}

// Which of these arguments `join` puts in quotes.
fn quoted_by_join(arguments: [List<u8>]) -> List<Bool> {
  claim result == need_quotes(arguments)

  List.filled_by(arguments.size, at => is_quoted_by_join(arguments[at], at))
}

fn is_quoted_by_join(argument: [u8], position: Int) -> Bool {
  not windows.can_be_bare(argument, position == 0, :through_cmd)
}

// ## A batch file exposes an operator

// Returns the first argument that would leave an operator or a caret outside quotes, if a batch
// file passed on the line that `join` writes.
pub fn find_exposed(arguments: [List<u8>]) -> Int? {
  claim (result is none)
    == (quoting_after(windows.line_of(arguments, :through_cmd), false) is not none)

  // An argument that has an operator is put in quotes, so its own quotes are what take it out.
  var is_quoted = true
  for index, argument in arguments {
    invariant quoting_after(windows.line_of(arguments[..index], :through_cmd), false)
      == not is_quoted

    proof passes_argument(arguments[..index + 1])
    proof passes_first_arguments(arguments, index + 1)
    is_quoted = follow_quotes(argument, is_quoted) else return index
  }

  none
}

// Returns whether the command that begins at each argument would expose an operator.
fn exposed_tails(arguments: [Text]) -> List<Bool> {
  spec words = bytes_of(arguments)
  claim result.size == arguments.size
  claim every at in 0..arguments.size { result[at] == exposes_operator(words[at..]) }

  var exposed = List.filled(arguments.size, false)
  var passes = [true, true]  // Whether the rest expose nothing, from outside quotes and inside.
  for at, argument in reverse arguments {
    invariant passes[0] == stay_quoted(words[at..], false)
    invariant passes[1] == stay_quoted(words[at..], true)

    // The commands that begin further on have been judged.
    invariant every done in at..arguments.size { exposed[done] == exposes_operator(words[done..]) }

    proof passes_last_arguments(words[at..], 0)
    passes = [
      follow_quotes(argument, false) is some(is_quoted) and passes[Int(is_quoted)],
      follow_quotes(argument, true) is some(is_quoted) and passes[Int(is_quoted)],
    ]

    // As in `find_exposed`, a command begins inside the quotes that its arguments would be given.
    exposed[at] = may_be_batch_file(argument) and not passes[1]
  }

  exposed
}

// Returns whether cmd.exe is in quotes after a text, or none if it meets an operator or a caret
// outside them.
pub fn follow_quotes(text: [u8], starts_quoted: Bool) -> Bool? {
  claim result == quoting_after(text, starts_quoted)

  var is_quoted = starts_quoted
  for byte in text {
    if not is_quoted and (is_operator(byte) or byte == '^') { return none }
    if byte == '"' { is_quoted = not is_quoted }
  }

  is_quoted
}
