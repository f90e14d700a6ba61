// The two refusals that depend on a whole Windows command, and not on one argument alone.
//
// Each is written in two forms, side by side, because speed needs both. The `find_` form judges one
// command, and returns the argument to blame. But a line may have a command for each of very many
// layers, all of which run to its end, and judging them in turn would take quadratic time. So the
// `_tails` form judges the command that begins at each argument, in one pass from the end.
//
// A new rule of this kind goes in both forms. They're claimed to agree, so `stet prove` fails if
// only one has it.

part of rereading

// ## cmd.exe starts some other command

// Returns an argument that would make cmd.exe start some other command, if that's the program.
//
// When the command after /c begins with a quote, cmd.exe removes that and the line's last quote.
// That's only right if the command is a single argument. It may keep a lone pair around the name of
// a file that exists, but nothing here can know whether one does. So a name such as ./p, which
// cmd.exe only takes whole if it's in quotes, can't begin the command either.
pub fn find_misread(arguments: [List<u8>], is_quoted: [Bool]) -> Int? {
  proved require is_quoted.size == arguments.size
  claim (result is not none) == is_misread(arguments, is_quoted, 0)

  var program = 0  // The command may be another cmd.exe, which does the same.
  while program < arguments.size and is_cmd_exe(arguments[program]) {
    invariant is_misread(arguments, is_quoted, program) == is_misread(arguments, is_quoted, 0)

    switch = try find_switch(arguments, program)  // There's one in C:/Windows/cmd.exe itself.
    if is_quoted[switch] { return switch }  // Its closing quote would be part of the command.
    if switch_end(arguments[switch]) != arguments[switch].size { return none }  // As in /cdir.
    program = switch + 1
    if program < arguments.size - 1 {
      if is_quoted[program] or windows.is_cmd_syntax(arguments[program]) { return program }
    }
  }

  none
}

// Returns whether the command that begins at each argument would get through, if it were read
// again.
pub fn surviving_tails(arguments: [List<u8>]) -> List<Bool> {
  claim result.size == arguments.size
  claim every at in 0..arguments.size { result[at] == can_carry(arguments[at..]) }

  is_quoted = quoted_by_join(arguments)
  var surviving = List.filled(arguments.size, false), all_survive = true
  var misleads = false  // Whether the next switch would make a cmd.exe start some other command.
  for at, argument in reverse arguments {
    invariant all_survive == every word in arguments[at..] { is_inert(word) }
    invariant misleads == is_misleading(arguments, is_quoted, at)
    invariant every done in at..arguments.size { surviving[done] == can_carry(arguments[done..]) }

    proof misreads_tail(arguments, at, 0)
    all_survive = all_survive and survives(argument)
    end = switch_end(argument)
    if end is not none {
      next = at + 1
      loses_quotes =
        next < arguments.size - 1 and (is_quoted[next] or windows.is_cmd_syntax(arguments[next]))
      passes_it_on = misleads and is_cmd_exe(arguments[next])
      misleads = is_quoted[at] or (end == argument.size and (loses_quotes or passes_it_on))
    }

    // A program's name that has a switch in it is always in quotes.
    is_lost = is_cmd_exe(argument) and (end is not none or misleads)
    surviving[at] = not applies_to(argument) or (all_survive and not is_lost)
  }

  surviving
}

fn find_switch(arguments: [List<u8>], start: Int) -> Int? {
  proved require 0 <= start <= arguments.size
  claim result == next_switch(arguments, start)

  for index in start..arguments.size {
    if switch_end(arguments[index]) is not none { return index }
  }

  none
}

// Returns where the first /c, /k or /r in an argument ends. cmd.exe finds one anywhere, as in /q/c.
fn switch_end(argument: [u8]) -> Int? {
  claim (result is not none) == has_switch(argument)
  claim if result is some(end) {
    end <= argument.size and (end < argument.size) == has_switch(argument[..argument.size - 1])
  }

  for at, byte in argument {
    if argument.get(at - 1) == '/' and byte.lower_ascii() is 'c' | 'k' | 'r' { return at + 1 }
  }

  none
}

// Which of these arguments `join` puts in quotes.
pub fn quoted_by_join(arguments: [List<u8>]) -> List<Bool> {
  claim result == need_quotes(arguments)

  List.filled_by(arguments.size, i => not windows.can_be_bare(arguments[i], i == 0, :through_cmd))
}

// ## A batch file exposes an operator

// Returns the first argument that would leave an operator or a caret outside quotes, if a batch
// file passed on the line that `join` writes.
pub fn find_exposed(arguments: [List<u8>]) -> Int? {
  claim (result is none)
    == (quoting_after(windows.line_of(arguments, :through_cmd), false) is not none)

  // An argument that has an operator is put in quotes, so its own quotes are what take it out.
  var is_quoted = true
  for index, argument in arguments {
    invariant quoting_after(windows.line_of(arguments[..index], :through_cmd), false)
      == not is_quoted

    proof passes_argument(arguments[..index + 1])
    proof passes_first_arguments(arguments, index + 1)
    is_quoted = follow_quotes(argument, is_quoted) else return index
  }

  none
}

// Returns whether the command that begins at each argument would expose an operator.
pub fn exposed_tails(arguments: [List<u8>]) -> List<Bool> {
  claim result.size == arguments.size
  claim every at in 0..arguments.size { result[at] == exposes_operator(arguments[at..]) }

  var exposed = List.filled(arguments.size, false)
  var passes = [true, true]  // Whether the rest expose nothing, from outside quotes and inside.
  for at, argument in reverse arguments {
    invariant passes[0] == stay_quoted(arguments[at..], false)
    invariant passes[1] == stay_quoted(arguments[at..], true)

    // The commands that begin further on have been judged.
    invariant every done in at..arguments.size {
      exposed[done] == exposes_operator(arguments[done..])
    }

    proof passes_last_arguments(arguments[at..], 0)
    passes = [
      follow_quotes(argument, false) is some(is_quoted) and passes[Int(is_quoted)],
      follow_quotes(argument, true) is some(is_quoted) and passes[Int(is_quoted)],
    ]

    // As in `find_exposed`, a command begins inside the quotes that its arguments would be given.
    exposed[at] = may_be_batch_file(argument) and not passes[1]
  }

  exposed
}

// Returns whether cmd.exe is in quotes after a text, or none if it meets an operator or a caret
// outside them.
pub fn follow_quotes(text: [u8], starts_quoted: Bool) -> Bool? {
  claim result == quoting_after(text, starts_quoted)

  var is_quoted = starts_quoted
  for byte in text {
    if not is_quoted and (is_operator(byte) or byte == '^') { return none }
    if byte == '"' { is_quoted = not is_quoted }
  }

  is_quoted
}
