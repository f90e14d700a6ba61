// What can go wrong in one layer, whatever its convention.

// Why a convention can't carry an argument, or some other part of a script.
pub type Reason =
  // No convention can carry a NUL, since it would end the line.
  | nul_byte
  // Windows has no way to escape a double quote in a program's name.
  | quote_in_program
  // cmd.exe ends a command at a line feed, and drops a carriage return.
  | line_break
  // cmd.exe expands %NAME% before it looks at quotes or carets.
  | percent_sign
  // The program is cmd.exe or may be a batch file, which would change the argument or run some of
  // it.
  | reread_by_cmd
  | link_on_first_step
  | missing_link
  // A step has none, or there are none to follow a layer that takes arguments.
  | no_arguments
  // :cmd has no |, ; or variables, and :windows has no shell at all. Nor does a layer that takes
  // arguments.
  | not_in_convention
  // A variable's name is an ASCII letter or an underscore, followed by any of those or digits.
  | invalid_name
  // bash would take this variable's value for arithmetic, in which it runs any $(…).
  | evaluated_by_bash
  | empty_file_name
  // cmd.exe removes every double quote from a file's name.
  | quote_in_file_name
  // The step runs a built-in command that may leave this variable set for later steps.
  | outlasts_step
  // It's the first word after a layer that takes arguments, and begins with - or +, or has a =.
  | option_or_variable
  // bash or dash drops a variable of this name, runs its value, or lets it change later steps.
  | reserved_name

pub Reason is Shown {
  fn text(self) -> LogLine { explain(self, may_have_layers: true) }
}

pub fn explain(reason: Reason, may_have_layers: Bool) -> LogLine {
  match reason {
    :nul_byte => "it has a NUL"
    :quote_in_program => "a program's name can't have a double quote on Windows"
    :line_break => "cmd.exe has no way to quote a line break"
    :percent_sign => "cmd.exe has no sure way to quote a percent sign"
    :reread_by_cmd => "cmd.exe or a batch file would change it, or run part of it"
    :link_on_first_step => "the first step has nothing to be linked to"
    :missing_link => "every step after the first needs a link"
    :no_arguments => "a command needs a program to run"
    // With no layers, only the convention can be at fault.
    :not_in_convention if not may_have_layers => "this convention has no way to write it"
    :not_in_convention => "no shell reads it that has such syntax. If the last layer takes arguments, add a layer such as `sh -c`"
    :invalid_name => "a shell wouldn't take that for a variable's name"
    :evaluated_by_bash => "bash would evaluate it as arithmetic, which can run a command"
    :empty_file_name => "a file's name can't be empty"
    :quote_in_file_name => "a file's name can't have a double quote on Windows"
    :outlasts_step => "the shell may leave it set for later steps"
    :option_or_variable => "the layer before it could take it for an option or a variable"
    :reserved_name => "a shell has its own use for that name, so set it with `env NAME=value`"
  }
}

// Why a line can't be split. A number is a position in that line, in bytes from 0.
pub type Flaw =
  | nul_byte(Int)
  | unclosed_quote(Int)
  // The line ends with an escape character that has nothing to escape.
  | unfinished_escape(Int)
  // A shell would expand or act on what's here, so the arguments can't be known.
  | shell_syntax(Int)
  // The line isn't its layer's command followed by exactly one argument, or that's an option. If
  // the layer takes arguments, it isn't that command followed by at least one, or the first could
  // be an option or a variable.
  | wrong_command
  // The program is cmd.exe or may be a batch file, which would change an argument or run some of
  // it. After a layer that takes arguments, it's also for a % or a line break in a :cmd command.
  | reread_by_cmd

// The same flaw, in a line that has `offset` more bytes before it.
pub fn moved(flaw: Flaw, offset: Size) -> Flaw {
  proved require is_within(flaw, 1 << 56)

  match flaw {
    :nul_byte(at) => :nul_byte(at + offset)
    :unclosed_quote(at) => :unclosed_quote(at + offset)
    :unfinished_escape(at) => :unfinished_escape(at + offset)
    :shell_syntax(at) => :shell_syntax(at + offset)
    :wrong_command | :reread_by_cmd => flaw
  }
}

// The flaw has no position, or one in a line of this size.
pub spec fn is_within(flaw: Flaw, size: Int) -> Bool {
  match flaw {
    :nul_byte(at) | :unclosed_quote(at) | :unfinished_escape(at) | :shell_syntax(at) =>
      0 <= at <= size
    :wrong_command | :reread_by_cmd => true
  }
}

pub Flaw is Shown {
  fn text(self) -> LogLine {
    match self {
      :nul_byte(at) => "there's a NUL at byte {at}"
      :unclosed_quote(at) => "the quote at byte {at} isn't closed"
      :unfinished_escape(at) => "nothing follows the escape character at byte {at}"
      :shell_syntax(at) => "a shell would expand or act on what's at byte {at}"
      :wrong_command => "it isn't the layer's command followed by what that takes, or what follows looks like an option or a variable"
      :reread_by_cmd => "cmd.exe or a batch file would change an argument, or run part of it"
    }
  }
}
