// What a script is made of, and why one may be refused.

part of argquote

// One command in a script. `arguments` is listed first so that Python can leave out the rest.
pub data Step {
  // The first of these names the program.
  arguments: List<Text>,
  // How it's tied to the step before. The first step has none, and every other step has one.
  link: Link? = none,
  // These are set for this step alone.
  variables: List<Variable> = [],
  redirections: List<Redirection> = [],
}

fn Step.has_only_arguments(self) -> Bool {
  @link is none and @variables.is_empty() and @redirections.is_empty()
}

// There's no grouping, so the shell's own precedence applies.
pub table Link | sign: Str {
  pipe         | "|"
  and_then     | "&&"
  or_else      | "||"
  then         | ";"
}

pub data Variable { name: Text, value: Text }

// Each holds a file's name, apart from the last.
pub type Redirection =
  | input(Text)          // <
  | output(Text)         // >
  | append_output(Text)  // >>
  | errors(Text)         // 2>
  | append_errors(Text)  // 2>>
  | errors_to_output     // 2>&1

fn Redirection.sign(self) -> Str {
  match self {
    :input(_) => "<"
    :output(_) => ">"
    :append_output(_) => ">>"
    :errors(_) => "2>"
    :append_errors(_) => "2>>"
    :errors_to_output => "2>&1"
  }
}

fn Redirection.file(self) -> Str? {
  match self {
    :input(file) | :output(file) | :append_output(file) => file
    :errors(file) | :append_errors(file) => file
    :errors_to_output => none
  }
}

// The parts of a step, in the order that they're written.
pub type Part = link | variable | argument | redirection

// A part of a script that can't be carried. The numbers start at 0, and `position` counts within
// that part of the step. Layers are counted as in `Refused`, and a layer's own command is step 0.
pub data ScriptRefused { layer: Int, step: Int, part: Part, position: Int, reason: Reason }

// The message leaves out the part's text, which may be a secret.
pub ScriptRefused is Shown {
  fn text(self) -> LogLine {
    cause = problems.explain(@reason, may_have_layers: @layer != 0)
    "can't carry {@part} {@position} of step {@step} of layer {@layer}: {cause}"
  }
}
