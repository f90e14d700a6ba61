// What a script is made of, and why one may be refused.

part of argquote

// One command in a script.
pub data Step {
  // How it's tied to the step before. The first step has none, and every other step has one.
  link: Link? = none,
  // These are set for this step alone.
  variables: List<Variable> = [],
  // The first of these names the program.
  arguments: List<Text>,
}

// There's no grouping, so the shell's own precedence applies.
pub table Link | sign: Str {
  pipe         | "|"
  and_then     | "&&"
  or_else      | "||"
  then         | ";"
}

pub data Variable { name: Text, value: Text }

// The parts of a step, in the order that they're written.
pub type Part = link | variable | argument

// A part of a script that can't be carried. The numbers start at 0, and `position` counts within
// that part of the step. Layers are counted as in `Refused`, and a layer's own command is step 0.
pub data ScriptRefused { layer: Int, step: Int, part: Part, position: Int, reason: Reason }

// The message leaves out the part's text, which may be a secret.
pub ScriptRefused is Shown {
  fn text(self) -> LogLine {
    "can't carry {@part} {@position} of step {@step} of layer {@layer}: {@reason}"
  }
}
