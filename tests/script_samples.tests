// Generated scripts, whose every text is dense in what a convention treats specially, and helpers
// for the tests of scripts.

import argquote {
  Convention, Flaw, Layer, Link, Redirection, Step, Variable, join_script, split_script,
}
import ./samples { Sample, text, text_for_cmd, texts }

pub type Stream = Int where 0 <= it < 6

pub data StepSample {
  link: Link,
  values: List<Sample>,
  program: Sample,
  arguments: List<Sample>,
  files: List<(Stream, Sample)>,
}

// A script that a POSIX shell can carry, unless it has variables on a `:` before its last step.
pub fn posix_script(samples: [StepSample]) -> List<Step> {
  var steps = samples.map(sample => Step {
    link: sample.link,
    variables: sample.values.map(value => Variable { name: "A", value: text(value) }),
    arguments: [text(sample.program)] + texts(sample.arguments),
    redirections: sample.files.map(((stream, file)) => redirection(stream, text(file))),
  })

  if not steps.is_empty() { steps[0].link = none }
  steps
}

// The same, without what cmd.exe can't carry.
pub fn cmd_script(samples: [StepSample]) -> List<Step> {
  var steps = samples.map(sample => Step {
    link: if sample.link is :pipe | :or_else { Link.or_else } else { Link.and_then },
    arguments: [name_for_cmd(sample.program) + ".exe"] + sample.arguments.map(text_for_cmd),
    redirections: sample.files.map(((stream, file)) => redirection(stream, name_for_cmd(file))),
  })

  if not steps.is_empty() { steps[0].link = none }
  steps
}

fn name_for_cmd(sample: Sample) -> Text { text_for_cmd(sample).replace(`"`, "") }

fn redirection(stream: Stream, name: Str) -> Redirection {
  file: Text = if name.is_empty() { "2" } else { name }
  match stream {
    0 => :input(file)
    1 => :output(file)
    2 => :append_output(file)
    3 => :errors(file)
    4 => :append_errors(file)
    else => :errors_to_output
  }
}

// ## Short ways to write and check a script

pub fn linked(link: Link) -> List<Step> {
  [Step { arguments: ["a.exe"] }, Step { link, arguments: ["b.exe"] }]
}

pub fn setting(arguments: [Text], name: Str = "A", value: Str = "1") -> Step {
  Step { variables: [Variable { name, value }], arguments }
}

pub fn redirected(redirections: [Redirection]) -> List<Step> {
  [Step { arguments: ["p"], redirections }]
}

// These steps join to this line, and it splits back to them.
pub fn check_script(steps: [Step], convention: Convention, line: Str, through: [Layer] = []) {
  expect join_script(steps, convention, through) == line
  expect split_script(line, convention, through) == steps
}

pub fn flaw_in(line: Str, convention: Convention = :posix) -> Flaw? {
  _ = split_script(line, convention) catch unreadable {
    expect unreadable.layer == 0
    return unreadable.flaw
  }

  none
}
