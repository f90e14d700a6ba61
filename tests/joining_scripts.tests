import argquote {
  Convention, Layer, Link, Part, Reason, Redirection, ScriptRefused, Step, Variable, join_script,
}
import ./routes { ssh, taking_line }
import ./script_samples { linked, redirected }

test "a link has a space on each side, but none before a semicolon" {
  convention = each(Convention.posix, Convention.posix_double)
  expect Link.all.map(link => join_script(linked(link), convention))
    == ["a.exe | b.exe", "a.exe && b.exe", "a.exe || b.exe", "a.exe; b.exe"]
  expect join_script(linked(:and_then), :cmd) == "a.exe && b.exe"
  expect join_script(linked(:or_else), :cmd) == "a.exe || b.exe"
}

test "no steps make an empty line" {
  expect join_script([], each(Convention.all)) == ""
  expect join_script([], each(Convention.all), through: [ssh]) == "ssh web1 ''"
}

test "each step has a program of its own, and its arguments never become links" {
  steps = [Step { arguments: ["if", "&&"] }, Step { link: :or_else, arguments: ["if", "if", "|"] }]
  expect join_script(steps, :posix) == "'if' '&&' || 'if' if '|'"
  expect join_script(steps, :cmd) == `"if" "&&" || "if" if "|"`
}

test "a link is refused if its convention has no such thing" {
  refused = ScriptRefused {
    layer: 0,
    step: 1,
    part: :link,
    position: 0,
    reason: :not_in_convention,
  }

  expect join_script(linked(each(Link.pipe, Link.then)), :cmd) fails refused
  expect join_script(linked(each(Link.all)), :windows) fails refused
}

test "every step but the first has a link" {
  convention = each(Convention.all)
  expect join_script(linked(:and_then)[1..], convention) fails ScriptRefused {
    step: 0,
    part: :link,
    reason: :link_on_first_step,
    ..,
  }

  expect join_script(List.filled(2, Step { arguments: ["a"] }), convention) fails ScriptRefused {
    step: 1,
    part: :link,
    reason: :missing_link,
    ..,
  }
}

test "a step needs arguments" {
  expect join_script([Step { arguments: [] }], each(Convention.all)) fails ScriptRefused {
    layer: 0,
    step: 0,
    part: :argument,
    position: 0,
    reason: :no_arguments,
  }
}

test "a later step's arguments are refused as they would be alone" {
  steps = [Step { arguments: ["a.exe"] }, Step { link: :and_then, arguments: ["npm", `a"&calc`] }]
  expect join_script(steps, :cmd) fails ScriptRefused {
    layer: 0,
    step: 1,
    part: :argument,
    position: 1,
    reason: :reread_by_cmd,
  }
}

test "a layer carries or refuses a script's line as it does any other" {
  cmd = Layer { convention: :windows, command: ["cmd", "/c"] }
  expect join_script(linked(:and_then), :cmd, through: [cmd]) fails ScriptRefused {
    layer: 0,
    step: 0,
    part: :argument,
    position: 2,
    reason: :reread_by_cmd,
  }

  expect join_script(linked(:and_then), :cmd, through: [ssh, cmd]) fails ScriptRefused {
    layer: 1,
    step: 0,
    part: :argument,
    position: 2,
    reason: :reread_by_cmd,
  }

  through = [taking_line("ssh win1")]
  expect join_script(linked(:and_then), :cmd, through) == "ssh win1 'a.exe && b.exe'"
}

test "redirections keep their order and repeats" {
  steps = redirected([
    :errors_to_output,
    :input("a"),
    :output("2"),
    :output("2"),
    :append_output("b"),
    :errors("c"),
    :append_errors("d"),
  ])
  expect join_script(steps, each(Convention.posix, Convention.posix_double, Convention.cmd))
    == "p 2>&1 < a > 2 > 2 >> b 2> c 2>> d"
}

test "a file's name is quoted like a later argument under POSIX, and like a program under :cmd" {
  steps = redirected([:output("if"), :output("a/b"), :output("-a"), :output(`a&^ b\`)])
  expect join_script(steps, :posix) == `p > if > a/b > -a > 'a&^ b\'`
  expect join_script(steps, :posix_double) == `p > if > a/b > -a > "a&^ b\\"`
  expect join_script(steps, :cmd) == `p > "if" > "a/b" > "-a" > "a&^ b\"`
  expect join_script(redirected([:output("a&b.bat")]), :cmd) == `p > "a&b.bat"`
}

test "a file's name that can't be carried is refused" {
  cases: List<(Text, Convention, Reason)> = [
    ("", :posix, :empty_file_name),
    ("", :cmd, :empty_file_name),
    ("a\0", :posix, :nul_byte),
    ("a\0", :cmd, :nul_byte),
    (`a"b`, :cmd, :quote_in_file_name),
    ("5%", :cmd, :percent_sign),
    ("a\n", :cmd, :line_break),
    ("a\r", :cmd, :line_break),
  ]
  (file, convention, reason) = each(cases)
  expect join_script(
    redirected([:errors_to_output, :input(file)]),
    convention,
  ) fails ScriptRefused { layer: 0, step: 0, part: :redirection, position: 1, reason }
}

test "there are no redirections without a shell" {
  expect join_script(
    redirected([each(Redirection.errors_to_output, Redirection.input("a"))]),
    :windows,
  ) fails ScriptRefused { part: :redirection, position: 0, reason: :not_in_convention, .. }
}

test "the first part at fault is blamed, in written order" {
  var step = Step {
    link: :pipe,
    variables: [Variable { name: "A", value: "1" }],
    arguments: ["p", "%"],
    redirections: [:output("")],
  }

  for expected in Part.all {
    expect join_script(
      [Step { arguments: ["a"] }, step, Step { arguments: [] }],
      :cmd,
    ) fails ScriptRefused { step: 1, part: expected, .. }
    match expected {
      :link => step.link = :and_then
      :variable => step.variables = []
      :argument => step.arguments = ["p"]
      :redirection => {}
    }
  }
}
