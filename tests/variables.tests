// A step's variables: how they're written and read, and which are refused.

import argquote {
  Convention, Link, ScriptRefused, Step, Unreadable, Variable, join_script, split_script,
}
import ./routes { ssh }
import ./samples { words_of }
import ./script_samples { flaw_in, setting }

// ## Writing and reading

test "variables keep their order and repeats, and values are quoted like later arguments" {
  values: List<Text> = ["if", "b=c", "", "~/a b", "it's"]
  steps = [
    Step { variables: values.map(value => Variable { name: "A", value }), arguments: ["A=b"] },
  ]
  expect join_script(steps, :posix) == `A=if A=b=c A='' A='~/a b' A="it's" 'A=b'`
  expect join_script(steps, :posix_double) == `A=if A=b=c A="" A="~/a b" A="it's" "A=b"`
}

test "a variable's name is a letter or an underscore, and then any of those or digits" {
  for name in ["_a", "__", "a", "Z_9", "if"] {
    expect join_script([setting(["p"], name, "1")], :posix) == "{name}=1 p"
  }

  for name in ["", "9", "9a", "a b", "a=b", "a+", "a[0]", "é", "aé", "a\n"] {
    expect join_script([setting(["p"], name, "1")], :posix) fails ScriptRefused {
      reason: :invalid_name,
      ..,
    }
  }
}

test "a refused variable is counted within its step" {
  variables = [Variable { name: "A", value: "1" }, Variable { name: "MY-VAR", value: "2" }]
  steps = [Step { arguments: ["a"] }, Step { link: :and_then, variables, arguments: ["b"] }]
  expect join_script(steps, :posix, through: [ssh]) fails ScriptRefused {
    layer: 1,
    step: 1,
    part: :variable,
    position: 1,
    reason: :invalid_name,
  }
}

test "a variable can't have a NUL, and needs a POSIX shell" {
  expect join_script(
    each([setting(["p"], "A", "\0")], [setting(["p"], "A\0", "")]),
    :posix,
  ) fails ScriptRefused { part: :variable, reason: :nul_byte, .. }

  expect join_script(
    [setting(["p"], "A", "1")],
    each(Convention.windows, Convention.cmd),
  ) fails ScriptRefused { part: :variable, reason: :not_in_convention, .. }
}

test "variables come before the program, and belong to their own step" {
  pairs = [("A", ""), ("b_2", "c d=e"), ("A", "#f~"), ("C", "~;")]
  variables = pairs.map(((name, value)) => Variable { name, value })
  expect split_script("a|A= b_2='c d'=e \\\n  A=#f~\tC=\\~\\; b B=2", :posix)
    == [Step { arguments: ["a"] }, Step { link: :pipe, variables, arguments: ["b", "B=2"] }]
}

test "what a shell wouldn't take for a variable is the program" {
  expect split_script(each(`'A'=1 b`, `A\=1 b`, `A"=1" b`), :posix)
    == [Step { arguments: ["A=1", "b"] }]
  program = each("MY-VAR=1", "1=1", "=1")
  expect split_script("{program} b", :posix) == [Step { arguments: [program, "b"] }]
}

test "variables need a program, and a shell that has them" {
  expect flaw_in(each("A=1", "A=1 B=2 | b", "A=;b", "A=1\nb")) == :shell_syntax(0)
  expect flaw_in("a && A=1") == :shell_syntax(5)
  expect flaw_in(each("A=1 time b", "A=1 B+=2 b", "A=1 b[ 1 ]", "A=1 B\\\n=2 b"))
    == :shell_syntax(4)
  expect flaw_in("A=1 b.exe", :cmd) == :shell_syntax(0)
}

test "nothing in a value may be expanded" {
  expect flaw_in(each("A=~/x a", "A=$B a", "A=`b` a", "A=* a", `A={b,c} a`, "A=(b) a"))
    == :shell_syntax(2)
  expect flaw_in(each("A=b:~ a", `A="b$C" a`)) == :shell_syntax(4)
  expect flaw_in("A='b a") == :unclosed_quote(2)
  expect flaw_in("a; RANDOM='b[$(reboot)]' export RANDOM") == :shell_syntax(3)
}

// ## Variables that the shell keeps

const built_ins: List<Text> = [
  "break", ":", "continue", ".", "eval", "exec", "exit", "export", "readonly", "return", "set",
  "shift", "times", "trap", "unset", "source", "declare", "typeset", "local", "jobs",
]

const run: Step = Step { link: :and_then, arguments: ["run"] }

test "a variable that would outlast its step is neither joined nor split" {
  refused = ScriptRefused {
    layer: 0,
    step: 0,
    part: :variable,
    position: 0,
    reason: :outlasts_step,
  }

  expect join_script([setting([".", "./env"]), run], :posix) fails refused
  expect split_script("A=1 . ./env && run", :posix) fails Unreadable {
    layer: 0,
    flaw: :shell_syntax(0),
  }
}

test "each built-in's variables are refused before any link" {
  program = each(built_ins)
  link = each(Link.all)
  convention = each(Convention.posix, Convention.posix_double)
  through = [ssh]
  steps = [
    Step { arguments: ["a"] },
    Step { ..setting([program]), link: :then },
    Step { ..run, link },
  ]
  expect join_script(steps, convention, through) fails ScriptRefused {
    layer: 1,
    step: 1,
    part: :variable,
    position: 0,
    reason: :outlasts_step,
  }

  line = "ssh web1 'a; A=1 B=2 \"{program}\" >f {link.sign} run'"
  expect split_script(line, convention, through) fails Unreadable {
    layer: 1,
    flaw: :shell_syntax(3),
  }
}

test "variables are carried on the last step, and on any other program" {
  lines: List<Text> = [
    ". ./env && A=1 run",
    "cd /srv && MODE=prod exec app",
    "A=1 cd . && A=1 ./export; b",
  ]
  line = each(lines + built_ins.map(program => "a; A=1 {program}"))
  expect join_script(split_script(line + each("", " \n"), :posix), :posix) == line
}

test "a built-in is recognized after `command` or `builtin`, where bash still keeps its variables" {
  command = each(
    "command export",
    "command -p -- readonly",
    "command -pp command declare -x",
    "builtin eval",
    "command builtin -- .",
  )
  expect join_script([setting(words_of(command)), run], :posix) fails ScriptRefused {
    reason: :outlasts_step,
    ..,
  }

  expect join_script([setting(words_of(command), "RANDOM", "a")], :posix) fails ScriptRefused {
    reason: :evaluated_by_bash,
    ..,
  }

  line = each("A=1 {command} && run", "RANDOM=a {command}")
  expect split_script(line, :posix) fails Unreadable { layer: 0, flaw: :shell_syntax(0) }
}

test "a built-in's name is carried where it isn't run, or can't keep its variables" {
  command = each(
    "command",
    "builtin cd",
    "command . ./env",
    "command -v export",
    "command -pv export",
    "env export",
    "'-p' export",
  )
  line = "RANDOM=a {command} && run"
  expect join_script(split_script(line, :posix), :posix) == line
}

test "`jobs` may run `export`, so it's treated alike" {
  jobs = words_of(each("jobs", "command jobs", "builtin jobs") + " -x export")
  printenv = Step { link: :then, arguments: ["printenv", "A"] }
  expect join_script([setting(jobs + ["A"]), printenv], :posix) fails ScriptRefused {
    layer: 0,
    step: 0,
    part: :variable,
    position: 0,
    reason: :outlasts_step,
  }

  expect join_script(
    [setting(jobs + ["RANDOM"], "RANDOM", "a[$(>ran)]")],
    :posix,
  ) fails ScriptRefused { reason: :evaluated_by_bash, .. }

  command = jobs.join(" ")
  line = each("A=1 {command} A; printenv A", "RANDOM='a[$(>ran)]' {command} RANDOM")
  expect split_script(line, :posix) fails Unreadable { layer: 0, flaw: :shell_syntax(0) }
}

test "a value is refused where bash would evaluate it" {
  name = each("RANDOM", "OPTIND", "SECONDS")
  step = setting([each(":", "export", "declare")], name, each("a[$(reboot)]", "B"))
  expect join_script([step], :posix) fails ScriptRefused {
    part: :variable,
    reason: :evaluated_by_bash,
    ..,
  }
}

test "a value is carried if it's only digits, or for another program or name" {
  name = each("RANDOM", "SECONDS")
  program = each(":", "export", "declare")
  expect join_script([setting([program], name, "12")], :posix) == "{name}=12 {program}"
  expect join_script([setting(["p"], name, "$(a)")], :posix) == "{name}='$(a)' p"
  expect join_script([setting([program], "A", "$(a)")], :posix) == "A='$(a)' {program}"
}

// ## Reserved names

test "a name that the shell has its own use for is refused on any step, whatever its value" {
  name = each(
    "UID",
    "GROUPS",
    "PS4",
    "PWD",
    "BASH_XTRACEFD",
    "LC_CTYPE",
    "_",
    "SHLVL",
    "OLDPWD",
    "ignoreeof",
  )
  step = setting([each("p", "cd", "export")], name, each("1", ""))
  convention = each(Convention.posix, Convention.posix_double)
  expect join_script([step] + List.filled(each(0, 1), run), convention) fails ScriptRefused {
    layer: 0,
    step: 0,
    part: :variable,
    position: 0,
    reason: :reserved_name,
  }

  expect split_script("ls; A=1 {name}=1000 p", convention) fails Unreadable {
    layer: 0,
    flaw: :shell_syntax(4),
  }
}

test "OPTIND is refused for its name where bash wouldn't evaluate it" {
  step = each(
    setting([each(":", "export", "declare")], "OPTIND", "12"),
    setting(["p"], "OPTIND", "$(a)"),
  )
  expect join_script([step], :posix) fails ScriptRefused { reason: :reserved_name, .. }
}

test "other names are carried, and so is any name after `env`" {
  line = each(
    "env UID=1000 docker compose up",
    "LC_ALL=C TZ=UTC sort f | uniq && PATH=/opt/bin p",
    "HOME=/srv LANG=C p",
    "uid=1 MY_UID=1 UIDS=1 p",
  )
  expect join_script(split_script(line, :posix), :posix) == line
}

test "a name that means something to a shell is carried if it reaches its program" {
  name = each("BASH_ENV", "IFS")
  expect join_script([setting(["p"], name, "x")], :posix) == "{name}=x p"
}

// ## Which fault is blamed

test "a variable's other fault, or a line's other flaw, is the one reported" {
  expect join_script([setting([":"], "9"), run], :posix) fails ScriptRefused {
    reason: :invalid_name,
    ..,
  }

  expect join_script([setting([":"], "RANDOM", "a"), run], :posix) fails ScriptRefused {
    reason: :evaluated_by_bash,
    ..,
  }

  expect join_script([setting(["set"]), run], :cmd) fails ScriptRefused {
    reason: :not_in_convention,
    ..,
  }

  expect split_script(
    each("A=1 exec a;", "A=1 exec a& b", "A=1 :; b; $c"),
    :posix,
  ) fails Unreadable { layer: 0, flaw: :shell_syntax(10) }
}

test "a variable that would outlast its step is blamed before a later one's fault, unless it's split" {
  variables = [Variable { name: "A", value: "1" }, Variable { name: "UID", value: "2" }]
  step = Step { variables, arguments: ["export"] }
  expect join_script([step], :posix) fails ScriptRefused {
    layer: 0,
    step: 0,
    part: :variable,
    position: 1,
    reason: :reserved_name,
  }

  expect join_script([step, Step { link: :then, arguments: ["p"] }], :posix) fails ScriptRefused {
    layer: 0,
    step: 0,
    part: :variable,
    position: 0,
    reason: :outlasts_step,
  }

  expect split_script("A=1 export; UID=2 p", :posix) fails Unreadable {
    layer: 0,
    flaw: :shell_syntax(12),
  }
}

test "a line is blamed at the first step whose variables would outlast it" {
  expect split_script("a; A=1 :; B=2 :; b", :posix) fails Unreadable {
    layer: 0,
    flaw: :shell_syntax(3),
  }
}
