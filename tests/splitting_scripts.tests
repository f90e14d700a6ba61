import argquote { Convention, Redirection, Step, Unreadable, Variable, split, split_script }
import ./routes { ssh }
import ./samples { Sample, text }
import ./script_samples { flaw_in }

test "blanks around a link are optional" {
  line =
    each("a 1|b&&c||d 2;e", " a 1 | b && c\t||\td 2 ; e ", "a 1 \\\n| b &&\\\n c || d 2; e \n\n")
  expect split_script(line, each(Convention.posix, Convention.posix_double)) == [
    Step { arguments: ["a", "1"] },
    Step { link: :pipe, arguments: ["b"] },
    Step { link: :and_then, arguments: ["c"] },
    Step { link: :or_else, arguments: ["d", "2"] },
    Step { link: :then, arguments: ["e"] },
  ]
}

test "a blank line has no steps" {
  expect split_script(each("", " \t"), each(Convention.all)).is_empty()
  expect split_script(each("\n", " \\\n \n"), :posix).is_empty()
}

test "quoted or escaped syntax is plain text" {
  expect split_script(`find . -exec rm {} \;`, :posix)
    == [Step { arguments: ["find", ".", "-exec", "rm", `{}`, ";"] }]
  expect split_script(`a '|' "\"&&" \> 'b\'`, :posix)
    == [Step { arguments: ["a", "|", `"&&`, ">", `b\`] }]
  expect split_script(`a.exe ^&^& "|| >" ; 'b`, :cmd)
    == [Step { arguments: ["a.exe", "&&", "|| >", ";", "'b"] }]
}

test "under :windows, everything is plain text" {
  expect split_script("a.exe && b.exe", :windows) == [Step { arguments: ["a.exe", "&&", "b.exe"] }]
  expect split_script("A=1 b >c", :windows) == [Step { arguments: ["A=1", "b", ">c"] }]
  expect flaw_in("a.bat && b.exe", :windows) == :reread_by_cmd
}

test "a link needs a step on each side" {
  expect flaw_in(each("a &&", "a ;", "a |\n", "a | | b", "a ;; b", "a |& b")) == :shell_syntax(2)
  expect flaw_in("a;") == :shell_syntax(1)
  expect flaw_in(each("| a", "&& a", ";")) == :shell_syntax(0)
  expect flaw_in(each("a &&", "a || || b"), :cmd) == :shell_syntax(2)
}

test "other shell syntax is refused" {
  expect flaw_in(each("a & b", "a &", "a \nb", "a \n&& b", "a &&\nb", "a &\\\n& b"))
    == :shell_syntax(2)
  expect flaw_in(each("(a)", `{ a; }`)) == :shell_syntax(0)
  expect flaw_in(each("a & b", "a | b", "a \n", "a (b)"), :cmd) == :shell_syntax(2)
  expect flaw_in("a.exe | b.exe", :cmd) == :shell_syntax(6)
}

test "every step is refused for what a command is, at its position in the whole line" {
  expect flaw_in("a && b $X") == :shell_syntax(7)
  expect flaw_in(each("a && time b", "a && ! b", "a && #b", "a && b[ 1 ]")) == :shell_syntax(5)
  expect flaw_in("é | 'b && c") == :unclosed_quote(5)
  expect flaw_in(`a && b\`) == :unfinished_escape(6)
  expect flaw_in("a && b\0", each(Convention.all)) == :nul_byte(6)
  expect flaw_in(each("a && rem b", "a && @b", "a && %b%"), :cmd) == :shell_syntax(5)
  expect flaw_in(each("a.exe && npm a^&calc", "a.exe && b.bat c=d"), :cmd) == :reread_by_cmd
}

test "under :cmd, a program can't be in quotes where cmd.exe finds a link" {
  expect flaw_in(each(`a.exe "b\" && c`, `a.exe ^"bc && c`), :cmd) == :shell_syntax(11)
  expect split_script(`a.exe "b\"" && c`, :cmd) == [Step { arguments: ["a.exe", `b"`, "&&", "c"] }]
}

test "in double quotes, no part of a step has a backslash before a Ctrl-A or a DEL" {
  expect flaw_in("echo \"\\\x01\\$(>ran)\"") == :shell_syntax(6)
  expect flaw_in("A=\"a\\\x7fb\" printenv A") == :shell_syntax(4)
  expect flaw_in("a; b >\"\\\x01\"") == :shell_syntax(7)
}

test "a POSIX script needs no blanks around its redirections" {
  expect split_script("A=1 make B=2 2>err&&echo a2>f;echo '2'>f", :posix) == [
    Step {
      variables: [Variable { name: "A", value: "1" }],
      arguments: ["make", "B=2"],
      redirections: [:errors("err")],
    },
    Step { link: :and_then, arguments: ["echo", "a2"], redirections: [:output("f")] },
    Step { link: :then, arguments: ["echo", "2"], redirections: [:output("f")] },
  ]

  expect split_script("a 2 <b>>'c d'>e2>2 2>>\\\n if 2>&1 \n", :posix)[0] == Step {
    arguments: ["a", "2"],
    redirections: [
      :input("b"),
      :append_output("c d"),
      :output("e2"),
      :output("2"),
      :append_errors("if"),
      :errors_to_output,
    ],
  }
}

test "under :cmd, a redirection follows a blank" {
  expect split_script("a.exe x^&y||b.exe >nul 2>&1", :cmd) == [
    Step { arguments: ["a.exe", "x&y"] },
    Step {
      link: :or_else,
      arguments: ["b.exe"],
      redirections: [:output("nul"), :errors_to_output],
    },
  ]

  expect flaw_in(each("a.exe x>f", "a.ex x2>f", "a.e x^ >f", "a.ex >f>g", "a.e >f2>g"), :cmd)
    == :shell_syntax(7)
}

test "a redirection needs a file, and comes after the last argument" {
  convention = each(Convention.posix, Convention.cmd)
  expect flaw_in(each("a >", `a > ""`, "a > && b", "a > > f", "a >2>f"), convention)
    == :shell_syntax(2)
  expect flaw_in("a > ''") == :shell_syntax(2)
  expect flaw_in("a > f b", convention) == :shell_syntax(6)
  expect flaw_in("a 2>&1 b", convention) == :shell_syntax(7)
  expect flaw_in(each(">f a", "2>f", "<f"), convention) == :shell_syntax(0)
}

test "any other redirection is refused" {
  line = each(
    "a &> f",
    "a 3> f",
    "a 1> f",
    "a 0< f",
    "a 2< f",
    "a 12>f",
    "a 02>f",
    "a >&2",
    "a <&0",
    "a << f",
    "a <> f",
    "a >| f",
    "a >>> f",
    "a 2>&2",
    "a 2>&-",
    "a 2>& 1",
    "a 2>&12",
    "a 2>&12>f",
    "a 2>&1>f",
    `a 2>&1""`,
  )
  expect flaw_in(line, each(Convention.posix, Convention.cmd)) == :shell_syntax(2)
  expect flaw_in(each("a 2\\\n>f", `a {b}>f`, "a 2>&1\\\n2>f")) == :shell_syntax(2)
}

test "nothing in a file's name may be expanded" {
  expect flaw_in(each("a > *.log", "a > ~/f", "a > $f", `a > {f,g}`, "a > #f", "a > (f)"))
    == :shell_syntax(4)
  expect flaw_in(each("a > %f%", `a >"%f%"`, "a > (f)", "a >f\r"), :cmd) == :shell_syntax(4)
  expect flaw_in("a > 'f") == :unclosed_quote(4)
  expect flaw_in("a >f^", :cmd) == :unfinished_escape(4)
}

test "under :cmd, a file's name is read without backslashes, and has to be one that cmd.exe takes whole" {
  files: List<Redirection> = [
    :output(`C:\a b\`),
    :input("c/d&e"),
    :errors("f,g"),
    :output("h && i"),
  ]
  expect split_script(`a.bat >"C:\a b\" <c/d^&e 2>f","g >"h && i`, :cmd)
    == [Step { arguments: ["a.bat"], redirections: files }]
  expect flaw_in(each("a >f,g", "a >f;g", "a >f=g", "a >^ g", `a >^"g`, "a >f\x0cg"), :cmd)
    == :shell_syntax(4)
  expect flaw_in(`a.exe "b\" >f`, :cmd) == :shell_syntax(11)
}

test "a script is split through layers, which may not have scripts of their own" {
  expect split_script("ssh web1 'a | b'", :posix, through: [ssh])
    == [Step { arguments: ["a"] }, Step { link: :pipe, arguments: ["b"] }]
  expect split_script("ssh web1 a | b", :posix, through: [ssh]) fails Unreadable {
    layer: 0,
    flaw: :shell_syntax(11),
  }

  expect split_script(`ssh web1 "ssh web1 'a | b &'"`, :posix, through: [
    ssh,
    ssh,
  ]) fails Unreadable { layer: 2, flaw: :shell_syntax(6) }

  inner = each("", "ssh web2 a", "ssh web1 a b", "ssh web1 -a")
  expect split_script("ssh web1 '{inner}'", :posix, through: [ssh, ssh]) fails Unreadable {
    layer: 1,
    flaw: :wrong_command,
  }
}

test "a line that splits into arguments is one step with those arguments" (sample: Sample) {
  convention = each(Convention.all)
  line = each("", "p ", "p.exe ") + text(sample)
  arguments = split(line, convention) catch _ { return }
  expect split_script(line, convention)
    == if arguments.is_empty() { [] } else { [Step { arguments }] }
}
