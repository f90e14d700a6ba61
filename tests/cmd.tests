import argquote { Convention, Refused, Unreadable, join, split }
import ./routes { taking_line }
import ./samples { Sample, text_for_cmd }

test "quotes protect operators, so most lines need no carets" {
  arguments: List<Text> = [`C:\Program Files (x86)\p.exe`, "/q", "", "a&b", "^", "a=b", "a,b"]
  expect join(arguments, :cmd) == `"C:\Program Files (x86)\p.exe" /q "" "a&b" "^" "a=b" "a,b"`
}

test "an operator gets a caret wherever cmd.exe sees it outside quotes" {
  expect join(["p.exe", `<a "b&c">`], :cmd) == `p.exe "<a \"b^&c\">"`
}

test "a lone quote doesn't leave cmd.exe in quotes" {
  expect join(["my p.exe", `a"&b`, "c|d"], :cmd) == `"my p.exe" ^"a\^"^&b^" ^"c^|d^"`
}

test "what's safe depends on the position" {
  word = each("if", "FOR", "Rem", "@a", ":a", "bin/a")
  expect join([word, word], :cmd) == "\"{word}\" {word}"
  expect split(" {word} b", :cmd) fails Unreadable { flaw: :shell_syntax(1), .. }
}

test "a line is refused if cmd.exe might cut its program's name short" {
  expect split(each(`"a",b`, `"a"/b`, `abc^ d`), :cmd) fails Unreadable {
    flaw: :shell_syntax(3),
    ..,
  }

  expect split(`"C:\a b"\p.exe /c,d`, :cmd) == [`C:\a b\p.exe`, "/c,d"]
}

test "what cmd.exe can't carry is refused" {
  expect join(["p", "%PATH%"], :cmd) fails Refused { argument: 1, reason: :percent_sign, .. }
  expect join(["p", each("a\nb", "\r")], :cmd) fails Refused {
    argument: 1,
    reason: :line_break,
    ..,
  }

  expect join(["p", "\0"], :cmd) fails Refused { argument: 1, reason: :nul_byte, .. }
  expect join([`"p"`], :cmd) fails Refused { argument: 0, reason: :quote_in_program, .. }
}

test "carets are removed outside quotes, before the line is split" {
  expect split(`p.exe a^&b ^^ "^" ^"c d^" e^ f`, :cmd)
    == ["p.exe", "a&b", "^", "^", "c d", "e", "f"]
  expect split("p ^", :cmd) fails Unreadable { flaw: :unfinished_escape(2), .. }
}

test "what cmd.exe would expand or act on is refused" {
  syntax = each("&", "|", "<", ">", "(", ")", "%a%", "\n", "\r")
  expect split("p {syntax}", :cmd) fails Unreadable { flaw: :shell_syntax(2), .. }
  expect split(each(`p "\"&b"`, `p "a %b%"`, `p ^"a&b^"`), :cmd) fails Unreadable {
    flaw: :shell_syntax(5),
    ..,
  }
}

test "a joined line splits back, and leaves no quote open" (samples: List<Sample>) {
  var arguments = samples.map(text_for_cmd)
  if not arguments.is_empty() { arguments[0] = arguments[0].replace(`"`, "") + ".exe" }
  line = join(arguments, :cmd)
  expect split(line, :cmd) == arguments
  expect split("{line}&", :cmd) fails Unreadable { flaw: :shell_syntax(_), .. }
}

test "an argument can't inject a command through a batch file, or through cmd.exe as a program" {
  convention = each(Convention.windows, Convention.cmd)
  program = each("a.bat", `C:\b\A.CMD`, "a.bat. .", "cmd", `C:\Windows\System32\Cmd.exe`)
  argument = each(`"&calc`, "a|b", "a>b", "%PATH%", "^", "a\nb", `a b\`)
  expect join([program, argument], convention) fails Refused {
    argument: 1,
    reason: :reread_by_cmd,
    ..,
  }
}

test "a batch file's own name is read again too" {
  expect join([`%TEMP%\a.bat`], :windows) fails Refused { argument: 0, reason: :reread_by_cmd, .. }
}

test "a batch file can have ordinary arguments" {
  convention = each(Convention.windows, Convention.cmd)
  expect join(["a.bat", "", "b (c)", "d=e", `C:\f\`], convention) == `a.bat "" "b (c)" "d=e" C:\f\`
}

test "cmd.exe isn't given a command whose quotes it would strip" {
  convention = each(Convention.windows, Convention.cmd)
  expect join(["cmd", "/c", `C:\a b\p.exe`, each("x y", "x")], convention) fails Refused {
    layer: 0,
    argument: 2,
    reason: :reread_by_cmd,
  }

  expect join(["cmd", "/cp a"], convention) fails Refused { argument: 1, .. }
  expect join(["cmd", "/c", "cmd", "/c", "a p", "x"], convention) fails Refused { argument: 4, .. }
}

test "cmd.exe isn't left to divide a program's name when it reads a line again" {
  convention = each(Convention.windows, Convention.cmd)
  for program in ["./build.bat", "bin/p", "@p", "rem"] {
    expect join(["cmd", "/c", program, "x"], convention) fails Refused {
      layer: 0,
      argument: 2,
      reason: :reread_by_cmd,
    }
  }

  expect join(["C:/Windows/cmd.exe", "/c", "p"], convention) fails Refused { argument: 0, .. }
  for line in ["./a.bat x", `"a"/b.bat`, "@a.bat", `@"a.bat"`, "cmd /c bin/p x"] {
    expect split(line, convention) fails Unreadable { layer: 0, flaw: :reread_by_cmd }
  }

  expect split(`"./a.bat" /x @y`, convention) == ["./a.bat", "/x", "@y"]
  expect join([`C:\Windows\cmd.exe`, "/c", `.\build.bat`, "a/b"], convention)
    == `C:\Windows\cmd.exe /c .\build.bat a/b`
}

test "cmd.exe leaves quotes alone anywhere else" {
  convention = each(Convention.windows, Convention.cmd)
  expect join(["cmd", "/c", "call", `C:\a b\p.exe`, "x y"], convention)
    == `cmd /c call "C:\a b\p.exe" "x y"`
  expect join(["cmd", "/d", "a b", "c"], convention) == `cmd /d "a b" c`
  expect join(["cmd", "/cp", "a b", "c"], convention) == `cmd /cp "a b" c`
  expect join(["cmd", "/c", "xcopy", "/c", "a b", "c"], convention) == `cmd /c xcopy /c "a b" c`
  expect join(["a.bat", "/c", "a b", "c"], convention) == `a.bat /c "a b" c`
}

test "a line isn't split if cmd.exe would change it or act on it when it reads it again" {
  convention = each(Convention.windows, Convention.cmd)
  line = each(
    "a.bat a^&calc",
    `a.bat "a&calc"`,
    `a.bat \"a`,
    `a.bat "a\\"`,
    "a.bat a=b",
    "cmd /c a^|b",
    `cmd /c "C:\a b\p.exe" "x y"`,
    `cmd /c "p" "x y"`,
    `cmd /c ""C:\a b\p.exe" "x y""`,
    `cmd "/c" p`,
    `cmd /c "a b"c" d`,
  )
  expect split(line, convention) fails Unreadable { layer: 0, flaw: :reread_by_cmd }
}

test "a batch file's line is read by a shell even under :windows" {
  line = each("a.bat a&calc", "a.bat %PATH%", "a.bat a\nb", "a.bat (a)")
  expect split(line, :windows) fails Unreadable { layer: 0, flaw: :reread_by_cmd }
  through = [taking_line("ssh a")]
  expect split("ssh a '{line}'", :windows, through) fails Unreadable {
    layer: 1,
    flaw: :reread_by_cmd,
  }
}

test "an ordinary line for a batch file or cmd.exe splits, however it's quoted" {
  convention = each(Convention.windows, Convention.cmd)
  expect split(` a.bat  "b" /to:"c d" café "" "e=f"`, convention)
    == ["a.bat", "b", "/to:c d", "café", "", "e=f"]
  expect split(`"cmd" /c p "a" "b c"`, convention) == ["cmd", "/c", "p", "a", "b c"]
  expect split(`cmd /s /c "p a" `, convention) == ["cmd", "/s", "/c", "p a"]
}

test "other programs aren't mistaken for batch files" {
  program = each("sqlcmd", "sqlcmd.exe", `cmd\a.exe`, "a.bat.exe")
  expect join([program, "a&b"], :windows) == "{program} \"a&b\""
  expect join(["a.bat", "a&b"], :posix) == "a.bat 'a&b'"
}

test "an argument can't inject a command through a name that may be a batch file's" {
  expect join(["npm", `a"&calc`], :cmd) fails Refused {
    layer: 0,
    argument: 1,
    reason: :reread_by_cmd,
  }

  commands: List<List<Text>> = [["az", "tag", `{"k":"a&calc&"}`], ["npm", `a"b`, "x&calc"]]
  for command in commands {
    expect join(command, :cmd) fails Refused { layer: 0, argument: 2, reason: :reread_by_cmd }
  }
}

test "such a name doesn't hide another cause of failure" {
  expect join(["npm", `a"&b`, "5%"], :cmd) fails Refused { argument: 2, reason: :percent_sign, .. }
  expect split("npm^& a", :cmd) fails Unreadable { flaw: :shell_syntax(3), .. }
}

test "a line isn't split if it would run a command through such a name" {
  expect split(each("npm a^&calc", `npm "a""&calc"`), :cmd) fails Unreadable {
    layer: 0,
    flaw: :reread_by_cmd,
  }
}

test "such a name can have operators that stay in quotes, and an .exe can have any" {
  expect join(["az", "tag", `{"k":"v"}`, "R&D"], :cmd) == `az tag "{\"k\":\"v\"}" "R&D"`
  expect join(["node.EXE", `a"&calc`], :cmd) == `node.EXE ^"a\^"^&calc^"`
  expect join(["npm", `a"&calc`], :windows) == `npm "a\"&calc"`
  expect split(`npm "a&calc"`, :cmd) == ["npm", "a&calc"]
  expect split("node.exe a^&calc", :cmd) == ["node.exe", "a&calc"]
}
