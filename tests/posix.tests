import argquote { split }

test "blanks separate arguments" {
  expect split(" ls \t -l  café ", :posix) == ["ls", "-l", "café"]
  expect split("ls -l\n", :posix) == ["ls", "-l"]
  expect split(each("", " \t", "\n"), :posix).is_empty()
}

test "quotes and backslashes are removed" {
  expect split(`a 'b c' "d e" f\ g h'i'"j"`, :posix) == ["a", "b c", "d e", "f g", "hij"]
  expect split(`'' a ""`, :posix) == ["", "a", ""]
  expect split(`a '\' "\$\"\\" "\n" \n`, :posix) == ["a", `\`, `$"\`, `\n`, "n"]
}

test "a backslash joins two lines, except in single quotes" {
  expect split("a \\\n b\\\nc \"d\\\ne\" 'f\\\ng'", :posix) == ["a", "bc", "de", "f\\\ng"]
}

test "a malformed line is refused" {
  expect split(each(`a 'b`, `a "b`, `a "b\"`, `a "b\`), :posix) fails :unclosed_quote(2)
  expect split(each(`a \`, `ab\`), :posix) fails :unfinished_escape(2)
  expect split("a '\0'", :posix) fails :nul_byte(3)
}

test "what a shell would expand or act on is refused" {
  syntax = each(
    "$x",
    "`x`",
    "*",
    "?",
    "[ab]",
    `{a,b}`,
    `{},a}`,
    `{`,
    "~",
    "#x",
    ";",
    "&",
    "|",
    "<x",
    ">x",
    "(",
    ")",
    "\nb",
  )
  expect split("a {syntax}", :posix) fails :shell_syntax(2)
  expect split(each(`a "b $x"`, "a \"b `x`\"", "a bc=~", "a b=:~"), :posix) fails :shell_syntax(5)
}

test "the same characters are accepted where they're literal" {
  word =
    each("a#b", "HEAD~1", "--from=HEAD~1", "host:~/a", "[", "]", `{}`, `-I{}`, "!", "if", "A=b")
  expect split("a {word} b", :posix) == ["a", word, "b"]
}

test "a keyword or an assignment isn't taken for a program" {
  line = each(" if a", " ! a", " time", " A=b c", " A+='b' c", " A\\\n=b", " i\\\nf a")
  expect split(line, :posix) fails :shell_syntax(1)
}

test "a program may look like a keyword or an assignment" {
  expect split(each(`'if'`, `\if`, `i"f"`), :posix) == ["if"]
  expect split(each(`'A=b'`, `A\=b`), :posix) == ["A=b"]
  program = each("iffy", "./a=b", "--a=b", "1=b")
  expect split(program, :posix) == [program]
}
