import argquote { Convention, Refused, Unreadable, join, split }
import shlex
import ./samples { Sample, ascii, texts }

test "blanks separate arguments" {
  expect split(" ls \t -l  café ", :posix) == ["ls", "-l", "café"]
  expect split(each("ls -l\n", "ls -l \n\t \n"), :posix) == ["ls", "-l"]
  expect split(each("", " \t", "\n"), :posix).is_empty()
}

test "quotes and backslashes are removed" {
  expect split(`a 'b c' "d e" f\ g h'i'"j"`, :posix) == ["a", "b c", "d e", "f g", "hij"]
  expect split(`'' a ""`, :posix) == ["", "a", ""]
  expect split(`a '\' "\$\"\\" "\n" \n`, :posix) == ["a", `\`, `$"\`, `\n`, "n"]
}

test "a backslash joins two lines, except in single quotes" {
  expect split("a \\\n b\\\nc \"d\\\ne\" 'f\\\ng'", :posix) == ["a", "bc", "de", "f\\\ng"]
}

test "a malformed line is refused" {
  expect split(each(`a 'b`, `a "b`, `a "b\"`, `a "b\`), :posix) fails Unreadable {
    flaw: :unclosed_quote(2),
    ..,
  }

  expect split(each(`a \`, `ab\`), :posix) fails Unreadable { flaw: :unfinished_escape(2), .. }
  expect split("a '\0'", :posix) fails Unreadable { flaw: :nul_byte(3), .. }
}

test "what a shell would expand or act on is refused" {
  syntax = each(
    "$x",
    "`x`",
    "*",
    "?",
    "[ab]",
    `{a,b}`,
    `{},a}`,
    `{`,
    "~",
    "#x",
    ";",
    "&",
    "|",
    "<x",
    ">x",
    "(",
    ")",
    "\nb",
  )
  expect split("a {syntax}", :posix) fails Unreadable { flaw: :shell_syntax(2), .. }
  expect split(each(`a "b $x"`, "a \"b `x`\"", "a bc=~", "a b=:~"), :posix) fails Unreadable {
    flaw: :shell_syntax(5),
    ..,
  }
}

test "in double quotes, a backslash before a Ctrl-A or a DEL is refused" {
  convention = each(Convention.posix, Convention.posix_double)
  byte = each("\x01", "\x7f")
  expect split("echo \"\\{byte}\\$(>ran)\"", convention) fails Unreadable {
    layer: 0,
    flaw: :shell_syntax(6),
  }

  expect split("p \"a\\\\\\{byte}\"", convention) fails Unreadable { flaw: :shell_syntax(6), .. }
}

test "a backslash before a Ctrl-A or a DEL is carried if it's quoted itself" {
  byte = each("\x01", "\x7f")
  expect split(each("p \"\\\\{byte}\"", "p '\\{byte}'"), :posix) == ["p", "\\{byte}"]
  expect join(["p", "\\{byte}"], :posix_double) == "p \"\\\\{byte}\""
}

test "the same characters are accepted where they're literal" {
  word =
    each("a#b", "HEAD~1", "--from=HEAD~1", "host:~/a", "[", "]", `{}`, `-I{}`, "!", "if", "A=b")
  expect split("a {word} b", :posix) == ["a", word, "b"]
}

test "a keyword or an assignment isn't taken for a program" {
  line = each(" if a", " ! a", " time", " A=b c", " A+='b' c", " A\\\n=b", " i\\\nf a")
  expect split(line, :posix) fails Unreadable { flaw: :shell_syntax(1), .. }
}

test "an array's subscript isn't taken for a program and its arguments" {
  line = each(" a[ '$(reboot)' ]=1", " a[ b ]", " a_1[", " a\\\n[ b ]")
  expect split(line, :posix) fails Unreadable { flaw: :shell_syntax(1), .. }
  expect split(each(`'a'[ b ]`, `a\[ b ]`), :posix) == ["a[", "b", "]"]
  expect split("[ a[ = b ]", :posix) == ["[", "a[", "=", "b", "]"]
}

test "a program may look like a keyword or an assignment" {
  expect split(each(`'if'`, `\if`, `i"f"`), :posix) == ["if"]
  expect split(each(`'A=b'`, `A\=b`), :posix) == ["A=b"]
  program = each("iffy", "./a=b", "--a=b", "1=b")
  expect split(program, :posix) == [program]
}

test "each argument gets its plainest quoting" {
  expect join(["cp", "--mode=644", "me@web:/a_b,c+5%.txt"], :posix)
    == "cp --mode=644 me@web:/a_b,c+5%.txt"
  expect join(["a", "", "b c", "$HOME", "café"], :posix) == `a '' 'b c' '$HOME' 'café'`
  expect join(["a", "it's", `"b"`], :posix) == `a "it's" '"b"'`
  expect join(["a", "it's $5", "it's!", "'$'"], :posix) == `a 'it'\''s $5' 'it'\''s!' \''$'\'`
  expect join([], :posix) == ""
}

test "the double-quote style escapes what's still special inside its quotes" {
  expect join(["a", "", "b c", "it's"], :posix_double) == `a "" "b c" "it's"`
  expect join(["a", `say "hi"`, `$x\`], :posix_double) == `a "say \"hi\"" "\$x\\"`
  expect join(["a", "`b`"], :posix_double) == "a \"\\`b\\`\""
  expect join(["a", "hi! you", "!"], :posix_double) == `a "hi"\!" you" \!`
}

test "no escape comes right after a character outside ASCII" {
  expect join(["a", "中$(reboot)"], :posix_double) == `a "中""\$(reboot)"`
  expect join(["a", `中"`, "中 文", "中!"], :posix_double) == `a "中""\"" "中 文" "中"\!`
  expect join(["a", `中$\`, "中'$"], :posix) == `a '中$\' '中'\''$'`
}

test "a digit is kept apart from a character outside ASCII if a quote or an escape comes next" {
  line = join(["p", "文1", ";echo RAN;#"], :posix)
  expect line == `p '文''1' ';echo RAN;#'`
  expect split(line, :posix) == ["p", "文1", ";echo RAN;#"]
  expect join(["p", `文1"`, "文12", "文1章", "a 1"], :posix_double)
    == `p "文""1\"" "文12" "文1章" "a 1"`
  expect join(["p", "文0'$", "'文9"], :posix) == `p '文''0'\''$' "'文""9"`
  expect join(["p", "文1!", "文1"], :posix_double) == `p "文""1"\! "文""1"`
}

test "a digit stays where it is before a literal quote or backslash" {
  expect join(["p", `文1"`, `文1\`, "文1's"], :posix) == `p '文1"' '文1\' "文1's"`
}

test "a digit is also kept apart before a Ctrl-A in double quotes" {
  expect join(["p", "文1\x01$(reboot)"], :posix_double) == "p \"文\"\"1\x01\\$(reboot)\""
  expect join(["p", "文1\x01'", "文1\x01"], :posix) == "p \"文\"\"1\x01'\" '文1\x01'"
}

test "a caret never begins one of the line's rows" {
  expect join(["a", "b\n^c", "^d^"], :posix) == "a 'b\n''^c' '^d^'"
  expect join(["a", "b\n^c", "^d^"], :posix_double) == "a \"b\n\"\"^c\" \"^d^\""
}

test "what's safe depends on the position" {
  word = each("A=b", "if", "time")
  expect join([word, word], :posix) == "'{word}' {word}"
  expect join(["a", "=b", "b="], :posix) == "a '=b' b="
}

test "a NUL can't be carried" {
  expect join(["a", "b\0"], :posix) fails Refused { argument: 1, reason: :nul_byte, .. }
}

test "a joined line splits back, here and in shlex" (samples: List<Sample>) {
  arguments = texts(samples)
  convention = each(Convention.posix, Convention.posix_double)
  line = join(arguments, convention)
  expect split(line, convention) == arguments
  expect shlex.split(line) == arguments
}

// A shell in another locale may take each of these runs for one character, which then means nothing
// to it. Here they're hidden from `split`, and put back.
fn check_with_hidden(runs: [Text], arguments: [Text], convention: Convention) {
  var line = join(arguments, convention)
  for index, run in runs { line = line.replace(run, "«{index}»") }
  var words = split(line, convention)
  for edit word in words {
    for index, run in runs { word = word.replace("«{index}»", run) }
  }

  expect words == arguments
}

// In GBK, Big5 and Shift JIS, a byte outside ASCII may make one character with any byte from @ on.
fn check_in_two_byte_locale(arguments: [Text], convention: Convention) {
  runs = ascii.char_list().filter(c => c >= '@').flat_map(c => ["é{c}", "😀{c}"])
  check_with_hidden(runs, arguments, convention)
}

test "a drawn line means the same to a shell in a two-byte locale" (samples: List<Sample>) {
  check_in_two_byte_locale(texts(samples), each(Convention.posix, Convention.posix_double))
}

test "every ASCII character can follow a wide one in a two-byte locale" {
  convention = each(Convention.posix, Convention.posix_double)
  for c in ascii.chars {
    check_in_two_byte_locale(["p", "é{c}", "'é{c}a"], convention)
  }
}

// In GB18030, a byte outside ASCII and a digit may begin a four-byte character. bash passes over
// the third byte, whatever it is, before it finds that they don't.
fn check_in_four_byte_locale(arguments: [Text], convention: Convention, digit: Int = 1) {
  runs = ascii.char_list().flat_map(c => ["é{digit}{c}", "😀{digit}{c}"])
  check_with_hidden(runs, arguments, convention)
}

test "a drawn line means the same to a shell in a four-byte locale" (samples: List<Sample>) {
  arguments = texts(samples).map(text => text.replace("a", "é1"))
  check_in_four_byte_locale(arguments, each(Convention.posix, Convention.posix_double))
}

test "every ASCII character can follow a wide one and a digit in a four-byte locale" {
  digit = each(0..10)
  arguments = ascii.char_list().flat_map(c => ["é{digit}{c}", "$'é{digit}{c}a", "{c}é{digit}"])
  check_in_four_byte_locale(arguments, each(Convention.posix, Convention.posix_double), digit)
}
