import argquote { Refused, Unreadable, join, split }
import ./samples { Sample, texts }

test "the examples in Microsoft's documentation" {
  expect split(`p "a b c" d e`, :windows) == ["p", "a b c", "d", "e"]
  expect split(`p "ab\"c" "\\" d`, :windows) == ["p", `ab"c`, `\`, "d"]
  expect split(`p a\\\b d"e f"g h`, :windows) == ["p", `a\\\b`, "de fg", "h"]
  expect split(`p a\\\"b c d`, :windows) == ["p", `a\"b`, "c", "d"]
  expect split(`p a\\\\"b c" d e`, :windows) == ["p", `a\\b c`, "d", "e"]
  expect split(`p a"b"" c d`, :windows) == ["p", `ab" c d`]
}

test "only spaces and tabs separate arguments" {
  expect split(" p\t a\nb  'c d' ", :windows) == ["p", "a\nb", "'c", "d'"]
  expect split(each("", " \t"), :windows).is_empty()
}

test "backslashes are doubled only before a quote" {
  expect join(["p", `C:\a\`, `C:\a b\`, `a\"b`], :windows) == `p C:\a\ "C:\a b\\" "a\\\"b"`
}

test "each argument gets its plainest quoting" {
  expect join(["p", "/to=a,b", "", `say "hi"`, "*.log"], :windows)
    == `p /to=a,b "" "say \"hi\"" "*.log"`
  expect join([], :windows) == ""
}

test "a program's name has no escapes" {
  expect join([`a b\`, `a b\`], :windows) == `"a b\" "a b\\"`
  expect split(`"a b\" "a b\\"`, :windows) == [`a b\`, `a b\`]
  expect join([`a"b`], :windows) fails Refused { argument: 0, reason: :quote_in_program, .. }
}

test "a NUL can't be carried" {
  expect join(["a", "\0"], :windows) fails Refused { argument: 1, reason: :nul_byte, .. }
  expect split("a \0", :windows) fails Unreadable { flaw: :nul_byte(2), .. }
}

test "a joined line splits back" (samples: List<Sample>) {
  var arguments = texts(samples)
  if not arguments.is_empty() { arguments[0] = arguments[0].replace(`"`, "") }
  expect split(join(arguments, :windows), :windows) == arguments
}
