// A slow, plain account of what Windows does with a line. It follows Microsoft's documentation, and
// for cmd.exe, published studies of its parser. It shares nothing with the package, and has to stay
// that way, so that it catches a slip that the package's writer and reader have in common.

fn is_blank(c: Char) -> Bool { c is ' ' | '\t' }

fn is_delimiter(c: Char) -> Bool { is_blank(c) or c is ',' | ';' | '=' }

// The arguments that the C runtime gives to `main`.
pub fn runtime_arguments(line: Str) -> List<Text> {
  chars = line.char_list()
  var arguments = List<Text>(), at = 0
  loop {
    while at < chars.size and is_blank(chars[at]) { at += 1 }
    if at == chars.size { return arguments }
    arguments.push(
      if arguments.is_empty() { read_name(chars, edit at) } else { read_argument(chars, edit at) }
    )
  }
}

fn read_name(chars: [Char], edit at: Int) -> Text {
  var name = "", in_quotes = false
  while at < chars.size and (in_quotes or not is_blank(chars[at])) {
    if chars[at] == '"' { in_quotes = not in_quotes } else { name.push_char(chars[at]) }
    at += 1
  }

  name
}

fn read_argument(chars: [Char], edit at: Int) -> Text {
  var argument = "", in_quotes = false
  while at < chars.size and (in_quotes or not is_blank(chars[at])) {
    run = chars[at..].find_where(c => c != '\\') else (chars.size - at)
    if chars.get(at + run) == '"' {
      argument.add(`\`.repeat(run / 2))
      at += run + 1
      if run % 2 == 1 {
        argument.push('"')
      } else if in_quotes and chars.get(at) == '"' {
        argument.push('"')
        at += 1
      } else {
        in_quotes = not in_quotes
      }
    } else {
      argument.push_char(chars[at])
      at += 1
    }
  }

  argument
}

// The line that cmd.exe passes on, or none if it might expand, redirect or run anything in it.
fn passed_on(line: Str) -> Text? {
  if line.has('%') or line.has('\n') or line.has('\r') { return none }
  chars = line.char_list()
  var passed = "", at = 0
  while at < chars.size {
    var end = at + 1
    match chars[at] {
      '"' => end = chars[end..].find('"').map(n => end + n + 1) else chars.size
      '^' => {
        if end == chars.size { return none }
        at += 1
        end += 1
      }
      '&' | '|' | '<' | '>' | '(' | ')' => return none
      else => {}
    }

    for c in chars[at..end] { passed.push_char(c) }
    at = end
  }

  passed
}

// The file that cmd.exe looks for, or none if the line begins with cmd.exe's own syntax.
fn file_to_start(line: Str) -> Text? {
  var token = "", in_quotes = false
  for c in line.trim_start_chars(ascii_set(" \t")).chars {
    if c == '"' { in_quotes = not in_quotes }
    if not in_quotes and (is_delimiter(c) or c == '/') { break }

    // Whether an escaped blank or quote ends the name depends on what kind of path it is.
    if not in_quotes and c == '^' { return none }
    token.push_char(c)
  }

  is_keyword = token.lower_ascii() is "if" | "for" | "rem"
  if is_keyword or token.starts_with("@") or token.starts_with(":") { return none }
  token.replace(`"`, "")
}

// The arguments of the one program that cmd.exe starts, or none if it might do anything else.
pub fn arguments_by_cmd(line: Str) -> List<Text>? {
  arguments = runtime_arguments(try passed_on(line))
  if arguments.first() is some(name) and file_to_start(line) != name { return none }
  arguments
}

// The same, if the program turns out to be a batch file that passes its arguments on with %*. It's
// also none if cmd.exe would change them, or act on them, when it reads them there.
pub fn arguments_passed_along(line: Str) -> List<Text>? {
  once = try passed_on(line)
  if passed_on(once) == once { arguments_by_cmd(line) } else { none }
}

// A batch file's %~1, %~2 and so on, after its own name. They're cut at cmd.exe's delimiters, and
// lose their outer quotes.
pub fn batch_parameters(line: Str) -> List<Text> {
  var parameters: List<Text> = [""], in_quotes = false
  for c in line.chars {
    if c == '"' { in_quotes = not in_quotes }
    if is_delimiter(c) and not in_quotes {
      parameters.push("")
    } else {
      parameters[parameters.size - 1].push_char(c)
    }
  }

  parameters.filter(raw => not raw.is_empty()).map(raw => "{raw.trim_prefix(`"`).trim_suffix(`"`)}")
}

// The arguments that a batch file gets, or none if its usual ways of using them might differ, or
// run something. It may pass them on with %*, read each with %~1, or show one with `echo %~1`.
pub fn arguments_by_batch_file(line: Str) -> List<Text>? {
  arguments = try arguments_by_cmd(line)
  parameters = batch_parameters(try passed_on(line))

  // Parentheses are only special in a block, which `echo` isn't in.
  shown = parameters.map(parameter => parameter.replace("(", "").replace(")", ""))
  is_echoed = shown.all(parameter => passed_on(parameter) == parameter)
  if is_echoed and parameters == arguments { arguments } else { none }
}

// What follows /c, /k or /r in a line that starts cmd.exe.
pub fn after_switch(line: Str) -> Text? {
  lower = line.lower_ascii()
  at = try ["/c", "/k", "/r"].filter_map(switch => lower.find_bytes(switch)).min()
  "{line[at + 2..].trim_start_chars(ascii_set(" \t"))}"
}

// The line that cmd.exe makes of that, by the second rule in `cmd /?`. The first rule keeps the
// quotes, but only if they're around the name of a file that exists, and this machine has none.
pub fn without_outer_quotes(command: Str) -> Text {
  rest = command.strip_prefix(`"`) else return command
  (before, after) = rest.cut_last('"')
  if rest.has('"') { "{before}{after else ""}" } else { rest }
}

// One of the commands in a line, with the link before it and its redirections, as in `2> my file`.
pub data Command { link: Text, arguments: List<Text>, redirections: List<Text> }

// The commands that cmd.exe finds in a line, or none if it might do anything else. It takes each
// redirection out of its command, wherever it stands, and passes on all the rest, blanks included.
pub fn commands_by_cmd(line: Str) -> List<Command>? {
  var commands = List<Command>(), link = "", command = "", redirections = List<Text>()
  var rest: Text = line
  while not rest.is_empty() {
    unit = take_unit(edit rest)
    if unit is "&" | "|" {
      commands.push(Command { link, arguments: try arguments_by_cmd(command), redirections })
      link = if rest.starts_with(unit) { unit + take_unit(edit rest) } else { unit }
      command = ""
      redirections = []
    } else if unit is "<" | ">" {
      redirections.push(take_handle(edit command) + unit + try take_target(edit rest))
    } else {
      command.add(unit)
    }
  }

  commands + [Command { link, arguments: try arguments_by_cmd(command), redirections }]
}

// Removes one character, or a caret and the next one, or all that's in a pair of quotes.
fn take_unit(edit rest: Text) -> Text {
  chars = rest.char_list()
  count = match chars[0] {
    '"' => chars[1..].find('"').map(n => n + 2) else chars.size
    '^' => 2
    else => 1
  }

  unit = chars.first_items(count).map(c => "{c}").join("")
  rest = "{rest[unit.size..]}"
  unit
}

// A digit right before a redirection is its handle, if it stands apart from what's before it.
fn take_handle(edit command: Text) -> Text {
  match command.char_list() {
    ['0'..='9'] | [.., ' ' | '\t' | ',' | ';' | '=' | '"', '0'..='9'] => "{command.pop() else ' '}"
    else => ""
  }
}

// Removes the rest of a redirection, after its first < or >.
fn take_target(edit rest: Text) -> Text? {
  if rest.starts_with("&") {
    return if rest.size < 2 { none } else { take_unit(edit rest) + take_unit(edit rest) }
  }

  sign: Text = if rest.starts_with(">") { take_unit(edit rest) } else { "" }
  while rest.char_list() is [c, ..] and is_delimiter(c) { _ = take_unit(edit rest) }

  var name = ""
  while rest.char_list() is [c, ..] and not is_delimiter(c) and c is not '&' | '|' | '<' | '>' {
    name.add(take_unit(edit rest))
  }

  "{sign} {(try passed_on(name)).replace(`"`, "")}"
}

test "the model takes redirections out of commands, wherever they are" {
  expect commands_by_cmd(`a x>"f g" y 2>>h&b ^"c 2>&1 ||d x2<e,f`) == [
    Command { link: "", arguments: ["a", "x", "y"], redirections: ["> f g", "2>> h"] },
    Command { link: "&", arguments: ["b", "c  "], redirections: ["2>&1"] },
    Command { link: "||", arguments: ["d", "x2,f"], redirections: ["< e"] },
  ]
}

test "the model reads Microsoft's examples" {
  expect runtime_arguments(`p "ab\"c" "\\" d`) == ["p", `ab"c`, `\`, "d"]
  expect runtime_arguments(`p a\\\b d"e f"g h`) == ["p", `a\\\b`, "de fg", "h"]
  expect runtime_arguments(`p a\\\"b c d`) == ["p", `a\"b`, "c", "d"]
  expect runtime_arguments(`p a\\\\"b c" d e`) == ["p", `a\\b c`, "d", "e"]
  expect runtime_arguments(`p a"b"" c d`) == ["p", `ab" c d`]
}

test "the model's cmd.exe knows quotes and carets, but not backslashes" {
  expect arguments_by_cmd(`p "a&b" c^&d ^"e f^"`) == ["p", "a&b", "c&d", "e f"]
  expect arguments_by_cmd(each(`p "a\"&b"`, "p %a%", "if a", "a/b", "@p", ";p")) is none
}

test "the model's batch file has its own way of splitting" {
  expect arguments_by_batch_file(`a.bat "" "b=c" d\`) == ["a.bat", "", "b=c", `d\`]
  expect arguments_by_batch_file(each("a.bat b=c", `a.bat "b\\"`, `a.bat "b&c"`)) is none
}

test "the model reads a line again when a batch file passes it on" {
  expect arguments_passed_along(`p "a&b" ^"c^|d^"`) == ["p", "a&b", "c|d"]
  expect arguments_passed_along(each("p a^&b", "p a^^b", `p "a\"^&b"`)) is none
}

test without_outer_quotes {
  `p "a b"`       => `p "a b"`
  `"p a" b`       => "p a b"
  `"a p" "b c" d` => `a p" "b c d`
  `"p a`          => "p a"
}
