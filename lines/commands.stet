// Joins and splits one command, by its convention.

part of argquote

fn join_command(arguments: [Text], convention: Convention) -> Text fails BadArgument {
  claim succeeds == can_carry(convention, bytes_of(arguments))
  claim if succeeds { words_in(result.bytes, convention) == bytes_of(arguments) }
  claim if succeeds { result.bytes == line_of(bytes_of(arguments), convention) }

  check_command(arguments, convention)
  write_command(arguments, convention)
}

fn write_command(arguments: [Text], convention: Convention) -> Text {
  proved require can_carry(convention, bytes_of(arguments))
  claim words_in(result.bytes, convention) == bytes_of(arguments)
  claim result.bytes == line_of(bytes_of(arguments), convention)
  claim if convention is :cmd { not cmd.has_open_argument(result.bytes) }

  is_reread = convention is :windows and is_read_again(arguments, convention)
  line = as_text(match convention {
    :posix => posix.join(arguments, none)
    :posix_double => posix.join(arguments, :double)
    :windows => windows.join(arguments, if is_reread { :through_cmd } else { :direct })
    :cmd => cmd.join(arguments)
  })

  proof if is_reread { rereading.reads_back(bytes_of(arguments)) }
  line
}

fn split_command(line: [u8], convention: Convention) -> List<Text> fails Flaw {
  proved require is_utf8(line) and not line.has(0)
  claim if words_in(line, convention) is some(expected) {
    succeeds and bytes_of(result) == expected
  } else {
    fails
  }

  words = match convention {
    :posix | :posix_double => posix.split(line)
    :windows => rereading.split(line)
    :cmd => cmd.split(line)
  }

  words.map(word => as_text(word))
}

fn as_text(take bytes: List<u8>) -> Text {
  proved require is_utf8(bytes)
  claim result.bytes == old bytes

  bytes.into_text() else panic("quoting only adds and removes ASCII, so text stays valid UTF-8")
}
