// What every convention shares.

// A line mustn't begin like this, or a command that's given it, such as `ssh web1` or `sh -c`,
// would take it for options of its own.
pub fn looks_like_option(program: [u8]) -> Bool { program.first() is some('-' | '+') }

// ## Terms for the claims

pub spec fn bytes_of(arguments: [Text]) -> List<List<u8>> {
  arguments.map(argument => argument.bytes)
}

pub spec fn are_utf8(words: [List<u8>]) -> Bool {
  every word in words { is_utf8(word) }
}

// Quoting only adds, removes or cuts next to an ASCII byte, and text is valid on both sides of one.
pub proof fn cuts_at_ascii(done: [u8], rest: [u8]) {
  claim if is_utf8(done + rest) and rest.size > 0 and rest[0] < 128 {
    is_utf8(done) and is_utf8(rest) and is_utf8(rest[1..])
  }
}
