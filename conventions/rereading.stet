// Programs whose arguments cmd.exe reads again: cmd.exe itself, and batch files, which Windows
// starts by way of it.

import ./windows

const dots_and_spaces = ascii_set(". ")

pub fn applies_to(program: [u8]) -> Bool { is_cmd_exe(program) or is_batch_file(program) }

fn is_cmd_exe(program: [u8]) -> Bool {
  claim result == names_cmd_exe(program)

  path = trim_padding(program)
  name_start = path.find_last_where(byte => byte is '\\' | '/' | ':').map(at => at + 1) else 0
  name = path[name_start..]
  name.equals_no_case_ascii("cmd") or name.equals_no_case_ascii("cmd.exe")
}

fn is_batch_file(program: [u8]) -> Bool {
  claim result == names_batch_file(program)

  extension = trim_padding(program).last_items(4)
  extension.equals_no_case_ascii(".bat") or extension.equals_no_case_ascii(".cmd")
}

// Windows ignores dots and spaces at the end of a file's name.
fn trim_padding(path: [u8]) -> [u8] {
  claim result == unpadded(path)

  path.trim_end_chars(dots_and_spaces)
}

// Whether an argument gets through such a program unchanged. No escape can be relied on there,
// since how many are removed depends on cmd.exe's switches, or on the batch file's own code.
pub fn survives(argument: [u8]) -> Bool {
  claim result == is_inert(argument)

  if argument.last() == '\\' and not windows.can_be_bare(argument, false, :through_cmd) {
    return false
  }

  not argument.any(byte => byte is '"' | '%' | '^' | '&' | '|' | '<' | '>' | '\n' | '\r')
}

// ## Terms for the claims
// They call none of the code above, so that a slip in either shows.

pub spec fn is_reread(program: [u8]) -> Bool { names_cmd_exe(program) or names_batch_file(program) }

spec fn names_cmd_exe(program: [u8]) -> Bool {
  path = unpadded(program)
  name_size = if path.last() is some('e' | 'E') { 7 } else { 3 }
  start = path.size - name_size
  start >= 0
    and (start == 0 or path[start - 1] is '\\' | '/' | ':')
    and path[start..] is ['c' | 'C', 'm' | 'M', 'd' | 'D']
      | ['c' | 'C', 'm' | 'M', 'd' | 'D', '.', 'e' | 'E', 'x' | 'X', 'e' | 'E']
}

spec fn names_batch_file(program: [u8]) -> Bool {
  unpadded(program) is [.., '.', 'b' | 'B', 'a' | 'A', 't' | 'T']
    | [.., '.', 'c' | 'C', 'm' | 'M', 'd' | 'D']
}

spec fn unpadded(path: [u8]) -> [u8] {
  if path.last() is some('.' | ' ') { unpadded(path[..path.size - 1]) } else { path }
}

// Nothing in it could end its quotes, be expanded, or act as an operator once they're removed. A
// backslash before a closing quote is doubled for a program, and a batch file wouldn't undo that.
pub spec fn is_inert(argument: [u8]) -> Bool {
  (argument.last() != '\\' or windows.is_safe(argument, false, :through_cmd))
    and every byte in argument {
      byte is not '"' | '^' | '%' | '\n' | '\r' and byte is not '&' | '|' | '<' | '>'
    }
}
