// Finds where the parts of a script begin and end. It only follows the quoting, and leaves what's
// in each part to the reader of its convention, which refuses all that a shell would act on.

part proofs/scanning

pub type Shell = posix | cmd

// How far a part runs: a value or a file's name is one word, and a command goes on to an operator.
pub type Extent = word | command

// Where the shell is in a line.
pub type Place =
  | between
  // In a word that's only bare digits so far, which a < or a > would make a stream's number.
  | number
  | word
  | single_quoted
  | double_quoted
  | escape_between
  | escape_in_number
  | escape_in_word
  | escape_in_quotes

// A part may stop at a byte, or go no further than the last word that a blank ended.
type Move = go(Place) | end_word | stop | stop_at_last_word

table move(shell: Shell, place: Place, byte: u8) -> Move {
  _      | :single_quoted                       | '\''                      => :go(:word)
  _      | :single_quoted                       | _                         => :go(:single_quoted)
  _      | :double_quoted                       | '"'                       => :go(:word)
  :posix | :double_quoted                       | '\\'                      => :go(:escape_in_quotes)
  _      | :double_quoted or :escape_in_quotes  | _                         => :go(:double_quoted)

  _      | :escape_between                      | '\n'                      => :go(:between)
  _      | :escape_in_number                    | '\n'                      => :go(:number)
  _      | :escape_between or :escape_in_number | _                         => :go(:word)
  _      | :escape_in_word                      | _                         => :go(:word)

  _      | _                                    | '"'                       => :go(:double_quoted)
  :posix | _                                    | '\''                      => :go(:single_quoted)
  :posix | :between                             | '\\'                      => :go(:escape_between)
  :posix | :number                              | '\\'                      => :go(:escape_in_number)
  :posix | _                                    | '\\'                      => :go(:escape_in_word)
  :cmd   | _                                    | '^'                       => :go(:escape_in_word)

  // cmd.exe has no ; link. A redirection that follows no blank is left in the word, to be refused.
  :cmd   | _                                    | ';'                       => :go(:word)
  :cmd   | :word                                | '<' or '>'                => :go(:word)

  _      | :between or :number                  | '<' or '>'                => :stop_at_last_word
  _      | :between                             | '&' or '|' or ';' or '\n' => :stop_at_last_word
  _      | _                                    | '&' or '|' or ';' or '\n' => :stop
  _      | _                                    | '<' or '>'                => :stop

  _      | :between                             | ' ' or '\t'               => :go(:between)
  _      | _                                    | ' ' or '\t'               => :end_word
  _      | :between or :number                  | '0'..='9'                 => :go(:number)
  _      | _                                    | _                         => :go(:word)
}

// Returns the size of the part that `rest` begins with. Blanks before an operator aren't in it.
pub fn part_size(rest: [u8], shell: Shell, extent: Extent) -> Int {
  claim result == size_of_part(rest, shell, extent)

  var place = Place.between, last_end = 0
  for at, byte in rest {
    invariant scan(rest, at, place, last_end, shell, extent) == size_of_part(rest, shell, extent)

    match move(shell, place, byte) {
      :go(next) => place = next
      :end_word if extent is :command => {
        place = :between
        last_end = at
      }
      :end_word | :stop => return at
      :stop_at_last_word => return last_end
    }
  }

  rest.size
}

const white_space = ascii_set(" \t\n")

// Returns the size of the blanks that `rest` begins with. Under POSIX, they take in a line break
// that has a backslash before it, or that nothing follows.
pub fn gap_size(rest: [u8], shell: Shell) -> Int {
  claim 0 <= result <= rest.size and rest[result..] == without_gap(rest, shell)
  claim every byte in rest[..result] { byte < 128 }

  var at = 0
  while at < rest.size {
    match rest[at] {
      ' ' | '\t' => at += 1
      '\\' if shell is :posix and rest.get(at + 1) == '\n' => at += 2
      '\n' if shell is :posix and rest.skip(at, white_space) == rest.size => return rest.size
      else => break
    }
  }

  at
}

// ## Terms for the claims

pub spec fn size_of_part(rest: [u8], shell: Shell, extent: Extent) -> Int {
  claim 0 <= result <= rest.size
  claim result == 0 or result == rest.size or rest[result] < 128

  scan(rest, 0, :between, 0, shell, extent)
}

// Where the part ends, if the bytes before `at` have left the shell in this place.
spec fn scan(
  rest: [u8],
  at: Int,
  place: Place,
  last_end: Int,
  shell: Shell,
  extent: Extent,
) -> Int {
  decreases rest.size - at
  claim result == last_end
    or result == rest.size
    or (0 <= at <= result < rest.size and rest[result] < 128)

  byte = rest.get(at) else return rest.size
  match move(shell, place, byte) {
    :go(next) => scan(rest, at + 1, next, last_end, shell, extent)
    :end_word if extent is :command => scan(rest, at + 1, :between, at, shell, extent)
    :end_word | :stop => at
    :stop_at_last_word => last_end
  }
}

pub spec fn without_gap(rest: [u8], shell: Shell) -> [u8] {
  claim result.size <= rest.size

  if rest.first() is some(' ' | '\t') { return without_gap(rest[1..], shell) }
  if shell is :cmd { return rest }
  if rest.first() == '\\' and rest.get(1) == '\n' { return without_gap(rest[2..], shell) }
  if every byte in rest { byte is ' ' | '\t' | '\n' } { [] } else { rest }
}
