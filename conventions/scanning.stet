// Finds where the parts of a script begin and end. It only follows the quoting, and leaves what's
// in each part to the reader of its convention, which refuses all that a shell would act on.

pub type Shell = posix | cmd

// How far a part runs: a value or a file's name is one word, and a command goes on to an operator.
pub type Extent = word | command

// Where the shell is in a line.
type Place =
  | between
  // In a word that's only bare digits so far, which a < or a > would make a stream's number.
  | number
  | word
  | single_quoted
  | double_quoted
  | escape_between
  | escape_in_number
  | escape_in_word
  | escape_in_quotes

// A part may stop at a byte, or go no further than the last word that a blank ended.
type Move = go(Place) | end_word | stop | stop_at_last_word

table move(shell: Shell, place: Place, byte: u8) -> Move {
  _      | :single_quoted                       | '\''                      => :go(:word)
  _      | :single_quoted                       | _                         => :go(:single_quoted)
  _      | :double_quoted                       | '"'                       => :go(:word)
  :posix | :double_quoted                       | '\\'                      => :go(:escape_in_quotes)
  _      | :double_quoted or :escape_in_quotes  | _                         => :go(:double_quoted)

  _      | :escape_between                      | '\n'                      => :go(:between)
  _      | :escape_in_number                    | '\n'                      => :go(:number)
  _      | :escape_between or :escape_in_number | _                         => :go(:word)
  _      | :escape_in_word                      | _                         => :go(:word)

  _      | _                                    | '"'                       => :go(:double_quoted)
  :posix | _                                    | '\''                      => :go(:single_quoted)
  :posix | :between                             | '\\'                      => :go(:escape_between)
  :posix | :number                              | '\\'                      => :go(:escape_in_number)
  :posix | _                                    | '\\'                      => :go(:escape_in_word)
  :cmd   | _                                    | '^'                       => :go(:escape_in_word)

  // cmd.exe has no ; link. A redirection that follows no blank is left in the word, to be refused.
  :cmd   | _                                    | ';'                       => :go(:word)
  :cmd   | :word                                | '<' or '>'                => :go(:word)

  _      | :between or :number                  | '<' or '>'                => :stop_at_last_word
  _      | :between                             | '&' or '|' or ';' or '\n' => :stop_at_last_word
  _      | _                                    | '&' or '|' or ';' or '\n' => :stop
  _      | _                                    | '<' or '>'                => :stop

  _      | :between                             | ' ' or '\t'               => :go(:between)
  _      | _                                    | ' ' or '\t'               => :end_word
  _      | :between or :number                  | '0'..='9'                 => :go(:number)
  _      | _                                    | _                         => :go(:word)
}

// Returns the size of the part that `rest` begins with. Blanks before an operator aren't in it.
pub fn part_size(rest: [u8], shell: Shell, extent: Extent) -> Int {
  var place = Place.between, last_end = 0
  for at, byte in rest {
    match move(shell, place, byte) {
      :go(next) => place = next
      :end_word if extent is :command => {
        place = :between
        last_end = at
      }
      :end_word | :stop => return at
      :stop_at_last_word => return last_end
    }
  }

  rest.size
}

const white_space = ascii_set(" \t\n")

// Returns the size of the blanks that `rest` begins with. Under POSIX, they take in a line break
// that has a backslash before it, or that nothing follows.
pub fn gap_size(rest: [u8], shell: Shell) -> Int {
  var at = 0
  while at < rest.size {
    match rest[at] {
      ' ' | '\t' => at += 1
      '\\' if shell is :posix and rest.get(at + 1) == '\n' => at += 2
      '\n' if shell is :posix and rest.skip(at, white_space) == rest.size => return rest.size
      else => break
    }
  }

  at
}
