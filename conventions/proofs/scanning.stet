// Why a part that was joined is found whole.

part of scanning

// Where the shell is after a text, or none if the part would have stopped in it.
pub spec fn place_after(text: [u8], shell: Shell, extent: Extent) -> Place? {
  last = text.last() else return :between
  match move(shell, try place_after(text[..text.size - 1], shell, extent), last) {
    :go(next) => next
    :end_word if extent is :command => :between
    else => none
  }
}

// The text could be one part, and has no blanks around it.
pub spec fn is_whole(text: [u8], shell: Shell, extent: Extent) -> Bool {
  begins_word(text, shell) and place_after(text, shell, extent) is some(:word | :number)
}

pub spec fn begins_word(text: [u8], shell: Shell) -> Bool {
  text.size > 0
    and text[0] is not ' ' | '\t' | '\n'
    and not (shell is :posix and text[0] == '\\' and text.get(1) is none | some('\n'))
}

// What may follow a command in a joined line: nothing, a link or a redirection.
pub spec fn is_joint(more: [u8], shell: Shell) -> Bool {
  more.size == 0
    or (shell is :posix and more[0] == ';')
    or more is [' ', '&' | '|' | '<' | '>', ..] | [' ', '2', '>', ..]
}

pub proof fn stops_after(text: [u8], more: [u8], shell: Shell, extent: Extent) {
  require is_whole(text, shell, extent)
  require is_joint(more, shell) or (extent is :word and more.first() == ' ')
  claim size_of_part(text + more, shell, extent) == text.size

  scans_on(text, more, 0, 0, shell, extent)
}

proof fn scans_on(text: [u8], more: [u8], at: Int, last_end: Int, shell: Shell, extent: Extent) {
  require 0 <= at <= text.size, is_whole(text, shell, extent)
  require is_joint(more, shell) or (extent is :word and more.first() == ' ')
  decreases text.size - at
  claim place_after(text[..at], shell, extent) is some(place)
    and scan(text + more, at, place, last_end, shell, extent) == text.size

  if at < text.size {
    scans_on(text, more, at + 1, last_end, shell, extent)
    scans_on(text, more, at + 1, at, shell, extent)
  }
}

spec fn ends_outside_quotes(text: [u8], shell: Shell, extent: Extent) -> Bool {
  place_after(text, shell, extent) is some(:between | :word | :number)
}

pub proof fn stops_outside_quotes(rest: [u8], shell: Shell, extent: Extent) {
  spec size = size_of_part(rest, shell, extent)
  claim size == rest.size or ends_outside_quotes(rest[..size], shell, extent)

  goes_on_outside_quotes(rest, 0, :between, 0, shell, extent)
}

proof fn goes_on_outside_quotes(
  rest: [u8],
  at: Int,
  place: Place,
  last_end: Int,
  shell: Shell,
  extent: Extent,
) {
  require 0 <= last_end <= at <= rest.size, place_after(rest[..at], shell, extent) == place
  require ends_outside_quotes(rest[..last_end], shell, extent)
  decreases rest.size - at

  spec size = scan(rest, at, place, last_end, shell, extent)
  claim size == rest.size or ends_outside_quotes(rest[..size], shell, extent)

  if at < rest.size {
    match move(shell, place, rest[at]) {
      :go(next) => goes_on_outside_quotes(rest, at + 1, next, last_end, shell, extent)
      :end_word if extent is :command =>
        goes_on_outside_quotes(rest, at + 1, :between, at, shell, extent)
      else => {}
    }
  }
}
