// Generated text that's dense in whatever a convention treats specially.

const characters = "'\"\\ a1\t\n\r$`!=:~#*?[]\{},;&|<>()^%@/-é😀"
const runs: List<Text> = ["if", `\\`, `\"`, `""`]
const pieces: List<Text> = characters.char_list().map(c => "{c}") + runs

pub type Piece = Int where 0 <= it < 41
pub type Sample = List<Piece>

expect pieces.size == 41

pub fn text(sample: Sample) -> Text { sample.map(piece => pieces[piece]).join("") }

pub fn texts(samples: [Sample]) -> List<Text> { samples.map(text) }

// The same text, without what cmd.exe can't carry.
pub fn text_for_cmd(sample: Sample) -> Text {
  text(sample).replace("%", "").replace("\n", "").replace("\r", "")
}

pub fn has_what_cmd_refuses(text: Str) -> Bool { text.has('%') or text.has('\n') or text.has('\r') }

pub fn words_of(command: Str) -> List<Text> { command.words().map(word => "{word}") }

// Every text that's made of up to `longest` of these characters.
pub fn every_text(alphabet: Str, longest: Int) -> List<Text> {
  if longest == 0 { return [""] }
  shorter = every_text(alphabet, longest - 1)
  [""] + alphabet.char_list().flat_map(c => shorter.map(rest => "{c}{rest}"))
}

expect every_text("ab", 2) == ["", "a", "aa", "ab", "b", "ba", "bb"]

// Every ASCII character but NUL.
pub const ascii: Text = List.filled_by(127, i => "{Char(u8(i + 1))}").join("")
