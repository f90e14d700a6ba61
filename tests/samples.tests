// Generated text that's dense in whatever a convention treats specially.

const characters = "'\"\\ a\t\n\r$`!=:~#*?[]\{},;&|<>()^%@/-é😀"
const runs: List<Text> = ["if", `\\`, `\"`, `""`]
const pieces: List<Text> = characters.char_list().map(c => "{c}") + runs

pub type Piece = Int where 0 <= it < 40
pub type Sample = List<Piece>

expect pieces.size == 40

pub fn text(sample: Sample) -> Text { sample.map(piece => pieces[piece]).join("") }

pub fn texts(samples: [Sample]) -> List<Text> { samples.map(text) }
