// Fits a line of words to the picture's width. Lengths and sizes of type are in millimetres.
import ./palette

// A run of words in one color.
pub data Phrase { words: Text, color: Text = palette.plain_ink }

// A line whose baseline is `drop` below the frame.
pub data TextLine { phrases: List<Phrase>, drop: F64, size: F64 }

// Returns the line in smaller type if it might not fit.
pub fn TextLine.fitted(self, room: F64) -> TextLine {
  TextLine { ..self, size: min(@size, largest_size(@phrases, room)) }
}

// A phrase's words, with the dot that parts it from the one before. `index` is its place on the
// line.
pub fn Phrase.spelled(self, index: Int) -> Text {
  if index == 0 { @words } else { " · {@words}" }
}

// The largest type in which a line is sure to fit in `room`.
pub fn largest_size(phrases: [Phrase], room: F64) -> F64 {
  var width = 0.0
  for index, phrase in phrases {
    width += phrase.spelled(index).char_list().sum(letter => widest(letter))
  }

  // The sheet has two decimal places, and rounding up could overrun the line.
  (room / width * 100.0).floor() / 100.0
}

// The most that a letter takes up in Helvetica or Arial, for type of size 1. Those that the key
// uses are rounded up to the next hundredth, and no further. Japanese letters are square, and the
// widest accented and Cyrillic ones are much the same.
table widest(letter: Char) -> F64 {
  'i' or 'j' or 'l'                      => 0.23
  ' ' or ',' or '.' or ':' or 'f' or 't' => 0.28
  'r' or '·'                             => 0.34
  '°'                                    => 0.40
  'c' or 'k' or 's' or 'v' or 'x' or 'y' or 'z' => 0.50
  'E'                                    => 0.67
  'w' or 'N' or 'U'                      => 0.73
  'm'                                    => 0.84
  'M' or 'W' or '%' or '@'               => 1.02
  'a'..='z' or '0'..='9' or '–'          => 0.56
  '!'..='~'                              => 0.78
  else                                   => 1.02
}
