// Measures text, and breaks it into lines.
import unicode
import ./format { Format, Style }
import ./letter_widths { width_of }

fn thousandths(text: Str, is_bold: Bool) -> Int {
  var total = 0
  for symbol in text.chars { total += width_of(symbol, is_bold) }

  total
}

pub fn width(format: Format, style: Style, text: Str) -> Int {
  (thousandths(text, style.is_bold) * format.em(style)).ceil_div(1000)
}

// Breaks text into lines that are no wider than `room`.
pub fn wrap(format: Format, style: Style, text: Str, room: Int) -> List<Text> {
  limit = room * 1000 / format.em(style)
  space = width_of(' ', style.is_bold)
  var lines = List<Text>(), line = "", used = 0
  for word in text.words() {
    for index, piece in pieces_of(word, style.is_bold, limit) {
      needed = thousandths(piece, style.is_bold)
      is_spaced = index == 0 and not line.is_empty()
      if used > 0 and used + needed + (if is_spaced { space } else { 0 }) > limit {
        lines.push(line)
        (line, used) = ("", 0)
      } else if is_spaced {
        line.push(' ')
        used += space
      }

      line.add(piece)
      used += needed
    }
  }

  lines.push(line)
  lines
}

// A word stays whole, unless it's too long for any line.
fn pieces_of(word: Str, is_bold: Bool, limit: Int) -> List<Text> {
  if thousandths(word, is_bold) <= limit { return [word] }

  var pieces = List<Text>(), piece = "", used = 0
  for symbol in word.chars {
    needed = width_of(symbol, is_bold)
    if used > 0 and used + needed > limit {
      pieces.push(piece)
      (piece, used) = ("", 0)
    }

    piece.push_char(symbol)
    used += needed
  }

  pieces.push(piece)
  pieces
}

// Wraps a heading to at most `most` lines, and ends it with an ellipsis if it had more.
pub fn abridge(format: Format, style: Style, text: Str, room: Int, most: Int) -> List<Text> {
  var lines = wrap(format, style, text, room)
  if lines.size <= most { return lines }

  lines.truncate(most)
  edit last = lines[most - 1]
  while not last.is_empty() and width(format, style, "{last}…") > room {
    last = unicode.first_graphemes(last, unicode.grapheme_count(last) - 1).trim()
  }

  last.add("…")
  lines
}

// Wraps the first of these wordings that fits in `most` lines. Type can't shrink, so words have to.
pub fn first_to_fit(
  format: Format,
  style: Style,
  wordings: [Text],
  room: Int,
  most: Int,
) -> List<Text> {
  require not wordings.is_empty()

  fitting = wordings.first_where(text => wrap(format, style, text, room).size <= most)
  abridge(format, style, fitting else wordings[wordings.size - 1], room, most)
}
