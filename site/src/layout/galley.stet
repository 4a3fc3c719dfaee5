// The measuring stage. A galley is all of a puzzle's clues, set to the width of one column.
import ../puzzles/puzzle { Clue, Puzzle }
import ./format { Format, Style, plain }
import ./marks { Block, Line }
import ./measure

// Narrower columns than this, in ems, break almost every clue after each word or two.
const narrowest_column = 13
const most_columns = 3

pub data Galley { columns: Int, width: Int, clues: List<Block> }

pub fn column_gap(format: Format) -> Int { format.em(plain) }

pub fn column_width(format: Format, columns: Int) -> Int {
  (format.body_width() - (columns - 1) * column_gap(format)) / columns
}

// A galley for each number of columns that the page has room for, from one up. `extra` is how many
// points larger than the smallest the clues are.
pub fn measure_clues(puzzle: Puzzle, format: Format, extra: Size) -> List<Galley> {
  number_style = Style { extra, is_bold: true }
  widest =
    puzzle.clues.map(clue => measure.width(format, number_style, "{clue.number}")).max() else 0
  var galleys = List<Galley>()
  for columns in 1..=most_columns {
    width = column_width(format, columns)
    if columns > 1 and width < narrowest_column * format.em(number_style) { break }
    clues = puzzle.clues.map(clue => set_clue(clue, format, extra, widest, width))
    galleys.push(Galley { columns, width, clues })
  }

  galleys
}

// The number hangs to the left of the words, so that the eye can run down a column of numbers.
fn set_clue(clue: Clue, format: Format, extra: Size, number_width: Int, width: Int) -> Block {
  number_style = Style { extra, is_bold: true }
  style = Style { extra, is_bold: format.has_bold_clues }
  var block = Block {}
  if clue.label == "{clue.number}" {
    block.lines.push(Line { x: number_width, style: number_style, text: clue.label, anchor: :end })
  } else {
    block.add(format, number_style, measure.wrap(format, number_style, clue.label, width))
  }

  indent = number_width + format.em(style) * 3 / 5
  block.add(format, style, measure.wrap(format, style, clue.text, width - indent), x: indent)
  block
}
