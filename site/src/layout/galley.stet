// The measuring stage. A galley is all of a puzzle's clues, set to the width of one column.
import ../puzzles/lengths { lengths_in }
import ../puzzles/puzzle { Clue, Puzzle }
import ./format { Format, Style, plain }
import ./marks { Block, Line }
import ./measure { fits }
import ./spelling { spell, spell_all, unspaced }
import ./wrapping

// Narrower columns than this, in ems, break almost every clue after each word or two.
const narrowest_column = 13
pub const most_columns = 3

pub data Galley { columns: Int, width: Int, clues: List<Block> }

pub fn column_gap(format: Format) -> Int { format.em(plain) }

pub fn column_width(format: Format, columns: Int) -> Int {
  (format.body_width() - (columns - 1) * column_gap(format)) / columns
}

// Whether a block has a clue's numbers and then all of its words.
pub spec fn reads_as(block: Block, clue: Clue) -> Bool {
  spell(block.texts(), clue.label.bytes + clue.text.bytes)
}

// Whether each clue is set in full, and inside the column on any page that can make a book.
pub spec fn Galley.is_of(self, puzzle: Puzzle, format: Format) -> Bool {
  1 <= @columns <= most_columns
    and @width == column_width(format, @columns)
    and @clues.size == puzzle.clues.size
    and every index, block in @clues {
      reads_as(block, puzzle.clues[index])
        and if format.is_usable() { block.is_within(format, @width) }
    }
}

// A galley for each number of columns that the page has room for, from one up. `extra` is how many
// points larger than the smallest the clues are.
pub fn measure_clues(puzzle: Puzzle, format: Format, extra: Size) -> List<Galley> {
  proved require 2 * extra <= format.smallest_type
  claim not result.is_empty()
  claim every index, galley in result {
    galley.columns == index + 1 and galley.is_of(puzzle, format)
  }

  number_style = Style { extra, is_bold: true }
  widest = widest_number(puzzle.clues, format, number_style)
  var galleys = List<Galley>()
  for columns in 1..=most_columns {
    invariant galleys.size == columns - 1
    invariant every index, galley in galleys {
      galley.columns == index + 1 and galley.is_of(puzzle, format)
    }

    width = column_width(format, columns)
    if columns > 1 and width < narrowest_column * format.em(number_style) { break }
    prove if format.is_usable() { has_room_for_words(format, extra, widest, width) }
    clues = puzzle.clues.map(clue => set_clue(clue, format, extra, widest, width))
    galleys.push(Galley { columns, width, clues })
  }

  galleys
}

// Whether a block has all of a puzzle's By line and note, across any page that can make a book.
pub spec fn is_preamble_of(block: Block, puzzle: Puzzle, format: Format) -> Bool {
  block.height >= 0
    and spell_all(block.texts(), puzzle.theme.preamble())
    and if format.is_usable() { block.is_within(format, format.body_width()) }
}

// The By line and the note, in the clues' type. With neither, the block has no height.
pub fn measure_preamble(puzzle: Puzzle, format: Format, extra: Size) -> Block {
  proved require 2 * extra <= format.smallest_type
  claim is_preamble_of(result, puzzle, format)

  style = clue_style(format, extra)
  var block = Block {}
  block.add(
    format,
    style,
    wrapping.wrap_all(format, style, puzzle.theme.preamble(), format.body_width()),
  )
  block
}

fn clue_style(format: Format, extra: Size) -> Style {
  Style { extra, is_bold: format.has_bold_clues }
}

// A number has at most four figures, and no character is wider than 1.4 ems. That makes 5.6 ems,
// and this is a little more, since a width is rounded up.
spec fn most_for_number(em: Int) -> Int { em * 45 / 8 }

// The words begin 0.6 em after their number, and a line needs 1.734 ems for the widest letter and a
// hyphen. That makes 2.334 ems, and this is a little more, since it's rounded down.
spec fn least_for_words(em: Int) -> Int { em * 47 / 20 }

fn widest_number(clues: [Clue], format: Format, style: Style) -> Int {
  claim every clue in clues { fits(format, style, "{clue.number}", result) }
  claim 0 <= result <= most_for_number(format.em(style))

  var widest = 0
  for clue in clues {
    digits = "{clue.number}"
    prove digits.size <= 4
    widest = max(widest, measure.width(format, style, digits))
  }

  widest
}

spec fn has_room_for_words(format: Format, extra: Size, number_width: Int, width: Int) -> Bool {
  0 <= number_width <= width - least_for_words(format.em(Style { extra }))
}

// The number hangs to the left of the words, so that the eye can run down a column of numbers.
fn set_clue(clue: Clue, format: Format, extra: Size, number_width: Int, width: Int) -> Block {
  proved require fits(format, Style { extra, is_bold: true }, "{clue.number}", number_width)
  claim reads_as(result, clue)
  claim result.height <= result.lines.size * format.line_height(Style { extra })
  claim if has_room_for_words(format, extra, number_width, width) {
    result.is_within(format, width)
  }

  number_style = Style { extra, is_bold: true }
  style = clue_style(format, extra)
  var block = Block {}
  if clue.label == "{clue.number}" {
    block.lines.push(Line { x: number_width, style: number_style, text: clue.label, anchor: :end })
    proof spelling.plain_lines_carry([clue.label])
  } else {
    block.add(format, number_style, wrapping.wrap(format, number_style, clue.label, width))
  }

  indent = number_width + format.em(style) * 3 / 5
  lines = wrapping.wrap(format, style, clue.text, width - indent, ties: lengths_in(clue.text))
  proof spelling.joined_lines_carry(block.texts(), unspaced(clue.label), lines, unspaced(clue.text))
  block.add(format, style, lines, x: indent)
  block
}
