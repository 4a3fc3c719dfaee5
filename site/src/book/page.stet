// Everything that's printed on one page, placed from the top left corner of its body.
import ../layout/arrange { SetClue }
import ../layout/format { Format, Side, Style, bold, plain }
import ../layout/furniture
import ../layout/marks { Anchor, Block, Line }
import ../puzzles/area { Square }

// A shaded square is a white one that no clue on its spread uses.
pub type Fill = white | shaded | black

// A square of a grid. `extra` is how many millimeters larger than the smallest it is. One that's
// shared is also used by a clue on another spread.
pub data Tile {
  x: Int,
  y: Int,
  extra: Size,
  fill: Fill = :white,
  is_shared: Bool = false,
  is_circled: Bool = false,
  label: Line? = none,
  square: Square? = none,
}

pub type Weight = thin | heavy | dashed | dotted

pub data Stroke { from: (Int, Int), to: (Int, Int), weight: Weight = :thin }

// A rectangle on a guide's map.
pub data Patch { x: Int, y: Int, width: Int, height: Int, is_this_part: Bool }

pub data Page {
  lines: List<Line> = [],
  clues: List<SetClue> = [],
  tiles: List<Tile> = [],
  strokes: List<Stroke> = [],
  patches: List<Patch> = [],
}

// Whether this page still has the type, the clues and the squares that it had.
pub spec fn Page.keeps(self, earlier: Page) -> Bool {
  earlier.lines.is_prefix_of(@lines)
    and earlier.tiles.is_prefix_of(@tiles)
    and @clues == earlier.clues
}

pub spec fn Page.is_numbered(self, number: Int) -> Bool {
  @lines.first() is some(line) and line.text == "{number}"
}

// Whether each of a block's lines is on the page, with the block's top at `y`.
pub spec fn Page.has_block(self, block: Block, y: Int) -> Bool {
  every line in block.lines {
    any it in @lines { it.text == line.text and it.y == line.y + y }
  }
}

// Page 1 is a right-hand page, as in any book.
pub fn side_of(number: Int) -> Side {
  if number % 2 == 0 { :left } else { :right }
}

pub fn Page.add_block(edit self, block: Block, y: Int, x: Int = 0) {
  claim identical(self, Page { ..old self, lines: @lines }) and @has_block(block, y)
  claim (old @lines).is_prefix_of(@lines) and @lines.size == old @lines.size + block.lines.size
  claim every index, line in block.lines {
    added = @lines[old @lines.size + index]
    added.text == line.text and added.y == line.y + y
  }

  @lines.append(block.lines.map(line => Line { ..line, x: line.x + x, y: line.y + y }))
}

pub fn Page.add_rule(edit self, format: Format, y: Int, weight: Weight = :thin) {
  @strokes.push(Stroke { from: (0, y), to: (format.body_width(), y), weight })
}

// The page's number goes in the outer corner, where a thumb finds it, and the heading is opposite.
pub fn Page.add_heading(edit self, format: Format, number: Int, heading: [Text]) {
  claim @tiles == old @tiles
  claim @keeps(old self) and if old @lines.is_empty() { @is_numbered(number) }

  (folio, words) = match side_of(number) {
    :left => ((0, Anchor.start), (format.body_width(), Anchor.end))
    :right => ((format.body_width(), Anchor.end), (0, Anchor.start))
  }

  var block = Block {}
  block.lines.push(Line { x: folio.0, style: bold, text: "{number}", anchor: folio.1 })
  block.add(format, bold, heading, x: words.0, anchor: words.1)
  @add_block(block, 0)
  @add_rule(format, block.height + furniture.gap(format) / 6)
}

// A square with a letter in the middle of it. The letter is about half as tall as the square.
pub fn lettered_tile(format: Format, x: Int, y: Int, extra: Size, letter: Char) -> Tile {
  side = format.square(extra)
  style = Style { extra: format.extra_to_reach(side * 3 / 5), is_bold: true }
  top = y + (side - format.line_height(style)) / 2
  Tile {
    x,
    y,
    extra,
    label: Line { x: x + side / 2, y: top, style, text: "{letter}", anchor: :middle },
  }
}

// A ruled page, for wherever the book needs one more to keep its spreads together.
pub fn notes(format: Format, number: Int) -> Page {
  var page = Page {}
  page.add_heading(format, number, ["Notes"])
  spacing = 2 * format.line_height(plain)
  for line in 1..=(format.body_height() - furniture.below_heading(format)) / spacing {
    page.add_rule(format, furniture.below_heading(format) + line * spacing, weight: :dotted)
  }

  page
}
