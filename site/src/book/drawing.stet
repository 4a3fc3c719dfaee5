// Turns a page's type and squares into the very figures that go in its SVG, whose unit is the
// point. No claim can say what a view draws, so the view only copies these.
import ../layout/arrange { SetClue }
import ../layout/format { Format }
import ../layout/length { millimeter, point }
import ../layout/marks { Anchor, Line }
import ../layout/measure
import ./page { Page, Tile }

pub type Points = Decimal(3)

// `y` is the baseline.
pub data Lettering {
  x: Points,
  y: Points,
  font_size: Int,
  is_bold: Bool,
  anchor: Anchor,
  text: Text,
}

pub data Dot { x: Points, y: Points, radius: Points }
pub data Clearing { x: Points, y: Points, width: Points, height: Points }

// A square's circle. The `clearing` is painted over it, so that it doesn't run through a number.
pub data Ring { x: Points, y: Points, radius: Points, thickness: Points, clearing: Clearing? }

pub data DrawnTile {
  tile: Tile,
  x: Points,
  y: Points,
  side: Points,
  ring: Ring?,
  dot: Dot?,
  label: Lettering?,
}

pub data DrawnClue { clue: Int, x: Points, y: Points, heading: Lettering?, lines: List<Lettering> }

// It's stretched to fill the paper, so a `width` or a `height` that was too large would shrink it
// all.
pub data Drawing {
  width: Points,
  height: Points,
  tiles: List<DrawnTile>,
  lines: List<Lettering>,
  clues: List<DrawnClue>,
}

spec fn is_large_type(lettering: Lettering?, format: Format) -> Bool {
  if lettering is some(it) { it.font_size >= format.smallest_type }
}

// An inch is 72 points, and 25.4 millimeters.
spec fn is_large_square(drawn: DrawnTile, format: Format) -> Bool {
  drawn.side.units * 254 >= format.smallest_square * 720_000 and is_large_type(drawn.label, format)
}

spec fn is_large_clue(drawn: DrawnClue, format: Format) -> Bool {
  is_large_type(drawn.heading, format) and every line in drawn.lines { is_large_type(line, format) }
}

// Whether a figure is this length, to within a thousandth of a point.
spec fn is_near(figure: Points, length: Int) -> Bool {
  -point < figure.units * point - 1000 * length < point
}

// Whether a lettering has a line's words, where the line is and in the type that it was measured
// in.
spec fn is_lettering_of(lettering: Lettering, line: Line, format: Format) -> Bool {
  lettering.text == line.text
    and lettering.font_size == format.smallest_type + line.style.extra
    and lettering.is_bold == line.style.is_bold
    and lettering.anchor == line.anchor
    and is_near(lettering.x, line.x)
    and is_near(lettering.y, line.y + lettering.font_size * point)
}

spec fn are_letterings_of(letterings: [Lettering], lines: [Line], format: Format) -> Bool {
  letterings.size == lines.size
    and every index, line in lines { is_lettering_of(letterings[index], line, format) }
}

spec fn is_in_place(drawn: DrawnTile, format: Format) -> Bool {
  is_near(drawn.x, drawn.tile.x)
    and is_near(drawn.y, drawn.tile.y)
    and is_near(drawn.side, (format.smallest_square + drawn.tile.extra) * millimeter)
    and match drawn.tile.label {
      some(line) => drawn.label is some(lettering) and is_lettering_of(lettering, line, format)
      none => drawn.label is none
    }
}

spec fn is_drawing_of(drawn: DrawnClue, set: SetClue, format: Format) -> Bool {
  is_near(drawn.x, set.spot.x)
    and is_near(drawn.y, set.spot.y)
    and are_letterings_of(drawn.lines, set.block.lines, format)
}

pub fn Drawing.new(format: Format, page: Page) -> Drawing {
  // No type or square is drawn below the minimum, even by rounding.
  claim every line in result.lines { is_large_type(line, format) }
  claim every clue in result.clues { is_large_clue(clue, format) }
  claim every tile in result.tiles { is_large_square(tile, format) }
  claim 0 <= 1000 * format.page().0 - result.width.units * point < point
  claim 0 <= 1000 * format.page().1 - result.height.units * point < point

  // None is left out, moved or resized.
  claim result.tiles.map(drawn => drawn.tile) == page.tiles
  claim every tile in result.tiles { is_in_place(tile, format) }
  claim every drawn in result.tiles { (drawn.ring is not none) == drawn.tile.is_circled }
  claim are_letterings_of(result.lines, page.lines, format) and result.clues.size == page.clues.size
  claim every index, set in page.clues { is_drawing_of(result.clues[index], set, format) }

  Drawing {
    width: Points.units(1000 * format.page().0 / point),
    height: Points.units(1000 * format.page().1 / point),
    tiles: page.tiles.map(tile => draw_tile(format, tile)),
    lines: page.lines.map(line => letter(format, line)),
    clues: page.clues.map(set => draw_clue(format, set)),
  }
}

// To the nearest thousandth, which will do for a position.
pub fn in_points(length: Int) -> Points {
  Points.units((2000 * length + point).floor_div(2 * point))
}

// The baseline is one em below the top of the line.
fn letter(format: Format, line: Line) -> Lettering {
  Lettering {
    x: in_points(line.x),
    y: in_points(line.y + format.em(line.style)),
    font_size: format.points(line.style),
    is_bold: line.style.is_bold,
    anchor: line.anchor,
    text: line.text,
  }
}

fn draw_tile(format: Format, tile: Tile) -> DrawnTile {
  side = format.square(tile.extra)

  // In its usual place, the dot would be on a circle's line.
  along = if tile.is_circled { side * 7 / 10 } else { side * 4 / 5 }
  dot = Dot {
    x: in_points(tile.x + along),
    y: in_points(tile.y + along),
    radius: in_points(side / 10),
  }

  DrawnTile {
    tile,
    x: in_points(tile.x),
    y: in_points(tile.y),
    side: Points.units((1000 * side).ceil_div(point)),
    ring: if tile.is_circled { ring_for(format, tile) } else { none },
    dot: if tile.is_shared { dot } else { none },
    label: tile.label.map(line => letter(format, line)),
  }
}

fn ring_for(format: Format, tile: Tile) -> Ring {
  side = format.square(tile.extra)
  Ring {
    x: in_points(tile.x + side / 2),
    y: in_points(tile.y + side / 2),
    radius: in_points(side * 9 / 20),
    thickness: in_points(side / 24),
    clearing: clearing_for(format, tile),
  }
}

// The corner that a number takes up and a little more, inside the square's own outline. A
// solution's letter needs none, since it's in the middle.
fn clearing_for(format: Format, tile: Tile) -> Clearing? {
  number = try tile.label
  if number.anchor == :middle { return none }
  (side, em) = (format.square(tile.extra), format.em(number.style))
  (left, top) = (tile.x + side / 40, tile.y + side / 40)
  right = number.x + measure.width(format, number.style, number.text) + em / 12
  Clearing {
    x: in_points(left),
    y: in_points(top),
    width: in_points(min(right, tile.x + side - side / 40) - left),
    height: in_points(number.y + em + em / 8 - top),
  }
}

fn draw_clue(format: Format, set: SetClue) -> DrawnClue {
  DrawnClue {
    clue: set.clue,
    x: in_points(set.spot.x),
    y: in_points(set.spot.y),
    heading: set.heading.map(line => letter(format, line)),
    lines: set.block.lines.map(line => letter(format, line)),
  }
}

test "a square is rounded up, and the page down" {
  // 14 mm is 39.68504 points, and 210 mm is 595.27559.
  drawing =
    Drawing(Format { smallest_square: 14 }, Page { tiles: [Tile { x: -1, y: 0, extra: 0 }] })
  expect "{drawing.tiles[0].side} {drawing.width} {drawing.tiles[0].x}" == "39.686 595.275 -0.008"
}
