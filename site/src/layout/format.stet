// The page and the minimums that the editor chose.
//
// No size of type or of square is stored anywhere in a book. It only stores how much larger than
// the minimum a thing is, which can't be negative, so a size that's too small can't be written
// down.
import json { Json }
import ./length { inch, millimeter, point }

// The whole numbers that a setting can have. Its type and its control both go by this.
pub data Limits { least: Int, most: Int }

pub const type_limits = Limits { least: 10, most: 48 }
pub const square_limits = Limits { least: 6, most: 30 }
pub const margin_limits = Limits { least: 5, most: 30 }
pub const page_limits = Limits { least: 100, most: 600 }

pub type TypePoints = Int where type_limits.least <= it <= type_limits.most
pub type SquareMillimeters = Int where square_limits.least <= it <= square_limits.most
pub type MarginMillimeters = Int where margin_limits.least <= it <= margin_limits.most
pub type PageMillimeters = Int where page_limits.least <= it <= page_limits.most

pub table Paper | label: Str {
  a5            | "A5 (148 × 210 mm)"
  b5            | "B5 (176 × 250 mm)"
  a4            | "A4 (210 × 297 mm)"
  a3            | "A3 (297 × 420 mm)"
  executive     | "Trade (7 × 10 in)"
  letter        | "US Letter (8½ × 11 in)"
  tabloid       | "Tabloid (11 × 17 in)"
  custom        | "Another size"
}

Paper is Json

pub data Format {
  paper: Paper = :a4,
  custom_width: PageMillimeters = 210,
  custom_height: PageMillimeters = 297,
  margin: MarginMillimeters = 12,
  smallest_type: TypePoints = 18,
  smallest_square: SquareMillimeters = 12,
  enlarges: Bool = true,
  may_cross_fold: Bool = true,
  has_bold_clues: Bool = false,
  has_gray_blocks: Bool = false,
}

pub Format is Json

// A kind of type. `extra` is how many points larger than the smallest it is.
pub data Style { extra: Size = 0, is_bold: Bool = false }

pub const plain = Style {}
pub const bold = Style { is_bold: true }

// The inner margin is wider by this much, since the binding hides some of it.
const binding = 4 * millimeter

pub type Side = left | right

pub fn Format.points(self, style: Style) -> Int {
  claim result >= @smallest_type

  @smallest_type + style.extra
}

// The side of a square, in millimeters, that's `extra` millimeters larger than the smallest.
pub fn Format.square_millimeters(self, extra: Size) -> Int {
  claim result >= @smallest_square

  @smallest_square + extra
}

pub fn Format.square(self, extra: Size) -> Int { @square_millimeters(extra) * millimeter }

// The size of the type, as a length.
pub fn Format.em(self, style: Style) -> Int { @points(style) * point }

// The points to add to the smallest type to bring it up to this length, if it's any smaller.
pub fn Format.extra_to_reach(self, em: Int) -> Size { Size(max(0, em / point - @smallest_type)) }

pub fn Format.line_height(self, style: Style) -> Int { @em(style) * 5 / 4 }

// The width and the height of a page.
pub fn Format.page(self) -> (Int, Int) {
  match @paper {
    :a5 => (148 * millimeter, 210 * millimeter)
    :b5 => (176 * millimeter, 250 * millimeter)
    :a4 => (210 * millimeter, 297 * millimeter)
    :a3 => (297 * millimeter, 420 * millimeter)
    :executive => (7 * inch, 10 * inch)
    :letter => (17 * inch / 2, 11 * inch)
    :tabloid => (11 * inch, 17 * inch)
    :custom => (@custom_width * millimeter, @custom_height * millimeter)
  }
}

// The body is the part of a page inside its margins. Everything is placed from its top left corner.
pub fn Format.body_width(self) -> Int { @page().0 - 2 * @margin * millimeter - binding }
pub fn Format.body_height(self) -> Int { @page().1 - 2 * @margin * millimeter }
pub fn Format.body_top(self) -> Int { @margin * millimeter }

pub fn Format.body_left(self, side: Side) -> Int {
  @margin * millimeter + if side == :right { binding } else { 0 }
}

// Whether a page holds enough of this type for a heading, a guide and a few short lines.
pub fn Format.is_usable(self) -> Bool {
  @body_width() >= 12 * @em(plain) and @body_height() >= 12 * @line_height(plain)
}

test "an A4 page has a body of 182 by 273 mm, set away from the binding" {
  format = Format {}
  expect (format.body_width(), format.body_height()) == (182 * millimeter, 273 * millimeter)
  expect (format.body_left(:left), format.body_left(:right)) == (12 * millimeter, 16 * millimeter)
}

test "a page can be too small for its type" {
  expect Format { paper: :a5, smallest_type: 28 }.is_usable()
  expect not Format { paper: :a5, smallest_type: 29 }.is_usable()
  expect not Format { paper: :custom, custom_height: 100 }.is_usable()
}
