// What the layout hands to whoever draws it.
import ../puzzles/area { Area }
import ./format { Format, Side, Style }
import ./measure { fits }

// A place on a spread, measured from the top left corner of one page's body.
pub data Spot { side: Side, x: Int, y: Int }

pub type Anchor = start | middle | end

// A line of type. `y` is the top of the line.
pub data Line { x: Int = 0, y: Int = 0, style: Style, text: Text, anchor: Anchor = :start }

// Whether all of a line is between these edges.
pub spec fn Line.is_within(
  self,
  format: Format,
  left: Int,
  top: Int,
  right: Int,
  bottom: Int,
) -> Bool {
  room = match @anchor {
    :start => right - @x
    :middle => 2 * min(@x - left, right - @x)
    :end => @x - left
  }

  left <= @x <= right
    and fits(format, @style, @text, room)
    and top <= @y
    and @y + format.line_height(@style) <= bottom
}

// Lines that stay together, each placed from the block's top left corner.
pub data Block { lines: List<Line> = [], height: Int = 0 }

pub fn Block.texts(self) -> List<Text> { @lines.map(line => line.text) }

pub spec fn Block.is_within(self, format: Format, width: Int) -> Bool {
  every line in @lines { line.is_within(format, 0, 0, width, @height) }
}

// Adds lines at the foot of the block.
pub fn Block.add(
  edit self,
  format: Format,
  style: Style,
  texts: [Text],
  x: Int = 0,
  anchor: Anchor = :start,
) {
  claim @texts() == (old self).texts() + texts
  claim @height - old @height
    == if texts.is_empty() { 0 } else { texts.size * format.line_height(style) }
  claim every line in @lines {
    (old @lines).has(line)
      or (line.x == x
        and line.style == style
        and line.anchor == anchor
        and texts.has(line.text)
        and old @height <= line.y <= @height - format.line_height(style))
  }

  for text in texts {
    @lines.push(Line { x, y: @height, style, text, anchor })
    @height += format.line_height(style)
  }
}

// The piece of a grid that's on one page.
pub data Pane { spot: Spot, area: Area }
