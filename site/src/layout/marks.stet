// What the layout hands to whoever draws it.
import ../puzzles/area { Area }
import ./format { Format, Side, Style }

// A place on a spread, measured from the top left corner of one page's body.
pub data Spot { side: Side, x: Int, y: Int }

pub type Anchor = start | middle | end

// A line of type. `y` is the top of the line.
pub data Line { x: Int = 0, y: Int = 0, style: Style, text: Text, anchor: Anchor = :start }

// Lines that stay together, each placed from the block's top left corner.
pub data Block { lines: List<Line> = [], height: Int = 0 }

// Adds lines at the foot of the block.
pub fn Block.add(
  edit self,
  format: Format,
  style: Style,
  texts: [Text],
  x: Int = 0,
  anchor: Anchor = :start,
) {
  for text in texts {
    @lines.push(Line { x, y: @height, style, text, anchor })
    @height += format.line_height(style)
  }
}

// The piece of a grid that's on one page.
pub data Pane { spot: Spot, area: Area }
