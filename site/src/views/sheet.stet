// Draws one page of the book. The same drawing is shown on the screen and printed. Its unit is the
// point, so a font's size here is its size on paper.
import ../book/book { Book }
import ../book/draw { draw }
import ../book/page { Tile, side_of }
import ../layout/format { Format }
import ../layout/length { point }
import ../layout/marks { Line }
import ../puzzles/area { Square }

pub fn in_points(length: Int) -> Text { (F64(length) / F64(point)).to_fixed(3) }

// `on.point` says which clue the pointer is on, and the `lit` squares are colored.
pub view Sheet(book: Book, number: Int, lit: [Square] = [], on.point: Int?) {
  live page = draw(book, number)

  format = book.format
  (width, height) = format.page()

  <svg
    class="sheet"
    class.gray-blocks={format.has_gray_blocks}
    viewBox="0 0 {in_points(width)} {in_points(height)}"
    role="group"
    aria-label="Page {number}"
    data-page={number}
  >
    <g transform={moved(format.body_left(side_of(number)), format.body_top())}>
      for index, tile in @page.tiles key index {
        <TileShape
          format={format}
          tile={tile}
          is_lit={tile.square is some(square) and lit.has(square)}
        />
      }
      for index, it in @page.strokes key index {
        <line
          class={it.weight.name}
          x1={in_points(it.from.0)}
          y1={in_points(it.from.1)}
          x2={in_points(it.to.0)}
          y2={in_points(it.to.1)}
        />
      }
      for index, patch in @page.patches key index {
        <rect
          class="patch"
          class.this-part={patch.is_this_part}
          x={in_points(patch.x)}
          y={in_points(patch.y)}
          width={in_points(patch.width)}
          height={in_points(patch.height)}
        />
      }
      <g class="matter">
        for index, line in @page.lines key index { <Type format={format} line={line}/> }
      </g>
      for set in @page.clues key set.clue {
        <g transform={moved(set.spot.x, set.spot.y)}>
          if set.heading is some(line) {
            <g class="direction"><Type format={format} line={line}/></g>
          }
          <g class="clue" on.pointerenter={on.point(set.clue)} on.pointerleave={on.point(none)}>
            for index, line in set.block.lines key index { <Type format={format} line={line}/> }
          </g>
        </g>
      }
    </g>
  </svg>
}

fn moved(x: Int, y: Int) -> Text { "translate({in_points(x)} {in_points(y)})" }

view TileShape(format: Format, tile: Tile, is_lit: Bool) {
  side = format.square(tile.extra)

  <g class="tile {tile.fill.name}" class.shared={tile.is_shared} class.lit={is_lit}>
    <rect
      x={in_points(tile.x)}
      y={in_points(tile.y)}
      width={in_points(side)}
      height={in_points(side)}
    />
    if tile.is_shared {
      <circle
        cx={in_points(tile.x + side * 4 / 5)}
        cy={in_points(tile.y + side * 4 / 5)}
        r={in_points(side / 10)}
      />
    }
    if tile.label is some(line) { <Type format={format} line={line}/> }
  </g>
}

// Every word and number in the book is drawn here. The baseline is one em below the top of the
// line.
view Type(format: Format, line: Line) {
  <text
    x={in_points(line.x)}
    y={in_points(line.y + format.em(line.style))}
    font-size={format.points(line.style)}
    font-weight={if line.style.is_bold { "bold" } else { "normal" }}
    text-anchor={line.anchor.name}
  >
    {line.text}
  </text>
}
