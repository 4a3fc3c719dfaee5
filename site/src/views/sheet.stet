// Draws one page of the book. The same drawing is shown on the screen and printed. Its unit is the
// point, so a font's size here is its size on paper.
import ../book/book { Book }
import ../book/draw { draw }
import ../book/drawing { Drawing, DrawnTile, Lettering, Points, Ring, in_points }
import ../book/page { side_of }
import ../puzzles/area { Square }

// `on.point` says which clue has the pointer or the focus, and the `lit` squares are colored.
pub view Sheet(book: Book, number: Int, lit: [Square] = [], on.point: Int?) {
  live page = draw(book, number)
  live drawn = Drawing(book.format, @page)

  format = book.format

  <svg
    class="sheet"
    class.gray-blocks={format.has_gray_blocks}
    viewBox="0 0 {@drawn.width} {@drawn.height}"
    role="group"
    aria-label="Page {number}"
    data-page={number}
  >
    <g
      transform={moved(in_points(format.body_left(side_of(number))), in_points(format.body_top()))}
    >
      for index, it in @drawn.tiles key index {
        <TileShape drawn={it} is_lit={it.tile.square is some(square) and lit.has(square)}/>
      }
      for index, it in @page.strokes key index {
        <line
          class={it.weight.name}
          x1="{in_points(it.from.0)}"
          y1="{in_points(it.from.1)}"
          x2="{in_points(it.to.0)}"
          y2="{in_points(it.to.1)}"
        />
      }
      for index, patch in @page.patches key index {
        <rect
          class="patch"
          class.this-part={patch.is_this_part}
          x="{in_points(patch.x)}"
          y="{in_points(patch.y)}"
          width="{in_points(patch.width)}"
          height="{in_points(patch.height)}"
        />
      }
      <g class="matter">
        for index, line in @drawn.lines key index { <Type line={line}/> }
      </g>
      for set in @drawn.clues key set.clue {
        <g transform={moved(set.x, set.y)}>
          if set.heading is some(line) {
            <g class="direction"><Type line={line}/></g>
          }
          <g
            class="clue"
            tabindex="0"
            on.pointerenter={on.point(set.clue)}
            on.pointerleave={on.point(none)}
            on.focus={on.point(set.clue)}
            on.blur={on.point(none)}
          >
            for index, line in set.lines key index { <Type line={line}/> }
          </g>
        </g>
      }
    </g>
  </svg>
}

fn moved(x: Points, y: Points) -> Text { "translate({x} {y})" }

view TileShape(drawn: DrawnTile, is_lit: Bool) {
  <g class="tile {drawn.tile.fill.name}" class.shared={drawn.tile.is_shared} class.lit={is_lit}>
    <rect x="{drawn.x}" y="{drawn.y}" width="{drawn.side}" height="{drawn.side}"/>
    if drawn.ring is some(ring) { <RingShape ring={ring}/> }
    if drawn.dot is some(dot) { <circle cx="{dot.x}" cy="{dot.y}" r="{dot.radius}"/> }
    if drawn.label is some(line) { <Type line={line}/> }
  </g>
}

view RingShape(ring: Ring) {
  <circle
    class="ring"
    cx="{ring.x}"
    cy="{ring.y}"
    r="{ring.radius}"
    stroke-width="{ring.thickness}"
  />
  if ring.clearing is some(it) {
    <rect class="clearing" x="{it.x}" y="{it.y}" width="{it.width}" height="{it.height}"/>
  }
}

// Every word and number in the book is drawn here.
view Type(line: Lettering) {
  <text
    x="{line.x}"
    y="{line.y}"
    font-size={line.font_size}
    font-weight={if line.is_bold { "bold" } else { "normal" }}
    text-anchor={line.anchor.name}
  >
    {line.text}
  </text>
}
