// The grid as it was understood, with its numbers, to check against the original.
import ../puzzles/grid { Grid }

pub view GridPreview(text: Str) {
  live read: Grid? = some(grid.read(text)) catch _ { none }

  cells = @read else return
  area = cells.area()

  <svg
    class="grid-preview"
    viewBox="-1 -1 {area.right * 20 + 2} {area.bottom * 20 + 2}"
    style.max-width="{area.right * 2}rem"
    role="img"
    aria-label="The grid as it was read, {area.right} by {area.bottom}"
  >
    for square in area.squares() key (square.row, square.column) {
      (x, y) = (square.column * 20, square.row * 20)
      <rect x={x} y={y} width="20" height="20" class.block={cells.at(square) is :block}/>
      if cells.at(square) is :letter(letter) {
        <text class="letter" x={x + 11} y={y + 17}>"{letter}"</text>
      }
    }
    for square, number in cells.numbers() key number {
      <text class="numeral" x={square.column * 20 + 1} y={square.row * 20 + 7}>"{number}"</text>
    }
  </svg>
}
