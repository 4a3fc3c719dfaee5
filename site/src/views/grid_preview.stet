// The grid as it was understood, with its numbers, to check against the original.
import ../puzzles/grid { Grid }

pub view GridPreview(text: Str) {
  live read: Grid? = some(grid.read(text)) catch _ { none }

  cells = @read else return
  area = cells.area()

  <svg
    class="grid-preview"
    viewBox="-1 -1 {area.right * 20 + 2} {area.bottom * 20 + 2}"
    style.max-width="{area.right * 2}rem"
    role="img"
    aria-label="The grid as it was read, {area.right} by {area.bottom}"
  >
    for square in area.squares() key (square.row, square.column) {
      (x, y) = (square.column * 20, square.row * 20)
      <rect x={x} y={y} width="20" height="20" class.block={cells.at(square) is :block}/>
      is_circled = cells.is_circled(square)
      if is_circled { <circle class="ring" cx={x + 10} cy={y + 10} r="9.2"/> }
      if cells.at(square) is :letter(letter) {
        (right, down) = if is_circled { (10, 15) } else { (11, 17) }
        <text class="letter" x={x + right} y={y + down}>"{letter}"</text>
      }
    }
    for square, number in cells.numbers() key number {
      <text class="numeral" x={square.column * 20 + 1} y={square.row * 20 + 7}>"{number}"</text>
    }
  </svg>
}
