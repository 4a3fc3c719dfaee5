// Places in a grid. Rows and columns count from 0, at the top left.

pub data Square { row: Int, column: Int }

// A rectangle of squares. It stops just short of `bottom` and `right`.
pub data Area { top: Int, left: Int, bottom: Int, right: Int }

pub fn Area.rows(self) -> Int { @bottom - @top }
pub fn Area.columns(self) -> Int { @right - @left }

pub fn Area.has(self, square: Square) -> Bool {
  @top <= square.row < @bottom and @left <= square.column < @right
}

pub fn Area.covers(self, other: Area) -> Bool {
  @top <= other.top and other.bottom <= @bottom and @left <= other.left and other.right <= @right
}

// The smallest area that covers both.
pub fn Area.joined(self, other: Area) -> Area {
  Area {
    top: min(@top, other.top),
    left: min(@left, other.left),
    bottom: max(@bottom, other.bottom),
    right: max(@right, other.right),
  }
}

// Its squares, in reading order.
pub fn Area.squares(self) -> List<Square> {
  claim every square: Square { result.has(square) == @has(square) }

  var squares = List<Square>()
  for row in @top..@bottom {
    for column in @left..@right { squares.push(Square { row, column }) }
  }

  squares
}

fn Square.area(self) -> Area {
  Area { top: @row, left: @column, bottom: @row + 1, right: @column + 1 }
}

// The smallest area that has all of these squares.
pub fn around(squares: [Square]) -> Area {
  require not squares.is_empty()
  claim every square in squares { result.has(square) }
  claim touches_each_side(squares, result)

  var area = squares[0].area()
  for square in squares { area = area.joined(square.area()) }

  area
}

pub spec fn touches_each_side(squares: [Square], area: Area) -> Bool {
  (any square in squares { square.row == area.top })
    and (any square in squares { square.row == area.bottom - 1 })
    and (any square in squares { square.column == area.left })
    and (any square in squares { square.column == area.right - 1 })
}

expect around([Square { row: 4, column: 1 }, Square { row: 2, column: 3 }])
  == Area { top: 2, left: 1, bottom: 5, right: 4 }
