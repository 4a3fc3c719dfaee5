// Reads a pasted grid, and numbers it as crosswords are numbered.
import unicode
import ./area { Area, Square }

// No published crossword comes near this, and it keeps a stray paste from stalling the page.
pub const longest_side = 50

pub type Cell = block | blank | letter(Char)

pub table Direction | label: Str {
  across            | "Across"
  down              | "Down"
}

// A run of two or more white squares, where an answer is written.
pub data Entry { number: Int, direction: Direction, squares: List<Square> }

pub type Grid { cells: List<List<Cell>> }

pub type GridProblem =
  | empty
  | too_large
  | ragged(row: Int, found: Int, expected: Int)
  | stray(row: Int, symbol: Char)

pub fn GridProblem.message(self) -> Text {
  match self {
    :empty => "The grid is empty."
    :too_large => "A grid can have at most {longest_side} rows and {longest_side} columns."
    :ragged(row, found, expected) =>
      "Row {row} of the grid has {found.with_noun("square", "squares")}, but row 1 has {expected}."
    :stray(row, symbol) => "Row {row} of the grid has “{symbol}”, which isn't a letter, # or a dot."
  }
}

const block_symbols = "#■█⬛*"
const blank_symbols = "_-?□⬜"

pub fn read(text: Str) -> Grid {
  rows = unicode.nfc(text).lines().map(symbols_of).filter(row => not row.is_empty())
  first = rows.first() else fail GridProblem.empty
  if rows.size > longest_side or first.size > longest_side { fail GridProblem.too_large }

  dot = meaning_of_dot(text)
  var cells = List<List<Cell>>()
  for index, row in rows {
    var line = List<Cell>()
    for symbol in row {
      line.push(cell_for(symbol, dot) else fail GridProblem.stray(index + 1, symbol))
    }

    if row.size != first.size { fail GridProblem.ragged(index + 1, row.size, first.size) }
    cells.push(line)
  }

  Grid { cells }
}

// A spreadsheet or a word processor may have put space between the squares.
fn symbols_of(line: Str) -> List<Char> {
  var symbols = List<Char>()
  for word in unicode.words(line) {
    for symbol in word.chars {
      if not unicode.is_default_ignorable(symbol) { symbols.push(symbol) }
    }
  }

  symbols
}

// Across Lite writes a black square as a dot, and most people use one for an empty square.
fn meaning_of_dot(text: Str) -> Cell {
  var has_letters = false
  for symbol in text.chars {
    if block_symbols.contains("{symbol}") { return :blank }
    if unicode.is_letter(symbol) or blank_symbols.contains("{symbol}") { has_letters = true }
  }

  if has_letters { :block } else { :blank }
}

fn cell_for(symbol: Char, dot: Cell) -> Cell? {
  if symbol == '.' { return dot }
  if unicode.is_letter(symbol) { return Cell.letter(unicode.upper_char(symbol)) }
  if block_symbols.contains("{symbol}") { return Cell.block }
  if blank_symbols.contains("{symbol}") { return Cell.blank }
  none
}

pub fn Grid.area(self) -> Area {
  Area { top: 0, left: 0, bottom: @cells.size, right: @cells.first()?.size else 0 }
}

// Whatever lies outside the grid counts as black.
pub fn Grid.at(self, square: Square) -> Cell {
  row = @cells.get(square.row) else return :block
  row.get(square.column) else :block
}

// Whether every white square has its letter, so that there's a solution to print.
pub fn Grid.is_solved(self) -> Bool { @cells.all(row => not row.has(:blank)) }

pub fn Grid.has_letters(self) -> Bool { @cells.any(row => row.any(cell => cell is :letter(_))) }

pub fn Grid.spell(self, squares: [Square]) -> Text {
  var word = ""
  for square in squares {
    if @at(square) is :letter(letter) { word.push_char(letter) }
  }

  word
}

// The entries in order of their numbers.
pub fn Grid.entries(self) -> List<Entry> {
  var entries = List<Entry>(), number = 1
  for square in @area().squares() {
    found = entries.size
    for direction in Direction.all {
      if @at(step(square, direction, -1)) is not :block { continue }
      squares = @run_from(square, direction)
      if squares.size > 1 { entries.push(Entry { number, direction, squares }) }
    }

    if entries.size > found { number += 1 }
  }

  entries
}

// The squares that have a number.
pub fn Grid.numbers(self) -> Map<Square, Int> {
  Map.of(@entries(), entry => (entry.squares[0], entry.number))
}

fn Grid.run_from(self, start: Square, direction: Direction) -> List<Square> {
  var squares = List<Square>(), square = start
  while @at(square) is not :block {
    squares.push(square)
    square = step(square, direction, 1)
  }

  squares
}

fn step(square: Square, direction: Direction, distance: Int) -> Square {
  match direction {
    :across => Square { ..square, column: square.column + distance }
    :down => Square { ..square, row: square.row + distance }
  }
}
