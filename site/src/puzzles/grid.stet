// Reads a pasted grid, and numbers it as crosswords are numbered.
import unicode
import ./area { Area, Square }

// No published crossword comes near this, and it keeps a stray paste from stalling the page.
pub const longest_side = 50

pub type Cell = block | blank | letter(Char)

pub table Direction | label: Str {
  across            | "Across"
  down              | "Down"
}

// A run of two or more white squares, where an answer is written.
pub data Entry { number: Int, direction: Direction, squares: List<Square> }

// For each row, `circles` has the columns that are circled.
pub type Grid { cells: List<List<Cell>>, circles: List<List<Int>> }
  claim every row in @cells { row.size == @cells[0].size }

pub spec fn Grid.is_white(self, row: Int, column: Int) -> Bool {
  0 <= row < @cells.size and 0 <= column < @cells[row].size and @cells[row][column] is not :block
}

spec fn Grid.is_white_after(self, start: Square, direction: Direction, distance: Int) -> Bool {
  match direction {
    :across => @is_white(start.row, start.column + distance)
    :down => @is_white(start.row + distance, start.column)
  }
}

// Whether two or more white squares run this way from here, with none just before them.
pub spec fn Grid.starts_run(self, start: Square, direction: Direction) -> Bool {
  not @is_white_after(start, direction, -1)
    and @is_white_after(start, direction, 0)
    and @is_white_after(start, direction, 1)
}

// Whether these are the white squares from `start` on, up to a black one or the edge.
spec fn Grid.is_run(self, squares: [Square], start: Square, direction: Direction) -> Bool {
  not @is_white_after(start, direction, squares.size) and every distance, square in squares {
    @is_white(square.row, square.column)
      and square.row == start.row + (if direction == :down { distance } else { 0 })
      and square.column == start.column + (if direction == :across { distance } else { 0 })
  }
}

pub spec fn Grid.is_entry(self, entry: Entry) -> Bool {
  entry.squares.size >= 2
    and @starts_run(entry.squares[0], entry.direction)
    and @is_run(entry.squares, entry.squares[0], entry.direction)
}

// Whether each run that starts at this square is among the entries.
pub spec fn Grid.has_runs_from(self, entries: [Entry], start: Square) -> Bool {
  (if @starts_run(start, :across) { has_entry_at(entries, start, :across) })
    and (if @starts_run(start, :down) { has_entry_at(entries, start, :down) })
}

spec fn has_entry_at(entries: [Entry], start: Square, direction: Direction) -> Bool {
  any entry in entries {
    entry.direction == direction and entry.squares.first() == start
  }
}

pub table BracketMistake | description: Str {
  unmatched              | "a bracket with no partner"
  nested                 | "brackets inside brackets"
  empty                  | "brackets with no square between them"
  around_block           | "a black square in brackets"
}

pub type GridProblem =
  | empty
  | too_large
  | ragged(row: Int, found: Int, expected: Int)
  | stray(row: Int, symbol: Char)
  | brackets(row: Int, mistake: BracketMistake)

pub fn GridProblem.message(self) -> Text {
  match self {
    :empty => "The grid is empty."
    :too_large => "A grid can have at most {longest_side} rows and {longest_side} columns."
    :ragged(row, found, expected) =>
      "Row {row} of the grid has {found.with_noun("square", "squares")}, but row 1 has {expected}."
    :stray(row, symbol) => "Row {row} of the grid has “{symbol}”, which isn't a letter, # or a dot."
    :brackets(row, mistake) => "Row {row} of the grid has {mistake.description}."
  }
}

const block_symbols = "#■█⬛*"
const blank_symbols = "_-?□⬜"

pub fn read(text: Str) -> Grid {
  rows = unicode.nfc(text).lines().map(symbols_of).filter(row => not row.is_empty())
  width = without_brackets(rows.first() else fail GridProblem.empty).size
  if rows.size > longest_side or width > longest_side { fail GridProblem.too_large }

  dot = meaning_of_dot(text)
  var cells = List<List<Cell>>(), circles = List<List<Int>>()
  for index, row in rows {
    var line = List<Cell>()
    for symbol in without_brackets(row) {
      line.push(cell_for(symbol, dot) else fail GridProblem.stray(index + 1, symbol))
    }

    circles.push(circled_columns(row, line, index + 1))
    if line.size != width { fail GridProblem.ragged(index + 1, line.size, width) }
    cells.push(line)
  }

  Grid { cells, circles }
}

fn without_brackets(symbols: [Char]) -> List<Char> { symbols.filter(it => it is not '(' | ')') }

// The columns that are between a row's brackets. A mistake gives the row's `number`.
fn circled_columns(symbols: [Char], cells: [Cell], number: Int) -> List<Int> {
  var columns = List<Int>(), column = 0, opening: Int? = none
  for symbol in symbols {
    match (symbol, opening) {
      ('(', none) => opening = column
      ('(', some(_)) => fail GridProblem.brackets(number, :nested)
      (')', none) => fail GridProblem.brackets(number, :unmatched)
      (')', some(start)) if start == column => fail GridProblem.brackets(number, :empty)
      (')', some(_)) => opening = none
      (_, none) => column += 1
      (_, some(_)) => {
        columns.push(column)
        column += 1
      }
    }
  }

  if opening is not none { fail GridProblem.brackets(number, :unmatched) }
  if columns.any(it => cells[it] is :block) { fail GridProblem.brackets(number, :around_block) }

  columns
}

// A spreadsheet or a word processor may have put space between the squares.
fn symbols_of(line: Str) -> List<Char> {
  var symbols = List<Char>()
  for word in unicode.words(line) {
    for symbol in word.chars {
      if not unicode.is_default_ignorable(symbol) { symbols.push(symbol) }
    }
  }

  symbols
}

// Across Lite writes a black square as a dot, and most people use one for an empty square.
fn meaning_of_dot(text: Str) -> Cell {
  var has_letters = false
  for symbol in text.chars {
    if block_symbols.contains("{symbol}") { return :blank }
    if unicode.is_letter(symbol) or blank_symbols.contains("{symbol}") { has_letters = true }
  }

  if has_letters { :block } else { :blank }
}

fn cell_for(symbol: Char, dot: Cell) -> Cell? {
  if symbol == '.' { return dot }
  if unicode.is_letter(symbol) { return Cell.letter(unicode.upper_char(symbol)) }
  if block_symbols.contains("{symbol}") { return Cell.block }
  if blank_symbols.contains("{symbol}") { return Cell.blank }
  none
}

// The line without its spaces, if it would make a row of this width, with or without brackets.
pub fn as_row(line: Str, width: Int) -> Text? {
  symbols = symbols_of(line)
  squares = without_brackets(symbols)
  if squares.size != width or squares.any(it => cell_for(it, :blank) is none) { return none }
  symbols.map(symbol => "{symbol}").join("")
}

pub fn Grid.area(self) -> Area {
  Area { top: 0, left: 0, bottom: @cells.size, right: @cells.first()?.size else 0 }
}

// Whatever lies outside the grid counts as black.
pub fn Grid.at(self, square: Square) -> Cell {
  claim (result is not :block) == @is_white(square.row, square.column)

  row = @cells.get(square.row) else return :block
  row.get(square.column) else :block
}

pub fn Grid.is_circled(self, square: Square) -> Bool {
  @circles.get(square.row) is some(columns) and columns.has(square.column)
}

pub fn Grid.has_circles(self) -> Bool { @circles.any(columns => not columns.is_empty()) }

// Whether every white square has its letter, so that there's a solution to print.
pub fn Grid.is_solved(self) -> Bool {
  claim result == every row in @cells {
    every cell in row { cell is :block | :letter(_) }
  }

  @cells.all(row => not row.has(:blank))
}

pub fn Grid.has_letters(self) -> Bool { @cells.any(row => row.any(cell => cell is :letter(_))) }

pub spec fn Grid.letters_in(self, squares: [Square]) -> [u8] {
  squares.flat_map(square => if @at(square) is :letter(letter) { "{letter}".bytes } else { [] })
}

pub fn Grid.spell(self, squares: [Square]) -> Text {
  claim result == @letters_in(squares)

  var word = ""
  for square in squares {
    if @at(square) is :letter(letter) { word.push_char(letter) }
  }

  word
}

// Whether there's a square at this position among these, and it's circled.
fn Grid.is_circled_at(self, squares: [Square], index: Int) -> Bool {
  squares.get(index) is some(square) and @is_circled(square)
}

// The letters in these squares, with each run of circled ones in round brackets.
pub spec fn Grid.bracketed_letters(self, squares: [Square]) -> [u8] {
  range_list(0, squares.size).flat_map(index => @bracketed_letter(squares, index))
}

spec fn Grid.bracketed_letter(self, squares: [Square], index: Int) -> [u8] {
  square = squares.get(index) else return []
  opens = @is_circled(square) and (index == 0 or not @is_circled(squares[index - 1]))
  closes =
    @is_circled(square) and (index == squares.size - 1 or not @is_circled(squares[index + 1]))
  (if opens { "(".bytes } else { [] })
    + @letters_in([square])
    + (if closes { ")".bytes } else { [] })
}

pub fn Grid.spell_with_brackets(self, squares: [Square]) -> Text {
  claim result == @bracketed_letters(squares)

  var word = ""
  for index, square in squares {
    if @is_circled(square) and not @is_circled_at(squares, index - 1) { word.add("(") }
    word.add(@spell([square]))
    if @is_circled(square) and not @is_circled_at(squares, index + 1) { word.add(")") }
  }

  word
}

// The entries in order of their numbers.
pub fn Grid.entries(self) -> List<Entry> {
  // Each entry is a whole run of white squares, and each such run is an entry.
  claim every entry in result { @is_entry(entry) }
  claim every start: Square { @has_runs_from(result, start) }

  var entries = List<Entry>(), number = 1
  squares = @area().squares()
  for index, square in squares {
    invariant every start in squares[..index] { @has_runs_from(entries, start) }

    found = entries.size
    if @entry_from(square, :across, number) is some(entry) { entries.push(entry) }
    if @entry_from(square, :down, number) is some(entry) { entries.push(entry) }
    if entries.size > found { number += 1 }
  }

  entries
}

fn Grid.entry_from(self, start: Square, direction: Direction, number: Int) -> Entry? {
  claim (result is not none) == @starts_run(start, direction)
  claim if result is some(entry) {
    @is_entry(entry) and entry.direction == direction and entry.squares.first() == start
  }

  if @at(step(start, direction, -1)) is not :block { return none }
  squares = @run_from(start, direction)
  prove if squares.size > 1 { @is_white(squares[1].row, squares[1].column) }
  if squares.size > 1 { Entry { number, direction, squares } } else { none }
}

// The squares that have a number.
pub fn Grid.numbers(self) -> Map<Square, Int> {
  Map.of(@entries(), entry => (entry.squares[0], entry.number))
}

fn Grid.run_from(self, start: Square, direction: Direction) -> List<Square> {
  claim @is_run(result, start, direction)

  var squares = List<Square>(), square = start
  while @at(square) is not :block {
    squares.push(square)
    square = step(square, direction, 1)
  }

  squares
}

fn step(square: Square, direction: Direction, distance: Int) -> Square {
  match direction {
    :across => Square { ..square, column: square.column + distance }
    :down => Square { ..square, row: square.row + distance }
  }
}
