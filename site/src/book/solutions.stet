// Lays out the solutions. They keep the same minimums as the puzzles, so a grid that's too large
// for a page isn't shrunk. Its answers are listed instead.
import ../layout/format { Format, bold, plain }
import ../layout/furniture
import ../layout/galley
import ../layout/marks { Block, Line }
import ../layout/measure
import ../layout/shortening
import ../layout/spelling { bare, spell_all }
import ../layout/wrapping
import ../puzzles/grid { Direction, Entry }
import ../puzzles/puzzle { Puzzle }
import ./stack { Stack }

// What goes just below a piece's heading. The filled grid's squares are `extra` millimeters larger
// than the smallest.
pub type Content = grid(extra: Size) | answers(Block) | explanation(Block)

// A solution, or as much of one as goes under one heading. `puzzle` is a position among the book's.
pub data Piece { puzzle: Int, page: Int, y: Int, heading: Block, content: Content }

// One line of a list of answers. A line that carries on a long answer has no number.
data Row { number: Text, letters: Text }

const most_columns = 4

// Whether these pieces have the filled grid, or else every entry's number and letters, in order.
pub spec fn give_solution(pieces: [Piece], puzzle: Puzzle) -> Bool {
  not pieces.is_empty()
    and (pieces[0].content is :grid(_)
      or answers_in(pieces) == answer_list(puzzle, :across) + answer_list(puzzle, :down))
}

// Whether these pieces have all of the explanation, in order.
pub spec fn give_explanation(pieces: [Piece], puzzle: Puzzle) -> Bool {
  spell_all(explanation_in(pieces), puzzle.theme.explanation)
}

spec fn explanation_in(pieces: [Piece]) -> [Text] {
  pieces.flat_map(piece => explanation_lines(piece))
}

spec fn explanation_lines(piece: Piece) -> [Text] {
  if piece.content is :explanation(block) { block.texts() } else { [] }
}

spec fn answer_list(puzzle: Puzzle, direction: Direction) -> [u8] {
  puzzle.entries
    .filter(entry => entry.direction == direction)
    .flat_map(entry => answer_text(puzzle, entry))
}

spec fn answer_text(puzzle: Puzzle, entry: Entry) -> [u8] {
  bare("{entry.number}") + bare(puzzle.grid.bracketed_letters(entry.squares))
}

spec fn letters_of(block: Block) -> [u8] { block.texts().flat_map(line => bare(line)) }

spec fn answers_in(pieces: [Piece]) -> [u8] {
  pieces.flat_map(piece => if piece.content is :answers(block) { letters_of(block) } else { [] })
}

spec fn letters_in(rows: [Row]) -> [u8] {
  rows.flat_map(row => bare(row.number) + bare(row.letters))
}

pub spec fn names_page(heading: Block, page: Int) -> Bool {
  opaque

  letters_of(heading).ends_with(bare("page {page}"))
}

// Whether any grid or answers are under a heading that gives the puzzle's page.
pub spec fn is_headed(piece: Piece, page: Int) -> Bool {
  if piece.content is :grid(_) | :answers(_) { names_page(piece.heading, page) }
}

// Whether the pieces are all on pages `first` to `last`, with the earliest first and the latest
// last.
pub spec fn run_between(pieces: [Piece], first: Int, last: Int) -> Bool {
  first <= last and every piece in pieces {
    first <= pieces[0].page <= piece.page <= pieces[pieces.size - 1].page <= last
  }
}

// `puzzle_page` is where the puzzle itself begins, which its heading mentions.
pub fn lay_out(
  edit stack: Stack,
  format: Format,
  puzzle: Puzzle,
  position: Int,
  puzzle_page: Int,
) -> List<Piece> {
  claim run_between(result, old stack.page, stack.page)
  claim give_solution(result, puzzle) and give_explanation(result, puzzle)
  claim every piece in result { piece.puzzle == position and is_headed(piece, puzzle_page) }

  solution = solve(edit stack, format, puzzle, position, puzzle_page)
  lines = wrapping.wrap_all(format, plain, puzzle.theme.explanation, format.body_width())
  heading = heading_for(format, puzzle.title, "Explanation, from ", puzzle_page)
  solution + explain(edit stack, format, lines, heading, position)
}

// The filled grid, or else the lists of answers.
fn solve(
  edit stack: Stack,
  format: Format,
  puzzle: Puzzle,
  position: Int,
  puzzle_page: Int,
) -> List<Piece> {
  claim run_between(result, old stack.page, stack.page) and give_solution(result, puzzle)
  claim every piece in result {
    piece.puzzle == position
      and names_page(piece.heading, puzzle_page)
      and piece.content is :grid(_) | :answers(_)
  }

  block = heading_for(format, puzzle.title, "Puzzle on ", puzzle_page)
  extra = furniture.growth_for_letters(format, puzzle.grid.has_circles())
  side = format.square(extra)
  height = block.height + puzzle.grid.area().rows() * side
  if height > stack.page_height() or puzzle.grid.area().columns() * side > format.body_width() {
    across = heading_for(format, puzzle.title, "Across, from ", puzzle_page)
    down = heading_for(format, puzzle.title, "Down, from ", puzzle_page)
    first = list_answers(edit stack, format, answers_of(puzzle, :across), across, position)
    return first + list_answers(edit stack, format, answers_of(puzzle, :down), down, position)
  }

  stack.make_room(height)
  piece = Piece {
    puzzle: position,
    page: stack.page,
    y: stack.y,
    heading: block,
    content: :grid(extra),
  }

  stack.advance(height + format.line_height(plain))
  [piece]
}

// Runs an explanation on from its solution. It only needs its `title` on a page of its own.
fn explain(
  edit stack: Stack,
  format: Format,
  lines: [Text],
  title: Block,
  position: Int,
) -> List<Piece> {
  claim run_between(result, old stack.page, stack.page)
  claim explanation_in(result) == lines
  claim every piece in result {
    piece.puzzle == position and piece.content is :explanation(_)
  }

  leading = format.line_height(plain)
  var pieces = List<Piece>(), done = 0
  while done < lines.size {
    is_turned = stack.room() < leading
    if is_turned { stack.turn_page() }
    heading = if is_turned { title } else { Block {} }
    shown = lines[done..min(lines.size, done + (stack.room() - heading.height) / leading)]
    var block = Block {}
    block.add(format, plain, shown)
    pieces.push(Piece {
      puzzle: position,
      page: stack.page,
      y: stack.y,
      heading,
      content: :explanation(block),
    })

    stack.advance(heading.height + block.height + leading)
    done += shown.size
  }

  pieces
}

fn heading_for(format: Format, title: Str, lead: Str, page: Int) -> Block {
  claim names_page(result, page)

  reference = "page {page}"
  detail = wrapping.wrap(format, plain, lead + reference, format.body_width())
  prove detail.flat_map(line => bare(line)) == bare(lead) + bare(reference)
  var block = Block {}
  block.add(format, bold, shortening.abridge(format, bold, title, format.body_width(), 2))
  block.add(format, plain, detail)
  block.height += furniture.gap(format) / 2
  block
}

fn answers_of(puzzle: Puzzle, direction: Direction) -> List<Row> {
  claim letters_in(result) == answer_list(puzzle, direction)
  claim if puzzle.entries[0].direction == direction { not result.is_empty() }

  entries = puzzle.entries.filter(entry => entry.direction == direction)
  var rows = List<Row>()
  for index, entry in entries {
    invariant letters_in(rows) == entries[..index].flat_map(it => answer_text(puzzle, it))

    rows.push(Row {
      number: "{entry.number}",
      letters: puzzle.grid.spell_with_brackets(entry.squares),
    })
  }

  rows
}

spec fn is_list(piece: Piece, position: Int, title: Block) -> Bool {
  piece.puzzle == position and piece.heading == title and piece.content is :answers(_)
}

// Runs the answers down as many columns as they leave room for. A list is only split if it's longer
// than a page, and then its heading is repeated.
fn list_answers(
  edit stack: Stack,
  format: Format,
  answers: [Row],
  title: Block,
  position: Int,
) -> List<Piece> {
  claim run_between(result, old stack.page, stack.page)
  claim answers_in(result) == letters_in(answers) and result.is_empty() == answers.is_empty()
  claim every piece in result { is_list(piece, position, title) }

  number_width = answers.map(row => measure.width(format, bold, row.number)).max() else return []
  indent = number_width + format.em(plain) / 2
  rows = broken(answers, format, format.body_width() - indent)
  widest = rows.map(row => measure.width(format, plain, row.letters)).max() else 0
  gap = galley.column_gap(format)
  columns = ((format.body_width() + gap) / (indent + widest + gap)).clamp(1, most_columns)
  pitch = galley.column_width(format, columns) + gap
  leading = format.line_height(plain)

  var pieces = List<Piece>(), done = 0
  while done < rows.size {
    invariant 0 <= done <= rows.size and answers_in(pieces) == letters_in(rows[..done])
    invariant run_between(pieces, old stack.page, stack.page)
      and (done == 0 or not pieces.is_empty())
    invariant every piece in pieces { is_list(piece, position, title) }

    wanted = (rows.size - done).ceil_div(columns)
    stack.make_room(min(title.height + wanted * leading, stack.page_height()))
    depth = min(wanted, (stack.room() - title.height) / leading)
    shown = rows[done..min(rows.size, done + depth * columns)]
    var block = Block { height: depth * leading }
    for index, row in shown {
      invariant letters_of(block) == letters_in(shown[..index])

      (x, y) = (index / depth * pitch, index % depth * leading)
      block.lines.push(Line { x: x + number_width, y, style: bold, text: row.number, anchor: :end })
      block.lines.push(Line { x: x + indent, y, style: plain, text: row.letters })
    }

    prove rows[..done + shown.size] == rows[..done] + shown
    pieces.push(Piece {
      puzzle: position,
      page: stack.page,
      y: stack.y,
      heading: title,
      content: :answers(block),
    })

    stack.advance(title.height + block.height + leading)
    done += shown.size
  }

  pieces
}

fn broken(answers: [Row], format: Format, room: Int) -> List<Row> {
  claim letters_in(result) == letters_in(answers) and result.size >= answers.size

  var rows = List<Row>()
  for answer in answers { rows.append(rows_for(answer, format, room)) }

  rows
}

fn rows_for(answer: Row, format: Format, room: Int) -> List<Row> {
  claim letters_in(result) == letters_in([answer]) and not result.is_empty()

  lines = wrapping.wrap(format, plain, answer.letters, room)
  rest = lines[1..].map(letters => Row { number: "", letters })
  prove letters_in(rest) == lines[1..].flat_map(line => bare(line))
  prove lines == [lines[0]] + lines[1..]
  [Row { ..answer, letters: lines[0] }] + rest
}
