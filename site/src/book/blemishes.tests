// Looks over a book's pages for anything that runs into a margin or into something else.
import ../layout/format { Format }
import ../layout/marks { Line }
import ../layout/measure
import ../puzzles/collection { Draft }
import ../puzzles/made_up { clued_draft, grid_text }
import ../puzzles/puzzle { Puzzle }
import ../puzzles/sample
import ./book { Book }
import ./bound { book_of }
import ./draw { draw }
import ./front { PagesInFront }
import ./page { Page }

// The room that something takes up on a page.
pub data Ink { name: Text, left: Int, top: Int, right: Int, bottom: Int }

fn ink_of(format: Format, line: Line, x: Int, y: Int) -> Ink {
  width = measure.width(format, line.style, line.text)
  left = x + line.x - match line.anchor {
    :start => 0
    :middle => width / 2
    :end => width
  }

  top = y + line.y
  Ink {
    name: line.text,
    left,
    top,
    right: left + width,
    bottom: top + format.line_height(line.style),
  }
}

pub fn inks_on(format: Format, page: Page) -> List<Ink> {
  var inks = page.lines.map(line => ink_of(format, line, 0, 0))
  for set in page.clues {
    if set.heading is some(line) { inks.push(ink_of(format, line, set.spot.x, set.spot.y)) }
    inks.append(set.block.lines.map(line => ink_of(format, line, set.spot.x, set.spot.y)))
  }

  for tile in page.tiles {
    side = format.square(tile.extra)
    inks.push(Ink {
      name: "square",
      left: tile.x,
      top: tile.y,
      right: tile.x + side,
      bottom: tile.y + side,
    })
  }

  for it in page.patches.filter(patch => not patch.is_this_part) {
    inks.push(Ink {
      name: "map",
      left: it.x,
      top: it.y,
      right: it.x + it.width,
      bottom: it.y + it.height,
    })
  }

  inks.filter(ink => ink.left < ink.right).sorted_by(ink => ink.top)
}

// The clues on a page whose nearest heading, looking up their column, isn't their direction.
fn misheaded(puzzle: Puzzle, page: Page) -> List<Text> {
  page.clues.filter_map(set => {
    clue = puzzle.clues[set.clue]
    nearest = page.clues
      .filter(it => it.heading is not none and it.spot.x == set.spot.x and it.spot.y <= set.spot.y)
      .max_by(it => it.spot.y)
    if nearest?.heading?.text == clue.direction.label.upper_ascii() {
      none
    } else {
      some(clue.name)
    }
  })
}

// Whatever runs into a margin, into something else or out of its square, or lacks its heading.
pub fn blemishes(made: Book) -> List<Text> {
  format = made.format
  var found = List<Text>()
  for number in made.first_page()..=made.last_page() {
    page = draw(made, number)
    inks = inks_on(format, page)
    for index, ink in inks {
      if ink.left < 0
          or ink.top < 0
          or ink.right > format.body_width()
          or ink.bottom > format.body_height() {
        found.push("page {number}: {ink.name} is in the margin")
      }

      for other in inks[index + 1..] {
        if other.top >= ink.bottom { break }
        if other.left < ink.right and ink.left < other.right {
          found.push("page {number}: {ink.name} runs into {other.name}")
        }
      }
    }

    if made.puzzle_on(number) is some(puzzle) {
      names = misheaded(made.plans[puzzle].job.puzzle, page)
      found.append(names.map(name => "page {number}: {name} isn't under its heading"))
    }

    for tile in page.tiles {
      ink = ink_of(format, tile.label else continue, 0, 0)
      if ink.left < tile.x or ink.right > tile.x + format.square(tile.extra) {
        found.push("page {number}: {ink.name} is wider than its square")
      }
    }
  }

  found
}

test "the samples are printed cleanly on every paper, in small type and large" {
  format = Format { paper: each(:a5, :a4, :letter, :a3), smallest_type: each(12, 18, 28) }
  expect blemishes(book_of(sample.drafts(), format: format)) == []
}

test "they're printed cleanly where page numbers run to four figures" {
  format = each(Format {}, Format { paper: :a5, smallest_type: 28 })
  made = book_of(sample.drafts(), format: format, in_front: each(998, 999))
  expect blemishes(made) == []
}

pub type Length = Int where 2 <= it <= 18
pub type Words = Int where 1 <= it <= 12

test "any puzzle is printed cleanly in any format" (
  rows: Length,
  columns: Length,
  words: Words,
  title: Words,
  format: Format,
  in_front: PagesInFront,
) {
  set_time_limit(120s)
  if not format.is_usable() { return }
  text = grid_text(rows, columns, (row, column) => row > 0 and (row * row + 3 * column) % 5 == 0)
  made_up = Draft { ..clued_draft(text, words), title: "Wordsworth ".repeat(title) }
  expect blemishes(book_of([made_up], format: format, in_front: in_front)) == []
}
