// Where the book's lines end, when its words are long.
import ../layout/format { Format }
import ../layout/marks { Line }
import ../layout/plan { plan }
import ../puzzles/collection { Draft }
import ../puzzles/made_up { farm }
import ../puzzles/puzzle
import ../puzzles/sample
import ./book { Book }
import ./draw { draw }

const a5 = Format { paper: :a5, smallest_type: 24 }
const village = "Llanfairpwllgwyngyllgogerychwyrndrobwllllantysiliogogogoch"

fn book_of(drafts: [Draft], format: Format, title: Str = "Tests") -> Book {
  book.bind(format, title, drafts.map(draft => plan(puzzle.read(draft), format)), 0)
}

fn farm_with(clue: Str) -> Draft { Draft { ..farm, clues: farm.clues.replace("Mouser", clue) } }

fn texts(lines: [Line]) -> List<Text> { lines.map(line => line.text) }

// The lines of a clue of the book's first puzzle, without its number.
fn clue_lines(made: Book, clue: Int = 0) -> List<Line> {
  set = made.plans[0].parts.flat_map(part => part.clues).first_where(it => it.clue == clue)
  (set else panic("every clue is set")).block.lines[1..]
}

test "enlarging stops before it would break a word in a clue or a note" {
  made = book_of([farm_with("Telecommunications pet")], a5)
  expect texts(clue_lines(made)) == ["Telecommunications", "pet"]

  // With its number, the word takes 10.34 ems, and a line has 340 points.
  expect made.format.points(clue_lines(made)[0].style) == 32

  noted = book_of([Draft { ..farm, note: "Telecommunications’ pets" }], a5)
  expect texts(draw(noted, noted.listings[0].page).lines[2..]) == ["Telecommunications’", "pets"]
}

test "a word that's too wide breaks after its own hyphens" {
  made = book_of([Draft { ..farm, explanation: "Saturday-morning-television-programmes" }], a5)
  expect made.pieces.flat_map(piece => texts(piece.explanation.lines))
    == ["Saturday-morning-television-", "programmes"]

  jumbo = sample.drafts()[3]
  clues = jumbo.clues.replace("Pink cartoon", "Saturday-morning-television")
  expect texts(clue_lines(book_of([Draft { ..jumbo, clues }], Format {}), clue: 2))
    == ["Saturday-morning-", "television cat (7)"]
}

test "a piece that's still too wide is cut, with a hyphen" {
  lines = texts(clue_lines(book_of([farm_with("{village} pet")], a5)))
  expect lines.size > 2 and lines[..lines.size - 1].all(line => line.ends_with("-"))
  expect lines.map(line => line.trim_suffix("-")).join("") == "{village} pet"
}

test "the samples keep their pages" {
  made = book_of(sample.drafts(), Format {})
  expect made.page_count() == 23 and made.listings.map(it => it.page) == [4, 6, 8, 12, 16]
}
