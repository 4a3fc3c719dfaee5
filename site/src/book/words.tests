// Where the book's lines end, when its words are long.
import ../layout/format { Format, Style }
import ../layout/furniture
import ../layout/galley
import ../layout/marks { Line }
import ../layout/measure
import ../puzzles/collection { Draft }
import ../puzzles/made_up { farm, farm_with }
import ../puzzles/sample
import ./book { Book }
import ./bound { answer_lines, book_of, words_on }
import ./draw { draw }

const a5 = Format { paper: :a5, smallest_type: 24 }
const village = "Llanfairpwllgwyngyllgogerychwyrndrobwllllantysiliogogogoch"

fn texts(lines: [Line]) -> List<Text> { lines.map(line => line.text) }

// The lines of a clue of the book's first puzzle, without its number.
fn clue_lines(made: Book, clue: Int = 0) -> List<Line> {
  set = made.plans[0].parts.flat_map(part => part.clues).first_where(it => it.clue == clue)
  (set else panic("every clue is set")).block.lines[1..]
}

fn explanation_lines(made: Book) -> List<Line> {
  made.pieces.flat_map(piece => if piece.content is :explanation(block) { block.lines } else { [] })
}

test "enlarging stops before it would break a word in a clue or a note" {
  made = book_of([farm_with("Mouser", "Telecommunications pet")], format: a5)
  expect texts(clue_lines(made)) == ["Telecommunications", "pet"]

  // With its number, the word takes 10.34 ems, and a line has 340 points.
  expect made.format.points(clue_lines(made)[0].style) == 32

  noted = book_of([Draft { ..farm, note: "Telecommunications’ pets" }], format: a5)
  expect words_on(draw(noted, noted.listings[0].page))[2..] == ["Telecommunications’", "pets"]
}

test "a word that's too wide breaks after its own hyphens" {
  made =
    book_of([Draft { ..farm, explanation: "Saturday-morning-television-programmes" }], format: a5)
  expect texts(explanation_lines(made)) == ["Saturday-morning-television-", "programmes"]

  jumbo = sample.drafts()[3]
  clues = jumbo.clues.replace("Pink cartoon", "Saturday-morning-television")
  expect texts(clue_lines(book_of([Draft { ..jumbo, clues }]), clue: 2))
    == ["Saturday-morning-", "television cat (7)"]
}

test "a piece that's still too wide is cut, with a hyphen" {
  lines = texts(clue_lines(book_of([farm_with("Mouser", "{village} pet")], format: a5)))
  expect lines.size > 2 and lines[..lines.size - 1].all(line => line.ends_with("-"))
  expect lines.map(line => line.trim_suffix("-")).join("") == "{village} pet"
}

test "the samples keep their pages" {
  made = book_of(sample.drafts())
  expect made.page_count() == 23 and made.listings.map(it => it.page) == [4, 6, 8, 12, 16]
}

// What's wrong with how these lines break the text, if the `room` for them at the smallest type is
// this. Only lines that `may_stop_short` can end with an ellipsis in place of the rest.
fn bad_breaks(
  lines: [Line],
  text: Str,
  format: Format,
  room: Int,
  may_stop_short: Bool = false,
) -> List<Text> {
  style = Style { is_bold: lines[0].style.is_bold }
  var faults = List<Text>(), at = 0
  for line in lines {
    shown = if may_stop_short { line.text.trim_suffix("…") } else { line.text[..] }
    is_cut = not text[at..].starts_with(shown)
    own = if is_cut { shown.trim_suffix("-") } else { shown }
    if not text[at..].starts_with(own) { return ["“{line.text}” isn't what comes next"] }

    at += own.size
    (before, after) = (text[..at], text[at..])
    if after.is_empty() or after.starts_with(" ") {
      if is_cut { faults.push("“{line.text}” has a hyphen after a whole word") }
      at = min(at + 1, text.size)
    } else if not shown.ends_with("-") {
      faults.push("“{line.text}” ends inside a word")
    } else if after.starts_with("-") {
      faults.push("“{line.text}” leaves a hyphen to begin the next line")
    } else {
      start = before.split(' ').list().last() else ""
      word = "{start}{after.cut(' ').0}"
      (end, more) = after.cut(' ').0.cut('-')
      piece = "{start.split('-').list().last() else ""}{end}{if more is none { "" } else { "-" }}"
      broken = if is_cut { piece } else { word }
      if measure.width(format, style, broken + line.text[shown.size..]) <= room {
        faults.push("“{line.text}” breaks “{broken}”, which has room")
      }
    }

    if shown != line.text { return faults }
  }

  if at < text.size { faults.push("“{text[at..]}” is lost") }
  faults
}

type Letters = Int where 1 <= it <= 45

// A word is one piece, or several that are joined by hyphens.
data Word { first: Letters, second: Letters?, third: Letters? }

fn Word.text(self) -> Text {
  [some(@first), @second, @third]
    .filter_map(size => village[..try size].replace("L", "W"))
    .join("-")
}

type Box = clue | setter | note | explanation | title | book_title

test "in any box, a word is only broken if the smallest type has no room for it, and at a hyphen" (
  first: Word,
  second: Word?,
  third: Word?,
  format: Format,
) {
  set_time_limit(120s)
  if not format.is_usable() { return }
  text = [some(first), second, third].filter_map(word => word?.text()).join(" ")
  for box in Box.all {
    draft = match box {
      :clue => farm_with("Mouser", text)
      :setter => Draft { ..farm, setter: text }
      :note => Draft { ..farm, note: text }
      :explanation => Draft { ..farm, explanation: text }
      :title => Draft { ..farm, title: text }
      :book_title => farm
    }

    made = book_of([draft], format: format, title: text)
    if made.plans.is_empty() { continue }
    page = draw(made, made.listings[0].page).lines[1..]
    width = format.body_width()
    expect [] == match box {
      :clue => {
        smallest = book_of([draft], format: Format { ..format, enlarges: false })
        part = smallest.plans[0].parts[smallest.plans[0].part_of[0]]
        column = galley.column_width(format, part.arrangement.columns)
        bad_breaks(clue_lines(made), text, format, column - clue_lines(smallest)[0].x)
      }
      :setter => bad_breaks(made.plans[0].job.preamble.lines, "By {text}", format, width)
      :note => bad_breaks(made.plans[0].job.preamble.lines, text, format, width)
      :explanation => bad_breaks(explanation_lines(made), text, format, width)
      :title => {
        heading = page.filter(line => line.anchor == :end)
        over_solution = made.pieces[0].heading.lines.filter(line => line.style.is_bold)
        bad_breaks(heading, text, format, furniture.heading_width(format), may_stop_short: true)
          + bad_breaks(over_solution, text, format, width, may_stop_short: true)
      }
      :book_title => {
        cover = draw(made, 1).lines.filter(line => line.style.is_bold)
        bad_breaks(cover, text, format, width, may_stop_short: true)
      }
    }
  }
}

test "a long answer in a list of solutions is only broken at a hyphen" {
  answer = "WOW".repeat(6)[..each(13..=16)]
  made = book_of([Draft { grid: answer, clues: "1a Village" }], format: a5)
  rows = answer_lines(made.pieces).filter(line => not line.style.is_bold)
  expect bad_breaks(rows, answer, a5, a5.body_width() - rows[0].x) == []
}
