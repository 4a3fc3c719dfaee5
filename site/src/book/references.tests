// Follows the page numbers that are printed in a book, as a solver would. The claims allow a line
// to be cut short, and stop before the wording of guides and headings, so these read the drawn
// words.
import ../layout/format { Format }
import ../puzzles/area { Square }
import ../puzzles/collection { Draft }
import ../puzzles/made_up { clue_text, grid_text }
import ./bound { words_on }
import ./draw { draw }
import ./edition { publish }
import ./front { PagesInFront }
import ./page { Page }

type Length = Int where 2 <= it <= 14
type Words = Int where 1 <= it <= 4
data Sketch { rows: Length, columns: Length, words: Words, is_solved: Bool }

fn draft_for(title: Str, sketch: Sketch) -> Draft {
  letters = grid_text(sketch.rows, sketch.columns, (row, column) => (row + 2 * column) % 5 == 4)
  grid = if sketch.is_solved { letters } else { letters.replace("A", "_") }
  Draft { title, grid, clues: clue_text(grid, sketch.words) }
}

fn numbers_in(text: Str) -> List<Int> {
  text.bytes.split_where(byte => not byte.is_digit()).filter_map(digits => digits.to_int())
}

// The squares that are left white on the spread that begins at this page.
fn open_squares(pages: [Page], left: Int) -> List<Square> {
  (pages[left].tiles + pages[left + 1].tiles)
    .filter(tile => tile.fill == :white)
    .filter_map(tile => tile.square)
}

// Returns how many spreads of puzzles it checked.
fn check_book(format: Format, drafts: [Draft], in_front: PagesInFront = 0) -> Int {
  edition = publish(format, "Tests", drafts, pages_in_front: in_front)
  ours = List.filled_by(
    edition.book.page_count(),
    at => draw(edition.book, edition.book.first_page() + at),
  )

  // This is the finished volume, with a page 0 so that each page's position is its number.
  pages = List.filled(1 + in_front, Page {}) + ours
  for number, page in pages {
    if words_on(page).first()?.to_int() is some(printed) { expect printed == number }
  }

  expect pages.flat_map(words_on).filter(text => text.contains("…")) == []
  var checked = 0
  for at, draft in drafts {
    lefts = List
      .filled_by(pages.size, number => number)
      .filter(number => words_on(pages[number]).starts_with(["{number}", draft.title]))
    expect lefts.is_empty() == (edition.verdicts[at] is :unfit(_, _))
    if lefts.is_empty() { continue }
    expect lefts.all(number => number % 2 == 0)
    check_puzzle(pages, draft, lefts)
    checked += lefts.size
  }

  checked
}

// `lefts` are the pages that have the puzzle's title at the top.
fn check_puzzle(pages: [Page], draft: Draft, lefts: [Int]) {
  solution = pages.find_where(
    page => words_on(page).get(1) == "Solutions" and words_on(page).has(draft.title)
  )
  expect (solution is none) == draft.grid.contains("_")
  if solution is some(number) {
    expect numbers_in(after(draft.title, words_on(pages[number])).join(" "))[0] == lefts[0]
  }

  entry = after(draft.title, pages.flat_map(words_on))
  parts = if lefts.size > 1 { "In {lefts.size} parts. " } else { "" }
  note = if solution is some(number) { "Solution on page {number}" } else { "No solution given" }
  expect entry[0] == "{lefts[0]}" and entry[1].trim_prefix(parts) == note

  for part, left in lefts {
    heading = words_on(pages[left + 1])[1].replace(": p.", " on page")
    if lefts.size == 1 {
      expect heading == if solution is none { "" } else { note }
    } else {
      expect heading.trim_suffix(" · {note}") == "Part {part + 1} of {lefts.size}"
      check_guide(pages, left, lefts)
    }
  }
}

fn after(title: Text, texts: [Text]) -> List<Text> {
  texts[(texts.find(title) else panic("the title isn't there")) + 1..]
}

fn check_guide(pages: [Page], left: Int, lefts: [Int]) {
  own = open_squares(pages, left)
  others =
    lefts.filter(other => other != left and open_squares(pages, other).any(it => own.has(it)))
  elsewhere = others.flat_map(other => open_squares(pages, other))
  dotted = (pages[left].tiles + pages[left + 1].tiles).filter(tile => tile.is_shared)
  expect dotted.filter_map(tile => tile.square) == own.filter(it => elsewhere.has(it))

  guide = words_on(pages[left])[3..].join(" ")
  if guide.contains("(page") {
    expect numbers_in(guide).chunks(2).map(it => (lefts[it[0] - 1], it[1]))
      == others.map(it => (it, it))
  } else if guide.contains("pages") and guide.contains(" to ") {
    expect numbers_in(guide) == [others[0], others[others.size - 1]]
  } else {
    expect numbers_in(guide) == others
  }
}

test "in any book, the contents, the headings and the guides lead to the right pages" (
  first: Sketch,
  second: Sketch,
  format: Format,
  in_front: PagesInFront,
) {
  set_time_limit(120s)
  if not format.is_usable() { return }
  _ = check_book(format, [draft_for("Ash", first), draft_for("Elm", second)], in_front: in_front)
}

test "they do on the narrowest page too, where page numbers run to four figures" {
  set_time_limit(120s)

  // This leaves 127 mm, which is just 12 ems.
  format = Format { paper: :custom, custom_width: 155, custom_height: 190, smallest_type: 30 }
  sketch = Sketch { rows: 14, columns: 14, words: 4, is_solved: true }
  small = Sketch { rows: 2, columns: 2, words: 1, is_solved: true }
  drafts = List.filled_by(30, at => draft_for("Oak {at}", sketch)) + [draft_for("Yew", small)]
  expect check_book(format, drafts, in_front: each(0, 999)) > 500
}
