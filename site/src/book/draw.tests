import ../layout/format { Format }
import ../layout/marks { Line }
import ../puzzles/area { Square }
import ../puzzles/collection { Draft }
import ../puzzles/made_up { clue_text, clued_draft, farm, grid_text, striped_grid }
import ../puzzles/puzzle { Puzzle }
import ../puzzles/sample
import ./bound { book_of, words_on }
import ./front { PagesInFront }

const exact = Format { enlarges: false }

// A step, 23 columns wide, whose two long answers are joined by a short one.
fn bridge() -> Draft {
  clued_draft("ABCDEFGHIJKL###########\n###########M###########\n###########NOPQRSTUVWXY", 2)
}

test "each section's guide says where its answers are, and which page shares its squares" {
  made = book_of([bridge()], format: exact)
  expect words_on(draw(made, 4)).join(" | ")
    == "4 | Made up | Answers in rows 1–3, columns 1–12 | Marked squares are also in part 2 (page 6)."
  expect words_on(draw(made, 5)).join(" | ") == "5 | Part 1 of 2 · Solution on page 10"
  expect words_on(draw(made, 6)).join(" | ")
    == "6 | Made up | Answers in row 3, columns 12–23 | Marked squares are also in part 1 (page 4)."
  for number in [5, 7] {
    expect draw(made, number).tiles.filter(tile => tile.is_shared).map(tile => tile.square)
      == [some(Square { row: 2, column: 11 })]
  }
}

test "a guide's map is in proportion to the grid" {
  [whole, part] =
    draw(book_of([bridge()], format: exact), 6).patches else panic("a map has two patches")
  unit = whole.height / 3
  expect whole.width == 23 * unit and part.is_this_part and not whole.is_this_part
  expect (part.x, part.y - whole.y, part.width, part.height)
    == (11 * unit, 2 * unit, 12 * unit, unit)
}

test "an edge is dashed only where the grid carries on" {
  edges = draw(book_of([bridge()], format: exact), 7).strokes.filter(it => it.weight != :thin)

  // These are the top, the bottom, the left and the right.
  expect edges.map(edge => edge.weight) == [:dashed, :heavy, :dashed, :heavy]
}

test "in a repeated grid, just the squares that this spread's clues don't use are shaded" {
  made = book_of([clued_draft(striped_grid(15), 3)], format: exact)
  puzzle = made.plans[0].job.puzzle
  used =
    Set.of((made.clues_on(4) + made.clues_on(5)).flat_map(set => puzzle.clues[set.clue].squares))
  tiles = draw(made, 5).tiles
  expect tiles.size == 225 and tiles.any(tile => tile.fill == :shaded)
  for tile in tiles.filter(it => it.fill != :black) {
    expect (tile.fill == :white) == used.has(tile.square else panic("it's a puzzle's square"))
  }
}

// The room that something takes up on a page.
data Ink { name: Text, left: Int, top: Int, right: Int, bottom: Int }

fn ink_of(format: Format, line: Line, x: Int, y: Int) -> Ink {
  width = measure.width(format, line.style, line.text)
  left = x + line.x - match line.anchor {
    :start => 0
    :middle => width / 2
    :end => width
  }

  top = y + line.y
  Ink {
    name: line.text,
    left,
    top,
    right: left + width,
    bottom: top + format.line_height(line.style),
  }
}

fn inks_on(format: Format, page: Page) -> List<Ink> {
  var inks = page.lines.map(line => ink_of(format, line, 0, 0))
  for set in page.clues {
    if set.heading is some(line) { inks.push(ink_of(format, line, set.spot.x, set.spot.y)) }
    inks.append(set.block.lines.map(line => ink_of(format, line, set.spot.x, set.spot.y)))
  }

  for tile in page.tiles {
    side = format.square(tile.extra)
    inks.push(Ink {
      name: "square",
      left: tile.x,
      top: tile.y,
      right: tile.x + side,
      bottom: tile.y + side,
    })
  }

  for it in page.patches.filter(patch => not patch.is_this_part) {
    inks.push(Ink {
      name: "map",
      left: it.x,
      top: it.y,
      right: it.x + it.width,
      bottom: it.y + it.height,
    })
  }

  inks.filter(ink => ink.left < ink.right).sorted_by(ink => ink.top)
}

// The clues on a page whose nearest heading, looking up their column, isn't their direction.
fn misheaded(puzzle: Puzzle, page: Page) -> List<Text> {
  page.clues.filter_map(set => {
    clue = puzzle.clues[set.clue]
    nearest = page.clues
      .filter(it => it.heading is not none and it.spot.x == set.spot.x and it.spot.y <= set.spot.y)
      .max_by(it => it.spot.y)
    if nearest?.heading?.text == clue.direction.label.upper_ascii() {
      none
    } else {
      some(clue.name)
    }
  })
}

// Whatever runs into a margin, into something else or out of its square, or lacks its heading.
fn blemishes(made: Book) -> List<Text> {
  format = made.format
  var found = List<Text>()
  for number in made.first_page()..=made.last_page() {
    page = draw(made, number)
    inks = inks_on(format, page)
    for index, ink in inks {
      if ink.left < 0
          or ink.top < 0
          or ink.right > format.body_width()
          or ink.bottom > format.body_height() {
        found.push("page {number}: {ink.name} is in the margin")
      }

      for other in inks[index + 1..] {
        if other.top >= ink.bottom { break }
        if other.left < ink.right and ink.left < other.right {
          found.push("page {number}: {ink.name} runs into {other.name}")
        }
      }
    }

    if made.puzzle_on(number) is some(puzzle) {
      names = misheaded(made.plans[puzzle].job.puzzle, page)
      found.append(names.map(name => "page {number}: {name} isn't under its heading"))
    }

    for tile in page.tiles {
      ink = ink_of(format, tile.label else continue, 0, 0)
      if ink.left < tile.x or ink.right > tile.x + format.square(tile.extra) {
        found.push("page {number}: {ink.name} is wider than its square")
      }
    }
  }

  found
}

test "the samples are printed cleanly on every paper, in small type and large" {
  format = Format { paper: each(:a5, :a4, :letter, :a3), smallest_type: each(12, 18, 28) }
  expect blemishes(book_of(sample.drafts(), format: format)) == []
}

test "they're printed cleanly where page numbers run to four figures" {
  format = each(Format {}, Format { paper: :a5, smallest_type: 28 })
  made = book_of(sample.drafts(), format: format, in_front: each(998, 999))
  expect blemishes(made) == []
}

type Length = Int where 2 <= it <= 18
type Words = Int where 1 <= it <= 12

test "any puzzle is printed cleanly in any format" (
  rows: Length,
  columns: Length,
  words: Words,
  title: Words,
  format: Format,
  in_front: PagesInFront,
) {
  set_time_limit(120s)
  if not format.is_usable() { return }
  text = grid_text(rows, columns, (row, column) => row > 0 and (row * row + 3 * column) % 5 == 0)
  made_up = Draft { ..clued_draft(text, words), title: "Wordsworth ".repeat(title) }
  expect blemishes(book_of([made_up], format: format, in_front: in_front)) == []
}

// Sunday Jumbo alone in a book, with other numbers for 33 Across and another line for 52.
fn relinked_jumbo(numbers: Str, pointer: Str, format: Format = Format {}) -> Book {
  draft = sample.drafts()[3]
  clues = draft.clues.replace("33,52", numbers).replace("52 See 33\n", pointer)
  book_of([Draft { ..draft, clues }], format: format)
}

fn night_watch_in(made: Book) -> List<Text> { beside(made, [33, 52], [33, 52]) }

// These Across clues, each with the letters of the Across `entries` whose squares are unshaded on
// its spread.
fn beside(made: Book, clues: [Int], entries: [Int]) -> List<Text> {
  jumbo = made.plans[0].job.puzzle
  answer = jumbo.entries
    .filter(it => it.direction == :across and entries.has(it.number))
    .flat_map(it => it.squares)
  var found = List<Text>()
  for number in made.first_page()..=made.last_page() {
    for set in made.clues_on(number) {
      clue = jumbo.clues[set.clue]
      if clue.direction != :across or not clues.has(clue.number) { continue }
      tiles = draw(made, number / 2 * 2).tiles + draw(made, number / 2 * 2 + 1).tiles
      open = answer.filter(square => tiles.any(it => it.square == square and it.fill == :white))
      found.push("{clue.label} | {clue.text} | {jumbo.grid.spell(open)}")
    }
  }

  found
}

const rembrandt = "Rembrandt's best-known painting, after “The” (5,5)"

test "a linked clue and a pointer with a length are both beside the whole answer" {
  (numbers, label) = each(("33 & 52", "33, 52"), ("33", "33"))
  expect night_watch_in(relinked_jumbo(numbers, "52 See 33 (5)\n"))
    == ["{label} | {rembrandt} | NIGHTWATCH", "52 | See 33 (5): {rembrandt} | NIGHTWATCH"]
}

test "an entry that's joined by “and” needs no clue of its own" {
  expect night_watch_in(relinked_jumbo("33 and 52", "")) == ["33, 52 | {rembrandt} | NIGHTWATCH"]
}

test "a pointer is beside the whole answer, however its length and its direction are written" {
  pointer = each("See 33 (2 words)", "See 33 [5]", "(See 33)", "See 33–Across", "See 33 ac.")
  found = night_watch_in(relinked_jumbo("33", "52 {pointer}\n"))
  expect found.size == 2 and found.all(clue => clue.ends_with("{rembrandt} | NIGHTWATCH"))
}

test "a pointer's length can be one word" {
  made = relinked_jumbo("33", "52 See 33 (one word)\n", format: Format { paper: :b5 })
  expect night_watch_in(made)
    == ["33 | {rembrandt} | NIGHTWATCH", "52 | See 33 (one word): {rembrandt} | NIGHTWATCH"]
}

test "a pointer with several numbers has the words and the whole answer of the first" {
  pointer = each("See 33, 52", "See 33 & 52 (5)")
  expect night_watch_in(relinked_jumbo("33,52", "52 {pointer}\n"))
    == ["33, 52 | {rembrandt} | NIGHTWATCH", "52 | {pointer}: {rembrandt} | NIGHTWATCH"]
  expect relinked_jumbo("33,52", "52 See 33, 53\n") fails puzzle.Faults {
    messages: ["52 Across points to 53, which isn't part of the answer to 33 Across."],
  }
}

test "a With clue is beside every entry that it names, and they keep their own clues" {
  draft = sample.drafts()[3]
  clues = draft.clues.replace("Fine china (9)", "With 29- and 37-Across, a motto")
  made = book_of([Draft { ..draft, clues }])
  expect beside(made, [49], [29, 37, 49])
    == ["49 | With 29- and 37-Across, a motto | SWALLOWSCARLETPORCELAIN"]
  expect beside(made, [29], [29]) == ["29 | One doesn't make a summer (7) | SWALLOW"]
  expect beside(made, [37], [37]) == ["37 | Miss in a game of Cluedo (7) | SCARLET"]
}

const traveller =
  "The circled letters can be rearranged to name something that a traveller might be glad of."

test "every spread has the setter and the whole note, above the clues and any grid" {
  (position, format) = each((3, Format {}), (2, Format { smallest_square: 14 }))
  themed = Draft { ..sample.drafts()[position], setter: "Tabby", note: traveller }
  made = book_of([themed], format: format)
  parts = made.plans[0].parts
  expect parts.size > 1 and parts.any(part => part.panes.size == 2) == (position == 2)
  expect blemishes(made) == []
  for number, part in parts {
    lines = draw(made, 4 + 2 * number).lines[2..]
    expect lines[0].text == "By Tabby" and lines[1..3].map(line => line.text).join(" ") == traveller
    expect part.clues.all(set => set.spot.side == :right or set.spot.y > lines[2].y)
    expect part.panes.all(pane => pane.spot.side == :right or pane.spot.y > lines[2].y)
  }
}

test "the note is in the clues' type and keeps its line breaks, and an empty box takes no room" {
  format = Format { has_bold_clues: each(false, true) }
  page = draw(book_of([Draft { ..farm, note: "One\n\nTwo" }], format: format), 4)
  expect words_on(page).join(" | ") == "4 | On the Farm | One |  | Two"
  style = page.clues[0].block.lines[1].style
  expect style.extra > 0 and page.lines[2..].all(line => line.style == style)
  expect page.lines[2].y == furniture.below_heading(format)

  blank = Draft { ..farm, setter: " ", note: "\n\n" }
  expect book_of([blank], format: format) == book_of([farm], format: format)
}

test "a note that only mentions explanations, or that gives a start, is printed" {
  note = each("Explanations are at the back.", "Start with CAT")
  page = draw(book_of([Draft { ..farm, note }]), 4)
  expect words_on(page).join(" | ") == "4 | On the Farm | {note}"
}

test "any puzzle with a setter and a note is printed cleanly, with both on each of its spreads" (
  rows: Length,
  columns: Length,
  setter: Words,
  paragraphs: List<Words>,
  format: Format,
) {
  set_time_limit(120s)
  if not format.is_usable() { return }
  grid = grid_text(rows, columns, (row, column) => row > 0 and (row * row + 3 * column) % 5 == 0)
  draft = Draft {
    grid,
    clues: clue_text(grid, 3),
    setter: "Tabby ".repeat(setter - 1).trim(),
    note: paragraphs.map(words => "{"Mind ".repeat(words)}out!").join("\n"),
  }

  made = book_of([draft], format: format)
  expect blemishes(made) == []
  expected = (if setter > 1 { "By {draft.setter}\n" } else { "" }) + draft.note
  for number in made.first_page()..=made.last_page() {
    if made.clues_on(number).is_empty() { continue }
    lines = words_on(draw(made, number / 2 * 2))
    expect lines.join(" ").contains(expected.replace("\n", " ").trim())
    expect lines.count(line => line.ends_with("out!")) == paragraphs.size
  }
}

// The pages that have this line.
fn pages_with(made: Book, text: Str) -> List<Int> {
  List
    .filled_by(made.page_count(), at => made.first_page() + at)
    .filter(number => words_on(draw(made, number)).has(text))
}

test "a long explanation runs on between its own solution and the next" {
  lines = List.filled_by(100, at => "Reason {at}")
  drafts = [Draft { ..farm, explanation: lines.join("\n") }, sample.drafts()[0]]
  made = book_of(drafts)
  expect blemishes(made) == []

  // There's room for 25 lines under the farm's grid, and then for 30 under each heading.
  runs_on = "Solutions | On the Farm | Explanation, from page 4"
  expect [10, 11, 12, 13].map(number => words_on(draw(made, number)).join(" | ")) == [
    "10 | Solutions | On the Farm | Puzzle on page 4 | {lines[..25].join(" | ")}",
    "11 | {runs_on} | {lines[25..55].join(" | ")}",
    "12 | {runs_on} | {lines[55..85].join(" | ")}",
    "13 | {runs_on} | {lines[85..].join(" | ")} | Warming Up | Puzzle on page 6",
  ]
  expect pages_with(made, "Solution on page 10") == [3, 5]
  expect pages_with(made, "Solution on page 13") == [3, 7]
}

test "an explanation's headings give its puzzle's page in the volume" {
  explanation = List.filled_by(100, at => "Reason {at}").join("\n")
  drafts = [Draft { ..farm, explanation }, sample.drafts()[0]]
  made = book_of(drafts, in_front: 4)
  expect words_on(draw(made, 8)).join(" | ") == "8 | On the Farm"
  expect pages_with(made, "Puzzle on page 8") == [14]
  expect pages_with(made, "Solution on page 14") == [7, 9]
  expect pages_with(made, "Explanation, from page 8") == [15, 16, 17]
}

test "on a narrow page, a long number takes an explanation's heading on to another line" {
  format = Format { paper: :b5, margin: 10, smallest_type: 34, smallest_square: 6, enlarges: false }
  made = book_of([Draft { ..farm, explanation: "why\n".repeat(20) }], format: format, in_front: 995)
  expect blemishes(made) == []
  expect words_on(draw(made, made.last_page()))
    .join(" | ")
    .contains("On the Farm | Explanation, from page | {made.listings[0].page} | why")
}

test "with no solution, an explanation is nowhere in the book" {
  unsolved = Draft { ..farm, grid: "(..).#\n.#.(.)\n...#", explanation: "All are short." }
  made = book_of([unsolved, farm])
  expect pages_with(made, "All are short.") == []
    and draw(made, 5).tiles.count(it => it.is_circled) == 3
}

test "any explanation is whole and clean, straight after its solution and far from any puzzle" (
  columns: Length,
  paragraphs: List<Words>,
  format: Format,
  in_front: PagesInFront,
) {
  set_time_limit(120s)
  if not format.is_usable() { return }
  grid = grid_text(3, columns, (row, column) => (row + 2 * column) % 5 == 4)
  explanation = paragraphs.map(words => "{"why ".repeat(3 * words)}why!").join("\n\n")
  made = book_of(
    [Draft { title: "Ash", grid, clues: clue_text(grid, 1), explanation }, farm],
    format: format,
    in_front: in_front,
  )
  if made.plans.size < 2 { return }
  expect blemishes(made) == []

  // Each line of the solutions that has words, with its page, from the top of the first down.
  var lines = List<(Int, Text)>()
  for number in made.first_page()..=made.last_page() {
    inks = inks_on(format, draw(made, number))
    if inks.any(ink => ink.name == "Solutions") {
      lines.append(inks.map(ink => (number, ink.name)))
    } else {
      expect not inks.any(ink => ink.name.contains("why"))
    }
  }

  reasons = lines.filter(((_, text)) => text.starts_with("why"))
  expect reasons.map(it => it.1).join(" ").replace("! ", "!\n\n") == explanation
  expect reasons.count(it => it.1.ends_with("!")) == paragraphs.size
  expect reasons.all(it => it.0 / 2 >= made.listings[1].page / 2 + made.listings[1].parts + 1)

  first = lines.find_where(it => it.1.starts_with("why")) else return
  next = lines.find_where(it => it.1 == farm.title) else panic("the farm has a solution")
  for at in first..next {
    (number, text) = lines[at]
    ends_heading = "{lines[at - 1].1} {text}" == "Explanation, from page {made.listings[0].page}"
    expect text != "square" and text != text.upper_ascii() or text == "{number}" or ends_heading
  }

  expect not lines[next..].any(it => it.1.starts_with("why"))
}
