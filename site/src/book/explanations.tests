// Follows a puzzle's explanation to its place among the solutions.
import ../layout/format { Format }
import ../puzzles/collection { Draft }
import ../puzzles/made_up { clue_text, farm, grid_text }
import ../puzzles/sample
import ./blemishes { Length, Words, blemishes, inks_on }
import ./book { Book }
import ./bound { book_of, words_on }
import ./draw { draw }
import ./front { PagesInFront }

// The pages that have this line.
fn pages_with(made: Book, text: Str) -> List<Int> {
  List
    .filled_by(made.page_count(), at => made.first_page() + at)
    .filter(number => words_on(draw(made, number)).has(text))
}

test "a long explanation runs on between its own solution and the next" {
  lines = List.filled_by(100, at => "Reason {at}")
  drafts = [Draft { ..farm, explanation: lines.join("\n") }, sample.drafts()[0]]
  made = book_of(drafts)
  expect blemishes(made) == []

  // There's room for 25 lines under the farm's grid, and then for 30 under each heading.
  runs_on = "Solutions | On the Farm | Explanation, from page 4"
  expect [10, 11, 12, 13].map(number => words_on(draw(made, number)).join(" | ")) == [
    "10 | Solutions | On the Farm | Puzzle on page 4 | {lines[..25].join(" | ")}",
    "11 | {runs_on} | {lines[25..55].join(" | ")}",
    "12 | {runs_on} | {lines[55..85].join(" | ")}",
    "13 | {runs_on} | {lines[85..].join(" | ")} | Warming Up | Puzzle on page 6",
  ]
  expect pages_with(made, "Solution on page 10") == [3, 5]
  expect pages_with(made, "Solution on page 13") == [3, 7]
}

test "an explanation's headings give its puzzle's page in the volume" {
  explanation = List.filled_by(100, at => "Reason {at}").join("\n")
  drafts = [Draft { ..farm, explanation }, sample.drafts()[0]]
  made = book_of(drafts, in_front: 4)
  expect words_on(draw(made, 8)).join(" | ") == "8 | On the Farm"
  expect pages_with(made, "Puzzle on page 8") == [14]
  expect pages_with(made, "Solution on page 14") == [7, 9]
  expect pages_with(made, "Explanation, from page 8") == [15, 16, 17]
}

test "on a narrow page, a long number takes an explanation's heading on to another line" {
  format = Format { paper: :b5, margin: 10, smallest_type: 34, smallest_square: 6, enlarges: false }
  made = book_of([Draft { ..farm, explanation: "why\n".repeat(20) }], format: format, in_front: 995)
  expect blemishes(made) == []
  expect words_on(draw(made, made.last_page()))
    .join(" | ")
    .contains("On the Farm | Explanation, from page | {made.listings[0].page} | why")
}

test "with no solution, an explanation is nowhere in the book" {
  unsolved = Draft { ..farm, grid: "(..).#\n.#.(.)\n...#", explanation: "All are short." }
  made = book_of([unsolved, farm])
  expect pages_with(made, "All are short.") == []
    and draw(made, 5).tiles.count(it => it.is_circled) == 3
}

test "any explanation is whole and clean, straight after its solution and far from any puzzle" (
  columns: Length,
  paragraphs: List<Words>,
  format: Format,
  in_front: PagesInFront,
) {
  set_time_limit(120s)
  if not format.is_usable() { return }
  grid = grid_text(3, columns, (row, column) => (row + 2 * column) % 5 == 4)
  explanation = paragraphs.map(words => "{"why ".repeat(3 * words)}why!").join("\n\n")
  made = book_of(
    [Draft { title: "Ash", grid, clues: clue_text(grid, 1), explanation }, farm],
    format: format,
    in_front: in_front,
  )
  if made.plans.size < 2 { return }
  expect blemishes(made) == []

  // Each line of the solutions that has words, with its page, from the top of the first down.
  var lines = List<(Int, Text)>()
  for number in made.first_page()..=made.last_page() {
    inks = inks_on(format, draw(made, number))
    if inks.any(ink => ink.name == "Solutions") {
      lines.append(inks.map(ink => (number, ink.name)))
    } else {
      expect not inks.any(ink => ink.name.contains("why"))
    }
  }

  reasons = lines.filter(((_, text)) => text.starts_with("why"))
  expect reasons.map(it => it.1).join(" ").replace("! ", "!\n\n") == explanation
  expect reasons.count(it => it.1.ends_with("!")) == paragraphs.size
  expect reasons.all(it => it.0 / 2 >= made.listings[1].page / 2 + made.listings[1].parts + 1)

  first = lines.find_where(it => it.1.starts_with("why")) else return
  next = lines.find_where(it => it.1 == farm.title) else panic("the farm has a solution")
  for at in first..next {
    (number, text) = lines[at]
    ends_heading = "{lines[at - 1].1} {text}" == "Explanation, from page {made.listings[0].page}"
    expect text != "square" and text != text.upper_ascii() or text == "{number}" or ends_heading
  }

  expect not lines[next..].any(it => it.1.starts_with("why"))
}
