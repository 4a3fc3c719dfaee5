// Follows an answer that runs on to the spreads that have its clues.
import ../layout/format { Format }
import ../puzzles/collection { Draft }
import ../puzzles/puzzle
import ../puzzles/sample
import ./book { Book }
import ./bound { book_of }
import ./draw { draw }

// Sunday Jumbo alone in a book, with other numbers for 33 Across and another line for 52.
fn relinked_jumbo(numbers: Str, pointer: Str, format: Format = Format {}) -> Book {
  draft = sample.drafts()[3]
  clues = draft.clues.replace("33,52", numbers).replace("52 See 33\n", pointer)
  book_of([Draft { ..draft, clues }], format: format)
}

fn night_watch_in(made: Book) -> List<Text> { beside(made, [33, 52], [33, 52]) }

// These Across clues, each with the letters of the Across `entries` whose squares are unshaded on
// its spread.
fn beside(made: Book, clues: [Int], entries: [Int]) -> List<Text> {
  jumbo = made.plans[0].job.puzzle
  answer = jumbo.entries
    .filter(it => it.direction == :across and entries.has(it.number))
    .flat_map(it => it.squares)
  var found = List<Text>()
  for number in made.first_page()..=made.last_page() {
    for set in made.clues_on(number) {
      clue = jumbo.clues[set.clue]
      if clue.direction != :across or not clues.has(clue.number) { continue }
      tiles = draw(made, number / 2 * 2).tiles + draw(made, number / 2 * 2 + 1).tiles
      open = answer.filter(square => tiles.any(it => it.square == square and it.fill == :white))
      found.push("{clue.label} | {clue.text} | {jumbo.grid.spell(open)}")
    }
  }

  found
}

const rembrandt = "Rembrandt's best-known painting, after “The” (5,5)"

test "a linked clue and a pointer with a length are both beside the whole answer" {
  (numbers, label) = each(("33 & 52", "33, 52"), ("33", "33"))
  expect night_watch_in(relinked_jumbo(numbers, "52 See 33 (5)\n"))
    == ["{label} | {rembrandt} | NIGHTWATCH", "52 | See 33 (5): {rembrandt} | NIGHTWATCH"]
}

test "an entry that's joined by “and” needs no clue of its own" {
  expect night_watch_in(relinked_jumbo("33 and 52", "")) == ["33, 52 | {rembrandt} | NIGHTWATCH"]
}

test "a pointer is beside the whole answer, however its length and its direction are written" {
  pointer = each("See 33 (2 words)", "See 33 [5]", "(See 33)", "See 33–Across", "See 33 ac.")
  found = night_watch_in(relinked_jumbo("33", "52 {pointer}\n"))
  expect found.size == 2 and found.all(clue => clue.ends_with("{rembrandt} | NIGHTWATCH"))
}

test "a pointer's length can be one word" {
  made = relinked_jumbo("33", "52 See 33 (one word)\n", format: Format { paper: :b5 })
  expect night_watch_in(made)
    == ["33 | {rembrandt} | NIGHTWATCH", "52 | See 33 (one word): {rembrandt} | NIGHTWATCH"]
}

test "a pointer with several numbers has the words and the whole answer of the first" {
  pointer = each("See 33, 52", "See 33 & 52 (5)")
  expect night_watch_in(relinked_jumbo("33,52", "52 {pointer}\n"))
    == ["33, 52 | {rembrandt} | NIGHTWATCH", "52 | {pointer}: {rembrandt} | NIGHTWATCH"]
  expect relinked_jumbo("33,52", "52 See 33, 53\n") fails puzzle.Faults {
    messages: ["52 Across points to 53, which isn't part of the answer to 33 Across."],
  }
}

test "a With clue is beside every entry that it names, and they keep their own clues" {
  draft = sample.drafts()[3]
  clues = draft.clues.replace("Fine china (9)", "With 29- and 37-Across, a motto")
  made = book_of([Draft { ..draft, clues }])
  expect beside(made, [49], [29, 37, 49])
    == ["49 | With 29- and 37-Across, a motto | SWALLOWSCARLETPORCELAIN"]
  expect beside(made, [29], [29]) == ["29 | One doesn't make a summer (7) | SWALLOW"]
  expect beside(made, [37], [37]) == ["37 | Miss in a game of Cluedo (7) | SCARLET"]
}
