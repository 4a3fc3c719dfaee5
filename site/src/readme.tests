// Pastes README.md's examples as it says to, and expects the books that it describes.
import test_tabs { BrowserTab, css }
import ./views/screens { open_screen, read_page }

with test_tabs

const readme: Str = embed "../../README.md"

// `position` counts the examples from 0.
fn open_book_of_example(position: Int) -> BrowserTab {
  example = readme.split_text("```\n").list()[2 * position + 1]
  tab = open_screen("Puzzles")
  tab.click("Remove all")
  tab.click("Remove 5 puzzles")
  tab.click("Paste or open many")
  tab.type("Collection", example)
  tab.click("Add 1 puzzle")
  expect tab.texts(css(".verdict p")) == ["One spread, from page 4. The solution is on page 8."]
  tab.click("Book")
  tab
}

test "each example makes a book of eight pages" {
  tab = open_book_of_example(each(0, 1))
  expect [2, 3, 6, 7, 8].map(page => read_page(tab, page).split('|').list()[..2].join(" ")) == [
    "2 How to use",
    "3 Contents",
    "6 Notes",
    "Solutions They begin when you turn this page.",
    "8 Solutions",
  ]
  tab.click("Print the book")
  expect tab.is_visible("Print 8 pages") and tab.has_text(css("dialog"), "210 × 297 mm")
}

test "the first has its clues facing its grid" {
  tab = open_book_of_example(0)
  expect tab.texts(css("[data-page='4'] .clue text")).join(" ")
    == "1 Mouser 3 Beast 4 Soaked 1 Dairy animal 2 Toddler"
  expect tab.count(css("[data-page='5'] .tile")) == 12
}

test "the second has its setter, its note, its pointer, its circles and its explanation" {
  tab = open_book_of_example(1)
  expect read_page(tab, 4) == "4|On the Farm|By Tabby|Read the circles.|They name a river."
  expect tab.texts(css("[data-page='4'] .clue text")).ends_with(["2", "See 3: Calf"])
  expect tab.count(css("[data-page='5'] .ring")) == 2
  expect read_page(tab, 8) == "8|Solutions|On the Farm|Puzzle on page 4|The Exe, nearly."
}
