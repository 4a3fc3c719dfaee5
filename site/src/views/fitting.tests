import test_tabs { BrowserTab, css }
import ./screens { open_screen }

with test_tabs

fn row_of(tab: BrowserTab, number: Int) -> Text {
  tab.texts(css("tbody td"))[7 * (number - 1)..7 * number].join(" | ")
}

test "the table has each puzzle's sizes and pages" {
  tab = open_screen("Fitting")
  expect row_of(tab, 1) == "Warming Up | One spread | 7 × 7 | 27 pt | 24 mm | 4–5 | 20"
  expect row_of(tab, 4) == "Sunday Jumbo | 2 sections | 21 × 21 | 18 pt | 12 mm | 12–15 | 22"
}

test "all of the table shows in a window that's 1280 pixels wide" {
  tab = open_screen("Fitting")
  tab.resize(1280, 800)
  (table, last) = (tab.bounding_box(css(".results")), tab.bounding_box(css("th:last-child")))
  expect tab.texts(css("th:last-child")) == ["Solution"]
  expect last.x + last.width <= table.x + table.width
  expect not tab.overflows_horizontally(css(".results"))
}

test "a puzzle that fits whole stops at the first arrangement with room" {
  tab = open_screen("Fitting")
  expect tab.is_visible("At 18 pt, the 8 clues take:")
  expect tab.texts(css("[aria-label=Measure] li"))[0] == "8 lines in 1 column of 182 mm"
  expect tab.texts(css(".trials b")) == ["8 of 8 fit"]
  expect tab.is_visible("There's no need, since it fits on one spread.")
}

test "a repeated grid was tried every way first, and its parts lead to their pages" {
  tab = open_screen("Fitting")
  tab.click("The Long Way Round")
  expect tab.count(css(".trials li")) == 4 and tab.count(css(".trials .fits")) == 0
  expect tab.texts(css(".parts b")) == ["Pages 8–9", "Pages 10–11"]

  // The top part has 1 to 14 Across and 1 to 8 Down. It shares a square with the other where
  // 13 Down leaves EXPRESS, 14 Down leaves AMISS, 3 Down ends in DANCE and 7 Down ends in ELASTIC.
  expect tab.texts(css(".parts small")) == ["15 clues", "15 clues"]
  expect tab.has_text(css(".divide"), "4 squares are shared")
  expect tab.attribute(css("[aria-label='Open part 1'] .copied"), "d")
    == "M2 6h1v1h-1zM10 6h1v1h-1zM4 8h1v1h-1zM12 8h1v1h-1z"
  tab.click("Open part 2")
  expect tab.texts(css(".place")) == ["Pages 10–11 The Long Way Round, part 2 of 2"]
}

test "a grid that's too large says how much a page holds" {
  tab = open_screen("Fitting")
  tab.click("Sunday Jumbo")

  // Each of its 62 clues takes one line, and the linked one has another for its numbers.
  expect tab.texts(css("[aria-label=Measure] li"))[0] == "63 lines in 1 column of 182 mm"
  expect tab.has_text(
    css("[aria-label=Arrange]"),
    "room for a grid of 15 × 21. This one is 21 × 21",
  )
}

test "a setter and a note are measured too" {
  tab = open_screen("Fitting")
  expect not tab.has_text(css("[aria-label=Measure]"), "Note")
  tab.click("Puzzles")
  tab.type("By", "Tabby")
  tab.type("Note", "Mind\nthe gap")
  tab.click("Fitting")
  expect tab.is_visible("By and Note take 3 lines of every spread.")
}

test "an unfit puzzle has a reason in place of its stages" {
  tab = open_screen("Fitting")
  tab.click("Tea Break")
  tab.type("Smallest square", "25")
  expect row_of(tab, 2) == "Tea Break | Unfit |  |  |  |  | " and tab.count(css(".stages")) == 0
  expect tab.texts(css(".verdict li"))[0]
    == "1 Down spans 11 rows. With 25 mm squares, a page has room for 10."
}
