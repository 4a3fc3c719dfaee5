import test_tabs { css, open_tab }
import ../puzzles/collection { Draft }
import ../puzzles/made_up { farm }
import ./screens { open_screen_with, place, read_page }

with test_tabs

test "the book opens at the jumbo, and can be leafed through from cover to end" {
  tab = open_tab("/")
  expect tab.texts(css(".place")) == ["Pages 12–13 Sunday Jumbo, part 1 of 2"]
  tab.click("Open at page 1")
  expect tab.is_disabled("Previous spread") and tab.count(css(".sheet")) == 1
  var places = tab.texts(css(".place"))
  while tab.is_enabled("Next spread") {
    tab.click("Next spread")
    places.append(tab.texts(css(".place")))
  }

  expect places == [
    "Page 1 Cover",
    "Pages 2–3 Instructions and contents",
    "Pages 4–5 Warming Up",
    "Pages 6–7 Tea Break",
    "Pages 8–9 The Long Way Round, part 1 of 2",
    "Pages 10–11 The Long Way Round, part 2 of 2",
    "Pages 12–13 Sunday Jumbo, part 1 of 2",
    "Pages 14–15 Sunday Jumbo, part 2 of 2",
    "Pages 16–17 Running Rings",
    "Pages 18–19 Before the solutions",
    "Pages 20–21 Solutions",
    "Pages 22–23 Solutions",
  ]
}

test "the contents give each puzzle's page and its solution's" {
  tab = open_tab("/")
  tab.click("Open at page 2")
  expect tab.texts(css("[data-page='3'] text")).join("|")
    == [
      "3|Contents",
      "Warming Up|4|Solution on page 20",
      "Tea Break|6|Solution on page 20",
      "The Long Way Round|8|In 2 parts. Solution on page 21",
      "Sunday Jumbo|12|In 2 parts. Solution on page 22",
      "Running Rings|16|By Cassini|Solution on page 23",
    ].join("|")
  tab.click("Open at page 20")
  expect tab.texts(css("[data-page='20'] .matter text"))[2..]
    == ["Warming Up", "Puzzle on page 4", "Tea Break", "Puzzle on page 6"]
  expect tab.texts(css("[data-page='20'] .tile text")).join("").starts_with("OCTAGONSEROTORNADO")
}

test "a puzzle's grid has its numbers and none of its letters" {
  tab = open_tab("/")
  tab.click("Open at page 4")
  expect tab.count(css(".tile")) == 49 and tab.count(css(".tile.black")) == 9
  expect tab.texts(css(".tile text")) == ["1", "2", "3", "4", "5", "6", "7"]
  expect tab.texts(css(".clue text"))[..2] == ["1", "Shape of a stop sign (7)"]
}

test "pointing at a linked clue lights the squares of both its entries" {
  tab = open_tab("/")
  expect tab.count(css(".lit")) == 0
  tab.hover(css(".clue text", text: "33, 52"))
  expect tab.count(css(".lit")) == 10
  expect tab.texts(css(".lit text")) == ["33", "34", "52"]
  tab.hover("Next spread")
  expect tab.count(css(".lit")) == 0
}

test "both parts of a repeated grid have a dot in the four squares that they share" {
  tab = open_tab("/")
  tab.click(each("Open at page 8", "Open at page 10"))
  expect tab.count(css(".tile circle")) == 4
  expect tab.texts(css(".tile:has(circle) text")) == ["13", "14"]
}

test "the keyboard can light a clue's squares too" {
  tab = open_tab("/")
  tab.click("Open at page 4")
  tab.focus("Next spread")
  var presses = 0
  while tab.count(css(".lit")) == 0 and presses < 5 {
    tab.press("tab")
    presses += 1
  }

  expect tab.count(css(".lit")) == 7 and tab.texts(css(".lit text")) == ["1", "2", "3", "4"]
  tab.press("tab")
  expect tab.texts(css(".lit text")) == ["5"]
  tab.focus("Next spread")
  expect tab.count(css(".lit")) == 0
}

test "the book goes to its first puzzle when the open one is removed, and back again on Undo" {
  tab = open_tab("/")
  expect place(tab) == "Pages 12–13 Sunday Jumbo, part 1 of 2"
  tab.click("Puzzles")
  tab.click("Edit Sunday Jumbo")
  tab.click("Remove")
  tab.click("Book")
  expect place(tab) == "Pages 4–5 Warming Up"
  tab.click("Undo")
  expect place(tab) == "Pages 12–13 Sunday Jumbo, part 1 of 2"
}

test "parts that share no square say so, and a direction with no answers has no list" {
  islands = Draft {
    title: "Islands",
    grid: "AB{"#".repeat(16)}CD",
    clues: "Across\n1 West\n2 East",
  }

  tab = open_screen_with("Book", [islands])
  unshared = "No squares are shared with other parts."
  expect read_page(tab, 4) == "4|Islands|Answers in row 1, columns 1–2|{unshared}"
  expect read_page(tab, 6) == "6|Islands|Answers in row 1, columns 19–20|{unshared}"
  expect place(tab) == "Pages 6–7 Islands, part 2 of 2"
  expect read_page(tab, 10) == "10|Solutions|Islands|Across, from page 4|1|AB|2|CD"
}

const wide = Draft {
  title: "Wide",
  grid: "ABCDEFGHIJKLMNOP\nQ###############",
  clues: "Across\n1 Long\nDown\n1 Short",
  explanation: "In order.",
}

test "a grid that crosses the fold has its answers listed, and then its explanation" {
  tab = open_screen_with("Book", [wide])
  expect [4, 5].map(page => tab.count(css("[data-page='{page}'] .tile"))) == [16, 16]
  expect read_page(tab, 8)
    == "8|Solutions|Wide|Across, from page 4|1|ABCDEFGHIJKLMNOP|Wide|Down, from page 4|1|AQ|In order."
  expect tab.count(css("[data-page='8'] .tile")) == 0
}

test "a long title is whole in the contents, and ends with an ellipsis over its puzzle and solution" {
  title = "The Sunday General Knowledge Crossword, Number 1234"
  tab = open_screen_with("Book", [Draft { ..farm, title }])
  tab.type("Page size", "A5 (148 × 210 mm)")
  tab.type("Smallest type", "24")
  expect read_page(tab, 3)
    == "3|Contents|The Sunday General|Knowledge|Crossword, Number|1234|4|Solution on page 8"
  expect read_page(tab, 4) == "4|The Sunday General|Knowledge…"
  expect read_page(tab, 8)
    == "8|Solutions|The Sunday General|Knowledge Crossword,…|Puzzle on page 4"
}

test "the filmstrip outlines each solution's grid at its size, and each list and explanation" {
  tab = open_screen_with("Book", [Draft { ..farm, grid: farm.grid.replace("C", "(C)") }, wide])

  // A circle around a letter of 24 points raises the farm's squares to 15 mm.
  tab.type("Smallest type", "24")
  outline = "[aria-label='Open at page 10'] g:first-of-type"
  expect tab.attribute(css("{outline} .squares"), "d") == "M0 40h60v45h-60z"

  // A line takes 10.6 mm, and a heading takes two and a little more. The farm's is followed by two
  // lists that have headings, and by one line of explanation that has none.
  boxes = tab.attribute(css("{outline} .words"), "d") else ""
  expect boxes.split('v').list()[1..].map(rest => rest.cut('h').0) == ["23", "34", "34", "10"]
}
