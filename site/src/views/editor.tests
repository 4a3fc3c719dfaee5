import test_tabs { css, open_tab, wait }
import ../puzzles/collection { Draft }
import ../puzzles/made_up { farm, farm_clued }
import ./screens { open_screen, open_screen_with }

with test_tabs

const samples: List<Text> = [
  "Warming Up", "Tea Break", "The Long Way Round", "Sunday Jumbo", "Running Rings",
]

test "the list says what became of each puzzle" {
  tab = open_screen("Puzzles")
  expect tab.texts(css(".pick b")) == samples
  expect tab.texts(css(".pick .status"))
    == ["One spread", "One spread", "Grid on 2 spreads", "2 sections", "One spread"]
}

test "a pasted puzzle is mended, and then it's in the book" {
  tab = open_screen("Puzzles")
  tab.click("Add a puzzle")
  expect tab.is_focused("Title") and tab.is_visible("Paste a grid and its clues below.")
  tab.type("Grid", "CAT#\nO#O\nWET#")
  expect tab.texts(css(".verdict li")) == ["Row 2 of the grid has 3 squares, but row 1 has 4."]
  tab.type("Grid", farm.grid)
  expect tab.texts(css(".grid-preview .numeral")) == ["1", "2", "3", "4"]
  expect tab.texts(css(".verdict li"))
    == ["There's no clue for 1, 3, 4 Across.", "There's no clue for 1, 2 Down."]
  tab.type("Clues", farm.clues)
  expect tab.texts(css(".verdict p")) == ["One spread, from page 18. The solution is on page 25."]
  tab.click("See it in the book")
  expect tab.texts(css(".place")) == ["Pages 18–19 Puzzle 6"]
  expect tab.texts(css(".clue text")).join(" ")
    == "1 Mouser 3 Beast 4 Soaked 1 Dairy animal 2 Toddler"
}

test "the first five mistakes are listed, and a book of just that puzzle can't be printed" {
  strays = "ABCDEFG".char_list().map(letter => "Stray {letter}")
  tab = open_screen_with("Puzzles", [farm_clued("{farm.clues}\n\n{strays.join("\n")}")])
  listed = strays[..5].map(line => "“{line}” isn't a numbered clue under Across or Down.")
  expect tab.texts(css(".verdict li")) == listed + ["And 2 more."]
  tab.click("Book")
  expect tab.is_visible("Each one is unfit or needs mending.") and tab.is_disabled("Print the book")
}

test "a row can have 50 squares, and no more" {
  widest = "AB{"#".repeat(48)}"
  tab = open_screen_with("Puzzles", [Draft { grid: widest, clues: "Across\n1 West" }])
  expect tab.texts(css(".verdict p")) == ["1 section, from page 4. The solution is on page 8."]
  tab.type("Grid", "{widest}#")
  expect tab.texts(css(".verdict li")) == ["A grid can have at most 50 rows and 50 columns."]
}

test "links that are written as newspapers print them are shown in the book" {
  tab = open_screen("Puzzles")
  tab.type("Grid", farm.grid)
  tab.type(
    "Clues",
    "Across\n1 Mouser\n3 & 2 DOWN Calf (2,3)\n4, 1 Down Damp beast\nDown\n2 See 3 (3)",
  )
  tab.click("See it in the book")
  expect tab.texts(css(".clue text")).join("|")
    == "1|Mouser|3, 2 Down|Calf (2,3)|4, 1 Down|Damp beast|2|See 3 (3): Calf (2,3)"
}

test "the page shows a long word whole if it can, and otherwise with hyphens" {
  tab = open_screen("Puzzles")
  tab.type("Page size", "A5 (148 × 210 mm)")
  tab.type("Smallest type", "24")
  tab.type("Grid", farm.grid)
  village = "Llanfairpwllgwyngyllgogerychwyrndrobwllllantysiliogogogoch"
  tab.type("Clues", "")
  tab.paste(
    "Clues",
    farm.clues.replace("Mouser", "Telecommunications pet").replace("Soaked", village),
  )
  tab.click("See it in the book")
  lines = tab.texts(css(".clue text"))
  expect lines[..3] == ["1", "Telecommunications", "pet"]
  expect lines.join("|")
    .contains("|4|Llanfairpwllgwyngyllg-|ogerychwyrndrobwllll-|antysiliogogogoch|1|")
}

test "a solution below the clues is a mistake, whether it's typed or in a collection" {
  tab = open_screen("Puzzles")
  (empty_grid, clues) = ("...#\n.#..\n...#", "{farm.clues}\n\nSolution\n{farm.grid}")
  if each(true, false) {
    tab.click("Add a puzzle")
    tab.type("Grid", empty_grid)
    tab.type("Clues", clues)
  } else {
    tab.click("Paste or open many")
    tab.type("Collection", "Title:\n{empty_grid}\n{clues}")
    tab.click("Add 1 puzzle")
  }

  expect tab.texts(css(".pick .status"))[5] == "Needs mending"
  expect tab.texts(css(".verdict li")) == ["Solution", "CAT#", "O#OX", "WET#"].map(
    line => "“{line}” isn't a numbered clue under Across or Down."
  )
  tab.click("Book")
  tab.click("Open at page 2")
  expect tab.has_text(css("[data-page='3']"), "Sunday Jumbo")
  expect not tab.has_text(css("[data-page='3']"), "Puzzle 6")
}

test "a grid that lacks letters has no solution, and the page says why" {
  tab = open_screen("Puzzles")
  tab.type("Clues", farm.clues)
  tab.type("Grid", "CA.#\nO#OX\nWET#")
  expect tab.has_text(css(".verdict"), "Some squares have no letter, so no solution is printed.")
  tab.type("Grid", "...#\n.#..\n...#")
  expect tab.has_text(css(".verdict"), "The grid has no letters, so no solution is printed.")
}

test "the page says if an explanation isn't printed, and only then" {
  tab = open_screen("Puzzles")
  notice = "The explanation isn't printed either."
  tab.type("Clues", farm.clues)
  tab.type("Grid", each("(..).#\n.#.(.)\n...#", "CA.#\nO#OX\nWET#"))
  expect not tab.has_text(css(".verdict"), notice)
  tab.type("Explanation", "All are short.")
  expect tab.has_text(css(".verdict"), "so no solution is printed. {notice}")
  tab.type("Grid", farm.grid)
  expect not tab.has_text(css(".verdict"), notice)
}

test "the page says how to circle a square, and the preview shows the circles" {
  tab = open_screen("Puzzles")
  expect tab.has_text(css(".fields"), "To circle squares, put round brackets around them")
  tab.type("Clues", farm.clues)
  tab.type("Grid", "(CAT#\nO#OX\nWET#")
  expect tab.texts(css(".verdict li")) == ["Row 1 of the grid has a bracket with no partner."]
  tab.type("Grid", "(..).#\n.#.(.)\n...#")
  expect tab.has_text(css(".verdict"), "The grid has no letters, so no solution is printed.")
  expect tab.count(css(".grid-preview .ring")) == 3
  for (x, y) in [(10, 10), (30, 10), (70, 30)] {
    expect tab.count(css(".grid-preview .ring[cx='{x}'][cy='{y}']")) == 1
  }
}

test "circles are drawn on the puzzle's page, in its solution and on Fitting" {
  set_time_limit(120s)
  tab = open_screen("Puzzles")
  tab.type("Clues", farm.clues)
  tab.type("Grid", "CAT#\n(O)#O(X)\n(W)ET#")
  tab.click("See it in the book")
  expect tab.count(css(".tile .ring")) == 3 and tab.texts(css(".tile:has(.ring) text")) == ["4"]
  expect tab.count(css(".tile .clearing")) == 1
  tab.click("Open at page 20")
  expect tab.texts(css(".tile:has(.ring) text")) == ["O", "X", "W"]
  tab.click("Fitting")
  rings = tab.attribute(css(".parts .rings"), "d") else ""
  expect rings.split('M').list()[1..].map(ring => ring[..7]) == ["0.5 1.1", "3.5 1.1", "0.5 2.1"]
}

test "an unfit puzzle says why, and a remedy brings it back" {
  tab = open_screen("Puzzles")
  tab.click("Edit The Long Way Round")
  tab.click("Long answers may cross the fold")
  tab.type("Smallest square", "14")
  expect tab.texts(css(".pick .status"))[2] == "Unfit"
  expect tab.texts(css(".verdict li")) == [11, 19].map(
    number => "{number} Across spans 15 columns. With 14 mm squares, a page has room for 13."
  )
  tab.click("Allow 12 mm squares")
  expect tab.texts(css(".pick .status"))[2] == "Grid on 2 spreads"
  expect tab.value("Smallest square") == "12"
}

test "an answer that runs on too far is unfit, however its link is written" {
  tab = open_screen("Puzzles")
  tab.click("Edit Sunday Jumbo")
  clue = each("1, 53 a motto", "1 With 53-Across, a motto", "1, 53 With 53-Across, a motto")
  clues = tab.value("Clues").replace("1 Fastest land animal (7)", clue)
  tab.type("Clues", "")
  tab.paste("Clues", clues)
  expect tab.texts(css(".pick .status"))[3] == "Unfit"
  expect tab.texts(css(".verdict li"))
    == ["1, 53 Across spans 21 rows. With 12 mm squares, a spread has room for 19."]
}

test "an answer that a pointer makes too tall has one reason, which names both of its entries" {
  tab = open_screen("Puzzles")
  tab.click("Edit Sunday Jumbo")
  leader = each("53 Neon or nickel (7)", "53, 1 Down Test clue (7,7)")
  clues = tab.value("Clues").replace("1 Make certain (7)", "1 See 53")
  tab.type("Clues", "")
  tab.paste("Clues", clues.replace("53 Neon or nickel (7)", leader))
  expect tab.texts(css(".pick .status"))[3] == "Unfit"
  expect tab.texts(css(".verdict li"))
    == ["53 Across, 1 Down spans 21 rows. With 12 mm squares, a spread has room for 19."]
}

test "a note of 40 lines is unfit on A4, and all on the left-hand page on A3" {
  set_time_limit(120s)
  tab = open_screen("Puzzles")
  lines = List.filled_by(40, at => "Hint{at}")
  tab.type("Grid", farm.grid)
  tab.type("Clues", farm.clues)
  tab.paste("Note", lines.join("\n"))
  expect tab.texts(css(".verdict li")) == [
    "There's no room on the page for the 40 lines of the note.",
    "It would fit without the note.",
  ]

  change = each("Use Tabloid (11 × 17 in)", "Allow 14 pt type", "A3 (297 × 420 mm)")
  if change.starts_with("A3") { tab.type("Page size", change) } else { tab.click(change) }

  tab.click("See it in the book")
  expect tab.texts(css("[data-page='4'] .matter text"))[2..] == lines
}

test "a By line that's longer than the page is named, with the changes that would make room" {
  tab = open_screen_with("Puzzles", [Draft { ..farm, setter: "Tabby ".repeat(360) }])
  expect tab.texts(css(".pick .status")) == ["Unfit"]
  expect tab.texts(css(".verdict li")) == [
    "There's no room on the page for the 41 lines of the By line.",
    "It would fit without the By line.",
  ]
  expect tab.texts(css(".verdict button")) == ["Use Tabloid (11 × 17 in)", "Allow 16 pt type"]
}

test "with no remedy to offer, the page doesn't say that there's none" {
  tab = open_screen("Puzzles")
  tab.type("Grid", "A\n".repeat(50))
  tab.type("Clues", "Down\n1 Long scream")
  tab.type("Smallest square", "11")
  tab.type("Page size", "Another size")
  expect tab.texts(css(".verdict p"))
    == ["No quick remedy was found. Try another page size, or two changes together."]
  tab.type("Height in mm", "600")
  tab.press("enter")
  expect tab.texts(css(".pick .status"))[0] == "One spread"
}

test "every screen says why there's no book when the page is too small" {
  tab = open_tab("/")
  tab.click(each("Puzzles", "Fitting", "Book"))
  tab.type("Smallest type", "48")
  expect tab.has_text(css("main"), "This page is too small for 48 pt type")
}

test "each puzzle keeps its own text, even after a reload" {
  tab = open_screen("Puzzles")
  tab.type("Title", "First")
  tab.click("Edit Tea Break")
  expect tab.value("Grid").starts_with("AISLE#CLANG")
  tab.type("Title", "")
  tab.reload()
  tab.click("Puzzles")
  expect tab.texts(css(".pick b"))[..2] == ["First", "Puzzle 2"]
}

test "two tabs can fill in By, Note and Explanation, and they outlast a reload" {
  (first, second) = (open_screen("Puzzles"), open_screen("Puzzles"))
  first.type("By", "Tabby")
  second.type("Note", "Mind\nthe gap")
  first.type("Explanation", "There's no gap.")
  second.reload()
  second.click("Puzzles")
  expect ["By", "Note", "Explanation"].map(label => second.value(label))
    == ["Tabby", "Mind\nthe gap", "There's no gap."]
}

test "By is printed once, on the puzzle's page and in the contents, and the box keeps what was typed" {
  (typed, printed) = each(
    ("By Tabby", "By Tabby"),
    ("by Tabby", "By Tabby"),
    ("Tabby", "By Tabby"),
    ("Byron", "By Byron"),
  )
  tab = open_screen("Puzzles")
  tab.type("By", typed)
  tab.click("See it in the book")
  expect tab.texts(css("[data-page='4'] .matter text"))[2..] == [printed]
  tab.click("Open at page 2")
  expect tab.texts(css("[data-page='3'] text"))[2..5] == ["Warming Up", "4", printed]
  tab.reload()
  tab.click("Puzzles")
  expect tab.value("By") == typed
}

test "a removed puzzle can be put back where it was" {
  tab = open_screen("Puzzles")
  tab.click("Edit Tea Break")
  tab.click("Remove")
  expect tab.texts(css(".pick b"))
    == ["Warming Up", "The Long Way Round", "Sunday Jumbo", "Running Rings"]
  tab.click("Undo")
  expect tab.texts(css(".pick b")) == samples and tab.value("Title") == "Tea Break"
}

test "with no puzzles, each screen says what to do" {
  tab = open_screen("Puzzles")
  for _ in samples { tab.click("Remove") }

  expect tab.is_visible("There are no puzzles yet")
  wait(1m)
  tab.click("Book")
  expect tab.is_visible("Paste a grid and its clues to begin.")
  tab.click("Go to the puzzles")
  tab.click("Add a puzzle")
  expect tab.texts(css(".pick b")) == ["Puzzle 1"]
}

test "putting the puzzles in another order changes the contents" {
  tab = open_screen("Puzzles")
  tab.press_in(css("li:first-child > button:not(.pick)"), "space")
  tab.press("down")
  tab.press("space")
  tab.click("Book")
  tab.click("Open at page 2")
  expect tab.texts(css("[data-page='3'] text"))[2..7]
    == ["Tea Break", "4", "Solution on page 20", "Warming Up", "6"]
}

test "two tabs can work on the same book without losing each other's changes" {
  (first, second) = (open_screen("Puzzles"), open_screen("Puzzles"))
  first.type("Title", "Renamed")
  second.type("Clues", farm.clues)
  first.click("Add a puzzle")
  second.click("Add a puzzle")
  second.type("Title", "Second's")
  expect first.texts(css(".pick b")) == ["Renamed"] + samples[1..] + ["Puzzle 6", "Second's"]
  first.click("Edit Renamed")
  expect first.value("Clues") == farm.clues
}
