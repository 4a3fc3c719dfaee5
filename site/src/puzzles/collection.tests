test "each title begins a puzzle, whose grid ends where its clues begin" {
  text =
    "\u{feff}\nTitle: One: a start\r\nAB\r\nACROSS\r\n1 First\r\n\r\ntitle:Two\n\nC\nD\n1d Second\n"
  expect read(text) == [
    Draft { title: "One: a start", grid: "AB", clues: "ACROSS\n1 First" },
    Draft { title: "Two", grid: "C\nD", clues: "1d Second" },
  ]
}

test "one puzzle needs no title, and nothing at all is no puzzle" {
  expect read("AB\n\nAcross\n1 First") == [Draft { grid: "AB", clues: "Across\n1 First" }]
  expect read(" \n\n") == []
}

test "a row that spells a heading stays in its grid" {
  for grid in ["DOWN\nA##O\nM##W", "##DOWN\nACROSS\nA#####", "SEED\nDOWN", "#DOWN#\nABCDEF"] {
    for gap in ["\n", "\n\n"] {
      expect read("Title: Tricky\n{grid}{gap}Across\n1 Fluff\nDown\n1 Weir")
        == [Draft { title: "Tricky", grid, clues: "Across\n1 Fluff\nDown\n1 Weir" }]
    }
  }
}

test "what's written is read back the same" {
  drafts = [
    Draft { title: "One", grid: "AB\n#C", clues: "Across\n1 First\n\nDown\n2 Title: a clue" },
    Draft {},
    Draft { title: "Clues to come", grid: "...\n.#." },
  ]
  expect read(write(drafts)) == drafts
}

const typed_lines: List<Text> = [
  "CAT#", "DOWN", "1AB", "Across", "1 Pet", "2d Tot", "By Ada", "", "  set in", "Title: Emma",
  "title:", "Grid: AB", "Clues: 1 Pet",
]

fn typed(drawn: [u8]) -> Text {
  drawn.map(it => typed_lines[Int(it) % typed_lines.size]).join("\n").trim()
}

test "whatever is typed in each box is read back in that box" (
  drawn: List<(u8, List<u8>, List<u8>)>,
) {
  drafts = drawn.map(((title, grid, clues)) => Draft {
    title: typed([title]),
    grid: typed(grid),
    clues: typed(clues),
  })

  expect read(write(drafts)) == drafts
}
