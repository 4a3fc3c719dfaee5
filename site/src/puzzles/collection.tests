import ./made_up { pick }

test "each title begins a puzzle, whose grid ends where its clues begin" {
  text =
    "\u{feff}\nTitle: One: a start\r\nAB\r\nACROSS\r\n1 First\r\n\r\ntitle:Two\n\nC\nD\n1d Second\n"
  expect read(text) == [
    Draft { title: "One: a start", grid: "AB", clues: "ACROSS\n1 First" },
    Draft { title: "Two", grid: "C\nD", clues: "1d Second" },
  ]
}

test "one puzzle needs no title, and nothing at all is no puzzle" {
  expect read("AB\n\nAcross\n1 First") == [Draft { grid: "AB", clues: "Across\n1 First" }]
  expect read(" \n\n") == []
}

test "a row that spells a heading stays in its grid" {
  for grid in ["DOWN\nA##O\nM##W", "##DOWN\nACROSS\nA#####", "SEED\nDOWN", "#DOWN#\nABCDEF"] {
    for gap in ["\n", "\n\n"] {
      expect read("Title: Tricky\n{grid}{gap}Across\n1 Fluff\nDown\n1 Weir")
        == [Draft { title: "Tricky", grid, clues: "Across\n1 Fluff\nDown\n1 Weir" }]
    }
  }
}

test "labeled lines above the grid fill By, Note and Explanation, in any capitals and any order" {
  above = "by: Tabby\nNote: Read the circles.\n\n\u{a0}BY:Rex \nBy:\nExplanation: An X: nearly.\nNOTE:\nNOTE: A river."
  themed = Draft {
    grid: "O(X)",
    clues: "Across\n1 Beast",
    setter: "Tabby, Rex",
    note: "Read the circles.\n\nA river.",
    explanation: "An X: nearly.",
  }

  expect read("Title: Farm\n{above}\nO(X)\nAcross\n1 Beast") == [Draft { ..themed, title: "Farm" }]
  expect read("{above}\nGrid: O(X)\nClues: Across\nClues: 1 Beast") == [themed]
}

test "below the top of the grid, those lines stay where they are" {
  expect read("BY\nBy: Rex\nAcross\n1 Near\nNote: a preposition")
    == [Draft { grid: "BY\nBy: Rex", clues: "Across\n1 Near\nNote: a preposition" }]
}

test "what's written is read back the same" {
  drafts = [
    Draft { title: "One", grid: "AB\n#C", clues: "Across\n1 First\n\nDown\n2 Title: a clue" },
    Draft {},
    Draft { title: "Clues to come", grid: "...\n.#." },
  ]
  expect read(write(drafts)) == drafts
}

const typed_lines: List<Text> = [
  "CAT#", "DOWN", "1AB", "Across", "1 Pet", "2d Tot", "By Ada", "", "  set in", "Title: Emma",
  "title:", "Grid: AB", "Clues: 1 Pet", "(CA)T#", "By: Ada", "note: Mind", "Explanation:",
]

fn untrimmed(drawn: [u8]) -> Text { drawn.map(it => pick(typed_lines, it)).join("\n") }

fn typed(drawn: [u8]) -> Text { untrimmed(drawn).trim() }

data Typing {
  title: u8,
  grid: List<u8>,
  clues: List<u8>,
  setter: u8?,
  note: List<u8>,
  explanation: List<u8>,
}

test "whatever is typed in each box is read back in that box" (drawn: List<Typing>) {
  drafts = drawn.map(it => Draft {
    title: typed([it.title]),
    grid: typed(it.grid),
    clues: typed(it.clues),
    setter: it.setter.map(name => typed([name])) else "",
    note: untrimmed(it.note),
    explanation: untrimmed(it.explanation),
  })

  expect read(write(drafts)) == drafts
}
