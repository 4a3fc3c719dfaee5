import ./made_up { farm, farm_clued, faults_in }
import ./puzzle

test "line breaks are kept, and so are blank lines except at either end" {
  text = "\n Read  the\tcircles. \r\n\u{a0}\ne\u{301}\n\n"
  lines: List<Text> = ["Read the circles.", "", "é"]
  expect read(Draft { setter: " Tabby,\nRex ", note: text, explanation: text })
    == Theme { setter: "Tabby, Rex", note: lines, explanation: lines }
}

test "a box that looks empty is empty" {
  blank = each("", " \n", "\u{200b}\n\u{a0}")
  expect read(Draft { setter: blank, note: blank, explanation: blank })
    == Theme { setter: "", note: [], explanation: [] }
}

test "a setter is the same with or without By before it, in any capitals and spacing" {
  name = each("Tabby", "Byron", "By-the-by", "Stand by Me", "By", "")
  lead = each("", "\u{200b} ") + each("By", "by", "BY", "bY") + each(" ", "\u{a0}", " \t ")
  expect read(Draft { setter: name }).setter == name
  expect read(Draft { setter: lead + name }).setter == name
}

test "a line of answers or an explanation is a mistake in a note" {
  expect faults_in(Draft { ..farm, note: "Answers: CAT, OX" })
    == ["“Answers: CAT, OX” would be printed as part of the note. Answers go in the Grid box."]
  expect faults_in(Draft { ..farm, note: "Enjoy!\n\n Explanation: all are short" }) == [
    "“Explanation: all are short” would be printed as part of the note. That goes in the Explanation box.",
  ]
}

test "a grid is a mistake in a note, with or without brackets and blank lines" {
  (row, gap) = (each("(CA)T#", "CAT#", "(cat#"), each("\n", "\n\n"))
  expect faults_in(Draft { ..farm, note: ["Enjoy!", row, "O#OX", "WET#"].join(gap) })
    == ["The note has a grid in it, from “{row}” on. A solution goes in the Grid box."]
}

test "an explanation is a mistake straight under a clue" {
  expect faults_in(farm_clued("{farm.clues}\nExplanation: all are short")) == [
    "“Explanation: all are short” would be printed as part of the clue for 2 Down. That goes in the Explanation box.",
  ]
}

test "“Explanations” is a mistake too, as the note and straight under a clue" {
  line = "Explanations: all are short"
  expect faults_in(Draft { ..farm, note: line })
    == ["“{line}” would be printed as part of the note. That goes in the Explanation box."]
  expect faults_in(farm_clued("{farm.clues}\n{line}")) == [
    "“{line}” would be printed as part of the clue for 2 Down. That goes in the Explanation box.",
  ]
}

test "words that only look like those are kept whole, and an explanation can say anything" {
  made = puzzle.read(Draft {
    ..farm,
    clues: farm.clues.replace("Beast", "Explanation: a beast"),
    note: "Answers are all short.\nCAT#\nO#OX",
    explanation: "Answers:\n{farm.grid}",
  })

  expect made.theme.note == ["Answers are all short.", "CAT#", "O#OX"]
  expect made.theme.explanation == ["Answers:", "CAT#", "O#OX", "WET#"]
  expect made.clues[1].text == "Explanation: a beast"
}

test "a line is refused in a note just if it would be under a clue" {
  word = each(
    "Answer",
    "ANSWERS",
    "Solutions",
    "Explanation",
    "EXPLANATION",
    "Explanations",
    "explanation",
    "Key",
  )
  line = each("", "\u{200b} ") + word + each("", ":", " : all short", " follows", "\u{ad}")
  expect faults_in(Draft { ..farm, note: line }).size
    == faults_in(farm_clued("{farm.clues}\n{line}")).size
}
