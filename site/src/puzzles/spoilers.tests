import ./collection { Draft }
import ./made_up { answers, clue_text, farm, farm_clued, farm_with, faults_in, grid_text, pick }
import ./puzzle

const empty_grid = "...#\n.#..\n...#"

test "a solution straight under the last clue is a mistake, and isn't printed as its words" {
  clues = "{farm.clues}\nSolution\n{farm.grid}"
  expect faults_in(Draft { grid: empty_grid, clues }) == [
    "The clues have a grid among them, from “CAT#” on. A solution goes in the Grid box.",
    "“Solution” would be printed as part of the clue for 2 Down. Answers go in the Grid box.",
  ]
}

test "a solution under a clue is a mistake with brackets too" {
  expect faults_in(Draft { grid: empty_grid, clues: "{farm.clues}\n(CA)T#\nO#O(X)\nWET#" })
    == ["The clues have a grid among them, from “(CA)T#” on. A solution goes in the Grid box."]
}

test "a line of answers straight under a clue is a mistake, even if the grid has no letters" {
  line = each("Answers: 1 CAT, 3 OX", "SOLUTION")
  expect faults_in(Draft { grid: each(farm.grid, empty_grid), clues: "{farm.clues}\n{line}" })
    == ["“{line}” would be printed as part of the clue for 2 Down. Answers go in the Grid box."]
}

test "a clue that has its own answer in capitals is a mistake" {
  expect faults_in(farm_with("Mouser", "Mouser : CAT"))
    == ["The clue for 1 Across would be printed with its answer, CAT."]
}

test "a pointer can't be given its own answer among the words that it repeats" {
  expect faults_in(
    farm_clued(farm.clues.replace("Beast", "Calf : TOT").replace("Toddler", "See 3"))
  ) == ["The clue for 2 Down would be printed with its answer, TOT."]
}

test "words that only look like answers are printed whole" {
  (clue, words) = each(
    ("Beast", "Answer: a beast"),
    ("Beast", "BOXER's beast"),
    ("Soaked", "Like a CAT in the rain"),
    ("Mouser", "Mouser that won't\nanswer"),
    ("Mouser", "Mouser that never\nAnswers to its name"),
    ("Mouser", "Cat, or a cat"),
  )
  made = puzzle.read(farm_with(clue, words))
  expect made.clues.any(it => it.text == words.replace("\n", " "))
}

test "an entry that lacks a letter has no answer to give away" {
  clues = farm.clues.replace("Mouser", "CA mouser")
  expect faults_in(Draft { grid: "CA.#\nO#OX\nWET#", clues }) == []
  expect faults_in(Draft { grid: "CA.#\nO#OX\nWET#", clues: clues.replace("Beast", "Beast (OX)") })
    == ["The clue for 3 Across would be printed with its answer, OX."]
}

type Side = Int where 2 <= it <= 9
data Paste { line: u8, is_spaced: Bool, is_small: Bool, block: u8, above: u8, below: u8 }

test "a puzzle is never accepted with its solution among the clues, wherever that's pasted" (
  rows: Side,
  columns: Side,
  is_filled: Bool,
  paste: Paste,
) {
  solution = grid_text(rows, columns, (row, column) => (row + 2 * column) % 5 == 4)
  given = if is_filled {
    solution
  } else {
    solution.char_list().map(it => if it is 'A'..='Z' { "_" } else { "{it}" }).join("")
  }

  var lines = clue_text(given, 2).lines().map(line => "{line}")
  expect faults_in(Draft { grid: given, clues: lines.join("\n") }) == []

  var pasted = solution.replace("#", pick(["#", ".", "■", "x"], paste.block))
  if paste.is_small { pasted = pasted.lower_ascii() }
  if paste.is_spaced { pasted = pasted.char_list().map(it => "{it}").join(" ") }
  around: List<Text> = ["", "\n", "Solution\n", "Set by Ada\n"]
  pasted = pick(around, paste.above) + pasted + pick(around, paste.below)
  lines.insert(Int(paste.line) % (lines.size + 1), pasted.trim_suffix("\n"))
  expect faults_in(Draft { grid: given, clues: lines.join("\n") }) != []
}

test "wrapped lines are only taken for a grid if they have its size" {
  clues = "Across\n1 Mouser\n3 Beast\n4 Soaked\nDown\n1 Heifer\n2 One\nthat\nwill\n"
  expect answers("{clues}crawl")[4] == "2 One that will crawl = TOT"
  expect answers(clues)[4] == "2 One that will = TOT"
}

// Each of the farm's clues, with its name and its answer.
const farm_answers: List<(Text, Text, Text)> = [
  ("Mouser", "1 Across", "CAT"),
  ("Beast", "3 Across", "OX"),
  ("Soaked", "4 Across", "WET"),
  ("Dairy animal", "1 Down", "COW"),
  ("Toddler", "2 Down", "TOT"),
]

// Text to put beside a word, and whether it leaves the word whole.
const neighbors: List<(Text, Bool)> = [
  (" ", true),
  (" : ", true),
  ("=", true),
  ("(", true),
  (")", true),
  ("”", true),
  ("-", true),
  ("’", true),
  ("_", true),
  ("\u{a0}", true),
  ("\u{200b} ", true),
  (" x\n", true),
  ("S", false),
  ("s", false),
  ("É", false),
  ("2", false),
  ("\u{ad}S\u{ad}", false),
]

data Mention { entry: u8, before: u8, after: u8, is_small: Bool }

test "a clue is refused just if its own answer is among its words, in capitals" (
  clue: u8,
  mentions: List<Mention>,
  is_filled: Bool,
) {
  (words, name, own) = pick(farm_answers, clue)
  var text = copy words, is_given = false
  for it in mentions {
    answer = pick(farm_answers, it.entry).2
    (before, starts_word) = pick(neighbors, it.before)
    (after, ends_word) = pick(neighbors, it.after)
    text.add(" or {before}{if it.is_small { answer.lower_ascii() } else { answer }}{after}")
    text.add(if ends_word { "and so on" } else { "" })
    if answer == own and starts_word and ends_word and not it.is_small { is_given = true }
  }

  grid = if is_filled { farm.grid } else { empty_grid }
  expect faults_in(Draft { ..farm_with(words, text), grid })
    == if is_given and is_filled {
      ["The clue for {name} would be printed with its answer, {own}."]
    } else {
      []
    }
}

// What follows the word on its line, and whether that makes it a list of answers.
const sequels: List<(Text, Bool)> = [
  ("", true),
  (":", true),
  (": 1 cat, 3 ox", true),
  (" : see: below", true),
  (":cat", true),
  ("\u{200b}", true),
  (" to a riddle", false),
  (" me: why?", false),
  ("able", false),
  ("?", false),
]

type Capitals = small | first | throughout

test "a line under any clue is refused just if it announces answers" (
  clue: u8,
  word: u8,
  capitals: Capitals,
  sequel: u8,
  is_wrapped: Bool,
  is_filled: Bool,
) {
  (words, name, _) = pick(farm_answers, clue)
  spelling =
    pick(["Answer", "Answers", "Solution", "Solutions", "Explanation", "Explanations"], word)
  advice = if spelling.starts_with("Explanation") {
    "That goes in the Explanation box."
  } else {
    "Answers go in the Grid box."
  }

  (rest, announces) = pick(sequels, sequel)
  opening = match capitals {
    :small => spelling.lower_ascii()
    :first => spelling
    :throughout => spelling.upper_ascii()
  }

  line = opening + rest
  above = if is_wrapped { "{words}, and\nso on" } else { words }
  grid = if is_filled { farm.grid } else { empty_grid }
  expect faults_in(Draft { ..farm_with(words, "{above}\n{line}"), grid })
    == if announces and capitals != :small {
      ["“{line}” would be printed as part of the clue for {name}. {advice}"]
    } else {
      []
    }
}

test "a line of answers or an explanation is a mistake in a note" {
  expect faults_in(Draft { ..farm, note: "Answers: CAT, OX" })
    == ["“Answers: CAT, OX” would be printed as part of the note. Answers go in the Grid box."]
  expect faults_in(Draft { ..farm, note: "Enjoy!\n\n Explanation: all are short" }) == [
    "“Explanation: all are short” would be printed as part of the note. That goes in the Explanation box.",
  ]
}

test "a grid is a mistake in a note, with or without brackets and blank lines" {
  (row, gap) = (each("(CA)T#", "CAT#", "(cat#"), each("\n", "\n\n"))
  expect faults_in(Draft { ..farm, note: ["Enjoy!", row, "O#OX", "WET#"].join(gap) })
    == ["The note has a grid in it, from “{row}” on. A solution goes in the Grid box."]
}

test "an explanation is a mistake straight under a clue" {
  expect faults_in(farm_clued("{farm.clues}\nExplanation: all are short")) == [
    "“Explanation: all are short” would be printed as part of the clue for 2 Down. That goes in the Explanation box.",
  ]
}

test "“Explanations” is a mistake too, as the note and straight under a clue" {
  line = "Explanations: all are short"
  expect faults_in(Draft { ..farm, note: line })
    == ["“{line}” would be printed as part of the note. That goes in the Explanation box."]
  expect faults_in(farm_clued("{farm.clues}\n{line}")) == [
    "“{line}” would be printed as part of the clue for 2 Down. That goes in the Explanation box.",
  ]
}

test "words that only look like those are kept whole, and an explanation can say anything" {
  made = puzzle.read(Draft {
    ..farm,
    clues: farm.clues.replace("Beast", "Explanation: a beast"),
    note: "Answers are all short.\nCAT#\nO#OX",
    explanation: "Answers:\n{farm.grid}",
  })

  expect made.theme.note == ["Answers are all short.", "CAT#", "O#OX"]
  expect made.theme.explanation == ["Answers:", "CAT#", "O#OX", "WET#"]
  expect made.clues[1].text == "Explanation: a beast"
}

test "a line is refused in a note just if it would be under a clue" {
  word = each(
    "Answer",
    "ANSWERS",
    "Solutions",
    "Explanation",
    "EXPLANATION",
    "Explanations",
    "explanation",
    "Key",
  )
  line = each("", "\u{200b} ") + word + each("", ":", " : all short", " follows", "\u{ad}")
  expect faults_in(Draft { ..farm, note: line }).size
    == faults_in(farm_clued("{farm.clues}\n{line}")).size
}
