import ./made_up { answers, clue_text, farm, farm_clued, farm_with, faults_in, grid_text, pick }

const empty_grid = "...#\n.#..\n...#"

test "clues are put in order, and each knows its squares" {
  expect answers("Down\n2 Toddler\n1 Heifer\nAcross\n4 Damp\n1 Pet\n3 Steer")
    == ["1 Pet = CAT", "3 Steer = OX", "4 Damp = WET", "1 Heifer = COW", "2 Toddler = TOT"]
}

test "a linked answer has the squares of all its entries, which need no clues of their own" {
  expect answers("Across\n4,1 Soggy pet\n3/2 Calf\nDown\n1 Heifer")
    == ["3, 2 Down Calf = OXTOT", "4, 1 Soggy pet = WETCAT", "1 Heifer = COW"]
}

test "a link to a clue's own number means the entry that runs the other way" {
  expect answers("Across\n1,1 Yoga pose\n3 Steer\n4 Damp\nDown\n2 Toddler")[0]
    == "1, 1 Down Yoga pose = CATCOW"
}

test "Down after a linked number is its direction, in any capitals" {
  numbers = each("3, 2 Down", "3 & 2 DOWN")
  found = answers("Across\n1 Mouser\n{numbers} Calf (2,3)\n4 Soaked\nDown\n1 Dairy animal\n2 See 3")
  expect found[1] == "3, 2 Down Calf (2,3) = OXTOT" and found[4] == "2 See 3: Calf (2,3) = OXTOT"
}

test "a direction chooses between the two entries that have a linked number" {
  expect answers("Across\n1 Mouser\n3 Beast\n4, 1 Down Damp beast (3,3)\nDown\n2 Toddler")[2]
    == "4, 1 Down Damp beast (3,3) = WETCOW"
}

test "a direction can be cut short after a space, but capitals there begin the clue's words" {
  others = "Down\n1 Heifer\n2 Toddler\nAcross\n1 Mouser\n3 Beast\n"
  expect answers("{others}4, 1 dn Damp beast")[2] == "4, 1 Down Damp beast = WETCOW"
  expect answers("{others}4, 2 AC/DC hit")[2] == "4, 2 Down AC/DC hit = WETTOT"
}

test "a linked clue's own words can only begin with Down after a colon or a full stop" {
  others = "1 Mouser\nDown\n1 Dairy animal\n2 Toddler"
  expect faults_in(farm_clued("Across\n4, 3 Down and out\n{others}")) == [
    "4 Across goes on into 3 Down, but the grid has no such answer.",
    "There's no clue for 3 Across.",
  ]
  expect answers("Across\n4, 3{each(":", ".")} Down and out\n{others}")[1]
    == "4, 3 Down and out = WETOX"
}

test "a direction that's written as a word is printed, even in the list that runs that way" {
  found = read(farm_with("1 Dairy animal\n2 Toddler", "1, 2 Down Young heifer"))
  expect (found.clues[3].label, found.clues[3].text) == ("1, 2 Down", "Young heifer")
}

test "a link can be wrapped among its numbers" {
  numbers = each("3\n& 2 Down", "3,\n2 Down", "3, 2\nDown")
  expect answers("Across\n1 Mouser\n{numbers} Calf\n4 Soaked\nDown\n1 Dairy animal")[1]
    == "3, 2 Down Calf = OXTOT"
}

test "a With clue is a link, and is printed as it was written" {
  clues = farm.clues.replace("Dairy animal", "With 4-Across, damp beast").replace("Soaked", "See 1")
  expect answers(clues)[2..4]
    == ["4 See 1: With 4-Across, damp beast = COWWET", "1 With 4-Across, damp beast = COWWET"]

  calf = farm.clues.replace("Beast", "With 2-Down, a calf").replace("\n2 Toddler", "")
  expect answers(calf)[1] == "3 With 2-Down, a calf = OXTOT"
}

test "a With clue that names an entry that the grid doesn't have is a mistake" {
  expect faults_in(farm_with("Beast", "With 4-Down, a calf"))
    == ["3 Across goes on into 4 Down, but the grid has no such answer."]
}

test "any other mention of an entry isn't part of the answer" {
  words = each(
    "With 4 legs, a beast",
    "With 4, a beast",
    "With 2-Down's help, a beast",
    "With 2-Down a beast",
    "With 1-, 2-Down is a beast",
    "Without 2-Down, a beast",
    "Mate of 1-Down",
    "Seen with 1-Down, a beast",
  )
  expect answers(farm.clues.replace("Beast", words))[1] == "3 {words} = OX"
}

test "blank lines can part the clues, and a wrapped one is still joined" {
  clues = "Across\n\n1 Mouser\n\n3 Beast\n\n4 Soaked\n\nDown\n\n1 Dairy animal\n\n2 Toddler, or a\nsmall drink"
  expect answers(clues)[4] == "2 Toddler, or a small drink = TOT"
}

test "a solution straight under the last clue is a mistake, and isn't printed as its words" {
  clues = "{farm.clues}\nSolution\n{farm.grid}"
  expect faults_in(Draft { grid: empty_grid, clues }) == [
    "The clues have a grid among them, from “CAT#” on. A solution goes in the Grid box.",
    "“Solution” would be printed as part of the clue for 2 Down. Answers go in the Grid box.",
  ]
}

test "a solution under a clue is a mistake with brackets too" {
  expect faults_in(Draft { grid: empty_grid, clues: "{farm.clues}\n(CA)T#\nO#O(X)\nWET#" })
    == ["The clues have a grid among them, from “(CA)T#” on. A solution goes in the Grid box."]
}

test "a line of answers straight under a clue is a mistake, even if the grid has no letters" {
  line = each("Answers: 1 CAT, 3 OX", "SOLUTION")
  expect faults_in(Draft { grid: each(farm.grid, empty_grid), clues: "{farm.clues}\n{line}" })
    == ["“{line}” would be printed as part of the clue for 2 Down. Answers go in the Grid box."]
}

test "a clue that has its own answer in capitals is a mistake" {
  expect faults_in(farm_with("Mouser", "Mouser : CAT"))
    == ["The clue for 1 Across would be printed with its answer, CAT."]
}

test "a pointer can't be given its own answer among the words that it repeats" {
  expect faults_in(
    farm_clued(farm.clues.replace("Beast", "Calf : TOT").replace("Toddler", "See 3"))
  ) == ["The clue for 2 Down would be printed with its answer, TOT."]
}

test "words that only look like answers are printed whole" {
  (clue, words) = each(
    ("Beast", "Answer: a beast"),
    ("Beast", "BOXER's beast"),
    ("Soaked", "Like a CAT in the rain"),
    ("Mouser", "Mouser that won't\nanswer"),
    ("Mouser", "Mouser that never\nAnswers to its name"),
    ("Mouser", "Cat, or a cat"),
  )
  made = read(farm_with(clue, words))
  expect made.clues.any(it => it.text == words.replace("\n", " "))
}

test "an entry that lacks a letter has no answer to give away" {
  clues = farm.clues.replace("Mouser", "CA mouser")
  expect faults_in(Draft { grid: "CA.#\nO#OX\nWET#", clues }) == []
  expect faults_in(Draft { grid: "CA.#\nO#OX\nWET#", clues: clues.replace("Beast", "Beast (OX)") })
    == ["The clue for 3 Across would be printed with its answer, OX."]
}

type Side = Int where 2 <= it <= 9
data Paste { line: u8, is_spaced: Bool, is_small: Bool, block: u8, above: u8, below: u8 }

test "a puzzle is never accepted with its solution among the clues, wherever that's pasted" (
  rows: Side,
  columns: Side,
  is_filled: Bool,
  paste: Paste,
) {
  solution = grid_text(rows, columns, (row, column) => (row + 2 * column) % 5 == 4)
  given = if is_filled {
    solution
  } else {
    solution.char_list().map(it => if it is 'A'..='Z' { "_" } else { "{it}" }).join("")
  }

  var lines = clue_text(given, 2).lines().map(line => "{line}")
  expect faults_in(Draft { grid: given, clues: lines.join("\n") }) == []

  var pasted = solution.replace("#", pick(["#", ".", "■", "x"], paste.block))
  if paste.is_small { pasted = pasted.lower_ascii() }
  if paste.is_spaced { pasted = pasted.char_list().map(it => "{it}").join(" ") }
  around: List<Text> = ["", "\n", "Solution\n", "Set by Ada\n"]
  pasted = pick(around, paste.above) + pasted + pick(around, paste.below)
  lines.insert(Int(paste.line) % (lines.size + 1), pasted.trim_suffix("\n"))
  expect faults_in(Draft { grid: given, clues: lines.join("\n") }) != []
}

test "wrapped lines are only taken for a grid if they have its size" {
  clues = "Across\n1 Mouser\n3 Beast\n4 Soaked\nDown\n1 Heifer\n2 One\nthat\nwill\n"
  expect answers("{clues}crawl")[4] == "2 One that will crawl = TOT"
  expect answers(clues)[4] == "2 One that will = TOT"
}

// Each of the farm's clues, with its name and its answer.
const farm_answers: List<(Text, Text, Text)> = [
  ("Mouser", "1 Across", "CAT"),
  ("Beast", "3 Across", "OX"),
  ("Soaked", "4 Across", "WET"),
  ("Dairy animal", "1 Down", "COW"),
  ("Toddler", "2 Down", "TOT"),
]

// Text to put beside a word, and whether it leaves the word whole.
const neighbors: List<(Text, Bool)> = [
  (" ", true),
  (" : ", true),
  ("=", true),
  ("(", true),
  (")", true),
  ("”", true),
  ("-", true),
  ("’", true),
  ("_", true),
  ("\u{a0}", true),
  ("\u{200b} ", true),
  (" x\n", true),
  ("S", false),
  ("s", false),
  ("É", false),
  ("2", false),
  ("\u{ad}S\u{ad}", false),
]

data Mention { entry: u8, before: u8, after: u8, is_small: Bool }

test "a clue is refused just if its own answer is among its words, in capitals" (
  clue: u8,
  mentions: List<Mention>,
  is_filled: Bool,
) {
  (words, name, own) = pick(farm_answers, clue)
  var text = copy words, is_given = false
  for it in mentions {
    answer = pick(farm_answers, it.entry).2
    (before, starts_word) = pick(neighbors, it.before)
    (after, ends_word) = pick(neighbors, it.after)
    text.add(" or {before}{if it.is_small { answer.lower_ascii() } else { answer }}{after}")
    text.add(if ends_word { "and so on" } else { "" })
    if answer == own and starts_word and ends_word and not it.is_small { is_given = true }
  }

  grid = if is_filled { farm.grid } else { empty_grid }
  expect faults_in(Draft { ..farm_with(words, text), grid })
    == if is_given and is_filled {
      ["The clue for {name} would be printed with its answer, {own}."]
    } else {
      []
    }
}

// What follows the word on its line, and whether that makes it a list of answers.
const sequels: List<(Text, Bool)> = [
  ("", true),
  (":", true),
  (": 1 cat, 3 ox", true),
  (" : see: below", true),
  (":cat", true),
  ("\u{200b}", true),
  (" to a riddle", false),
  (" me: why?", false),
  ("able", false),
  ("?", false),
]

type Capitals = small | first | throughout

test "a line under any clue is refused just if it announces answers" (
  clue: u8,
  word: u8,
  capitals: Capitals,
  sequel: u8,
  is_wrapped: Bool,
  is_filled: Bool,
) {
  (words, name, _) = pick(farm_answers, clue)
  spelling =
    pick(["Answer", "Answers", "Solution", "Solutions", "Explanation", "Explanations"], word)
  advice = if spelling.starts_with("Explanation") {
    "That goes in the Explanation box."
  } else {
    "Answers go in the Grid box."
  }

  (rest, announces) = pick(sequels, sequel)
  opening = match capitals {
    :small => spelling.lower_ascii()
    :first => spelling
    :throughout => spelling.upper_ascii()
  }

  line = opening + rest
  above = if is_wrapped { "{words}, and\nso on" } else { words }
  grid = if is_filled { farm.grid } else { empty_grid }
  expect faults_in(Draft { ..farm_with(words, "{above}\n{line}"), grid })
    == if announces and capitals != :small {
      ["“{line}” would be printed as part of the clue for {name}. {advice}"]
    } else {
      []
    }
}

test "a heading that comes twice is a mistake" {
  (clue, words) = each(
    ("Toddler", "Young reader of Watership\nDown"),
    ("Soaked", "Like the weather on Watership\nDown"),
  )
  expect faults_in(farm_with(clue, words))
    == ["The heading Down comes twice. One of them may belong to the clue above it."]
  expect answers(farm.clues.replace("Toddler", "Young reader of Watership Down"))[4]
    == "2 Young reader of Watership Down = TOT"
}

test "a heading that no clue needs is a mistake straight under a clue, even if it comes once" {
  expect faults_in(Draft { grid: "OX", clues: "Across\n1 Beast of Watership\nDown" }) == [
    "“Down” may belong to the clue for 1 Across. Put it on that clue's line, or leave a blank line above it.",
  ]
  expect faults_in(Draft { grid: "OX", clues: "Across\n1 Beast\n\nDown" }) == []
}

test "headings are accepted if they begin their lists, whichever clues give their own directions" {
  across = each("Across\n1 Pet\n3 Steer\n4 Damp", "Across\n1a Pet\n3a Steer\n4a Damp")
  expect faults_in(farm_clued("{across}\nDown\n1d Heifer\n2d Toddler")) == []
  expect faults_in(farm_clued("1a Pet\n3a Steer\n4a Damp\nDown\n1 Heifer\n2 Toddler")) == []
}

const wrapped_words: List<Text> = ["it", "down", "across", "down.", "across?", "(down)", "clues"]
data Wrapped { word: u8, starts_line: Bool }

// In the middle of a list, the other direction reads as a heading, which leaves mistakes to mend.
test "however its clues are wrapped, a puzzle that's accepted has all of their words" (
  drawn: List<Wrapped>,
  clue: u8,
) {
  var clues: List<Text> = ["1 Pet", "3 Damp", "1 Heifer", "2 Toddler"]
  for it in drawn {
    space = if it.starts_line { "\n" } else { " " }
    clues[Int(clue) % 4].add(space + pick(wrapped_words, it.word))
  }

  text = "Across\n{clues[..2].join("\n")}\nDown\n{clues[2..].join("\n")}"
  made = read(Draft { title: "Farm", grid: "CAT\nO#O\nWET", clues: text }) catch _ {
    expect Int(clue) % 4 is 0 | 2
    return
  }

  expect made.clues.map(it => "{it.label} {it.text}") == clues.map(it => it.replace("\n", " "))
}

const last_words: List<Text> = [
  "Down", "Across", "DOWN", "Across?", "(Down)", "Down.", "down", "across",
]

// How a list says which way its clues run. With `suffixes`, they can come in any order.
type Manner = headings | suffixes | both

test "however a list gives its directions, no heading takes a word from an accepted clue" (
  manner: Manner,
  order: List<u8>,
  wraps: List<(u8, u8)>,
  is_spaced: Bool,
) {
  var clues: List<Text> = ["1a Pet", "3a Damp", "1d Heifer", "2d Toddler"]
  for (clue, word) in wraps[..min(wraps.size, 1 + order.size % 3)] {
    clues[Int(clue) % 4].add("\n{pick(last_words, word)}")
  }

  expected = clues.map(it => it[3..].replace("\n", " "))
  gap = if is_spaced { "\n\n" } else { "\n" }
  if manner == :headings { clues = clues.map(it => "{it[..1]}{it[2..]}") }
  if manner == :suffixes {
    for at, other in order { clues.swap(at % 4, Int(other) % 4) }
  } else {
    clues[0] = "Across{gap}{clues[0]}"
    clues[2] = "Down{gap}{clues[2]}"
    if order.size % 2 == 1 { clues = clues[2..] + clues[..2] }
  }

  made = read(Draft { title: "Farm", grid: "CAT\nO#O\nWET", clues: clues.join(gap) }) catch _ {
    expect not wraps.is_empty()
    return
  }

  expect made.clues.map(it => it.text) == expected
}

test "every mistake in the clues is reported at once" {
  expect faults_in(farm_clued("Farm\nAcross\n1 Pet\n1 Tom\n2 Oops\nDown\n1,9 Heifer\n2")) == [
    "“Farm” isn't a numbered clue under Across or Down.",
    "1 Across has two clues.",
    "There's a clue for 2 Across, but the grid has no such answer.",
    "1 Down goes on into 9, but the grid has no such answer.",
    "The clue for 2 Down has no words.",
    "There's no clue for 3, 4 Across.",
  ]
}

test "a grid needs at least one answer" {
  expect faults_in(Draft { grid: "", clues: "" }) == ["The grid is empty."]
  expect faults_in(Draft { grid: "A#\n#B", clues: "" }) == ["The grid has no room for an answer."]
}
