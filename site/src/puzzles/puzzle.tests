import ./made_up { answers, farm, farm_clued, farm_with, faults_in, pick }

test "clues are put in order, and each knows its squares" {
  expect answers("Down\n2 Toddler\n1 Heifer\nAcross\n4 Damp\n1 Pet\n3 Steer")
    == ["1 Pet = CAT", "3 Steer = OX", "4 Damp = WET", "1 Heifer = COW", "2 Toddler = TOT"]
}

test "a linked answer has the squares of all its entries, which need no clues of their own" {
  expect answers("Across\n4,1 Soggy pet\n3/2 Calf\nDown\n1 Heifer")
    == ["3, 2 Down Calf = OXTOT", "4, 1 Soggy pet = WETCAT", "1 Heifer = COW"]
}

test "a link to a clue's own number means the entry that runs the other way" {
  expect answers("Across\n1,1 Yoga pose\n3 Steer\n4 Damp\nDown\n2 Toddler")[0]
    == "1, 1 Down Yoga pose = CATCOW"
}

test "Down after a linked number is its direction, in any capitals" {
  numbers = each("3, 2 Down", "3 & 2 DOWN")
  found = answers("Across\n1 Mouser\n{numbers} Calf (2,3)\n4 Soaked\nDown\n1 Dairy animal\n2 See 3")
  expect found[1] == "3, 2 Down Calf (2,3) = OXTOT" and found[4] == "2 See 3: Calf (2,3) = OXTOT"
}

test "a direction chooses between the two entries that have a linked number" {
  expect answers("Across\n1 Mouser\n3 Beast\n4, 1 Down Damp beast (3,3)\nDown\n2 Toddler")[2]
    == "4, 1 Down Damp beast (3,3) = WETCOW"
}

test "a direction can be cut short after a space, but capitals there begin the clue's words" {
  others = "Down\n1 Heifer\n2 Toddler\nAcross\n1 Mouser\n3 Beast\n"
  expect answers("{others}4, 1 dn Damp beast")[2] == "4, 1 Down Damp beast = WETCOW"
  expect answers("{others}4, 2 AC/DC hit")[2] == "4, 2 Down AC/DC hit = WETTOT"
}

test "a linked clue's own words can only begin with Down after a colon or a full stop" {
  others = "1 Mouser\nDown\n1 Dairy animal\n2 Toddler"
  expect faults_in(farm_clued("Across\n4, 3 Down and out\n{others}")) == [
    "4 Across goes on into 3 Down, but the grid has no such answer.",
    "There's no clue for 3 Across.",
  ]
  expect answers("Across\n4, 3{each(":", ".")} Down and out\n{others}")[1]
    == "4, 3 Down and out = WETOX"
}

test "a direction that's written as a word is printed, even in the list that runs that way" {
  found = read(farm_with("1 Dairy animal\n2 Toddler", "1, 2 Down Young heifer"))
  expect (found.clues[3].label, found.clues[3].text) == ("1, 2 Down", "Young heifer")
}

test "a link can be wrapped among its numbers" {
  numbers = each("3\n& 2 Down", "3,\n2 Down", "3, 2\nDown")
  expect answers("Across\n1 Mouser\n{numbers} Calf\n4 Soaked\nDown\n1 Dairy animal")[1]
    == "3, 2 Down Calf = OXTOT"
}

test "a With clue is a link, and is printed as it was written" {
  clues = farm.clues.replace("Dairy animal", "With 4-Across, damp beast").replace("Soaked", "See 1")
  expect answers(clues)[2..4]
    == ["4 See 1: With 4-Across, damp beast = COWWET", "1 With 4-Across, damp beast = COWWET"]

  calf = farm.clues.replace("Beast", "With 2-Down, a calf").replace("\n2 Toddler", "")
  expect answers(calf)[1] == "3 With 2-Down, a calf = OXTOT"
}

test "a With clue that names an entry that the grid doesn't have is a mistake" {
  expect faults_in(farm_with("Beast", "With 4-Down, a calf"))
    == ["3 Across goes on into 4 Down, but the grid has no such answer."]
}

test "any other mention of an entry isn't part of the answer" {
  words = each(
    "With 4 legs, a beast",
    "With 4, a beast",
    "With 2-Down's help, a beast",
    "With 2-Down a beast",
    "With 1-, 2-Down is a beast",
    "Without 2-Down, a beast",
    "Mate of 1-Down",
    "Seen with 1-Down, a beast",
  )
  expect answers(farm.clues.replace("Beast", words))[1] == "3 {words} = OX"
}

test "blank lines can part the clues, and a wrapped one is still joined" {
  clues = "Across\n\n1 Mouser\n\n3 Beast\n\n4 Soaked\n\nDown\n\n1 Dairy animal\n\n2 Toddler, or a\nsmall drink"
  expect answers(clues)[4] == "2 Toddler, or a small drink = TOT"
}

test "a heading that comes twice is a mistake" {
  (clue, words) = each(
    ("Toddler", "Young reader of Watership\nDown"),
    ("Soaked", "Like the weather on Watership\nDown"),
  )
  expect faults_in(farm_with(clue, words))
    == ["The heading Down comes twice. One of them may belong to the clue above it."]
  expect answers(farm.clues.replace("Toddler", "Young reader of Watership Down"))[4]
    == "2 Young reader of Watership Down = TOT"
}

test "a heading that no clue needs is a mistake straight under a clue, even if it comes once" {
  expect faults_in(Draft { grid: "OX", clues: "Across\n1 Beast of Watership\nDown" }) == [
    "“Down” may belong to the clue for 1 Across. Put it on that clue's line, or leave a blank line above it.",
  ]
  expect faults_in(Draft { grid: "OX", clues: "Across\n1 Beast\n\nDown" }) == []
}

test "headings are accepted if they begin their lists, whichever clues give their own directions" {
  across = each("Across\n1 Pet\n3 Steer\n4 Damp", "Across\n1a Pet\n3a Steer\n4a Damp")
  expect faults_in(farm_clued("{across}\nDown\n1d Heifer\n2d Toddler")) == []
  expect faults_in(farm_clued("1a Pet\n3a Steer\n4a Damp\nDown\n1 Heifer\n2 Toddler")) == []
}

const wrapped_words: List<Text> = ["it", "down", "across", "down.", "across?", "(down)", "clues"]
data Wrapped { word: u8, starts_line: Bool }

// In the middle of a list, the other direction reads as a heading, which leaves mistakes to mend.
test "however its clues are wrapped, a puzzle that's accepted has all of their words" (
  drawn: List<Wrapped>,
  clue: u8,
) {
  var clues: List<Text> = ["1 Pet", "3 Damp", "1 Heifer", "2 Toddler"]
  for it in drawn {
    space = if it.starts_line { "\n" } else { " " }
    clues[Int(clue) % 4].add(space + pick(wrapped_words, it.word))
  }

  text = "Across\n{clues[..2].join("\n")}\nDown\n{clues[2..].join("\n")}"
  made = read(Draft { title: "Farm", grid: "CAT\nO#O\nWET", clues: text }) catch _ {
    expect Int(clue) % 4 is 0 | 2
    return
  }

  expect made.clues.map(it => "{it.label} {it.text}") == clues.map(it => it.replace("\n", " "))
}

const last_words: List<Text> = [
  "Down", "Across", "DOWN", "Across?", "(Down)", "Down.", "down", "across",
]

// How a list says which way its clues run. With `suffixes`, they can come in any order.
type Manner = headings | suffixes | both

test "however a list gives its directions, no heading takes a word from an accepted clue" (
  manner: Manner,
  order: List<u8>,
  wraps: List<(u8, u8)>,
  is_spaced: Bool,
) {
  var clues: List<Text> = ["1a Pet", "3a Damp", "1d Heifer", "2d Toddler"]
  for (clue, word) in wraps[..min(wraps.size, 1 + order.size % 3)] {
    clues[Int(clue) % 4].add("\n{pick(last_words, word)}")
  }

  expected = clues.map(it => it[3..].replace("\n", " "))
  gap = if is_spaced { "\n\n" } else { "\n" }
  if manner == :headings { clues = clues.map(it => "{it[..1]}{it[2..]}") }
  if manner == :suffixes {
    for at, other in order { clues.swap(at % 4, Int(other) % 4) }
  } else {
    clues[0] = "Across{gap}{clues[0]}"
    clues[2] = "Down{gap}{clues[2]}"
    if order.size % 2 == 1 { clues = clues[2..] + clues[..2] }
  }

  made = read(Draft { title: "Farm", grid: "CAT\nO#O\nWET", clues: clues.join(gap) }) catch _ {
    expect not wraps.is_empty()
    return
  }

  expect made.clues.map(it => it.text) == expected
}

test "every mistake in the clues is reported at once" {
  expect faults_in(farm_clued("Farm\nAcross\n1 Pet\n1 Tom\n2 Oops\nDown\n1,9 Heifer\n2")) == [
    "“Farm” isn't a numbered clue under Across or Down.",
    "1 Across has two clues.",
    "There's a clue for 2 Across, but the grid has no such answer.",
    "1 Down goes on into 9, but the grid has no such answer.",
    "The clue for 2 Down has no words.",
    "There's no clue for 3, 4 Across.",
  ]
}

test "a grid needs at least one answer" {
  expect faults_in(Draft { grid: "", clues: "" }) == ["The grid is empty."]
  expect faults_in(Draft { grid: "A#\n#B", clues: "" }) == ["The grid has no room for an answer."]
}
