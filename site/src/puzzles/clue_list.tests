import ./made_up { pick }

fn summary(text: Str) -> List<Text> {
  read(text).clues.map(clue => "{clue.number} {clue.direction.label}: {clue.text}")
}

test "clues take their direction from the heading above them" {
  expect summary("ACROSS:\n1. Pet\n4) Damp\n\n<Down>\n1\tDairy   animal\nClues across\n12: Yoke")
    == ["1 Across: Pet", "4 Across: Damp", "1 Down: Dairy animal", "12 Across: Yoke"]
}

test "a clue can give its own direction" {
  expect summary("1A Pet\n2d. Toddler\n3 across Yoke")
    == ["1 Across: Pet", "2 Down: Toddler", "3 Across: Yoke"]
}

test "a clue's first words aren't taken for part of its number" {
  expect summary("Across\n1 A pet\n2 down in the dumps\n3 1,000 kg\n4 Down")
    == ["1 Across: A pet", "2 Across: down in the dumps", "3 Across: 1,000 kg", "4 Across: Down"]
}

test "exactly three dots straight after the number are the clue's own" {
  expect summary("Across\n3...and cart\n4. Soaked\nDown\n1....and calf")
    == ["3 Across: ...and cart", "4 Across: Soaked", "1 Down: ...and calf"]
}

const numberings: List<Text> = ["3", "3a", "3-Across", "3, 2", "3 & 2 Down", "3/2d"]
const number_stops: List<Text> = ["", " ", ".", ". ", ")", ") ", ":", ": "]
const marks: List<Text> = ["...", "... ", "…", "“", "(", "-", "___ ", ")", ":", "."]

// With no stop after the numbers, only three dots can be told from one.
test "the marks that a clue's words begin with are all kept, however its numbers end" (
  numbering: u8,
  stop: u8,
  drawn: List<u8>,
) {
  ending = pick(number_stops, stop)
  words = drawn.map(it => pick(marks, it)).join("") + "and cart"
  dots = words.skip(0, ascii_set("."))
  if (ending == "" and dots != 3) or (ending == "." and dots == 2) { return }
  expect summary("Across\n{pick(numberings, numbering)}{ending}{words}") == ["3 Across: {words}"]
}

test "a clue that's broken over lines is joined" {
  expect summary("Across\n1 Dance of the\n1920s, for\n  flappers\n2\nToddler")
    == ["1 Across: Dance of the 1920s, for flappers", "2 Across: Toddler"]
}

test "a clue's last word can be “down” or “across”, on a line by itself" {
  expect summary("Across\n1 Sit\ndown\nDown\n1 It lows as it lies\ndown.\n2 Get\nacross")
    == ["1 Across: Sit down", "1 Down: It lows as it lies down.", "2 Down: Get across"]
  expect summary("across\n1 Pet\ndown\n\n1 Heifer") == ["1 Across: Pet", "1 Down: Heifer"]
}

test "a line that belongs to no clue is kept to report" {
  expect read("By Ada\n1 Pet\nDown\nAll are animals\n2 Yoke").stray_lines
    == ["By Ada", "1 Pet", "All are animals"]
}

// Lines with no blank one among them. `more` follow the first, and `gap` is the blank line below.
type Opening = heading | clue | prose
data Paragraph { opening: Opening, more: List<u8>, gap: u8 }

const prose: List<Text> = [
  "Solution", "CAT#", "...#", "Set by Ada", "© 2027", "1920s", "(5)", "See 3",
]

const gaps: List<Text> = ["", "\n", "\r", " \t", "\u{a0}", "\u{200b}", " \u{feff} "]

test "a clue has just the lines of its own paragraph, and all other text is reported" (
  paragraphs: List<Paragraph>,
) {
  var text = "Down\n", clues = List<Text>(), strays = List<Text>()
  for number, paragraph in paragraphs {
    more = paragraph.more.map(drawn => pick(prose, drawn))
    lines = match paragraph.opening {
      :heading => ["Down"] + more
      :clue => ["{number} Words"] + more
      :prose => ["Notes"] + more
    }

    text.add("{lines.join("\n")}\n{pick(gaps, paragraph.gap)}\n")
    match paragraph.opening {
      :heading => strays.append(more)
      :clue => clues.push(lines.join(" "))
      :prose => strays.append(lines)
    }
  }

  list = read(text)
  expect list.clues.map(clue => "{clue.number} {clue.text}") == clues
  expect list.stray_lines == strays
}

test "an answer can go on into other entries" {
  clue = read("Across\n5, 12 down/3: Down and out").clues[0]
  expect clue.text == "Down and out"
  expect clue.links == [
    Reference { number: 12, direction: :down, is_spelled: true },
    Reference { number: 3, direction: none },
  ]
}

test "a clue with one number keeps a direction's name among its words" {
  for words in ["Down in the dumps", "ACROSS the sea", "Down, but not out", "Down, 2nd time"] {
    expect summary("Across\n4 {words}") == ["4 Across: {words}"]
  }
}

// The three places are in a link, alone under Across, and alone with no heading.
test "each way to write a direction counts just where it's allowed to" {
  (written, counts) = each(
    ("d", (true, true, true)),
    ("D", (true, true, true)),
    ("dn", (true, true, true)),
    ("-Down", (true, true, true)),
    ("-down", (true, true, true)),
    (" down", (true, false, true)),
    (" Down", (true, false, false)),
    ("-DOWN", (true, false, false)),
    ("–Down", (true, false, false)),
    ("- down", (true, false, false)),
    ("down", (true, false, false)),
    (" dn", (true, false, false)),
    ("-dn", (true, false, false)),
    ("DN", (false, false, false)),
    (" d", (false, false, false)),
    ("-D", (false, false, false)),
  )
  lists = ["Across\n2{written}, 3 Calf", "Across\n2{written} Calf", "2{written} Calf"]
  found = lists.map(list => summary(list) == ["2 Down: Calf"])
  expect (found[0], found[1], found[2]) == counts
}

test "only the whole word is a linked number's direction" {
  for words in ["Downton", "Down's end", "Down’s end", "Down-to-earth", "Downé"] {
    expect summary("Across\n4, 3 {words}") == ["4 Across: {words}"]
  }

  expect summary("Across\n4, 3 Down(2,3)") == ["4 Across: (2,3)"]
}

test "a clue that's only a joiner doesn't run on into the next" {
  words = each("&", "and", "/", ",")
  expect summary("Across\n1 {words}\n3 Steer") == ["1 Across: {words}", "3 Across: Steer"]
}

test "a link's numbers don't run on past a heading or a blank line" {
  expect summary("Across\n3, 2\nDown\n1 Heifer") == ["3 Across: ", "1 Down: Heifer"]
  expect read("Across\n3, 2\n\nDown Calf").stray_lines == ["Down Calf"]
}

test "“&” and “and” only join one whole number to another" {
  for words in ["and out", "& Co.", "And 2 more", "and 20th-century art", "& 1920s"] {
    expect summary("Across\n1 {words}") == ["1 Across: {words}"]
  }

  expect summary("Across\n1 Costs\n3,000s\n4&Co") == ["1 Across: Costs 3,000s 4&Co"]
}

fn links_of(words: Str) -> List<Text> {
  read("Across\n49 {words}").clues[0].links.map(it => it.name())
}

test "after “With”, a number that ends in a hyphen shares the next direction, and a bare one doesn't" {
  expect links_of("With 1-, 2- and 3-Down, a motto") == ["1 Down", "2 Down", "3 Down"]
  expect links_of("With 1- & 2-Across and 3-Down: a motto") == ["1 Across", "2 Across", "3 Down"]
  expect links_of("With 1 and 2-Down, a motto") == ["1", "2 Down"]
}

test "a With clue can be wrapped after a hyphen, or straight after “With”" {
  expect links_of("With\n29ac: a motto") == ["29 Across"]
  expect links_of("With 29-\nand 37-\nAcross, a motto") == ["29 Across", "37 Across"]
}

test "a clue that's only “With”, or only its entries, doesn't run on into the next" {
  (above, below) = each(("1 With", "3 Steer"), ("1a: With", "3a: Steer"), ("1\nWith", "3\nSteer"))
  expect summary("Across\n{above}\n{below}") == ["1 Across: With", "3 Across: Steer"]
  expect summary("Across\n1 With 2-Down,\n3 Steer") == ["1 Across: With 2-Down,", "3 Across: Steer"]
}

test "any text can be read" (text: Text) {
  expect read("Across\n{text}").clues.all(clue => clue.number >= 0)
}
