// Makes up an answer that runs on, writes it in any of the forms that README.md gives, and expects
// to read back the answer that was meant.
import ./clue_list
import ./grid { Direction }
import ./lengths { lengths_in }
import ./made_up { farm_clued, pick }
import ./puzzle
import ./unseen

table Word | number: Int | direction: Direction | letters: Str {
  cat      | 1           | :across              | "CAT"
  ox       | 3           | :across              | "OX"
  wet      | 4           | :across              | "WET"
  cow      | 1           | :down                | "COW"
  tot      | 2           | :down                | "TOT"
}

const joiners: List<Text> = [
  ",", ", ", " , ", "/", " / ", "&", " & ", " and ", " AND ", ", and ", ", & ",
]

// Word processors and web pages use all of these for a hyphen.
const gaps: List<Text> = [" ", "", "-", "‐", "‑", "–"]

// Each has a % where the number goes.
const pointings: List<Text> = [
  "See %",
  "see %",
  "SEE %",
  "See clue %",
  "(See %)",
  "[See %.]",
  "See %\u{200b}",
  "See \u{200e}%",
]

const endings: List<Text> = [
  "", ".", " (5)", "(5)", " (2,3)", " (2, 3)", " (4-5).", ". (4–5)", " [5]", " (2 words)",
  " (two words)", " (5, hyphenated)", " (1'4)", " (1.1.1.)", " (2 wds.)",
]

const stops: List<Text> = [" ", ". ", ": ", ") "]
const clue_words: List<Text> = ["Calf (2,3)", "and out", "& 1920s", "A 2 and 4", "Downy"]

// These are only a linked clue's words after a colon or a full stop.
const direction_words: List<Text> = ["Down and out", "ACROSS the sea", "down"]

// How a number's direction is given. Each bit of `capitals` is for one letter of the word.
type Marking = bare | letter | capital | two_letters | apart | spelled(gap: u8, capitals: u8)

// "See", then one of the answer's earlier words, and then an ending.
data Pointer { pointing: u8, target: u8, marking: Marking, ending: u8 }

// A word of the answer after the first. It's among the numbers of the clue before it, or it has a
// pointer for its clue, or both.
type Naming = joined | pointing | both
data Step { word: Word, naming: Naming, joiner: u8, marking: Marking, pointer: Pointer }

// A clue as she types it, and as it should be printed.
data Entered {
  word: Word,
  marking: Marking,
  links: Text,
  text: Text,
  label: Text,
  printed: Text,
  letters: Text,
}

fn in_capitals(word: Str, bits: u8) -> Text {
  var mixed = ""
  for at in 0..word.size {
    letter = word[at..=at]
    if (Int(bits) >> at) % 2 == 1 { mixed.add(letter.upper_ascii()) } else { mixed.add(letter) }
  }

  mixed
}

// The farm has 1 both ways, so that's only left bare where README.md says that it means this word.
fn written(word: Word, marking: Marking, may_be_bare: Bool) -> Text {
  is_across = word.direction == :across
  suffix = match marking {
    :bare if may_be_bare or word.number != 1 => ""
    :bare | :letter => if is_across { "a" } else { "d" }
    :capital => if is_across { "A" } else { "D" }
    :two_letters => if is_across { "ac" } else { "dn" }
    :apart => if is_across { " ac" } else { " dn" }
    :spelled(gap, capitals) => pick(gaps, gap) + in_capitals(word.direction.name, capitals)
  }

  "{word.number}{suffix}"
}

fn entered(word: Word, marking: Marking, text: Str, letters: Str) -> Entered {
  Entered { word, marking, links: "", text, label: "{word.number}", printed: text, letters }
}

fn Entered.join(edit self, step: Step) {
  runs_same_way = step.word.direction == @word.direction
  number = written(step.word, step.marking, runs_same_way or @word.number == 1)
  if @links.is_empty() and @marking is :spelled(_, _) { @label.add(" {@word.direction.label}") }
  @links.add(pick(joiners, step.joiner) + number)
  @label.add(", {step.word.number}")
  if step.marking is :spelled(_, _) or not runs_same_way {
    @label.add(" {step.word.direction.label}")
  }
}

// Only a linked number can have its direction as a word, or set apart. The line may `wrap` at one
// of the spaces.
fn Entered.numbers(self, wrap: u8) -> Text {
  marking = if @links.is_empty() and @marking is :spelled(_, _) | :apart {
    Marking.bare
  } else {
    @marking
  }

  numbers = written(@word, marking, true) + @links
  at = Int(wrap) % numbers.size
  if numbers[at] != ' ' { return numbers }

  // A line such as "4 &" is a whole clue, whose answer might be AMPERSAND.
  is_whole_clue = numbers[..at].cut(' ').1 is some("," | "/" | "&" | "and" | "AND")
  if is_whole_clue { return numbers }
  "{numbers[..at]}\n{numbers[at + 1..]}"
}

fn pointer_to(leader: Entered, step: Step, earlier: [Word], has_rivals: Bool) -> Entered {
  target = pick(earlier, step.pointer.target)
  may_be_bare =
    not has_rivals and (target.direction == step.word.direction or step.word.number == 1)
  number = written(target, step.pointer.marking, may_be_bare)
  text =
    pick(pointings, step.pointer.pointing).replace("%", number) + pick(endings, step.pointer.ending)
  clue = entered(step.word, step.marking, text, leader.letters)
  Entered { ..clue, printed: "{text.trim_suffix(".")}: {leader.text}" }
}

// The order of an answer's squares is never printed, and no two sets of words have the same
// letters.
fn summary(label: Str, text: Str, letters: Str) -> Text {
  "{label} | {text} | {letters.bytes.sorted().utf8_lossy()}"
}

// The clues under their headings, with the list that runs in the `first` direction at the top.
fn listing(clues: [(Word, Text)], first: Direction = :across) -> Text {
  var text = ""
  for direction in Direction.all.sorted_by(it => it != first) {
    lines = clues.filter(it => it.0.direction == direction).map(it => it.1)
    if not lines.is_empty() { text.add("{direction.label}\n{lines.join("\n")}\n") }
  }

  text
}

// With `has_rivals`, the other clues run on into the answer's last word too.
test "however a link is written, each of its clues has its words and the whole answer" (
  first: Word,
  marking: Marking,
  drawn: List<Step>,
  wrap: u8,
  stop: u8,
  wording: u8,
  has_rivals: Bool,
  top_list: Direction,
) {
  var answer: List<Word> = [first], steps = List<Step>()
  for step in drawn {
    if answer.has(step.word) { continue }
    answer.push(step.word)
    steps.push(step)
  }

  letters = answer.map(word => word.letters).join("")
  wordings = if pick(stops, stop) is ". " | ": " {
    clue_words + direction_words
  } else {
    clue_words
  }

  leader = entered(first, marking, pick(wordings, wording), letters)
  var chain: List<Entered> = [leader], clues = List<Entered>()
  for word in Word.all.filter(it => not answer.has(it)) {
    var other = entered(word, :bare, "Other", word.letters)
    if has_rivals and steps.last() is some(last) {
      other.join(last)
      other.letters.add(last.word.letters)
    }

    clues.push(other)
  }

  for index, step in steps {
    pointer = pointer_to(leader, step, answer[..=index], has_rivals)
    if step.naming != :pointing { chain[chain.size - 1].join(step) }
    if step.naming == :pointing { chain.push(pointer) }
    if step.naming == :both { clues.push(pointer) }
  }

  clues.append(chain)
  list = clues.map(it => (it.word, "{it.numbers(wrap)}{pick(stops, stop)}{it.text}"))
  made = puzzle.read(farm_clued(listing(list, first: top_list)))
  expect made.clues.map(it => summary(it.label, it.text, made.grid.spell(it.squares)))
    == clues.sorted_by(it => Int(it.word)).map(it => summary(it.label, it.printed, it.letters))
}

const counts: List<Text> = ["one", "single", "two", "three", "six", "ten", "1", "2", "11"]
const units: List<Text> = [" word", " words", "-word", " wd", " wds", " wd.", " wds."]

// Each has a % where the count goes.
const framings: List<Text> = ["(%)", "[%]", "(%).", "(%, hyphenated)", "(hyphenated, %)"]

test "however a length counts its words, a pointer has its words and the whole answer" (
  count: u8,
  unit: u8,
  framing: u8,
  capitals: u8,
  pointing: u8,
) {
  length = pick(framings, framing)
    .replace("%", in_capitals(pick(counts, count) + pick(units, unit), capitals))
  text = "{pick(pointings, pointing).replace("%", "3")} {length}"
  clues = "1a Mouser\n3a Calf\n4a {text}\n1d Beast\n2d Toddler"
  made = puzzle.read(farm_clued(clues))
  expect made.clues[2].text == "{text.trim_suffix(".")}: Calf"
  expect made.grid.spell(made.clues[2].squares) == "OXWET"
  expect lengths_in("Calf {length}") == [(0, length.words().list().size)]
}

// A word of the answer that's named after "With". If it has a `hyphen`, it leaves its direction to
// a later number where it can.
data Partner { word: Word, joiner: u8, marking: Marking, hyphen: u8?, is_pointer: Bool }

// The numbers of these words, in a clue for `first`. The last always has a direction.
fn series_of(partners: [Partner], first: Word) -> Text {
  var series = "", shared: Direction? = none
  for partner in reverse partners {
    word = partner.word
    marking = if series.is_empty() and partner.marking == :bare {
      Marking.letter
    } else {
      partner.marking
    }

    var number = written(word, marking, word.direction == first.direction or first.number == 1)
    if partner.hyphen is some(hyphen) and shared == word.direction {
      number = "{word.number}{pick(gaps[2..], hyphen)}"
    } else if number != "{word.number}" {
      shared = word.direction
    }

    series = if series.is_empty() {
      number
    } else {
      number + pick(joiners, partner.joiner) + series
    }
  }

  series
}

// Begins a new line at some of the spaces, but never so that a line is a heading, or begins with
// something invisible, which would be dropped.
fn wrapped(numbers: Str, rest: Str, wraps: [u8]) -> Text {
  var text = numbers + rest
  for drawn in wraps {
    spaces = List.filled_by(numbers.size, at => at).filter(at => text[at] == ' ')
    if spaces.is_empty() { break }
    at = pick(spaces, drawn)
    broken = "{text[..at]}\n{text[at + 1..]}"
    if broken.lines()
        .all(line => clue_list.heading_of(line) is none and unseen.skip(line) == line) {
      text = broken
    }
  }

  text
}

const with_openings: List<Text> = ["With ", "with ", "WITH ", "With \u{200e}"]
const with_stops: List<Text> = [", ", ": ", ",", " : ", "\u{200b}, "]

const with_words: List<Text> = [
  "a calf (2,3)",
  "Down and out",
  "4 legs, good",
  "1,000 kg",
  "3D film",
  "and 2-Down's mate, say",
]

test "however a With clue is written and wrapped, it has its words and the whole answer" (
  first: Word,
  drawn: List<Partner>,
  opening: u8,
  stop: u8,
  wording: u8,
  wraps: List<u8>,
) {
  var answer: List<Word> = [first], partners = List<Partner>()
  for partner in drawn {
    if answer.has(partner.word) { continue }
    answer.push(partner.word)
    partners.push(partner)
  }

  if partners.is_empty() { return }
  letters = answer.map(word => word.letters).join("")
  numbers = pick(with_openings, opening) + series_of(partners, first)
  rest = pick(with_stops, stop) + pick(with_words, wording)
  var clues = List<(Word, Text)>(), expected = List<Text>()
  for word in Word.all {
    label = "{word.number}"
    if word == first {
      clues.push((word, "{label} {wrapped(numbers, rest, wraps)}"))
      expected.push(summary(label, numbers + rest, letters))
    } else if not answer.has(word) {
      clues.push((word, "{label} Other"))
      expected.push(summary(label, "Other", word.letters))
    } else if partners.any(it => it.word == word and it.is_pointer) {
      clues.push((word, "{label} See {first.number}"))
      expected.push(summary(label, "See {first.number}: {numbers}{rest}", letters))
    }
  }

  made = puzzle.read(farm_clued(listing(clues)))
  expect made.clues.map(it => summary(it.label, it.text, made.grid.spell(it.squares))) == expected
}

// A pointer in place of a word's clue. With no `target`, it gives a number that the farm lacks.
data Detour {
  word: Word,
  target: Word?,
  others: List<Word>,
  pointing: u8,
  marking: Marking,
  joiner: u8,
  ending: u8,
}

fn Detour.text(self) -> Text {
  first = @target.map(it => written(it, @marking, false)) else "9"
  numbers = [first] + @others.map(it => written(it, @marking, false))
  pick(pointings, @pointing).replace("%", numbers.join(pick(joiners, @joiner)))
    + pick(endings, @ending)
}

// The word whose clue a solver would come to in the end, if there is one.
fn destination(word: Word, detours: Map<Word, Detour>, passed: [Word] = []) -> Word? {
  detour = detours.get(word) else return word
  if passed.has(word) { return none }
  destination(try detour.target, detours, passed: passed + [word])
}

test "wherever pointers lead, each is printed with its words and whole answer, or is a mistake" (
  drawn: List<Detour>,
  kept: u8,
) {
  detours = Map.of(drawn[..min(drawn.size, 1 + Int(kept) % 5)], it => (it.word, it))
  var clues = List<(Word, Text)>(), expected = List<Text>(), to_mend = Set<Text>()
  for word in Word.all {
    text = detours.get(word)?.text() else "Clue to {word.name}"
    clues.push((word, "{word.number} {text}"))
    leader = destination(word, detours)
    answer = Word.all.filter(it => destination(it, detours) == leader)
    others = detours.get(word)?.others else []
    if leader is some(found) and others.all(it => answer.has(it)) {
      printed = if found == word { text } else { "{text.trim_suffix(".")}: Clue to {found.name}" }
      expected.push(summary("{word.number}", printed, answer.map(it => it.letters).join("")))
    } else {
      to_mend.add("{word.number} {word.direction.label}")
    }
  }

  made = puzzle.read(farm_clued(listing(clues))) catch faults {
    expect Set.of(faults.messages.map(it => "{it.cut_text(" points to ").0}")) == to_mend
    return
  }

  expect to_mend.is_empty()
  expect made.clues.map(it => summary(it.label, it.text, made.grid.spell(it.squares))) == expected
}
