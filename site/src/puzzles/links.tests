// Makes up an answer that runs on, writes it in any of the forms that README.md gives, and expects
// to read back the answer that was meant.
import ./grid { Direction }
import ./puzzle

const farm = "CAT#\nO#OX\nWET#"

table Word | number: Int | direction: Direction | letters: Str {
  cat      | 1           | :across              | "CAT"
  ox       | 3           | :across              | "OX"
  wet      | 4           | :across              | "WET"
  cow      | 1           | :down                | "COW"
  tot      | 2           | :down                | "TOT"
}

const joiners: List<Text> = [
  ",", ", ", " , ", "/", " / ", "&", " & ", " and ", " AND ", ", and ", ", & ",
]

const endings: List<Text> = ["", ".", " (5)", "(5)", " (2,3)", " (2, 3)", " (4-5).", ". (4–5)"]
const stops: List<Text> = [" ", ". ", ": ", ") "]
const clue_words: List<Text> = ["Calf (2,3)", "and out", "& 1920s", "A 2 and 4", "Downy"]

// How a number's direction is given.
type Marking = bare | letter | capital | two_letters

// A word of the answer after the first. If it has no `pointer` ending, it has no clue of its own.
data Step { word: Word, joiner: u8, marking: Marking, pointer: u8?, pointer_marking: Marking }

fn pick(choices: [Text], drawn: u8) -> Text { choices[Int(drawn) % choices.size] }

// The farm has 1 both ways, so that's only left bare where README.md says that it means this word.
fn written(word: Word, marking: Marking, may_be_bare: Bool) -> Text {
  is_across = word.direction == :across
  suffix = match marking {
    :bare if may_be_bare or word.number != 1 => ""
    :bare | :letter => if is_across { "a" } else { "d" }
    :capital => if is_across { "A" } else { "D" }
    :two_letters => if is_across { "ac" } else { "dn" }
  }

  "{word.number}{suffix}"
}

fn label_of(word: Word, first: Word) -> Text {
  if word.direction == first.direction {
    "{word.number}"
  } else {
    "{word.number} {word.direction.label}"
  }
}

// `named` is how many of the steps are among the first clue's numbers. The rest only point to it.
test "however a link is written, each of its clues has its words and the whole answer" (
  first: Word,
  marking: Marking,
  drawn: List<Step>,
  named: u8,
  stop: u8,
  wording: u8,
) {
  var steps = List<Step>()
  for step in drawn {
    if step.word != first and steps.all(other => other.word != step.word) { steps.push(step) }
  }

  linked = steps[..Int(named) % (steps.size + 1)]
  text = pick(clue_words, wording)
  letters = first.letters + steps.map(step => step.word.letters).join("")
  var numbers = written(first, marking, true), label = "{first.number}"
  for step in linked {
    may_be_bare = first.number == 1 or first.direction == step.word.direction
    numbers.add(pick(joiners, step.joiner) + written(step.word, step.marking, may_be_bare))
    label.add(", {label_of(step.word, first)}")
  }

  // The pointers are listed in the order of the answer, so that it spells the same.
  var list = "{first.direction.label}\n{numbers}{pick(stops, stop)}{text}\n"
  var expected = Map<Word, Text>()
  expected[first] = "{label} | {text} | {letters}"
  for index, step in steps {
    is_named = index < linked.size
    if is_named and step.pointer is none { continue }
    may_be_bare = is_named or step.word.number == 1 or first.direction == step.word.direction
    see =
      "See {written(first, step.pointer_marking, may_be_bare)}{pick(endings, step.pointer else 0)}"
    list.add("{step.word.direction.label}\n{step.word.number} {see}\n")
    expected[step.word] = "{step.word.number} | {see.trim_suffix(".")}: {text} | {letters}"
  }

  for word in Word.all {
    if word == first or steps.any(step => step.word == word) { continue }
    list.add("{word.direction.label}\n{word.number} Other\n")
    expected[word] = "{word.number} | Other | {word.letters}"
  }

  made = puzzle.read("Farm", farm, list)
  expect made.clues.map(clue => "{clue.label} | {clue.text} | {made.grid.spell(clue.squares)}")
    == Word.all.filter_map(word => expected.get(word))
}
