import ../puzzles/collection { Draft }
import ../puzzles/made_up { farm, farm_clued, pick }
import ../puzzles/puzzle
import ../puzzles/sample
import ./length { millimeter }

// The farm, with a long clue and then a linked one.
fn wordy_farm() -> Puzzle {
  clues = farm.clues.replace("Mouser", "Pet that keeps the mice out of the barn")
  puzzle.read(farm_clued(clues.replace("3 Beast", "3,2 Calf")))
}

test "larger type leaves room for fewer columns" {
  expect measure_clues(wordy_farm(), Format { smallest_type: 12 }, 0).size == 3
  expect measure_clues(wordy_farm(), Format { smallest_type: 18 }, 0).size == 2
  expect measure_clues(wordy_farm(), Format { smallest_type: 18 }, 2).size == 1
}

test "a clue takes more lines in a narrower column" {
  galleys = measure_clues(wordy_farm(), Format {}, 0)
  expect galleys[0].width == 182 * millimeter
  expect galleys[0].clues[0].lines.map(line => line.text)
    == ["1", "Pet that keeps the mice out of the barn"]
  expect galleys[1].clues[0].lines.map(line => line.text)
    == ["1", "Pet that keeps the mice out", "of the barn"]
  expect galleys[1].clues[0].height == 2 * galleys[0].clues[0].height
}

test "a linked clue's numbers have a line to themselves" {
  block = measure_clues(wordy_farm(), Format {}, 0)[0].clues[1]
  expect block.lines.map(line => (line.text, line.y > 0)) == [("3, 2 Down", false), ("Calf", true)]
}

test "no sample clue has its length alone on a line" {
  puzzles = sample.drafts().map(puzzle.read)
  extra = Size(each(0..=9))
  for galley in puzzles.flat_map(it => measure_clues(it, Format {}, extra)) {
    expect galley.clues.flat_map(block => block.lines).filter(it => it.text.starts_with("(")) == []
  }

  expect measure_clues(puzzles[3], Format {}, 0)[1].clues[6].lines.map(line => line.text)
    == ["15", "One who gains from a", "will (9)"]
}

const written_lengths: List<Text> = ["(9)", "(2,3)", "(4, 5)", "[5]", "(two words)", "(3-4)."]

type Letters = Int where 1 <= it <= 40

test "a length is with the word before it whenever the two fit on a line, in a pointer too" (
  words: List<Letters>,
  drawn: u8,
  format: Format,
) {
  if not format.is_usable() { return }
  length = pick(written_lengths, drawn)
  phrase = "{"x".repeat(words.last() else 1)} {length}"
  text = words.map(letters => "{"o".repeat(letters)} ").join("") + phrase
  made = puzzle.read(Draft {
    grid: "AB\nC#",
    clues: "Across\n1 {text}\nDown\n1 See clue 1-Across {length}",
  })

  for galley in measure_clues(made, format, 0) {
    for (clue, tied) in [(0, phrase), (1, phrase), (1, "1-Across {length.trim_suffix(".")}:")] {
      lines = galley.clues[clue].lines[1..]
      fits_line = measure.width(format, lines[0].style, tied) <= galley.width - lines[0].x
      expect lines.any(line => line.text.contains(tied)) == fits_line
    }
  }
}
