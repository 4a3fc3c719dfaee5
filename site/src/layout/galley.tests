import ../puzzles/puzzle
import ./length { millimeter }

fn farm() -> Puzzle {
  puzzle.read(
    "Farm",
    "CAT#\nO#OX\nWET#",
    "Across\n1 Pet that keeps the mice out of the barn\n3,2 Calf\n4 Damp\nDown\n1 Heifer",
  )
}

test "larger type leaves room for fewer columns" {
  expect measure_clues(farm(), Format { smallest_type: 12 }, 0).size == 3
  expect measure_clues(farm(), Format { smallest_type: 18 }, 0).size == 2
  expect measure_clues(farm(), Format { smallest_type: 18 }, 2).size == 1
}

test "a clue takes more lines in a narrower column" {
  galleys = measure_clues(farm(), Format {}, 0)
  expect galleys[0].width == 182 * millimeter
  expect galleys[0].clues[0].lines.map(line => line.text)
    == ["1", "Pet that keeps the mice out of the barn"]
  expect galleys[1].clues[0].lines.map(line => line.text)
    == ["1", "Pet that keeps the mice out", "of the barn"]
  expect galleys[1].clues[0].height == 2 * galleys[0].clues[0].height
}

test "a linked clue's numbers have a line to themselves" {
  block = measure_clues(farm(), Format {}, 0)[0].clues[1]
  expect block.lines.map(line => (line.text, line.y > 0)) == [("3, 2 Down", false), ("Calf", true)]
}
