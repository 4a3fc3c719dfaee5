import ../puzzles/made_up { clue_text, farm, open_grid, pick }
import ../puzzles/sample

fn draft_of(grid: Str) -> Draft { Draft { grid, clues: clue_text(grid, 1) } }

test "puzzles that can't be printed are left out, and the others keep their names" {
  drafts = [Draft { grid: "AB" }, draft_of(open_grid(22, 1)), draft_of("AB")]
  edition = publish(Format {}, " ", drafts)
  expect edition.verdicts[0] == :faulty(["There's no clue for 1 Across."])
  expect edition.verdicts[1] is :unfit(_, [0])
  expect edition.verdicts[2] == :printed(0)
  expect edition.book.listings.map(listing => listing.title) == ["Puzzle 3"]
  expect edition.book.front_pages[0].lines[0].text == "Crosswords"
}

test "on A4, the samples show each way of fitting a puzzle" {
  plans = publish(Format {}, "Samples", sample.drafts()).book.plans
  expect plans.map(it => it.job.cut) == [:whole, :whole, :repeated, :sections, :whole]
}

test "pages in front don't change which puzzles fit, or how they're divided" {
  format = Format { smallest_square: each(12, 23) }
  alone = publish(format, "", sample.drafts())
  behind = publish(format, "", sample.drafts(), pages_in_front: each(1, 10, 999))
  expect behind.verdicts == alone.verdicts and behind.book.plans == alone.book.plans
}

// These are few, so that two editions often have some in common.
type Kind = short | tall | unclued | renamed

fn draft_for(kind: Kind) -> Draft {
  match kind {
    :short => draft_of("AB")
    :tall => draft_of(open_grid(21, 1))
    :unclued => Draft { grid: "AB" }
    :renamed => Draft { ..draft_of("AB"), title: "Renamed" }
  }
}

test "reusing an earlier edition's plans changes nothing" (
  before: List<Kind>,
  after: List<Kind>,
  grows: Bool,
  in_front: PagesInFront,
) {
  earlier = publish(Format {}, "", before.map(draft_for))
  format = Format { smallest_square: if grows { 13 } else { 12 } }
  drafts = after.map(draft_for)
  expect publish(format, "", drafts, pages_in_front: in_front, earlier: earlier)
    == publish(format, "", drafts, pages_in_front: in_front)
}

const spaces: List<Text> = [
  "",
  " ",
  "\t",
  "\u{a0}",
  "\u{2003}",
  "\u{200b}",
  "\u{200e} ",
  "\u{feff}",
]

test "what can't be seen at the start of a line makes no difference to the book" (drawn: List<u8>) {
  linked =
    "{farm.grid}\n\nAcross\n\n1 Mouser\n3\n& 2 Calf\n4 Soaked\nDown\n1 Dairy\nanimal\n2 See 3"
  clean = "\nTitle: Farm\n{linked}\n\nTitle:\n{linked}"
  var lines = clean.lines().map(line => "{line}")
  for at, choice in drawn {
    lines[at % lines.size] = pick(spaces, choice) + lines[at % lines.size]
  }

  blank = spaces[drawn.size % spaces.size]
  pasted = collection.read(lines.join("\n").replace("Title:\n", "Title:{blank}\n"))
  made = publish(Format {}, blank, pasted)
  expect made.verdicts == [:printed(0), :printed(1)]
  expect made.book == publish(Format {}, "", collection.read(clean)).book
}
