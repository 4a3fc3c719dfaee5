import ../puzzles/made_up { clue_text, open_grid }
import ../puzzles/sample

fn draft_of(grid: Str) -> Draft { Draft { grid, clues: clue_text(grid, 1) } }

test "puzzles that can't be printed are left out, and the others keep their names" {
  drafts = [Draft { grid: "AB" }, draft_of(open_grid(22, 1)), draft_of("AB")]
  edition = publish(Format {}, " ", drafts)
  expect edition.verdicts[0] == :faulty(["There's no clue for 1 Across."])
  expect edition.verdicts[1] is :unfit(_, [0])
  expect edition.verdicts[2] == :printed(0)
  expect edition.book.listings.map(listing => listing.title) == ["Puzzle 3"]
  expect edition.book.front_pages[0].lines[0].text == "Crosswords"
}

test "on A4, the samples show each way of fitting a puzzle" {
  plans = publish(Format {}, "Samples", sample.drafts()).book.plans
  expect plans.map(it => it.job.cut) == [:whole, :whole, :repeated, :sections]
}
