// Follows a puzzle's By line and its note to each of its spreads.
import ../layout/format { Format }
import ../layout/furniture
import ../puzzles/collection { Draft }
import ../puzzles/made_up { clue_text, farm, grid_text }
import ../puzzles/sample
import ./blemishes { Length, Words, blemishes }
import ./bound { book_of, words_on }
import ./draw { draw }

const traveller =
  "The circled letters can be rearranged to name something that a traveller might be glad of."

test "every spread has the setter and the whole note, above the clues and any grid" {
  (position, format) = each((3, Format {}), (2, Format { smallest_square: 14 }))
  themed = Draft { ..sample.drafts()[position], setter: "Tabby", note: traveller }
  made = book_of([themed], format: format)
  parts = made.plans[0].parts
  expect parts.size > 1 and parts.any(part => part.panes.size == 2) == (position == 2)
  expect blemishes(made) == []
  for number, part in parts {
    lines = draw(made, 4 + 2 * number).lines[2..]
    expect lines[0].text == "By Tabby" and lines[1..3].map(line => line.text).join(" ") == traveller
    expect part.clues.all(set => set.spot.side == :right or set.spot.y > lines[2].y)
    expect part.panes.all(pane => pane.spot.side == :right or pane.spot.y > lines[2].y)
  }
}

test "the note is in the clues' type and keeps its line breaks, and an empty box takes no room" {
  format = Format { has_bold_clues: each(false, true) }
  page = draw(book_of([Draft { ..farm, note: "One\n\nTwo" }], format: format), 4)
  expect words_on(page).join(" | ") == "4 | On the Farm | One |  | Two"
  style = page.clues[0].block.lines[1].style
  expect style.extra > 0 and page.lines[2..].all(line => line.style == style)
  expect page.lines[2].y == furniture.below_heading(format)

  blank = Draft { ..farm, setter: " ", note: "\n\n" }
  expect book_of([blank], format: format) == book_of([farm], format: format)
}

test "a note that only mentions explanations, or that gives a start, is printed" {
  note = each("Explanations are at the back.", "Start with CAT")
  page = draw(book_of([Draft { ..farm, note }]), 4)
  expect words_on(page).join(" | ") == "4 | On the Farm | {note}"
}

test "any puzzle with a setter and a note is printed cleanly, with both on each of its spreads" (
  rows: Length,
  columns: Length,
  setter: Words,
  paragraphs: List<Words>,
  format: Format,
) {
  set_time_limit(120s)
  if not format.is_usable() { return }
  grid = grid_text(rows, columns, (row, column) => row > 0 and (row * row + 3 * column) % 5 == 0)
  draft = Draft {
    grid,
    clues: clue_text(grid, 3),
    setter: "Tabby ".repeat(setter - 1).trim(),
    note: paragraphs.map(words => "{"Mind ".repeat(words)}out!").join("\n"),
  }

  made = book_of([draft], format: format)
  expect blemishes(made) == []
  expected = (if setter > 1 { "By {draft.setter}\n" } else { "" }) + draft.note
  for number in made.first_page()..=made.last_page() {
    if made.clues_on(number).is_empty() { continue }
    lines = words_on(draw(made, number / 2 * 2))
    expect lines.join(" ").contains(expected.replace("\n", " ").trim())
    expect lines.count(line => line.ends_with("out!")) == paragraphs.size
  }
}
