// The guide at the foot of each part of a divided puzzle. It has a map of where the part's answers
// are, and says which pages share its squares.
import ../layout/format { bold, plain }
import ../layout/furniture
import ../layout/marks { Block }
import ../layout/plan { Plan }
import ../layout/shortening
import ../puzzles/area { Area, Square }
import ./book { Book, Spread }
import ./page { Page, Patch }
import ./sharing { Sharing, answers_area, uses }

// Another part of the same puzzle, and the page where it begins.
data Neighbor { part: Int, page: Int }

spec fn share_a_square(plan: Plan, part: Int, other: Int) -> Bool {
  other != part and any square: Square { uses(plan, part, square) and uses(plan, other, square) }
}

fn neighbors_of(book: Book, puzzle: Int, part: Int) -> List<Neighbor> {
  require 0 <= puzzle < book.plans.size

  // A guide names the parts that share a square with its own, and no others.
  claim every it in result { share_a_square(book.plans[puzzle], part, it.part) }
  claim every other: Int {
    if share_a_square(book.plans[puzzle], part, other) {
      any it in result { it.part == other }
    }
  }

  // Each of those parts is on the page that it gives.
  claim every it in result {
    it.page % 2 == 0 and book.spreads.get(it.page / 2) == Spread.part(puzzle, it.part)
  }

  others = Sharing(book.plans[puzzle]).neighbors(part)
  prove every other in others { 0 <= other < book.listings[puzzle].parts }
  others.map(other => Neighbor { part: other, page: book.listings[puzzle].page + 2 * other })
}

pub fn add_guide(edit page: Page, book: Book, puzzle: Int, part: Int) {
  claim page.keeps(old page) and page.tiles == old page.tiles

  (format, plan) = (book.format, book.plans[puzzle])
  top = furniture.guide_top(format)
  page.add_rule(format, top - furniture.gap(format) / 2)

  area = answers_area(plan, part)
  map = map_of(plan.job.puzzle.grid.area(), area, top, format.body_height() - top)
  page.patches.extend(map)

  left = map[0].width + furniture.gap(format)
  room = format.body_width() - left
  neighbors = sharing_wordings(neighbors_of(book, puzzle, part))
  var block = Block {}
  block.add(format, bold, shortening.first_to_fit(format, bold, place_wordings(area), room, 1))
  block.add(
    format,
    plain,
    shortening.first_to_fit(format, plain, neighbors, room, furniture.guide_lines - 1),
  )
  page.add_block(block, top, x: left)
}

// The whole grid, and then the part on top of it.
fn map_of(whole: Area, part: Area, top: Int, size: Int) -> List<Patch> {
  unit = size / max(whole.rows(), whole.columns())
  [(whole, false), (part, true)].map(((area, is_this_part)) => Patch {
    x: area.left * unit,
    y: top + area.top * unit,
    width: area.columns() * unit,
    height: area.rows() * unit,
    is_this_part,
  })
}

fn place_wordings(area: Area) -> List<Text> {
  (rows, columns) = (span("row", area.top, area.bottom), span("column", area.left, area.right))
  ["Answers in {rows}, {columns}", "In {rows}, {columns}", "In {rows}"]
}

fn span(noun: Str, from: Int, to: Int) -> Text {
  if to == from + 1 { "{noun} {to}" } else { "{noun}s {from + 1}–{to}" }
}

fn sharing_wordings(neighbors: [Neighbor]) -> List<Text> {
  if neighbors.is_empty() {
    return ["No squares are shared with other parts.", "Nothing to copy."]
  }

  pages = neighbors.map(it => "{it.page}")
  parts = neighbors.map(it => "part {it.part + 1} (page {it.page})")
  noun = if pages.size == 1 { "page" } else { "pages" }
  [
    "Marked squares are also in {in_words(parts)}.",
    "Marked squares: see {noun} {in_words(pages)}.",
    "See {noun} {pages.join(", ")}.",
    "See pages {pages[0]} to {pages[pages.size - 1]}.",
  ]
}

// "a", "a and b" or "a, b and c".
fn in_words(items: [Text]) -> Text {
  if items.size == 1 {
    items[0]
  } else {
    "{items[..items.size - 1].join(", ")} and {items[items.size - 1]}"
  }
}
