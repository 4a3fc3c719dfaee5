// The guide at the foot of each part of a divided puzzle. It has a map of where the part's answers
// are, and says which pages share its squares.
import ../layout/format { bold, plain }
import ../layout/furniture
import ../layout/marks { Block }
import ../layout/measure
import ../layout/plan { Plan }
import ../puzzles/area { Area }
import ./page { Page, Patch }
import ./sharing { Sharing, answers_area }

// `first_page` is where the puzzle's first part begins.
pub fn add_guide(edit page: Page, plan: Plan, part: Int, first_page: Int) {
  format = plan.job.format
  top = furniture.guide_top(format)
  page.add_rule(format, top - furniture.gap(format) / 2)

  area = answers_area(plan, part)
  map = map_of(plan.job.puzzle.grid.area(), area, top, format.body_height() - top)
  page.patches.extend(map)

  left = map[0].width + furniture.gap(format)
  room = format.body_width() - left
  neighbors = sharing_wordings(Sharing(plan).neighbors(part), first_page)
  var block = Block {}
  block.add(format, bold, measure.first_to_fit(format, bold, place_wordings(area), room, 1))
  block.add(
    format,
    plain,
    measure.first_to_fit(format, plain, neighbors, room, furniture.guide_lines - 1),
  )
  page.add_block(block, top, x: left)
}

// The whole grid, and then the part on top of it.
fn map_of(whole: Area, part: Area, top: Int, size: Int) -> List<Patch> {
  unit = size / max(whole.rows(), whole.columns())
  [(whole, false), (part, true)].map(((area, is_this_part)) => Patch {
    x: area.left * unit,
    y: top + area.top * unit,
    width: area.columns() * unit,
    height: area.rows() * unit,
    is_this_part,
  })
}

fn place_wordings(area: Area) -> List<Text> {
  (rows, columns) = (span("row", area.top, area.bottom), span("column", area.left, area.right))
  ["Answers in {rows}, {columns}", "In {rows}, {columns}", "In {rows}"]
}

fn span(noun: Str, from: Int, to: Int) -> Text {
  if to == from + 1 { "{noun} {to}" } else { "{noun}s {from + 1}–{to}" }
}

fn sharing_wordings(neighbors: [Int], first_page: Int) -> List<Text> {
  if neighbors.is_empty() {
    return ["No squares are shared with other parts.", "Nothing to copy."]
  }

  pages = neighbors.map(part => "{first_page + 2 * part}")
  parts = neighbors.map(part => "part {part + 1} (page {first_page + 2 * part})")
  noun = if pages.size == 1 { "page" } else { "pages" }
  [
    "Marked squares are also in {in_words(parts)}.",
    "Marked squares: see {noun} {in_words(pages)}.",
    "See {noun} {pages.join(", ")}.",
    "See pages {pages[0]} to {pages[pages.size - 1]}.",
  ]
}

// "a", "a and b" or "a, b and c".
fn in_words(items: [Text]) -> Text {
  if items.size == 1 {
    items[0]
  } else {
    "{items[..items.size - 1].join(", ")} and {items[items.size - 1]}"
  }
}
