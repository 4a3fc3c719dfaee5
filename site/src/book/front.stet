// The pages before the first puzzle: the cover, how to use the book, and the contents.
import ../layout/format { Format, bold, plain }
import ../layout/furniture
import ../layout/marks { Block, Line }
import ../layout/measure
import ./page { Fill, Page, Stroke, Tile }
import ./stack { Stack }
import ./title_pages

// What the contents say about one puzzle.
pub data Listing { title: Text, parts: Int, page: Int, solution_page: Int? }

// How many pages these are never depends on the listings' page numbers, so they can be counted
// first.
pub fn pages(format: Format, title: Str, listings: [Listing]) -> List<Page> {
  var writer = Writer { format, stack: Stack(format, 1), pages: [title_pages.cover(format, title)] }
  writer.begin("How to use")
  writer.explain(listings.any(listing => listing.parts > 1))
  writer.begin("Contents")
  for listing in listings { writer.list(listing) }

  // The first puzzle has to begin on a left-hand page.
  if writer.pages.size % 2 == 0 { writer.pages.push(page.notes(format, writer.pages.size + 1)) }
  writer.pages
}

// Writes down the last of its pages, and adds another with the same heading when that's full.
type Writer { format: Format, stack: Stack, pages: List<Page>, heading: Text = "" }

fn Writer.begin(edit self, heading: Str) {
  @heading = heading
  @stack.turn_page()
  @make_room(0)
}

fn Writer.make_room(edit self, height: Int) {
  @stack.make_room(height)
  if @stack.page > @pages.size {
    var added = Page {}
    added.add_heading(@format, @stack.page, [@heading])
    @pages.push(added)
  }
}

fn Writer.page(self) -> edit Page { @pages[@pages.size - 1] }

fn Writer.explain(edit self, has_parts: Bool) {
  @stack.advance(furniture.gap(@format))
  @paragraph(
    "Every clue is on the same two facing pages as all the squares of its answer, so you never turn a page to read a clue."
  )
  if has_parts {
    @paragraph(
      "Larger puzzles come in parts. Each part has its own clues, with the whole grid again or a section of it. A dashed edge shows where the grid carries on, and the small map shows where you are."
    )
    @key(
      :white,
      "A square marked with a dot is also in another part. The guide at the foot of the page says which, so that you can copy the letter.",
      is_shared: true,
    )
    @key(:shaded, "A shaded square is filled in on another page.")
  }

  @key(
    :white,
    "If this book was printed at full size, this square is {@format.smallest_square} mm wide.",
  )
}

fn Writer.paragraph(edit self, text: Str, indent: Int = 0) {
  leading = @format.line_height(plain)
  for line in measure.wrap(@format, plain, text, @format.body_width() - indent) {
    @make_room(leading)
    @page().lines.push(Line { x: indent, y: @stack.y, style: plain, text: line })
    @stack.advance(leading)
  }

  @stack.advance(leading)
}

// A sample square, with its meaning beside it, or under it if the page is narrow.
fn Writer.key(edit self, fill: Fill, meaning: Str, is_shared: Bool = false) {
  space = @format.square(0) + @format.em(plain)
  @make_room(space + @format.line_height(plain))
  (number, top) = (@stack.page, @stack.y)
  @page().tiles.push(Tile { x: 0, y: top, extra: 0, fill, is_shared })
  if @format.body_width() - space < 12 * @format.em(plain) {
    @stack.advance(space)
    @paragraph(meaning)
  } else {
    @paragraph(meaning, indent: space)
    if @stack.page == number { @stack.advance(max(0, top + space - @stack.y)) }
  }
}

fn Writer.list(edit self, listing: Listing) {
  (format, width) = (@format, @format.body_width())
  title = measure.abridge(format, bold, listing.title, furniture.heading_width(format), 4)
  var block = Block { height: furniture.gap(format) }
  block.add(format, bold, title)
  last_line = block.height - format.line_height(bold)
  block.lines.push(Line {
    x: width,
    y: last_line,
    style: bold,
    text: "{listing.page}",
    anchor: :end,
  })

  block.add(format, plain, measure.first_to_fit(format, plain, details(listing), width, 1))
  @make_room(block.height)
  @page().add_block(block, @stack.y)

  // Dots lead the eye from the title to its page.
  from = measure.width(format, bold, "{title[title.size - 1]} ")
  to = width - measure.width(format, bold, " {listing.page}")
  y = @stack.y + last_line + format.em(bold)
  if from < to {
    @page().strokes.push(Stroke { from: (from, y), to: (to, y), weight: :dotted })
  }

  @stack.advance(block.height)
}

fn details(listing: Listing) -> List<Text> {
  solution = if listing.solution_page is some(page) {
    "Solution on page {page}"
  } else {
    "No solution given"
  }

  if listing.parts > 1 { ["In {listing.parts} parts. {solution}", solution] } else { [solution] }
}
