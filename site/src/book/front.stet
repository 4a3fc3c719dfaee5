// The pages before the first puzzle: the cover, how to use the book, and the contents.
import ../layout/format { Format, Limits, bold, plain }
import ../layout/furniture
import ../layout/marks { Block, Line }
import ../layout/measure
import ../layout/shortening { is_cut_short }
import ../layout/spelling { unspaced }
import ../layout/wrapping
import ./page { Fill, Page, Stroke, Tile, side_of }
import ./stack { Stack }
import ./title_pages

pub const in_front_limits = Limits { least: 0, most: 999 }

// How many pages of its own a publisher puts before ours.
pub type PagesInFront = Int where in_front_limits.least <= it <= in_front_limits.most

// What the contents say about one puzzle.
pub data Listing { title: Text, setter: Text = "", parts: Int, page: Int, solution_page: Int? }

// Where room was left for one listing. `page` is a position among the pages.
data Place { page: Int, y: Int }

// Whether each page after the cover, which is our first on the right, has its number in the volume.
pub spec fn carry_on(pages: [Page], pages_in_front: Int) -> Bool {
  pages.size > pages_in_front % 2 and every at, page in pages {
    if at > pages_in_front % 2 { page.is_numbered(pages_in_front + 1 + at) }
  }
}

// The pages with their contents still blank, since the page numbers depend on how many these are.
pub type Front {
  format: Format,
  pub readonly pages_in_front: PagesInFront,
  pub readonly pages: List<Page>,
  places: List<Place>,
}
  // The first puzzle has to begin on a left-hand page.
  claim (@pages_in_front + @pages.size) % 2 == 1
  claim carry_on(@pages, @pages_in_front)

// The listings don't need their page numbers yet.
pub fn Front.new(
  format: Format,
  title: Str,
  listings: [Listing],
  pages_in_front: PagesInFront,
) -> Front {
  claim result.pages_in_front == pages_in_front

  // The cover is a right-hand page, so the back of the publisher's last page may be left blank.
  var pages: List<Page> = [title_pages.cover(format, title)]
  if side_of(pages_in_front + 1) == :left { pages.insert(0, Page {}) }

  var writer = Writer { format, pages_in_front, stack: Stack(format, pages.size), pages }
  writer.begin("How to use")
  writer.explain(listings.any(listing => listing.parts > 1))
  writer.begin("Contents")
  places = listings.map(listing => writer.leave_room(entry_for(format, listing).height))
  next = writer.next_number()
  if side_of(next) == :right { writer.pages.push(page.notes(format, next)) }
  Front { format, pages_in_front, pages: writer.pages, places }
}

pub fn Front.with_contents(self, listings: [Listing]) -> List<Page> {
  claim result.size == @pages.size and carry_on(result, @pages_in_front)
  claim every listing in listings { is_in_contents(result, listing) }

  var pages = @pages
  for index, listing in listings { add_to(edit pages, @places[index], @format, listing) }

  pages
}

pub spec fn is_in_contents(pages: [Page], listing: Listing) -> Bool {
  any page in pages { lists(page.lines, listing) }
}

spec fn lists(lines: [Line], listing: Listing) -> Bool {
  any at in 0..lines.size { is_entry_at(lines, at, listing) }
}

// How many lines of an entry follow its title.
fn Listing.lines_after_title(self) -> Int {
  if @setter.is_empty() { 2 } else { 3 }
}

// Whether the end of a puzzle's title is followed by its page, any setter and its solution's page.
spec fn is_entry_at(lines: [Line], at: Int, listing: Listing) -> Bool {
  last = at + listing.lines_after_title()
  0 <= at
    and last < lines.size
    and ends_title(lines[at].text, listing.title)
    and lines[at + 1].text == "{listing.page}"
    and (listing.setter.is_empty() or names_setter(lines[at + 2].text, listing.setter))
    and names_solution(lines[last].text, listing.solution_page)
}

spec fn names_setter(line: Text, setter: Text) -> Bool {
  opaque

  is_cut_short([line]) or unspaced(line).ends_with(unspaced(setter))
}

spec fn ends_title(line: Text, title: Text) -> Bool {
  opaque

  is_cut_short([line]) or unspaced(title).ends_with(unspaced(line))
}

spec fn names_solution(line: Text, solution_page: Int?) -> Bool {
  opaque

  is_cut_short([line]) or match solution_page {
    some(page) => unspaced(line).ends_with(unspaced("Solution on page {page}"))
    none => unspaced(line).ends_with(unspaced("No solution given"))
  }
}

// Writes down the last of its pages, and adds another with the same heading when that's full.
// The stack counts only our own pages.
type Writer {
  format: Format,
  pages_in_front: PagesInFront,
  stack: Stack,
  pages: List<Page>,
  heading: Text = "",
}
  claim carry_on(@pages, @pages_in_front)

fn Writer.next_number(self) -> Int { @pages_in_front + @pages.size + 1 }

fn Writer.begin(edit self, heading: Str) {
  @heading = heading
  @stack.turn_page()
  @make_room(0)
}

fn Writer.make_room(edit self, height: Int) {
  @stack.make_room(height)
  if @stack.page > @pages.size {
    var added = Page {}
    added.add_heading(@format, @next_number(), [@heading])
    @pages.push(added)
  }
}

fn Writer.page(self) -> edit Page { @pages[@pages.size - 1] }

fn Writer.explain(edit self, has_parts: Bool) {
  @stack.advance(furniture.gap(@format))
  @paragraph(
    "Every clue is on the same two facing pages as all the squares of its answer, so you never turn a page to read a clue."
  )
  if has_parts {
    @paragraph(
      "Larger puzzles come in parts. Each part has its own clues, with the whole grid again or a section of it. A dashed edge shows where the grid carries on, and the small map shows where you are."
    )
    @key(
      :white,
      "A square marked with a dot is also in another part. The guide at the foot of the page says which, so that you can copy the letter.",
      is_shared: true,
    )
    @key(:shaded, "A shaded square is filled in on another page.")
  }

  @key(
    :white,
    "If this book was printed at full size, this square is {@format.smallest_square} mm wide.",
  )
}

fn Writer.paragraph(edit self, text: Str, indent: Int = 0) {
  leading = @format.line_height(plain)
  for line in wrapping.wrap(@format, plain, text, @format.body_width() - indent) {
    @make_room(leading)
    @page().lines.push(Line { x: indent, y: @stack.y, style: plain, text: line })
    @stack.advance(leading)
  }

  @stack.advance(leading)
}

// A sample square, with its meaning beside it, or under it if the page is narrow.
fn Writer.key(edit self, fill: Fill, meaning: Str, is_shared: Bool = false) {
  space = @format.square(0) + @format.em(plain)
  @make_room(space + @format.line_height(plain))
  (number, top) = (@stack.page, @stack.y)
  @page().tiles.push(Tile { x: 0, y: top, extra: 0, fill, is_shared })
  if @format.body_width() - space < 12 * @format.em(plain) {
    @stack.advance(space)
    @paragraph(meaning)
  } else {
    @paragraph(meaning, indent: space)
    if @stack.page == number { @stack.advance(max(0, top + space - @stack.y)) }
  }
}

fn Writer.leave_room(edit self, height: Int) -> Place {
  @make_room(height)
  place = Place { page: @pages.size - 1, y: @stack.y }
  @stack.advance(height)
  place
}

fn entry_for(format: Format, listing: Listing) -> Block {
  claim is_entry_at(result.lines, result.lines.size - 1 - listing.lines_after_title(), listing)

  var block = Block { height: furniture.gap(format) }
  title = title_lines(format, listing.title)
  block.add(format, bold, title)
  block.lines.push(Line {
    x: format.body_width(),
    y: block.height - format.line_height(bold),
    style: bold,
    text: "{listing.page}",
    anchor: :end,
  })

  var below: List<Text> = [details(format, listing)]
  if not listing.setter.is_empty() { below.insert(0, credit(format, listing.setter)) }
  block.add(format, plain, below)
  block
}

fn title_lines(format: Format, title: Text) -> List<Text> {
  claim result.last() is some(line) and ends_title(line, title)

  lines = shortening.abridge(format, bold, title, furniture.heading_width(format), 4)
  lines
}

fn add_to(edit pages: List<Page>, place: Place, format: Format, listing: Listing) {
  claim pages.size == old pages.size and is_in_contents(pages, listing)
  claim every at, page in old pages { page.lines.is_prefix_of(pages[at].lines) }
  claim every other: Listing {
    if is_in_contents(old pages, other) { is_in_contents(pages, other) }
  }

  add_entry(edit pages[place.page], format, listing, place.y)
}

fn add_entry(edit page: Page, format: Format, listing: Listing, top: Int) {
  claim lists(page.lines, listing) and (old page.lines).is_prefix_of(page.lines)
  claim every other: Listing {
    if lists(old page.lines, other) { lists(page.lines, other) }
  }

  block = entry_for(format, listing)
  page.add_block(block, top)

  // Dots lead the eye from the title to its page.
  title = block.lines[block.lines.size - 1 - listing.lines_after_title()]
  from = measure.width(format, bold, "{title.text} ")
  to = format.body_width() - measure.width(format, bold, " {listing.page}")
  y = top + title.y + format.em(bold)
  if from < to {
    page.strokes.push(Stroke { from: (from, y), to: (to, y), weight: :dotted })
  }
}

// Only the name is cut short, so that some of it is always left.
fn credit(format: Format, setter: Text) -> Text {
  claim names_setter(result, setter)

  room = format.body_width() - measure.width(format, plain, "By ")
  lines = shortening.abridge(format, plain, setter, room, 1)
  "By {lines[0]}"
}

fn details(format: Format, listing: Listing) -> Text {
  claim names_solution(result, listing.solution_page)

  solution = if listing.solution_page is some(page) {
    "Solution on page {page}"
  } else {
    "No solution given"
  }

  parts = if listing.parts > 1 { "In {listing.parts} parts. " } else { "" }
  lines =
    shortening.first_to_fit(format, plain, [parts + solution, solution], format.body_width(), 1)
  lines[0]
}
