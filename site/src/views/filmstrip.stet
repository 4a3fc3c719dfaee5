// A small outline of every spread, to see the whole book at a glance and to jump about in it.
import ../book/book { Book }
import ../book/page { side_of }
import ../book/solutions { Piece }
import ../layout/galley
import ../layout/length { millimeter }
import ../navigation

pub view Filmstrip(book: Book, current: Int, on.choose: Int) {
  // A change of settings can move the current spread too, but scrolling then would pull a phone
  // away from the slider.
  task follow_current {
    restart on navigation.bookmark

    await next_draw()
    Window.scroll_into_view("spread-{current}")
  }

  (width, height) = book.format.page()

  <nav class="filmstrip" aria-label="Spreads">
    for spread in book.first_spread()..book.spreads.size {
      first = max(book.first_page(), 2 * spread)
      <button
        id="spread-{spread}"
        class="plain"
        aria-label="Open at page {first}"
        aria-current={if spread == current { some("true") } else { none }}
        on.click={on.choose(spread)}
      >
        <svg viewBox="0 0 {2 * width / millimeter} {height / millimeter}" aria-hidden="true">
          for number in first..=min(2 * spread + 1, book.last_page()) {
            <Outline book={book} number={number}/>
          }
        </svg>
        <small>{caption(book, spread)}</small>
      </button>
    }
  </nav>
}

view Outline(book: Book, number: Int) {
  format = book.format
  (width, height) = format.page()
  left = if side_of(number) == :left { 0 } else { width }

  <path class="paper" d={box(left, 0, width, height)}/>
  <g transform="translate({(left + format.body_left(side_of(number))) / millimeter} {format.body_top() / millimeter})">
    <path class="words" d={words_on(book, number)}/>
    <path class="squares" d={squares_on(book, number)}/>
  </g>
}

fn words_on(book: Book, number: Int) -> Text {
  format = book.format
  if book.spreads[number / 2] is :part(puzzle, part) {
    width = galley.column_width(format, book.plans[puzzle].parts[part].arrangement.columns)
    clues = book.clues_on(number)
      .map(set => box(set.spot.x, set.spot.y, width, set.block.height * 3 / 4))
      .join("")
    job = book.plans[puzzle].job
    if side_of(number) == :right { return clues }
    return box(0, job.preamble_top(), format.body_width(), job.preamble.height) + clues
  }

  pieces = book.solutions_on(number).map(piece => (piece.y, height_of_words(piece)))
  index = number - book.first_page()
  lines = book.front_pages.get(index)?.lines.map(line => (line.y, format.em(line.style) * 2 / 3))
  (lines else pieces).map(((y, height)) => box(0, y, format.body_width(), height)).join("")
}

fn height_of_words(piece: Piece) -> Int {
  match piece.content {
    :grid(_) => piece.heading.height
    :answers(block) | :explanation(block) => piece.heading.height + block.height
  }
}

fn squares_on(book: Book, number: Int) -> Text {
  if book.puzzle_on(number) is some(puzzle) {
    side = book.plans[puzzle].job.side()
    return book.panes_on(number)
      .map(it => box(it.spot.x, it.spot.y, it.area.columns() * side, it.area.rows() * side))
      .join("")
  }

  book.solutions_on(number)
    .filter_map(piece => {
      :grid(extra) = piece.content else return none
      (area, side) = (book.plans[piece.puzzle].job.puzzle.grid.area(), book.format.square(extra))
      some(box(0, piece.y + piece.heading.height, area.columns() * side, area.rows() * side))
    })
    .join("")
}

// A rectangle, as part of a path that's drawn in millimeters.
fn box(x: Int, y: Int, width: Int, height: Int) -> Text {
  "M{x / millimeter} {y / millimeter}h{width / millimeter}v{height / millimeter}h-{width / millimeter}z"
}

fn caption(book: Book, spread: Int) -> Text {
  match book.spreads[spread] {
    :front_matter => if spread == book.first_spread() { "Cover" } else { "Contents" }
    :part(puzzle, 0) => book.listings[puzzle].title
    :part(_, number) => "Part {number + 1}"
    :divider => "Divider"
    :solutions => "Solutions"
  }
}
