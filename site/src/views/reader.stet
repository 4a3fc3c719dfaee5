// The book as it lies open, one spread at a time.
import icons { Icon }
import extra/zoomable { Zoomable }
import ../book/book { Book }
import ../book/bookmark
import ../desk
import ../navigation
import ./filmstrip { Filmstrip }
import ./sheet { Sheet }

pub view Reader(book: Book) {
  live spread = navigation.bookmark.spread_in(book, desk.printed_ids)

  fn turn_to(spread: Int) {
    navigation.open_book_at(bookmark.at(book, desk.printed_ids, spread))
  }

  <div class="reader">
    <div class="pager">
      <button
        class="icon"
        aria-label="Previous spread"
        disabled={@spread == book.first_spread()}
        on.click={turn_to(@spread - 1)}
      >
        <Icon name={icons.chevron_left}/>
      </button>
      <button
        class="icon"
        aria-label="Next spread"
        disabled={@spread == book.spreads.size - 1}
        on.click={turn_to(@spread + 1)}
      >
        <Icon name={icons.chevron_right}/>
      </button>
      <p class="place" role="status">
        <strong>{pages_of(book, @spread)}</strong>
        " "
        <span>{describe(book, @spread)}</span>
      </p>
      if book.spreads[@spread] is :part(_, _) {
        <p class="muted end wide-only">"Point or Tab to a clue to see its squares"</p>
      }
    </div>
    <LeftOut/>
    <div class="table-top">
      <Zoomable
        label="The open book"
        fills
        index={Size(@spread - book.first_spread())}
        count={Size(book.spreads.size - book.first_spread())}
        on.swipe={turn_to(book.first_spread() + value)}
      >
        <OpenSpread key={@spread} book={book} spread={@spread}/>
      </Zoomable>
    </div>
    <Filmstrip book={book} current={@spread} on.choose={turn_to(value)}/>
  </div>
}

view LeftOut() {
  <div class="left-out" role="status">
    if desk.left_out.first() is some(id) {
      others = desk.left_out.size - 1
      <p class="verdict unfit">
        <span>
          if others == 0 {
            "“{desk.name_of(id)}” is"
          } else {
            "“{desk.name_of(id)}” and {others.with_noun("other", "others")} are"
          }
          " left out of the book."
        </span>
        <button class="small" on.click={navigation.open_puzzle(id)}>"See why"</button>
      </p>
    }
  </div>
}

view OpenSpread(book: Book, spread: Int) {
  var pointed: Int? = none
  live lit = if @pointed is some(clue) and book.puzzle_on(2 * spread) is some(puzzle) {
    book.plans[puzzle].job.puzzle.clues.get(clue)?.squares else []
  } else {
    []
  }

  (width, height) = book.format.page()

  <div class="open-spread" style.--shape={F64(2 * width) / F64(height)}>
    for number in 2 * spread..=2 * spread + 1 {
      is_ours = book.first_page() <= number <= book.last_page()
      <div class="leaf" class.missing={not is_ours}>
        if is_ours {
          <Sheet book={book} number={number} lit={@lit} on.point={@pointed = value}/>
        }
      </div>
    }
  </div>
}

fn pages_of(book: Book, spread: Int) -> Text {
  (first, last) = (max(book.first_page(), 2 * spread), min(2 * spread + 1, book.last_page()))
  if first == last { "Page {first}" } else { "Pages {first}–{last}" }
}

fn describe(book: Book, spread: Int) -> Text {
  match book.spreads[spread] {
    :front_matter if spread == book.first_spread() => "Cover"
    :front_matter => "Instructions and contents"
    :part(puzzle, number) => {
      listing = book.listings[puzzle]
      if listing.parts == 1 {
        listing.title
      } else {
        "{listing.title}, part {number + 1} of {listing.parts}"
      }
    }
    :divider => "Before the solutions"
    :solutions => "Solutions"
  }
}
