// Puts the book on paper.
import browser
import icons { Icon }
import widgets/dialog
import ../book/book { Book }
import ../book/page { side_of }
import ../desk
import ../layout/length { millimeter }
import ./sheet { Sheet }

// A long book is a great many elements, so its pages are only drawn while the browser is printing.
var is_printing = false

pub view Printout() {
  task follow_the_browser {
    window.on_beforeprint(_ => @is_printing = true)
    window.on_afterprint(_ => @is_printing = false)
    paper = window.match_media("print")
    paper.on_change(_ => @is_printing = paper.matches)
    await until false
  }

  if @is_printing and desk.edition is some(edition) {
    <Pages key={edition.book.format.page()} book={edition.book}/>
  }
}

view Pages(book: Book) {
  (width, height) = (in_millimeters(book.format.page().0), in_millimeters(book.format.page().1))

  <div class="printout" on.mount={set_paper(width, height)}>
    for number in book.first_page()..=book.last_page() {
      <div class="printed-page" style.width="{width}mm" style.height="{height}mm">
        <Sheet book={book} number={number}/>
      </div>
    }
  </div>
}

fn in_millimeters(length: Int) -> F64 { F64(length) / F64(millimeter) }

// A page rule can't read the page's variables in every browser, so it's written out.
fn set_paper(width: F64, height: F64) {
  rule = CSSStyleSheet()
  rule.replace_sync("@page \{ size: {width}mm {height}mm; margin: 0 }")
  document.adopted_style_sheets = [rule]
}

pub view PrintButton() {
  var is_asking = false

  action print() {
    skip if running

    // The browser takes the page as it is during this call, so the book has to be drawn first.
    (@is_asking, @is_printing) = (false, true)
    await next_draw()
    Window.print()
  }

  book = desk.edition?.book

  <button class="primary" disabled={book?.plans.is_empty() else true} on.click={@is_asking = true}>
    <Icon name={icons.printer}/>"Print the book"
  </button>
  if @is_asking and book is some(ready) {
    <dialog.Dialog aria-label="Before you print" on.close={@is_asking = false}>
      <h2>"Before you print"</h2>
      <Checklist book={ready}/>
      <footer>
        <button on.click={@is_asking = false}>"Cancel"</button>
        <button class="primary" autofocus on.click={print()}>
          "Print {ready.page_count()} pages"
        </button>
      </footer>
    </dialog.Dialog>
  }
}

view Checklist(book: Book) {
  (width, height) = book.format.page()

  <ul class="checklist">
    <li>
      <strong>"Print at 100%"</strong>
      ", on paper of {in_millimeters(width)} × {in_millimeters(height)} mm. “Fit to page” can shrink the type. There's a square to measure in the book's instructions."
    </li>
    <li>
      <strong>"Print on both sides"</strong>
      ", and bind at the left, so that each grid faces its clues. For a file, choose “Save as PDF”."
    </li>
    if book.pages_in_front > 0 {
      <li>
        <strong>"{book.pages_in_front.with_noun("page goes", "pages go")} in front"</strong>
        ", from the publisher. Ours are pages {book.first_page()} to {book.last_page()}."
        if side_of(book.first_page()) == :left {
          " The first is blank, since it's the back of page {book.pages_in_front}. If you print ours on sheets of their own, leave it out, or the grids won't face their clues."
        }
      </li>
    }
  </ul>
  if not desk.left_out.is_empty() {
    <p class="verdict unfit">"Left out: {desk.left_out.map(desk.name_of).join(", ")}."</p>
  }
}
