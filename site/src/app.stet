import ./desk
import ./views/sheet { Sheet }

view Page() {
  <main>
    if desk.edition is some(edition) {
      for number in 1..=edition.book.page_count() { <Sheet book={edition.book} number={number}/> }
    }
  </main>
}
