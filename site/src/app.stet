import ./desk
import ./views/reader { Reader }
import ./views/settings { Settings }

view Page() {
  <div class="app">
    <header class="masthead">
      <span class="logo" aria-hidden="true"><i>"L"</i><i></i><i></i><i>"P"</i></span>
      <hgroup>
        <h1>"Puzzles into Large Print"</h1>
        <p class="wide-only">"Crossword books in which nobody turns a page to read a clue"</p>
      </hgroup>
    </header>
    <Settings/>
    <main>
      if desk.edition is some(edition) { <Reader book={edition.book}/> } else { <PageTooSmall/> }
    </main>
  </div>
}

view PageTooSmall() {
  <div class="empty" role="alert">
    <h2>"This page is too small for {desk.format.smallest_type} pt type"</h2>
    <p>
      "It needs room for 12 lines of a few words each. Choose a larger page, narrower margins or smaller type."
    </p>
  </div>
}
