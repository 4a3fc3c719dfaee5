import ./desk
import ./views/reader { Reader }

view Page() {
  <div class="app">
    <header class="masthead">
      <span class="logo" aria-hidden="true"><i>"L"</i><i></i><i></i><i>"P"</i></span>
      <hgroup>
        <h1>"Puzzles into Large Print"</h1>
        <p class="wide-only">"Crossword books in which nobody turns a page to read a clue"</p>
      </hgroup>
    </header>
    <main>
      if desk.edition is some(edition) { <Reader book={edition.book}/> }
    </main>
  </div>
}
