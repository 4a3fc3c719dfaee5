// The frame of the page: its masthead, the settings, and whichever screen is chosen.
import widgets/dialog
import widgets/tabs
import widgets/toasts
import ./desk
import ./navigation { Screen }
import ./views/editor { Editor }
import ./views/fitting { Fitting }
import ./views/printing { PrintButton, Printout }
import ./views/reader { Reader }
import ./views/settings { Settings }

view Page() {
  <div class="app">
    <Masthead/>
    <Settings/>
    <main>
      <tabs.Panel id="screens">
        match navigation.screen {
          :puzzles => <Editor/>
          :fitting => <FittingScreen/>
          :book => <BookScreen/>
        }
      </tabs.Panel>
    </main>
    <dialog.ConfirmDialog/>
    <toasts.ToastList/>
  </div>
  <Printout/>
}

view Masthead() {
  <header class="masthead">
    <span class="logo" aria-hidden="true"><i>"L"</i><i></i><i></i><i>"P"</i></span>
    <hgroup>
      <h1>"Puzzles into Large Print"</h1>
      <p>"Never turn a page to read a clue"</p>
    </hgroup>
    <tabs.Tabs
      id="screens"
      aria-label="Screens"
      items={Screen.all}
      selected={navigation.screen}
      on.select={navigation.show(value)}
    >
      view label(screen) { {screen.label} }
    </tabs.Tabs>
    <PrintButton/>
  </header>
}

view FittingScreen() {
  if desk.edition is some(edition) {
    if desk.items.is_empty() { <NothingToPrint/> } else { <Fitting edition={edition}/> }
  } else {
    <PageTooSmall/>
  }
}

view BookScreen() {
  if desk.edition is some(edition) {
    if edition.book.plans.is_empty() { <NothingToPrint/> } else { <Reader book={edition.book}/> }
  } else {
    <PageTooSmall/>
  }
}

view NothingToPrint() {
  <div class="empty">
    <h2>"The book has no puzzles yet"</h2>
    <p>
      if desk.items.is_empty() {
        "Paste a grid and its clues to begin."
      } else {
        "Each one is unfit or needs mending."
      }
    </p>
    <button on.click={navigation.show(:puzzles)}>"Go to the puzzles"</button>
  </div>
}

view PageTooSmall() {
  <div class="empty" role="alert">
    <h2>"This page is too small for {desk.format.smallest_type} pt type"</h2>
    <p>
      "It needs room for 12 lines of a few words each. Choose a larger page, narrower margins or smaller type."
    </p>
  </div>
}
