// Finds a test's way about the page.
import json
import test_tabs { BrowserTab, css, open_blank_tab, open_tab }
import ../project { Project, with_samples }
import ../puzzles/collection { Draft }

pub fn open_screen(name: Str) -> BrowserTab {
  tab = open_tab("/")
  tab.click(name)
  tab
}

// The same, with these puzzles in place of the samples.
pub fn open_screen_with(name: Str, drafts: [Draft]) -> BrowserTab {
  var saved = Project { ..with_samples(), items: [] }
  for draft in drafts { saved.add(draft) }

  tab = open_blank_tab()
  tab.store(:local, "large-print", json.encode(saved))
  tab.visit("/")
  tab.click(name)
  tab
}

// Which spread is open on Book, such as "Pages 4–5 Warming Up".
pub fn place(tab: BrowserTab) -> Text { tab.texts(css(".place")).join("") }

// Turns to a page, and reads all but its clues and its squares.
pub fn read_page(tab: BrowserTab, page: Int) -> Text {
  tab.click("Open at page {page / 2 * 2}")
  tab.texts(css("[data-page='{page}'] .matter text")).join("|")
}
