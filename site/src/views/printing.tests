import test_tabs { becomes_true, css, open_tab }

with test_tabs

test "before printing, the page says how many pages there are and on what paper" {
  tab = open_tab("/")
  tab.click("Print the book")
  expect tab.is_visible("Print 23 pages") and tab.count(css("dialog .verdict")) == 0
  expect tab.has_text(css("dialog"), "on paper of 210 × 297 mm")
  tab.click("Cancel")
  tab.type("Page size", "US Letter (8½ × 11 in)")
  tab.click("Print the book")
  expect tab.has_text(css("dialog"), "on paper of 215.9 × 279.4 mm")
}

test "puzzles that are left out are named over the book, and again before printing" {
  tab = open_tab("/")
  expect tab.count(css(".left-out p")) == 0

  // A spread has room for 14 columns of 23 mm, and 10 rows of 25 mm.
  tab.type("Smallest square", "23")
  expect tab.texts(css(".left-out span")) == ["“The Long Way Round” is left out of the book."]
  tab.type("Smallest square", "25")
  expect tab.texts(css(".left-out span")) == ["“Tea Break” and 2 others are left out of the book."]
  tab.click("Print the book")
  expect tab.is_visible("Left out: Tea Break, The Long Way Round, Sunday Jumbo.")
  tab.click("Cancel")
  tab.click("See why")
  expect tab.value("Title") == "Tea Break"
}

test "there's nothing to print without a puzzle that fits" {
  tab = open_tab("/")
  tab.type("Smallest type", "48")
  expect tab.is_disabled("Print the book")
  tab.type("Smallest type", "18")
  expect tab.is_enabled("Print the book")
  tab.click("Puzzles")
  tab.click("Remove all")
  tab.click("Remove 5 puzzles")
  expect tab.is_disabled("Print the book")
}

test "what's printed is the whole book and nothing else, whatever is open on the screen" {
  set_time_limit(120s)
  tab = open_tab("/")
  tab.set_storage_full(each(false, true))
  tab.click("Puzzles")

  // This leaves a notice with Undo, and another if it can't be saved.
  tab.click("Add a puzzle")
  tab.click("Remove")
  tab.click(each("Add a puzzle", "Paste or open many", "Remove all", "Print the book"))
  tab.set_printing(true)
  expect becomes_true(5s, () => tab.count(css(".printout .sheet")) == 23)
  expect tab.screen().contains("(Page 23)")
    and not tab.screen().contains("Puzzles into Large Print")
  expect tab.texts(css("body :not(.printout, .printout *)")) == []
  expect tab.bounding_box(css("[data-page='1']")).y == 0.0
  tab.set_printing(false)
  expect becomes_true(5s, () => tab.count(css(".sheet")) == 0)
}

test "the checklist goes once the book is sent to print" {
  tab = open_tab("/")
  tab.click("Print the book")
  expect tab.is_visible("Before you print")
  tab.click("Print 23 pages")
  expect not tab.is_visible("Before you print")
}

test "the notice that work couldn't be saved isn't printed, and is still there afterward" {
  tab = open_tab("/")
  tab.set_storage_full(true)
  tab.type("Book title", "Mine")
  notice = "Your changes couldn't be saved on this device."
  expect tab.is_visible(notice) and tab.is_visible("Dismiss")
  tab.set_printing(true)
  expect becomes_true(5s, () => tab.count(css(".printout .sheet")) == 23)
  expect not tab.is_visible(notice) and not tab.is_visible("Dismiss")
  tab.set_printing(false)
  expect tab.is_visible(notice)
}
