import test_tabs { css, open_tab }

with test_tabs

const first_square = ".tile:first-child rect"

test "without enlarging, the book has exactly the sizes that were chosen" {
  tab = open_tab("/")
  tab.click("Open at page 4")
  clue = css(".clue text", text: "Shape of a stop sign (7)")
  expect tab.attribute(clue, "font-size") == "27"
  expect tab.attribute(css(first_square), "width") == "68.032"  // That's 24 mm.
  tab.click("Enlarge where there's room")
  tab.type("Smallest type", "20")
  tab.type("Smallest square", "14")
  expect tab.attribute(clue, "font-size") == "20"
  expect tab.attribute(css(first_square), "width") == "39.686"
  expect tab.texts(css(".slider b")) == ["20 pt", "14 mm", "12 mm"]
}

test "squares are raised for large numbers, and the page says so" {
  tab = open_tab("/")
  tab.click("Open at page 4")
  tab.click("Enlarge where there's room")
  expect tab.is_visible("Nothing in the book is smaller than this.")
  tab.type("Smallest type", "24")
  expect tab.is_visible(
    "A puzzle's squares will be 15 mm or more, to leave room to write under a 24 pt number."
  )
  expect tab.attribute(css(first_square), "width") == "42.520"
}

test "the page's size and margins are the ones that were chosen" {
  tab = open_tab("/")
  tab.click("Open at page 1")
  tab.type("Page size", "US Letter (8½ × 11 in)")
  expect tab.attribute(css(".sheet"), "viewBox") == "0 0 612.000 792.000"
  tab.type("Page size", "Another size")
  tab.type("Width in mm", "254")
  tab.type("Height in mm", "127")
  tab.press("enter")
  expect tab.attribute(css(".sheet"), "viewBox") == "0 0 720.000 360.000"
  tab.type("Margins", "10")
  expect tab.attribute(css(".sheet > g"), "transform") == "translate(39.685 28.346)"
}

test "each slider covers its setting's range" {
  tab = open_tab("/")
  (label, least, most) =
    each(("Smallest type", "10", "48"), ("Smallest square", "6", "30"), ("Margins", "5", "30"))
  expect tab.attribute(label, "min") == least and tab.attribute(label, "max") == most
}

test "a page size that's out of range is turned down" {
  tab = open_tab("/")
  tab.click("Open at page 1")
  tab.type("Page size", "Another size")
  tab.type("Width in mm", "21")
  tab.press("enter")
  tab.focus("Book title")
  expect tab.attribute(css(".sheet"), "viewBox") == "0 0 595.275 841.889"
  expect tab.is_visible("Use a whole number from 100 to 600.") and tab.value("Width in mm") == "210"
}

test "a page that's too small for its type has no book, until that's mended" {
  tab = open_tab("/")
  tab.type("Smallest type", "48")
  expect tab.is_visible("This page is too small for 48 pt type") and tab.count(css(".sheet")) == 0
  tab.type("Smallest type", "18")
  expect tab.texts(css(".place")) == ["Pages 12–13 Sunday Jumbo, part 1 of 2"]
}

test "the title and the options reach the book, and are kept after a reload" {
  tab = open_tab("/")
  expect tab.count(css(".gray-blocks")) == 0
  tab.type("Book title", "Winter Words")
  tab.click("Bold clues")
  tab.click("Gray blocks, to save ink")
  tab.reload()
  expect tab.count(css(".gray-blocks")) == 2
    and tab.count(css(".clue text[font-weight=normal]")) == 0
  tab.click("Open at page 1")
  expect tab.texts(css(".matter text")) == ["Winter Words", "In type of 18 points or more"]
}
