// The screens with many puzzles, in windows of every size.
import test_tabs { BrowserTab, css }
import ../puzzles/collection { Draft }
import ./screens { open_screen_with }

with test_tabs

const windows: List<(Int, Int)> = [(1280, 720), (1366, 650), (1920, 1080), (1024, 768), (390, 800)]

fn open_with(count: Int, screen: Str) -> BrowserTab {
  open_screen_with(screen, List.filled(count, Draft { grid: "OX", clues: "1a Beast" }))
}

test "under a list of any length, the three buttons can be pressed, and so can the last puzzle" {
  set_time_limit(120s)
  count = each(5, 20, 300)
  tab = open_with(count, "Puzzles")
  last = "Edit Puzzle {count}"
  for index, (width, height) in windows {
    tab.resize(width, height)
    expect not tab.bounding_box(last).overlaps(tab.bounding_box("Paste or open many"))
    tab.click("Save as a text file")
    expect tab.downloads().size == index + 1
    tab.click("Paste or open many")
    expect tab.is_visible("Add a collection")
    tab.click("Cancel")
    tab.click("Remove all")
    expect tab.is_visible("Remove {count} puzzles?")
    tab.click("Cancel")
    tab.click(last)
    expect tab.attribute("Title", "placeholder") == "Puzzle {count}"
    tab.click("Edit Puzzle 1")
  }
}

// A part that scrolls by itself hides what's past its edge, so each is looked at alone.
test "with few puzzles or many, in any window, no control lies over another" {
  set_time_limit(120s)
  (screen, parts) = each(
    ("Puzzles", ".masthead, .settings, .shelf, .puzzle-form"),
    ("Fitting", ".results, .stages"),
    ("Book", ".reader"),
  )
  tab = open_with(each(1, 10, 40), screen)
  for (width, height) in windows {
    tab.resize(width, height)
    for part in parts.split(',') {
      boxes = tab.bounding_boxes(css("{part} :is(button, input, select, textarea)"))
      for index, box in boxes { expect boxes[..index].filter(it => it.overlaps(box)) == [] }
    }
  }
}
