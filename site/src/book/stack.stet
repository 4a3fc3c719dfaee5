// Keeps the place while things are stacked down one page after another, below each page's heading.
import ../layout/format { Format }
import ../layout/furniture

pub type Stack { top: Int, bottom: Int, pub readonly page: Int, pub readonly y: Int }

pub fn Stack.new(format: Format, first_page: Int) -> Stack {
  top = furniture.below_heading(format)
  Stack { top, bottom: format.body_height(), page: first_page, y: top }
}

// The most that a page can hold.
pub fn Stack.page_height(self) -> Int { @bottom - @top }

pub fn Stack.room(self) -> Int { @bottom - @y }

// Turns the page, unless this one has this much room left.
pub fn Stack.make_room(edit self, height: Int) {
  if height > @room() { @turn_page() }
}

pub fn Stack.turn_page(edit self) { (@page, @y) = (@page + 1, @top) }

pub fn Stack.advance(edit self, height: Int) { @y += height }

test "a page is turned only when something won't fit on it" {
  var stack = Stack(Format {}, 5)
  stack.advance(stack.page_height() - 100)
  stack.make_room(100)
  expect stack.page == 5
  stack.make_room(101)
  expect stack.page == 6 and stack.room() == stack.page_height()
}
