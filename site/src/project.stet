// What the editor has typed and chosen. It's all that's saved, since the book follows from it.
import json { Json }
import ./book/front { PagesInFront }
import ./layout/format { Format }
import ./puzzles/collection { Draft }
import ./puzzles/sample

pub data Item { key id: Int, draft: Draft }

pub Item is Json

// The pages in front are kept out of the format, so that they can't change how a puzzle is fitted.
pub data Project {
  title: Text,
  format: Format,
  pages_in_front: PagesInFront = 0,
  items: List<Item>,
  next_id: Int,
}

pub Project is Json

pub fn with_samples() -> Project {
  var project = Project {
    title: "Crosswords in Large Print",
    format: Format {},
    items: [],
    next_id: 1,
  }

  for draft in sample.drafts() { project.add(draft) }

  project
}

// Returns the new puzzle's id.
pub fn Project.add(edit self, draft: Draft) -> ignorable Int {
  @items.push(Item { id: @next_id, draft })
  @next_id += 1
  @next_id - 1
}

pub fn Project.position_of(self, id: Int) -> Int? { @items.find_where(item => item.id == id) }

// Returns the puzzle with its position, so that it can be put back.
pub fn Project.remove(edit self, id: Int) -> (Int, Item)? {
  position = try @position_of(id)
  (position, @items.remove(position))
}

// Ids are never used again, so no other puzzle can have taken this one's.
pub fn Project.put_back(edit self, position: Int, item: Item) {
  if @position_of(item.id) is none { @items.insert(min(position, @items.size), item) }
}

pub type Field = title | grid | clues | setter | note | explanation

// Only one field is written, so that a change to another, made in a second tab, isn't lost.
pub fn Project.revise(edit self, id: Int, field: Field, text: Str) {
  edit draft = @items[@position_of(id) else return].draft
  match field {
    :title => draft.title = text
    :grid => draft.grid = text
    :clues => draft.clues = text
    :setter => draft.setter = text
    :note => draft.note = text
    :explanation => draft.explanation = text
  }
}

test "a puzzle is put back once, as near its place as there's left" {
  var project = with_samples()
  (position, item) = project.remove(5) else panic("it's there")
  _ = project.remove(1)
  expect project.add(Draft {}) == 6 and project.remove(6) is not none
  project.put_back(position, item)
  project.put_back(0, item)
  expect project.items.map(it => it.id) == [2, 3, 4, 5]
}
