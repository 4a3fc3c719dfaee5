// What the editor has typed and chosen. It's all that's saved, since the book follows from it.
import json { Json }
import ./layout/format { Format }
import ./puzzles/collection { Draft }
import ./puzzles/sample

pub data Item { key id: Int, draft: Draft }

pub Item is Json

pub data Project { title: Text, format: Format, items: List<Item>, next_id: Int }

pub Project is Json

pub fn with_samples() -> Project {
  var project = Project {
    title: "Crosswords in Large Print",
    format: Format {},
    items: [],
    next_id: 1,
  }

  for draft in sample.drafts() { project.add(draft) }

  project
}

// Returns the new puzzle's id.
pub fn Project.add(edit self, draft: Draft) -> ignorable Int {
  @items.push(Item { id: @next_id, draft })
  @next_id += 1
  @next_id - 1
}
