// The page's state: the saved project, and the book that follows from it.
import storage
import extra/sortable
import widgets/toasts
import ./book/edition { Verdict, publish, title_of }
import ./layout/format { Format }
import ./project { Field, with_samples }
import ./puzzles/collection { Draft }

live saved = storage.slot("large-print", with_samples())

pub live title = @saved.value.title
pub live format = @saved.value.format
pub live items = @saved.value.items

// There's none while the page is too small for the type.
pub live edition = if @format.is_usable() {
  some(publish(@format, @title, @items.map(item => item.draft)))
} else {
  none
}

// The ids of the puzzles that are in the book, in its order.
pub live printed_ids = @items.map(item => item.id).filter(id => verdict_on(id) is some(:printed(_)))

pub live left_out = @items.map(item => item.id).filter(id => not @printed_ids.has(id))

pub fn verdict_on(id: Int) -> Verdict? { @edition?.verdicts[try @saved.value.position_of(id)] }

pub fn set_title(title: Str) { @saved.change(it => it.title = title) }
pub fn set_format(format: Format) { @saved.change(it => it.format = format) }

pub fn revise(id: Int, field: Field, text: Str) { @saved.change(it => it.revise(id, field, text)) }

pub fn add(draft: Draft) -> Int { @saved.change(it => it.add(draft)) }

pub fn reorder(move: sortable.Move<Int>) {
  @saved.change(it => move.apply(edit it.items, item => item.id))
}

pub action remove(id: Int) {
  overlap if running

  (position, item) = @saved.change(it => it.remove(id)) else return
  if await toasts.show_with_button("Removed “{title_of(item.draft, position)}”", "Undo") {
    @saved.change(it => it.put_back(position, item))
  }
}

// Returns the id of the first of them.
pub fn add_all(drafts: [Draft]) -> Int? {
  @saved.change(it => drafts.map(draft => it.add(draft)).first())
}

pub action remove_all() {
  overlap if running

  removed = @saved.change(it => replace(edit it.items, []))
  if await toasts.show_with_button(
    "Removed {removed.size.with_noun("puzzle", "puzzles")}",
    "Undo",
  ) {
    @saved.change(it => {
      for position, item in removed { it.put_back(position, item) }
    })
  }
}

pub fn name_of(id: Int) -> Text {
  position = @saved.value.position_of(id) else return ""
  title_of(@items[position].draft, position)
}
