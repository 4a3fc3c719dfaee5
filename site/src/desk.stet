// The page's state: the saved project, and the book that follows from it.
import storage
import extra/sortable
import widgets/dialog
import widgets/toasts
import ./book/edition { Edition, Verdict, publish, title_of }
import ./book/front { PagesInFront }
import ./layout/format { Format }
import ./project { Field, Project, with_samples }
import ./puzzles/collection { Draft }

// Only the :unsent area outlasts a crash. Until there's a project there, one that an older version
// of the page left in :local stands in.
live older = storage.slot("large-print", with_samples())
live saved = storage.slot("large-print", @older.value, area: :unsent)

task report_unreadable {
  run while @saved.is_unreadable or (@saved.found is none and @older.is_unreadable)

  toasts.show(
    "The work that's saved in this browser couldn't be read, so this isn't it.",
    kind: :error,
    duration: 0s,
  )
}

pub live title = @saved.value.title
pub live format = @saved.value.format
pub live pages_in_front = @saved.value.pages_in_front
pub live items = @saved.value.items

// The edition as it was before the last change, whose plans the next one can reuse.
var earlier: Edition? = none

// There's none while the page is too small for the type.
pub live edition = if @format.is_usable() {
  drafts = @items.map(item => item.draft)
  some(publish(@format, @title, drafts, pages_in_front: @pages_in_front, earlier: @earlier))
} else {
  none
}

// The ids of the puzzles that are in the book, in its order, and of those that aren't.
pub live printed_ids = @items.map(item => item.id).filter(id => verdict_on(id) is some(:printed(_)))
pub live left_out = @items.map(item => item.id).filter(id => not @printed_ids.has(id))

pub fn verdict_on(id: Int) -> Verdict? { @edition?.verdicts[try @saved.value.position_of(id)] }

pub fn name_of(id: Int) -> Text {
  position = @saved.value.position_of(id) else return ""
  title_of(@items[position].draft, position)
}

fn change<R: Owned>(make_change: pure fn(edit Project) -> R) -> R {
  @earlier = @edition
  @saved.change(make_change)
}

pub fn set_title(title: Str) { change(it => it.title = title) }
pub fn set_format(format: Format) { change(it => it.format = format) }
pub fn set_pages_in_front(count: PagesInFront) { change(it => it.pages_in_front = count) }
pub fn revise(id: Int, field: Field, text: Str) { change(it => it.revise(id, field, text)) }

pub fn reorder(move: sortable.Move<Int>) {
  change(it => move.apply(edit it.items, item => item.id))
}

// Returns the new puzzle's id.
pub fn add(draft: Draft) -> Int { change(it => it.add(draft)) }

// Returns the id of the first of them.
pub fn add_all(drafts: [Draft]) -> Int? { change(it => drafts.map(draft => it.add(draft)).first()) }

pub action remove(id: Int) {
  overlap if running

  (position, item) = change(it => it.remove(id)) else return
  if await toasts.show_with_button("Removed “{title_of(item.draft, position)}”", "Undo") {
    change(it => it.put_back(position, item))
  }
}

pub action remove_all() {
  overlap if running

  // Another tab may add a puzzle while she decides, and she hasn't been asked about that one.
  ids = @items.map(item => item.id)
  removal = "Remove {ids.size.with_noun("puzzle", "puzzles")}"
  detail = "You can undo this for a few seconds, but not after a reload."
  if not await dialog.confirm("{removal}?", detail: detail, accept: removal, is_destructive: true) {
    return
  }

  removed = change(it => ids.filter_map(id => it.remove(id)?.1))
  notice = "Removed {removed.size.with_noun("puzzle", "puzzles")}"
  if await toasts.show_with_button(notice, "Undo") {
    change(it => {
      for position, item in removed { it.put_back(position, item) }
    })
  }
}
