// The page's state: the saved project, and the book that follows from it.
import storage
import ./book/edition { Verdict, publish }
import ./layout/format { Format }
import ./project { with_samples }

live saved = storage.slot("large-print", with_samples())

pub live title = @saved.value.title
pub live format = @saved.value.format
pub live items = @saved.value.items

// There's none while the page is too small for the type.
pub live edition = if @format.is_usable() {
  some(publish(@format, @title, @items.map(item => item.draft)))
} else {
  none
}

// The ids of the puzzles that are in the book, in its order.
pub live printed_ids = @items.map(item => item.id).filter(id => verdict_on(id) is some(:printed(_)))

pub fn verdict_on(id: Int) -> Verdict? {
  @edition?.verdicts[try @items.find_where(item => item.id == id)]
}

pub fn set_title(title: Str) { @saved.change(it => it.title = title) }
pub fn set_format(format: Format) { @saved.change(it => it.format = format) }
