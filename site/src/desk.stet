// The page's state: the saved project, and the book that follows from it.
import storage
import ./book/edition { publish }
import ./project { with_samples }

live saved = storage.slot("large-print", with_samples())

pub live title = @saved.value.title
pub live format = @saved.value.format
pub live items = @saved.value.items

// There's none while the page is too small for the type.
pub live edition = if @format.is_usable() {
  some(publish(@format, @title, @items.map(item => item.draft)))
} else {
  none
}
