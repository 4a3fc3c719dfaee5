// The puzzles that the page opens with. On A4, each needs more help to fit than the one before.
import ./collection { Draft }

const text: Str = embed "sample.txt"

pub fn drafts() -> List<Draft> { collection.read(text) }
