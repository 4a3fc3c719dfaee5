// The puzzles that the page opens with. On A4, the first four need more and more help to fit.
// The fifth is themed.
import ./collection { Draft }

const text: Str = embed "sample.txt"

pub fn drafts() -> List<Draft> { collection.read(text) }
