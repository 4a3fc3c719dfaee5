// Runs blocks of text down one column after another.
import ./format { Side }

// A column of free space on one page of a spread.
pub data Frame { side: Side, x: Int, top: Int, bottom: Int }

// Where a block's top went.
pub data Slot { frame: Size, y: Int }

// Places blocks of these heights in order, `gap` apart, until one doesn't fit. None is ever split.
pub fn pour(heights: [Int], frames: [Frame], gap: Size) -> List<Slot> {
  claim result.size <= heights.size

  // Every block is wholly inside its frame.
  claim every index, slot in result { is_inside(slot, heights[index], frames) }

  // Each block comes after the end of the one before it.
  claim every index in 1..result.size {
    follows(result[index], result[index - 1], heights[index - 1])
  }

  // It only stops at a block that's too tall for each of the frames that are still empty.
  claim every index, frame in frames { is_no_use(frame, index, result, heights) }

  var slots = List<Slot>()
  for index, frame in frames {
    var y = frame.top
    while slots.size < heights.size and frame.top <= y and y + heights[slots.size] <= frame.bottom {
      height = heights[slots.size]
      slots.push(Slot { frame: index, y })
      y += height + gap
    }
  }

  slots
}

spec fn is_inside(slot: Slot, height: Int, frames: [Frame]) -> Bool {
  slot.frame < frames.size
    and frames[slot.frame].top <= slot.y
    and slot.y + height <= frames[slot.frame].bottom
}

spec fn is_no_use(frame: Frame, index: Int, slots: [Slot], heights: [Int]) -> Bool {
  slots.size >= heights.size
    or (slots.last() is some(last) and index <= last.frame)
    or frame.top + heights[slots.size] > frame.bottom
}

spec fn follows(slot: Slot, earlier: Slot, earlier_height: Int) -> Bool {
  earlier.frame < slot.frame
    or (earlier.frame == slot.frame and earlier.y + earlier_height <= slot.y)
}

test "a block that doesn't fit goes on to the next frame that has room" {
  frames =
    [(0, 10), (8, 10), (2, 10)].map(((top, bottom)) => Frame { side: :left, x: 0, top, bottom })
  slots = pour([4, 5, 3, 3, 3], frames, 1)
  expect slots.map(slot => (Int(slot.frame), slot.y)) == [(0, 0), (0, 5), (2, 2), (2, 6)]
}
