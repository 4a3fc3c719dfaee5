// Runs blocks of text down one column after another.
import ./format { Side }

// A column of free space on one page of a spread.
pub data Frame { side: Side, x: Int, top: Int, bottom: Int }

// A block to place. One that `opens_list` has a heading wherever it goes.
pub data Item { height: Int, opens_list: Bool }

// Where a block's top went. If it `is_headed`, there's room for a heading above that.
pub data Slot { frame: Size, y: Int, is_headed: Bool }

// Places blocks in order, `gap` apart, until one doesn't fit. None is ever split, or parted from a
// heading, which is `heading` tall.
pub fn pour(items: [Item], frames: [Frame], gap: Size, heading: Size) -> List<Slot> {
  claim result.size <= items.size

  // Every block is wholly inside its frame.
  claim every index, slot in result { is_inside(slot, items[index], frames, heading) }

  // Each block comes after the end of the one before it.
  claim every index in 1..result.size {
    follows(result[index], result[index - 1], items[index - 1], heading)
  }

  // A block has a heading just if it opens a list or a frame.
  claim every index, slot in result {
    slot.is_headed
      == (items[index].opens_list or index == 0 or result[index - 1].frame != slot.frame)
  }

  // It only stops at a block that's too tall for each of the frames that are still empty.
  claim every index, frame in frames { is_no_use(frame, index, result, items, heading) }

  var slots = List<Slot>()
  for index, frame in frames {
    var y = frame.top
    while items.get(slots.size) is some(item) and frame.top <= y {
      invariant if slots.last() is some(last) and last.frame == index {
        y == last.y + items[slots.size - 1].height + gap
      } else {
        y == frame.top
      }

      is_headed = item.opens_list or slots.last()?.frame != Size(index)
      top = if is_headed { y + heading } else { y }
      if top + item.height > frame.bottom { break }
      slots.push(Slot { frame: index, y: top, is_headed })
      y = top + item.height + gap
    }
  }

  slots
}

spec fn Slot.top(self, heading: Int) -> Int {
  @y - if @is_headed { heading } else { 0 }
}

spec fn is_inside(slot: Slot, item: Item, frames: [Frame], heading: Int) -> Bool {
  slot.frame < frames.size
    and frames[slot.frame].top <= slot.top(heading)
    and slot.y + item.height <= frames[slot.frame].bottom
}

spec fn is_no_use(frame: Frame, index: Int, slots: [Slot], items: [Item], heading: Int) -> Bool {
  slots.size >= items.size
    or (slots.last() is some(last) and index <= last.frame)
    or frame.top + heading + items[slots.size].height > frame.bottom
}

spec fn follows(slot: Slot, earlier: Slot, earlier_item: Item, heading: Int) -> Bool {
  earlier.frame < slot.frame
    or (earlier.frame == slot.frame and earlier.y + earlier_item.height <= slot.top(heading))
}

test "a block that doesn't fit goes on to the next frame that has room" {
  items = [4, 5, 3, 3, 3].map(height => Item { height, opens_list: false })
  frames =
    [(0, 10), (8, 10), (2, 10)].map(((top, bottom)) => Frame { side: :left, x: 0, top, bottom })
  slots = pour(items, frames, 1, 0)
  expect slots.map(slot => (Int(slot.frame), slot.y)) == [(0, 0), (0, 5), (2, 2), (2, 6)]
}

test "room is left for a heading at the top of each frame, and where a list opens" {
  items = [true, false, false, true].map(opens_list => Item { height: 3, opens_list })
  frames = [10, 4, 11].map(bottom => Frame { side: :left, x: 0, top: 0, bottom })
  slots = pour(items, frames, 1, 2)
  expect slots.map(slot => (Int(slot.frame), slot.y, slot.is_headed))
    == [(0, 2, true), (0, 6, false), (2, 2, true), (2, 8, true)]
}
