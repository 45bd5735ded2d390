// Rotating and mirroring, which change the frame and touch no entry.

part of circle_map

// Moves every entry clockwise by `amount`, or counterclockwise if that's negative. It takes
// constant time.
pub fn CircleMap.rotate(edit self, amount: Int) {
  claim @period() == (old self).period() and @size() == (old self).size()
  claim every key: Int {
    every moved: Int {
      if (moved - (key + amount)) % @period() == 0 { identical(@get(moved), (old self).get(key)) }
    }
  }

  claim every key: Int {
    every moved: Int {
      if (moved - (key + amount)) % @period() == 0 and (old self).stretch_at(key) is some(was) {
        @stretch_at(moved) is some(now)
          and now.width == was.width
          and (now.start - (was.start + amount)) % @period() == 0
      }
    }
  }

  @frame = @frame.rotated(amount)
}

// Moves each covered position from `axis + n` to `axis - n`, so an entry's new key is the image of
// its last position. It takes constant time. For an axis that's halfway between `a` and `a + 1`,
// call `mirror(a)` and then `rotate(1)`.
pub fn CircleMap.mirror(edit self, axis: Int = 0) {
  claim @period() == (old self).period() and @size() == (old self).size()
  claim every key: Int {
    every moved: Int {
      if (moved - (2 * axis - key)) % @period() == 0 { identical(@get(moved), (old self).get(key)) }
    }
  }

  claim every key: Int {
    every moved: Int {
      if (moved - (2 * axis - key)) % @period() == 0 and (old self).stretch_at(key) is some(was) {
        @stretch_at(moved) is some(now)
          and now.width == was.width
          and (now.start - (2 * axis - @frame.circle.last(was))) % @period() == 0
      }
    }
  } by {
    @key_has_its_slot(moved)
    if @ring.slots.stretch_at(@frame.slot_of(moved)) is some(slots) {
      (old @frame).keys_end_at_edge(slots)
    }
  }

  @frame = @frame.mirrored(axis)
}
