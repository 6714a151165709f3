// Lemmas about the bits of a described format's numbers.

part of formats

proof fn shifting_in_a_bit(weight: Int) {
  require 0 <= weight < 16
  claim every value: i16 {
    ((i16(Int(value) >> (weight + 1)) <<% 1) | i16(is_one(value, weight))) == Int(value) >> weight
  }
}

proof fn others_leave_a_field(field: Field, value: i16, alone: u64, word: u64) {
  require field.holds(alone, value) and (word & field.mask) == alone
  claim field.holds(word, value)
}

// Each part of a packet can be taken out of the whole again, since no two share a bit.
proof fn joining_parts(layout: Layout, pressed: u64, x: u64, y: u64, z: u64) {
  spec word = layout.ones | pressed | x | y | z

  require (pressed & ~union(layout.buttons)) == 0
  require (x & ~layout.dx.mask) == 0, (y & ~layout.dy.mask) == 0, (z & ~layout.scroll.mask) == 0

  claim (word & layout.fixed) == layout.ones and (word & union(layout.buttons)) == pressed
  claim (word & layout.dx.mask) == x
    and (word & layout.dy.mask) == y
    and (word & layout.scroll.mask) == z
  claim is_inside(word, layout.size)
}

proof fn same_buttons(one: Buttons, other: Buttons) {
  require every button: Button { one.has(button) == other.has(button) }
  claim one == other

  prove one.has(:left) == other.has(:left) and one.has(:right) == other.has(:right)
  prove one.has(:middle) == other.has(:middle) and one.has(:back) == other.has(:back)
  prove one.has(:forward) == other.has(:forward)
}

proof fn adding_a_mask(word: u64, mask: u64, other: u64) {
  claim ((word | mask) & mask) == mask
  claim if (mask & other) == 0 or (other & mask) == 0 { ((word | mask) & other) == (word & other) }
}
