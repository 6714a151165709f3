// Two real mice, described. A dot is a bit that's ignored.
import formats { Bit, Description, Format, bits_of }

// 00YX1MRL  XXXXXXXX  YYYYYYYY
pub const ps2_description = Description {
  name: "ps2",
  size: 3,
  zeros: bits_of(0, 7, 6),
  ones: [Bit { byte: 0, bit: 3 }],
  left: Bit { byte: 0, bit: 0 },
  right: Bit { byte: 0, bit: 1 },
  middle: Bit { byte: 0, bit: 2 },
  dx: bits_of(0, 4, 4) + bits_of(1, 7, 0),
  dy: bits_of(0, 5, 5) + bits_of(2, 7, 0),
}

// .1LRYYXX  .0XXXXXX  .0YYYYYY
pub const serial_description = Description {
  name: "serial",
  size: 3,
  zeros: [Bit { byte: 1, bit: 6 }, Bit { byte: 2, bit: 6 }],
  ones: [Bit { byte: 0, bit: 6 }],
  left: Bit { byte: 0, bit: 5 },
  right: Bit { byte: 0, bit: 4 },
  dx: bits_of(0, 1, 0) + bits_of(1, 5, 0),
  dy: bits_of(0, 3, 2) + bits_of(2, 5, 0),
}

pub fn ps2() -> Format { Format.describe(ps2_description) }
pub fn serial() -> Format { Format.describe(serial_description) }
