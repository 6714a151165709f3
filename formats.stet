// The packets of the simulated devices. Nothing marks where a packet begins, apart from a few fixed
// bits that any other byte may happen to have too.
//
//   mouse           00FB1MRL  dx  dy
//   wheel_mouse     01FB0MRL  dx  dy  scroll
//   touchpad        10FB1MRL  dx  dy  scroll  0ppppppp
//   fine_touchpad   11FB0MRL  dx (2 bytes)  dy (2 bytes)  0ppppppp
//
// L, R, M, B and F are the buttons, and p is the finger's pressure. Movement is relative, in two's
// complement, with the low byte first.
//
// Any other format can be described, as descriptions.stet shows.

pub module

part descriptions, proofs/fields

must not panic

pub const min_packet_size = 3
pub const max_packet_size = 6

pub type PacketSize = Int where min_packet_size <= it <= max_packet_size

pub type Format = mouse | wheel_mouse | touchpad | fine_touchpad | described(Frozen<Layout>)

Format is Shown {
  fn text(self) -> Text { @name() }
}

pub const built_in: [Format; 4] = [:mouse, :wheel_mouse, :touchpad, :fine_touchpad]

// For each byte of a packet, which of its bits are fixed, and their values.
pub data FixedBits { masks: [u8; max_packet_size], values: [u8; max_packet_size] }

// A packet's first byte is its header. These bits of it are fixed in each built-in format.
const header_mask: u8 = 0xc8

pub table Button | bit: u8 {
  left           | 0x01
  right          | 0x02
  middle         | 0x04
  back           | 0x10
  forward        | 0x20
}

// A set of buttons. `Buttons {}` is the empty one.
pub data Buttons { bits: u8 = 0 } where (bits & header_mask) == 0

pub data Motion { dx: i16 = 0, dy: i16 = 0, scroll: i8 = 0 }

pub type Pressure = u8 where it < 128

pub data Packet {
  motion: Motion = Motion {},
  buttons: Buttons = Buttons {},
  pressure: Pressure = 0,
}

// The packet has a value that the format has no room for.
pub data DoesNotFit { format: Format }

DoesNotFit is Shown {
  fn text(self) -> Text { "the packet doesn't fit the {@format} format" }
}

pub fn Buttons.of(buttons: [Button]) -> Buttons {
  var set = Buttons {}
  for button in buttons { set = set.plus(button) }
  set
}

pub fn Buttons.has(self, button: Button) -> Bool { (@bits & button.bit) != 0 }

pub fn Buttons.plus(self, button: Button) -> Buttons {
  claim every other: Button { result.has(other) == (other == button or @has(other)) }

  Buttons { bits: @bits | button.bit }
}

pub fn Buttons.minus(self, button: Button) -> Buttons {
  claim every other: Button { result.has(other) == (other != button and @has(other)) }

  Buttons { bits: @bits & ~button.bit }
}

// Whether the byte has the fixed bits that belong at this offset in a packet.
pub fn FixedBits.allows(self, offset: Int, byte: u8) -> Bool {
  not (0 <= offset < max_packet_size) or (byte & @masks[offset]) == @values[offset]
}

pub fn Format.name(self) -> Str {
  match self {
    :mouse => "mouse"
    :wheel_mouse => "wheel_mouse"
    :touchpad => "touchpad"
    :fine_touchpad => "fine_touchpad"
    :described(layout) => layout.name
  }
}

pub fn Format.size(self) -> PacketSize {
  match self {
    :mouse => 3
    :wheel_mouse => 4
    :touchpad => 5
    :fine_touchpad => 6
    :described(layout) => layout.size
  }
}

pub fn Format.fixed_bits(self) -> FixedBits {
  claim (result.values[0] & ~result.masks[0]) == 0

  match self {
    :mouse => FixedBits { masks: [header_mask, 0, 0, 0, 0, 0], values: [0x08, 0, 0, 0, 0, 0] }
    :wheel_mouse => FixedBits { masks: [header_mask, 0, 0, 0, 0, 0], values: [0x40, 0, 0, 0, 0, 0] }
    :touchpad => FixedBits { masks: [header_mask, 0, 0, 0, 0x80, 0], values: [0x88, 0, 0, 0, 0, 0] }
    :fine_touchpad => FixedBits {
      masks: [header_mask, 0, 0, 0, 0, 0x80],
      values: [0xc0, 0, 0, 0, 0, 0],
    }
    :described(layout) => layout.fixed_bits()
  }
}

// The values of the header's fixed bits.
pub fn Format.header_bits(self) -> u8 { @fixed_bits().values[0] }

pub fn Format.has_scroll(self) -> Bool {
  self is :wheel_mouse | :touchpad or (self is :described(layout) and layout.scroll.width() > 0)
}

pub fn Format.has_pressure(self) -> Bool { self is :touchpad | :fine_touchpad }

pub fn Format.allows(self, offset: Int, byte: u8) -> Bool { @fixed_bits().allows(offset, byte) }

pub fn Format.is_header(self, byte: u8) -> Bool { @allows(0, byte) }

pub fn Format.is_last_byte(self, byte: u8) -> Bool { @allows(@size() - 1, byte) }

// No byte is a header in two built-in formats. This finds the one that it can begin, if any.
pub fn Format.with_header(byte: u8) -> Format? {
  claim every format in built_in { format.is_header(byte) == (result == format) }

  for format in built_in {
    if format.is_header(byte) { return format }
  }

  none
}

pub fn Format.can_carry(self, packet: Packet) -> Bool {
  if self is :described(layout) { return layout.can_carry(packet) }
  Motion { dx, dy, scroll } = packet.motion
  (self is :fine_touchpad or (-128 <= dx <= 127 and -128 <= dy <= 127))
    and (@has_scroll() or scroll == 0)
    and (@has_pressure() or packet.pressure == 0)
}

pub fn Format.encode(self, packet: Packet) -> List<u8> fails DoesNotFit {
  claim fails == (not @can_carry(packet))
  claim if succeeds { result.size == @size() and @decode(result) == packet }
  claim if succeeds {
    every offset, byte in result { @allows(offset, byte) }
  }

  if not @can_carry(packet) { fail DoesNotFit { format: self } }
  Motion { dx, dy, scroll } = packet.motion
  header = @header_bits() | packet.buttons.bits
  (x, y) = (u8.wrap(dx), u8.wrap(dy))
  match self {
    :mouse => [header, x, y]
    :wheel_mouse => [header, x, y, u8.wrap(scroll)]
    :touchpad => [header, x, y, u8.wrap(scroll), packet.pressure]
    :fine_touchpad => [header, x, u8.wrap(dx >> 8), y, u8.wrap(dy >> 8), packet.pressure]
    :described(layout) => layout.encode(packet)
  }
}

// Reads a packet's fields. It ignores the fixed bits, which `allows` tests.
pub inline fn Format.decode(self, bytes: [u8]) -> Packet {
  require bytes.size == @size()

  if self is :described(layout) { return layout.decode(bytes) }
  motion = if self is :fine_touchpad {
    Motion { dx: i16.wrap(bytes.load_le16(1)), dy: i16.wrap(bytes.load_le16(3)) }
  } else {
    scroll = if @has_scroll() { i8.wrap(bytes[3]) } else { 0 }
    Motion { dx: i8.wrap(bytes[1]), dy: i8.wrap(bytes[2]), scroll }
  }

  pressure = if @has_pressure() { bytes[@size() - 1] & 0x7f } else { 0 }
  Packet { motion, buttons: Buttons { bits: bytes[0] & ~header_mask }, pressure }
}
