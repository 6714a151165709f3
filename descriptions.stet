// Formats that are described while the program runs.

part of formats

import hint

// A bit of a packet. Bytes are counted from 0, and so are a byte's bits, from the lowest.
pub data Bit { byte: Int, bit: Int }

// A run of one byte's bits, such as those from 7 to 0, in that order.
pub fn bits_of(byte: Int, from: u8, to: u8) -> List<Bit> {
  var bits = List<Bit>()
  for bit in Int(min(from, to))..=max(from, to) { bits.push(Bit { byte, bit }) }
  if from > to { bits.reversed() } else { bits }
}

// Says what the bits of a packet mean. Those that it leaves out are ignored.
pub data Description {
  name: Text,
  size: Int,

  // The fixed bits.
  zeros: List<Bit> = [],
  ones: List<Bit> = [],

  // Each of these is 1 while its button is down.
  left: Bit? = none,
  right: Bit? = none,
  middle: Bit? = none,
  back: Bit? = none,
  forward: Bit? = none,

  // The bits of each number, highest first. It's in two's complement.
  dx: List<Bit>,
  dy: List<Bit>,
  scroll: List<Bit> = [],
}

const min_fixed_bits = 3
const min_width = 2

pub table Number | max_width: Int {
  dx             | 16
  dy             | 16
  scroll         | 8
}

pub type BadDescription =
  | empty_name
  | wrong_size(Int)
  | too_few_fixed_bits(Int)
  | no_fixed_bit_in_first_byte
  | wrong_width(Number, Size)
  | outside_packet(Bit)
  | used_twice(Bit)

BadDescription is Shown {
  fn text(self) -> Text {
    match self {
      :empty_name => "the name is empty"
      :wrong_size(size) =>
        "the size is {size}, and has to be {min_packet_size} to {max_packet_size}"
      :too_few_fixed_bits(count) =>
        "there have to be {min_fixed_bits} fixed bits or more, not {count}"
      :no_fixed_bit_in_first_byte => "the first byte has no fixed bit"
      :wrong_width(number, width) => {
        "{number.name} has to have {min_width} to {number.max_width} bits, not {width}"
      }
      :outside_packet(Bit { byte, bit }) => "bit {bit} of byte {byte} is outside the packet"
      :used_twice(Bit { byte, bit }) => "bit {bit} of byte {byte} is used twice"
    }
  }
}

pub fn Format.describe(description: Description) -> Format fails BadDescription {
  :described(Frozen.of(Layout.of(description)))
}

// A description that has been accepted. Its masks and places are in a word that holds a whole
// packet, with the first byte lowest.
pub type Layout {
  internal readonly name: Text,
  internal readonly size: PacketSize,
  internal readonly fixed: u64,
  ones: u64,

  // A mask for each button, which is 0 if the device doesn't have it.
  internal readonly buttons: [u64; 5],
  internal readonly dx: Field,
  internal readonly dy: Field,
  internal readonly scroll: Field,
}

Layout is Equal

type Place = Int where 0 <= it < 8 * max_packet_size

// The places of a number's bits, highest first. With none, the number is always 0.
internal type Field { places: List<Place>, pub readonly mask: u64 } where places.size <= 16

Field is Equal

fn Layout.of(description: Description) -> Layout fails BadDescription {
  Description { name, zeros, ones, left, right, middle, back, forward, dx, dy, scroll, .. } =
    description
  if name.is_empty() { fail :empty_name }
  size = PacketSize.of(description.size) else fail :wrong_size(description.size)

  var used = u64(0)
  for bit in ones { _ = reserve_place(edit used, bit, size) }
  set_bits = used
  for bit in zeros { _ = reserve_place(edit used, bit, size) }
  fixed = used
  if fixed.count_ones() < min_fixed_bits { fail :too_few_fixed_bits(fixed.count_ones()) }
  if (fixed & 0xff) == 0 { fail :no_fixed_bit_in_first_byte }

  var buttons = [u64(0); 5]
  for index, button in [left, right, middle, back, forward] {
    if button is some(bit) {
      buttons[index] = u64(1) << reserve_place(edit used, bit, size)
    }
  }

  Layout {
    name,
    size,
    fixed,
    ones: set_bits,
    buttons,
    dx: reserve_field(edit used, :dx, dx, size),
    dy: reserve_field(edit used, :dy, dy, size),
    scroll: reserve_field(edit used, :scroll, scroll, size),
  }
}

fn reserve_field(edit used: u64, number: Number, bits: [Bit], size: PacketSize) -> Field
    fails BadDescription {
  is_left_out = number is :scroll and bits.is_empty()
  if not (is_left_out or min_width <= bits.size <= number.max_width) {
    fail :wrong_width(number, bits.size)
  }

  before = used
  var places = List<Place>()
  for bit in bits { places.push(reserve_place(edit used, bit, size)) }
  Field { places, mask: used & ~before }
}

fn reserve_place(edit used: u64, bit: Bit, size: PacketSize) -> Place fails BadDescription {
  if not (0 <= bit.byte < size and 0 <= bit.bit < 8) { fail :outside_packet(bit) }
  place = 8 * bit.byte + bit.bit
  if is_set(used, place) { fail :used_twice(bit) }
  used |= u64(1) << place
  place
}

fn is_set(word: u64, place: Place) -> Bool { ((word >> place) & 1) == 1 }

fn Layout.fixed_bits(self) -> FixedBits {
  FixedBits { masks: bytes_of(@fixed), values: bytes_of(@ones) }
}

fn Layout.can_carry(self, packet: Packet) -> Bool {
  Motion { dx, dy, scroll } = packet.motion
  @dx.fits(dx)
    and @dy.fits(dy)
    and @scroll.fits(scroll)
    and Button.all.all(button => @has(button) or not packet.buttons.has(button))
    and packet.pressure == 0
}

fn Layout.has(self, button: Button) -> Bool { @buttons[Int(button)] != 0 }

// The nearest packet that fits, for a simulated hand.
internal fn Layout.nearest(self, packet: Packet) -> Packet {
  Motion { dx, dy, scroll } = packet.motion
  motion = Motion {
    dx: @dx.nearest(dx),
    dy: @dy.nearest(dy),
    scroll: i8.wrap(@scroll.nearest(scroll)),
  }

  Packet {
    motion,
    buttons: Buttons.of(Button.all.filter(button => @has(button) and packet.buttons.has(button))),
  }
}

fn Layout.encode(self, packet: Packet) -> List<u8> {
  hint.no_inline()
  Motion { dx, dy, scroll } = packet.motion
  var word = @ones | @dx.write(dx) | @dy.write(dy) | @scroll.write(scroll)
  for button in Button.all {
    if packet.buttons.has(button) { word |= @buttons[Int(button)] }
  }

  copy bytes_of(word)[..@size]
}

fn Layout.decode(self, bytes: [u8]) -> Packet {
  require bytes.size == @size

  hint.no_inline()  // It would slow the built-in formats down.
  var word = u64(0), buttons = Buttons {}
  for offset, byte in bytes { word |= u64(byte) << (8 * offset) }
  for button in Button.all {
    if (word & @buttons[Int(button)]) != 0 { buttons = buttons.plus(button) }
  }

  scroll = i8.wrap(@scroll.read(word))
  Packet { motion: Motion { dx: @dx.read(word), dy: @dy.read(word), scroll }, buttons }
}

fn bytes_of(word: u64) -> [u8; max_packet_size] {
  [a, b, c, d, e, f, _, _] = word.le_bytes()
  [a, b, c, d, e, f]
}

pub fn Field.width(self) -> Int { @places.size }

fn Field.fits(self, value: i16) -> Bool {
  if @places.is_empty() { value == 0 } else { (value >> (@places.size - 1)) is -1 | 0 }
}

fn Field.nearest(self, value: i16) -> i16 {
  if @places.is_empty() { return 0 }
  largest = i16((1 << (@places.size - 1)) - 1)
  value.clamp(-largest - 1, largest)
}

fn Field.write(self, value: i16) -> u64 {
  var word = u64(0)
  for index, place in @places {
    if ((value >> (@places.size - 1 - index)) & 1) == 1 { word |= u64(1) << place }
  }

  word
}

pub fn Field.read(self, word: u64) -> i16 {
  sign = @places.first() else return 0
  var value: i16 = if is_set(word, sign) { -1 } else { 0 }
  for place in @places { value = (value <<% 1) | i16(is_set(word, place)) }
  value
}
