// Formats that are described while the program runs.

part of formats

// A bit of a packet. Bytes are counted from 0, and so are a byte's bits, from the lowest.
pub data Bit { byte: Int, bit: Int }

// A run of one byte's bits, such as those from 7 to 0, in that order.
pub fn bits_of(byte: Int, from: u8, to: u8) -> List<Bit> {
  var bits = List<Bit>()
  for bit in Int(min(from, to))..=max(from, to) { bits.push(Bit { byte, bit }) }
  if from > to { bits.reversed() } else { bits }
}

// Says what the bits of a packet mean. Those that it leaves out are ignored.
pub data Description {
  name: Text,
  size: Int,

  // The fixed bits.
  zeros: List<Bit> = [],
  ones: List<Bit> = [],

  // Each of these is 1 while its button is down.
  left: Bit? = none,
  right: Bit? = none,
  middle: Bit? = none,
  back: Bit? = none,
  forward: Bit? = none,

  // The bits of each number, highest first. It's in two's complement.
  dx: List<Bit>,
  dy: List<Bit>,
  scroll: List<Bit> = [],
}

const min_fixed_bits = 3
const min_width = 2

pub table Number | max_width: Int {
  dx             | 16
  dy             | 16
  scroll         | 8
}

pub type BadDescription =
  | empty_name
  | wrong_size(Int)
  | too_few_fixed_bits(Int)
  | no_fixed_bit_in_first_byte
  | wrong_width(Number, Size)
  | outside_packet(Bit)
  | used_twice(Bit)

BadDescription is Shown {
  fn text(self) -> Text {
    match self {
      :empty_name => "the name is empty"
      :wrong_size(size) =>
        "the size is {size}, and has to be {min_packet_size} to {max_packet_size}"
      :too_few_fixed_bits(count) =>
        "there have to be {min_fixed_bits} fixed bits or more, not {count}"
      :no_fixed_bit_in_first_byte => "the first byte has no fixed bit"
      :wrong_width(number, width) => {
        "{number.name} has to have {min_width} to {number.max_width} bits, not {width}"
      }
      :outside_packet(Bit { byte, bit }) => "bit {bit} of byte {byte} is outside the packet"
      :used_twice(Bit { byte, bit }) => "bit {bit} of byte {byte} is used twice"
    }
  }
}

pub fn Format.describe(description: Description) -> Format fails BadDescription {
  claim never panics

  :described(Frozen.of(Layout.of(description)))
}

// A description that has been accepted. Its masks and places are in a word that holds a whole
// packet, with the first byte lowest.
pub type Layout {
  internal readonly name: Text,
  internal readonly size: PacketSize,
  internal readonly fixed: u64,
  ones: u64,

  // A mask for each button, which is 0 if the device doesn't have it.
  internal readonly buttons: [u64; 5],
  internal readonly dx: Field,
  internal readonly dy: Field,
  internal readonly scroll: Field,
}
  claim (@ones & ~@fixed) == 0 and @scroll.width() <= 8

  // No bit is used twice, or is outside the packet.
  claim every j in 0..5 {
    every i in 0..j { (@buttons[i] & @buttons[j]) == 0 }
  }
  claim (union(@buttons) & @fixed) == 0
  claim (@dx.mask & (@fixed | union(@buttons))) == 0
  claim (@dy.mask & (@fixed | union(@buttons) | @dx.mask)) == 0
  claim (@scroll.mask & (@fixed | union(@buttons) | @dx.mask | @dy.mask)) == 0
  claim is_inside(@fixed | union(@buttons) | @dx.mask | @dy.mask | @scroll.mask, @size)

Layout is Equal

type Place = Int where 0 <= it < 8 * max_packet_size

// The places of a number's bits, highest first. With none, the number is always 0.
internal type Field { places: List<Place>, pub readonly mask: u64 } where places.size <= 16
  claim every place in @places { is_set(@mask, place) }
  claim every j in 0..@places.size {
    every i in 0..j { @places[i] != @places[j] }
  }

Field is Equal

fn Layout.of(description: Description) -> Layout fails BadDescription {
  Description { name, zeros, ones, left, right, middle, back, forward, dx, dy, scroll, .. } =
    description
  if name.is_empty() { fail :empty_name }
  size = PacketSize.of(description.size) else fail :wrong_size(description.size)

  var used = u64(0)
  set_bits = reserve_all(edit used, ones, size)
  fixed = set_bits | reserve_all(edit used, zeros, size)
  if fixed.count_ones() < min_fixed_bits { fail :too_few_fixed_bits(fixed.count_ones()) }
  if (fixed & 0xff) == 0 { fail :no_fixed_bit_in_first_byte }

  buttons = [
    reserve_button(edit used, left, size),
    reserve_button(edit used, right, size),
    reserve_button(edit used, middle, size),
    reserve_button(edit used, back, size),
    reserve_button(edit used, forward, size),
  ]

  Layout {
    name,
    size,
    fixed,
    ones: set_bits,
    buttons,
    dx: reserve_field(edit used, :dx, dx, size),
    dy: reserve_field(edit used, :dy, dy, size),
    scroll: reserve_field(edit used, :scroll, scroll, size),
  }
}

fn reserve_all(edit used: u64, bits: [Bit], size: PacketSize) -> u64 fails BadDescription {
  claim if succeeds { has_reserved(old used, used, result, size) }

  var mask = u64(0)
  for bit in bits { mask |= u64(1) << reserve_place(edit used, bit, size) }

  mask
}

fn reserve_button(edit used: u64, bit: Bit?, size: PacketSize) -> u64 fails BadDescription {
  claim if succeeds { has_reserved(old used, used, result, size) }

  u64(1) << reserve_place(edit used, bit else return 0, size)
}

fn reserve_field(edit used: u64, number: Number, bits: [Bit], size: PacketSize) -> Field
    fails BadDescription {
  claim if succeeds {
    has_reserved(old used, used, result.mask, size) and result.width() <= number.max_width
  }

  is_left_out = number is :scroll and bits.is_empty()
  if not (is_left_out or min_width <= bits.size <= number.max_width) {
    fail :wrong_width(number, bits.size)
  }

  var places = List<Place>(), mask = u64(0)
  for bit in bits {
    place = reserve_place(edit used, bit, size)
    places.push(place)
    mask |= u64(1) << place
  }

  Field { places, mask }
}

fn reserve_place(edit used: u64, bit: Bit, size: PacketSize) -> Place fails BadDescription {
  claim if succeeds { has_reserved(old used, used, u64(1) << result, size) }

  if not (0 <= bit.byte < size and 0 <= bit.bit < 8) { fail :outside_packet(bit) }
  place = 8 * bit.byte + bit.bit
  if is_set(used, place) { fail :used_twice(bit) }
  used |= u64(1) << place
  place
}

fn is_set(word: u64, place: Place) -> Bool { ((word >> place) & 1) == 1 }

internal fn union(masks: [u64; 5]) -> u64 { masks[0] | masks[1] | masks[2] | masks[3] | masks[4] }

fn Layout.fixed_bits(self) -> FixedBits {
  FixedBits { masks: bytes_of(@fixed), values: bytes_of(@ones) }
}

fn Layout.can_carry(self, packet: Packet) -> Bool {
  Motion { dx, dy, scroll } = packet.motion
  @dx.fits(dx)
    and @dy.fits(dy)
    and @scroll.fits(scroll)
    and Button.all.all(button => @has(button) or not packet.buttons.has(button))
    and packet.pressure == 0
}

fn Layout.has(self, button: Button) -> Bool { @buttons[Int(button)] != 0 }

// The nearest packet that fits, for a simulated hand.
internal fn Layout.nearest(self, packet: Packet) -> Packet {
  Motion { dx, dy, scroll } = packet.motion
  motion = Motion {
    dx: @dx.nearest(dx),
    dy: @dy.nearest(dy),
    scroll: i8.wrap(@scroll.nearest(scroll)),
  }

  Packet {
    motion,
    buttons: Buttons.of(Button.all.filter(button => @has(button) and packet.buttons.has(button))),
  }
}

fn Layout.encode(self, packet: Packet) -> List<u8> {
  claim result.size == @size
  claim if @can_carry(packet) { @decode(result) == packet }
  claim every offset, byte in result { @fixed_bits().allows(offset, byte) }

  word = @write(packet)
  bytes = copy bytes_of(word)[..@size]
  prove word_of(bytes) == word
  bytes
}

fn Layout.decode(self, bytes: [u8]) -> Packet {
  require bytes.size == @size

  @read(word_of(bytes))
}

fn Layout.write(self, packet: Packet) -> u64 {
  claim is_inside(result, @size) and (result & @fixed) == @ones
  claim if @can_carry(packet) { @read(result) == packet }

  Motion { dx, dy, scroll } = packet.motion
  (x, y, z) = (@dx.write(dx), @dy.write(dy), @scroll.write(scroll))
  pressed = @write_buttons(packet.buttons)
  word = @ones | pressed | x | y | z

  // No two parts share a bit, so each number and each button is still in the word.
  proof joining_parts(self, pressed, x, y, z)
  proof others_leave_a_field(@dx, dx, x, word)
  proof others_leave_a_field(@dy, dy, y, word)
  proof others_leave_a_field(@scroll, scroll, z, word)
  prove every button: Button {
    (word & @buttons[Int(button)]) == (pressed & @buttons[Int(button)])
  }

  prove if @can_carry(packet) { @read_buttons(word) == packet.buttons } by {
    same_buttons(@read_buttons(word), packet.buttons)
  }

  word
}

fn Layout.read(self, word: u64) -> Packet {
  scroll = i8.wrap(@scroll.read(word))
  Packet {
    motion: Motion { dx: @dx.read(word), dy: @dy.read(word), scroll },
    buttons: @read_buttons(word),
  }
}

fn Layout.write_buttons(self, buttons: Buttons) -> u64 {
  claim (result & ~union(@buttons)) == 0
  claim every button: Button {
    (result & @buttons[Int(button)]) == if buttons.has(button) { @buttons[Int(button)] } else { 0 }
  }

  var word = u64(0)
  for index, button in Button.all {
    invariant (word & ~union(@buttons)) == 0
    invariant every other: Button {
      (word & @buttons[Int(other)])
        == if Int(other) < index and buttons.has(other) { @buttons[Int(other)] } else { 0 }
    }

    prove every other in 0..5 {
      ((word | @buttons[index]) & @buttons[other])
        == if other == index { @buttons[other] } else { word & @buttons[other] }
    } by {
      adding_a_mask(word, @buttons[index], @buttons[other])
    }

    if buttons.has(button) { word |= @buttons[index] }
  }

  word
}

fn Layout.read_buttons(self, word: u64) -> Buttons {
  claim every button: Button { result.has(button) == ((word & @buttons[Int(button)]) != 0) }

  var buttons = Buttons {}
  for button in Button.all {
    if (word & @buttons[Int(button)]) != 0 { buttons = buttons.plus(button) }
  }

  buttons
}

fn word_of(bytes: [u8]) -> u64 {
  require bytes.size <= max_packet_size

  var word = u64(0)
  for offset in 0..max_packet_size {
    if offset < bytes.size { word |= u64(bytes[offset]) << (8 * offset) }
  }

  word
}

fn bytes_of(word: u64) -> [u8; max_packet_size] {
  [a, b, c, d, e, f, _, _] = word.le_bytes()
  [a, b, c, d, e, f]
}

pub fn Field.width(self) -> Int { @places.size }

fn Field.fits(self, value: i16) -> Bool {
  if @places.is_empty() { value == 0 } else { (value >> (@places.size - 1)) is -1 | 0 }
}

fn Field.nearest(self, value: i16) -> i16 {
  if @places.is_empty() { return 0 }
  largest = i16((1 << (@places.size - 1)) - 1)
  value.clamp(-largest - 1, largest)
}

fn Field.write(self, value: i16) -> u64 {
  claim @holds(result, value) and (result & ~@mask) == 0

  var word = u64(0)
  for index, place in @places {
    invariant (word & ~@mask) == 0
    invariant every i in 0..@places.size {
      is_set(word, @places[i]) == (i < index and is_one(value, @places.size - 1 - i))
    }

    if is_one(value, @places.size - 1 - index) { word |= u64(1) << place }
  }

  word
}

pub fn Field.read(self, word: u64) -> i16 {
  claim every written: i16 {
    if @holds(word, written) and @fits(written) { result == written }
  }

  sign = @places.first() else return 0
  var value: i16 = if is_set(word, sign) { -1 } else { 0 }
  for index, place in @places {
    invariant every written: i16 {
      if @holds(word, written) and @fits(written) {
        value == Int(written) >> (@places.size - index)
      }
    }

    proof shifting_in_a_bit(@places.size - 1 - index)
    value = (value <<% 1) | i16(is_set(word, place))
  }

  value
}

fn is_one(value: i16, weight: Int) -> Bool {
  require 0 <= weight < 16

  ((value >> weight) & 1) == 1
}

// The claims above are written in terms of these, which are never compiled.

spec fn is_inside(mask: u64, size: PacketSize) -> Bool { mask >> (8 * size) == 0 }

// Whether the mask's bits were free and in the packet, and are all that has been used since.
spec fn has_reserved(before: u64, after: u64, mask: u64, size: PacketSize) -> Bool {
  (before & mask) == 0 and after == (before | mask) and is_inside(mask, size)
}

// Whether the word has the value's bits in this field's places.
spec fn Field.holds(self, word: u64, value: i16) -> Bool {
  every i in 0..@places.size {
    is_set(word, @places[i]) == is_one(value, @places.size - 1 - i)
  }
}
