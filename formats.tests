import ./tests/support/helpers { moving }
import ./tests/support/mice

test "each format has the documented layout" {
  buttons = Buttons.of([:left, :forward])
  motion = Motion { dx: 5, dy: -2 }
  scrolling = Motion { ..motion, scroll: -1 }
  expect Format.mouse.encode(Packet { motion, buttons }) == [0x29, 5, 0xfe]
  expect Format.wheel_mouse.encode(Packet { motion: scrolling, buttons }) == [0x61, 5, 0xfe, 0xff]

  touch = Packet { motion: scrolling, buttons: Buttons.of([:right, :back]), pressure: 70 }
  expect Format.touchpad.encode(touch) == [0x9a, 5, 0xfe, 0xff, 70]

  swipe = Packet { motion: Motion { dx: 300, dy: -2 }, buttons: Buttons.of([:middle]), pressure: 9 }
  expect Format.fine_touchpad.encode(swipe) == [0xc4, 0x2c, 1, 0xfe, 0xff, 9]
}

test "a value that a format has no room for is refused" {
  packet = each(
    Packet { motion: Motion { dx: 128 } },
    Packet { motion: Motion { dy: -129 } },
    Packet { motion: Motion { scroll: 1 } },
    Packet { pressure: 1 },
  )

  expect Format.mouse.encode(packet) fails DoesNotFit { format: :mouse }
}

test "a mouse has three fixed bits, and a touchpad four" {
  format = each(built_in)
  var fixed_bits = 0
  for offset in 0..format.size() {
    var allowed = u32(0)
    for byte in 0..256 { allowed += u32(format.allows(offset, u8(byte))) }
    fixed_bits += 8 - allowed.trailing_zeros()
  }

  expect fixed_bits == if format is :mouse | :wheel_mouse { 3 } else { 4 }
}

const ps2 = mice.ps2_description
const serial = mice.serial_description

// 101.....  XXXXXXXX  XXXXXXXX  YYYYYYYY  SSSSSSSS  YYYYYYYY, with dy's bits lowest first.
const widest = Description {
  name: "widest",
  size: 6,
  zeros: [Bit { byte: 0, bit: 6 }],
  ones: [Bit { byte: 0, bit: 7 }, Bit { byte: 0, bit: 5 }],
  dx: bits_of(1, 7, 0) + bits_of(2, 7, 0),
  dy: bits_of(5, 0, 7) + bits_of(3, 0, 7),
  scroll: bits_of(4, 7, 0),
}

fn check_layout(description: Description, packet: Packet, bytes: [u8]) {
  layout = Layout.of(description)
  expect layout.can_carry(packet)
  expect layout.encode(packet) == bytes and layout.decode(bytes) == packet
}

test "a described format has the layout that it was given" {
  check_layout(ps2, moving(-1, 0), [0x18, 0xff, 0x00])
  check_layout(ps2, moving(200, -3, [:left]), [0x29, 0xc8, 0xfd])
  check_layout(ps2, moving(255, -256, [:right, :middle]), [0x2e, 0xff, 0x00])
  check_layout(serial, moving(5, -3), [0x4c, 0x05, 0x3d])
  check_layout(serial, moving(-100, 70, [:left]), [0x66, 0x1c, 0x06])

  extreme = Packet { motion: Motion { dx: -32768, dy: 0x7f01, scroll: -128 } }
  check_layout(widest, extreme, [0xa0, 0x80, 0x00, 0x80, 0x80, 0xfe])

  sides = Description { ..serial, back: Bit { byte: 1, bit: 7 }, forward: Bit { byte: 2, bit: 7 } }
  check_layout(sides, moving(0, 0, [:back]), [0x40, 0x80, 0x00])
  check_layout(sides, moving(0, 0, [:forward]), [0x40, 0x00, 0x80])
}

test "the bits that a description leaves out are ignored" {
  expect Layout.of(serial).decode([0xcc, 0x85, 0xbd]) == moving(5, -3)
}

test "a described format can't carry what it has no bits for" {
  packet = each(
    moving(256, 0),
    moving(-257, 0),
    moving(0, 256),
    moving(0, 0, [:back]),
    Packet { motion: Motion { scroll: each(1, -1) } },
    Packet { pressure: 1 },
  )

  expect not Layout.of(ps2).can_carry(packet)
}

fn refusal(description: Description) -> Text {
  _ = Layout.of(description) catch problem { return "{problem}" }
  "accepted"
}

test "a description outside the limits is refused, with what's wrong" {
  expect refusal(Description { ..ps2, name: "" }) == "the name is empty"
  expect refusal(Description { ..ps2, size: 7 }) == "the size is 7, and has to be 3 to 6"
  expect refusal(Description { ..ps2, size: 2 }) == "the size is 2, and has to be 3 to 6"
  expect refusal(Description { ..serial, zeros: serial.zeros[..1] })
    == "there have to be 3 fixed bits or more, not 2"
  expect refusal(Description { ..serial, ones: [Bit { byte: 1, bit: 7 }] })
    == "the first byte has no fixed bit"
  expect refusal(Description { ..widest, dx: bits_of(0, 0, 0) + widest.dx })
    == "dx has to have 2 to 16 bits, not 17"
  expect refusal(Description { ..ps2, dx: [] }) == "dx has to have 2 to 16 bits, not 0"
  expect refusal(Description { ..ps2, dy: ps2.dy[..1] }) == "dy has to have 2 to 16 bits, not 1"
  expect refusal(Description { ..widest, scroll: bits_of(0, 0, 0) + widest.scroll })
    == "scroll has to have 2 to 8 bits, not 9"
  expect refusal(Description { ..widest, scroll: widest.scroll[..1] })
    == "scroll has to have 2 to 8 bits, not 1"
  expect refusal(Description { ..ps2, dx: ps2.dx[..2], scroll: ps2.dx[2..4] }) == "accepted"
}

test "a bit can't be used twice" {
  expect refusal(Description { ..ps2, middle: ps2.dx[0] }) == "bit 4 of byte 0 is used twice"
  expect refusal(Description { ..ps2, ones: ps2.ones + ps2.ones })
    == "bit 3 of byte 0 is used twice"
  expect refusal(Description { ..ps2, back: ps2.zeros[0] }) == "bit 7 of byte 0 is used twice"
  expect refusal(Description { ..ps2, scroll: ps2.dy[7..] }) == "bit 1 of byte 2 is used twice"
}

test "a bit has to be inside the packet" {
  (byte, bit) = each((3, 0), (-1, 0), (0, 8), (1, -1), (Int.max_value(), Int.min_value()))
  expect refusal(Description { ..ps2, back: Bit { byte, bit } })
    == "bit {bit} of byte {byte} is outside the packet"
}
