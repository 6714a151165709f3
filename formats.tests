test "each format has the documented layout" {
  buttons = Buttons.of([:left, :forward])
  motion = Motion { dx: 5, dy: -2 }
  scrolling = Motion { ..motion, scroll: -1 }
  expect Format.mouse.encode(Packet { motion, buttons }) == [0x29, 5, 0xfe]
  expect Format.wheel_mouse.encode(Packet { motion: scrolling, buttons }) == [0x61, 5, 0xfe, 0xff]

  touch = Packet { motion: scrolling, buttons: Buttons.of([:right, :back]), pressure: 70 }
  expect Format.touchpad.encode(touch) == [0x9a, 5, 0xfe, 0xff, 70]

  swipe = Packet { motion: Motion { dx: 300, dy: -2 }, buttons: Buttons.of([:middle]), pressure: 9 }
  expect Format.fine_touchpad.encode(swipe) == [0xc4, 0x2c, 1, 0xfe, 0xff, 9]
}

test "a value that a format has no room for is refused" {
  packet = each(
    Packet { motion: Motion { dx: 128 } },
    Packet { motion: Motion { dy: -129 } },
    Packet { motion: Motion { scroll: 1 } },
    Packet { pressure: 1 },
  )

  expect Format.mouse.encode(packet) fails DoesNotFit { format: :mouse }
}

test "a mouse has three fixed bits, and a touchpad four" {
  format = each(built_in)
  var fixed_bits = 0
  for offset in 0..format.size() {
    var allowed = u32(0)
    for byte in 0..256 { allowed += u32(format.allows(offset, u8(byte))) }
    fixed_bits += 8 - allowed.trailing_zeros()
  }

  expect fixed_bits == if format is :mouse | :wheel_mouse { 3 } else { 4 }
}
