// A described mouse that moves so briskly that only its fixed bits tell it from noise.
import formats { Bit, Buttons, Description, Format, Motion, Packet, bits_of }
import realigner { Event }
import simulator { Device, Pace }
import ./support/helpers {
  buttons_and_formats_in, clicks, decode, moves_in, moves_of, moving, presses_in, sent, slow_line,
  untimed, without,
}
import ./support/mice { ps2, serial }

// Left is down in packets 101 to 120.
const stroke = List.filled_by(400, i => {
  speed: i16 = if i % 2 == 0 { 70 } else { 80 }
  moving(speed, speed, if 100 <= i < 120 { [:left] } else { [] })
})

test "a brisk mouse soon moves and clicks again after a lost byte, even without pauses" {
  (format, pace) = each((serial(), slow_line), (ps2(), untimed))
  events = decode(without(sent(stroke, format, pace), 10 * 3 + 1), formats: [format])
  moves = moves_in(events)
  expect moves.size >= 375
  expect moves.all(it => it == Motion { dx: 70, dy: 70 } or it == Motion { dx: 80, dy: 80 })
  expect buttons_and_formats_in(events) == clicks([:left])
}

test "a brisk mouse clicks, though each of its packets is a lone one" {
  events = decode(sent(stroke, ps2(), Pace { between_packets: 23ms }), formats: [ps2()])
  expect moves_in(events) == moves_of(stroke)
  expect buttons_and_formats_in(events) == clicks([:left])
}

test "a brisk mouse that wasn't expected is announced and clicks, even on a slow line" {
  events = decode(sent(stroke, serial(), slow_line), formats: [ps2(), serial()])
  expect moves_in(events) == moves_of(stroke)
  expect buttons_and_formats_in(events) == [Event.format(serial())] + clicks([:left])
}

// With its button changing too, such a packet scores less than noise would.
test "a mouse with one button that scrolls briskly can click between two rests" {
  format = Format.describe(Description {
    name: "one button",
    size: 4,
    ones: bits_of(0, 7, 5),
    left: Bit { byte: 0, bit: 0 },
    dx: bits_of(1, 7, 0),
    dy: bits_of(2, 7, 0),
    scroll: bits_of(3, 7, 0),
  })

  var device = Device { format, pace: slow_line }
  for index, packet in stroke[..24] {
    device.send(Packet {
      motion: Motion { ..packet.motion, scroll: i8(packet.motion.dx) },
      buttons: Buttons.of(if index == 20 or index == 22 { [:left] } else { [] }),
    })

    if index == 19 or index == 22 { device.rest(1s) }
  }

  expect buttons_and_formats_in(decode(device.stream, formats: [format])) == clicks([:left, :left])
}
