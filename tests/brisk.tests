// A described mouse that moves so briskly that only its fixed bits tell it from noise.
import formats { Bit, Buttons, Description, Format, Motion, Packet, bits_of }
import random
import realigner { Event }
import simulator { Device, Pace }
import ./support/drawn_lists { any_list }
import ./support/helpers {
  all_paces, buttons_and_formats_in, clicks, decode, formats_in, moves_in, moves_of, moving,
  presses_in, presses_of, sent, slow_line, untimed, without,
}
import ./support/mice { ps2, serial }
import ./support/readings { is_ambiguous }
import ./support/scenes { has_button, one_of }

// Left is down in packets 101 to 120.
const stroke = List.filled_by(400, i => {
  speed: i16 = if i % 2 == 0 { 70 } else { 80 }
  moving(speed, speed, if 100 <= i < 120 { [:left] } else { [] })
})

test "a brisk mouse soon moves and clicks again after a lost byte, even without pauses" {
  (format, pace) = each((serial(), slow_line), (ps2(), untimed))
  events = decode(without(sent(stroke, format, pace), 10 * 3 + 1), formats: [format])
  moves = moves_in(events)
  expect moves.size >= 375
  expect moves.all(it => it == Motion { dx: 70, dy: 70 } or it == Motion { dx: 80, dy: 80 })
  expect buttons_and_formats_in(events) == clicks([:left])
}

test "a brisk mouse clicks, though each of its packets is a lone one" {
  events = decode(sent(stroke, ps2(), Pace { between_packets: 23ms }), formats: [ps2()])
  expect moves_in(events) == moves_of(stroke)
  expect buttons_and_formats_in(events) == clicks([:left])
}

test "a brisk mouse that wasn't expected is announced and clicks, even on a slow line" {
  events = decode(sent(stroke, serial(), slow_line), formats: [ps2(), serial()])
  expect moves_in(events) == moves_of(stroke)
  expect buttons_and_formats_in(events) == [Event.format(serial())] + clicks([:left])
}

// With its button changing too, such a packet scores less than noise would.
test "a mouse with one button that scrolls briskly can click between two rests" {
  format = Format.describe(Description {
    name: "one button",
    size: 4,
    ones: bits_of(0, 7, 5),
    left: Bit { byte: 0, bit: 0 },
    dx: bits_of(1, 7, 0),
    dy: bits_of(2, 7, 0),
    scroll: bits_of(3, 7, 0),
  })

  var device = Device { format, pace: slow_line }
  for index, packet in stroke[..24] {
    device.send(Packet {
      motion: Motion { ..packet.motion, scroll: i8(packet.motion.dx) },
      buttons: Buttons.of(if index == 20 or index == 22 { [:left] } else { [] }),
    })

    if index == 19 or index == 22 { device.rest(1s) }
  }

  expect buttons_and_formats_in(decode(device.stream, formats: [format])) == clicks([:left, :left])
}

// Any movement that the format can carry, either new in each packet or two packets by turns.
fn wild_stroke(edit rng: random.Rng, format: Format, size: Size) -> List<Packet> {
  var cycle = List<Packet>()
  period = if rng.chance(0.5) { 2 } else { size }
  while cycle.size < period {
    motion = format.decode(rng.bytes(format.size())).motion
    if motion != Motion {} { cycle.push(Packet { motion }) }
  }

  List.filled_by(size, i => cycle[i % period])
}

type Upset = start | lost_byte | change_of_format

test "a brisk mouse moves and clicks within 16 packets of the start, a loss or a change of format" (
  seed: Int,
) {
  upset = each(Upset.all)
  var rng = random.new(seed), tried = 0
  while tried < 50 {
    listed = any_list(edit rng)
    format = one_of(edit rng, listed)
    if format is not :described(_) or not has_button(format, :left) { continue }

    var device = Device {
      format: if upset is :change_of_format { one_of(edit rng, listed) } else { format },
      pace: all_paces[rng.below(all_paces.size)],
    }

    before =
      wild_stroke(edit rng, device.format, if upset is :start { 0 } else { rng.between(1, 20) })
    for packet in before { device.send(packet) }

    // The first click is as short as can be, and the others may follow as fast as the packets do.
    var packets = wild_stroke(edit rng, format, 40)
    for index in 16..packets.size {
      if index == 16 or (index > 17 and rng.chance(0.5)) {
        packets[index].buttons = Buttons.of([:left])
      }
    }

    (start, rests) = (device.stream.size, [0.0, 0.0, 0.1, 0.5][rng.below(4)])
    device.format = format
    for packet in packets {
      device.send(packet)
      if rng.chance(rests) { device.rest(1s) }
    }

    if is_ambiguous(device.stream[start..], format, listed, span: 9) { continue }
    tried += 1
    if upset is :lost_byte {
      device.stream = without(device.stream, start + rng.below(format.size()))
    }

    expected = if rng.chance(0.5) { one_of(edit rng, listed) } else { none }
    events = decode(device.stream, expected, listed)
    expect moves_in(events).last_items(24) == moves_of(packets[16..])
    expect presses_in(events) == presses_of(packets)
    expect listed.size == 1 or (formats_in(events).last() else expected) == format

    // This counts those from before the loss that were held back. A rest can cut a guess short too.
    if upset is not :change_of_format and rests == 0.0 {
      expect moves_in(events).size >= before.size + packets.size - 16
    }
  }
}
