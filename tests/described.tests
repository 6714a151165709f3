// Formats that the decoder only knows from their descriptions: a PS/2 mouse, a serial one, and any
// that's drawn.
import formats { Bit, Description, DoesNotFit, Format, Motion, Number, Packet }
import random
import realigner { Decoder, Event }
import simulator { Device, TimedByte }
import ./support/drawn_lists { any_description }
import ./support/helpers {
  after, by_hand, decode, input_in, moves_in, moves_of, moving, presses_in, presses_of, sent,
  sent_bytes, slow_line, steady_moves, without,
}
import ./support/mice { ps2, serial }

// Ten moves with the left button down, which then comes up.
fn drag(dx: i16, dy: i16) -> List<Event> {
  steady_moves(1, dx, dy) + [:press(:left)] + steady_moves(9, dx, dy) + [:release(:left)]
}

fn input_from(stream: [TimedByte], formats: [Format], expected: Format? = none) -> List<Event> {
  input_in(decode(stream, expected, formats))
}

const ps2_stream =
  sent_bytes([[0x18, 0xff, 0x00], [0x29, 0xc8, 0xfd], [0x08, 0x00, 0x00]], times: 10)

test "a PS/2 mouse that moves left doesn't press the back button" {
  expect input_from(ps2_stream, [ps2()]) == steady_moves(10, -1, 0) + drag(200, -3)
}

test "a simulated PS/2 mouse sends a real one's bytes, and refuses what they can't carry" {
  var device = Device { format: ps2() }
  for packet in [moving(-1, 0), moving(200, -3, [:left]), moving(0, 0)] {
    for _ in 0..10 { device.send(packet) }
  }

  too_much = each(moving(256, 0), Packet { motion: Motion { scroll: 1 } }, moving(0, 0, [:back]))
  expect device.send(too_much) fails DoesNotFit { .. }
  expect device.stream == ps2_stream
}

test "a serial mouse works on a slow line, whatever the top bit of each byte" {
  top = each(u8(0), 0x80)
  stream =
    sent_bytes([[0x4c, 0x05, 0x3d], [0x66, 0x1c, 0x06], [0x40, 0x00, 0x00]], times: 10, slow_line)
  expect input_from(stream.map(sample => TimedByte { ..sample, byte: sample.byte | top }), [
    serial(),
  ]) == steady_moves(10, 5, -3) + drag(-100, 70)
}

test "a change from one described format to the other is announced" {
  before = sent_bytes([[0x19, 0xff, 0x00]], times: 10)
  stream = before + after(before[29].at + 500ms, sent_bytes([[0x4c, 0x05, 0x3d]], times: 10))
  expect input_from(stream, each([ps2(), serial()], [serial(), ps2()]), expected: ps2())
    == drag(-1, 0) + [:format(serial())] + steady_moves(10, 5, -3)
}

test "a PS/2 or serial mouse can lose any early byte of a stroke, at any steady speed" {
  set_time_limit(120s)
  (format, dy) = (each(ps2(), serial()), each(i16(-40), -1, 0, 10))
  before = sent(List.filled(10, moving(1, 0)), format)
  for dx in i16(-128)..=127 {
    if (dx, dy) == (0, 0) { continue }
    stream = before + after(before[29].at + 500ms, sent(List.filled(40, moving(dx, dy)), format))
    for lost in 30..60 {
      events = input_from(without(stream, lost), [format])
      expect 27 <= events.size - 10 <= 39
      expect events == steady_moves(10, 1, 0) + steady_moves(events.size - 10, dx, dy)
    }
  }
}

test "the decoder gives the described format by its name" {
  format = Decoder.new(formats: [serial()]).format() else panic("a list of one expects that one")
  expect format == serial()
    and format.name() == "serial"
    and "{Event.format(ps2())}" == "format(ps2)"
}

fn used_bits(description: Description) -> List<Bit> {
  Description { zeros, ones, left, right, middle, back, forward, dx, dy, scroll, .. } = description
  zeros + ones + [left, right, middle, back, forward].filter_map(bit => bit) + dx + dy + scroll
}

test "a simulated device leaves the ignored bits 0, and any others give the same moves and clicks" (
  seed: Int,
) {
  var rng = random.new(seed)
  description = any_description(edit rng, "drawn")
  format = Format.describe(description)
  var ignored = List.filled(format.size(), u8(0xff))
  for Bit { byte, bit } in used_bits(description) { ignored[byte] &= ~(u8(1) << bit) }

  packets = [Packet {}] + by_hand(seed, format, 200)
  var stream = sent(packets, format)
  for index in 0..stream.size {
    expect (stream[index].byte & ignored[index % ignored.size]) == 0
    stream[index].byte |= u8(rng.below(256)) & ignored[index % ignored.size]
  }

  events = decode(stream, formats: [format])
  expect moves_in(events) == moves_of(packets) and presses_in(events) == presses_of(packets)
}

test "a number can be carried just if it's in the range of its bits, and reads back" (seed: Int) {
  var rng = random.new(seed)
  description = any_description(edit rng, "drawn")
  format = Format.describe(description)
  for (number, bits) in [
    (Number.dx, description.dx),
    (Number.dy, description.dy),
    (Number.scroll, description.scroll),
  ] {
    end = (1 << bits.size) / 2
    for value in [-end - 1, -end, -1, 0, 1, end - 1, end] {
      motion = match number {
        :dx => Motion { dx: i16.of(value) else continue }
        :dy => Motion { dy: i16.of(value) else continue }
        :scroll => Motion { scroll: i8.of(value) else continue }
      }

      packet = Packet { motion }
      expect format.can_carry(packet) == (value == 0 or -end <= value < end)
      if format.can_carry(packet) { expect format.decode(format.encode(packet)) == packet }
    }
  }
}
