// Any list that's accepted, with any descriptions in it.
import formats { Bit, Description, Format, Motion, Number, Packet, built_in }
import random
import simulator { Device, Pace, TimedByte }
import ./support/drawn_lists { any_description, any_list }
import ./support/helpers {
  by_hand, decode, formats_in, moves_in, moves_of, moving, presses_in, presses_of, sent, slow_line,
  sparse, switching, timed, untimed,
}
import ./support/scenes { any_stroke, has_button, one_of }

// Strokes in these formats at any pace, with or without rests between them.
fn any_strokes(edit rng: random.Rng, formats: [Format]) -> List<TimedByte> {
  var device = Device { format: formats[0] }
  for _ in 0..10 {
    device.format = one_of(edit rng, formats)
    device.pace = [timed, untimed, slow_line, sparse][rng.below(4)]
    if rng.chance(0.5) { device.rest(1s) }
    for packet in any_stroke(edit rng, device.format, rng.between(1, 20), formats) {
      device.send(packet)
    }
  }

  device.stream
}

test "the order of the list changes no event" (seed: Int) {
  var rng = random.new(seed)
  for round in 0..10 {
    // In their own order, the built-in formats are scored by other code.
    listed: List<Format> = if round == 0 { built_in } else { any_list(edit rng) }
    var shuffled = copy listed
    rng.shuffle(edit shuffled)
    expected = if rng.chance(0.5) { one_of(edit rng, listed) } else { none }
    stream = any_strokes(edit rng, listed).filter(_ => not rng.chance(0.02))
    expect decode(stream, expected, shuffled) == decode(stream, expected, listed)
  }
}

test "whatever came in other formats, only listed ones are announced, and they work again" (
  seed: Int,
) {
  var rng = random.new(seed)
  for _ in 0..10 {
    listed = any_list(edit rng)
    format = one_of(edit rng, listed)
    var device = Device {
      format,
      stream: any_strokes(edit rng, listed + any_list(edit rng)),
      now: 1h,
    }

    packets = by_hand(seed, format, 30)
    for packet in packets { device.send(packet) }
    events = decode(device.stream, formats: listed)
    expect formats_in(events).all(announced => listed.has(announced))
    expect moves_in(events).last_items(moves_of(packets).size) == moves_of(packets)
  }
}

test "with pauses, a listed format works again when it returns, even with no rest" (seed: Int) {
  var rng = random.new(seed)
  for _ in 0..10 {
    listed = any_list(edit rng)
    (format, other) = (one_of(edit rng, listed), one_of(edit rng, any_list(edit rng)))
    (before, between) = (by_hand(seed, format, 10), by_hand(seed ^ 1, other, rng.between(1, 20)))
    packets = by_hand(seed ^ 2, format, 30)
    stream = switching([(format, before), (other, between), (format, packets)])
    later = moves_of(packets[8..])
    expect moves_in(decode(stream, formats: listed)).last_items(later.size) == later
  }
}

test "any movement is reported exactly, in any listed formats and at any pace" (seed: Int) {
  var rng = random.new(seed)
  for _ in 0..10 {
    listed = any_list(edit rng)
    var device = Device {
      format: listed[0],
      pace: [timed, untimed, slow_line, sparse][rng.below(4)],
    }

    var packets = List<Packet>()
    for _ in 0..10 {
      device.format = one_of(edit rng, listed)
      for packet in any_stroke(edit rng, device.format, rng.between(1, 20), listed) {
        packets.push(packet)
        device.send(packet)
      }

      device.rest(20ms)
    }

    expect moves_in(decode(device.stream, formats: listed)) == moves_of(packets)
  }
}

test "with pauses, a hand's every move and click is reported" (seed: Int) {
  var rng = random.new(seed)
  for _ in 0..5 {
    listed = any_list(edit rng)
    format = one_of(edit rng, listed)
    packets = [Packet {}] + by_hand(seed, format, 200)
    events = decode(sent(packets, format, [timed, sparse][rng.below(2)]), formats: listed)
    expect moves_in(events) == moves_of(packets) and presses_in(events) == presses_of(packets)
    expect formats_in(events) == if listed.size == 1 { [] } else { [format][..] }
  }
}

test "a lone first click counts if the format was expected" (seed: Int) {
  var rng = random.new(seed)
  for _ in 0..20 {
    listed = any_list(edit rng)
    format = one_of(edit rng, listed)
    if not has_button(format, :left) { continue }
    click = sent([moving(0, 0, [:left]), moving(0, 0)], format, Pace { between_packets: 90ms })
    expect presses_in(decode(click, format, listed)) == [:left]
  }
}

fn used_bits(description: Description) -> List<Bit> {
  Description { zeros, ones, left, right, middle, back, forward, dx, dy, scroll, .. } = description
  zeros + ones + [left, right, middle, back, forward].filter_map(bit => bit) + dx + dy + scroll
}

test "a simulated device leaves the ignored bits 0, and any others give the same moves and clicks" (
  seed: Int,
) {
  var rng = random.new(seed)
  description = any_description(edit rng, "drawn")
  format = Format.describe(description)
  var ignored = List.filled(format.size(), u8(0xff))
  for Bit { byte, bit } in used_bits(description) { ignored[byte] &= ~(u8(1) << bit) }

  packets = [Packet {}] + by_hand(seed, format, 200)
  var stream = sent(packets, format)
  for index in 0..stream.size {
    expect (stream[index].byte & ignored[index % ignored.size]) == 0
    stream[index].byte |= u8(rng.below(256)) & ignored[index % ignored.size]
  }

  events = decode(stream, formats: [format])
  expect moves_in(events) == moves_of(packets) and presses_in(events) == presses_of(packets)
}

test "a number can be carried just if it's in the range of its bits, and reads back" (seed: Int) {
  var rng = random.new(seed)
  description = any_description(edit rng, "drawn")
  format = Format.describe(description)
  for (number, bits) in [
    (Number.dx, description.dx),
    (Number.dy, description.dy),
    (Number.scroll, description.scroll),
  ] {
    end = (1 << bits.size) / 2
    for value in [-end - 1, -end, -1, 0, 1, end - 1, end] {
      motion = match number {
        :dx => Motion { dx: i16.of(value) else continue }
        :dy => Motion { dy: i16.of(value) else continue }
        :scroll => Motion { scroll: i8.of(value) else continue }
      }

      packet = Packet { motion }
      expect format.can_carry(packet) == (value == 0 or -end <= value < end)
      if format.can_carry(packet) { expect format.decode(format.encode(packet)) == packet }
    }
  }
}
