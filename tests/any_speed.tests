// A described mouse at any speed and any pace, where only one reading fits its fixed bits.
import formats { Buttons, Format, Motion, Packet }
import random
import simulator { Device, TimedByte }
import ./support/drawn_lists { any_list }
import ./support/helpers {
  all_paces, decode, formats_in, moves_in, moves_of, presses_in, presses_of, without,
}
import ./support/readings { is_ambiguous }
import ./support/scenes { has_button, one_of }

// Any movement that the format can carry, either new in each packet or two packets by turns.
fn wild_stroke(edit rng: random.Rng, format: Format, size: Size) -> List<Packet> {
  var cycle = List<Packet>()
  period = if rng.chance(0.5) { 2 } else { size }
  while cycle.size < period {
    motion = format.decode(rng.bytes(format.size())).motion
    if motion != Motion {} { cycle.push(Packet { motion }) }
  }

  List.filled_by(size, i => cycle[i % period])
}

type Upset = start | lost_byte | change_of_format

test "it moves and clicks within 16 packets of the start, a lost byte or a change of format" (
  seed: Int,
) {
  upset = each(Upset.all)
  var rng = random.new(seed), tried = 0
  while tried < 50 {
    listed = any_list(edit rng)
    format = one_of(edit rng, listed)
    if format is not :described(_) or not has_button(format, :left) { continue }

    var device = Device {
      format: if upset is :change_of_format { one_of(edit rng, listed) } else { format },
      pace: all_paces[rng.below(all_paces.size)],
    }

    before =
      wild_stroke(edit rng, device.format, if upset is :start { 0 } else { rng.between(1, 20) })
    for packet in before { device.send(packet) }

    // The first click is as short as can be, and the others may follow as fast as the packets do.
    var packets = wild_stroke(edit rng, format, 40)
    for index in 16..packets.size {
      if index == 16 or (index > 17 and rng.chance(0.5)) {
        packets[index].buttons = Buttons.of([:left])
      }
    }

    (start, rests) = (device.stream.size, [0.0, 0.0, 0.1, 0.5][rng.below(4)])
    device.format = format
    for packet in packets {
      device.send(packet)
      if rng.chance(rests) { device.rest(1s) }
    }

    if is_ambiguous(device.stream[start..], format, listed, span: 9) { continue }
    tried += 1
    if upset is :lost_byte {
      device.stream = without(device.stream, start + rng.below(format.size()))
    }

    expected = if rng.chance(0.5) { one_of(edit rng, listed) } else { none }
    events = decode(device.stream, expected, listed)
    expect moves_in(events).last_items(24) == moves_of(packets[16..])
    expect presses_in(events) == presses_of(packets)
    expect listed.size == 1 or (formats_in(events).last() else expected) == format

    // This counts those from before the loss that were held back. A rest can cut a guess short too.
    if upset is not :change_of_format and rests == 0.0 {
      expect moves_in(events).size >= before.size + packets.size - 16
    }
  }
}
