// Streams from which nothing is lost.
import formats { Buttons, Format, Motion, Packet, Pressure, built_in }
import random
import realigner { Decoder, Event }
import simulator { Device, Pace }
import ./support/drawn_lists { any_list }
import ./support/helpers {
  BuiltIn, by_hand, check_clicks_and_format, decode, feed, formats_in, marking_paces, moves_in,
  moves_of, moving, paused_at, presses_in, presses_of, sent, slow_line, sparse, timed, untimed,
}
import ./support/scenes { Listing, any_scene, any_stroke, has_button, one_of }

test "a click comes out in order, at the place where it was made" {
  expect decode(sent([moving(1, 2), moving(3, 0, [:left]), moving(0, 0)])) == [
    :alignment(:in_doubt),
    :format(:mouse),
    :alignment(:sure),
    :move(Motion { dx: 1, dy: 2 }),
    :move(Motion { dx: 3 }),
    :press(:left),
    :release(:left),
    :alignment(:lost),
  ]
}

test "with pauses and no list, a hand's every move and click is reported" (
  seed: Int,
  format: BuiltIn,
) {
  packets = [Packet {}] + by_hand(seed, format, 200)
  events = decode(sent(packets, format, each(timed, sparse)))
  expect moves_in(events) == moves_of(packets)
  expect presses_in(events) == presses_of(packets)
  expect formats_in(events) == [format]
}

test "with pauses and any list, a hand's every move and click is reported" (seed: Int) {
  var rng = random.new(seed)
  for _ in 0..5 {
    listed = any_list(edit rng)
    format = one_of(edit rng, listed)
    packets = [Packet {}] + by_hand(seed, format, 200)
    events = decode(sent(packets, format, [timed, sparse][rng.below(2)]), formats: listed)
    expect moves_in(events) == moves_of(packets) and presses_in(events) == presses_of(packets)
    expect formats_in(events) == if listed.size == 1 { [] } else { [format][..] }
  }
}

// Any bytes at all, sent a few times over, as a steady movement would be.
data Stroke { buttons: Buttons, fields: [u8; 4], pressure: Pressure, repeats: Repeats }
data Burst { format: BuiltIn, strokes: List<Stroke> }
type Repeats = Int where 1 <= it <= 12

fn packet_of(stroke: Stroke, format: Format) -> Packet {
  var bytes = concat([[format.header_bits() | stroke.buttons.bits], stroke.fields[..], [0]])
  if format.has_pressure() { bytes[format.size() - 1] = stroke.pressure }
  format.decode(bytes[..format.size()])
}

test "with no list, any movement is reported exactly, at any pace" (bursts: List<Burst>) {
  var device = Device { format: :mouse, pace: each(timed, untimed, slow_line, sparse) }
  var packets = List<Packet>()
  for burst in bursts {
    device.format = burst.format
    for stroke in burst.strokes {
      packet = packet_of(stroke, burst.format)
      packets.grow_by(stroke.repeats, packet)
      for _ in 0..stroke.repeats { device.send(packet) }
    }

    device.rest(20ms)
  }

  expect moves_in(decode(device.stream)) == moves_of(packets)
}

test "with any list, any movement is reported exactly, at any pace" (seed: Int) {
  var rng = random.new(seed)
  for _ in 0..10 {
    listed = any_list(edit rng)
    var device = Device {
      format: listed[0],
      pace: [timed, untimed, slow_line, sparse][rng.below(4)],
    }

    var packets = List<Packet>()
    for _ in 0..10 {
      device.format = one_of(edit rng, listed)
      for packet in any_stroke(edit rng, device.format, rng.between(1, 20), listed) {
        packets.push(packet)
        device.send(packet)
      }

      device.rest(20ms)
    }

    expect moves_in(decode(device.stream, formats: listed)) == moves_of(packets)
  }
}

// A host's hiccup mustn't be taken for a lost byte.
test "a whole stroke is reported exactly, even with two pauses inside its packets" (seed: Int) {
  listing = each(Listing.all)
  var rng = random.new(seed)
  for _ in 0..200 {
    var scene = any_scene(edit rng, listing.draw(edit rng))
    scene.pace = [timed, untimed][rng.below(2)]
    var stream = scene.stream()
    for _ in 0..2 {
      stream = paused_at(stream, rng.between(1, min(stream.size - 1, 12)), 5ms)
    }

    // Without pauses between its packets, a short stroke in a new format can be a damaged one.
    if scene.pace == untimed and stream.size < 18 and scene.known != scene.format { continue }
    expect moves_in(scene.decode(stream)) == moves_of(scene.packets)
  }
}

// Two pauses come close together, as often as a clean stream is sure to be allowed them.
test "a whole stroke is reported exactly, wherever the odd pause falls inside a packet" (
  seed: Int,
) {
  listing = each(Listing.all)
  var rng = random.new(seed)
  for _ in 0..100 {
    var scene = any_scene(edit rng, listing.draw(edit rng))
    scene.pace = (marking_paces[..] + [untimed])[rng.below(marking_paces.size + 1)]
    var stream = scene.stream(), first = rng.between(1, stream.size - 1)
    apart = rng.between(1, 12)
    for index in first..stream.size {
      if (index - first) % 24 == 0 or (index - first) % 24 == apart {
        stream = paused_at(stream, index, [3ms, 5ms, 19ms][rng.below(3)])
      }
    }

    events = scene.decode(stream)
    check_clicks_and_format(events, scene.packets, scene.format)
    if scene.pace == untimed and stream.size < 18 and scene.known != scene.format { continue }
    expect moves_in(events) == moves_of(scene.packets)
  }
}

test "movement that looks like a header for ever is reported in doubt, eight packets late at most" {
  var decoder = Decoder.new(:mouse), events = List<Event>()
  for index, timed_byte in sent(List.filled(100, moving(9, 0, [:left])), :mouse, untimed) {
    events.append(feed(edit decoder, [timed_byte]))
    expect (index + 1) / 3 - moves_in(events).size < 8
  }

  expect decoder.alignment() == :in_doubt and presses_in(events).is_empty()

  // The pause shows where the last packet ended.
  decoder.tick(1s, event => events.push(event))
  expect moves_in(events).size == 100 and presses_in(events) == [:left]
}

test "ordinary movement is one packet late" {
  format = each(built_in)
  var decoder = Decoder.new(format), moves = 0
  for index, timed_byte in sent(List.filled(20, moving(2, -1)), format, each(timed, untimed)) {
    moves += moves_in(feed(edit decoder, [timed_byte])).size
    packets = (index + 1) / format.size()
    expect packets < 3 or moves == packets - 1
  }
}

test "a lone first click counts if the format was expected, and could be a fragment if not" {
  click = sent([moving(0, 0, [:left]), moving(0, 0)], :mouse, Pace { between_packets: 90ms })
  expect presses_in(decode(click, :mouse)) == [:left]
  expect presses_in(decode(click)).is_empty()
}

test "with any list, a lone first click counts if the format was expected" (seed: Int) {
  var rng = random.new(seed)
  for _ in 0..20 {
    listed = any_list(edit rng)
    format = one_of(edit rng, listed)
    if not has_button(format, :left) { continue }
    click = sent([moving(0, 0, [:left]), moving(0, 0)], format, Pace { between_packets: 90ms })
    expect presses_in(decode(click, format, listed)) == [:left]
  }
}
