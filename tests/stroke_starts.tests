// Strokes whose beginning is missing, and whole ones that look like them.
import formats { Format, Motion, Packet, built_in }
import random
import simulator { Pace, TimedByte }
import ./support/helpers {
  BuiltIn, by_hand, check_clicks_and_format, decode, formats_in, is_within, moves_in, moves_of,
  moving, paused_at, presses_in, sent, switching, timed, untimed, without,
}
import ./support/scenes { Listing, any_scene }

fn steady(format: Format, dx: i16, dy: i16, count: Size) -> List<Packet> {
  List.filled(count, Packet {
    ..moving(dx, dy),
    pressure: if format.has_pressure() { 69 } else { 0 },
  })
}

// Ten packets of 1,0 in the format `before`, a rest, and the stroke without its first bytes.
fn after_rest(
  before: Format,
  format: Format,
  stroke: [Packet],
  missing: Size,
  pace: Pace = timed,
) -> List<TimedByte> {
  stream = switching([(before, steady(before, 1, 0, 10)), (format, stroke)], pace, rest: 500ms)
  stream[..10 * before.size()] + stream[10 * before.size() + missing..]
}

const first_ten = List.filled(10, Motion { dx: 1 })

fn check_steady_stroke(format: Format, dx: i16, dy: i16) {
  events = decode(after_rest(format, format, steady(format, dx, dy, 40), missing: 1), format)
  moves = moves_in(events)
  expect moves[..10] == first_ten
  expect moves[10..].all(motion => motion == Motion { dx, dy })
  expect if (dx, dy) == (0, 0) { moves.size == 10 } else { 32 <= moves.size - 10 <= 39 }
  expect presses_in(events).is_empty() and formats_in(events).is_empty()
}

test "a mouse that loses a stroke's first byte isn't read as a fine touchpad" {
  check_steady_stroke(:mouse, -10, -1)
}

test "a fine touchpad that loses a stroke's first byte doesn't scroll" {
  check_steady_stroke(:fine_touchpad, 103, 66)
}

test "a stroke can lose its first byte at any steady speed" {
  (format, dy) = (each(built_in), each(-40, -10, -1, 0, 3, 10, 40, 66))
  for dx in -127..=127 { check_steady_stroke(format, i16(dx), i16(dy)) }
}

test "a stream can be joined in the middle of a packet" (seed: Int, format: BuiltIn) {
  packets = by_hand(seed, format, 30)
  events = decode(sent(packets, format)[each(1..format.size())..])
  expect is_within(moves_in(events), moves_of(packets))
  expect moves_in(events).size >= moves_of(packets).size - 8
  expect formats_in(events) == [format]
}

test "a moving mouse can be joined at a packet's last byte" {
  events = decode(sent(steady(:mouse, 1, -10, 40))[2..])
  moves = moves_in(events)
  expect moves.all(motion => motion == Motion { dx: 1, dy: -10 }) and 32 <= moves.size <= 39
  expect presses_in(events).is_empty() and formats_in(events) == [:mouse]
}

test "a real fine touchpad that sends a damaged mouse's bytes is reported exactly" {
  stroke = List.filled(20, Format.fine_touchpad.decode([0xf6, 0xff, 0x08, 0xf6, 0xff, 0x08]))
  stream = after_rest(:mouse, :fine_touchpad, stroke, missing: 0, each(timed, untimed))
  expect moves_in(decode(stream, :mouse))
    == first_ten + List.filled(20, Motion { dx: 2303, dy: -10 })
}

// Without their first byte, these are one packet of a touchpad and two of a wheel mouse.
test "a stroke that ends before its third pause isn't read as a new format" {
  stroke = each(steady(:mouse, -120, 1, 2), steady(:mouse, 66, 66, 3))
  expect moves_in(decode(after_rest(:mouse, :mouse, stroke, missing: 1))) == first_ten
}

test "a very short stroke that passes for one in the known format moves, but clicks nothing" {
  events = decode(sent(steady(:mouse, -119, 1, 2))[1..], :touchpad)
  expect moves_in(events) == [Motion { dx: 1, dy: 8, scroll: -119 }]
  expect presses_in(events).is_empty()
}

test "a new format's first packet, without its header, isn't the old format's last" {
  stroke = steady(:wheel_mouse, 8, 1, 10)
  events = decode(after_rest(:mouse, :wheel_mouse, stroke, missing: 1), :mouse)
  expect moves_in(events) == first_ten + moves_of(stroke[1..])
}

// As a mouse's, these bytes win one trial and outlast another before their third pause comes.
test "the old format's packets wait for a new, longer format to show its pauses" {
  stroke = steady(:fine_touchpad, 8, 0x0800, 10)
  moves = moves_in(decode(after_rest(:mouse, :fine_touchpad, stroke, missing: 1), :mouse))
  expect moves == first_ten + moves_of(stroke[3..])
}

// Every other dy passes for a fine touchpad's header, and in that format the movement is steady.
test "a stroke that wobbles is found again, whichever of its first bytes is lost" {
  stroke = List.filled_by(40, i => if i % 2 == 0 { moving(0, -64) } else { moving(-82, -14) })
  moves = moves_in(decode(without(sent(stroke), each(0..6)), :mouse))
  expect is_within(moves, moves_of(stroke)) and moves.size >= 32
}

// The pause comes before what could be a touchpad's header, but the burst ends too soon after it.
test "a whole burst in a new format counts if its hiccup can't be a pause between packets" {
  bytes: List<u8> = each([0x08, 1, 2, 0x08, 0x88, 3], [0x88, 1, 0x88, 0, 9])
  stream = List.filled_by(bytes.size, i => TimedByte { byte: bytes[i], at: 1ms * i })
  hiccup = bytes.find_last(0x88) else panic("each burst has one")
  expect moves_in(decode(paused_at(stream, hiccup, 5ms))) == moves_in(decode(stream))
}

test "a stroke that's missing the start of its first packet reports nothing false" (seed: Int) {
  listing = each(Listing.all)
  var rng = random.new(seed)
  for _ in 0..200 {
    scene = any_scene(edit rng, listing.draw(edit rng))
    stream = scene.stream()
    for missing in 1..scene.format.size() {
      events = scene.decode(stream[missing..])
      check_clicks_and_format(events, scene.packets, scene.format)

      // A stroke this short can be, byte for byte, a clean one in the format that the decoder
      // knows.
      if scene.packets.size <= 3 and scene.known is some(known) and known != scene.format {
        continue
      }

      expect is_within(moves_in(events), moves_of(scene.packets))
    }
  }
}

test "a stroke that's missing the start of its first packet loses at most eight packets" (
  seed: Int,
) {
  listing = each(Listing.all)
  var rng = random.new(seed)
  for _ in 0..200 {
    scene = any_scene(edit rng, listing.draw(edit rng))
    stream = scene.stream()
    for missing in 1..scene.format.size() {
      expect moves_in(scene.decode(stream[missing..])).size >= moves_of(scene.packets).size - 8
    }
  }
}
