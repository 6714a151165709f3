// A line so slow that every byte follows a short pause, which then says nothing about the packets.
import formats { Format, Motion, Packet, built_in }
import random
import realigner { Decoder, Event }
import simulator { Device }
import ./support/helpers {
  after, check_clicks_and_format, decode, feed, input_in, moving, presses_in, sent, slow_line,
  switching, untimed, without,
}
import ./support/mice { ps2, serial }
import ./support/scenes { Listing, any_scene, any_stroke, one_of }

fn touching(dx: i16, dy: i16, pressure: u8) -> Packet { Packet { ..moving(dx, dy), pressure } }

// Without its first byte, this has the fixed bits of three packets of a mouse with buttons down.
test "on a slow line, a touchpad that loses a stroke's first byte doesn't click as a mouse" {
  stroke = [touching(10, 10, 56), touching(13, 15, 63)]
  stream = sent(stroke, :touchpad, slow_line)
  check_clicks_and_format(decode(stream[1..], :touchpad), stroke, :touchpad)
}

// The low bytes of dx and dy, and the pressure, all pass for a wheel mouse's header.
test "on a slow line, a fine touchpad that loses any byte doesn't click as a wheel mouse" {
  cycle = [touching(119, 102, 80), touching(103, 87, 104)]
  stroke = List.filled_by(20, i => cycle[i % 2])
  stream = sent(stroke, :fine_touchpad, slow_line)
  for lost in 0..stream.size {
    check_clicks_and_format(decode(without(stream, lost), :fine_touchpad), stroke, :fine_touchpad)
  }
}

test "on a slow line, a change of format doesn't click as a third one, when nothing is lost" {
  cycle = [touching(0x2c09, 0x2c00, 13), touching(0x0039, 0x393a, 40)]
  stroke = List.filled_by(20, i => cycle[i % 2])
  stream = switching([(:wheel_mouse, [moving(104, 94)]), (:fine_touchpad, stroke)], slow_line)
  check_clicks_and_format(decode(stream, :wheel_mouse), stroke, :fine_touchpad)
}

test "on a slow line, a first click counts, though the mouse moves a little as it's made" {
  (format, formats) =
    each((Format.mouse, built_in[..]), (ps2(), [ps2()][..]), (serial(), [serial()][..]))
  var device = Device { format, pace: slow_line }
  device.send(moving(1, 1, [:left]))
  device.rest(200ms)
  device.send(moving(0, 0))
  expect input_in(decode(device.stream, format, formats))
    == [:move(Motion { dx: 1, dy: 1 }), :press(:left), :release(:left)]
}

fn up_to_first_press(events: [Event]) -> [Event] {
  events[..=events.find_where(event => event is :press(_)) else events.size - 1]
}

test "up to the first press, a clean slow line gives just the events that it would without pauses" (
  seed: Int,
) {
  listing = each(Listing.all)
  var rng = random.new(seed)
  for _ in 0..100 {
    scene = any_scene(edit rng, listing.draw(edit rng))
    var slow = Device { format: scene.format, pace: slow_line, now: 1s }
    var fast = Device { ..slow, pace: untimed }
    for _ in 0..4 {
      format = if rng.chance(0.8) { slow.format } else { one_of(edit rng, scene.formats) }
      (slow.format, fast.format) = (format, format)
      for packet in any_stroke(edit rng, format, [1, 1, 2, 3, 12][rng.below(5)], scene.formats) {
        slow.send(packet)
        fast.send(packet)
      }

      slow.rest(1s)
      fast.rest(1s)
    }

    expect up_to_first_press(scene.decode(slow.stream))
      == up_to_first_press(scene.decode(fast.stream))
  }
}

test "a finish makes a slow line's next click a first one, even after a loss or another click" {
  click = sent([moving(1, 1, [:left])], :mouse, slow_line)
  up = sent([moving(100, 100)], :mouse, slow_line)
  var decoder = Decoder.new(:mouse)
  _ = feed(edit decoder, each(up[1..], click + after(1s, up)))
  decoder.finish(_ => {})
  var events = feed(edit decoder, click)
  decoder.finish(event => events.push(event))
  expect presses_in(events) == [:left]
}
