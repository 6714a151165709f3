// A line so slow that every byte follows a short pause, which then says nothing about the packets.
import formats { Format, Packet }
import realigner { Event }
import simulator { Device }
import ./helpers { decode, formats_in, moving, presses_in, sent, slow_line, without }

fn touching(dx: i16, dy: i16, pressure: u8) -> Packet { Packet { ..moving(dx, dy), pressure } }

fn check_nothing_false(events: [Event], format: Format) {
  expect presses_in(events).is_empty() and formats_in(events).all(it => it == format)
}

// Without its first byte, this has the fixed bits of three packets of a mouse with buttons down.
test "a touchpad that loses a stroke's first byte doesn't click as a mouse" {
  stream = sent([touching(10, 10, 56), touching(13, 15, 63)], :touchpad, slow_line)
  check_nothing_false(decode(stream[1..], :touchpad), :touchpad)
}

// The low bytes of dx and dy, and the pressure, all pass for a wheel mouse's header.
test "a fine touchpad that loses any byte doesn't click as a wheel mouse" {
  cycle = [touching(119, 102, 80), touching(103, 87, 104)]
  stroke = List.filled_by(20, i => cycle[i % 2])
  stream = sent(stroke, :fine_touchpad, slow_line)
  for lost in 0..stream.size {
    check_nothing_false(decode(without(stream, lost), :fine_touchpad), :fine_touchpad)
  }
}

test "a change of format doesn't click as a third one, when nothing is lost" {
  var device = Device { format: :wheel_mouse, pace: slow_line }
  device.send(moving(104, 94))
  device.format = :fine_touchpad
  for _ in 0..10 {
    device.send(touching(0x2c09, 0x2c00, 13))
    device.send(touching(0x0039, 0x393a, 40))
  }

  check_nothing_false(decode(device.stream, :wheel_mouse), :fine_touchpad)
}
