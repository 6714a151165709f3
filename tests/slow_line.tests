// A line so slow that every byte follows a short pause, which then says nothing about the packets.
import formats { Format, Motion, Packet, built_in }
import simulator { Device }
import ./helpers { check_clicks_and_format, decode, moving, sent, slow_line, without }
import ./mice { ps2, serial }

fn touching(dx: i16, dy: i16, pressure: u8) -> Packet { Packet { ..moving(dx, dy), pressure } }

// Without its first byte, this has the fixed bits of three packets of a mouse with buttons down.
test "a touchpad that loses a stroke's first byte doesn't click as a mouse" {
  stroke = [touching(10, 10, 56), touching(13, 15, 63)]
  stream = sent(stroke, :touchpad, slow_line)
  check_clicks_and_format(decode(stream[1..], :touchpad), stroke, :touchpad)
}

// The low bytes of dx and dy, and the pressure, all pass for a wheel mouse's header.
test "a fine touchpad that loses any byte doesn't click as a wheel mouse" {
  cycle = [touching(119, 102, 80), touching(103, 87, 104)]
  stroke = List.filled_by(20, i => cycle[i % 2])
  stream = sent(stroke, :fine_touchpad, slow_line)
  for lost in 0..stream.size {
    check_clicks_and_format(decode(without(stream, lost), :fine_touchpad), stroke, :fine_touchpad)
  }
}

test "a change of format doesn't click as a third one, when nothing is lost" {
  cycle = [touching(0x2c09, 0x2c00, 13), touching(0x0039, 0x393a, 40)]
  stroke = List.filled_by(20, i => cycle[i % 2])
  var device = Device { format: :wheel_mouse, pace: slow_line }
  device.send(moving(104, 94))
  device.format = :fine_touchpad
  for packet in stroke { device.send(packet) }
  check_clicks_and_format(decode(device.stream, :wheel_mouse), stroke, :fine_touchpad)
}

test "a first click counts, though the mouse moves a little as it's made" {
  (format, formats) =
    each((Format.mouse, built_in[..]), (ps2(), [ps2()][..]), (serial(), [serial()][..]))
  var device = Device { format, pace: slow_line }
  device.send(moving(1, 1, [:left]))
  device.rest(200ms)
  device.send(moving(0, 0))
  expect decode(device.stream, format, formats).filter(event => event is not :alignment(_))
    == [:move(Motion { dx: 1, dy: 1 }), :press(:left), :release(:left)]
}
