// The examples of what the decoder can't tell, which README.md warns of.
import formats { Bit, Description, Format, Motion, Packet, bits_of }
import realigner { Decoder, Event, Timing }
import simulator { Pace, TimedByte }
import ./support/helpers {
  after, by_hand, clicks, decode, feed, input_in, moves_in, moves_of, moving, paused_at, presses_in,
  sent, slow_line, steady_moves, switching, untimed, without,
}
import ./support/mice { ps2 }

// A dx of -10 passes for a fine touchpad's header.
test "without pauses, a lost byte can stop the pointer until the speed changes" {
  (steady, gentle) = (List.filled(200, moving(-10, 1)), List.filled(20, moving(2, 1)))
  stream = without(sent(steady + gentle, :mouse, each(untimed, slow_line)), 10 * 3 + 1)
  var decoder = Decoder.new(:mouse)
  expect moves_in(feed(edit decoder, stream[..200 * 3 - 1])) == moves_of(steady[..9])
  expect decoder.alignment() == :lost

  expect moves_in(feed(edit decoder, stream[200 * 3 - 1..])).last_items(15)
    == moves_of(gentle[..15])
  expect decoder.alignment() == :sure
}

test "without pauses, a mouse that loses a stroke's first byte can pass for a fine touchpad" {
  (before, stroke) = (List.filled(10, moving(1, 0)), List.filled(40, moving(-10, -1)))
  stream = without(switching([(:mouse, before), (:mouse, stroke)], untimed, rest: 500ms), 10 * 3)
  expect input_in(decode(stream, :mouse)) == steady_moves(10, 1, 0) + steady_moves(12, 2303, -10)
}

// Without its header, this is a wheel mouse's packet with the right button down.
const touch = Packet { ..moving(66, 3), pressure: 69 }

test "a lone packet without its header is misread, and clicks if that's the known format" {
  fragment = sent([touch], :touchpad)[1..]
  expect moves_in(decode(fragment, :touchpad)) == [Motion { dx: 3, scroll: 69 }]
  expect presses_in(decode(fragment, :touchpad)).is_empty()
  expect presses_in(decode(fragment, :wheel_mouse)) == [:right]
}

test "the format of a lone packet that was just reported counts as known, though it's unconfirmed" {
  fragment = sent([touch], :touchpad)[1..]
  lone = each(
    sent([moving(1, 0)], :wheel_mouse),
    sent([Packet { ..touch, motion: Motion { dx: 64, dy: 3 } }], :touchpad)[1..],
  )
  events = decode(
    sent(List.filled(10, touch), :touchpad) + after(1s, lone) + after(2s, fragment),
    :touchpad,
  )
  expect presses_in(events) == [:right] and events.has(:format(:wheel_mouse))
}

test "a stroke's last packet is a lone one, if its lost header makes the gap a long pause" {
  stream = sent(List.filled(10, touch), :touchpad, Pace { between_packets: 19ms })
  expect moves_in(decode(without(stream, 9 * 5), :touchpad))
    == List.filled(9, touch.motion) + [Motion { dx: 3, scroll: 69 }]
}

// The clock ticks just after each header, and a dx of 10 passes for one with the right button down.
test "a clock that's coarser than the short pause can click, though nothing was lost" {
  stream = sent(List.filled(40, moving(10, 1)))
  coarse = stream.map(sample => TimedByte { ..sample, at: (sample.at + 2ms).round_up(8ms) })
  expect presses_in(decode(coarse, :mouse)) == [:right]
}

test "a click is missed if the release before it lost a byte, and nothing came between" {
  (down, up) = (sent([moving(0, 0, [:left])]), sent([moving(0, 0)]))
  stream = down + after(1s, up[..2]) + after(1h, down) + after(2h, up)
  expect presses_in(decode(stream, :mouse)) == [:left]
}

// 000.....  XXXXXXXX  YYYYYYYY, with the left button lowest in the header.
fn plain_mouse() -> Description {
  Description {
    name: "plain",
    size: 3,
    zeros: bits_of(0, 7, 5),
    left: Bit { byte: 0, bit: 0 },
    dx: bits_of(1, 7, 0),
    dy: bits_of(2, 7, 0),
  }
}

test "if a format's slow bytes all pass for headers, only pauses can make it sure" {
  format = Format.describe(plain_mouse())
  (up, down) = (List.filled(10, moving(1, 0)), List.filled(10, moving(1, 0, [:left])))
  packets = up + down + up
  expect presses_in(decode(sent(packets, format), formats: [format])) == [:left]

  events = decode(sent(packets, format, untimed), formats: [format])
  expect moves_in(events) == moves_of(packets) and presses_in(events).is_empty()
}

test "without pauses, a format with few bits takes longer to find while its movement is shaky" {
  narrow = Description {
    ..plain_mouse(),
    zeros: [],
    ones: bits_of(0, 7, 5),
    dx: bits_of(1, 1, 0),
    dy: bits_of(2, 1, 0),
  }

  format = Format.describe(narrow)
  shaky = List.filled_by(100, i => if i % 2 == 0 { moving(1, -1) } else { moving(-1, 1) })
  steady = List.filled(20, moving(1, 1))
  expect moves_in(decode(sent(shaky + steady, format, untimed)[1..], formats: [format]))
    == moves_of(shaky[6..] + steady)
  expect moves_in(decode(sent(steady, format, untimed)[1..], formats: [format]))
    == moves_of(steady[1..])
}

test "a format that isn't listed is read as a listed one whose fixed bits it has" {
  stream = sent(List.filled(10, moving(-1, 0)), ps2())
  expect presses_in(decode(stream, formats: [:mouse])) == [:back]
}

// This stroke ends with 2a 8a ec 2a 00 34, which is also two packets of a mouse.
test "the end of a stroke in a format that isn't listed can click, as noise can before a long pause" {
  stream = sent(by_hand(7611, :touchpad, 200), :touchpad)
  expect presses_in(decode(stream, formats: [:mouse])) == [:right, :forward]
}

// What's left is 09 e1, 40 0c 06 00, which is also two packets of a mouse with a hiccup.
test "a byte that's lost just before a change of format can click" {
  seed = 3_999_141_879_371
  (before, later) = (by_hand(seed, :mouse, 20), by_hand(seed ^ 1, :wheel_mouse, 20))
  stream = switching([(:mouse, before), (:wheel_mouse, later)])
  expect presses_in(decode(stream)) == [:right, :middle]
  expect presses_in(decode(without(stream, 19 * 3))) == [:right, :left, :middle]
}

// What's left is 8a 30, 08 8a 30, which is also a touchpad's packet with a hiccup.
test "a byte that's lost two packets before a change of format can click and scroll" {
  before = sent(List.filled(10, moving(1, 0)))
  touches = List.filled(10, Packet { ..moving(1, 0), pressure: 0x28 })
  stroke = switching([(:mouse, List.filled(2, moving(-118, 48))), (:touchpad, touches)])
  stream = before + after(before[29].at + 400ms, stroke)
  events = decode(without(stream, 10 * 3), :mouse)
  expect presses_in(events) == [:right]
    and moves_in(events).has(Motion { dx: 48, dy: 8, scroll: -118 })
}

test "without pauses, an old lost byte clicks if the stream is cut off where a misread packet ends" {
  packets = List.filled(10, moving(1, 0)) + List.filled(201, moving(9, 0))
  stream = without(sent(packets, :mouse, each(untimed, slow_line)), 10 * 3)
  expect presses_in(decode(stream[..stream.size - 2], :mouse)) == [:left]
  expect presses_in(decode(stream, :mouse)).is_empty()
}

// A touchpad's dx of 9 falls just where the misread packets have their headers.
test "without pauses, an old lost byte clicks if a new format's bytes go on fitting the misread packets" {
  before = List.filled(10, moving(1, 0)) + List.filled(200, moving(9, 0))
  touches = List.filled(10, moving(9, 0))
  stream = switching([(:mouse, before), (:touchpad, touches)], each(untimed, slow_line))
  expect presses_in(decode(without(stream, 10 * 3), :mouse)) == [:left]
}

test "batches lose movement unless both pauses are longer than the time between them" {
  (pause, count) = each((100ms, 200), (20ms, 122))
  stream = sent(List.filled(200, moving(10, 1)))
  batches = stream.map(sample => TimedByte { ..sample, at: sample.at.round_up(33ms) })
  events = decode(batches, :mouse, timing: Timing { short_pause: pause, long_pause: pause })
  expect input_in(events) == steady_moves(count, 10, 1)
}

test "a host's long stall inside a packet is a loss, which can send the pointer flying" {
  stream = sent(List.filled(60, moving(-10, -1)))
  stall_end = stream[10 * 3].at + 200ms
  stalled = stream[..=10 * 3]
    + stream[10 * 3 + 1..].map(sample => TimedByte { ..sample, at: max(sample.at, stall_end) })
  expect input_in(decode(stalled, :mouse))
    == steady_moves(9, -10, -1) + steady_moves(8, 2303, -10) + steady_moves(22, -10, -1)
  expect input_in(decode(stalled, formats: [:mouse])) == steady_moves(58, -10, -1)
}

// Without the header, each dx of 9 passes for one with left down.
test "without pauses, a lost byte can leave a drag stuck while the movement stays steady" {
  packets = List.filled(6, moving(1, 0, [:left]))
    + List.filled(10, moving(9, 0, [:left]))
    + List.filled(200, moving(9, 0))
  events = decode(without(sent(packets, :mouse, untimed), 10 * 3), :mouse)
  dragged =
    steady_moves(5, 1, 0) + steady_moves(4, 9, 0) + steady_moves(5, 0, 9) + steady_moves(195, 0, 8)
  expect input_in(events) == steady_moves(1, 1, 0) + [:press(:left)] + dragged + [:release(:left)]
}

// A dx of 10 passes for a header, so without pauses the decoder is in doubt while it lasts.
test "the pointer moves on while a press is withheld" {
  (pace, before_press) = each((untimed, 101), (Pace {}, 6))
  packets = List.filled(5, moving(10, 0))
    + List.filled(100, moving(10, 0, [:left]))
    + List.filled(3, moving(1, 0, [:left]))
  all_moves = steady_moves(105, 10, 0) + steady_moves(3, 1, 0)
  expect input_in(decode(sent(packets, :mouse, pace), :mouse))
    == all_moves[..before_press] + [:press(:left)] + all_moves[before_press..] + [:release(:left)]
}

// What's left is 09 00, 08, which is also a packet of the mouse with a hiccup.
test "even with pauses, a short stroke that loses a byte and is cut off can move and click" {
  stroke = sent(List.filled(2, moving(9, 0)))[1..4]
  events = decode(sent(List.filled(10, moving(1, 0))) + after(1s, stroke), :mouse)
  expect input_in(events) == steady_moves(10, 1, 0) + steady_moves(1, 0, 8) + clicks([:left])
}

// What's left is bd, 2d, 08 bd 2d, which is also a touchpad's packet with two hiccups.
test "even with pauses, a short stroke that loses a byte and has a hiccup can scroll" {
  stroke = paused_at(sent(List.filled(2, moving(-67, 45)))[1..], 1, 4ms)
  events = decode(sent(List.filled(10, moving(1, 0))) + after(1s, stroke), :mouse)
  expect input_in(events) == steady_moves(10, 1, 0) + [:move(Motion { dx: 45, dy: 8, scroll: -67 })]
}

test "after a loss, a slow line misses a lone click that counts without pauses" {
  (pace, click) = each((slow_line, clicks([])), (untimed, clicks([:left])))
  stream = sent([moving(1, 0)], :mouse, pace)[..2]
    + after(1s, sent([moving(1, 1, [:left])], :mouse, pace))
    + after(2s, sent([moving(0, 0)], :mouse, pace))
  expect input_in(decode(stream, :mouse)) == steady_moves(1, 1, 1) + click
}

test "a first packet without its header is misread on a slow line just as it is without pauses" {
  fragment = sent([touch], :touchpad, each(slow_line, untimed))[1..]
  misread = Event.move(Motion { dx: 3, scroll: 69 })
  expect input_in(decode(fragment, :touchpad)) == [misread]
  expect input_in(decode(fragment, :wheel_mouse)) == [misread] + clicks([:right])
}
