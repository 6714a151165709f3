// The examples of what the decoder can't tell, which README.md and NOTES.md warn of.
import formats { Format, Motion, Packet }
import realigner { Decoder }
import simulator { Pace, TimedByte }
import ./helpers {
  after, decode, feed, moves_in, moves_of, moving, presses_in, sent, slow_line, untimed, without,
}

// A dx of -10 passes for a fine touchpad's header.
test "without pauses, a lost byte can stop the pointer until the speed changes" {
  (steady, gentle) = (List.filled(200, moving(-10, 1)), List.filled(20, moving(2, 1)))
  stream = without(sent(steady + gentle, :mouse, each(untimed, slow_line)), 10 * 3 + 1)
  var decoder = Decoder.new(:mouse)
  expect moves_in(feed(edit decoder, stream[..200 * 3 - 1])) == moves_of(steady[..9])
  expect decoder.alignment() == :lost

  expect moves_in(feed(edit decoder, stream[200 * 3 - 1..])).last_items(15)
    == moves_of(gentle[..15])
  expect decoder.alignment() == :sure
}

// Without its header, this is a wheel mouse's packet with the right button down.
const touch = Packet { ..moving(66, 3), pressure: 69 }

test "a lone packet without its header is misread, and clicks if that's the known format" {
  fragment = sent([touch], :touchpad)[1..]
  expect moves_in(decode(fragment, :touchpad)) == [Motion { dx: 3, scroll: 69 }]
  expect presses_in(decode(fragment, :touchpad)).is_empty()
  expect presses_in(decode(fragment, :wheel_mouse)) == [:right]
}

test "a stroke's last packet is a lone one, if its lost header makes the gap a long pause" {
  stream = sent(List.filled(10, touch), :touchpad, Pace { between_packets: 19ms })
  expect moves_in(decode(without(stream, 9 * 5), :touchpad))
    == List.filled(9, touch.motion) + [Motion { dx: 3, scroll: 69 }]
}

// The clock ticks just after each header, and a dx of 10 passes for one with the right button down.
test "a clock that's coarser than the short pause can click, though nothing was lost" {
  stream = sent(List.filled(40, moving(10, 1)))
  coarse = stream.map(sample => TimedByte { ..sample, at: (sample.at + 2ms).round_up(8ms) })
  expect presses_in(decode(coarse, :mouse)) == [:right]
}

test "a click is missed if the release before it lost a byte, and nothing came between" {
  (down, up) = (sent([moving(0, 0, [:left])]), sent([moving(0, 0)]))
  stream = down + after(1s, up[..2]) + after(1h, down) + after(2h, up)
  expect presses_in(decode(stream, :mouse)) == [:left]
}
