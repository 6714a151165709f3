// Streams that lose bytes.
import formats { Motion, built_in }
import realigner { Decoder }
import ./support/helpers {
  BuiltIn, by_hand, decode, feed, formats_in, is_within, moves_in, moves_of, moving, paused_at,
  presses_in, presses_of, sent, slow_line, sparse, timed, untimed, without,
}

test "a lost byte ends a drag, and costs three packets" {
  var packets = List.filled_by(8, i => moving(i16(i), 1, [:left]))
  events = decode(without(sent(packets), 3 * 3 + 1), :mouse)
  expect events[1..] == [
    :move(Motion { dx: 0, dy: 1 }),
    :press(:left),
    :move(Motion { dx: 1, dy: 1 }),
    :alignment(:in_doubt),
    :release(:left),
    :alignment(:lost),
    :alignment(:sure),
    :move(Motion { dx: 5, dy: 1 }),
    :move(Motion { dx: 6, dy: 1 }),
    :move(Motion { dx: 7, dy: 1 }),
    :alignment(:lost),
  ]
}

test "whichever byte is lost, nothing false is reported and little is missed" (seed: Int) {
  format = each(built_in)
  packets = by_hand(seed, format, 40)
  stream = sent(packets, format)
  for index in 5 * format.size()..30 * format.size() {
    events = decode(without(stream, index))
    expect is_within(moves_in(events), moves_of(packets))
    expect is_within(presses_in(events), presses_of(packets))
    expect moves_in(events).size >= moves_of(packets).size - 8
    expect formats_in(events) == [format]
  }
}

test "at any pace, one lost byte never causes a click" (seed: Int, format: BuiltIn) {
  packets = by_hand(seed, format, 25)
  stream = sent(packets, format, each(timed, untimed, slow_line, sparse))
  for index in 0..stream.size {
    expect is_within(presses_in(decode(without(stream, index))), presses_of(packets))
  }
}

// Once these are misaligned, dx passes for a header with the right button down, in every packet.
const mimics = [moving(1, 0), moving(1, 0), moving(1, 0)] + List.filled(40, moving(10, 1))

test "pauses displace an alignment that no fixed bit contradicts" {
  events = decode(without(sent(mimics), each(30..33)))
  expect presses_in(events).is_empty()
  expect is_within(moves_in(events), moves_of(mimics)) and moves_in(events).size >= 35
}

test "they do so even if each packet has a second pause inside it" {
  var stream = sent(mimics)
  for index in 35..stream.size by 3 { stream = paused_at(stream, index, 4ms) }
  events = decode(without(stream, 32))
  expect presses_in(events).is_empty()
  expect is_within(moves_in(events), moves_of(mimics)) and moves_in(events).size >= 35
}

test "without pauses, that alignment stays in doubt and clicks nothing" {
  var decoder = Decoder.new()
  events = feed(edit decoder, without(sent(mimics, :mouse, untimed), each(30..33)))
  expect presses_in(events).is_empty() and decoder.alignment() == :in_doubt
}

test "without pauses, a gentle movement and its clicks soon come again after a lost byte" {
  format = each(built_in)
  packets = List.filled_by(24, i => moving(i16(i % 5), -2, if i == 18 { [:left] } else { [] }))
  stream = sent(packets, format, each(untimed, slow_line))
  for lost in 0..10 * format.size() {
    events = decode(without(stream, lost))
    later = moves_of(packets[lost / format.size() + 3..])
    expect moves_in(events).last_items(later.size) == later
    expect presses_in(events) == [:left]
  }
}

test "a stream can be joined in the middle of a packet" (seed: Int, format: BuiltIn) {
  packets = by_hand(seed, format, 30)
  events = decode(sent(packets, format)[each(1..format.size())..])
  expect is_within(moves_in(events), moves_of(packets))
  expect moves_in(events).size >= moves_of(packets).size - 8
  expect formats_in(events) == [format]
}

// The second loss can rule out the true reading, or make a wrong one right from then on.
test "two lost bytes don't turn steady movement into a click" {
  format = each(built_in)
  mimic = i16(i8.wrap(format.header_bits() | 2))
  stream =
    sent(List.filled(14, each(moving(1, mimic), moving(mimic, 1), moving(mimic, mimic))), format)
  for first in 4 * format.size()..5 * format.size() {
    for second in first..stream.size - 1 {
      expect presses_in(decode(without(without(stream, first), second))).is_empty()
    }
  }
}
