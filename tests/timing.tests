// Long pauses, ticks and the clock.
import formats { Motion, built_in }
import realigner { Decoder, Event, TimeWentBack, Timing }
import simulator { TimedByte }
import ./support/helpers {
  BuiltIn, by_hand, decode, feed, moves_in, moves_of, moving, paused_at, sent, sparse, timed,
  untimed, without,
}

test "a packet can span a gap that's just short of a long pause, and no more" {
  format = each(built_in)
  stream = sent([moving(1, 2)], format)
  index = each(1..format.size())
  expect moves_in(decode(paused_at(stream, index, 20ms - 1us))) == [Motion { dx: 1, dy: 2 }]
  expect moves_in(decode(paused_at(stream, index, 20ms))).is_empty()
}

fn all_at(at: Duration, bytes: [u8]) -> List<TimedByte> {
  bytes.map(byte => TimedByte { byte, at })
}

fn tick(edit decoder: Decoder, now: Duration) -> List<Event> {
  var events = List<Event>()
  decoder.tick(now, event => events.push(event))
  events
}

test "a tick reports the last packet at the deadline, and keeps its button down" {
  var decoder = Decoder.new(:mouse, Timing { long_pause: 50ms })
  expect decoder.deadline() is none
  expect feed(edit decoder, all_at(1s, [0x09, 1, 0])) == [:alignment(:sure)]
  expect decoder.deadline() == 1050ms
  expect tick(edit decoder, 1050ms - 1us).is_empty()
  expect tick(edit decoder, 1050ms) == [:move(Motion { dx: 1 }), :press(:left)]
  expect decoder.deadline() is none and tick(edit decoder, 1h).is_empty()
}

test "ticks bring events forward, and never change them" (seed: Int, format: BuiltIn, lost: u8) {
  whole = sent(by_hand(seed, format, 30), format, each(timed, untimed, sparse))
  stream = without(whole, Int(lost) % whole.size)
  var decoder = Decoder.new(), events = List<Event>()
  for sample in stream {
    decoder.tick(sample.at, event => events.push(event))
    decoder.push(sample.byte, sample.at, event => events.push(event))
  }

  decoder.finish(event => events.push(event))
  expect events == decode(stream)
}

test "a button doesn't stick when its release is cut short" {
  var decoder = Decoder.new(:mouse)
  events = feed(edit decoder, all_at(0s, [0x09, 0, 0]) + all_at(1s, [0x08, 0]))
  expect events.last() == :press(:left)
  expect tick(edit decoder, 2s) == [:release(:left), :alignment(:lost)]
}

test "a byte from the past is refused, and changes nothing" {
  var decoder = Decoder.new(:mouse)
  _ = feed(edit decoder, all_at(5ms, [0x08]))
  expect decoder.push(7, 3ms, _ => {}) fails TimeWentBack { by: 2ms }
  _ = feed(edit decoder, all_at(5ms, [1, 2]))
  expect moves_in(tick(edit decoder, 1s)) == [Motion { dx: 1, dy: 2 }]
}

test "a byte from the past is refused with words that say how early it is" {
  var decoder = Decoder.new(:mouse), refusal = ""
  _ = feed(edit decoder, all_at(5ms, [0x08]))
  decoder.push(7, 3ms, _ => {}) catch problem { refusal = "{problem}" }
  expect refusal == "a byte is timed 2ms before the one that it follows"
}

test "the clock may start over after a finish, or a tick that has seen a long pause" {
  var decoder = Decoder.new()
  _ = feed(edit decoder, all_at(1h, [0x08]))
  if each(true, false) {
    decoder.finish(_ => {})
  } else {
    decoder.tick(2h, _ => {})
  }

  expect decoder.push(0x08, 0s, _ => {}) succeeds
}

test "a slower device is decoded just the same, if the timing is slowed to match" (
  seed: Int,
  format: BuiltIn,
  lost: u8,
) {
  whole = sent(by_hand(seed, format, 30), format, each(timed, untimed, sparse))
  stream = without(whole, Int(lost) % whole.size)
  var decoder = Decoder.new(timing: Timing { short_pause: 30ms, long_pause: 200ms })
  var events = feed(edit decoder, stream.map(sample => TimedByte { ..sample, at: sample.at * 10 }))
  decoder.finish(event => events.push(event))
  expect events == decode(stream)
}

test "timestamps from a coarse clock cost no movement" (seed: Int, format: BuiltIn) {
  packets = by_hand(seed, format, 200)
  step = each(2ms, 3ms, 4ms, 5ms)
  stream = sent(packets, format).map(sample => TimedByte { ..sample, at: sample.at.round_up(step) })
  expect moves_in(decode(stream)) == moves_of(packets)
}

test "a host that reads in batches can turn short pauses off" (seed: Int, format: BuiltIn) {
  packets = by_hand(seed, format, 200)
  var decoder = Decoder.new(timing: Timing { short_pause: 20ms, long_pause: 20ms })
  period = (5 + format.size()) * 1ms

  // Each batch ends just after a header.
  stream = sent(packets, format).map(sample => {
    TimedByte { ..sample, at: (sample.at - 6ms).round_up(period) }
  })

  var events = feed(edit decoder, stream)
  decoder.finish(event => events.push(event))
  expect moves_in(events) == moves_of(packets)
}
