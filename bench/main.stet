// Times the decoder on ten million bytes of each kind of stream, which is hours of a busy mouse.
import formats { Format, built_in }
import random
import realigner { Decoder }
import simulator { Device, Hand, Pace, TimedByte }

const stream_size = 10_000_000

fn by_hand(format: Format, pace: Pace = Pace {}) -> List<TimedByte> {
  var device = Device { format, pace }, hand = Hand.new(1)
  while device.stream.size < stream_size { device.send(hand.next(format)) }
  device.stream
}

fn time(name: Str, stream: [TimedByte]) {
  var decoder = Decoder.new(), events = 0
  start = Clock.monotonic()
  for sample in stream {
    decoder.push(sample.byte, sample.at, _ => { events += 1 })
  }

  nanoseconds = (Clock.monotonic() - start).float_seconds() * 1e9 / F64(stream.size)
  Console.print(
    "{name.pad_end(18)}{nanoseconds.to_fixed(1).pad_start(5)} ns a byte, {events} events"
  )
}

fn main() {
  for format in built_in { time(format.name(), by_hand(format)) }
  time("mouse, no pauses", by_hand(:mouse, Pace { between_packets: 1ms }))

  var rng = random.new(1)
  time("mouse, 1% lost", by_hand(:mouse).filter(_ => not rng.chance(0.01)))
  noise = rng.bytes(stream_size)
  time("noise", List.filled_by(noise.size, i => TimedByte { byte: noise[i], at: 1ms * i }))
}
